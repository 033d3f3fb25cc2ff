// Finds people's names, since the rows only have their accounts' ids.
part of store

// The names of the people who have worked on a substation.
pub type Names { by_id: Map<Text, Text> }

pub fn Names.of(self, id: Str) -> Text {
  @by_id.get(id) else panic("a foreign key keeps each of their accounts")
}

pub fn names_in(edit tx: Tx, station: Substation) -> Names {
  ids = station.readings.map((_, reading) => copy reading.technician_id)
    + station.withdrawals.map((_, withdrawal) => copy withdrawal.supervisor_id)
    + station.confirmations.keys()
  rows = tx.all<members_sql.MemberName>(
    "select * from {members_sql.member_names()} member where id = any({ids})"
  )
  Names { by_id: Map.of(rows, row => (copy row.id, copy row.name)) }
}
