// The log of every reading.
part of store

data LogRow is Row { substation_id: Int, revision: Int, made: ValveReading }

fn keep_reading(edit tx: Tx, id: Int, revision: Int, made: ValveReading) {
  tx.insert(ReadingLog.rows(), LogRow { substation_id: id, revision, made })
}

// Returns a page of all the readings at a substation, oldest first.
pub fn list_readings(edit tx: Tx, id: Int, wanted: db.PageRequest) -> Page<ListedReading> {
  _ = find_heading(edit tx, id)
  rows: sql.Rows<ListedReading> = """
    select revision, valve_id, pressure_drop_pa, flow_lph, member.name as technician, recorded_at
    from {ReadingLog.rows()} join {members_sql.member_names()} member on member.id = technician_id
    where substation_id = {id}
    """
  tx.page<ListedReading>(rows, "revision", wanted)
}

// Returns the ids of the valves that have been read since a revision.
pub fn valves_read_since(edit tx: Tx, id: Int, revision: Int) -> Set<Int> {
  Set.of(tx.all<Int>("""
    select distinct valve_id from {ReadingLog.rows()}
    where substation_id = {id} and revision > {revision}
    """))
}
