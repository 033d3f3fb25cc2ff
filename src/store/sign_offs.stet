// Keeps, reopens, loads and lists sign-offs.
part of store

// Copies what has just been signed off, with its confirmations in the order that `load` gives them.
fn keep_sign_off(edit tx: Tx, id: Int, heading: Heading) {
  tx.must_change("""
    insert into {SignOffs.rows()}
      (substation_id, number, name, revision, first_id, first_at, second_id, second_at)
    select {id}, {heading.sign_off_count}, {heading.name}, {heading.revision},
      first.technician_id, first.confirmed_at, second.technician_id, second.confirmed_at
    from {Confirmations.rows()} first join {Confirmations.rows()} second using (substation_id)
    where substation_id = {id}
      and (first.confirmed_at, first.technician_id) < (second.confirmed_at, second.technician_id)
    """)
  tx.must_change("""
    insert into {SignOffValves.rows()}
      (substation_id, number, valve_id, tag, design_kv, tolerance_permille,
        pressure_drop_pa, flow_lph, technician_id, recorded_at, is_withdrawn)
    select {id}, {heading.sign_off_count}, valve_id, tag, design_kv, tolerance_permille,
      pressure_drop_pa, flow_lph, technician_id, recorded_at, withdrawn_at is not null
    from {LatestReadings.rows()}
      left join {Withdrawals.rows()} using (substation_id, valve_id)
      join {Valves.rows()} on valve.id = valve_id
    where latest_reading.substation_id = {id}
    """)
}

data ReopeningRow is Row { substation_id: Int, number: Int, reopening: Reopening }

fn keep_reopening(edit tx: Tx, id: Int, number: Int, reopening: Reopening) {
  tx.insert(Reopenings.rows(), ReopeningRow { substation_id: id, number, reopening })
}

data SignOffRow is Row {
  name: Text,
  revision: Int,
  first_id: Text,
  first_at: Moment,
  second_id: Text,
  second_at: Moment,
}

data SignOffValveRow is Row { valve_id: Int, valve: Valve, reading: Reading }

// Returns the substation as `load` did just after it got this sign-off.
pub fn load_at_sign_off(edit tx: Tx, id: Int, number: Int) -> Substation {
  kept = error.found(
    tx.one<SignOffRow>(
      "select * from {SignOffs.rows()} where substation_id = {id} and number = {number}"
    )
  )
  valves = tx.all<SignOffValveRow>("""
    select * from {SignOffValves.rows()} where substation_id = {id} and number = {number}
    order by valve_id
    """)
  withdrawals = tx.all<WithdrawalRow>("""
    select withdrawal.*
    from {Withdrawals.rows()} join {SignOffValves.rows()} using (substation_id, valve_id)
    where substation_id = {id} and number = {number} and is_withdrawn
    """)
  Substation {
    heading: Heading { name: kept.name, revision: kept.revision, sign_off_count: number },
    valves: Map.of(valves, row => (row.valve_id, copy row.valve)),
    readings: Map.of(valves, row => (row.valve_id, copy row.reading)),
    withdrawals: Map.of(withdrawals, row => (row.valve_id, copy row.withdrawal)),
    confirmations: Map.of_pairs([
      (copy kept.first_id, Confirmation { confirmed_at: kept.first_at }),
      (copy kept.second_id, Confirmation { confirmed_at: kept.second_at }),
    ]),
  }
}

// This is how a row holds a `Reopening?`, since a record in a row can't be optional.
data JoinedReopening is Row { by: Text?, at: Moment?, valve_id: Int?, cause: Cause? }
  where [by is none, at is none, valve_id is none] == [cause is none; 3]

fn JoinedReopening.found(self) -> Reopening? {
  Reopening { by: try @by, at: try @at, valve_id: try @valve_id, cause: try @cause }
}

data JoinedSignOff is Row {
  number: Int,
  revision: Int,
  first_name: Text,
  first_at: Moment,
  second_name: Text,
  second_at: Moment,
  reopening: JoinedReopening,
}

// Returns a page of a substation's sign-offs, oldest first.
pub fn list_sign_offs(edit tx: Tx, id: Int, wanted: db.PageRequest) -> Page<ListedSignOff> {
  _ = find_heading(edit tx, id)
  rows: sql.Rows<JoinedSignOff> = """
    select number, revision, first.name as first_name, first_at, second.name as second_name, second_at,
      person.name as by, reopened_at as at, valve_id, cause
    from {SignOffs.rows()} left join {Reopenings.rows()} using (substation_id, number)
      join {members_sql.member_names()} first on first.id = first_id
      join {members_sql.member_names()} second on second.id = second_id
      left join {members_sql.member_names()} person on person.id = person_id
    where substation_id = {id}
    """
  page = tx.page<JoinedSignOff>(rows, "number", wanted)
  items = page.items.map(kept => ListedSignOff {
    number: kept.number,
    revision: kept.revision,
    confirmations: [
      ConfirmationView { technician: kept.first_name, confirmed_at: kept.first_at },
      ConfirmationView { technician: kept.second_name, confirmed_at: kept.second_at },
    ],
    reopened: kept.reopening.found(),
  })

  Page { items, next: page.next }
}
