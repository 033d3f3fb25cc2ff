// Adds, renames, lists and loads substations.
part of store

// Returns the new substation's id.
pub fn add(edit tx: Tx, name: Str) -> Int {
  tx.execute_one<Int>("""
    insert into {Substations.rows()} (name) values ({name})
    on conflict (name) do nothing returning id
    """)
    else fail name_taken()
}

// Only the unique index can tell that a name is free, since another request may be about to take
// it.
pub fn rename(edit tx: Tx, id: Int, name: Str) {
  claim before update(_, at, change) { at == id and change is :rename(to) and to == name }
  claim if succeeds { update returned _ }

  // Without the savepoint, the request would fail with the database's own error, which has no code.
  _ = tx.savepoint(same => update(edit same, id, :rename(name))) catch e {
    fail if e.cause is :duplicate("substation_name_key") { name_taken() } else { e }
  }
}

fn name_taken() -> error.Error {
  error.conflict("Another substation has that name.", code: "name_taken")
}

// Returns a page of the substations, by name.
pub fn list_substations(
  edit tx: Tx,
  only: Status?,
  wanted: db.PageRequest,
) -> Page<ListedSubstation> {
  var rows: sql.Rows<ListedSubstation> = """
    select id, name,
      case when sign_off_count = 0 then 'open' when number is null then 'signed_off' else 'reopened' end
        as status
    from {Substations.rows()}
      left join {Reopenings.rows()} on substation_id = id and number = sign_off_count
    """
  if only is some(status) { rows = rows.where("status = {status}") }
  tx.page<ListedSubstation>(rows, "name", wanted)
}

data ValveRow is Row { id: Int, valve: Valve }
data WithdrawalRow is Row { valve_id: Int, withdrawal: Withdrawal }
data ConfirmationRow is Row { technician_id: Text, confirmation: Confirmation }

// For showing a substation. It takes no lock, so main.stet claims that it's called in a snapshot.
pub fn load(edit tx: Tx, id: Int) -> Substation {
  heading = find_heading(edit tx, id)
  valves = tx.all<ValveRow>("select * from {Valves.rows()} where substation_id = {id} order by id")
  readings =
    tx.all<ValveReading>("select * from {LatestReadings.rows()} where substation_id = {id}")
  withdrawals =
    tx.all<WithdrawalRow>("select * from {Withdrawals.rows()} where substation_id = {id}")
  confirmations = tx.all<ConfirmationRow>("""
    select * from {Confirmations.rows()} where substation_id = {id}
    order by confirmed_at, technician_id
    """)
  Substation {
    heading,
    valves: Map.of(valves, row => (row.id, copy row.valve)),
    readings: Map.of(readings, row => (row.valve_id, copy row.reading)),
    withdrawals: Map.of(withdrawals, row => (row.valve_id, copy row.withdrawal)),
    confirmations: Map.of(confirmations, row => (copy row.technician_id, row.confirmation)),
  }
}

fn find_heading(edit tx: Tx, id: Int) -> Heading {
  error.found(tx.one<Heading>("select * from {Substations.rows()} where id = {id}"))
}
