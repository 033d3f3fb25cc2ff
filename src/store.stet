// Loads and saves substations. No other module can name their tables.
import error
import json { Json }
import sql { Row }
import server/db { Page, Tx }
import server/db_group
import server/members_sql
import server/row
import server/tables
import ./kv { DerivedKv, DesignKv, Measurement, Permille }
import ./substation {
  Cause, Change, Confirmation, Correction, Heading, Reading, Reopening, Substation, Valve,
  Withdrawal,
}

// Everyone who is signed in works on every substation, so no row has an owner.
type Substations {}
Substations is tables.Shared { name = "substation" }

type Valves {}
Valves is tables.Shared { name = "valve" }

// Every reading is in the log. The latest of each valve is kept apart too, so that a change needn't
// load the others.
type ReadingLog {}
ReadingLog is tables.Shared { name = "reading" }

type LatestReadings {}
LatestReadings is tables.Shared { name = "latest_reading" }

type ReadingKeys {}
ReadingKeys is tables.Shared { name = "reading_key" }

type Corrections {}
Corrections is tables.Shared { name = "correction" }

type Withdrawals {}
Withdrawals is tables.Shared { name = "withdrawal" }

type Confirmations {}
Confirmations is tables.Shared { name = "confirmation" }

type SignOffs {}
SignOffs is tables.Shared { name = "sign_off" }

type SignOffValves {}
SignOffValves is tables.Shared { name = "sign_off_valve" }

type Reopenings {}
Reopenings is tables.Shared { name = "reopening" }

// Returns the new substation's id.
pub fn add(edit tx: Tx, name: Str) -> Int {
  tx.execute_one<Int>("""
    insert into {Substations.rows()} (name) values ({name})
    on conflict (name) do nothing returning id
    """)
    else fail name_taken()
}

// Only the unique index can tell that a name is free, since another request may be about to take
// it.
pub fn rename(edit tx: Tx, id: Int, name: Str) {
  claim before update(_, at, change) { at == id and change is :rename(to) and to == name }
  claim if succeeds { update returned _ }

  // Without the savepoint, the request would fail with the database's own error, which has no code.
  _ = tx.savepoint(same => update(edit same, id, :rename(name))) catch e {
    fail if e.cause is :duplicate("substation_name_key") { name_taken() } else { e }
  }
}

fn name_taken() -> error.Error {
  error.conflict("Another substation has that name.", code: "name_taken")
}

pub type Status = open | signed_off | reopened
pub Status is Json, Row

pub data Listed is Json, Row { id: Int, name: Text, status: Status }

pub fn list(edit tx: Tx, only: Status?, wanted: db.PageRequest) -> Page<Listed> {
  var rows: sql.Rows<Listed> = """
    select id, name,
      case when sign_off_count = 0 then 'open' when number is null then 'signed_off' else 'reopened' end
        as status
    from {Substations.rows()}
      left join {Reopenings.rows()} on substation_id = id and number = sign_off_count
    """
  if only is some(status) { rows = rows.where("status = {status}") }
  tx.page<Listed>(rows, "name", wanted)
}

data ValveRow is Row { id: Int, valve: Valve }
data ReadingRow is Row { valve_id: Int, reading: Reading }
data WithdrawalRow is Row { valve_id: Int, withdrawal: Withdrawal }
data ConfirmationRow is Row { technician_id: Text, confirmation: Confirmation }

// For showing a substation. It takes no lock, so main.stet claims that it's called in a snapshot.
pub fn load(edit tx: Tx, id: Int) -> Substation {
  heading = find_heading(edit tx, id)
  valves = tx.all<ValveRow>("select * from {Valves.rows()} where substation_id = {id} order by id")
  readings = tx.all<ReadingRow>("select * from {LatestReadings.rows()} where substation_id = {id}")
  withdrawals =
    tx.all<WithdrawalRow>("select * from {Withdrawals.rows()} where substation_id = {id}")
  confirmations = tx.all<ConfirmationRow>("""
    select * from {Confirmations.rows()} where substation_id = {id}
    order by confirmed_at, technician_id
    """)
  Substation {
    heading,
    valves: Map.of(valves, row => (row.id, copy row.valve)),
    readings: Map.of(readings, row => (row.valve_id, copy row.reading)),
    withdrawals: Map.of(withdrawals, row => (row.valve_id, copy row.withdrawal)),
    confirmations: Map.of(confirmations, row => (copy row.technician_id, row.confirmation)),
  }
}

fn find_heading(edit tx: Tx, id: Int) -> Heading {
  error.found(tx.one<Heading>("select * from {Substations.rows()} where id = {id}"))
}

data SignOffRow is Row {
  name: Text,
  revision: Int,
  first_id: Text,
  first_at: Moment,
  second_id: Text,
  second_at: Moment,
}

data SignOffValveRow is Row { valve_id: Int, valve: Valve, reading: Reading }

// Returns the substation as `load` did just after it got this sign-off.
pub fn load_at_sign_off(edit tx: Tx, id: Int, number: Int) -> Substation {
  kept = error.found(
    tx.one<SignOffRow>(
      "select * from {SignOffs.rows()} where substation_id = {id} and number = {number}"
    )
  )
  valves = tx.all<SignOffValveRow>("""
    select * from {SignOffValves.rows()} where substation_id = {id} and number = {number}
    order by valve_id
    """)
  withdrawals = tx.all<WithdrawalRow>("""
    select withdrawal.*
    from {Withdrawals.rows()} join {SignOffValves.rows()} using (substation_id, valve_id)
    where substation_id = {id} and number = {number} and is_withdrawn
    """)
  Substation {
    heading: Heading { name: kept.name, revision: kept.revision, sign_off_count: number },
    valves: Map.of(valves, row => (row.valve_id, copy row.valve)),
    readings: Map.of(valves, row => (row.valve_id, copy row.reading)),
    withdrawals: Map.of(withdrawals, row => (row.valve_id, copy row.withdrawal)),
    confirmations: Map.of_pairs([
      (copy kept.first_id, Confirmation { confirmed_at: kept.first_at }),
      (copy kept.second_id, Confirmation { confirmed_at: kept.second_at }),
    ]),
  }
}

// The names of the people who have worked on a substation.
pub type Names { by_id: Map<Text, Text> }

pub fn Names.of(self, id: Str) -> Text {
  @by_id.get(id) else panic("a foreign key keeps each of their accounts")
}

pub fn names_in(edit tx: Tx, station: Substation) -> Names {
  ids = station.readings.map((_, reading) => copy reading.technician_id)
    + station.withdrawals.map((_, withdrawal) => copy withdrawal.supervisor_id)
    + station.confirmations.keys()
  rows = tx.all<members_sql.MemberName>(
    "select * from {members_sql.member_names()} member where id = any({ids})"
  )
  Names { by_id: Map.of(rows, row => (copy row.id, copy row.name)) }
}

pub data Logged is Json, Row {
  revision: Int,
  valve_id: Int,
  pressure_drop_pa: Int,
  flow_lph: Int,
  technician: Text,
  recorded_at: Moment,
}

// Returns a page of all the readings at a substation, oldest first.
pub fn log(edit tx: Tx, id: Int, wanted: db.PageRequest) -> Page<Logged> {
  _ = find_heading(edit tx, id)
  rows: sql.Rows<Logged> = """
    select revision, valve_id, pressure_drop_pa, flow_lph, member.name as technician, recorded_at
    from {ReadingLog.rows()} join {members_sql.member_names()} member on member.id = technician_id
    where substation_id = {id}
    """
  tx.page<Logged>(rows, "revision", wanted)
}

// An idempotency key is its technician's own. It can be too long for an index, so its hash is kept.
pub data ReadingKey { technician_id: Text, sent: List<u8> }

pub data Verdict is Json, Row { derived_kv: DerivedKv, is_within_tolerance: Bool }

pub data KeyedReading is Row {
  substation_id: Int,
  valve_id: Int,
  measured: Measurement,
  verdict: Verdict,
}

// Returns the reading that was accepted under this key, and what its technician was told.
pub fn reading_under(key: ReadingKey) -> KeyedReading? {
  db.one<KeyedReading>("""
    select substation_id, valve_id, pressure_drop_pa, flow_lph, derived_kv, is_within_tolerance
    from {ReadingKeys.rows()} join {ReadingLog.rows()} using (substation_id, revision, technician_id)
    where technician_id = {key.technician_id} and key_hash = sha256({key.sent})
    """)
}

// The table's primary key refuses a key that's kept already, which undoes the second reading.
pub fn keep_key(edit tx: Tx, key: ReadingKey, id: Int, revision: Int, verdict: Verdict) {
  tx.execute("""
    insert into {ReadingKeys.rows()}
      (technician_id, key_hash, substation_id, revision, derived_kv, is_within_tolerance)
    values ({key.technician_id}, sha256({key.sent}), {id}, {revision},
      {verdict.derived_kv}, {verdict.is_within_tolerance})
    """)
}

// Returns the ids of the valves that have been read since a revision.
pub fn valves_read_since(edit tx: Tx, id: Int, revision: Int) -> Set<Int> {
  Set.of(tx.all<Int>("""
    select distinct valve_id from {ReadingLog.rows()}
    where substation_id = {id} and revision > {revision}
    """))
}

pub data ListedCorrection is Row {
  revision: Int,
  valve_id: Int,
  supervisor: Text,
  corrected_at: Moment,
  was_tag: Text,
  was_design_kv: DesignKv,
  was_tolerance_permille: Permille,
  tag: Text,
  design_kv: DesignKv,
  tolerance_permille: Permille,
}

// Returns a page of a substation's corrections, oldest first.
pub fn list_corrections(edit tx: Tx, id: Int, wanted: db.PageRequest) -> Page<ListedCorrection> {
  _ = find_heading(edit tx, id)
  rows: sql.Rows<ListedCorrection> = """
    select revision, valve_id, member.name as supervisor, corrected_at,
      was_tag, was_design_kv, was_tolerance_permille, tag, design_kv, tolerance_permille
    from {Corrections.rows()} join {members_sql.member_names()} member on member.id = supervisor_id
    where substation_id = {id}
    """
  tx.page<ListedCorrection>(rows, "revision", wanted)
}

pub data ListedSignOff is Row {
  number: Int,
  revision: Int,
  first_name: Text,
  first_at: Moment,
  second_name: Text,
  second_at: Moment,

  // These four are none while it stands.
  reopened_by: Text?,
  reopened_at: Moment?,
  valve_id: Int?,
  cause: Cause?,
}

// Returns a page of a substation's sign-offs, oldest first.
pub fn list_sign_offs(edit tx: Tx, id: Int, wanted: db.PageRequest) -> Page<ListedSignOff> {
  _ = find_heading(edit tx, id)
  rows: sql.Rows<ListedSignOff> = """
    select number, revision, first.name as first_name, first_at, second.name as second_name, second_at,
      person.name as reopened_by, reopened_at, valve_id, cause
    from {SignOffs.rows()} left join {Reopenings.rows()} using (substation_id, number)
      join {members_sql.member_names()} first on first.id = first_id
      join {members_sql.member_names()} second on second.id = second_id
      left join {members_sql.member_names()} person on person.id = person_id
    where substation_id = {id}
    """
  tx.page<ListedSignOff>(rows, "number", wanted)
}

fn group_tables(edit station: Substation, edit group: db_group.Tables) {
  group.required_row("substation (id)", edit station.heading)
  group.rows("valve (substation_id, id)", edit station.valves)
  group.rows("latest_reading (substation_id, valve_id)", edit station.readings)
  group.rows("withdrawal (substation_id, valve_id)", edit station.withdrawals)
  group.rows_by_text("confirmation (substation_id, technician_id)", edit station.confirmations)
}

data IdRow is Row { id: Int }

// Waits for any other change to the substation, and then returns the time. It's the database's, so
// changes are dated in the order that they're saved, even if the servers' clocks differ.
fn take_turn(edit tx: Tx, id: Int) -> Moment {
  _ = error.found(tx.find_for_update<IdRow>(Substations.rows(), id))
  row.required(tx.one<Moment>("select clock_timestamp()"))
}

data LogRow is Row { substation_id: Int, revision: Int, valve_id: Int, reading: Reading }
data ReopeningRow is Row { substation_id: Int, number: Int, reopening: Reopening }

// Locks a substation, changes it and saves the difference. Returns it as it's now stored.
pub fn update(edit tx: Tx, id: Int, change: Change) -> Substation {
  // main.stet lets this function write, so it has no way of its own around `apply_and_save`'s
  // closure.
  claim never uses db.Db.write except [
    db_group.update,
    add_to_log,
    keep_correction,
    keep_sign_off,
    reopen,
  ]
  claim db_group.update.calls.size <= 1

  claim before apply_and_save(_, at, applied, dated) {
    at == id
      and applied == change
      and any take_turn(_, locked) returned time { locked == id and time == dated }
  }

  // No reading is accepted without being sent to the log.
  claim if succeeds and change is :record(valve_id, measured, technician_id) {
    any take_turn(_, at) returned recorded_at {
      at == id and any add_to_log(_, logged) returned _ {
        logged == LogRow {
          substation_id: id,
          revision: result.heading.revision,
          valve_id,
          reading: Reading { measured, technician_id, recorded_at },
        }
      }
    }
  }

  // A change's correction is sent to be kept just once, under the revision that it made.
  claim if succeeds {
    any apply_and_save(_, _, _, _) returned ((_, correction), _) {
      if correction is some(made) {
        keep_correction.calls.size == 1 and any keep_correction(_, at, revision, kept) returned _ {
          at == id and revision == result.heading.revision and kept == made
        }
      } else {
        keep_correction.calls.size == 0
      }
    }
  }

  // A change sends a sign-off to be kept just when it signs the substation off, and a reopening
  // just when it voids that. Neither is sent twice.
  claim if succeeds {
    any apply_and_save(_, _, _, _) returned ((stood, _), left) {
      identical(left, result)
        and keep_sign_off.calls.size == if left.is_signed_off() and not stood { 1 } else { 0 }
        and reopen.calls.size == if stood and not left.is_signed_off() { 1 } else { 0 }
    }
  }

  // Each is about this substation's last sign-off, and a reopening is this change, at its time.
  claim if succeeds and keep_sign_off.calls.size > 0 {
    any keep_sign_off(_, at, heading) returned _ { at == id and heading == result.heading }
  }

  claim if succeeds and reopen.calls.size > 0 {
    any take_turn(_, _) returned at {
      any reopen(_, reopened) returned _ {
        reopened == ReopeningRow {
          substation_id: id,
          number: result.heading.sign_off_count,
          reopening: change.as_reopening(result, at),
        }
      }
    }
  }

  now = take_turn(edit tx, id)
  ((was_signed_off, correction), saved) = apply_and_save(edit tx, id, change, now)

  if change is :record(valve_id, measured, technician_id) {
    reading = Reading { measured, technician_id, recorded_at: now }
    revision = saved.heading.revision
    add_to_log(edit tx, LogRow { substation_id: id, revision, valve_id, reading })
  }

  if correction is some(made) { keep_correction(edit tx, id, saved.heading.revision, made) }
  if saved.is_signed_off() and not was_signed_off { keep_sign_off(edit tx, id, saved.heading) }
  if was_signed_off and not saved.is_signed_off() {
    (number, reopening) = (saved.heading.sign_off_count, change.as_reopening(saved, now))
    reopen(edit tx, ReopeningRow { substation_id: id, number, reopening })
  }

  saved
}

// Returns whether the substation was signed off before the change, any correction that the change
// made, and what's now stored.
fn apply_and_save(
  edit tx: Tx,
  id: Int,
  change: Change,
  now: Moment,
) -> ((Bool, Correction?), Substation) {
  (key, empty) = (db_group.key(["{id}"]), Substation { heading: Heading { name: "" } })
  db_group.update(edit tx, key, empty, group_tables, Substation.is_sound, station => {
    // What's saved is just what `apply` leaves, so its claims hold of that.
    claim Substation.apply.calls.size == 1
    claim before Substation.apply(loaded, applied, at) {
      identical(loaded, old station) and applied == change and at == now
    }

    claim if succeeds {
      any Substation.apply(left, _, _) returned _ { identical(left, station) }
    }

    claim if succeeds { result.0 == (old station).is_signed_off() }

    // Whatever the change is, no valve's tag or design values differ without a correction.
    claim every valve_id: Int {
      if succeeds
          and (old station).valves.get(valve_id) is some(was)
          and station.valves.get(valve_id) is some(left)
          and was != left {
        result.1 is some(made) and made.valve_id == valve_id
      }
    }

    // A correction says truly who changed what, and when.
    claim if succeeds and result.1 is some(made) {
      (old station).valves.get(made.valve_id) == some(made.was)
        and station.valves.get(made.valve_id) == some(made.now)
        and made.was != made.now
        and made.corrected_at == now
        and change is :correct_valve(_, _, supervisor_id)
        and made.supervisor_id == supervisor_id
    }

    was_signed_off = station.is_signed_off()
    correction = change.as_correction(station, now)
    station.apply(change, now)
    (was_signed_off, correction)
  })
}

fn add_to_log(edit tx: Tx, logged: LogRow) { tx.insert(ReadingLog.rows(), logged) }

fn keep_correction(edit tx: Tx, id: Int, revision: Int, made: Correction) {
  Correction { valve_id, supervisor_id, corrected_at, was, now } = made
  tx.execute("""
    insert into {Corrections.rows()}
      (substation_id, revision, valve_id, supervisor_id, corrected_at,
        was_tag, was_design_kv, was_tolerance_permille, tag, design_kv, tolerance_permille)
    values ({id}, {revision}, {valve_id}, {supervisor_id}, {corrected_at},
      {was.tag}, {was.design.design_kv}, {was.design.tolerance_permille},
      {now.tag}, {now.design.design_kv}, {now.design.tolerance_permille})
    """)
}

fn reopen(edit tx: Tx, reopened: ReopeningRow) { tx.insert(Reopenings.rows(), reopened) }

// Copies what has just been signed off, with its confirmations in the order that `load` gives them.
fn keep_sign_off(edit tx: Tx, id: Int, heading: Heading) {
  tx.must_change("""
    insert into {SignOffs.rows()}
      (substation_id, number, name, revision, first_id, first_at, second_id, second_at)
    select {id}, {heading.sign_off_count}, {heading.name}, {heading.revision},
      first.technician_id, first.confirmed_at, second.technician_id, second.confirmed_at
    from {Confirmations.rows()} first join {Confirmations.rows()} second using (substation_id)
    where substation_id = {id}
      and (first.confirmed_at, first.technician_id) < (second.confirmed_at, second.technician_id)
    """)
  tx.must_change("""
    insert into {SignOffValves.rows()}
      (substation_id, number, valve_id, tag, design_kv, tolerance_permille,
        pressure_drop_pa, flow_lph, technician_id, recorded_at, is_withdrawn)
    select {id}, {heading.sign_off_count}, valve_id, tag, design_kv, tolerance_permille,
      pressure_drop_pa, flow_lph, technician_id, recorded_at, withdrawn_at is not null
    from {LatestReadings.rows()}
      left join {Withdrawals.rows()} using (substation_id, valve_id)
      join {Valves.rows()} on valve.id = valve_id
    where latest_reading.substation_id = {id}
    """)
}

// Voids a technician's confirmation wherever it's waiting for a second. One may be signed off
// before its turn comes, so `update` has the last word. The order keeps two calls from deadlocking.
pub fn void_waiting_confirmations(edit tx: Tx, technician_id: Str) {
  waiting = tx.all<Int>("""
    select substation_id from {Confirmations.rows()} mine
    where technician_id = {technician_id} and not exists (
      select from {Confirmations.rows()} other
      where other.substation_id = mine.substation_id and other.technician_id <> mine.technician_id)
    order by substation_id
    """)
  for id in waiting {
    _ = update(edit tx, id, :void_unless_signed_off(technician_id))
  }
}
