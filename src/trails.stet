// Works out what a change leaves behind in a substation's history. Nothing here reaches the
// database.
import json { Json }
import maps
import sql { Row }
import ./substation { Change, Reading, Substation, Valve }

pub data Trail {
  was_signed_off: Bool,
  is_signed_off: Bool,
  reading: ValveReading?,
  correction: Correction?,
  reopening: Reopening?,
}

pub data ValveReading is Row { valve_id: Int, reading: Reading }

pub data Correction {
  valve_id: Int,
  supervisor_id: Text,
  corrected_at: Moment,
  before: Valve,
  after: Valve,
}

pub type Cause = reading | addition | correction | withdrawal
pub Cause is Json, Row

// `by` is an account's id. The list of sign-offs puts that person's name in its place.
pub data Reopening is Json { by: Text, at: Moment, valve_id: Int, cause: Cause }

pub Reopening is Row {
  by as "person_id"
  at as "reopened_at"
}

// A new valve's id is temporary until its substation has been saved.
pub fn Reopening.with_saved_id(self, saved: Substation) -> Reopening {
  valve_id = if @cause is :addition { maps.last_key(saved.valves) } else { @valve_id }
  Reopening { ..self, valve_id }
}

// Applies the change, and returns all that it leaves behind.
pub fn apply_and_trace(edit station: Substation, change: Change, now: Moment) -> Trail {
  // Whatever the change is, no valve's tag or design values differ without a correction.
  claim every valve_id: Int {
    if succeeds
        and (old station).valves.get(valve_id) is some(was)
        and station.valves.get(valve_id) is some(left)
        and was != left {
      result.correction is some(made) and made.valve_id == valve_id
    }
  }

  // A correction says truly who changed what, and when.
  claim if succeeds and result.correction is some(made) {
    (old station).valves.get(made.valve_id) == some(made.before)
      and station.valves.get(made.valve_id) == some(made.after)
      and made.before != made.after
      and made.corrected_at == now
      and change is :correct_valve(_, _, supervisor_id)
      and made.supervisor_id == supervisor_id
  }

  // There's a reopening just when the change voids a sign-off.
  claim if succeeds {
    result.was_signed_off == (old station).is_signed_off()
      and result.is_signed_off == station.is_signed_off()
      and (result.reopening is not none) == (result.was_signed_off and not result.is_signed_off)
  }

  // A reopening is this change, at its time.
  claim if succeeds and result.reopening is some(made) {
    made == reopening_by(change, station, now)
  }

  // Only this much is remembered, since a copy of the substation could have 1,000 valves.
  was_signed_off = station.is_signed_off()
  replaced = valve_replaced_by(change, station)

  station.apply(change, now)
  is_signed_off = station.is_signed_off()
  is_reopened = was_signed_off and not is_signed_off
  Trail {
    was_signed_off,
    is_signed_off,
    reading: reading_by(change, station),
    correction: correction_by(change, replaced, now),
    reopening: if is_reopened { reopening_by(change, station, now) } else { none },
  }
}

fn valve_replaced_by(change: Change, unchanged: Substation) -> Valve? {
  :correct_valve(valve_id, _, _) = change else return none
  unchanged.valves.get(valve_id)
}

fn reading_by(change: Change, changed: Substation) -> ValveReading? {
  :record(valve_id, _, _) = change else return none
  ValveReading { valve_id, reading: changed.readings[valve_id] }
}

fn correction_by(change: Change, replaced: Valve?, now: Moment) -> Correction? {
  :correct_valve(valve_id, after, supervisor_id) = change else return none
  before = try replaced
  if before == after { return none }
  Correction { valve_id, supervisor_id, corrected_at: now, before, after }
}

fn reopening_by(change: Change, changed: Substation, now: Moment) -> Reopening {
  (by, valve_id, cause) = match change {
    :record(id, _, technician_id) => (technician_id, id, Cause.reading)
    :add_valve(_, supervisor_id) => (supervisor_id, maps.last_key(changed.valves), Cause.addition)
    :correct_valve(id, _, supervisor_id) => (supervisor_id, id, Cause.correction)
    :withdraw_valve(id, supervisor_id, _) => (supervisor_id, id, Cause.withdrawal)
    :rename(_) | :remove_valve(_) | :confirm(_, _) | :void_unless_signed_off(_) => {
      panic("`Substation.apply` claims that these never void a sign-off")
    }
  }

  Reopening { by, at: now, valve_id, cause }
}
