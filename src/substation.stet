// A substation as one value, and the ways in which it changes. Nothing here reaches the database.
import error
import json { Json }
import maps
import sql { Row }
import ./kv { Design, DesignKv, Measurement, Permille }

const max_valves = 1000

// The revision goes up by one with each reading, and each change to the valves. Sign-offs are
// numbered from 1, so their count is also the number of the last.
pub data Heading is Row { name: Text, revision: Int = 0, sign_off_count: Int = 0 }

pub data Valve is Json, Row { tag: Text, design_kv: DesignKv, tolerance_permille: Permille }

pub fn Valve.design(self) -> Design {
  // The spec functions call this too, so a slip here would otherwise go unseen.
  claim result.design_kv == @design_kv and result.tolerance_permille == @tolerance_permille

  Design { design_kv: @design_kv, tolerance_permille: @tolerance_permille }
}

pub data Reading is Row { measured: Measurement, technician_id: Text, recorded_at: Moment }
pub data Confirmation is Row { confirmed_at: Moment }
pub data Withdrawal is Row { supervisor_id: Text, withdrawn_at: Moment, reason: Text }

pub data Substation {
  heading: Heading,
  valves: Map<Int, Valve> = Map(),
  readings: Map<Int, Reading> = Map(),             // Each valve's latest, by the valve's id.
  withdrawals: Map<Int, Withdrawal> = Map(),       // By the valve's id.
  confirmations: Map<Text, Confirmation> = Map(),  // Those that stand, by the technician's id.
}

pub fn Substation.is_signed_off(self) -> Bool {
  // One technician alone never signs it off.
  claim result == any first, _ in @confirmations {
    any second, _ in @confirmations { first != second }
  }

  @confirmations.size >= 2
}

spec fn is_exactly_balanced(station: Substation) -> Bool {
  (any id, _ in station.valves { not station.withdrawals.has(id) })
    and every id, valve in station.valves {
      station.withdrawals.has(id)
        or (station.readings.get(id) is some(reading)
          and kv.is_exactly_within(reading.measured, valve.design()))
    }
}

// Whether there's something to confirm, and all of it is within tolerance. A withdrawn valve counts
// for neither.
pub fn Substation.is_balanced(self) -> Bool {
  @valves.any((id, _) => not @withdrawals.has(id))
    and @valves.all((id, valve) => @withdrawals.has(id) or @passes(id, valve))
}

// This is checked again whenever a substation is saved.
pub fn Substation.is_sound(self) -> Bool {
  // `apply` takes this as given, so its claim would say little if this were too strict.
  claim result == (@confirmations.size == 0 or is_exactly_balanced(self))

  @confirmations.is_empty() or @is_balanced()
}

// Whether the valve has been measured, and its latest reading is within tolerance.
pub fn Substation.passes(self, id: Int, valve: Valve) -> Bool {
  @readings.get(id) is some(reading) and kv.is_within_tolerance(reading.measured, valve.design())
}

pub type Change =
  | rename(name: Text)
  | add_valve(valve: Valve, supervisor_id: Text)
  | correct_valve(id: Int, valve: Valve, supervisor_id: Text)
  | remove_valve(id: Int)
  | withdraw_valve(id: Int, supervisor_id: Text, reason: Text)
  | record(valve_id: Int, measured: Measurement, technician_id: Text)
  | confirm(technician_id: Text, seen_revision: Int)
  | void_unless_signed_off(technician_id: Text)

spec fn is_tag_free(station: Substation, tag: Str, except_at: Int?) -> Bool {
  every id, valve in station.valves {
    some(id) == except_at or station.withdrawals.has(id) or valve.tag != tag
  }
}

spec fn is_in_use(station: Substation, id: Int) -> Bool {
  station.valves.has(id) and not station.withdrawals.has(id)
}

// Whether every valve but this one is the same in both, or is in neither.
spec fn differ_only_at(id: Int, before: Substation, after: Substation) -> Bool {
  every other: Int {
    other == id or after.valves.get(other) == before.valves.get(other)
  }
}

// The only way that a stored substation changes.
pub fn Substation.apply(edit self, change: Change, now: Moment) {
  // No confirmation stands over a valve that's unmeasured or out of tolerance, unless it's
  // withdrawn.
  claim if succeeds and (old self).is_sound() and not @confirmations.is_empty() {
    is_exactly_balanced(self)
  }

  // A reading at any of its valves that isn't withdrawn is accepted, and voids every confirmation.
  claim if change is :record(valve_id, measured, technician_id) {
    if is_in_use(old self, valve_id) {
      succeeds
        and @readings.get(valve_id) == some(Reading { measured, technician_id, recorded_at: now })
        and @confirmations.is_empty()
    } else {
      fails
    }
  }

  // A confirmation is accepted just when it's of the current revision, all is in tolerance, and
  // it's the first or another technician's second.
  claim if change is :confirm(technician_id, seen_revision) {
    succeeds
      == (seen_revision == old @heading.revision
        and is_exactly_balanced(old self)
        and not (old @confirmations).has(technician_id)
        and (old @confirmations).size < 2)
  }

  claim if succeeds and change is :confirm(technician_id, _) {
    @confirmations.get(technician_id) == some(Confirmation { confirmed_at: now })
      and @confirmations.size == (old @confirmations).size + 1
  }

  // Voiding is never refused. It leaves a sign-off just as it was, and otherwise leaves no
  // confirmation in that name.
  claim if change is :void_unless_signed_off(technician_id) {
    succeeds
      and identical(self, Substation { ..old self, confirmations: @confirmations })
      and if (old self).is_signed_off() {
        identical(@confirmations, old @confirmations)
      } else {
        not @confirmations.has(technician_id)
      }
  }

  // A rename leaves the name that was sent, and all else just as it was. It's the database that
  // refuses another substation's name.
  claim if change is :rename(name) {
    succeeds
      and identical(self, Substation { ..old self, heading: Heading { ..old @heading, name } })
  }

  // A new valve is accepted just when there's room and its tag is free. It's kept as it was sent,
  // beside the others.
  claim if change is :add_valve(valve, _) {
    succeeds == ((old @valves).size < 1000 and is_tag_free(old self, valve.tag, except_at: none))
  }

  claim if succeeds and change is :add_valve(valve, _) {
    any id, added in @valves {
      added == valve and not (old @valves).has(id) and differ_only_at(id, old self, self)
    }
  }

  // A correction is accepted just when the valve is in use, and isn't given another's tag. It's
  // kept as it was sent, and touches no other valve.
  claim if change is :correct_valve(id, valve, _) {
    succeeds
      == (is_in_use(old self, id)
        and (old @valves).get(id) is some(was)
        and (was == valve or is_tag_free(old self, valve.tag, except_at: id)))
  }

  claim if succeeds and change is :correct_valve(id, valve, _) {
    @valves.get(id) == some(valve) and differ_only_at(id, old self, self)
  }

  // A valve is removed just when it's there and has never been measured, and no other goes with it.
  claim if change is :remove_valve(id) {
    succeeds == ((old @valves).has(id) and not (old @readings).has(id))
  }

  claim if succeeds and change is :remove_valve(id) {
    not @valves.has(id) and differ_only_at(id, old self, self)
  }

  // A valve is withdrawn just when it's in use and has been measured. Who did it and why are kept
  // as they were sent, and no figure changes.
  claim if change is :withdraw_valve(id, _, _) {
    succeeds == (is_in_use(old self, id) and (old @readings).has(id))
  }

  claim if succeeds and change is :withdraw_valve(id, supervisor_id, reason) {
    @withdrawals.get(id) == some(Withdrawal { supervisor_id, withdrawn_at: now, reason })
      and identical(@valves, old @valves)
      and @confirmations.is_empty()
  }

  // Nothing else lets a valve off, and no withdrawal is ever undone or altered.
  claim every id: Int {
    if @withdrawals.get(id) != (old @withdrawals).get(id) {
      not (old @withdrawals).has(id)
        and change is :withdraw_valve(valve_id, _, _)
        and valve_id == id
    }
  }

  // A withdrawn valve keeps its design values and its reading for good.
  claim every id: Int {
    if @withdrawals.has(id) and (old @valves).has(id) and (old @readings).has(id) {
      @valves.get(id) == (old @valves).get(id) and @readings.get(id) == (old @readings).get(id)
    }
  }

  // Nothing that a technician does moves the design values that their work is judged by.
  claim if change is :record(_, _, _) | :confirm(_, _) { identical(@valves, old @valves) }

  // Nobody's name gets under a substation unless they confirm it themselves.
  claim every id: Text {
    if @confirmations.has(id) and not (old @confirmations).has(id) {
      change is :confirm(technician_id, _) and technician_id == id
    }
  }

  // One revision is one set of figures, and no confirmation outlasts its revision.
  claim if succeeds {
    if @heading.revision == old @heading.revision {
      identical(@valves, old @valves)
        and identical(@readings, old @readings)
        and identical(@withdrawals, old @withdrawals)
    } else {
      @heading.revision == old @heading.revision + 1 and @confirmations.is_empty()
    }
  }

  // Every reading makes a new revision, even with the same figures. Otherwise it takes a withdrawal
  // or a change to the valves, so no confirmation is voided or made stale for nothing.
  claim if succeeds {
    (@heading.revision != old @heading.revision)
      == (change is :record(_, _, _) | :withdraw_valve(_, _, _) or @valves != old @valves)
  }

  // Until then, a confirmation stays as it was given, unless it's the one that's voided.
  claim every id: Text {
    if @heading.revision == old @heading.revision and (old @confirmations).get(id) is some(given) {
      @confirmations.get(id) == some(given)
        or (change is :void_unless_signed_off(technician_id) and technician_id == id)
    }
  }

  // Each time that it becomes signed off takes the next number, and nothing else takes one.
  claim @heading.sign_off_count
    == old @heading.sign_off_count
      + if @is_signed_off() and not (old self).is_signed_off() { 1 } else { 0 }

  // A sign-off is only lost to a change that has a `trails.Cause`. The database sees to it that a
  // withdrawn valve has a reading.
  claim if (old self).is_signed_off() and not @is_signed_off() and (old self).is_sound() {
    match change {
      :record(_, _, _) | :add_valve(_, _) | :correct_valve(_, _, _) | :withdraw_valve(_, _, _) =>
        true
      :remove_valve(id) => (old @withdrawals).has(id) and not (old @readings).has(id)
      :rename(_) | :confirm(_, _) | :void_unless_signed_off(_) => false
    }
  }

  // A refusal changes nothing, and only a rename changes the name.
  claim if fails { identical(self, old self) }
  claim if change is not :rename(_) { @heading.name == old @heading.name }

  // A valve's reading only gives way to a new reading at that valve.
  claim every id: Int {
    if @readings.get(id) != (old @readings).get(id) {
      change is :record(valve_id, _, _) and valve_id == id
    }
  }

  // A valve that has been measured can't be made to disappear.
  claim every id: Int {
    if (old @valves).has(id) and @readings.has(id) { @valves.has(id) }
  }

  match change {
    :rename(name) => @heading.name = name
    :add_valve(valve, _) => @add_valve(valve)
    :correct_valve(id, valve, _) => @correct_valve(id, valve)
    :remove_valve(id) => @remove_valve(id)
    :withdraw_valve(id, supervisor_id, reason) => {
      @withdraw_valve(id, Withdrawal { supervisor_id, withdrawn_at: now, reason })
    }
    :record(valve_id, measured, technician_id) => {
      @record(valve_id, Reading { measured, technician_id, recorded_at: now })
    }
    :confirm(technician_id, seen_revision) => @confirm(technician_id, seen_revision, now)
    :void_unless_signed_off(technician_id) => {
      if not @is_signed_off() { _ = @confirmations.swap_remove(technician_id) }
    }
  }
}

fn Substation.record(edit self, valve_id: Int, reading: Reading) {
  @check_in_use(valve_id)
  @readings[valve_id] = reading
  @revise()
}

// Without the revision, a reading that came in while the technician was looking over the others
// would be confirmed unseen.
fn Substation.confirm(edit self, technician_id: Str, seen_revision: Int, now: Moment) {
  if seen_revision != @heading.revision {
    fail error.conflict(
      "The substation has changed since that revision. Look again.",
      code: "stale",
    )
  }

  if @confirmations.has(technician_id) {
    fail error.conflict("You've confirmed this already.", code: "already_confirmed")
  }

  if @is_signed_off() {
    fail error.conflict("It's signed off already.", code: "signed_off")
  }

  if not @is_balanced() {
    fail error.conflict(
      "There have to be valves that aren't withdrawn, each measured and within tolerance.",
      code: "not_balanced",
    )
  }

  @confirmations[technician_id] = Confirmation { confirmed_at: now }
  if @is_signed_off() { @heading.sign_off_count += 1 }
}

fn Substation.add_valve(edit self, valve: Valve) {
  if @valves.size >= max_valves {
    fail error.conflict("A substation can have {max_valves} valves at most.", code: "full")
  }

  @check_tag_is_free(valve.tag, except_at: none)
  maps.add(edit @valves, valve)
  @revise()
}

fn Substation.correct_valve(edit self, id: Int, valve: Valve) {
  @check_in_use(id)
  if @valves[id] == valve { return }
  @check_tag_is_free(valve.tag, except_at: id)
  @valves[id] = valve
  @revise()
}

fn Substation.remove_valve(edit self, id: Int) {
  if @readings.has(id) {
    fail error.conflict("A valve that has been measured stays in the record.", code: "measured")
  }

  _ = error.found(@valves.swap_remove(id))
  @revise()
}

fn Substation.withdraw_valve(edit self, id: Int, withdrawal: Withdrawal) {
  @check_in_use(id)
  if not @readings.has(id) {
    fail error.conflict("That valve has never been measured, so remove it.", code: "not_measured")
  }

  @withdrawals[id] = withdrawal
  @revise()
}

fn Substation.check_in_use(self, id: Int) {
  if not @valves.has(id) { fail error.not_found() }
  if @withdrawals.has(id) {
    fail error.conflict("That valve is withdrawn.", code: "withdrawn")
  }
}

fn Substation.check_tag_is_free(self, tag: Str, except_at: Int?) {
  if @valves.any(
    (id, other) => other.tag == tag and some(id) != except_at and not @withdrawals.has(id)
  ) {
    fail error.conflict("Another valve in this substation has that tag.", code: "tag_taken")
  }
}

// What was confirmed is no longer what's there, so this voids every confirmation.
fn Substation.revise(edit self) {
  @heading.revision += 1
  @confirmations = Map()
}
