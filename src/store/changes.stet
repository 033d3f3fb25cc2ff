// The one way that a stored substation changes.
part of store

// Locks a substation, changes it, and saves the difference and its trail. Returns it as it's now
// stored.
pub fn update(edit tx: Tx, id: Int, change: Change) -> Substation {
  // main.stet lets this function write, so it has no way of its own around `apply_and_save`'s
  // closure.
  claim never uses db.Db.write except [
    db_group.update,
    keep_reading,
    keep_correction,
    keep_sign_off,
    keep_reopening,
  ]
  claim db_group.update.calls.size <= 1

  claim before apply_and_save(_, at, applied, dated) {
    at == id
      and applied == change
      and any take_turn(_, locked) returned time { locked == id and time == dated }
  }

  // The trail that the change left is the one that's sent to be kept.
  claim if succeeds {
    any trails.apply_and_trace(_, _, _) returned trail {
      any apply_and_save(_, _, _, _) returned (_, saved) {
        identical(saved, result)
          and saved.is_signed_off() == trail.is_signed_off
          and is_sent_to_be_kept(trail, id, saved)
      }
    }
  }

  // No reading is accepted without being sent to the log.
  claim if succeeds and change is :record(valve_id, measured, technician_id) {
    any take_turn(_, locked) returned recorded_at {
      locked == id and any keep_reading(_, at, revision, kept) returned _ {
        at == id
          and revision == result.heading.revision
          and kept.valve_id == valve_id
          and kept.reading == Reading { measured, technician_id, recorded_at }
      }
    }
  }

  now = take_turn(edit tx, id)
  (trail, saved) = apply_and_save(edit tx, id, change, now)

  // The trail says what's kept, and `saved` what's replied. No proof sees that they agree.
  if saved.is_signed_off() != trail.is_signed_off { panic("the library returns what it saved") }

  Heading { revision, sign_off_count, .. } = saved.heading
  if trail.reading is some(made) { keep_reading(edit tx, id, revision, made) }
  if trail.correction is some(made) { keep_correction(edit tx, id, revision, made) }
  if trail.is_signed_off and not trail.was_signed_off { keep_sign_off(edit tx, id, saved.heading) }
  if trail.reopening is some(made) {
    keep_reopening(edit tx, id, sign_off_count, made.with_saved_id(saved))
  }

  saved
}

// Whether the trail's correction, sign-off and reopening were each sent just once, under the saved
// substation's revision or last sign-off, and no others were.
spec fn is_sent_to_be_kept(trail: Trail, id: Int, saved: Substation) -> Bool {
  correction_is_sent = if trail.correction is some(made) {
    keep_correction.calls.size == 1 and any keep_correction(_, at, revision, kept) returned _ {
      at == id and revision == saved.heading.revision and kept == made
    }
  } else {
    keep_correction.calls.size == 0
  }

  sign_off_is_sent = if trail.is_signed_off and not trail.was_signed_off {
    keep_sign_off.calls.size == 1
      and any keep_sign_off(_, at, heading) returned _ { at == id and heading == saved.heading }
  } else {
    keep_sign_off.calls.size == 0
  }

  reopening_is_sent = if trail.reopening is some(made) {
    keep_reopening.calls.size == 1 and any keep_reopening(_, at, number, kept) returned _ {
      at == id and number == saved.heading.sign_off_count and kept == made.with_saved_id(saved)
    }
  } else {
    keep_reopening.calls.size == 0
  }

  correction_is_sent and sign_off_is_sent and reopening_is_sent
}

data IdRow is Row { id: Int }

// Waits for any other change to the substation, and then returns the time. It's the database's, so
// changes are dated in the order that they're saved, even if the servers' clocks differ.
fn take_turn(edit tx: Tx, id: Int) -> Moment {
  _ = error.found(tx.find_for_update<IdRow>(Substations.rows(), id))
  row.required(tx.one<Moment>("select clock_timestamp()"))
}

// Returns the change's trail, and the substation as it's now stored.
fn apply_and_save(edit tx: Tx, id: Int, change: Change, now: Moment) -> (Trail, Substation) {
  (key, empty) = (db_group.key(["{id}"]), Substation { heading: Heading { name: "" } })
  db_group.update(edit tx, key, empty, group_tables, Substation.is_sound, station => {
    // What's saved is just what `apply` leaves, so its claims hold of that.
    claim Substation.apply.calls.size == 1
    claim before Substation.apply(loaded, applied, at) {
      identical(loaded, old station) and applied == change and at == now
    }

    claim if succeeds {
      any Substation.apply(left, _, _) returned _ { identical(left, station) }
    }

    // And the trail is that of this change.
    claim before trails.apply_and_trace(loaded, traced, at) {
      identical(loaded, old station) and traced == change and at == now
    }

    trails.apply_and_trace(edit station, change, now)
  })
}

fn group_tables(edit station: Substation, edit group: db_group.Tables) {
  group.required_row("substation (id)", edit station.heading)
  group.rows("valve (substation_id, id)", edit station.valves)
  group.rows("latest_reading (substation_id, valve_id)", edit station.readings)
  group.rows("withdrawal (substation_id, valve_id)", edit station.withdrawals)
  group.rows_by_text("confirmation (substation_id, technician_id)", edit station.confirmations)
}

// Voids a technician's confirmation wherever it's waiting for a second. One may be signed off
// before its turn comes, so `update` has the last word. The order keeps two calls from deadlocking.
pub fn void_waiting_confirmations(edit tx: Tx, technician_id: Str) {
  waiting = tx.all<Int>("""
    select substation_id from {Confirmations.rows()} mine
    where technician_id = {technician_id} and not exists (
      select from {Confirmations.rows()} other
      where other.substation_id = mine.substation_id and other.technician_id <> mine.technician_id)
    order by substation_id
    """)
  for id in waiting {
    _ = update(edit tx, id, :void_unless_signed_off(technician_id))
  }
}
