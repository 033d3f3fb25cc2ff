// The one way that a stored substation changes.
part of store

fn group_tables(edit station: Substation, edit group: db_group.Tables) {
  group.required_row("substation (id)", edit station.heading)
  group.rows("valve (substation_id, id)", edit station.valves)
  group.rows("latest_reading (substation_id, valve_id)", edit station.readings)
  group.rows("withdrawal (substation_id, valve_id)", edit station.withdrawals)
  group.rows_by_text("confirmation (substation_id, technician_id)", edit station.confirmations)
}

data IdRow is Row { id: Int }

// Waits for any other change to the substation, and then returns the time. It's the database's, so
// changes are dated in the order that they're saved, even if the servers' clocks differ.
fn take_turn(edit tx: Tx, id: Int) -> Moment {
  _ = error.found(tx.find_for_update<IdRow>(Substations.rows(), id))
  row.required(tx.one<Moment>("select clock_timestamp()"))
}

// Locks a substation, changes it and saves the difference. Returns it as it's now stored.
pub fn update(edit tx: Tx, id: Int, change: Change) -> Substation {
  // main.stet lets this function write, so it has no way of its own around `apply_and_save`'s
  // closure.
  claim never uses db.Db.write except [
    db_group.update,
    add_to_log,
    keep_correction,
    keep_sign_off,
    reopen,
  ]
  claim db_group.update.calls.size <= 1

  claim before apply_and_save(_, at, applied, dated) {
    at == id
      and applied == change
      and any take_turn(_, locked) returned time { locked == id and time == dated }
  }

  // No reading is accepted without being sent to the log.
  claim if succeeds and change is :record(valve_id, measured, technician_id) {
    any take_turn(_, at) returned recorded_at {
      at == id and any add_to_log(_, logged) returned _ {
        logged == LogRow {
          substation_id: id,
          revision: result.heading.revision,
          valve_id,
          reading: Reading { measured, technician_id, recorded_at },
        }
      }
    }
  }

  // A change's correction is sent to be kept just once, under the revision that it made.
  claim if succeeds {
    any apply_and_save(_, _, _, _) returned ((_, correction), _) {
      if correction is some(made) {
        keep_correction.calls.size == 1 and any keep_correction(_, at, revision, kept) returned _ {
          at == id and revision == result.heading.revision and kept == made
        }
      } else {
        keep_correction.calls.size == 0
      }
    }
  }

  // A change sends a sign-off to be kept just when it signs the substation off, and a reopening
  // just when it voids that. Neither is sent twice.
  claim if succeeds {
    any apply_and_save(_, _, _, _) returned ((stood, _), left) {
      identical(left, result)
        and keep_sign_off.calls.size == if left.is_signed_off() and not stood { 1 } else { 0 }
        and reopen.calls.size == if stood and not left.is_signed_off() { 1 } else { 0 }
    }
  }

  // Each is about this substation's last sign-off, and a reopening is this change, at its time.
  claim if succeeds and keep_sign_off.calls.size > 0 {
    any keep_sign_off(_, at, heading) returned _ { at == id and heading == result.heading }
  }

  claim if succeeds and reopen.calls.size > 0 {
    any take_turn(_, _) returned at {
      any reopen(_, reopened) returned _ {
        reopened == ReopeningRow {
          substation_id: id,
          number: result.heading.sign_off_count,
          reopening: change.as_reopening(result, at),
        }
      }
    }
  }

  now = take_turn(edit tx, id)
  ((was_signed_off, correction), saved) = apply_and_save(edit tx, id, change, now)

  if change is :record(valve_id, measured, technician_id) {
    reading = Reading { measured, technician_id, recorded_at: now }
    revision = saved.heading.revision
    add_to_log(edit tx, LogRow { substation_id: id, revision, valve_id, reading })
  }

  if correction is some(made) { keep_correction(edit tx, id, saved.heading.revision, made) }
  if saved.is_signed_off() and not was_signed_off { keep_sign_off(edit tx, id, saved.heading) }
  if was_signed_off and not saved.is_signed_off() {
    (number, reopening) = (saved.heading.sign_off_count, change.as_reopening(saved, now))
    reopen(edit tx, ReopeningRow { substation_id: id, number, reopening })
  }

  saved
}

// Returns whether the substation was signed off before the change, any correction that the change
// made, and what's now stored.
fn apply_and_save(
  edit tx: Tx,
  id: Int,
  change: Change,
  now: Moment,
) -> ((Bool, Correction?), Substation) {
  (key, empty) = (db_group.key(["{id}"]), Substation { heading: Heading { name: "" } })
  db_group.update(edit tx, key, empty, group_tables, Substation.is_sound, station => {
    // What's saved is just what `apply` leaves, so its claims hold of that.
    claim Substation.apply.calls.size == 1
    claim before Substation.apply(loaded, applied, at) {
      identical(loaded, old station) and applied == change and at == now
    }

    claim if succeeds {
      any Substation.apply(left, _, _) returned _ { identical(left, station) }
    }

    claim if succeeds { result.0 == (old station).is_signed_off() }

    // Whatever the change is, no valve's tag or design values differ without a correction.
    claim every valve_id: Int {
      if succeeds
          and (old station).valves.get(valve_id) is some(was)
          and station.valves.get(valve_id) is some(left)
          and was != left {
        result.1 is some(made) and made.valve_id == valve_id
      }
    }

    // A correction says truly who changed what, and when.
    claim if succeeds and result.1 is some(made) {
      (old station).valves.get(made.valve_id) == some(made.was)
        and station.valves.get(made.valve_id) == some(made.now)
        and made.was != made.now
        and made.corrected_at == now
        and change is :correct_valve(_, _, supervisor_id)
        and made.supervisor_id == supervisor_id
    }

    was_signed_off = station.is_signed_off()
    correction = change.as_correction(station, now)
    station.apply(change, now)
    (was_signed_off, correction)
  })
}

// Voids a technician's confirmation wherever it's waiting for a second. One may be signed off
// before its turn comes, so `update` has the last word. The order keeps two calls from deadlocking.
pub fn void_waiting_confirmations(edit tx: Tx, technician_id: Str) {
  waiting = tx.all<Int>("""
    select substation_id from {Confirmations.rows()} mine
    where technician_id = {technician_id} and not exists (
      select from {Confirmations.rows()} other
      where other.substation_id = mine.substation_id and other.technician_id <> mine.technician_id)
    order by substation_id
    """)
  for id in waiting {
    _ = update(edit tx, id, :void_unless_signed_off(technician_id))
  }
}
