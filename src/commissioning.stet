// Technicians record what they measure, and confirm a substation once it's balanced.
import json { Json }
import server/db { Tx }
import server/http { Created }
import server/verbs { Verbs }
import ./access { Technician }
import ./kv { DerivedKv, Measurement }
import ./store

pub fn add_routes(edit router: http.Router<Text>) {
  // A technician never changes a valve.
  claim before store.update(_, _, change) { change is :record(_, _, _) | :confirm(_, _) }

  router.change("POST /substations/:id/valves/:valve_id/readings", record)
  router.change("POST /substations/:id/confirmations", confirm)
}

data Verdict is Json { derived_kv: DerivedKv, is_within_tolerance: Bool }

fn record(
  technician: Technician,
  edit tx: Tx,
  id: Int,
  valve_id: Int,
  measured: Measurement,
) -> Created<Verdict> {
  claim before store.update(_, at, change) {
    at == id and change is :record(which, figures, _) and which == valve_id and figures == measured
  }

  // The verdict that they're told is the exact one, by the design values that it was saved under.
  claim if succeeds {
    any store.update(_, _, _) returned saved {
      saved.valves.get(valve_id) is some(valve)
        and result.value.is_within_tolerance == kv.is_exactly_within(measured, valve.design)
        and result.value.derived_kv == kv.derive(measured, valve.design)
    }
  }

  saved = store.update(edit tx, id, :record(valve_id, measured, technician.id))
  valve = saved.valves.get(valve_id) else panic("a reading is only recorded at a valve")
  Created(Verdict {
    derived_kv: kv.derive(measured, valve.design),
    is_within_tolerance: kv.is_within_tolerance(measured, valve.design),
  })
}

data Seen is Json { revision: Int }
data Confirmed is Json { is_signed_off: Bool, sign_off: Int? }

fn confirm(technician: Technician, edit tx: Tx, id: Int, seen: Seen) -> Created<Confirmed> {
  // It's the revision that they saw, and not whichever is current.
  claim before store.update(_, at, change) {
    at == id and change is :confirm(_, revision) and revision == seen.revision
  }

  claim if succeeds {
    any store.update(_, _, _) returned saved {
      result.value.is_signed_off == saved.is_signed_off()
        and result.value.sign_off
          == if saved.is_signed_off() { some(saved.heading.sign_off_count) } else { none }
    }
  }

  saved = store.update(edit tx, id, :confirm(technician.id, seen.revision))
  Created(Confirmed {
    is_signed_off: saved.is_signed_off(),
    sign_off: if saved.is_signed_off() { saved.heading.sign_off_count } else { none },
  })
}
