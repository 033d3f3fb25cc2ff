// Technicians record what they measure, and confirm a substation once it's balanced.
import json { Json }
import server/db { Tx }
import server/http { Created }
import server/verbs { Verbs }
import ./access { Technician }
import ./kv { DerivedKv, Measurement }
import ./store
import ./substation { Reading }

pub fn add_routes(edit router: http.Router<Text>) {
  router.change("POST /substations/:id/valves/:valve_id/readings", record)
  router.change("POST /substations/:id/confirmations", confirm)
}

data Verdict is Json { derived_kv: DerivedKv, is_within_tolerance: Bool }

fn record(
  technician: Technician,
  edit tx: Tx,
  id: Int,
  valve_id: Int,
  measured: Measurement,
) -> Created<Verdict> {
  reading = Reading { measured, technician_id: technician.id, recorded_at: Clock.now() }
  saved = store.update(edit tx, id, :record(valve_id, reading))
  valve = saved.valves.get(valve_id) else panic("a reading is only recorded at a valve")
  Created(Verdict {
    derived_kv: kv.derive(measured, valve.design),
    is_within_tolerance: kv.is_within_tolerance(measured, valve.design),
  })
}

data Seen is Json { revision: Int }
data Confirmed is Json { is_signed_off: Bool }

fn confirm(technician: Technician, edit tx: Tx, id: Int, seen: Seen) -> Created<Confirmed> {
  saved = store.update(edit tx, id, :confirm(technician.id, seen.revision, Clock.now()))
  Created(Confirmed { is_signed_off: saved.is_signed_off() })
}
