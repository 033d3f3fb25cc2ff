// Technicians record what they measure.
import json { Json }
import server/db { Tx }
import server/http { Created }
import server/verbs { Verbs }
import ./access { Technician }
import ./kv { DerivedKv, Measurement }
import ./store
import ./substation { Reading }

pub fn add_routes(edit router: http.Router<Text>) {
  router.change("POST /substations/:id/valves/:valve_id/readings", record)
}

data Verdict is Json { derived_kv: DerivedKv, is_within_tolerance: Bool }

fn record(
  technician: Technician,
  edit tx: Tx,
  id: Int,
  valve_id: Int,
  measured: Measurement,
) -> Created<Verdict> {
  reading = Reading { measured, technician_id: technician.id, recorded_at: Clock.now() }
  saved = store.update(edit tx, id, :record(valve_id, reading))
  valve = saved.valves.get(valve_id) else panic("a reading is only recorded at a valve")
  Created(Verdict {
    derived_kv: kv.derive(measured, valve.design),
    is_within_tolerance: kv.is_within_tolerance(measured, valve.design),
  })
}
