// Technicians record what they measure, and confirm a substation once it's balanced.
part retries

import error
import json { Json }
import server/db { Tx }
import server/http { Created }
import server/repeats
import server/verbs { Verbs }
import ./access { Technician }
import ./kv { Measurement, Verdict }
import ./store { KeyedReading, ReadingKey }

pub fn add_routes(edit router: http.Router<Text>) {
  // A technician never changes a valve.
  claim before store.update(_, _, change) { change is :record(_, _, _) | :confirm(_, _) }

  router.writes(reading_route, record_once)  // This calls `record`, unless it's a retry.
  router.change("POST /substations/:id/confirmations", confirm)
}

const reading_route = http.plan<http.Writes, Text, http.SignedIn<Text>>(
  "POST /substations/:id/valves/:valve_id/readings",
  Technician.checks,
  http.taken_by<SentReading>,
)

data SentReading { id: Int, valve_id: Int, measured: Measurement }
data Recorded { revision: Int, verdict: Verdict }

fn record(technician: Technician, edit tx: Tx, sent: SentReading) -> Recorded {
  claim before store.update(_, at, change) {
    at == sent.id
      and change is :record(valve_id, measured, _)
      and valve_id == sent.valve_id
      and measured == sent.measured
  }

  // The verdict is the exact one, by the design values that the reading was saved under.
  claim if succeeds {
    any store.update(_, _, _) returned saved {
      saved.valves.get(sent.valve_id) is some(valve)
        and result.verdict.is_within_tolerance
          == kv.is_exactly_within(sent.measured, valve.design())
        and result.verdict.derived_kv == kv.derive(sent.measured, valve.design())
        and result.revision == saved.heading.revision
    }
  }

  saved = store.update(edit tx, sent.id, :record(sent.valve_id, sent.measured, technician.id))
  valve = saved.valves.get(sent.valve_id) else panic("a reading is only recorded at a valve")
  Recorded { revision: saved.heading.revision, verdict: kv.judge(sent.measured, valve.design()) }
}

data Seen is Json { revision: Int }
data Confirmed is Json { is_signed_off: Bool, sign_off: Int? }

fn confirm(technician: Technician, edit tx: Tx, id: Int, seen: Seen) -> Created<Confirmed> {
  // It's the revision that they saw, and not whichever is current.
  claim before store.update(_, at, change) {
    at == id and change is :confirm(_, revision) and revision == seen.revision
  }

  claim if succeeds {
    any store.update(_, _, _) returned saved {
      result.value.is_signed_off == saved.is_signed_off()
        and result.value.sign_off
          == if saved.is_signed_off() { some(saved.heading.sign_off_count) } else { none }
    }
  }

  saved = store.update(edit tx, id, :confirm(technician.id, seen.revision))
  Created(Confirmed {
    is_signed_off: saved.is_signed_off(),
    sign_off: if saved.is_signed_off() { saved.heading.sign_off_count } else { none },
  })
}
