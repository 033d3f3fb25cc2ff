// Technicians record what they measure, and confirm a substation once it's balanced.
import error
import json { Json }
import server/db { Tx }
import server/http { Created }
import server/repeats
import server/verbs { Verbs }
import ./access { Technician }
import ./kv { Measurement }
import ./store { KeyedReading, ReadingKey, Verdict }

pub fn add_routes(edit router: http.Router<Text>) {
  // A technician never changes a valve.
  claim before store.update(_, _, change) { change is :record(_, _, _) | :confirm(_, _) }

  router.writes(reading_route, record_once)
  router.change("POST /substations/:id/confirmations", confirm)
}

data SentReading { id: Int, valve_id: Int, measured: Measurement }

const reading_route = http.plan<http.Writes, Text, http.SignedIn<Text>>(
  "POST /substations/:id/valves/:valve_id/readings",
  Technician.checks,
  http.taken_by<SentReading>,
)

// This is `router.change`, but with keys that last for good. The library's last a day, after which
// another request may take one, so it isn't asked about a key that's kept here. It still sees to a
// retry that races the first try, and to keys from before they were kept.
fn record_once(call: http.Call<http.SignedIn<Text>>) -> http.Response {
  // It's the request's own figures that are recorded, at the valve that it named.
  claim before record(_, _, id, valve_id, measured, _) {
    any inputs_of(_) returned sent { sent == SentReading { id, valve_id, measured } }
  }

  // A reading is only recorded under a key once that has been looked for, and not found.
  claim before record(_, _, _, _, _, used) {
    if used is some(fresh) {
      any store.reading_under(sought) returned found { sought == fresh and found is none }
    }
  }

  day_key = repeats.key_sent(call)
  key = call.request.header_bytes("idempotency-key")
    .map(sent => ReadingKey { technician_id: call.by.id, sent })
  earlier = if key is some(sent) { store.reading_under(sent) } else { none }

  response =
    verbs.change_once<http.Router<Text>, Technician, SentReading, Created<Verdict>, error.Error>(
      call,
      if earlier is none { day_key } else { none },
      :optional,
      (technician, tx) => {
        sent = inputs_of(call)
        if earlier is some(first) { return repeat(first, sent) }
        record(technician, edit tx, sent.id, sent.valve_id, sent.measured, key)
      },
    )

  if earlier is none { response } else { response.as_repeat() }
}

fn inputs_of(call: http.Call<http.SignedIn<Text>>) -> SentReading { call.inputs<SentReading>() }

fn repeat(first: KeyedReading, sent: SentReading) -> Created<Verdict> {
  if (first.substation_id, first.valve_id, first.measured)
      != (sent.id, sent.valve_id, sent.measured) {
    fail error.new_with_cause(
      409,
      "this key was already used for a different request",
      :key_conflict,
      code: "key_reused",
    )
  }

  Created(first.verdict)
}

fn record(
  technician: Technician,
  edit tx: Tx,
  id: Int,
  valve_id: Int,
  measured: Measurement,
  key: ReadingKey?,
) -> Created<Verdict> {
  claim before store.update(_, at, change) {
    at == id and change is :record(which, figures, _) and which == valve_id and figures == measured
  }

  // The verdict that they're told is the exact one, by the design values that it was saved under.
  claim if succeeds {
    any store.update(_, _, _) returned saved {
      saved.valves.get(valve_id) is some(valve)
        and result.value.is_within_tolerance == kv.is_exactly_within(measured, valve.design())
        and result.value.derived_kv == kv.derive(measured, valve.design())
    }
  }

  // Its key is always sent to be kept, with the revision that it made and the reply that it got.
  claim if succeeds and key is some(used) {
    any store.update(_, _, _) returned saved {
      any store.keep_key(_, kept, at, revision, verdict) returned _ {
        kept == used and at == id and revision == saved.heading.revision and verdict == result.value
      }
    }
  }

  saved = store.update(edit tx, id, :record(valve_id, measured, technician.id))
  valve = saved.valves.get(valve_id) else panic("a reading is only recorded at a valve")
  verdict = Verdict {
    derived_kv: kv.derive(measured, valve.design()),
    is_within_tolerance: kv.is_within_tolerance(measured, valve.design()),
  }

  if key is some(used) {
    store.keep_key(edit tx, used, id, saved.heading.revision, verdict)
  }

  Created(verdict)
}

data Seen is Json { revision: Int }
data Confirmed is Json { is_signed_off: Bool, sign_off: Int? }

fn confirm(technician: Technician, edit tx: Tx, id: Int, seen: Seen) -> Created<Confirmed> {
  // It's the revision that they saw, and not whichever is current.
  claim before store.update(_, at, change) {
    at == id and change is :confirm(_, revision) and revision == seen.revision
  }

  claim if succeeds {
    any store.update(_, _, _) returned saved {
      result.value.is_signed_off == saved.is_signed_off()
        and result.value.sign_off
          == if saved.is_signed_off() { some(saved.heading.sign_off_count) } else { none }
    }
  }

  saved = store.update(edit tx, id, :confirm(technician.id, seen.revision))
  Created(Confirmed {
    is_signed_off: saved.is_signed_off(),
    sign_off: if saved.is_signed_off() { saved.heading.sign_off_count } else { none },
  })
}
