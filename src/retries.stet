// Keeps the retry of a reading from being a second reading, however late it comes.
//
// `router.change` won't do, since the library forgets a key after a day. So the store keeps each
// reading's key for good, and is asked first. The library still sees to a retry that races the
// first try, and to keys from builds that didn't keep them.
part of commissioning

type Call = http.Call<http.SignedIn<Text>>

fn record_once(call: Call) -> http.Response {
  // A reading is only recorded under a key once that has been looked for, and not found.
  claim never uses record except [record_under]
  claim before record_under(_, _, _, used) {
    if used is some(fresh) {
      any store.reading_under(sought) returned found { sought == fresh and found is none }
    }
  }

  // It's the request's own figures that are recorded, at the valve that it named.
  claim before record(_, _, recorded) {
    any http.Call<http.SignedIn<Text>>.inputs<SentReading>(_) returned sent { sent == recorded }
  }

  library_key = repeats.key_sent(call)  // This comes first, since it refuses a malformed key.
  key = reading_key_of(call)
  if key is some(sought) and store.reading_under(sought) is some(first) {
    return answer_retry(call, first)
  }

  verbs.change_once<http.Router<Text>, Technician, SentReading, Created<Verdict>, error.Error>(
    call,
    library_key,
    :optional,
    (technician, tx) => record_under(technician, edit tx, call.inputs<SentReading>(), key),
  )
}

fn reading_key_of(call: Call) -> ReadingKey? {
  ReadingKey { technician_id: call.by.id, bytes: try call.request.header_bytes("idempotency-key") }
}

fn record_under(
  technician: Technician,
  edit tx: Tx,
  sent: SentReading,
  key: ReadingKey?,
) -> Created<Verdict> {
  // The reply is the reading's verdict. A key is always sent to be kept, with that and the
  // revision.
  claim if succeeds {
    any record(_, _, recorded) returned made {
      recorded == sent
        and result.value == made.verdict
        and if key is some(used) {
          any store.keep_key(_, kept, at, revision, verdict) returned _ {
            kept == used and at == sent.id and revision == made.revision and verdict == made.verdict
          }
        }
    }
  }

  Recorded { revision, verdict } = record(technician, edit tx, sent)
  if key is some(used) { store.keep_key(edit tx, used, sent.id, revision, verdict) }
  Created(verdict)
}

// The library admits the caller as for any change. It isn't given the key, since after a day
// another route's request may have taken that.
fn answer_retry(call: Call, first: KeyedReading) -> http.Response {
  verbs.change_once<http.Router<Text>, Technician, SentReading, Created<Verdict>, error.Error>(
    call,
    none,
    :optional,
    (_, _) => repeat_verdict(first, call.inputs<SentReading>()),
  ).as_repeat()
}

fn repeat_verdict(first: KeyedReading, sent: SentReading) -> Created<Verdict> {
  if (first.substation_id, first.valve_id, first.measured)
      != (sent.id, sent.valve_id, sent.measured) {
    fail error.new_with_cause(
      409,
      "this key was already used for a different request",
      :key_conflict,
      code: "key_reused",
    )
  }

  Created(first.verdict)
}
