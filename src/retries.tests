import keys
import tasks
import server/scenarios { Reply, day, move_clock }
import server/test_db
import ./scene { OneValve, Site, measure, outcome_of, with_server }

with scenarios
with Keys, keys.KeyChecks = scene.database_keys()

test "whatever fails, a reading that's sent again under its key is recorded once" {
  with_server(() => {
    Site { ann, station, valves, .. } = scene.site()
    keyed = scene.keyed(ann, "k")
    reply = simulate(() => measure(keyed, valves[0], 500))
    if reply.end is :status(201) {
      expect ann.get("{station}/readings").int_at("items.size") == 1
    }

    expect measure(keyed, valves[0], 500).status() == 201
    expect ann.get("{station}/readings").int_at("items.size") == 1
    expect ann.get(station).int_at("valves.0.reading.flow_lph") == 500
  })
}

fn expect_repeat(retry: Reply, first: Reply) {
  expect retry.status() == 201 and retry.body == first.body
  expect retry.header("x-already-done") == "1"
}

fn expect_key_reused(refusal: Reply) {
  scene.expect_conflict(refusal, "key_reused")
  expect refusal.header("x-key-conflict") == "key_reused"
}

test "a late retry gets the first reply, and doesn't hide a failing reading" {
  with_server(() => {
    Site { sue, ann, bo, .. } = scene.site()
    OneValve { station, valve, .. } = scene.add_unmeasured(sue, "A")
    first = measure(scene.keyed(ann, "k1"), valve, 800, 10_000)
    expect first.body == `{"derived_kv":2.529823,"is_within_tolerance":true}`
    expect measure(bo, valve, 1400, 10_000).json_at("is_within_tolerance") == "false"

    for span in [23h, 2h, day * 400] {
      if span < day { move_clock(span) } else { scene.restart_after(span) }
      tablet = scene.signed_in("ann")
      expect_repeat(measure(scene.keyed(tablet, "k1"), valve, 800, 10_000), first)

      shown = tablet.get(station)
      expect shown.json_at("valves.0.is_within_tolerance") == "false"
      expect shown.int_at("revision") == 3 and shown.text_at("valves.0.reading.technician") == "bo"
      expect tablet.get("{station}/readings").int_at("items.size") == 2
    }
  })
}

test "late retries at once reopen nothing, and a key stays with its reading and its technician" {
  with_server(() => {
    site = scene.site()
    OneValve { station, valve, .. } = scene.add_unmeasured(site.sue, "A")
    first = measure(scene.keyed(site.ann, "k1"), valve, 800, 10_000)
    expect scene.sign_off(site, station) == 1

    scene.restart_after(25h)
    (ann, bo) = (scene.keyed(scene.signed_in("ann"), "k1"), scene.signed_in("bo"))
    retries = simulate(only: [], () => tasks.map_index(2, _ => measure(ann, valve, 800, 10_000)))
    for retry in retries { expect_repeat(retry, first) }
    expect scene.status_of(bo, station) == "signed_off"

    expect_key_reused(measure(ann, valve, 810, 10_000))

    expect measure(scene.keyed(bo, "k1"), valve, 800, 10_000).status() == 201
    expect bo.get(station).int_at("revision") == 3 and scene.status_of(bo, station) == "reopened"
  })
}

test "a retry is known by its figures, even once a confirmation has taken its key" {
  with_server(() => {
    Site { sue, ann, .. } = scene.site()
    OneValve { station, valve, .. } = scene.add_unmeasured(sue, "A")
    key = List.filled_by(2000, i => "{i * i}").join("")
    first = measure(scene.keyed(ann, key), valve, 500)
    respelled = `{ "flow_lph": 500, "pressure_drop_pa": 4000 }`
    expect_repeat(scene.keyed(ann, key).post("{valve}/readings", respelled), first)
    expect_key_reused(scene.confirm_revision(scene.keyed(ann, key), station, 2))
    expect measure(scene.keyed(ann, " "), valve, 500).text_at("code") == "odd_key"

    scene.restart_after(25h)
    tablet = scene.keyed(scene.signed_in("ann"), key)
    confirmed = scene.confirm_revision(tablet, station, 2)
    expect_repeat(measure(tablet, valve, 500), first)
    expect_repeat(scene.confirm_revision(tablet, station, 2), confirmed)
    expect scene.confirmers(tablet, station) == ["ann"]
  })
}

test "when two tablets send readings under one key at once, just one is recorded" {
  with_server(() => {
    Site { sue, ann, valves, .. } = scene.site()
    elsewhere = scene.add_unmeasured(sue, "A").valve
    (tablets, is_same) = ([ann, scene.signed_in("ann")], each(true, false))
    replies = simulate(only: [], () => tasks.map_index(2, i => {
      measure(
        scene.keyed(tablets[i], "k1"),
        if i == 0 or is_same { valves[0] } else { elsewhere },
        500,
      )
    }))

    [won, lost] = replies.sorted_by(reply => reply.status()) else panic("two replies")
    expect won.status() == 201 and test_db.rows("select 1 from reading").size == 1
    if is_same {
      expect lost.status() == 201 and lost.body == won.body
    } else {
      expect_key_reused(lost)
    }
  })
}

test "a key that only the library has, as one from before the upgrade does, lasts its day" {
  with_server(() => {
    Site { ann, station, valves, .. } = scene.site()
    first = measure(scene.keyed(ann, "k1"), valves[0], 500)
    expect outcome_of(["alter table reading_key disable trigger user", "delete from reading_key"])
      == "committed"

    scene.restart_after(23h)
    tablet = scene.keyed(scene.signed_in("ann"), "k1")
    expect measure(tablet, valves[0], 500).body == first.body
    expect measure(tablet, valves[0], 510).text_at("code") == "key_reused"
    expect tablet.get("{station}/readings").int_at("items.size") == 1
  })
}

test "a reading's key serves for nothing else, and nor does a confirmation's" {
  with_server(() => {
    Site { sue, ann, .. } = scene.site()
    OneValve { station, valve, .. } = scene.add_unmeasured(sue, "A")
    (k1, k2) = (scene.keyed(ann, "k1"), scene.keyed(ann, "k2"))
    expect measure(k1, valve, 800, 10_000).status() == 201
    for missing in ["{station}/valves/99", valve.replace(station, "/substations/99")] {
      expect_key_reused(measure(k1, missing, 800, 10_000))
    }

    expect measure(k1, valve, -1, 10_000).status() == 400
    expect measure(scene.keyed(sue, "k1"), valve, 800, 10_000).status() == 403

    expect scene.confirm_revision(k2, station, 2).status() == 201
    expect_key_reused(measure(k2, valve, 800, 10_000))
    expect ann.get(station).int_at("revision") == 2 and scene.confirmers(ann, station) == ["ann"]
    expect ann.get("{station}/readings").int_at("items.size") == 1
  })
}
