import keys
import tasks
import time
import server/scenarios { Reply, TestClient, day, move_clock, wait }
import server/test_db
import ./scene { OneValve, Site, measure, with_server }

with scenarios
with Keys, keys.KeyChecks = scene.database_keys()

test "a reading gives its valve's Kv, and the latest one counts" {
  with_server(() => {
    Site { ann, bo, station, valves, .. } = scene.site()
    first = measure(ann, valves[0], 551)
    expect first.status() == 201
    expect first.body == `{"derived_kv":2.755000,"is_within_tolerance":false}`
    expect measure(bo, valves[0], 550).json_at("is_within_tolerance") == "true"

    scene.restart()
    shown = ann.get(station)
    expect shown.text_at("valves.0.reading.derived_kv") == "2.750000"
    expect shown.text_at("valves.0.reading.technician") == "bo"
    expect shown.json_at("valves.0.is_within_tolerance") == "true"
    expect shown.json_at("valves.1.is_within_tolerance") == "false"

    log = ann.get("{station}/readings")
    expect log.int_at("items.size") == 2
    expect log.int_at("items.0.flow_lph") == 551 and log.text_at("items.0.technician") == "ann"
    expect ann.get("/substations/99/readings").status() == 404
  })
}

test "only a technician records, in whole units, at one of the substation's own valves" {
  with_server(() => {
    Site { sue, ann, station, valves, .. } = scene.site()
    expect measure(sue, valves[0], 500).status() == 403
    other = scene.add_substation(sue, "Harbour")
    expect measure(ann, valves[0].replace(station, other), 500).status() == 404

    for body in [
      `{"pressure_drop_pa":0,"flow_lph":500}`,
      `{"pressure_drop_pa":10000001,"flow_lph":500}`,
      `{"pressure_drop_pa":4000,"flow_lph":-1}`,
      `{"pressure_drop_pa":4000,"flow_lph":10000001}`,
      `{"pressure_drop_pa":4000,"flow_lph":500.5}`,
      `{"pressure_drop_pa":4000}`,
    ] {
      expect ann.post("{valves[0]}/readings", body).status() == 400
    }

    expect ann.get("{station}/readings").int_at("items.size") == 0
  })
}

test "readings that are sent at once are all kept, and the last in the log counts" {
  with_server(() => {
    Site { ann, bo, station, valves, .. } = scene.site()
    statuses =
      tasks.map_index(4, i => measure(if i < 2 { ann } else { bo }, valves[0], 500 + i).status())
    expect statuses == [201, 201, 201, 201]
    log = ann.get("{station}/readings")
    expect log.int_at("items.size") == 4
    expect ann.get(station).int_at("valves.0.reading.flow_lph") == log.int_at("items.3.flow_lph")
  })
}

test "whatever fails, a reading that's sent again under its key is recorded once" {
  with_server(() => {
    Site { ann, station, valves, .. } = scene.site()
    keyed = scene.keyed(ann, "k")
    reply = simulate(() => measure(keyed, valves[0], 500))
    if reply.end is :status(201) {
      expect ann.get("{station}/readings").int_at("items.size") == 1
    }

    expect measure(keyed, valves[0], 500).status() == 201
    expect ann.get("{station}/readings").int_at("items.size") == 1
    expect ann.get(station).int_at("valves.0.reading.flow_lph") == 500
  })
}

fn expect_repeat(retry: Reply, first: Reply) {
  expect retry.status() == 201 and retry.body == first.body
  expect retry.header("x-already-done") == "1"
}

fn expect_key_reused(refusal: Reply) {
  scene.expect_conflict(refusal, "key_reused")
  expect refusal.header("x-key-conflict") == "key_reused"
}

test "a late retry gets the first reply, and doesn't hide a failing reading" {
  with_server(() => {
    Site { sue, ann, bo, .. } = scene.site()
    OneValve { station, valve, .. } = scene.add_unmeasured(sue, "A")
    first = measure(scene.keyed(ann, "k1"), valve, 800, 10_000)
    expect first.body == `{"derived_kv":2.529823,"is_within_tolerance":true}`
    expect measure(bo, valve, 1400, 10_000).json_at("is_within_tolerance") == "false"

    for span in [23h, 2h, day * 400] {
      if span < day { move_clock(span) } else { scene.restart_after(span) }
      tablet = scene.signed_in("ann")
      expect_repeat(measure(scene.keyed(tablet, "k1"), valve, 800, 10_000), first)

      shown = tablet.get(station)
      expect shown.json_at("valves.0.is_within_tolerance") == "false"
      expect shown.int_at("revision") == 3 and shown.text_at("valves.0.reading.technician") == "bo"
      expect tablet.get("{station}/readings").int_at("items.size") == 2
    }
  })
}

test "late retries at once reopen nothing, and a key stays with its reading and its technician" {
  with_server(() => {
    site = scene.site()
    OneValve { station, valve, .. } = scene.add_unmeasured(site.sue, "A")
    first = measure(scene.keyed(site.ann, "k1"), valve, 800, 10_000)
    expect scene.sign_off(site, station) == 1

    scene.restart_after(25h)
    (ann, bo) = (scene.keyed(scene.signed_in("ann"), "k1"), scene.signed_in("bo"))
    retries = simulate(only: [], () => tasks.map_index(2, _ => measure(ann, valve, 800, 10_000)))
    for retry in retries { expect_repeat(retry, first) }
    expect scene.status_of(bo, station) == "signed_off"

    expect_key_reused(measure(ann, valve, 810, 10_000))

    expect measure(scene.keyed(bo, "k1"), valve, 800, 10_000).status() == 201
    expect bo.get(station).int_at("revision") == 3 and scene.status_of(bo, station) == "reopened"
  })
}

test "a retry is known by its figures, even once a confirmation has taken its key" {
  with_server(() => {
    Site { sue, ann, .. } = scene.site()
    OneValve { station, valve, .. } = scene.add_unmeasured(sue, "A")
    key = List.filled_by(2000, i => "{i * i}").join("")
    first = measure(scene.keyed(ann, key), valve, 500)
    respelled = `{ "flow_lph": 500, "pressure_drop_pa": 4000 }`
    expect_repeat(scene.keyed(ann, key).post("{valve}/readings", respelled), first)
    expect_key_reused(scene.confirm_revision(scene.keyed(ann, key), station, 2))
    expect measure(scene.keyed(ann, " "), valve, 500).text_at("code") == "odd_key"

    scene.restart_after(25h)
    tablet = scene.keyed(scene.signed_in("ann"), key)
    confirmed = scene.confirm_revision(tablet, station, 2)
    expect_repeat(measure(tablet, valve, 500), first)
    expect_repeat(scene.confirm_revision(tablet, station, 2), confirmed)
    expect scene.confirmers(tablet, station) == ["ann"]
  })
}

test "when two tablets send readings under one key at once, just one is recorded" {
  with_server(() => {
    Site { sue, ann, valves, .. } = scene.site()
    elsewhere = scene.add_unmeasured(sue, "A").valve
    (tablets, is_same) = ([ann, scene.signed_in("ann")], each(true, false))
    replies = simulate(only: [], () => tasks.map_index(2, i => {
      measure(
        scene.keyed(tablets[i], "k1"),
        if i == 0 or is_same { valves[0] } else { elsewhere },
        500,
      )
    }))

    [won, lost] = replies.sorted_by(reply => reply.status()) else panic("two replies")
    expect won.status() == 201 and test_db.rows("select 1 from reading").size == 1
    if is_same {
      expect lost.status() == 201 and lost.body == won.body
    } else {
      expect_key_reused(lost)
    }
  })
}

fn is_signed_off(viewer: TestClient, station: Str) -> Bool {
  viewer.get(station).json_at("is_signed_off") == "true"
}

test "a sign-off takes two different technicians" {
  with_server(() => {
    Site { sue, ann, bo, station, .. } = scene.balanced_site()
    expect scene.confirm(ann, station).body == `{"is_signed_off":false}`
    expect scene.confirm(scene.signed_in("ann"), station).text_at("code") == "already_confirmed"
    expect scene.confirm(sue, station).status() == 403
    expect not is_signed_off(sue, station)

    expect scene.confirm(bo, station).body == `{"is_signed_off":true,"sign_off":1}`
    expect scene.confirm(scene.hire(sue, "cy"), station).text_at("code") == "signed_off"
    shown = sue.get(station)
    expect shown.json_at("is_signed_off") == "true"
    expect shown.text_at("confirmations.0.technician") == "ann"
    expect shown.text_at("confirmations.1.technician") == "bo"
  })
}

test "nobody confirms a substation with no valves, an unmeasured one or one out of tolerance" {
  with_server(() => {
    Site { sue, ann, station, valves, .. } = scene.site()
    expect scene.confirm(ann, scene.add_substation(sue, "Empty")).text_at("code") == "not_balanced"
    _ = measure(ann, valves[0], 500)
    expect scene.confirm(ann, station).text_at("code") == "not_balanced"
    _ = measure(ann, valves[1], 449)
    expect scene.confirm(ann, station).text_at("code") == "not_balanced"
    _ = measure(ann, valves[1], 450)
    expect scene.confirm(ann, station).status() == 201
  })
}

test "any reading voids the confirmations before it, even the same figures after the sign-off" {
  with_server(() => {
    Site { ann, bo, station, valves, .. } = scene.balanced_site()
    _ = scene.confirm(ann, station)
    _ = measure(ann, valves[0], 500)
    expect scene.confirm(bo, station).body == `{"is_signed_off":false}`
    expect scene.confirm(ann, station).body == `{"is_signed_off":true,"sign_off":1}`

    _ = measure(bo, valves[1], 500)
    expect not is_signed_off(ann, station) and ann.get(station).int_at("confirmations.size") == 0
  })
}

test "a change to the valves voids confirmations, and a request that changes nothing doesn't" {
  with_server(() => {
    Site { sue, ann, bo, station, valves } = scene.balanced_site()
    keyed = scene.keyed(ann, "k")
    _ = measure(keyed, valves[0], 500)
    for technician in [ann, bo] { _ = scene.confirm(technician, station) }

    expect measure(keyed, valves[0], 500).status() == 201
    expect measure(ann, valves[0], -1).status() == 400
    expect sue.put(valves[0], scene.valve_body("BV-1")).status() == 204
    _ = measure(ann, scene.add_valve(sue, scene.add_substation(sue, "Harbour"), "BV-1"), 500)
    expect is_signed_off(sue, station)

    if each(true, false) {
      _ = sue.put(valves[0], scene.valve_body("BV-1", "2.6"))
    } else {
      _ = scene.add_valve(sue, station, "BV-3")
    }

    expect sue.get(station).int_at("confirmations.size") == 0
  })
}

test "a reading that came in unseen isn't confirmed" {
  with_server(() => {
    Site { ann, bo, station, valves, .. } = scene.balanced_site()
    seen = ann.get(station).int_at("revision")
    _ = measure(bo, valves[0], 510)
    expect scene.confirm_revision(ann, station, seen).text_at("code") == "stale"
  })
}

test "when confirmations race a reading, none of them outlasts it" {
  with_server(() => {
    Site { ann, bo, station, valves, .. } = scene.balanced_site()
    seen = ann.get(station).int_at("revision")
    replies = simulate(only: [:lost_reply], () => tasks.map_index(3, i => match i {
      0 => scene.confirm_revision(ann, station, seen)
      1 => measure(scene.keyed(bo, "k"), valves[0], 510)
      else => scene.confirm_revision(bo, station, seen)
    }))

    if replies[1].end is not :status(201) {
      expect measure(scene.keyed(bo, "k"), valves[0], 510).status() == 201
    }

    expect ann.get(station).int_at("confirmations.size") == 0
  })
}

test "one technician on two tablets at once counts once, and two technicians at once count twice" {
  with_server(() => {
    Site { ann, bo, station, .. } = scene.balanced_site()
    is_one_person = each(true, false)
    tablets = [ann, if is_one_person { scene.signed_in("ann") } else { bo }]
    statuses = tasks.map_index(2, i => scene.confirm(tablets[i], station).status())
    expect statuses.sorted() == [201, if is_one_person { 409 } else { 201 }]
    expect is_signed_off(tablets[0], station) == not is_one_person
  })
}

test "a confirmation that's overtaken on its way is shown as the second" {
  with_server(() => {
    Site { ann, bo, station, .. } = scene.balanced_site()
    (_, replies) = tasks.all(
      () => scene.hold_up("ann"),
      () => tasks.map_index(2, i => {
        wait(150ms * (i + 1))
        scene.confirm_revision(if i == 0 { ann } else { bo }, station, 4)
      }),
    )

    expect replies[0].json_at("is_signed_off") == "true"
    expect ann.get(station).text_at("confirmations.1.technician") == "ann"
  })
}

// A confirmation may name the revision that a reading which is under way will make.
type Work = reading | confirmation | confirmation_of_next

// The times of the readings in the order that they were saved, and then of the confirmations.
fn times_shown(viewer: TestClient, station: Str) -> List<Moment> {
  (log, shown) = (viewer.get("{station}/readings"), viewer.get(station))
  texts = List.filled_by(log.int_at("items.size"), i => log.text_at("items.{i}.recorded_at"))
    + List.filled_by(
      shown.int_at("confirmations.size"),
      i => shown.text_at("confirmations.{i}.confirmed_at"),
    )
  texts.map(text => time.parse(text) else panic("a reply's times are RFC 3339"))
}

test "whoever is held up, what's saved later is dated later" {
  with_server(() => {
    Site { sue, ann, bo, station, valves } = scene.balanced_site()
    (names, tablets) = (["ann", "bo"], [ann, bo])
    works = [each(Work.all), each(Work.all)]
    slow = each(0..2)
    (_, replies) = tasks.all(
      () => scene.hold_up(names[slow]),
      () => tasks.map_index(2, i => {
        wait(150ms * (i + 1))
        match works[i] {
          :reading => measure(tablets[i], valves[0], 510)
          :confirmation => scene.confirm_revision(tablets[i], station, 4)
          :confirmation_of_next => scene.confirm_revision(tablets[i], station, 5)
        }
      }),
    )

    expect times_shown(sue, station).is_sorted()
    for i, reply in replies {
      if reply.body == `{"is_signed_off":true,"sign_off":1}` {
        expect sue.get(station).text_at("confirmations.1.technician") == names[i]
      }
    }
  })
}
