import keys
import tasks
import time
import server/scenarios { TestClient, wait }
import ./scene { Site, measure, with_server }

with scenarios
with Keys, keys.KeyChecks = scene.database_keys()

test "a reading gives its valve's Kv, and the latest one counts" {
  with_server(() => {
    Site { ann, bo, station, valves, .. } = scene.site()
    first = measure(ann, valves[0], 551)
    expect first.status() == 201
    expect first.body == `{"derived_kv":2.755000,"is_within_tolerance":false}`
    expect measure(bo, valves[0], 550).json_at("is_within_tolerance") == "true"

    scene.restart()
    shown = ann.get(station)
    expect shown.text_at("valves.0.reading.derived_kv") == "2.750000"
    expect shown.text_at("valves.0.reading.technician") == "bo"
    expect shown.json_at("valves.0.is_within_tolerance") == "true"
    expect shown.json_at("valves.1.is_within_tolerance") == "false"

    log = ann.get("{station}/readings")
    expect log.int_at("items.size") == 2
    expect log.int_at("items.0.flow_lph") == 551 and log.text_at("items.0.technician") == "ann"
    expect ann.get("/substations/99/readings").status() == 404
  })
}

test "only a technician records, in whole units, at one of the substation's own valves" {
  with_server(() => {
    Site { sue, ann, station, valves, .. } = scene.site()
    expect measure(sue, valves[0], 500).status() == 403
    other = scene.add_substation(sue, "Harbour")
    expect measure(ann, valves[0].replace(station, other), 500).status() == 404

    for body in [
      `{"pressure_drop_pa":0,"flow_lph":500}`,
      `{"pressure_drop_pa":10000001,"flow_lph":500}`,
      `{"pressure_drop_pa":4000,"flow_lph":-1}`,
      `{"pressure_drop_pa":4000,"flow_lph":10000001}`,
      `{"pressure_drop_pa":4000,"flow_lph":500.5}`,
      `{"pressure_drop_pa":4000}`,
    ] {
      expect ann.post("{valves[0]}/readings", body).status() == 400
    }

    expect ann.get("{station}/readings").int_at("items.size") == 0
  })
}

test "readings that are sent at once are all kept, and the last in the log counts" {
  with_server(() => {
    Site { ann, bo, station, valves, .. } = scene.site()
    statuses =
      tasks.map_index(4, i => measure(if i < 2 { ann } else { bo }, valves[0], 500 + i).status())
    expect statuses == [201, 201, 201, 201]
    log = ann.get("{station}/readings")
    expect log.int_at("items.size") == 4
    expect ann.get(station).int_at("valves.0.reading.flow_lph") == log.int_at("items.3.flow_lph")
  })
}

fn is_signed_off(viewer: TestClient, station: Str) -> Bool {
  viewer.get(station).json_at("is_signed_off") == "true"
}

test "a sign-off takes two different technicians" {
  with_server(() => {
    Site { sue, ann, bo, station, .. } = scene.balanced_site()
    expect scene.confirm(ann, station).body == `{"is_signed_off":false}`
    expect scene.confirm(scene.signed_in("ann"), station).text_at("code") == "already_confirmed"
    expect scene.confirm(sue, station).status() == 403
    expect not is_signed_off(sue, station)

    expect scene.confirm(bo, station).body == `{"is_signed_off":true,"sign_off":1}`
    expect scene.confirm(scene.hire(sue, "cy"), station).text_at("code") == "signed_off"
    shown = sue.get(station)
    expect shown.json_at("is_signed_off") == "true"
    expect shown.text_at("confirmations.0.technician") == "ann"
    expect shown.text_at("confirmations.1.technician") == "bo"
  })
}

test "nobody confirms a substation with no valves, an unmeasured one or one out of tolerance" {
  with_server(() => {
    Site { sue, ann, station, valves, .. } = scene.site()
    expect scene.confirm(ann, scene.add_substation(sue, "Empty")).text_at("code") == "not_balanced"
    _ = measure(ann, valves[0], 500)
    expect scene.confirm(ann, station).text_at("code") == "not_balanced"
    _ = measure(ann, valves[1], 449)
    expect scene.confirm(ann, station).text_at("code") == "not_balanced"
    _ = measure(ann, valves[1], 450)
    expect scene.confirm(ann, station).status() == 201
  })
}

test "any reading voids the confirmations before it, even the same figures after the sign-off" {
  with_server(() => {
    Site { ann, bo, station, valves, .. } = scene.balanced_site()
    _ = scene.confirm(ann, station)
    _ = measure(ann, valves[0], 500)
    expect scene.confirm(bo, station).body == `{"is_signed_off":false}`
    expect scene.confirm(ann, station).body == `{"is_signed_off":true,"sign_off":1}`

    _ = measure(bo, valves[1], 500)
    expect not is_signed_off(ann, station) and ann.get(station).int_at("confirmations.size") == 0
  })
}

test "a change to the valves voids confirmations, and a request that changes nothing doesn't" {
  with_server(() => {
    Site { sue, ann, bo, station, valves } = scene.balanced_site()
    keyed = scene.keyed(ann, "k")
    _ = measure(keyed, valves[0], 500)
    for technician in [ann, bo] { _ = scene.confirm(technician, station) }

    expect measure(keyed, valves[0], 500).status() == 201
    expect measure(ann, valves[0], -1).status() == 400
    expect sue.put(valves[0], scene.valve_body("BV-1")).status() == 204
    _ = measure(ann, scene.add_valve(sue, scene.add_substation(sue, "Harbour"), "BV-1"), 500)
    expect is_signed_off(sue, station)

    if each(true, false) {
      _ = sue.put(valves[0], scene.valve_body("BV-1", "2.6"))
    } else {
      _ = scene.add_valve(sue, station, "BV-3")
    }

    expect sue.get(station).int_at("confirmations.size") == 0
  })
}

test "a reading that came in unseen isn't confirmed" {
  with_server(() => {
    Site { ann, bo, station, valves, .. } = scene.balanced_site()
    seen = ann.get(station).int_at("revision")
    _ = measure(bo, valves[0], 510)
    expect scene.confirm_revision(ann, station, seen).text_at("code") == "stale"
  })
}

test "when confirmations race a reading, none of them outlasts it" {
  with_server(() => {
    Site { ann, bo, station, valves, .. } = scene.balanced_site()
    seen = ann.get(station).int_at("revision")
    replies = simulate(only: [:lost_reply], () => tasks.map_index(3, i => match i {
      0 => scene.confirm_revision(ann, station, seen)
      1 => measure(scene.keyed(bo, "k"), valves[0], 510)
      else => scene.confirm_revision(bo, station, seen)
    }))

    if replies[1].end is not :status(201) {
      expect measure(scene.keyed(bo, "k"), valves[0], 510).status() == 201
    }

    expect ann.get(station).int_at("confirmations.size") == 0
  })
}

test "one technician on two tablets at once counts once, and two technicians at once count twice" {
  with_server(() => {
    Site { ann, bo, station, .. } = scene.balanced_site()
    is_one_person = each(true, false)
    tablets = [ann, if is_one_person { scene.signed_in("ann") } else { bo }]
    statuses = tasks.map_index(2, i => scene.confirm(tablets[i], station).status())
    expect statuses.sorted() == [201, if is_one_person { 409 } else { 201 }]
    expect is_signed_off(tablets[0], station) == not is_one_person
  })
}

test "a confirmation that's overtaken on its way is shown as the second" {
  with_server(() => {
    Site { ann, bo, station, .. } = scene.balanced_site()
    (_, replies) = tasks.all(
      () => scene.hold_up("ann"),
      () => tasks.map_index(2, i => {
        wait(150ms * (i + 1))
        scene.confirm_revision(if i == 0 { ann } else { bo }, station, 4)
      }),
    )

    expect replies[0].json_at("is_signed_off") == "true"
    expect ann.get(station).text_at("confirmations.1.technician") == "ann"
  })
}

// A confirmation may name the revision that a reading which is under way will make.
type Work = reading | confirmation | confirmation_of_next

// The times of the readings in the order that they were saved, and then of the confirmations.
fn times_shown(viewer: TestClient, station: Str) -> List<Moment> {
  (log, shown) = (viewer.get("{station}/readings"), viewer.get(station))
  texts = List.filled_by(log.int_at("items.size"), i => log.text_at("items.{i}.recorded_at"))
    + List.filled_by(
      shown.int_at("confirmations.size"),
      i => shown.text_at("confirmations.{i}.confirmed_at"),
    )
  texts.map(text => time.parse(text) else panic("a reply's times are RFC 3339"))
}

test "whoever is held up, what's saved later is dated later" {
  with_server(() => {
    Site { sue, ann, bo, station, valves } = scene.balanced_site()
    (names, tablets) = (["ann", "bo"], [ann, bo])
    works = [each(Work.all), each(Work.all)]
    slow = each(0..2)
    (_, replies) = tasks.all(
      () => scene.hold_up(names[slow]),
      () => tasks.map_index(2, i => {
        wait(150ms * (i + 1))
        match works[i] {
          :reading => measure(tablets[i], valves[0], 510)
          :confirmation => scene.confirm_revision(tablets[i], station, 4)
          :confirmation_of_next => scene.confirm_revision(tablets[i], station, 5)
        }
      }),
    )

    expect times_shown(sue, station).is_sorted()
    for i, reply in replies {
      if reply.body == `{"is_signed_off":true,"sign_off":1}` {
        expect sue.get(station).text_at("confirmations.1.technician") == names[i]
      }
    }
  })
}
