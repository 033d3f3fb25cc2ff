import keys
import tasks
import time
import server/scenarios { Reply, anonymous }
import ./scene { OneValve, Site, expect_conflict, measure, signed_in, valve_body, with_server }

with scenarios
with Keys, keys.KeyChecks = scene.database_keys()

fn expect_correction(listed: Reply, at: Int, revision: Int, was: Str, now: Str) {
  expect listed.int_at("items.{at}.revision") == revision
  expect listed.text_at("items.{at}.supervisor") == "sue"
  expect listed.json_at("items.{at}.was") == was and listed.json_at("items.{at}.now") == now
}

test "a failing valve that's made to pass shows who changed what" {
  with_server(() => {
    site = scene.site()
    OneValve { station, valve, .. } = scene.add_unmeasured(site.sue, "A")
    expect measure(site.ann, valve, 1400, 10_000).json_at("is_within_tolerance") == "false"
    (widened, resized) = (valve_body("BV-1", "2.500", "800"), valve_body("BV-9", "4.400"))
    for body in [widened, widened, resized] { expect site.sue.put(valve, body).status() == 204 }
    expect scene.sign_off(site, station) == 1

    listed = site.ann.get("{station}/corrections")
    expect listed.status() == 200 and listed.int_at("items.size") == 2
    expect_correction(listed, 0, revision: 3, was: valve_body("BV-1", "2.500"), now: widened)
    expect_correction(listed, 1, revision: 4, was: widened, now: resized)
    expect scene.rows_in(site.sue.get("{station}/record.csv")).map(row => row.size) == [17, 17]

    expect anonymous().get("{station}/corrections").status() == 401
    expect site.ann.get("/substations/99/corrections").status() == 404
  })
}

test "only real corrections are listed, a hundred at a time, and they outlast their valves" {
  with_server(() => {
    Site { sue, ann, .. } = scene.site()
    OneValve { station, valve: first, .. } = scene.add_unmeasured(sue, "A")
    path = "{station}/corrections"
    expect ann.get(path).int_at("items.size") == 0
    second = scene.add_valve(sue, station, "BV-2")
    expect_conflict(sue.put(second, valve_body("BV-1")), "tag_taken")
    expect ann.get(path).int_at("items.size") == 0

    expect sue.put(second, valve_body("BV-3")).status() == 204
    expect sue.delete(second).status() == 204
    for tolerance in 101..=200 {
      expect sue.put(first, valve_body("BV-1", "2.5", "{tolerance}")).status() == 204
    }

    page = ann.get(path)
    rest = ann.get("{path}?after={page.text_at("next")}")
    expect page.int_at("items.size") == 100 and rest.int_at("items.size") == 1
    expect_correction(
      page,
      0,
      revision: 3,
      was: valve_body("BV-2", "2.500"),
      now: valve_body("BV-3", "2.500"),
    )
    expect "{station}/valves/{page.int_at("items.0.valve_id")}" == second
    expect rest.int_at("items.0.now.tolerance_permille") == 200
  })
}

test "corrections that race are each kept, and each begins where the last one ended" {
  with_server(() => {
    Site { sue, station, valves, .. } = scene.site()
    (names, tablets) = (["sue", "root"], [copy sue, signed_in("root")])
    bodies = [valve_body("BV-1", "3.000"), valve_body("BV-1", each("3.000", "4.000"))]
    statuses = simulate(
      only: [],
      () => tasks.map_index(2, i => tablets[i].put(valves[0], bodies[i]).status()),
    )
    expect statuses == [204, 204]

    listed = sue.get("{station}/corrections")
    expect listed.int_at("items.size") == Set.of(bodies).size
    var last = valve_body("BV-1", "2.500"), last_at = Moment.epoch()
    for at in 0..listed.int_at("items.size") {
      expect listed.json_at("items.{at}.was") == last
      last = listed.json_at("items.{at}.now")
      expect names.find(listed.text_at("items.{at}.supervisor")) is some(who)
        and last == bodies[who]
      corrected_at = time.parse(listed.text_at("items.{at}.corrected_at"))
        else panic("a reply's times are RFC 3339")
      expect last_at < corrected_at
      last_at = corrected_at
    }

    expect valve_body("BV-1", sue.get(station).text_at("valves.0.design_kv")) == last
  })
}

test "whatever fails, a valve changes together with its one correction, or not at all" {
  with_server(() => {
    root = signed_in("root")
    OneValve { station, valve, .. } = scene.add_unmeasured(root, "A")
    reply = simulate(() => root.put(valve, valve_body("BV-9")))
    is_changed = root.get(station).text_at("valves.0.tag") == "BV-9"
    if reply.end is :status(204) { expect is_changed }
    expect root.get("{station}/corrections").int_at("items.size") == if is_changed { 1 } else { 0 }

    expect root.put(valve, valve_body("BV-9")).status() == 204
    expect root.get("{station}/corrections").int_at("items.size") == 1
  })
}
