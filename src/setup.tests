import keys
import tasks
import server/scenarios { anonymous }
import ./scene { OneValve, hire, signed_in, valve_body, with_server }

with scenarios
with Keys, keys.KeyChecks = scene.database_keys()

test "technicians pick from the substations that supervisors enter" {
  with_server(() => {
    sue = hire(signed_in("root"), "sue", :supervisor)
    ann = hire(sue, "ann")
    station = scene.add_substation(sue, "Mill Lane")
    _ = scene.add_substation(sue, "Harbour")
    valve = scene.add_valve(sue, station, "BV-1")

    first = ann.get("/substations?limit=1")
    expect first.text_at("items.0.name") == "Harbour"
    expect ann.get("/substations?after={first.text_at("next")}").text_at("items.0.name")
      == "Mill Lane"
    expect ann.get(station).text_at("valves.0.design_kv") == "2.500"
    expect anonymous().get(station).status() == 401

    expect scene.try_add_substation(ann, "Ann's").status() == 403
    expect ann.put(valve, valve_body("BV-1", tolerance: "1000")).status() == 403
    expect ann.delete(valve).status() == 403
  })
}

test "a valve is corrected or removed only through its own substation" {
  with_server(() => {
    root = signed_in("root")
    (station, other) = (scene.add_substation(root, "A"), scene.add_substation(root, "B"))
    valve = scene.add_valve(root, station, "BV-1")
    for wrong in [valve.replace(station, other), valve.replace(station, "/substations/99")] {
      expect root.put(wrong, valve_body("BV-2")).status() == 404
      expect root.delete(wrong).status() == 404
    }

    expect root.put(valve, valve_body("BV-1", "4")).status() == 204
    expect root.get(station).text_at("valves.0.design_kv") == "4.000"
    expect root.delete(valve).status() == 204
    expect root.get(station).int_at("valves.size") == 0
  })
}

test "names and tags aren't used twice, even by requests at once" {
  with_server(() => {
    root = signed_in("root")
    station = scene.add_substation(root, "A")
    expect scene.try_add_substation(root, "A").text_at("code") == "name_taken"

    statuses = tasks.map_index(2, _ => root.post("{station}/valves", valve_body("BV-1")).status())
    expect statuses.sorted() == [201, 409]
    second = scene.add_valve(root, station, "BV-2")
    expect root.put(second, valve_body("BV-1")).text_at("code") == "tag_taken"
  })
}

test "design values and labels that make no sense are refused" {
  with_server(() => {
    root = signed_in("root")
    valves = "{scene.add_substation(root, "A")}/valves"
    for design_kv in ["0", "-1", "2.5001", "100000.001", "1e30", "null"] {
      expect root.post(valves, valve_body("BV-1", design_kv)).status() == 400
    }

    for tolerance in ["-1", "1001", "0.5"] {
      expect root.post(valves, valve_body("BV-1", "2.5", tolerance)).status() == 400
    }

    for label in ["", " ", "BV-1 ", "a\nb", "a\rb", "a\u{0}b", "x".repeat(101)] {
      expect root.post(valves, valve_body(label)).status() == 400
      expect scene.try_add_substation(root, label).status() == 400
    }
  })
}

test "an addition or a correction that's retried under its key isn't made again" {
  with_server(() => {
    sue = hire(signed_in("root"), "sue", :supervisor)
    OneValve { station, valve, .. } = scene.add_unmeasured(sue, "A")
    (k1, k2) = (scene.keyed(sue, "k1"), scene.keyed(sue, "k2"))
    first = k1.post("{station}/valves", valve_body("BV-2"))
    retry = k1.post("{station}/valves", valve_body("BV-2"))
    expect first.status() == 201 and retry.status() == 201
    expect retry.int_at("id") == first.int_at("id")
    scene.expect_conflict(k1.post("{station}/valves", valve_body("BV-3")), "key_reused")

    for (tablet, tolerance) in [(k2, "150"), (sue, "50"), (k2, "150")] {
      expect tablet.put(valve, valve_body("BV-1", "2.5", tolerance)).status() == 204
    }

    shown = sue.get(station)
    expect shown.int_at("revision") == 4 and shown.int_at("valves.size") == 2
    expect shown.int_at("valves.0.tolerance_permille") == 50
    expect sue.get("{station}/corrections").int_at("items.size") == 2
  })
}
