import keys
import tasks
import server/db
import server/scenarios { kill, start }
import server/test_db
import ./scene { Site, measure, with_server }

with scenarios
with Keys, keys.KeyChecks = scene.database_keys()

test "a reading gives its valve's Kv, and the latest one counts" {
  with_server(() => {
    Site { ann, bo, station, valves, .. } = scene.site()
    first = measure(ann, valves[0], 551)
    expect first.status() == 201
    expect first.body == `{"derived_kv":2.755000,"is_within_tolerance":false}`
    expect measure(bo, valves[0], 550).json_at("is_within_tolerance") == "true"

    kill()
    start([])
    shown = ann.get(station)
    expect shown.text_at("valves.0.reading.derived_kv") == "2.750000"
    expect shown.text_at("valves.0.reading.technician") == "bo"
    expect shown.json_at("valves.0.is_within_tolerance") == "true"
    expect shown.json_at("valves.1.is_within_tolerance") == "false"

    log = ann.get("{station}/readings")
    expect log.int_at("items.size") == 2
    expect log.int_at("items.0.flow_lph") == 551 and log.text_at("items.0.technician") == "ann"
    expect ann.get("/substations/99/readings").status() == 404
  })
}

test "only a technician records, in whole units, at one of the substation's own valves" {
  with_server(() => {
    Site { sue, ann, station, valves, .. } = scene.site()
    expect measure(sue, valves[0], 500).status() == 403
    other = scene.add_substation(sue, "Harbour")
    expect measure(ann, valves[0].replace(station, other), 500).status() == 404

    for body in [
      `{"pressure_drop_pa":0,"flow_lph":500}`,
      `{"pressure_drop_pa":10000001,"flow_lph":500}`,
      `{"pressure_drop_pa":4000,"flow_lph":-1}`,
      `{"pressure_drop_pa":4000,"flow_lph":10000001}`,
      `{"pressure_drop_pa":4000,"flow_lph":500.5}`,
      `{"pressure_drop_pa":4000}`,
    ] {
      expect ann.post("{valves[0]}/readings", body).status() == 400
    }

    expect ann.get("{station}/readings").int_at("items.size") == 0
  })
}

test "readings that are sent at once are all kept, and the last in the log counts" {
  with_server(() => {
    Site { ann, bo, station, valves, .. } = scene.site()
    statuses =
      tasks.map_index(4, i => measure(if i < 2 { ann } else { bo }, valves[0], 500 + i).status())
    expect statuses == [201, 201, 201, 201]
    log = ann.get("{station}/readings")
    expect log.int_at("items.size") == 4
    expect ann.get(station).int_at("valves.0.reading.flow_lph") == log.int_at("items.3.flow_lph")
  })
}

test "whatever fails, a reading that's sent again under its key is recorded once" {
  with_server(() => {
    Site { ann, station, valves, .. } = scene.site()
    keyed = ann.with_header("idempotency-key", "k")
    reply = simulate(() => measure(keyed, valves[0], 500))
    if reply.end is :status(201) {
      expect ann.get("{station}/readings").int_at("items.size") == 1
    }

    expect measure(keyed, valves[0], 500).status() == 201
    expect ann.get("{station}/readings").int_at("items.size") == 1
    expect ann.get(station).int_at("valves.0.reading.flow_lph") == 500
  })
}

test "a reading can't be altered or deleted, even with its valve" {
  with_server(() => {
    Site { sue, ann, station, valves, .. } = scene.site()
    _ = measure(ann, valves[0], 900)
    expect sue.delete(valves[0]).text_at("code") == "measured"
    with db.Pool = db.new_pool(), db.Db = test_db.of_scene() {
      expect db.transaction(tx => tx.execute("update reading set flow_lph = 500")) fails _
      expect db.transaction(tx => tx.execute("delete from reading")) fails _
    }

    expect ann.get("{station}/readings").int_at("items.0.flow_lph") == 900
  })
}
