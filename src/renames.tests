// A rename is made in setup.stet, and shows in the list, the overview and the record.
import keys
import tasks
import server/scenarios { TestClient, anonymous, wait }
import ./scene {
  OneValve, Site, confirm_revision, expect_conflict, measure, rename, signed_in, with_server,
}

with scenarios
with Keys, keys.KeyChecks = scene.database_keys()

test "a rename changes the name and nothing else, and outlasts a restart" {
  with_server(() => {
    site = scene.site()
    (ann, station) = (site.ann, scene.add_ready(site, "Mil Lane").station)
    expect rename(site.sue, site.station, "Harbour").status() == 204  // That one was Mill Lane.
    (shown, log) = (ann.get(station).body, ann.get("{station}/readings").body)

    expect rename(site.sue, station, "Mill Lane").status() == 204
    for is_restarted in [false, true] {
      if is_restarted { scene.restart() }
      expect ann.get(station).text_at("name") == "Mill Lane"
      expect ann.get(station).int_at("revision") == 2
      expect ann.get(station).body == shown.replace("Mil Lane", "Mill Lane")
      expect ann.get("{station}/readings").body == log
      expect scene.status_of(ann, station) == "open"
    }
  })
}

fn names_listed(viewer: TestClient, query: Str = "") -> List<Text> {
  listed = viewer.get("/substations{query}")
  List.filled_by(listed.int_at("items.size"), at => listed.text_at("items.{at}.name"))
}

test "a renamed substation is listed by its new name, and its old one is free" {
  with_server(() => {
    Site { sue, ann, .. } = scene.site()
    harbour = scene.add_substation(sue, "Harbour")
    plot = scene.add_substation(sue, "Plot 7")
    expect rename(sue, plot, "Ash Road").status() == 204
    for query in ["", "?status=open"] {
      expect names_listed(ann, query) == ["Ash Road", "Harbour", "Mill Lane"]
    }

    added = scene.try_add_substation(sue, "Plot 7")
    expect added.status() == 201 and "/substations/{added.int_at("id")}" != plot
    expect_conflict(scene.try_add_substation(sue, "Ash Road"), "name_taken")

    expect rename(sue, harbour, "Quay").status() == 204
    expect rename(sue, plot, "Harbour").status() == 204
  })
}

test "a rename can't take another's name, as it's spelled, but may keep its own" {
  with_server(() => {
    Site { sue, station, .. } = scene.site()
    harbour = scene.add_substation(sue, "Harbour")
    before = [sue.get(station).body, sue.get(harbour).body]
    refusal = rename(sue, station, "Harbour")
    expect_conflict(refusal, "name_taken")
    expect refusal.body == scene.try_add_substation(sue, "Harbour").body
    expect [sue.get(station).body, sue.get(harbour).body] == before

    expect rename(sue, station, "Mill Lane").status() == 204
    expect [sue.get(station).body, sue.get(harbour).body] == before

    expect rename(sue, station, "harbour").status() == 204
    expect names_listed(sue).sorted() == ["Harbour", "harbour"]
  })
}

test "a rename needs a good name, a supervisor and a substation" {
  with_server(() => {
    Site { sue, ann, station, .. } = scene.site()
    before = sue.get(station).body
    for name in ["", " Harbour", "x".repeat(101), "a\nb", "a\u{0}b"] {
      expect rename(sue, station, name).status() == 400
    }

    expect sue.put(station, `{}`).status() == 400
    expect rename(ann, station, "Harbour").status() == 403
    expect rename(anonymous(), station, "Harbour").status() == 401
    for name in ["Harbour", "Mill Lane"] {
      expect rename(sue, "/substations/99", name).status() == 404
    }

    expect sue.delete(station).status() == 405
    expect sue.get(station).body == before and names_listed(sue) == ["Mill Lane"]

    expect rename(sue, station, "å".repeat(100)).status() == 204
    expect sue.get(station).text_at("name") == "å".repeat(100)
  })
}

test "a rename voids no confirmation, and the record has the new name" {
  with_server(() => {
    site = scene.site()
    (sue, station) = (site.sue, scene.add_ready(site, "Plot 7").station)
    expect confirm_revision(site.ann, station, 2).status() == 201
    waiting = sue.get(station).json_at("confirmations")
    wait(1m)
    expect rename(sue, station, "Ash Road").status() == 204
    expect sue.get(station).json_at("confirmations") == waiting

    expect confirm_revision(site.bo, station, 2).int_at("sign_off") == 1
    [_, row] = scene.rows_in(sue.get("{station}/record.csv")) else panic("one valve")
    expect row[..2] == ["Ash Road", "2"] and row[10] == "ann" and row[12] == "bo"
  })
}

test "when a rename races another, or an addition, just one gets the name" {
  with_server(() => {
    Site { sue, station, .. } = scene.site()
    (root, plot) = (signed_in("root"), scene.add_substation(sue, "Plot 7"))
    (is_adding, late) = (each(false, true), each(0..3))
    replies = simulate(only: [], () => tasks.map_index(2, i => {
      if i == late { wait(20ms) }
      if i == 0 {
        rename(sue, station, "Harbour")
      } else if is_adding {
        scene.try_add_substation(root, "Harbour")
      } else {
        rename(root, plot, "Harbour")
      }
    }))

    if replies[0].status() == 204 {
      expect_conflict(replies[1], "name_taken")
      expect sue.get(station).text_at("name") == "Harbour"
      expect names_listed(sue) == ["Harbour", "Plot 7"]
    } else {
      expect_conflict(replies[0], "name_taken")
      expect replies[1].status() == if is_adding { 201 } else { 204 }
      expect sue.get(station).text_at("name") == "Mill Lane"
      expect names_listed(sue).join(", ")
        == if is_adding { "Harbour, Mill Lane, Plot 7" } else { "Harbour, Mill Lane" }
    }
  })
}

test "two substations that ask for each other's names at once both keep their own" {
  with_server(() => {
    Site { sue, station, .. } = scene.site()
    (root, harbour) = (signed_in("root"), scene.add_substation(sue, "Harbour"))
    replies = simulate(only: [], () => tasks.map_index(2, i => {
      if i == 0 { rename(sue, station, "Harbour") } else { rename(root, harbour, "Mill Lane") }
    }))

    for reply in replies { expect_conflict(reply, "name_taken") }
    expect sue.get(station).text_at("name") == "Mill Lane"
    expect sue.get(harbour).text_at("name") == "Harbour"
  })
}

test "a rename and a reading that race are both kept" {
  with_server(() => {
    site = scene.site()
    sue = site.sue
    OneValve { station, valve, .. } = scene.add_ready(site, "Mil Lane")
    expect rename(sue, site.station, "Harbour").status() == 204  // That one was Mill Lane.
    late = each(0..3)
    replies = simulate(only: [], () => tasks.map_index(2, i => {
      if i == late { wait(20ms) }
      if i == 0 { rename(sue, station, "Mill Lane") } else { measure(site.bo, valve, 1400, 10_000) }
    }))

    expect replies.map(reply => reply.status()) == [204, 201]
    shown = sue.get(station)
    expect shown.text_at("name") == "Mill Lane" and shown.int_at("revision") == 3
    expect shown.text_at("valves.0.reading.technician") == "bo"
    expect shown.int_at("valves.0.reading.flow_lph") == 1400
  })
}

test "a refused rename uses no key up, and an accepted one isn't made again" {
  with_server(() => {
    sue = scene.site().sue
    station = scene.add_unmeasured(sue, "A").station
    (other, k3) = (scene.add_substation(sue, "Harbour"), scene.keyed(sue, "k3"))
    expect_conflict(rename(k3, station, "Harbour"), "name_taken")
    expect rename(sue, other, "Quay").status() == 204
    expect rename(k3, station, "Harbour").status() == 204
    expect sue.get(station).text_at("name") == "Harbour"

    expect rename(sue, station, "Ash Road").status() == 204
    expect rename(k3, station, "Harbour").status() == 204
    shown = sue.get(station)
    expect shown.text_at("name") == "Ash Road" and shown.int_at("revision") == 1
  })
}
