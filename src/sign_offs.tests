import keys
import tasks
import time
import server/scenarios { Reply, TestClient, anonymous, wait }
import ./scene {
  OneValve, Site, confirm_revision, measure, rows_in, status_of, valve_body, with_server,
}

with scenarios
with Keys, keys.KeyChecks = scene.database_keys()

test "the second confirmation keeps a sign-off, once however often it's sent" {
  with_server(() => {
    site = scene.site()
    (ann, station) = (site.ann, scene.add_ready(site, "A").station)
    expect confirm_revision(ann, station, 2).body == `{"is_signed_off":false}`
    expect ann.get("{station}/sign-offs").int_at("items.size") == 0
    expect status_of(ann, station) == "open"

    keyed = scene.keyed(site.bo, "k")
    for _ in 0..2 {
      expect confirm_revision(keyed, station, 2).body == `{"is_signed_off":true,"sign_off":1}`
    }

    expect status_of(ann, station) == "signed_off"
    confirmations = ann.get(station).json_at("confirmations")
    expect scene.confirmers(ann, station) == ["ann", "bo"]
    expect ann.get("{station}/sign-offs").json_at("items")
      == "[\{\"number\":1,\"revision\":2,\"confirmations\":{confirmations}}]"

    expect ann.get("/substations/99/sign-offs").status() == 404
    expect anonymous().get("{station}/sign-offs").status() == 401
  })
}

test "each substation numbers its own sign-offs, which are listed oldest first, 100 at a time" {
  with_server(() => {
    site = scene.balanced_site()
    OneValve { station, valve, .. } = scene.add_ready(site, "A")
    expect scene.sign_off(site, site.station) == 1
    for number in 1..=101 {
      expect scene.sign_off(site, station) == number
      expect measure(site.ann, valve, 800, 10_000).status() == 201
    }

    first = site.ann.get("{station}/sign-offs")
    expect first.int_at("items.size") == 100
    for at in 0..100 {
      expect first.int_at("items.{at}.number") == at + 1
      expect first.int_at("items.{at}.revision") == at + 2
    }

    rest = site.ann.get("{station}/sign-offs?after={first.text_at("next")}")
    expect rest.int_at("items.size") == 1 and rest.int_at("items.0.number") == 101
  })
}

fn reopened(viewer: TestClient, station: Str, number: Int) -> Text {
  viewer.get("{station}/sign-offs").json_at("items.{number - 1}.reopened")
}

fn reopening(by: Str, at: Str, valve_id: Int, cause: Str) -> Text {
  json.object().put("by", by).put("at", at).put("valve_id", valve_id).put("cause", cause).finish()
}

// For a change that has no time of its own. Checks that the last sign-off was reopened meanwhile.
fn reopened_during(viewer: TestClient, station: Str, change: fn()) -> Text {
  began = Clock.now()
  change()
  listed = viewer.get("{station}/sign-offs")
  at = listed.text_at("items.{listed.int_at("items.size") - 1}.reopened.at")
  expect time.parse(at) is some(moment) and began <= moment <= Clock.now()
  at
}

fn sheet(by: TestClient, station: Str, number: Int) -> Reply {
  by.get("{station}/sign-offs/{number}/record.csv")
}

fn changes(viewer: TestClient, station: Str, number: Int) -> Reply {
  viewer.get("{station}/sign-offs/{number}/changes")
}

test "a reading reopens a sign-off, which stays as it was beside the next" {
  with_server(() => {
    site = scene.site()
    Site { sue, ann, bo, .. } = copy site
    OneValve { station, valve, valve_id } = scene.add_ready(site, "A")
    expect scene.sign_off(site, station) == 1
    first = sheet(sue, station, 1)
    expect first.status() == 200 and first.bytes() == sue.get("{station}/record.csv").bytes()
    expect changes(ann, station, 1).body == `{"revision":2,"valves":[]}`

    was = ann.get(station).json_at("valves.0")
    expect measure(bo, valve, 1400, 10_000).status() == 201
    expect status_of(ann, station) == "reopened"
    expect sue.get("{station}/record.csv").status() == 409
    expect sheet(sue, station, 1).bytes() == first.bytes()
    at = sue.get(station).text_at("valves.0.reading.recorded_at")
    expect reopened(ann, station, 1) == reopening("bo", at, valve_id, "reading")
    since = changes(ann, station, 1)
    expect since.int_at("revision") == 3
    expect since.json_at("valves")
      == "[\{\"was\":{was},\"now\":{ann.get(station).json_at("valves.0")}}]"
    for (side, flow_lph, derived_kv, verdict) in [
      ("was", 800, "2.529823", "true"),
      ("now", 1400, "4.427189", "false"),
    ] {
      expect since.int_at("valves.0.{side}.reading.flow_lph") == flow_lph
      expect since.text_at("valves.0.{side}.reading.derived_kv") == derived_kv
      expect since.json_at("valves.0.{side}.is_within_tolerance") == verdict
    }

    expect sue.put(valve, valve_body("BV-1A", tolerance: "1000")).status() == 204
    expect confirm_revision(bo, station, 4).body == `{"is_signed_off":false}`
    expect confirm_revision(ann, station, 4).int_at("sign_off") == 2
    expect status_of(ann, station) == "signed_off"
    second = sheet(sue, station, 2)
    expect second.bytes() == sue.get("{station}/record.csv").bytes()
    expect [2, 4, 6, 10].map(i => copy rows_in(second)[1][i]) == ["BV-1A", "1000", "1400", "bo"]
    expect [2, 4, 6, 10].map(i => copy rows_in(first)[1][i]) == ["BV-1", "100", "800", "ann"]
    expect sheet(sue, station, 1).bytes() == first.bytes()
    expect reopened(ann, station, 1) == reopening("bo", at, valve_id, "reading")
    expect not ann.get("{station}/sign-offs").json_at("items.1").contains("reopened")

    widened = changes(ann, station, 1)
    expect widened.int_at("valves.size") == 1
    expect widened.int_at("valves.0.was.tolerance_permille") == 100
    expect widened.int_at("valves.0.now.tolerance_permille") == 1000
    expect changes(ann, station, 2).body == `{"revision":4,"valves":[]}`
    for number in [0, 3] { expect changes(sue, station, number).status() == 404 }
    expect changes(sue, site.station, 1).status() == 404
    expect changes(anonymous(), station, 1).status() == 401
  })
}

test "only a change reopens a sign-off, and undoing that doesn't bring it back" {
  with_server(() => {
    site = scene.site()
    Site { sue, bo, .. } = copy site
    OneValve { station, valve, .. } = scene.add_ready(site, "A")
    expect scene.sign_off(site, station) == 1
    expect sue.put(valve, valve_body("BV-1")).status() == 204
    expect sue.delete(valve).status() == 409
    expect scene.disable(sue, scene.id_of("ann")).status() == 204
    expect not bo.get("{station}/sign-offs").json_at("items.0").contains("reopened")
    expect status_of(bo, station) == "signed_off"

    at = reopened_during(bo, station, () => { _ = scene.add_valve(sue, station, "BV-2") })
    added = bo.get(station).int_at("valves.1.id")
    expect reopened(bo, station, 1) == reopening("sue", at, added, "addition")
    expect changes(bo, station, 1).json_at("valves")
      == "[\{\"now\":{bo.get(station).json_at("valves.1")}}]"

    expect sue.delete("{station}/valves/{added}").status() == 204
    for tolerance in ["150", "100"] {
      expect sue.put(valve, valve_body("BV-1", "2.5", tolerance)).status() == 204
    }

    expect reopened(bo, station, 1) == reopening("sue", at, added, "addition")
    expect changes(bo, station, 1).body == `{"revision":6,"valves":[]}`
    expect status_of(bo, station) == "reopened"

    expect measure(bo, valve, 800, 10_000).status() == 201
    expect changes(bo, station, 1).int_at("valves.size") == 1
    expect changes(bo, station, 1).text_at("valves.0.now.tag") == "BV-1"
  })
}

test "a new reading is a difference, even by the same technician with the same figures and time" {
  with_server(() => {
    site = scene.balanced_site()
    expect scene.sign_off(site, site.station) == 1
    expect measure(site.ann, site.valves[1], 500).status() == 201

    // This is the reading of revision 4 again, as if the clock had been set back.
    expect scene.outcome_of([
      "update substation set revision = 6",
      """
        insert into reading
        select 1, 6, valve_id, pressure_drop_pa, flow_lph, technician_id, recorded_at
        from reading where revision = 4
        """,
      """
        update latest_reading set recorded_at = (select recorded_at from reading where revision = 4)
        where valve_id = 2
        """,
    ]) == "committed"

    since = changes(site.bo, site.station, 1)
    expect since.int_at("valves.size") == 1
    expect since.json_at("valves.0.was") == since.json_at("valves.0.now")
  })
}

test "a withdrawal and a correction each reopen a sign-off, and a sheet shows neither until the next" {
  with_server(() => {
    site = scene.site()
    Site { sue, ann, station, valves, .. } = copy site
    for valve in valves { expect measure(ann, valve, 800, 10_000).status() == 201 }
    expect scene.sign_off(site, station) == 1

    expect scene.withdraw(sue, valves[1], "Belongs to Harbour").status() == 204
    withdrawn_at = ann.get(station).text_at("valves.1.withdrawn.withdrawn_at")
    expect reopened(ann, station, 1) == reopening("sue", withdrawn_at, 2, "withdrawal")
    since = changes(ann, station, 1)
    expect since.int_at("revision") == 5 and since.int_at("valves.size") == 1
    expect since.text_at("valves.0.now.tag") == "BV-2"
    expect since.text_at("valves.0.now.withdrawn.withdrawn_at") == withdrawn_at
    expect not since.json_at("valves.0.was").contains("withdrawn")

    expect scene.sign_off(site, station) == 2
    sheets = [sheet(sue, station, 1), sheet(sue, station, 2)]
    expect rows_in(sheets[0])[2][14..] == ["", "", ""]
    expect rows_in(sheets[1])[2][14..] == ["sue", withdrawn_at, "Belongs to Harbour"]

    at = reopened_during(ann, station, () => {
      expect sue.put(valves[0], valve_body("BV-1", tolerance: "150")).status() == 204
    })

    expect reopened(ann, station, 2) == reopening("sue", at, 1, "correction")

    scene.restart()
    for i, before in sheets { expect sheet(sue, station, i + 1).bytes() == before.bytes() }
  })
}

test "a rename reopens nothing, and the record has the new name while each sheet keeps its own" {
  with_server(() => {
    site = scene.site()
    Site { sue, ann, .. } = copy site
    station = scene.add_ready(site, "Plot 7").station
    expect scene.sign_off(site, station) == 1
    (first, listed) = (sheet(sue, station, 1).body, ann.get("{station}/sign-offs").body)
    expect first.contains("Plot 7")

    expect scene.rename(sue, station, "Ash Road").status() == 204
    expect sheet(sue, station, 1).body == first
    expect sue.get("{station}/record.csv").body == first.replace("Plot 7", "Ash Road")
    expect status_of(ann, station) == "signed_off" and ann.get("{station}/sign-offs").body == listed
    expect changes(ann, station, 1).body == `{"revision":2,"valves":[]}`
    expect scene.try_add_substation(sue, "Plot 7").status() == 201

    added = scene.add_valve(sue, station, "BV-2")
    expect scene.rename(sue, station, "Elm Road").status() == 204
    expect status_of(ann, station) == "reopened"
    expect measure(ann, added, 500).status() == 201 and scene.sign_off(site, station) == 2
    expect scene.rename(sue, station, "Oak Road").status() == 204
    expect rows_in(sheet(sue, station, 2))[1][0] == "Elm Road"
    expect sheet(sue, station, 1).body == first
  })
}

// Follows a listing to its end, and returns each page's names.
fn pages_of(viewer: TestClient, status: Str) -> List<List<Text>> {
  var pages = List<List<Text>>(), after = ""
  loop {
    page = viewer.get("/substations?status={status}&after={after}")
    pages.push(List.filled_by(page.int_at("items.size"), at => {
      expect page.text_at("items.{at}.status") == status
      page.text_at("items.{at}.name")
    }))

    after = json.parse(page.body).at("next").opt_text() else return pages
  }
}

test "substations are listed by status, still by name and 100 to a page" {
  with_server(() => {
    site = scene.site()
    (sue, ann) = (site.sue, site.ann)
    names = List.filled_by(270, i => "Lane {(i * 37 % 271).zero_pad(3)}")
    for name in names[..120] {
      expect scene.sign_off(site, scene.add_ready(site, name).station) == 1
    }

    for name in names[120..269] { _ = scene.add_substation(sue, name) }
    station = scene.add_ready(site, names[269]).station
    expect scene.sign_off(site, station) == 1
    _ = scene.add_valve(sue, station, "BV-2")

    (signed_off, open) = (names[..120].sorted(), names[120..269].sorted() + ["Mill Lane"])
    expect pages_of(ann, "signed_off") == [copy signed_off[..100], copy signed_off[100..]]
    expect pages_of(ann, "open") == [copy open[..100], copy open[100..]]
    expect pages_of(ann, "reopened") == [[copy names[269]]]
    for other in ["done", "", "Open", "0", "open,reopened"] {
      expect ann.get("/substations?status={other}").status() == 400
    }

    expect ann.get("{station}/sign-offs").status() == 200
    expect changes(ann, station, 1).status() == 200 and sheet(ann, station, 1).status() == 403
    for number in [0, 2] {
      expect sheet(sue, station, number).status() == 404
      expect changes(sue, station, number).status() == 404
    }

    for path in ["sign-offs", "sign-offs/1/record.csv", "sign-offs/1/changes"] {
      expect anonymous().get("{station}/{path}").status() == 401
    }
  })
}

test "of two second confirmations at once, one signs off" {
  with_server(() => {
    site = scene.site()
    (station, tablets) = (scene.add_ready(site, "A").station, [site.bo, scene.hire(site.sue, "cy")])
    expect confirm_revision(site.ann, station, 2).status() == 201
    replies =
      simulate(only: [], () => tasks.map_index(2, i => confirm_revision(tablets[i], station, 2)))

    winner = if replies[0].status() == 201 { 0 } else { 1 }
    expect replies[winner].int_at("sign_off") == 1
    expect replies[1 - winner].text_at("code") == "signed_off"
    listed = site.ann.get("{station}/sign-offs")
    expect listed.int_at("items.size") == 1
    expect listed.text_at("items.0.confirmations.1.technician") == tablets[winner].name
  })
}

test "a confirmation that races a reading is stale, or its sign-off is kept and reopened" {
  with_server(() => {
    site = scene.site()
    cy = scene.hire(site.sue, "cy")
    OneValve { station, valve, .. } = scene.add_ready(site, "A")
    expect confirm_revision(site.ann, station, 2).status() == 201
    late = each(0..3)
    replies = simulate(only: [], () => tasks.map_index(2, i => {
      if i == late { wait(20ms) }
      if i == 0 { confirm_revision(site.bo, station, 2) } else { measure(cy, valve, 1400, 10_000) }
    }))

    expect replies[1].status() == 201
    listed = cy.get("{station}/sign-offs")
    if replies[0].status() == 201 {
      expect replies[0].int_at("sign_off") == 1 and listed.int_at("items.size") == 1
      expect status_of(cy, station) == "reopened" and listed.text_at("items.0.reopened.by") == "cy"
      expect rows_in(sheet(site.sue, station, 1))[1][6] == "800"
    } else {
      expect replies[0].text_at("code") == "stale"
      expect status_of(cy, station) == "open" and listed.int_at("items.size") == 0
    }
  })
}

test "a sign-off that races a rename stands, and its sheet has the name of when it was made" {
  with_server(() => {
    site = scene.site()
    (sue, station) = (site.sue, scene.add_ready(site, "Plot 7").station)
    expect confirm_revision(site.ann, station, 2).status() == 201
    late = each(0..3)
    (confirmed, renamed) = simulate(
      only: [],
      () => tasks.all(
        () => {
          if late == 0 { wait(200ms) }
          expect confirm_revision(site.bo, station, 2).int_at("sign_off") == 1
          sheet(sue, station, 1)
        },
        () => {
          if late == 1 { wait(200ms) }
          scene.rename(sue, station, "Ash Road")
        },
      ),
    )

    expect renamed.status() == 204 and status_of(sue, station) == "signed_off"
    expect sheet(sue, station, 1).body == confirmed.body
    if late < 2 {
      expect rows_in(confirmed)[1][0] == ["Ash Road", "Plot 7"][late]
    }

    expect sue.get("{station}/record.csv").body == confirmed.body.replace("Plot 7", "Ash Road")
  })
}

test "whatever fails, a sign-off is kept and reopened along with its change, and once" {
  with_server(() => {
    site = scene.site()
    OneValve { station, valve, .. } = scene.add_ready(site, "A")
    (ann, keyed) = (site.ann, scene.keyed(site.bo, "k"))
    expect confirm_revision(ann, station, 2).status() == 201
    is_reopening = each(false, true)
    if is_reopening { expect confirm_revision(site.bo, station, 2).status() == 201 }

    reply = simulate(() => {
      if is_reopening {
        measure(keyed, valve, 1400, 10_000)
      } else {
        confirm_revision(keyed, station, 2)
      }
    })

    is_signed_off = ann.get(station).json_at("is_signed_off") == "true"
    if reply.end is :status(201) { expect is_signed_off != is_reopening }
    expect status_of(ann, station)
      == if is_signed_off { "signed_off" } else if is_reopening { "reopened" } else { "open" }

    if is_reopening {
      expect measure(keyed, valve, 1400, 10_000).status() == 201
      expect ann.get("{station}/sign-offs").text_at("items.0.reopened.at")
        == ann.get(station).text_at("valves.0.reading.recorded_at")
    } else {
      expect confirm_revision(keyed, station, 2).int_at("sign_off") == 1
    }

    expect ann.get("{station}/sign-offs").int_at("items.size") == 1
    expect rows_in(sheet(site.sue, station, 1))[1][6] == "800"
  })
}

// Disabling someone locks their account and then the substation, so this would deadlock.
test "a sign-off doesn't wait for the account of whoever measured or confirmed before" {
  with_server(() => {
    site = scene.site()
    station = scene.add_ready(site, "A").station
    expect confirm_revision(site.ann, station, 2).status() == 201
    (released_at, answered_at) = tasks.all(
      () => {
        scene.hold_up("ann")
        Clock.now()
      },
      () => {
        wait(100ms)
        expect confirm_revision(site.bo, station, 2).int_at("sign_off") == 1
        Clock.now()
      },
    )

    expect answered_at < released_at
  })
}
