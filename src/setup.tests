import keys
import tasks
import time
import server/scenarios { Reply, TestClient, anonymous, wait }
import ./scene {
  OneValve, Site, confirm_revision, expect_conflict, hire, measure, rename, signed_in, valve_body,
  with_server, withdraw,
}

with scenarios
with Keys, keys.KeyChecks = scene.database_keys()

test "technicians pick from the substations that supervisors enter" {
  with_server(() => {
    sue = hire(signed_in("root"), "sue", :supervisor)
    ann = hire(sue, "ann")
    station = scene.add_substation(sue, "Mill Lane")
    _ = scene.add_substation(sue, "Harbour")
    valve = scene.add_valve(sue, station, "BV-1")

    first = ann.get("/substations?limit=1")
    expect first.text_at("items.0.name") == "Harbour"
    expect ann.get("/substations?after={first.text_at("next")}").text_at("items.0.name")
      == "Mill Lane"
    expect ann.get(station).text_at("valves.0.design_kv") == "2.500"
    expect anonymous().get(station).status() == 401

    expect scene.try_add_substation(ann, "Ann's").status() == 403
    expect ann.put(valve, valve_body("BV-1", tolerance: "1000")).status() == 403
    expect ann.delete(valve).status() == 403
  })
}

test "a valve is corrected or removed only through its own substation" {
  with_server(() => {
    root = signed_in("root")
    (station, other) = (scene.add_substation(root, "A"), scene.add_substation(root, "B"))
    valve = scene.add_valve(root, station, "BV-1")
    for wrong in [valve.replace(station, other), valve.replace(station, "/substations/99")] {
      expect root.put(wrong, valve_body("BV-2")).status() == 404
      expect root.delete(wrong).status() == 404
    }

    expect root.put(valve, valve_body("BV-1", "4")).status() == 204
    expect root.get(station).text_at("valves.0.design_kv") == "4.000"
    expect root.delete(valve).status() == 204
    expect root.get(station).int_at("valves.size") == 0
  })
}

test "names and tags aren't used twice, even by requests at once" {
  with_server(() => {
    root = signed_in("root")
    station = scene.add_substation(root, "A")
    expect scene.try_add_substation(root, "A").text_at("code") == "name_taken"

    statuses = tasks.map_index(2, _ => root.post("{station}/valves", valve_body("BV-1")).status())
    expect statuses.sorted() == [201, 409]
    second = scene.add_valve(root, station, "BV-2")
    expect root.put(second, valve_body("BV-1")).text_at("code") == "tag_taken"
  })
}

test "design values and labels that make no sense are refused" {
  with_server(() => {
    root = signed_in("root")
    valves = "{scene.add_substation(root, "A")}/valves"
    for design_kv in ["0", "-1", "2.5001", "100000.001", "1e30", "null"] {
      expect root.post(valves, valve_body("BV-1", design_kv)).status() == 400
    }

    for tolerance in ["-1", "1001", "0.5"] {
      expect root.post(valves, valve_body("BV-1", "2.5", tolerance)).status() == 400
    }

    for label in ["", " ", "BV-1 ", "a\nb", "a\rb", "a\u{0}b", "x".repeat(101)] {
      expect root.post(valves, valve_body(label)).status() == 400
      expect scene.try_add_substation(root, label).status() == 400
    }
  })
}

// Sends the text by every route that takes a name, a tag or a reason, with that field's name.
fn send_everywhere(site: Site, text: Str) -> List<(Text, Reply)> {
  [
    ("name", rename(site.sue, site.station, text)),
    ("name", scene.try_add_substation(site.sue, text)),
    ("tag", site.sue.put(site.valves[0], valve_body(text))),
    ("reason", withdraw(site.sue, site.valves[0], text)),
    ("tag", site.sue.post("{site.station}/valves", valve_body(text))),
  ]
}

test "a name, a tag or a reason that only looks like another is refused, and told why" {
  with_server(() => {
    site = scene.balanced_site()
    for name in ["Åsen", "åsen"] { _ = scene.add_substation(site.sue, name) }
    for (text, fault) in [
      ("Åsen\u{200b}", "invisible"),
      ("\u{200b}", "invisible"),
      ("A\u{30a}sen", "NFC"),
      ("Mill  Lane", "two spaces"),
      ("Mill\u{a0}Lane", "unusual space"),
      ("Mill La\u{ad}ne", "invisible"),
    ] {
      for (field, reply) in send_everywhere(site, text) {
        expect reply.status() == 400 and reply.text_at("field") == field
        expect reply.text_at("error").contains(fault)
      }
    }
  })
}

// Pieces of text, each with the plain way to write what a person sees of it.
table Piece           | sent: Text                 | seen: Text {
  letter              | "x"                        | "x"
  space               | " "                        | " "
  composed            | "Å"                        | "Å"
  decomposed          | "A\u{30a}"                 | "Å"
  angstrom_sign       | "\u{212b}"                 | "Å"
  hangul              | "한"                       | "한"
  hangul_in_parts     | "\u{1112}\u{1161}\u{11ab}" | "한"
  persian_with_joiner | "می\u{200c}رود"            | "می\u{200c}رود"
  no_break_space      | "\u{a0}"                   | " "
  thin_space          | "\u{2009}"                 | " "
  blank_braille       | "\u{2800}"                 | " "
  zero_width_space    | "\u{200b}"                 | ""
  soft_hyphen         | "\u{ad}"                   | ""
  byte_order_mark     | "\u{feff}"                 | ""
  variation_selector  | "\u{fe0f}"                 | ""
  hangul_filler       | "\u{3164}"                 | ""
}

type Pieces = List<Piece> where it.size <= 6

test "of all the texts that look the same, just the plain one is a label" (
  pieces: Pieces,
  is_inside: Bool,
) {
  edge = if is_inside { "x" } else { "" }
  sent = "{edge}{pieces.map(piece => piece.sent).join("")}{edge}"
  seen = "{edge}{pieces.map(piece => piece.seen).join("")}{edge}"
  plain = seen.words().list().join(" ")
  expect (Label.of(sent) is not none) == (sent == plain and not plain.is_empty())
}

// Adds a substation whose BV-9 fails, withdraws that, and has it signed off at revision 5. Returns
// the paths of the substation and of BV-9.
fn sign_off_around_a_mistake(site: Site) -> (Text, Text) {
  station = scene.add_ready(site, "A").station
  mistaken = scene.add_valve(site.sue, station, "BV-9")
  expect measure(site.ann, mistaken, 1400, 10_000).status() == 201
  expect_conflict(confirm_revision(site.ann, station, 4), "not_balanced")

  expect withdraw(site.sue, mistaken, "Belongs to Harbour").status() == 204
  expect confirm_revision(site.ann, station, 5).body == `{"is_signed_off":false}`
  expect confirm_revision(site.bo, station, 5).body == `{"is_signed_off":true,"sign_off":1}`
  (station, mistaken)
}

test "a withdrawn valve needn't pass, and is still shown, in the record and in the log" {
  with_server(() => {
    site = scene.site()
    (station, _) = sign_off_around_a_mistake(site)
    shown = site.ann.get(station)
    expect shown.int_at("revision") == 5 and not shown.json_at("valves.0").contains("withdrawn")
    expect shown.text_at("valves.1.tag") == "BV-9"
    expect shown.json_at("valves.1.is_within_tolerance") == "false"
    expect shown.text_at("valves.1.withdrawn.supervisor") == "sue"
    expect shown.text_at("valves.1.withdrawn.reason") == "Belongs to Harbour"
    at = shown.text_at("valves.1.withdrawn.withdrawn_at")

    [titles, kept, withdrawn] =
      scene.rows_in(site.sue.get("{station}/record.csv")) else panic("two valves")
    expect titles[14..] == ["Withdrawn by", "Withdrawn at", "Withdrawn because"]
    expect kept[2] == "BV-1" and kept[14..] == ["", "", ""]
    expect withdrawn[2] == "BV-9" and withdrawn[6] == "1400" and withdrawn[7] == "4.427189"
    expect withdrawn[14..] == ["sue", at, "Belongs to Harbour"]

    log = site.ann.get("{station}/readings")
    expect log.int_at("items.size") == 2
    expect log.int_at("items.0.flow_lph") == 800 and log.int_at("items.1.flow_lph") == 1400
  })
}

test "a withdrawal is final, and frees its valve's tag" {
  with_server(() => {
    site = scene.site()
    (sue, ann) = (site.sue, site.ann)
    (station, mistaken) = sign_off_around_a_mistake(site)
    before = sue.get(station).body
    expect_conflict(measure(ann, mistaken, 800, 10_000), "withdrawn")
    for body in [valve_body("BV-9", "4.4"), valve_body("BV-9"), valve_body("BV-1")] {
      expect_conflict(sue.put(mistaken, body), "withdrawn")
    }

    expect_conflict(withdraw(sue, mistaken, "Another reason"), "withdrawn")
    expect_conflict(sue.delete(mistaken), "measured")
    expect sue.get(station).body == before

    expect sue.post("{station}/valves", valve_body("BV-9")).status() == 201
    expect_conflict(sue.post("{station}/valves", valve_body("BV-9")), "tag_taken")
    shown = sue.get(station)
    expect shown.int_at("valves.size") == 3 and shown.int_at("confirmations.size") == 0
    expect_conflict(confirm_revision(ann, station, 6), "not_balanced")
  })
}

test "withdrawing the only valve voids the sign-off, and leaves nothing to confirm" {
  with_server(() => {
    site = scene.site()
    sue = site.sue
    OneValve { station, valve, .. } = scene.add_ready(site, "A")
    for tablet in [site.ann, site.bo] {
      expect confirm_revision(tablet, station, 2).status() == 201
    }

    expect withdraw(sue, valve).status() == 204

    shown = sue.get(station)
    expect shown.int_at("revision") == 3 and shown.int_at("confirmations.size") == 0
    expect shown.json_at("valves.0.is_within_tolerance") == "true"
    expect sue.get("{station}/record.csv").status() == 409
    expect_conflict(confirm_revision(site.ann, station, 3), "not_balanced")
  })
}

test "a withdrawal that's refused changes nothing" {
  with_server(() => {
    Site { sue, ann, station, valves, .. } = scene.balanced_site()
    other = scene.add_substation(sue, "Harbour")
    unmeasured = scene.add_valve(sue, other, "BV-1")
    expect scene.confirm(ann, station).status() == 201
    before = [sue.get(station).body, sue.get(other).body]

    expect withdraw(ann, valves[0]).status() == 403
    expect_conflict(withdraw(sue, unmeasured), "not_measured")
    expect withdraw(sue, valves[0].replace(station, other)).status() == 404
    for label in ["", " ", "a\nb", "x".repeat(101)] {
      (refusal, as_tag) = (withdraw(sue, valves[0], label), sue.put(valves[0], valve_body(label)))
      expect refusal.status() == 400 and refusal.body == as_tag.body.replace("tag", "reason")
    }

    expect [sue.get(station).body, sue.get(other).body] == before
  })
}

test "when withdrawals race a reading and a confirmation, one is kept and nothing outlasts it" {
  with_server(() => {
    Site { sue, ann, bo, station, valves } = scene.balanced_site()
    (root, early) = (signed_in("root"), each(0..4))
    replies = simulate(only: [], () => tasks.map_index(4, i => {
      if i != early { wait(10ms) }
      match i {
        0 => withdraw(sue, valves[0], "sue's reason")
        1 => withdraw(root, valves[0], "root's reason")
        2 => measure(ann, valves[0], 900)
        else => confirm_revision(bo, station, 4)
      }
    }))

    (winner, loser) = if replies[0].status() == 204 { ("sue", 1) } else { ("root", 0) }
    expect replies[1 - loser].status() == 204
    expect_conflict(replies[loser], "withdrawn")
    is_read = replies[2].status() == 201
    if not is_read { expect_conflict(replies[2], "withdrawn") }

    shown = sue.get(station)
    expect shown.int_at("revision") == if is_read { 6 } else { 5 }
    expect shown.int_at("confirmations.size") == 0
    expect shown.int_at("valves.0.reading.flow_lph") == if is_read { 900 } else { 500 }
    expect shown.text_at("valves.0.withdrawn.supervisor") == winner
    expect shown.text_at("valves.0.withdrawn.reason") == "{winner}'s reason"
    expect time.parse(shown.text_at("valves.0.reading.recorded_at")) is some(read_at)
      and time.parse(shown.text_at("valves.0.withdrawn.withdrawn_at")) is some(withdrawn_at)
      and read_at < withdrawn_at
  })
}

test "a rename changes the name and nothing else, and outlasts a restart" {
  with_server(() => {
    site = scene.site()
    (ann, station) = (site.ann, scene.add_ready(site, "Mil Lane").station)
    expect rename(site.sue, site.station, "Harbour").status() == 204  // That one was Mill Lane.
    (shown, log) = (ann.get(station).body, ann.get("{station}/readings").body)

    expect rename(site.sue, station, "Mill Lane").status() == 204
    for is_restarted in [false, true] {
      if is_restarted { scene.restart() }
      expect ann.get(station).text_at("name") == "Mill Lane"
      expect ann.get(station).int_at("revision") == 2
      expect ann.get(station).body == shown.replace("Mil Lane", "Mill Lane")
      expect ann.get("{station}/readings").body == log
      expect scene.status_of(ann, station) == "open"
    }
  })
}

fn names_listed(viewer: TestClient, query: Str = "") -> List<Text> {
  listed = viewer.get("/substations{query}")
  List.filled_by(listed.int_at("items.size"), at => listed.text_at("items.{at}.name"))
}

test "a renamed substation is listed by its new name, and its old one is free" {
  with_server(() => {
    Site { sue, ann, .. } = scene.site()
    harbour = scene.add_substation(sue, "Harbour")
    plot = scene.add_substation(sue, "Plot 7")
    expect rename(sue, plot, "Ash Road").status() == 204
    for query in ["", "?status=open"] {
      expect names_listed(ann, query) == ["Ash Road", "Harbour", "Mill Lane"]
    }

    added = scene.try_add_substation(sue, "Plot 7")
    expect added.status() == 201 and "/substations/{added.int_at("id")}" != plot
    expect_conflict(scene.try_add_substation(sue, "Ash Road"), "name_taken")

    expect rename(sue, harbour, "Quay").status() == 204
    expect rename(sue, plot, "Harbour").status() == 204
  })
}

test "a rename can't take another's name, as it's spelled, but may keep its own" {
  with_server(() => {
    Site { sue, station, .. } = scene.site()
    harbour = scene.add_substation(sue, "Harbour")
    before = [sue.get(station).body, sue.get(harbour).body]
    refusal = rename(sue, station, "Harbour")
    expect_conflict(refusal, "name_taken")
    expect refusal.body == scene.try_add_substation(sue, "Harbour").body
    expect [sue.get(station).body, sue.get(harbour).body] == before

    expect rename(sue, station, "Mill Lane").status() == 204
    expect [sue.get(station).body, sue.get(harbour).body] == before

    expect rename(sue, station, "harbour").status() == 204
    expect names_listed(sue).sorted() == ["Harbour", "harbour"]
  })
}

test "a rename needs a good name, a supervisor and a substation" {
  with_server(() => {
    Site { sue, ann, station, .. } = scene.site()
    before = sue.get(station).body
    for name in ["", " Harbour", "x".repeat(101), "a\nb", "a\u{0}b"] {
      expect rename(sue, station, name).status() == 400
    }

    expect sue.put(station, `{}`).status() == 400
    expect rename(ann, station, "Harbour").status() == 403
    expect rename(anonymous(), station, "Harbour").status() == 401
    for name in ["Harbour", "Mill Lane"] {
      expect rename(sue, "/substations/99", name).status() == 404
    }

    expect sue.delete(station).status() == 405
    expect sue.get(station).body == before and names_listed(sue) == ["Mill Lane"]

    expect rename(sue, station, "å".repeat(100)).status() == 204
    expect sue.get(station).text_at("name") == "å".repeat(100)
  })
}

test "a rename voids no confirmation, and the record has the new name" {
  with_server(() => {
    site = scene.site()
    (sue, station) = (site.sue, scene.add_ready(site, "Plot 7").station)
    expect confirm_revision(site.ann, station, 2).status() == 201
    waiting = sue.get(station).json_at("confirmations")
    wait(1m)
    expect rename(sue, station, "Ash Road").status() == 204
    expect sue.get(station).json_at("confirmations") == waiting

    expect confirm_revision(site.bo, station, 2).int_at("sign_off") == 1
    [_, row] = scene.rows_in(sue.get("{station}/record.csv")) else panic("one valve")
    expect row[..2] == ["Ash Road", "2"] and row[10] == "ann" and row[12] == "bo"
  })
}

test "when a rename races another, or an addition, just one gets the name" {
  with_server(() => {
    Site { sue, station, .. } = scene.site()
    (root, plot) = (signed_in("root"), scene.add_substation(sue, "Plot 7"))
    (is_adding, late) = (each(false, true), each(0..3))
    replies = simulate(only: [], () => tasks.map_index(2, i => {
      if i == late { wait(20ms) }
      if i == 0 {
        rename(sue, station, "Harbour")
      } else if is_adding {
        scene.try_add_substation(root, "Harbour")
      } else {
        rename(root, plot, "Harbour")
      }
    }))

    if replies[0].status() == 204 {
      expect_conflict(replies[1], "name_taken")
      expect sue.get(station).text_at("name") == "Harbour"
      expect names_listed(sue) == ["Harbour", "Plot 7"]
    } else {
      expect_conflict(replies[0], "name_taken")
      expect replies[1].status() == if is_adding { 201 } else { 204 }
      expect sue.get(station).text_at("name") == "Mill Lane"
      expect names_listed(sue).join(", ")
        == if is_adding { "Harbour, Mill Lane, Plot 7" } else { "Harbour, Mill Lane" }
    }
  })
}

test "two substations that ask for each other's names at once both keep their own" {
  with_server(() => {
    Site { sue, station, .. } = scene.site()
    (root, harbour) = (signed_in("root"), scene.add_substation(sue, "Harbour"))
    replies = simulate(only: [], () => tasks.map_index(2, i => {
      if i == 0 { rename(sue, station, "Harbour") } else { rename(root, harbour, "Mill Lane") }
    }))

    for reply in replies { expect_conflict(reply, "name_taken") }
    expect sue.get(station).text_at("name") == "Mill Lane"
    expect sue.get(harbour).text_at("name") == "Harbour"
  })
}

test "a rename and a reading that race are both kept" {
  with_server(() => {
    site = scene.site()
    sue = site.sue
    OneValve { station, valve, .. } = scene.add_ready(site, "Mil Lane")
    expect rename(sue, site.station, "Harbour").status() == 204  // That one was Mill Lane.
    late = each(0..3)
    replies = simulate(only: [], () => tasks.map_index(2, i => {
      if i == late { wait(20ms) }
      if i == 0 { rename(sue, station, "Mill Lane") } else { measure(site.bo, valve, 1400, 10_000) }
    }))

    expect replies.map(reply => reply.status()) == [204, 201]
    shown = sue.get(station)
    expect shown.text_at("name") == "Mill Lane" and shown.int_at("revision") == 3
    expect shown.text_at("valves.0.reading.technician") == "bo"
    expect shown.int_at("valves.0.reading.flow_lph") == 1400
  })
}

fn expect_correction(listed: Reply, at: Int, revision: Int, was: Str, now: Str) {
  expect listed.int_at("items.{at}.revision") == revision
  expect listed.text_at("items.{at}.supervisor") == "sue"
  expect listed.json_at("items.{at}.was") == was and listed.json_at("items.{at}.now") == now
}

test "a failing valve that's made to pass shows who changed what" {
  with_server(() => {
    site = scene.site()
    OneValve { station, valve, .. } = scene.add_unmeasured(site.sue, "A")
    expect measure(site.ann, valve, 1400, 10_000).json_at("is_within_tolerance") == "false"
    (widened, resized) = (valve_body("BV-1", "2.500", "800"), valve_body("BV-9", "4.400"))
    for body in [widened, widened, resized] { expect site.sue.put(valve, body).status() == 204 }
    expect scene.sign_off(site, station) == 1

    listed = site.ann.get("{station}/corrections")
    expect listed.status() == 200 and listed.int_at("items.size") == 2
    expect_correction(listed, 0, revision: 3, was: valve_body("BV-1", "2.500"), now: widened)
    expect_correction(listed, 1, revision: 4, was: widened, now: resized)
    expect scene.rows_in(site.sue.get("{station}/record.csv")).map(row => row.size) == [17, 17]

    expect anonymous().get("{station}/corrections").status() == 401
    expect site.ann.get("/substations/99/corrections").status() == 404
  })
}

test "only real corrections are listed, a hundred at a time, and they outlast their valves" {
  with_server(() => {
    Site { sue, ann, .. } = scene.site()
    OneValve { station, valve: first, .. } = scene.add_unmeasured(sue, "A")
    path = "{station}/corrections"
    expect ann.get(path).int_at("items.size") == 0
    second = scene.add_valve(sue, station, "BV-2")
    expect_conflict(sue.put(second, valve_body("BV-1")), "tag_taken")
    expect ann.get(path).int_at("items.size") == 0

    expect sue.put(second, valve_body("BV-3")).status() == 204
    expect sue.delete(second).status() == 204
    for tolerance in 101..=200 {
      expect sue.put(first, valve_body("BV-1", "2.5", "{tolerance}")).status() == 204
    }

    page = ann.get(path)
    rest = ann.get("{path}?after={page.text_at("next")}")
    expect page.int_at("items.size") == 100 and rest.int_at("items.size") == 1
    expect_correction(
      page,
      0,
      revision: 3,
      was: valve_body("BV-2", "2.500"),
      now: valve_body("BV-3", "2.500"),
    )
    expect "{station}/valves/{page.int_at("items.0.valve_id")}" == second
    expect rest.int_at("items.0.now.tolerance_permille") == 200
  })
}

test "corrections that race are each kept, and each begins where the last one ended" {
  with_server(() => {
    Site { sue, station, valves, .. } = scene.site()
    (names, tablets) = (["sue", "root"], [copy sue, signed_in("root")])
    bodies = [valve_body("BV-1", "3.000"), valve_body("BV-1", each("3.000", "4.000"))]
    statuses = simulate(
      only: [],
      () => tasks.map_index(2, i => tablets[i].put(valves[0], bodies[i]).status()),
    )
    expect statuses == [204, 204]

    listed = sue.get("{station}/corrections")
    expect listed.int_at("items.size") == Set.of(bodies).size
    var last = valve_body("BV-1", "2.500"), last_at = Moment.epoch()
    for at in 0..listed.int_at("items.size") {
      expect listed.json_at("items.{at}.was") == last
      last = listed.json_at("items.{at}.now")
      expect names.find(listed.text_at("items.{at}.supervisor")) is some(who)
        and last == bodies[who]
      corrected_at = time.parse(listed.text_at("items.{at}.corrected_at"))
        else panic("a reply's times are RFC 3339")
      expect last_at < corrected_at
      last_at = corrected_at
    }

    expect valve_body("BV-1", sue.get(station).text_at("valves.0.design_kv")) == last
  })
}

test "whatever fails, a valve changes together with its one correction, or not at all" {
  with_server(() => {
    root = signed_in("root")
    OneValve { station, valve, .. } = scene.add_unmeasured(root, "A")
    reply = simulate(() => root.put(valve, valve_body("BV-9")))
    is_changed = root.get(station).text_at("valves.0.tag") == "BV-9"
    if reply.end is :status(204) { expect is_changed }
    expect root.get("{station}/corrections").int_at("items.size") == if is_changed { 1 } else { 0 }

    expect root.put(valve, valve_body("BV-9")).status() == 204
    expect root.get("{station}/corrections").int_at("items.size") == 1
  })
}
