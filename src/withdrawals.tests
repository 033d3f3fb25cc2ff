// A withdrawal is made in setup.stet, and shows in the overview, the record and the log.
import keys
import tasks
import time
import server/scenarios { wait }
import ./scene {
  OneValve, Site, confirm_revision, expect_conflict, measure, signed_in, valve_body, with_server,
  withdraw,
}

with scenarios
with Keys, keys.KeyChecks = scene.database_keys()

// Adds a substation whose BV-9 fails, withdraws that, and has it signed off at revision 5. Returns
// the paths of the substation and of BV-9.
fn sign_off_around_a_mistake(site: Site) -> (Text, Text) {
  station = scene.add_ready(site, "A").station
  mistaken = scene.add_valve(site.sue, station, "BV-9")
  expect measure(site.ann, mistaken, 1400, 10_000).status() == 201
  expect_conflict(confirm_revision(site.ann, station, 4), "not_balanced")

  expect withdraw(site.sue, mistaken, "Belongs to Harbour").status() == 204
  expect confirm_revision(site.ann, station, 5).body == `{"is_signed_off":false}`
  expect confirm_revision(site.bo, station, 5).body == `{"is_signed_off":true,"sign_off":1}`
  (station, mistaken)
}

test "a withdrawn valve needn't pass, and is still shown, in the record and in the log" {
  with_server(() => {
    site = scene.site()
    (station, _) = sign_off_around_a_mistake(site)
    shown = site.ann.get(station)
    expect shown.int_at("revision") == 5 and not shown.json_at("valves.0").contains("withdrawn")
    expect shown.text_at("valves.1.tag") == "BV-9"
    expect shown.json_at("valves.1.is_within_tolerance") == "false"
    expect shown.text_at("valves.1.withdrawn.supervisor") == "sue"
    expect shown.text_at("valves.1.withdrawn.reason") == "Belongs to Harbour"
    at = shown.text_at("valves.1.withdrawn.withdrawn_at")

    [titles, kept, withdrawn] =
      scene.rows_in(site.sue.get("{station}/record.csv")) else panic("two valves")
    expect titles[14..] == ["Withdrawn by", "Withdrawn at", "Withdrawn because"]
    expect kept[2] == "BV-1" and kept[14..] == ["", "", ""]
    expect withdrawn[2] == "BV-9" and withdrawn[6] == "1400" and withdrawn[7] == "4.427189"
    expect withdrawn[14..] == ["sue", at, "Belongs to Harbour"]

    log = site.ann.get("{station}/readings")
    expect log.int_at("items.size") == 2
    expect log.int_at("items.0.flow_lph") == 800 and log.int_at("items.1.flow_lph") == 1400
  })
}

test "a withdrawal is final, and frees its valve's tag" {
  with_server(() => {
    site = scene.site()
    (sue, ann) = (site.sue, site.ann)
    (station, mistaken) = sign_off_around_a_mistake(site)
    before = sue.get(station).body
    expect_conflict(measure(ann, mistaken, 800, 10_000), "withdrawn")
    for body in [valve_body("BV-9", "4.4"), valve_body("BV-9"), valve_body("BV-1")] {
      expect_conflict(sue.put(mistaken, body), "withdrawn")
    }

    expect_conflict(withdraw(sue, mistaken, "Another reason"), "withdrawn")
    expect_conflict(sue.delete(mistaken), "measured")
    expect sue.get(station).body == before

    expect sue.post("{station}/valves", valve_body("BV-9")).status() == 201
    expect_conflict(sue.post("{station}/valves", valve_body("BV-9")), "tag_taken")
    shown = sue.get(station)
    expect shown.int_at("valves.size") == 3 and shown.int_at("confirmations.size") == 0
    expect_conflict(confirm_revision(ann, station, 6), "not_balanced")
  })
}

test "withdrawing the only valve voids the sign-off, and leaves nothing to confirm" {
  with_server(() => {
    site = scene.site()
    sue = site.sue
    OneValve { station, valve, .. } = scene.add_ready(site, "A")
    for tablet in [site.ann, site.bo] {
      expect confirm_revision(tablet, station, 2).status() == 201
    }

    expect withdraw(sue, valve).status() == 204

    shown = sue.get(station)
    expect shown.int_at("revision") == 3 and shown.int_at("confirmations.size") == 0
    expect shown.json_at("valves.0.is_within_tolerance") == "true"
    expect sue.get("{station}/record.csv").status() == 409
    expect_conflict(confirm_revision(site.ann, station, 3), "not_balanced")
  })
}

test "a withdrawal that's refused changes nothing" {
  with_server(() => {
    Site { sue, ann, station, valves, .. } = scene.balanced_site()
    other = scene.add_substation(sue, "Harbour")
    unmeasured = scene.add_valve(sue, other, "BV-1")
    expect scene.confirm(ann, station).status() == 201
    before = [sue.get(station).body, sue.get(other).body]

    expect withdraw(ann, valves[0]).status() == 403
    expect_conflict(withdraw(sue, unmeasured), "not_measured")
    expect withdraw(sue, valves[0].replace(station, other)).status() == 404
    for label in ["", " ", "a\nb", "x".repeat(101)] {
      (refusal, as_tag) = (withdraw(sue, valves[0], label), sue.put(valves[0], valve_body(label)))
      expect refusal.status() == 400 and refusal.body == as_tag.body.replace("tag", "reason")
    }

    expect [sue.get(station).body, sue.get(other).body] == before
  })
}

test "when withdrawals race a reading and a confirmation, one is kept and nothing outlasts it" {
  with_server(() => {
    Site { sue, ann, bo, station, valves } = scene.balanced_site()
    (root, early) = (signed_in("root"), each(0..4))
    replies = simulate(only: [], () => tasks.map_index(4, i => {
      if i != early { wait(10ms) }
      match i {
        0 => withdraw(sue, valves[0], "sue's reason")
        1 => withdraw(root, valves[0], "root's reason")
        2 => measure(ann, valves[0], 900)
        else => confirm_revision(bo, station, 4)
      }
    }))

    (winner, loser) = if replies[0].status() == 204 { ("sue", 1) } else { ("root", 0) }
    expect replies[1 - loser].status() == 204
    expect_conflict(replies[loser], "withdrawn")
    is_read = replies[2].status() == 201
    if not is_read { expect_conflict(replies[2], "withdrawn") }

    shown = sue.get(station)
    expect shown.int_at("revision") == if is_read { 6 } else { 5 }
    expect shown.int_at("confirmations.size") == 0
    expect shown.int_at("valves.0.reading.flow_lph") == if is_read { 900 } else { 500 }
    expect shown.text_at("valves.0.withdrawn.supervisor") == winner
    expect shown.text_at("valves.0.withdrawn.reason") == "{winner}'s reason"
    expect time.parse(shown.text_at("valves.0.reading.recorded_at")) is some(read_at)
      and time.parse(shown.text_at("valves.0.withdrawn.withdrawn_at")) is some(withdrawn_at)
      and read_at < withdrawn_at
  })
}
