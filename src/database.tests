// No route can break the database's own rules, so these tests send it plain statements, as a
// faulty route or another program might.
import keys
import sql
import tasks
import server/scenarios
import ./kv
import ./scene { Site, measure, outcome_of, with_server }

with scenarios
with Keys, keys.KeyChecks = scene.database_keys()

fn next_revision() -> sql.Statement { "update substation set revision = revision + 1" }

// Logs a reading of 510 l/h at the first valve.
fn log_reading() -> sql.Statement {
  """
    insert into reading
    select substation_id, (select revision from substation), valve_id, pressure_drop_pa, 510,
      technician_id, recorded_at
    from latest_reading where valve_id = 1
    """
}

fn set_latest() -> sql.Statement {
  "update latest_reading set flow_lph = 510 where valve_id = 1"
}

test "a valve's latest reading is always its last in the log" {
  with_server(() => {
    Site { bo, valves, .. } = scene.balanced_site()
    _ = measure(bo, valves[0], 520)
    rule = "latest_reading_is_last_in_log"
    expect outcome_of([next_revision(), log_reading()]).contains(rule)
    expect outcome_of([next_revision(), set_latest()]).contains(rule)
    expect outcome_of(["delete from latest_reading where valve_id = 1"]).contains(rule)
    expect outcome_of(["update latest_reading set pressure_drop_pa = 4001"]).contains(rule)
    expect outcome_of(["update latest_reading set recorded_at = '2020-01-01'"]).contains(rule)
    expect outcome_of([
      "update latest_reading set technician_id = (select min(technician_id) from reading)",
    ]).contains(rule)

    // Nor can an earlier reading be brought back.
    expect outcome_of([
      """
        update latest_reading set (flow_lph, technician_id, recorded_at) = (
          select flow_lph, technician_id, recorded_at from reading where revision = 3)
        where valve_id = 1
        """,
    ]).contains(rule)

    expect outcome_of([next_revision(), log_reading(), set_latest()]) == "committed"
  })
}

test "a reading can't be altered or deleted, even with its valve" {
  with_server(() => {
    Site { sue, ann, station, valves, .. } = scene.site()
    _ = measure(ann, valves[0], 900)
    expect sue.delete(valves[0]).text_at("code") == "measured"
    expect outcome_of(["update reading set flow_lph = 500"]) != "committed"
    expect outcome_of(["delete from reading"]) != "committed"
    expect ann.get("{station}/readings").int_at("items.0.flow_lph") == 900
  })
}

test "the database keeps a reading's key for good" {
  with_server(() => {
    Site { ann, valves, .. } = scene.site()
    _ = measure(scene.keyed(ann, "k1"), valves[0], 500)
    expect outcome_of(["update reading_key set derived_kv = 1"])
      .contains("reading_key_is_never_altered")
    expect outcome_of(["delete from reading_key"]).contains("reading_key_is_never_deleted")
  })
}

fn confirm_as(name: Str) -> sql.Statement {
  "insert into confirmation select 1, id, now() from st_member where name = {name}"
}

// Keeps a sign-off of the two confirmations that stand, apart from any rows that it has already.
fn keep_sign_off(number: Int = 1, name: Str = "Mill Lane") -> List<sql.Statement> {
  [
    "update substation set sign_off_count = {number} where id = 1",
    """
      insert into sign_off
      select 1, {number}, (select revision from substation where id = 1),
        a.technician_id, a.confirmed_at, b.technician_id, b.confirmed_at, {name}
      from confirmation a, confirmation b where a.technician_id < b.technician_id limit 1
      on conflict do nothing
      """,
    """
      insert into sign_off_valve
      select 1, {number}, id, tag, design_kv, tolerance_permille,
        pressure_drop_pa, flow_lph, technician_id, recorded_at, false
      from valve join latest_reading on valve_id = id
      on conflict do nothing
      """,
  ]
}

// Keeps a correction at the present revision, for a valve that hasn't been changed yet.
fn keep_correction(valve_id: Int, tag: Str, tolerance: Int) -> sql.Statement {
  """
    insert into correction
    select 1, (select revision from substation), valve.id, st_member.id, now(),
      tag, design_kv, tolerance_permille, {tag}, design_kv, {tolerance}
    from valve, st_member where valve.id = {valve_id} and name = 'sue'
    """
}

fn set_valve(valve_id: Int, tag: Str, tolerance: Int) -> sql.Statement {
  "update valve set tag = {tag}, tolerance_permille = {tolerance} where id = {valve_id}"
}

fn correct(valve_id: Int, tag: Str, tolerance: Int = 100) -> List<sql.Statement> {
  [next_revision(), keep_correction(valve_id, tag, tolerance), set_valve(valve_id, tag, tolerance)]
}

test "the database lets a valve change only with a correction that says how, and keeps that" {
  with_server(() => {
    _ = scene.site()
    rule = "valve_changes_only_by_a_correction"
    widen = set_valve(1, "BV-1", 800)
    expect outcome_of([next_revision(), widen]).contains(rule)
    for wrong in [
      keep_correction(2, "BV-1", 800),
      keep_correction(1, "BV-9", 800),
      keep_correction(1, "BV-1", 101),
    ] {
      expect outcome_of([next_revision(), wrong, widen]).contains(rule)
    }

    expect outcome_of(correct(1, "BV-1", 800) + ["update valve set design_kv = 4.4 where id = 1"])
      .contains(rule)
    for tolerance in [800, 100] {
      expect outcome_of(correct(1, "BV-1", tolerance)) == "committed"
    }

    expect outcome_of([widen]).contains(rule)  // An earlier correction doesn't serve twice.

    expect outcome_of(["update correction set was_tag = 'x'"])
      .contains("correction_is_never_altered")
    expect outcome_of(["delete from correction"]).contains("correction_is_never_deleted")
  })
}

fn void() -> sql.Statement { "delete from confirmation" }

test "the database keeps no confirmation over no valves, an unmeasured one or one out of tolerance" {
  with_server(() => {
    Site { sue, ann, valves, .. } = scene.site()
    rule = "confirmed_only_when_balanced_in_use"
    expect outcome_of(["delete from valve", confirm_as("ann")]).contains(rule)
    _ = measure(ann, valves[0], 500)
    _ = measure(ann, scene.add_valve(sue, scene.add_substation(sue, "Harbour"), "BV-2"), 500)
    expect outcome_of([confirm_as("ann")]).contains(rule)

    for flow_lph in [449, 551] {
      _ = measure(ann, valves[1], flow_lph)
      expect outcome_of([confirm_as("ann")]).contains(rule)
    }

    for flow_lph in [450, 550] {
      _ = measure(ann, valves[1], flow_lph)
      expect outcome_of([confirm_as("ann")]) == "committed"
    }

    expect outcome_of(["insert into valve values (99, 1, 'BV-3', 2.5, 100)"]).contains(rule)
  })
}

// If the database were stricter than the program, a valid confirmation would get a 500.
test "the database's verdict is the program's, at both edges of any tolerance" (
  pressure_drop_pa: kv.Pascals,
  design: kv.Design,
) {
  with_server(() => {
    Site { sue, ann, station, valves, .. } = scene.site()
    _ = sue.delete(valves[1])
    _ = sue.put(
      valves[0],
      scene.valve_body("BV-1", "{design.design_kv}", "{design.tolerance_permille}"),
    )
    for permille in [1000 - design.tolerance_permille, 1000 + design.tolerance_permille] {
      exact = F64(design.design_kv) * F64(permille) * (F64(pressure_drop_pa) / 100_000.0).sqrt()
      edge = exact.to_int_clamped(1, 9_999_999)
      for flow_lph in edge - 1..=edge + 1 {
        reply = measure(ann, valves[0], flow_lph, pressure_drop_pa)
        if reply.json_at("is_within_tolerance") == "true" {
          expect scene.confirm(ann, station).status() == 201
        } else {
          expect outcome_of([confirm_as("ann")]).contains("confirmed_only_when_balanced_in_use")
        }
      }
    }
  })
}

test "the database keeps two confirmations at most, in different names that never change" {
  with_server(() => {
    Site { sue, .. } = scene.balanced_site()
    _ = scene.hire(sue, "cy")
    expect outcome_of([confirm_as("ann")]) == "committed"
    expect outcome_of([confirm_as("ann")]) == "it already exists"
    expect outcome_of([
      "update confirmation set technician_id = (select id from st_member where name = 'bo')",
    ]).contains("confirmation_is_never_altered")

    // Whichever comes first keeps the sign-off, so the other is refused just for being the third.
    outcomes = tasks.map(["bo", "cy"], name => outcome_of([confirm_as(name)] + keep_sign_off()))
    expect outcomes.count(outcome => outcome == "committed") == 1
    expect outcomes.any(outcome => outcome.contains("at_most_two_confirmations"))
  })
}

test "the database lets no confirmation outlast the figures that it was given for" {
  with_server(() => {
    Site { ann, station, .. } = scene.balanced_site()
    _ = scene.confirm(ann, station)
    expect outcome_of([next_revision(), log_reading(), set_latest()])
      .contains("reading_voids_confirmations")
    expect outcome_of(correct(1, "BV-1", 200)).contains("correction_voids_confirmations")
    expect outcome_of(["update substation set revision = revision - 1"])
      .contains("revision_never_falls")
    expect outcome_of([next_revision(), log_reading(), set_latest(), void()]) == "committed"
  })
}

fn disable(name: Str) -> sql.Statement {
  "update st_member set disabled = true where name = {name}"
}

test "the database keeps a disabled technician's confirmation only in a sign-off from before" {
  with_server(() => {
    _ = scene.balanced_site()
    expect outcome_of([confirm_as("ann")]) == "committed"
    expect outcome_of([disable("ann")]).contains("disabled_only_in_a_sign_off")
    for name in ["ann", "bo"] {
      expect outcome_of([disable(name), confirm_as("bo")]).contains("confirmed_only_while_enabled")
    }

    expect outcome_of([confirm_as("bo")] + keep_sign_off()) == "committed"
    expect outcome_of([disable("ann")]) == "committed"
    expect outcome_of([
      "delete from confirmation where technician_id = (select id from st_member where name = 'bo')",
    ]).contains("disabled_only_in_a_sign_off")
  })
}

test "the database takes a disabling or a first confirmation that come at once, but not both" {
  with_server(() => {
    _ = scene.balanced_site()
    outcomes = simulate(only: [], () => tasks.map_index(2, i => {
      outcome_of([if i == 0 { disable("ann") } else { confirm_as("ann") }])
    }))

    expect outcomes.count(outcome => outcome == "committed") == 1
  })
}

fn withdraw(valve_id: Int) -> sql.Statement {
  "insert into withdrawal select 1, {valve_id}, id, now(), 'why' from st_member where name = 'sue'"
}

test "the database lets only a withdrawn valve off, and needs one that isn't" {
  with_server(() => {
    Site { ann, valves, .. } = scene.site()
    rule = "confirmed_only_when_balanced_in_use"
    expect outcome_of([withdraw(1)]) != "committed"  // It has never been measured.
    _ = measure(ann, valves[0], 900)
    expect outcome_of([withdraw(1)]) == "committed"
    expect outcome_of([confirm_as("ann")]).contains(rule)
    _ = measure(ann, valves[1], 900)
    expect outcome_of([confirm_as("ann")]).contains(rule)
    _ = measure(ann, valves[1], 500)
    expect outcome_of([confirm_as("ann")]) == "committed"

    expect outcome_of([withdraw(2), void()]) == "committed"
    expect outcome_of([confirm_as("ann")]).contains(rule)
  })
}

test "the database keeps a withdrawal and its valve as they were" {
  with_server(() => {
    Site { ann, station, .. } = scene.balanced_site()
    _ = scene.confirm(ann, station)
    expect outcome_of([withdraw(1)]).contains("withdrawal_voids_confirmations")
    expect outcome_of([withdraw(1), void()]) == "committed"

    expect outcome_of(["update withdrawal set reason = 'x'"])
      .contains("withdrawal_is_never_altered")
    expect outcome_of(["delete from withdrawal"]).contains("withdrawal_is_never_deleted")
    expect outcome_of(correct(1, "BV-9")).contains("withdrawn_valve_is_never_altered")
    expect outcome_of([next_revision(), log_reading(), set_latest()])
      .contains("withdrawn_valve_is_never_read")
    expect outcome_of(["delete from valve where id = 1"]) != "committed"
    expect outcome_of(correct(2, "BV-9")) == "committed"
  })
}

fn add_bv_1(id: Int) -> sql.Statement { "insert into valve values ({id}, 1, 'BV-1', 2.5, 100)" }

test "the database lets one valve at a time have a tag, apart from those that are withdrawn" {
  with_server(() => {
    _ = scene.balanced_site()
    rule = "tag_is_free_when_added"
    expect outcome_of([add_bv_1(98)]).contains(rule)
    expect outcome_of(correct(2, "BV-1")).contains("tag_is_free_when_corrected")

    expect outcome_of([withdraw(1)]) == "committed"
    outcomes = simulate(only: [], () => tasks.map_index(2, i => outcome_of([add_bv_1(98 + i)])))
    expect outcomes.count(outcome => outcome == "committed") == 1
    expect outcomes.any(outcome => outcome.contains(rule))
  })
}

fn reopen(number: Int = 1) -> sql.Statement {
  "insert into reopening select 1, {number}, id, now(), 1, 'correction' from st_member where name = 'sue'"
}

test "the database has a substation signed off just while its last sign-off isn't reopened" {
  with_server(() => {
    Site { sue, .. } = scene.balanced_site()
    _ = scene.hire(sue, "cy")
    rule = "signed_off_until_reopened"
    both: List<sql.Statement> = [confirm_as("ann"), confirm_as("bo")]
    expect outcome_of(both).contains(rule)
    expect outcome_of(both + keep_sign_off() + [void()]).contains(rule)
    expect outcome_of(both + keep_sign_off(2)).contains("sign_off_is_the_next")
    expect outcome_of(both + keep_sign_off() + [void(), reopen()]).contains("sign_off_is_the_next")
    expect outcome_of(both + keep_sign_off()) == "committed"

    expect outcome_of([void()]).contains(rule)
    expect outcome_of([reopen()]).contains(rule)
    expect outcome_of([next_revision()]).contains(rule)
    expect outcome_of([void(), confirm_as("ann"), confirm_as("cy")]).contains(rule)
    expect outcome_of([void(), "update substation set sign_off_count = 0"]).contains(rule)
    expect outcome_of([next_revision()] + keep_sign_off(2)).contains("sign_off_is_the_next")
    expect outcome_of([next_revision(), void(), reopen()]) == "committed"

    expect outcome_of(both).contains(rule)
    expect outcome_of(both + keep_sign_off(2)) == "committed"
    expect outcome_of(["delete from reopening"]).contains("reopening_is_never_deleted")
  })
}

// A copy of the first valve for sign-off 1. The defaults are its true figures.
fn keep_valve(
  tolerance: Int = 100,
  flow_lph: Int = 500,
  is_withdrawn: Bool = false,
) -> sql.Statement {
  """
    insert into sign_off_valve
    select 1, 1, 1, 'BV-1', 2.5, {tolerance}, 4000, {flow_lph}, technician_id, recorded_at, {is_withdrawn}
    from latest_reading where valve_id = 1
    """
}

test "the database keeps a sign-off only with the figures that were confirmed, and then for good" {
  with_server(() => {
    Site { sue, ann, station, .. } = scene.balanced_site()
    [count, heading, valves] = keep_sign_off() else panic("three statements")
    signed: List<sql.Statement> = [confirm_as("ann"), confirm_as("bo"), count, heading]
    expect outcome_of(signed + [keep_valve()]).contains("sign_off_has_every_valve")
    rule = "sign_off_valve_is_as_it_stands"
    for wrong in [
      keep_valve(tolerance: 101),
      keep_valve(flow_lph: 501),
      keep_valve(is_withdrawn: true),
    ] {
      expect outcome_of(signed + [wrong, valves]).contains(rule)
    }

    expect outcome_of(signed + [keep_valve(), valves]) == "committed"
    expect measure(ann, scene.add_valve(sue, station, "BV-3"), 500).status() == 201
    expect outcome_of([valves]).contains(rule)
    expect outcome_of(["update sign_off set second_at = now()"])
      .contains("named_sign_off_is_never_altered")
    expect outcome_of(["update sign_off_valve set tag = 'x'"])
      .contains("sign_off_valve_is_never_altered")
    expect outcome_of(["update reopening set cause = 'reading'"])
      .contains("reopening_is_never_altered")
    expect outcome_of(["delete from sign_off_valve"]).contains("sign_off_valve_is_never_deleted")
    expect outcome_of([
      "with a as (delete from reopening), b as (delete from sign_off_valve) delete from sign_off",
      "update substation set sign_off_count = 0",
    ]).contains("is_never_deleted")
    expect outcome_of(["delete from st_member where name = 'bo'"])
      .contains("signer_is_never_deleted")
  })
}

test "the database keeps a sign-off only with the substation's name, which then stays on its sheet" {
  with_server(() => {
    Site { sue, station, .. } = scene.balanced_site()
    _ = scene.add_substation(sue, "Harbour")
    both: List<sql.Statement> = [confirm_as("ann"), confirm_as("bo")]
    expect outcome_of(both + keep_sign_off(name: "Harbour"))
      .contains("sign_off_has_the_present_name")
    expect outcome_of(both + keep_sign_off()) == "committed"

    expect outcome_of(["update substation set name = 'Ash Road' where id = 1"]) == "committed"
    expect outcome_of(["update sign_off set name = 'Ash Road'"])
      .contains("named_sign_off_is_never_altered")
    expect scene.rows_in(sue.get("{station}/sign-offs/1/record.csv"))[1][0] == "Mill Lane"
  })
}
