import keys
import sql
import tasks
import server/scenarios { Reply, anonymous, wait }
import server/test_db
import ./kv
import ./scene { Site, measure, rows_in, with_server }
import ./store

with scenarios
with Keys, keys.KeyChecks = scene.database_keys()

test "only a supervisor gets the record, and only while it's signed off" {
  with_server(() => {
    Site { sue, ann, bo, station, valves } = scene.balanced_site()
    path = "{station}/record.csv"
    for technician in [ann, bo] {
      expect sue.get(path).text_at("code") == "not_signed_off"
      _ = scene.confirm(technician, station)
    }

    expect sue.get(path).header("content-type") == "text/csv; charset=utf-8"
    expect sue.get(path).header("content-disposition").contains("commissioning-record-1.csv")
    expect ann.get(path).status() == 403 and anonymous().get(path).status() == 401
    expect sue.get("/substations/99/record.csv").status() == 404

    _ = measure(ann, valves[0], 500)
    expect sue.get(path).text_at("code") == "not_signed_off"
  })
}

test "the record has each valve's latest reading, and who confirmed it when" {
  with_server(() => {
    Site { sue, ann, bo, station, valves } = scene.balanced_site()
    _ = measure(scene.hire(sue, "cy"), valves[1], 530)
    for technician in [bo, ann] { _ = scene.confirm(technician, station) }

    shown = sue.get(station)
    [titles, first, second] = rows_in(sue.get("{station}/record.csv")) else panic("two valves")
    expect first[2] == "BV-1" and first[7] == "2.500000" and first[8] == "ann"
    for at, (title, cell) in [
      ("Substation", "Mill Lane"),
      ("Revision", "5"),
      ("Valve", "BV-2"),
      ("Design Kv (m³/h)", "2.500"),
      ("Tolerance (‰)", "100"),
      ("Pressure drop (Pa)", "4000"),
      ("Flow (l/h)", "530"),
      ("Derived Kv (m³/h)", "2.650000"),
      ("Measured by", "cy"),
      ("Measured at", shown.text_at("valves.1.reading.recorded_at")[..]),
      ("First confirmed by", "bo"),
      ("First confirmed at", shown.text_at("confirmations.0.confirmed_at")[..]),
      ("Second confirmed by", "ann"),
      ("Second confirmed at", shown.text_at("confirmations.1.confirmed_at")[..]),
    ] {
      expect titles[at] == title and second[at] == cell
    }
  })
}

test "a spreadsheet can't run a name, or take a tag such as 1-2 for a date" {
  with_server(() => {
    Site { sue, ann, bo, .. } = scene.site()
    station = scene.add_substation(sue, `=HYPERLINK("x")`)
    for tag in ["1-2", `Å, "north"`] { _ = measure(ann, scene.add_valve(sue, station, tag), 500) }
    for technician in [ann, bo] { _ = scene.confirm(technician, station) }

    rows = rows_in(sue.get("{station}/record.csv"))
    expect rows[1][0] == `'=HYPERLINK("x")`
    expect rows[1][2] == "'1-2" and rows[2][2] == `Å, "north"`
  })
}

test "a spreadsheet can't run a withdrawal's reason" {
  with_server(() => {
    Site { sue, ann, bo, station, valves } = scene.balanced_site()
    reason = each(`=HYPERLINK("x")`, "@SUM(A1)", "+A1", "-A1", "1-2")
    expect scene.withdraw(sue, valves[1], reason).status() == 204
    for technician in [ann, bo] { _ = scene.confirm(technician, station) }
    expect rows_in(sue.get("{station}/record.csv"))[2][16] == "'{reason}"
  })
}

test "a disabled technician's confirmation stays in the record" {
  with_server(() => {
    Site { sue, ann, bo, station, .. } = scene.balanced_site()
    for technician in [ann, bo] { _ = scene.confirm(technician, station) }
    expect scene.disable(sue, scene.id_of("ann")).status() == 204
    expect rows_in(sue.get("{station}/record.csv"))[1][10] == "ann"
  })
}

// Returns the revision and the flows in a record, and who confirmed them.
fn summary_of(record: Reply) -> Text {
  [_, first, second] = rows_in(record) else panic("two valves")
  "{first[1]}: {first[6]} and {second[6]}, by {first[10]} and {first[12]}"
}

const first_record = "4: 500 and 500, by ann and bo"

test "a download that races a reading and a confirmation is the record that was signed, or is refused" {
  with_server(() => {
    Site { sue, ann, bo, station, valves } = scene.balanced_site()
    _ = scene.confirm(ann, station)
    is_signed_off = each(false, true)
    if is_signed_off { _ = scene.confirm(bo, station) }

    replies = simulate(only: [], () => tasks.map_index(3, i => match i {
      0 => sue.get("{station}/record.csv")
      1 => scene.confirm_revision(bo, station, 4)
      else => measure(ann, valves[0], 900)
    }))

    if replies[0].status() == 200 {
      expect is_signed_off or replies[1].status() == 201
      expect summary_of(replies[0]) == first_record
    } else {
      expect replies[0].text_at("code") == "not_signed_off"
    }

    expect replies[2].status() == 201
    expect sue.get("{station}/record.csv").text_at("code") == "not_signed_off"
  })
}

fn is_anyone_held_up(edit tx: db.Tx) -> Bool {
  tx.one<Int>("""
    select 1 from pg_locks join pg_database on pg_database.oid = database
    where not granted and datname = current_database() limit 1
    """)
    is not none
}

// Locks a table, and waits until a reader is held up there. It then records 510 l/h at the first
// valve, and has that signed off.
fn sign_off_again_behind(lock: sql.Statement, first_id: Str, second_id: Str) {
  with db.Pool = db.new_pool(), db.Db = test_db.of_scene() {
    db.transaction(tx => {
      tx.execute(lock)
      began = Clock.now()
      while not is_anyone_held_up(edit tx) { expect Clock.now() < began + 5s }

      measured = kv.Measurement { pressure_drop_pa: 4000, flow_lph: 510 }
      _ = store.update(edit tx, 1, :record(1, measured, first_id))
      tx.execute("set constraints all immediate")  // The reading's rules are checked here.
      tx.execute("set constraints all deferred")
      _ = store.update(edit tx, 1, :confirm(first_id, 5))
      _ = store.update(edit tx, 1, :confirm(second_id, 5))
    })
  }
}

test "a download that's overtaken by a new reading and sign-off mixes none of that in" {
  with_server(() => {
    Site { sue, ann, bo, station, .. } = scene.balanced_site()
    _ = scene.hire(sue, "cy")
    for technician in [ann, bo] { _ = scene.confirm(technician, station) }
    (cy_id, ann_id) = (scene.id_of("cy"), scene.id_of("ann"))
    lock: sql.Statement = match each(0..4) {
      0 => "lock table valve"
      1 => "lock table latest_reading"
      2 => "lock table withdrawal"
      else => "lock table confirmation"
    }

    (_, record) = tasks.all(
      () => sign_off_again_behind(lock, cy_id, ann_id),
      () => {
        wait(200ms)
        sue.get("{station}/record.csv")
      },
    )

    expect summary_of(record) == first_record
    expect summary_of(sue.get("{station}/record.csv")) == "5: 510 and 500, by cy and ann"
  })
}

test "only a supervisor gets a sign-off's sheet, which stays as the record was" {
  with_server(() => {
    site = scene.balanced_site()
    Site { sue, ann, bo, station, valves } = copy site
    path = "{station}/sign-offs/1/record.csv"
    expect sue.get(path).status() == 404

    // Whichever has the lower id, the sheet names them in the order that they confirmed.
    for technician in if each(true, false) { [ann, bo] } else { [bo, ann] } {
      _ = scene.confirm(technician, station)
    }

    record = sue.get("{station}/record.csv")
    expect record.status() == 200 and sue.get(path).bytes() == record.bytes()
    expect sue.get(path).header("content-type") == "text/csv; charset=utf-8"
    expect sue.get(path).header("content-disposition").contains(`"commissioning-record-1-1.csv"`)

    expect measure(bo, valves[0], 900).status() == 201
    expect sue.put(valves[0], scene.valve_body("BV-1A", "4.4", "150")).status() == 204
    expect scene.withdraw(sue, valves[1]).status() == 204
    expect measure(bo, scene.add_valve(sue, station, "BV-2"), 500).status() == 201
    expect sue.get(path).bytes() == record.bytes()

    expect scene.sign_off(site, station) == 2
    expect sue.get("{station}/sign-offs/2/record.csv").bytes()
      == sue.get("{station}/record.csv").bytes()
    expect sue.get(path).bytes() == record.bytes()

    expect ann.get(path).status() == 403 and anonymous().get(path).status() == 401
    expect sue.get(path.replace(station, scene.add_ready(site, "A").station)).status() == 404
    for number in ["0", "3", "-1", "9999999999", "one"] {
      expect sue.get("{station}/sign-offs/{number}/record.csv").status() == 404
    }
  })
}
