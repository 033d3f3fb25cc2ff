import keys
import server/scenarios { Reply, anonymous }
import ./scene { Site, measure, with_server }

with scenarios
with Keys, keys.KeyChecks = scene.database_keys()

fn rows_in(reply: Reply) -> List<List<Text>> { csv.rows(reply.body.trim_prefix("\u{feff}"), ',') }

test "only a supervisor gets the record, and only while it's signed off" {
  with_server(() => {
    Site { sue, ann, bo, station, valves } = scene.balanced_site()
    path = "{station}/record.csv"
    for technician in [ann, bo] {
      expect sue.get(path).text_at("code") == "not_signed_off"
      _ = scene.confirm(technician, station)
    }

    expect sue.get(path).header("content-type") == "text/csv; charset=utf-8"
    expect sue.get(path).header("content-disposition").contains("commissioning-record-1.csv")
    expect ann.get(path).status() == 403 and anonymous().get(path).status() == 401
    expect sue.get("/substations/99/record.csv").status() == 404

    _ = measure(ann, valves[0], 500)
    expect sue.get(path).text_at("code") == "not_signed_off"
  })
}

test "the record has each valve's latest reading, and who confirmed it when" {
  with_server(() => {
    Site { sue, ann, bo, station, valves } = scene.balanced_site()
    _ = measure(scene.hire(sue, "cy"), valves[1], 530)
    for technician in [bo, ann] { _ = scene.confirm(technician, station) }

    shown = sue.get(station)
    [titles, first, second] = rows_in(sue.get("{station}/record.csv")) else panic("two valves")
    expect first[2] == "BV-1" and first[7] == "2.500000" and first[8] == "ann"
    for at, (title, cell) in [
      ("Substation", "Mill Lane"),
      ("Revision", "5"),
      ("Valve", "BV-2"),
      ("Design Kv (m³/h)", "2.500"),
      ("Tolerance (‰)", "100"),
      ("Pressure drop (Pa)", "4000"),
      ("Flow (l/h)", "530"),
      ("Derived Kv (m³/h)", "2.650000"),
      ("Measured by", "cy"),
      ("Measured at", shown.text_at("valves.1.reading.recorded_at")[..]),
      ("First confirmed by", "bo"),
      ("First confirmed at", shown.text_at("confirmations.0.confirmed_at")[..]),
      ("Second confirmed by", "ann"),
      ("Second confirmed at", shown.text_at("confirmations.1.confirmed_at")[..]),
    ] {
      expect titles[at] == title and second[at] == cell
    }
  })
}

test "a spreadsheet can't run or convert a name or a tag" {
  with_server(() => {
    Site { sue, ann, bo, .. } = scene.site()
    station = scene.add_substation(sue, `=HYPERLINK("x")`)
    for tag in ["1-2", `Å, "north"`] { _ = measure(ann, scene.add_valve(sue, station, tag), 500) }
    for technician in [ann, bo] { _ = scene.confirm(technician, station) }

    rows = rows_in(sue.get("{station}/record.csv"))
    expect rows[1][0] == `'=HYPERLINK("x")`
    expect rows[1][2] == "'1-2" and rows[2][2] == `Å, "north"`
  })
}

test "a disabled technician's confirmation stays in the record" {
  with_server(() => {
    Site { sue, ann, bo, station, .. } = scene.balanced_site()
    for technician in [ann, bo] { _ = scene.confirm(technician, station) }
    id = scene.try_login("ann", scene.password_of("ann")).text_at("id")
    expect sue.post("/accounts/{id}/disable", "").status() == 204
    expect rows_in(sue.get("{station}/record.csv"))[1][10] == "ann"
  })
}
