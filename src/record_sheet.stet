// The finished commissioning record, as CSV with one row for each valve.
import csv
import error
import server/db { Tx }
import server/http { Response, Staff }
import server/sheets
import server/verbs { Verbs }
import ./overview
import ./views { Overview }

pub fn add_routes(edit router: http.Router<Text>) {
  claim before http.Router.adds(_, route, _) { route.entry is :staff }

  router.query("GET /substations/:id/record.csv", download)
  router.query("GET /substations/:id/sign-offs/:number/record.csv", download_kept)
}

fn download(_: Staff<Text>, edit tx: Tx, id: Int) -> Response {
  claim before sheet_of(station) { station.is_signed_off }
  claim before sheet_of(station) {
    any overview.load(_, at) returned loaded { at == id and loaded == station }
  }

  // A substation that's signed off is never refused, and nothing else is sent.
  claim every overview.load(_, _) returned station { succeeds == station.is_signed_off }
  claim if succeeds {
    any sheet_of(_) returned made {
      any sheets.download(_, sent) returned reply {
        identical(sent, made) and identical(reply, result)
      }
    }
  }

  station = overview.load(edit tx, id)
  if not station.is_signed_off {
    fail error.conflict("The substation isn't signed off.", code: "not_signed_off")
  }

  sheets.download("commissioning-record-{id}.csv", sheet_of(station))
}

fn download_kept(_: Staff<Text>, edit tx: Tx, id: Int, number: Int) -> Response {
  claim before sheet_of(station) {
    any overview.load_at_sign_off(_, at, which) returned loaded {
      at == id and which == number and loaded == station
    }
  }

  // A sign-off that's found is never refused, and nothing else is sent.
  claim every overview.load_at_sign_off(_, _, _) returned _ { succeeds }
  claim if succeeds {
    any sheet_of(_) returned made {
      any sheets.download(_, sent) returned reply {
        identical(sent, made) and identical(reply, result)
      }
    }
  }

  station = overview.load_at_sign_off(edit tx, id, number)
  sheets.download("commissioning-record-{id}-{number}.csv", sheet_of(station))
}

// The formats keep a spreadsheet from taking a tag such as 1-2 for a date.
table Column          | title: Text           | format: csv.ColumnFormat {
  substation          | "Substation"          | :words
  revision            | "Revision"            | :general
  valve               | "Valve"               | :words
  design_kv           | "Design Kv (m³/h)"    | :general
  tolerance           | "Tolerance (‰)"       | :general
  pressure_drop       | "Pressure drop (Pa)"  | :general
  flow                | "Flow (l/h)"          | :general
  derived_kv          | "Derived Kv (m³/h)"   | :general
  measured_by         | "Measured by"         | :words
  measured_at         | "Measured at"         | :general
  first_confirmed_by  | "First confirmed by"  | :words
  first_confirmed_at  | "First confirmed at"  | :general
  second_confirmed_by | "Second confirmed by" | :words
  second_confirmed_at | "Second confirmed at" | :general
  withdrawn_by        | "Withdrawn by"        | :words
  withdrawn_at        | "Withdrawn at"        | :general
  withdrawn_because   | "Withdrawn because"   | :words
}

// A kept sign-off's sheet is made afresh each time, and mustn't change by a byte. So a new column
// or format can only be for later sign-offs.
fn sheet_of(station: Overview) -> csv.Writer {
  [first, second] = station.confirmations else panic("a sign-off has two confirmations")
  var sheet = csv.Writer.for_people(',', Column.all.map(column => column.format))
  sheet.write_row(Column.all.map(column => column.title))
  for valve in station.valves {
    reading = valve.reading else panic("every valve is measured before a sign-off")
    sheet.write_row(Column.all.map(column => match column {
      :substation => "{station.name}"
      :revision => "{station.revision}"
      :valve => "{valve.tag}"
      :design_kv => "{valve.design_kv}"
      :tolerance => "{valve.tolerance_permille}"
      :pressure_drop => "{reading.pressure_drop_pa}"
      :flow => "{reading.flow_lph}"
      :derived_kv => "{reading.derived_kv}"
      :measured_by => "{reading.technician}"
      :measured_at => "{reading.recorded_at}"
      :first_confirmed_by => "{first.technician}"
      :first_confirmed_at => "{first.confirmed_at}"
      :second_confirmed_by => "{second.technician}"
      :second_confirmed_at => "{second.confirmed_at}"
      :withdrawn_by => valve.withdrawn.map(withdrawn => "{withdrawn.supervisor}") else ""
      :withdrawn_at => valve.withdrawn.map(withdrawn => "{withdrawn.withdrawn_at}") else ""
      :withdrawn_because => valve.withdrawn.map(withdrawn => "{withdrawn.reason}") else ""
    }))
  }

  sheet
}
