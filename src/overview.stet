// What anyone who is signed in sees of the substations.
import server/db { Page, Tx }
import server/http { SignedIn }
import server/owned
import server/verbs { Verbs }
import ./kv { Design }
import ./store { Names }
import ./substation { Reading, Substation, Valve, Withdrawal }
import ./views {
  ConfirmationView, ListedReading, ListedSubstation, Overview, ReadingView, Status, ValveView,
  WithdrawalView,
}

pub fn add_routes(edit router: http.Router<Text>) {
  router.query("GET /substations", list_substations)
  router.query(
    "GET /substations/:id",
    (_: SignedIn<Text>, edit tx: Tx, id: Int) => load(edit tx, id),
  )
  router.query("GET /substations/:id/readings", list_readings)
}

pub type Paging = owned.Wanted<100>

data Filter { status: Status? }
Filter is http.Query { null_is_none = false }

fn list_substations(
  _: SignedIn<Text>,
  edit tx: Tx,
  filter: Filter,
  paging: Paging,
) -> Page<ListedSubstation> {
  store.list_substations(edit tx, filter.status, paging.page())
}

fn list_readings(_: SignedIn<Text>, edit tx: Tx, id: Int, paging: Paging) -> Page<ListedReading> {
  store.list_readings(edit tx, id, paging.page())
}

// Whether this is the substation's own name, revision and sign-off, with each of its valves.
spec fn shows(view: Overview, station: Substation) -> Bool {
  view.name == station.heading.name
    and view.revision == station.heading.revision
    and view.is_signed_off == (station.confirmations.size >= 2)
    and view.confirmations.size == station.confirmations.size
    and view.valves.size == station.valves.size
    and every at, entry in station.valves.entry_list() {
      shows_valve(view.valves[at], entry.key, entry.value, station.readings.get(entry.key))
        and shows_withdrawal(view.valves[at].withdrawn, station.withdrawals.get(entry.key))
    }
}

spec fn shows_valve(view: ValveView, id: Int, valve: Valve, latest: Reading?) -> Bool {
  view.id == id
    and view.tag == valve.tag
    and view.design_kv == valve.design_kv
    and view.tolerance_permille == valve.tolerance_permille
    and if latest is some(reading) {
      view.is_within_tolerance == kv.is_exactly_within(reading.measured, valve.design())
        and view.reading is some(shown)
        and shown.pressure_drop_pa == reading.measured.pressure_drop_pa
        and shown.flow_lph == reading.measured.flow_lph
        and shown.derived_kv == kv.derive(reading.measured, valve.design())
        and shown.recorded_at == reading.recorded_at
    } else {
      not view.is_within_tolerance and view.reading is none
    }
}

spec fn shows_withdrawal(view: WithdrawalView?, withdrawal: Withdrawal?) -> Bool {
  made = withdrawal else return view is none
  view is some(shown) and shown.withdrawn_at == made.withdrawn_at and shown.reason == made.reason
}

pub fn load(edit tx: Tx, id: Int) -> Overview {
  // The figures that a technician sees are those of the revision that they'd confirm.
  claim if succeeds {
    any store.load(_, at) returned station { at == id and shows(result, station) }
  }

  station = store.load(edit tx, id)
  overview_of(id, station, store.names_in(edit tx, station))
}

// What `load` gave just after the substation got this sign-off.
pub fn load_at_sign_off(edit tx: Tx, id: Int, number: Int) -> Overview {
  claim if succeeds {
    any store.load_at_sign_off(_, at, which) returned station {
      at == id and which == number and shows(result, station)
    }
  }

  station = store.load_at_sign_off(edit tx, id, number)
  overview_of(id, station, store.names_in(edit tx, station))
}

fn overview_of(id: Int, station: Substation, names: Names) -> Overview {
  claim shows(result, station)

  Overview {
    id,
    name: station.heading.name,
    revision: station.heading.revision,
    is_signed_off: station.is_signed_off(),
    confirmations: station.confirmations.map((technician_id, confirmation) => ConfirmationView {
      technician: names.of(technician_id),
      confirmed_at: confirmation.confirmed_at,
    }),
    valves: station.valves.map((valve_id, valve) => ValveView {
      id: valve_id,
      tag: valve.tag,
      design_kv: valve.design_kv,
      tolerance_permille: valve.tolerance_permille,
      is_within_tolerance: station.passes(valve_id, valve),
      reading: station.readings.get(valve_id)
        .map(reading => view_of(reading, valve.design(), names)),
      withdrawn: station.withdrawals.get(valve_id).map(withdrawal => WithdrawalView {
        supervisor: names.of(withdrawal.supervisor_id),
        withdrawn_at: withdrawal.withdrawn_at,
        reason: withdrawal.reason,
      }),
    }),
  }
}

fn view_of(reading: Reading, design: Design, names: Names) -> ReadingView {
  ReadingView {
    pressure_drop_pa: reading.measured.pressure_drop_pa,
    flow_lph: reading.measured.flow_lph,
    derived_kv: kv.derive(reading.measured, design),
    technician: names.of(reading.technician_id),
    recorded_at: reading.recorded_at,
  }
}
