// What anyone who is signed in sees of the substations.
import json { Json }
import server/db { Page, Tx }
import server/http { SignedIn }
import server/owned
import server/verbs { Verbs }
import ./kv { DesignKv, Permille }
import ./store

pub fn add_routes(edit router: http.Router<Text>) {
  router.query("GET /substations", list_substations)
  router.query("GET /substations/:id", show_substation)
}

type Paging = owned.Wanted<100>

fn list_substations(_: SignedIn<Text>, edit tx: Tx, paging: Paging) -> Page<store.Listed> {
  store.list(edit tx, paging.page())
}

data ValveView { id: Int, tag: Text, design_kv: DesignKv, tolerance_permille: Permille }
data Overview is Json { id: Int, name: Text, revision: Int, valves: List<ValveView> }

fn show_substation(_: SignedIn<Text>, edit tx: Tx, id: Int) -> Overview {
  station = store.load(edit tx, id)
  Overview {
    id,
    name: station.heading.name,
    revision: station.heading.revision,
    valves: station.valves.map((valve_id, valve) => ValveView {
      id: valve_id,
      tag: valve.tag,
      design_kv: valve.design.design_kv,
      tolerance_permille: valve.design.tolerance_permille,
    }),
  }
}
