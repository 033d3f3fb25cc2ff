// Supervisors enter and rename each substation, enter its valves' design values, and withdraw a
// valve that was measured by mistake.
import json { Json }
import maps
import server/db { Tx }
import server/http { Created, Staff }
import server/verbs { Verbs }
import ./kv { DesignKv, Permille }
import ./label { Label }
import ./store
import ./substation { Valve }

pub fn add_routes(edit router: http.Router<Text>) {
  claim before http.Router.adds(_, route, _) { route.entry is :staff }

  router.change("POST /substations", add_substation)
  router.change("PUT /substations/:id", rename_substation)
  router.change("POST /substations/:id/valves", add_valve)
  router.change("PUT /substations/:id/valves/:valve_id", correct_valve)
  router.change("DELETE /substations/:id/valves/:valve_id", remove_valve)
  router.change("POST /substations/:id/valves/:valve_id/withdraw", withdraw_valve)
}

data SentSubstation is Json { name: Label }
data Added is Json { id: Int }

fn add_substation(_: Staff<Text>, edit tx: Tx, sent: SentSubstation) -> Created<Added> {
  Created(Added { id: store.add(edit tx, sent.name) })
}

fn rename_substation(_: Staff<Text>, edit tx: Tx, id: Int, sent: SentSubstation) {
  claim before store.rename(_, at, name) { at == id and name == sent.name }
  claim if succeeds { store.rename returned _ }

  store.rename(edit tx, id, sent.name)
}

// A request can't be read as a `Valve`, since its tag has to be a label and a stored one needn't.
data SentValve is Json { tag: Label, design_kv: DesignKv, tolerance_permille: Permille }

fn SentValve.valve(self) -> Valve {
  Valve { tag: @tag, design_kv: @design_kv, tolerance_permille: @tolerance_permille }
}

spec fn is_as_sent(valve: Valve, sent: SentValve) -> Bool {
  valve.tag == sent.tag
    and valve.design_kv == sent.design_kv
    and valve.tolerance_permille == sent.tolerance_permille
}

fn add_valve(supervisor: Staff<Text>, edit tx: Tx, id: Int, sent: SentValve) -> Created<Added> {
  claim before store.update(_, at, change) {
    at == id
      and change is :add_valve(valve, supervisor_id)
      and is_as_sent(valve, sent)
      and supervisor_id == supervisor.id
  }

  claim if succeeds { store.update returned _ }

  saved = store.update(edit tx, id, :add_valve(sent.valve(), supervisor.id))
  Created(Added { id: maps.last_key(saved.valves) })
}

fn correct_valve(supervisor: Staff<Text>, edit tx: Tx, id: Int, valve_id: Int, sent: SentValve) {
  claim before store.update(_, at, change) {
    at == id
      and change is :correct_valve(which, valve, supervisor_id)
      and which == valve_id
      and is_as_sent(valve, sent)
      and supervisor_id == supervisor.id
  }

  claim if succeeds { store.update returned _ }

  _ = store.update(edit tx, id, :correct_valve(valve_id, sent.valve(), supervisor.id))
}

fn remove_valve(_: Staff<Text>, edit tx: Tx, id: Int, valve_id: Int) {
  claim before store.update(_, at, change) { at == id and change == :remove_valve(valve_id) }
  claim if succeeds { store.update returned _ }

  _ = store.update(edit tx, id, :remove_valve(valve_id))
}

data Why is Json { reason: Label }

fn withdraw_valve(supervisor: Staff<Text>, edit tx: Tx, id: Int, valve_id: Int, sent: Why) {
  claim before store.update(_, at, change) {
    at == id
      and change is :withdraw_valve(which, supervisor_id, reason)
      and which == valve_id
      and supervisor_id == supervisor.id
      and reason == sent.reason
  }

  claim if succeeds { store.update returned _ }

  _ = store.update(edit tx, id, :withdraw_valve(valve_id, supervisor.id, sent.reason))
}
