// What anyone who is signed in sees of the corrections to a substation's valves.
import json { Json }
import server/db { Page, Tx }
import server/http { SignedIn }
import server/verbs { Verbs }
import ./kv { DesignKv, Permille }
import ./overview { Paging }
import ./store { ListedCorrection }

pub fn add_routes(edit router: http.Router<Text>) {
  router.query("GET /substations/:id/corrections", list)
}

data CorrectionView is Json {
  revision: Int,
  valve_id: Int,
  supervisor: Text,
  corrected_at: Moment,
  was: Values,
  now: Values,
}

data Values { tag: Text, design_kv: DesignKv, tolerance_permille: Permille }

fn list(_: SignedIn<Text>, edit tx: Tx, id: Int, paging: Paging) -> Page<CorrectionView> {
  page = store.list_corrections(edit tx, id, paging.page())
  Page { items: page.items.map(view_of), next: page.next }
}

fn view_of(kept: ListedCorrection) -> CorrectionView {
  CorrectionView {
    revision: kept.revision,
    valve_id: kept.valve_id,
    supervisor: kept.supervisor,
    corrected_at: kept.corrected_at,
    was: Values {
      tag: kept.was_tag,
      design_kv: kept.was_design_kv,
      tolerance_permille: kept.was_tolerance_permille,
    },
    now: Values {
      tag: kept.tag,
      design_kv: kept.design_kv,
      tolerance_permille: kept.tolerance_permille,
    },
  }
}
