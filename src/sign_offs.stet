// What anyone who is signed in sees of a substation's sign-offs.
import json { Json }
import server/db { Page, Tx }
import server/http { SignedIn }
import server/verbs { Verbs }
import ./overview { ConfirmationView, Paging }
import ./store { ListedSignOff }
import ./substation { Cause }

pub fn add_routes(edit router: http.Router<Text>) {
  router.query("GET /substations/:id/sign-offs", list)
}

data SignOffView is Json {
  number: Int,
  revision: Int,
  confirmations: List<ConfirmationView>,
  reopened: ReopeningView?,
}

data ReopeningView { by: Text, at: Moment, valve_id: Int, cause: Cause }

fn list(_: SignedIn<Text>, edit tx: Tx, id: Int, paging: Paging) -> Page<SignOffView> {
  page = store.list_sign_offs(edit tx, id, paging.page())
  Page { items: page.items.map(view_of), next: page.next }
}

fn view_of(kept: ListedSignOff) -> SignOffView {
  SignOffView {
    number: kept.number,
    revision: kept.revision,
    confirmations: [
      ConfirmationView { technician: kept.first_name, confirmed_at: kept.first_at },
      ConfirmationView { technician: kept.second_name, confirmed_at: kept.second_at },
    ],
    reopened: reopening_of(kept),
  }
}

fn reopening_of(kept: ListedSignOff) -> ReopeningView? {
  ReopeningView {
    by: try kept.reopened_by,
    at: try kept.reopened_at,
    valve_id: try kept.valve_id,
    cause: try kept.cause,
  }
}
