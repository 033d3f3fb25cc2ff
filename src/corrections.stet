// What anyone who is signed in sees of the corrections to a substation's valves.
import server/db { Page, Tx }
import server/http { SignedIn }
import server/verbs { Verbs }
import ./overview { Paging }
import ./store
import ./views { ListedCorrection }

pub fn add_routes(edit router: http.Router<Text>) {
  router.query("GET /substations/:id/corrections", list)
}

fn list(_: SignedIn<Text>, edit tx: Tx, id: Int, paging: Paging) -> Page<ListedCorrection> {
  store.list_corrections(edit tx, id, paging.page())
}
