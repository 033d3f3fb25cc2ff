// What anyone who is signed in sees of a substation's sign-offs, and of what has changed since.
import json { Json }
import server/db { Page, Tx }
import server/http { SignedIn }
import server/verbs { Verbs }
import ./overview { Paging }
import ./store
import ./views { ListedSignOff, ValveView }

pub fn add_routes(edit router: http.Router<Text>) {
  router.query("GET /substations/:id/sign-offs", list)
  router.query("GET /substations/:id/sign-offs/:number/changes", show_changes)
}

fn list(_: SignedIn<Text>, edit tx: Tx, id: Int, paging: Paging) -> Page<ListedSignOff> {
  store.list_sign_offs(edit tx, id, paging.page())
}

data Changes is Json { revision: Int, valves: List<ChangedValve> }
data ChangedValve { was: ValveView?, now: ValveView }

fn show_changes(_: SignedIn<Text>, edit tx: Tx, id: Int, number: Int) -> Changes {
  claim if succeeds {
    any overview.load_at_sign_off(_, at, which) returned signed {
      any overview.load(_, same) returned current {
        any store.valves_read_since(_, there, revision) returned ids {
          at == id
            and same == id
            and there == id
            and which == number
            and revision == signed.revision
            and result.revision == current.revision
            and result.valves == changed_valves(signed.valves, current.valves, ids)
        }
      }
    }
  }

  was = overview.load_at_sign_off(edit tx, id, number)
  now = overview.load(edit tx, id)
  read_since = store.valves_read_since(edit tx, id, was.revision)
  Changes { revision: now.revision, valves: changed_valves(was.valves, now.valves, read_since) }
}

// A valve that was signed off has been measured, so it can't have been removed. A new reading may
// look just like the old one, if the clock was set back, so the log says which valves have one.
fn changed_valves(was: [ValveView], now: [ValveView], read_since: Set<Int>) -> List<ChangedValve> {
  // No difference is hidden from whoever confirms again.
  claim every valve in now {
    if not was.has(valve) or read_since.has(valve.id) { result.any(entry => entry.now == valve) }
  }

  // Each entry is one valve as it was and as it is, and has changed or been read.
  claim every entry in result {
    now.has(entry.now)
      and if entry.was is some(earlier) {
        was.has(earlier)
          and earlier.id == entry.now.id
          and (earlier != entry.now or read_since.has(earlier.id))
      } else {
        every earlier in was { earlier.id != entry.now.id }
      }
  }

  now
    .map(valve => ChangedValve { was: was.first_where(other => other.id == valve.id), now: valve })
    .filter(pair => pair.was != some(pair.now) or read_since.has(pair.now.id))
}
