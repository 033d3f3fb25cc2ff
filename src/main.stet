// A log of the valves that technicians commission in district heating substations. Any number of
// copies can share the database. NOTES.md lists the rules that must always hold.

import cores
import settings
import system
import server/account
import server/config
import server/db { Db }
import server/http
import server/members
import server/session
import server/session_sql
import ./access { Role }
import ./accounts
import ./commissioning
import ./corrections
import ./database
import ./overview
import ./record_sheet
import ./sessions
import ./setup
import ./sign_offs
import ./store

// So a substation only ever changes by `Substation.apply`, whose claims are then about every route.
claim never uses Db.write except [
  store.add,
  store.update,
  store.keep_key,
  accounts.open_invitation,
  accounts.use_invitation,
  accounts.end_invitations_by,
]

// The name on a reading or a confirmation is that of the technician who sent the request, and a
// confirmation is only voided by name if the request has disabled that account.
claim before store.update(_, _, change) inside http.run_route {
  match change {
    :record(_, _, technician_id) => is_sent_by_technician(technician_id)
    :confirm(technician_id, _) => is_sent_by_technician(technician_id)
    :void_unless_signed_off(technician_id) => has_disabled(technician_id)
    :rename(_) => true
    :add_valve(_, _) | :correct_valve(_, _, _) | :remove_valve(_) | :withdraw_valve(_, _, _) => true
  }
}

// Each of these says of its own routes which of them are for supervisors alone, or which changes
// they can make.
claim never uses store.update except [
  accounts.add_routes,
  commissioning.add_routes,
  setup.add_routes,
]

claim never uses members.disable except [accounts.disable]
claim never uses record_sheet.sheet_of except [record_sheet.add_routes]

// Only a higher role can disable an account, so a request never gives one that no admin outranks.
claim before members.set_role(_, _, role, _, _) inside http.run_route { role < Int(Role.admin) }

// Outside a snapshot, its statements could see one revision's figures and another's confirmations.
claim before store.load(_, _) inside db.snapshot { true }

spec fn is_sent_by_technician(id: Str) -> Bool {
  any access.Technician.admit(by, _, _) returned _ {
    by.id == id and by.role == Int(Role.technician)
  }
}

spec fn has_disabled(id: Str) -> Bool {
  any members.disable(_, disabled, _, _) returned _ { disabled == id }
}

fn add_routes(edit router: http.Router<Text>) {
  accounts.add_routes(edit router)
  sessions.add_routes(edit router)
  setup.add_routes(edit router)
  commissioning.add_routes(edit router)
  overview.add_routes(edit router)
  corrections.add_routes(edit router)
  sign_offs.add_routes(edit router)
  record_sheet.add_routes(edit router)
  router.health("/healthz", () => true)
}

// HOSTS lists the names that the server answers to, and DATABASE_URL names the database.
pub fn main() {
  system.private_file_modes()
  host = settings.host("HOST") else "127.0.0.1"
  port = settings.port("PORT") else 8080
  http_config = http.Config { max_body: 65_536, staff_role: Int(Role.supervisor) }

  // Check the settings first, since a migration can't be undone.
  http_config.validate(host)
  session.bearer_only()
  account.reserve_hash_memory()

  // Every change to a substation takes its lock first, in `store.update`.
  var opened = db.open_from_settings(db.all_read_committed())
  opened.migrate<database.Migrations>()

  with Db = opened, session.Sessions = session_sql.in_db() {
    members.add_admin_from_env("ADMIN_NAME", "ADMIN_PASSWORD", database.logins, Int(Role.admin))
    cores.each(config.core_count(port), _ => {
      http.serve(host, port, http_config, access.sign_in, http.json_errors, add_routes)
    })
  }
}
