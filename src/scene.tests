// Helpers for the tests that run the real server beside an empty database, on a simulated network
// and clock.
import csv
import json
import keys { FakeKeys }
import sql
import server/db { Schema }
import server/scenarios { Reply, TestClient, anonymous, as_user, kill, start, wait }
import server/test_db
import ./access { Role }
import ./database
import ./main

// The test database accepts any client, so its password is empty.
pub fn database_keys() -> FakeKeys { FakeKeys.with_keys([("DATABASE_URL", "".bytes)]) }

pub fn password_of(name: Str) -> Text { "{name} turns valves" }

pub fn admin_settings(name: Str) -> List<Text> {
  ["ADMIN_NAME={name}", "ADMIN_PASSWORD={password_of(name)}"]
}

pub fn with_server(settings: [Str] = [], scene: fn()) {
  admin = admin_settings("root")
  test_db.run(main.main, database.Migrations.steps, settings: admin + settings, scene)
}

// Kills the server, and starts it again.
pub fn restart() {
  kill()
  start([])
}

pub fn restart_after(span: Duration) {
  kill()
  wait(span)
  start([])
}

pub fn expect_conflict(reply: Reply, code: Str) {
  expect reply.status() == 409 and reply.text_at("code") == code
}

pub fn keyed(tablet: TestClient, key: Str) -> TestClient {
  tablet.with_header("idempotency-key", key)
}

pub fn try_login(name: Str, password: Str) -> Reply {
  anonymous().post("/login", json.object().put("name", name).put("password", password).finish())
}

pub fn signed_in(name: Str) -> TestClient {
  as_user(name).with_login(try_login(name, password_of(name)))
}

pub fn id_of(name: Str) -> Text { try_login(name, password_of(name)).text_at("id") }

pub const new_password = "a new phrase"

pub fn change_password(tablet: TestClient, old_password: Str) -> Reply {
  body = json.object().put("old_password", old_password).put("password", new_password).finish()
  tablet.post("/password", body)
}

pub fn invite(by: TestClient, name: Str, role: Role) -> Reply {
  by.post("/accounts", json.object().put("name", name).put("role", role.name).finish())
}

pub fn join(code: Str, password: Str) -> Reply {
  anonymous().post("/join", json.object().put("code", code).put("password", password).finish())
}

// Invites someone, and returns them signed in.
pub fn hire(by: TestClient, name: Str, role: Role = :technician) -> TestClient {
  expect join(invite(by, name, role).text_at("code"), password_of(name)).status() == 204
  signed_in(name)
}

pub fn disable(by: TestClient, id: Str) -> Reply { by.post("/accounts/{id}/disable", "") }

pub fn enable(by: TestClient, id: Str) -> Reply { by.post("/accounts/{id}/enable", "") }

pub fn try_add_substation(by: TestClient, name: Str) -> Reply {
  by.post("/substations", json.object().put("name", name).finish())
}

// Returns the new substation's path.
pub fn add_substation(by: TestClient, name: Str) -> Text {
  "/substations/{try_add_substation(by, name).int_at("id")}"
}

pub fn rename(by: TestClient, station: Str, name: Str) -> Reply {
  by.put(station, json.object().put("name", name).finish())
}

// The default is within tolerance from 450 to 550 l/h, at 4000 Pa.
pub fn valve_body(tag: Str, design_kv: Str = "2.5", tolerance: Str = "100") -> Text {
  "\{\"tag\":{json.quote(tag)},\"design_kv\":{design_kv},\"tolerance_permille\":{tolerance}}"
}

// Returns the new valve's path.
pub fn add_valve(by: TestClient, station: Str, tag: Str) -> Text {
  "{station}/valves/{by.post("{station}/valves", valve_body(tag)).int_at("id")}"
}

pub fn withdraw(by: TestClient, valve: Str, reason: Str = "Belongs to Harbour") -> Reply {
  by.post("{valve}/withdraw", json.object().put("reason", reason).finish())
}

// A supervisor, two technicians, and the paths of a substation and its two unmeasured valves.
pub data Site {
  sue: TestClient,
  ann: TestClient,
  bo: TestClient,
  station: Text,
  valves: List<Text>,
}

pub fn site() -> Site {
  sue = hire(signed_in("root"), "sue", :supervisor)
  station = add_substation(sue, "Mill Lane")
  valves: List<Text> = [add_valve(sue, station, "BV-1"), add_valve(sue, station, "BV-2")]
  Site { ann: hire(sue, "ann"), bo: hire(sue, "bo"), sue, station, valves }
}

pub fn measure(by: TestClient, valve: Str, flow_lph: Int, drop_pa: Int = 4000) -> Reply {
  body = json.object().put("pressure_drop_pa", drop_pa).put("flow_lph", flow_lph).finish()
  by.post("{valve}/readings", body)
}

// A site whose valves are both within tolerance, with no confirmation yet.
pub fn balanced_site() -> Site {
  made = site()
  for valve in made.valves { expect measure(made.ann, valve, 500).status() == 201 }
  made
}

// The paths of a substation and of its one valve, BV-1, with that valve's id.
pub data OneValve { station: Text, valve: Text, valve_id: Int }

// Adds a substation with one valve, so it's at revision 1.
pub fn add_unmeasured(by: TestClient, name: Str) -> OneValve {
  station = add_substation(by, name)
  valve_id = by.post("{station}/valves", valve_body("BV-1")).int_at("id")
  OneValve { valve: "{station}/valves/{valve_id}", station, valve_id }
}

// Adds a substation whose one valve Ann has found within tolerance, so it's at revision 2.
pub fn add_ready(made: Site, name: Str) -> OneValve {
  added = add_unmeasured(made.sue, name)
  expect measure(made.ann, added.valve, 800, 10_000).status() == 201
  added
}

pub fn confirm_revision(by: TestClient, station: Str, revision: Int) -> Reply {
  by.post("{station}/confirmations", json.object().put("revision", revision).finish())
}

// Looks at the substation, and confirms what's there.
pub fn confirm(by: TestClient, station: Str) -> Reply {
  confirm_revision(by, station, by.get(station).int_at("revision"))
}

// Has Ann and then Bo confirm what's there. Returns the sign-off's number.
pub fn sign_off(made: Site, station: Str) -> Int {
  expect confirm(made.ann, station).body == `{"is_signed_off":false}`
  confirm(made.bo, station).int_at("sign_off")
}

// The names of those whose confirmations stand, in order.
pub fn confirmers(viewer: TestClient, station: Str) -> List<Text> {
  shown = viewer.get(station)
  List.filled_by(
    shown.int_at("confirmations.size"),
    i => shown.text_at("confirmations.{i}.technician"),
  )
}

// What the list of substations says of this one.
pub fn status_of(viewer: TestClient, station: Str) -> Text {
  listed = viewer.get("/substations")
  for at in 0..listed.int_at("items.size") {
    if "/substations/{listed.int_at("items.{at}.id")}" == station {
      return listed.text_at("items.{at}.status")
    }
  }

  panic("every substation of a scene is on the first page")
}

pub fn rows_in(record: Reply) -> List<List<Text>> {
  csv.rows(record.body.trim_prefix("\u{feff}"), ',')
}

// Runs the statements as one transaction, behind the server's back. Returns "committed", or else
// why it wasn't.
//
// A test that calls the store has to open the database itself, since a helper's `with` doesn't
// reach into its caller's closure.
pub fn outcome_of(statements: [sql.Statement]) -> Text {
  with db.Pool = db.new_pool(), db.Db = test_db.of_scene() {
    db.transaction(tx => {
      for statement in statements { tx.execute(statement) }
    }) catch e {
      return "{e}"
    }
  }

  "committed"
}

// Keeps someone's writes waiting in the database for half a second, as a busy one might.
pub fn hold_up(name: Str) {
  with db.Pool = db.new_pool(), db.Db = test_db.of_scene() {
    db.transaction(tx => {
      until = Clock.now() + 500ms
      while Clock.now() < until {
        _ = tx.execute_one<Text>("select id from st_member where name = {name} for update")
      }
    })
  }
}
