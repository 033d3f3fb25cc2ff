// Tests of the whole server. Each module's routes have their own tests beside it.
import keys
import server/access_test { Customer }
import server/request_search
import server/scenarios { TestClient }
import server/test_db
import ./access { Role }
import ./scene { with_server }

with scenarios
with Keys, keys.KeyChecks = scene.database_keys()

// No route makes an admin, and each crew needs its own.
fn add_admin(name: Str) -> TestClient {
  _ = scene.hire(scene.signed_in("root"), name, :supervisor)
  expect scene.outcome_of(["update st_member set role = {Int(Role.admin)} where name = {name}"])
    == "committed"
  scene.signed_in(name)
}

// A crew with one substation that's signed off, and one that's waiting for its second confirmation.
fn set_up_crew(name: Str) -> Customer {
  admin = add_admin("{name}-al")
  supervisor = scene.hire(admin, "{name}-sue", :supervisor)
  technicians = [scene.hire(supervisor, "{name}-ann"), scene.hire(supervisor, "{name}-bo")]
  for confirmations in [2, 1] {
    station = scene.add_substation(supervisor, "{name} plot {confirmations}")
    _ = scene.rename(supervisor, station, "{name} {confirmations}")
    _ = supervisor.delete(scene.add_valve(supervisor, station, "{name} spare"))
    valve = scene.add_valve(supervisor, station, name)
    _ = supervisor.put(valve, scene.valve_body(name, tolerance: "101"))
    mistaken = scene.add_valve(supervisor, station, "{name} mistake")
    _ = scene.measure(technicians[0], mistaken, 900)
    _ = scene.withdraw(supervisor, mistaken)
    for flow_lph in [600, 500] { _ = scene.measure(technicians[0], valve, flow_lph) }
    next = supervisor.get("{station}/readings?limit=1").text_at("next")
    _ = supervisor.get("{station}/readings?after={next}")
    for technician in technicians[..confirmations] { _ = scene.confirm(technician, station) }
    for path in [
      "corrections", "record.csv", "sign-offs", "sign-offs/1/changes", "sign-offs/1/record.csv",
    ] {
      _ = supervisor.get("{station}/{path}")
    }
  }

  Customer {
    people: [admin, supervisor, technicians[0], technicians[1]],
    never_changes: [
      ([technicians[0]], "select id, name from substation order by id"),
      ([technicians[0]], "select * from valve order by id"),
      ([technicians[0]], "select * from correction order by substation_id, revision"),
      ([technicians[0]], "select * from withdrawal order by valve_id"),
      ([supervisor], "select * from reading order by substation_id, revision"),
    ],
    refused: [
      (technicians[0], "GET POST /accounts/*"),
      (technicians[0], "PUT /substations/:id"),
      (technicians[0], "GET /substations/:id/record.csv"),
      (technicians[0], "GET /substations/:id/sign-offs/:number/record.csv"),
      (supervisor, "POST /substations/:id/confirmations"),
    ],
  }
}

fn set_up_crew_and_lose_a_tablet(name: Str) -> Customer {
  var crew = set_up_crew(name)
  lost = scene.signed_in("{name}-ann")
  expect crew.people[2].delete("/sessions/others").status() == 204
  crew.refused.push((lost, "/* except /login /join /healthz"))
  crew
}

// This finds each route by itself, including any that's added later.
test "each route keeps to its roles, and refuses a lost tablet" {
  set_time_limit(5m)
  access_test.run(
    with_server,
    set_up_crew_and_lose_a_tablet,
    [:shared("/*")],
    read_rows: test_db.rows,
  )
}

// Each search takes a minute or two, so this tries four of them and not all 128.
type Seed = request_search.Seed where it < 4

test "no generated request gets a 500" (seed: Seed) {
  set_time_limit(15m)

  // An invitation works once, so the search can't repeat it. accounts.tests covers joining.
  request_search.run(with_server, seed, set_up_crew, except: ["POST /join"])
}
