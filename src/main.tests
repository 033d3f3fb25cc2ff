// Tests of the whole server. Each module's routes have their own tests beside it.
import keys
import server/access_test { Customer }
import server/request_search
import server/scenarios { kill, start }
import server/test_db
import ./scene { Site, with_server }

with scenarios
with Keys, keys.KeyChecks = scene.database_keys()

type Person = ann | bo
type Which = first | second

// At 4000 Pa, Kv in litres per hour is exactly five times the flow.
table Flow | lph: Int {
  low      | 450
  right    | 500
  high     | 550
  too_high | 551
}

table Tolerance | permille: Int {
  tight         | 20
  loose         | 100
}

type Action =
  | measure(Person, Which, Flow)
  | set_tolerance(Which, Tolerance)
  | confirm(Person)
  | confirm_as_last_seen(Person)
  | confirm_both
  | crash

type Actions = List<Action> where it.size <= 14

// The spec's words, kept as a history: a confirmation stands if nothing has changed after it.
type Model {
  flows: List<Int> = [500, 500],
  tolerances: List<Int> = [100, 100],
  changes: Int = 0,
  confirmed: List<(Person, Int)> = [],  // Who, and after how many changes.
}

fn Model.standing(self) -> List<Person> {
  @confirmed.filter(((_, after)) => after == @changes).map(((person, _)) => person)
}

fn Model.is_within(self, valve: Int) -> Bool {
  (@flows[valve] * 5 - 2500).abs() * 1000 <= @tolerances[valve] * 2500
}

// Returns the status that the server should answer with.
fn Model.confirm(edit self, person: Person, changes_seen: Int) -> Int {
  if changes_seen != @changes or @standing().has(person) { return 409 }
  if not @is_within(0) or not @is_within(1) { return 409 }
  @confirmed.push((person, @changes))
  201
}

test "the server agrees with a plain model of the spec" (actions: Actions) {
  set_time_limit(5m)
  with_server(() => {
    Site { sue, ann, bo, station, valves } = scene.balanced_site()
    tablets = [ann, bo]
    var model = Model {}
    var last_seen = List.filled(2, (sue.get(station).int_at("revision"), 0))
    for action in actions {
      match action {
        :measure(person, which, flow) => {
          expect scene.measure(tablets[Int(person)], valves[Int(which)], flow.lph).status() == 201
          model.flows[Int(which)] = flow.lph
          model.changes += 1
          last_seen[Int(person)] = (sue.get(station).int_at("revision"), model.changes)
        }
        :set_tolerance(which, tolerance) => {
          body = scene.valve_body("BV-{Int(which) + 1}", tolerance: "{tolerance.permille}")
          expect sue.put(valves[Int(which)], body).status() == 204
          if model.tolerances[Int(which)] != tolerance.permille { model.changes += 1 }
          model.tolerances[Int(which)] = tolerance.permille
        }
        :confirm(person) => {
          status = scene.confirm(tablets[Int(person)], station).status()
          expect status == model.confirm(person, model.changes)
        }
        :confirm_as_last_seen(person) => {
          (revision, changes) = last_seen[Int(person)]
          status = scene.confirm_revision(tablets[Int(person)], station, revision).status()
          expect status == model.confirm(person, changes)
        }
        :confirm_both => for person in Person.all {
          status = scene.confirm(tablets[Int(person)], station).status()
          expect status == model.confirm(person, model.changes)
        }
        :crash => {
          kill()
          start([])
        }
      }

      shown = sue.get(station)
      is_signed_off = model.standing().has(:ann) and model.standing().has(:bo)
      expect shown.json_at("is_signed_off") == "{is_signed_off}"
      expect shown.int_at("confirmations.size") == model.standing().size
      expect sue.get("{station}/record.csv").status() == if is_signed_off { 200 } else { 409 }
      for valve in 0..2 {
        expect shown.json_at("valves.{valve}.is_within_tolerance") == "{model.is_within(valve)}"
      }
    }
  })
}

// A crew with one substation that's signed off, and one that's waiting for its second confirmation.
fn set_up_crew(name: Str) -> Customer {
  admin = scene.hire(scene.signed_in("root"), "{name}-al", :admin)
  supervisor = scene.hire(admin, "{name}-sue", :supervisor)
  technicians = [scene.hire(supervisor, "{name}-ann"), scene.hire(supervisor, "{name}-bo")]
  for confirmations in [2, 1] {
    station = scene.add_substation(supervisor, "{name} {confirmations}")
    _ = supervisor.delete(scene.add_valve(supervisor, station, "{name} spare"))
    valve = scene.add_valve(supervisor, station, name)
    for flow_lph in [600, 500] { _ = scene.measure(technicians[0], valve, flow_lph) }
    next = supervisor.get("{station}/readings?limit=1").text_at("next")
    _ = supervisor.get("{station}/readings?after={next}")
    for technician in technicians[..confirmations] { _ = scene.confirm(technician, station) }
    _ = supervisor.get("{station}/record.csv")
  }

  Customer {
    people: [admin, supervisor, technicians[0], technicians[1]],
    never_changes: [
      ([technicians[0]], "select * from valve order by id"),
      ([supervisor], "select * from reading order by substation_id, revision"),
    ],
    refused: [
      (technicians[0], "GET POST /accounts/*"),
      (technicians[0], "GET /substations/:id/record.csv"),
      (supervisor, "POST /substations/:id/confirmations"),
    ],
  }
}

fn set_up_crew_and_lose_a_tablet(name: Str) -> Customer {
  var crew = set_up_crew(name)
  lost = scene.signed_in("{name}-ann")
  expect crew.people[2].delete("/sessions/others").status() == 204
  crew.refused.push((lost, "/* except /login /join /healthz"))
  crew
}

// This finds each route by itself, including any that's added later.
test "each route keeps to its roles, and refuses a lost tablet" {
  set_time_limit(5m)
  access_test.run(
    with_server,
    set_up_crew_and_lose_a_tablet,
    [:shared("/*")],
    read_rows: test_db.rows,
  )
}

// Each search takes a minute or two, so this tries four of them and not all 128.
type Seed = request_search.Seed where it < 4

test "no generated request gets a 500" (seed: Seed) {
  set_time_limit(15m)

  // An invitation works once, so the search can't repeat it. accounts.tests covers joining.
  request_search.run(with_server, seed, set_up_crew, except: ["POST /join"])
}
