// Compares the whole server with a plain model of the spec, which shares none of its code.
import csv
import json { Json }
import keys
import time
import server/scenarios { Reply, TestClient, day }
import ./scene { expect_conflict, with_server }

with scenarios
with Keys, keys.KeyChecks = scene.database_keys()

type Person = ann | bo | cy

// A valve is named by its place among those that have been added, even if it has since been
// removed.
type Which = first | second | newest

table Tag | label: Text {
  one     | "BV-1"
  two     | "BV-2"
  three   | "BV-3"
}

// These pressure drops give a Kv that's exact. It's in litres per hour here.
table Flow    | pa: Int | lph: Int | kv: Int | shown: Text {
  low         | 4000    | 450      | 2250    | "2.250000"
  right       | 1000    | 250      | 2500    | "2.500000"
  high        | 4000    | 550      | 2750    | "2.750000"
  too_high    | 4000    | 551      | 2755    | "2.755000"
  as_at_first | 4000    | 500      | 2500    | "2.500000"
}

table Design | kv: Int | shown: Text | permille: Int {
  loose      | 2500    | "2.500"     | 100
  tight      | 2500    | "2.500"     | 20
  larger     | 2700    | "2.700"     | 100
}

// Another substation has the last of these.
table Name | label: Text {
  mill     | "Mill Lane"
  ash      | "Ash Road"
  harbour  | "Harbour"
}

type KeyName = k0 | k1 | k2

table Pause | span: Duration {
  hours     | 23h
  weekend   | day * 3
  years     | day * 4000
}

type Action =
  | rename(Name)
  | measure(Person, Which, Flow)
  | measure_under_key(Person, Which, Flow, KeyName)
  | retry_all
  | measure_all(Person)
  | add_valve(Tag, Design)
  | correct_valve(Which, Tag, Design)
  | remove_valve(Which)
  | withdraw_valve(Which)
  | confirm(Person)
  | confirm_as_last_seen(Person)
  | confirm_all
  | lose_tablet(Person)
  | disable(Person)
  | enable(Person)
  | crash
  | pause(Pause)

type Actions = List<Action> where it.size <= 14

data Valve { id: Int, tag: Tag, design: Design }
data Act { person: Person, revision: Int, at: Text }
data Reading { act: Act, valve_id: Int, flow: Flow, key: KeyName?, reply: Text }
data Withdrawal { valve_id: Int, at: Text, reason: Text }
data Correction { revision: Int, at: Text, was: Valve, now: Valve }

// The spec's words, kept as a history: a confirmation stands if nothing has changed after it. It's
// struck out if its technician is disabled before the sign-off.
type Model {
  name: Name = :mill,
  valves: List<Valve> = [],
  readings: List<Reading> = [],
  withdrawals: List<Withdrawal> = [],
  corrections: List<Correction> = [],
  confirmed: List<Act> = [],
  changes: Int = 0,
  disabled: Set<Person> = Set(),
}

fn Model.standing(self) -> List<Act> { @confirmed.filter(act => act.revision == @changes) }

fn Model.is_signed_off(self) -> Bool { Set.of(@standing().map(act => act.person)).size == 2 }

fn Model.latest(self, valve_id: Int) -> Reading? {
  @readings.last_where(reading => reading.valve_id == valve_id)
}

fn Model.reading_under(self, person: Person, key: KeyName) -> Reading? {
  @readings.first_where(reading => reading.act.person == person and reading.key == some(key))
}

fn Model.is_within(self, valve: Valve) -> Bool {
  @latest(valve.id) is some(reading)
    and (reading.flow.kv - valve.design.kv).abs() * 1000 <= valve.design.permille * valve.design.kv
}

fn Model.withdrawal_of(self, valve_id: Int) -> Withdrawal? {
  @withdrawals.first_where(withdrawal => withdrawal.valve_id == valve_id)
}

fn Model.is_withdrawn(self, valve_id: Int) -> Bool { @withdrawal_of(valve_id) is not none }

fn Model.in_use(self) -> List<Valve> { @valves.filter(valve => not @is_withdrawn(valve.id)) }

fn Model.place_of(self, valve_id: Int) -> Int? { @valves.find_where(valve => valve.id == valve_id) }

// Returns the code that a confirmation should be refused with, if any.
fn Model.refusal(self, person: Person, changes_seen: Int) -> Text? {
  if changes_seen != @changes { return "stale" }
  if @standing().any(act => act.person == person) { return "already_confirmed" }
  if @is_signed_off() { return "signed_off" }
  if @in_use().is_empty() or @in_use().any(valve => not @is_within(valve)) { return "not_balanced" }
  none
}

data Reopened is Json { by: Text, at: Text, valve_id: Int, cause: Text }

// A sign-off is the whole model as it was then, with the record that was downloaded.
data SignOff { was: Model, record: Text, reopened: Reopened? = none }

// Each action is taken on both the server and the model.
type Run {
  sue: TestClient,
  tablets: List<TestClient>,
  account_ids: List<Text>,
  station: Text,
  model: Model = Model {},
  sign_offs: List<SignOff> = [],
  added: List<Int> = [],
  last_seen: List<Int> = [0, 0, 0],
}

fn Run.id_of(self, which: Which) -> Int {
  @added[if which == :newest { @added.size - 1 } else { Int(which) }]
}

fn body_of(tag: Tag, design: Design) -> Text {
  scene.valve_body(tag.label, design.shown, "{design.permille}")
}

// Only the server knows exactly when it took a request, so this reads that from `path`.
fn Run.time_at(self, began: Moment, path: Str, field: Str) -> Text {
  at = @sue.get("{@station}{path}").text_at(field)
  expect time.parse(at) is some(moment) and began <= moment <= Clock.now()
  at
}

fn Run.act(self, person: Person, began: Moment, path: Str, field: Str) -> Act {
  Act { person, revision: @model.changes, at: @time_at(began, path, field) }
}

// Counts a change, which reopens the last sign-off if that stands.
fn Run.count_change(edit self, began: Moment, by: Str, valve_id: Int, cause: Str) {
  if @model.is_signed_off() {
    last = @sign_offs.size - 1
    at = @time_at(began, "/sign-offs", "items.{last}.reopened.at")
    @sign_offs[last].reopened = Reopened { by, at, valve_id, cause }
  }

  @model.changes += 1
}

fn Run.measure(edit self, person: Person, valve_id: Int, flow: Flow, key: KeyName? = none) {
  began = Clock.now()
  var tablet = @tablets[Int(person)]
  if key is some(sent) { tablet = scene.keyed(tablet, sent.name) }
  reply = scene.measure(tablet, "{@station}/valves/{valve_id}", flow.lph, flow.pa)
  if @model.disabled.has(person) { return expect_signed_out(reply) }
  if key is some(sent) and @model.reading_under(person, sent) is some(first) {
    if first.valve_id != valve_id or first.flow != flow {
      return expect_conflict(reply, "key_reused")
    }

    expect reply.status() == 201 and reply.body == first.reply
    return
  }

  if @model.is_withdrawn(valve_id) { return expect_conflict(reply, "withdrawn") }

  place = @model.place_of(valve_id)
  expect reply.status() == if place is none { 404 } else { 201 }
  valve = @model.valves[place else return]

  @count_change(began, person.name, valve_id, "reading")
  act = @act(person, began, "/readings", "items.{@model.readings.size}.recorded_at")
  @model.readings.push(Reading { act, valve_id, flow, key, reply: reply.body })
  @last_seen[Int(person)] = @model.changes
  expect reply.text_at("derived_kv") == flow.shown
  expect reply.json_at("is_within_tolerance") == "{@model.is_within(valve)}"
}

fn Run.retry_all(edit self) {
  for first in @model.readings.filter(reading => reading.key is not none) {
    @measure(first.act.person, first.valve_id, first.flow, first.key)
  }
}

// No session outlasts a pause, so everyone who can logs in again.
fn Run.pause(edit self, pause: Pause) {
  scene.restart_after(pause.span)
  @sue = scene.signed_in("sue")
  for person in Person.all {
    if not @model.disabled.has(person) { @tablets[Int(person)] = scene.signed_in(person.name) }
  }
}

fn Run.confirm(edit self, person: Person, changes_seen: Int) {
  began = Clock.now()
  reply = scene.confirm_revision(@tablets[Int(person)], @station, changes_seen)
  if @model.disabled.has(person) { return expect_signed_out(reply) }
  if @model.refusal(person, changes_seen) is some(code) { return expect_conflict(reply, code) }

  expect reply.status() == 201
  act = @act(person, began, "", "confirmations.{@model.standing().size}.confirmed_at")
  @model.confirmed.push(act)
  expect reply.json_at("is_signed_off") == "{@model.is_signed_off()}"
  if @model.is_signed_off() {
    @sign_offs.push(SignOff { was: @model, record: @sue.get("{@station}/record.csv").body })
    expect reply.int_at("sign_off") == @sign_offs.size
  } else {
    expect not reply.body.contains("sign_off")
  }

  // No confirmation is ever added to that of someone who is disabled.
  names = scene.confirmers(@sue, @station)
  for gone in @model.disabled { expect not names.has(gone.name) }
}

fn Run.disable(edit self, person: Person) {
  expect scene.disable(@sue, @account_ids[Int(person)]).status() == 204
  @model.disabled.add(person)
  if not @model.is_signed_off() { @model.confirmed.retain(act => act.person != person) }
}

fn Run.enable(edit self, person: Person) {
  expect scene.enable(@sue, @account_ids[Int(person)]).status() == 204
  _ = @model.disabled.swap_remove(person)
  @tablets[Int(person)] = scene.signed_in(person.name)
}

fn Run.rename(edit self, name: Name) {
  reply = scene.rename(@sue, @station, name.label)
  if name == :harbour { return expect_conflict(reply, "name_taken") }

  expect reply.status() == 204
  @model.name = name
}

fn Run.add_valve(edit self, tag: Tag, design: Design) {
  began = Clock.now()
  reply = @sue.post("{@station}/valves", body_of(tag, design))
  if @model.in_use().any(valve => valve.tag == tag) { return expect_conflict(reply, "tag_taken") }

  expect reply.status() == 201
  id = reply.int_at("id")
  expect not @added.has(id)
  @added.push(id)
  @model.valves.push(Valve { id, tag, design })
  @count_change(began, "sue", id, "addition")
}

fn Run.correct_valve(edit self, valve: Valve) {
  began = Clock.now()
  reply = @sue.put("{@station}/valves/{valve.id}", body_of(valve.tag, valve.design))
  place = @model.place_of(valve.id) else return expect_not_found(reply)
  if @model.is_withdrawn(valve.id) { return expect_conflict(reply, "withdrawn") }
  if @model.in_use().any(other => other.id != valve.id and other.tag == valve.tag) {
    return expect_conflict(reply, "tag_taken")
  }

  expect reply.status() == 204
  if @model.valves[place] != valve { @count_change(began, "sue", valve.id, "correction") }
  @model.valves[place] = valve
}

fn Run.remove_valve(edit self, valve_id: Int) {
  reply = @sue.delete("{@station}/valves/{valve_id}")
  place = @model.place_of(valve_id) else return expect_not_found(reply)
  if @model.latest(valve_id) is not none { return expect_conflict(reply, "measured") }

  expect reply.status() == 204
  _ = @model.valves.remove(place)
  @model.changes += 1
}

fn Run.withdraw_valve(edit self, valve_id: Int) {
  (began, reason) = (Clock.now(), "Seen at revision {@model.changes}")
  reply = scene.withdraw(@sue, "{@station}/valves/{valve_id}", reason)
  place = @model.place_of(valve_id) else return expect_not_found(reply)
  if @model.is_withdrawn(valve_id) { return expect_conflict(reply, "withdrawn") }
  if @model.latest(valve_id) is none { return expect_conflict(reply, "not_measured") }

  expect reply.status() == 204
  at = @time_at(began, "", "valves.{place}.withdrawn.withdrawn_at")
  @model.withdrawals.push(Withdrawal { valve_id, at, reason })
  @count_change(began, "sue", valve_id, "withdrawal")
}

fn expect_signed_out(reply: Reply) { expect reply.status() == 401 }

fn expect_not_found(reply: Reply) { expect reply.status() == 404 }

fn Run.perform(edit self, action: Action) {
  match action {
    :rename(name) => @rename(name)
    :measure(person, which, flow) => @measure(person, @id_of(which), flow)
    :measure_under_key(person, which, flow, key) => @measure(person, @id_of(which), flow, key)
    :retry_all => @retry_all()
    :measure_all(person) => for valve in copy @model.valves { @measure(person, valve.id, :right) }
    :add_valve(tag, design) => @add_valve(tag, design)
    :correct_valve(which, tag, design) => @correct_valve(Valve { id: @id_of(which), tag, design })
    :remove_valve(which) => @remove_valve(@id_of(which))
    :withdraw_valve(which) => @withdraw_valve(@id_of(which))
    :confirm(person) => @confirm(person, @model.changes)
    :confirm_as_last_seen(person) => @confirm(person, @last_seen[Int(person)])
    :confirm_all => for person in Person.all { @confirm(person, @model.changes) }
    :lose_tablet(person) => if not @model.disabled.has(person) {
      lost = replace(edit @tablets[Int(person)], scene.signed_in(person.name))
      expect @tablets[Int(person)].delete("/sessions/others").status() == 204
      expect scene.confirm_revision(lost, @station, @model.changes).status() == 401
    }
    :disable(person) => @disable(person)
    :enable(person) => @enable(person)
    :crash => scene.restart()
    :pause(pause) => @pause(pause)
  }
}

// Whichever action was taken, each valve that it left different has to have a correction.
fn Run.note_corrections(edit self, began: Moment, before: [Valve]) {
  for was in before {
    now = @model.valves[@model.place_of(was.id) else continue]
    if now == was { continue }
    at = @time_at(began, "/corrections", "items.{@model.corrections.size}.corrected_at")
    @model.corrections.push(Correction { revision: @model.changes, at, was, now })
  }
}

fn expect_reading(reply: Reply, path: Str, reading: Reading) {
  expect reply.int_at("{path}.pressure_drop_pa") == reading.flow.pa
  expect reply.int_at("{path}.flow_lph") == reading.flow.lph
  expect reply.text_at("{path}.technician") == reading.act.person.name
  expect reply.text_at("{path}.recorded_at") == reading.act.at
}

fn Model.compare_overview(self, shown: Reply) {
  expect shown.text_at("name") == @name.label and shown.int_at("revision") == @changes
  expect shown.json_at("is_signed_off") == "{@is_signed_off()}"
  @compare_confirmations(shown, "confirmations")
  expect shown.int_at("valves.size") == @valves.size
  for place, valve in @valves { @compare_valve(shown, "valves.{place}", valve) }
}

fn Model.compare_confirmations(self, shown: Reply, path: Str) {
  expect shown.int_at("{path}.size") == @standing().size
  for place, act in @standing() {
    expect shown.text_at("{path}.{place}.technician") == act.person.name
    expect shown.text_at("{path}.{place}.confirmed_at") == act.at
  }
}

fn Model.compare_valve(self, shown: Reply, path: Str, valve: Valve) {
  expect shown.int_at("{path}.id") == valve.id and shown.text_at("{path}.tag") == valve.tag.label
  expect shown.text_at("{path}.design_kv") == valve.design.shown
  expect shown.int_at("{path}.tolerance_permille") == valve.design.permille
  expect shown.json_at("{path}.is_within_tolerance") == "{@is_within(valve)}"
  if @latest(valve.id) is some(reading) {
    expect_reading(shown, "{path}.reading", reading)
    expect shown.text_at("{path}.reading.derived_kv") == reading.flow.shown
  } else {
    expect not shown.json_at(path).contains("reading")
  }

  if @withdrawal_of(valve.id) is some(withdrawal) {
    expect shown.text_at("{path}.withdrawn.supervisor") == "sue"
    expect shown.text_at("{path}.withdrawn.withdrawn_at") == withdrawal.at
    expect shown.text_at("{path}.withdrawn.reason") == withdrawal.reason
  } else {
    expect not shown.json_at(path).contains("withdrawn")
  }
}

fn Model.compare_log(self, log: Reply) {
  expect log.int_at("items.size") == @readings.size
  for place, reading in @readings {
    expect log.int_at("items.{place}.revision") == reading.act.revision
    expect log.int_at("items.{place}.valve_id") == reading.valve_id
    expect_reading(log, "items.{place}", reading)
  }
}

fn Model.compare_corrections(self, listed: Reply) {
  expect listed.int_at("items.size") == @corrections.size
  for place, made in @corrections {
    item = "items.{place}"
    expect listed.int_at("{item}.revision") == made.revision
    expect listed.int_at("{item}.valve_id") == made.was.id
    expect listed.text_at("{item}.supervisor") == "sue"
    expect listed.text_at("{item}.corrected_at") == made.at
    expect listed.json_at("{item}.was") == body_of(made.was.tag, made.was.design)
    expect listed.json_at("{item}.now") == body_of(made.now.tag, made.now.design)
  }
}

fn Model.compare_record(self, record: Reply) {
  if not @is_signed_off() { return expect_conflict(record, "not_signed_off") }

  signatures = @standing().map(act => "{act.person.name},{act.at}").join(",")
  rows = @valves.map(valve => {
    Reading { act, flow, .. } = @latest(valve.id) else panic("a sign-off needs every reading")
    design = "{valve.tag.label},{valve.design.shown},{valve.design.permille}"
    reading = "{flow.pa},{flow.lph},{flow.shown},{act.person.name},{act.at}"
    withdrawal = @withdrawal_of(valve.id).map(made => "sue,{made.at},{made.reason}") else ",,"
    "{@name.label},{@changes},{design},{reading},{signatures},{withdrawal}"
  })

  expect record.status() == 200
  expect csv.rows(record.body, ',')[1..].map(row => row.join(",")) == rows
}

fn Model.compare_changes(self, since: Reply, was: Model) {
  changed = @valves.filter(
    valve => not was.valves.has(valve)
      or @latest(valve.id) != was.latest(valve.id)
      or @is_withdrawn(valve.id) != was.is_withdrawn(valve.id)
  )
  expect was.valves.all(valve => @place_of(valve.id) is not none)
  expect since.int_at("revision") == @changes and since.int_at("valves.size") == changed.size
  for place, valve in changed {
    @compare_valve(since, "valves.{place}.now", valve)
    if was.place_of(valve.id) is some(at) {
      was.compare_valve(since, "valves.{place}.was", was.valves[at])
    } else {
      expect not since.json_at("valves.{place}").contains(`"was"`)
    }
  }
}

fn Run.compare_sign_offs(self) {
  expect scene.status_of(@sue, @station)
    == if @model.is_signed_off() {
      "signed_off"
    } else if @sign_offs.is_empty() {
      "open"
    } else {
      "reopened"
    }

  listed = @sue.get("{@station}/sign-offs")
  expect listed.int_at("items.size") == @sign_offs.size
  for place, kept in @sign_offs {
    (item, path) = ("items.{place}", "{@station}/sign-offs/{place + 1}")
    expect listed.int_at("{item}.number") == place + 1
    expect listed.int_at("{item}.revision") == kept.was.changes
    kept.was.compare_confirmations(listed, "{item}.confirmations")
    if kept.reopened is some(reopened) {
      expect listed.json_at("{item}.reopened") == json.encode(reopened)
    } else {
      expect not listed.json_at(item).contains("reopened")
    }

    sheet = @sue.get("{path}/record.csv")
    kept.was.compare_record(sheet)
    expect sheet.body == kept.record
    @model.compare_changes(@sue.get("{path}/changes"), kept.was)
  }
}

// Every run begins with a substation that's ready to be confirmed.
const opening: List<Action> = [
  :add_valve(:one, :loose),
  :add_valve(:two, :loose),
  :measure_under_key(:ann, :first, :as_at_first, :k0),
  :measure(:ann, :second, :as_at_first),
]

// And it ends with a late retry of every reading that had a key.
const closing: List<Action> = [:pause(:weekend), :retry_all]

// The substation is beside another that's signed off, and that nothing may touch.
fn play(actions: [Action]) {
  with_server(() => {
    sue = scene.hire(scene.signed_in("root"), "sue", :supervisor)
    tablets = Person.all.map(person => scene.hire(sue, person.name))
    other = scene.add_substation(sue, "Harbour")
    _ = scene.measure(tablets[2], scene.add_valve(sue, other, "BV-1"), 520)
    for tablet in tablets[1..] { expect scene.confirm(tablet, other).status() == 201 }
    other_record = sue.get("{other}/record.csv").body

    station = scene.add_substation(sue, "Mill Lane")
    account_ids = Person.all.map(person => scene.id_of(person.name))
    var run = Run { sue, tablets, account_ids, station }
    for action in opening + actions + closing {
      (began, valves) = (Clock.now(), copy run.model.valves)
      run.perform(action)
      run.note_corrections(began, valves)
      run.model.compare_corrections(run.sue.get("{station}/corrections"))
      run.model.compare_overview(run.sue.get(station))
      run.model.compare_log(run.sue.get("{station}/readings"))
      run.model.compare_record(run.sue.get("{station}/record.csv"))
      run.compare_sign_offs()
    }

    expect run.sue.get("{other}/record.csv").body == other_record
    expect run.sue.get("{other}/sign-offs/1/record.csv").body == other_record
    expect scene.status_of(run.sue, other) == "signed_off"
    expect run.sue.get("{other}/corrections").int_at("items.size") == 0
  })
}

test "the server agrees with a plain model of the spec" (actions: Actions) {
  set_time_limit(5m)
  play(actions)
}

// Generated runs are few and short, so this one takes each kind of step after a sign-off.
test "the server agrees with the model through a long commissioning" {
  play([
    :confirm_all,
    :remove_valve(:first),
    :add_valve(:two, :tight),
    :correct_valve(:first, :two, :loose),
    :correct_valve(:first, :one, :loose),
    :lose_tablet(:bo),
    :crash,
    :add_valve(:three, :tight),
    :confirm(:cy),
    :remove_valve(:newest),
    :confirm(:cy),
    :confirm(:cy),
    :confirm_as_last_seen(:ann),
    :confirm(:bo),
    :measure(:ann, :newest, :right),
    :correct_valve(:newest, :three, :loose),
    :remove_valve(:newest),
    :measure(:bo, :second, :too_high),
    :confirm_all,
    :correct_valve(:second, :three, :larger),
    :add_valve(:two, :tight),
    :measure(:cy, :newest, :right),
    :measure(:bo, :first, :low),
    :confirm_as_last_seen(:bo),
    :confirm(:ann),
    :correct_valve(:first, :one, :tight),
    :confirm_all,
    :measure_all(:cy),
    :confirm_all,
    :measure(:cy, :first, :right),
  ])
}

test "the server agrees with the model, whoever is disabled and whenever" {
  var actions: List<Action> = [:confirm(:ann), :confirm(:bo), :confirm(:cy)]
  (gone, at) = (each(Person.ann, :bo), each(0..3))
  actions.insert(at, :disable(gone))
  actions.insert(at + each(1, 2), :enable(gone))
  play(actions + [:confirm(gone)])
}

test "the server agrees with the model through a commissioning with mistakes" {
  play([
    :measure(:bo, :first, :too_high),
    :withdraw_valve(:first),
    :confirm_as_last_seen(:bo),
    :confirm_all,
    :measure_all(:cy),
    :correct_valve(:second, :one, :tight),
    :add_valve(:one, :loose),
    :confirm_all,
    :correct_valve(:first, :three, :loose),
    :withdraw_valve(:first),
    :remove_valve(:first),
    :crash,
    :withdraw_valve(:second),
    :confirm_all,
    :add_valve(:one, :larger),
    :withdraw_valve(:newest),
    :confirm_all,
    :remove_valve(:newest),
    :withdraw_valve(:newest),
    :add_valve(:one, :loose),
    :measure(:ann, :newest, :too_high),
    :confirm_all,
    :measure(:ann, :newest, :high),
    :confirm_all,
  ])
}

test "the server agrees with the model, whenever the substation is renamed" {
  play([
    :rename(:ash),
    :confirm_as_last_seen(:ann),
    :rename(:mill),
    :rename(:mill),
    :confirm(:bo),
    :rename(:harbour),
    :rename(:ash),
    :crash,
    :measure(:cy, :first, :right),
    :confirm_all,
    :withdraw_valve(:second),
    :rename(:mill),
    :confirm_all,
    :rename(:ash),
  ])
}

test "the server agrees with the model, whatever comes between a reading and its retry" {
  play([
    :measure_under_key(:ann, :first, :high, :k1),
    :measure_under_key(:bo, :first, :high, :k1),
    :measure_under_key(:ann, :second, :high, :k1),
    :correct_valve(:first, :one, :tight),
    :pause(:years),
    :measure_under_key(:ann, :second, :high, :k1),
    :measure_under_key(:ann, :first, :low, :k1),
    :retry_all,
    :withdraw_valve(:first),
    :measure_under_key(:ann, :first, :right, :k2),
    :measure_under_key(:ann, :second, :right, :k2),
    :disable(:ann),
    :retry_all,
    :enable(:ann),
    :lose_tablet(:bo),
    :confirm_all,
  ])
}
