// Each of these tests starts the server on a database that an earlier build left.
import keys
import sql
import server/db { Schema }
import server/scenarios { anonymous, becomes_true }
import server/test_db
import ./database { Migrations }
import ./main
import ./scene { measure, outcome_of }

with scenarios
with Keys, keys.KeyChecks = scene.database_keys()

// Earlier builds, each named for what the next one brought, with how many of the migrations it ran.
table Build              | steps_run: Int {
  before_tolerance_rule  | 13  // Up to create_open_invitation.
  before_disabling_voids | 21  // Up to revision_never_falls.
  before_kept_sign_offs  | 37  // Up to withdrawn_valve_is_never_read.
  before_renames         | 52  // Up to signer_is_never_deleted.
  before_plain_text      | 56  // Up to sign_off_has_the_present_name.
}

// On the simulated network, a long upgrade takes more than the 10 s that `autostart` allows.
fn after_upgrade(build: Build, inserts: [Sql], play: fn()) {
  test_db.run(
    main.main,
    Migrations.steps[..build.steps_run],
    autostart: false,
    settings: scene.admin_settings("root"),
    inserts: inserts,
    () => {
      scenarios.start([])
      expect becomes_true(30s, () => anonymous().get("/healthz").end is :status(200))
      play()
    },
  )
}

test "an early database takes the later rules, and keeps its sign-off" {
  saved: Sql = """
    insert into st_member (id, name, login_name, stamp) values ('a', 'ann', 'ann', 'x'), ('b', 'bo', 'bo', 'x');
    insert into substation values (1, 'Mill Lane', 3), (2, 'Harbour', 1);
    insert into valve values (1, 1, 'BV-1', 2.5, 100), (2, 2, 'BV-1', 2.5, 100);
    insert into reading values (1, 2, 1, 4000, 900, 'a', now()), (1, 3, 1, 4000, 500, 'b', now());
    insert into latest_reading values (1, 1, 4000, 500, 'b', now());
    insert into confirmation values (1, 'a', now()), (1, 'b', now())
    """
  after_upgrade(:before_tolerance_rule, [saved], () => {
    expect scene.signed_in("root").get("/substations/1/record.csv").status() == 200
    expect outcome_of(["update latest_reading set flow_lph = 510 where valve_id = 1"])
      .contains("latest_reading_is_last_in_log")
  })
}

test "an upgrade voids the waiting confirmations of those who are disabled already" {
  saved: Sql = """
    insert into st_member (id, name, login_name, stamp, disabled)
    values ('a', 'ann', 'ann', 'x', true), ('c', 'cy', 'cy', 'x', false);
    insert into substation values (1, 'A', 2), (2, 'B', 2), (3, 'C', 2);
    insert into valve select id, id, 'BV-1', 2.5, 100 from substation;
    with logged as (
      insert into reading select id, 2, id, 10000, 800, 'a', '2027-01-04 08:00Z' from substation)
    insert into latest_reading select id, id, 10000, 800, 'a', '2027-01-04 08:00Z' from substation;
    insert into confirmation values
      (1, 'a', '2027-01-04 09:00Z'), (2, 'a', '2027-01-04 09:00Z'),
      (2, 'c', '2027-01-04 10:00Z'), (3, 'c', '2027-01-04 10:00Z')
    """
  after_upgrade(:before_disabling_voids, [saved], () => {
    root = scene.signed_in("root")
    expect scene.confirmers(root, "/substations/1").is_empty()
    expect scene.confirmers(root, "/substations/3") == ["cy"]
    expect scene.rows_in(root.get("/substations/2/record.csv"))[1].join(",")
      == "B,2,BV-1,2.500,100,10000,800,2.529823,ann,2027-01-04T08:00:00.000Z,"
        + "ann,2027-01-04T09:00:00.000Z,cy,2027-01-04T10:00:00.000Z,,,"

    expect scene.enable(root, "a").status() == 204
    expect scene.confirmers(root, "/substations/1").is_empty()
    expect scene.confirm_revision(scene.hire(root, "bo"), "/substations/1", 2).body
      == `{"is_signed_off":false}`
  })
}

// A is signed off, with a withdrawn valve. Ann alone has confirmed B, and C was signed off and then
// read again. D's two confirmations have the same time.
const before_sign_offs_were_kept: Sql = """
  insert into st_member (id, name, login_name, stamp)
  values ('a', 'ann', 'ann', 'x'), ('c', 'cy', 'cy', 'x'), ('s', 'sue', 'sue', 'x');
  insert into substation values (1, '=A', 5), (2, 'B', 2), (3, 'C', 3), (4, 'D', 2);
  insert into valve select id, id, 'BV-1', 2.5, 100 from substation;
  insert into valve values (5, 1, '1-2', 4, 50);
  with logged as (
    insert into reading values
      (1, 2, 1, 10000, 800, 'a', '2027-01-04 08:00:00.123456Z'),
      (1, 4, 5, 10000, 1400, 'c', '2027-01-04 08:10Z'),
      (2, 2, 2, 10000, 800, 'a', '2027-01-04 08:00Z'),
      (3, 2, 3, 10000, 800, 'a', '2027-01-04 08:00Z'),
      (3, 3, 3, 10000, 800, 'a', '2027-01-04 11:00Z'),
      (4, 2, 4, 10000, 800, 'a', '2027-01-04 08:00Z')
    returning *)
  insert into latest_reading
  select distinct on (valve_id)
    substation_id, valve_id, pressure_drop_pa, flow_lph, technician_id, recorded_at
  from logged order by valve_id, revision desc;
  insert into withdrawal values (1, 5, 's', '2027-01-04 08:20Z', 'Å, "north"');
  insert into confirmation values
    (1, 'a', '2027-01-04 10:00Z'), (1, 'c', '2027-01-04 09:00Z'), (2, 'a', '2027-01-04 09:00Z'),
    (4, 'c', '2027-01-04 09:00Z'), (4, 'a', '2027-01-04 09:00Z')
  """

const titles = "\u{feff}Substation,Revision,Valve,Design Kv (m³/h),Tolerance (‰),"
  + "Pressure drop (Pa),Flow (l/h),Derived Kv (m³/h),Measured by,Measured at,"
  + "First confirmed by,First confirmed at,Second confirmed by,Second confirmed at,"
  + "Withdrawn by,Withdrawn at,Withdrawn because\r\n"

// These are the records that the last build without sign-offs gave. Customers have such sheets, so
// if a change or a new Stet alters a byte of them, mend the code and not these.
const record_of_a = titles
  + `"'=A","5","BV-1","2.500","100","10000","800","2.529823","ann","2027-01-04T08:00:00.123456Z",`
  + `"cy","2027-01-04T09:00:00.000Z","ann","2027-01-04T10:00:00.000Z","","",""`
  + "\r\n"
  + `"'=A","5","'1-2","4.000","50","10000","1400","4.427189","cy","2027-01-04T08:10:00.000Z",`
  + `"cy","2027-01-04T09:00:00.000Z","ann","2027-01-04T10:00:00.000Z",`
  + `"sue","2027-01-04T08:20:00.000Z","Å, ""north"""`
  + "\r\n"

const record_of_d = titles
  + "D,2,BV-1,2.500,100,10000,800,2.529823,ann,2027-01-04T08:00:00.000Z,"
  + "ann,2027-01-04T09:00:00.000Z,cy,2027-01-04T09:00:00.000Z,,,\r\n"

test "an upgrade keeps the sign-offs that stand, with the very sheets that they gave" {
  after_upgrade(:before_kept_sign_offs, [before_sign_offs_were_kept], () => {
    root = scene.signed_in("root")
    bo = scene.hire(root, "bo")
    expect [1, 2, 3, 4].map(id => scene.status_of(bo, "/substations/{id}"))
      == ["signed_off", "open", "open", "signed_off"]

    expect scene.rename(root, "/substations/1", "Ash Road").status() == 204
    expect measure(bo, "/substations/1/valves/1", 1400, 10_000).status() == 201
    expect root.get("/substations/1/sign-offs/1/record.csv").body == record_of_a
    expect root.get("/substations/4/sign-offs/1/record.csv").body == record_of_d
    expect root.get("/substations/4/record.csv").body == record_of_d
    expect [1, 2, 3, 4].map(id => root.get("/substations/{id}/sign-offs").int_at("items.size"))
      == [1, 0, 0, 1]

    expect scene.confirm_revision(bo, "/substations/2", 2).int_at("sign_off") == 1
    expect measure(bo, "/substations/1/valves/1", 800, 10_000).status() == 201
    expect scene.confirm(bo, "/substations/1").body == `{"is_signed_off":false}`
    expect scene.confirm(scene.hire(root, "di"), "/substations/1").int_at("sign_off") == 2
  })
}

// D is signed off, and then reopened by a second valve. The rules are checked after each block.
const before_names_were_kept: List<Sql> = [
  """
    do $$ begin
    insert into st_member (id, name, login_name, stamp)
    values ('a', 'ann', 'ann', 'x'), ('c', 'cy', 'cy', 'x');
    insert into substation values (1, 'C', 0), (2, 'D', 2);
    insert into valve values (1, 2, 'BV-1', 2.5, 100);
    insert into reading values (2, 2, 1, 10000, 800, 'a', '2027-01-04 08:00Z');
    insert into latest_reading values (2, 1, 10000, 800, 'a', '2027-01-04 08:00Z');
    end $$
    """,
  """
    do $$ begin
    insert into confirmation values (2, 'a', '2027-01-04 09:00Z'), (2, 'c', '2027-01-04 09:00Z');
    insert into sign_off values (2, 1, 2, 'a', '2027-01-04 09:00Z', 'c', '2027-01-04 09:00Z');
    insert into sign_off_valve
    values (2, 1, 1, 'BV-1', 2.5, 100, 10000, 800, 'a', '2027-01-04 08:00Z', false);
    update substation set sign_off_count = 1 where id = 2;
    end $$
    """,
  """
    do $$ begin
    insert into valve values (2, 2, 'BV-2', 2.5, 100);
    delete from confirmation;
    insert into reopening values (2, 1, 'a', '2027-01-04 10:00Z', 2, 'addition');
    update substation set revision = 3 where id = 2;
    end $$
    """,
]

test "a sheet from before the upgrade outlasts a rename, whether or not it has been reopened" {
  inserts = before_names_were_kept[..each(2, 3)]
  after_upgrade(:before_renames, inserts, () => {
    root = scene.signed_in("root")
    expect scene.rename(root, "/substations/2", "Ash Road").status() == 204
    expect root.get("/substations/2/sign-offs/1/record.csv").body == record_of_d
  })
}

// Three spellings of one name. The second is signed off, with text that can no longer be sent.
const before_text_had_to_be_plain: List<Sql> = [
  """
    do $$ begin
    insert into st_member (id, name, login_name, stamp)
    values ('a', 'Ann  Berg', 'ann  berg', 'x'), ('c', 'cy', 'cy', 'x'), ('s', 'sue', 'sue', 'x');
    insert into substation values (1, 'Åsen', 0), (2, 'Åsen\u{200b}', 5), (3, 'A\u{30a}sen', 0);
    insert into valve values (1, 2, 'BV-1\u{200b}', 2.5, 100), (2, 2, 'BV-2', 2.5, 100);
    insert into reading select 2, 2 + id, id, 10000, 800, 'a', '2027-01-04 08:00Z' from valve;
    insert into latest_reading select 2, id, 10000, 800, 'a', '2027-01-04 08:00Z' from valve;
    end $$
    """,
  "insert into withdrawal values (2, 2, 's', '2027-01-04 08:20Z', '\u{200b}')",
  """
    do $$ begin
    insert into confirmation values (2, 'a', '2027-01-04 09:00Z'), (2, 'c', '2027-01-04 09:00Z');
    insert into sign_off
    values (2, 1, 5, 'a', '2027-01-04 09:00Z', 'c', '2027-01-04 09:00Z', 'Åsen\u{200b}');
    insert into sign_off_valve
    select 2, 1, id, tag, 2.5, 100, 10000, 800, 'a', '2027-01-04 08:00Z', id = 2 from valve;
    update substation set sign_off_count = 1 where id = 2;
    end $$
    """,
]

fn quoted_row(cells: Str) -> Text { `"` + cells.replace(",", `","`) + "\"\r\n" }

const old_figures = "2.500,100,10000,800,2.529823,Ann  Berg,2027-01-04T08:00:00.000Z,"
  + "Ann  Berg,2027-01-04T09:00:00.000Z,cy,2027-01-04T09:00:00.000Z"

// This is the record that the last build which took such text gave.
const record_with_old_text = titles
  + quoted_row("Åsen\u{200b},5,BV-1\u{200b},{old_figures},,,")
  + quoted_row("Åsen\u{200b},5,BV-2,{old_figures},sue,2027-01-04T08:20:00.000Z,\u{200b}")

test "names, tags and reasons from before they had to be plain stay, and keep working" {
  after_upgrade(:before_plain_text, before_text_had_to_be_plain, () => {
    (root, station) = (scene.signed_in("root"), "/substations/2")
    listed = root.get("/substations")
    expect [0, 1, 2].map(at => listed.text_at("items.{at}.name"))
      == ["A\u{30a}sen", "Åsen", "Åsen\u{200b}"]
    expect root.get(station).text_at("valves.1.withdrawn.reason") == "\u{200b}"
    expect root.get("{station}/record.csv").body == record_with_old_text
    expect root.get("{station}/corrections").int_at("items.size") == 0

    // Only a hash that was made in this run can match a password.
    expect outcome_of([
      "update st_member set stamp = (select stamp from st_member where name = 'root') where id = 'a'",
    ]) == "committed"
    ann = scenarios.as_user("ann")
      .with_login(scene.try_login("Ann  Berg", scene.password_of("root")))
    expect measure(ann, "{station}/valves/1", 800, 10_000).status() == 201
    expect scene.confirm(ann, station).status() == 201
    expect scene.confirm(scene.hire(root, "bo"), station).int_at("sign_off") == 2

    expect scene.rename(root, station, "Åsen North").status() == 204
    expect root.put("{station}/valves/1", scene.valve_body("BV-7")).status() == 204
    expect ann.get("{station}/corrections").text_at("items.0.was.tag") == "BV-1\u{200b}"
    expect root.get("{station}/sign-offs/1/record.csv").body == record_with_old_text
  })
}

const signed_off_with_two_spaces: Sql = """
  insert into st_member (id, name, login_name, stamp) values ('a', 'ann', 'ann', 'x'), ('b', 'bo', 'bo', 'x');
  insert into substation values (1, 'Mill Lane', 2);
  insert into valve values (1, 1, 'BV  1', 2.5, 100);
  with logged as (insert into reading values (1, 2, 1, 10000, 800, 'a', now()))
  insert into latest_reading values (1, 1, 10000, 800, 'a', now());
  insert into confirmation values (1, 'a', now()), (1, 'b', now())
  """

test "a correction has to mend an old tag that's no longer allowed" {
  after_upgrade(:before_kept_sign_offs, [signed_off_with_two_spaces], () => {
    sue = scene.hire(scene.signed_in("root"), "sue", :supervisor)
    (station, valve) = ("/substations/1", "/substations/1/valves/1")
    for tolerance in ["100", "120"] {
      refusal = sue.put(valve, scene.valve_body("BV  1", "2.5", tolerance))
      expect refusal.status() == 400 and refusal.text_at("field") == "tag"
      expect scene.status_of(sue, station) == "signed_off"
    }

    expect sue.put(valve, scene.valve_body("BV 1", "2.5", "120")).status() == 204
    listed = sue.get("{station}/corrections")
    expect listed.int_at("items.size") == 1
    expect listed.json_at("items.0.was") == scene.valve_body("BV  1", "2.500", "100")
    expect listed.json_at("items.0.now") == scene.valve_body("BV 1", "2.500", "120")
  })
}
