// The tables, the rules that the database checks at each commit, and the settings of the accounts.
import server/db
import server/db_group
import server/db_rules
import server/idempotency_sql
import server/jobs_sql
import server/members
import server/members_sql
import server/session_sql

// Tablets are shared, so a session that someone forgets to end doesn't outlast their shift.
pub const logins = members_sql.Accounts {
  options: members.Options {
    names: :custom,  // `accounts.check_name` has the rule.
    lifetime: 12h,
    idle_timeout: 2h,
    max_sessions_per_member: 20,
    record_devices: true,
  },
}

// Two steps below have this in them, so it's never edited either.
const tag_is_free: Literal = """
  not exists (
    select from valve other
    where other.substation_id = new.substation_id and other.tag = new.tag and other.id <> new.id
      and not exists (
        select from withdrawal where substation_id = other.substation_id and valve_id = other.id))
  """

pub type Migrations {}

// At startup the server runs any of these that it hasn't run before. To change a table, add a step
// at the end, and never edit one that has run.
//
// So this list is a history. Each rule in it is in force unless its comment says "No longer in
// force". A build that lacks a step with `block_rollback` can't start once that step has run.
pub Migrations is db.Schema {
  steps = [
    db.app_id("995a10f64277e20c"),
    members_sql.create_table,
    session_sql.create_table,
    idempotency_sql.create_table,
    jobs_sql.create_calls_table,  // Invitations need these two.
    members_sql.create_reset_table,
    db_group.create_table,

    // No longer in force: `unique (substation_id, tag)`, which the two `tag_is_free` rules replace.
    db.step(
      "create_substation",
      """
        create table substation (
          id bigserial primary key,
          name text not null unique,
          revision bigint not null default 0);
        create table valve (
          id bigserial primary key,
          substation_id bigint not null references substation,
          tag text not null,
          design_kv numeric(9, 3) not null check (design_kv between 0.001 and 100000),
          tolerance_permille bigint not null check (tolerance_permille between 0 and 1000),
          unique (substation_id, id),
          unique (substation_id, tag))
        """,
    ),
    db.step(
      "create_reading",
      """
        create table reading (
          substation_id bigint not null,
          revision bigint not null,
          valve_id bigint not null,
          pressure_drop_pa bigint not null check (pressure_drop_pa between 1 and 10000000),
          flow_lph bigint not null check (flow_lph between 0 and 10000000),
          technician_id text not null references st_member,
          recorded_at timestamptz not null,
          primary key (substation_id, revision),
          foreign key (substation_id, valve_id) references valve (substation_id, id));
        create table latest_reading (
          substation_id bigint not null,
          valve_id bigint not null,
          pressure_drop_pa bigint not null check (pressure_drop_pa between 1 and 10000000),
          flow_lph bigint not null check (flow_lph between 0 and 10000000),
          technician_id text not null references st_member,
          recorded_at timestamptz not null,
          primary key (substation_id, valve_id),
          foreign key (substation_id, valve_id) references valve (substation_id, id))
        """,
    ),
    db_rules.on_update("reading_is_never_altered", "reading", "false"),
    db_rules.on_delete("reading_is_never_deleted", "reading", "false"),
    db.step(
      "create_confirmation",
      """
        create table confirmation (
          substation_id bigint not null references substation,
          technician_id text not null references st_member,
          confirmed_at timestamptz not null,
          primary key (substation_id, technician_id))
        """,
    ),
    db.step(
      "create_open_invitation",
      """
        create table open_invitation (
          invitee_id text primary key references st_member,
          inviter_id text not null references st_member)
        """,
    ),
    db.step(
      "index_reading_by_valve",
      """
        create index concurrently if not exists reading_by_valve
        on reading (substation_id, valve_id, revision)
        """,
    ),

    // These rules are `ignorable` because the builds before them kept them too. Later steps have
    // since shut those builds out.
    db_rules.always(
      "latest_reading_is_last_in_log",
      "valve",
      """
        (select (pressure_drop_pa, flow_lph, technician_id, recorded_at) from latest_reading
          where substation_id = valve.substation_id and valve_id = valve.id)
        is not distinct from
        (select (pressure_drop_pa, flow_lph, technician_id, recorded_at) from reading
          where substation_id = valve.substation_id and valve_id = valve.id
          order by revision desc limit 1)
        """,
    ).ignorable(),

    // No longer in force: `confirmed_only_when_balanced_in_use` replaces this rule.
    db_rules.always(
      "confirmed_only_when_balanced",
      "substation",
      """
        case when not exists (select from confirmation where substation_id = substation.id) then true
        else exists (select from valve where substation_id = substation.id) and not exists (
          select from valve where substation_id = substation.id and not exists (
            select from latest_reading
            where substation_id = substation.id and valve_id = valve.id
              and 100000::numeric * flow_lph * flow_lph
                between valve.design_kv * valve.design_kv * pressure_drop_pa
                  * (1000 - valve.tolerance_permille) * (1000 - valve.tolerance_permille)
                and valve.design_kv * valve.design_kv * pressure_drop_pa
                  * (1000 + valve.tolerance_permille) * (1000 + valve.tolerance_permille)))
        end
        """,
    ).ignorable(),
    db_rules.on_insert(
      "at_most_two_confirmations",
      "confirmation",
      "(select count(*) from confirmation where substation_id = new.substation_id) <= 2",
    ).ignorable(),
    db_rules.on_update("confirmation_is_never_altered", "confirmation", "false").ignorable(),
    db_rules.on_insert(
      "reading_voids_confirmations",
      "reading",
      "not exists (select from confirmation where substation_id = new.substation_id)",
    ).ignorable(),
    db_rules.on_update(
      "correction_voids_confirmations",
      "valve",
      "not exists (select from confirmation where substation_id = new.substation_id)",
    ).ignorable(),
    db_rules.on_update("revision_never_falls", "substation", "new.revision >= old.revision")
      .ignorable(),

    // An older build would leave such confirmations again, so it mustn't start.
    db.step(
      "void_waiting_confirmations_of_disabled",
      """
        delete from confirmation
        where technician_id in (select id from st_member where disabled)
          and substation_id in (select substation_id from confirmation group by 1 having count(*) < 2)
        """,
    ).block_rollback(),
    db.step(
      "index_confirmation_by_technician",
      "create index concurrently if not exists confirmation_by_technician on confirmation (technician_id)",
    ),
    db_rules.always(
      "disabled_only_in_a_sign_off",
      "confirmation",
      """
        not exists (select from st_member where id = confirmation.technician_id and disabled)
        or exists (
          select from confirmation other
          where other.substation_id = confirmation.substation_id
            and other.technician_id <> confirmation.technician_id)
        """,
    ),
    db_rules.on_insert(
      "confirmed_only_while_enabled",
      "confirmation",
      """
        not exists (
          select from confirmation join st_member on st_member.id = confirmation.technician_id
          where confirmation.substation_id = new.substation_id and st_member.disabled)
        """,
    ),

    // An older build would show a withdrawn valve as any other, so it mustn't start.
    db.step(
      "create_withdrawal",
      """
        create table withdrawal (
          substation_id bigint not null,
          valve_id bigint not null,
          supervisor_id text not null references st_member,
          withdrawn_at timestamptz not null,
          reason text not null,
          primary key (substation_id, valve_id),
          foreign key (substation_id, valve_id) references latest_reading)
        """,
    ).block_rollback(),

    // A withdrawn valve's tag is free, which a unique index can't say. An `always` rule would
    // compare every pair of valves that have had the tag.
    db.step(
      "index_valve_by_tag",
      "create index concurrently if not exists valve_by_tag on valve (substation_id, tag)",
    ),
    db_rules.on_insert("tag_is_free_when_added", "valve", tag_is_free),
    db_rules.on_update("tag_is_free_when_corrected", "valve", tag_is_free),
    db.step("drop_unique_tag", "alter table valve drop constraint valve_substation_id_tag_key"),

    // This is the tolerance rule, for the valves that aren't withdrawn. It's squared so that it's
    // exact, and worked out apart from src/kv.stet.
    db_rules.always(
      "confirmed_only_when_balanced_in_use",
      "substation",
      """
        case when not exists (select from confirmation where substation_id = substation.id) then true
        else exists (
          select from valve where substation_id = substation.id and not exists (
            select from withdrawal where substation_id = substation.id and valve_id = valve.id))
        and not exists (
          select from valve where substation_id = substation.id and not exists (
            select from withdrawal where substation_id = substation.id and valve_id = valve.id)
          and not exists (
            select from latest_reading
            where substation_id = substation.id and valve_id = valve.id
              and 100000::numeric * flow_lph * flow_lph
                between valve.design_kv * valve.design_kv * pressure_drop_pa
                  * (1000 - valve.tolerance_permille) * (1000 - valve.tolerance_permille)
                and valve.design_kv * valve.design_kv * pressure_drop_pa
                  * (1000 + valve.tolerance_permille) * (1000 + valve.tolerance_permille)))
        end
        """,
    ),
    db_rules.drop("confirmed_only_when_balanced"),
    db_rules.on_update("withdrawal_is_never_altered", "withdrawal", "false"),
    db_rules.on_delete("withdrawal_is_never_deleted", "withdrawal", "false"),
    db_rules.on_insert(
      "withdrawal_voids_confirmations",
      "withdrawal",
      "not exists (select from confirmation where substation_id = new.substation_id)",
    ),
    db_rules.on_update(
      "withdrawn_valve_is_never_altered",
      "valve",
      "not exists (select from withdrawal where substation_id = old.substation_id and valve_id = old.id)",
    ),
    db_rules.on_insert(
      "withdrawn_valve_is_never_read",
      "reading",
      """
        not exists (
          select from withdrawal where substation_id = new.substation_id and valve_id = new.valve_id)
        """,
    ),

    // An older build would sign off and reopen without a trace, so it mustn't start.
    //
    // The technicians have no foreign key. It would lock the first one's account while the
    // substation is locked, and disabling them takes those two locks in the other order.
    db.step(
      "create_sign_off",
      """
        alter table substation add column sign_off_count bigint not null default 0;
        create table sign_off (
          substation_id bigint not null references substation,
          number bigint not null,
          revision bigint not null,
          first_id text not null,
          first_at timestamptz not null,
          second_id text not null check (second_id <> first_id),
          second_at timestamptz not null,
          primary key (substation_id, number),
          unique (substation_id, revision))
        """,
    ).block_rollback(),

    // Each valve as it was at a sign-off. A withdrawal never changes, so it needs no copy.
    db.step(
      "create_sign_off_valve",
      """
        create table sign_off_valve (
          substation_id bigint not null,
          number bigint not null,
          valve_id bigint not null,
          tag text not null,
          design_kv numeric(9, 3) not null,
          tolerance_permille bigint not null,
          pressure_drop_pa bigint not null,
          flow_lph bigint not null,
          technician_id text not null,
          recorded_at timestamptz not null,
          is_withdrawn boolean not null,
          primary key (substation_id, number, valve_id),
          foreign key (substation_id, number) references sign_off)
        """,
    ),

    // The valve has no foreign key, since one that was added may be removed again.
    db.step(
      "create_reopening",
      """
        create table reopening (
          substation_id bigint not null,
          number bigint not null,
          person_id text not null references st_member,
          reopened_at timestamptz not null,
          valve_id bigint not null,
          cause text not null check (cause in ('reading', 'addition', 'correction', 'withdrawal')),
          primary key (substation_id, number),
          foreign key (substation_id, number) references sign_off)
        """,
    ),
    db.step(
      "keep_standing_sign_offs",
      """
        insert into sign_off
        select id, 1, revision,
          first.technician_id, first.confirmed_at, second.technician_id, second.confirmed_at
        from confirmation first join confirmation second using (substation_id)
          join substation on substation.id = substation_id
        where (first.confirmed_at, first.technician_id) < (second.confirmed_at, second.technician_id);
        insert into sign_off_valve
        select sign_off.substation_id, number, valve_id, tag, design_kv, tolerance_permille,
          pressure_drop_pa, flow_lph, technician_id, recorded_at, withdrawn_at is not null
        from sign_off join latest_reading using (substation_id)
          left join withdrawal using (substation_id, valve_id)
          join valve on valve.id = valve_id;
        update substation set sign_off_count = 1 where id in (select substation_id from sign_off)
        """,
    ),
    db_rules.always(
      "signed_off_until_reopened",
      "substation",
      """
        sign_off_count = (select coalesce(max(number), 0) from sign_off where substation_id = substation.id)
        and case when sign_off_count = 0 or exists (
          select from reopening where substation_id = substation.id and number = substation.sign_off_count)
        then (select count(*) from confirmation where substation_id = substation.id) < 2
        else 2 = (
          select count(*) from sign_off, confirmation
          where sign_off.substation_id = substation.id and confirmation.substation_id = substation.id
            and sign_off.number = substation.sign_off_count and sign_off.revision = substation.revision
            and (confirmation.technician_id, confirmation.confirmed_at)
              in ((sign_off.first_id, sign_off.first_at), (sign_off.second_id, sign_off.second_at)))
        end
        """,
    ),

    // A new sign-off stands, so the rule above compares it with the confirmations.
    db_rules.on_insert(
      "sign_off_is_the_next",
      "sign_off",
      """
        new.number - 1 = (
          select coalesce(max(number), 0) from reopening where substation_id = new.substation_id)
        """,
    ),
    db_rules.on_insert(
      "sign_off_has_every_valve",
      "sign_off",
      """
        (select count(*) from sign_off_valve where substation_id = new.substation_id and number = new.number)
        = (select count(*) from valve where substation_id = new.substation_id)
        """,
    ),
    db_rules.on_insert(
      "sign_off_valve_is_as_it_stands",
      "sign_off_valve",
      """
        not exists (select from reopening where substation_id = new.substation_id and number = new.number)
        and (new.tag, new.design_kv, new.tolerance_permille) = (
          select tag, design_kv, tolerance_permille from valve
          where substation_id = new.substation_id and id = new.valve_id)
        and (new.pressure_drop_pa, new.flow_lph, new.technician_id, new.recorded_at) = (
          select pressure_drop_pa, flow_lph, technician_id, recorded_at from latest_reading
          where substation_id = new.substation_id and valve_id = new.valve_id)
        and new.is_withdrawn = exists (
          select from withdrawal where substation_id = new.substation_id and valve_id = new.valve_id)
        """,
    ),

    // No longer in force: `named_sign_off_is_never_altered` replaces this rule.
    db_rules.on_update("sign_off_is_never_altered", "sign_off", "false"),

    db_rules.on_delete("sign_off_is_never_deleted", "sign_off", "false"),
    db_rules.on_update("sign_off_valve_is_never_altered", "sign_off_valve", "false"),
    db_rules.on_delete("sign_off_valve_is_never_deleted", "sign_off_valve", "false"),
    db_rules.on_update("reopening_is_never_altered", "reopening", "false"),
    db_rules.on_delete("reopening_is_never_deleted", "reopening", "false"),

    // This takes the place of a foreign key. The log has one for whoever measured.
    db_rules.on_delete(
      "signer_is_never_deleted",
      "st_member",
      "not exists (select from sign_off where old.id in (first_id, second_id))",
    ),

    // A sheet keeps the name that it was made with. No substation has been renamed before this, so
    // that's its present one. The rule is only lifted to fill that in.
    //
    // An older build would put a new name on an old sheet, so it mustn't start.
    db_rules.drop("sign_off_is_never_altered"),
    db.step(
      "add_sign_off_name",
      """
        alter table sign_off add column name text;
        update sign_off set name = substation.name from substation where substation.id = substation_id;
        set constraints all immediate;
        alter table sign_off alter column name set not null
        """,
    ).block_rollback(),
    db_rules.on_update("named_sign_off_is_never_altered", "sign_off", "false"),
    db_rules.on_insert(
      "sign_off_has_the_present_name",
      "sign_off",
      "new.name = (select name from substation where id = new.substation_id)",
    ),

    // Each key that a reading was accepted under, with the verdict that its technician was told.
    //
    // An older build would take a late retry for a new reading, so it mustn't start.
    db.step(
      "create_reading_key",
      """
        create table reading_key (
          technician_id text not null,
          key_hash bytea not null,
          substation_id bigint not null,
          revision bigint not null,
          derived_kv numeric not null,
          is_within_tolerance boolean not null,
          primary key (technician_id, key_hash),
          foreign key (substation_id, revision) references reading)
        """,
    ).block_rollback(),
    db_rules.on_update("reading_key_is_never_altered", "reading_key", "false"),
    db_rules.on_delete("reading_key_is_never_deleted", "reading_key", "false"),

    // The valve has no foreign key, since its corrections stay if it's removed.
    //
    // An older build would correct a valve without a trace, so it mustn't start.
    db.step(
      "create_correction",
      """
        create table correction (
          substation_id bigint not null references substation,
          revision bigint not null,
          valve_id bigint not null,
          supervisor_id text not null references st_member,
          corrected_at timestamptz not null,
          was_tag text not null,
          was_design_kv numeric(9, 3) not null,
          was_tolerance_permille bigint not null,
          tag text not null,
          design_kv numeric(9, 3) not null,
          tolerance_permille bigint not null,
          primary key (substation_id, revision),
          check ((was_tag, was_design_kv, was_tolerance_permille) <> (tag, design_kv, tolerance_permille)))
        """,
    ).block_rollback(),
    db_rules.on_update("correction_is_never_altered", "correction", "false"),
    db_rules.on_delete("correction_is_never_deleted", "correction", "false"),
    db_rules.on_update(
      "valve_changes_only_by_a_correction",
      "valve",
      """
        exists (
          select from correction made
          where made.substation_id = new.substation_id and made.valve_id = new.id
            and made.revision = (select revision from substation where id = new.substation_id)
            and (made.was_tag, made.was_design_kv, made.was_tolerance_permille)
              = (old.tag, old.design_kv, old.tolerance_permille)
            and (made.tag, made.design_kv, made.tolerance_permille)
              = (new.tag, new.design_kv, new.tolerance_permille))
        """,
    ),
  ]
}
