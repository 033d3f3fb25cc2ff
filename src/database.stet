// The tables, and the settings of the accounts that are kept in them.
import server/db
import server/db_group
import server/idempotency_sql
import server/jobs_sql
import server/members
import server/members_sql
import server/session_sql

// Tablets are shared, so a session that someone forgets to end doesn't outlast their shift.
pub const logins = members_sql.Accounts {
  options: members.Options { lifetime: 12h, idle_timeout: 2h, record_devices: true },
}

pub type Migrations {}

// At startup the server runs any of these that it hasn't run before. To change a table, add a step
// at the end, and never edit one that has run.
pub Migrations is db.Schema {
  steps = [
    db.app_id("995a10f64277e20c"),
    members_sql.create_table,
    session_sql.create_table,
    idempotency_sql.create_table,
    jobs_sql.create_calls_table,  // Invitations need these two.
    members_sql.create_reset_table,
    db_group.create_table,
    db.step(
      "create_substation",
      """
        create table substation (
          id bigserial primary key,
          name text not null unique,
          revision bigint not null default 0);
        create table valve (
          id bigserial primary key,
          substation_id bigint not null references substation,
          tag text not null,
          design_kv numeric(9, 3) not null check (design_kv between 0.001 and 100000),
          tolerance_permille bigint not null check (tolerance_permille between 0 and 1000),
          unique (substation_id, id),
          unique (substation_id, tag))
        """,
    ),
  ]
}
