// The tables, and the settings of the accounts that are kept in them.
import server/db
import server/idempotency_sql
import server/jobs_sql
import server/members
import server/members_sql
import server/session_sql

// Tablets are shared, so a session that someone forgets to end doesn't outlast their shift.
pub const logins = members_sql.Accounts {
  options: members.Options { lifetime: 12h, idle_timeout: 2h, record_devices: true },
}

pub type Migrations {}

// At startup the server runs any of these that it hasn't run before. To change a table, add a step
// at the end, and never edit one that has run.
pub Migrations is db.Schema {
  steps = [
    db.app_id("995a10f64277e20c"),
    members_sql.create_table,
    session_sql.create_table,
    idempotency_sql.create_table,
    jobs_sql.create_calls_table,  // Invitations need these two.
    members_sql.create_reset_table,
  ]
}
