// The tables.
import server/db
import server/idempotency_sql
import server/members_sql
import server/session_sql

pub type Migrations {}

// At startup the server runs any of these that it hasn't run before. To change a table, add a step
// at the end, and never edit one that has run.
pub Migrations is db.Schema {
  steps = [
    db.app_id("12e61f5da2e2dab5"),
    idempotency_sql.create_table,
    members_sql.create_table,
    session_sql.create_table,
  ]
}
