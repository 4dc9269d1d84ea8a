// The tables.
import server/db
import server/db_rules
import server/idempotency_sql
import server/members_sql
import server/session_sql

pub type Migrations {}

// At startup the server runs any of these that it hasn't run before. To change a table, add a step
// at the end, and never edit one that has run.
pub Migrations is db.Schema {
  steps = [
    db.app_id("12e61f5da2e2dab5"),
    idempotency_sql.create_table,
    members_sql.create_table,
    session_sql.create_table,
    db.step(
      "create_bond",
      """
        create table bond (
          id bigserial primary key,
          code text not null unique,
          coupon_rate numeric(9, 6) not null,
          frequency text not null,
          day_count text not null,
          issue_date date not null,
          maturity_date date not null,
          coupon_day integer not null,
          ex_coupon_days integer not null)
        """,
    ),
    db_rules.on_update("bond_is_final", "bond", "false"),
  ]
}
