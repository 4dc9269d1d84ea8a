// The tables.
import server/api_keys_sql
import server/db
import server/db_group
import server/db_rules
import server/idempotency_sql
import server/members_sql
import server/session_sql

pub type Migrations {}

// At startup the server runs any of these that it hasn't run before. To change a table, add a step
// at the end, and never edit one that has run.
pub Migrations is db.Schema {
  steps = [
    db.app_id("12e61f5da2e2dab5"),
    idempotency_sql.create_table,
    members_sql.create_table,
    session_sql.create_table,
    db_group.create_table,
    db.step(
      "create_bond",
      """
        create table bond (
          id bigserial primary key,
          code text not null unique,
          coupon_rate numeric(9, 6) not null,
          frequency text not null,
          day_count text not null,
          issue_date date not null,
          maturity_date date not null,
          coupon_day integer not null,
          ex_coupon_days integer not null)
        """,
    ),
    db_rules.on_update("bond_is_final", "bond", "false"),
    db.step(
      "create_trade_and_entry",
      """
        create table trade (
          id bigserial primary key,
          reference text not null unique,
          bond_id bigint not null references bond,
          quantity bigint not null,
          price numeric(15, 8) not null,
          settlement_date date not null,
          recorded_by text not null,
          recorded_at timestamptz not null);
        create index trade_by_bond on trade (bond_id);
        create table entry (
          trade_id bigint not null references trade,
          number bigint not null,
          event text not null,
          kind text not null,
          quantity bigint not null,
          price numeric(15, 8) not null,
          settlement_date date not null,
          amount numeric(15, 2) not null,
          recorded_by text not null,
          recorded_at timestamptz not null,
          primary key (trade_id, number))
        """,
    ),
    db_rules.on_update("trade_is_final", "trade", "false"),
    db_rules.on_update("entry_is_final", "entry", "false"),
    db_rules.on_delete("entry_is_kept", "entry", "false"),
    db.step(
      "create_amendment",
      """
        create table amendment (
          trade_id bigint not null references trade,
          number bigint not null,
          quantity bigint not null,
          price numeric(15, 8) not null,
          settlement_date date not null,
          recorded_by text not null,
          recorded_at timestamptz not null,
          primary key (trade_id, number));
        alter table entry add column amendment bigint,
          add foreign key (trade_id, amendment) references amendment
        """,
    ),
    db_rules.on_update("amendment_is_final", "amendment", "false"),
    db_rules.on_delete("amendment_is_kept", "amendment", "false"),
    db.step(
      "create_cancellation",
      """
        create table cancellation (
          trade_id bigint primary key references trade,
          recorded_by text not null,
          recorded_at timestamptz not null)
        """,
    ),
    db_rules.on_update("cancellation_is_final", "cancellation", "false"),
    db_rules.on_delete("cancellation_is_kept", "cancellation", "false"),
    api_keys_sql.create_table,
    db.step(
      "create_calendar",
      """
        create table calendar (code text primary key);
        create table calendar_year (
          calendar text not null references calendar on delete cascade,
          year integer not null,
          holidays date[] not null,
          recorded_by text not null,
          recorded_at timestamptz not null,
          primary key (calendar, year))
        """,
    ),
    db_rules.on_update("year_is_final", "calendar_year", "false"),
    db_rules.on_delete(
      "year_is_kept",
      "calendar_year",
      "not exists (select 1 from calendar where calendar.code = old.calendar)",
    ),

    // An older build would count these bonds' ex-coupon days as calendar days, so it mustn't start.
    db.step(
      "add_bond_calendar",
      """
        alter table bond add column calendar text references calendar;
        create index bond_by_calendar on bond (calendar)
        """,
    ).block_rollback(),

    // A year's holidays can be corrected, but moving its row would be as bad as deleting it.
    db_rules.on_update(
      "year_stays_put",
      "calendar_year",
      "new.calendar = old.calendar and new.year = old.year",
    ),
    db_rules.drop("year_is_final"),

    // This runs at the first start after each restore. It goes by the clock, since a fixed jump
    // would give the same ids again if a backup were restored twice. They have 15 digits until
    // 2286.
    db.clear_in_copies("""
      select setval('trade_id_seq', greatest(
        nextval('trade_id_seq'), (extract(epoch from now()) * 100000)::bigint))
      """),
  ]
}
