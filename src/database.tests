// What the database refuses by itself, whichever program asks. Each refusal has to name its rule,
// or another rule or a foreign key could hide that one is missing.
import keys { FakeKeys }
import sql
import server/scenarios
import server/test_db
import ./desk { book_sample, correct, gilt_desk, open_desk, signed_in, with_database, with_server }

with scenarios, Keys, KeyChecks = FakeKeys.with_keys([("DATABASE_URL", "".bytes)])

// Runs the statement in a transaction of its own, and says why it was refused.
fn try_sql(statement: sql.Statement) -> Text {
  with db.Pool = db.new_pool(), db.Db = test_db.of_scene() {
    db.transaction(tx => tx.execute(statement)) catch refusal {
      return "{refusal.code}: {refusal.detail()}"
    }
  }

  "committed"
}

// There's a row in each table.
fn with_whole_trade(scene: fn()) {
  with_server(() => {
    clerk = open_desk()
    trade = book_sample(clerk)
    expect clerk.post("{trade}/amendments", `{"price":99}`).status() == 201
    expect clerk.post("{trade}/cancellation", "").status() == 201
    scene()
  })
}

test "the database itself refuses to change or remove what's recorded" {
  with_whole_trade(() => {
    before = test_db.read_rows()
    expect try_sql("update bond set coupon_rate = 6").contains("rule bond_is_final")
    expect try_sql("update trade set quantity = 1").contains("rule trade_is_final")
    expect try_sql("update amendment set price = 1").contains("rule amendment_is_final")
    expect try_sql("update cancellation set recorded_by = 'x'")
      .contains("rule cancellation_is_final")
    expect try_sql("update entry set amount = 0").contains("rule entry_is_final")
    expect try_sql("delete from cancellation").contains("rule cancellation_is_kept")
    expect try_sql("delete from entry").contains("rule entry_is_kept")

    // These rows are held by the ones that refer to them.
    expect try_sql("delete from bond").contains("trade_bond_id_fkey")
    expect try_sql("delete from trade").contains("entry_trade_id_fkey")
    expect try_sql("delete from amendment").contains("entry_trade_id_amendment_fkey")

    // A rule's trigger raises 55000 here.
    expect try_sql("truncate entry").contains("55000")
    expect try_sql("truncate cancellation").contains("55000")

    expect try_sql("delete from entry where false") == "committed"
    expect test_db.read_rows() == before
  })
}

test "the database itself refuses to move a year, or to take one from a bond" {
  with_server(() => {
    expect gilt_desk().post("/calendars", `{"code":"US"}`).status() == 201
    before = test_db.read_rows()
    expect try_sql("update calendar_year set year = 2028").contains("rule year_stays_put")
    expect try_sql("update calendar_year set calendar = 'US'").contains("rule year_stays_put")
    expect try_sql("delete from calendar_year").contains("rule year_is_kept")
    expect try_sql("truncate calendar_year").contains("55000")
    expect try_sql("delete from calendar").contains("bond_calendar_fkey")
    expect try_sql("update bond set calendar = null").contains("rule bond_is_final")
    expect test_db.read_rows() == before
  })
}

test "an amendment can't be deleted even if no entry refers to it" {
  with_whole_trade(() => {
    spare = try_sql("""
      insert into amendment
      select trade_id, 2, quantity, price, settlement_date, recorded_by, recorded_at from amendment
      """)
    expect spare == "committed"
    expect try_sql("delete from amendment where number = 2").contains("rule amendment_is_kept")
    expect test_db.rows("select number from amendment").size == 2
  })
}

test "an edit is rolled back if the saved history would have a gap" {
  with_server(() => {
    clerk = open_desk()
    trade = book_sample(clerk)

    // Another program leaves a gap in the amendments' numbers.
    stray = try_sql("""
      insert into amendment
      select id, 3, quantity, price, settlement_date, recorded_by, recorded_at from trade
      """)
    expect stray == "committed"
    expect clerk.post("{trade}/cancellation", "").status() == 500
    expect test_db.rows("select number from entry").size == 1
    expect test_db.rows("select trade_id from cancellation").is_empty()
  })
}

// The position of the first migration whose statement has these words.
fn migration_with(words: Str) -> Int {
  Migrations.steps.find_where(step => {
    step.statement().text_if_constant() is some(text) and text.contains(words)
  }) else panic("no migration has those words")
}

fn before_calendars() -> List<db.Step> {
  Migrations.steps[..migration_with("create table calendar")]
}

fn before_corrections() -> List<db.Step> {
  Migrations.steps[..migration_with("alter table bond add column calendar") + 1]
}

test "a trade from before there were calendars shows its coupon, and accrues as it did" {
  old_rows: Sql = """
    insert into bond values (1, 'OLD', 4.25, 'semiannual', 'actual_actual', '2025-06-07', '2035-06-07', 7, 7);
    insert into trade values (1, 'T-1', 1, 10000000, 99.5, '2027-05-31', 'ann', now());
    insert into entry values (1, 1, 'booking', 'accrual', 10000000, 99.5, '2027-05-31', -8173.08, 'ann', now())
    """

  with_database(before_calendars(), [old_rows], () => {
    admin = signed_in("admin")
    expect admin.get("/bonds/OLD").json_at("calendar") == "null"
    trade = admin.get("/trades/1")
    expect trade.text_at("coupon_date") == "2027-06-07" and trade.json_at("is_ex_coupon") == "true"

    saturday = admin.post("/trades/1/amendments", `{"settlement_date":"2027-05-29"}`)
    expect saturday.json_at("net_accrued") == "201991.76"
  })
}

test "a year from before there were corrections can be corrected, unless its trade would change" {
  old_rows: Sql = """
    insert into calendar values ('GB');
    insert into calendar_year values ('GB', 2027, '\{2027-05-31}', 'ann', now());
    insert into bond values (1, 'GILT', 4.25, 'semiannual', 'actual_actual', '2025-06-07', '2035-06-07', 7, 7, 'GB');
    insert into trade values (1, 'T-1', 1, 10000000, 99.5, '2027-05-26', 'ann', now());
    insert into entry values (1, 1, 'booking', 'accrual', 10000000, 99.5, '2027-05-26', -14010.99, 'ann', now())
    """

  with_database(before_corrections(), [old_rows], () => {
    admin = signed_in("admin")
    expect correct(admin, []).text_at("code") == "trade_affected"
    expect correct(admin, ["06-04"]).json_at("years.0.holidays") == `["2027-06-04"]`
  })
}
