// Each trade is for 10,000,000 at 99.5.
import keys { FakeKeys }
import sql
import server/scenarios { Reply, TestClient, move_clock }
import ./bodies {
  BondBody, TradeBody, gb_2027, gb_2028, gilt_trade, january_gilt, sample_gilt, year_of,
}
import ./desk {
  book_gilt, correct, entry_amounts, gilt_desk, hire, issue_key, listed_texts, move_to, net_accrued,
  outcome, send_bond, send_trade, signed_in, stored, with_database, with_server,
}
import ./database
import ./samples { first_days, holidays_2027 }

with scenarios, Keys, KeyChecks = FakeKeys.with_keys([("DATABASE_URL", "".bytes)])

fn usual_and(extra: [Text]) -> List<Text> { holidays_2027 + extra }

fn ex_dates(client: TestClient, year: Int = 2027) -> List<Text> {
  listed_texts(client.get("/bonds/GILT/coupons?year={year}"), "ex_coupon_date")
}

test "a holiday that's declared late moves the ex-coupon date, and can't be settled on" {
  with_server(() => {
    clerk = gilt_desk()
    corrected = correct(clerk, usual_and(["06-04"]))
    expect corrected.status() == 200 and corrected.body == clerk.get("/calendars/GB").body
    expect corrected.json_at("years.0.holidays")
      == `["2027-01-01","2027-03-26","2027-03-29","2027-05-03","2027-05-31","2027-06-04",`
        + `"2027-08-30","2027-12-27","2027-12-28"]`
    expect ex_dates(clerk) == ["2027-05-25", "2027-11-26"]
    expect net_accrued(book_gilt(clerk, "2027-05-24")) == "196153.85"
    expect net_accrued(book_gilt(clerk, "2027-05-25")) == "-15178.57"
    expect outcome(book_gilt(clerk, "2027-06-04")) == "422 not_a_business_day"
  })
}

test "a holiday that was mistyped is replaced" {
  with_server(() => {
    clerk = hire("ann", "clerk")
    _ = clerk.post("/calendars", `{"code":"GB"}`)
    mistyped = usual_and(["05-24"]).filter(day => day != "05-31")
    _ = clerk.post("/calendars/GB/years", year_of(2027, mistyped))
    _ = send_bond(clerk, sample_gilt)
    expect ex_dates(clerk)[0] == "2027-05-27"
    expect outcome(book_gilt(clerk, "2027-05-24")) == "422 not_a_business_day"

    expect correct(clerk, holidays_2027).status() == 200
    expect ex_dates(clerk)[0] == "2027-05-26"
    expect net_accrued(book_gilt(clerk, "2027-05-24")) == "196153.85"
    expect outcome(book_gilt(clerk, "2027-05-31")) == "422 not_a_business_day"
  })
}

test "a trade that was booked before a correction is amended by the corrected holidays" {
  with_server(() => {
    clerk = gilt_desk()
    expect net_accrued(book_gilt(clerk, "2027-03-01")) == "98076.92"
    expect correct(clerk, usual_and(["06-04", "11-30"])).status() == 200
    expect outcome(move_to(clerk, "2027-11-30")) == "422 not_a_business_day"

    amended = move_to(clerk, "2027-11-25")
    expect net_accrued(amended) == "-13934.43" and amended.int_at("amendments") == 1
    expect amended.json_at("is_ex_coupon") == "true"
    expect stored(entry_amounts) == ["98076.92", "-98076.92", "-13934.43"]
  })
}

test "a correction reaches the next year's coupon, but changes no other year or calendar" {
  with_server(() => {
    clerk = gilt_desk(january_gilt)
    next_year = clerk.post("/calendars/GB/years", gb_2028()).json_at("years.1")
    _ = clerk.post("/calendars", `{"code":"GB2"}`)
    other = clerk.post("/calendars/GB2/years", gb_2027()).body

    expect correct(hire("bob", "clerk"), usual_and(["12-31"])).status() == 200
    expect ex_dates(clerk, 2028) == ["2027-12-23", "2028-06-28"]
    expect net_accrued(book_gilt(clerk, "2027-12-23")) == "-17323.37"
    expect clerk.get("/calendars/GB").json_at("years.1") == next_year
    expect clerk.get("/calendars/GB2").body == other
  })
}

test "a correction is recorded as its sender's, unless it has the same dates" {
  with_server(() => {
    before = gilt_desk().get("/calendars/GB").body
    bob = hire("bob", "clerk")
    move_clock(2h)
    same = correct(bob, holidays_2027.reversed())
    expect same.status() == 200 and same.body == before and bob.get("/calendars/GB").body == before

    emptied = correct(bob, [])
    expect emptied.json_at("years.0.holidays") == "[]"
    expect emptied.text_at("years.0.recorded_by") == "bob"
    expect emptied.text_at("years.0.recorded_at").starts_with("2027-03-01T11:")
    expect ex_dates(bob)[0] == "2027-05-27"
    expect net_accrued(book_gilt(bob, "2027-05-31")) == "-8173.08"

    fullest = correct(signed_in("admin"), first_days(100))
    expect fullest.int_at("years.0.holidays.size") == 100
    expect fullest.text_at("years.0.recorded_by") == "admin"
  })
}

test "a correction that's refused changes nothing" {
  with_server(() => {
    clerk = gilt_desk()
    (before, path) = (clerk.get("/calendars/GB").body, "/calendars/GB/years/2027")
    for body in [`{"holidays":["2028-01-03"]}`, `{}`, `{"holidays":null}`] {
      expect clerk.put(path, body).status() == 400
    }

    expect correct(clerk, ["01-01", "01-01"]).status() == 400
    expect correct(clerk, first_days(101)).status() == 400
    expect correct(clerk, ["01-01", "01-01"], code: "XX").status() == 400
    for year in [2028, 1899, 2201] { expect correct(clerk, [], year).status() == 404 }
    expect correct(clerk, [], code: "XX").status() == 404
    expect correct(hire("bo", "auditor"), []).status() == 403
    expect correct(issue_key().1, []).status() == 401
    expect outcome(clerk.post("/calendars/GB/years", year_of(2027, []))) == "409 year_entered"
    expect clerk.delete(path).status() == 405
    expect clerk.get("/calendars/GB").body == before
  })
}

// ## Trades that are already booked

// The correction has to be refused because of that trade, and change nothing.
fn expect_affected(clerk: TestClient, trade: Int, holidays: [Text], year: Int = 2027) {
  before = (clerk.get("/calendars/GB").body, clerk.get("/trades").body)
  reply = correct(clerk, holidays, year)
  expect outcome(reply) == "409 trade_affected"
  expect reply.text_at("error").starts_with("trade {trade} ")
  expect (clerk.get("/calendars/GB").body, clerk.get("/trades").body) == before
}

test "a correction can't shut a live trade's day, or move it into or out of an ex-coupon period" {
  with_server(() => {
    clerk = gilt_desk()
    expect net_accrued(book_gilt(clerk, "2027-05-25")) == "197321.43"
    expect net_accrued(book_gilt(clerk, "2027-05-26")) == "-14010.99"
    expect net_accrued(book_gilt(clerk, "2027-06-07")) == "0.00"
    expect_affected(clerk, 1, usual_and(["06-04"]))
    expect_affected(clerk, 2, [])
    expect_affected(clerk, 3, usual_and(["06-07"]))
    expect_affected(clerk, 1, usual_and(["06-07", "06-04"]))

    // As many business days are left before the coupon, and 5 June is a Saturday.
    expect correct(clerk, ["06-04", "06-05"]).status() == 200
    expect stored(entry_amounts) == ["197321.43", "-14010.99", "0.00"]
  })
}

test "a correction is held up by a trade in the year before, whose coupon it counts back from" {
  with_server(() => {
    clerk = gilt_desk(january_gilt)
    _ = clerk.post("/calendars/GB/years", gb_2028())
    expect net_accrued(book_gilt(clerk, "2027-12-24")) == "-16168.48"
    expect_affected(clerk, 1, [], 2028)
    expect correct(clerk, ["01-04"], 2028).status() == 200
  })
}

test "only a trade's latest terms hold a correction up, and its earlier entries stay" {
  with_server(() => {
    clerk = gilt_desk()
    expect net_accrued(book_gilt(clerk, "2027-05-25")) == "197321.43"
    expect net_accrued(move_to(clerk, "2027-05-24")) == "196153.85"
    expect_affected(clerk, 1, usual_and(["05-24"]))
    expect correct(clerk, usual_and(["06-04"])).status() == 200

    expect net_accrued(move_to(clerk, "2027-05-25")) == "-15178.57"
    expect stored(entry_amounts)
      == ["197321.43", "-197321.43", "196153.85", "-196153.85", "-15178.57"]
  })
}

test "a cancelled trade holds no correction up, and shows its coupon by the new holidays" {
  with_server(() => {
    clerk = gilt_desk()
    expect net_accrued(book_gilt(clerk, "2027-05-25")) == "197321.43"
    expect clerk.post("/trades/1/cancellation", "").json_at("is_ex_coupon") == "false"
    expect correct(clerk, usual_and(["05-25", "06-04"])).status() == 200
    expect clerk.get("/trades/1").json_at("is_ex_coupon") == "true"
    expect stored(entry_amounts) == ["197321.43", "-197321.43"]
  })
}

test "a trade that accrues 0.00 either way can be moved into an ex-coupon period" {
  with_server(() => {
    clerk = gilt_desk(BondBody { ..sample_gilt, coupon_rate: 0.5 })
    booked = send_trade(clerk, TradeBody { ..gilt_trade("2027-05-25"), quantity: 1 })
    expect net_accrued(booked) == "0.00" and booked.json_at("is_ex_coupon") == "false"
    expect correct(clerk, usual_and(["06-04"])).status() == 200
    expect clerk.get("/trades/1").json_at("is_ex_coupon") == "true"
      and stored(entry_amounts) == ["0.00"]
  })
}

test "a correction goes by every bond that names its calendar, and by no other" {
  with_server(() => {
    clerk = gilt_desk()
    _ = clerk.post("/calendars", `{"code":"GB2"}`)
    _ = clerk.post("/calendars/GB2/years", gb_2027())
    for bond in [
      BondBody { ..sample_gilt, code: "PLAIN", calendar: none },
      BondBody { ..sample_gilt, code: "OTHER", calendar: "GB2" },
      BondBody { ..sample_gilt, code: "SECOND", calendar: "GB" },
    ] {
      _ = send_bond(clerk, bond)
      expect net_accrued(send_trade(clerk, gilt_trade("2027-05-25", bond.code))) == "197321.43"
    }

    expect_affected(clerk, 3, usual_and(["05-25", "06-04"]))
    _ = clerk.post("/trades/3/cancellation", "")
    expect correct(clerk, usual_and(["05-25", "06-04"])).status() == 200
  })
}

// Trade N is in bond N, and only bonds 999 and up name GB. The last trade is from after a restore.
const many_bonds: Sql = """
  insert into calendar values ('GB');
  insert into calendar_year values ('GB', 2027, '\{2027-05-31}', 'ann', now());
  insert into bond
    select i, 'M' || i, 4.25, 'semiannual', 'actual_actual', '2025-06-07', '2035-06-07', 7, 7,
      case when i >= 999 then 'GB' end
    from generate_series(1, 2001) i;
  insert into trade
    select case when i < 2001 then i else 180000000000000 end, 'M' || i, i, 10000000, 99.5,
      case when i <= 1001 or i >= 2000 then date '2027-05-25' else '2027-03-01' end, 'ann', now()
    from generate_series(2001, 1, -1) i;
  insert into entry
    select id, 1, 'booking', 'accrual', quantity, price, settlement_date,
      case when settlement_date = '2027-05-25' then 197321.43 else 98076.92 end, 'ann', now()
    from trade
  """

test "a correction names each trade in its way in turn, on both sides of a batch's end" {
  with_database(database.Migrations.steps, [many_bonds], () => {
    admin = signed_in("admin")
    for trade in [999, 1000, 1001, 2000, 180_000_000_000_000] {
      expect_affected(admin, trade, usual_and(["06-04"]))
      expect net_accrued(admin.post("/trades/{trade}/cancellation", "")) == "0.00"
    }

    expect correct(admin, usual_and(["06-04"])).status() == 200
  })
}
