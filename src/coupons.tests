// Scenes about bonds that name a calendar. Each trade is for 10,000,000 at 99.5.
import keys { FakeKeys }
import server/scenarios { Reply, TestClient }
import server/test_db
import ./bodies { BondBody, gb_2028, gilt_trade, january_gilt, sample_gilt, year_of }
import ./desk {
  book_gilt, gilt_desk, hire, issue_key, listed_texts, move_to, net_accrued, outcome, send_bond,
  send_trade, with_server,
}

with scenarios, Keys, KeyChecks = FakeKeys.with_keys([("DATABASE_URL", "".bytes)])

// A trade's `net_accrued`, `coupon_date` and `is_ex_coupon`.
fn shown(reply: Reply, at: Str = "") -> Text {
  (amount, coupon) = (reply.json_at("{at}net_accrued"), reply.text_at("{at}coupon_date"))
  "{amount} {coupon} {reply.json_at("{at}is_ex_coupon")}"
}

fn shown_by_edit(reply: Reply) -> Text {
  expect reply.status() == 201
  shown(reply)
}

fn ask(client: TestClient, year: Int) -> Reply { client.get("/bonds/GILT/coupons?year={year}") }

fn listed(client: TestClient, year: Int) -> List<Text> {
  reply = ask(client, year)
  List.filled_by(reply.int_at("items.size"), at => {
    "{reply.text_at("items.{at}.coupon_date")} from {reply.text_at("items.{at}.ex_coupon_date")}"
  })
}

fn lacks(reply: Reply, year: Int) -> Bool {
  outcome(reply) == "422 holidays_missing" and reply.text_at("error").contains("{year}")
}

test "a gilt goes ex-coupon seven business days before each coupon" {
  with_server(() => {
    clerk = gilt_desk()
    expect listed(clerk, 2027) == ["2027-06-07 from 2027-05-26", "2027-12-07 from 2027-11-26"]
    expect shown_by_edit(book_gilt(clerk, "2027-05-25")) == "197321.43 2027-06-07 false"
    expect shown_by_edit(move_to(clerk, "2027-05-26")) == "-14010.99 2027-06-07 true"
    expect shown_by_edit(move_to(clerk, "2027-11-25")) == "198565.57 2027-12-07 false"
    expect shown_by_edit(move_to(clerk, "2027-11-26")) == "-12773.22 2027-12-07 true"
    expect shown_by_edit(clerk.post("/trades/1/cancellation", "")) == "0.00 2027-12-07 true"
  })
}

test "settlement is refused for the first reason that applies, and posts nothing" {
  with_server(() => {
    clerk = gilt_desk()
    _ = shown_by_edit(book_gilt(clerk, "2027-05-25"))
    for (day, code) in [
      ("2027-05-31", "not_a_business_day"),  // A holiday.
      ("2027-05-29", "not_a_business_day"),  // A Saturday.
      ("2027-12-11", "holidays_missing"),    // A Saturday.
      ("2025-06-01", "not_outstanding"),     // A Sunday.
    ] {
      expect outcome(move_to(clerk, day)) == "422 {code}"
      expect outcome(book_gilt(clerk, day)) == "422 {code}"
    }

    expect lacks(move_to(clerk, "2026-12-08"), 2026) and lacks(move_to(clerk, "2028-12-08"), 2028)
    expect test_db.rows("select number from entry").size == 1

    amended = move_to(clerk, "2027-06-07")
    expect shown_by_edit(amended) == "0.00 2027-12-07 false" and amended.int_at("amendments") == 1
  })
}

test "a booking that lacked a year can be sent again once that's entered" {
  with_server(() => {
    clerk = gilt_desk()
    sender = clerk.with_header("idempotency-key", "booking 1")
    expect lacks(book_gilt(sender, "2027-12-08"), 2028) and lacks(ask(clerk, 2028), 2028)
    expect clerk.post("/calendars/GB/years", gb_2028()).status() == 201
    expect shown_by_edit(book_gilt(sender, "2027-12-08")) == "1161.20 2028-06-07 false"
  })
}

test "an ex-coupon period can start in the year before its coupon" {
  with_server(() => {
    clerk = gilt_desk(january_gilt)
    expect clerk.post("/calendars/GB/years", gb_2028()).status() == 201
    expect listed(clerk, 2028) == ["2028-01-07 from 2027-12-24", "2028-07-07 from 2028-06-28"]
    expect shown_by_edit(book_gilt(clerk, "2027-12-23")) == "195176.63 2028-01-07 false"
    expect shown_by_edit(book_gilt(clerk, "2027-12-24")) == "-16168.48 2028-01-07 true"
  })
}

test "each trade in the list goes by its own calendar, on both sides of the new year" {
  with_server(() => {
    clerk = gilt_desk(january_gilt)
    _ = clerk.post("/calendars/GB/years", gb_2028())
    _ = clerk.post("/calendars", `{"code":"OPEN"}`)
    for year in [2027, 2028] { _ = clerk.post("/calendars/OPEN/years", year_of(year, [])) }
    _ = send_bond(clerk, BondBody { ..january_gilt, code: "OTHER", calendar: "OPEN" })

    // It takes GB's holidays in both years to make this day ex-coupon.
    _ = book_gilt(clerk, "2027-12-24")
    _ = send_trade(clerk, gilt_trade("2027-12-24", "OTHER"))

    page = clerk.get("/trades")
    expect shown(page, "items.0.") == "-16168.48 2028-01-07 true"
    expect shown(page, "items.1.") == "196331.52 2028-01-07 false"  // 212,500 * 170 / 184
  })
}

test "a booking needs no year before its own, even if its ex-coupon period started in one" {
  with_server(() => {
    clerk = gilt_desk()
    _ = clerk.post("/calendars", `{"code":"LATE"}`)
    _ = clerk.post("/calendars/LATE/years", gb_2028())
    _ = clerk.delete("/bonds/GILT")
    expect send_bond(clerk, BondBody { ..january_gilt, calendar: "LATE" }).status() == 201
    expect lacks(ask(clerk, 2028), 2027)
    expect shown_by_edit(book_gilt(clerk, "2028-01-04")) == "-3464.67 2028-01-07 true"
  })
}

test "a coupon on a Sunday isn't moved, and is counted back from" {
  with_server(() => {
    clerk =
      gilt_desk(BondBody { ..sample_gilt, issue_date: "2025-03-07", maturity_date: "2035-03-07" })
    expect listed(clerk, 2027)[0] == "2027-03-07 from 2027-02-25"
    expect shown_by_edit(book_gilt(clerk, "2027-02-24")) == "199585.64 2027-03-07 false"
    expect shown_by_edit(book_gilt(clerk, "2027-02-25")) == "-11740.33 2027-03-07 true"
  })
}

test "an ex-coupon period starts no earlier than the day after the previous coupon" {
  monthly = BondBody {
    ..sample_gilt,
    frequency: "monthly",
    issue_date: "2027-04-07",
    maturity_date: "2027-07-07",
    ex_coupon_days: 27,
  }

  with_server(() => {
    clerk = gilt_desk(monthly)
    expect listed(clerk, 2027)
      == ["2027-05-07 from 2027-04-08", "2027-06-07 from 2027-05-08", "2027-07-07 from 2027-06-08"]
    expect listed(clerk, 2028).is_empty()
    expect shown_by_edit(book_gilt(clerk, "2027-05-07")) == "0.00 2027-06-07 false"
    expect shown_by_edit(book_gilt(clerk, "2027-05-10")) == "-31989.25 2027-06-07 true"
  })
}

test "with no ex-coupon days there's no period, but settlement still follows the calendar" {
  with_server(() => {
    clerk = gilt_desk(BondBody { ..sample_gilt, ex_coupon_days: 0 })

    // 212,500 * 179 / 182
    expect ask(clerk, 2035).body == `{"items":[{"coupon_date":"2035-06-07","ex_coupon_date":null}]}`
    expect shown_by_edit(book_gilt(clerk, "2027-06-04")) == "208997.25 2027-06-07 false"
    expect outcome(book_gilt(clerk, "2027-06-05")) == "422 not_a_business_day"
    expect lacks(book_gilt(clerk, "2027-12-08"), 2028)
  })
}

test "a bond with no calendar counts calendar days, and settles on any of them" {
  with_server(() => {
    clerk = gilt_desk(BondBody { ..sample_gilt, calendar: none })
    expect listed(clerk, 2027) == ["2027-06-07 from 2027-05-31", "2027-12-07 from 2027-11-30"]
    expect shown_by_edit(book_gilt(clerk, "2027-05-29")) == "201991.76 2027-06-07 false"
    expect shown_by_edit(book_gilt(clerk, "2027-05-31")) == "-8173.08 2027-06-07 true"
  })
}

test "a coupon on 1 January is listed without its own year, which counting back never reaches" {
  annual = BondBody {
    ..sample_gilt,
    frequency: "annual",
    issue_date: "2025-01-01",
    maturity_date: "2035-01-01",
    coupon_day: 1,
  }

  with_server(() => {
    clerk = gilt_desk(annual)
    expect listed(clerk, 2028) == ["2028-01-01 from 2027-12-21"]
    expect lacks(book_gilt(clerk, "2027-12-21"), 2028)
  })
}

test "a list of coupons that lacks two years names the earlier" {
  with_server(() => { expect lacks(ask(gilt_desk(january_gilt), 2030), 2029) })
}

test "a short first period can be ex-coupon from before the issue" {
  with_server(() => {
    clerk = gilt_desk(BondBody { ..sample_gilt, issue_date: "2027-06-01" })
    expect listed(clerk, 2027)[0] == "2027-06-07 from 2027-05-26"

    // 212,500 * 6 / 182
    expect shown_by_edit(book_gilt(clerk, "2027-06-01")) == "-7005.49 2027-06-07 true"
  })
}

test "an auditor can list any year's coupons from 1 to 9999, and a key can't" {
  longest = BondBody {
    ..sample_gilt,
    calendar: none,
    issue_date: "0001-01-01",
    maturity_date: "9999-07-07",
  }

  with_server(() => {
    _ = gilt_desk(longest)
    auditor = hire("bo", "auditor")
    expect listed(auditor, 1) == ["0001-01-07 from 0000-12-31", "0001-07-07 from 0001-06-30"]
    expect listed(auditor, 9999) == ["9999-01-07 from 9998-12-31", "9999-07-07 from 9999-06-30"]
    for query in ["", "?year=", "?year=0", "?year=10000", "?year=next"] {
      expect auditor.get("/bonds/GILT/coupons{query}").status() == 400
    }

    expect auditor.get("/bonds/OTHER/coupons?year=2027").status() == 404
    expect ask(issue_key().1, 2027).status() == 401
  })
}

test "a coupon after 2200 can be traded and listed only if the bond has no calendar" {
  long_gilt = BondBody { ..sample_gilt, maturity_date: "2300-06-07" }
  with_server(() => {
    clerk = gilt_desk(long_gilt)
    expect clerk.post("/calendars/GB/years", year_of(2200, [])).status() == 201
    expect net_accrued(book_gilt(clerk, "2200-12-05")) == "-2322.40"
    expect lacks(book_gilt(clerk, "2200-12-08"), 2201) and lacks(ask(clerk, 2201), 2201)

    expect send_bond(clerk, BondBody { ..long_gilt, code: "PLAIN", calendar: none }).status() == 201
    expect net_accrued(send_trade(clerk, gilt_trade("2200-12-08", "PLAIN"))) == "1167.58"
    expect listed_texts(clerk.get("/bonds/PLAIN/coupons?year=2201"), "ex_coupon_date")
      == ["2201-05-31", "2201-11-30"]
  })
}
