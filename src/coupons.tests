// Scenes about bonds that name a calendar. Each trade is for 10,000,000 at 99.5.
import keys { FakeKeys }
import server/scenarios { Reply, TestClient }
import server/test_db
import ./desk { gb_2028, gilt_desk, gilt_trade, sample_gilt, with_server, year_of }

with scenarios, Keys, KeyChecks = FakeKeys.with_keys([("DATABASE_URL", "".bytes)])

fn book(clerk: TestClient, day: Str) -> Reply { clerk.post("/trades", gilt_trade(day)) }

fn move_to(clerk: TestClient, day: Str) -> Reply {
  clerk.post("/trades/1/amendments", "\{\"settlement_date\":\"{day}\"}")
}

fn shown(reply: Reply, at: Str = "") -> Text {
  (amount, coupon) = (reply.json_at("{at}net_accrued"), reply.text_at("{at}coupon_date"))
  "{amount} {coupon} {reply.json_at("{at}is_ex_coupon")}"
}

// What an edit that has to be accepted shows.
fn accepted(reply: Reply) -> Text {
  expect reply.status() == 201
  shown(reply)
}

fn refusal(reply: Reply) -> Text {
  expect reply.status() == 422
  reply.text_at("code")
}

fn lacks(reply: Reply, year: Int) -> Bool {
  refusal(reply) == "holidays_missing" and reply.text_at("error").contains("{year}")
}

test "a gilt goes ex-coupon seven business days before each coupon" {
  with_server(() => {
    clerk = gilt_desk()
    expect accepted(book(clerk, "2027-05-25")) == "197321.43 2027-06-07 false"
    expect accepted(move_to(clerk, "2027-05-26")) == "-14010.99 2027-06-07 true"
    expect accepted(move_to(clerk, "2027-11-25")) == "198565.57 2027-12-07 false"
    expect accepted(move_to(clerk, "2027-11-26")) == "-12773.22 2027-12-07 true"
    expect accepted(clerk.post("/trades/1/cancellation", "")) == "0.00 2027-12-07 true"
  })
}

test "settlement is refused for the first reason that applies, and posts nothing" {
  with_server(() => {
    clerk = gilt_desk()
    _ = accepted(book(clerk, "2027-05-25"))
    for (day, code) in [
      ("2027-05-31", "not_a_business_day"),  // A holiday.
      ("2027-05-29", "not_a_business_day"),  // A Saturday.
      ("2027-12-11", "holidays_missing"),    // A Saturday.
      ("2025-06-01", "not_outstanding"),     // A Sunday.
    ] {
      expect refusal(move_to(clerk, day)) == code and refusal(book(clerk, day)) == code
    }

    expect lacks(move_to(clerk, "2026-12-08"), 2026) and lacks(move_to(clerk, "2028-12-08"), 2028)
    expect test_db.rows("select number from entry").size == 1

    amended = move_to(clerk, "2027-06-07")
    expect accepted(amended) == "0.00 2027-12-07 false" and amended.int_at("amendments") == 1
  })
}

test "a booking that lacked a year can be sent again once that's entered" {
  with_server(() => {
    clerk = gilt_desk()
    sender = clerk.with_header("idempotency-key", "booking 1")
    expect lacks(book(sender, "2027-12-08"), 2028)
    expect clerk.post("/calendars/GB/years", gb_2028()).status() == 201
    expect accepted(book(sender, "2027-12-08")) == "1161.20 2028-06-07 false"
  })
}

fn january_gilt() -> Text { sample_gilt.replace("-06-07", "-01-07") }

test "an ex-coupon period can start in the year before its coupon" {
  with_server(() => {
    clerk = gilt_desk(january_gilt())
    expect clerk.post("/calendars/GB/years", gb_2028()).status() == 201
    expect accepted(book(clerk, "2027-12-23")) == "195176.63 2028-01-07 false"
    expect accepted(book(clerk, "2027-12-24")) == "-16168.48 2028-01-07 true"
  })
}

test "each trade in the list goes by its own calendar, on both sides of the new year" {
  with_server(() => {
    clerk = gilt_desk(january_gilt())
    _ = clerk.post("/calendars/GB/years", gb_2028())
    _ = clerk.post("/calendars", `{"code":"OPEN"}`)
    for year in [2027, 2028] { _ = clerk.post("/calendars/OPEN/years", year_of(year, [])) }
    _ = clerk.post("/bonds", january_gilt().replace("GILT", "OTHER").replace("GB", "OPEN"))

    // It takes GB's holidays in both years to make this day ex-coupon.
    _ = book(clerk, "2027-12-24")
    other = gilt_trade("2027-12-24").replace("GILT", "OTHER").replace(`nce":"`, `nce":"other-`)
    _ = clerk.post("/trades", other)

    listed = clerk.get("/trades")
    expect shown(listed, "items.0.") == "-16168.48 2028-01-07 true"
    expect shown(listed, "items.1.") == "196331.52 2028-01-07 false"  // 212,500 * 170 / 184
  })
}

test "a booking needs no year before its own, even if its ex-coupon period started in one" {
  with_server(() => {
    clerk = gilt_desk()
    _ = clerk.post("/calendars", `{"code":"LATE"}`)
    _ = clerk.post("/calendars/LATE/years", gb_2028())
    _ = clerk.delete("/bonds/GILT")
    expect clerk.post("/bonds", january_gilt().replace("GB", "LATE")).status() == 201
    expect accepted(book(clerk, "2028-01-04")) == "-3464.67 2028-01-07 true"
  })
}

test "a coupon on a Sunday isn't moved, and is counted back from" {
  with_server(() => {
    clerk = gilt_desk(sample_gilt.replace("-06-07", "-03-07"))
    expect accepted(book(clerk, "2027-02-24")) == "199585.64 2027-03-07 false"
    expect accepted(book(clerk, "2027-02-25")) == "-11740.33 2027-03-07 true"
  })
}

test "an ex-coupon period starts no earlier than the day after the previous coupon" {
  monthly = sample_gilt
    .replace("semiannual", "monthly")
    .replace("2025-06-07", "2027-04-07")
    .replace("2035-06-07", "2027-07-07")
    .replace(`days":7`, `days":27`)

  with_server(() => {
    clerk = gilt_desk(monthly)
    expect accepted(book(clerk, "2027-05-07")) == "0.00 2027-06-07 false"
    expect accepted(book(clerk, "2027-05-10")) == "-31989.25 2027-06-07 true"
  })
}

test "with no ex-coupon days there's no period, but settlement still follows the calendar" {
  with_server(() => {
    clerk = gilt_desk(sample_gilt.replace(`days":7`, `days":0`))

    // 212,500 * 179 / 182
    expect accepted(book(clerk, "2027-06-04")) == "208997.25 2027-06-07 false"
    expect refusal(book(clerk, "2027-06-05")) == "not_a_business_day"
    expect lacks(book(clerk, "2027-12-08"), 2028)
  })
}

test "a bond with no calendar counts calendar days, and settles on any of them" {
  with_server(() => {
    clerk = gilt_desk(sample_gilt.replace(`"GB"`, "null"))
    expect accepted(book(clerk, "2027-05-29")) == "201991.76 2027-06-07 false"
    expect accepted(book(clerk, "2027-05-31")) == "-8173.08 2027-06-07 true"
  })
}
