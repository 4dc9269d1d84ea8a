import csv
import keys { FakeKeys }
import server/scenarios { TestClient }
import ./bodies { BondBody, TradeBody, gilt_trade, sample_bond, sample_trade }
import ./desk {
  book_in_march, book_sample, entry_lines, gilt_desk, hire, net_accrued, open_desk, outcome,
  send_bond, send_trade, stored, with_server,
}

with scenarios, Keys, KeyChecks = FakeKeys.with_keys([("DATABASE_URL", "".bytes)])

test "booking a trade posts its accrual" {
  with_server(() => {
    clerk = open_desk()
    booked = send_trade(clerk, sample_trade)
    expect booked.status() == 201 and booked.json_at("net_accrued") == "15745.86"
    expect clerk.get("/trades/{booked.int_at("id")}").body == booked.body
    expect stored(entry_lines) == ["booking accrual 15745.86"]
    expect clerk.get("/trades/99").status() == 404
    expect clerk.delete("/bonds/DESK-2035").status() == 409
  })
}

test "a reference is booked once, and finds its trade" {
  with_server(() => {
    clerk = open_desk()
    expect send_trade(clerk, sample_trade).status() == 201
    again = send_trade(clerk, sample_trade)
    expect again.status() == 409 and again.text_at("code") == "already_booked"
    expect send_trade(clerk, TradeBody { ..sample_trade, reference: "T-2" }).status() == 201
    expect clerk.get("/trades").int_at("items.size") == 2

    found = clerk.get("/trades?reference=T-2")
    expect found.int_at("items.size") == 1 and found.text_at("items.0.reference") == "T-2"
  })
}

test "a trade that's refused posts nothing" {
  with_server(() => {
    clerk = open_desk()
    for (bad, status) in [
      (TradeBody { ..sample_trade, reference: "T 1" }, 400),
      (TradeBody { ..sample_trade, quantity: 0 }, 400),
      (TradeBody { ..sample_trade, quantity: 1_000_000_000_001 }, 400),
      (TradeBody { ..sample_trade, price: 0.0 }, 400),
      (TradeBody { ..sample_trade, settlement_date: "2027-02-29" }, 400),
      (TradeBody { ..sample_trade, settlement_date: "2035-03-15" }, 422),
      (TradeBody { ..sample_trade, bond: "DESK-2036" }, 422),
    ] {
      expect send_trade(clerk, bad).status() == status
    }

    expect send_trade(hire("bo", "auditor"), sample_trade).status() == 403
    expect stored(entry_lines).is_empty() and clerk.get("/trades").int_at("items.size") == 0
  })
}

test "each amendment reverses the last accrual, and posts one for the new terms" {
  with_server(() => {
    clerk = open_desk()
    trade = book_sample(clerk)
    expect clerk.post("{trade}/amendments", `{"quantity":2000000}`).status() == 201
    expect clerk.post("{trade}/amendments", `{"settlement_date":"2027-03-08"}`).status() == 201
    last = clerk.post("{trade}/amendments", `{"price":101.25}`)
    expect last.body
      == `{"id":1,"reference":"T-1","bond":"DESK-2035","quantity":2000000,"price":101.25000000,`
        + `"settlement_date":"2027-03-08","amendments":3,"is_cancelled":false,"net_accrued":-1933.70,`
        + `"coupon_date":"2027-03-15","is_ex_coupon":true}`
    expect stored(entry_lines) == [
      "booking accrual 15745.86",
      "amendment reversal -15745.86",
      "amendment accrual 31491.71",
      "amendment reversal -31491.71",
      "amendment accrual -1933.70",
      "amendment reversal 1933.70",
      "amendment accrual -1933.70",
    ]

    listed = clerk.get("{trade}/amendments")
    expect every at in 0..3 { listed.int_at("items.{at}.number") == at + 1 }
    expect listed.text_at("items.0.settlement_date") == "2027-01-07"
    expect listed.text_at("items.0.recorded_by") == "ann"
  })
}

test "an amendment that's refused posts nothing, and uses no number" {
  with_server(() => {
    clerk = open_desk()
    amendments = "{book_sample(clerk)}/amendments"
    for (body, status) in [
      (`{}`, 400),
      (`{"quantity":null,"price":99}`, 400),
      (`{"quantity":-5}`, 400),
      (`{"bond":"DESK-2036","price":99}`, 400),
      (`{"settlement_date":"2025-03-14"}`, 422),
      (`{"settlement_date":"2035-03-15","quantity":1}`, 422),
      (`{"number":2,"price":99}`, 409),
    ] {
      expect clerk.post(amendments, body).status() == status
    }

    expect hire("bo", "auditor").post(amendments, `{"price":99}`).status() == 403
    expect clerk.post("/trades/99/amendments", `{"price":99}`).status() == 404
    expect clerk.get("/trades/99/amendments").status() == 404
    expect stored(entry_lines) == ["booking accrual 15745.86"]

    expect clerk.post(amendments, `{"number":1,"price":99}`).int_at("amendments") == 1
    expect clerk.post(amendments, `{"number":1,"price":99}`).status() == 409
  })
}

test "a cancellation brings the entries to zero, keeps the amendments, and is final" {
  with_server(() => {
    clerk = open_desk()
    trade = book_sample(clerk)
    expect clerk.post("{trade}/amendments", `{"settlement_date":"2027-03-08"}`).status() == 201
    expect hire("bo", "auditor").post("{trade}/cancellation", "").status() == 403

    cancelled = clerk.post("{trade}/cancellation", "")
    expect cancelled.json_at("is_cancelled") == "true"
      and cancelled.json_at("net_accrued") == "0.00"
    expect clerk.post("{trade}/cancellation", "").status() == 409
    expect clerk.post("{trade}/amendments", `{"price":99}`).status() == 409
    expect send_trade(clerk, sample_trade).text_at("code") == "already_booked"
    expect clerk.get("{trade}/amendments").int_at("items.size") == 1
    expect stored(entry_lines) == [
      "booking accrual 15745.86",
      "amendment reversal -15745.86",
      "amendment accrual -966.85",
      "cancellation reversal 966.85",
    ]
  })
}

test "a booking is told of a reference that's taken before a bad bond or day" {
  with_server(() => {
    clerk = gilt_desk()
    book_in_march(clerk, "T-1")
    for again in [
      gilt_trade("2027-03-01"),
      gilt_trade("2027-03-01", "XX"),
      gilt_trade("2027-03-06"),
    ] {
      reply = send_trade(clerk, TradeBody { ..again, reference: "T-1" })
      expect outcome(reply) == "409 already_booked"
    }
  })
}

test "an amendment is told of a cancellation first, and of a wrong number before a bad day" {
  with_server(() => {
    clerk = gilt_desk()
    book_in_march(clerk, "T-1")
    to_saturday = `{"number":2,"settlement_date":"2027-03-06"}`
    early = clerk.post("/trades/1/amendments", to_saturday)
    expect outcome(early) == "409 wrong_number"
    expect early.text_at("error") == "the next amendment is number 1"

    expect clerk.post("/trades/1/cancellation", "").status() == 201
    expect outcome(clerk.post("/trades/1/amendments", to_saturday)) == "409 cancelled"
  })
}

// ## Ex-coupon accruals that come to 0.00

// Returns a clerk, who has entered a bond that pays 5% on 31 March and 30 September.
fn month_end_desk(day_count: Str) -> TestClient {
  clerk = hire("ann", "clerk")
  bond = BondBody {
    ..sample_bond,
    day_count,
    issue_date: "2025-03-31",
    maturity_date: "2035-03-31",
    coupon_day: 31,
  }

  expect send_bond(clerk, bond).status() == 201
  clerk
}

fn booking(quantity: Int, day: Str) -> TradeBody {
  TradeBody { ..sample_trade, quantity, settlement_date: day }
}

// Each line of the first trade's download, as its event, amendment, kind, amount and balance.
fn downloaded(client: TestClient) -> List<Text> {
  lines = csv.rows(client.get("/trades/1/entries.csv").body, ',')
  lines[1..].map(cells => "{cells[3]},{cells[4]},{cells[5]},{cells[9]},{cells[10]}")
}

test "an ex-coupon trade that counts no days is booked at 0.00, and can be cancelled" {
  with_server(() => {
    clerk = month_end_desk("thirty_e_360")
    expect net_accrued(send_trade(clerk, booking(5_000_000, "2027-03-30"))) == "0.00"
    expect downloaded(clerk) == ["booking,,accrual,0.00,0.00"]
    expect clerk.get("/trades/1").json_at("is_ex_coupon") == "true"

    expect net_accrued(clerk.post("/trades/1/cancellation", "")) == "0.00"
    expect downloaded(clerk) == ["booking,,accrual,0.00,0.00", "cancellation,,reversal,0.00,0.00"]
  })
}

test "an amendment to an ex-coupon accrual of 0.00 takes a number, and posts both entries" {
  with_server(() => {
    clerk = month_end_desk("thirty_e_360")
    amendments = "/trades/1/amendments"
    expect net_accrued(send_trade(clerk, booking(5_000_000, "2027-03-29"))) == "-694.44"
    expect net_accrued(clerk.post(amendments, `{"settlement_date":"2027-03-30"}`)) == "0.00"
    expect net_accrued(clerk.post(amendments, `{"settlement_date":"2027-03-23"}`)) == "120138.89"

    listed = clerk.get(amendments)
    expect listed.int_at("items.size") == 2
    expect listed.int_at("items.0.number") == 1 and listed.int_at("items.1.number") == 2
    expect downloaded(clerk) == [
      "booking,,accrual,-694.44,-694.44",
      "amendment,1,reversal,694.44,0.00",
      "amendment,1,accrual,0.00,0.00",
      "amendment,2,reversal,0.00,0.00",
      "amendment,2,accrual,120138.89,120138.89",
    ]
  })
}

test "the day count decides whether a large trade accrues anything on the eve of a coupon" {
  (day_count, quantity, day, amount) = each(
    ("thirty_360", 1_000_000_000_000, "2027-03-30", "0.00"),
    ("thirty_360", 5_000_000, "2027-03-29", "-1388.89"),
    ("actual_360", 5_000_000, "2027-03-30", "-694.44"),
  )

  with_server(() => {
    expect net_accrued(send_trade(month_end_desk(day_count), booking(quantity, day))) == amount
  })
}

// Each 36 of face amount earns half a cent a day.
test "ex-coupon interest of half a cent or less is 0.00, and any more is negative" {
  with_server(() => {
    clerk = month_end_desk("actual_360")
    expect net_accrued(send_trade(clerk, booking(36, "2027-03-30"))) == "0.00"
    expect net_accrued(clerk.post("/trades/1/amendments", `{"quantity":37}`)) == "-0.01"
    expect net_accrued(clerk.post("/trades/1/amendments", `{"quantity":108}`)) == "-0.02"
    expect net_accrued(clerk.post("/trades/1/amendments", `{"quantity":1}`)) == "0.00"
    expect downloaded(clerk) == [
      "booking,,accrual,0.00,0.00",
      "amendment,1,reversal,0.00,0.00",
      "amendment,1,accrual,-0.01,-0.01",
      "amendment,2,reversal,0.01,0.00",
      "amendment,2,accrual,-0.02,-0.02",
      "amendment,3,reversal,0.02,0.00",
      "amendment,3,accrual,0.00,0.00",
    ]
  })
}

test "a trade that accrues 0.00 on the eve of maturity still can't be moved to maturity" {
  with_server(() => {
    clerk = month_end_desk("thirty_e_360")
    expect net_accrued(send_trade(clerk, booking(5_000_000, "2035-03-30"))) == "0.00"

    refused = clerk.post("/trades/1/amendments", `{"settlement_date":"2035-03-31"}`)
    expect refused.status() == 422 and refused.text_at("code") == "not_outstanding"
    expect downloaded(clerk) == ["booking,,accrual,0.00,0.00"]
    expect clerk.get("/trades/1/amendments").int_at("items.size") == 0
  })
}
