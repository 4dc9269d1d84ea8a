import keys { FakeKeys }
import server/scenarios
import server/test_db
import ./desk { book_sample, hire, open_desk, sample_trade, with_server }

with scenarios, Keys, KeyChecks = FakeKeys.with_keys([("DATABASE_URL", "".bytes)])

// Each stored entry, in order.
fn entries() -> List<Text> {
  test_db.rows("select concat_ws(' ', event, kind, amount) from entry order by trade_id, number")
    .map(columns => columns[0] else panic("concat_ws is never null"))
}

test "booking a trade posts its accrual" {
  with_server(() => {
    clerk = open_desk()
    booked = clerk.post("/trades", sample_trade)
    expect booked.status() == 201 and booked.json_at("net_accrued") == "15745.86"
    expect clerk.get("/trades/{booked.int_at("id")}").body == booked.body
    expect entries() == ["booking accrual 15745.86"]
    expect clerk.get("/trades/99").status() == 404
    expect clerk.delete("/bonds/DESK-2035").status() == 409
  })
}

test "a reference is booked once, and finds its trade" {
  with_server(() => {
    clerk = open_desk()
    expect clerk.post("/trades", sample_trade).status() == 201
    again = clerk.post("/trades", sample_trade)
    expect again.status() == 409 and again.text_at("code") == "already_booked"
    expect clerk.post("/trades", sample_trade.replace("T-1", "T-2")).status() == 201
    expect clerk.get("/trades").int_at("items.size") == 2

    found = clerk.get("/trades?reference=T-2")
    expect found.int_at("items.size") == 1 and found.text_at("items.0.reference") == "T-2"
  })
}

test "a blank reference is refused, and doesn't find another trade" {
  with_server(() => {
    clerk = open_desk()
    _ = book_sample(clerk)
    expect clerk.get(each("/trades?reference=", "/trades?reference")).status() == 400
  })
}

test "a trade that's refused posts nothing" {
  with_server(() => {
    clerk = open_desk()
    for (good, bad, status) in [
      ("T-1", "T 1", 400),
      ("1000000", "0", 400),
      ("1000000", "1000000000001", 400),
      ("99.5", "0", 400),
      ("2027-01-07", "2027-02-29", 400),
      ("2027-01-07", "2035-03-15", 422),
      ("DESK-2035", "DESK-2036", 422),
    ] {
      expect clerk.post("/trades", sample_trade.replace(good, bad)).status() == status
    }

    expect hire("bo", "auditor").post("/trades", sample_trade).status() == 403
    expect entries().is_empty() and clerk.get("/trades").int_at("items.size") == 0
  })
}

test "each amendment reverses the last accrual, and posts one for the new terms" {
  with_server(() => {
    clerk = open_desk()
    trade = book_sample(clerk)
    expect clerk.post("{trade}/amendments", `{"quantity":2000000}`).status() == 201
    expect clerk.post("{trade}/amendments", `{"settlement_date":"2027-03-08"}`).status() == 201
    last = clerk.post("{trade}/amendments", `{"price":101.25}`)
    expect last.body
      == `{"id":1,"reference":"T-1","bond":"DESK-2035","quantity":2000000,"price":101.25000000,`
        + `"settlement_date":"2027-03-08","amendments":3,"is_cancelled":false,"net_accrued":-1933.70}`
    expect entries() == [
      "booking accrual 15745.86",
      "amendment reversal -15745.86",
      "amendment accrual 31491.71",
      "amendment reversal -31491.71",
      "amendment accrual -1933.70",
      "amendment reversal 1933.70",
      "amendment accrual -1933.70",
    ]

    listed = clerk.get("{trade}/amendments")
    expect every at in 0..3 { listed.int_at("items.{at}.number") == at + 1 }
    expect listed.text_at("items.0.settlement_date") == "2027-01-07"
    expect listed.text_at("items.0.recorded_by") == "ann"
  })
}

test "an amendment that's refused posts nothing, and uses no number" {
  with_server(() => {
    clerk = open_desk()
    amendments = "{book_sample(clerk)}/amendments"
    for (body, status) in [
      (`{}`, 400),
      (`{"quantity":null,"price":99}`, 400),
      (`{"quantity":-5}`, 400),
      (`{"bond":"DESK-2036","price":99}`, 400),
      (`{"settlement_date":"2025-03-14"}`, 422),
      (`{"settlement_date":"2027-03-14","quantity":1}`, 422),
      (`{"number":2,"price":99}`, 409),
    ] {
      expect clerk.post(amendments, body).status() == status
    }

    expect hire("bo", "auditor").post(amendments, `{"price":99}`).status() == 403
    expect clerk.post("/trades/99/amendments", `{"price":99}`).status() == 404
    expect clerk.get("/trades/99/amendments").status() == 404
    expect entries() == ["booking accrual 15745.86"]

    expect clerk.post(amendments, `{"number":1,"price":99}`).int_at("amendments") == 1
    expect clerk.post(amendments, `{"number":1,"price":99}`).status() == 409
  })
}

test "a cancellation brings the entries to zero, keeps the amendments, and is final" {
  with_server(() => {
    clerk = open_desk()
    trade = book_sample(clerk)
    expect clerk.post("{trade}/amendments", `{"settlement_date":"2027-03-08"}`).status() == 201
    expect hire("bo", "auditor").post("{trade}/cancellation", "").status() == 403

    cancelled = clerk.post("{trade}/cancellation", "")
    expect cancelled.json_at("is_cancelled") == "true"
      and cancelled.json_at("net_accrued") == "0.00"
    expect clerk.post("{trade}/cancellation", "").status() == 409
    expect clerk.post("{trade}/amendments", `{"price":99}`).status() == 409
    expect clerk.post("/trades", sample_trade).text_at("code") == "already_booked"
    expect clerk.get("{trade}/amendments").int_at("items.size") == 1
    expect entries() == [
      "booking accrual 15745.86",
      "amendment reversal -15745.86",
      "amendment accrual -966.85",
      "cancellation reversal 966.85",
    ]
  })
}
