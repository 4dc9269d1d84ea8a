import keys { FakeKeys }
import server/scenarios { anonymous, move_clock }
import ./bodies { TradeBody, gilt_trade, sample_trade }
import ./desk { book_sample, gilt_desk, hire, open_desk, send_trade, signed_in, with_server }

with scenarios, Keys, KeyChecks = FakeKeys.with_keys([("DATABASE_URL", "".bytes)])

test "an auditor downloads each entry, with its terms, the balance and who posted it" {
  with_server(() => {
    (clerk, auditor) = (open_desk(), hire("bo", "auditor"))
    trade = book_sample(clerk)
    _ = send_trade(clerk, TradeBody { ..sample_trade, reference: "T-2" })
    _ = clerk.post("{trade}/amendments", `{"settlement_date":"2027-03-08"}`)
    _ = signed_in("admin").post("{trade}/cancellation", "")

    reply = auditor.get("{trade}/entries.csv")
    expect reply.header("content-disposition").contains("trade-1-entries.csv")
    lines = csv.rows(reply.body, ',').map(cells => cells.join(","))  // The writer may add quotes.
    expect lines[0].ends_with(",recorded_at") and lines[1].contains(",ann,2027-03-01T09:")
    expect lines.map(line => Text(line.cut_last(',').0)) == [
      "reference,bond,entry,event,amendment,kind,quantity,price,settlement_date,amount,balance,recorded_by",
      "T-1,DESK-2035,1,booking,,accrual,1000000,99.50000000,2027-01-07,15745.86,15745.86,ann",
      "T-1,DESK-2035,2,amendment,1,reversal,1000000,99.50000000,2027-01-07,-15745.86,0.00,ann",
      "T-1,DESK-2035,3,amendment,1,accrual,1000000,99.50000000,2027-03-08,-966.85,-966.85,ann",
      "T-1,DESK-2035,4,cancellation,,reversal,1000000,99.50000000,2027-03-08,966.85,0.00,admin",
    ]

    expect auditor.get("/trades/99/entries.csv").status() == 404
    expect anonymous().get("{trade}/entries.csv").status() == 401
  })
}

test "each entry has its edit's time, which is never before the entry above" {
  with_server(() => {
    clerk = open_desk()
    trade = book_sample(clerk)

    // Setting the clock back stands for a copy of the server whose clock is behind.
    for shift in [2h, -1h, 3h] {
      move_clock(shift)
      expect clerk.post("{trade}/amendments", `{"price":99}`).status() == 201
    }

    move_clock(each(-1h, 0h))
    expect clerk.post("{trade}/cancellation", "").status() == 201

    lines = csv.rows(clerk.get("{trade}/entries.csv").body, ',')
    expect lines[1..].map(cells => Text(cells[12].cut(':').0))
      == ["09", "11", "11", "11", "11", "13", "13", "13"].map(hour => "2027-03-01T{hour}")
  })
}

test "a reference can't run as a formula in the auditor's spreadsheet" {
  with_server(() => {
    clerk = open_desk()
    id = send_trade(clerk, TradeBody { ..sample_trade, reference: "=SUM(A1)" }).int_at("id")
    expect clerk.get("/trades/{id}/entries.csv").body.contains("'=SUM(A1)")
  })
}

test "a reference that a spreadsheet would take for a number is marked, but only in the download" {
  with_server(() => {
    clerk = gilt_desk()
    for (reference, cell) in [("007", "'007"), ("2027-001", "'2027-001"), ("MAR12", "MAR12")] {
      booked = send_trade(clerk, TradeBody { ..gilt_trade("2027-03-01"), reference })
      expect booked.text_at("reference") == reference
      download = clerk.get("/trades/{booked.int_at("id")}/entries.csv")
      expect csv.rows(download.body, ',')[1][0] == cell
    }
  })
}
