// An edit that's sent again with the same Idempotency-Key.
import keys { FakeKeys }
import server/scenarios
import ./bodies { sample_trade }
import ./desk {
  book_in_march, book_sample, entry_amounts, gilt_desk, issue_key, net_accrued, open_desk, outcome,
  send_trade, stored, with_server,
}

with scenarios, Keys, KeyChecks = FakeKeys.with_keys([("DATABASE_URL", "".bytes)])

test "a booking that's retried after any failure is posted exactly once" {
  set_time_limit(5m)
  with_server(() => {
    _ = open_desk()
    sender = issue_key().1.with_header("idempotency-key", "booking 1")
    _ = simulate(() => send_trade(sender, sample_trade))
    expect send_trade(sender, sample_trade).json_at("net_accrued") == "15745.86"
    expect stored("select reference from trade") == ["T-1"]
    expect stored(entry_amounts) == ["15745.86"]
  })
}

test "a cancellation that's retried after any failure is posted exactly once" {
  set_time_limit(5m)
  with_server(() => {
    trade = book_sample(open_desk())
    sender = issue_key().1.with_header("idempotency-key", "cancellation 1")
    _ = simulate(() => sender.post("{trade}/cancellation", ""))
    expect sender.post("{trade}/cancellation", "").json_at("is_cancelled") == "true"
    expect stored(entry_amounts) == ["15745.86", "-15745.86"]
  })
}

test "an amendment that's retried after any failure is posted exactly once" {
  set_time_limit(5m)
  with_server(() => {
    trade = book_sample(open_desk())
    sender = issue_key().1.with_header("idempotency-key", "amendment 1")
    _ = simulate(() => sender.post("{trade}/amendments", `{"quantity":2000000}`))
    expect sender.post("{trade}/amendments", `{"quantity":2000000}`).int_at("amendments") == 1
    expect stored(entry_amounts) == ["15745.86", "-15745.86", "31491.71"]
  })
}

test "a retry has to be the same request, and under another API key it's a new one" {
  with_server(() => {
    book_in_march(gilt_desk(), "T-1")
    (path, body) = ("/trades/1/amendments", `{"quantity":6000000}`)
    sender = issue_key().1.with_header("idempotency-key", "amendment 1")
    for _ in 0..2 {
      reply = sender.post(path, body)
      expect net_accrued(reply) == "58846.15" and reply.int_at("amendments") == 1
    }

    expect outcome(sender.post(path, `{"quantity":5000000}`)) == "409 key_reused"

    anew = issue_key().1.with_header("idempotency-key", "amendment 1").post(path, body)
    expect anew.status() == 201 and anew.int_at("amendments") == 2
    expect stored(entry_amounts) == ["98076.92", "-98076.92", "58846.15", "-58846.15", "58846.15"]
  })
}
