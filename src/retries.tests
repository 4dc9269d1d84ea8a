// An edit that's sent again with the same Idempotency-Key.
import keys { FakeKeys }
import server/scenarios
import ./bodies { sample_trade }
import ./desk { book_sample, entry_amounts, issue_key, open_desk, send_trade, stored, with_server }

with scenarios, Keys, KeyChecks = FakeKeys.with_keys([("DATABASE_URL", "".bytes)])

test "a booking that's retried after any failure is posted exactly once" {
  set_time_limit(5m)
  with_server(() => {
    _ = open_desk()
    sender = issue_key().1.with_header("idempotency-key", "booking 1")
    _ = simulate(() => send_trade(sender, sample_trade))
    expect send_trade(sender, sample_trade).json_at("net_accrued") == "15745.86"
    expect stored("select reference from trade") == ["T-1"]
    expect stored(entry_amounts) == ["15745.86"]
  })
}

test "a cancellation that's retried after any failure is posted exactly once" {
  set_time_limit(5m)
  with_server(() => {
    trade = book_sample(open_desk())
    sender = issue_key().1.with_header("idempotency-key", "cancellation 1")
    _ = simulate(() => sender.post("{trade}/cancellation", ""))
    expect sender.post("{trade}/cancellation", "").json_at("is_cancelled") == "true"
    expect stored(entry_amounts) == ["15745.86", "-15745.86"]
  })
}

test "an amendment that's retried after any failure is posted exactly once" {
  set_time_limit(5m)
  with_server(() => {
    trade = book_sample(open_desk())
    sender = issue_key().1.with_header("idempotency-key", "amendment 1")
    _ = simulate(() => sender.post("{trade}/amendments", `{"quantity":2000000}`))
    expect sender.post("{trade}/amendments", `{"quantity":2000000}`).int_at("amendments") == 1
    expect stored(entry_amounts) == ["15745.86", "-15745.86", "31491.71"]
  })
}
