// Who is outside the desk, and that they learn nothing about its trades.
import keys { FakeKeys }
import server/scenarios { anonymous, as_user, move_clock }
import server/two_worlds
import ./bodies { gb_2027, sample_trade }
import ./desk { book_sample, hire, issue_key, open_desk, send_trade, signed_in, with_server }

with scenarios, Keys, KeyChecks = FakeKeys.with_keys([("DATABASE_URL", "".bytes)])

test "no reply to a stranger, a leaver or a revoked key depends on a trade" {
  set_time_limit(5m)
  two_worlds.run(with_server, worlds => {
    (clerk, leaver, admin) = (open_desk(), hire("bo", "clerk"), signed_in("admin"))
    (key_id, revoked) = issue_key()
    leaver_id = admin.get("/accounts").text_at("items.2.id")
    expect admin.post("/accounts/{leaver_id}/disable", "").status() == 204
    expect admin.delete("/keys/{key_id}").status() == 204

    forger = as_user("forger").with_header("authorization", "Bearer [REDACTED]")
    outsiders = [anonymous(), leaver, revoked, forger]
    _ = worlds.secretly(owner: clerk, outsiders: outsiders, () => send_trade(clerk, sample_trade))
    worlds.also_get(["/trades?reference=T-1", "/trades/1/amendments", "/trades/1/entries.csv"])
    for outsider in outsiders {
      expect send_trade(outsider, sample_trade).status() == 401
      expect outsider.post("/trades/1/amendments", `{"price":99}`).status() == 401
      expect outsider.post("/trades/1/cancellation", "").status() == 401
      expect outsider.post("/calendars/GB/years", gb_2027()).status() == 401
      expect outsider.put("/calendars/GB/years/2027", `{"holidays":[]}`).status() == 401
    }
  })
}

test "a session ends after 12 hours, and a key goes on" {
  with_server(() => {
    clerk = open_desk()
    (trade, booking_system) = (book_sample(clerk), issue_key().1)
    move_clock(11h + 55m)
    expect clerk.get(trade).status() == 200
    move_clock(10m)
    expect clerk.get(trade).status() == 401
    move_clock(24h * 3_650)
    expect booking_system.get(trade).status() == 200
  })
}

test "a key outlasts its admin's password, and the admin can't disable themselves" {
  with_server(() => {
    trade = book_sample(open_desk())
    (admin, booking_system) = (signed_in("admin"), issue_key().1)
    id = admin.get("/accounts").text_at("items.0.id")
    expect admin.post("/accounts/{id}/disable", "").status() == 403

    body = `{"old_password":"the password of admin","new_password":"only the next admin knows"}`
    expect admin.post("/password", body).status() == 200
    expect booking_system.get(trade).status() == 200
  })
}
