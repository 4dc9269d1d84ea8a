import json
import keys { FakeKeys }
import server/scenarios { checkpoint, kill, start }
import ./bodies { sample_bond, sample_trade }
import ./desk {
  book_sample, issue_key, open_desk, password_of, send_bond, send_trade, signed_in, with_server,
}

with scenarios, Keys, KeyChecks = FakeKeys.with_keys([("DATABASE_URL", "".bytes)])

fn new_key(password: Str) -> Text {
  json.object().put("label", "x").put("password", password).finish()
}

test "the booking system books, amends and cancels under its key's name" {
  with_server(() => {
    clerk = open_desk()
    (key_id, booking_system) = issue_key()
    trade = book_sample(booking_system)
    expect booking_system.post("{trade}/amendments", `{"price":99}`).status() == 201
    expect booking_system.post("{trade}/cancellation", "").status() == 201
    expect booking_system.get(trade).json_at("net_accrued") == "0.00"
    expect clerk.get("{trade}/amendments").text_at("items.0.recorded_by") == "key:{key_id}"
  })
}

test "a key reaches nothing but trades" {
  with_server(() => {
    trade = book_sample(open_desk())
    (_, booking_system) = issue_key()
    expect send_bond(booking_system, sample_bond).status() == 401
    expect booking_system.get("{trade}/entries.csv").status() == 401
    expect booking_system.get("/accounts").status() == 401
    expect booking_system.post("/keys", new_key(password_of("admin"))).status() == 401
  })
}

test "only the admin makes a key, and has to give their password" {
  with_server(() => {
    (clerk, admin) = (open_desk(), signed_in("admin"))
    expect clerk.post("/keys", new_key(password_of("ann"))).status() == 403
    expect admin.post("/keys", new_key("a wrong guess")).status() == 403
    expect admin.get("/keys").int_at("items.size") == 0
  })
}

test "a revoked key stops at once, and others go on" {
  with_server(() => {
    (clerk, admin) = (open_desk(), signed_in("admin"))
    (old_id, retired) = issue_key()
    (_, current) = issue_key()
    expect clerk.delete("/keys/{old_id}").status() == 403
    expect admin.delete("/keys/mistyped").status() == 404
    expect admin.delete("/keys/{old_id}").status() == 204
    expect send_trade(retired, sample_trade).status() == 401
    expect send_trade(current, sample_trade).status() == 201
  })
}

test "no person can take a key's name in the ledger" {
  with_server(() => {
    (key_id, _) = issue_key()
    expect signed_in("admin").post("/accounts", desk.new_account("key:{key_id}", "clerk")).status()
      == 400
  })
}

test "the server won't start with a key's name for its admin" {
  with_server(() => {
    (key_id, _) = issue_key()
    kill()
    since = checkpoint()
    start(["ADMIN_NAME=key:{key_id}"])
    expect since.exit_codes() == [2] and since.was_logged("ADMIN_NAME")

    start(["ADMIN_NAME=admin"])
    expect signed_in("admin").get("/accounts").int_at("items.size") == 1
  })
}
