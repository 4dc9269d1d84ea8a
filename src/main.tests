// Scenes that try every route, as each kind of caller and with generated requests.
import json
import keys { FakeKeys }
import server/access_test { Customer }
import server/request_search
import server/scenarios
import ./bodies { BondBody, TradeBody, gb_2027, gilt_trade, sample_bond, sample_gilt, sample_trade }
import ./desk { hire, issue_key, password_of, send_bond, send_trade, signed_in, with_server }

with scenarios, Keys, KeyChecks = FakeKeys.with_keys([("DATABASE_URL", "".bytes)])

fn set_up_desk(name: Str) -> Customer {
  admin = signed_in("admin")
  (clerk, auditor) = (hire("{name}-clerk", "clerk"), hire("{name}-auditor", "auditor"))
  code = name.upper_ascii()
  for suffix in ["", "-SPARE"] {
    _ = clerk.post("/calendars", json.object().put("code", code + suffix).finish())
    _ = send_bond(clerk, BondBody { ..sample_bond, code: code + suffix })
  }

  booked = send_trade(clerk, TradeBody { ..sample_trade, reference: name, bond: code })
  _ = clerk.post("/trades/{booked.int_at("id")}/amendments", `{"number":1,"price":99}`)
  _ = clerk.post("/calendars/{code}/years", gb_2027())
  gilt = "{code}-GILT"
  _ = send_bond(clerk, BondBody { ..sample_gilt, code: gilt, calendar: code })
  _ = send_trade(clerk, gilt_trade("2027-05-26", gilt))
  _ = clerk.get("/bonds/{gilt}/coupons?year=2027")
  booking_system = issue_key().1

  // The test copies this request, since it can't guess a password.
  spare = "{name}-spare"
  passwords =
    json.object().put("old_password", password_of(spare)).put("new_password", "a new password")
  _ = hire(spare, "auditor").post("/password", passwords.finish())

  Customer {
    people: [admin, clerk, auditor, booking_system],
    refused: [
      (clerk, "/accounts/*"),
      (clerk, "/keys/*"),
      (auditor, "/accounts/*"),
      (auditor, "/keys/*"),
      (auditor, "POST PUT PATCH DELETE /* except /login /logout /password"),
      (booking_system, "/* except /trades/* /login /healthz"),
    ],
  }
}

// This finds each route by itself, including any that's added later. The desk shares all of its
// trades, so it's the roles and strangers that are tested.
test "each route refuses strangers, and the roles that may not use it" {
  set_time_limit(5m)
  access_test.run(with_server, set_up_desk, [:shared("/*")])
}

test "no generated request breaks a rule or gets a 500" (seed: request_search.Seed) {
  set_time_limit(5m)
  request_search.run(with_server, seed, set_up_desk, requests: 100)
}
