import keys { FakeKeys }
import server/scenarios
import ./desk { hire, sample_bond, with_server }

with scenarios, Keys, KeyChecks = FakeKeys.with_keys([("DATABASE_URL", "".bytes)])

test "a clerk adds a bond once, and an auditor can only read it" {
  with_server(() => {
    (clerk, auditor) = (hire("ann", "clerk"), hire("bo", "auditor"))
    expect auditor.post("/bonds", sample_bond).status() == 403
    expect clerk.post("/bonds", sample_bond).status() == 201
    expect clerk.post("/bonds", sample_bond).status() == 409
    expect auditor.get("/bonds/DESK-2035").text_at("maturity_date") == "2035-03-15"
    expect auditor.get("/bonds").text_at("items.0.code") == "DESK-2035"

    expect auditor.delete("/bonds/DESK-2035").status() == 403
    expect clerk.delete("/bonds/DESK-2035").status() == 204
    expect auditor.get("/bonds/DESK-2035").status() == 404
  })
}

test "terms that make no sense are refused, with the reason" {
  with_server(() => {
    clerk = hire("ann", "clerk")
    for (good, bad, reason) in [
      ("DESK-2035", "desk 2035", "capital letters"),
      (`rate":5`, `rate":-1`, "coupon_rate"),
      (`rate":5`, `rate":5.0000001`, "coupon_rate"),
      (`rate":5`, `rate":0`, "no coupon"),
      ("2025-03-15", "2035-03-15", "after issue_date"),
      ("2025-03-15", "0000-03-15", "after year 0"),
      (`day":15`, `day":31`, "on coupon_day"),
      (`days":7`, `days":168`, "ex_coupon_days"),
    ] {
      reply = clerk.post("/bonds", sample_bond.replace(good, bad))
      expect reply.status() == 400 and reply.contains(reason)
    }
  })
}
