import keys { FakeKeys }
import server/scenarios
import ./bodies { BondBody, sample_bond, sample_gilt }
import ./desk { gilt_desk, hire, outcome, send_bond, with_server }

with scenarios, Keys, KeyChecks = FakeKeys.with_keys([("DATABASE_URL", "".bytes)])

test "a clerk adds a bond once, and an auditor can only read it" {
  with_server(() => {
    (clerk, auditor) = (hire("ann", "clerk"), hire("bo", "auditor"))
    expect send_bond(auditor, sample_bond).status() == 403
    expect send_bond(clerk, sample_bond).status() == 201
    expect send_bond(clerk, sample_bond).status() == 409
    expect auditor.get("/bonds/DESK-2035").text_at("maturity_date") == "2035-03-15"
    expect auditor.get("/bonds").text_at("items.0.code") == "DESK-2035"

    expect auditor.delete("/bonds/DESK-2035").status() == 403
    expect clerk.delete("/bonds/DESK-2035").status() == 204
    expect auditor.get("/bonds/DESK-2035").status() == 404
  })
}

test "terms that make no sense are refused, with the reason" {
  with_server(() => {
    clerk = hire("ann", "clerk")
    for (bad, reason) in [
      (BondBody { ..sample_bond, code: "desk 2035" }, "capital letters"),
      (BondBody { ..sample_bond, coupon_rate: -1.0 }, "coupon_rate"),
      (BondBody { ..sample_bond, coupon_rate: 5.0000001 }, "coupon_rate"),
      (BondBody { ..sample_bond, coupon_rate: 0.0 }, "no coupon"),
      (BondBody { ..sample_bond, issue_date: "2035-03-15" }, "after issue_date"),
      (BondBody { ..sample_bond, issue_date: "0000-03-15" }, "after year 0"),
      (BondBody { ..sample_bond, coupon_day: 31 }, "on coupon_day"),
      (BondBody { ..sample_bond, ex_coupon_days: 168 }, "ex_coupon_days"),
    ] {
      reply = send_bond(clerk, bad)
      expect reply.status() == 400 and reply.contains(reason)
    }
  })
}

test "a bond shows its calendar, or null, and can't name an unknown one" {
  with_server(() => {
    clerk = gilt_desk()
    expect send_bond(clerk, sample_bond).json_at("calendar") == "null"
    expect clerk.get("/bonds/GILT").text_at("calendar") == "GB"
    listed = clerk.get("/bonds")
    expect listed.json_at("items.0.calendar") == "null"
    expect listed.text_at("items.1.calendar") == "GB"

    other = BondBody { ..sample_gilt, code: "OTHER" }
    unknown = send_bond(clerk, BondBody { ..other, calendar: "XX" })
    expect unknown.status() == 422 and unknown.text_at("code") == "unknown_calendar"
    expect send_bond(clerk, BondBody { ..other, calendar: "" }).status() == 400
    expect send_bond(clerk, BondBody { ..other, ex_coupon_days: 168 }).status() == 400
    expect send_bond(clerk, BondBody { ..other, calendar: some(none) }).json_at("calendar")
      == "null"
  })
}

test "a bond is told of an unknown calendar before a code that's taken" {
  with_server(() => {
    again = send_bond(gilt_desk(), BondBody { ..sample_gilt, calendar: "XX" })
    expect outcome(again) == "422 unknown_calendar"
  })
}

test "a calendar can't be deleted while a bond names it, even one with no trades" {
  with_server(() => {
    clerk = gilt_desk()
    expect clerk.delete("/calendars/GB").status() == 409
    expect clerk.get("/calendars/GB").int_at("years.size") == 1
    expect clerk.delete("/bonds/GILT").status() == 204
    expect clerk.delete("/calendars/GB").status() == 204
  })
}
