import ./samples { date, five_percent }

fn period(bond: Bond, day: Str) -> Text {
  found = bond.period_of(date(day))
  "{found.start} to {found.end}"
}

test "a coupon date begins a period" {
  expect period(five_percent(), "2027-03-14") == "2026-09-15 to 2027-03-15"
  expect period(five_percent(), "2027-03-15") == "2027-03-15 to 2027-09-15"
  expect period(five_percent(), "2035-03-14") == "2034-09-15 to 2035-03-15"
}

test "a short month doesn't move the coupons after it" {
  monthly = Bond {
    ..five_percent(),
    frequency: :monthly,
    maturity_date: date("2035-02-28"),
    coupon_day: 31,
  }

  expect period(monthly, "2028-02-28") == "2028-01-31 to 2028-02-29"
  expect period(monthly, "2028-03-30") == "2028-02-29 to 2028-03-31"
  expect period(Bond { ..monthly, coupon_day: 28 }, "2028-03-30") == "2028-03-28 to 2028-04-28"
}

test "the schedule reaches both ends of the calendar" {
  longest = Bond {
    ..five_percent(),
    frequency: :annual,
    issue_date: date("0001-01-01"),
    maturity_date: date("9999-12-31"),
    coupon_day: 31,
  }

  expect period(longest, "0001-01-01") == "0000-12-31 to 0001-12-31"
  expect period(longest, "9999-12-30") == "9998-12-31 to 9999-12-31"
}
