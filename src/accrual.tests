// The expected amounts were worked out by hand, from the fraction beside each.
import ./day_count { DayCount }
import ./samples { date, five_percent }

fn on(day: Str, bond: Bond = five_percent(), quantity: Quantity = 1_000_000) -> Money {
  accrued(bond, Holidays {}, Terms { quantity, price: 100, settlement_date: date(day) })
}

fn counting(day_count: DayCount) -> Bond { Bond { ..five_percent(), day_count } }

test "interest runs from the last coupon, by the bond's day count" {
  expect on("2027-01-07", counting(:actual_actual)) == 15_745.86  // 25,000 * 114 / 181
  expect on("2027-01-07", counting(:actual_365)) == 15_616.44     // 50,000 * 114 / 365
  expect on("2027-01-07", counting(:actual_360)) == 15_833.33     // 50,000 * 114 / 360
  expect on("2027-01-07", counting(:thirty_360)) == 15_555.56     // 50,000 * 112 / 360
  expect on("2027-01-31", counting(:thirty_360)) == 18_888.89     // 50,000 * 136 / 360
  expect on("2027-01-31", counting(:thirty_e_360)) == 18_750.00   // 50,000 * 135 / 360
}

test "actual/actual divides each coupon by its own period's days" {
  paying = five_percent()
  expect on("2027-01-07", Bond { ..paying, frequency: :annual }) == 40_821.92  // 50,000 * 298 / 365
  expect on("2028-01-07", Bond { ..paying, frequency: :annual }) == 40_710.38  // 50,000 * 298 / 366
  expect on("2027-01-07", Bond { ..paying, frequency: :quarterly }) == 3_194.44  // 12,500 * 23 / 90

  // 50,000 / 12 * 23 / 31
  expect on("2027-01-07", Bond { ..paying, frequency: :monthly }) == 3_091.40
}

test "the ex-coupon period includes its first day, and ends at the coupon" {
  expect on("2027-03-07") == 23_895.03  // 25,000 * 173 / 181
  expect on("2027-03-08") == -966.85    // 25,000 * 7 / 181
  expect on("2027-03-14") == -138.12
  expect on("2027-03-15") == 0
  expect on("2027-03-16") == 135.87  // 25,000 / 184
  expect on("2027-03-14", Bond { ..five_percent(), ex_coupon_days: 0 }) == 24_861.88
}

test "a short first period accrues from the issue, at a whole period's daily rate" {
  late = Bond { ..five_percent(), issue_date: date("2027-01-01") }
  expect on("2027-01-01", late) == 0
  expect on("2027-01-07", late) == 828.73  // 25,000 * 6 / 181
}

// Each 36 of face amount earns half a cent a day.
test "half a cent goes to the even cent, on both sides of zero" {
  bond = counting(:actual_360)
  expect on("2027-03-16", bond, 36) == 0
  expect on("2027-03-18", bond, 36) == 0.02
  expect on("2027-03-20", bond, 36) == 0.02
  expect on("2027-03-12", bond, 36) == -0.02
  expect on("2027-03-10", bond, 36) == -0.02
  expect on("2027-03-08", bond, 36) == -0.04
}

test "settlement has to be from the issue, and before maturity" {
  expect on("2025-03-14") fails :not_outstanding
  expect on("2035-03-14") == -138.12
  expect on("2035-03-15") fails :not_outstanding
}

test "an ex-coupon accrual is 0.00 if it's half a cent or less, or counts no days" {
  expect on("2027-03-14", quantity: 1) == 0
  expect on("2027-03-14", counting(:actual_360), 36) == 0
  expect on("2027-03-14", counting(:actual_360), 37) == -0.01

  month_end = Bond { ..counting(:thirty_e_360), maturity_date: date("2035-03-31"), coupon_day: 31 }
  expect on("2027-03-29", month_end) == -138.89
  expect on("2027-03-30", month_end) == 0
}

// The coupon is 4,166.67.
test "30/360 from February's end can accrue more than the coupon" {
  monthly = Bond {
    ..counting(each(DayCount.thirty_360, DayCount.thirty_e_360)),
    frequency: :monthly,
    maturity_date: date("2035-03-31"),
    coupon_day: 31,
    ex_coupon_days: 0,
  }

  expect on("2027-03-30", monthly) == 4_444.44  // 50,000 * 32 / 360
}

test "the largest accrual is exact" {
  dearest = Bond {
    ..counting(:actual_360),
    coupon_rate: 100,
    frequency: :annual,
    ex_coupon_days: 0,
  }

  expect on("2028-03-14", dearest, 1_000_000_000_000) == 1_013_888_888_888.89  // 365 / 360
}

// Whether a trade that was booked by GB's holidays is affected once `extra` is one too.
fn affects(extra: Str, day: Str) -> Bool {
  bond = Bond { ..five_percent(), calendar: "GB" }
  terms = Terms { quantity: 1_000_000, price: 100, settlement_date: date(day) }
  var corrected = samples.gb()
  corrected.by_year.get_or_insert(2027, []).push(date(extra))
  is_affected(bond, corrected, terms, accrued(bond, samples.gb(), terms))
}

// A holiday on 12 March moves the start of the ex-coupon period from the 4th to the 3rd.
test "a trade is affected only if a new holiday shuts its day or changes its amount" {
  expect not affects("2027-03-12", "2027-03-02") and not affects("2027-03-12", "2027-03-04")
  expect affects("2027-03-12", "2027-03-03") and affects("2027-03-12", "2027-03-12")

  // It accrues 0.00 on a coupon date, but that still has to be a business day.
  expect affects("2027-03-15", "2027-03-15")
}
