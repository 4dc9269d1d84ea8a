// The interest that a buyer pays the seller at settlement.
import json { Json }
import sql { Row }
import time { Date }
import ./bond { Bond, Frequency, Period, Rate }
import ./coupons { is_ex_coupon }
import ./holidays { Holidays }
import ./refusal { Refusal }

pub type Money = Decimal(2)

// The face amount, in whole units of the bond's currency. At this limit, any accrual has at most 15
// digits, which every reader of JSON keeps exactly.
pub type Quantity = Int where 1 <= it <= 1_000_000_000_000

// The clean price, for each 100 of face amount. Eight places can hold 256ths.
pub type Price = Decimal(8) where 0 < it <= 1_000_000

// What an amendment can change.
pub data Terms { quantity: Quantity, price: Price, settlement_date: Date }
pub Terms is Json
pub Terms is Row

// `holidays` are those of the bond's calendar, and are ignored if it has none.
pub fn accrued(bond: Bond, holidays: Holidays, terms: Terms) -> Money {
  spec day = terms.settlement_date
  claim never panics
  claim succeeds == is_fair(bond, holidays, terms)
  claim (fails :not_outstanding) == (day < bond.issue_date or day >= bond.maturity_date)
  claim (fails :not_a_business_day)
    == (bond.calendar is not none and has_years(bond, holidays, day) and not holidays.is_open(day))
  claim if fails :holidays_missing(missing) {
    not holidays.by_year.has(missing)
      and missing
        == if holidays.by_year.has(day.year) { bond.period_of(day).end.year } else { day.year }
  }

  claim if succeeds {
    is_interest(result.units, bond, holidays, terms, bond.period_of(day))
  }

  // It's negative exactly when settlement is ex-coupon and the interest rounds to a cent or more.
  claim if succeeds {
    if not is_ex_coupon(bond, holidays, day) {
      result >= 0
    } else if earns_a_cent_by_coupon(bond, terms, bond.period_of(day)) {
      result < 0
    } else {
      result == 0
    }
  }

  settles = terms.settlement_date
  if not bond.is_outstanding(settles) { fail Refusal.not_outstanding }

  period = bond.period_of(settles)
  if bond.calendar is not none {
    if holidays.missing_year(settles, period.end) is some(missing) {
      fail Refusal.holidays_missing(missing)
    }

    if not holidays.is_business_day(settles) { fail Refusal.not_a_business_day }
  }

  days = if coupons.misses_coupon(bond, holidays, settles) {
    -bond.day_count.days(settles, period.end)
  } else {
    bond.day_count.days(max(period.start, bond.issue_date), settles)
  }

  period_days = time.days_between(period.start, period.end)
  year = bond.day_count.days_in_year(period_days, 12 / bond.frequency.months)
  Money.units(interest_in_cents(terms.quantity, bond.coupon_rate, days, year))
}

// Whether correcting the calendar to these holidays affects a live trade whose entries add up to
// `posted`. It does if the terms would then be refused, or accrue another amount.
pub fn is_affected(bond: Bond, holidays: Holidays, terms: Terms, posted: Money) -> Bool {
  spec day = terms.settlement_date
  claim never panics
  claim result == not (accrued(bond, holidays, terms) returns amount and amount == posted)

  // No trade is left to settle when the market is shut, or with an accrual of the wrong sign.
  claim if not result and bond.calendar is not none { holidays.is_open(day) }
  claim if not result {
    if is_ex_coupon(bond, holidays, day) { posted <= 0 } else { posted >= 0 }
  }

  due = accrued(bond, holidays, terms) catch _ { return true }
  due != posted
}

// A rate's units are millionths of a percent, and one percent of a whole unit is a cent.
fn interest_in_cents(quantity: Quantity, rate: Rate, days: Int, year: Int) -> Int {
  require days.abs() <= 10_000_000, 336 <= year <= 372  // So the answer fits in an Int.
  claim never panics
  claim is_rounded_half_even(result, quantity * rate.units * days, 1_000_000 * year)
  claim (result == 0) == is_rounded_half_even(0, quantity * rate.units * days, 1_000_000 * year)

  quantity.mul_div(rate.units * days, 1_000_000 * year, :half_even)
    else panic("a year's interest on the largest quantity fits in an Int")
}

// Nobody is charged for more than one coupon period. So any accrual has at most 15 digits, and fits
// the ledger's column.
pub proof fn never_overcharges(bond: Bond, holidays: Holidays, terms: Terms) {
  claim if accrued(bond, holidays, terms) returns amount {
    is_at_most(amount.units, terms.quantity * bond.coupon_rate.units, longest_period(bond))
      and -10_000_000_000_000 < amount < 10_000_000_000_000
  }

  if accrued(bond, holidays, terms) returns amount {
    day = terms.settlement_date
    period = bond.period_of(day)

    rounds_within_period(
      amount.units,
      terms.quantity * bond.coupon_rate.units,
      days_due(bond, holidays, day, period),
      year_of(bond, period),
      longest_period(bond),
    )
  }
}

// Entering more years never changes an accrual, or gets its terms refused.
pub proof fn outlasts_new_years(bond: Bond, before: Holidays, after: Holidays, terms: Terms) {
  require every year: Int {
    if before.by_year.has(year) { before.agrees(after, year) }
  }

  claim if accrued(bond, before, terms) returns amount { accrued(bond, after, terms) == amount }

  if bond.calendar is not none and is_fair(bond, before, terms) {
    coupons.ignores_other_years(bond, before, after, terms.settlement_date)
  }
}

// Correcting a year can only matter to a trade that settles in it, or in the year before.
pub proof fn outlasts_other_corrections(
  bond: Bond,
  before: Holidays,
  after: Holidays,
  corrected: Int,
  terms: Terms,
) {
  require every year: Int { year == corrected or before.agrees(after, year) }
  require not (corrected - 1 <= terms.settlement_date.year <= corrected)
  claim if accrued(bond, before, terms) returns amount {
    not is_affected(bond, after, terms, amount)
  }

  if bond.calendar is not none and is_fair(bond, before, terms) {
    coupons.ignores_other_years(bond, before, after, terms.settlement_date)
  }
}

// ## What the claims mean

// Terms that the desk has to accept, whatever their accrual comes to.
pub spec fn is_fair(bond: Bond, holidays: Holidays, terms: Terms) -> Bool {
  day = terms.settlement_date
  bond.issue_date <= day < bond.maturity_date
    and (bond.calendar is none or (has_years(bond, holidays, day) and holidays.is_open(day)))
}

// The years of settlement and of the coming coupon have both been entered.
spec fn has_years(bond: Bond, holidays: Holidays, day: Date) -> Bool {
  bond.is_outstanding(day)
    and holidays.by_year.has(day.year)
    and holidays.by_year.has(bond.period_of(day).end.year)
}

spec fn is_interest(
  cents: Int,
  bond: Bond,
  holidays: Holidays,
  terms: Terms,
  period: Period,
) -> Bool {
  days = days_due(bond, holidays, terms.settlement_date, period)
  year = year_of(bond, period)
  is_rounded_half_even(cents, terms.quantity * bond.coupon_rate.units * days, 1_000_000 * year)
}

// The interest from settlement to the coming coupon is over half a cent. Exactly half goes to the
// even cent, which is zero.
spec fn earns_a_cent_by_coupon(bond: Bond, terms: Terms, period: Period) -> Bool {
  days = bond.day_count.defined_days(terms.settlement_date, period.end)
  2 * terms.quantity * bond.coupon_rate.units * days > 1_000_000 * year_of(bond, period)
}

spec fn days_due(bond: Bond, holidays: Holidays, day: Date, period: Period) -> Int {
  since = if period.start < bond.issue_date { bond.issue_date } else { period.start }
  if is_ex_coupon(bond, holidays, day) {
    -bond.day_count.defined_days(day, period.end)
  } else {
    bond.day_count.defined_days(since, day)
  }
}

spec fn year_of(bond: Bond, period: Period) -> Int {
  period_days = time.days_between(period.start, period.end)
  bond.day_count.defined_year(period_days, coupons_per_year(bond.frequency))
}

spec fn coupons_per_year(frequency: Frequency) -> Int {
  match frequency {
    :annual => 1
    :semiannual => 2
    :quarterly => 4
    :monthly => 12
  }
}

spec fn is_rounded_half_even(whole: Int, numerator: Int, denominator: Int) -> Bool {
  twice_error = 2 * (whole * denominator - numerator)
  -denominator < twice_error < denominator
    or (whole % 2 == 0 and (twice_error == denominator or twice_error == -denominator))
}

// The most that a coupon period can earn, in 360ths of a year. Only actual/actual never passes the
// coupon itself. NOTES.md says when the others do.
spec fn longest_period(bond: Bond) -> Int {
  match bond.day_count {
    :actual_actual => 30 * bond.frequency.months
    :actual_365 | :actual_360 => 31 * bond.frequency.months
    :thirty_360 | :thirty_e_360 => 30 * bond.frequency.months + 3
  }
}

// `yearly` is a year's interest, in millionths of a cent. One cent is allowed for rounding.
spec fn is_at_most(cents: Int, yearly: Int, days_of_360: Int) -> Bool {
  (cents.abs() - 1) * 1_000_000 * 360 <= yearly * days_of_360
}

// ## Lemmas

proof fn rounds_within_period(cents: Int, yearly: Int, days: Int, year: Int, longest: Int) {
  require yearly >= 0, year > 0, days.abs() * 360 <= longest * year
  require is_rounded_half_even(cents, yearly * days, 1_000_000 * year)
  claim is_at_most(cents, yearly, longest)

  prove yearly * days.abs() * 360 <= yearly * longest * year
}
