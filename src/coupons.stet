// Who gets a bond's coupon.
import json { Json }
import time { Date }
import ./bond { Bond, Period, CouponYear }
import ./holidays { Holidays }
import ./refusal { Refusal }

// Whether a buyer who settles on `day` misses the coming coupon. It counts back no further than
// `day`, so it needs no earlier year, even if the ex-coupon period starts in one.
pub fn misses_coupon(bond: Bond, holidays: Holidays, day: Date) -> Bool {
  require bond.is_outstanding(day)
  claim never panics
  claim result == is_ex_coupon(bond, holidays, day)

  period = bond.period_of(day)
  if bond.ex_coupon_days == 0 or day == period.start { return false }
  if bond.calendar is none {
    return time.days_between(day, period.end) <= bond.ex_coupon_days
  }

  holidays.count_back(period.end, bond.ex_coupon_days, day) == day
}

pub data Coupon { coupon_date: Date, ex_coupon_date: Date? }
pub Coupon is Json { writes_null = true }

pub fn paid_in(bond: Bond, holidays: Holidays, year: CouponYear) -> List<Coupon> {
  claim never panics
  claim if fails { fails :holidays_missing(_) }
  claim if bond.calendar is none
      or (holidays.by_year.has(year - 1) and holidays.by_year.has(year)) {
    succeeds
  }

  // These are all of the year's coupons, in order.
  claim if succeeds {
    (every coupon in result { bond.is_paid_in(coupon.coupon_date, year) })
      and (every day: Date {
        if bond.is_paid_in(day, year) {
          any coupon in result { coupon.coupon_date == day }
        }
      })
      and every at in 1..result.size { result[at - 1].coupon_date < result[at].coupon_date }
  }

  claim if succeeds {
    every coupon in result { is_truthful(bond, holidays, coupon) }
  }

  var found = List<Coupon>()
  periods = bond.periods_ending_in(year)
  for at, period in periods {
    invariant found.size == at
    invariant every i in 0..at { found[i].coupon_date == periods[i].end }
    invariant every coupon in found { is_truthful(bond, holidays, coupon) }

    found.push(Coupon { coupon_date: period.end, ex_coupon_date: goes_ex(bond, holidays, period) })
  }

  found
}

// The first day that's ex-coupon, if any is. In a short first period, it may be before the issue.
fn goes_ex(bond: Bond, holidays: Holidays, period: Period) -> Date? {
  proved require bond.is_period(period)
  claim never panics
  claim if fails {
    bond.calendar is not none
      and not (holidays.by_year.has(period.end.year - 1) and holidays.by_year.has(period.end.year))
  }

  claim if succeeds {
    is_truthful(bond, holidays, Coupon { coupon_date: period.end, ex_coupon_date: result })
  }

  if bond.ex_coupon_days == 0 { return none }
  if bond.calendar is none { return shift(period.end, -bond.ex_coupon_days) }

  first = holidays.count_back(period.end, bond.ex_coupon_days, shift(period.start, 1))
  if holidays.missing_year(first, shift(period.end, -1)) is some(year) {
    fail Refusal.holidays_missing(year)
  }

  first
}

fn shift(day: Date, days: Int) -> Date {
  day.plus_days(days) else panic("it stays inside a coupon period")
}

// ## What the claims mean

// With a calendar, a day is on or after the Nth business day before the coupon if fewer than N lie
// between the two.
pub spec fn is_ex_coupon(bond: Bond, holidays: Holidays, day: Date) -> Bool {
  if bond.calendar is none {
    return any coupon: Date {
      bond.is_on_schedule(coupon) and 0 < time.days_between(day, coupon) <= bond.ex_coupon_days
    }
  }

  bond.is_outstanding(day)
    and not bond.is_on_schedule(day)
    and holidays.open_between(day, bond.period_of(day).end) < bond.ex_coupon_days
}

// A trade whose coming coupon this is is ex-coupon exactly when it settles on or after the date
// shown.
spec fn is_truthful(bond: Bond, holidays: Holidays, coupon: Coupon) -> Bool {
  every day: Date {
    if bond.is_outstanding(day) and bond.period_of(day).end == coupon.coupon_date {
      is_ex_coupon(bond, holidays, day) == (coupon.ex_coupon_date is some(first) and day >= first)
    }
  }
}

// A trade is ex-coupon or not whatever a calendar has for years other than those of its settlement
// and its coming coupon.
pub proof fn ignores_other_years(bond: Bond, a: Holidays, b: Holidays, day: Date) {
  require bond.is_outstanding(day)
  require a.agrees(b, day.year), a.agrees(b, bond.period_of(day).end.year)
  claim is_ex_coupon(bond, a, day) == is_ex_coupon(bond, b, day)

  // Every day that's counted is in one of those two years.
  holidays.counts_own_years(a, b, day, bond.period_of(day).end)
}
