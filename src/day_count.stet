// Day count conventions, which say what part of a year lies between two dates.
import json { Json }
import sql { Row }
import time { Date }

pub type DayCount =
  | actual_actual  // ICMA: each coupon period is an equal part of the year.
  | actual_365     // Fixed: 365 even in a leap year.
  | actual_360
  | thirty_360    // Bond basis, ISDA 2006 4.16(f).
  | thirty_e_360  // Eurobond basis, ISDA 2006 4.16(g).

pub DayCount is Json
pub DayCount is Row

// The days that count from `start` to `end`.
pub fn DayCount.days(self, start: Date, end: Date) -> Int {
  claim result == @defined_days(start, end)

  // Interest never runs backward, and none is earned in no time.
  claim if start <= end { result >= 0 }
  claim if start == end { result == 0 }

  match self {
    :actual_actual | :actual_365 | :actual_360 => time.days_between(start, end)
    :thirty_360 => days_360(start, end, if start.day >= 30 { min(end.day, 30) } else { end.day })
    :thirty_e_360 => days_360(start, end, min(end.day, 30))
  }
}

fn days_360(start: Date, end: Date, end_day: Int) -> Int {
  360 * (end.year - start.year) + 30 * (end.month - start.month) + end_day - min(start.day, 30)
}

// The days in a year, during a coupon period that is `period_days` long by the calendar.
pub fn DayCount.days_in_year(self, period_days: Int, coupons_per_year: Int) -> Int {
  claim result == @defined_year(period_days, coupons_per_year)

  match self {
    :actual_actual => period_days * coupons_per_year
    :actual_365 => 365
    :actual_360 | :thirty_360 | :thirty_e_360 => 360
  }
}

// ## What the claims mean
// Each convention gives a fraction of a year: `defined_days` over `defined_year`. These follow the
// conventions' own words, and call none of the code above, so that a slip there can't reach them.

pub spec fn DayCount.defined_days(self, start: Date, end: Date) -> Int {
  d1 = if start.day == 31 { 30 } else { Int(start.day) }
  d2 = match self {
    :actual_actual | :actual_365 | :actual_360 => return end.day_number() - start.day_number()
    :thirty_360 => if end.day == 31 and d1 > 29 { 30 } else { Int(end.day) }
    :thirty_e_360 => if end.day == 31 { 30 } else { Int(end.day) }
  }

  360 * (end.year - start.year) + 30 * (end.month - start.month) + (d2 - d1)
}

pub spec fn DayCount.defined_year(self, period_days: Int, coupons_per_year: Int) -> Int {
  match self {
    :actual_actual => coupons_per_year * period_days
    :actual_365 => 365
    :actual_360 => 360
    :thirty_360 => 360
    :thirty_e_360 => 360
  }
}
