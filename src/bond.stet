// A bond's terms, and the dates of its coupons.
import json { Json }
import sql { Row }
import time { Date }
import ./day_count { DayCount }

const code_chars = ascii_set_where(c => c is 'A'..='Z' | '0'..='9' | '-')

// A bond's ISIN, or the desk's own code for a bond or a calendar.
pub type Code = Text
  where 1 <= it.size <= 40 and it.bytes.all(c => code_chars.has(c)),
    "must be 1 to 40 capital letters, digits and hyphens"

// A percentage of the face amount, for a year.
pub type Rate = Decimal(6) where 0 <= it <= 100
pub type DayOfMonth = Int where 1 <= it <= 31
pub type ExCouponDays = Int where 0 <= it <= 335

pub table Frequency | months: Int {
  annual            | 12
  semiannual        | 6
  quarterly         | 3
  monthly           | 1
}

pub Frequency is Json
pub Frequency is Row

// Coupons are counted back from maturity. Each is on `coupon_day`, or on the last day of a month
// that's shorter than that. If there's a `calendar`, `ex_coupon_days` counts its business days.
pub data Bond {
  coupon_rate: Rate,
  frequency: Frequency,
  day_count: DayCount,
  issue_date: Date,
  maturity_date: Date,
  coupon_day: DayOfMonth,
  ex_coupon_days: ExCouponDays,
  calendar: Code? = none,
}
  where @issue_date.year >= 1, "issue_date must be after year 0",
    @issue_date < @maturity_date, "maturity_date must be after issue_date",
    @maturity_date.with_day(@coupon_day) == @maturity_date, "maturity_date must be on coupon_day",
    @ex_coupon_days < 28 * @frequency.months,
    "ex_coupon_days must be under 28 for each month between coupons",
    @coupon_rate > 0 or @ex_coupon_days == 0, "a bond with no coupon has no ex_coupon_days"

pub Bond is Json { writes_null = true }
pub Bond is Row

// The coupon dates on either side of a day. In a short first period, `start` is before the issue.
pub data Period { start: Date, end: Date }

pub spec fn Period.months(self) -> Int {
  12 * (@end.year - @start.year) + @end.month - @start.month
}

pub fn Bond.is_outstanding(self, day: Date) -> Bool { @issue_date <= day < @maturity_date }

fn month_number(day: Date) -> Int { day.year * 12 + day.month }

pub spec fn Bond.is_on_schedule(self, day: Date) -> Bool {
  months_left = (@maturity_date.year - day.year) * 12 + @maturity_date.month - day.month
  months_left >= 0
    and months_left % @frequency.months == 0
    and day.day == min(@coupon_day, time.days_in_month(day.year, day.month))
}

// The coupon that's `periods` before the one at maturity.
fn Bond.coupon_date(self, periods: Int) -> Date {
  month = @maturity_date.plus_months(-periods * @frequency.months)
    else panic("a coupon is at most a year before the issue, which is after year 0")
  month.with_day(@coupon_day)
}

// A coupon date begins a period.
pub fn Bond.period_of(self, day: Date) -> Period {
  require @is_outstanding(day)
  claim never panics
  claim result.start <= day < result.end
  claim result.months() == @frequency.months
  claim 28 * @frequency.months
    <= time.days_between(result.start, result.end)
    <= 31 * @frequency.months
  claim @is_on_schedule(result.start) and @is_on_schedule(result.end)

  // No coupon is skipped.
  claim every other: Date {
    if @is_on_schedule(other) { other <= result.start or other >= result.end }
  }

  var periods = (month_number(@maturity_date) - month_number(day)) / @frequency.months
  if @coupon_date(periods) <= day { periods -= 1 }
  Period { start: @coupon_date(periods + 1), end: @coupon_date(periods) }
}

// A year whose coupons can be listed. It needn't be one that a calendar can have.
pub type CouponYear = Int where 1 <= it <= 9999

pub spec fn Bond.is_paid_in(self, day: Date, year: Int) -> Bool {
  @is_on_schedule(day) and day > @issue_date and day.year == year
}

pub spec fn Bond.is_period(self, period: Period) -> Bool {
  @is_on_schedule(period.start)
    and @is_on_schedule(period.end)
    and period.months() == @frequency.months
}

// The periods whose coupons are paid in `year`, in order.
pub fn Bond.periods_ending_in(self, year: CouponYear) -> List<Period> {
  claim never panics
  claim every period in result { @is_paid_in(period.end, year) and @is_period(period) }
  claim every day: Date {
    if @is_paid_in(day, year) {
      any period in result { period.end == day }
    }
  }

  claim every at in 1..result.size { result[at - 1].end < result[at].end }

  var found = List<Period>()
  for month in 1..13 {
    invariant every period in found {
      @is_paid_in(period.end, year) and @is_period(period) and period.end.month < month
    }

    invariant every day: Date {
      if @is_paid_in(day, year) and day.month < month {
        any period in found { period.end == day }
      }
    }

    months_left = month_number(@maturity_date) - (year * 12 + month)
    if months_left < 0 or months_left % @frequency.months != 0 { continue }
    periods = months_left / @frequency.months
    end = @coupon_date(periods)
    if end > @issue_date { found.push(Period { start: @coupon_date(periods + 1), end }) }
  }

  found
}
