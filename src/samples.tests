// Values that several files of tests use.
import time { Date }
import ./bond { Bond }

pub fn date(text: Str) -> Date { Date.parse(text) else panic("that isn't a date") }

// It pays on 15 March and 15 September, and goes ex-coupon on the 8th.
pub fn five_percent() -> Bond {
  Bond {
    coupon_rate: 5,
    frequency: :semiannual,
    day_count: :actual_actual,
    issue_date: date("2025-03-15"),
    maturity_date: date("2035-03-15"),
    coupon_day: 15,
    ex_coupon_days: 7,
  }
}
