// Values that several files of tests use.
import time { Date }
import ./bond { Bond }
import ./holidays { Holidays }

pub fn date(text: Str) -> Date { Date.parse(text) else panic("that isn't a date") }

// It pays on 15 March and 15 September, and goes ex-coupon on the 8th.
pub fn five_percent() -> Bond {
  Bond {
    coupon_rate: 5,
    frequency: :semiannual,
    day_count: :actual_actual,
    issue_date: date("2025-03-15"),
    maturity_date: date("2035-03-15"),
    coupon_day: 15,
    ex_coupon_days: 7,
  }
}

pub const holidays_2027: List<Text> = [
  "01-01", "03-26", "03-29", "05-03", "05-31", "08-30", "12-27", "12-28",
]

pub const holidays_2028: List<Text> = [
  "01-03", "04-14", "04-17", "05-01", "05-29", "08-28", "12-25", "12-26",
]

// As MM-DD, from 1 January. February has 28 days, so any year has them all.
pub fn first_days(count: Int) -> List<Text> {
  date("2027-01-01").through(date("2027-12-31"))[..count].map(day => Text("{day}"[5..]))
}

// It has 2027 and 2028.
pub fn gb() -> Holidays {
  Holidays {
    by_year: Map.of_pairs([
      (2027, holidays_2027.map(day => date("2027-{day}"))),
      (2028, holidays_2028.map(day => date("2028-{day}"))),
    ]),
  }
}
