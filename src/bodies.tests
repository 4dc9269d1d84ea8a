// The bodies of requests. Their fields have plain types, so that a test can send terms that the
// server has to refuse.
import json { Json }
import ./samples

pub data BondBody is Json {
  code: Text,
  coupon_rate: F64,
  frequency: Text,
  day_count: Text,
  issue_date: Text,
  maturity_date: Text,
  coupon_day: Int,
  ex_coupon_days: Int,
  calendar: Text?? = none,  // `none` leaves it out, and `some(none)` sends null.
}

pub fn BondBody.json(self) -> Text { json.encode(self) }

// It has the terms of `samples.five_percent`.
pub const sample_bond = BondBody {
  code: "DESK-2035",
  coupon_rate: 5.0,
  frequency: "semiannual",
  day_count: "actual_actual",
  issue_date: "2025-03-15",
  maturity_date: "2035-03-15",
  coupon_day: 15,
  ex_coupon_days: 7,
}

// It pays on 7 June and 7 December, and goes ex-coupon 7 of GB's business days before.
pub const sample_gilt = BondBody {
  code: "GILT",
  coupon_rate: 4.25,
  frequency: "semiannual",
  day_count: "actual_actual",
  issue_date: "2025-06-07",
  maturity_date: "2035-06-07",
  coupon_day: 7,
  ex_coupon_days: 7,
  calendar: "GB",
}

pub const january_gilt = BondBody {
  ..sample_gilt,
  issue_date: "2025-01-07",
  maturity_date: "2035-01-07",
}

pub data TradeBody is Json {
  reference: Text,
  bond: Text,
  quantity: Int,
  price: F64,
  settlement_date: Text,
}

pub fn TradeBody.json(self) -> Text { json.encode(self) }

// It accrues 15,745.86.
pub const sample_trade = TradeBody {
  reference: "T-1",
  bond: "DESK-2035",
  quantity: 1_000_000,
  price: 99.5,
  settlement_date: "2027-01-07",
}

pub fn gilt_trade(day: Str, bond: Str = "GILT") -> TradeBody {
  TradeBody {
    reference: "{bond}/{day}",
    bond,
    quantity: 10_000_000,
    price: 99.5,
    settlement_date: day,
  }
}

// The body that enters a year. Each holiday is written as MM-DD.
pub fn year_of(year: Int, holidays: [Text]) -> Text {
  json.object().put("year", year).put("holidays", holidays.map(day => "{year}-{day}")).finish()
}

pub fn gb_2027() -> Text { year_of(2027, samples.holidays_2027) }
pub fn gb_2028() -> Text { year_of(2028, samples.holidays_2028) }
