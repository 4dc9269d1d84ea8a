import ./samples { date, gb }

fn back(from: Str, count: Int, earliest: Str = "2027-01-01") -> Text {
  "{gb().count_back(date(from), count, date(earliest))}"
}

test "a business day is a weekday that isn't a holiday" {
  week = date("2027-05-28").through(date("2027-06-04"))
  expect week.map(day => gb().is_business_day(day))
    == [true, false, false, false, true, true, true, true]
}

test "counting back skips weekends and holidays, and never counts the day that it starts from" {
  expect back("2027-06-07", 1) == "2027-06-04"
  expect back("2027-06-07", 4) == "2027-06-01"
  expect back("2027-06-07", 5) == "2027-05-28"
  expect back("2027-06-07", 7) == "2027-05-26"
  expect back("2027-12-07", 7) == "2027-11-26"
  expect back("2027-03-07", 7) == "2027-02-25"  // It starts from a Sunday.
  expect back("2028-01-07", 7) == "2027-12-24"
}

test "counting back stops at the earliest day, even if the market is shut then" {
  expect back("2027-06-07", 27, "2027-05-08") == "2027-05-08"
  expect back("2027-06-07", 7, "2027-05-26") == "2027-05-26"
  expect back("2027-06-07", 7, "2027-05-27") == "2027-05-27"
}

test "of two years that are missing, the earlier is named" {
  expect gb().missing_year(date("2027-12-31"), date("2028-01-01")) is none
  expect gb().missing_year(date("2026-12-31"), date("2027-01-01")) == 2026
  expect gb().missing_year(date("2028-12-31"), date("2029-01-01")) == 2029
  expect gb().missing_year(date("2029-12-31"), date("2030-01-01")) == 2029
}
