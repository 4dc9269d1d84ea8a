import ./samples { date }

fn days(day_count: DayCount, start: Str, end: Str) -> Int { day_count.days(date(start), date(end)) }

test "actual day counts include a leap day" {
  day_count = each(DayCount.actual_actual, DayCount.actual_365, DayCount.actual_360)
  expect days(day_count, "2027-02-15", "2027-03-15") == 28
  expect days(day_count, "2028-02-15", "2028-03-15") == 29
}

test "both kinds of 30/360 count a 31st at the start as a 30th, and leave February's end alone" {
  day_count = each(DayCount.thirty_360, DayCount.thirty_e_360)
  expect days(day_count, "2026-08-20", "2027-02-20") == 180
  expect days(day_count, "2026-08-31", "2027-02-28") == 178
  expect days(day_count, "2027-02-28", "2027-03-03") == 5
  expect days(day_count, "2026-09-30", "2026-10-31") == 30
  expect days(day_count, "2027-03-30", "2027-03-31") == 0
}

test "they differ on a 31st at the end" {
  expect days(:thirty_360, "2027-02-28", "2027-08-31") == 183
  expect days(:thirty_e_360, "2027-02-28", "2027-08-31") == 182
}
