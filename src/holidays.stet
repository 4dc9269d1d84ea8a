// Which days a market is open, and how to count them.
import time { Date }

// A calendar's holidays, under each year that has been entered.
pub data Holidays { by_year: Map<Int, List<Date>> = Map() }

// The earlier of two days' years, of those that haven't been entered.
pub fn Holidays.missing_year(self, first: Date, last: Date) -> Int? {
  require first <= last

  if not @by_year.has(first.year) { return first.year }
  if not @by_year.has(last.year) { return last.year }
  none
}

// A year that hasn't been entered has no holidays here, so ask `missing_year` too.
pub fn Holidays.is_business_day(self, day: Date) -> Bool {
  claim result == @is_open(day)

  if day.weekday() > 5 { return false }
  not (@by_year.get(day.year) is some(dates) and dates.has(day))
}

// The `count`th business day before `from`, or `earliest` if counting gets there first.
pub fn Holidays.count_back(self, from: Date, count: Int, earliest: Date) -> Date {
  require earliest < from, count > 0
  claim never panics
  claim earliest <= result < from
  claim @open_between(result, from) < count
  claim result == earliest or (@is_open(result) and @open_between(result, from) == count - 1)

  var day = from, left = count
  while left > 0 and day > earliest {
    invariant earliest <= day <= from and 0 <= left <= count
    invariant left == count - @open_days(day.day_number(), from.day_number())
    invariant left > 0 or @is_open(day)

    day = day.plus_days(-1) else panic("it's after `earliest`")
    if @is_business_day(day) { left -= 1 }
  }

  day
}

// ## What the claims mean

pub spec fn Holidays.is_open(self, day: Date) -> Bool {
  is_holiday = @by_year.get(day.year) is some(dates) and any date in dates { date == day }
  day.weekday() != 6 and day.weekday() != 7 and not is_holiday
}

// How many business days lie between two dates, counting neither.
pub spec fn Holidays.open_between(self, after: Date, before: Date) -> Int {
  @open_days(after.day_number() + 1, before.day_number())
}

// The same, from the day numbered `first` up to and not including `end`.
pub spec fn Holidays.open_days(self, first: Int, end: Int) -> Int {
  claim result >= 0

  if first >= end { return 0 }
  Int(@is_open(time.date_of_epoch_day(first))) + @open_days(first + 1, end)
}
