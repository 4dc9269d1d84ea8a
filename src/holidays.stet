// Which days a market is open, and how to count them.
import time { Date }

// A calendar's holidays, under each year that has been entered.
pub data Holidays { by_year: Map<Int, List<Date>> = Map() }

// The earlier of two days' years, of those that haven't been entered.
pub fn Holidays.missing_year(self, first: Date, last: Date) -> Int? {
  require first <= last

  if not @by_year.has(first.year) { return first.year }
  if not @by_year.has(last.year) { return last.year }
  none
}

// A year that hasn't been entered has no holidays here, so ask `missing_year` too.
pub fn Holidays.is_business_day(self, day: Date) -> Bool {
  claim result == @is_open(day)

  if day.weekday() > 5 { return false }
  not (@by_year.get(day.year) is some(dates) and dates.has(day))
}

// The `count`th business day before `from`, or `earliest` if counting gets there first.
pub fn Holidays.count_back(self, from: Date, count: Int, earliest: Date) -> Date {
  require earliest < from, count > 0
  claim never panics
  claim earliest <= result < from
  claim @open_between(result, from) < count
  claim result == earliest or (@is_open(result) and @open_between(result, from) == count - 1)

  // So the days from there on are those that have fewer than `count` business days after them.
  claim every other: Date {
    if earliest <= other < from { (other >= result) == (@open_between(other, from) < count) }
  }

  var day = from, left = count
  while left > 0 and day > earliest {
    invariant earliest <= day <= from and 0 <= left <= count
    invariant left == count - @open_days(day.day_number(), from.day_number())
    invariant left > 0 or @is_open(day)
    decreases time.days_between(earliest, day)

    day = day.plus_days(-1) else panic("it's after `earliest`")
    if @is_business_day(day) { left -= 1 }
  }

  prove every other: Date {
    if earliest <= other < from { (other >= day) == (@open_between(other, from) < count) }
  } by {
    if other >= day {
      earlier_counts_more(self, day.day_number() + 1, other.day_number() + 1, from.day_number())
    } else {
      earlier_counts_more(self, other.day_number() + 1, day.day_number(), from.day_number())
    }
  }

  day
}

// ## What the claims mean

pub spec fn Holidays.is_open(self, day: Date) -> Bool {
  is_holiday = @by_year.get(day.year) is some(dates) and any date in dates { date == day }
  day.weekday() != 6 and day.weekday() != 7 and not is_holiday
}

// How many business days lie between two dates, counting neither.
pub spec fn Holidays.open_between(self, after: Date, before: Date) -> Int {
  @open_days(after.day_number() + 1, before.day_number())
}

// The same, from the day numbered `first` up to and not including `end`.
pub spec fn Holidays.open_days(self, first: Int, end: Int) -> Int {
  claim result >= 0

  if first >= end { return 0 }
  Int(@is_open(time.date_of_epoch_day(first))) + @open_days(first + 1, end)
}

// Both have entered the year with the same holidays, or neither has entered it.
pub spec fn Holidays.agrees(self, other: Holidays, year: Int) -> Bool {
  @by_year.get(year) == other.by_year.get(year)
}

// ## Lemmas

proof fn earlier_counts_more(holidays: Holidays, early: Int, late: Int, end: Int) {
  require early <= late
  claim holidays.open_days(early, end) >= holidays.open_days(late, end)
  decreases late - early

  if early < late { earlier_counts_more(holidays, early + 1, late, end) }
}

pub proof fn counts_own_years(a: Holidays, b: Holidays, after: Date, before: Date) {
  require before.year <= after.year + 1, a.agrees(b, after.year), a.agrees(b, before.year)
  claim a.open_between(after, before) == b.open_between(after, before)
  decreases max(time.days_between(after, before), 0)

  if after.plus_days(1) is some(next) and next < before { counts_own_years(a, b, next, before) }
}
