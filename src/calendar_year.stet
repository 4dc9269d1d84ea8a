// What a year's list of holidays has to be, whether it's being entered or corrected.
import error
import json { Json }
import time { Date }

// A year that a calendar can have.
pub type CalendarYear = Int where 1900 <= it <= 2200

const max_holidays = 100
fn are_all_in(dates: [Date], year: Int) -> Bool { dates.all(day => day.year == year) }
fn are_distinct(dates: [Date]) -> Bool { Set.of(dates).size == dates.size }

// The messages repeat because a `where` takes only a literal. Sharing them through `Flat`, or
// checking in the handlers, would change which of its faults a request is told of.
pub data NewYear is Json { year: CalendarYear, holidays: List<Date> }
  where @holidays.size <= max_holidays, "a year can have at most 100 holidays",
    are_all_in(@holidays, @year), "each holiday must be in that year",
    are_distinct(@holidays), "a holiday can't be repeated"

pub data Correction is Json { holidays: List<Date> }
  where @holidays.size <= max_holidays, "a year can have at most 100 holidays",
    are_distinct(@holidays), "a holiday can't be repeated"

// A correction's year is in its path, so its `where` can't check this.
pub fn Correction.check_year(self, year: CalendarYear) {
  if not are_all_in(@holidays, year) { fail error.bad_request("each holiday must be in that year") }
}
