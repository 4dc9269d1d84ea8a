// Correcting a year's holidays. It posts nothing, so it's refused if a live trade would then settle
// on a holiday, or accrue another amount.
import error
import server/db { Tx }
import server/http
import ./access { Clerk }
import ./affected
import ./bond { Code }
import ./calendar_lock
import ./calendar_queue
import ./calendar_year { CalendarYear, Correction }
import ./calendars { Calendar }
import ./inputs { NoQuery }
import ./stamp { Stamp }

pub fn add_routes(edit router: http.Router<Text>) {
  calendar_queue.change(edit router, "PUT /calendars/:code/years/:year", correct_year)
}

fn correct_year(
  clerk: Clerk,
  edit tx: Tx,
  _query: NoQuery,
  code: Code,
  year: CalendarYear,
  new: Correction,
) -> Calendar {
  // What's saved is what was sent, for the year in the path.
  claim before calendars.replace_year(_, named, replaced, saved, _) {
    named == code and replaced == year and is_permutation(saved, new.holidays)
  }

  new.check_year(year)
  calendar_lock.take_alone(edit tx, code)
  if not calendars.hold(edit tx, code) { fail error.not_found() }
  var holidays = calendars.holidays_of(edit tx, code)
  dates = new.holidays.sorted()
  if dates == error.found(holidays.by_year.get(year)) { return calendars.find(edit tx, code) }

  holidays.by_year[year] = dates
  if affected.first_trade(edit tx, code, year, holidays) is some(id) {
    fail error.conflict(
      "trade {id} would settle on a holiday or accrue another amount, so move or cancel it first",
      code: "trade_affected",
    )
  }

  stamp = Stamp { recorded_by: access.name_of(edit tx, clerk.caller), recorded_at: Clock.now() }
  calendars.replace_year(edit tx, code, year, dates, stamp)
  calendars.find(edit tx, code)
}
