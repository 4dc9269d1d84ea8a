// The holiday calendars that bonds can name. Trades' accruals rest on them, so a year that has been
// entered changes only by way of corrections.stet.
import error
import format { Flat }
import json { Json }
import sql { Row }
import time { Date }
import server/db { Page, Tx }
import server/http { Created, SignedIn }
import server/owned
import server/row_ids { Id }
import server/tables
import server/verbs { Verbs }
import ./access { Clerk }
import ./bond { Code }
import ./calendar_lock
import ./calendar_queue
import ./calendar_year { NewYear }
import ./holidays { Holidays }
import ./inputs { NoBody, NoQuery, Only }
import ./stamp { Stamp }

pub fn add_routes(edit router: http.Router<Text>) {
  router.change("POST /calendars", add_calendar)
  router.read("GET /calendars", list_calendars)
  router.query("GET /calendars/:code", show_calendar)
  router.change("POST /calendars/:code/years", add_year)
  calendar_queue.change(edit router, "DELETE /calendars/:code", delete_calendar)
}

pub type Calendars {}
Calendars is tables.Shared { name = "calendar" }

pub Calendars is row_ids.Table {
  fn column() -> row_ids.Column { Calendars.whole().ids_in("code") }
}

pub type Years {}
Years is tables.Shared { name = "calendar_year" }

data Named is Json, Row { code: Code }
pub data EnteredYear is Json, Row { year: Int, holidays: List<Date>, stamp: Flat<Stamp> }

pub data Calendar is Json { code: Id<Calendars>, years: List<EnteredYear> }
pub Calendar is row_ids.Searchable { skip years }  // They're only ever deleted with it.

pub fn all_years() -> sql.Rows<Years> { Years.rows().read_only() }

// Returns false if there's no such calendar. If there is, it can't be deleted until the commit.
pub fn hold(edit tx: Tx, code: Str) -> Bool {
  tx.one<Text>("select code from {Calendars.rows()} where code = {code} for key share") is not none
}

fn years_of(edit tx: Tx, code: Str) -> List<EnteredYear> {
  tx.all<EnteredYear>("select * from {Years.rows()} where calendar = {code} order by year")
}

// With no calendar, there are no holidays.
pub fn holidays_of(edit tx: Tx, calendar: Str?) -> Holidays {
  code = calendar else return Holidays {}
  Holidays { by_year: Map.of(years_of(edit tx, code), entered => (entered.year, entered.holidays)) }
}

pub fn find(edit tx: Tx, code: Str) -> Calendar {
  found = tx.one<Id<Calendars>>("select code from {Calendars.rows()} where code = {code}")
  Calendar { code: error.found(found), years: years_of(edit tx, code) }
}

fn add_calendar(_: Clerk, edit tx: Tx, _query: NoQuery, new: Named) -> Created<Calendar> {
  code = tx.execute_one<Id<Calendars>>("""
    insert into {Calendars.rows()} (code) values ({new.code})
    on conflict (code) do nothing returning code
    """)
    else fail error.conflict("a calendar already has that code", code: "code_taken")
  Created(Calendar { code, years: [] })
}

fn list_calendars(
  _: SignedIn<Text>,
  _query: Only<owned.Wanted<100>>,
  paging: owned.Wanted<100>,
) -> Page<Named> {
  db.page<Named>(Calendars.rows(), "code", paging.page())
}

fn show_calendar(_: SignedIn<Text>, edit tx: Tx, _query: NoQuery, code: Code) -> Calendar {
  find(edit tx, code)
}

fn add_year(
  clerk: Clerk,
  edit tx: Tx,
  _query: NoQuery,
  code: Code,
  new: NewYear,
) -> Created<Calendar> {
  if not hold(edit tx, code) { fail error.not_found() }
  name = access.name_of(edit tx, clerk.caller)
  _ = tx.execute_one<Int>("""
    insert into {Years.rows()} (calendar, year, holidays, recorded_by, recorded_at)
    values ({code}, {new.year}, {new.holidays.sorted()}::date[], {name}, {Clock.now()})
    on conflict (calendar, year) do nothing returning year
    """)
    else fail error.conflict("{new.year} has already been entered", code: "year_entered")
  Created(find(edit tx, code))
}

pub fn replace_year(edit tx: Tx, code: Str, year: Int, holidays: List<Date>, stamp: Stamp) {
  tx.must_change("""
    update {Years.rows()}
    set holidays = {holidays}::date[], recorded_by = {stamp.recorded_by},
      recorded_at = {stamp.recorded_at}
    where calendar = {code} and year = {year}
    """)
}

// Its years go with it. While a bond names it, the foreign key refuses with 409.
fn delete_calendar(_: Clerk, edit tx: Tx, _query: NoQuery, code: Code, _body: NoBody) {
  // A correction holds the calendar's row. With the lock, this waits for one in the calendar's
  // queue, and not in Postgres.
  calendar_lock.share(edit tx, code)
  tx.must_change("delete from {Calendars.rows()} where code = {code}")
}
