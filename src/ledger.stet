// Saves and reads trades. No other module can write to their tables.
import error
import format { Flat }
import json { Json }
import sql { Row }
import time { Date }
import server/db { Page, Tx }
import server/db_group
import server/row_ids { Id }
import server/tables
import ./accrual { Money, Terms }
import ./bond { Bond }
import ./bonds
import ./calendar_lock
import ./calendars
import ./coupons
import ./history { Entry, History }
import ./holidays { Holidays }
import ./locks
import ./stamp { Stamp }

pub type Trades {}
Trades is tables.Shared { name = "trade" }

pub Trades is row_ids.Table {
  Key = Int
  fn column() -> row_ids.Column { Trades.whole().ids_in("id") }
}

type Amendments {}
Amendments is tables.Shared { name = "amendment" }

type Cancellations {}
Cancellations is tables.Shared { name = "cancellation" }

pub type Entries {}
Entries is tables.Shared { name = "entry" }

// ## Writing

fn tables_of(edit history: History, edit group: db_group.Tables) {
  group.row("trade (id)", edit history.trade)
  group.rows("amendment (trade_id, number)", edit history.amendments)
  group.row("cancellation (trade_id)", edit history.cancellation)
  group.rows("entry (trade_id, number)", edit history.entries)
}

// Locks the trade, loads its history, and saves what `change` adds. The lock is what makes edits
// to one trade take turns.
pub fn update(edit tx: Tx, id: Int, bond: Bond, change: pure fn(edit History) fails error.Error) {
  claim if succeeds { History.keep_rules returned _ }

  if bond.calendar is some(calendar) { lock_with_calendar(edit tx, id, calendar) }
  key = db_group.key(["{id}"])
  empty = History { bond, holidays: calendars.holidays_of(edit tx, bond.calendar) }
  _ = db_group.update(edit tx, key, empty, tables_of, History.is_valid, history => {
    history.keep_rules(change)
  })
}

// An edit calls this before it reads the holidays. It waits for the trade's earlier edits, or one
// of them could move the trade into a year that was entered since. The calendar then can't be
// corrected until this edit has been saved.
fn lock_with_calendar(edit tx: Tx, id: Int, calendar: Str) {
  _ = tx.one<Int>("select id from {Trades.rows()} where id = {id} for no key update")
  calendar_lock.share(edit tx, calendar)
}

// Returns false if a trade has that reference. Any other booking of it waits here until this one
// has ended. There may be no row to lock yet, so the lock is on the name.
pub fn reserve_reference(edit tx: Tx, reference: Str) -> Bool {
  locks.acquire(edit tx, :reference(reference), :alone)
  tx.one<Int>("select id from {Trades.rows()} where reference = {reference}") is none
}

pub fn new_trade_id(edit tx: Tx) -> Int { db_group.next_id(edit tx, "trade (id)") }

// This needs no lock, since a trade keeps its bond, and a bond its terms.
pub fn bond_of(edit tx: Tx, id: Int) -> Bond {
  error.found(tx.one<Bond>("""
    select bond.* from {Trades.rows()} join {bonds.all()} on bond.id = trade.bond_id
    where trade.id = {id}
    """))
}

// ## Reading

pub fn all_trades() -> sql.Rows<Trades> { Trades.rows().read_only() }
pub fn all_entries() -> sql.Rows<Entries> { Entries.rows().read_only() }

// A trade as it stands. `net_accrued` is the sum of its entries.
pub data Summary is Json {
  id: Id<Trades>,
  reference: Text,
  bond: Text,
  terms: Flat<Terms>,
  amendments: Int,
  is_cancelled: Bool,
  net_accrued: Money,
  coupon_date: Date,
  is_ex_coupon: Bool,
}

// What a Summary is made from. Its query brings the only two years of holidays that it needs, those
// of settlement and the next. With `calendars.holidays_of`, a page would take another query for
// each of its calendars, and read up to 301 years of each.
data Standing is Row {
  id: Id<Trades>,
  reference: Text,
  code: Text,
  bond: Bond,
  terms: Terms,
  amendments: Int,
  is_cancelled: Bool,
  net_accrued: Money,
  holidays_that_year: List<Date>?,
  holidays_next_year: List<Date>?,
}

// `affected.live_among` finds a trade's latest terms another way, and says why.
fn standings() -> sql.Rows<Standing> {
  """
    select trade.id, trade.reference, bond.code, bond.coupon_rate, bond.frequency, bond.day_count,
      bond.issue_date, bond.maturity_date, bond.coupon_day, bond.ex_coupon_days, bond.calendar,
      coalesce(latest.quantity, trade.quantity) as quantity,
      coalesce(latest.price, trade.price) as price,
      settles.settlement_date,
      coalesce(latest.number, 0) as amendments,
      exists (select 1 from {Cancellations.rows()} where cancellation.trade_id = trade.id)
        as is_cancelled,
      (select coalesce(sum(entry.amount), 0) from {Entries.rows()} where entry.trade_id = trade.id)
        as net_accrued,
      (select calendar_year.holidays from {calendars.all_years()}
        where calendar_year.calendar = bond.calendar
          and calendar_year.year = extract(year from settles.settlement_date)::int)
        as holidays_that_year,
      (select calendar_year.holidays from {calendars.all_years()}
        where calendar_year.calendar = bond.calendar
          and calendar_year.year = extract(year from settles.settlement_date)::int + 1)
        as holidays_next_year
    from {Trades.rows()} join {bonds.all()} on bond.id = trade.bond_id
    left join lateral (
      select * from {Amendments.rows()} where amendment.trade_id = trade.id
      order by amendment.number desc limit 1) latest on true
    cross join lateral (
      select coalesce(latest.settlement_date, trade.settlement_date) as settlement_date) settles
    """
}

fn Standing.summary(self) -> Summary {
  day = @terms.settlement_date
  var holidays = Holidays {}
  if @holidays_that_year is some(dates) { holidays.by_year[day.year] = dates }
  if @holidays_next_year is some(dates) { holidays.by_year[day.year + 1] = dates }

  Summary {
    id: @id,
    reference: @reference,
    bond: @code,
    terms: Flat(@terms),
    amendments: @amendments,
    is_cancelled: @is_cancelled,
    net_accrued: @net_accrued,
    coupon_date: @bond.period_of(day).end,
    is_ex_coupon: coupons.misses_coupon(@bond, holidays, day),
  }
}

pub fn summary(edit tx: Tx, id: Int) -> Summary {
  error.found(tx.find<Standing>(standings(), id)).summary()
}

pub fn list(edit tx: Tx, reference: Str?, wanted: db.PageRequest) -> Page<Summary> {
  var rows = standings()
  if reference is some(text) { rows = rows.where("reference = {text}") }
  page = tx.page<Standing>(rows, "id", wanted)
  Page { items: page.items.map(standing => standing.summary()), next: page.next }
}

pub data NumberedAmendment is Json, Row { number: Int, terms: Flat<Terms>, stamp: Flat<Stamp> }

pub fn amendments(edit tx: Tx, id: Int) -> List<NumberedAmendment> {
  tx.all<NumberedAmendment>(
    "select * from {Amendments.rows()} where trade_id = {id} order by number"
  )
}

pub data NumberedEntry is Row { number: Int, entry: Entry }

pub fn entries(edit tx: Tx, id: Int) -> List<NumberedEntry> {
  tx.all<NumberedEntry>("select * from {Entries.rows()} where trade_id = {id} order by number")
}
