// All that's recorded about one trade, the edits that add to it, and the rules that each edit
// keeps.
import error
import json { Json }
import maps
import sql { Row }
import time { Date }
import ./accrual { Money, Price, Quantity, Terms }
import ./bond { Bond }
import ./holidays { Holidays }
import ./stamp { Stamp }

// A trade as it was first booked.
pub data Trade is Row { reference: Text, bond_id: Int, terms: Terms, stamp: Stamp }

// It has all of the terms that it left the trade with, and not only those that it changed.
pub data Amendment is Row { terms: Terms, stamp: Stamp }

// What posted an entry.
pub type Event = booking | amendment | cancellation
pub Event is Row

pub type Kind = accrual | reversal
pub Kind is Row

pub data Entry is Row {
  event: Event,
  amendment: Int? = none,  // The number of the amendment that posted it.
  kind: Kind,
  terms: Terms,  // For a reversal, the terms whose accrual it takes back.
  amount: Money,
  stamp: Stamp,
}

// Each Map is keyed by its rows' numbers within the trade.
pub data History {
  bond: Bond,
  holidays: Holidays = Holidays {},  // Those of the bond's calendar.
  trade: Trade? = none,
  amendments: Map<Int, Amendment> = Map(),
  cancellation: Stamp? = none,
  entries: Map<Int, Entry> = Map(),
}

// This is none if the trade hasn't been booked.
fn History.latest_terms(self) -> Terms? {
  if @amendments.get(@amendments.size) is some(last) { return last.terms }
  @trade?.terms
}

fn History.net_cents(self) -> i128 { maps.sum(@entries, entry => entry.amount.units) }

// ## Edits

// An edit reads the clock before it waits for its turn, and each copy of the server has its own. So
// its time is moved up to the last entry's, if that's later.
pub fn History.after_last_entry(self, stamp: Stamp) -> Stamp {
  last = @entries.get(@entries.size) else return stamp
  Stamp { ..stamp, recorded_at: max(stamp.recorded_at, last.stamp.recorded_at) }
}

pub fn History.book(edit self, trade: Trade) {
  claim never panics
  claim if succeeds and (old self).is_valid() { @is_valid() }
  claim if succeeds and (old self).is_valid() and (old self).is_itemized() { @is_itemized() }

  // Fair terms are always booked, once, and are kept as they were sent.
  claim if (old self).is_valid() {
    succeeds == ((old @trade) is none and accrual.is_fair(@bond, @holidays, trade.terms))
  }

  claim if succeeds and (old self).is_valid() {
    @trade == trade and @latest_terms() == trade.terms and @cancellation is none
  }

  claim if fails and (old self).is_valid() { identical(self, old self) }

  if @trade is not none or @cancellation is not none {
    fail error.conflict("the trade is already booked")
  }

  amount = accrued_or_refuse(@bond, @holidays, trade.terms)
  @trade = trade
  @post(Entry { event: :booking, kind: :accrual, terms: trade.terms, amount, stamp: trade.stamp })
}

// Each edit loads the whole history, so there has to be a limit on it.
pub const max_amendments = 1_000

// A term that's left out stays as it is. A sender who gives a `number` is refused unless it's the
// next, so an amendment that arrives twice or out of order can't undo a later one.
pub data Changes {
  number: Int? = none,
  quantity: Quantity? = none,
  price: Price? = none,
  settlement_date: Date? = none,
}
  where @quantity is not none or @price is not none or @settlement_date is not none,
    "must have a quantity, a price or a settlement_date"

pub Changes is Json { null_is_none = false }

pub fn History.amend(edit self, changes: Changes, stamp: Stamp) {
  claim if succeeds and (old self).is_valid() { @is_valid() }
  claim if succeeds and (old self).is_valid() and (old self).is_itemized() { @is_itemized() }
  claim if succeeds and (old self).is_valid() { @accrues_truly_after(old @entries.size) }
  claim keeps_rows(old @amendments, @amendments) and keeps_rows(old @entries, @entries)

  // A fair amendment to a live trade is always accepted, and no other is.
  claim if (old self).is_valid() { succeeds == (old self).can_amend(changes) }
  claim if fails and (old self).is_valid() { identical(self, old self) }

  // The latest terms become those that were asked for, under the next number and the sender's name.
  claim if succeeds {
    @amendments.size == old @amendments.size + 1
      and (old self).latest_terms() is some(before)
      and @latest_terms() is some(after)
      and after.quantity == (changes.quantity else before.quantity)
      and after.price == (changes.price else before.price)
      and after.settlement_date == (changes.settlement_date else before.settlement_date)
      and @amendments.get(@amendments.size) == Amendment { terms: after, stamp }
      and @cancellation is none
  }

  claim if succeeds and (old self).is_valid() {
    every number, entry in @entries { number <= old @entries.size or entry.stamp == stamp }
  }

  was = @terms_to_edit()
  number = @amendments.size + 1
  if changes.number is some(sent) and sent != number {
    fail error.conflict("the next amendment is number {number}", code: "wrong_number")
  }

  if number > max_amendments {
    fail error.conflict("a trade can have {max_amendments} amendments", code: "too_many_amendments")
  }

  terms = Terms {
    quantity: changes.quantity else was.quantity,
    price: changes.price else was.price,
    settlement_date: changes.settlement_date else was.settlement_date,
  }

  amount = accrued_or_refuse(@bond, @holidays, terms)
  maps.insert(edit @amendments, number, Amendment { terms, stamp })
  @reverse(:amendment, number, was, stamp)
  @post(Entry { event: :amendment, amendment: number, kind: :accrual, terms, amount, stamp })

  // The ledger held just the last accrual, so the reversal mirrors that entry. The rest are kept.
  proof {
    if (old self).is_valid() and (old self).is_itemized() {
      prove @entries.size == 2 * number + 1
      prove keeps_rows(old @entries, @entries)
      prove (old @entries).get(2 * number - 1) is some(last)
        and last.terms == was
        and last.amount.units == (old self).net_cents()
      prove @reverses(2 * number, :amendment, number, stamp)
      prove @accrues(2 * number + 1, :amendment, number, terms, stamp)
      prove @trade is some(trade) and @accrues(1, :booking, none, trade.terms, trade.stamp)
      prove every n, earlier in old @amendments { @reverses(2 * n, :amendment, n, earlier.stamp) }
      prove every n, earlier in old @amendments {
        @accrues(2 * n + 1, :amendment, n, earlier.terms, earlier.stamp)
      }
    }
  }
}

spec fn History.can_amend(self, changes: Changes) -> Bool {
  before = @latest_terms() else return false
  asked = Terms {
    quantity: changes.quantity else before.quantity,
    price: changes.price else before.price,
    settlement_date: changes.settlement_date else before.settlement_date,
  }

  @cancellation is none
    and @amendments.size < 1_000
    and (changes.number is none or changes.number == @amendments.size + 1)
    and accrual.is_fair(@bond, @holidays, asked)
}

pub fn History.cancel(edit self, stamp: Stamp) {
  claim if succeeds and (old self).is_valid() and (old self).is_itemized() { @is_itemized() }

  // A live trade can always be cancelled.
  claim if (old self).is_valid() and (old @trade) is not none and (old @cancellation) is none {
    succeeds and @cancellation == stamp and @net_cents() == 0
  } else if (old self).is_valid() {
    fails and identical(self, old self)
  }

  claim identical(@amendments, old @amendments)

  terms = @terms_to_edit()
  @cancellation = stamp
  @reverse(:cancellation, none, terms, stamp)
}

fn History.terms_to_edit(self) -> Terms {
  if @cancellation is not none {
    fail error.conflict("the trade is cancelled", code: "cancelled")
  }

  error.found(@latest_terms())
}

// Takes back what the ledger holds, which is the accrual for `terms`.
fn History.reverse(edit self, event: Event, amendment: Int?, terms: Terms, stamp: Stamp) {
  amount = Money.units(Int(-@net_cents()))
  @post(Entry { event, amendment, kind: :reversal, terms, amount, stamp })
}

fn History.post(edit self, entry: Entry) {
  claim if is_numbered_from_one(old @entries) { succeeds and is_numbered_from_one(@entries) }
  claim if succeeds {
    @entries.size == old @entries.size + 1 and @entries.get(@entries.size) == entry
  }

  claim if succeeds { @net_cents() == (old self).net_cents() + entry.amount.units }
  claim keeps_rows(old @entries, @entries)

  maps.insert(edit @entries, @entries.size + 1, entry)
}

fn accrued_or_refuse(bond: Bond, holidays: Holidays, terms: Terms) -> Money {
  accrual.accrued(bond, holidays, terms) catch refusal { fail refusal.to_error() }
}

// ## Rules

pub fn History.is_valid(self) -> Bool {
  @adds_up() and is_numbered_from_one(@amendments) and is_numbered_from_one(@entries)
}

// The entries add up to one accrual for the latest terms, or to zero once it's cancelled.
fn History.adds_up(self) -> Bool {
  if @trade is none {
    return @amendments.is_empty() and @cancellation is none and @entries.is_empty()
  }

  if @cancellation is not none { return @net_cents() == 0 }
  terms = @latest_terms() else return false
  due = accrual.accrued(@bond, @holidays, terms) catch _ { return false }
  @net_cents() == due.units
}

fn is_numbered_from_one<V>(rows: Map<Int, V>) -> Bool {
  (every number in 1..=rows.size { rows.has(number) })
    and every number, _ in rows { 1 <= number <= rows.size }
}

// Each entry is what an auditor expects at its place: the booking's accrual, then for each
// amendment a whole reversal and a whole new accrual, and last a cancellation's reversal. This is
// proved of each edit, and never runs in the server. It asks nothing of the holidays, which may
// have been corrected since an entry was posted, so `keep_rules` says what a new accrual comes to.
fn History.is_itemized(self) -> Bool {
  trade = @trade else return @entries.is_empty()
  last = 2 * @amendments.size + 1
  is_ended = match @cancellation {
    some(stamp) => @entries.size == last + 1 and @reverses(last + 1, :cancellation, none, stamp)
    none => @entries.size == last
      and @entries.get(last) is some(held)
      and held.amount.units == @net_cents()
  }

  is_ended
    and @accrues(1, :booking, none, trade.terms, trade.stamp)
    and every number, amendment in @amendments {
      1 <= number <= @amendments.size
        and @reverses(2 * number, :amendment, number, amendment.stamp)
        and @accrues(2 * number + 1, :amendment, number, amendment.terms, amendment.stamp)
    }
}

fn History.accrues(
  self,
  at: Int,
  event: Event,
  amendment: Int?,
  terms: Terms,
  stamp: Stamp,
) -> Bool {
  entry = @entries.get(at) else return false
  entry == Entry { event, amendment, kind: :accrual, terms, amount: entry.amount, stamp }
}

spec fn History.accrues_truly_after(self, count: Int) -> Bool {
  every number, entry in @entries {
    if number > count and entry.kind == :accrual {
      accrual.accrued(@bond, @holidays, entry.terms) returns due and entry.amount == due
    }
  }
}

// It takes back the entry just before it, and names that one's terms.
fn History.reverses(self, at: Size, event: Event, amendment: Int?, stamp: Stamp) -> Bool {
  earlier = @entries.get(at - 1) else return false
  entry = @entries.get(at) else return false
  entry == Entry {
    event,
    amendment,
    kind: :reversal,
    terms: earlier.terms,
    amount: entry.amount,
    stamp,
  } and i128(entry.amount.units) + earlier.amount.units == 0
}

spec fn keeps_rows<V: Equal>(before: Map<Int, V>, after: Map<Int, V>) -> Bool {
  every number: Int {
    if before.has(number) { after.get(number) == before.get(number) }
  }
}

spec fn History.event_count(self) -> Int {
  bookings = if @trade is none { 0 } else { 1 }
  cancellations = if @cancellation is none { 0 } else { 1 }
  bookings + @amendments.size + cancellations
}

// A trade starts with no rows, which keeps both rules. `keep_rules` carries them on from there.
pub proof fn starts_sound(bond: Bond, holidays: Holidays) {
  claim History { bond, holidays }.is_valid() and History { bond, holidays }.is_itemized()
}

// Nothing calls this. It shows that "always", in the claims of `amend` and `cancel`, has no
// exception for a panic. It would be a `proof fn`, but those can't call a function that edits.
pub fn prove_edits_never_panic(take history: History, changes: Changes?, stamp: Stamp) {
  require history.is_valid()
  claim never panics

  proof {
    if history.latest_terms() is some(terms) {
      accrual.never_overcharges(history.bond, history.holidays, terms)
    }
  }

  // The sum is one accrual, so it's small enough to reverse.
  prove if history.cancellation is none {
    -1_000_000_000_000_000 < history.net_cents() < 1_000_000_000_000_000
  }

  if changes is some(given) { history.amend(given, stamp) } else { history.cancel(stamp) }
}

// A correction looks at just a trade's last entry. If that's an accrual, the trade keeps both rules
// under the new holidays exactly when it isn't affected. Any other trade keeps them regardless.
pub proof fn outlasts_correction(history: History, holidays: Holidays) {
  require history.is_valid(), history.is_itemized()
  claim History { ..history, holidays }.is_itemized()
  claim History { ..history, holidays }.is_valid()
    == match history.entries.get(history.entries.size) {
      some(last) if last.kind == :accrual =>
        not accrual.is_affected(history.bond, holidays, last.terms, last.amount)
      else => true
    }
}

// Every edit that's saved goes through here, so these claims are proved of each, including any
// that's added later.
pub fn History.keep_rules(edit self, change: pure fn(edit History) fails error.Error) {
  claim if succeeds and (old self).is_valid() { @is_valid() }
  claim if succeeds and (old self).is_valid() and (old self).is_itemized() { @is_itemized() }
  claim @bond == old @bond and identical(@holidays, old @holidays)
  claim if (old @trade) is not none { @trade == old @trade }
  claim keeps_rows(old @amendments, @amendments) and keeps_rows(old @entries, @entries)

  // An edit that succeeds is one booking, amendment or cancellation, and never two or none.
  claim if succeeds and (old self).is_valid() { @event_count() == (old self).event_count() + 1 }

  // Each accrual that it posts is the amount for that entry's terms, by the holidays as they are
  // now.
  claim if succeeds and (old self).is_valid() { @accrues_truly_after(old @entries.size) }

  // No entry is timed before the one that it follows.
  claim if succeeds and (old self).is_valid() {
    every number, entry in @entries {
      if number > old @entries.size and @entries.get(number - 1) is some(previous) {
        previous.stamp.recorded_at <= entry.stamp.recorded_at
      }
    }
  }

  // A live trade never settles when its calendar's market is shut, or might be.
  claim if succeeds and (old self).is_valid() and @bond.calendar is not none {
    if @cancellation is none and @latest_terms() is some(terms) {
      day = terms.settlement_date
      day.weekday() <= 5 and @holidays.by_year.get(day.year) is some(shut) and not shut.has(day)
    }
  }

  // A cancellation is final.
  claim if (old @cancellation) is not none { identical(self, old self) }

  // A new field won't compile until it's listed here. Decide what its rules are then.
  History { bond: _, holidays: _, trade: _, amendments: _, cancellation: _, entries: _ } = self
  change(edit self)
}
