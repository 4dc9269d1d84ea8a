// All that's recorded about one trade, the edits that add to it, and the rules that each edit
// keeps.
import error
import json { Json }
import maps
import sql { Row }
import ./accrual { Money, Refusal, Terms }
import ./bond { Bond }

// Who did something, and when.
pub data Stamp is Json, Row { recorded_by: Text, recorded_at: Moment }

// A trade as it was first booked.
pub data Trade is Row { reference: Text, bond_id: Int, terms: Terms, stamp: Stamp }

pub type Event = booking
pub Event is Row

pub type Kind = accrual
pub Kind is Row

pub data Entry is Row { event: Event, kind: Kind, terms: Terms, amount: Money, stamp: Stamp }

// Each Map is keyed by its rows' numbers within the trade.
pub data History { bond: Bond, trade: Trade? = none, entries: Map<Int, Entry> = Map() }

// ## Edits

pub fn History.book(edit self, trade: Trade) {
  if @trade is not none { fail error.conflict("the trade is already booked") }

  amount = accrued_or_refuse(@bond, trade.terms)
  @trade = trade
  @post(Entry { event: :booking, kind: :accrual, terms: trade.terms, amount, stamp: trade.stamp })
}

fn History.post(edit self, entry: Entry) { maps.insert(edit @entries, @entries.size + 1, entry) }

fn accrued_or_refuse(bond: Bond, terms: Terms) -> Money {
  accrual.accrued(bond, terms) catch refusal { fail explain(refusal) }
}

fn explain(refusal: Refusal) -> error.Error {
  match refusal {
    :not_outstanding => error.new(
      422,
      "settlement must be on or after the bond's issue date, and before it matures",
      code: "not_outstanding",
    )
    :rounds_to_zero => error.new(
      422,
      "settlement is ex-coupon, so the accrual must be negative, but it comes to 0.00",
      code: "rounds_to_zero",
    )
  }
}

// ## Rules

pub fn History.is_valid(self) -> Bool { @adds_up() and is_numbered_from_one(@entries) }

// The entries add up to one accrual for the trade's terms.
fn History.adds_up(self) -> Bool {
  trade = @trade else return @entries.is_empty()
  due = accrual.accrued(@bond, trade.terms) catch _ { return false }
  maps.sum(@entries, entry => entry.amount.units) == due.units
}

fn is_numbered_from_one<V>(rows: Map<Int, V>) -> Bool {
  (every number in 1..=rows.size { rows.has(number) })
    and every number, _ in rows { 1 <= number <= rows.size }
}

// Every edit that's saved goes through here, so these claims are proved of each, including any
// that's added later.
pub fn History.keep_rules(edit self, change: pure fn(edit History) fails error.Error) {
  claim if succeeds and (old self).is_valid() { @is_valid() }
  claim @bond == old @bond
  claim if (old @trade) is not none { @trade == old @trade }
  claim every number: Int {
    if (old @entries).get(number) is some(entry) { @entries.get(number) == some(entry) }
  }

  // A new field won't compile until it's listed here. Decide what its rules are then.
  History { bond: _, trade: _, entries: _ } = self
  change(edit self)
}
