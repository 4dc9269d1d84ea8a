// The routes for trades.
import error
import format { Flat }
import json { Json }
import server/db { Page, Tx }
import server/http { Created, SignedIn }
import server/owned
import server/verbs { Verbs }
import ./access { Booker }
import ./accrual { Terms }
import ./bond { Code }
import ./bonds
import ./calendar_queue
import ./history { Changes, History, Trade }
import ./inputs { NoBody, NoQuery, Only }
import ./ledger { NumberedAmendment, Summary }
import ./stamp { Stamp }

pub fn add_routes(edit router: http.Router<Text>) {
  calendar_queue.change(edit router, "POST /trades", book)
  router.query("GET /trades", list_trades)
  router.query("GET /trades/:id", show_trade)
  calendar_queue.change(edit router, "POST /trades/:id/amendments", amend)
  router.query("GET /trades/:id/amendments", list_amendments)
  calendar_queue.change(edit router, "POST /trades/:id/cancellation", cancel)
}

fn stamp_by(booker: Booker) -> Stamp {
  Stamp { recorded_by: booker.name, recorded_at: Clock.now() }
}

// The desk's own name for a trade. It has no spaces, so that two can't differ by one unseen.
type Reference = Text
  where 1 <= it.size <= 100 and it.bytes.all(c => c is '!'..='~'),
    "must be 1 to 100 ASCII characters, with no spaces"

data NewTrade is Json { reference: Reference, bond: Code, terms: Flat<Terms> }

fn book(booker: Booker, edit tx: Tx, _query: NoQuery, new: NewTrade) -> Created<Summary> {
  // What's booked is what was sent, on the bond that it names, under the caller's name.
  claim before History.book(_, booked) {
    booked.reference == new.reference
      and booked.terms == new.terms.value
      and booked.stamp.recorded_by == booker.name
      and any bonds.hold(_, code) returned some(named) {
        code == new.bond and booked.bond_id == named.id.value
      }
  }

  claim before ledger.update(_, _, used, _) {
    any bonds.hold(_, code) returned some(named) { code == new.bond and used == named.terms.value }
  }

  claim if succeeds { History.book returned _ }

  if not ledger.reserve_reference(edit tx, new.reference) {
    fail error.conflict("a trade already has that reference", code: "already_booked")
  }

  bond = bonds.hold(edit tx, new.bond)
    else fail error.new(422, "no bond has that code", code: "unknown_bond")
  trade = Trade {
    reference: new.reference,
    bond_id: bond.id.value,
    terms: new.terms.value,
    stamp: stamp_by(booker),
  }

  id = ledger.new_trade_id(edit tx)
  ledger.update(edit tx, id, bond.terms.value, history => history.book(trade))
  Created(ledger.summary(edit tx, id))
}

data Filter { reference: Reference? = none }
Filter is http.Query { null_is_none = false }  // A blank reference mustn't match every trade.

fn list_trades(
  _: SignedIn<Text>,
  edit tx: Tx,
  _query: Only<Filter, owned.Wanted<100>>,
  filter: Filter,
  paging: owned.Wanted<100>,
) -> Page<Summary> {
  ledger.list(edit tx, filter.reference, paging.page())
}

fn show_trade(_: SignedIn<Text>, edit tx: Tx, _query: NoQuery, id: Int) -> Summary {
  ledger.summary(edit tx, id)
}

fn amend(
  booker: Booker,
  edit tx: Tx,
  _query: NoQuery,
  id: Int,
  changes: Changes,
) -> Created<Summary> {
  claim before History.amend(_, asked, by) { asked == changes and by.recorded_by == booker.name }
  claim before ledger.update(_, edited, used, _) {
    edited == id and any ledger.bond_of(_, trade) returned own { trade == id and used == own }
  }

  claim if succeeds { History.amend returned _ }

  (bond, stamp) = (ledger.bond_of(edit tx, id), stamp_by(booker))
  ledger.update(edit tx, id, bond, history => {
    history.amend(changes, history.after_last_entry(stamp))
  })

  Created(ledger.summary(edit tx, id))
}

data Amendments is Json { items: List<NumberedAmendment> }

fn list_amendments(_: SignedIn<Text>, edit tx: Tx, _query: NoQuery, id: Int) -> Amendments {
  _ = ledger.summary(edit tx, id)  // An unknown trade gets 404, and not an empty list.
  Amendments { items: ledger.amendments(edit tx, id) }
}

fn cancel(
  booker: Booker,
  edit tx: Tx,
  _query: NoQuery,
  id: Int,
  _body: NoBody,
) -> Created<Summary> {
  claim before History.cancel(_, by) { by.recorded_by == booker.name }
  claim before ledger.update(_, edited, used, _) {
    edited == id and any ledger.bond_of(_, trade) returned own { trade == id and used == own }
  }

  claim if succeeds { History.cancel returned _ }

  (bond, stamp) = (ledger.bond_of(edit tx, id), stamp_by(booker))
  ledger.update(edit tx, id, bond, history => history.cancel(history.after_last_entry(stamp)))
  Created(ledger.summary(edit tx, id))
}
