// The search for a trade that a correction would affect. It has to get through a million trades
// within one request, so each query reads one table by its key. Given a join, Postgres may read all
// of the bonds, or all of a bond's trades, for every batch.
import sql { Row }
import server/db { Tx }
import ./accrual { Money, Terms }
import ./bond { Bond }
import ./bonds { Listed }
import ./holidays { Holidays }
import ./ledger

data InBond is Row { id: Int, bond_id: Int }
data Live is Row { trade: InBond, terms: Terms, amount: Money }

// The first live trade that's affected if the calendar gets these holidays, which differ from its
// own only in `year`.
pub fn first_trade(edit tx: Tx, calendar: Str, year: Int, holidays: Holidays) -> Int? {
  named = bonds_naming(edit tx, calendar)
  trades: sql.Rows<InBond> = "select id, bond_id from {ledger.all_trades()}"
  var batches = Batches {}
  while batches.next(edit tx, trades, trade => trade.id) is some(batch) {
    for live in live_among(edit tx, batch.filter(trade => named.has(trade.bond_id)), year) {
      bond = named.get(live.trade.bond_id) else panic("the batch was filtered by its bonds")
      if accrual.is_affected(bond, holidays, live.terms, live.amount) { return live.trade.id }
    }
  }

  none
}

// The terms of the bonds that name the calendar, by id.
fn bonds_naming(edit tx: Tx, calendar: Str) -> Map<Int, Bond> {
  listed: sql.Rows<Listed> = "select * from {bonds.all()}"
  var found = Map<Int, Bond>(), batches = Batches {}
  while batches.next(edit tx, listed, bond => bond.id.value) is some(batch) {
    for bond in batch {
      if bond.terms.value.calendar == calendar { found[bond.id.value] = bond.terms.value }
    }
  }

  found
}

// Those of the trades that are live, and settle in that year or the one before, in order. No others
// can be affected, as `accrual.outlasts_other_corrections` proves.
//
// The ledger's summaries go by a trade's amendments, its cancellation and the sum of its entries.
// That takes Postgres about twice as long, so this reads just the last entry. A trade is live if
// that's an accrual, which then has its terms and its balance. `history.outlasts_correction` proves
// that this is enough.
fn live_among(edit tx: Tx, trades: [InBond], year: Int) -> List<Live> {
  if trades.is_empty() { return [] }
  (ids, bond_ids) = (trades.map(trade => trade.id), trades.map(trade => trade.bond_id))
  tx.all<Live>("""
    select given.*, latest.* from unnest({ids}::bigint[], {bond_ids}::bigint[]) given (id, bond_id)
    cross join lateral (
      select entry.kind, entry.quantity, entry.price, entry.settlement_date, entry.amount
      from {ledger.all_entries()} where entry.trade_id = given.id
      order by entry.number desc limit 1) latest
    where latest.kind = 'accrual'
      and extract(year from latest.settlement_date)::int between {year - 1} and {year}
    order by given.id
    """)
}

// Other requests on the same core wait while a batch is checked, so it's kept small.
const batch_size: Sql = "1000"

// Reads rows in order of id, a batch at a time.
type Batches { last_id: Int = 0 }

// Returns none once there are no more.
fn Batches.next<R: Row + sql.Named + Owned>(
  edit self,
  edit tx: Tx,
  rows: sql.Rows<R>,
  id_of: fn(R) -> Int,
) -> List<R>? {
  batch = tx.all<R>("select * from {rows} where id > {@last_id} order by id limit {batch_size}")
  @last_id = id_of(try batch.last())
  batch
}
