// Saves and reads trades. No other module can reach their tables.
import error
import format { Flat }
import json { Json }
import sql { Row }
import server/db { Page, Tx }
import server/db_group
import server/row_ids { Id }
import server/tables
import ./accrual { Money, Terms }
import ./bond { Bond }
import ./bonds
import ./history { History, Stamp, Trade }

pub type Trades {}
Trades is tables.Shared { name = "trade" }

pub Trades is row_ids.Table {
  Key = Int
  fn column() -> row_ids.Column { Trades.whole().ids_in("id") }
}

type Entries {}
Entries is tables.Shared { name = "entry" }

// ## Writing

fn tables_of(edit history: History, edit group: db_group.Tables) {
  group.row("trade (id)", edit history.trade)
  group.rows("entry (trade_id, number)", edit history.entries)
}

// Locks the trade, loads its history, and saves what `change` adds. The lock is what makes edits
// to one trade take turns.
pub fn update(edit tx: Tx, id: Int, bond: Bond, change: pure fn(edit History) fails error.Error) {
  key = db_group.key(["{id}"])
  _ = db_group.update(edit tx, key, History { bond }, tables_of, History.is_valid, history => {
    history.keep_rules(change)
  })
}

pub fn new_trade_id(edit tx: Tx) -> Int { db_group.next_id(edit tx, "trade (id)") }

// ## Reading

// A trade as it stands. `net_accrued` is the sum of its entries.
pub data Summary is Json, Row {
  id: Id<Trades>,
  reference: Text,
  bond: Text,
  terms: Flat<Terms>,
  net_accrued: Money,
}

fn summaries() -> sql.Rows<Summary> {
  """
    select trade.id, trade.reference, bond.code as bond,
      trade.quantity, trade.price, trade.settlement_date,
      (select coalesce(sum(entry.amount), 0) from {Entries.rows()} where entry.trade_id = trade.id)
        as net_accrued
    from {Trades.rows()} join {bonds.all()} on bond.id = trade.bond_id
    """
}

pub fn summary(edit tx: Tx, id: Int) -> Summary { error.found(tx.find<Summary>(summaries(), id)) }

pub fn list(edit tx: Tx, reference: Str?, wanted: db.PageRequest) -> Page<Summary> {
  var rows = summaries()
  if reference is some(text) { rows = rows.where("reference = {text}") }
  tx.page<Summary>(rows, "id", wanted)
}
