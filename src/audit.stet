// The download of a trade's entries, for auditors.
import csv { Csv }
import time { Date }
import server/db { Tx }
import server/http { SignedIn }
import server/sheets
import server/verbs { Verbs }
import ./accrual { Money, Price, Quantity }
import ./inputs { NoQuery }
import ./ledger

pub fn add_routes(edit router: http.Router<Text>) {
  router.query("GET /trades/:id/entries.csv", download_entries)
}

// `balance` is the sum of the entries up to this one.
data Line is Csv {
  reference: Text,
  bond: Text,
  entry: Int,
  event: Text,
  amendment: Int?,
  kind: Text,
  quantity: Quantity,
  price: Price,
  settlement_date: Date,
  amount: Money,
  balance: Money,
  recorded_by: Text,
  recorded_at: Moment,
}

fn download_entries(_: SignedIn<Text>, edit tx: Tx, _query: NoQuery, id: Int) -> http.Response {
  trade = ledger.summary(edit tx, id)
  var sheet = csv.Writer.for_people(','), balance = Money(0)
  sheet.write_header<Line>()
  for row in ledger.entries(edit tx, id) {
    entry = row.entry
    balance += entry.amount
    sheet.write_record(Line {
      reference: trade.reference,
      bond: trade.bond,
      entry: row.number,
      event: entry.event.name,
      amendment: entry.amendment,
      kind: entry.kind.name,
      quantity: entry.terms.quantity,
      price: entry.terms.price,
      settlement_date: entry.terms.settlement_date,
      amount: entry.amount,
      balance,
      recorded_by: entry.stamp.recorded_by,
      recorded_at: entry.stamp.recorded_at,
    }) catch _ {
      panic("a Line has the columns of the header that was made from it")
    }
  }

  sheets.download("trade-{id}-entries.csv", sheet)
}
