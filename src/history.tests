import ./samples { date, five_percent }

fn stamp() -> Stamp { Stamp { recorded_by: "ann", recorded_at: Moment.epoch() } }

fn first_terms() -> Terms {
  Terms { quantity: 1_000_000, price: 100, settlement_date: date("2027-01-07") }
}

fn booked() -> History {
  var history = History { bond: five_percent() }
  history.book(Trade { reference: "T-1", bond_id: 1, terms: first_terms(), stamp: stamp() })
  history
}

// These are in March 2027, so they fall before, inside and after an ex-coupon period.
type Day = Int where 1 <= it <= 31
type Edit = resize(Quantity) | reprice(Price) | move(Day) | move_to_maturity | cancel

test "after any edits, the entries are each accrual in turn and its exact reversal" (
  edits: List<Edit>,
) {
  var history = booked(), terms = first_terms(), is_live = true
  var amounts: List<Money> = [15_745.86]
  for step in edits {
    var wanted = terms
    changes: Changes? = match step {
      :resize(quantity) => {
        wanted.quantity = quantity
        Changes { quantity }
      }
      :reprice(price) => {
        wanted.price = price
        Changes { price }
      }
      :move(day) => {
        wanted.settlement_date = date("2027-03-01").with_day(day)
        Changes { settlement_date: wanted.settlement_date }
      }
      :move_to_maturity => Changes { settlement_date: five_percent().maturity_date }
      :cancel => none
    }

    if not is_live {
      expect history.apply(changes) fails error.Error { status: 409, .. }
    } else if step is :move_to_maturity {
      expect history.apply(changes) fails error.Error { status: 422, .. }
    } else {
      history.apply(changes)
      amounts.push(-amounts[amounts.size - 1])
      (terms, is_live) = (wanted, changes is not none)
      if is_live {
        amounts.push(accrual.accrued(five_percent(), Holidays {}, terms))
      }
    }

    expect history.entries.values().map(entry => entry.amount) == amounts
    expect history.is_valid() and history.is_itemized()
  }
}

fn History.apply(edit self, changes: Changes?) {
  if changes is some(given) { @amend(given, stamp()) } else { @cancel(stamp()) }
}

test "a trade with the most amendments takes no more, but can be cancelled" {
  var history = booked()
  for _ in 0..max_amendments { history.amend(Changes { price: 99 }, stamp()) }
  expect history.amend(Changes { price: 99 }, stamp()) fails error.Error { status: 409, .. }
  history.cancel(stamp())
  expect history.is_valid() and history.entries.size == 2_002
}

test "a history isn't valid with a stale accrual, a gap, or a cancellation that reversed nothing" {
  doubled = Amendment { terms: Terms { ..first_terms(), quantity: 2_000_000 }, stamp: stamp() }
  same = Amendment { terms: first_terms(), stamp: stamp() }
  expect History { ..booked(), amendments: Map.of_pairs([(1, same)]) }.is_valid()
  expect not History { ..booked(), amendments: Map.of_pairs([(1, doubled)]) }.is_valid()
  expect not History { ..booked(), amendments: Map.of_pairs([(1, same), (3, same)]) }.is_valid()
  expect not History { ..booked(), cancellation: stamp() }.is_valid()
}

// Its entries are the booking's accrual, an amendment's two, and the cancellation's reversal.
fn amended_and_cancelled() -> History {
  var history = booked()
  history.amend(Changes { quantity: 2_000_000 }, stamp())
  history.cancel(stamp())
  history
}

test "an amendment that posts just the difference adds up, but isn't itemized" {
  var history = booked()
  terms = Terms { ..first_terms(), quantity: 2_000_000 }
  history.amendments[1] = Amendment { terms, stamp: stamp() }
  history.post(Entry {
    event: :amendment,
    amendment: 1,
    kind: :accrual,
    terms,
    amount: 15_745.85,
    stamp: stamp(),
  })

  expect history.is_valid() and not history.is_itemized()
}

type Slip = event | amendment | kind | terms | amount | author

test "a slip in any field of any entry isn't itemized" {
  var history = amended_and_cancelled()
  expect history.is_itemized()

  edit entry = history.entries.get(each(1..=4)) else panic("it has four entries")
  match each(Slip.all) {
    :event => entry.event = if entry.event == :booking { :amendment } else { :booking }
    :amendment => entry.amendment = 2
    :kind => entry.kind = if entry.kind == :accrual { :reversal } else { :accrual }
    :terms => entry.terms.price = 101
    :amount => entry.amount += 0.01
    :author => entry.stamp.recorded_by = "bo"
  }

  expect not history.is_itemized()
}

test "a history is still itemized when an earlier entry's day has become a holiday" {
  var history = History { bond: Bond { ..five_percent(), calendar: "GB" }, holidays: samples.gb() }
  history.book(Trade { reference: "T-1", bond_id: 1, terms: first_terms(), stamp: stamp() })
  history.amend(Changes { settlement_date: date("2027-01-08") }, stamp())
  history.holidays.by_year[2027] = [date("2027-01-07")]
  expect history.is_valid() and history.is_itemized()

  history.holidays.by_year[2027] = [date("2027-01-08")]
  expect not history.is_valid()
}
