// Writes that overlap get the answers that they'd get one after the other.
import json
import keys { FakeKeys }
import sql
import tasks
import server/db
import server/scenarios { TestClient }
import server/test_db
import ./bodies {
  BondBody, TradeBody, gb_2027, gb_2028, gilt_trade, january_gilt, sample_bond, sample_gilt,
  sample_trade,
}
import ./desk {
  book_gilt, book_sample, correct, entry_amounts, gilt_desk, hire, hold_lock, issue_key, open_desk,
  outcome, send_bond, send_trade, stored, with_server,
}
import ./history { Changes }
import ./ledger
import ./samples
import ./stamp { Stamp }

with scenarios, Keys, KeyChecks = FakeKeys.with_keys([("DATABASE_URL", "".bytes)])

test "amendments that race each get a number, and none loses another's change" {
  with_server(() => {
    senders = [open_desk(), hire("cy", "clerk"), issue_key().1]
    trade = book_sample(senders[0])
    bodies = [`{"quantity":2000000}`, `{"price":101}`, `{"settlement_date":"2027-03-08"}`]
    numbers =
      tasks.map_index(3, i => senders[i].post("{trade}/amendments", bodies[i]).int_at("amendments"))
    expect numbers.sorted() == [1, 2, 3]

    latest = senders[0].get(trade)
    expect latest.json_at("price") == "101.00000000" and latest.json_at("net_accrued") == "-1933.70"
    expect stored("select count(*) from entry") == ["7"]
  })
}

test "a cancellation that races with amendments and itself leaves zero" {
  with_server(() => {
    clerk = open_desk()
    trade = book_sample(clerk)
    statuses = tasks.map_index(6, i => {
      if i % 3 == 1 { return clerk.post("{trade}/cancellation", "").status() }
      clerk.post("{trade}/amendments", `{"quantity":2000000}`).status()
    })

    expect [statuses[1], statuses[4]].sorted() == [201, 409]
    expect statuses.all(status => status == 201 or status == 409)
    expect clerk.get(trade).int_at("amendments") == statuses.count(status => status == 201) - 1
    expect stored("select sum(amount) from entry") == ["0.00"]
    expect stored("select event from entry order by number desc limit 1") == ["cancellation"]
  })
}

test "a trade that's sent twice at once is booked once" {
  with_server(() => {
    senders = [open_desk(), issue_key().1]
    outcomes = tasks.map_index(2, i => outcome(send_trade(senders[i], sample_trade)))
    expect outcomes.sorted() == ["201", "409 already_booked"]
    expect stored(entry_amounts) == ["15745.86"]
  })
}

test "a bond that's deleted as it's traded keeps either both or neither" {
  with_server(() => {
    clerk = open_desk()
    outcomes = simulate(only: [], () => tasks.map_index(2, i => {
      if i == 0 { return outcome(send_trade(clerk, sample_trade)) }
      outcome(clerk.delete("/bonds/DESK-2035"))
    }))

    is_booked = outcomes[0] == "201"
    expect outcomes == if is_booked { ["201", "409"] } else { ["422 unknown_bond", "204"] }
    expect stored("select code from bond") == if is_booked { ["DESK-2035"] } else { [] }
    expect stored(entry_amounts) == if is_booked { ["15745.86"] } else { [] }
  })
}

// Sends two requests 100 ms apart, while `lock` holds up writes to a table. So the second
// arrives when the first has made its checks, but hasn't committed.
fn overlap(lock: sql.Statement, send: concurrent fn(Int) -> Text) -> List<Text> {
  (_, outcomes) = tasks.all(
    () => hold_lock(lock, 300ms),
    () => tasks.map_index(2, i => {
      _ = tasks.sleep(100ms * (i + 1))
      send(i)
    }),
  )

  outcomes
}

// Overlaps writes 0 and 1 while each of `locks` is held. They have to get the outcomes that they
// get when one is sent after the other, in either order. Each try has rows of its own, which
// `set_up` adds under a name that ends with the suffix that it's given.
fn expect_as_in_turn<Rows: Owned>(
  locks: [sql.Statement],
  set_up: fn(Str) -> Rows,
  send: concurrent fn(Rows, Int) -> Text,
) {
  (forward, backward) = (set_up("FORWARD"), set_up("BACKWARD"))
  in_turn = [[0, 1].map(i => send(forward, i)), [1, 0].map(i => send(backward, i)).reversed()]
  for number, lock in locks {
    rows = set_up("LOCK{number}")
    outcomes = overlap(lock, i => send(rows, i))
    expect in_turn.has(outcomes)
  }
}

type TradeWrite = book | book_on_other_bond | add_bond | delete_bond | amend | cancel

// The bond whose code is `name` has no trades, and no trade has that reference. `trade` is the path
// of one in another bond.
type TradeRows { name: Text, trade: Text }

fn TradeRows.new(clerk: TestClient, name: Str) -> TradeRows {
  expect send_bond(clerk, BondBody { ..sample_bond, code: name }).status() == 201
  booked = send_trade(clerk, TradeBody { ..sample_trade, reference: "earlier-{name}" })
  TradeRows { name, trade: "/trades/{booked.int_at("id")}" }
}

fn TradeRows.send(self, clerk: TestClient, write: TradeWrite) -> Text {
  booking = TradeBody { ..sample_trade, reference: @name }
  outcome(match write {
    :book => send_trade(clerk, TradeBody { ..booking, bond: @name })
    :book_on_other_bond => send_trade(clerk, booking)
    :add_bond => send_bond(clerk, BondBody { ..sample_bond, code: @name })
    :delete_bond => clerk.delete("/bonds/{@name}")
    :amend => clerk.post("{@trade}/amendments", `{"number":1,"price":99}`)
    :cancel => clerk.post("{@trade}/cancellation", "")
  })
}

test "any two writes that overlap get the answers that they'd get in turn" {
  set_time_limit(5m)
  first = each(TradeWrite.all)
  with_server(() => {
    clerk = open_desk()
    for number, second in TradeWrite.all {
      expect_as_in_turn(
        ["lock table trade in share mode", "lock table entry in share mode"],
        suffix => TradeRows(clerk, "{number}-{suffix}"),
        (rows, i) => rows.send(clerk, [first, second][i]),
      )
    }
  })
}

type CalendarWrite = add | enter_year | correct_year | delete | name_in_bond

// Adds a calendar that has only 2028, and that no bond names.
fn new_calendar(clerk: TestClient, code: Str) -> Text {
  expect send_to_calendar(clerk, code, :add) == "201"
  expect clerk.post("/calendars/{code}/years", gb_2028()).status() == 201
  code
}

fn send_to_calendar(clerk: TestClient, code: Str, write: CalendarWrite) -> Text {
  outcome(match write {
    :add => clerk.post("/calendars", json.object().put("code", code).finish())
    :enter_year => clerk.post("/calendars/{code}/years", gb_2027())
    :correct_year => correct(clerk, [], 2028, code)
    :delete => clerk.delete("/calendars/{code}")
    :name_in_bond => send_bond(clerk, BondBody { ..sample_gilt, code, calendar: code })
  })
}

test "any two writes to a calendar that overlap get the answers that they'd get in turn" {
  set_time_limit(5m)
  first = each(CalendarWrite.all)
  with_server(() => {
    clerk = hire("ann", "clerk")
    for number, second in CalendarWrite.all {
      expect_as_in_turn(
        ["lock table bond in share mode", "lock table calendar_year in share mode"],
        suffix => new_calendar(clerk, "{number}-{suffix}"),
        (code, i) => send_to_calendar(clerk, code, [first, second][i]),
      )
    }
  })
}

// Each edit moves a trade onto or off 25 May, which a holiday on 4 June makes ex-coupon.
type Edit = book | move_onto | move_off | cancel

// A calendar and a bond whose codes are `name`, and the path of a trade that's ready for an edit.
type Market { name: Text, trade: Text }

fn Market.new(clerk: TestClient, name: Str, change: Edit) -> Market {
  expect send_to_calendar(clerk, name, :add) == "201"
  expect send_to_calendar(clerk, name, :enter_year) == "201"
  expect send_to_calendar(clerk, name, :name_in_bond) == "201"
  day = if change is :move_off | :cancel { "2027-05-25" } else { "2027-05-24" }
  Market { name, trade: "/trades/{send_trade(clerk, gilt_trade(day, name)).int_at("id")}" }
}

// With no edit, it sends the correction.
fn Market.edit_or_correct(self, clerk: TestClient, change: Edit?) -> Text {
  given = change else return outcome(correct(clerk, samples.holidays_2027 + ["06-04"], code: @name))
  reply = match given {
    :book => send_trade(clerk, gilt_trade("2027-05-25", @name))
    :move_onto => clerk.post("{@trade}/amendments", `{"settlement_date":"2027-05-25"}`)
    :move_off => clerk.post("{@trade}/amendments", `{"settlement_date":"2027-05-24"}`)
    :cancel => clerk.post("{@trade}/cancellation", "")
  }

  reply.json_at("net_accrued")
}

test "a correction and an edit that overlap take turns" {
  set_time_limit(5m)
  (change, edit_first, correction_first) = each(
    (Edit.book, "197321.43, 409 trade_affected", "200, -15178.57"),
    (Edit.move_onto, "197321.43, 409 trade_affected", "200, -15178.57"),
    (Edit.move_off, "196153.85, 200", "409 trade_affected, 196153.85"),
    (Edit.cancel, "0.00, 200", "409 trade_affected, 0.00"),
  )

  with_server(() => {
    clerk = hire("ann", "clerk")
    (a, b) = (Market(clerk, "A", change), Market(clerk, "B", change))
    first = overlap("lock table entry in share mode", i => {
      a.edit_or_correct(clerk, if i == 0 { change } else { none })
    })

    second = overlap("lock table calendar_year in share mode", i => {
      b.edit_or_correct(clerk, if i == 1 { change } else { none })
    })

    expect first.join(", ") == edit_first and second.join(", ") == correction_first
  })
}

// Each correction starts the ex-coupon period a day sooner. It takes both to reach 22 December.
test "corrections to two years that overlap can't affect a trade between them" {
  with_server(() => {
    clerk = gilt_desk(january_gilt)
    _ = clerk.post("/calendars/GB/years", gb_2028())
    expect book_gilt(clerk, "2027-12-22").status() == 201
    outcomes = overlap("lock table calendar_year in share mode", i => {
      if i == 0 {
        return outcome(correct(clerk, samples.holidays_2027 + ["12-31"]))
      }

      outcome(correct(clerk, samples.holidays_2028 + ["01-04"], 2028))
    })

    expect outcomes == ["200", "409 trade_affected"]
    expect clerk.get("/trades/1").json_at("is_ex_coupon") == "false"
  })
}

// Stands for another copy of the server. It amends the first trade twice, without letting go of it.
fn reprice_and_move(day: Str) -> Text {
  stamp = Stamp { recorded_by: "cy", recorded_at: Clock.now() }
  with db.Pool = db.new_pool(), db.Db = test_db.of_scene() {
    db.read_committed(tx => {
      bond = ledger.bond_of(edit tx, 1)
      ledger.update(edit tx, 1, bond, history => history.amend(Changes { price: 98 }, stamp))
      changes = Changes { settlement_date: samples.date(day) }
      ledger.update(edit tx, 1, bond, history => history.amend(changes, stamp))
    })
  }

  "moved"
}

test "an amendment that waits its turn sees a year that was entered meanwhile" {
  with_server(() => {
    clerk = gilt_desk()
    expect book_gilt(clerk, "2027-05-25").status() == 201

    // The other copy is held up with the trade locked. The clerk's amendment then arrives, and
    // 2028 is entered only after that.
    (_, outcomes) = tasks.all(
      () => hold_lock("lock table entry in share mode", 400ms),
      () => tasks.map_index(3, i => {
        _ = tasks.sleep(100ms * (i + 1))
        match i {
          0 => reprice_and_move("2027-12-08")
          1 => outcome(clerk.post("/trades/1/amendments", `{"quantity":20000000}`))
          else => outcome(clerk.post("/calendars/GB/years", gb_2028()))
        }
      }),
    )

    expect outcomes == ["moved", "201", "201"]
    expect stored("select sum(amount) from entry") == ["2322.40"]  // 425,000 / 183
  })
}
