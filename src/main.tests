// Scenes about the whole server: callers who race, failures, and who may use each route.
import json
import keys { FakeKeys }
import sql
import tasks
import server/access_test { Customer }
import server/request_search
import server/scenarios { Reply, TestClient }
import server/test_db
import ./bodies {
  BondBody, TradeBody, gb_2027, gb_2028, gilt_trade, january_gilt, sample_bond, sample_gilt,
  sample_trade, year_of,
}
import ./desk {
  book_gilt, book_sample, correct, entry_amounts, gilt_desk, hire, issue_key, open_desk, outcome,
  password_of, send_bond, send_trade, signed_in, stored, with_server,
}
import ./history { Changes, Stamp }
import ./ledger
import ./samples

with scenarios, Keys, KeyChecks = FakeKeys.with_keys([("DATABASE_URL", "".bytes)])

test "amendments that race each get a number, and none loses another's change" {
  with_server(() => {
    senders = [open_desk(), hire("cy", "clerk"), issue_key().1]
    trade = book_sample(senders[0])
    bodies = [`{"quantity":2000000}`, `{"price":101}`, `{"settlement_date":"2027-03-08"}`]
    numbers =
      tasks.map_index(3, i => senders[i].post("{trade}/amendments", bodies[i]).int_at("amendments"))
    expect numbers.sorted() == [1, 2, 3]

    latest = senders[0].get(trade)
    expect latest.json_at("price") == "101.00000000" and latest.json_at("net_accrued") == "-1933.70"
    expect stored("select count(*) from entry") == ["7"]
  })
}

test "a cancellation that races with amendments and itself leaves zero" {
  with_server(() => {
    clerk = open_desk()
    trade = book_sample(clerk)
    statuses = tasks.map_index(6, i => {
      if i % 3 == 1 { return clerk.post("{trade}/cancellation", "").status() }
      clerk.post("{trade}/amendments", `{"quantity":2000000}`).status()
    })

    expect [statuses[1], statuses[4]].sorted() == [201, 409]
    expect statuses.all(status => status == 201 or status == 409)
    expect clerk.get(trade).int_at("amendments") == statuses.count(status => status == 201) - 1
    expect stored("select sum(amount) from entry") == ["0.00"]
    expect stored("select event from entry order by number desc limit 1") == ["cancellation"]
  })
}

test "a trade that's sent twice at once is booked once" {
  with_server(() => {
    senders = [open_desk(), issue_key().1]
    outcomes = tasks.map_index(2, i => outcome(send_trade(senders[i], sample_trade)))
    expect outcomes.sorted() == ["201", "409 already_booked"]
    expect stored(entry_amounts) == ["15745.86"]
  })
}

test "a bond that's deleted as it's traded keeps either both or neither" {
  with_server(() => {
    clerk = open_desk()
    outcomes = simulate(only: [], () => tasks.map_index(2, i => {
      if i == 0 { return outcome(send_trade(clerk, sample_trade)) }
      outcome(clerk.delete("/bonds/DESK-2035"))
    }))

    is_booked = outcomes[0] == "201"
    expect outcomes == if is_booked { ["201", "409"] } else { ["422 unknown_bond", "204"] }
    expect stored("select code from bond") == if is_booked { ["DESK-2035"] } else { [] }
    expect stored(entry_amounts) == if is_booked { ["15745.86"] } else { [] }
  })
}

// Sends two requests 100 ms apart, while `lock` holds up writes to a table. So the second
// arrives when the first has made its checks, but hasn't committed.
fn overlap(lock: sql.Statement, send: concurrent fn(Int) -> Text) -> List<Text> {
  (_, outcomes) = tasks.all(
    () => hold(lock, 300ms),
    () => tasks.map_index(2, i => {
      _ = tasks.sleep(100ms * (i + 1))
      send(i)
    }),
  )

  outcomes
}

fn hold(lock: sql.Statement, time: Duration) {
  with db.Pool = db.new_pool(), db.Db = test_db.of_scene() {
    db.transaction_no_retry(tx => {
      // A transaction that's idle for 3 s is ended.
      for _ in 0..20 {
        _ = tx.execute_and_count(lock)
        _ = tasks.sleep(time / 20)
      }
    })
  }
}

type Write = book | book_on_other_bond | add_bond | delete_bond | amend | cancel

// Rows of one case's own. The bond whose code is `name` has no trades, and no trade has that
// reference.
type Case { name: Text, trade: Text }

fn Case.new(clerk: TestClient, name: Str) -> Case {
  expect send_bond(clerk, BondBody { ..sample_bond, code: name }).status() == 201
  booked = send_trade(clerk, TradeBody { ..sample_trade, reference: "earlier-{name}" })
  Case { name, trade: "/trades/{booked.int_at("id")}" }
}

fn Case.send(self, clerk: TestClient, write: Write) -> Text {
  booking = TradeBody { ..sample_trade, reference: @name }
  outcome(match write {
    :book => send_trade(clerk, TradeBody { ..booking, bond: @name })
    :book_on_other_bond => send_trade(clerk, booking)
    :add_bond => send_bond(clerk, BondBody { ..sample_bond, code: @name })
    :delete_bond => clerk.delete("/bonds/{@name}")
    :amend => clerk.post("{@trade}/amendments", `{"number":1,"price":99}`)
    :cancel => clerk.post("{@trade}/cancellation", "")
  })
}

test "any two writes that overlap get the answers that they'd get in turn" {
  set_time_limit(5m)
  first = each(Write.all)
  with_server(() => {
    clerk = open_desk()
    for number, second in Write.all {
      writes = [first, second]
      (a, b) = (Case(clerk, "A{number}"), Case(clerk, "B{number}"))
      in_turn = [
        [0, 1].map(i => a.send(clerk, writes[i])),
        [1, 0].map(i => b.send(clerk, writes[i])).reversed(),
      ]

      c = Case(clerk, "C{number}")
      before_insert = overlap("lock table trade in share mode", i => c.send(clerk, writes[i]))
      expect in_turn.has(before_insert)

      d = Case(clerk, "D{number}")
      before_commit = overlap("lock table entry in share mode", i => d.send(clerk, writes[i]))
      expect in_turn.has(before_commit)
    }
  })
}

type CalendarWrite = add | enter_year | correct_year | delete | name_in_bond

// Adds a calendar that has only 2028, and that no bond names.
fn new_calendar(clerk: TestClient, code: Str) -> Text {
  expect send_to_calendar(clerk, code, :add) == "201"
  expect clerk.post("/calendars/{code}/years", gb_2028()).status() == 201
  code
}

fn send_to_calendar(clerk: TestClient, code: Str, write: CalendarWrite) -> Text {
  outcome(match write {
    :add => clerk.post("/calendars", json.object().put("code", code).finish())
    :enter_year => clerk.post("/calendars/{code}/years", gb_2027())
    :correct_year => correct(clerk, [], 2028, code)
    :delete => clerk.delete("/calendars/{code}")
    :name_in_bond => send_bond(clerk, BondBody { ..sample_gilt, code, calendar: code })
  })
}

test "any two writes to a calendar that overlap get the answers that they'd get in turn" {
  set_time_limit(5m)
  first = each(CalendarWrite.all)
  with_server(() => {
    clerk = hire("ann", "clerk")
    for number, second in CalendarWrite.all {
      writes = [first, second]
      (a, b) = (new_calendar(clerk, "A{number}"), new_calendar(clerk, "B{number}"))
      in_turn = [
        [0, 1].map(i => send_to_calendar(clerk, a, writes[i])),
        [1, 0].map(i => send_to_calendar(clerk, b, writes[i])).reversed(),
      ]

      c = new_calendar(clerk, "C{number}")
      before_bond =
        overlap("lock table bond in share mode", i => send_to_calendar(clerk, c, writes[i]))
      expect in_turn.has(before_bond)

      d = new_calendar(clerk, "D{number}")
      before_year = overlap(
        "lock table calendar_year in share mode",
        i => send_to_calendar(clerk, d, writes[i]),
      )
      expect in_turn.has(before_year)
    }
  })
}

// Each edit moves a trade onto or off 25 May, which a holiday on 4 June makes ex-coupon.
type Edit = book | move_onto | move_off | cancel

// The case has a calendar and a bond of its own, with a trade that's ready for the edit.
fn Case.with_calendar(clerk: TestClient, name: Str, change: Edit) -> Case {
  expect send_to_calendar(clerk, name, :add) == "201"
  expect send_to_calendar(clerk, name, :enter_year) == "201"
  expect send_to_calendar(clerk, name, :name_in_bond) == "201"
  day = if change is :move_off | :cancel { "2027-05-25" } else { "2027-05-24" }
  Case { name, trade: "/trades/{send_trade(clerk, gilt_trade(day, name)).int_at("id")}" }
}

// With no edit, it sends the correction.
fn Case.edit_or_correct(self, clerk: TestClient, change: Edit?) -> Text {
  given = change else return outcome(correct(clerk, samples.holidays_2027 + ["06-04"], code: @name))
  reply = match given {
    :book => send_trade(clerk, gilt_trade("2027-05-25", @name))
    :move_onto => clerk.post("{@trade}/amendments", `{"settlement_date":"2027-05-25"}`)
    :move_off => clerk.post("{@trade}/amendments", `{"settlement_date":"2027-05-24"}`)
    :cancel => clerk.post("{@trade}/cancellation", "")
  }

  reply.json_at("net_accrued")
}

test "a correction and an edit that overlap take turns" {
  set_time_limit(5m)
  (change, edit_first, correction_first) = each(
    (Edit.book, "197321.43, 409 trade_affected", "200, -15178.57"),
    (Edit.move_onto, "197321.43, 409 trade_affected", "200, -15178.57"),
    (Edit.move_off, "196153.85, 200", "409 trade_affected, 196153.85"),
    (Edit.cancel, "0.00, 200", "409 trade_affected, 0.00"),
  )

  with_server(() => {
    clerk = hire("ann", "clerk")
    (a, b) = (Case.with_calendar(clerk, "A", change), Case.with_calendar(clerk, "B", change))
    first = overlap("lock table entry in share mode", i => {
      a.edit_or_correct(clerk, if i == 0 { change } else { none })
    })

    second = overlap("lock table calendar_year in share mode", i => {
      b.edit_or_correct(clerk, if i == 1 { change } else { none })
    })

    expect first.join(", ") == edit_first and second.join(", ") == correction_first
  })
}

// Each correction starts the ex-coupon period a day sooner. It takes both to reach 22 December.
test "corrections to two years that overlap can't upset a trade between them" {
  with_server(() => {
    clerk = gilt_desk(january_gilt)
    _ = clerk.post("/calendars/GB/years", gb_2028())
    expect book_gilt(clerk, "2027-12-22").status() == 201
    outcomes = overlap("lock table calendar_year in share mode", i => {
      if i == 0 {
        return outcome(correct(clerk, samples.holidays_2027 + ["12-31"]))
      }

      outcome(correct(clerk, samples.holidays_2028 + ["01-04"], 2028))
    })

    expect outcomes == ["200", "409 trade_affected"]
    expect clerk.get("/trades/1").json_at("is_ex_coupon") == "false"
  })
}

// Sends a correction that adds 4 June and takes 6 s, and then 30 other requests, 100 ms apart.
// While any of them waits, the rest of the desk has to be answered promptly. Returns the 30
// outcomes.
fn crowd_behind_correction(clerk: TestClient, send: concurrent fn(Int) -> Text) -> List<Text> {
  expect send_bond(clerk, sample_bond).status() == 201
  elsewhere = book_sample(clerk)
  (_, outcomes) = tasks.all(
    () => hold("select 1 from calendar_year where calendar = 'GB' for share", 6s),
    () => tasks.map_index(32, i => {
      _ = tasks.sleep(100ms * (i + 1))
      if i == 0 {
        return outcome(correct(clerk, samples.holidays_2027 + ["06-04"]))
      }

      if i <= 30 { return send(i - 1) }

      prompt = clerk.with_timeout(2s)
      expect prompt.get(elsewhere).end is :status(200)
      expect send_trade(prompt, TradeBody { ..sample_trade, reference: "T-2" }).end is :status(201)
      ""
    }),
  )

  expect outcomes[0] == "200"
  outcomes[1..31]
}

test "bookings that wait for a correction hold up nobody else, and then go by it" {
  set_time_limit(2m)
  with_server(() => {
    clerk = gilt_desk()
    accruals = crowd_behind_correction(clerk, i => {
      send_trade(clerk, TradeBody { ..gilt_trade("2027-05-25"), reference: "CROWD-{i}" })
        .json_at("net_accrued")
    })

    expect accruals == List.filled(30, Text("-15178.57"))
  })
}

type Crowd =
  | retried_booking
  | amendments
  | cancellations
  | corrections
  | years
  | bonds
  | bond_deletions
  | calendar_deletions

// Trade 1 is in GILT, and settles on 1 March.
fn Crowd.send(self, clerk: TestClient, i: Int) -> Text {
  outcome(match self {
    :retried_booking =>
      send_trade(clerk.with_header("idempotency-key", "once"), gilt_trade("2027-05-25"))
    :amendments => clerk.post("/trades/1/amendments", "\{\"number\":{i + 1},\"price\":99}")
    :cancellations => clerk.post("/trades/1/cancellation", "")
    :corrections => correct(clerk, [if i % 2 == 0 { "10-11" } else { "03-01" }])
    :years => clerk.post("/calendars/GB/years", year_of(2027 + i, []))
    :bonds => send_bond(clerk, BondBody { ..sample_gilt, code: "G{i}" })
    :bond_deletions => clerk.delete("/bonds/GILT")
    :calendar_deletions => clerk.delete("/calendars/GB")
  })
}

test "no crowd of writes that meets a correction holds up the desk, and each is answered in turn" {
  set_time_limit(5m)
  crowd = each(Crowd.all)
  with_server(() => {
    clerk = gilt_desk()
    expect book_gilt(clerk, "2027-03-01").status() == 201
    other = if crowd == :retried_booking { clerk } else { hire("cy", "clerk") }
    outcomes =
      crowd_behind_correction(clerk, i => crowd.send(if i % 7 < 5 { clerk } else { other }, i))
    for i, got in outcomes {
      expect got == match crowd {
        :retried_booking | :amendments | :bonds => "201"
        :cancellations => if i == 0 { "201" } else { "409 cancelled" }
        :corrections => if i % 2 == 0 { "200" } else { "409 trade_affected" }
        :years => if i == 0 { "409 year_entered" } else { "201" }
        :bond_deletions | :calendar_deletions => "409"
      }
    }

    expect stored("select count(*) from trade")
      == [if crowd == :retried_booking { "4" } else { "3" }]
  })
}

test "a booking that runs out of time in a calendar's queue saves nothing, and can be retried" {
  set_time_limit(2m)
  with_server(() => {
    clerk = gilt_desk()
    (_, statuses) = tasks.all(
      () => hold("select pg_advisory_xact_lock(hashtextextended('public calendar GB', 0))", 35s),
      () => tasks.map_index(3, i => {
        _ = tasks.sleep(100ms * (3 - i))
        book_with_key(clerk, i).status()
      }),
    )

    expect statuses == [503, 503, 503] and stored("select reference from trade").is_empty()
    expect [0, 1, 2, 2].all(i => book_with_key(clerk, i).status() == 201)
    expect stored(entry_amounts).size == 3
  })
}

fn book_with_key(clerk: TestClient, number: Int) -> Reply {
  sender = clerk.with_header("idempotency-key", "booking {number}")
  book_gilt(sender, "2027-03-0{number + 1}")
}

// Stands for another copy of the server. It amends the first trade twice, without letting go of it.
fn reprice_and_move(day: Str) -> Text {
  stamp = Stamp { recorded_by: "cy", recorded_at: Clock.now() }
  with db.Pool = db.new_pool(), db.Db = test_db.of_scene() {
    db.read_committed(tx => {
      bond = ledger.bond_of(edit tx, 1)
      ledger.update(edit tx, 1, bond, history => history.amend(Changes { price: 98 }, stamp))
      changes = Changes { settlement_date: samples.date(day) }
      ledger.update(edit tx, 1, bond, history => history.amend(changes, stamp))
    })
  }

  "moved"
}

test "an amendment that waits its turn sees a year that was entered meanwhile" {
  with_server(() => {
    clerk = gilt_desk()
    expect book_gilt(clerk, "2027-05-25").status() == 201

    // The other copy is held up with the trade locked. The clerk's amendment then arrives, and
    // 2028 is entered only after that.
    (_, outcomes) = tasks.all(
      () => hold("lock table entry in share mode", 400ms),
      () => tasks.map_index(3, i => {
        _ = tasks.sleep(100ms * (i + 1))
        match i {
          0 => reprice_and_move("2027-12-08")
          1 => outcome(clerk.post("/trades/1/amendments", `{"quantity":20000000}`))
          else => outcome(clerk.post("/calendars/GB/years", gb_2028()))
        }
      }),
    )

    expect outcomes == ["moved", "201", "201"]
    expect stored("select sum(amount) from entry") == ["2322.40"]  // 425,000 / 183
  })
}

test "a booking that's retried after any failure is posted exactly once" {
  set_time_limit(5m)
  with_server(() => {
    _ = open_desk()
    sender = issue_key().1.with_header("idempotency-key", "booking 1")
    _ = simulate(() => send_trade(sender, sample_trade))
    expect send_trade(sender, sample_trade).json_at("net_accrued") == "15745.86"
    expect stored("select reference from trade") == ["T-1"]
    expect stored(entry_amounts) == ["15745.86"]
  })
}

test "a cancellation that's retried after any failure is posted exactly once" {
  set_time_limit(5m)
  with_server(() => {
    trade = book_sample(open_desk())
    sender = issue_key().1.with_header("idempotency-key", "cancellation 1")
    _ = simulate(() => sender.post("{trade}/cancellation", ""))
    expect sender.post("{trade}/cancellation", "").json_at("is_cancelled") == "true"
    expect stored(entry_amounts) == ["15745.86", "-15745.86"]
  })
}

test "an amendment that's retried after any failure is posted exactly once" {
  set_time_limit(5m)
  with_server(() => {
    trade = book_sample(open_desk())
    sender = issue_key().1.with_header("idempotency-key", "amendment 1")
    _ = simulate(() => sender.post("{trade}/amendments", `{"quantity":2000000}`))
    expect sender.post("{trade}/amendments", `{"quantity":2000000}`).int_at("amendments") == 1
    expect stored(entry_amounts) == ["15745.86", "-15745.86", "31491.71"]
  })
}

fn set_up_desk(name: Str) -> Customer {
  admin = signed_in("admin")
  (clerk, auditor) = (hire("{name}-clerk", "clerk"), hire("{name}-auditor", "auditor"))
  code = name.upper_ascii()
  for suffix in ["", "-SPARE"] {
    _ = clerk.post("/calendars", json.object().put("code", code + suffix).finish())
    _ = send_bond(clerk, BondBody { ..sample_bond, code: code + suffix })
  }

  booked = send_trade(clerk, TradeBody { ..sample_trade, reference: name, bond: code })
  _ = clerk.post("/trades/{booked.int_at("id")}/amendments", `{"number":1,"price":99}`)
  _ = clerk.post("/calendars/{code}/years", gb_2027())
  gilt = "{code}-GILT"
  _ = send_bond(clerk, BondBody { ..sample_gilt, code: gilt, calendar: code })
  _ = send_trade(clerk, gilt_trade("2027-05-26", gilt))
  _ = clerk.get("/bonds/{gilt}/coupons?year=2027")
  booking_system = issue_key().1

  // The test copies this request, since it can't guess a password.
  spare = "{name}-spare"
  passwords =
    json.object().put("old_password", password_of(spare)).put("new_password", "a new password")
  _ = hire(spare, "auditor").post("/password", passwords.finish())

  Customer {
    people: [admin, clerk, auditor, booking_system],
    refused: [
      (clerk, "/accounts/*"),
      (clerk, "/keys/*"),
      (auditor, "/accounts/*"),
      (auditor, "/keys/*"),
      (auditor, "POST PUT PATCH DELETE /* except /login /logout /password"),
      (booking_system, "/* except /trades/* /login /healthz"),
    ],
  }
}

// This finds each route by itself, including any that's added later. The desk shares all of its
// trades, so it's the roles and strangers that are tested.
test "each route refuses strangers, and the roles that may not use it" {
  set_time_limit(5m)
  access_test.run(with_server, set_up_desk, [:shared("/*")])
}

test "no generated request breaks a rule or gets a 500" (seed: request_search.Seed) {
  set_time_limit(5m)
  request_search.run(with_server, seed, set_up_desk, requests: 100)
}
