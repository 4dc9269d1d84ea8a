import keys { FakeKeys }
import server/scenarios { Reply, TestClient }
import ./bodies { BondBody, TradeBody, gilt_trade, sample_bond, sample_gilt, sample_trade, year_of }
import ./desk {
  book_gilt, book_sample, correct, entry_amounts, gilt_desk, hire, hold_lock, outcome, send_bond,
  send_trade, stored, with_server,
}
import ./locks { Lock }
import ./samples

with scenarios, Keys, KeyChecks = FakeKeys.with_keys([("DATABASE_URL", "".bytes)])

// Sends a correction that adds 4 June and takes 6 s, and then 30 other requests, 100 ms apart.
// While any of them waits, the rest of the desk has to be answered promptly. Returns the 30
// outcomes.
fn crowd_behind_correction(clerk: TestClient, send: concurrent fn(Int) -> Text) -> List<Text> {
  expect send_bond(clerk, sample_bond).status() == 201
  elsewhere = book_sample(clerk)
  (_, outcomes) = tasks.all(
    () => hold_lock("select 1 from calendar_year where calendar = 'GB' for share", 6s),
    () => tasks.map_index(32, i => {
      _ = tasks.sleep(100ms * (i + 1))
      if i == 0 {
        return outcome(correct(clerk, samples.holidays_2027 + ["06-04"]))
      }

      if i <= 30 { return send(i - 1) }

      prompt = clerk.with_timeout(2s)
      expect prompt.get(elsewhere).end is :status(200)
      expect send_trade(prompt, TradeBody { ..sample_trade, reference: "T-2" }).end is :status(201)
      ""
    }),
  )

  expect outcomes[0] == "200"
  outcomes[1..31]
}

test "bookings that wait for a correction hold up nobody else, and then go by it" {
  set_time_limit(2m)
  with_server(() => {
    clerk = gilt_desk()
    accruals = crowd_behind_correction(clerk, i => {
      send_trade(clerk, TradeBody { ..gilt_trade("2027-05-25"), reference: "CROWD-{i}" })
        .json_at("net_accrued")
    })

    expect accruals == List.filled(30, Text("-15178.57"))
  })
}

type Crowd =
  | retried_booking
  | amendments
  | cancellations
  | corrections
  | years
  | bonds
  | bond_deletions
  | calendar_deletions

// Trade 1 is in GILT, and settles on 1 March.
fn Crowd.send(self, clerk: TestClient, i: Int) -> Text {
  outcome(match self {
    :retried_booking =>
      send_trade(clerk.with_header("idempotency-key", "once"), gilt_trade("2027-05-25"))
    :amendments => clerk.post("/trades/1/amendments", "\{\"number\":{i + 1},\"price\":99}")
    :cancellations => clerk.post("/trades/1/cancellation", "")
    :corrections => correct(clerk, [if i % 2 == 0 { "10-11" } else { "03-01" }])
    :years => clerk.post("/calendars/GB/years", year_of(2027 + i, []))
    :bonds => send_bond(clerk, BondBody { ..sample_gilt, code: "G{i}" })
    :bond_deletions => clerk.delete("/bonds/GILT")
    :calendar_deletions => clerk.delete("/calendars/GB")
  })
}

test "no crowd of writes that meets a correction holds up the desk, and each is answered in turn" {
  set_time_limit(5m)
  crowd = each(Crowd.all)
  with_server(() => {
    clerk = gilt_desk()
    expect book_gilt(clerk, "2027-03-01").status() == 201
    other = if crowd == :retried_booking { clerk } else { hire("cy", "clerk") }
    outcomes =
      crowd_behind_correction(clerk, i => crowd.send(if i % 7 < 5 { clerk } else { other }, i))
    for i, got in outcomes {
      expect got == match crowd {
        :retried_booking | :amendments | :bonds => "201"
        :cancellations => if i == 0 { "201" } else { "409 cancelled" }
        :corrections => if i % 2 == 0 { "200" } else { "409 trade_affected" }
        :years => if i == 0 { "409 year_entered" } else { "201" }
        :bond_deletions | :calendar_deletions => "409"
      }
    }

    expect stored("select count(*) from trade")
      == [if crowd == :retried_booking { "4" } else { "3" }]
  })
}

test "a booking that runs out of time in a calendar's queue saves nothing, and can be retried" {
  set_time_limit(2m)
  with_server(() => {
    clerk = gilt_desk()
    (_, statuses) = tasks.all(
      () => hold_lock("select pg_advisory_xact_lock({Lock.calendar("GB").key()})", 35s),
      () => tasks.map_index(3, i => {
        _ = tasks.sleep(100ms * (3 - i))
        book_with_key(clerk, i).status()
      }),
    )

    expect statuses == [503, 503, 503] and stored("select reference from trade").is_empty()
    expect [0, 1, 2, 2].all(i => book_with_key(clerk, i).status() == 201)
    expect stored(entry_amounts).size == 3
  })
}

fn book_with_key(clerk: TestClient, number: Int) -> Reply {
  sender = clerk.with_header("idempotency-key", "booking {number}")
  book_gilt(sender, "2027-03-0{number + 1}")
}
