# Reviews

## 2027-01-07, of c74986b
**One bug found.** This review looked where the one below didn't.

### Bug: with many bonds, a harmless correction gets 503 at a million trades
**Input.** Add the calendar GB, with the usual eight holidays for 2027, and the bond in TICKET.md. Then load 1,999 bonds with no calendar, and a million live trades, nine in ten of them in that first bond:

    insert into bond (code, coupon_rate, frequency, day_count, issue_date, maturity_date, coupon_day, ex_coupon_days)
      select 'M' || i, 4.25, 'semiannual', 'actual_actual', '2025-06-07', '2035-06-07', 7, 7 from generate_series(2, 2000) i;
    insert into trade (reference, bond_id, quantity, price, settlement_date, recorded_by, recorded_at)
      select 'M' || i, case when random() < 0.9 then 1 else 2 + floor(random() * 1999) end,
        10000000, 99.5, '2027-03-01', 'admin', now() from generate_series(1, 1000000) i;
    insert into entry (trade_id, number, event, kind, quantity, price, settlement_date, amount, recorded_by, recorded_at)
      select id, 1, 'booking', 'accrual', quantity, price, settlement_date, 98076.92, recorded_by, recorded_at from trade;
    vacuum analyze;

Restart the server, and send `PUT /calendars/GB/years/2027` with the usual eight and 2027-10-11.

**The right answer** is 200, in about 10 s at most. No trade is affected, and README.md says that checking "takes 5 to 10 seconds for a million trades", and longer only for months of `ex_coupon_days`. These bonds have 7.

**What it did.** Two such corrections each got 503 after 30 s. A third got 200 after 28 s, and a booking waited 27 s for it. Each row below has a million trades, on Postgres 15 with four cores and fresh statistics.

| Bonds | Those that name GB | Trades in those | Corrections |
|-|-|-|-|
| 1 | 1 | all | 200 in 8 s |
| 2,000 | 5 | half | 200 in 5 s |
| 2,000 | 1 | half | 200 in 20 s |
| 2,000 | 1 | nine in ten | **503, 503**, and 200 in 28 s |
| 1,000 | all | all, evenly | 200 in 9 to 10 s |
| 10,000 | all | all, evenly | 200 in 13 to 14 s |
| 20,000 | all | all, evenly | 200 in 17 to 18 s |
| 50,000 | all | all, evenly | **503**, and 200 in 29 s |
| 60,000 | all | all, evenly | **503, 503, 503**, and the year was unchanged |
| 100,000 | all | all, evenly | 200 in 18 s |

With 250,000 trades, the input above took 3.4 s. Straight after a load with no `analyze`, even a million trades in one bond got 503.

### What else was tried
All of it was on the built program, and found no bug.
- Cutting the database's connection 1,887 times, 307 of them just as a commit was answered, during 300 trades' retried edits and 30 corrections. Each edit was recorded once, and each download agreed with a model. Ten replies were 500 and not 503, and their retries worked. No amendment that got 503 with `Retry-After` had been saved.
- The builds from before calendars and before corrections, running beside this one, with retries sent across them. Four copies starting at once on an empty database. A dump and a restore.
- Freezing a copy in the middle of edits and corrections, which held up the other for 3 to 6 s. Hanging up, disabling a clerk and revoking a key while their edits waited for a calendar's lock.
- One `Idempotency-Key` across routes, people, sessions, a new password, a refusal and a deletion. Repeated, misspelt and extra fields, and 35 odd references through the filter and the CSV.
- Paging across copies, a restart and a deleted row, and during 3,200 bookings. A calendar of 301 years with 100 holidays each, with 335 `ex_coupon_days`, 1,000 amendments and 5,000 trades.

Not tried: a crash of Postgres itself, a pooler, and opening the CSV in a spreadsheet.

### More gaps for the owner to decide
1. **After a restore, an id can mean another trade.** Take a backup, book B, which gets id 2, and restore. The next booking, C, gets id 2 as well. The booking system's cancellation of B then cancelled C with 201, and that can't be undone. A key that was revoked after the backup also worked again. README.md says nothing of restoring.
2. **A copy from before calendars posts wrong accruals with no warning,** if it's left running against README.md's advice. In the ticket's bond, with 06-04 added, it booked 10,000,000 for 2027-05-27 at 199656.59, where -12843.41 is right. This build showed that amount with `is_ex_coupon` true, until an amendment to the price replaced it. The old copy also booked a Saturday.
3. **A booking that's refused for its settlement date uses up an id.** Trade 3, a booking for a Saturday, and the next booking gave the ids 3 and 5. An auditor who downloads by id could take the gap for a removed trade, and neither README.md nor NOTES.md mentions it.

## 2027-01-07, of 94985f1
**No bug found.**

### What was tried
All of it was on the built program, with two copies sharing one Postgres.
- Odd numbers, dates, fields, paths, cursors and account names, bonds in the years 1, 1582 and 9999, and references that look like formulas in the CSV.
- Twenty routes as a stranger, a key, an auditor, a clerk and the admin. Changing a password, disabling an account, revoking a key and replacing the admin.
- One amendment sent 16 times, eight at once, under one `Idempotency-Key`. It was recorded once.
- 400 rounds of bookings, amendments, cancellations and corrections to two years, all at once, around a January coupon. After each round, every trade agreed with a model that was written for this review.
- Killing a third copy five times during 600 retried amendments and a correction. Each amendment was recorded once, and the correction that was cut off changed nothing.
- Reads, edits and corrections with one million trades, and a correction with five million. Those were loaded by SQL.

Not tried: an old build running beside this one, and opening the CSV in a spreadsheet.

### Gaps for the owner to decide
README.md or NOTES.md names each of these, apart from how far the wait in 2 spreads. The ones that could hurt most come first. The bond is the one in TICKET.md, with the usual eight holidays, and each trade is for 10,000,000.

1. **A holiday that's declared late can't be entered until trades are given terms that nobody agreed.** This is the open question in NOTES.md.
   - Book for 2027-05-25, which gives 197321.43. Adding the holiday 06-04 then gets 409 `trade_affected`, though 05-25 stays open. The clerk has to move the trade, to 05-24 say, correct the year, and move it back, which gives -15178.57. The auditors' download then shows a settlement on 05-24 for good, and nothing says why. Cancelling instead uses up the reference.
   - A refusal names one trade, so three trades took three refusals. Meanwhile the booking system could still book another for 06-04.
   - A trade that settled on 2026-08-31 blocks adding that day to 2026 in the same way.
2. **A slow correction can hold up the whole desk, and not just its own calendar.** With a million trades, a correction took 7.6 s, and 30 bookings in its calendar waited for it. On that copy, `GET /trades/1` and a booking in a bond with no calendar then each waited 6.6 s too. `/healthz` answered at once.
3. **With enough trades, a year can't be corrected.** With five million live trades in the year, a correction got 503 after 30 s and changed nothing, and a booking waited 29 s for it. Other trades cost time too: a million in a later year took 3.4 s, and a million in another calendar 1.2 s.
4. **A retry under a new API key can undo a later amendment.** A key amends the quantity to 2,000, and the admin then amends it to 3,000. The first request is sent again under a second key, with the same `Idempotency-Key` and no `number`. It gets 201, and the quantity is 2,000 again. Should a key have to send `number`?
5. **Disabling an admin leaves their keys working.** After a new admin disabled the old one, a key that the old one had made still amended a trade. So shutting out an admin who isn't trusted takes revoking each key too.
6. **A mistyped filter finds other trades.** `GET /trades?refrence=F1` gets 200, and lists from the first trade. A caller that amends or cancels the first item would change the wrong one.
7. **A cancellation ignores its body.** One sent with `{"number": 7, "quantity": 5}` cancelled the whole of a trade that had no amendments, and that can't be undone.
8. **A correction can change what a cancelled trade shows.** Book for 2027-11-25, cancel, and add the holiday 11-30. `is_ex_coupon` goes from false to true, though the trade's accrual was posted with the coupon.
9. **A row that another program adds is taken as true.** A stray entry of 500.00 showed in `net_accrued`, and the next amendment reversed it with no warning.
