# Reviews

## 2027-01-07, of 94985f1
**No bug found.**

### What was tried
All of it was on the built program, with two copies sharing one Postgres.
- Odd numbers, dates, fields, paths, cursors and account names, bonds in the years 1, 1582 and 9999, and references that look like formulas in the CSV.
- Twenty routes as a stranger, a key, an auditor, a clerk and the admin. Changing a password, disabling an account, revoking a key and replacing the admin.
- One amendment sent 16 times, eight at once, under one `Idempotency-Key`. It was recorded once.
- 400 rounds of bookings, amendments, cancellations and corrections to two years, all at once, around a January coupon. After each round, every trade agreed with a model that was written for this review.
- Killing a third copy five times during 600 retried amendments and a correction. Each amendment was recorded once, and the correction that was cut off changed nothing.
- Reads, edits and corrections with one million trades, and a correction with five million. Those were loaded by SQL.

Not tried: an old build running beside this one, and opening the CSV in a spreadsheet.

### Gaps for the owner to decide
README.md or NOTES.md names each of these, apart from how far the wait in 2 spreads. The ones that could hurt most come first. The bond is the one in TICKET.md, with the usual eight holidays, and each trade is for 10,000,000.

1. **A holiday that's declared late can't be entered until trades are given terms that nobody agreed.** This is the open question in NOTES.md.
   - Book for 2027-05-25, which gives 197321.43. Adding the holiday 06-04 then gets 409 `trade_affected`, though 05-25 stays open. The clerk has to move the trade, to 05-24 say, correct the year, and move it back, which gives -15178.57. The auditors' download then shows a settlement on 05-24 for good, and nothing says why. Cancelling instead uses up the reference.
   - A refusal names one trade, so three trades took three refusals. Meanwhile the booking system could still book another for 06-04.
   - A trade that settled on 2026-08-31 blocks adding that day to 2026 in the same way.
2. **A slow correction can hold up the whole desk, and not just its own calendar.** With a million trades, a correction took 7.6 s, and 30 bookings in its calendar waited for it. On that copy, `GET /trades/1` and a booking in a bond with no calendar then each waited 6.6 s too. `/healthz` answered at once.
3. **With enough trades, a year can't be corrected.** With five million live trades in the year, a correction got 503 after 30 s and changed nothing, and a booking waited 29 s for it. Other trades cost time too: a million in a later year took 3.4 s, and a million in another calendar 1.2 s.
4. **A retry under a new API key can undo a later amendment.** A key amends the quantity to 2,000, and the admin then amends it to 3,000. The first request is sent again under a second key, with the same `Idempotency-Key` and no `number`. It gets 201, and the quantity is 2,000 again. Should a key have to send `number`?
5. **Disabling an admin leaves their keys working.** After a new admin disabled the old one, a key that the old one had made still amended a trade. So shutting out an admin who isn't trusted takes revoking each key too.
6. **A mistyped filter finds other trades.** `GET /trades?refrence=F1` gets 200, and lists from the first trade. A caller that amends or cancels the first item would change the wrong one.
7. **A cancellation ignores its body.** One sent with `{"number": 7, "quantity": 5}` cancelled the whole of a trade that had no amendments, and that can't be undone.
8. **A correction can change what a cancelled trade shows.** Book for 2027-11-25, cancel, and add the holiday 11-30. `is_ex_coupon` goes from false to true, though the trade's accrual was posted with the coupon.
9. **A row that another program adds is taken as true.** A stray entry of 500.00 showed in `net_accrued`, and the next amendment reversed it with no warning.
