# Notes

## Open questions
None.

## Rules that must always hold
1. After any edit, a trade's entries add up to exactly one accrual for its latest terms, or to zero if it's cancelled.
2. An accrual is the interest by the bond's day count, in whole cents, rounded once and half to even. It's negative exactly when settlement is ex-coupon and the interest to the coming coupon rounds to a cent or more. An ex-coupon accrual is otherwise 0.00, since by the owner's decision the rounding outranks SPEC.md's rule for the sign.
3. Amendment numbers run from one without gaps, and no amendment or entry is ever changed or removed.
4. Only the desk's clerks and its admin can change a calendar, and only they and the booking system can change a trade. Auditors can read both, the booking system can't read a calendar, and nobody outside can read either.
5. A booking posts one accrual, an amendment a whole reversal and a whole new accrual, and a cancellation a reversal. Each entry says truly what posted it, who did, and for which terms, and isn't timed before the entry that it follows.
6. A booking or an amendment that no rule refuses is accepted, with the terms that were sent, whatever its accrual comes to. An edit that succeeds is recorded once.
7. Wherever a trade's coming coupon is listed, the trade is ex-coupon, in its reply and in its accrual, exactly when it settles on or after the `ex_coupon_date` shown.
8. A live trade in a bond with a calendar always settles on a business day, in a year that has been entered.
9. Nothing that's done to a calendar changes a booked trade's accrual. A year is removed only with its calendar, which no bond may then name.
10. Once a correction is accepted, the lists of coupons, and every later booking and amendment, go by the corrected holidays. It changes no other year and no other calendar, and one that's refused changes nothing.
11. A cancellation that asks for anything more, or a request about trades, bonds or calendars with a query parameter that it doesn't take, is refused and changes nothing.
12. An id never comes to mean another trade, even after a restore by README.md's steps and within its limit.
13. A start with `ADMIN_NAME` set warns about the admin exactly when it goes on serving with no working admin of that name. The one exception is a start that loses the database's reply just as its new admin is saved. It warns that they can't be added, though they may have been, and starting again with the same settings settles it.
14. A start never changes an existing account's password or role, whether it's disabled, or whom it can disable. A new name adds an admin who can disable every earlier one.

## Other rules
Bonds and accruals:
- A quantity is a whole number up to 10^12. A price is above 0 and at most 1,000,000, with up to 8 places. A rate is 0 to 100, with up to 6.
- Amounts are in the bond's own currency, which isn't recorded and is taken to have cents.
- Coupon dates aren't moved for weekends or holidays. The first period may be short, but a long first period or an odd last one can't be entered.
- `ex_coupon_days` has to be under 28 for each month between coupons, and 0 if the rate is 0.
- An ex-coupon period doesn't include the coupon date, on which a trade accrues 0.00. The coupon at maturity has such a period too.
- With a calendar, the period starts on the Nth business day before the coupon date, whether or not that date is one, but no earlier than the day after the previous coupon date. That day needn't be a business day.
- In a short first period, the ex-coupon period may start before the issue date, with or without a calendar. A trade that settles on the issue date is then ex-coupon. The "previous coupon date" that limits it is the one that the schedule would have had.
- An ex-coupon accrual that counts no days is 0.00, as by 30/360 from the 30th to a coupon on the 31st.
- Both 30/360 counts follow ISDA, which leaves February's end alone. So a monthly bond that paid on 28 February has accrued 32 days by 30 March, which is more than its coupon.
- A bond's terms can't be edited, and nor can its calendar be set or changed. If they're wrong and it has trades, add it again under another code, and cancel and rebook those.
- A new bond whose calendar is unknown gets `unknown_calendar`, even if its code is taken too.

Trades:
- A trade has no side. Its accrual is the same whether the desk is the buyer or the seller.
- Settlement has to be on or after the issue date, and before maturity. It may be in the past.
- A reference can be booked only once, even if its trade is cancelled. A trade's bond can't be amended: cancel it, and book another.
- The price doesn't affect the accrual, but every edit posts its usual entries, even if the amount is the same or zero.
- A cancellation isn't an amendment, and takes no number. A refused amendment takes none either.
- An edit's time is the server's clock as the edit starts, or the time of the trade's last entry if that's later. So after an edit on a server whose clock is ahead, that trade's times stand still until the clock catches up.
- The CSV is written for a spreadsheet. So a reference, code or name that one would run or change, such as `=A1`, `007` or `2027-001`, gets a `'` in front. One like `MAR12` gets none, and a spreadsheet may show it as a date.
- No other program writes to these tables, though Postgres doesn't refuse an insert. A stray entry would show in `net_accrued` until the trade's next edit reversed it, and a gap in a trade's numbers would make each edit of it fail with 500.

Calendars and corrections:
- A trade needs its calendar's years for settlement and for the coming coupon even if `ex_coupon_days` is 0. So a bond with a calendar can't be traded if either is outside 1900 to 2200.
- A list of coupons needs only the years that counting back passes through, from the day before each coupon to its `ex_coupon_date`. So a trade can be booked while its coupon can't yet be listed. If two years are missing, the list names the earlier.
- By the owner's decision, a correction that would affect a live trade is refused even if the trade settled long ago.
- Entries for a trade's earlier terms, and a cancelled trade's, stay as they were posted, by the holidays of that time.
- A trade's `coupon_date` and `is_ex_coupon` are for its latest terms and the calendar as it is now. So a correction can change `is_ex_coupon` for a trade that's cancelled, or that accrues 0.00 either way.
- A correction with a bad list gets 400, even if its calendar or its year is unknown too. One for a year outside 1900 to 2200 gets 404.
- An edit that's sent to another copy of the service, or just as a correction ends, may go ahead of those that waited for the correction. `number` is the guard against that.

Requests:
- `?reference=` can't be blank.
- A request with several query parameters that its route doesn't take is told of the first. A caller who may not use the route gets 401 or 403 instead.
- Deleting a bond or a calendar takes no body but `{}`, as a cancellation does. Logging out, disabling an account and revoking a key ignore theirs, so that a slip can't leave someone with access.
- A bond's `id` can be given out again after a restore, since routes name a bond by its code.

Accounts and keys:
- A session lasts 12 hours. A key lasts until it's revoked, whatever happens to the admin who made it.
- The ledger records a person by name, and the booking system as `key:ID`. So a name can't have a colon, even in `ADMIN_NAME`, and accounts are never renamed or deleted.
- The admin chooses a person's first password, which they should then change. There's no reset: disable the account, and add another.
- `ADMIN_NAME` is matched as a login's name is, so capitals and spaces around it don't matter. An empty one counts as not set, and gets no warning.
- An admin can't disable themselves or a later admin. If copies start together with different new names, the admin who's saved last is the latest, wherever `GET /accounts` lists them.
