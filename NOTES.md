# Notes

## Open questions
None.

## Rules that must always hold
1. After any edit, a trade's entries add up to exactly one accrual, for its latest terms.
2. A cancelled trade's entries add up to zero.
3. An accrual is the interest by the bond's day count, in whole cents, rounded once and half to even.
4. An accrual is negative exactly when settlement is ex-coupon and the interest to the coming coupon rounds to a cent or more. An ex-coupon accrual is otherwise 0.00. By the owner's decision, rule 3 outranks SPEC.md's rule for the sign on just those terms.
5. Amendment numbers run from one without gaps.
6. No amendment or entry is ever changed or removed.
7. Only the desk's clerks, its admin and its booking system can change a trade, and nobody outside can read one.
8. A booking posts one accrual, an amendment a whole reversal and a whole new accrual, and a cancellation a reversal. Each entry says truly what posted it, who did, and for which terms.
9. An edit that succeeds is recorded once. A booking or an amendment that no rule here refuses is accepted, with the terms that were sent.
10. No entry is timed before the one that it follows.
11. A booking or an amendment that settles during the bond's life is never refused because of what its accrual comes to.
12. Wherever a trade's coming coupon is listed, the trade is ex-coupon, in its reply and in its accrual, exactly when it settles on or after the `ex_coupon_date` shown.
13. A live trade in a bond with a calendar always settles on a business day, in a year that has been entered.
14. Nothing that's done to a calendar changes a booked trade's accrual. A year is removed only with its calendar, which no bond may then name.
15. Only the desk's clerks and its admin can change a calendar. Auditors can read one, and keys can do neither.
16. Once a correction is accepted, the lists of coupons, and every later booking and amendment, go by the corrected holidays.
17. A correction changes no other year and no other calendar, and one that's refused changes nothing.
18. A cancellation that asks for anything more, or a request about trades, bonds or calendars with a query parameter that it doesn't take, is refused and changes nothing.
19. An id never comes to mean another trade, even after a restore by README.md's steps and within its limit.
20. A start with `ADMIN_NAME` set warns about the admin exactly when it goes on serving with no working admin of that name. The one exception is below: a start that never hears whether its new admin was saved.
21. A start never changes an existing account's password or role, whether it's disabled, or whom it can disable. A new name adds an admin who can disable every earlier one.

## Other rules
- An ex-coupon period is the `ex_coupon_days` before a coupon, up to and not including its date. Settlement on a coupon date accrues 0.00. The coupon at maturity has such a period too.
- If a bond has no calendar, `ex_coupon_days` counts calendar days, including weekends and holidays, and any day can be settled on.
- If it has one, `ex_coupon_days` counts business days, which are Monday to Friday apart from the calendar's holidays. The period starts on the Nth of those before the coupon date, whether or not that date is one, but no earlier than the day after the previous coupon date. That day needn't be a business day.
- In a short first period, the ex-coupon period may start before the issue date, with or without a calendar. A trade that settles on the issue date is then ex-coupon. The "previous coupon date" that limits it is the one that the schedule would have had.
- With a calendar, a booking or an amendment is refused for the first of `not_outstanding`, `holidays_missing` and `not_a_business_day` that applies. It needs the years of settlement and of the coming coupon, even if `ex_coupon_days` is 0, and no others. So a trade can be booked while its coupon can't yet be listed.
- A list of coupons needs only the years that counting back passes through, from the day before each coupon to its `ex_coupon_date`. If two are missing, it names the earlier, as a booking does.
- A calendar's years are from 1900 to 2200. So a bond that names one can't be traded if settlement or the coming coupon is outside them.
- By the owner's decision, a correction that would upset a live trade is refused, even if the trade settled long ago, and never reposts an accrual.
- Only a live trade's latest terms can get a correction refused, and the refusal names the lowest id of those trades. Entries for earlier terms, and a cancelled trade's, stay as they were posted, by the holidays of that time.
- A trade's `coupon_date` and `is_ex_coupon` are for its latest terms and the calendar as it is now. So a correction can change `is_ex_coupon` for a trade that's cancelled, or that accrues 0.00 either way.
- A correction with a bad list gets 400, even if its calendar or its year is unknown too. One for a year outside 1900 to 2200 gets 404.
- Edits that wait for a correction are made in the order that they reached each copy of the service. One that's sent to another copy, or just as the correction ends, may go ahead of them, and `number` is the guard against that.
- A new bond whose calendar is unknown gets `unknown_calendar`, even if its code is taken too.
- The accrual is what the buyer pays the seller, whichever of them the desk is. So a trade has no side.
- An accrual may pass the coming coupon where its day count says so. Both 30/360 counts follow ISDA, which leaves February's end alone, so a monthly bond that paid on 28 February has accrued 32 days by 30 March. Actual/360 and actual/365 can pass it in a long period.
- An ex-coupon accrual is 0.00 if its interest is half a cent or less, or if it counts no days, as 30/360 does from the 30th to a coupon on the 31st. It posts the usual entries, and no reply or download shows -0.00.
- Settlement has to be on or after the issue date, and before maturity. It may be in the past.
- Coupon dates aren't moved for weekends or holidays. The first period may be short, but a long first period or an odd last one can't be entered.
- `ex_coupon_days` has to be under 28 for each month between coupons, and 0 if the rate is 0.
- Amounts are in the bond's own currency, which isn't recorded and is taken to have cents.
- A quantity is a whole number up to 10^12. A price is above 0 and at most 1,000,000, with up to 8 places. A rate is 0 to 100, with up to 6.
- The price doesn't affect the accrual, but every amendment posts a reversal and a new accrual, even if the amount is the same or zero.
- An edit's time is the server's clock as the edit starts, or the time of the trade's last entry if that's later. So after an edit on a server whose clock is ahead, that trade's times stand still until the clock catches up.
- A cancellation isn't an amendment, and takes no number. A refused amendment takes none either.
- A trade can have 1,000 amendments, and can still be cancelled after that. To change it further, cancel it and book it under another reference.
- A retry under another API key is a new request, and `number` is the guard against it. An amendment without one is recorded twice, and could undo one that was made in between.
- A reference can be booked only once, even if its trade is cancelled. A trade's bond can't be amended: cancel it, and book another.
- A bond's terms can't be edited, and nor can its calendar be set or changed. If they're wrong and it has trades, add it again under another code, and cancel and rebook those.
- The ledger records a person by name, and the booking system as `key:ID`. So a name can't have a colon, even in `ADMIN_NAME`, and accounts are never renamed or deleted.
- The CSV is written for a spreadsheet. So a reference, code or name that one would run or change, such as `=A1`, `007` or `2027-001`, gets a `'` in front. One like `MAR12` gets none, and a spreadsheet may show it as a date.
- No other program writes to these tables, though Postgres doesn't refuse an insert. A stray entry would show in `net_accrued` until the trade's next edit reversed it, and a gap in a trade's numbers would make each edit of it fail with 500.
- `?reference=` can't be blank.
- A request with several query parameters that its route doesn't take is told of the first. A caller who may not use the route gets 401 or 403 instead. Routes outside `/trades`, `/bonds` and `/calendars` ignore their query.
- Deleting a bond or a calendar takes no body but `{}`, as a cancellation does. Logging out, disabling an account and revoking a key ignore theirs, so that a slip can't leave someone with access.
- A restore moves only the trades' ids on. A bond's `id` can be given out again, since routes name a bond by its code.
- `/healthz` says that the server is up, and doesn't ask the database.
- A session lasts 12 hours. A key lasts until it's revoked, whatever happens to the admin who made it.
- The admin chooses a person's first password, which they should then change. There's no reset: disable the account, and add another.
- `ADMIN_NAME` is matched as a login's name is, so capitals and spaces around it don't matter. An empty one counts as not set, and gets no warning.
- If the database's reply is lost just as a new admin is saved, the start warns that they can't be added, though they may have been. Starting again with the same settings is safe, and settles it.
- If copies start together with different new names, the admin who's saved last outranks the others, wherever `GET /accounts` lists them.
- To replace an admin, start the server with a new `ADMIN_NAME`. The earlier admin keeps their access until the new one disables them, and any keys and accounts that they made have to be shut out one by one. An admin can disable an earlier admin, but not themselves or a later one.
