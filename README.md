# accruals

An HTTP service on Postgres that keeps bond trades with their amendments and cancellations, and a ledger of the interest accrued on each. Booking a trade posts its accrual. An amendment posts a reversal and a new accrual, and a cancellation posts just the reversal. Nothing that's recorded about a trade is ever changed. NOTES.md has the finer rules.

## Running it
It needs Postgres 14 or later. `stet build` writes the program to tmp/main, and `stet release` writes one for production to out/.

    export ADMIN_NAME=admin ADMIN_PASSWORD='choose a long password'
    DATABASE_URL=postgres://localhost/accruals tmp/main

To try it on a development database, run `kit/bin/with-database tmp/main` in place of the second line. It creates its tables, and listens on `HOST` and `PORT`, or else 127.0.0.1:8080. When it's deployed, set `HOSTS` to the names that it answers to. Any number of copies can share the database.

A start adds the admin if `ADMIN_NAME` is new, and never changes an account that's there already. It gives no warning if the name is any admin's who isn't disabled, whatever `ADMIN_PASSWORD` is. It warns, and goes on serving, if the name is a disabled admin's, a clerk's or an auditor's, or if a new admin can't be added beside the existing accounts.

    URL=http://127.0.0.1:8080
    TOKEN=$(curl -s $URL/login --json '{"name": "admin", "password": "choose a long password"}' | sed 's/.*"token":"\([^"]*\)".*/\1/')
    AUTH="Authorization: Bearer $TOKEN"

    curl $URL/bonds -H "$AUTH" --json '{"code": "DESK-2035", "coupon_rate": 5, "frequency": "semiannual",
      "day_count": "actual_actual", "issue_date": "2025-03-15", "maturity_date": "2035-03-15",
      "coupon_day": 15, "ex_coupon_days": 7}'

    # "net_accrued" is 15745.86.
    curl $URL/trades -H "$AUTH" --json '{"reference": "T-1", "bond": "DESK-2035",
      "quantity": 1000000, "price": 99.5, "settlement_date": "2027-01-07"}'

    # It's now ex-coupon, so "net_accrued" is -966.85.
    curl $URL/trades/1/amendments -H "$AUTH" --json '{"settlement_date": "2027-03-08"}'

    curl $URL/trades/1/entries.csv -H "$AUTH"

A bond that names a holiday calendar counts its `ex_coupon_days` in business days, and settles only on those. A trade needs the calendar's years for its settlement and for the coming coupon.

    curl $URL/calendars -H "$AUTH" --json '{"code": "GB"}'
    curl $URL/calendars/GB/years -H "$AUTH" --json '{"year": 2027, "holidays": ["2027-01-01",
      "2027-03-26", "2027-03-29", "2027-05-03", "2027-05-31", "2027-08-30", "2027-12-27", "2027-12-28"]}'
    curl $URL/bonds -H "$AUTH" --json '{"code": "GILT", "coupon_rate": 4.25, "frequency": "semiannual",
      "day_count": "actual_actual", "issue_date": "2025-06-07", "maturity_date": "2035-06-07",
      "coupon_day": 7, "ex_coupon_days": 7, "calendar": "GB"}'

    # They go ex-coupon on 2027-05-26 and 2027-11-26.
    curl "$URL/bonds/GILT/coupons?year=2027" -H "$AUTH"

To correct a year, send its whole new list.

    # The June coupon now goes ex on 2027-05-25.
    curl -X PUT $URL/calendars/GB/years/2027 -H "$AUTH" --json '{"holidays": ["2027-01-01", "2027-03-26",
      "2027-03-29", "2027-05-03", "2027-05-31", "2027-06-04", "2027-08-30", "2027-12-27", "2027-12-28"]}'

A correction posts nothing. So if a live trade would then settle on a holiday, or accrue another amount, it gets 409 `trade_affected`, which names the first such trade. Move or cancel that trade, and send the correction again. Checking a million trades takes 2 to 10 seconds, however they're spread over up to 60,000 bonds. It takes longer if they have months of `ex_coupon_days`, and has to end within a request's 30.

Edits to that calendar's trades wait meanwhile, and so does deleting it or correcting it again. Each is then answered as it would be after the correction, or gets 503 and changes nothing if its own 30 seconds run out. The rest of the desk isn't held up, within two limits for each copy of the service:
- 250 requests can wait at once, if it may use 256 MB and open 1,024 files. That grows with both, and 3,000 have waited with 20,000 files. Past the limit, edits to other trades wait too, but reads don't.
- Six calendars can be corrected at once. Each takes up to two of the database's connections, however many wait for it, so add two to `SQL_POOL`, which is 16, for each calendar more.

When you upgrade from a build that has no corrections, stop every old copy before a year is corrected, since its edits don't wait for one. When you upgrade from a build that has no calendars, stop every old copy before a bond names one. An old copy can't start again, but one that's still running would count that bond's days as calendar days.

## Backing up and restoring
You can take a backup while the service runs.

    pg_dump --format=custom --file=accruals.dump "$DATABASE_URL"

To restore one, first stop every copy of the service. Create an empty database that the service's role owns, as with `createdb --owner=ROLE restored`, and set `DATABASE_URL` to it. Then run both of these, and start the service on it only once both have succeeded.

    pg_restore --single-transaction --no-owner --dbname="$DATABASE_URL" accruals.dump
    psql "$DATABASE_URL" --command="update st_origin set is_copy = true"

The second marks the database as restored, so run it after any other kind of restore too, such as from a snapshot. The first start on a marked database ends every session, and moves the trades' ids on. Make that start with this build or a later one, even for an older backup, since an earlier build would use up the mark and leave the ids as they were.

- **New trades' ids go on from the time of that start,** as the seconds since 1970 times 100,000. So they have 15 digits, and whatever stores them needs 64 bits. The restored trades keep theirs, and the id of a trade that was lost gets 404.
- **The limit:** no id is given out again so long as the database server's clock is right at each restore, and fewer than 100,000 ids a second, on average, were used since the restore before, or since the first start. That holds however old the backup is, and however often it's restored.
- **Everyone has to log in again, but keys, accounts and passwords come back as they were at the backup.** So revoke again any key that was revoked since, disable again any account that was disabled, and change again any password that was changed. Keys and accounts that were made since are gone.
- **A gap in the ids never means that a trade was deleted.** A booking that's refused can use one up, as does one that waits for a correction, and a restore skips many. What was booked, amended or cancelled after the backup has to be sent again.

## Routes
A clerk can do all that an auditor can, and the admin all that a clerk can. The booking system sends its key as a bearer token, and can use only the routes marked "key".

| Route | Who | What |
|-|-|-|
| `POST /trades` | clerk, key | Books a trade, as above |
| `POST /trades/:id/amendments` | clerk, key | Changes any of `quantity`, `price` and `settlement_date`. If it has a `number`, that has to be the next one |
| `POST /trades/:id/cancellation` | clerk, key | Cancels the whole trade. Any body but `{}` gets 400. To cancel a part, amend the `quantity` |
| `GET /trades`, `GET /trades/:id` | auditor, key | Latest terms, `net_accrued`, the coming `coupon_date` and `is_ex_coupon`. The list takes `?reference=` |
| `GET /trades/:id/amendments` | auditor, key | Each amendment, and who made it |
| `GET /trades/:id/entries.csv` | auditor | Each entry, with its terms and the running balance |
| `POST /bonds`, `DELETE /bonds/:code` | clerk | Adds a bond, as above, or deletes one that has no trades |
| `GET /bonds`, `GET /bonds/:code` | auditor | Bonds' terms, with the `calendar` or null |
| `GET /bonds/:code/coupons?year=` | auditor | That year's coupons, each with its `coupon_date` and `ex_coupon_date` |
| `POST /calendars`, `DELETE /calendars/:code` | clerk | Adds a calendar, or deletes one that no bond names |
| `POST /calendars/:code/years` | clerk | Enters a `year` from 1900 to 2200, once, with up to 100 `holidays` |
| `PUT /calendars/:code/years/:year` | clerk | Replaces an entered year's `holidays`, and who recorded them. The same dates change nothing |
| `GET /calendars`, `GET /calendars/:code` | auditor | The codes, or one calendar's years and who entered or last corrected each |
| `POST /accounts` | admin | Adds a `name` and `password`, whose `role` is `auditor` or `clerk` |
| `GET /accounts`, `POST /accounts/:id/disable` | admin | Lists accounts, or shuts one out, even an earlier admin's |
| `POST /keys` | admin | Takes a `label` and the admin's `password`, and shows a new `key` once |
| `GET /keys`, `DELETE /keys/:id` | admin | Lists keys, or revokes one |
| `POST /password`, `POST /logout` | auditor | The first takes `old_password` and `new_password` |
| `POST /login`, `GET /healthz` | anyone | |

- `quantity` is the face amount, `price` is for each 100 of it, and `coupon_rate` is a percentage for a year.
- `frequency` is `annual`, `semiannual`, `quarterly` or `monthly`. Coupons are counted back from maturity, and fall on `coupon_day`, where 31 means each month's end.
- `day_count` is `actual_actual` (ICMA), `actual_365` (fixed), `actual_360`, `thirty_360` (bond basis) or `thirty_e_360` (Eurobond basis).
- Trades, bonds and calendars are listed 100 at a time at most, or fewer with `?limit=`. Pass a page's `next` as `?after=`.
- Under `/trades`, `/bonds` and `/calendars`, a query parameter that the route doesn't take gets 400, which names it.
- To retry a booking, an amendment or a cancellation safely, send it with the same `Idempotency-Key` header, within a day, as the same person or with the same API key. Under another API key it counts as a new request, so give each amendment its `number` too.

## What's proved
Of an accrual (src/accrual.stet, src/bond.stet, src/coupons.stet, src/day_count.stet and src/holidays.stet):
- Terms are *fair* if they settle during the bond's life and, if it has a calendar, on a business day, with the years of settlement and of the coming coupon entered. Fair terms get an accrual, whatever it comes to. All others are refused, with the first that applies of `not_outstanding`, `holidays_missing` and `not_a_business_day`. If both years are missing, the earlier is named.
- With no calendar, settlement is ex-coupon exactly when a coupon is 1 to `ex_coupon_days` days after it. With one, it's ex-coupon exactly when it isn't on a coupon date, and fewer than `ex_coupon_days` business days lie between it and the coming coupon, counting neither day.
- Entering more years never changes an accrual, or gets its terms refused.
- An accrual is negative exactly when settlement is ex-coupon and the interest to the coming coupon rounds to a cent or more. An ex-coupon accrual is otherwise 0.00.
- It runs to settlement from the last coupon, or from the issue if that's later. When ex-coupon, it runs from settlement to the coming coupon.
- It's the exact interest by the bond's day count, rounded once to whole cents, half to even. The claims define each of the five counts apart from the code.
- By actual/actual it's never more than one coupon, give or take a cent. The other counts can pass the coupon, by at most three days' interest for 30/360, or a thirtieth of the coupon for actual/360 and actual/365. So it fits the ledger's column.

Of a year's coupons (src/coupons.stet):
- The list has each of that year's coupons after the issue and up to maturity, in order, and no others.
- A trade whose coming coupon is listed is ex-coupon exactly when it settles on or after the `ex_coupon_date`. Both its accrual and `is_ex_coupon` are worked out that way.
- The list isn't refused if the bond has no calendar, or if that year and the one before are entered. Which other lists are refused is only tested.

Of each edit to a trade (src/history.stet):
- Afterward its entries add up to one accrual for its latest terms, or to zero if it's cancelled.
- If it's live and its bond has a calendar, it then settles on a weekday that's no holiday, in a year that has been entered.
- The entries are exactly these, in order: the booking's accrual, a reversal and a new accrual for each amendment, and a cancellation's reversal. A reversal has the terms and the opposite amount of the entry before it. An accrual has the terms that were booked or amended, and their amount by the holidays when it was posted. Each entry has the event, amendment number, author and time of the edit that posted it.
- If it succeeds, it records exactly one booking, amendment or cancellation, and times no entry before the one that it follows.
- Amendments and entries are numbered from one without gaps, and none is changed or removed.
- A new trade is booked exactly when its terms are fair, and keeps the terms that were sent.
- An amendment is accepted exactly when the trade is live and has under 1,000, any `number` is the next, and the new terms are fair. It leaves the terms that it asked for.
- A live trade can always be cancelled, and nothing changes it after that. A refused edit changes nothing, and no edit panics.

Of a correction (src/accrual.stet, src/history.stet, src/corrections.stet and src/main.stet):
- A live trade is *affected* if, by the corrected holidays, its latest terms aren't fair or accrue another amount. The check of one trade tells that exactly. A trade that isn't affected keeps the rules above, and so does a cancelled one.
- Only a trade that settles in the corrected year, or the one before, can be affected.
- A year is replaced only with the dates that were sent for it, after its calendar was locked and a search for an affected trade found none.

The search itself is only tested: that it finds the right trades, runs that check on each with the right holidays, and reports one that fails. So is the lock. So it's tested, and not proved, that a correction is refused when a trade is affected, and saved when none is.

Of the routes (src/main.stet, src/trades.stet and src/access.stet):
- No route edits a trade unless the caller signed in as a clerk, the admin or a key.
- Booking, amending and cancelling each make the edit that was sent, on the trade or bond that was looked up for the request, and under the name that was found for the caller. None of them succeeds without making it.
- The app's own code writes to the database only to add or delete a bond or a calendar, to enter or correct a year, or through the function that keeps the rules above.

### Where the proofs stop
- The rules about edits are proved to hold before a trade is booked, and to be kept by each edit. They say nothing of a trade to which another program has added rows, or of an affected trade that a correction missed.
- The proofs see no SQL. So they don't cover locking or loading, or that what's saved is just what the edit left. Nor do they cover the queries that find a bond, its calendar's holidays or a caller's name, or the refusal of a repeated reference, an unknown bond or an unknown calendar.
- They put an edit's times in order, but don't say that they come from the clock.
- They start once a request has been read and its caller identified, and end before the reply. A route can still fail on fair terms, as when the database is down.
- Apart from working out an accrual or a year's coupons, and editing a history, a call may panic. It's then rolled back.

## What's checked as it runs
Each edit locks its trade, and is rolled back unless the saved history adds up and has no gaps. That check doesn't look at each entry's other fields. An edit is also rolled back if a person's name could pass for a key's. Postgres itself refuses an update to a bond, and an update or delete of a trade, amendment, cancellation or entry. It also refuses to give a year's row another year or calendar, to delete one without its calendar, and to delete a calendar that a bond names. It doesn't check a change to a year's holidays against the trades.

## What's only tested
- That the five definitions give the amounts that were worked by hand, and agree with a plain model in test/support/model.py.
- Saving and loading, and what the replies and the CSV show, which is never -0.00. That model checks each line of 100 trades' histories, apart from its author and time, which scenes check.
- Entering, showing and deleting calendars, and that the right holidays reach an accrual, a reply and a list of coupons. The model checks 80 more bonds that have calendars, before and after their missing years are entered.
- That later lists, bookings and amendments go by a correction, that it changes no other year or calendar, and that one that's refused or has the same dates changes nothing. In test/calendars.py, the model says which of 300 corrections are refused, and for which trade.
- How long a correction takes, on books of a million trades. That's too slow for the gate, so run it by hand, on a database that it may empty: `stet build && DATA=tmp/slow PORT=8090 PROGRAM=tmp/main env -u DATABASE_URL kit/bin/with-database slow/large_book.py`.
- That bonds and trades from before there were calendars still open, and that a year from before there were corrections can be corrected.
- Backing up and restoring. test/restore.py runs the commands above, on backups in a drawn order, and checks the ids, sessions, keys, passwords and warnings.
- That each of the database's rules refuses by itself, and that an edit which leaves a gap is rolled back.
- That each route for trades, bonds and calendars refuses a query parameter that it doesn't take, that each of those writes refuses a body with anything more in it, and that no row then changes.
- When a start warns about the admin, and that it changes no account. A plain model checks drawn runs of starts, new accounts and disablings, and scenes overlap two copies' starts, with the same new name and with different ones.
- Signing in, keys, each route's roles, and who can disable whom. That no reply to a stranger, a disabled account or a revoked key depends on a trade.
- That any two overlapping writes to bonds and trades, or any two that add, extend, correct, delete or name a calendar, get the status and error code that they would in turn. That an edit which waits its turn sees a year that was entered meanwhile. That a correction takes turns with a booking, an amendment, a cancellation or another correction.
- That 30 writes of any kind which meet a correction hold up no other trade, and are answered in the order that they came. slow/large_book.py has 900 bookings wait on a million trades.
- Edits that race, a booking, amendment or cancellation that's retried after a failure, and that generated requests get no 500.
