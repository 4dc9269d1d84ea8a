# accruals

This is an HTTP service for the back office of a bond desk. Clerks and the desk's booking system use it to book, amend and cancel trades. It keeps a ledger in Postgres of the interest that has accrued on each trade, and auditors can download a trade's entries.

A bond pays its interest on set dates, and each payment is a *coupon*. Whoever buys the bond between two coupons gets the whole of the next one, so they pay the seller for the interest that has built up since the last. That amount is the trade's *accrual*.

The last few days before a coupon are its *ex-coupon* period. A buyer who settles then doesn't get that coupon, which goes to the seller. So the accrual is negative, and the seller pays the buyer for the days from settlement to the coupon.

Booking a trade posts its accrual. An amendment posts a reversal and a new accrual, and a cancellation posts just the reversal. So a trade's entries always add up to one accrual for its latest terms, or to zero once it's cancelled, and no entry is ever changed. NOTES.md has the finer rules.

## Starting it
You need Stet, and Postgres 14 or later. These commands build the service, and run it on a development database that they start for you.

    stet build
    export ADMIN_NAME=admin ADMIN_PASSWORD='choose a long password'
    kit/bin/with-database tmp/main

The service creates its tables, adds that admin, and listens on 127.0.0.1:8080.

## Booking, amending and cancelling a trade
In a second terminal, log in. These commands need curl 7.82 or later.

    URL=http://127.0.0.1:8080
    TOKEN=$(curl -s $URL/login --json '{"name": "admin", "password": "choose a long password"}' | sed 's/.*"token":"\([^"]*\)".*/\1/')
    AUTH="Authorization: Bearer $TOKEN"

Add a bond. This one pays 5% a year, on 15 March and 15 September, and goes ex-coupon seven days before each.

    curl $URL/bonds -H "$AUTH" --json '{"code": "DESK-2035", "coupon_rate": 5, "frequency": "semiannual",
      "day_count": "actual_actual", "issue_date": "2025-03-15", "maturity_date": "2035-03-15",
      "coupon_day": 15, "ex_coupon_days": 7}'

Book a trade for 1,000,000 of it. The reply's `net_accrued` is 15745.86, which the buyer pays for the 114 days since the September coupon. On a new database, the trade's `id` is 1.

    curl $URL/trades -H "$AUTH" --json '{"reference": "T-1", "bond": "DESK-2035",
      "quantity": 1000000, "price": 99.5, "settlement_date": "2027-01-07"}'

Amend it to settle on 8 March. That's ex-coupon, so `net_accrued` becomes -966.85.

    curl $URL/trades/1/amendments -H "$AUTH" --json '{"settlement_date": "2027-03-08"}'

Cancel it, which brings `net_accrued` to 0.00.

    curl -X POST $URL/trades/1/cancellation -H "$AUTH"

Download its entries.

    curl $URL/trades/1/entries.csv -H "$AUTH"

The file has these four, each with its terms, who posted it and when.

| event | kind | amount | balance |
|-|-|-|-|
| booking | accrual | 15745.86 | 15745.86 |
| amendment | reversal | -15745.86 | 0.00 |
| amendment | accrual | -966.85 | -966.85 |
| cancellation | reversal | 966.85 | 0.00 |

## Holiday calendars
The bond above has no calendar, so its `ex_coupon_days` counts every day, and a trade can settle on any day. A bond that names a calendar counts business days, which are Monday to Friday apart from the holidays, and its trades settle only on those. You enter the holidays a year at a time. A trade needs the years of its settlement and of the coming coupon, and no others.

    curl $URL/calendars -H "$AUTH" --json '{"code": "GB"}'
    curl $URL/calendars/GB/years -H "$AUTH" --json '{"year": 2027, "holidays": ["2027-01-01",
      "2027-03-26", "2027-03-29", "2027-05-03", "2027-05-31", "2027-08-30", "2027-12-27", "2027-12-28"]}'
    curl $URL/bonds -H "$AUTH" --json '{"code": "GILT", "coupon_rate": 4.25, "frequency": "semiannual",
      "day_count": "actual_actual", "issue_date": "2025-06-07", "maturity_date": "2035-06-07",
      "coupon_day": 7, "ex_coupon_days": 7, "calendar": "GB"}'

List its coupons for 2027, which go ex-coupon on 2027-05-26 and 2027-11-26.

    curl "$URL/bonds/GILT/coupons?year=2027" -H "$AUTH"

To correct a year, send its whole new list. This one adds 4 June, so the June coupon then goes ex on 2027-05-25.

    curl -X PUT $URL/calendars/GB/years/2027 -H "$AUTH" --json '{"holidays": ["2027-01-01", "2027-03-26",
      "2027-03-29", "2027-05-03", "2027-05-31", "2027-06-04", "2027-08-30", "2027-12-27", "2027-12-28"]}'

A correction posts nothing, so it mustn't affect a *live* trade, which is one that isn't cancelled. A trade is *affected* if, on its latest terms, it would then settle on a holiday or accrue another amount. Such a correction gets 409 `trade_affected`, which names the affected trade with the lowest id. Move or cancel that trade, and send the correction again.

## Routes
A clerk can do all that an auditor can, and the admin all that a clerk can. The booking system sends its key as a bearer token, and can use only the routes marked "key".

| Route | Who | What |
|-|-|-|
| `POST /trades` | clerk, key | Books a trade, as above |
| `POST /trades/:id/amendments` | clerk, key | Changes any of `quantity`, `price` and `settlement_date`. If it has a `number`, that has to be the next one |
| `POST /trades/:id/cancellation` | clerk, key | Cancels the whole trade. Any body but `{}` gets 400. To cancel a part, amend the `quantity` |
| `GET /trades`, `GET /trades/:id` | auditor, key | Shows the latest terms, `net_accrued`, the coming `coupon_date` and `is_ex_coupon`. The list takes `?reference=` |
| `GET /trades/:id/amendments` | auditor, key | Lists each amendment, and who made it |
| `GET /trades/:id/entries.csv` | auditor | Downloads each entry, with its terms and the running balance |
| `POST /bonds`, `DELETE /bonds/:code` | clerk | Adds a bond, as above, or deletes one that has no trades |
| `GET /bonds`, `GET /bonds/:code` | auditor | Shows bonds' terms, with the `calendar` or null |
| `GET /bonds/:code/coupons?year=` | auditor | Lists that year's coupons, each with its `coupon_date` and `ex_coupon_date` |
| `POST /calendars`, `DELETE /calendars/:code` | clerk | Adds a calendar, or deletes one that no bond names |
| `POST /calendars/:code/years` | clerk | Enters a `year` from 1900 to 2200, once, with up to 100 `holidays` |
| `PUT /calendars/:code/years/:year` | clerk | Replaces an entered year's `holidays`, and who recorded them. The same dates change nothing |
| `GET /calendars`, `GET /calendars/:code` | auditor | Lists the codes, or shows one calendar's years and who entered or last corrected each |
| `POST /accounts` | admin | Adds a `name` and `password`, whose `role` is `auditor` or `clerk` |
| `GET /accounts`, `POST /accounts/:id/disable` | admin | Lists accounts, or shuts one out, even an earlier admin's |
| `POST /keys` | admin | Takes a `label` and the admin's `password`, and shows a new `key` once |
| `GET /keys`, `DELETE /keys/:id` | admin | Lists keys, or revokes one |
| `POST /password`, `POST /logout` | auditor | The first takes `old_password` and `new_password` |
| `POST /login`, `GET /healthz` | anyone | The first returns a session's `token`. The second says that the server is up, and doesn't ask the database |

- `quantity` is the face amount, `price` is for each 100 of it, and `coupon_rate` is a percentage for a year.
- `frequency` is `annual`, `semiannual`, `quarterly` or `monthly`. Coupons are counted back from maturity, and fall on `coupon_day`, where 31 means each month's end.
- `day_count` is `actual_actual` (ICMA), `actual_365` (fixed), `actual_360`, `thirty_360` (bond basis) or `thirty_e_360` (Eurobond basis).
- A trade can have 1,000 amendments. To change it after that, cancel it and book it under another reference.
- Trades, bonds and calendars are listed 100 at a time at most, or fewer with `?limit=`. Pass a page's `next` as `?after=`.
- Under `/trades`, `/bonds` and `/calendars`, a query parameter that the route doesn't take gets 400, which names it. The other routes ignore their query.
- To retry a booking, an amendment or a cancellation safely, send it with the same `Idempotency-Key` header, within a day, as the same person or with the same API key. Under another API key it counts as a new request, and could undo a later amendment. So give each amendment its `number` too.

## Running it in production
`stet release` writes a program for production to out/. Any number of copies of it can share the database.

| Setting | What it's for |
|-|-|
| `DATABASE_URL` | It names the database, as in `postgres://localhost/accruals` |
| `HOST`, `PORT` | They say where to listen |
| `HOSTS` | It lists the names that the service answers to |
| `ADMIN_NAME`, `ADMIN_PASSWORD` | A start adds this admin if the name is new, and never changes an account that's there already |
| `SQL_POOL` | It's the number of connections that each copy has to the database, which is 16 by default |

A start warns, and goes on serving, if `ADMIN_NAME` is a disabled admin's, a clerk's or an auditor's, or if a new admin can't be added beside the existing accounts. It gives no warning for any other admin's name, whatever `ADMIN_PASSWORD` is.

To replace an admin, start the service with a new `ADMIN_NAME`. The earlier admin keeps their access until the new one disables them. Any keys and accounts that they made have to be shut out one by one.

### Limits on corrections
A correction takes 2 to 10 seconds to check a million trades, however they're spread over up to 60,000 bonds. It takes longer if they have months of `ex_coupon_days`, and like any request it has to end within 30 seconds.

Edits to that calendar's trades wait meanwhile, and so does deleting it or correcting it again. Each copy of the service then answers them in the order that they came. One whose own 30 seconds run out gets 503, and changes nothing. The rest of the desk isn't held up, within two limits for each copy:
- 250 requests can wait at once, if it may use 256 MB and open 1,024 files. That grows with both, and 3,000 have waited with 20,000 files. Past the limit, edits to other trades wait too, but reads don't.
- Six calendars can be corrected at once. Each takes up to two of the database's connections, however many wait for it, so add two to `SQL_POOL` for each calendar more.

### Upgrading
When you upgrade from a build that has no corrections, stop every old copy before a year is corrected, since its edits don't wait for one.

When you upgrade from a build that has no calendars, stop every old copy before a bond names one. An old copy can't start again, but one that's still running would count that bond's days as calendar days.

### Backing up and restoring
You can take a backup while the service runs.

    pg_dump --format=custom --file=accruals.dump "$DATABASE_URL"

To restore one, first stop every copy of the service. Create an empty database that the service's role owns, as with `createdb --owner=ROLE restored`, and set `DATABASE_URL` to it. Then run both of these, and start the service on it only once both have succeeded.

    pg_restore --single-transaction --no-owner --dbname="$DATABASE_URL" accruals.dump
    psql "$DATABASE_URL" --command="update st_origin set is_copy = true"

The second marks the database as restored, so run it after any other kind of restore too, such as from a snapshot. The first start on a marked database ends every session, and moves the trades' ids on. Make that start with this build or a later one, even for an older backup, since an earlier build would use up the mark and leave the ids as they were.

- **New trades' ids go on from the time of that start,** as the seconds since 1970 times 100,000. So they have 15 digits, and whatever stores them needs 64 bits. The restored trades keep theirs, and the id of a trade that was lost gets 404.
- **The limit:** no id is given out again so long as the database server's clock is right at each restore, and fewer than 100,000 ids a second, on average, were used since the restore before, or since the first start. That holds however old the backup is, and however often it's restored.
- **Everyone has to log in again, but keys, accounts and passwords come back as they were at the backup.** So revoke again any key that was revoked since, disable again any account that was disabled, and change again any password that was changed. Keys and accounts that were made since are gone.
- **A gap in the ids never means that a trade was deleted.** A booking that's refused can use one up, as does one that waits for a correction, and a restore skips many. What was booked, amended or cancelled after the backup has to be sent again.

## What's proved
`stet prove` shows that these hold for every input. Below, terms are *fair* if they settle during the bond's life and, if it has a calendar, on a business day, with the years of settlement and of the coming coupon entered.

### The amount of an accrual
- It's the exact interest by the bond's day count, rounded once to whole cents, half to even.
- It runs to settlement from the last coupon, or from the issue if that's later. When ex-coupon, it runs from settlement to the coming coupon.
- It's negative exactly when settlement is ex-coupon and that interest rounds to a cent or more. An ex-coupon accrual is otherwise 0.00.
- By actual/actual it's never more than one coupon, give or take a cent. It can pass the coupon by at most three days' interest by 30/360, or a thirtieth by the other counts.

### Ex-coupon dates
- Settlement is ex-coupon exactly when it's within `ex_coupon_days` of the coming coupon, and isn't on a coupon date. With a calendar, those are business days.
- A year's list has all of that year's coupons, in order, and no others.
- A trade whose coming coupon is listed is ex-coupon exactly when it settles on or after the date shown.
- The list isn't refused if the bond has no calendar, or if that year and the one before are entered.

### Which edits are accepted
- A new trade is booked exactly when its terms are fair.
- An amendment is accepted exactly when the trade is live and has under 1,000, any `number` is the next, and the new terms are fair.
- Other terms are refused for the first that applies of `not_outstanding`, `holidays_missing` and `not_a_business_day`. If both years are missing, the earlier is named.
- A live trade can always be cancelled, and nothing changes it after that.
- An edit that's accepted is recorded once, with the terms that were sent. One that's refused changes nothing.
- No route edits a trade unless the caller signed in as a clerk, the admin or a key.

### The ledger after each edit
- A trade's entries add up to one accrual for its latest terms, or to zero if it's cancelled.
- They're exactly the booking's accrual, a whole reversal and a new accrual for each amendment, and a cancellation's reversal, in that order.
- Each has the author and time of the edit that posted it, and isn't timed before the one that it follows.
- Amendments and entries are numbered from one without gaps, and none is changed or removed.

### Changes to a calendar
- Entering more years never changes an accrual, or gets its terms refused.
- The check of one trade tells exactly whether a correction affects it. A trade that's cancelled, or isn't affected, still adds up afterward.
- Only a trade that settles in the corrected year, or the one before, can be affected.
- A year is replaced only with the dates that were sent, and only after a search for an affected trade has found none. The search itself is only tested.

### Where the proofs stop
The proofs see no SQL, so they don't cover locking, loading or saving, or finding a bond, its holidays or a caller's name. They say nothing of a trade to which another program has added rows, or of an affected trade that a search missed.

They start once a request has been read and its caller identified, and end before the reply. So a request with fair terms can still fail, as when the database is down. Working out an accrual or a list of coupons, and editing a trade's history, are proved not to crash. A crash anywhere else in a request rolls it back.

## What's checked as it runs
An edit is rolled back unless the trade's saved history adds up and has no gaps. It's also rolled back if a person's name could pass for a key's.

Postgres itself refuses to change a bond, or to change or delete anything that's recorded about a trade. It also refuses to move a calendar's year, to delete one without its calendar, or to delete a calendar that a bond names. It doesn't check a change to a year's holidays against the trades.

## What's only tested
`stet test --scripts` runs the tests, which cover the rest:
- The five day counts give amounts that were worked by hand, and agree with a separate model in test/support/model.py.
- Trades are saved and loaded correctly. The replies and downloads agree with that model, and never show -0.00.
- The right holidays reach each accrual and list of coupons, and a list that lacks a year is refused.
- A correction is refused when a trade is affected, and saved when none is. It changes no other year or calendar.
- A repeated reference, an unknown bond or calendar, and a query or body that a route doesn't take are refused.
- Writes that overlap get the answers that they'd get in turn, and those that wait for a correction hold up no other trade.
- An edit that's retried after a failure is posted once, and an edit's time comes from the clock.
- Signing in, keys and each route's roles work as above, and no reply to an outsider depends on a trade.
- A start adds the admin, or warns, as above, even when two copies start together.
- Postgres enforces its own rules, and data from earlier builds still opens.
- The `curl` commands and the steps for restoring work as they're shown here.
- Generated requests get no 500.

The time that a correction takes on a million trades, with 900 bookings waiting, has a test of its own. It takes some minutes, so run it by hand. This command gives it a database that it may empty.

    stet build && DATA=tmp/slow PORT=8090 PROGRAM=tmp/main env -u DATABASE_URL kit/bin/with-database slow/large_book.py
