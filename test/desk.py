#!/usr/bin/env python3
"""Runs two copies of the built server on one database. It compares their accruals, and each line
that an auditor downloads, with a plain model, and races them to take the largest trade to the most
amendments. It then does the same comparison for bonds that have calendars, up to the largest, and
for corrections to those."""
import calendar
import csv
import io
import json
import os
import random
import subprocess
import time
import urllib.error
import urllib.request
from concurrent.futures import ThreadPoolExecutor
from datetime import date, datetime, timedelta
from decimal import Decimal
from fractions import Fraction
from itertools import accumulate

PORTS = [int(os.environ["PORT"]), int(os.environ["PORT"]) + 1]
PASSWORD = "a password for this test"
MONTHS = {"annual": 12, "semiannual": 6, "quarterly": 3, "monthly": 1}
DAY_COUNTS = ["actual_actual", "actual_365", "actual_360", "thirty_360", "thirty_e_360"]
opener = urllib.request.build_opener(urllib.request.ProxyHandler({}))


def call(path, token=None, body=None, copy=0, method=None):
    headers = {"content-type": "application/json"}
    if token:
        headers["authorization"] = f"Bearer {token}"
    data = None if body is None else json.dumps(body, default=str).encode()
    request = urllib.request.Request(f"http://127.0.0.1:{PORTS[copy]}{path}", data, headers, method=method)
    try:
        reply = opener.open(request, timeout=60)
    except urllib.error.HTTPError as refusal:
        reply = refusal
    with reply:
        text = reply.read().decode("utf-8-sig")
        assert "-0.00" not in text, (path, text)  # As a Decimal, it would equal 0.00.
        is_json = "json" in reply.headers.get("content-type", "")
        return reply.status, json.loads(text, parse_float=Decimal) if is_json else text


def create(path, token, body, copy=0):
    status, reply = call(path, token, body, copy)
    assert status == 201, (path, body, status, reply)
    return reply


def wait_until_up(copy):
    for _ in range(600):
        try:
            if call("/healthz", copy=copy)[0] == 200:
                return
        except OSError:
            pass
        time.sleep(0.1)
    raise AssertionError("the server didn't start")


# The model lists every coupon, and works in exact fractions.

def day_in(year, month, day):
    return date(year, month, min(day, calendar.monthrange(year, month)[1]))


def coupons(bond):
    dates = [bond["maturity_date"]]
    while dates[-1] > bond["issue_date"]:
        year, month = divmod(dates[-1].year * 12 + dates[-1].month - 1 - MONTHS[bond["frequency"]], 12)
        dates.append(day_in(year, month + 1, bond["coupon_day"]))
    return dates


def years_between(bond, start, end, period):
    actual, kind = (end - start).days, bond["day_count"]
    if kind == "actual_actual":
        return Fraction(actual, period.days) * Fraction(MONTHS[bond["frequency"]], 12)
    if kind in ("actual_365", "actual_360"):
        return Fraction(actual, int(kind[-3:]))
    first, last = start.day, end.day
    if first == 31:
        first = 30
    if last == 31 and (first == 30 or kind == "thirty_e_360"):
        last = 30
    return end.year - start.year + Fraction(end.month - start.month, 12) + Fraction(last - first, 360)


# The model knows all of each calendar's holidays, and the server only those of the years entered.
HOLIDAYS, ENTERED = {}, {}


def is_business_day(bond, day):
    return day.weekday() < 5 and day not in HOLIDAYS[bond["calendar"]]


def period_of(bond, day):
    dates = coupons(bond)
    return max(each for each in dates if each <= day), min(each for each in dates if each > day)


def ex_coupon_date(bond, coupon):
    count = bond["ex_coupon_days"]
    if count == 0:
        return None
    if "calendar" not in bond:
        return coupon - timedelta(count)
    previous, _ = period_of(bond, coupon - timedelta(1))
    earlier = [coupon - timedelta(back) for back in range(1, (coupon - previous).days)]
    business_days = [day for day in earlier if is_business_day(bond, day)]
    return business_days[count - 1] if len(business_days) >= count else previous + timedelta(1)


def missing_years(bond, *days):
    return sorted({day.year for day in days} - ENTERED[bond["calendar"]]) if "calendar" in bond else []


def exact_interest(bond, quantity, day):
    """Returns the interest before it's rounded, and whether settlement is ex-coupon."""
    last, coming = period_of(bond, day)
    is_ex_coupon = day >= (ex_coupon_date(bond, coming) or coming)
    if is_ex_coupon:
        years = -years_between(bond, day, coming, coming - last)
    else:
        years = years_between(bond, max(last, bond["issue_date"]), day, coming - last)
    return quantity * Fraction(str(bond["coupon_rate"])) / 100 * years, is_ex_coupon


def expected(bond, quantity, day):
    """Returns the accrual, or the code of the refusal."""
    if not bond["issue_date"] <= day < bond["maturity_date"]:
        return "not_outstanding"
    if missing_years(bond, day, period_of(bond, day)[1]):
        return "holidays_missing"
    if "calendar" in bond and not is_business_day(bond, day):
        return "not_a_business_day"
    interest, _ = exact_interest(bond, quantity, day)
    return Decimal(round(interest * 100)) / 100  # Python rounds half to even.


def kind_of(bond, quantity, day):
    """Sorts the drawn terms, to show that each kind was tried."""
    amount = expected(bond, quantity, day)
    if isinstance(amount, str):
        return amount
    interest, is_ex_coupon = exact_interest(bond, quantity, day)
    if not is_ex_coupon:
        return "with the coupon"
    return "negative" if amount < 0 else "no days" if interest == 0 else "half a cent or less"


def expected_entries(bond, versions, is_cancelled):
    """`versions` has the terms as they were booked, and then as each amendment left them."""
    def entry(event, number, kind, terms):
        amount = expected(bond, terms["quantity"], terms["settlement_date"])
        return (event, number, kind, *shown(terms), amount if kind == "accrual" else -amount)

    entries = [entry("booking", "", "accrual", versions[0])]
    for number, (before, after) in enumerate(zip(versions, versions[1:]), 1):
        entries.append(entry("amendment", str(number), "reversal", before))
        entries.append(entry("amendment", str(number), "accrual", after))
    if is_cancelled:
        entries.append(entry("cancellation", "", "reversal", versions[-1]))
    return entries


def shown(terms):
    return int(terms["quantity"]), Decimal(str(terms["price"])), str(terms["settlement_date"])


def audit(admin, trade, bond, versions, is_cancelled):
    path = f"/trades/{trade['id']}"
    lines = list(csv.DictReader(io.StringIO(call(f"{path}/entries.csv", admin)[1])))
    got = [(line["event"], line["amendment"], line["kind"], *shown(line), Decimal(line["amount"])) for line in lines]
    wanted = expected_entries(bond, versions, is_cancelled)
    assert got == wanted, (bond, got, wanted)

    balances = list(accumulate(entry[-1] for entry in wanted))
    assert [(int(line["entry"]), Decimal(line["balance"])) for line in lines] == list(enumerate(balances, 1))
    assert {(line["reference"], line["bond"]) for line in lines} == {(trade["reference"], bond["code"])}

    amendments = call(f"{path}/amendments", admin)[1]["items"]
    assert [(each["number"], shown(each)) for each in amendments] == list(enumerate(map(shown, versions)))[1:]

    latest = call(path, admin)[1]
    assert (shown(latest), latest["amendments"]) == (shown(versions[-1]), len(versions) - 1), latest
    assert (latest["is_cancelled"], latest["net_accrued"]) == (is_cancelled, balances[-1]), latest
    check_coupon(latest, bond, versions[-1]["settlement_date"])


def check_coupon(trade, bond, day):
    wanted = str(period_of(bond, day)[1]), exact_interest(bond, 1, day)[1]
    assert (trade["coupon_date"], trade["is_ex_coupon"]) == wanted, (bond, trade)


def check_listed_coupons(admin, bond):
    """Returns the statuses that it saw."""
    statuses = set()
    for year in range(2025, 2032):
        paid = sorted(each for each in coupons(bond) if each.year == year and each > bond["issue_date"])
        starts = [ex_coupon_date(bond, each) for each in paid]
        reached = [day for each, start in zip(paid, starts) if start for day in (start, each - timedelta(1))]
        missing = missing_years(bond, *reached)
        status, reply = call(f"/bonds/{bond['code']}/coupons?year={year}", admin)
        if missing:
            assert (status, reply["code"]) == (422, "holidays_missing"), (bond, year, reply)
            assert any(str(each) in reply["error"] for each in missing), (bond, year, reply)
        else:
            wanted = [
                {"coupon_date": str(each), "ex_coupon_date": start and str(start)}
                for each, start in zip(paid, starts)
            ]
            assert reply == {"items": wanted}, (bond, year, reply)
        statuses.add(status)
    return statuses


def compare_with_model(admin, key):
    rng = random.Random(1)
    kinds, histories = set(), []
    for number in range(100):
        coupon_day = rng.choice([1, 15, 28, 29, 30, 31])
        bond = {
            "code": f"B-{number}",
            "coupon_rate": rng.choice([5, 4.125, rng.randint(1_000, 100_000_000) / 1e6]),
            "frequency": list(MONTHS)[number % 4],
            "day_count": DAY_COUNTS[number % 5],
            "issue_date": date(2026, 1, 1) + timedelta(rng.randrange(365)),
            "maturity_date": day_in(rng.randint(2028, 2030), rng.randint(1, 12), coupon_day),
            "coupon_day": coupon_day,
            "ex_coupon_days": rng.choice([0, 1, 7, 27]),
        }
        create("/bonds", admin, bond)
        terms = {"quantity": 10**6, "price": 99.5, "settlement_date": bond["issue_date"]}
        trade = create("/trades", key, {"reference": f"T-{number}", "bond": bond["code"], **terms})
        versions = [terms]
        for step in range(20):
            near = rng.choice(coupons(bond) + [bond["issue_date"]])
            day = near + timedelta(rng.choice([-28, -27, -8, -7, -2, -1, 0, 1, rng.randrange(365)]))
            quantity = rng.choice([1, 36, 10**6, 10**12, rng.randint(1, 10**12)])
            changes = {"quantity": quantity, "settlement_date": day}
            if step % 3 == 0:
                changes["price"] = 90 + step + 1 / 256
            status, reply = call(f"/trades/{trade['id']}/amendments", key, changes, rng.randrange(2))
            got = reply["net_accrued"] if status == 201 else reply["code"]
            assert got == expected(bond, quantity, day), (bond, changes, reply)
            kinds.add(kind_of(bond, quantity, day))
            if status == 201:
                versions.append({**versions[-1], **changes})
        is_cancelled = number % 3 == 0
        if is_cancelled:
            create(f"/trades/{trade['id']}/cancellation", key, {})
        histories.append((trade, bond, versions, is_cancelled))
    assert kinds == {"not_outstanding", "with the coupon", "negative", "no days", "half a cent or less"}, kinds

    # These come last, so that a query which mixes in another trade's rows would show.
    for history in histories:
        audit(admin, *history)
        check_listed_coupons(admin, history[1])


def add_calendar(admin, rng, code, years, per_year):
    create("/calendars", admin, {"code": code})
    HOLIDAYS[code] = {
        date(year, 1, 1) + timedelta(offset) for year in years for offset in rng.sample(range(365), per_year)
    }
    ENTERED[code] = set()


def enter_year(admin, code, year):
    holidays = [day for day in HOLIDAYS[code] if day.year == year]
    ENTERED[code].add(year)
    return create(f"/calendars/{code}/years", admin, {"year": year, "holidays": holidays})


def compare_calendars_with_model(admin, key):
    """Trades on calendars that each lack two years, and then enters those."""
    rng = random.Random(2)
    years, codes = range(2025, 2032), [f"C-{number}" for number in range(7)]
    for number, code in enumerate(codes):
        add_calendar(admin, rng, code, years, [0, 8, 100][number % 3])
        for year in rng.sample(years, 5):
            enter_year(admin, code, year)

    kinds, statuses, histories = set(), set(), []
    for number in range(80):
        coupon_day, frequency = rng.choice([1, 2, 7, 30, 31]), list(MONTHS)[number % 4]
        bond = {
            "code": f"G-{number}",
            "coupon_rate": 4.25,
            "frequency": frequency,
            "day_count": DAY_COUNTS[number % 5],
            "issue_date": date(2026, 1, 1) + timedelta(rng.randrange(365)),
            "maturity_date": day_in(2030, rng.choice([1, 12, rng.randint(1, 12)]), coupon_day),
            "coupon_day": coupon_day,
            "ex_coupon_days": rng.choice([0, 1, 7, 7, 18, 28 * MONTHS[frequency] - 1]),
            "calendar": codes[number % 7],
        }
        create("/bonds", admin, bond)
        statuses |= check_listed_coupons(admin, bond)
        trade, versions = None, []
        for _ in range(25):
            coupon = rng.choice(coupons(bond)[:-1])
            near = rng.choice([coupon, ex_coupon_date(bond, coupon) or coupon])
            day = near + timedelta(rng.choice([-3, -1, 0, 0, 1, rng.randrange(365)]))
            terms = {"quantity": 10**7, "price": 99.5, "settlement_date": day}
            if trade:
                status, reply = call(f"/trades/{trade['id']}/amendments", key, terms, rng.randrange(2))
            else:
                status, reply = call("/trades", key, {"reference": bond["code"], "bond": bond["code"], **terms})
            got = reply["net_accrued"] if status == 201 else reply["code"]
            assert got == expected(bond, 10**7, day), (bond, day, reply)
            kinds.add(kind_of(bond, 10**7, day))
            if got == "holidays_missing":
                assert str(missing_years(bond, day, period_of(bond, day)[1])[0]) in reply["error"], (bond, day, reply)
            if status == 201:
                check_coupon(reply, bond, day)
                trade, versions = reply, versions + [terms]
        histories.append((trade, bond, versions))
    assert kinds >= {"not_outstanding", "holidays_missing", "not_a_business_day", "with the coupon", "negative"}, kinds
    assert statuses == {200, 422}

    for code in codes:
        for year in set(years) - ENTERED[code]:
            enter_year(admin, code, year)
    for trade, bond, versions in histories:
        assert check_listed_coupons(admin, bond) == {200}
        again = create(f"/trades/{trade['id']}/amendments", key, versions[-1])
        assert again["net_accrued"] == trade["net_accrued"], (trade, again)
        audit(admin, trade, bond, versions + versions[-1:], False)
    return histories


def correct(admin, code, year, holidays, copy=0):
    body = {"holidays": [day for day in holidays if day.year == year]}
    return call(f"/calendars/{code}/years/{year}", admin, body, copy, "PUT")


def compare_corrections_with_model(admin, key, histories):
    """Opens and shuts days near trades and their coupons. The model tries each correction on every
    live trade of the calendar, whatever its year."""
    rng = random.Random(4)
    live = {trade["id"]: (bond, versions[-1]["settlement_date"]) for trade, bond, versions in histories}
    posted = {trade["id"]: trade["net_accrued"] for trade, _, _ in histories}
    kinds = set()
    for step in range(300):
        chosen = rng.choice(sorted(live))
        bond, day = live[chosen]
        code, coupon = bond["calendar"], period_of(bond, day)[1]

        # The trade goes to the edge of its ex-coupon period, by the holidays as they now are.
        day = (ex_coupon_date(bond, coupon) or coupon) - timedelta(rng.randrange(2))
        status, reply = call(f"/trades/{chosen}/amendments", key, {"settlement_date": day}, step % 2)
        assert (reply["net_accrued"] if status == 201 else reply["code"]) == expected(bond, 10**7, day), (bond, day)
        if status == 201:
            live[chosen], posted[chosen] = (bond, day), reply["net_accrued"]
        if step % 10 == 0:
            create(f"/trades/{chosen}/cancellation", key, {})
            del live[chosen]
            posted[chosen] = 0

        before = HOLIDAYS[code]
        toggled = rng.choice([day, coupon - timedelta(rng.randrange(10)), day + timedelta(rng.randrange(-60, 60))])
        HOLIDAYS[code] = before ^ {toggled}
        due = {each: expected(held, 10**7, on) for each, (held, on) in live.items() if held["calendar"] == code}
        upset = min((each for each in due if due[each] != posted[each]), default=None)
        status, reply = correct(admin, code, toggled.year, HOLIDAYS[code], rng.randrange(2))
        if sum(each.year == toggled.year for each in HOLIDAYS[code]) > 100:
            assert status == 400, reply
            kinds.add("too many")
        elif upset:
            assert (status, reply["code"]) == (409, "trade_affected"), (bond, toggled, reply)
            assert reply["error"].startswith(f"trade {upset} "), (upset, reply)
            kinds.add("shut" if due[upset] == "not_a_business_day" else "to ex" if due[upset] < 0 else "from ex")
            kinds.add("same year" if live[upset][1].year == toggled.year else "year before")
        else:
            assert status == 200, (bond, toggled, reply)
            kinds.add("accepted")
        if status != 200:
            HOLIDAYS[code] = before
        years = call(f"/calendars/{code}", admin)[1]["years"]
        assert [day for each in years for day in each["holidays"]] == sorted(map(str, HOLIDAYS[code]))
    assert kinds == {"accepted", "too many", "shut", "to ex", "from ex", "same year", "year before"}, kinds

    for trade, bond, _ in histories:
        check_listed_coupons(admin, bond)
        latest = call(f"/trades/{trade['id']}", admin)[1]
        assert latest["net_accrued"] == posted[trade["id"]], latest
        check_coupon(latest, bond, date.fromisoformat(latest["settlement_date"]))


def use_the_largest_calendar(admin, key):
    code, years = "C" * 40, range(1900, 2201)
    add_calendar(admin, random.Random(3), code, years, 100)
    for year in years:
        entered = enter_year(admin, code, year)
    assert [day for each in entered["years"] for day in each["holidays"]] == sorted(map(str, HOLIDAYS[code]))

    bond = {
        "code": "LONGEST",
        "coupon_rate": 100,
        "frequency": "annual",
        "day_count": "actual_360",
        "issue_date": date(1900, 6, 30),
        "maturity_date": date(2200, 6, 30),
        "coupon_day": 30,
        "ex_coupon_days": 335,
        "calendar": code,
    }
    create("/bonds", admin, bond)
    assert call("/bonds/LONGEST/coupons?year=2200", admin)[1]["items"][0]["ex_coupon_date"] == "2199-07-01"
    day = min(day for day in (date(2199, 7, n) for n in range(1, 32)) if is_business_day(bond, day))
    terms = {"quantity": 10**12, "price": 10**6, "settlement_date": day}
    trade = create("/trades", key, {"reference": "LONGEST", "bond": "LONGEST", **terms})
    amended = create(f"/trades/{trade['id']}/amendments", key, {"quantity": 10**11})
    assert amended["net_accrued"] == expected(bond, 10**11, day) < 0

    # Both copies book on another day while a year is corrected back and forth. That takes the
    # trades past the 1,000 that a correction reads at a time, and only the last is in its way.
    other, last = [each for each in (date(2199, 8, n) for n in range(1, 32)) if is_business_day(bond, each)][:2]

    def book(n, settles=other):
        body = {"reference": f"L-{n}", "bond": "LONGEST", **terms, "settlement_date": settles}
        return create("/trades", key, body, n % 2)["id"]

    fewer = sorted(each for each in HOLIDAYS[code] if each.year == 2199)[1:]
    with ThreadPoolExecutor(4) as pool:
        ids = pool.map(book, range(1000))
        for holidays in [fewer, HOLIDAYS[code]] * 5:
            assert correct(admin, code, 2199, holidays)[0] == 200
        assert len(set(ids)) == 1000
    in_the_way = book(1000, last)
    assert correct(admin, code, 2199, fewer + [last])[1]["error"].startswith(f"trade {in_the_way} ")


def race_to_the_limit(admin, key):
    bond = {
        "code": "X" * 40,
        "coupon_rate": 100,
        "frequency": "annual",
        "day_count": "actual_360",
        "issue_date": date(1, 12, 31),
        "maturity_date": date(9999, 12, 31),
        "coupon_day": 31,
        "ex_coupon_days": 0,
    }
    create("/bonds", admin, bond)
    day = date(9996, 12, 30)
    terms = {"quantity": 10**12, "price": 10**6, "settlement_date": day}
    booked = create("/trades", key, {"reference": "R" * 100, "bond": bond["code"], **terms})
    trade = f"/trades/{booked['id']}"

    def amend(n):
        return create(f"{trade}/amendments", key, {"quantity": 10**12 - n}, n % 2)["amendments"]

    with ThreadPoolExecutor(4) as pool:
        assert sorted(pool.map(amend, range(1000))) == list(range(1, 1001))
    assert call(f"{trade}/amendments", key, {"price": 1})[1]["code"] == "too_many_amendments"

    amendments = call(f"{trade}/amendments", key)[1]["items"]
    assert [each["number"] for each in amendments] == list(range(1, 1001))
    assert call(trade, key)[1]["net_accrued"] == expected(bond, amendments[-1]["quantity"], day)

    assert create(f"{trade}/cancellation", key, {})["net_accrued"] == 0
    lines = list(csv.DictReader(io.StringIO(call(f"{trade}/entries.csv", admin)[1])))
    assert [line["kind"] for line in lines] == ["accrual", "reversal"] * 1001
    assert all(line["balance"] == "0.00" for line in lines[1::2])
    assert sum(Decimal(line["amount"]) for line in lines) == 0

    times = [datetime.fromisoformat(line["recorded_at"]) for line in lines]
    backward = sum(later < earlier for earlier, later in zip(times, times[1:]))
    assert backward == 0, f"{backward} entries are timed before the one above"


def list_every_trade(key):
    page = call("/trades?limit=100", key)[1]
    rest = call(f"/trades?after={page['next']}", key)[1]
    assert (len(page["items"]), len(rest["items"])) == (100, 1)


def main():
    settings = {**os.environ, "ADMIN_NAME": "admin", "ADMIN_PASSWORD": PASSWORD}
    servers = []
    try:
        for copy, port in enumerate(PORTS):
            servers.append(subprocess.Popen([os.environ["PROGRAM"]], env={**settings, "PORT": str(port)}))
            wait_until_up(copy)
        admin = call("/login", body={"name": "admin", "password": PASSWORD})[1]["token"]
        key = create("/keys", admin, {"label": "booking system", "password": PASSWORD})["key"]
        compare_with_model(admin, key)
        race_to_the_limit(admin, key)
        list_every_trade(key)
        compare_corrections_with_model(admin, key, compare_calendars_with_model(admin, key))
        use_the_largest_calendar(admin, key)
    finally:
        for server in servers:
            server.terminate()
            server.wait()


main()
