#!/usr/bin/env python3
"""Runs two copies of the built server on one database. It compares their accruals, and each line
that an auditor downloads, with a plain model, and races them to take the largest trade to the most
amendments. The other scripts share its model and its helpers."""
import calendar
import csv
import io
import json
import os
import random
import subprocess
import time
import urllib.error
import urllib.request
from concurrent.futures import ThreadPoolExecutor
from contextlib import contextmanager
from datetime import date, datetime, timedelta
from decimal import Decimal
from fractions import Fraction
from itertools import accumulate

PORTS = [int(os.environ["PORT"]), int(os.environ["PORT"]) + 1]
PASSWORD = "a password for this test"
MONTHS = {"annual": 12, "semiannual": 6, "quarterly": 3, "monthly": 1}
DAY_COUNTS = ["actual_actual", "actual_365", "actual_360", "thirty_360", "thirty_e_360"]
opener = urllib.request.build_opener(urllib.request.ProxyHandler({}))


def call(path, token=None, body=None, copy=0, method=None):
    headers = {"content-type": "application/json"}
    if token:
        headers["authorization"] = f"Bearer {token}"
    data = None if body is None else json.dumps(body, default=str).encode()
    request = urllib.request.Request(f"http://127.0.0.1:{PORTS[copy]}{path}", data, headers, method=method)
    try:
        reply = opener.open(request, timeout=60)
    except urllib.error.HTTPError as refusal:
        reply = refusal
    with reply:
        text = reply.read().decode("utf-8-sig")
        assert "-0.00" not in text, (path, text)  # As a Decimal, it would equal 0.00.
        is_json = "json" in reply.headers.get("content-type", "")
        return reply.status, json.loads(text, parse_float=Decimal) if is_json else text


def create(path, token, body, copy=0):
    status, reply = call(path, token, body, copy)
    assert status == 201, (path, body, status, reply)
    return reply


def wait_until_up(copy):
    for _ in range(600):
        try:
            if call("/healthz", copy=copy)[0] == 200:
                return
        except OSError:
            pass
        time.sleep(0.1)
    raise AssertionError("the server didn't start")


# The model lists every coupon, and works in exact fractions.

def day_in(year, month, day):
    return date(year, month, min(day, calendar.monthrange(year, month)[1]))


def coupons(bond):
    dates = [bond["maturity_date"]]
    while dates[-1] > bond["issue_date"]:
        year, month = divmod(dates[-1].year * 12 + dates[-1].month - 1 - MONTHS[bond["frequency"]], 12)
        dates.append(day_in(year, month + 1, bond["coupon_day"]))
    return dates


def years_between(bond, start, end, period):
    actual, kind = (end - start).days, bond["day_count"]
    if kind == "actual_actual":
        return Fraction(actual, period.days) * Fraction(MONTHS[bond["frequency"]], 12)
    if kind in ("actual_365", "actual_360"):
        return Fraction(actual, int(kind[-3:]))
    first, last = start.day, end.day
    if first == 31:
        first = 30
    if last == 31 and (first == 30 or kind == "thirty_e_360"):
        last = 30
    return end.year - start.year + Fraction(end.month - start.month, 12) + Fraction(last - first, 360)


# The model knows all of each calendar's holidays, and the server only those of the years entered.
HOLIDAYS, ENTERED = {}, {}


def is_business_day(bond, day):
    return day.weekday() < 5 and day not in HOLIDAYS[bond["calendar"]]


def period_of(bond, day):
    dates = coupons(bond)
    return max(each for each in dates if each <= day), min(each for each in dates if each > day)


def ex_coupon_date(bond, coupon):
    count = bond["ex_coupon_days"]
    if count == 0:
        return None
    if "calendar" not in bond:
        return coupon - timedelta(count)
    previous, _ = period_of(bond, coupon - timedelta(1))
    earlier = [coupon - timedelta(back) for back in range(1, (coupon - previous).days)]
    business_days = [day for day in earlier if is_business_day(bond, day)]
    return business_days[count - 1] if len(business_days) >= count else previous + timedelta(1)


def missing_years(bond, *days):
    return sorted({day.year for day in days} - ENTERED[bond["calendar"]]) if "calendar" in bond else []


def exact_interest(bond, quantity, day):
    """Returns the interest before it's rounded, and whether settlement is ex-coupon."""
    last, coming = period_of(bond, day)
    is_ex_coupon = day >= (ex_coupon_date(bond, coming) or coming)
    if is_ex_coupon:
        years = -years_between(bond, day, coming, coming - last)
    else:
        years = years_between(bond, max(last, bond["issue_date"]), day, coming - last)
    return quantity * Fraction(str(bond["coupon_rate"])) / 100 * years, is_ex_coupon


def expected(bond, quantity, day):
    """Returns the accrual, or the code of the refusal."""
    if not bond["issue_date"] <= day < bond["maturity_date"]:
        return "not_outstanding"
    if missing_years(bond, day, period_of(bond, day)[1]):
        return "holidays_missing"
    if "calendar" in bond and not is_business_day(bond, day):
        return "not_a_business_day"
    interest, _ = exact_interest(bond, quantity, day)
    return Decimal(round(interest * 100)) / 100  # Python rounds half to even.


def kind_of(bond, quantity, day):
    """Sorts the drawn terms, to show that each kind was tried."""
    amount = expected(bond, quantity, day)
    if isinstance(amount, str):
        return amount
    interest, is_ex_coupon = exact_interest(bond, quantity, day)
    if not is_ex_coupon:
        return "with the coupon"
    return "negative" if amount < 0 else "no days" if interest == 0 else "half a cent or less"


def expected_entries(bond, versions, is_cancelled):
    """`versions` has the terms as they were booked, and then as each amendment left them."""
    def entry(event, number, kind, terms):
        amount = expected(bond, terms["quantity"], terms["settlement_date"])
        return (event, number, kind, *shown(terms), amount if kind == "accrual" else -amount)

    entries = [entry("booking", "", "accrual", versions[0])]
    for number, (before, after) in enumerate(zip(versions, versions[1:]), 1):
        entries.append(entry("amendment", str(number), "reversal", before))
        entries.append(entry("amendment", str(number), "accrual", after))
    if is_cancelled:
        entries.append(entry("cancellation", "", "reversal", versions[-1]))
    return entries


def shown(terms):
    return int(terms["quantity"]), Decimal(str(terms["price"])), str(terms["settlement_date"])


def audit(admin, trade, bond, versions, is_cancelled):
    path = f"/trades/{trade['id']}"
    lines = list(csv.DictReader(io.StringIO(call(f"{path}/entries.csv", admin)[1])))
    got = [(line["event"], line["amendment"], line["kind"], *shown(line), Decimal(line["amount"])) for line in lines]
    wanted = expected_entries(bond, versions, is_cancelled)
    assert got == wanted, (bond, got, wanted)

    balances = list(accumulate(entry[-1] for entry in wanted))
    assert [(int(line["entry"]), Decimal(line["balance"])) for line in lines] == list(enumerate(balances, 1))
    assert {(line["reference"], line["bond"]) for line in lines} == {(trade["reference"], bond["code"])}

    amendments = call(f"{path}/amendments", admin)[1]["items"]
    assert [(each["number"], shown(each)) for each in amendments] == list(enumerate(map(shown, versions)))[1:]

    latest = call(path, admin)[1]
    assert (shown(latest), latest["amendments"]) == (shown(versions[-1]), len(versions) - 1), latest
    assert (latest["is_cancelled"], latest["net_accrued"]) == (is_cancelled, balances[-1]), latest
    check_coupon(latest, bond, versions[-1]["settlement_date"])


def check_coupon(trade, bond, day):
    wanted = str(period_of(bond, day)[1]), exact_interest(bond, 1, day)[1]
    assert (trade["coupon_date"], trade["is_ex_coupon"]) == wanted, (bond, trade)


def check_listed_coupons(admin, bond):
    """Returns the statuses that it saw."""
    statuses = set()
    for year in range(2025, 2032):
        paid = sorted(each for each in coupons(bond) if each.year == year and each > bond["issue_date"])
        starts = [ex_coupon_date(bond, each) for each in paid]
        reached = [day for each, start in zip(paid, starts) if start for day in (start, each - timedelta(1))]
        missing = missing_years(bond, *reached)
        status, reply = call(f"/bonds/{bond['code']}/coupons?year={year}", admin)
        if missing:
            assert (status, reply["code"]) == (422, "holidays_missing"), (bond, year, reply)
            assert any(str(each) in reply["error"] for each in missing), (bond, year, reply)
        else:
            wanted = [
                {"coupon_date": str(each), "ex_coupon_date": start and str(start)}
                for each, start in zip(paid, starts)
            ]
            assert reply == {"items": wanted}, (bond, year, reply)
        statuses.add(status)
    return statuses


def compare_with_model(admin, key):
    rng = random.Random(1)
    kinds, histories = set(), []
    for number in range(100):
        coupon_day = rng.choice([1, 15, 28, 29, 30, 31])
        bond = {
            "code": f"B-{number}",
            "coupon_rate": rng.choice([5, 4.125, rng.randint(1_000, 100_000_000) / 1e6]),
            "frequency": list(MONTHS)[number % 4],
            "day_count": DAY_COUNTS[number % 5],
            "issue_date": date(2026, 1, 1) + timedelta(rng.randrange(365)),
            "maturity_date": day_in(rng.randint(2028, 2030), rng.randint(1, 12), coupon_day),
            "coupon_day": coupon_day,
            "ex_coupon_days": rng.choice([0, 1, 7, 27]),
        }
        create("/bonds", admin, bond)
        terms = {"quantity": 10**6, "price": 99.5, "settlement_date": bond["issue_date"]}
        trade = create("/trades", key, {"reference": f"T-{number}", "bond": bond["code"], **terms})
        versions = [terms]
        for step in range(20):
            near = rng.choice(coupons(bond) + [bond["issue_date"]])
            day = near + timedelta(rng.choice([-28, -27, -8, -7, -2, -1, 0, 1, rng.randrange(365)]))
            quantity = rng.choice([1, 36, 10**6, 10**12, rng.randint(1, 10**12)])
            changes = {"quantity": quantity, "settlement_date": day}
            if step % 3 == 0:
                changes["price"] = 90 + step + 1 / 256
            status, reply = call(f"/trades/{trade['id']}/amendments", key, changes, rng.randrange(2))
            got = reply["net_accrued"] if status == 201 else reply["code"]
            assert got == expected(bond, quantity, day), (bond, changes, reply)
            kinds.add(kind_of(bond, quantity, day))
            if status == 201:
                versions.append({**versions[-1], **changes})
        is_cancelled = number % 3 == 0
        if is_cancelled:
            create(f"/trades/{trade['id']}/cancellation", key, {})
        histories.append((trade, bond, versions, is_cancelled))
    assert kinds == {"not_outstanding", "with the coupon", "negative", "no days", "half a cent or less"}, kinds

    # These come last, so that a query which mixes in another trade's rows would show.
    for history in histories:
        audit(admin, *history)
        check_listed_coupons(admin, history[1])


def race_to_the_limit(admin, key):
    bond = {
        "code": "X" * 40,
        "coupon_rate": 100,
        "frequency": "annual",
        "day_count": "actual_360",
        "issue_date": date(1, 12, 31),
        "maturity_date": date(9999, 12, 31),
        "coupon_day": 31,
        "ex_coupon_days": 0,
    }
    create("/bonds", admin, bond)
    day = date(9996, 12, 30)
    terms = {"quantity": 10**12, "price": 10**6, "settlement_date": day}
    booked = create("/trades", key, {"reference": "R" * 100, "bond": bond["code"], **terms})
    trade = f"/trades/{booked['id']}"

    def amend(n):
        return create(f"{trade}/amendments", key, {"quantity": 10**12 - n}, n % 2)["amendments"]

    with ThreadPoolExecutor(4) as pool:
        assert sorted(pool.map(amend, range(1000))) == list(range(1, 1001))
    assert call(f"{trade}/amendments", key, {"price": 1})[1]["code"] == "too_many_amendments"

    amendments = call(f"{trade}/amendments", key)[1]["items"]
    assert [each["number"] for each in amendments] == list(range(1, 1001))
    assert call(trade, key)[1]["net_accrued"] == expected(bond, amendments[-1]["quantity"], day)

    assert create(f"{trade}/cancellation", key, {})["net_accrued"] == 0
    lines = list(csv.DictReader(io.StringIO(call(f"{trade}/entries.csv", admin)[1])))
    assert [line["kind"] for line in lines] == ["accrual", "reversal"] * 1001
    assert all(line["balance"] == "0.00" for line in lines[1::2])
    assert sum(Decimal(line["amount"]) for line in lines) == 0

    times = [datetime.fromisoformat(line["recorded_at"]) for line in lines]
    backward = sum(later < earlier for earlier, later in zip(times, times[1:]))
    assert backward == 0, f"{backward} entries are timed before the one above"


def list_every_trade(_admin, key):
    page = call("/trades?limit=100", key)[1]
    rest = call(f"/trades?after={page['next']}", key)[1]
    assert (len(page["items"]), len(rest["items"])) == (100, 1)


USUAL_EIGHT = [f"2027-{day}" for day in ["01-01", "03-26", "03-29", "05-03", "05-31", "08-30", "12-27", "12-28"]]


def add_gilt(admin):
    create("/calendars", admin, {"code": "GB"})
    create("/calendars/GB/years", admin, {"year": 2027, "holidays": USUAL_EIGHT})
    create("/bonds", admin, {
        "code": "GILT",
        "coupon_rate": 4.25,
        "frequency": "semiannual",
        "day_count": "actual_actual",
        "issue_date": "2025-06-07",
        "maturity_date": "2035-06-07",
        "coupon_day": 7,
        "ex_coupon_days": 7,
        "calendar": "GB",
    })


def book(token, reference, bond="GILT", day="2027-03-01", copy=0):
    terms = {"quantity": 10**7, "price": 99.5, "settlement_date": day}
    return create("/trades", token, {"reference": reference, "bond": bond, **terms}, copy)


def psql(statements):
    command = ["psql", os.environ["DATABASE_URL"], "--quiet", "--set=ON_ERROR_STOP=1"]
    subprocess.run(command, input=f"set client_min_messages = error; {statements}", text=True, check=True)


def empty_database():
    psql("drop schema public cascade; create schema public")  # A script can't create a new one.


@contextmanager
def serving(log=None):
    settings = {**os.environ, "ADMIN_NAME": "admin", "ADMIN_PASSWORD": PASSWORD}
    servers = []
    try:
        for copy, port in enumerate(PORTS):
            servers.append(subprocess.Popen([os.environ["PROGRAM"]], env={**settings, "PORT": str(port)}, stderr=log))
            wait_until_up(copy)
        yield
    finally:
        for server in servers:
            server.terminate()
            server.wait()


def log_in(name="admin", password=PASSWORD):
    return call("/login", body={"name": name, "password": password})[1]["token"]


def issue_key(admin):
    return create("/keys", admin, {"label": "booking system", "password": PASSWORD})


def run(*checks):
    with serving():
        admin = log_in()
        key = issue_key(admin)["key"]
        for check in checks:
            check(admin, key)


if __name__ == "__main__":
    run(compare_with_model, race_to_the_limit, list_every_trade)
