#!/usr/bin/env python3
"""Compares the built server's accruals, and each line that an auditor downloads, with the model. It
then races two copies to take the largest trade to the most amendments."""
import csv
import io
import random
from concurrent.futures import ThreadPoolExecutor
from datetime import date, datetime, timedelta
from decimal import Decimal

from support.checks import audit, check_listed_coupons
from support.client import call, create
from support.model import DAY_COUNTS, MONTHS, coupons, day_in, expected, kind_of
from support.server import run


def compare_with_model(admin, key):
    rng = random.Random(1)
    kinds, histories = set(), []
    for number in range(100):
        coupon_day = rng.choice([1, 15, 28, 29, 30, 31])
        bond = {
            "code": f"B-{number}",
            "coupon_rate": rng.choice([5, 4.125, rng.randint(1_000, 100_000_000) / 1e6]),
            "frequency": list(MONTHS)[number % 4],
            "day_count": DAY_COUNTS[number % 5],
            "issue_date": date(2026, 1, 1) + timedelta(rng.randrange(365)),
            "maturity_date": day_in(rng.randint(2028, 2030), rng.randint(1, 12), coupon_day),
            "coupon_day": coupon_day,
            "ex_coupon_days": rng.choice([0, 1, 7, 27]),
        }
        create("/bonds", admin, bond)
        terms = {"quantity": 10**6, "price": 99.5, "settlement_date": bond["issue_date"]}
        trade = create("/trades", key, {"reference": f"T-{number}", "bond": bond["code"], **terms})
        versions = [terms]
        for step in range(20):
            near = rng.choice(coupons(bond) + [bond["issue_date"]])
            day = near + timedelta(rng.choice([-28, -27, -8, -7, -2, -1, 0, 1, rng.randrange(365)]))
            quantity = rng.choice([1, 36, 10**6, 10**12, rng.randint(1, 10**12)])
            changes = {"quantity": quantity, "settlement_date": day}
            if step % 3 == 0:
                changes["price"] = 90 + step + 1 / 256
            status, reply = call(f"/trades/{trade['id']}/amendments", key, changes, rng.randrange(2))
            got = reply["net_accrued"] if status == 201 else reply["code"]
            assert got == expected(bond, quantity, day), (bond, changes, reply)
            kinds.add(kind_of(bond, quantity, day))
            if status == 201:
                versions.append({**versions[-1], **changes})
        is_cancelled = number % 3 == 0
        if is_cancelled:
            create(f"/trades/{trade['id']}/cancellation", key, {})
        histories.append((trade, bond, versions, is_cancelled))
    assert kinds == {"not_outstanding", "with the coupon", "negative", "no days", "half a cent or less"}, kinds

    # These come last, so that a query which mixes in another trade's rows would show.
    for history in histories:
        audit(admin, *history)
        check_listed_coupons(admin, history[1])


def race_to_the_limit(admin, key):
    bond = {
        "code": "X" * 40,
        "coupon_rate": 100,
        "frequency": "annual",
        "day_count": "actual_360",
        "issue_date": date(1, 12, 31),
        "maturity_date": date(9999, 12, 31),
        "coupon_day": 31,
        "ex_coupon_days": 0,
    }
    create("/bonds", admin, bond)
    day = date(9996, 12, 30)
    terms = {"quantity": 10**12, "price": 10**6, "settlement_date": day}
    booked = create("/trades", key, {"reference": "R" * 100, "bond": bond["code"], **terms})
    trade = f"/trades/{booked['id']}"

    def amend(n):
        return create(f"{trade}/amendments", key, {"quantity": 10**12 - n}, n % 2)["amendments"]

    with ThreadPoolExecutor(4) as pool:
        assert sorted(pool.map(amend, range(1000))) == list(range(1, 1001))
    assert call(f"{trade}/amendments", key, {"price": 1})[1]["code"] == "too_many_amendments"

    amendments = call(f"{trade}/amendments", key)[1]["items"]
    assert [each["number"] for each in amendments] == list(range(1, 1001))
    assert call(trade, key)[1]["net_accrued"] == expected(bond, amendments[-1]["quantity"], day)

    assert create(f"{trade}/cancellation", key, {})["net_accrued"] == 0
    lines = list(csv.DictReader(io.StringIO(call(f"{trade}/entries.csv", admin)[1])))
    assert [line["kind"] for line in lines] == ["accrual", "reversal"] * 1001
    assert all(line["balance"] == "0.00" for line in lines[1::2])
    assert sum(Decimal(line["amount"]) for line in lines) == 0

    times = [datetime.fromisoformat(line["recorded_at"]) for line in lines]
    backward = sum(later < earlier for earlier, later in zip(times, times[1:]))
    assert backward == 0, f"{backward} entries are timed before the one above"


def list_every_trade(_admin, key):
    page = call("/trades?limit=100", key)[1]
    rest = call(f"/trades?after={page['next']}", key)[1]
    assert (len(page["items"]), len(rest["items"])) == (100, 1)


run(compare_with_model, race_to_the_limit, list_every_trade)
