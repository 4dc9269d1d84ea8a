#!/usr/bin/env python3
"""Compares bonds that have calendars, and corrections to those, with the model. It then uses the
largest calendar."""
import random
from concurrent.futures import ThreadPoolExecutor
from datetime import date, timedelta

from support.checks import audit, check_coupon, check_listed_coupons
from support.client import call, create
from support.model import (
    DAY_COUNTS, ENTERED, HOLIDAYS, MONTHS, coupons, day_in, ex_coupon_date, expected, is_business_day, kind_of,
    missing_years, period_of,
)
from support.server import run


def add_calendar(admin, rng, code, years, per_year):
    create("/calendars", admin, {"code": code})
    HOLIDAYS[code] = {
        date(year, 1, 1) + timedelta(offset) for year in years for offset in rng.sample(range(365), per_year)
    }
    ENTERED[code] = set()


def enter_year(admin, code, year):
    holidays = [day for day in HOLIDAYS[code] if day.year == year]
    ENTERED[code].add(year)
    return create(f"/calendars/{code}/years", admin, {"year": year, "holidays": holidays})


def compare_calendars_with_model(admin, key):
    """Trades on calendars that each lack two years, and then enters those."""
    rng = random.Random(2)
    years, codes = range(2025, 2032), [f"C-{number}" for number in range(7)]
    for number, code in enumerate(codes):
        add_calendar(admin, rng, code, years, [0, 8, 100][number % 3])
        for year in rng.sample(years, 5):
            enter_year(admin, code, year)

    kinds, statuses, histories = set(), set(), []
    for number in range(80):
        coupon_day, frequency = rng.choice([1, 2, 7, 30, 31]), list(MONTHS)[number % 4]
        bond = {
            "code": f"G-{number}",
            "coupon_rate": 4.25,
            "frequency": frequency,
            "day_count": DAY_COUNTS[number % 5],
            "issue_date": date(2026, 1, 1) + timedelta(rng.randrange(365)),
            "maturity_date": day_in(2030, rng.choice([1, 12, rng.randint(1, 12)]), coupon_day),
            "coupon_day": coupon_day,
            "ex_coupon_days": rng.choice([0, 1, 7, 7, 18, 28 * MONTHS[frequency] - 1]),
            "calendar": codes[number % 7],
        }
        create("/bonds", admin, bond)
        statuses |= check_listed_coupons(admin, bond)
        trade, versions = None, []
        for _ in range(25):
            coupon = rng.choice(coupons(bond)[:-1])
            near = rng.choice([coupon, ex_coupon_date(bond, coupon) or coupon])
            day = near + timedelta(rng.choice([-3, -1, 0, 0, 1, rng.randrange(365)]))
            terms = {"quantity": 10**7, "price": 99.5, "settlement_date": day}
            if trade:
                status, reply = call(f"/trades/{trade['id']}/amendments", key, terms, rng.randrange(2))
            else:
                status, reply = call("/trades", key, {"reference": bond["code"], "bond": bond["code"], **terms})
            got = reply["net_accrued"] if status == 201 else reply["code"]
            assert got == expected(bond, 10**7, day), (bond, day, reply)
            kinds.add(kind_of(bond, 10**7, day))
            if got == "holidays_missing":
                assert str(missing_years(bond, day, period_of(bond, day)[1])[0]) in reply["error"], (bond, day, reply)
            if status == 201:
                check_coupon(reply, bond, day)
                trade, versions = reply, versions + [terms]
        histories.append((trade, bond, versions))
    assert kinds >= {"not_outstanding", "holidays_missing", "not_a_business_day", "with the coupon", "negative"}, kinds
    assert statuses == {200, 422}

    for code in codes:
        for year in set(years) - ENTERED[code]:
            enter_year(admin, code, year)
    for trade, bond, versions in histories:
        assert check_listed_coupons(admin, bond) == {200}
        again = create(f"/trades/{trade['id']}/amendments", key, versions[-1])
        assert again["net_accrued"] == trade["net_accrued"], (trade, again)
        audit(admin, trade, bond, versions + versions[-1:], False)
    compare_corrections_with_model(admin, key, histories)


def correct(admin, code, year, holidays, copy=0):
    body = {"holidays": [day for day in holidays if day.year == year]}
    return call(f"/calendars/{code}/years/{year}", admin, body, copy, "PUT")


def compare_corrections_with_model(admin, key, histories):
    """Opens and shuts days near trades and their coupons. The model tries each correction on every
    live trade of the calendar, whatever its year."""
    rng = random.Random(4)
    live = {trade["id"]: (bond, versions[-1]["settlement_date"]) for trade, bond, versions in histories}
    posted = {trade["id"]: trade["net_accrued"] for trade, _, _ in histories}
    kinds = set()
    for step in range(300):
        chosen = rng.choice(sorted(live))
        bond, day = live[chosen]
        code, coupon = bond["calendar"], period_of(bond, day)[1]

        # The trade goes to the edge of its ex-coupon period, by the holidays as they now are.
        day = (ex_coupon_date(bond, coupon) or coupon) - timedelta(rng.randrange(2))
        status, reply = call(f"/trades/{chosen}/amendments", key, {"settlement_date": day}, step % 2)
        assert (reply["net_accrued"] if status == 201 else reply["code"]) == expected(bond, 10**7, day), (bond, day)
        if status == 201:
            live[chosen], posted[chosen] = (bond, day), reply["net_accrued"]
        if step % 10 == 0:
            create(f"/trades/{chosen}/cancellation", key, {})
            del live[chosen]
            posted[chosen] = 0

        before = HOLIDAYS[code]
        toggled = rng.choice([day, coupon - timedelta(rng.randrange(10)), day + timedelta(rng.randrange(-60, 60))])
        HOLIDAYS[code] = before ^ {toggled}
        due = {each: expected(held, 10**7, on) for each, (held, on) in live.items() if held["calendar"] == code}
        affected = min((each for each in due if due[each] != posted[each]), default=None)
        status, reply = correct(admin, code, toggled.year, HOLIDAYS[code], rng.randrange(2))
        if sum(each.year == toggled.year for each in HOLIDAYS[code]) > 100:
            assert status == 400, reply
            kinds.add("too many")
        elif affected:
            assert (status, reply["code"]) == (409, "trade_affected"), (bond, toggled, reply)
            assert reply["error"].startswith(f"trade {affected} "), (affected, reply)
            kinds.add("shut" if due[affected] == "not_a_business_day" else "to ex" if due[affected] < 0 else "from ex")
            kinds.add("same year" if live[affected][1].year == toggled.year else "year before")
        else:
            assert status == 200, (bond, toggled, reply)
            kinds.add("accepted")
        if status != 200:
            HOLIDAYS[code] = before
        years = call(f"/calendars/{code}", admin)[1]["years"]
        assert [day for each in years for day in each["holidays"]] == sorted(map(str, HOLIDAYS[code]))
    assert kinds == {"accepted", "too many", "shut", "to ex", "from ex", "same year", "year before"}, kinds

    for trade, bond, _ in histories:
        check_listed_coupons(admin, bond)
        latest = call(f"/trades/{trade['id']}", admin)[1]
        assert latest["net_accrued"] == posted[trade["id"]], latest
        check_coupon(latest, bond, date.fromisoformat(latest["settlement_date"]))


def use_the_largest_calendar(admin, key):
    code, years = "C" * 40, range(1900, 2201)
    add_calendar(admin, random.Random(3), code, years, 100)
    for year in years:
        entered = enter_year(admin, code, year)
    assert [day for each in entered["years"] for day in each["holidays"]] == sorted(map(str, HOLIDAYS[code]))

    bond = {
        "code": "LONGEST",
        "coupon_rate": 100,
        "frequency": "annual",
        "day_count": "actual_360",
        "issue_date": date(1900, 6, 30),
        "maturity_date": date(2200, 6, 30),
        "coupon_day": 30,
        "ex_coupon_days": 335,
        "calendar": code,
    }
    create("/bonds", admin, bond)
    assert call("/bonds/LONGEST/coupons?year=2200", admin)[1]["items"][0]["ex_coupon_date"] == "2199-07-01"
    day = min(day for day in (date(2199, 7, n) for n in range(1, 32)) if is_business_day(bond, day))
    terms = {"quantity": 10**12, "price": 10**6, "settlement_date": day}
    trade = create("/trades", key, {"reference": "LONGEST", "bond": "LONGEST", **terms})
    amended = create(f"/trades/{trade['id']}/amendments", key, {"quantity": 10**11})
    assert amended["net_accrued"] == expected(bond, 10**11, day) < 0

    # Both copies book on another day while a year is corrected back and forth. That takes the
    # trades past the 1,000 that a correction reads at a time, and only the last is in its way.
    other, last = [each for each in (date(2199, 8, n) for n in range(1, 32)) if is_business_day(bond, each)][:2]

    def book(n, settles=other):
        body = {"reference": f"L-{n}", "bond": "LONGEST", **terms, "settlement_date": settles}
        return create("/trades", key, body, n % 2)["id"]

    fewer = sorted(each for each in HOLIDAYS[code] if each.year == 2199)[1:]
    with ThreadPoolExecutor(4) as pool:
        ids = pool.map(book, range(1000))
        for holidays in [fewer, HOLIDAYS[code]] * 5:
            assert correct(admin, code, 2199, holidays)[0] == 200
        assert len(set(ids)) == 1000
    in_the_way = book(1000, last)
    assert correct(admin, code, 2199, fewer + [last])[1]["error"].startswith(f"trade {in_the_way} ")


run(compare_calendars_with_model, use_the_largest_calendar)
