"""Compares what the server shows with the model."""
import csv
import io
from datetime import timedelta
from decimal import Decimal
from itertools import accumulate

from .client import call
from .model import coupons, ex_coupon_date, exact_interest, expected_entries, missing_years, period_of, shown


def audit(admin, trade, bond, versions, is_cancelled):
    path = f"/trades/{trade['id']}"
    lines = list(csv.DictReader(io.StringIO(call(f"{path}/entries.csv", admin)[1])))
    got = [(line["event"], line["amendment"], line["kind"], *shown(line), Decimal(line["amount"])) for line in lines]
    wanted = expected_entries(bond, versions, is_cancelled)
    assert got == wanted, (bond, got, wanted)

    balances = list(accumulate(entry[-1] for entry in wanted))
    assert [(int(line["entry"]), Decimal(line["balance"])) for line in lines] == list(enumerate(balances, 1))
    assert {(line["reference"], line["bond"]) for line in lines} == {(trade["reference"], bond["code"])}

    amendments = call(f"{path}/amendments", admin)[1]["items"]
    assert [(each["number"], shown(each)) for each in amendments] == list(enumerate(map(shown, versions)))[1:]

    latest = call(path, admin)[1]
    assert (shown(latest), latest["amendments"]) == (shown(versions[-1]), len(versions) - 1), latest
    assert (latest["is_cancelled"], latest["net_accrued"]) == (is_cancelled, balances[-1]), latest
    check_coupon(latest, bond, versions[-1]["settlement_date"])


def check_coupon(trade, bond, day):
    wanted = str(period_of(bond, day)[1]), exact_interest(bond, 1, day)[1]
    assert (trade["coupon_date"], trade["is_ex_coupon"]) == wanted, (bond, trade)


def check_listed_coupons(admin, bond):
    """Returns the statuses that it saw."""
    statuses = set()
    for year in range(2025, 2032):
        paid = sorted(each for each in coupons(bond) if each.year == year and each > bond["issue_date"])
        starts = [ex_coupon_date(bond, each) for each in paid]
        reached = [day for each, start in zip(paid, starts) if start for day in (start, each - timedelta(1))]
        missing = missing_years(bond, *reached)
        status, reply = call(f"/bonds/{bond['code']}/coupons?year={year}", admin)
        if missing:
            assert (status, reply["code"]) == (422, "holidays_missing"), (bond, year, reply)
            assert any(str(each) in reply["error"] for each in missing), (bond, year, reply)
        else:
            wanted = [
                {"coupon_date": str(each), "ex_coupon_date": start and str(start)}
                for each, start in zip(paid, starts)
            ]
            assert reply == {"items": wanted}, (bond, year, reply)
        statuses.add(status)
    return statuses
