#!/usr/bin/env python3
"""Corrects a year on books of a million trades. It takes some minutes, so the gate doesn't run it.
It empties the database in DATABASE_URL, so run it only as README.md says."""
import random
import sys
import time
from concurrent.futures import ThreadPoolExecutor, wait
from contextlib import contextmanager
from decimal import Decimal
from itertools import count
from pathlib import Path

sys.path.append(str(Path(__file__).parent.parent / "test"))
from support.client import USUAL_EIGHT, add_gilt, book, call, log_in
from support.server import empty_database, psql, serving


@contextmanager
def large_book(bonds, calendar, bond_of_trade, quantity="10000000", day="'2027-03-01'", is_analyzed=True):
    """GILT is bond 1, and the others name `calendar`. That and the trades' terms are SQL, in which i
    counts the bonds or the trades. Each day has to be before the June coupon's ex-coupon period."""
    print(f"{bonds} bonds that name {calendar}, and trades in {bond_of_trade}", file=sys.stderr)
    empty_database()
    with serving():
        admin = log_in()
        add_gilt(admin)
        psql(f"""
            alter table bond set (autovacuum_enabled = false);
            alter table trade set (autovacuum_enabled = false);
            alter table entry set (autovacuum_enabled = false);
            insert into bond
              (code, coupon_rate, frequency, day_count, issue_date, maturity_date, coupon_day, ex_coupon_days, calendar)
              select 'M' || i, 4.25, 'semiannual', 'actual_actual', '2025-06-07', '2035-06-07', 7, 7, {calendar}
              from generate_series(2, {bonds}) i;
            insert into trade (reference, bond_id, quantity, price, settlement_date, recorded_by, recorded_at)
              select 'M' || i, {bond_of_trade}, {quantity}, 99.5, {day}, 'admin', now()
              from generate_series(1, 1000000) i;
            insert into entry
              (trade_id, number, event, kind, quantity, price, settlement_date, amount, recorded_by, recorded_at)
              select id, 1, 'booking', 'accrual', quantity, price, settlement_date,
                quantity * 0.0425 * (settlement_date - '2026-12-07') / 364, recorded_by, recorded_at
              from trade;
            {"vacuum analyze bond, trade, entry" if is_analyzed else ""}
            """)
        yield admin


def within(seconds, what, action):
    start = time.monotonic()
    result = action()
    taken = time.monotonic() - start
    print(f"{taken:.2f} s: {what}", file=sys.stderr)
    assert taken < seconds, (what, result)
    return result


def correct(admin, *days):
    body = {"holidays": USUAL_EIGHT + [f"2027-{day}" for day in days]}
    return within(10, f"correcting to add {days}", lambda: call("/calendars/GB/years/2027", admin, body, method="PUT"))


def check_corrections(admin):
    assert correct(admin, "10-11")[0] == 200
    last = book(admin, "LAST", day="2027-05-25")
    assert last["net_accrued"] == Decimal("197321.43")
    status, reply = correct(admin, "10-11", "06-04")
    assert (status, reply["code"]) == (409, "trade_affected") and reply["error"].startswith(f"trade {last['id']} "), reply


def read_and_book(admin, reference):
    """Trade 10 is in M3, which has no calendar."""
    assert within(2, "reading", lambda: call("/trades/10", admin))[1]["bond"] == "M3"
    within(2, "booking", lambda: book(admin, reference, "M3"))


def check_crowd(admin, size):
    """Keeps using a bond with no calendar while bookings in GILT wait for a correction."""
    with ThreadPoolExecutor(size + 1) as pool:
        correction = pool.submit(correct, admin, "10-11")
        bookings = [pool.submit(book, admin, f"CROWD-{size}-{n}") for n in range(size)]
        for turn in count():
            if not wait([correction, *bookings], timeout=0.2).not_done:
                break
            read_and_book(admin, f"OTHER-{size}-{turn}")
    assert correction.result()[0] == 200
    assert [each.result()["net_accrued"] for each in bookings] == [Decimal("98076.92")] * size
    assert correct(admin)[0] == 200


def one_busy_bond():
    with large_book(2000, "null", "case when i % 10 > 0 then 1 else 2 + i / 10 % 1999 end") as admin:
        check_crowd(admin, 30)
        check_crowd(admin, 900)
        check_corrections(admin)


def many_even_bonds():
    with large_book(60000, "'GB'", "1 + i % 60000") as admin:
        check_corrections(admin)


def drawn_books():
    """No two trades have the same terms, and Postgres may have no statistics to plan by."""
    rng = random.Random(6)
    spreads = ["1 + i % {n}", "1 + (i - 1)::bigint * {n} / 1000000", "1 + floor({n} * ((i * 0.618034) % 1) ^ 8)"]
    calendars = ["'GB'", "case when i % 2 = 0 then 'GB' end", "null"]
    tuesday = "date '2027-01-05' + i % 20 * 7"
    for turn, bonds in enumerate([1, 60000, 60000, 50000, rng.randrange(2, 2000), rng.randrange(2000, 60000)]):
        spread, calendar = spreads[turn % 3].format(n=bonds), calendars[turn // 2]
        with large_book(bonds, calendar, spread, "40000 * i::bigint", tuesday, turn % 2 == 1) as admin:
            check_corrections(admin)


if __name__ == "__main__":
    one_busy_bond()
    many_even_bonds()
    drawn_books()
