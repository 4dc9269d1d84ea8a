"""Sends requests to either copy of the server."""
import json
import os
import urllib.error
import urllib.request
from decimal import Decimal

PORTS = [int(os.environ["PORT"]), int(os.environ["PORT"]) + 1]
PASSWORD = "choose a long password"  # As in README.md.
USUAL_EIGHT = [f"2027-{day}" for day in ["01-01", "03-26", "03-29", "05-03", "05-31", "08-30", "12-27", "12-28"]]
opener = urllib.request.build_opener(urllib.request.ProxyHandler({}))


def call(path, token=None, body=None, copy=0, method=None):
    headers = {"content-type": "application/json"}
    if token:
        headers["authorization"] = f"Bearer {token}"
    data = None if body is None else json.dumps(body, default=str).encode()
    request = urllib.request.Request(f"http://127.0.0.1:{PORTS[copy]}{path}", data, headers, method=method)
    try:
        reply = opener.open(request, timeout=60)
    except urllib.error.HTTPError as refusal:
        reply = refusal
    with reply:
        text = reply.read().decode("utf-8-sig")
        assert "-0.00" not in text, (path, text)  # As a Decimal, it would equal 0.00.
        is_json = "json" in reply.headers.get("content-type", "")
        return reply.status, json.loads(text, parse_float=Decimal) if is_json else text


def create(path, token, body, copy=0):
    status, reply = call(path, token, body, copy)
    assert status == 201, (path, body, status, reply)
    return reply


def log_in(name="admin", password=PASSWORD):
    return call("/login", body={"name": name, "password": password})[1]["token"]


def issue_key(admin):
    return create("/keys", admin, {"label": "booking system", "password": PASSWORD})


def add_gilt(admin):
    create("/calendars", admin, {"code": "GB"})
    create("/calendars/GB/years", admin, {"year": 2027, "holidays": USUAL_EIGHT})
    create("/bonds", admin, {
        "code": "GILT",
        "coupon_rate": 4.25,
        "frequency": "semiannual",
        "day_count": "actual_actual",
        "issue_date": "2025-06-07",
        "maturity_date": "2035-06-07",
        "coupon_day": 7,
        "ex_coupon_days": 7,
        "calendar": "GB",
    })


def book(token, reference, bond="GILT", day="2027-03-01", copy=0):
    terms = {"quantity": 10**7, "price": 99.5, "settlement_date": day}
    return create("/trades", token, {"reference": reference, "bond": bond, **terms}, copy)
