#!/usr/bin/env python3
"""Runs README.md's curl commands, and compares the answers with those that it gives."""
import csv
import io
import json
import os
import subprocess
from pathlib import Path

from support.server import serving

README = (Path(__file__).parent.parent / "README.md").read_text()

blocks = [block for block in README.split("\n\n") if block.startswith("    ") and "curl " in block]
script = "\nprintf '\\0'\n".join(blocks).replace("http://127.0.0.1:8080", os.environ["URL"])
with serving():
    output = subprocess.check_output(["sh", "-ec", script], env={**os.environ, "no_proxy": "*"})
_, _, booked, amended, cancelled, download, _, coupons, corrected = output.split(b"\0")

amounts = [json.loads(reply, parse_float=str)["net_accrued"] for reply in (booked, amended, cancelled)]
assert amounts == ["15745.86", "-966.85", "0.00"], amounts

entries = list(csv.DictReader(io.StringIO(download.decode("utf-8-sig"))))
table = "".join("| {event} | {kind} | {amount} | {balance} |\n".format(**entry) for entry in entries)
assert len(entries) == 4 and table in README, table

assert [each["ex_coupon_date"] for each in json.loads(coupons)["items"]] == ["2027-05-26", "2027-11-26"], coupons
assert "2027-06-04" in json.loads(corrected)["years"][0]["holidays"], corrected
