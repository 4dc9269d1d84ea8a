#!/usr/bin/env python3
"""Backs the database up and restores it, by README.md's own commands."""
import os
import random
import shutil
import subprocess
from decimal import Decimal
from pathlib import Path

from support.client import PASSWORD, add_gilt, book, call, create, issue_key, log_in
from support.server import empty_database, serving

README = (Path(__file__).parent.parent / "README.md").read_text()


def run_from_readme(program):
    """Runs the block of commands that starts with that program."""
    [block] = [block for block in README.split("\n\n") if block.startswith(f"    {program} ")]
    subprocess.run(["sh", "-ec", block], check=True)


def back_up():
    run_from_readme("pg_dump")


def restore():
    empty_database()
    run_from_readme("pg_restore")


def restore_once():
    with serving():
        admin = log_in()
        add_gilt(admin)
        key = issue_key(admin)
        create("/accounts", admin, {"name": "bo", "password": PASSWORD, "role": "auditor"})
        a, auditor = book(admin, "A"), log_in("bo")
        entries = call(f"/trades/{a['id']}/entries.csv", auditor)
        back_up()

        b = book(admin, "B")
        assert call("/logout", auditor, {})[0] < 300
        assert call(f"/keys/{key['id']}", admin, method="DELETE")[0] == 204
        later_key = issue_key(admin)["key"]
        assert call("/password", log_in("bo"), {"old_password": PASSWORD, "new_password": "a later password"})[0] == 200

    restore()
    with serving():
        c = book(key["key"], "C")
        assert c["id"] not in (a["id"], b["id"]), c
        assert call(f"/trades/{b['id']}/cancellation", key["key"], {})[0] == 404
        assert call(f"/trades/{c['id']}", key["key"]) == (200, c)
        assert (c["is_cancelled"], c["net_accrued"]) == (False, Decimal("98076.92"))

        # Every session has ended, but keys and passwords are as they were at the backup.
        assert [call("/trades", token)[0] for token in (auditor, admin, later_key)] == [401] * 3
        auditor = log_in("bo")
        assert call(f"/trades/{a['id']}", auditor) == (200, a)
        assert call(f"/trades/{a['id']}/entries.csv", auditor) == entries

    # A start with no restore before it skips no id, and ends no session.
    with serving():
        assert book(key["key"], "D")["id"] == c["id"] + 1
        assert call("/trades", auditor)[0] == 200


def warn_only_of_the_restore():
    back_up()
    restore()
    with open("restored.log", "w") as log, serving(log):
        log_in()
    warnings = [line for line in Path("restored.log").read_text().splitlines() if "WARNING" in line]
    assert len(warnings) == 1 and "marked as a copy" in warnings[0], warnings


def restore_in_any_order():
    """Goes back to drawn backups, which may have been restored already, or be older or newer than
    the last. Each id that was ever given out has to mean its own trade, or none."""
    rng = random.Random(5)
    given, kept, backups, restored = {}, set(), [], []
    for turn in range(8):
        with serving():
            admin = log_in()
            for step in range(2):
                for _ in range(rng.choice([1, 2, 40])):
                    trade = book(admin, f"T-{len(given)}", copy=rng.randrange(2))
                    assert trade["id"] not in given, (restored, trade)
                    assert trade["id"] < 10**15  # So any reader of JSON keeps it exactly.
                    given[trade["id"]] = trade["reference"]
                    kept.add(trade["id"])
                if step == 0 and turn % 2 == 0:
                    back_up()
                    os.rename("accruals.dump", f"{len(backups)}.dump")
                    backups.append(set(kept))
            for each, reference in given.items():
                status, reply = call(f"/trades/{each}", admin)
                assert (status, reply.get("reference")) == ((200, reference) if each in kept else (404, None)), each

        restored.append(rng.randrange(len(backups)))
        shutil.copy(f"{restored[-1]}.dump", "accruals.dump")
        restore()
        kept = set(backups[restored[-1]])
    assert len(set(restored)) > 1 and restored != sorted(restored), restored


restore_once()
warn_only_of_the_restore()
restore_in_any_order()
