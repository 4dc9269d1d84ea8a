#!/usr/bin/env python3
"""Backs the database up and restores it, with Postgres's own tools."""
import subprocess
from decimal import Decimal

from desk import PASSWORD, add_gilt, book, call, create, issue_key, log_in, psql, serving


def back_up():
    subprocess.run('pg_dump --format=custom --file=accruals.dump "$DATABASE_URL"', shell=True, check=True)


def restore():
    psql("drop schema public cascade; create schema public")  # A script can't create a database.
    subprocess.run('pg_restore --dbname="$DATABASE_URL" accruals.dump', shell=True, check=True)


def restore_once():
    with serving():
        admin = log_in()
        add_gilt(admin)
        key = issue_key(admin)
        create("/accounts", admin, {"name": "bo", "password": PASSWORD, "role": "auditor"})
        a, auditor = book(admin, "A"), log_in("bo")
        entries = call(f"/trades/{a['id']}/entries.csv", auditor)
        back_up()

        b = book(admin, "B")
        assert call("/logout", auditor, {})[0] < 300
        assert call(f"/keys/{key['id']}", admin, method="DELETE")[0] == 204
        later_key = issue_key(admin)["key"]
        assert call("/password", log_in("bo"), {"old_password": PASSWORD, "new_password": "a later password"})[0] == 200

    restore()
    with serving():
        c = book(key["key"], "C")
        assert c["id"] not in (a["id"], b["id"]), c
        assert call(f"/trades/{b['id']}/cancellation", key["key"], {})[0] == 404
        assert call(f"/trades/{c['id']}", key["key"]) == (200, c)
        assert (c["is_cancelled"], c["net_accrued"]) == (False, Decimal("98076.92"))

        # Every session has ended, but keys and passwords are as they were at the backup.
        assert [call("/trades", token)[0] for token in (auditor, admin, later_key)] == [401] * 3
        auditor = log_in("bo")
        assert call(f"/trades/{a['id']}", auditor) == (200, a)
        assert call(f"/trades/{a['id']}/entries.csv", auditor) == entries


restore_once()
