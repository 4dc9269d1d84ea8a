"""Runs two copies of the built server on one database."""
import os
import subprocess
import time
from contextlib import contextmanager

from .client import PASSWORD, PORTS, call, issue_key, log_in


def psql(statements):
    command = ["psql", os.environ["DATABASE_URL"], "--quiet", "--set=ON_ERROR_STOP=1"]
    subprocess.run(command, input=f"set client_min_messages = error; {statements}", text=True, check=True)


def empty_database():
    psql("drop schema public cascade; create schema public")  # A script can't create a new one.


def wait_until_up(copy):
    for _ in range(600):
        try:
            if call("/healthz", copy=copy)[0] == 200:
                return
        except OSError:
            pass
        time.sleep(0.1)
    raise AssertionError("the server didn't start")


@contextmanager
def serving(log=None):
    settings = {**os.environ, "ADMIN_NAME": "admin", "ADMIN_PASSWORD": PASSWORD}
    servers = []
    try:
        for copy, port in enumerate(PORTS):
            servers.append(subprocess.Popen([os.environ["PROGRAM"]], env={**settings, "PORT": str(port)}, stderr=log))
            wait_until_up(copy)
        yield
    finally:
        for server in servers:
            server.terminate()
            server.wait()


def run(*checks):
    with serving():
        admin = log_in()
        key = issue_key(admin)["key"]
        for check in checks:
            check(admin, key)
