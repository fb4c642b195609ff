"""Helpers for the scripts that run the built server."""
import contextlib
import json
import os
import subprocess
import time
import urllib.error
import urllib.request
from collections import namedtuple

Account = namedtuple("Account", ["id", "token"])

ADMIN = Account(1, "the admin's token for this script")
PORTS = [int(os.environ["PORT"]), int(os.environ["PORT"]) + 1]


def call(caller, path, body=None, copy=0):
    request = urllib.request.Request(
        f"http://127.0.0.1:{PORTS[copy]}{path}",
        data=None if body is None else json.dumps(body).encode(),
        headers={"authorization": f"Bearer {caller.token}", "content-type": "application/json"},
    )
    try:
        with urllib.request.urlopen(request, timeout=60) as reply:
            return reply.status, json.load(reply)
    except urllib.error.HTTPError as refusal:
        return refusal.code, json.load(refusal)


def ok(caller, path, body=None, copy=0):
    status, reply = call(caller, path, body, copy)
    assert status in (200, 201), (path, status, reply)
    return reply


def wait_until_up(port):
    for _ in range(600):
        try:
            return urllib.request.urlopen(f"http://127.0.0.1:{port}/healthz", timeout=5).close()
        except OSError:
            time.sleep(0.1)
    raise TimeoutError("the server didn't start")


def run_sql(statements):
    """Runs them in one transaction, and returns the rows that they select, one to a line."""
    command = ["psql", "-qXAt1", "-v", "ON_ERROR_STOP=1", "-f", "-", os.environ["DATABASE_URL"]]
    return subprocess.run(command, input=statements, stdout=subprocess.PIPE, text=True, check=True).stdout


def account(role):
    id = ok(ADMIN, "/accounts", {"name": role, "role": role})["id"]
    return Account(id, ok(ADMIN, f"/accounts/{id}/token", {})["token"])


def add_place(dispatcher, name, kind, pack_minutes=60):
    packs = {"pack_minutes": pack_minutes} if kind == "bag" else {}
    return ok(dispatcher, "/places", {"name": name, "kind": kind, **packs})["id"]


def ids(reply):
    return [portion["id"] for portion in reply["portions"]]


def timed(check, *arguments):
    began = time.monotonic()
    check(*arguments)
    print(f"{check.__name__}: {time.monotonic() - began:.1f} s", flush=True)


@contextlib.contextmanager
def running_servers(count):
    servers = [
        subprocess.Popen([os.environ["PROGRAM"]], env={**os.environ, "PORT": str(port), "ADMIN_TOKEN": ADMIN.token})
        for port in PORTS[:count]
    ]
    try:
        for port in PORTS[:count]:
            wait_until_up(port)
        yield
    finally:
        for server in servers:
            server.terminate()
        for server in servers:
            server.wait()
