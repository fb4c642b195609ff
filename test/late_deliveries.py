#!/usr/bin/env python3
"""Sends the largest late deliveries to two copies of the built server, and races others.

One that has found its goods cold mustn't take back minutes that are shown before it's saved.
"""
import contextlib
import os
import subprocess
import time
from concurrent.futures import ThreadPoolExecutor

from histories import all_day, at, reports, run_backdated, shipped, stows
from support import account, add_place, call, ids, ok, run_sql, running_servers, timed


@contextlib.contextmanager
def portion_locked(id):
    """Holds up anything that would end the portion."""
    command = ["psql", "-qXAt", "-v", "ON_ERROR_STOP=1", os.environ["DATABASE_URL"]]
    with subprocess.Popen(command, stdin=subprocess.PIPE, stdout=subprocess.PIPE, text=True) as psql:
        print(f"begin; select id from portion where id = {id} for share;", file=psql.stdin, flush=True)
        assert psql.stdout.readline() == f"{id}\n"
        yield


def wait_until_blocked():
    waiting = "select count(*) from pg_stat_activity where datname = current_database() and wait_event_type = 'Lock'"
    for _ in range(600):
        if int(run_sql(waiting)) > 0:
            return
        time.sleep(0.05)
    raise TimeoutError("nothing is waiting for a lock")


def goods_in(shipper, dispatcher, place, count):
    """Returns some portions that have been in the place for a second or more, and when they got there."""
    body = {"description": "ice", "units": 1, "allowance_minutes": 60}
    load = [ids(ok(shipper, "/consignments", body))[0] for _ in range(count)]
    ok(dispatcher, "/handoffs", {"portions": load, "place_id": place})
    time.sleep(1.1)
    return load, ok(shipper, f"/portions/{load[0]}")["legs"][-1]["from"]


def news_overtakes_a_delivery(shipper, dispatcher, news):
    van, bag = add_place(dispatcher, f"Van for {news}", "refrigerated_van"), add_place(dispatcher, news, "bag")
    ok(dispatcher, f"/places/{bag}/stow", {"place_id": van})
    [goods], arrived = goods_in(shipper, dispatcher, van if news == "a failure" else bag, 1)
    path, body = {
        "a failure": (f"/places/{van}/failure", {"since": arrived}),
        "a failure around the bag": (f"/places/{van}/failure", {"since": arrived}),
        "a stow": (f"/places/{bag}/stow", {"left_at": arrived}),
        "a handoff": ("/handoffs", {"portions": [goods], "left_at": arrived}),
    }[news]

    def warm_seconds():
        return sum(leg["warm_seconds"] for leg in ok(shipper, f"/portions/{goods}", copy=1)["legs"])

    before = warm_seconds()
    with ThreadPoolExecutor(1) as pool:
        with portion_locked(goods):
            delivery = pool.submit(call, dispatcher, "/deliveries", {"portions": [goods], "delivered_at": arrived})
            wait_until_blocked()
            ok(dispatcher, path, body, copy=1)
            shown = warm_seconds()
        status, reply = delivery.result()

    assert (status, reply.get("code")) == (409, "out_of_order" if news == "a handoff" else "already_charged"), reply
    assert warm_seconds() >= shown > before


def a_round_is_scanned_all_at_once(shipper, dispatcher):
    load, arrived = goods_in(shipper, dispatcher, add_place(dispatcher, "Busy van", "refrigerated_van"), 96)

    def scan(goods):
        return ok(dispatcher, "/deliveries", {"portions": [goods], "delivered_at": arrived}, goods % 2)

    with ThreadPoolExecutor(32) as pool:
        assert [reply["portions"][0]["delivered_at"] for reply in pool.map(scan, load)] == [arrived] * 96


def a_full_load_is_scanned_a_day_late(shipper, dispatcher, bag_count):
    """The van reports every second, and the bags keep going between it and a depot."""
    van = add_place(dispatcher, f"Van of {bag_count}", "refrigerated_van")
    depot = add_place(dispatcher, f"Depot of {bag_count}", "cold_depot")
    bags = [add_place(dispatcher, f"Bag {n} of {bag_count}", "bag") for n in range(bag_count)]
    inside = f"case when n <= 600 or n / {bag_count} % 2 = 0 then {van} else {depot} end"
    load, [failed] = run_backdated([
        reports(depot, "'cooler_running'", range(1)),
        reports(van, "case n when 600 then 'failure' else 'cooler_running' end", all_day()),
        stows(bags, inside, all_day(every=bag_count)),
        shipped(shipper, bags, consignments=500, allowance=30),
        f"select extract(epoch from {at(600)})::bigint",
    ])

    def deliver(second):
        given = time.strftime("%Y-%m-%dT%H:%M:%S.000Z", time.gmtime(second))
        return given, *call(dispatcher, "/deliveries", {"portions": load, "delivered_at": given})

    _, status, reply = deliver(failed)
    assert (status, reply.get("code")) == (409, "already_charged"), reply
    given, status, reply = deliver(failed + 1)
    assert status == 201 and ids(reply) == load, reply
    assert {(it["delivered_at"], it["warm_minutes"]) for it in reply["portions"]} == {(given, 1)}
    assert ok(shipper, f"/portions/{load[0]}")["legs"][-1]["until"] == given


with running_servers(2):
    shipper, dispatcher = account("shipper"), account("dispatcher")
    for news in ["a failure", "a failure around the bag", "a stow", "a handoff"]:
        timed(news_overtakes_a_delivery, shipper, dispatcher, news)
    timed(a_round_is_scanned_all_at_once, shipper, dispatcher)
    for bag_count in [1, 500]:
        timed(a_full_load_is_scanned_a_day_late, shipper, dispatcher, bag_count)
