#!/usr/bin/env python3
"""No request is slowed by the history of places that have nothing to do with it.

Time depends on what else the machine is doing, so this counts the rows that Postgres reads.
"""
import time

from histories import DAY, in_turn, reports, run_backdated, shipped, stows
from support import account, add_place, ids, ok, run_sql, running_servers

VAN, OTHER_VAN, OTHER_BAG, FIRST_BAG = 1, 2, 3, 4
TABLES = "place, cooling_report, stow, consignment, portion, stay"


def other_histories():
    day, morning = range(1, DAY + 1), range(1, 10_001)
    return {
        "repairs": [reports(OTHER_VAN, "'cooler_running'", day)],
        "outages": [reports(OTHER_VAN, "'failure'", day, since="n - 1", until="n")],
        "failures": [reports(OTHER_BAG, "'failure'", day)],
        "stows": [stows([OTHER_BAG], OTHER_VAN, day)],
        "stows of a bag that has left the van": [stows([OTHER_BAG], in_turn([OTHER_VAN, VAN], "n"), day)],
        "logs that are longer and newer than the goods' own": [
            reports(VAN, "'cooler_running'", morning),
            stows([FIRST_BAG], "null", morning),
            reports(OTHER_VAN, "'cooler_running'", day),
            stows([OTHER_BAG], OTHER_VAN, day),
        ],
        "many consignments": [shipped(shipper, [OTHER_VAN], consignments=30_000, is_delivered=True)],
        "the van's own past loads": [shipped(shipper, [VAN], consignments=30_000, is_delivered=True)],
        "many portions": [shipped(shipper, [OTHER_VAN], consignments=3, portions=1000, stays=10, is_delivered=True)],
        "many handoffs": [shipped(shipper, [OTHER_VAN], consignments=3, stays=10_000, is_delivered=True)],
    }


def start_afresh(bag_count, history):
    """Returns some bags that have never had packs or been stowed. Each has one portion in it."""
    bags = list(range(FIRST_BAG, FIRST_BAG + bag_count))
    run_backdated([
        f"truncate {TABLES} restart identity",
        "insert into place (name, kind) values ('Van', 'refrigerated_van'), ('Other van', 'refrigerated_van')",
        f"insert into place (name, kind, pack_minutes) select n, 'bag', 60 from generate_series(0, {bag_count}) as n",
        *(reports(van, "'cooler_running'", range(1)) for van in [VAN, OTHER_VAN]),
        shipped(shipper, bags, consignments=bag_count, starts=DAY),
        *history,
        f"analyze {TABLES}",
    ])
    return bags


def rows_read_so_far():
    """A session only has to report its counts as it ends, so this waits for the others to end."""
    others = """
        select count(*) from pg_stat_activity
        where datname = current_database() and backend_type = 'client backend' and pid <> pg_backend_pid()"""
    for _ in range(600):
        if int(run_sql(others)) == 0:
            return int(run_sql("""
                select (select sum(seq_tup_read) from pg_stat_user_tables)
                  + (select sum(idx_tup_read) from pg_stat_user_indexes)"""))
        time.sleep(0.1)
    raise TimeoutError("the server's sessions haven't ended")


def rows_read(requests, bag_count, history):
    bags = start_afresh(bag_count, history)
    before = rows_read_so_far()
    with running_servers(1):
        requests(bags)
    return rows_read_so_far() - before


def expect_no_slower(requests, bag_count, histories):
    usual = rows_read(requests, bag_count, [])
    counts = {name: rows_read(requests, bag_count, history) for name, history in histories.items()}
    print(f"{requests.__name__} reads {usual} rows, and beside each history {counts}", flush=True)
    assert all(0 < count <= 2 * usual for count in counts.values())


def a_trip_for_the_bags(bags):
    assert len(ok(dispatcher, "/dispatch/next-trip?minutes=5&in_bags=true")["items"]) == 100
    assert len(ids(ok(dispatcher, "/trips", {"bags": bags, "carrier_id": VAN, "minutes": 50}))) == len(bags)
    assert len(ok(dispatcher, "/dispatch/under-way")["items"]) == 100


def seconds_ago(count):
    return time.strftime("%Y-%m-%dT%H:%M:%SZ", time.gmtime(time.time() - count))


def each_route_for_places_and_goods(bags):
    shipped = ok(shipper, "/consignments", {"description": "ice", "units": 2, "allowance_minutes": 60})
    ok(shipper, "/consignments?limit=1")
    add_place(dispatcher, "Depot", "cold_depot")
    ok(dispatcher, "/places")
    ok(dispatcher, f"/places/{VAN}")
    ok(dispatcher, f"/dispatch/next-trip?minutes=5&carrier_id={VAN}&in_bags=true")
    parts = ids(ok(dispatcher, "/splits", {"portion": ids(shipped)[0], "units": [1, 1]}))
    ok(dispatcher, "/handoffs", {"portions": parts, "place_id": VAN})
    loose = ids(ok(dispatcher, "/mixes", {"portions": parts}))
    ok(dispatcher, "/trips", {"portions": loose, "carrier_id": bags[1], "minutes": 5})
    ok(dispatcher, f"/places/{bags[0]}/stow", {"place_id": VAN})
    ok(dispatcher, "/trips", {"portions": loose, "carrier_id": VAN, "minutes": 5})
    bagged = ids(ok(dispatcher, "/trips", {"bags": bags, "carrier_id": VAN, "minutes": 5}))
    ok(dispatcher, f"/dispatch/next-trip?minutes=5&place_id={VAN}")
    ok(dispatcher, "/dispatch/under-way")
    ok(shipper, f"/consignments/{shipped['id']}")
    ok(shipper, f"/portions/{bagged[0]}")
    ok(dispatcher, "/deliveries", {"portions": bagged, "delivered_at": seconds_ago(0)})
    ok(dispatcher, "/discards", {"portions": loose})
    ok(dispatcher, f"/places/{bags[0]}/cold-packs", {"since": seconds_ago(60)})
    ok(dispatcher, f"/places/{VAN}/failure", {})
    ok(dispatcher, f"/places/{VAN}/repair", {})


with running_servers(1):
    shipper, dispatcher = account("shipper"), account("dispatcher")
others = other_histories()
expect_no_slower(each_route_for_places_and_goods, 3, others)
expect_no_slower(a_trip_for_the_bags, 500, {"repairs and stows": others["repairs"] + others["stows"]})
