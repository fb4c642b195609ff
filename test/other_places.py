#!/usr/bin/env python3
"""No request is slowed by the history of places that have nothing to do with it.

Time depends on what else the machine is doing, so this counts the rows that Postgres reads.
"""
import time

from support import DAY, account, at, ids, ok, run_backdated, run_sql, running_servers

VAN, OTHER_VAN, OTHER_BAG, FIRST_BAG = 1, 2, 3, 4
TABLES = "place, cooling_report, stow, consignment, portion, stay"


def reports(place, event, since="n", until="null", count=DAY):
    """SQL for a report in each second n."""
    return f"""
        insert into cooling_report (place_id, event, since, until, filed_at, filed_by)
        select {place}, '{event}', {at(since)}, {at(f"{until}::bigint")}, {at("n")}, 1
        from generate_series(1, {count}) as n order by n"""


def stows(bag, inside, count=DAY):
    return f"""
        insert into stow (bag_id, inside_id, since, filed_at, filed_by)
        select {bag}, {inside}, {at("n")}, {at("n")}, 1 from generate_series(1, {count}) as n order by n"""


def delivered(place, consignments, portions, stays):
    """SQL for some old consignments, the portions of each, and the stays of each portion."""
    return f"""
        with shipped as (
          insert into consignment (shipper_id, description, units, allowance_minutes)
          select 2, 'ice', {portions}, 60 from generate_series(1, {consignments}) returning id),
        packed as (
          insert into portion (consignment_id, units, state, starts_at, ends_at)
          select id, 1, 'delivered', {at(0)}, {at(DAY)} from shipped, generate_series(1, {portions}) returning *)
        insert into stay (consignment_id, portion_id, place_id, since, filed_at, filed_by)
        select consignment_id, id, {place}, {at("n")}, {at("n")}, 1
        from packed, generate_series(1, {stays}) as n order by n"""


HISTORIES = {
    "repairs": [reports(OTHER_VAN, "cooler_running")],
    "outages": [reports(OTHER_VAN, "failure", since="n - 1", until="n")],
    "failures": [reports(OTHER_BAG, "failure")],
    "stows": [stows(OTHER_BAG, OTHER_VAN)],
    "stows of a bag that has left the van": [stows(OTHER_BAG, f"(array[{OTHER_VAN}, {VAN}])[n % 2 + 1]")],
    "logs that are longer and newer than the goods' own": [
        reports(VAN, "cooler_running", count=10_000),
        stows(FIRST_BAG, "null::bigint", count=10_000),
        reports(OTHER_VAN, "cooler_running"),
        stows(OTHER_BAG, OTHER_VAN),
    ],
    "many consignments": [delivered(OTHER_VAN, 30_000, 1, 1)],
    "the van's own past loads": [delivered(VAN, 30_000, 1, 1)],
    "many portions": [delivered(OTHER_VAN, 3, 1000, 10)],
    "many handoffs": [delivered(OTHER_VAN, 3, 1, 10_000)],
}


def start_afresh(bag_count, history):
    """Returns some bags that have never had packs or been stowed. Each has one portion in it."""
    run_backdated([
        f"truncate {TABLES} restart identity",
        "insert into place (name, kind) values ('Van', 'refrigerated_van'), ('Other van', 'refrigerated_van')",
        f"insert into place (name, kind, pack_minutes) select n, 'bag', 60 from generate_series(0, {bag_count}) as n",
        f"""insert into cooling_report (place_id, event, since, filed_at, filed_by)
            select id, 'cooler_running', {at(0)}, {at(0)}, 1 from place where kind <> 'bag'""",
        f"""insert into consignment (shipper_id, description, units, allowance_minutes)
            select 2, 'ice', 2, 60 from generate_series(1, {bag_count})""",
        f"insert into portion (consignment_id, units, starts_at) select id, 2, {at(DAY)} from consignment order by id",
        f"""insert into stay (consignment_id, portion_id, place_id, since, filed_at, filed_by)
            select id, id, {FIRST_BAG} + id - 1, {at(DAY)}, {at(DAY)}, 1 from portion""",
        *history,
        f"analyze {TABLES}",
    ])
    return list(range(FIRST_BAG, FIRST_BAG + bag_count))


def rows_read_so_far():
    """A session only has to report its counts as it ends, so this waits for the others to end."""
    others = """
        select count(*) from pg_stat_activity
        where datname = current_database() and backend_type = 'client backend' and pid <> pg_backend_pid()"""
    for _ in range(600):
        if int(run_sql(others)) == 0:
            return int(run_sql("""
                select (select sum(seq_tup_read) from pg_stat_user_tables)
                  + (select sum(idx_tup_read) from pg_stat_user_indexes)"""))
        time.sleep(0.1)
    raise TimeoutError("the server's sessions haven't ended")


def rows_read(requests, bag_count, history):
    bags = start_afresh(bag_count, history)
    before = rows_read_so_far()
    with running_servers(1):
        requests(bags)
    return rows_read_so_far() - before


def expect_no_slower(requests, bag_count, histories):
    usual = rows_read(requests, bag_count, [])
    counts = {name: rows_read(requests, bag_count, history) for name, history in histories.items()}
    print(f"{requests.__name__} reads {usual} rows, and beside each history {counts}", flush=True)
    assert all(0 < count <= 2 * usual for count in counts.values())


def a_trip_for_the_bags(bags):
    assert len(ok(dispatcher, "/dispatch/next-trip?minutes=5&in_bags=true")["items"]) == 100
    assert len(ids(ok(dispatcher, "/trips", {"bags": bags, "carrier_id": VAN, "minutes": 50}))) == len(bags)
    assert len(ok(dispatcher, "/dispatch/under-way")["items"]) == 100


def seconds_ago(count):
    return time.strftime("%Y-%m-%dT%H:%M:%SZ", time.gmtime(time.time() - count))


def each_route_for_places_and_goods(bags):
    shipped = ok(shipper, "/consignments", {"description": "ice", "units": 2, "allowance_minutes": 60})
    ok(shipper, "/consignments?limit=1")
    ok(dispatcher, "/places", {"name": "Depot", "kind": "cold_depot"})
    ok(dispatcher, "/places")
    ok(dispatcher, f"/places/{VAN}")
    ok(dispatcher, f"/dispatch/next-trip?minutes=5&carrier_id={VAN}&in_bags=true")
    parts = ids(ok(dispatcher, "/splits", {"portion": ids(shipped)[0], "units": [1, 1]}))
    ok(dispatcher, "/handoffs", {"portions": parts, "place_id": VAN})
    loose = ids(ok(dispatcher, "/mixes", {"portions": parts}))
    ok(dispatcher, "/trips", {"portions": loose, "carrier_id": bags[1], "minutes": 5})
    ok(dispatcher, f"/places/{bags[0]}/stow", {"place_id": VAN})
    ok(dispatcher, "/trips", {"portions": loose, "carrier_id": VAN, "minutes": 5})
    bagged = ids(ok(dispatcher, "/trips", {"bags": bags, "carrier_id": VAN, "minutes": 5}))
    ok(dispatcher, f"/dispatch/next-trip?minutes=5&place_id={VAN}")
    ok(dispatcher, "/dispatch/under-way")
    ok(shipper, f"/consignments/{shipped['id']}")
    ok(shipper, f"/portions/{bagged[0]}")
    ok(dispatcher, "/deliveries", {"portions": bagged, "delivered_at": seconds_ago(0)})
    ok(dispatcher, "/discards", {"portions": loose})
    ok(dispatcher, f"/places/{bags[0]}/cold-packs", {"since": seconds_ago(60)})
    ok(dispatcher, f"/places/{VAN}/failure", {})
    ok(dispatcher, f"/places/{VAN}/repair", {})


with running_servers(1):
    shipper, dispatcher = account("shipper"), account("dispatcher")
expect_no_slower(each_route_for_places_and_goods, 3, HISTORIES)
expect_no_slower(a_trip_for_the_bags, 500, {"repairs and stows": HISTORIES["repairs"] + HISTORIES["stows"]})
