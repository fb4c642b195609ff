#!/usr/bin/env python3
"""However the records are shaped, a request costs their sum and not their product.

This tries each kind of long cooling log with each shape of large load, on every route that works
out exposure. A day's history can't be sent through the API, so it's put straight in the database.
"""
from support import DAY, account, at, ids, ok, run_backdated, running_servers, timed

# An even second before n. Each is reported at once, and many are reported again in no order.
OUTAGE = "case when n < 2 then 0 when n % 2 = 1 then n - 1 else 2 * (62710561 % (n / 2)) end"

# The event, its `since`, its `worn_out_at` and its `until` for the report that's filed at second n
# of the day, and the warm minutes that they come to.
LOGS = {
    "the same repair": ("'cooler_running'", "n", "null", "null", 0),
    "a cooler that comes and goes": ("(array['failure', 'cooler_running'])[n % 2 + 1]", "n", "null", "null", 720),
    "packs that keep wearing out": ("'packs_loaded'", "n", "n + n % 2", "null", 720),
    "ever earlier failures": ("'failure'", f"least(n, {DAY - 1} - n)", "null", "null", 1440),
    "a logger full of outages": (
        "case n when 0 then 'cooler_running' else 'failure' end",
        OUTAGE,
        "null",
        f"case when n > 0 then {OUTAGE} + 1 end",
        720,
    ),
}

# Consignments, the portions of each, and the stays of each portion.
LOADS = [(1, 500, 17), (1, 1, 9_990), (500, 1, 2)]


def add_a_day(shipper_id, van, log):
    """Returns the portions of each load. They've been in the van all day, and it's now cold.

    They're on trips that are due tomorrow, so that one load's trip doesn't take the others along.
    """
    event, since, worn_out_at, until, _ = log
    statements = [
        f"""insert into cooling_report (place_id, event, since, worn_out_at, until, filed_at, filed_by)
            select {van}, {event}, {at(since)}, {at(f"{worn_out_at}::bigint")}, {at(f"{until}::bigint")}, {at("n")}, 1
            from generate_series(0, {DAY - 1}) as n order by n""",
        f"""insert into cooling_report (place_id, event, since, filed_at, filed_by)
            values ({van}, 'cooler_running', {at(DAY)}, {at(DAY)}, 1)""",
    ]
    for consignments, portions, stays in LOADS:
        since = at(f"n * {DAY // stays}")
        statements.append(f"""
            with shipped as (
              insert into consignment (shipper_id, description, units, allowance_minutes)
              select {shipper_id}, 'ice', {portions}, 2000 from generate_series(1, {consignments})
              returning id),
            packed as (
              insert into portion (consignment_id, units, starts_at)
              select id, 1, {at(0)} from shipped, generate_series(1, {portions}) returning *),
            moved as (
              insert into stay (consignment_id, portion_id, place_id, due_at, since, filed_at, filed_by)
              select consignment_id, id, {van}, {at(2 * DAY)}, {since}, {since}, 1
              from packed, generate_series(0, {stays - 1}) as n order by n)
            select string_agg(id::text, ' ') from packed""")

    lines = run_backdated(statements).splitlines()
    return [[int(id) for id in line.split()] for line in lines]


def every_route_answers(shipper, dispatcher, name):
    van = ok(dispatcher, "/places", {"name": name, "kind": "refrigerated_van"})["id"]
    warm_minutes = LOGS[name][-1]

    def expect_exposure(portions):
        assert {portion["warm_minutes"] for portion in portions} == {warm_minutes}, name

    for load in add_a_day(2, van, LOGS[name]):
        portion = ok(shipper, f"/portions/{load[0]}")
        assert sum(leg["warm_seconds"] for leg in portion["legs"]) == warm_minutes * 60, name
        expect_exposure(ok(shipper, f"/consignments/{portion['consignment_id']}")["portions"])
        expect_exposure(ok(dispatcher, "/dispatch/next-trip?minutes=5")["items"])
        expect_exposure(ok(dispatcher, "/trips", {"portions": load, "carrier_id": van, "minutes": 5})["portions"])
        expect_exposure(ok(dispatcher, "/dispatch/under-way")["items"])
        expect_exposure(ok(dispatcher, "/handoffs", {"portions": load, "place_id": van})["portions"])
        assert ids(ok(dispatcher, "/deliveries", {"portions": load})) == load


with running_servers(1):
    shipper, dispatcher = account("shipper"), account("dispatcher")
    for name in LOGS:
        timed(every_route_answers, shipper, dispatcher, name)
