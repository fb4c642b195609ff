#!/usr/bin/env python3
"""However the records are shaped, a request costs their sum and not their product.

This tries each kind of long cooling log with each shape of large load, on every route that works
out exposure.
"""
from histories import DAY, reports, run_backdated, shipped
from support import account, add_place, ids, ok, running_servers, timed

# An even second before n. Each is reported at once, and many are reported again in no order.
OUTAGE = "case when n < 2 then 0 when n % 2 = 1 then n - 1 else 2 * (62710561 % (n / 2)) end"

# The event, its `since`, its `worn_out_at` and its `until` for the report that's filed at second n
# of the day, and the warm minutes that they come to.
LOGS = {
    "the same repair": ("'cooler_running'", "n", "null", "null", 0),
    "a cooler that comes and goes": ("(array['failure', 'cooler_running'])[n % 2 + 1]", "n", "null", "null", 720),
    "packs that keep wearing out": ("'packs_loaded'", "n", "n + n % 2", "null", 720),
    "ever earlier failures": ("'failure'", f"least(n, {DAY - 1} - n)", "null", "null", 1440),
    "a logger full of outages": (
        "case n when 0 then 'cooler_running' else 'failure' end",
        OUTAGE,
        "null",
        f"case when n > 0 then {OUTAGE} + 1 end",
        720,
    ),
}

# Consignments, the portions of each, and the stays of each portion.
LOADS = [(1, 500, 17), (1, 1, 9_990), (500, 1, 2)]


def add_a_day(shipper, van, log):
    """Returns the portions of each load. They've been in the van all day, and it's now cold.

    They're on trips that are due tomorrow, so that one load's trip doesn't take the others along.
    """
    event, since, worn_out_at, until, _ = log
    return run_backdated([
        reports(van, event, range(DAY), since, worn_out_at, until),
        reports(van, "'cooler_running'", range(DAY, DAY + 1)),
        *(shipped(shipper, [van], *shape, allowance=2000, due=2 * DAY) for shape in LOADS),
    ])


def every_route_answers(shipper, dispatcher, name):
    van = add_place(dispatcher, name, "refrigerated_van")
    warm_minutes = LOGS[name][-1]

    def expect_exposure(portions):
        assert {portion["warm_minutes"] for portion in portions} == {warm_minutes}, name

    for load in add_a_day(shipper, van, LOGS[name]):
        portion = ok(shipper, f"/portions/{load[0]}")
        assert sum(leg["warm_seconds"] for leg in portion["legs"]) == warm_minutes * 60, name
        expect_exposure(ok(shipper, f"/consignments/{portion['consignment_id']}")["portions"])
        expect_exposure(ok(dispatcher, "/dispatch/next-trip?minutes=5")["items"])
        expect_exposure(ok(dispatcher, "/trips", {"portions": load, "carrier_id": van, "minutes": 5})["portions"])
        expect_exposure(ok(dispatcher, "/dispatch/under-way")["items"])
        expect_exposure(ok(dispatcher, "/handoffs", {"portions": load, "place_id": van})["portions"])
        assert ids(ok(dispatcher, "/deliveries", {"portions": load})) == load


with running_servers(1):
    shipper, dispatcher = account("shipper"), account("dispatcher")
    for name in LOGS:
        timed(every_route_answers, shipper, dispatcher, name)
