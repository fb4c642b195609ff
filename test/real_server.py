#!/usr/bin/env python3
"""Runs two copies of the built server on one database, with the largest requests and with races."""
import time
from concurrent.futures import ThreadPoolExecutor

from histories import DAY, reports
from support import account, add_place, call, ids, ok, run_sql, running_servers, timed


def ship(shipper, units):
    return ok(shipper, "/consignments", {"description": "é" * 200, "units": units, "allowance_minutes": 60})


def one_consignment_at_its_limits(shipper, dispatcher, van):
    consignment = ship(shipper, 1_000_000_000)
    parts = ids(ok(dispatcher, "/splits", {"portion": ids(consignment)[0], "units": [2_000_000] * 500}))
    [mixed] = ids(ok(dispatcher, "/mixes", {"portions": parts}))
    too_many = call(dispatcher, "/splits", {"portion": mixed, "units": [2_000_000] * 500})
    assert too_many[0] == 409 and "1,000 portions" in too_many[1]["error"], too_many

    # That makes 1,000 portions and 999 records of where they were, so there's room for 18 trips.
    units = [2_000_000] * 497 + [6_000_000]
    parts = ids(ok(dispatcher, "/splits", {"portion": mixed, "units": units}))
    for _ in range(18):
        ok(dispatcher, "/trips", {"portions": parts, "carrier_id": van, "minutes": 30})
    too_many = call(dispatcher, "/handoffs", {"portions": parts, "place_id": van})
    assert too_many[0] == 409 and "10,000 records" in too_many[1]["error"], too_many

    assert len(ok(dispatcher, "/dispatch/under-way")["items"]) == 100
    assert ok(shipper, f"/portions/{parts[-1]}")["units"] == 6_000_000
    ok(dispatcher, "/deliveries", {"portions": parts})
    portions = ok(shipper, f"/consignments/{consignment['id']}")["portions"]
    assert len(portions) == 1000
    assert sum(portion["units"] for portion in portions if portion["state"] == "delivered") == 10**9


def goods_at_their_quota_hold_up_their_van(shipper, dispatcher, van):
    parts = ids(ok(dispatcher, "/splits", {"portion": ids(ship(shipper, 500))[0], "units": [1] * 500}))
    for _ in range(19):
        ok(dispatcher, "/handoffs", {"portions": parts, "place_id": van})
    ok(dispatcher, "/deliveries", {"portions": parts[1:]})

    trip = {"portions": ids(ship(shipper, 1)), "carrier_id": van, "minutes": 5}
    refused = call(dispatcher, "/trips", trip)
    assert refused[0] == 409 and "10,000 records" in refused[1]["error"], refused
    ok(dispatcher, "/deliveries", {"portions": parts[:1]})
    ok(dispatcher, "/deliveries", {"portions": ids(ok(dispatcher, "/trips", trip))})


def late_news_of_a_thousand_portions(shipper, dispatcher, van):
    [whole] = ids(ship(shipper, 499))
    ok(dispatcher, "/handoffs", {"portions": [whole], "place_id": van})
    time.sleep(1)
    left_at = ok(shipper, f"/portions/{whole}")["legs"][-1]["from"]
    parts = ids(ok(dispatcher, "/splits", {"portion": whole, "units": [1] * 499}))
    time.sleep(1)
    [mixed] = ids(ok(dispatcher, "/mixes", {"portions": parts}))
    parts = ids(ok(dispatcher, "/splits", {"portion": mixed, "units": [1] * 499}))
    ok(dispatcher, "/handoffs", {"portions": parts, "left_at": left_at})

    for part in [parts[0], parts[-1]]:
        legs = ok(shipper, f"/portions/{part}")["legs"]
        assert len(legs) >= 2 and all(leg["causes"] == ["no_location"] for leg in legs), legs
    ok(dispatcher, "/deliveries", {"portions": parts})


def a_full_van(shipper, dispatcher, van):
    with ThreadPoolExecutor(8) as pool:
        load = list(pool.map(lambda _: ids(ship(shipper, 1))[0], range(500)))
    assert ids(ok(dispatcher, "/trips", {"portions": load, "carrier_id": van, "minutes": 90})) == load
    ok(dispatcher, f"/places/{van}/failure", {})
    for path in ["/dispatch/under-way", "/dispatch/next-trip?minutes=90"]:
        assert [item["verdict"] for item in ok(dispatcher, path)["items"]] == ["needs_refrigerated_van"] * 100
    assert call(dispatcher, "/trips", {"portions": load, "carrier_id": van, "minutes": 90})[0] == 409
    ok(dispatcher, "/discards", {"portions": load})


def a_van_that_keeps_reporting(shipper, dispatcher):
    van = add_place(dispatcher, "Chatty van", "refrigerated_van")
    consignment = ship(shipper, 500)
    parts = ids(ok(dispatcher, "/splits", {"portion": ids(consignment)[0], "units": [1] * 500}))
    for _ in range(3):
        ok(dispatcher, "/handoffs", {"portions": parts, "place_id": van})
        time.sleep(1)

    # This saves what a loop of POST /places/:id/repair would, in less time.
    run_sql(reports(van, "'cooler_running'", range(200_000), since=DAY, filed_at=DAY))

    assert len(ok(dispatcher, f"/dispatch/next-trip?minutes=5&place_id={van}")["items"]) == 100
    assert ok(shipper, f"/portions/{parts[0]}")["place_id"] == van
    ok(dispatcher, "/deliveries", {"portions": parts})


def a_bag_that_keeps_reporting(dispatcher):
    bag = add_place(dispatcher, "Chatty bag", "bag", pack_minutes=525_600)
    run_sql(reports(bag, "'failure'", range(50_000), since=DAY - 3600, until=DAY - 60, filed_at=DAY))

    since = time.strftime("%Y-%m-%dT%H:%M:%SZ", time.gmtime(time.time() - 7200))
    assert ok(dispatcher, f"/places/{bag}/cold-packs", {"since": since})["condition"] == "cold"


def both_copies_split_one_portion(shipper, dispatcher):
    for _ in range(10):
        consignment = ship(shipper, 9)

        def split(n):
            return call(dispatcher, "/splits", {"portion": ids(consignment)[0], "units": [n, 9 - n]}, n % 2)[0]

        with ThreadPoolExecutor(8) as pool:
            statuses = sorted(pool.map(split, range(1, 9)))
        assert statuses == [201] + [409] * 7, statuses
        portions = ok(shipper, f"/consignments/{consignment['id']}")["portions"]
        assert sum(portion["units"] for portion in portions if portion["state"] == "open") == 9


def couriers_move_parts_of_one_consignment(shipper, dispatcher, van):
    parts = ids(ok(dispatcher, "/splits", {"portion": ids(ship(shipper, 16))[0], "units": [1] * 16}))

    def work(part):
        for _ in range(5):
            ok(dispatcher, "/handoffs", {"portions": [part], "place_id": van}, part % 2)
        ok(dispatcher, "/deliveries", {"portions": [part]}, part % 2)

    with ThreadPoolExecutor(16) as pool:
        list(pool.map(work, parts))


def couriers_add_drops_to_one_round(shipper, dispatcher):
    van = add_place(dispatcher, "Shared van", "refrigerated_van")
    waiting, *drops = [ids(ship(shipper, 1))[0] for _ in range(97)]
    ok(dispatcher, "/handoffs", {"portions": [waiting], "place_id": van})

    def set_off(drop):
        return ids(ok(dispatcher, "/trips", {"portions": [drop], "carrier_id": van, "minutes": 90}, drop % 2))

    # Whichever trip is first takes the waiting goods along, and the rest leave those on that trip.
    with ThreadPoolExecutor(32) as pool:
        assert sorted(sum(pool.map(set_off, drops), [])) == [waiting] + drops


with running_servers(2):
    shipper, dispatcher = account("shipper"), account("dispatcher")
    van = add_place(dispatcher, "Van", "refrigerated_van")
    timed(one_consignment_at_its_limits, shipper, dispatcher, van)
    timed(goods_at_their_quota_hold_up_their_van, shipper, dispatcher, van)
    timed(late_news_of_a_thousand_portions, shipper, dispatcher, van)
    timed(a_full_van, shipper, dispatcher, van)
    timed(a_van_that_keeps_reporting, shipper, dispatcher)
    timed(a_bag_that_keeps_reporting, dispatcher)
    timed(both_copies_split_one_portion, shipper, dispatcher)
    timed(couriers_move_parts_of_one_consignment, shipper, dispatcher, van)
    timed(couriers_add_drops_to_one_round, shipper, dispatcher)
