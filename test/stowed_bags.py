#!/usr/bin/env python3
"""Goods in stowed bags also cost the sum of their records, and not the product.

A day's history can't be sent through the API, so it's put straight in the database.
"""
from concurrent.futures import ThreadPoolExecutor

from support import DAY, account, at, call, ids, ok, run_backdated, running_servers, timed


def add_place(dispatcher, name, kind):
    packs = {"pack_minutes": 60} if kind == "bag" else {}
    return ok(dispatcher, "/places", {"name": name, "kind": kind, **packs})["id"]


def comes_and_goes(van):
    """It's warm in each even second, and then cold from now on."""
    return f"""
        insert into cooling_report (place_id, event, since, filed_at, filed_by)
        select {van}, case when n % 2 = 0 and n < {DAY} then 'failure' else 'cooler_running' end, {at("n")}, {at("n")}, 1
        from generate_series(0, {DAY}) as n order by n"""


def keeps_wearing_out(bag):
    """It's cold in every third second."""
    return f"""
        insert into cooling_report (place_id, event, since, worn_out_at, filed_at, filed_by)
        select {bag}, 'packs_loaded', {at("n")}, {at("n + 1")}, {at("n")}, 1
        from generate_series(0, {DAY - 1}, 3) as n order by n"""


def stowed(bags, places, every):
    """Each bag goes round these places all day, and ends up in the first."""
    return f"""
        insert into stow (bag_id, inside_id, since, filed_at, filed_by)
        select bag, (array{places})[n / {every} % {len(places)} + 1], {at("n")}, {at("n")}, 1
        from unnest(array{bags}) as bag, generate_series(0, {DAY}, {every}) as n order by n"""


def packed(bags, stays):
    """Selects 500 portions, each a consignment of its own, that have been in these bags all day."""
    since = at(f"n * {DAY // stays}")
    return f"""
        with shipped as (
          insert into consignment (shipper_id, description, units, allowance_minutes)
          select 2, 'ice', 1, 2000 from generate_series(1, 500) returning id),
        packed as (
          insert into portion (consignment_id, units, starts_at) select id, 1, {at(0)} from shipped returning *),
        moved as (
          insert into stay (consignment_id, portion_id, place_id, since, filed_at, filed_by)
          select consignment_id, id, (array{bags})[id % {len(bags)} + 1], {since}, {since}, 1
          from packed, generate_series(0, {stays - 1}) as n order by n)
        select string_agg(id::text, ' ' order by id) from packed"""


def every_route_answers(shipper, dispatcher, bags, van, history, warm_minutes, legs):
    load = [int(id) for id in run_backdated([comes_and_goes(van), *history, packed(bags, stays=20)]).split()]

    def expect_exposure(portions, count):
        assert [(it["warm_minutes"], it["inside_id"]) for it in portions] == [(warm_minutes, van)] * count

    shown = ok(shipper, f"/portions/{load[0]}")["legs"]
    assert sum(leg["warm_seconds"] for leg in shown) == warm_minutes * 60
    assert len(shown) - legs in (0, 1), len(shown)  # A new one begins if the day's last stow was a move.
    expect_exposure(ok(dispatcher, f"/dispatch/next-trip?minutes=5&place_id={van}&in_bags=true")["items"], 100)
    trip = ok(dispatcher, "/trips", {"bags": bags, "carrier_id": van, "minutes": 5})
    assert ids(trip) == load
    expect_exposure(trip["portions"], 500)
    expect_exposure(ok(dispatcher, "/dispatch/under-way")["items"], 100)
    assert ok(dispatcher, f"/places/{bags[0]}/stow", {"place_id": van})["inside_id"] == van
    for bag in bags[1:]:
        ok(dispatcher, f"/places/{bag}/stow", {"place_id": van})
    trip = ok(dispatcher, "/trips", {"portions": load[:1], "carrier_id": van, "minutes": 5})
    assert ids(trip) == load
    expect_exposure(trip["portions"][1:], 499)
    assert ids(ok(dispatcher, "/deliveries", {"portions": load})) == load


def a_bag_and_its_van_keep_reporting(shipper, dispatcher):
    bag, van = add_place(dispatcher, "Chatty bag", "bag"), add_place(dispatcher, "Van 1", "refrigerated_van")
    history = [keeps_wearing_out(bag), stowed([bag], [van], every=DAY)]
    every_route_answers(shipper, dispatcher, [bag], van, history, warm_minutes=480, legs=20)


def a_bag_is_moved_every_second(shipper, dispatcher):
    bag, van = add_place(dispatcher, "Busy bag", "bag"), add_place(dispatcher, "Van 2", "refrigerated_van")
    history = [keeps_wearing_out(bag), stowed([bag], [van, add_place(dispatcher, "Dock", "warm_depot")], every=1)]
    every_route_answers(shipper, dispatcher, [bag], van, history, warm_minutes=960, legs=DAY)


def five_hundred_bags_share_a_van(shipper, dispatcher):
    bags = [add_place(dispatcher, f"Bag {n}", "bag") for n in range(500)]
    van = add_place(dispatcher, "Van 3", "refrigerated_van")
    every_route_answers(shipper, dispatcher, bags, van, [stowed(bags, [van], every=3600)], warm_minutes=720, legs=20)


def both_copies_stow_and_send_one_bag(shipper, dispatcher):
    bag, van = add_place(dispatcher, "Shared bag", "bag"), add_place(dispatcher, "Van 4", "refrigerated_van")
    depot = add_place(dispatcher, "Depot", "cold_depot")
    [goods] = ids(ok(shipper, "/consignments", {"description": "ice", "units": 1, "allowance_minutes": 60}))
    ok(dispatcher, "/handoffs", {"portions": [goods], "place_id": bag})
    requests = [("/trips", {"bags": [bag], "carrier_id": van, "minutes": 5}), (f"/places/{bag}/stow", {"place_id": depot})]

    for _ in range(20):
        with ThreadPoolExecutor(4) as pool:
            statuses = list(pool.map(lambda n: call(dispatcher, *requests[n % 2], n // 2)[0], range(4)))
        assert statuses == [201, 200] * 2, statuses
        shown = ok(shipper, f"/portions/{goods}")
        assert (shown["inside_id"], "due_at" in shown) in [(van, True), (depot, False)], shown


with running_servers(2):
    shipper, dispatcher = account("shipper"), account("dispatcher")
    timed(a_bag_and_its_van_keep_reporting, shipper, dispatcher)
    timed(a_bag_is_moved_every_second, shipper, dispatcher)
    timed(five_hundred_bags_share_a_van, shipper, dispatcher)
    timed(both_copies_stow_and_send_one_bag, shipper, dispatcher)
