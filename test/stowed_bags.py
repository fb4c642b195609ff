#!/usr/bin/env python3
"""Goods in stowed bags also cost the sum of their records, and not the product."""
from concurrent.futures import ThreadPoolExecutor

from histories import DAY, all_day, in_turn, reports, run_backdated, shipped, stows
from support import account, add_place, call, ids, ok, running_servers, timed


def comes_and_goes(van):
    """It's warm in each even second, and then cold from now on."""
    return reports(van, f"case when n % 2 = 0 and n < {DAY} then 'failure' else 'cooler_running' end", all_day())


def keeps_wearing_out(bag):
    """It's cold in every third second."""
    return reports(bag, "'packs_loaded'", range(0, DAY, 3), worn_out_at="n + 1")


def stowed(bags, places, every):
    """Each bag goes round these places all day, and ends up in the first."""
    return stows(bags, in_turn(places, f"n / {every}"), all_day(every))


def every_route_answers(shipper, dispatcher, bags, van, history, warm_minutes, legs):
    goods = shipped(shipper, bags, consignments=500, stays=20, allowance=2000)
    [load] = run_backdated([comes_and_goes(van), *history, goods])

    def expect_exposure(portions, count):
        assert [(it["warm_minutes"], it["inside_id"]) for it in portions] == [(warm_minutes, van)] * count

    shown = ok(shipper, f"/portions/{load[0]}")["legs"]
    assert sum(leg["warm_seconds"] for leg in shown) == warm_minutes * 60
    assert len(shown) - legs in (0, 1), len(shown)  # A new one begins if the day's last stow was a move.
    expect_exposure(ok(dispatcher, f"/dispatch/next-trip?minutes=5&place_id={van}&in_bags=true")["items"], 100)
    trip = ok(dispatcher, "/trips", {"bags": bags, "carrier_id": van, "minutes": 5})
    assert ids(trip) == load
    expect_exposure(trip["portions"], 500)
    expect_exposure(ok(dispatcher, "/dispatch/under-way")["items"], 100)
    assert ok(dispatcher, f"/places/{bags[0]}/stow", {"place_id": van})["inside_id"] == van
    for bag in bags[1:]:
        ok(dispatcher, f"/places/{bag}/stow", {"place_id": van})
    trip = ok(dispatcher, "/trips", {"portions": load[:1], "carrier_id": van, "minutes": 5})
    assert ids(trip) == load
    expect_exposure(trip["portions"][1:], 499)
    assert ids(ok(dispatcher, "/deliveries", {"portions": load})) == load


def a_bag_and_its_van_keep_reporting(shipper, dispatcher):
    bag, van = add_place(dispatcher, "Chatty bag", "bag"), add_place(dispatcher, "Van 1", "refrigerated_van")
    history = [keeps_wearing_out(bag), stowed([bag], [van], every=DAY)]
    every_route_answers(shipper, dispatcher, [bag], van, history, warm_minutes=480, legs=20)


def a_bag_is_moved_every_second(shipper, dispatcher):
    bag, van = add_place(dispatcher, "Busy bag", "bag"), add_place(dispatcher, "Van 2", "refrigerated_van")
    history = [keeps_wearing_out(bag), stowed([bag], [van, add_place(dispatcher, "Dock", "warm_depot")], every=1)]
    every_route_answers(shipper, dispatcher, [bag], van, history, warm_minutes=960, legs=DAY)


def five_hundred_bags_share_a_van(shipper, dispatcher):
    bags = [add_place(dispatcher, f"Bag {n}", "bag") for n in range(500)]
    van = add_place(dispatcher, "Van 3", "refrigerated_van")
    every_route_answers(shipper, dispatcher, bags, van, [stowed(bags, [van], every=3600)], warm_minutes=720, legs=20)


def both_copies_stow_and_send_one_bag(shipper, dispatcher):
    bag, van = add_place(dispatcher, "Shared bag", "bag"), add_place(dispatcher, "Van 4", "refrigerated_van")
    depot = add_place(dispatcher, "Depot", "cold_depot")
    [goods] = ids(ok(shipper, "/consignments", {"description": "ice", "units": 1, "allowance_minutes": 60}))
    ok(dispatcher, "/handoffs", {"portions": [goods], "place_id": bag})
    requests = [("/trips", {"bags": [bag], "carrier_id": van, "minutes": 5}), (f"/places/{bag}/stow", {"place_id": depot})]

    for _ in range(20):
        with ThreadPoolExecutor(4) as pool:
            statuses = list(pool.map(lambda n: call(dispatcher, *requests[n % 2], n // 2)[0], range(4)))
        assert statuses == [201, 200] * 2, statuses
        shown = ok(shipper, f"/portions/{goods}")
        assert (shown["inside_id"], "due_at" in shown) in [(van, True), (depot, False)], shown


with running_servers(2):
    shipper, dispatcher = account("shipper"), account("dispatcher")
    timed(a_bag_and_its_van_keep_reporting, shipper, dispatcher)
    timed(a_bag_is_moved_every_second, shipper, dispatcher)
    timed(five_hundred_bags_share_a_van, shipper, dispatcher)
    timed(both_copies_stow_and_send_one_bag, shipper, dispatcher)
