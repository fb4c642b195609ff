import server/scenarios
import ./scenes {
  at_minute, fail_cooler, is_refused, move, naming, new_bag, new_place, set_off, stow, time_at,
  with_a_fleet,
}

with scenarios

test "a dispatcher learns which goods need a refrigerated van for the next trip" {
  with_a_fleet(it => {
    bag = new_bag("Small bag", 25)
    at_minute(0)
    for allowance in [50, 25, 10, 9, 99] { _ = it.ship(allowance) }
    at_minute(10)
    _ = move(it.dee, [2, 3], it.depot)
    _ = it.dee.post("/deliveries", naming([5]).finish())
    _ = it.dee.post("/places/{bag}/cold-packs", "")

    expect it.next_trip("minutes=40")
      == ["1: fits", "2: needs_refrigerated_van", "3: needs_refrigerated_van", "4: over_allowance"]
    expect it.next_trip("minutes=40&carrier_id={bag}&place_id={it.depot}")
      == ["2: fits", "3: needs_refrigerated_van"]

    next = it.dee.get("/dispatch/next-trip?minutes=40&limit=3").text_at("next")
    expect it.next_trip("minutes=40&after={next}") == ["4: over_allowance"]
    expect it.dee.get("/dispatch/next-trip").status() == 400
    expect it.cal.get("/dispatch/next-trip?minutes=40").status() == 403
  })
}

test "when a cooler fails on the road, a dispatcher learns which goods won't make it" {
  with_a_fleet(it => {
    for allowance in [40, 39, 5, 99] { _ = it.ship(allowance) }
    _ = set_off(it.dee, [1, 2, 3], it.cold_van, minutes: 60)
    at_minute(30)
    expect it.under_way() == ["1 until 60: fits", "2 until 60: fits", "3 until 60: fits"]

    _ = fail_cooler(it.dee, it.cold_van, time_at(20))
    expect it.under_way()
      == ["1 until 60: fits", "2 until 60: needs_refrigerated_van", "3 until 60: over_allowance"]

    _ = set_off(it.dee, [2], new_place("Spare", "refrigerated_van"), minutes: 20)
    _ = move(it.dee, [3], none)
    at_minute(51)
    expect it.under_way() == ["1 until 60: fits", "2 until 50: overdue"]
  })
}

test "a trip is judged on its carrier's whole log, even if the clock has been set back" {
  with_a_fleet(it => {
    _ = set_off(it.dee, [it.ship(allowance: 10)], it.cold_van, minutes: 60)
    at_minute(30)
    _ = it.dee.post("/places/{it.cold_van}/repair", "")

    at_minute(5)  // The van was cold before that report, too.
    expect it.under_way() == ["1 until 60: fits"]
    expect it.next_trip("minutes=60&carrier_id={it.cold_van}") == ["1 until 60: fits"]
    expect set_off(it.dee, [1], it.cold_van, minutes: 60).status() == 201
  })
}

test "a place that doesn't exist isn't shown as one where nothing needs a van" {
  with_a_fleet(it => {
    empty = new_place("Yard", "warm_depot")
    _ = move(it.dee, [it.ship(allowance: 5)], it.dock)
    expect it.next_trip("minutes=40&place_id={empty}") == []
    expect it.dee.get("/dispatch/next-trip?minutes=40&place_id=11").status() == 404
  })
}

// ## Goods in bags

test "goods in a depot's bags are listed with its loose ones, and can be judged in their bags" {
  with_a_fleet(it => {
    _ = it.pack_bag()
    _ = stow(it.cal, it.bag, it.depot)
    _ = move(it.cal, [it.ship(allowance: 30)], it.depot)
    at_minute(30)
    (asked, needs) = ("place_id={it.depot}&carrier_id={it.plain_van}", "needs_refrigerated_van")
    expect it.next_trip("{asked}&minutes=60") == ["1: {needs}", "2: {needs}"]
    expect it.next_trip("{asked}&minutes=60&in_bags=false") == ["1: {needs}", "2: {needs}"]
    expect it.next_trip("{asked}&minutes=60&in_bags=true") == ["1: fits", "2: {needs}"]
    expect it.next_trip("{asked}&minutes=61&in_bags=true") == ["1: {needs}", "2: {needs}"]
    expect it.next_trip("minutes=60&in_bags=true") == ["1: fits", "2: {needs}"]
    expect it.next_trip("minutes=5&place_id={it.bag}") == ["1: fits"]
    expect it.next_trip("minutes=5&place_id={it.cold_van}") == []
  })
}

test "a stowed bag as the next trip's carrier is judged on its own packs, and can't take bags" {
  with_a_fleet(it => {
    _ = it.pack_bag()
    _ = stow(it.cal, it.bag, it.depot)
    at_minute(30)
    expect it.next_trip("carrier_id={it.bag}&minutes=60") == ["1: fits"]
    expect it.next_trip("carrier_id={it.bag}&minutes=61") == ["1: needs_refrigerated_van"]
    path = "/dispatch/next-trip?minutes=5&in_bags=true"
    expect is_refused(it.dee.get("{path}&carrier_id={it.bag}"), "bag_in_bag")
    expect is_refused(it.dee.get("{path}&carrier_id={it.depot}"), "not_a_carrier")
  })
}
