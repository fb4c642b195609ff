// Bags set off with the goods that are in them.
import tasks
import server/scenarios
import ./scenes {
  at_minute, each_portion, fail_cooler, is_refused, legs_in, move, move_late, naming, new_account,
  new_bag, send_bags, set_off, ship, split_up, stow, time_at, with_a_fleet,
}

with scenarios

test "a bag only sets off if everyone's goods in it can tolerate the trip" {
  with_a_fleet(it => {
    goods = it.pack_bag()
    sue = new_account("sue", "shipper")
    at_minute(0)
    delicate = ship(sue, units: 1, allowance: 20)
    _ = (move(it.cal, [delicate], it.bag), stow(it.cal, it.bag, it.depot))

    at_minute(50)
    expect is_refused(send_bags(it.cal, [it.bag], it.plain_van, minutes: 31), "trip_too_warm")
    expect it.cal.get("/places/{it.bag}").int_at("inside_id") == it.depot
    expect not it.shown(goods).contains("due_at")

    trip = send_bags(it.cal, [it.bag], it.plain_van, minutes: 30)
    expect trip.status() == 201 and each_portion(trip, "id") == [goods, delicate]
    expect each_portion(trip, "place_id") == [it.bag, it.bag]
    expect each_portion(trip, "inside_id") == [it.plain_van, it.plain_van]
    for at in 0..2 {
      expect trip.text_at("portions.{at}.due_at") == "{time_at(80)}"
    }

    at_minute(80)
    for shown in [it.shown(goods), sue.get("/portions/{delicate}")] {
      expect shown.int_at("warm_minutes") == 20 and shown.json_at("is_over_allowance") == "false"
      expect legs_in(shown).last() == "Bag in Plain van, 50 to 80: 1200 [no_cooling packs_worn_out]"
    }
  })
}

test "a trip has no credit for the depot, and is judged on its van until the bag is stowed" {
  with_a_fleet(it => {
    goods = it.pack_bag()
    _ = stow(it.cal, it.bag, it.depot)
    at_minute(180)
    expect is_refused(set_off(it.cal, [goods], it.bag, minutes: 1), "bag_is_stowed")
    expect is_refused(send_bags(it.cal, [it.bag], none, minutes: 31), "trip_too_warm")
    expect send_bags(it.cal, [it.bag], it.cold_van, minutes: 120).status() == 201
    expect it.under_way() == ["1 until 300: fits"]

    at_minute(210)
    _ = fail_cooler(it.cal, it.cold_van, time_at(210))
    expect it.under_way() == ["1 until 300: needs_refrigerated_van"]

    at_minute(220)
    _ = stow(it.cal, it.bag, it.depot)
    expect it.shown(goods).int_at("warm_minutes") == 10 and not it.shown(goods).contains("due_at")
    expect it.under_way() == []
  })
}

test "a bag with no carrier is stowed inside nothing, and an empty one just moves" {
  with_a_fleet(it => {
    _ = it.pack_bag()
    empty = new_bag("Empty bag", 60)
    _ = stow(it.cal, it.bag, it.depot)
    expect send_bags(it.cal, [empty], it.plain_van, minutes: 999).body == `{"portions":[]}`
    expect it.cal.get("/places/{empty}").int_at("inside_id") == it.plain_van

    trip = send_bags(it.cal, [empty, it.bag], none, minutes: 80)
    expect each_portion(trip, "place_id") == [it.bag] and trip.contains("due_at")
    expect not trip.contains("inside_id") and not it.cal.get("/places").contains("inside_id")
  })
}

test "named portions ride loose and come first, and goods that have left the bag stay behind" {
  with_a_fleet(it => {
    goods = it.pack_bag()
    _ = split_up(it.cal, goods, [1, 1, 1, 1, 1, 5])
    _ = (move(it.cal, [2, 3], it.depot), it.cal.post("/deliveries", naming([4]).finish()))
    expect is_refused(send_bags(it.cal, [it.bag], it.plain_van, 31, [6]), "trip_too_warm")

    trip = send_bags(it.cal, [it.bag], it.plain_van, minutes: 20, portions: [6, 3])
    expect each_portion(trip, "id") == [6, 3, 5, 7]
    expect each_portion(trip, "place_id") == [it.plain_van, it.plain_van, it.bag, it.bag]
  })
}

test "a bag's trip is its goods' own, so they can't have left before it" {
  with_a_fleet(it => {
    goods = it.pack_bag()
    at_minute(20)
    _ = send_bags(it.cal, [it.bag], it.cold_van, minutes: 30)
    expect is_refused(move_late(it.cal, goods, it.depot, time_at(19)), "out_of_order")
    expect is_refused(stow(it.cal, it.bag, it.depot, time_at(19)), "out_of_order")
  })
}

test "a trip needs goods or bags, and bags only go in a van" {
  with_a_fleet(it => {
    goods = it.pack_bag()
    for body in [
      `{"carrier_id":2,"minutes":5}`,
      `{"portions":[1],"minutes":5}`,
      `{"portions":[1],"bags":[4],"minutes":5}`,
      `{"bags":[],"carrier_id":2,"minutes":5}`,
      `{"bags":[4,4],"carrier_id":2,"minutes":5}`,
    ] {
      expect it.cal.post("/trips", body).status() == 400
    }

    _ = stow(it.cal, it.bag, it.depot)
    expect is_refused(send_bags(it.cal, [it.bag], it.depot, minutes: 5), "not_a_carrier")
    expect is_refused(send_bags(it.cal, [it.bag], it.bag, minutes: 5), "bag_in_bag")
    expect is_refused(send_bags(it.cal, [it.bag, it.cold_van], none, minutes: 5), "not_a_bag")
    expect it.shown(goods).int_at("inside_id") == it.depot
  })
}

test "a trip takes up to 500 portions, and a stow any number" {
  set_time_limit(5m)
  with_a_fleet(it => {
    _ = it.pack_bag()
    many = split_up(it.cal, it.ship(allowance: 30, units: 499), List.filled(499, 1))
    _ = move(it.cal, each_portion(many, "id"), it.bag)
    expect send_bags(it.cal, [it.bag], it.cold_van, minutes: 5).int_at("portions.size") == 500

    extra = it.ship(allowance: 30)
    expect is_refused(send_bags(it.cal, [it.bag], it.cold_van, 5, [extra]), "too_many_portions")
    _ = move(it.cal, [extra], it.bag)
    expect is_refused(send_bags(it.cal, [it.bag], it.cold_van, minutes: 5), "too_many_portions")
    expect stow(it.cal, it.bag, it.cold_van).status() == 200
  })
}

test "a bag's trip gives nothing back if the clock has been set back" {
  with_a_fleet(it => {
    goods = it.pack_bag()
    at_minute(80)
    _ = split_up(it.cal, goods, [4, 6])
    at_minute(10)
    trip = send_bags(it.cal, [it.bag], it.cold_van, minutes: 5)
    expect each_portion(trip, "warm_minutes") == [20, 20]
    expect trip.text_at("portions.0.due_at") == "{time_at(85)}"
  })
}

test "a trip in a bag and a stow of that bag never leave it both stowed and under way" {
  with_a_fleet(it => {
    goods = it.pack_bag()
    (trip, stowed) = simulate(
      only: [],
      () => tasks.all(
        () => set_off(it.cal, [goods], it.bag, minutes: 30),
        () => stow(it.cal, it.bag, it.depot),
      ),
    )

    expect stowed.status() == 200
    expect trip.status() == 201 or is_refused(trip, "bag_is_stowed")
    expect not it.shown(goods).contains("due_at")
  })
}

test "goods that are handed into a bag as it sets off either hold it back or aren't on its trip" {
  with_a_fleet(it => {
    goods = it.pack_bag()
    delicate = it.ship(allowance: 5)
    (trip, handoff) = simulate(
      only: [],
      () => tasks.all(
        () => send_bags(it.cal, [it.bag], it.plain_van, minutes: 80),
        () => move(it.cal, [delicate], it.bag),
      ),
    )

    expect handoff.status() == 201
    if handoff.contains("inside_id") {
      expect each_portion(trip, "id") == [goods]
    } else {
      expect is_refused(trip, "trip_too_warm")
    }
  })
}
