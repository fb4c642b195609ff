import server/scenarios { TestClient }
import ./scenes {
  at_minute, fail_cooler, is_refused, move, move_late, naming, new_bag, new_place, time_at,
  with_a_fleet,
}

with scenarios

fn warm_minutes(client: TestClient) -> Int {
  client.get("/consignments/1").int_at("portions.0.warm_minutes")
}

test "warm time adds up across handoffs, and the cold gives none of it back" {
  with_a_fleet(it => {
    goods = it.ship(allowance: 30, units: 12)
    at_minute(4)
    expect move(it.cal, [goods], it.depot).int_at("portions.0.place_id") == it.depot
    at_minute(60)
    expect move(it.cal, [goods], it.dock).int_at("portions.0.warm_minutes") == 4
    at_minute(66)
    _ = move(it.cal, [goods], it.depot)
    at_minute(600)
    expect warm_minutes(it.sam) == 10
    expect move(it.sam, [goods], it.dock).status() == 403
  })
}

test "a bag counts from when its packs wear out, with nobody reporting anything" {
  with_a_fleet(it => {
    bag = new_bag("Small bag", 30)
    at_minute(0)
    _ = it.cal.post("/places/{bag}/cold-packs", "")
    at_minute(10)
    _ = move(it.cal, [it.ship(allowance: 30)], bag)
    at_minute(42)
    expect warm_minutes(it.sam) == 12
    _ = it.cal.post("/places/{bag}/cold-packs", "")
    at_minute(75)
    expect warm_minutes(it.sam) == 15
  })
}

test "the time between leaving one fridge and reaching the next is warm" {
  with_a_fleet(it => {
    other = new_place("Other depot", "cold_depot")
    at_minute(0)
    goods = it.ship(allowance: 30)
    _ = move(it.cal, [goods], it.depot)
    at_minute(20)
    expect is_refused(move_late(it.cal, goods, other, time_at(-1)), "out_of_order")
    expect move_late(it.cal, goods, other, time_at(21)).status() == 400
    expect move_late(it.cal, goods, other, time_at(13)).int_at("portions.0.warm_minutes") == 7

    _ = move(it.cal, [goods], none)
    at_minute(25)
    expect warm_minutes(it.sam) == 12
  })
}

test "delivery stops the count, but a failure that's noticed later still reaches it" {
  with_a_fleet(it => {
    goods = it.ship(allowance: 10)
    _ = move(it.cal, [goods], it.cold_van)
    at_minute(40)
    expect it.cal.post("/deliveries", naming([goods]).finish()).text_at("portions.0.state")
      == "delivered"
    expect is_refused(move(it.cal, [goods], it.cold_van), "not_open")
    expect is_refused(it.cal.post("/discards", naming([goods]).finish()), "not_open")

    at_minute(90)
    _ = fail_cooler(it.cal, it.cold_van, time_at(25))
    _ = it.cal.post("/places/{it.cold_van}/repair", "")
    expect warm_minutes(it.sam) == 15
  })
}

test "a handoff moves all of its portions or none" {
  with_a_fleet(it => {
    (goods, gone) = (it.ship(allowance: 30), it.ship(allowance: 30))
    expect it.cal.post("/discards", naming([gone]).finish()).text_at("portions.0.state")
      == "discarded"
    expect is_refused(move(it.cal, [goods, gone], it.depot), "not_open")
    expect move(it.cal, [goods, 99], it.depot).status() == 404
    expect move(it.cal, [goods], 99).status() == 404
    expect move(it.cal, [goods, goods], it.depot).status() == 400
    expect move(it.cal, [], it.depot).status() == 400
    at_minute(5)
    expect warm_minutes(it.sam) == 5
  })
}

test "setting the clock back doesn't undo warm time that's on record" {
  with_a_fleet(it => {
    goods = it.ship(allowance: 30)
    at_minute(20)
    _ = move(it.cal, [goods], none)
    at_minute(5)
    expect move(it.cal, [goods], it.depot).int_at("portions.0.warm_minutes") == 20
    at_minute(60)
    expect warm_minutes(it.sam) == 20
  })
}
