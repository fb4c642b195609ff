import server/scenarios { TestClient }
import ./scenes {
  at_minute, fail_cooler, is_refused, move, move_late, naming, new_account, new_bag, new_place,
  ship, time_at, with_server,
}

with scenarios

fn warm_minutes(client: TestClient) -> Int {
  client.get("/consignments/1").int_at("portions.0.warm_minutes")
}

test "warm time adds up across handoffs, and the cold gives none of it back" {
  with_server(() => {
    (sam, cal) = (new_account("sam", "shipper"), new_account("cal", "courier"))
    (fridge, dock) = (new_place("Fridge", "cold_depot"), new_place("Dock", "warm_depot"))
    at_minute(0)
    goods = ship(sam, units: 12, allowance: 30)
    at_minute(4)
    expect move(cal, [goods], fridge).int_at("portions.0.place_id") == fridge
    at_minute(60)
    expect move(cal, [goods], dock).int_at("portions.0.warm_minutes") == 4
    at_minute(66)
    _ = move(cal, [goods], fridge)
    at_minute(600)
    expect warm_minutes(sam) == 10
    expect move(sam, [goods], dock).status() == 403
  })
}

test "a bag counts from when its packs wear out, with nobody reporting anything" {
  with_server(() => {
    (sam, cal, bag) =
      (new_account("sam", "shipper"), new_account("cal", "courier"), new_bag("Bag", 30))
    at_minute(0)
    _ = cal.post("/places/{bag}/cold-packs", "")
    at_minute(10)
    _ = move(cal, [ship(sam, units: 1, allowance: 30)], bag)
    at_minute(42)
    expect warm_minutes(sam) == 12
    _ = cal.post("/places/{bag}/cold-packs", "")
    at_minute(75)
    expect warm_minutes(sam) == 15
  })
}

test "the time between leaving one fridge and reaching the next is warm" {
  with_server(() => {
    (sam, cal) = (new_account("sam", "shipper"), new_account("cal", "courier"))
    (north, south) = (new_place("North", "cold_depot"), new_place("South", "cold_depot"))
    at_minute(0)
    goods = ship(sam, units: 1, allowance: 30)
    _ = move(cal, [goods], north)
    at_minute(20)
    expect is_refused(move_late(cal, goods, south, time_at(-1)), "out_of_order")
    expect move_late(cal, goods, south, time_at(21)).status() == 400
    expect move_late(cal, goods, south, time_at(13)).int_at("portions.0.warm_minutes") == 7

    _ = move(cal, [goods], none)
    at_minute(25)
    expect warm_minutes(sam) == 12
  })
}

test "delivery stops the count, but a failure that's noticed later still reaches it" {
  with_server(() => {
    (sam, cal) = (new_account("sam", "shipper"), new_account("cal", "courier"))
    van = new_place("Van", "refrigerated_van")
    at_minute(0)
    goods = ship(sam, units: 1, allowance: 10)
    _ = move(cal, [goods], van)
    at_minute(40)
    expect cal.post("/deliveries", naming([goods]).finish()).text_at("portions.0.state")
      == "delivered"
    expect is_refused(move(cal, [goods], van), "not_open")
    expect is_refused(cal.post("/discards", naming([goods]).finish()), "not_open")

    at_minute(90)
    _ = fail_cooler(cal, van, time_at(25))
    _ = cal.post("/places/{van}/repair", "")
    expect warm_minutes(sam) == 15
  })
}

test "a handoff moves all of its portions or none" {
  with_server(() => {
    (sam, cal) = (new_account("sam", "shipper"), new_account("cal", "courier"))
    fridge = new_place("Fridge", "cold_depot")
    at_minute(0)
    (goods, gone) = (ship(sam, units: 1, allowance: 30), ship(sam, units: 1, allowance: 30))
    expect cal.post("/discards", naming([gone]).finish()).text_at("portions.0.state") == "discarded"
    expect is_refused(move(cal, [goods, gone], fridge), "not_open")
    expect move(cal, [goods, 99], fridge).status() == 404
    expect move(cal, [goods], 99).status() == 404
    expect move(cal, [goods, goods], fridge).status() == 400
    expect move(cal, [], fridge).status() == 400
    at_minute(5)
    expect warm_minutes(sam) == 5
  })
}

test "setting the clock back doesn't undo warm time that's on record" {
  with_server(() => {
    (sam, cal) = (new_account("sam", "shipper"), new_account("cal", "courier"))
    fridge = new_place("Fridge", "cold_depot")
    at_minute(0)
    goods = ship(sam, units: 1, allowance: 30)
    at_minute(20)
    _ = move(cal, [goods], none)
    at_minute(5)
    expect move(cal, [goods], fridge).int_at("portions.0.warm_minutes") == 20
    at_minute(60)
    expect warm_minutes(sam) == 20
  })
}

test "a failure counts from when it's reported, even if the clock has been set back" {
  with_server(() => {
    (sam, cal) = (new_account("sam", "shipper"), new_account("cal", "courier"))
    van = new_place("Van", "refrigerated_van")
    at_minute(30)
    _ = cal.post("/places/{van}/repair", "")
    at_minute(5)
    _ = move(cal, [ship(sam, units: 1, allowance: 10)], van)
    expect cal.post("/places/{van}/failure", `{}`).text_at("condition") == "cooler_failed"
    at_minute(29)
    expect warm_minutes(sam) == 24
  })
}
