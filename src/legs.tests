import server/scenarios { Reply }
import ./scenes {
  at_minute, fail_cooler, mix_up, move, new_account, new_bag, new_place, ship, split_up, time_at,
  with_server,
}

with scenarios

fn summary(reply: Reply) -> List<Text> {
  List.filled_by(reply.int_at("legs.size"), at => {
    fields = ["portion_id", "warm_seconds", "causes", "remaining_minutes", "is_over_allowance"]
    fields.map(field => reply.json_at("legs.{at}.{field}")).join(" ")
  })
}

test "a shipper sees which legs used up the allowance, along the worst way through a mix" {
  with_server(() => {
    (sam, cal) = (new_account("sam", "shipper"), new_account("cal", "courier"))
    (fridge, dock) = (new_place("Fridge", "cold_depot"), new_place("Dock", "warm_depot"))
    (van, bag) = (new_place("Van", "refrigerated_van"), new_bag("Bag", 20))
    at_minute(0)
    goods = ship(sam, units: 10, allowance: 30)
    at_minute(2)
    _ = move(cal, [goods], van)
    at_minute(30)
    _ = fail_cooler(cal, van, time_at(25))
    _ = split_up(cal, goods, [4, 6])
    _ = cal.post("/places/{bag}/cold-packs", "")
    _ = (move(cal, [2], fridge), move(cal, [3], bag))
    at_minute(65)
    _ = move(cal, [2, 3], dock)
    _ = mix_up(cal, [2, 3])
    at_minute(75)

    mixed = sam.get("/portions/4")
    expect mixed.int_at("warm_minutes") == 32
    expect summary(mixed) == [
      `1 120 ["no_location"] 28 false`,
      `1 300 ["cooler_failed"] 23 false`,
      `3 900 ["packs_worn_out"] 8 false`,
      `4 600 ["no_cooling"] 0 true`,
    ]
    expect mixed.text_at("legs.2.place_name") == "Bag"
    expect mixed.text_at("legs.2.from") == "2027-03-01T10:30:00.000Z"
    expect mixed.text_at("legs.2.until") == "2027-03-01T11:05:00.000Z"
    expect summary(sam.get("/portions/2")).last() == `2 0 [] 23 false`
    expect new_account("sue", "shipper").get("/portions/4").status() == 404
  })
}
