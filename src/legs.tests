import server/scenarios { Reply }
import ./scenes {
  at_minute, fail_cooler, mix_up, move, new_account, new_bag, split_up, time_at, with_a_fleet,
}

with scenarios

fn summary(reply: Reply) -> List<Text> {
  List.filled_by(reply.int_at("legs.size"), at => {
    fields = ["portion_id", "warm_seconds", "causes", "remaining_minutes", "is_over_allowance"]
    fields.map(field => reply.json_at("legs.{at}.{field}")).join(" ")
  })
}

test "a shipper sees which legs used up the allowance, along the worst way through a mix" {
  with_a_fleet(it => {
    bag = new_bag("Small bag", 20)
    at_minute(0)
    goods = it.ship(allowance: 30, units: 10)
    at_minute(2)
    _ = move(it.cal, [goods], it.cold_van)
    at_minute(30)
    _ = fail_cooler(it.cal, it.cold_van, time_at(25))
    _ = split_up(it.cal, goods, [4, 6])
    _ = it.cal.post("/places/{bag}/cold-packs", "")
    _ = (move(it.cal, [2], it.depot), move(it.cal, [3], bag))
    at_minute(65)
    _ = move(it.cal, [2, 3], it.dock)
    _ = mix_up(it.cal, [2, 3])
    at_minute(75)

    mixed = it.shown(4)
    expect mixed.int_at("warm_minutes") == 32
    expect summary(mixed) == [
      `1 120 ["no_location"] 28 false`,
      `1 300 ["cooler_failed"] 23 false`,
      `3 900 ["packs_worn_out"] 8 false`,
      `4 600 ["no_cooling"] 0 true`,
    ]
    expect mixed.text_at("legs.2.place_name") == "Small bag"
    expect mixed.text_at("legs.2.from") == "2027-03-01T10:30:00.000Z"
    expect mixed.text_at("legs.2.until") == "2027-03-01T11:05:00.000Z"
    expect summary(it.shown(2)).last() == `2 0 [] 23 false`
    expect new_account("sue", "shipper").get("/portions/4").status() == 404
  })
}
