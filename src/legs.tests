import server/scenarios
import ./scenes {
  ShownLeg, at_minute, fail_cooler, legs_in, mix_up, move, new_account, new_bag, shown_legs,
  split_up, time_at, with_a_fleet,
}

with scenarios

test "a shipper sees which legs used up the allowance, along the worst way through a mix" {
  with_a_fleet(it => {
    bag = new_bag("Small bag", 20)
    at_minute(0)
    goods = it.ship(allowance: 30, units: 10)
    at_minute(2)
    _ = move(it.cal, [goods], it.cold_van)
    at_minute(30)
    _ = fail_cooler(it.cal, it.cold_van, time_at(25))
    _ = split_up(it.cal, goods, [4, 6])
    _ = it.cal.post("/places/{bag}/cold-packs", "")
    _ = (move(it.cal, [2], it.depot), move(it.cal, [3], bag))
    at_minute(65)
    _ = move(it.cal, [2, 3], it.dock)
    _ = mix_up(it.cal, [2, 3])
    at_minute(75)

    mixed = it.shown(4)
    expect mixed.int_at("warm_minutes") == 32
    expect legs_in(mixed) == [
      "nowhere in nothing, 0 to 2: 120 [no_location]",
      "Cold van in nothing, 2 to 30: 300 [cooler_failed]",
      "Small bag in nothing, 30 to 65: 900 [packs_worn_out]",
      "Dock in nothing, 65 to 75: 600 [no_cooling]",
    ]
    expect shown_legs(mixed)
        .map(leg => (leg.portion_id, leg.remaining_minutes, leg.is_over_allowance))
      == [(1, 28, false), (1, 23, false), (3, 8, false), (4, 0, true)]
    expect mixed.text_at("legs.2.from") == "2027-03-01T10:30:00.000Z"
    expect mixed.text_at("legs.2.until") == "2027-03-01T11:05:00.000Z"

    expect legs_in(it.shown(2)).last() == "Depot in nothing, 30 to 65: 0 []"
    expect shown_legs(it.shown(2)).last()
      is some(ShownLeg { portion_id: 2, remaining_minutes: 23, is_over_allowance: false, .. })
    expect new_account("sue", "shipper").get("/portions/4").status() == 404
  })
}
