// A handoff's `left_at` reaches back through the splits and mixes that its goods came from.
import server/scenarios
import ./scenes {
  at_minute, is_refused, legs_in, mix_up, move, move_late, naming, set_off, split_up, time_at,
  with_a_fleet,
}

with scenarios

test "the time on the dock before a split is counted, for both parts and only once" {
  with_a_fleet(it => {
    _ = move(it.cal, [it.ship(allowance: 30, units: 10)], it.depot)
    at_minute(80)
    _ = split_up(it.cal, 1, [4, 6])

    at_minute(85)
    expect move_late(it.cal, 2, it.cold_van, time_at(60)).status() == 201
    (four, six) = (it.shown(2), it.shown(3))
    expect four.int_at("warm_minutes") == 25 and four.int_at("remaining_minutes") == 5
    expect legs_in(four) == [
      "Depot in nothing, 0 to 60: 0 []",
      "nowhere in nothing, 60 to 80: 1200 [no_location]",
      "nowhere in nothing, 80 to 85: 300 [no_location]",
    ]
    expect is_refused(set_off(it.cal, [2], it.plain_van, 20), "trip_too_warm")
    expect six.int_at("warm_minutes") == 20 and six.int_at("place_id") == it.depot

    at_minute(90)
    expect is_refused(move_late(it.cal, 3, it.cold_van, time_at(-1)), "out_of_order")
    expect move_late(it.cal, 3, it.cold_van, time_at(50)).status() == 201
    for (id, minutes) in [(3, 40), (2, 35)] {
      part = it.shown(id)
      expect part.int_at("warm_minutes") == minutes and part.json_at("is_over_allowance") == "true"
    }
  })
}

test "left_at reaches back through a mix, as far as the last handoff of any of its parts" {
  with_a_fleet(it => {
    _ = split_up(it.cal, it.ship(allowance: 30, units: 2), [1, 1])
    _ = move(it.cal, [2], it.depot)
    at_minute(10)
    _ = move(it.cal, [3], it.depot)
    at_minute(30)
    _ = mix_up(it.cal, each([2, 3], [3, 2]))

    at_minute(35)
    expect is_refused(move_late(it.cal, 4, it.cold_van, time_at(5)), "out_of_order")
    mixed = move_late(it.cal, 4, it.cold_van, time_at(15))
    expect mixed.int_at("portions.0.warm_minutes") == 30
    expect mixed.int_at("portions.0.remaining_minutes") == 0
    expect mixed.json_at("portions.0.is_over_allowance") == "false"
  })
}

test "left_at reaches through many repackings, and a part that's been delivered inherits it" {
  with_a_fleet(it => {
    _ = set_off(it.cal, [it.ship(allowance: 30, units: 4)], it.cold_van, minutes: 60)
    at_minute(10)
    _ = split_up(it.cal, 1, [1, 3])
    at_minute(15)
    _ = (it.cal.post("/deliveries", naming([2]).finish()), split_up(it.cal, 3, [1, 1, 1]))
    at_minute(20)
    _ = mix_up(it.cal, [4, 5])

    at_minute(25)
    expect is_refused(move_late(it.cal, 7, it.cold_van, time_at(0) - 1s), "out_of_order")
    expect move_late(it.cal, 7, it.cold_van, time_at(0)).status() == 201

    // A later time from another part takes nothing back.
    expect move_late(it.cal, 6, it.cold_van, time_at(12)).status() == 201
    shown = it.sam.get("/consignments/1")
    expect List.filled_by(7, row => shown.int_at("portions.{row}.warm_minutes"))
      == [10, 10, 15, 20, 20, 25, 25]
    expect legs_in(it.shown(2))
      == ["nowhere in nothing, 0 to 10: 600 [no_location]", "Cold van in nothing, 10 to 15: 0 []"]
  })
}

test "left_at stops at the consignment's start, and at a handoff in the second of a split" {
  with_a_fleet(it => {
    _ = it.ship(allowance: 30, units: 2)
    at_minute(10)
    _ = split_up(it.cal, 1, [1, 1])
    _ = move(it.cal, [3], none)

    at_minute(15)
    expect is_refused(move_late(it.cal, 3, it.cold_van, time_at(10) - 1s), "out_of_order")
    expect is_refused(move_late(it.cal, 2, it.cold_van, time_at(0) - 1s), "out_of_order")
    expect move_late(it.cal, 2, it.cold_van, time_at(0)).int_at("portions.0.warm_minutes") == 15
  })
}
