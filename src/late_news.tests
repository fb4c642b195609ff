// What couriers learn late is recorded as it happened.
import tasks
import server/scenarios
import ./scenes {
  at_minute, fail_cooler, is_refused, legs_in, load_packs, mix_up, move, move_late, naming, new_bag,
  report_outage, set_clock, set_off, split_up, time_at, with_a_fleet,
}

with scenarios

// ## Goods that left the cold before they were repacked

test "the time on the dock before a split is counted, for both parts and only once" {
  with_a_fleet(it => {
    _ = move(it.cal, [it.ship(allowance: 30, units: 10)], it.depot)
    at_minute(80)
    _ = split_up(it.cal, 1, [4, 6])

    at_minute(85)
    expect move_late(it.cal, 2, it.cold_van, time_at(60)).status() == 201
    (four, six) = (it.shown(2), it.shown(3))
    expect four.int_at("warm_minutes") == 25 and four.int_at("remaining_minutes") == 5
    expect legs_in(four) == [
      "Depot in nothing, 0 to 60: 0 []",
      "nowhere in nothing, 60 to 80: 1200 [no_location]",
      "nowhere in nothing, 80 to 85: 300 [no_location]",
    ]
    expect is_refused(set_off(it.cal, [2], it.plain_van, 20), "trip_too_warm")
    expect six.int_at("warm_minutes") == 20 and six.int_at("place_id") == it.depot

    at_minute(90)
    expect is_refused(move_late(it.cal, 3, it.cold_van, time_at(-1)), "out_of_order")
    expect move_late(it.cal, 3, it.cold_van, time_at(50)).status() == 201
    for (id, minutes) in [(3, 40), (2, 35)] {
      part = it.shown(id)
      expect part.int_at("warm_minutes") == minutes and part.json_at("is_over_allowance") == "true"
    }
  })
}

test "left_at reaches back through a mix, as far as the last handoff of any of its parts" {
  with_a_fleet(it => {
    _ = split_up(it.cal, it.ship(allowance: 30, units: 2), [1, 1])
    _ = move(it.cal, [2], it.depot)
    at_minute(10)
    _ = move(it.cal, [3], it.depot)
    at_minute(30)
    _ = mix_up(it.cal, each([2, 3], [3, 2]))

    at_minute(35)
    expect is_refused(move_late(it.cal, 4, it.cold_van, time_at(5)), "out_of_order")
    mixed = move_late(it.cal, 4, it.cold_van, time_at(15))
    expect mixed.int_at("portions.0.warm_minutes") == 30
    expect mixed.int_at("portions.0.remaining_minutes") == 0
    expect mixed.json_at("portions.0.is_over_allowance") == "false"
  })
}

test "left_at reaches through many repackings, and a part that's been delivered inherits it" {
  with_a_fleet(it => {
    _ = set_off(it.cal, [it.ship(allowance: 30, units: 4)], it.cold_van, minutes: 60)
    at_minute(10)
    _ = split_up(it.cal, 1, [1, 3])
    at_minute(15)
    _ = (it.cal.post("/deliveries", naming([2]).finish()), split_up(it.cal, 3, [1, 1, 1]))
    at_minute(20)
    _ = mix_up(it.cal, [4, 5])

    at_minute(25)
    expect is_refused(move_late(it.cal, 7, it.cold_van, time_at(0) - 1s), "out_of_order")
    expect move_late(it.cal, 7, it.cold_van, time_at(0)).status() == 201

    // A later time from another part takes nothing back.
    expect move_late(it.cal, 6, it.cold_van, time_at(12)).status() == 201
    shown = it.sam.get("/consignments/1")
    expect List.filled_by(7, row => shown.int_at("portions.{row}.warm_minutes"))
      == [10, 10, 15, 20, 20, 25, 25]
    expect legs_in(it.shown(2))
      == ["nowhere in nothing, 0 to 10: 600 [no_location]", "Cold van in nothing, 10 to 15: 0 []"]
  })
}

test "left_at stops at the consignment's start, and at a handoff in the second of a split" {
  with_a_fleet(it => {
    _ = it.ship(allowance: 30, units: 2)
    at_minute(10)
    _ = split_up(it.cal, 1, [1, 1])
    _ = move(it.cal, [3], none)

    at_minute(15)
    expect is_refused(move_late(it.cal, 3, it.cold_van, time_at(10) - 1s), "out_of_order")
    expect is_refused(move_late(it.cal, 2, it.cold_van, time_at(0) - 1s), "out_of_order")
    expect move_late(it.cal, 2, it.cold_van, time_at(0)).int_at("portions.0.warm_minutes") == 15
  })
}

// ## Failures that have ended

test "an outage that's read from a logger hours later only costs its own minutes" {
  with_a_fleet(it => {
    _ = move(it.cal, [it.ship(allowance: 30)], it.depot)

    at_minute(240)
    for _ in 0..2 {
      expect report_outage(it.cal, it.depot, time_at(30), time_at(40)).text_at("condition")
        == "cold"
      expect it.shown(1).int_at("warm_minutes") == 10
      expect legs_in(it.shown(1)) == ["Depot in nothing, 0 to 240: 600 [cooler_failed]"]
    }

    _ = report_outage(it.cal, it.depot, time_at(35), time_at(50))
    expect it.shown(1).int_at("warm_minutes") == 20
  })
}

test "the end of one failure doesn't end another" {
  with_a_fleet(it => {
    _ = move(it.cal, [it.ship(allowance: 30)], it.cold_van)
    at_minute(60)
    _ = it.cal.post("/places/{it.cold_van}/failure", `{}`)

    at_minute(80)
    expect report_outage(it.cal, it.cold_van, time_at(60), time_at(70)).text_at("condition")
      == "cooler_failed"
    expect it.shown(1).int_at("warm_minutes") == 20
    expect is_refused(set_off(it.cal, [1], it.cold_van, minutes: 11), "trip_too_warm")
  })
}

test "a failure's end needs a start, comes after it, and isn't in the future" {
  with_a_fleet(it => {
    at_minute(20)
    spans: List<(Moment?, Moment)> = [
      (none, time_at(10)),
      (time_at(0), time_at(0)),
      (time_at(0), time_at(0) + 999ms),
      (time_at(0), time_at(-60)),
      (time_at(0), time_at(21)),
    ]

    for (since, until) in spans {
      refused = report_outage(it.cal, it.cold_van, since, until)
      expect refused.status() == 400 and refused.text_at("field") == "until"
    }

    expect report_outage(it.cal, it.cold_van, time_at(0), time_at(20)).text_at("condition")
      == "cold"
    expect is_refused(report_outage(it.cal, it.plain_van, time_at(0), time_at(20)), "no_cooler")
  })
}

test "a bag's packs wear out when they would have, after a failure that has ended" {
  with_a_fleet(it => {
    _ = it.cal.post("/places/{it.bag}/cold-packs", "")
    _ = move(it.cal, [it.ship(allowance: 30)], it.bag)

    at_minute(30)
    shown = report_outage(it.cal, it.bag, time_at(10), time_at(20))
    expect shown.text_at("condition") == "cold"
    expect shown.text_at("packs_wear_out_at") == "{time_at(60)}"
    expect is_refused(set_off(it.cal, [1], it.bag, minutes: 51), "trip_too_warm")
    expect set_off(it.cal, [1], it.bag, minutes: 50).status() == 201
  })
}

test "setting the clock back into an outage doesn't get it wrong" {
  with_a_fleet(it => {
    _ = set_off(it.dee, [it.ship(allowance: 10)], it.cold_van, minutes: 60)
    at_minute(30)
    _ = report_outage(it.dee, it.cold_van, time_at(10), time_at(25))

    at_minute(15)
    expect it.dee.get("/dispatch/under-way").text_at("items.0.verdict") == "needs_refrigerated_van"
    expect it.dee.post("/places/{it.cold_van}/repair", "").text_at("condition") == "cold"
    at_minute(40)
    expect it.shown(1).int_at("warm_minutes") == 15
  })
}

// ## Packs that went in a while ago

test "packs that are recorded late wear out on time, and give no minute back" {
  with_a_fleet(it => {
    _ = move(it.cal, [it.ship(allowance: 60)], it.bag)

    at_minute(40)
    expect load_packs(it.cal, it.bag, time_at(0)).text_at("packs_wear_out_at") == "{time_at(60)}"
    expect it.shown(1).int_at("warm_minutes") == 40
    expect is_refused(set_off(it.cal, [1], it.bag, minutes: 41), "trip_too_warm")
    expect set_off(it.cal, [1], it.bag, minutes: 40).status() == 201
  })
}

test "late packs are refused if they've worn out, or if the bag has failed since they went in" {
  with_a_fleet(it => {
    at_minute(10)
    _ = it.cal.post("/places/{it.bag}/failure", `{}`)

    at_minute(20)
    expect is_refused(load_packs(it.cal, it.bag, time_at(-40)), "packs_worn_out")
    expect is_refused(load_packs(it.cal, it.bag, time_at(-40) + 1s), "out_of_order")
    expect is_refused(load_packs(it.cal, it.bag, time_at(0)), "out_of_order")
    expect load_packs(it.cal, it.bag, time_at(21)).status() == 400
    loaded = load_packs(it.cal, it.bag, time_at(15))
    expect loaded.text_at("condition") == "cold"
    expect loaded.text_at("packs_wear_out_at") == "{time_at(75)}"

    // That failure is still in the way after fresh packs, but one that has ended isn't.
    expect is_refused(load_packs(it.cal, it.bag, time_at(10) - 1s), "out_of_order")
    _ = report_outage(it.cal, it.bag, time_at(16), time_at(18))
    expect load_packs(it.cal, it.bag, time_at(10)).text_at("packs_wear_out_at") == "{time_at(70)}"
  })
}

test "late packs go by the clock, even if it has been set back" {
  with_a_fleet(it => {
    bag = new_bag("Small bag", 30)
    at_minute(40)
    _ = it.cal.post("/places/{bag}/cold-packs", "")

    at_minute(20)
    expect load_packs(it.cal, bag, time_at(21)).status() == 400
    expect is_refused(load_packs(it.cal, bag, time_at(10)), "packs_worn_out")
    expect load_packs(it.cal, bag, time_at(15)).text_at("packs_wear_out_at") == "{time_at(45)}"
  })
}

test "only packs take a time, and only a real one" {
  with_a_fleet(it => {
    expect is_refused(load_packs(it.cal, it.cold_van, time_at(-10)), "not_a_bag")
    expect it.cal.post("/places/{it.cold_van}/repair", `{"since":"2027-03-01T09:50:00Z"}`).status()
      == 400
    expect it.cal.post("/places/{it.bag}/cold-packs", `{"since":"noon"}`).text_at("field")
      == "since"
    expect is_refused(
      it.cal.post("/places/{it.bag}/cold-packs", `{"since":"0000-01-01T00:00:00Z"}`),
      "packs_worn_out",
    )
  })
}

test "late packs never hide a failure that's reported at the same time" {
  with_a_fleet(it => {
    at_minute(20)
    (packs, failure) = simulate(
      only: [],
      () => tasks.all(
        () => load_packs(it.cal, it.bag, time_at(0)),
        () => fail_cooler(it.cal, it.bag, time_at(10)),
      ),
    )

    expect failure.status() == 200
    expect packs.status() == 200 or is_refused(packs, "out_of_order")
    expect it.cal.get("/places/{it.bag}").text_at("condition") == "cooler_failed"
  })
}

// ## Logs

test "a depot's log is loaded from the second that the goods arrive" {
  with_a_fleet(it => {
    _ = move(it.cal, [it.ship(allowance: 30)], it.depot)

    // A log that began a second late would begin with this report.
    set_clock(time_at(0) + 1s)
    if each(false, true) { _ = it.cal.post("/places/{it.depot}/repair", "") }
    at_minute(30)
    expect it.shown(1).int_at("warm_minutes") == 0
  })
}
