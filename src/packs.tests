// Bags get cold packs, which wear out.
import tasks
import server/scenarios
import ./scenes {
  at_minute, fail_cooler, is_refused, load_packs, move, new_bag, report_outage, set_clock, set_off,
  time_at, with_a_fleet,
}

with scenarios

test "a bag is cold from when its packs go in until they wear out" {
  with_a_fleet(it => {
    bag = new_bag("Small bag", 30)
    expect it.cal.get("/places/{bag}").text_at("condition") == "no_cooling"

    at_minute(0)
    loaded = it.cal.post("/places/{bag}/cold-packs", "")
    expect loaded.text_at("packs_wear_out_at") == "2027-03-01T10:30:00.000Z"
    set_clock(time_at(30) - 1s)
    expect it.cal.get("/places/{bag}").text_at("condition") == "cold"
    at_minute(30)
    expect it.cal.get("/places/{bag}").text_at("condition") == "packs_worn_out"
  })
}

test "packs last no longer because the clock has been set back" {
  with_a_fleet(it => {
    bag = new_bag("Small bag", 30)
    at_minute(40)
    _ = it.cal.post("/places/{bag}/cold-packs", "")
    minute = each(5, 20)
    at_minute(minute)
    expect it.cal.post("/places/{bag}/cold-packs", "").text_at("packs_wear_out_at")
      == "{time_at(minute + 30)}"
  })
}

// ## Packs that went in a while ago

test "packs that went in a while ago aren't taken for fresh ones" {
  with_a_fleet(it => {
    at_minute(50)
    expect it.cal.post("/places/{it.bag}/cold-packs", `{"since":"2027-03-01T10:00:00Z"}`).status()
      == 200
    goods = it.ship(allowance: 10)
    expect is_refused(set_off(it.cal, [goods], it.bag, minutes: 60), "trip_too_warm")
  })
}

test "packs that are recorded late wear out on time, and give no minute back" {
  with_a_fleet(it => {
    _ = move(it.cal, [it.ship(allowance: 60)], it.bag)

    at_minute(40)
    expect load_packs(it.cal, it.bag, time_at(0)).text_at("packs_wear_out_at") == "{time_at(60)}"
    expect it.shown(1).int_at("warm_minutes") == 40
    expect is_refused(set_off(it.cal, [1], it.bag, minutes: 41), "trip_too_warm")
    expect set_off(it.cal, [1], it.bag, minutes: 40).status() == 201
  })
}

test "late packs are refused if they've worn out, or if the bag has failed since they went in" {
  with_a_fleet(it => {
    at_minute(10)
    _ = it.cal.post("/places/{it.bag}/failure", `{}`)

    at_minute(20)
    expect is_refused(load_packs(it.cal, it.bag, time_at(-40)), "packs_worn_out")
    expect is_refused(load_packs(it.cal, it.bag, time_at(-40) + 1s), "out_of_order")
    expect is_refused(load_packs(it.cal, it.bag, time_at(0)), "out_of_order")
    expect load_packs(it.cal, it.bag, time_at(21)).status() == 400
    loaded = load_packs(it.cal, it.bag, time_at(15))
    expect loaded.text_at("condition") == "cold"
    expect loaded.text_at("packs_wear_out_at") == "{time_at(75)}"

    // That failure is still in the way after fresh packs, but one that has ended isn't.
    expect is_refused(load_packs(it.cal, it.bag, time_at(10) - 1s), "out_of_order")
    _ = report_outage(it.cal, it.bag, time_at(16), time_at(18))
    expect load_packs(it.cal, it.bag, time_at(10)).text_at("packs_wear_out_at") == "{time_at(70)}"
  })
}

test "late packs go by the clock, even if it has been set back" {
  with_a_fleet(it => {
    bag = new_bag("Small bag", 30)
    at_minute(40)
    _ = it.cal.post("/places/{bag}/cold-packs", "")

    at_minute(20)
    expect load_packs(it.cal, bag, time_at(21)).status() == 400
    expect is_refused(load_packs(it.cal, bag, time_at(10)), "packs_worn_out")
    expect load_packs(it.cal, bag, time_at(15)).text_at("packs_wear_out_at") == "{time_at(45)}"
  })
}

test "only packs take a time, and only a real one" {
  with_a_fleet(it => {
    expect is_refused(load_packs(it.cal, it.cold_van, time_at(-10)), "not_a_bag")
    expect it.cal.post("/places/{it.cold_van}/repair", `{"since":"2027-03-01T09:50:00Z"}`).status()
      == 400
    expect it.cal.post("/places/{it.bag}/cold-packs", `{"since":"noon"}`).text_at("field")
      == "since"
    expect is_refused(
      it.cal.post("/places/{it.bag}/cold-packs", `{"since":"0000-01-01T00:00:00Z"}`),
      "packs_worn_out",
    )
  })
}

test "late packs never hide a failure that's reported at the same time" {
  with_a_fleet(it => {
    at_minute(20)
    (packs, failure) = simulate(
      only: [],
      () => tasks.all(
        () => load_packs(it.cal, it.bag, time_at(0)),
        () => fail_cooler(it.cal, it.bag, time_at(10)),
      ),
    )

    expect failure.status() == 200
    expect packs.status() == 200 or is_refused(packs, "out_of_order")
    expect it.cal.get("/places/{it.bag}").text_at("condition") == "cooler_failed"
  })
}
