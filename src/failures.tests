// Coolers and bags fail, and coolers are repaired.
import server/scenarios
import ./scenes {
  at_minute, fail_cooler, is_refused, legs_in, move, report_outage, set_off, time_at, with_a_fleet,
}

with scenarios

test "a cooler is out from its failure to its repair" {
  with_a_fleet(it => {
    at_minute(20)
    expect fail_cooler(it.cal, it.cold_van, time_at(21)).status() == 400
    expect fail_cooler(it.cal, it.cold_van, time_at(5)).text_at("condition") == "cooler_failed"

    at_minute(0)  // Setting the clock back doesn't mend it.
    expect it.cal.get("/places/{it.cold_van}").text_at("condition") == "cooler_failed"
    expect it.cal.post("/places/{it.cold_van}/repair", each("", `{}`)).text_at("condition")
      == "cold"
  })
}

test "a failure counts from when it's reported, even if the clock has been set back" {
  with_a_fleet(it => {
    at_minute(30)
    _ = it.cal.post("/places/{it.cold_van}/repair", "")
    at_minute(5)
    _ = move(it.cal, [it.ship(allowance: 10)], it.cold_van)
    expect it.cal.post("/places/{it.cold_van}/failure", `{}`).text_at("condition")
      == "cooler_failed"
    at_minute(29)
    expect it.shown(1).int_at("warm_minutes") == 24
  })
}

// ## Failures that have ended

test "an outage that's read from a logger hours later only costs its own minutes" {
  with_a_fleet(it => {
    _ = move(it.cal, [it.ship(allowance: 30)], it.depot)

    at_minute(240)
    for _ in 0..2 {
      expect report_outage(it.cal, it.depot, time_at(30), time_at(40)).text_at("condition")
        == "cold"
      expect it.shown(1).int_at("warm_minutes") == 10
      expect legs_in(it.shown(1)) == ["Depot in nothing, 0 to 240: 600 [cooler_failed]"]
    }

    _ = report_outage(it.cal, it.depot, time_at(35), time_at(50))
    expect it.shown(1).int_at("warm_minutes") == 20
  })
}

test "the end of one failure doesn't end another" {
  with_a_fleet(it => {
    _ = move(it.cal, [it.ship(allowance: 30)], it.cold_van)
    at_minute(60)
    _ = it.cal.post("/places/{it.cold_van}/failure", `{}`)

    at_minute(80)
    expect report_outage(it.cal, it.cold_van, time_at(60), time_at(70)).text_at("condition")
      == "cooler_failed"
    expect it.shown(1).int_at("warm_minutes") == 20
    expect is_refused(set_off(it.cal, [1], it.cold_van, minutes: 11), "trip_too_warm")
  })
}

test "a failure's end needs a start, comes after it, and isn't in the future" {
  with_a_fleet(it => {
    at_minute(20)
    spans: List<(Moment?, Moment)> = [
      (none, time_at(10)),
      (time_at(0), time_at(0)),
      (time_at(0), time_at(0) + 999ms),
      (time_at(0), time_at(-60)),
      (time_at(0), time_at(21)),
    ]

    for (since, until) in spans {
      refused = report_outage(it.cal, it.cold_van, since, until)
      expect refused.status() == 400 and refused.text_at("field") == "until"
    }

    expect report_outage(it.cal, it.cold_van, time_at(0), time_at(20)).text_at("condition")
      == "cold"
    expect is_refused(report_outage(it.cal, it.plain_van, time_at(0), time_at(20)), "no_cooler")
  })
}

test "a bag's packs wear out when they would have, after a failure that has ended" {
  with_a_fleet(it => {
    _ = it.cal.post("/places/{it.bag}/cold-packs", "")
    _ = move(it.cal, [it.ship(allowance: 30)], it.bag)

    at_minute(30)
    shown = report_outage(it.cal, it.bag, time_at(10), time_at(20))
    expect shown.text_at("condition") == "cold"
    expect shown.text_at("packs_wear_out_at") == "{time_at(60)}"
    expect is_refused(set_off(it.cal, [1], it.bag, minutes: 51), "trip_too_warm")
    expect set_off(it.cal, [1], it.bag, minutes: 50).status() == 201
  })
}

test "setting the clock back into an outage doesn't get it wrong" {
  with_a_fleet(it => {
    _ = set_off(it.dee, [it.ship(allowance: 10)], it.cold_van, minutes: 60)
    at_minute(30)
    _ = report_outage(it.dee, it.cold_van, time_at(10), time_at(25))

    at_minute(15)
    expect it.under_way() == ["1 until 60: needs_refrigerated_van"]
    expect it.dee.post("/places/{it.cold_van}/repair", "").text_at("condition") == "cold"
    at_minute(40)
    expect it.shown(1).int_at("warm_minutes") == 15
  })
}
