// What couriers learn late is recorded as it happened.
import tasks
import server/scenarios { Reply }
import ./scenes {
  fail_cooler, is_refused, load_packs, mix_up, move, move_late, naming, new_account, new_bag,
  new_place, report_outage, set_clock, set_off, ship, split_up, time_at, with_server,
}

with scenarios

// A time on the day after the scene begins.
fn at(hour: Int, minute: Int) -> Moment { time_at((hour + 14) * 60 + minute) }

// Each leg's place, start, warm seconds and causes.
fn legs(reply: Reply) -> List<Text> {
  List.filled_by(reply.int_at("legs.size"), leg => {
    place = if reply.json_at("legs.{leg}").contains("place_name") {
      reply.text_at("legs.{leg}.place_name")
    } else {
      "nowhere"
    }

    (from, warm) = (reply.text_at("legs.{leg}.from"), reply.int_at("legs.{leg}.warm_seconds"))
    "{place} {from[11..16]} {warm} {reply.json_at("legs.{leg}.causes")}"
  })
}

// ## Goods that left the cold before they were repacked

test "the time on the dock before a split is counted, for both parts and only once" {
  with_server(() => {
    (sam, cal) = (new_account("sam", "shipper"), new_account("cal", "courier"))
    (depot, van) = (new_place("Depot", "cold_depot"), new_place("Van", "refrigerated_van"))
    set_clock(at(9, 0))
    _ = move(cal, [ship(sam, units: 10, allowance: 30)], depot)
    set_clock(at(10, 20))
    _ = split_up(cal, 1, [4, 6])

    set_clock(at(10, 25))
    expect move_late(cal, 2, van, at(10, 0)).status() == 201
    (four, six) = (sam.get("/portions/2"), sam.get("/portions/3"))
    expect four.int_at("warm_minutes") == 25 and four.int_at("remaining_minutes") == 5
    expect legs(four) == [
      `Depot 09:00 0 []`,
      `nowhere 10:00 1200 ["no_location"]`,
      `nowhere 10:20 300 ["no_location"]`,
    ]
    expect is_refused(set_off(cal, [2], new_place("Plain", "plain_van"), 20), "trip_too_warm")
    expect six.int_at("warm_minutes") == 20 and six.int_at("place_id") == depot

    set_clock(at(10, 30))
    expect is_refused(move_late(cal, 3, van, at(8, 59)), "out_of_order")
    expect move_late(cal, 3, van, at(9, 50)).status() == 201
    for (id, minutes) in [(3, 40), (2, 35)] {
      part = sam.get("/portions/{id}")
      expect part.int_at("warm_minutes") == minutes and part.json_at("is_over_allowance") == "true"
    }
  })
}

test "left_at reaches back through a mix, as far as the last handoff of any of its parts" {
  with_server(() => {
    (sam, cal) = (new_account("sam", "shipper"), new_account("cal", "courier"))
    (depot, van) = (new_place("Depot", "cold_depot"), new_place("Van", "refrigerated_van"))
    set_clock(at(9, 0))
    _ = split_up(cal, ship(sam, units: 2, allowance: 30), [1, 1])
    _ = move(cal, [2], depot)
    set_clock(at(9, 10))
    _ = move(cal, [3], depot)
    set_clock(at(9, 30))
    _ = mix_up(cal, each([2, 3], [3, 2]))

    set_clock(at(9, 35))
    expect is_refused(move_late(cal, 4, van, at(9, 5)), "out_of_order")
    mixed = move_late(cal, 4, van, at(9, 15))
    expect mixed.int_at("portions.0.warm_minutes") == 30
    expect mixed.int_at("portions.0.remaining_minutes") == 0
    expect mixed.json_at("portions.0.is_over_allowance") == "false"
  })
}

test "left_at reaches through many repackings, and a part that's been delivered inherits it" {
  with_server(() => {
    (sam, cal) = (new_account("sam", "shipper"), new_account("cal", "courier"))
    van = new_place("Van", "refrigerated_van")
    set_clock(at(9, 0))
    _ = set_off(cal, [ship(sam, units: 4, allowance: 30)], van, minutes: 60)
    set_clock(at(9, 10))
    _ = split_up(cal, 1, [1, 3])
    set_clock(at(9, 15))
    _ = (cal.post("/deliveries", naming([2]).finish()), split_up(cal, 3, [1, 1, 1]))
    set_clock(at(9, 20))
    _ = mix_up(cal, [4, 5])

    set_clock(at(9, 25))
    expect is_refused(move_late(cal, 7, van, at(9, 0) - 1s), "out_of_order")
    expect move_late(cal, 7, van, at(9, 0)).status() == 201

    // A later time from another part takes nothing back.
    expect move_late(cal, 6, van, at(9, 12)).status() == 201
    shown = sam.get("/consignments/1")
    expect List.filled_by(7, row => shown.int_at("portions.{row}.warm_minutes"))
      == [10, 10, 15, 20, 20, 25, 25]
    expect legs(sam.get("/portions/2")) == [`nowhere 09:00 600 ["no_location"]`, `Van 09:10 0 []`]
  })
}

test "left_at stops at the consignment's start, and at a handoff in the second of a split" {
  with_server(() => {
    (sam, cal) = (new_account("sam", "shipper"), new_account("cal", "courier"))
    van = new_place("Van", "refrigerated_van")
    set_clock(at(9, 0))
    _ = ship(sam, units: 2, allowance: 30)
    set_clock(at(9, 10))
    _ = split_up(cal, 1, [1, 1])
    _ = move(cal, [3], none)

    set_clock(at(9, 15))
    expect is_refused(move_late(cal, 3, van, at(9, 10) - 1s), "out_of_order")
    expect is_refused(move_late(cal, 2, van, at(9, 0) - 1s), "out_of_order")
    expect move_late(cal, 2, van, at(9, 0)).int_at("portions.0.warm_minutes") == 15
  })
}

// ## Failures that have ended

test "an outage that's read from a logger hours later only costs its own minutes" {
  with_server(() => {
    (sam, cal) = (new_account("sam", "shipper"), new_account("cal", "courier"))
    depot = new_place("Depot", "cold_depot")
    set_clock(at(8, 0))
    _ = move(cal, [ship(sam, units: 1, allowance: 30)], depot)

    set_clock(at(12, 0))
    for _ in 0..2 {
      expect report_outage(cal, depot, at(8, 30), at(8, 40)).text_at("condition") == "cold"
      expect sam.get("/portions/1").int_at("warm_minutes") == 10
      expect legs(sam.get("/portions/1")) == [`Depot 08:00 600 ["cooler_failed"]`]
    }

    _ = report_outage(cal, depot, at(8, 35), at(8, 50))
    expect sam.get("/portions/1").int_at("warm_minutes") == 20
  })
}

test "the end of one failure doesn't end another" {
  with_server(() => {
    (sam, cal) = (new_account("sam", "shipper"), new_account("cal", "courier"))
    van = new_place("Van", "refrigerated_van")
    set_clock(at(9, 0))
    _ = move(cal, [ship(sam, units: 1, allowance: 30)], van)
    set_clock(at(10, 0))
    _ = cal.post("/places/{van}/failure", `{}`)

    set_clock(at(10, 20))
    expect report_outage(cal, van, at(10, 0), at(10, 10)).text_at("condition") == "cooler_failed"
    expect sam.get("/portions/1").int_at("warm_minutes") == 20
    expect is_refused(set_off(cal, [1], van, minutes: 11), "trip_too_warm")
  })
}

test "a failure's end needs a start, comes after it, and isn't in the future" {
  with_server(() => {
    (cal, van) = (new_account("cal", "courier"), new_place("Van", "refrigerated_van"))
    set_clock(at(10, 20))
    spans: List<(Moment?, Moment)> = [
      (none, at(10, 10)),
      (at(10, 0), at(10, 0)),
      (at(10, 0), at(10, 0) + 999ms),
      (at(10, 0), at(9, 0)),
      (at(10, 0), at(10, 21)),
    ]

    for (since, until) in spans {
      refused = report_outage(cal, van, since, until)
      expect refused.status() == 400 and refused.text_at("field") == "until"
    }

    expect report_outage(cal, van, at(10, 0), at(10, 20)).text_at("condition") == "cold"
    plain = new_place("Plain", "plain_van")
    expect is_refused(report_outage(cal, plain, at(10, 0), at(10, 20)), "no_cooler")
  })
}

test "a bag's packs wear out when they would have, after a failure that has ended" {
  with_server(() => {
    (sam, cal, bag) =
      (new_account("sam", "shipper"), new_account("cal", "courier"), new_bag("Bag", 60))
    set_clock(at(10, 0))
    _ = cal.post("/places/{bag}/cold-packs", "")
    _ = move(cal, [ship(sam, units: 1, allowance: 30)], bag)

    set_clock(at(10, 30))
    shown = report_outage(cal, bag, at(10, 10), at(10, 20))
    expect shown.text_at("condition") == "cold"
    expect shown.text_at("packs_wear_out_at") == "{at(11, 0)}"
    expect is_refused(set_off(cal, [1], bag, minutes: 51), "trip_too_warm")
    expect set_off(cal, [1], bag, minutes: 50).status() == 201
  })
}

test "setting the clock back into an outage doesn't get it wrong" {
  with_server(() => {
    (sam, dee) = (new_account("sam", "shipper"), new_account("dee", "dispatcher"))
    van = new_place("Van", "refrigerated_van")
    set_clock(at(10, 0))
    _ = set_off(dee, [ship(sam, units: 1, allowance: 10)], van, minutes: 60)
    set_clock(at(10, 30))
    _ = report_outage(dee, van, at(10, 10), at(10, 25))

    set_clock(at(10, 15))
    expect dee.get("/dispatch/under-way").text_at("items.0.verdict") == "needs_refrigerated_van"
    expect dee.post("/places/{van}/repair", "").text_at("condition") == "cold"
    set_clock(at(10, 40))
    expect sam.get("/portions/1").int_at("warm_minutes") == 15
  })
}

// ## Packs that went in a while ago

test "packs that are recorded late wear out on time, and give no minute back" {
  with_server(() => {
    (sam, cal, bag) =
      (new_account("sam", "shipper"), new_account("cal", "courier"), new_bag("Bag", 60))
    set_clock(at(10, 0))
    _ = move(cal, [ship(sam, units: 1, allowance: 60)], bag)

    set_clock(at(10, 40))
    expect load_packs(cal, bag, at(10, 0)).text_at("packs_wear_out_at") == "{at(11, 0)}"
    expect sam.get("/portions/1").int_at("warm_minutes") == 40
    expect is_refused(set_off(cal, [1], bag, minutes: 41), "trip_too_warm")
    expect set_off(cal, [1], bag, minutes: 40).status() == 201
  })
}

test "late packs are refused if they've worn out, or if the bag has failed since they went in" {
  with_server(() => {
    (cal, bag) = (new_account("cal", "courier"), new_bag("Bag", 60))
    set_clock(at(10, 10))
    _ = cal.post("/places/{bag}/failure", `{}`)

    set_clock(at(10, 20))
    expect is_refused(load_packs(cal, bag, at(9, 20)), "packs_worn_out")
    expect is_refused(load_packs(cal, bag, at(9, 20) + 1s), "out_of_order")
    expect is_refused(load_packs(cal, bag, at(10, 0)), "out_of_order")
    expect load_packs(cal, bag, at(10, 21)).status() == 400
    loaded = load_packs(cal, bag, at(10, 15))
    expect loaded.text_at("condition") == "cold"
    expect loaded.text_at("packs_wear_out_at") == "{at(11, 15)}"

    // That failure is still in the way after fresh packs, but one that has ended isn't.
    expect is_refused(load_packs(cal, bag, at(10, 10) - 1s), "out_of_order")
    _ = report_outage(cal, bag, at(10, 16), at(10, 18))
    expect load_packs(cal, bag, at(10, 10)).text_at("packs_wear_out_at") == "{at(11, 10)}"
  })
}

test "late packs go by the clock, even if it has been set back" {
  with_server(() => {
    (cal, bag) = (new_account("cal", "courier"), new_bag("Bag", 30))
    set_clock(at(10, 40))
    _ = cal.post("/places/{bag}/cold-packs", "")

    set_clock(at(10, 20))
    expect load_packs(cal, bag, at(10, 21)).status() == 400
    expect is_refused(load_packs(cal, bag, at(10, 10)), "packs_worn_out")
    expect load_packs(cal, bag, at(10, 15)).text_at("packs_wear_out_at") == "{at(10, 45)}"
  })
}

test "only packs take a time, and only a real one" {
  with_server(() => {
    (cal, van, bag) =
      (new_account("cal", "courier"), new_place("Van", "refrigerated_van"), new_bag("Bag", 60))
    set_clock(at(10, 0))
    expect is_refused(load_packs(cal, van, at(9, 50)), "not_a_bag")
    expect cal.post("/places/{van}/repair", `{"since":"2027-03-02T09:50:00Z"}`).status() == 400
    expect cal.post("/places/{bag}/cold-packs", `{"since":"noon"}`).text_at("field") == "since"
    expect is_refused(
      cal.post("/places/{bag}/cold-packs", `{"since":"0000-01-01T00:00:00Z"}`),
      "packs_worn_out",
    )
  })
}

test "late packs never hide a failure that's reported at the same time" {
  with_server(() => {
    (cal, bag) = (new_account("cal", "courier"), new_bag("Bag", 60))
    set_clock(at(10, 20))
    (packs, failure) = simulate(
      only: [],
      () => tasks.all(
        () => load_packs(cal, bag, at(10, 0)),
        () => fail_cooler(cal, bag, at(10, 10)),
      ),
    )

    expect failure.status() == 200
    expect packs.status() == 200 or is_refused(packs, "out_of_order")
    expect cal.get("/places/{bag}").text_at("condition") == "cooler_failed"
  })
}

// ## Logs

test "a depot's log is loaded from the second that the goods arrive" {
  with_server(() => {
    (sam, cal) = (new_account("sam", "shipper"), new_account("cal", "courier"))
    depot = new_place("Depot", "cold_depot")
    set_clock(at(9, 0))
    _ = move(cal, [ship(sam, units: 1, allowance: 30)], depot)

    // A log that began a second late would begin with this report.
    set_clock(at(9, 0) + 1s)
    if each(false, true) { _ = cal.post("/places/{depot}/repair", "") }
    set_clock(at(9, 30))
    expect sam.get("/portions/1").int_at("warm_minutes") == 0
  })
}
