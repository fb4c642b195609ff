// Bags are stowed in depots and vans.
import json
import tasks
import server/db
import server/scenarios
import server/test_db
import ./scenes {
  at_minute, is_refused, legs_in, mix_up, move, move_late, naming, new_bag, report_outage,
  set_clock, set_off, split_up, stow, time_at, with_a_fleet,
}
import ./trimming { Span, trim_stows }

with scenarios

test "a bag shows what it's inside, and keeps its own condition" {
  with_a_fleet(it => {
    _ = it.pack_bag()
    expect not it.cal.get("/places/{it.bag}").contains("inside_id")
    stowed = stow(it.cal, it.bag, it.depot)
    expect stowed.status() == 200
    expect stowed.int_at("id") == it.bag and stowed.int_at("inside_id") == it.depot

    at_minute(180)
    bag = it.cal.get("/places/{it.bag}")
    expect bag.text_at("condition") == "packs_worn_out" and bag.int_at("inside_id") == it.depot
    expect bag.text_at("packs_wear_out_at") == "{time_at(60)}"
    expect it.cal.get("/places").json_at("items.{it.bag - 1}") == bag.body

    out = it.cal.post("/places/{it.bag}/stow", each("", `{}`, `{"place_id":null}`))
    expect out.status() == 200 and not out.contains("inside_id")
  })
}

test "only a courier stows, only a bag, and only in a depot or a van" {
  with_a_fleet(it => {
    _ = it.pack_bag()
    expect is_refused(stow(it.cal, it.cold_van, it.depot), "not_a_bag")
    expect is_refused(stow(it.cal, it.depot, none), "not_a_bag")
    expect is_refused(stow(it.cal, it.bag, it.bag), "bag_in_bag")
    expect is_refused(stow(it.cal, it.bag, new_bag("Other bag", 60)), "bag_in_bag")
    expect stow(it.cal, it.bag, 99).status() == 404
    expect stow(it.sam, it.bag, it.depot).status() == 403
    expect not it.cal.get("/places/{it.bag}").contains("inside_id")
  })
}

test "a bag can't have left before its last stow, or in the future" {
  with_a_fleet(it => {
    _ = it.pack_bag()
    at_minute(80)
    expect stow(it.cal, it.bag, it.depot, left_at: time_at(-600)).status() == 200
    at_minute(120)
    expect is_refused(stow(it.cal, it.bag, it.cold_van, time_at(80) - 1s), "out_of_order")
    expect stow(it.cal, it.bag, it.cold_van, time_at(120) + 1s).text_at("field") == "left_at"
    expect stow(it.cal, it.bag, none, time_at(80)).status() == 200
    expect is_refused(stow(it.cal, it.bag, it.cold_van, time_at(119)), "out_of_order")
  })
}

test "a stow waits at the bag's last one if the clock has been set back" {
  with_a_fleet(it => {
    _ = it.pack_bag()
    at_minute(30)
    _ = stow(it.cal, it.bag, it.plain_van)
    at_minute(10)
    expect stow(it.cal, it.bag, it.depot).int_at("inside_id") == it.depot
    expect test_db.rows("select count(distinct since) from stow") == [[some("1")]]
  })
}

test "of two couriers who say that a bag left at the same time, one is out of order" {
  with_a_fleet(it => {
    _ = it.pack_bag()
    _ = stow(it.cal, it.bag, it.depot)
    at_minute(30)
    (cold, plain) = simulate(
      only: [],
      () => tasks.all(
        () => stow(it.cal, it.bag, it.cold_van, time_at(20)),
        () => stow(it.cal, it.bag, it.plain_van, time_at(20)),
      ),
    )

    (first, second) = if cold.status() == 200 { (cold, plain) } else { (plain, cold) }
    expect is_refused(second, "out_of_order")
    expect it.cal.get("/places/{it.bag}").body == first.body
  })
}

// ## The goods in a stowed bag

test "goods stay cold in a cold depot after their bag's packs wear out" {
  with_a_fleet(it => {
    goods = it.pack_bag()
    _ = stow(it.cal, it.bag, it.depot)
    at_minute(180)
    expect it.shown(goods).int_at("warm_minutes") == 0
    expect it.shown(goods).int_at("place_id") == it.bag
      and it.shown(goods).int_at("inside_id") == it.depot

    _ = stow(it.cal, it.bag, none)
    at_minute(190)
    expect it.shown(goods).int_at("warm_minutes") == 10
    expect json.parse(it.shown(goods).body).at("inside_id").opt_int() is none
    expect legs_in(it.shown(goods))
      == ["Bag in Depot, 0 to 180: 0 []", "Bag in nothing, 180 to 190: 600 [packs_worn_out]"]
    expect it.shown(goods).int_at("legs.0.inside_id") == it.depot
  })
}

test "a stow gives nothing back, and the time since the bag left is charged" {
  with_a_fleet(it => {
    goods = it.pack_bag()
    at_minute(80)
    _ = stow(it.cal, it.bag, it.depot)
    at_minute(120)
    expect it.shown(goods).int_at("warm_minutes") == 20
    expect is_refused(stow(it.cal, it.bag, it.cold_van, time_at(79)), "out_of_order")
    expect stow(it.cal, it.bag, it.cold_van, time_at(121)).status() == 400
    expect stow(it.cal, it.bag, it.cold_van, time_at(115)).status() == 200
    expect it.shown(goods).int_at("warm_minutes") == 25
  })
}

test "a van's late failure reaches goods that were delivered from a bag in it" {
  with_a_fleet(it => {
    goods = it.pack_bag()
    _ = stow(it.cal, it.bag, it.cold_van)
    at_minute(90)
    delivered = it.cal.post("/deliveries", naming([goods]).finish())
    expect delivered.int_at("portions.0.warm_minutes") == 0 and not delivered.contains("inside_id")

    at_minute(120)
    _ = report_outage(it.cal, it.cold_van, time_at(45), time_at(75))
    expect it.shown(goods).int_at("warm_minutes") == 15
    expect legs_in(it.shown(goods))
      == ["Bag in Cold van, 0 to 90: 900 [cooler_failed packs_worn_out]"]
  })
}

test "a stow doesn't limit when the goods can be said to have left" {
  with_a_fleet(it => {
    goods = it.pack_bag()
    _ = stow(it.cal, it.bag, it.depot)
    at_minute(60)
    _ = stow(it.cal, it.bag, it.cold_van)
    at_minute(70)
    expect move_late(it.cal, goods, it.depot, time_at(50)).status() == 201
    expect it.shown(goods).int_at("warm_minutes") == 20
    expect legs_in(it.shown(goods))
      == ["Bag in Depot, 0 to 50: 0 []", "nowhere in nothing, 50 to 70: 1200 [no_location]"]
  })
}

test "what went wrong while the other was cold isn't a cause" {
  with_a_fleet(it => {
    goods = it.pack_bag()
    _ = stow(it.cal, it.bag, it.cold_van)
    at_minute(90)
    _ = report_outage(it.cal, it.cold_van, time_at(10), time_at(60))
    expect legs_in(it.shown(goods)) == ["Bag in Cold van, 0 to 90: 0 []"]

    _ = report_outage(it.cal, it.bag, time_at(20), time_at(25))
    expect legs_in(it.shown(goods)) == ["Bag in Cold van, 0 to 90: 300 [cooler_failed]"]
  })
}

test "a leg only ends at a stow that moves its bag" {
  with_a_fleet(it => {
    goods = it.pack_bag()
    for minute, place in [none, some(it.depot), some(it.depot), some(it.plain_van)] {
      at_minute((minute + 1) * 20)
      _ = stow(it.cal, it.bag, place)
    }

    at_minute(90)
    expect legs_in(it.shown(goods)) == [
      "Bag in nothing, 0 to 40: 0 []",
      "Bag in Depot, 40 to 80: 0 []",
      "Bag in Plain van, 80 to 90: 600 [no_cooling packs_worn_out]",
    ]
  })
}

test "goods in a bag aren't in the same place as loose ones beside it" {
  with_a_fleet(it => {
    goods = it.pack_bag()
    _ = stow(it.cal, it.bag, it.depot)
    expect split_up(it.cal, goods, [4, 6]).int_at("portions.1.inside_id") == it.depot
    expect not move(it.cal, [3], it.depot).contains("inside_id")
    expect is_refused(mix_up(it.cal, [2, 3]), "different_places")
  })
}

test "a stow ends the trips that set off before it, even in the same second, and no others" {
  with_a_fleet(it => {
    goods = it.pack_bag()
    for minute in 1..=2 {
      at_minute(minute)
      expect set_off(it.cal, [goods], it.bag, minutes: 30).contains("due_at")
      expect it.under_way().size == 1
      _ = stow(it.cal, it.bag, none)
      expect not it.shown(goods).contains("due_at")
      expect it.under_way() == []
    }

    // Repacking doesn't take up a trip that has ended, or drop one that hasn't.
    expect not split_up(it.cal, goods, [4, 6]).contains("due_at")
    at_minute(5)
    _ = set_off(it.cal, [2], it.bag, minutes: 50)
    _ = stow(it.cal, it.bag, none)
    _ = set_off(it.cal, [3], it.bag, minutes: 20)
    expect mix_up(it.cal, [2, 3]).text_at("portions.0.due_at") == "{time_at(25)}"
  })
}

test "a stow ends the trip of goods that are split as it's recorded" {
  with_a_fleet(it => {
    goods = it.pack_bag()
    _ = set_off(it.cal, [goods], it.bag, minutes: 30)
    (stowed, parts) = simulate(
      only: [],
      () => tasks.all(() => stow(it.cal, it.bag, it.depot), () => split_up(it.cal, goods, [4, 6])),
    )

    expect stowed.status() == 200 and parts.status() == 201
    expect not it.sam.get("/consignments/1").contains("due_at")
  })
}

// ## Ties the statement that loads stows to what the proofs take it to return

type Few = Int where 0 <= it <= 3
data Filing { seconds_later: Few, is_in_depot: Bool, left_ago: Few }
type Filings = List<Filing> where it.size <= 8

test "what's loaded of a bag's stows is their trimmed part" (filings: Filings) {
  set_time_limit(5m)
  with_a_fleet(it => {
    _ = it.pack_bag()
    start = time_at(0).seconds()
    var now = start, whole = List<Stow>()
    for filing in filings {
      left = now + filing.seconds_later
      now = left + filing.left_ago
      set_clock(times.moment(now))
      place = if filing.is_in_depot { it.depot } else { it.cold_van }
      expect stow(it.cal, it.bag, place, times.moment(left)).status() == 200
      if left < now { whole.push(Stow { inside: none, since: left }) }
      whole.push(Stow { inside: place, since: now })
    }

    with db.Pool = db.new_pool(), db.Db = test_db.of_scene() {
      db.snapshot(tx => {
        for from in start - 1..=now {
          for until in [from, from + 2, now + 1] {
            span = Span { from, until }
            loaded = during(edit tx, Map.of_pairs([(it.bag, span), (it.depot, span)]))
            expect (loaded.get(it.bag) else []) == trim_stows(whole, from, until)
            expect not loaded.has(it.depot)
          }
        }
      })
    }
  })
}
