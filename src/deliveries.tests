// A delivery says when the goods were handed over.
import tasks
import server/scenarios { Reply, TestClient }
import ./scenes {
  at_minute, deliver, fail_cooler, is_refused, legs_in, mix_up, move, move_late, naming,
  new_account, new_bag, new_place, report_outage, set_off, ship, split_up, stow, time_at,
  with_a_packed_bag, with_server,
}

with scenarios

data Round { sam: TestClient, cal: TestClient, van: Int, depot: Int, goods: Int }

fn Round.shown(self) -> Reply { @sam.get("/portions/{@goods}") }

// At minute 0, goods with an allowance of 30 set off on a 120-minute trip in a refrigerated van.
fn with_a_round(scene: fn(Round)) {
  with_server(() => {
    (sam, cal) = (new_account("sam", "shipper"), new_account("cal", "courier"))
    (van, depot) = (new_place("Van", "refrigerated_van"), new_place("Depot", "cold_depot"))
    at_minute(0)
    goods = ship(sam, units: 10, allowance: 30)
    expect set_off(cal, [goods], van, minutes: 120).status() == 201
    scene(Round { sam, cal, van, depot, goods })
  })
}

test "a delivered portion shows when that was, and no other portion does" {
  with_a_round(it => {
    _ = split_up(it.cal, it.goods, [1, 2, 3, 4])
    _ = mix_up(it.cal, [4, 5])
    _ = it.cal.post("/discards", naming([3]).finish())
    at_minute(50)
    delivered = it.cal.post("/deliveries", naming([2]).finish())
    expect delivered.text_at("portions.0.delivered_at") == "{time_at(50)}"

    at_minute(90)
    expect it.sam.get("/portions/2").text_at("delivered_at") == "{time_at(50)}"
    consignment = it.sam.get("/consignments/1")
    expect consignment.text_at("portions.1.delivered_at") == "{time_at(50)}"
    expect consignment.body.count("delivered_at") == 1
    expect not it.shown().contains("delivered_at")
  })
}

// ## When it was

test "a failure after the goods were handed over isn't charged to them" {
  with_a_round(it => {
    at_minute(120)
    delivered = deliver(it.cal, [it.goods], time_at(60))
    expect delivered.status() == 201 and delivered.text_at("portions.0.state") == "delivered"
    expect delivered.text_at("portions.0.delivered_at") == "{time_at(60)}"
    expect delivered.int_at("portions.0.warm_minutes") == 0
    expect scenes.admin().get("/dispatch/under-way").int_at("items.size") == 0
    expect legs_in(it.shown()) == ["Van in nothing, 0 to 60: 0 []"]

    at_minute(540)
    expect fail_cooler(it.cal, it.van, time_at(75)).status() == 200
    expect it.shown().int_at("warm_minutes") == 0
  })
}

test "a failure is charged up to each portion's own delivery" {
  with_a_round(it => {
    other = ship(it.sam, units: 10, allowance: 30)
    _ = set_off(it.cal, [other], it.van, minutes: 120)
    at_minute(120)
    _ = deliver(it.cal, [it.goods], time_at(60))
    expect deliver(it.cal, [other], none).text_at("portions.0.delivered_at") == "{time_at(120)}"

    at_minute(150)
    _ = fail_cooler(it.cal, it.van, time_at(50))
    expect it.shown().int_at("warm_minutes") == 10
    expect legs_in(it.shown()) == ["Van in nothing, 0 to 60: 600 [cooler_failed]"]
    late = it.sam.get("/portions/{other}")
    expect late.int_at("warm_minutes") == 70 and late.json_at("is_over_allowance") == "true"
  })
}

test "a delivery can't be before the latest handoff, or in the future" {
  with_a_round(it => {
    at_minute(60)
    _ = move(it.cal, [it.goods], it.depot)
    at_minute(120)
    expect is_refused(deliver(it.cal, [it.goods], time_at(60) - 1s), "out_of_order")
    future = deliver(it.cal, [it.goods], time_at(120) + 1s)
    expect future.status() == 400 and future.text_at("field") == "delivered_at"
    expect it.shown().text_at("state") == "open" and not it.shown().contains("delivered_at")

    expect deliver(it.cal, [it.goods], time_at(60)).status() == 201
    expect legs_in(it.shown()) == ["Van in nothing, 0 to 60: 0 []"]
  })
}

test "a delivery can't be before a part began, and is for all of its portions or none" {
  with_a_round(it => {
    at_minute(30)
    _ = split_up(it.cal, it.goods, [4, 6])
    at_minute(75)
    _ = move(it.cal, [3], it.depot)
    at_minute(120)
    expect is_refused(deliver(it.cal, [2, 3], time_at(60)), "out_of_order")
    for part in [2, 3] {
      expect it.sam.get("/portions/{part}").text_at("state") == "open"
    }

    expect is_refused(deliver(it.cal, [2], time_at(29)), "out_of_order")
    expect deliver(it.cal, [2], time_at(60)).status() == 201
    consignment = it.sam.get("/consignments/1")
    expect consignment.text_at("portions.1.delivered_at") == "{time_at(60)}"
    expect consignment.body.count("delivered_at") == 1
  })
}

test "a stow of their bag doesn't limit a delivery, or charge the goods after it" {
  with_a_round(it => {
    bag = new_bag("Bag", 60)
    _ = stow(it.cal, bag, it.van)
    at_minute(10)
    _ = move(it.cal, [it.goods], bag)
    at_minute(90)
    _ = stow(it.cal, bag, it.depot)
    at_minute(120)
    expect deliver(it.cal, [it.goods], time_at(60)).status() == 201
    expect legs_in(it.shown()).last() == "Bag in Van, 10 to 60: 0 []"

    at_minute(130)
    expect stow(it.cal, bag, it.van, left_at: time_at(100)).status() == 200
    expect it.shown().int_at("warm_minutes") == 0
  })
}

test "a delivery keeps the minutes before it, and its time is final" {
  with_a_round(it => {
    at_minute(30)
    _ = report_outage(it.cal, it.van, time_at(10), time_at(25))
    at_minute(120)
    for (path, field) in [("/discards", "delivered_at"), ("/deliveries", "left_at")] {
      expect it.cal.post(path, naming([it.goods]).put(field, time_at(60)).finish()).status() == 400
    }

    delivered = deliver(it.cal, [it.goods], time_at(60))
    expect delivered.int_at("portions.0.warm_minutes") == 15
    expect delivered.int_at("portions.0.remaining_minutes") == 15
    expect is_refused(deliver(it.cal, [it.goods], time_at(45)), "not_open")
    expect it.shown().text_at("delivered_at") == "{time_at(60)}"
  })
}

test "a delivery shows the second that it gave, however that's written" {
  with_a_round(it => {
    at_minute(120)
    for (given, status) in [
      ("noon", 400),
      ("9999-12-31T23:59:59Z", 400),
      ("0000-01-01T00:00:00Z", 409),
    ] {
      expect it.cal.post("/deliveries", naming([it.goods]).put("delivered_at", given).finish())
          .status()
        == status
    }

    body = naming([it.goods]).put("delivered_at", "2027-03-01T13:00:07.999+02:00").finish()
    expect it.cal.post("/deliveries", body).text_at("portions.0.delivered_at")
      == "{time_at(60) + 7s}"
  })
}

test "another part's left_at only charges delivered goods up to their split" {
  with_a_round(it => {
    at_minute(30)
    _ = split_up(it.cal, it.goods, [4, 6])
    at_minute(120)
    expect deliver(it.cal, [2], time_at(30)).status() == 201
    expect move_late(it.cal, 3, it.depot, time_at(20)).int_at("portions.0.warm_minutes") == 100
    expect it.sam.get("/portions/2").int_at("warm_minutes") == 10
  })
}

test "of two deliveries at once, the one that's accepted keeps its time" {
  with_a_round(it => {
    at_minute(120)
    (early, late) = simulate(
      only: [],
      () => tasks.all(
        () => deliver(it.cal, [it.goods], time_at(45)),
        () => deliver(it.cal, [it.goods], time_at(60)),
      ),
    )

    (refused, minute) = if early.status() == 201 { (late, 45) } else { (early, 60) }
    expect is_refused(refused, "not_open")
    expect it.shown().text_at("delivered_at") == "{time_at(minute)}"
  })
}

// ## Used minutes never come back

test "a delivery can't be before a second that has been charged" {
  with_a_round(it => {
    at_minute(120)
    _ = report_outage(it.cal, it.van, time_at(75), time_at(90))
    for given in [time_at(60), time_at(90) - 1s] {
      expect is_refused(deliver(it.cal, [it.goods], given), "already_charged")
    }

    expect it.shown().text_at("state") == "open"
    expect deliver(it.cal, [it.goods], time_at(90)).int_at("portions.0.warm_minutes") == 15
  })
}

test "goods that are warm can only be delivered now, and that's the last reason to refuse them" {
  with_a_round(it => {
    other = ship(it.sam, units: 1, allowance: 30)
    place = each(none, some(new_place("Plain van", "plain_van")), some(new_bag("Bag", 60)))
    if place is not none { _ = move(it.cal, [other], place) }
    at_minute(10)
    _ = move(it.cal, [it.goods], it.depot)

    at_minute(20)
    expect is_refused(deliver(it.cal, [other, it.goods], time_at(5)), "out_of_order")
    expect is_refused(deliver(it.cal, [it.goods, other], time_at(20) - 1s), "already_charged")
    expect it.shown().text_at("state") == "open"
    expect deliver(it.cal, [it.goods, other], time_at(20)).int_at("portions.1.warm_minutes") == 20
  })
}

test "if the clock is set back, a consignment waits at when its delivery was recorded" {
  with_a_round(it => {
    _ = split_up(it.cal, it.goods, [4, 6])
    _ = move(it.cal, [3], none)
    at_minute(120)
    expect deliver(it.cal, [2], time_at(60)).status() == 201
    at_minute(90)
    expect it.sam.get("/portions/3").int_at("warm_minutes") == 120
    expect is_refused(deliver(it.cal, [3], time_at(90)), "already_charged")
  })
}

test "a late delivery gives nothing back from a bag whose packs have worn out since" {
  with_a_packed_bag(it => {
    at_minute(70)
    expect is_refused(deliver(it.cal, [it.goods], time_at(50)), "already_charged")
    expect deliver(it.cal, [it.goods], none).int_at("portions.0.warm_minutes") == 10
  })
}
