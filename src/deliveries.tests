// A delivery says when the goods were handed over.
import tasks
import server/scenarios
import ./scenes {
  Fleet, at_minute, deliver, fail_cooler, is_refused, legs_in, mix_up, move, move_late, naming,
  report_outage, set_off, split_up, stow, time_at, with_a_fleet,
}

with scenarios

// Sends 10 units with an allowance of 30 on a 120-minute trip in the cold van, and returns their
// id.
fn start_round(fleet: Fleet) -> Int {
  goods = fleet.ship(allowance: 30, units: 10)
  expect set_off(fleet.cal, [goods], fleet.cold_van, minutes: 120).status() == 201
  goods
}

test "a delivered portion shows when that was, and no other portion does" {
  with_a_fleet(it => {
    goods = start_round(it)
    _ = split_up(it.cal, goods, [1, 2, 3, 4])
    _ = mix_up(it.cal, [4, 5])
    _ = it.cal.post("/discards", naming([3]).finish())
    at_minute(50)
    delivered = it.cal.post("/deliveries", naming([2]).finish())
    expect delivered.text_at("portions.0.delivered_at") == "{time_at(50)}"

    at_minute(90)
    expect it.shown(2).text_at("delivered_at") == "{time_at(50)}"
    consignment = it.sam.get("/consignments/1")
    expect consignment.text_at("portions.1.delivered_at") == "{time_at(50)}"
    expect consignment.body.count("delivered_at") == 1
    expect not it.shown(goods).contains("delivered_at")
  })
}

// ## When it was

test "a failure after the goods were handed over isn't charged to them" {
  with_a_fleet(it => {
    goods = start_round(it)
    at_minute(120)
    delivered = deliver(it.cal, [goods], time_at(60))
    expect delivered.status() == 201 and delivered.text_at("portions.0.state") == "delivered"
    expect delivered.text_at("portions.0.delivered_at") == "{time_at(60)}"
    expect delivered.int_at("portions.0.warm_minutes") == 0
    expect it.under_way() == []
    expect legs_in(it.shown(goods)) == ["Cold van in nothing, 0 to 60: 0 []"]

    at_minute(540)
    expect fail_cooler(it.cal, it.cold_van, time_at(75)).status() == 200
    expect it.shown(goods).int_at("warm_minutes") == 0
  })
}

test "a failure is charged up to each portion's own delivery" {
  with_a_fleet(it => {
    goods = start_round(it)
    other = it.ship(allowance: 30, units: 10)
    _ = set_off(it.cal, [other], it.cold_van, minutes: 120)
    at_minute(120)
    _ = deliver(it.cal, [goods], time_at(60))
    expect deliver(it.cal, [other], none).text_at("portions.0.delivered_at") == "{time_at(120)}"

    at_minute(150)
    _ = fail_cooler(it.cal, it.cold_van, time_at(50))
    expect it.shown(goods).int_at("warm_minutes") == 10
    expect legs_in(it.shown(goods)) == ["Cold van in nothing, 0 to 60: 600 [cooler_failed]"]
    late = it.shown(other)
    expect late.int_at("warm_minutes") == 70 and late.json_at("is_over_allowance") == "true"
  })
}

test "a delivery can't be before the latest handoff, or in the future" {
  with_a_fleet(it => {
    goods = start_round(it)
    at_minute(60)
    _ = move(it.cal, [goods], it.depot)
    at_minute(120)
    expect is_refused(deliver(it.cal, [goods], time_at(60) - 1s), "out_of_order")
    future = deliver(it.cal, [goods], time_at(120) + 1s)
    expect future.status() == 400 and future.text_at("field") == "delivered_at"
    expect it.shown(goods).text_at("state") == "open"
      and not it.shown(goods).contains("delivered_at")

    expect deliver(it.cal, [goods], time_at(60)).status() == 201
    expect legs_in(it.shown(goods)) == ["Cold van in nothing, 0 to 60: 0 []"]
  })
}

test "a delivery can't be before a part began, and is for all of its portions or none" {
  with_a_fleet(it => {
    goods = start_round(it)
    at_minute(30)
    _ = split_up(it.cal, goods, [4, 6])
    at_minute(75)
    _ = move(it.cal, [3], it.depot)
    at_minute(120)
    expect is_refused(deliver(it.cal, [2, 3], time_at(60)), "out_of_order")
    for part in [2, 3] { expect it.shown(part).text_at("state") == "open" }

    expect is_refused(deliver(it.cal, [2], time_at(29)), "out_of_order")
    expect deliver(it.cal, [2], time_at(60)).status() == 201
    consignment = it.sam.get("/consignments/1")
    expect consignment.text_at("portions.1.delivered_at") == "{time_at(60)}"
    expect consignment.body.count("delivered_at") == 1
  })
}

test "a stow of their bag doesn't limit a delivery, or charge the goods after it" {
  with_a_fleet(it => {
    goods = start_round(it)
    _ = stow(it.cal, it.bag, it.cold_van)
    at_minute(10)
    _ = move(it.cal, [goods], it.bag)
    at_minute(90)
    _ = stow(it.cal, it.bag, it.depot)
    at_minute(120)
    expect deliver(it.cal, [goods], time_at(60)).status() == 201
    expect legs_in(it.shown(goods)).last() == "Bag in Cold van, 10 to 60: 0 []"

    at_minute(130)
    expect stow(it.cal, it.bag, it.cold_van, left_at: time_at(100)).status() == 200
    expect it.shown(goods).int_at("warm_minutes") == 0
  })
}

test "a delivery keeps the minutes before it, and its time is final" {
  with_a_fleet(it => {
    goods = start_round(it)
    at_minute(30)
    _ = report_outage(it.cal, it.cold_van, time_at(10), time_at(25))
    at_minute(120)
    for (path, field) in [("/discards", "delivered_at"), ("/deliveries", "left_at")] {
      expect it.cal.post(path, naming([goods]).put(field, time_at(60)).finish()).status() == 400
    }

    delivered = deliver(it.cal, [goods], time_at(60))
    expect delivered.int_at("portions.0.warm_minutes") == 15
    expect delivered.int_at("portions.0.remaining_minutes") == 15
    expect is_refused(deliver(it.cal, [goods], time_at(45)), "not_open")
    expect it.shown(goods).text_at("delivered_at") == "{time_at(60)}"
  })
}

test "a delivery shows the second that it gave, however that's written" {
  with_a_fleet(it => {
    goods = start_round(it)
    at_minute(120)
    for (given, status) in [
      ("noon", 400),
      ("9999-12-31T23:59:59Z", 400),
      ("0000-01-01T00:00:00Z", 409),
    ] {
      expect it.cal.post("/deliveries", naming([goods]).put("delivered_at", given).finish())
          .status()
        == status
    }

    body = naming([goods]).put("delivered_at", "2027-03-01T13:00:07.999+02:00").finish()
    expect it.cal.post("/deliveries", body).text_at("portions.0.delivered_at")
      == "{time_at(60) + 7s}"
  })
}

test "another part's left_at only charges delivered goods up to their split" {
  with_a_fleet(it => {
    goods = start_round(it)
    at_minute(30)
    _ = split_up(it.cal, goods, [4, 6])
    at_minute(120)
    expect deliver(it.cal, [2], time_at(30)).status() == 201
    expect move_late(it.cal, 3, it.depot, time_at(20)).int_at("portions.0.warm_minutes") == 100
    expect it.shown(2).int_at("warm_minutes") == 10
  })
}

test "of two deliveries at once, the one that's accepted keeps its time" {
  with_a_fleet(it => {
    goods = start_round(it)
    at_minute(120)
    (early, late) = simulate(
      only: [],
      () => tasks.all(
        () => deliver(it.cal, [goods], time_at(45)),
        () => deliver(it.cal, [goods], time_at(60)),
      ),
    )

    (refused, minute) = if early.status() == 201 { (late, 45) } else { (early, 60) }
    expect is_refused(refused, "not_open")
    expect it.shown(goods).text_at("delivered_at") == "{time_at(minute)}"
  })
}

// ## Used minutes never come back

test "a delivery can't be before a second that has been charged" {
  with_a_fleet(it => {
    goods = start_round(it)
    at_minute(120)
    _ = report_outage(it.cal, it.cold_van, time_at(75), time_at(90))
    for given in [time_at(60), time_at(90) - 1s] {
      expect is_refused(deliver(it.cal, [goods], given), "already_charged")
    }

    expect it.shown(goods).text_at("state") == "open"
    expect deliver(it.cal, [goods], time_at(90)).int_at("portions.0.warm_minutes") == 15
  })
}

test "goods that are warm can only be delivered now, and that's the last reason to refuse them" {
  with_a_fleet(it => {
    goods = start_round(it)
    other = it.ship(allowance: 30)
    place = each(none, some(it.plain_van), some(it.bag))
    if place is not none { _ = move(it.cal, [other], place) }
    at_minute(10)
    _ = move(it.cal, [goods], it.depot)

    at_minute(20)
    expect is_refused(deliver(it.cal, [other, goods], time_at(5)), "out_of_order")
    expect is_refused(deliver(it.cal, [goods, other], time_at(20) - 1s), "already_charged")
    expect it.shown(goods).text_at("state") == "open"
    expect deliver(it.cal, [goods, other], time_at(20)).int_at("portions.1.warm_minutes") == 20
  })
}

test "if the clock is set back, a consignment waits at when its delivery was recorded" {
  with_a_fleet(it => {
    goods = start_round(it)
    _ = split_up(it.cal, goods, [4, 6])
    _ = move(it.cal, [3], none)
    at_minute(120)
    expect deliver(it.cal, [2], time_at(60)).status() == 201
    at_minute(90)
    expect it.shown(3).int_at("warm_minutes") == 120
    expect is_refused(deliver(it.cal, [3], time_at(90)), "already_charged")
  })
}

test "a late delivery gives nothing back from a bag whose packs have worn out since" {
  with_a_fleet(it => {
    goods = it.pack_bag()
    at_minute(70)
    expect is_refused(deliver(it.cal, [goods], time_at(50)), "already_charged")
    expect deliver(it.cal, [goods], none).int_at("portions.0.warm_minutes") == 10
  })
}
