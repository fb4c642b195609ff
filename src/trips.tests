import tasks
import server/scenarios
import ./scenes {
  at_minute, fail_cooler, is_refused, mix_up, move, naming, send_bags, set_clock, set_off, split_up,
  time_at, with_a_fleet,
}

with scenarios

test "a trip may use all that's left of the allowance, and not a second more" {
  with_a_fleet(it => {
    goods = it.ship(allowance: 30)
    at_minute(10)
    refused = set_off(it.cal, [goods], it.plain_van, minutes: 21)
    expect is_refused(refused, "trip_too_warm")
    expect refused.text_at("error") == "the trip needs 21 warm minutes, and portion 1 has 20 left"

    accepted = set_off(it.cal, [goods], it.plain_van, minutes: 20)
    expect accepted.int_at("portions.0.place_id") == it.plain_van
    expect accepted.text_at("portions.0.due_at") == "2027-03-01T10:30:00.000Z"

    set_clock(time_at(10) + 1s)
    expect is_refused(set_off(it.cal, [goods], it.plain_van, minutes: 20), "trip_too_warm")
  })
}

test "a bag only covers the part of a trip that its packs last for" {
  with_a_fleet(it => {
    _ = it.cal.post("/places/{it.bag}/cold-packs", "")
    at_minute(45)
    goods = it.ship(allowance: 10)
    expect is_refused(set_off(it.cal, [goods], it.bag, minutes: 26), "trip_too_warm")
    expect set_off(it.cal, [goods], it.bag, minutes: 25).status() == 201
    at_minute(70)
    expect it.shown(goods).int_at("warm_minutes") == 10
  })
}

test "a refrigerated van takes any goods that are still good, while its cooler works" {
  with_a_fleet(it => {
    (just_good, spoiled) = (it.ship(allowance: 5), it.ship(allowance: 4))
    at_minute(5)
    expect is_refused(set_off(it.cal, [spoiled], it.cold_van, minutes: 1), "over_allowance")
    expect set_off(it.cal, [just_good], it.cold_van, minutes: 525_600).status() == 201
    _ = fail_cooler(it.cal, it.cold_van, time_at(5))
    expect is_refused(set_off(it.cal, [just_good], it.cold_van, minutes: 1), "trip_too_warm")
    expect move(it.cal, [spoiled], it.cold_van).status() == 201
  })
}

test "one portion that can't make the trip keeps them all where they are" {
  with_a_fleet(it => {
    (hardy, delicate) = (it.ship(allowance: 90), it.ship(allowance: 9))
    _ = move(it.cal, [hardy, delicate], it.depot)
    expect is_refused(
      set_off(it.cal, [hardy, delicate], it.plain_van, minutes: 10),
      "trip_too_warm",
    )
    expect it.shown(hardy).int_at("place_id") == it.depot
    expect is_refused(set_off(it.cal, [hardy], it.depot, minutes: 10), "not_a_carrier")
    expect set_off(it.cal, [hardy], it.plain_van, minutes: 0).status() == 400
    expect set_off(it.sam, [hardy], it.plain_van, minutes: 10).status() == 403
  })
}

test "a trip goes on through repacking, and ends at the next handoff" {
  with_a_fleet(it => {
    _ = set_off(it.cal, [it.ship(allowance: 30, units: 2)], it.cold_van, minutes: 20)
    expect split_up(it.cal, 1, [1, 1]).text_at("portions.1.due_at") == "{time_at(20)}"
    _ = set_off(it.cal, [3], it.cold_van, minutes: 40)
    expect mix_up(it.cal, [2, 3]).text_at("portions.0.due_at") == "{time_at(40)}"
    expect not move(it.cal, [4], it.cold_van).contains("due_at")
  })
}

test "a failure that's reported as a trip sets off is never lost" {
  with_a_fleet(it => {
    goods = it.ship(allowance: 10)
    _ = move(it.cal, [goods], it.depot)
    (trip, report) = simulate(
      only: [],
      () => tasks.all(
        () => set_off(it.cal, [goods], it.cold_van, minutes: 60),
        () => fail_cooler(it.cal, it.cold_van, time_at(0)),
      ),
    )

    expect report.status() == 200
    expect trip.status() == 201 or is_refused(trip, "trip_too_warm")
    at_minute(30)
    expect it.shown(goods).int_at("warm_minutes") == if trip.status() == 201 { 30 } else { 0 }
  })
}

test "if the clock has been set back, a trip waits for its carrier's latest report" {
  with_a_fleet(it => {
    at_minute(60)
    _ = it.cal.post("/places/{it.cold_van}/repair", "")
    at_minute(0)
    (delicate, hardy) = (it.ship(allowance: 30), it.ship(allowance: 90))
    expect is_refused(set_off(it.cal, [delicate], it.cold_van, minutes: 5), "over_allowance")
    trip = set_off(it.cal, [hardy], it.cold_van, minutes: 5)
    expect trip.int_at("portions.0.warm_minutes") == 60
    expect trip.text_at("portions.0.due_at") == "{time_at(65)}"
  })
}

test "a trip is refused for its carrier, then its bags, then its portions, then their minutes" {
  with_a_fleet(it => {
    van = it.plain_van
    for allowance in [20, 5, 60] { _ = it.ship(allowance) }
    _ = (move(it.cal, [1, 2], van), it.cal.post("/discards", naming([3]).finish()))
    at_minute(10)
    expect is_refused(send_bags(it.cal, [van], it.depot, 11, portions: [3]), "not_a_carrier")
    expect is_refused(send_bags(it.cal, [van], van, 11, portions: [3]), "not_a_bag")
    expect set_off(it.cal, [3, 99], van, minutes: 11).status() == 404
    expect is_refused(set_off(it.cal, [1, 3], van, minutes: 11), "not_open")

    at_minute(10)
    too_warm = set_off(it.cal, [1], van, minutes: 11)
    expect is_refused(too_warm, "trip_too_warm")
    expect too_warm.text_at("error") == "the trip needs 11 warm minutes, and portion 1 has 10 left"
    spoiled = set_off(it.cal, [2], van, minutes: 11)
    expect is_refused(spoiled, "over_allowance")
    expect spoiled.text_at("error") == "portion 2 is already over its allowance"
  })
}
