import tasks
import server/scenarios
import ./scenes {
  at_minute, fail_cooler, is_refused, mix_up, move, new_account, new_bag, new_place, set_clock,
  set_off, ship, split_up, time_at, with_server,
}

with scenarios

test "a trip may use all that's left of the allowance, and not a second more" {
  with_server(() => {
    (sam, cal) = (new_account("sam", "shipper"), new_account("cal", "courier"))
    van = new_place("Van", "plain_van")
    at_minute(0)
    goods = ship(sam, units: 1, allowance: 30)
    at_minute(10)
    refused = set_off(cal, [goods], van, minutes: 21)
    expect is_refused(refused, "trip_too_warm")
    expect refused.text_at("error") == "the trip needs 21 warm minutes, and portion 1 has 20 left"

    accepted = set_off(cal, [goods], van, minutes: 20)
    expect accepted.int_at("portions.0.place_id") == van
    expect accepted.text_at("portions.0.due_at") == "2027-03-01T10:30:00.000Z"

    set_clock(time_at(10) + 1s)
    expect is_refused(set_off(cal, [goods], van, minutes: 20), "trip_too_warm")
  })
}

test "a bag only covers the part of a trip that its packs last for" {
  with_server(() => {
    (sam, cal, bag) =
      (new_account("sam", "shipper"), new_account("cal", "courier"), new_bag("Bag", 60))
    at_minute(0)
    _ = cal.post("/places/{bag}/cold-packs", "")
    at_minute(45)
    goods = ship(sam, units: 1, allowance: 10)
    expect is_refused(set_off(cal, [goods], bag, minutes: 26), "trip_too_warm")
    expect set_off(cal, [goods], bag, minutes: 25).status() == 201
    at_minute(70)
    expect sam.get("/portions/{goods}").int_at("warm_minutes") == 10
  })
}

test "a refrigerated van takes any goods that are still good, while its cooler works" {
  with_server(() => {
    (sam, cal) = (new_account("sam", "shipper"), new_account("cal", "courier"))
    van = new_place("Van", "refrigerated_van")
    at_minute(0)
    (just_good, spoiled) = (ship(sam, units: 1, allowance: 5), ship(sam, units: 1, allowance: 4))
    at_minute(5)
    expect is_refused(set_off(cal, [spoiled], van, minutes: 1), "over_allowance")
    expect set_off(cal, [just_good], van, minutes: 525_600).status() == 201
    _ = fail_cooler(cal, van, time_at(5))
    expect is_refused(set_off(cal, [just_good], van, minutes: 1), "trip_too_warm")
    expect move(cal, [spoiled], van).status() == 201
  })
}

test "one portion that can't make the trip keeps them all where they are" {
  with_server(() => {
    (sam, cal) = (new_account("sam", "shipper"), new_account("cal", "courier"))
    (fridge, van) = (new_place("Fridge", "cold_depot"), new_place("Van", "plain_van"))
    (hardy, delicate) = (ship(sam, units: 1, allowance: 90), ship(sam, units: 1, allowance: 9))
    _ = move(cal, [hardy, delicate], fridge)
    expect is_refused(set_off(cal, [hardy, delicate], van, minutes: 10), "trip_too_warm")
    expect sam.get("/portions/{hardy}").int_at("place_id") == fridge
    expect is_refused(set_off(cal, [hardy], fridge, minutes: 10), "not_a_carrier")
    expect set_off(cal, [hardy], van, minutes: 0).status() == 400
    expect set_off(sam, [hardy], van, minutes: 10).status() == 403
  })
}

test "a trip goes on through repacking, and ends at the next handoff" {
  with_server(() => {
    (sam, cal) = (new_account("sam", "shipper"), new_account("cal", "courier"))
    van = new_place("Van", "refrigerated_van")
    at_minute(0)
    _ = set_off(cal, [ship(sam, units: 2, allowance: 30)], van, minutes: 20)
    expect split_up(cal, 1, [1, 1]).text_at("portions.1.due_at") == "{time_at(20)}"
    _ = set_off(cal, [3], van, minutes: 40)
    expect mix_up(cal, [2, 3]).text_at("portions.0.due_at") == "{time_at(40)}"
    expect not move(cal, [4], van).contains("due_at")
  })
}

test "a failure that's reported as a trip sets off is never lost" {
  with_server(() => {
    (sam, cal) = (new_account("sam", "shipper"), new_account("cal", "courier"))
    (fridge, van) = (new_place("Fridge", "cold_depot"), new_place("Van", "refrigerated_van"))
    at_minute(0)
    goods = ship(sam, units: 1, allowance: 10)
    _ = move(cal, [goods], fridge)
    (trip, report) = simulate(
      only: [],
      () => tasks.all(
        () => set_off(cal, [goods], van, minutes: 60),
        () => fail_cooler(cal, van, time_at(0)),
      ),
    )

    expect report.status() == 200
    expect trip.status() == 201 or is_refused(trip, "trip_too_warm")
    at_minute(30)
    expect sam.get("/portions/{goods}").int_at("warm_minutes")
      == if trip.status() == 201 { 30 } else { 0 }
  })
}

test "packs that went in a while ago aren't taken for fresh ones" {
  with_server(() => {
    (sam, cal, bag) =
      (new_account("sam", "shipper"), new_account("cal", "courier"), new_bag("Bag", 60))
    at_minute(50)
    expect cal.post("/places/{bag}/cold-packs", `{"since":"2027-03-01T10:00:00Z"}`).status() == 200
    goods = ship(sam, units: 1, allowance: 10)
    expect is_refused(set_off(cal, [goods], bag, minutes: 60), "trip_too_warm")
  })
}

test "if the clock has been set back, a trip waits for its carrier's latest report" {
  with_server(() => {
    (sam, cal) = (new_account("sam", "shipper"), new_account("cal", "courier"))
    van = new_place("Van", "refrigerated_van")
    at_minute(60)
    _ = cal.post("/places/{van}/repair", "")
    at_minute(0)
    (delicate, hardy) = (ship(sam, units: 1, allowance: 30), ship(sam, units: 1, allowance: 90))
    expect is_refused(set_off(cal, [delicate], van, minutes: 5), "over_allowance")
    trip = set_off(cal, [hardy], van, minutes: 5)
    expect trip.int_at("portions.0.warm_minutes") == 60
    expect trip.text_at("portions.0.due_at") == "{time_at(65)}"
  })
}
