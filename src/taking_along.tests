// A trip takes along the goods that are already in its carrier.
import tasks
import server/scenarios
import ./scenes {
  Fleet, at_minute, each_portion, is_refused, move, move_late, naming, new_account, new_place,
  send_bags, set_off, ship, split_up, stow, time_at, with_a_fleet,
}

with scenarios

test "a bag that's the carrier only sets off if all of its goods can tolerate the trip" {
  with_a_fleet(it => {
    sue = new_account("sue", "shipper")
    at_minute(0)
    (hardy, delicate) = (it.ship(120), ship(sue, units: 1, allowance: 5))
    _ = (move(it.cal, [hardy, delicate], it.bag), it.cal.post("/places/{it.bag}/cold-packs", ""))
    for minutes in [90, 66] {
      expect is_refused(set_off(it.cal, [hardy], it.bag, minutes), "trip_too_warm")
    }

    expect it.under_way() == []
    trip = set_off(it.cal, [hardy], it.bag, minutes: 65)
    expect trip.status() == 201 and each_portion(trip, "id") == [hardy, delicate]
    expect it.under_way() == ["1 until 65: fits", "2 until 65: fits"]
  })
}

test "a van's trip judges its loose goods on the van, and those in a bag on both" {
  with_a_fleet(it => {
    (named, bagged, loose) = (it.ship(120), it.ship(5), it.ship(20))
    _ = (move(it.cal, [bagged], it.bag), stow(it.cal, it.bag, it.plain_van))
    _ = move(it.cal, [loose], it.plain_van)
    expect is_refused(set_off(it.cal, [named], it.plain_van, minutes: 6), "trip_too_warm")
    expect not it.shown(named).contains("place_id")

    at_minute(0)  // Each request takes some of the scene's time.
    _ = it.cal.post("/places/{it.bag}/cold-packs", "")
    expect is_refused(set_off(it.cal, [named], it.plain_van, minutes: 21), "trip_too_warm")
    trip = set_off(it.cal, [named], it.plain_van, minutes: 20)
    expect trip.status() == 201 and each_portion(trip, "id") == [named, bagged, loose]
    expect each_portion(trip, "place_id") == [it.plain_van, it.bag, it.plain_van]
    expect trip.int_at("portions.1.inside_id") == it.plain_van
    expect it.under_way() == ["1 until 20: fits", "2 until 20: fits", "3 until 20: fits"]
  })
}

test "an earlier drop keeps its own trip until that's due" {
  with_a_fleet(it => {
    earlier = it.ship(20)
    _ = set_off(it.cal, [earlier], it.plain_van, minutes: 10)
    at_minute(5)
    later = it.ship(120)
    expect each_portion(set_off(it.cal, [later], it.plain_van, minutes: 90), "id") == [later]
    expect it.under_way() == ["1 until 10: fits", "2 until 95: fits"]

    at_minute(10)
    expect is_refused(set_off(it.cal, [later], it.plain_van, minutes: 11), "trip_too_warm")
    at_minute(21)
    expect is_refused(set_off(it.cal, [later], it.plain_van, minutes: 1), "over_allowance")
    _ = it.cal.post("/discards", naming([earlier]).finish())
    expect set_off(it.cal, [later], it.plain_van, minutes: 1).status() == 201
  })
}

test "goods that are named or in the trip's bags don't keep their own trip" {
  with_a_fleet(it => {
    (idle, bagged, named, earlier) = (it.ship(30), it.ship(30), it.ship(30), it.ship(30))
    _ = move(it.cal, [bagged], it.bag)
    _ = send_bags(it.cal, [it.bag], it.cold_van, minutes: 40, portions: [named, earlier])
    _ = move(it.cal, [idle], it.cold_van)
    at_minute(5)
    trip = send_bags(it.cal, [it.bag], it.cold_van, minutes: 10, portions: [named])
    expect each_portion(trip, "id") == [named, idle, bagged]
    expect it.under_way()
      == ["1 until 15: fits", "2 until 15: fits", "3 until 15: fits", "4 until 40: fits"]
  })
}

test "goods whose trip was ended by a stow are taken along, and their bag isn't stowed again" {
  with_a_fleet(it => {
    (named, bagged) = (it.ship(30), it.ship(30))
    _ = (move(it.cal, [bagged], it.bag), send_bags(it.cal, [it.bag], it.cold_van, minutes: 40))
    _ = stow(it.cal, it.bag, it.cold_van)
    at_minute(5)
    expect each_portion(set_off(it.cal, [named], it.cold_van, minutes: 10), "id") == [named, bagged]
    expect is_refused(move_late(it.cal, bagged, it.cold_van, time_at(4)), "out_of_order")
    expect stow(it.cal, it.bag, none, left_at: time_at(4)).status() == 200

    // Now that the bag has left, its goods stay behind.
    expect each_portion(set_off(it.cal, [named], it.cold_van, minutes: 10), "id") == [named]
  })
}

test "if the clock has been set back, a trip waits for the goods that it takes along" {
  with_a_fleet(it => {
    (named, bagged, earlier) = (it.ship(90), it.ship(90), it.ship(90))
    _ = set_off(it.cal, [earlier], it.cold_van, minutes: 20)
    _ = (move(it.cal, [bagged], it.bag), stow(it.cal, it.bag, it.cold_van))
    at_minute(30)
    _ = match each(0..3) {
      0 => it.cal.post("/places/{it.bag}/cold-packs", "")
      1 => stow(it.cal, it.bag, it.cold_van)
      else => move(it.cal, [bagged], it.bag)
    }

    at_minute(10)
    _ = set_off(it.cal, [named], it.cold_van, minutes: 5)
    expect it.under_way() == ["1 until 35: fits", "2 until 35: fits", "3 until 35: fits"]
  })
}

test "if the clock has been set back, named goods only wait for each other if some go along" {
  with_a_fleet(it => {
    is_taken_along = each(false, true)
    (ahead, behind, other) = (it.ship(30), it.ship(30), it.ship(30))
    _ = move(it.cal, [ahead, behind], it.depot)
    _ = move(it.cal, [other], if is_taken_along { it.cold_van } else { it.depot })
    at_minute(30)
    _ = move(it.cal, [ahead], it.depot)

    at_minute(10)
    trip = set_off(it.cal, [ahead, behind], it.cold_van, minutes: 5)
    due_minutes: List<Int> = if is_taken_along { [35, 35, 35] } else { [35, 15] }
    expect trip.status() == 201
    expect each_portion(trip, "id") == [ahead, behind, other].first_items(due_minutes.size)
    for at, minute in due_minutes {
      expect trip.text_at("portions.{at}.due_at") == "{time_at(minute)}"
      expect trip.int_at("portions.{at}.warm_minutes") == 0
    }
  })
}

test "a trip for just an empty bag takes along its van's overdue goods" {
  with_a_fleet(it => {
    goods = it.ship(allowance: 0)
    _ = set_off(it.cal, [goods], it.cold_van, minutes: 10)
    at_minute(15)
    expect it.under_way() == ["1 until 10: overdue"]

    trip = send_bags(it.cal, [it.bag], it.cold_van, minutes: 30)
    expect trip.status() == 201 and each_portion(trip, "id") == [goods]
    expect each_portion(trip, "place_id") == [it.cold_van] and not trip.contains("inside_id")
    expect it.under_way() == ["1 until 45: fits"]
  })
}

test "a trip that's sent again with its key takes nothing new along" {
  with_a_fleet(it => {
    (earlier, with_key) = (it.ship(30), it.cal.with_header("idempotency-key", "k"))
    first = set_off(with_key, [earlier], it.cold_van, minutes: 20)
    at_minute(5)
    later = it.ship(30)
    _ = move(it.cal, [later], it.cold_van)
    again = set_off(with_key, [earlier], it.cold_van, minutes: 20)
    expect again.status() == 201 and again.body == first.body
    expect it.under_way() == ["1 until 20: fits"]
    expect is_refused(set_off(with_key, [earlier], it.cold_van, minutes: 21), "key_reused")

    at_minute(5)
    trip = set_off(it.cal, [earlier], it.cold_van, minutes: 20)
    expect each_portion(trip, "id") == [earlier, later]
    expect it.under_way() == ["1 until 25: fits", "2 until 25: fits"]
  })
}

test "goods that reach a van as it sets off are on its trip exactly if that lists them" {
  with_a_fleet(it => {
    (named, loose, bagged) = (it.ship(30), it.ship(30), it.ship(30))
    _ = move(it.cal, [bagged], it.bag)
    (trip, (handoff, stowed)) = simulate(
      only: [],
      () => tasks.all(
        () => set_off(it.cal, [named], it.cold_van, minutes: 10),
        () => tasks.all(
          () => move(it.cal, [loose], it.cold_van),
          () => stow(it.cal, it.bag, it.cold_van),
        ),
      ),
    )

    expect (trip.status(), handoff.status(), stowed.status()) == (201, 201, 200)
    expect it.under_way() == each_portion(trip, "id").map(id => "{id} until 10: fits")
  })
}

// Hands 500 new portions into the van.
fn fill(fleet: Fleet, van: Int) -> List<Int> {
  whole = fleet.ship(allowance: 30, units: 500)
  parts = each_portion(split_up(fleet.cal, whole, List.filled(500, 1)), "id")
  _ = move(fleet.cal, parts, van)
  parts
}

test "goods that are taken along count towards a trip's 500" {
  set_time_limit(5m)
  with_a_fleet(it => {
    (crowded, extra) = (new_place("Crowded van", "refrigerated_van"), it.ship(30))
    _ = (fill(it, crowded), move(it.cal, [extra], crowded))
    expect is_refused(set_off(it.cal, [extra], crowded, minutes: 5), "too_many_portions")
    expect it.under_way() == []

    load = fill(it, it.cold_van)
    trip = set_off(it.cal, [load[7]], it.cold_van, minutes: 5)
    expect trip.status() == 201
    expect each_portion(trip, "id") == [load[7]] + load.filter(id => id != load[7])

    // Those that keep their own trip don't count.
    expect each_portion(set_off(it.cal, [extra], it.cold_van, minutes: 5), "id") == [extra]
  })
}
