import tasks
import server/scenarios
import server/test_db
import ./scenes {
  at_minute, fail_cooler, is_refused, mix_up, move, naming, split_up, time_at, with_a_fleet,
}

with scenarios

test "the parts of a split have exactly the units of the whole, and its exposure" {
  with_a_fleet(it => {
    goods = it.ship(allowance: 30, units: 10)
    at_minute(6)
    _ = move(it.cal, [goods], it.depot)
    expect is_refused(split_up(it.cal, goods, [3, 6]), "units_differ")
    expect is_refused(split_up(it.cal, goods, [3, 8]), "units_differ")
    expect split_up(it.cal, goods, [11, -1]).status() == 400
    expect split_up(it.cal, goods, [10, 0]).status() == 400
    expect split_up(it.cal, goods, [10]).status() == 400

    expect split_up(it.cal, goods, [3, 7]).json_at("portions.1")
      == `{"id":3,"consignment_id":1,"units":7,"state":"open","made_from":[1],"place_id":1,"warm_minutes":6,"remaining_minutes":24,"is_over_allowance":false}`
    expect is_refused(split_up(it.cal, goods, [3, 7]), "not_open")
  })
}

test "a mix takes the worst exposure, even one that comes to light afterward" {
  with_a_fleet(it => {
    _ = split_up(it.cal, it.ship(allowance: 30, units: 100), [99, 1])
    _ = move(it.cal, [3], it.cold_van)
    at_minute(8)
    _ = move(it.cal, [2], it.depot)
    at_minute(50)
    expect is_refused(mix_up(it.cal, [2, 3]), "different_places")
    _ = move(it.cal, [3], it.depot)
    mixed = mix_up(it.cal, [2, 3])
    expect mixed.int_at("portions.0.units") == 100 and mixed.int_at("portions.0.warm_minutes") == 8

    _ = fail_cooler(it.cal, it.cold_van, time_at(30))
    expect it.sam.get("/consignments/1").int_at("portions.3.warm_minutes") == 20
  })
}

test "only different portions of one consignment can be mixed" {
  with_a_fleet(it => {
    (milk, fish) = (it.ship(allowance: 30), it.ship(allowance: 5))
    expect is_refused(mix_up(it.cal, [milk, fish]), "different_consignments")
    expect mix_up(it.cal, [milk, milk]).status() == 400
    expect mix_up(it.cal, [milk]).status() == 400
  })
}

test "of several couriers who repack one portion at once, only one does" {
  with_a_fleet(it => {
    _ = split_up(it.cal, it.ship(allowance: 30, units: 10), [4, 3, 3])
    statuses = simulate(only: [], () => tasks.map_index(3, i => match i {
      0 => split_up(it.cal, 2, [1, 3]).status()
      1 => mix_up(it.cal, [2, 3]).status()
      else => mix_up(it.cal, [4, 2]).status()
    }))

    expect statuses.sorted() == [201, 409, 409]
    expect test_db.rows("select sum(units) from portion where state = 'open'") == [[some("10")]]
  })
}

test "a retry doesn't split twice, even if a reply is lost" {
  with_a_fleet(it => {
    goods = it.ship(allowance: 30, units: 10)
    cal = it.cal.with_header("idempotency-key", "k")
    _ = simulate(only: [:lost_reply], () => split_up(cal, goods, [3, 7]))
    expect split_up(cal, goods, [3, 7]).status() == 201
    expect cal.get("/consignments/1").int_at("portions.size") == 3
  })
}

test "a mix never takes in a portion that's being handed over somewhere else" {
  with_a_fleet(it => {
    _ = move(it.cal, [it.ship(allowance: 30, units: 2)], it.depot)
    _ = split_up(it.cal, 1, [1, 1])
    at_minute(10)
    late = naming([3]).put("left_at", time_at(4)).finish()
    (mix, handoff) = simulate(
      only: [],
      () => tasks.all(() => mix_up(it.cal, [2, 3]), () => it.cal.post("/handoffs", late)),
    )

    if mix.status() == 201 {
      expect is_refused(handoff, "not_open")
    } else {
      expect is_refused(mix, "different_places") and handoff.status() == 201
    }

    expect it.shown(3).int_at("warm_minutes") == if mix.status() == 201 { 0 } else { 6 }
  })
}
