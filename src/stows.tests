// Bags are stowed in depots and vans.
import tasks
import server/scenarios { Reply, TestClient }
import server/test_db
import ./scenes { at_minute, is_refused, new_account, stow, time_at, with_a_packed_bag }

with scenarios

test "a bag shows what it's inside, and keeps its own condition" {
  with_a_packed_bag(it => {
    expect not it.cal.get("/places/{it.bag}").contains("inside_id")
    stowed = stow(it.cal, it.bag, it.depot)
    expect stowed.status() == 200
    expect stowed.int_at("id") == it.bag and stowed.int_at("inside_id") == it.depot

    at_minute(180)
    bag = it.cal.get("/places/{it.bag}")
    expect bag.text_at("condition") == "packs_worn_out" and bag.int_at("inside_id") == it.depot
    expect bag.text_at("packs_wear_out_at") == "{time_at(60)}"
    expect it.cal.get("/places").json_at("items.{it.bag - 1}") == bag.body

    out = it.cal.post("/places/{it.bag}/stow", each("", `{}`, `{"place_id":null}`))
    expect out.status() == 200 and not out.contains("inside_id")
  })
}

test "only a courier stows, only a bag, and only in a depot or a van" {
  with_a_packed_bag(it => {
    expect is_refused(stow(it.cal, it.cold_van, it.depot), "not_a_bag")
    expect is_refused(stow(it.cal, it.depot, none), "not_a_bag")
    expect is_refused(stow(it.cal, it.bag, it.bag), "bag_in_bag")
    expect is_refused(stow(it.cal, it.bag, scenes.new_bag("Other bag", 60)), "bag_in_bag")
    expect stow(it.cal, it.bag, 99).status() == 404
    expect stow(it.sam, it.bag, it.depot).status() == 403
    expect not it.cal.get("/places/{it.bag}").contains("inside_id")
  })
}

test "a bag can't have left before its last stow, or in the future" {
  with_a_packed_bag(it => {
    at_minute(80)
    expect stow(it.cal, it.bag, it.depot, left_at: time_at(-600)).status() == 200
    at_minute(120)
    expect is_refused(stow(it.cal, it.bag, it.cold_van, time_at(80) - 1s), "out_of_order")
    expect stow(it.cal, it.bag, it.cold_van, time_at(120) + 1s).text_at("field") == "left_at"
    expect stow(it.cal, it.bag, none, time_at(80)).status() == 200
    expect is_refused(stow(it.cal, it.bag, it.cold_van, time_at(119)), "out_of_order")
  })
}

test "a stow waits at the bag's last one if the clock has been set back" {
  with_a_packed_bag(it => {
    at_minute(30)
    _ = stow(it.cal, it.bag, it.plain_van)
    at_minute(10)
    expect stow(it.cal, it.bag, it.depot).int_at("inside_id") == it.depot
    expect test_db.rows("select count(distinct since) from stow") == [[some("1")]]
  })
}

test "of two couriers who say that a bag left at the same time, one is out of order" {
  with_a_packed_bag(it => {
    _ = stow(it.cal, it.bag, it.depot)
    at_minute(30)
    (cold, plain) = simulate(
      only: [],
      () => tasks.all(
        () => stow(it.cal, it.bag, it.cold_van, time_at(20)),
        () => stow(it.cal, it.bag, it.plain_van, time_at(20)),
      ),
    )

    (first, second) = if cold.status() == 200 { (cold, plain) } else { (plain, cold) }
    expect is_refused(second, "out_of_order")
    expect it.cal.get("/places/{it.bag}").body == first.body
  })
}
