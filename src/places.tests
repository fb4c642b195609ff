import server/scenarios
import ./scenes {
  admin, at_minute, fail_cooler, is_refused, new_account, new_bag, set_clock, time_at, with_a_fleet,
  with_server,
}

with scenarios

test "a dispatcher adds places, each with its own name" {
  with_server(() => {
    (dee, cal) = (new_account("dee", "dispatcher"), new_account("cal", "courier"))
    van = `{"name":"Van 1","kind":"plain_van"}`
    expect cal.post("/places", van).status() == 403
    expect dee.post("/places", van).body
      == `{"id":1,"name":"Van 1","kind":"plain_van","condition":"no_cooling"}`
    expect is_refused(dee.post("/places", van), "name_taken")
  })
}

test "a bag says how long its packs last, and nothing else does" {
  with_server(() => {
    expect admin().post("/places", `{"name":"a","kind":"bag"}`).status() == 400
    expect admin().post("/places", `{"name":"a","kind":"bag","pack_minutes":0}`).status() == 400
    expect admin().post("/places", `{"name":"a","kind":"plain_van","pack_minutes":9}`).status()
      == 400
    expect admin().post("/places", `{"name":"a","kind":"bag","pack_minutes":9}`).status() == 201
  })
}

test "couriers see the places, and shippers don't" {
  with_a_fleet(it => {
    expect it.cal.get("/places").text_at("items.0.condition") == "cold"
    expect it.cal.get("/places/9").status() == 404
    expect it.sam.get("/places").status() == 403
    expect it.sam.post("/places/{it.depot}/failure", `{}`).status() == 403
  })
}

test "a bag is cold from when its packs go in until they wear out" {
  with_a_fleet(it => {
    bag = new_bag("Small bag", 30)
    expect it.cal.get("/places/{bag}").text_at("condition") == "no_cooling"

    at_minute(0)
    loaded = it.cal.post("/places/{bag}/cold-packs", "")
    expect loaded.text_at("packs_wear_out_at") == "2027-03-01T10:30:00.000Z"
    set_clock(time_at(30) - 1s)
    expect it.cal.get("/places/{bag}").text_at("condition") == "cold"
    at_minute(30)
    expect it.cal.get("/places/{bag}").text_at("condition") == "packs_worn_out"
  })
}

test "a cooler is out from its failure to its repair" {
  with_a_fleet(it => {
    at_minute(20)
    expect fail_cooler(it.cal, it.cold_van, time_at(21)).status() == 400
    expect fail_cooler(it.cal, it.cold_van, time_at(5)).text_at("condition") == "cooler_failed"

    at_minute(0)  // Setting the clock back doesn't mend it.
    expect it.cal.get("/places/{it.cold_van}").text_at("condition") == "cooler_failed"
    expect it.cal.post("/places/{it.cold_van}/repair", each("", `{}`)).text_at("condition")
      == "cold"
  })
}

test "no report gives a place cooling that it doesn't have" {
  with_a_fleet(it => {
    expect is_refused(it.cal.post("/places/{it.plain_van}/cold-packs", ""), "not_a_bag")
    expect is_refused(it.cal.post("/places/{it.plain_van}/repair", ""), "no_cooler")
    expect is_refused(it.cal.post("/places/{it.plain_van}/failure", `{}`), "no_cooler")
    expect is_refused(it.cal.post("/places/{it.bag}/repair", ""), "no_cooler")
    expect it.cal.post("/places/{it.bag}/failure", `{}`).text_at("condition") == "cooler_failed"
  })
}

test "packs last no longer because the clock has been set back" {
  with_a_fleet(it => {
    bag = new_bag("Small bag", 30)
    at_minute(40)
    _ = it.cal.post("/places/{bag}/cold-packs", "")
    minute = each(5, 20)
    at_minute(minute)
    expect it.cal.post("/places/{bag}/cold-packs", "").text_at("packs_wear_out_at")
      == "{time_at(minute + 30)}"
  })
}
