import server/scenarios
import ./scenes { admin, is_refused, new_account, with_a_fleet, with_server }

with scenarios

test "a dispatcher adds places, each with its own name" {
  with_server(() => {
    (dee, cal) = (new_account("dee", "dispatcher"), new_account("cal", "courier"))
    van = `{"name":"Van 1","kind":"plain_van"}`
    expect cal.post("/places", van).status() == 403
    expect dee.post("/places", van).body
      == `{"id":1,"name":"Van 1","kind":"plain_van","condition":"no_cooling"}`
    expect is_refused(dee.post("/places", van), "name_taken")
  })
}

test "a bag says how long its packs last, and nothing else does" {
  with_server(() => {
    expect admin().post("/places", `{"name":"a","kind":"bag"}`).status() == 400
    expect admin().post("/places", `{"name":"a","kind":"bag","pack_minutes":0}`).status() == 400
    expect admin().post("/places", `{"name":"a","kind":"plain_van","pack_minutes":9}`).status()
      == 400
    expect admin().post("/places", `{"name":"a","kind":"bag","pack_minutes":9}`).status() == 201
  })
}

test "couriers see the places, and shippers don't" {
  with_a_fleet(it => {
    expect it.cal.get("/places").text_at("items.0.condition") == "cold"
    expect it.cal.get("/places/9").status() == 404
    expect it.sam.get("/places").status() == 403
    expect it.sam.post("/places/{it.depot}/failure", `{}`).status() == 403
  })
}

test "no report gives a place cooling that it doesn't have" {
  with_a_fleet(it => {
    expect is_refused(it.cal.post("/places/{it.plain_van}/cold-packs", ""), "not_a_bag")
    expect is_refused(it.cal.post("/places/{it.plain_van}/repair", ""), "no_cooler")
    expect is_refused(it.cal.post("/places/{it.plain_van}/failure", `{}`), "no_cooler")
    expect is_refused(it.cal.post("/places/{it.bag}/repair", ""), "no_cooler")
    expect it.cal.post("/places/{it.bag}/failure", `{}`).text_at("condition") == "cooler_failed"
  })
}
