import server/scenarios
import ./scenes { add_account, admin, is_refused, with_server }

with scenarios

test "a dispatcher adds places, each with its own name" {
  with_server(() => {
    (dee, cal) = (add_account("dee", "dispatcher"), add_account("cal", "courier"))
    van = `{"name":"Van 1","kind":"plain_van"}`
    expect cal.post("/places", van).status() == 403
    expect dee.post("/places", van).body == `{"id":1,"name":"Van 1","kind":"plain_van"}`
    expect is_refused(dee.post("/places", van), "name_taken")
  })
}

test "a bag says how long its packs last, and nothing else does" {
  with_server(() => {
    expect admin().post("/places", `{"name":"a","kind":"bag"}`).status() == 400
    expect admin().post("/places", `{"name":"a","kind":"bag","pack_minutes":0}`).status() == 400
    expect admin().post("/places", `{"name":"a","kind":"plain_van","pack_minutes":9}`).status()
      == 400
    expect admin().post("/places", `{"name":"a","kind":"bag","pack_minutes":9}`).status() == 201
  })
}
