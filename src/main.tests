import server/scenarios { anonymous, served_routes }
import ./scenes { new_account, admin, new_bag, new_place, with_server }

with scenarios

test "only an admin hands out tokens, and a new token ends the last one" {
  with_server(() => {
    dee = new_account("dee", "dispatcher")
    expect anonymous().post("/accounts/2/token", "").status() == 401
    expect dee.post("/accounts/2/token", "").status() == 403
    expect dee.post("/accounts", `{"name":"eve","role":"admin"}`).status() == 403
    expect admin().post("/accounts/2/token", "").status() == 201
    expect dee.post("/accounts/2/token", "").status() == 401
  })
}

// This finds each route by itself, including any that are added later.
test "no write ignores a field that it's sent" {
  with_server(() => {
    (_, sam) = (new_account("cal", "courier"), new_account("sam", "shipper"))
    _ = (new_place("Van", "refrigerated_van"), new_bag("Bag", 30))
    var ignoring = List<Text>()
    for (method, route) in served_routes() {
      if method != "POST" { continue }
      caller = if route == "/consignments" { copy sam } else { admin() }
      reply = caller.post(route.replace(":id", "2"), `{"surprise":1}`)
      if reply.status() != 400 or not reply.contains("surprise") { ignoring.push(route) }
    }

    expect ignoring == []
  })
}
