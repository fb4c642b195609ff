import server/scenarios { TestClient, anonymous, served_routes }
import ./scenes {
  new_account, admin, new_bag, new_place, is_refused, ship, with_server, with_token,
}

with scenarios

test "only an admin hands out tokens, and a new token ends the last one" {
  with_server(() => {
    dee = new_account("dee", "dispatcher")
    expect anonymous().post("/accounts/2/token", "").status() == 401
    expect dee.post("/accounts/2/token", "").status() == 403
    expect dee.post("/accounts", `{"name":"eve","role":"admin"}`).status() == 403
    expect admin().post("/accounts/2/token", "").status() == 201
    expect dee.post("/accounts/2/token", "").status() == 401
  })
}

// This finds each route by itself, including any that are added later.
test "no write ignores a field that it's sent" {
  with_server(() => {
    (_, sam) = (new_account("cal", "courier"), new_account("sam", "shipper"))
    _ = (new_place("Van", "refrigerated_van"), new_bag("Bag", 30))
    var ignoring = List<Text>()
    for (method, route) in served_routes() {
      if method != "POST" { continue }
      caller = if route == "/consignments" { copy sam } else { admin() }
      reply = caller.post(route.replace(":id", "2"), `{"surprise":1}`)
      if reply.status() != 400 or not reply.contains("surprise") { ignoring.push(route) }
    }

    expect ignoring == []
  })
}

test "every id that names nothing is a 404" {
  with_server(() => {
    _ = (new_place("Van", "refrigerated_van"), new_bag("Bag", 30))
    _ = ship(new_account("sam", "shipper"), units: 2, allowance: 30)

    // Ids in paths are found by themselves, and the others are listed. 1 exists, and 9 doesn't.
    var requests: List<(Text, Text?)> = [
      ("/dispatch/next-trip?minutes=5&carrier_id=9&place_id=1", none),
      ("/dispatch/next-trip?minutes=5&carrier_id=1&place_id=9", none),
      ("/places/2/stow", `{"place_id":9}`),
      ("/handoffs", `{"portions":[1],"place_id":9}`),
      ("/handoffs", `{"portions":[1,9],"place_id":1}`),
      ("/trips", `{"portions":[1],"carrier_id":9,"minutes":5}`),
      ("/trips", `{"portions":[1,9],"carrier_id":1,"minutes":5}`),
      ("/trips", `{"bags":[2],"carrier_id":9,"minutes":5}`),
      ("/trips", `{"bags":[2,9],"carrier_id":1,"minutes":5}`),
      ("/splits", `{"portion":9,"units":[1,1]}`),
      ("/mixes", `{"portions":[1,9]}`),
      ("/deliveries", `{"portions":[1,9]}`),
      ("/discards", `{"portions":[1,9]}`),
    ]

    for (method, route) in served_routes() {
      if not route.contains(":id") { continue }
      requests.push((route.replace(":id", "9"), if method == "POST" { `{}` } else { none }))
    }

    expect requests.filter(((path, body)) => {
      reply = if body is some(text) { admin().post(path, text) } else { admin().get(path) }
      reply.status() != 404
    }) == []
  })
}

test "the first admin isn't told that ADMIN_TOKEN has been replaced, since it can't be" {
  with_server(() => {
    expect is_refused(admin().post("/accounts/1/token", ""), "token_is_a_setting")
  })
}

test "whichever account is given a new token, only one of its tokens works" {
  with_server(() => {
    var holders: List<TestClient> = [admin()]
    for role in access.Role.all { holders.push(new_account(role.name, role.name)) }
    for at, holder in holders {
      var tokens: List<TestClient> = [holder]
      issued = admin().post("/accounts/{at + 1}/token", "")
      if issued.status() == 201 { tokens.push(with_token("new", issued.text_at("token"))) }

      statuses = tokens.map(client => client.get("/consignments").status())
      expect statuses.last() == 200 and statuses.count(status => status == 401) == tokens.size - 1
    }
  })
}
