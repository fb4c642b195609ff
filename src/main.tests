// What several routes, or all of them, have in common.
import json
import server/scenarios { served_routes }
import ./scenes {
  admin, each_item, is_bad_field, new_account, new_bag, new_place, ship, with_server,
}

with scenarios

// This finds each route by itself, including any that are added later.
test "no write ignores a field that it's sent" {
  with_server(() => {
    (_, sam) = (new_account("cal", "courier"), new_account("sam", "shipper"))
    _ = (new_place("Van", "refrigerated_van"), new_bag("Bag", 30))
    var ignoring = List<Text>()
    for (method, route) in served_routes() {
      if method != "POST" { continue }
      caller = if route == "/consignments" { copy sam } else { admin() }
      reply = caller.post(route.replace(":id", "2"), `{"surprise":1}`)
      if reply.status() != 400 or not reply.contains("surprise") { ignoring.push(route) }
    }

    expect ignoring == []
  })
}

test "every id that names nothing is a 404" {
  with_server(() => {
    _ = (new_place("Van", "refrigerated_van"), new_bag("Bag", 30))
    _ = ship(new_account("sam", "shipper"), units: 2, allowance: 30)

    // Ids in paths are found by themselves, and the others are listed. 1 exists, and 9 doesn't.
    var requests: List<(Text, Text?)> = [
      ("/dispatch/next-trip?minutes=5&carrier_id=9&place_id=1", none),
      ("/dispatch/next-trip?minutes=5&carrier_id=1&place_id=9", none),
      ("/places/2/stow", `{"place_id":9}`),
      ("/handoffs", `{"portions":[1],"place_id":9}`),
      ("/handoffs", `{"portions":[1,9],"place_id":1}`),
      ("/trips", `{"portions":[1],"carrier_id":9,"minutes":5}`),
      ("/trips", `{"portions":[1,9],"carrier_id":1,"minutes":5}`),
      ("/trips", `{"bags":[2],"carrier_id":9,"minutes":5}`),
      ("/trips", `{"bags":[2,9],"carrier_id":1,"minutes":5}`),
      ("/splits", `{"portion":9,"units":[1,1]}`),
      ("/mixes", `{"portions":[1,9]}`),
      ("/deliveries", `{"portions":[1,9]}`),
      ("/discards", `{"portions":[1,9]}`),
    ]

    for (method, route) in served_routes() {
      if not route.contains(":id") { continue }
      requests.push((route.replace(":id", "9"), if method == "POST" { `{}` } else { none }))
    }

    expect requests.filter(((path, body)) => {
      reply = if body is some(text) { admin().post(path, text) } else { admin().get(path) }
      reply.status() != 404
    }) == []
  })
}

test "places are listed oldest first and consignments newest first, in pages of 1 to 100" {
  with_server(() => {
    sam = new_account("sam", "shipper")
    for name in ["A", "B", "C"] {
      _ = (new_place(name, "plain_van"), ship(sam, units: 1, allowance: 30))
    }

    for (caller, path, ids) in [
      (admin(), "/places", [1, 2, 3]),
      (sam, "/consignments", [3, 2, 1]),
    ] {
      first = caller.get("{path}?limit=2")
      expect each_item(first, "id") == ids[..2]
      rest = caller.get("{path}?limit=2&after={first.text_at("next")}")
      expect each_item(rest, "id") == ids[2..] and not rest.body.contains("next")
      whole = caller.get("{path}?limit=3")
      expect each_item(whole, "id") == ids and not whole.body.contains("next")

      for limit in [0, 101] {
        expect is_bad_field(caller.get("{path}?limit={limit}"), "limit")
      }

      expect caller.get("{path}?after=x").status() == 400
    }
  })
}

test "a place's or an account's name has 1 to 100 letters" {
  with_server(() => {
    (path, field, value) = each(("/places", "kind", "plain_van"), ("/accounts", "role", "courier"))
    for letters in [0, 100, 101] {
      body = json.object().put("name", "é".repeat(letters)).put(field, value)
      reply = admin().post(path, body.finish())
      expect if letters == 100 { reply.status() == 201 } else { is_bad_field(reply, "name") }
    }
  })
}
