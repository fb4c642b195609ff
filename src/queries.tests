import server/scenarios { Reply, TestClient, anonymous, served_routes }
import ./scenes { admin, is_bad_field, new_account, with_a_fleet, with_server }

with scenarios

test "a misspelt query gets no advice, and saves nothing" {
  with_a_fleet(it => {
    _ = it.ship(allowance: 3)
    path = "/dispatch/next-trip?minutes=5&limit=1"
    expect admin().get("{path}&carrier_id={it.cold_van}").text_at("items.0.verdict") == "fits"
    expect is_bad_field(admin().get("{path}&carrier={it.cold_van}"), "carrier")
    expect it.sam.get("{path}&carrier={it.cold_van}").status() == 403
    expect is_bad_field(admin().get("/dispatch/under-way?place_id=1"), "place_id")
    expect is_bad_field(admin().get("/places?kind=bag"), "kind")
    expect is_bad_field(
      admin().post("/places/{it.cold_van}/failure?since=2027-03-01T08:00:00Z", `{}`),
      "since",
    )
    expect admin().get("/places/{it.cold_van}").text_at("condition") == "cold"
    expect anonymous().get("/healthz?x=1").status() == 200
  })
}

// This is from README.md.
fn takes(method: Str, route: Str, name: Str) -> Bool {
  is_list =
    method == "GET" and (route is "/places" | "/consignments" or route.starts_with("/dispatch/"))
  (is_list and name is "after" | "limit")
    or (route == "/dispatch/next-trip"
      and name is "minutes" | "carrier_id" | "place_id" | "in_bags")
}

const names: List<Text> = [
  "after", "limit", "minutes", "carrier_id", "place_id", "in_bags", "id", "since", "minute",
  "Limit",
]

// This finds each route by itself, including any that are added later.
test "each route refuses just the query names that it doesn't take, after any 401 or 403" {
  set_time_limit(5m)
  with_server(() => {
    role = each("stranger", "shipper", "courier", "dispatcher", "admin")
    caller = if role == "stranger" { anonymous() } else { new_account(role, role) }
    var wrong = List<Text>()
    for (method, route) in served_routes() {
      if route == "/healthz" { continue }
      path = route.replace(":id", "9")
      usual = send(caller, method, path).status()
      for name in names {
        reply = send(caller, method, "{path}?{name}=1&surprise=1")
        is_right = if usual is 401 | 403 {
          reply.status() == usual
        } else {
          is_bad_field(reply, if takes(method, route, name) { "surprise" } else { name })
        }

        if not is_right { wrong.push_unique("{method} {route}") }
      }
    }

    expect wrong == []
  })
}

fn send(caller: TestClient, method: Str, path: Str) -> Reply {
  if method == "POST" { caller.post(path, `{}`) } else { caller.get(path) }
}

test "a name is refused however it's written, unless the route reads it" {
  with_server(() => {
    path = "/dispatch/next-trip?minutes=5"
    for (query, name) in [
      ("carrier", "carrier"),
      ("carrier=", "carrier"),
      ("&c%61rrier=9&", "carrier"),
      ("carrier_id+=9", "carrier_id "),
      ("carrier_id%5B%5D=9", "carrier_id[]"),
      ("?carrier_id=9", "?carrier_id"),
      ("amp;carrier_id=9", "amp;carrier_id"),
    ] {
      expect is_bad_field(admin().get("{path}&{query}"), name)
    }

    expect admin().get("{path}&=9").status() == 400
    expect admin().get("{path}&&carrier%5Fid=9&").status() == 404
  })
}
