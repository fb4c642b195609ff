import server/scenarios { anonymous }
import ./scenes { admin, new_account, new_place, ship, with_server }

with scenarios

fn refuses(reply: scenarios.Reply, name: Str) -> Bool {
  reply.status() == 400 and reply.text_at("field") == name
}

test "a misspelt query gets no advice, and saves nothing" {
  with_server(() => {
    (sam, van) = (new_account("sam", "shipper"), new_place("Van", "refrigerated_van"))
    _ = ship(sam, units: 1, allowance: 3)
    path = "/dispatch/next-trip?minutes=5&limit=1"
    expect admin().get("{path}&carrier_id={van}").text_at("items.0.verdict") == "fits"
    expect refuses(admin().get("{path}&carrier={van}"), "carrier")
    expect sam.get("{path}&carrier={van}").status() == 403
    expect refuses(admin().get("/dispatch/under-way?place_id=1"), "place_id")
    expect refuses(admin().get("/places?kind=bag"), "kind")
    expect refuses(admin().post("/places/{van}/failure?since=2027-03-01T08:00:00Z", `{}`), "since")
    expect admin().get("/places/{van}").text_at("condition") == "cold"
    expect anonymous().get("/healthz?x=1").status() == 200
  })
}
