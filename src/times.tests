import json
import server/scenarios
import ./scenes {
  admin, at_minute, deliver, move, naming, new_bag, new_place, stow, time_at, with_a_fleet,
}

with scenarios

// The first two are what some clients send for a time that isn't set. At 09:00, the third is a
// second too old.
const too_old: List<Text> = ["0001-01-01T00:00:00Z", "1970-01-01T00:00:00Z", "2026-03-01T08:59:59Z"]

test "a failure can't have begun more than 365 days ago" {
  with_a_fleet(it => {
    at_minute(-120)
    (van, goods) = (new_place("Van", "refrigerated_van"), it.ship(allowance: 30))
    _ = move(it.cal, [goods], van)
    at_minute(-60)
    _ = deliver(it.cal, [goods], none)

    body = json.object().put("since", each(too_old)).put("until", each(none, some(time_at(-90))))
    refused = it.cal.post("/places/{van}/failure", body.finish())
    expect refused.status() == 400 and refused.text_at("field") == "since"
    expect it.cal.get("/places/{van}").text_at("condition") == "cold"
    expect it.shown(goods).int_at("warm_minutes") == 0

    at_minute(-60)
    expect it.cal.post("/places/{van}/failure", `{"since":"2026-03-01T09:00:00Z"}`).status() == 200
    expect it.shown(goods).int_at("warm_minutes") == 60
  })
}

fn milk() -> json.Writer {
  json.object().put("description", "milk").put("units", 1).put("allowance_minutes", 30)
}

test "goods can't have left the cold more than 365 days ago" {
  with_a_fleet(it => {
    at_minute(-60)
    refused = it.sam.post("/consignments", milk().put("left_cold_at", each(too_old)).finish())
    expect refused.status() == 400 and refused.text_at("field") == "left_cold_at"
    expect it.sam.get("/consignments").int_at("items.size") == 0

    oldest =
      it.sam.post("/consignments", milk().put("left_cold_at", "2026-03-01T09:00:00Z").finish())
    expect oldest.status() == 201 and oldest.int_at("portions.0.warm_minutes") == 525_600
  })
}

// From a second over 365 days, to about the year 1.
type SecondsAgo = Int where 31_536_001 <= it <= 63_900_000_000

test "no time that's over 365 days old charges any goods, in any field" (ago: SecondsAgo) {
  set_time_limit(5m)
  with_a_fleet(it => {
    goods = it.pack_bag()
    (spare, _) = (new_bag("Spare bag", 525_600), stow(it.cal, it.bag, it.cold_van))
    at_minute(90)
    then = time_at(90) - 1s * ago
    _ = it.sam.post("/consignments", milk().put("left_cold_at", then).finish())
    requests: List<(Text, json.Writer)> = [
      ("/places/{it.cold_van}/failure", json.object().put("since", then)),
      ("/places/{it.cold_van}/failure", json.object().put("since", then).put("until", time_at(80))),
      ("/places/{spare}/cold-packs", json.object().put("since", then)),
      ("/places/{it.bag}/stow", json.object().put("left_at", then)),
      ("/handoffs", naming([goods]).put("left_at", then)),
      ("/deliveries", naming([goods]).put("delivered_at", then)),
    ]

    statuses = requests.map(((path, body)) => it.cal.post(path, (copy body).finish()).status())
    open = admin().get("/dispatch/next-trip?minutes=1")
    expect open.int_at("items.size") == 1 and open.int_at("items.0.warm_minutes") == 0
    expect statuses == [400, 400, 409, 409, 409, 409]
  })
}
