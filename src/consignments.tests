import json
import server/scenarios
import ./scenes { admin, at_minute, is_bad_field, new_account, time_at, with_a_fleet }

with scenarios

test "a consignment is warm until someone records where it is" {
  with_a_fleet(it => {
    _ = it.ship(allowance: 30, units: 12)
    at_minute(10)
    expect it.sam.get("/consignments/1").json_at("portions")
      == `[{"id":1,"consignment_id":1,"units":12,"state":"open","made_from":[],"warm_minutes":10,"remaining_minutes":20,"is_over_allowance":false}]`

    at_minute(31)
    expect it.sam.get("/consignments/1").int_at("portions.0.remaining_minutes") == 0
    expect it.sam.get("/consignments/1").json_at("portions.0.is_over_allowance") == "true"
  })
}

fn leaving_the_cold(at: Str) -> Text {
  json.object()
    .put("description", "milk")
    .put("units", 1)
    .put("allowance_minutes", 30)
    .put("left_cold_at", at)
    .finish()
}

test "goods may have left the cold before they're handed in, but not after" {
  with_a_fleet(it => {
    early = it.sam.post("/consignments", leaving_the_cold("{time_at(-7)}"))
    expect early.int_at("portions.0.warm_minutes") == 7
    expect it.sam.post("/consignments", leaving_the_cold("{time_at(1)}")).text_at("field")
      == "left_cold_at"
    expect it.sam.post("/consignments", leaving_the_cold("0000-01-01T00:00:00Z")).status() == 400
  })
}

test "only a shipper ships, and no other shipper sees it" {
  with_a_fleet(it => {
    sue = new_account("sue", "shipper")
    _ = it.ship(allowance: 30, units: 12)
    expect admin().post("/consignments", leaving_the_cold("{time_at(-90)}")).status() == 403
    expect sue.get("/consignments/1").status() == 404
    expect sue.get("/consignments").int_at("items.size") == 0
    expect it.sam.get("/consignments").int_at("items.size") == 1
    expect it.cal.get("/consignments/1").text_at("description") == "yogurt"
  })
}

fn sized(letters: Int, units: Int, allowance: Int) -> Text {
  json.object()
    .put("description", "é".repeat(letters))
    .put("units", units)
    .put("allowance_minutes", allowance)
    .finish()
}

test "a consignment has up to 200 letters, a billion units and a year's allowance" {
  with_a_fleet(it => {
    (billion, year) = (1_000_000_000, 525_600)
    expect it.sam.post("/consignments", sized(200, billion, year)).status() == 201
    for (field, body) in [
      ("description", sized(201, billion, year)),
      ("description", sized(0, billion, year)),
      ("units", sized(200, billion + 1, year)),
      ("units", sized(200, 0, year)),
      ("allowance_minutes", sized(200, billion, year + 1)),
      ("allowance_minutes", sized(200, billion, -1)),
    ] {
      expect is_bad_field(it.sam.post("/consignments", body), field)
    }
  })
}
