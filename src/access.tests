import json
import sim
import server/access_test { Customer }
import server/request_search
import server/scenarios
import ./scenes {
  admin, mix_up, move, naming, new_account, new_bag, new_place, report_outage, send_bags, set_off,
  split_up, stow, time_at, with_long_ids,
}

with scenarios

// A shipper whose goods have been through every kind of step.
fn set_up_shipper(name: Str) -> Customer {
  shipper = new_account(name, "shipper")
  (courier, dispatcher) =
    (new_account("courier", "courier"), new_account("dispatcher", "dispatcher"))
  (van, bag) = (new_place("van of {name}", "refrigerated_van"), new_bag("bag of {name}", 30))
  _ = courier.post("/places/{bag}/cold-packs", "")
  _ = courier.post("/places/{van}/failure", `{}`)
  _ = courier.post("/places/{van}/repair", "")
  _ = report_outage(courier, van, time_at(-90), time_at(-80))
  _ = stow(courier, bag, van, left_at: time_at(-90))

  body = json.object()
    .put("description", "cheese of {name}")
    .put("units", 6)
    .put("allowance_minutes", 20)
    .finish()
  _ = shipper.post("/consignments", body)
  whole = shipper.post("/consignments", body).int_at("portions.0.id")
  _ = move(courier, [whole], bag)
  first = split_up(courier, whole, [1, 1, 1, 1, 1, 1]).int_at("portions.0.id")
  mixed = mix_up(courier, [first, first + 1]).int_at("portions.0.id")
  _ = set_off(courier, [mixed], van, minutes: 10)
  _ = send_bags(courier, [bag, new_bag("spare bag of {name}", 30)], van, minutes: 10)
  _ = courier.post("/deliveries", naming([first + 2, first + 3]).finish())
  _ = courier.post("/discards", naming([first + 4, first + 5]).finish())
  _ = shipper.get("/portions/{mixed}")
  _ = shipper.get("/consignments?after={shipper.get("/consignments?limit=1").text_at("next")}")
  _ = dispatcher.get("/dispatch/next-trip?minutes=10")

  Customer {
    people: [shipper],
    staff: [admin(), dispatcher, courier],
    staff_only: [
      "/accounts/*", "/places/*", "/handoffs", "/splits", "/mixes", "/trips", "/deliveries",
      "/discards", "/dispatch/*",
    ],
    refused: [(courier, "/dispatch/*"), (courier, "/accounts/*"), (dispatcher, "/accounts/*")],
  }
}

// This finds each route by itself, including any that are added later.
test "each route keeps shippers apart" {
  set_time_limit(5m)
  access_test.run(with_long_ids, set_up_shipper)
}

test "no request makes the server panic, or break one of the database's rules" (seed: sim.Seed) {
  set_time_limit(5m)
  request_search.run(with_long_ids, seed, set_up_shipper, requests: 150)
}

// For tests that call a module's own queries.
pub fn viewer_of_all() -> Viewer { Viewer { shipper_id: none } }
