// A delivery says when the goods were handed over.
import server/scenarios { Reply, TestClient }
import ./scenes {
  at_minute, mix_up, naming, new_account, new_place, set_off, ship, split_up, time_at, with_server,
}

with scenarios

data Round { sam: TestClient, cal: TestClient, van: Int, depot: Int, goods: Int }

fn Round.shown(self) -> Reply { @sam.get("/portions/{@goods}") }

// At minute 0, goods with an allowance of 30 set off on a 120-minute trip in a refrigerated van.
fn with_a_round(scene: fn(Round)) {
  with_server(() => {
    (sam, cal) = (new_account("sam", "shipper"), new_account("cal", "courier"))
    (van, depot) = (new_place("Van", "refrigerated_van"), new_place("Depot", "cold_depot"))
    at_minute(0)
    goods = ship(sam, units: 10, allowance: 30)
    expect set_off(cal, [goods], van, minutes: 120).status() == 201
    scene(Round { sam, cal, van, depot, goods })
  })
}

test "a delivered portion shows when that was, and no other portion does" {
  with_a_round(it => {
    _ = split_up(it.cal, it.goods, [1, 2, 3, 4])
    _ = mix_up(it.cal, [4, 5])
    _ = it.cal.post("/discards", naming([3]).finish())
    at_minute(50)
    delivered = it.cal.post("/deliveries", naming([2]).finish())
    expect delivered.text_at("portions.0.delivered_at") == "{time_at(50)}"

    at_minute(90)
    expect it.sam.get("/portions/2").text_at("delivered_at") == "{time_at(50)}"
    consignment = it.sam.get("/consignments/1")
    expect consignment.text_at("portions.1.delivered_at") == "{time_at(50)}"
    expect consignment.body.count("delivered_at") == 1
    expect not it.shown().contains("delivered_at")
  })
}
