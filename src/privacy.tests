// Plays each scene with two versions of Sam's business, and expects that Sue can't tell which she's
// in. That would notice a leak through a count, an order or a refusal.
import json
import server/scenarios { Reply, TestClient, anonymous }
import server/two_worlds
import ./scenes {
  at_minute, mix_up, naming, new_account, new_bag, new_place, set_off, ship, split_up, time_at,
  with_server,
}

with scenarios

// Sue's goods are in place 1, a van, on a trip that's due at minute 10. Place 2 is a bag.
fn set_up() -> (TestClient, TestClient, TestClient) {
  (sam, sue) = (new_account("sam", "shipper"), new_account("sue", "shipper"))
  cal = new_account("cal", "courier")
  (van, _) = (new_place("Van", "refrigerated_van"), new_bag("Bag", 30))
  at_minute(0)
  for _ in 0..2 {
    _ = set_off(cal, [ship(sue, units: 5, allowance: 20)], van, minutes: 10)
  }

  (sam, sue, cal)
}

// Makes consignment 3, with portions 3 to 7.
fn trade(
  sam: TestClient,
  cal: TestClient,
  what: Str,
  units: Int,
  carrier: Int,
  ending: Str,
) -> Reply {
  body = json.object().put("description", what).put("units", units).put("allowance_minutes", units)
  shipped = sam.post("/consignments", body.finish())
  expect set_off(cal, [3], carrier, minutes: 5).status() == 201
  expect split_up(cal, 3, [1, 2, units - 3]).status() == 201
  expect mix_up(cal, [4, 5]).status() == 201
  expect cal.post(ending, naming([6]).finish()).status() == 201
  shipped
}

fn guesses() -> List<Text> {
  var paths: List<Text> = ["/consignments?limit=1", "/consignments?limit=2", "/consignments/3"]
  for id in 1..=8 { paths.push("/portions/{id}") }
  paths
}

// Her next consignment's id would count his, as NOTES.md says.
test "a shipper can't tell whether another has a consignment" {
  set_time_limit(5m)
  two_worlds.run(
    with_server,
    worlds => {
      (sam, sue, cal) = set_up()
      _ = worlds.secretly(
        owner: sam,
        outsiders: [sue, anonymous()],
        () => trade(sam, cal, "caviar", 9, 1, "/deliveries"),
      )
      at_minute(15)
      worlds.also_get(guesses())
    },
    except: ["POST /consignments"],
  )
}

test "a shipper can't tell what another has shipped, or what became of it" {
  set_time_limit(5m)
  two_worlds.run(with_server, worlds => {
    (sam, sue, cal) = set_up()
    _ = worlds.secretly_either(
      owner: sam,
      outsiders: [sue, anonymous()],
      () => trade(sam, cal, "caviar", 9, 1, "/deliveries"),
      () => trade(sam, cal, "herring", 70, 2, "/discards"),
    )

    at_minute(15)
    _ = ship(sue, units: 1, allowance: 1)
    worlds.also_get(guesses())
  })
}

test "a shipper whose goods are taken along can't tell that the trip was for another's" {
  set_time_limit(5m)
  two_worlds.run(
    with_server,
    worlds => {
      (sam, sue, cal) = set_up()
      at_minute(12)
      _ = worlds.secretly_either(
        owner: sam,
        outsiders: [sue, anonymous()],
        () => trade(sam, cal, "caviar", 9, 1, "/deliveries"),
        () => set_off(cal, [1, 2], 1, minutes: 5),
      )

      at_minute(15)
      expect sue.get("/portions/1").text_at("due_at") == "{time_at(17)}"
      worlds.also_get(guesses())
    },
    except: ["POST /consignments"],
  )
}
