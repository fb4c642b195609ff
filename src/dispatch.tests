import server/scenarios { Reply }
import ./scenes {
  at_minute, fail_cooler, move, naming, new_account, new_bag, new_place, set_off, ship, time_at,
  with_server,
}

with scenarios

fn verdicts(reply: Reply) -> List<Text> {
  List.filled_by(
    reply.int_at("items.size"),
    at => "{reply.int_at("items.{at}.id")} {reply.text_at("items.{at}.verdict")}",
  )
}

test "a dispatcher learns which goods need a refrigerated van for the next trip" {
  with_server(() => {
    (sam, dee) = (new_account("sam", "shipper"), new_account("dee", "dispatcher"))
    (fridge, bag) = (new_place("Fridge", "cold_depot"), new_bag("Bag", 25))
    at_minute(0)
    for allowance in [50, 25, 10, 9, 99] { _ = ship(sam, units: 1, allowance) }
    at_minute(10)
    _ = move(dee, [2, 3], fridge)
    _ = dee.post("/deliveries", naming([5]).finish())
    _ = dee.post("/places/{bag}/cold-packs", "")

    expect verdicts(dee.get("/dispatch/next-trip?minutes=40"))
      == ["1 fits", "2 needs_refrigerated_van", "3 needs_refrigerated_van", "4 over_allowance"]
    expect verdicts(dee.get("/dispatch/next-trip?minutes=40&carrier_id={bag}&place_id={fridge}"))
      == ["2 fits", "3 needs_refrigerated_van"]

    next = dee.get("/dispatch/next-trip?minutes=40&limit=3").text_at("next")
    expect verdicts(dee.get("/dispatch/next-trip?minutes=40&after={next}")) == ["4 over_allowance"]
    expect dee.get("/dispatch/next-trip").status() == 400
    expect new_account("cal", "courier").get("/dispatch/next-trip?minutes=40").status() == 403
  })
}

test "when a cooler fails on the road, a dispatcher learns which goods won't make it" {
  with_server(() => {
    (sam, dee) = (new_account("sam", "shipper"), new_account("dee", "dispatcher"))
    van = new_place("Van", "refrigerated_van")
    at_minute(0)
    for allowance in [40, 39, 5, 99] { _ = ship(sam, units: 1, allowance) }
    _ = set_off(dee, [1, 2, 3], van, minutes: 60)
    at_minute(30)
    expect verdicts(dee.get("/dispatch/under-way")) == ["1 fits", "2 fits", "3 fits"]

    _ = fail_cooler(dee, van, time_at(20))
    expect verdicts(dee.get("/dispatch/under-way"))
      == ["1 fits", "2 needs_refrigerated_van", "3 over_allowance"]

    _ = set_off(dee, [2], new_place("Spare", "refrigerated_van"), minutes: 20)
    _ = move(dee, [3], none)
    at_minute(51)
    expect verdicts(dee.get("/dispatch/under-way")) == ["1 fits", "2 overdue"]
  })
}

test "a trip is judged on its carrier's whole log, even if the clock has been set back" {
  with_server(() => {
    (sam, dee) = (new_account("sam", "shipper"), new_account("dee", "dispatcher"))
    van = new_place("Van", "refrigerated_van")
    at_minute(0)
    _ = set_off(dee, [ship(sam, units: 1, allowance: 10)], van, minutes: 60)
    at_minute(30)
    _ = dee.post("/places/{van}/repair", "")

    at_minute(5)  // The van was cold before that report, too.
    expect verdicts(dee.get("/dispatch/under-way")) == ["1 fits"]
    expect verdicts(dee.get("/dispatch/next-trip?minutes=60&carrier_id={van}")) == ["1 fits"]
    expect set_off(dee, [1], van, minutes: 60).status() == 201
  })
}

test "a place that doesn't exist isn't shown as one where nothing needs a van" {
  with_server(() => {
    (sam, dee) = (new_account("sam", "shipper"), new_account("dee", "dispatcher"))
    (dock, empty) = (new_place("Dock", "warm_depot"), new_place("Yard", "warm_depot"))
    _ = move(dee, [ship(sam, units: 1, allowance: 5)], dock)
    expect verdicts(dee.get("/dispatch/next-trip?minutes=40&place_id={empty}")) == []
    expect dee.get("/dispatch/next-trip?minutes=40&place_id=11").status() == 404
  })
}
