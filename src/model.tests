// Compares the server with a plain model, which is written from the spec and shares no code with
// it. The model notes where everything is, and what's cold, for each minute that passes.
import json
import server/scenarios { TestClient }
import ./scenes {
  at_minute, fail_cooler, mix_up, move, naming, new_account, new_bag, new_place, set_off, ship,
  split_up, time_at, with_server,
}

with scenarios

const allowance = 12
const pack_minutes = 4

// In the order that the scene adds them.
type Spot = fridge | cold_van | bag | plain_van
fn Spot.id(self) -> Int { Int(self) + 1 }

// A route has one place for each minute. Goods that were mixed have come by several routes.
data Goods {
  id: Int,
  units: Int,
  routes: List<List<Spot?>>,
  spot: Spot?,
  arrived: Int,
  is_open: Bool,
}

data Model {
  now: Int = 0,
  goods: List<Goods>,
  cold_minutes_left: List<Int> = [1_000, 1_000, 0, 0],
  was_cold: List<List<Bool>> = [],
}

fn Model.pass_minute(edit self) {
  @was_cold.push(@cold_minutes_left.map(left => left > 0))
  for edit left in @cold_minutes_left { left = max(left - 1, 0) }
  for edit goods in @goods {
    if goods.is_open {
      for edit route in goods.routes { route.push(goods.spot) }
    }
  }

  @now += 1
}

fn Model.warm_on(self, route: [Spot?]) -> Int {
  var warm = 0
  for minute, spot in route {
    if not (spot is some(known) and @was_cold[minute][Int(known)]) { warm += 1 }
  }

  warm
}

fn Model.warm(self, goods: Goods) -> Int { goods.routes.map(route => @warm_on(route)).max() else 0 }

// The position of an open portion, or of an ended one if there are no others.
fn Model.pick(self, choice: Int) -> Int {
  open = @goods.filter(goods => goods.is_open)
  if open.is_empty() { 0 } else { open[choice % open.size].id - 1 }
}

fn Model.add(edit self, units: Int, take routes: List<List<Spot?>>, spot: Spot?) {
  @goods.push(Goods { id: @goods.size + 1, units, routes, spot, arrived: @now, is_open: true })
}

type Few = Int where 0 <= it <= 5

type Action =
  | hand_off(goods: Few, to: Spot?, left_minutes_ago: Few)
  | trip(goods: Few, carrier: Spot, half_its_minutes: Few)
  | split(goods: Few)
  | mix(goods: Few)
  | deliver(goods: Few)
  | failure(Spot, minutes_ago: Few)
  | chill(Spot)

// Takes the action in the model and on the server, and expects both to accept it or both to refuse.
fn Model.act(edit self, cal: TestClient, action: Action) {
  match action {
    :hand_off(choice, to, ago) => {
      edit goods = @goods[@pick(choice)]
      body = naming([goods.id])
        .put("place_id", to.map(spot => spot.id()))
        .put("left_at", time_at(@now - ago))
      is_allowed = goods.is_open and @now - ago >= goods.arrived
      expect cal.post("/handoffs", body.finish()).status() == if is_allowed { 201 } else { 409 }
      if not is_allowed { return }
      for edit route in goods.routes {
        for minute in @now - ago..@now { route[minute] = none }
      }

      goods.spot = to
      goods.arrived = @now
    }
    :trip(choice, carrier, half) => {
      (at, minutes) = (@pick(choice), 2 * half + 1)
      warm = @warm(@goods[at]) + max(minutes - @cold_minutes_left[Int(carrier)], 0)
      is_allowed = @goods[at].is_open and carrier != :fridge and warm <= allowance
      expect set_off(cal, [at + 1], carrier.id(), minutes).status()
        == if is_allowed { 201 } else { 409 }
      if not is_allowed { return }
      @goods[at].spot = carrier
      @goods[at].arrived = @now
    }
    :split(choice) => {
      whole = copy @goods[@pick(choice)]
      if not whole.is_open or whole.units < 2 { return }
      parts: List<Int> = [whole.units / 2, whole.units - whole.units / 2]
      expect split_up(cal, whole.id, parts).status() == 201
      @goods[whole.id - 1].is_open = false
      for units in parts { @add(units, whole.routes, whole.spot) }
    }
    :mix(choice) => {
      (first, second) = (copy @goods[@pick(choice)], copy @goods[@pick(choice + 1)])
      if first.id == second.id { return }
      expect move(cal, [second.id], first.spot.map(spot => spot.id())).status() == 201
      expect mix_up(cal, [first.id, second.id]).status() == 201
      for id in [first.id, second.id] { @goods[id - 1].is_open = false }
      @add(first.units + second.units, first.routes + second.routes, first.spot)
    }
    :deliver(choice) => {
      edit goods = @goods[@pick(choice)]
      status = cal.post("/deliveries", naming([goods.id]).finish()).status()
      expect status == if goods.is_open { 201 } else { 409 }
      goods.is_open = false
    }
    :failure(spot, ago) => {
      status = fail_cooler(cal, spot.id(), time_at(@now - ago)).status()
      expect status == if spot == :plain_van { 409 } else { 200 }
      @cold_minutes_left[Int(spot)] = 0
      for minute in max(@now - ago, 0)..@now { @was_cold[minute][Int(spot)] = false }
    }
    :chill(spot) => {
      status = cal.post(
        "/places/{spot.id()}/{if spot == :bag { "cold-packs" } else { "repair" }}",
        "",
      ).status()
      expect status == if spot == :plain_van { 409 } else { 200 }
      if status == 200 {
        @cold_minutes_left[Int(spot)] = if spot == :bag { pack_minutes } else { 1_000 }
      }
    }
  }
}

// Each step is an action, and the minutes that pass after it.
type Steps = List<(Action, Few)> where it.size <= 24

test "the server agrees with a minute-by-minute model" (first: Spot, steps: Steps) {
  set_time_limit(5m)
  with_server(() => {
    (sam, cal) = (new_account("sam", "shipper"), new_account("cal", "courier"))
    _ = (new_place("Fridge", "cold_depot"), new_place("Cold van", "refrigerated_van"))
    _ = (new_bag("Bag", pack_minutes), new_place("Plain van", "plain_van"))
    at_minute(0)
    _ = ship(sam, units: 9, allowance)

    var model = Model { goods: [] }, used_before = List<Int>()
    model.add(9, [[]], none)
    for action in [Action.chill(:bag), :hand_off(0, first, 0), :split(0)] { model.act(cal, action) }

    for (action, minutes) in steps {
      model.act(cal, action)
      for _ in 0..minutes { model.pass_minute() }
      at_minute(model.now)

      portions = json.parse(sam.get("/consignments/1").body).at("portions").decode<List<Seen>>()
      expect portions
        == model.goods.map(goods => Seen { units: goods.units, warm_minutes: model.warm(goods) })
      for at, used in used_before { expect portions[at].warm_minutes >= used }
      used_before = portions.map(portion => portion.warm_minutes)
    }
  })
}

data Seen is json.Json { units: Int, warm_minutes: Int }
