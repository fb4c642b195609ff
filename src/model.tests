// Compares the server with a plain model, which is written from the spec and shares no code with
// it. The model notes where everything is, and what's cold, for each second that passes.
import json { Json }
import server/scenarios { Reply, TestClient }
import ./scenes {
  admin, deliver, fail_cooler, is_refused, load_packs, mix_up, naming, new_account, new_bag,
  new_place, report_outage, set_clock, ship, split_up, stow, time_at, with_server,
}

with scenarios

// ## The model

// Each consignment's, in minutes.
const allowances = [9, 3]
const pack_minutes = 2

// In the order that the scene adds them.
type Spot = fridge | cold_van | bag | plain_van | other_bag
const spot_names: List<Text> = ["Fridge", "Cold van", "Bag", "Plain van", "Other bag"]
fn Spot.id(self) -> Int { Int(self) + 1 }
fn Spot.is_bag(self) -> Bool { self is :bag | :other_bag }

type Cooling = running | packs(seconds_left: Int) | failed | absent

type Cause = no_location | no_cooling | cooler_failed | packs_worn_out
Cause is Json

// Where a portion was for one second. `leg` changes whenever something new is recorded about that.
data Second { spot: Spot?, leg: Int }

// `life` has each second of this portion's own. A route lists the portions that some
// of its goods have been in, ending with this one. Goods that were mixed have come by several.
// `arrived` is when any of them were last shipped, handed off or sent on a trip.
data Goods {
  id: Int,
  consignment: Int,
  units: Int,
  routes: List<List<Int>>,
  born: Int,
  arrived: Int,
  spot: Spot? = none,
  due: Int? = none,
  leg: Int = 0,
  life: List<Second> = [],
  state: Text = "open",
  delivered: Int? = none,
}

fn Goods.is_open(self) -> Bool { @state == "open" }
fn Goods.allowed_seconds(self) -> Int { allowances[@consignment - 1] * 60 }

// `now` counts seconds from the start. `past` has each spot's cooling for each of them.
// `bag_failures` has when each of the bag's failures with no end began. `inside` has what each spot
// is inside, `was_inside` has that for each second, and `stowed` has when each was last stowed.
data Model {
  now: Int = 0,
  goods: List<Goods> = [],
  cooling: List<Cooling> = [:running, :running, :absent, :absent, :absent],
  past: List<List<Cooling>> = [],
  bag_failures: List<Int> = [],
  inside: List<Spot?> = [none, none, none, none, none],
  was_inside: List<List<Spot?>> = [],
  stowed: List<Int?> = [none, none, none, none, none],
}

fn Cooling.is_cold(self) -> Bool { self is :running or (self is :packs(left) and left > 0) }

fn Cooling.a_second_later(self) -> Cooling {
  if self is :packs(left) { :packs(left - 1) } else { self }
}

fn Model.pass_second(edit self) {
  @past.push(@cooling)
  @was_inside.push(@inside)
  for edit cooling in @cooling { cooling = cooling.a_second_later() }
  for edit goods in @goods {
    if goods.is_open() { goods.life.push(Second { spot: goods.spot, leg: goods.leg }) }
  }

  @now += 1
}

fn Cooling.cause(self) -> Cause? {
  match self {
    :running => none
    :packs(left) => if left > 0 { none } else { :packs_worn_out }
    :failed => :cooler_failed
    :absent => :no_cooling
  }
}

// What the goods' spot was inside at this age.
fn Model.outside(self, goods: Goods, age: Int) -> Spot? {
  @was_inside[goods.born + age][Int(try goods.life[age].spot)]
}

// Why the goods were warm at this age, which is empty if they weren't.
fn Model.causes(self, goods: Goods, age: Int) -> List<Cause> {
  spot = goods.life[age].spot else return [:no_location]
  cooling = @past[goods.born + age]
  own = cooling[Int(spot)].cause() else return []
  outside = @outside(goods, age) else return [own]
  [own, cooling[Int(outside)].cause() else return []]
}

fn Model.warm_on(self, route: [Int]) -> Int {
  var warm = 0
  for id in route {
    goods = @goods[id - 1]
    for age in 0..goods.life.size {
      if not @causes(goods, age).is_empty() { warm += 1 }
    }
  }

  warm
}

fn Model.warm(self, goods: Goods) -> Int { goods.routes.map(route => @warm_on(route)).max() else 0 }

// The warm seconds that the goods would have after this long in all of these spots at once.
fn Model.warm_after(self, goods: Goods, around: [Spot?], seconds: Int) -> Int {
  var warm = @warm(goods), coolings = around.filter_map(spot => spot.map(it => @cooling[Int(it)]))
  for _ in 0..seconds {
    if not coolings.any(cooling => cooling.is_cold()) { warm += 1 }
    for edit cooling in coolings { cooling = cooling.a_second_later() }
  }

  warm
}

fn Model.inside_now(self, goods: Goods) -> Spot? { @inside[Int(try goods.spot)] }

// The bag was inside nothing for the last `ago` seconds, and the trips of its goods are over.
fn Model.put_inside(edit self, bag: Spot, place: Spot?, ago: Int) {
  for second in max(@now - ago, 0)..@now { @was_inside[second][Int(bag)] = none }
  @inside[Int(bag)] = place
  @stowed[Int(bag)] = @now
  for edit goods in @goods {
    if goods.spot == bag { goods.due = none }
  }
}

// Ends the sources, and returns the ids of the new portions.
fn Model.repack(edit self, ids: [Int], counts: [Int], how: Str) -> List<Int> {
  sources = ids.map(id => copy @goods[id - 1])
  for id in ids { @goods[id - 1].state = how }
  counts.map(units => {
    id = @goods.size + 1
    @goods.push(Goods {
      id,
      consignment: sources[0].consignment,
      units,
      routes: sources.flat_map(source => source.routes.map(route => route + [id])),
      born: @now,
      arrived: sources.map(source => source.arrived).max() else panic("it has a source"),
      spot: sources[0].spot,
      due: sources.filter_map(source => source.due).max(),
    })

    id
  })
}

// ## What the server should show

fn moment(second: Int) -> Moment { time_at(0) + 1s * second }

data Seen is Json {
  id: Int,
  consignment_id: Int,
  units: Int,
  state: Text,
  place_id: Int?,
  inside_id: Int?,
  due_at: Moment?,
  delivered_at: Moment?,
  warm_minutes: Int,
  remaining_minutes: Int,
  is_over_allowance: Bool,
}

fn Model.seen(self, goods: Goods) -> Seen {
  warm = @warm(goods)
  Seen {
    id: goods.id,
    consignment_id: goods.consignment,
    units: goods.units,
    state: goods.state,
    place_id: if goods.is_open() { goods.spot.map(spot => spot.id()) } else { none },
    inside_id: if goods.is_open() { @inside_now(goods).map(spot => spot.id()) } else { none },
    due_at: if goods.is_open() { goods.due.map(moment) } else { none },
    delivered_at: goods.delivered.map(moment),
    warm_minutes: (warm + 59) / 60,
    remaining_minutes: max(goods.allowed_seconds() - warm, 0) / 60,
    is_over_allowance: warm > goods.allowed_seconds(),
  }
}

fn portions_in(reply: Reply) -> List<Seen> { json.decode<List<Seen>>(reply.json_at("portions")) }

data SeenLeg is Json {
  portion_id: Int,
  place_id: Int?,
  place_name: Text?,
  inside_id: Int?,
  inside_name: Text?,
  from: Moment,
  until: Moment,
  warm_seconds: Int,
  causes: List<Cause>,
  remaining_minutes: Int,
  is_over_allowance: Bool,
}

fn Model.legs(self, route: [Int]) -> List<SeenLeg> {
  var legs = List<SeenLeg>(), warm = 0
  for id in route {
    goods = @goods[id - 1]
    var from = 0, warm_seconds = 0, causes = List<Cause>()
    for age, second in goods.life {
      (found, outside) = (@causes(goods, age), @outside(goods, age))
      causes.extend(found)
      if not found.is_empty() { warm_seconds += 1 }
      if goods.life.get(age + 1) == second and @outside(goods, age + 1) == outside { continue }
      warm += warm_seconds
      legs.push(SeenLeg {
        portion_id: id,
        place_id: second.spot.map(spot => spot.id()),
        place_name: second.spot.map(spot => copy spot_names[Int(spot)]),
        inside_id: outside.map(spot => spot.id()),
        inside_name: outside.map(spot => copy spot_names[Int(spot)]),
        from: moment(goods.born + from),
        until: moment(goods.born + age + 1),
        warm_seconds,
        causes: Cause.all.filter(cause => causes.has(cause)),
        remaining_minutes: max(goods.allowed_seconds() - warm, 0) / 60,
        is_over_allowance: warm > goods.allowed_seconds(),
      })

      from = age + 1
      warm_seconds = 0
      causes.clear()
    }
  }

  legs
}

// If several routes were equally bad, the legs may follow any of them.
fn Model.expect_legs(self, shipper: TestClient, goods: Goods) {
  reply = shipper.get("/portions/{goods.id}")
  expect json.decode<Seen>(reply.body) == @seen(goods)
  warm = @warm(goods)
  worst = goods.routes.filter(route => @warm_on(route) == warm).map(route => @legs(route))
  expect worst.has(json.decode<List<SeenLeg>>(reply.json_at("legs")))
}

data SeenPlace is Json { condition: Text, packs_wear_out_at: Moment?, inside_id: Int? }

fn Model.expect_places(self, cal: TestClient) {
  expect json.decode<List<SeenPlace>>(cal.get("/places").json_at("items"))
    == Spot.all.map(spot => SeenPlace {
      condition: match @cooling[Int(spot)] {
        :running => "cold"
        :packs(left) => if left > 0 { "cold" } else { "packs_worn_out" }
        :failed => "cooler_failed"
        :absent => "no_cooling"
      },
      packs_wear_out_at: if @cooling[Int(spot)] is :packs(left) {
        moment(@now + left)
      } else {
        none
      },
      inside_id: @inside[Int(spot)].map(place => place.id()),
    })
}

// The verdict on spending the time until `due` in all of these spots at once.
fn Model.verdict(self, goods: Goods, around: [Spot?], due: Int) -> Text {
  if @warm(goods) > goods.allowed_seconds() { return "over_allowance" }
  if due < @now { return "overdue" }
  if @warm_after(goods, around, due - @now) > goods.allowed_seconds() {
    "needs_refrigerated_van"
  } else {
    "fits"
  }
}

// All of a dispatcher's list, read in small pages. The path ends where a parameter can follow.
fn advice(dee: TestClient, path: Str) -> List<(Seen, Text)> {
  var found = List<(Seen, Text)>(), after = ""
  loop {
    page = json.parse(dee.get("{path}limit=4&after={after}").body)
    for item in page.at("items").items() {
      found.push((item.decode<Seen>(), item.at("verdict").text()))
    }

    after = page.at("next").opt_text() else return found
  }
}

type Few = Int where 0 <= it <= 7

// What a dispatcher asks about the next trip.
data Question { length: Few, carrier: Spot?, place: Spot?, in_bags: Bool = false }

fn Model.expect_lists(self, dee: TestClient, asked: Question) {
  open = @goods.filter(goods => goods.is_open())
  expect advice(dee, "/dispatch/under-way?") == open.filter_map(
    goods => goods.due.map(
      due => (@seen(goods), @verdict(goods, [goods.spot, @inside_now(goods)], due))
    )
  )

  minutes = asked.length + 1
  var path = "/dispatch/next-trip?minutes={minutes}&"
  if asked.carrier is some(spot) { path.add("carrier_id={spot.id()}&") }
  if asked.place is some(spot) { path.add("place_id={spot.id()}&") }
  if asked.in_bags { path.add("in_bags=true&") }
  if asked.carrier == :fridge {
    expect is_refused(dee.get(path), "not_a_carrier")
    return
  }

  if asked.in_bags and asked.carrier is some(spot) and spot.is_bag() {
    expect is_refused(dee.get(path), "bag_in_bag")
    return
  }

  expect advice(dee, path)
    == open
      .filter(goods => asked.place is none or [goods.spot, @inside_now(goods)].has(asked.place))
      .map(goods => {
        bag = if asked.in_bags and goods.spot is some(spot) and spot.is_bag() {
          goods.spot
        } else {
          none
        }

        (@seen(goods), @verdict(goods, [asked.carrier, bag], @now + minutes * 60))
      })
}

// ## Actions

// Up to three portions.
type Picks = (Few, Few?, Few?)

// Many of these add up to whole minutes, or miss them by a second.
fn seconds(choice: Few) -> Int { [0, 1, 60, 59, 0, 61, 120, 17][choice] }

// The ids of some open portions. A 7 picks the first portion, which has been split.
fn Model.pick(self, picks: Picks) -> List<Int> {
  open = @goods.filter(goods => goods.is_open())
  var ids = List<Int>()
  for choice in [some(picks.0), picks.1, picks.2] {
    pick = choice else continue
    ids.push_unique(if pick == 7 or open.is_empty() { 1 } else { open[pick % open.size].id })
  }

  ids
}

type Action =
  | hand_off(Picks, to: Spot?, left_ago: Few)
  | hand_off_newest(Few, left_ago: Few)
  | trip(Picks, carrier: Spot, length: Few)
  | split(Few, in_three: Bool)
  | mix(Picks)
  | gather_and_mix(Few, three: Bool)
  | end(Picks, is_delivered: Bool)
  | deliver_late(Picks, ago: Few)
  | failure(Spot, ago: Few)
  | outage(Spot, began_ago: Few, ended_ago: Few)
  | chill(Spot)
  | late_packs(ago: Few)
  | stow(Spot, inside: Spot?, left_ago: Few)
  | bag_trip(Spot, and_other: Bool, loose: Picks?, carrier: Spot?, length: Few)

// Expects the server to have refused for the model's reason, or to have accepted if it has none.
fn is_accepted(reply: Reply, refusal: Str?) -> Bool {
  expect (if reply.status() == 409 { some(reply.text_at("code")) } else { none }) == refusal
  refusal is none
}

fn Model.expect_shown(self, reply: Reply, ids: [Int]) {
  expect reply.status() == 201
  expect portions_in(reply) == ids.map(id => @seen(@goods[id - 1]))
}

fn Model.are_open(self, ids: [Int]) -> Bool { ids.all(id => @goods[id - 1].is_open()) }

fn Model.hand_off(edit self, cal: TestClient, ids: List<Int>, to: Spot?, ago: Int) {
  refusal: Str? = if not @are_open(ids) {
    "not_open"
  } else if ids.any(id => @now - ago < @goods[id - 1].arrived) {
    "out_of_order"
  } else {
    none
  }

  body = naming(ids).put("place_id", to.map(spot => spot.id())).put("left_at", moment(@now - ago))
  reply = cal.post("/handoffs", body.finish())
  if not is_accepted(reply, refusal) { return }
  for id in ids {
    // The goods were nowhere for each of those seconds, whichever portions they were in.
    for holder in @goods[id - 1].routes.flat_map(route => copy route) {
      edit goods = @goods[holder - 1]
      for age, edit second in goods.life {
        if goods.born + age >= @now - ago { second = Second { spot: none, leg: goods.leg + 1 } }
      }
    }

    @goods[id - 1].leg += 1
    @move(id, to, due: none)
  }

  @expect_shown(reply, ids)
}

fn Model.move(edit self, id: Int, to: Spot?, due: Int?) {
  edit goods = @goods[id - 1]
  goods.spot = to
  goods.due = due
  goods.arrived = @now
  goods.leg += 1
}

// The `loose` goods ride in the carrier. So do the `others`, which stay in any bag that they're in.
fn Model.goods_refusal(self, loose: [Int], others: [Int], carrier: Spot?, minutes: Int) -> Str? {
  if not @are_open(loose) { return "not_open" }
  for id in loose + others {
    goods = @goods[id - 1]
    own = if others.has(id) { goods.spot } else { none }
    if @warm(goods) > goods.allowed_seconds() { return "over_allowance" }
    if @warm_after(goods, [carrier, own], minutes * 60) > goods.allowed_seconds() {
      return "trip_too_warm"
    }
  }

  none
}

fn Model.is_taken_along(self, goods: Goods, bags: [Spot], carrier: Spot?) -> Bool {
  is_aboard = carrier is not none and [goods.spot, @inside_now(goods)].has(carrier)
  keeps_its_trip = goods.due is some(due) and due > @now
  goods.is_open() and (bags.any(bag => goods.spot == bag) or (is_aboard and not keeps_its_trip))
}

fn Model.trip(
  edit self,
  cal: TestClient,
  bags: [Spot],
  named: List<Int>?,
  carrier: Spot?,
  minutes: Int,
) {
  var body = json.object().put("portions", named).put("carrier_id", carrier.map(van => van.id()))
  if not bags.is_empty() { body = body.put("bags", bags.map(bag => bag.id())) }
  reply = cal.post("/trips", body.put("minutes", minutes).finish())
  if named is not none and carrier is none {
    expect reply.status() == 400
    return
  }

  loose = named else []
  others = @goods
    .filter(goods => @is_taken_along(goods, bags, carrier))
    .map(goods => goods.id)
    .filter(id => not loose.has(id))
  refusal: Str? = if carrier == :fridge {
    "not_a_carrier"
  } else if carrier is some(spot) and spot.is_bag() and not bags.is_empty() {
    "bag_in_bag"
  } else if carrier is some(spot) and @inside[Int(spot)] is not none {
    "bag_is_stowed"
  } else if bags.any(bag => not bag.is_bag()) {
    "not_a_bag"
  } else {
    @goods_refusal(loose, others, carrier, minutes)
  }

  if reply.status() == 201 and carrier is some(spot) { expect_all_judged(spot, reply, @now) }
  if not is_accepted(reply, refusal) { return }
  for bag in bags { @put_inside(bag, carrier, ago: 0) }
  for id in loose { @move(id, carrier, due: @now + minutes * 60) }
  for id in others { @move(id, @goods[id - 1].spot, due: @now + minutes * 60) }
  @expect_shown(reply, loose + others)
}

// All that's in a carrier that has set off fits its trip, or is on another that isn't yet due. This
// only goes by what the server shows, so it doesn't share the model's idea of which goods go.
fn expect_all_judged(carrier: Spot, trip: Reply, now: Int) {
  set_clock(moment(now))
  under_way = advice(admin(), "/dispatch/under-way?")
  for (seen, _) in advice(admin(), "/dispatch/next-trip?minutes=1&place_id={carrier.id()}&") {
    expect seen.due_at is some(due) and due > moment(now)
    if portions_in(trip).has(seen) { expect under_way.has((seen, "fits")) }
  }
}

fn Model.stow(edit self, cal: TestClient, bag: Spot, place: Spot?, ago: Int) {
  refusal: Str? = if not bag.is_bag() {
    "not_a_bag"
  } else if place is some(spot) and spot.is_bag() {
    "bag_in_bag"
  } else if @stowed[Int(bag)] is some(last) and @now - ago < last {
    "out_of_order"
  } else {
    none
  }

  reply = stow(cal, bag.id(), place.map(spot => spot.id()), moment(@now - ago))
  if not is_accepted(reply, refusal) { return }
  expect reply.status() == 200
  @put_inside(bag, place, ago)
}

// It's refused if the goods would have used less than they have now.
fn Model.deliver_late(edit self, cal: TestClient, ids: List<Int>, ago: Int) {
  handed_over = @now - ago
  var after = copy self
  for id in ids {
    edit goods = after.goods[id - 1]
    goods.state = "delivered"
    goods.delivered = handed_over
    goods.life.truncate(max(handed_over - goods.born, 0))
  }

  named = ids.map(id => copy @goods[id - 1])
  refusal: Str? = if not @are_open(ids) {
    "not_open"
  } else if named.any(goods => handed_over < goods.born or handed_over < goods.arrived) {
    "out_of_order"
  } else if named.any(goods => after.warm(goods) < @warm(goods)) {
    "already_charged"
  } else {
    none
  }

  reply = deliver(cal, ids, moment(handed_over))
  if not is_accepted(reply, refusal) { return }
  @goods = after.goods
  @expect_shown(reply, ids)
}

fn Model.mix(edit self, cal: TestClient, ids: List<Int>) {
  reply = mix_up(cal, ids)
  if ids.size == 1 {
    expect reply.status() == 400
    return
  }

  parts = ids.map(id => copy @goods[id - 1])
  refusal: Str? = if not @are_open(ids) {
    "not_open"
  } else if parts.any(part => part.consignment != parts[0].consignment) {
    "different_consignments"
  } else if parts.any(part => part.spot != parts[0].spot) {
    "different_places"
  } else {
    none
  }

  if not is_accepted(reply, refusal) { return }
  mixed = @repack(ids, [parts.sum(part => part.units)], "mixed")
  @expect_shown(reply, mixed)
}

// Takes the action in the model and on the server.
fn Model.act(edit self, cal: TestClient, action: Action) {
  match action {
    :hand_off(picks, to, ago) => @hand_off(cal, @pick(picks), to, seconds(ago))
    :hand_off_newest(pick, ago) => @hand_off(cal, [@goods.size - pick % 3], :fridge, ago * 17 + 1)
    :trip(picks, carrier, length) => @trip(cal, [], @pick(picks), carrier, length + 1)
    :split(pick, in_three) => {
      ids = @pick((pick, none, none))
      units = @goods[ids[0] - 1].units
      if units < 3 { return }
      counts: List<Int> = if in_three {
        [units / 3, units / 3, units - units / 3 * 2]
      } else {
        [units / 2, units - units / 2]
      }

      reply = split_up(cal, ids[0], counts)
      if not is_accepted(reply, if @are_open(ids) { none } else { "not_open" }) { return }
      parts = @repack(ids, counts, "split")
      @expect_shown(reply, parts)
    }
    :mix(picks) => @mix(cal, @pick(picks))
    :gather_and_mix(pick, three) => {
      first = copy @goods[@pick((pick, none, none))[0] - 1]
      others = @goods.filter(
        goods => goods.is_open() and goods.consignment == first.consignment and goods.id != first.id
      )
      var ids: List<Int> = [first.id]
      for other in others.last_items(if three { 2 } else { 1 }) {
        if other.spot != first.spot { @hand_off(cal, [other.id], first.spot, ago: 0) }
        ids.push(other.id)
      }

      @mix(cal, ids)
    }
    :end(picks, is_delivered) => {
      ids = @pick(picks)
      reply = cal.post(if is_delivered { "/deliveries" } else { "/discards" }, naming(ids).finish())
      if not is_accepted(reply, if @are_open(ids) { none } else { "not_open" }) { return }
      for id in ids {
        @goods[id - 1].state = if is_delivered { "delivered" } else { "discarded" }
        if is_delivered { @goods[id - 1].delivered = @now }
      }

      @expect_shown(reply, ids)
    }
    :deliver_late(picks, ago) => @deliver_late(cal, @pick(picks), seconds(ago))
    :failure(spot, ago) => {
      since = @now - seconds(ago) * 2
      reply = fail_cooler(cal, spot.id(), moment(since))
      if not is_accepted(reply, if spot == :plain_van { "no_cooler" } else { none }) { return }
      expect reply.status() == 200
      @cooling[Int(spot)] = :failed
      if spot == :bag { @bag_failures.push(since) }
      for second in max(since, 0)..@now { @past[second][Int(spot)] = :failed }
    }
    :outage(spot, began_ago, ended_ago) => {
      (since, until) = (@now - seconds(began_ago) * 2, @now - seconds(ended_ago))
      reply = report_outage(cal, spot.id(), moment(since), moment(until))
      if not is_accepted(reply, if spot == :plain_van { "no_cooler" } else { none }) { return }
      expect reply.status() == if since < until { 200 } else { 400 }
      for second in max(since, 0)..until { @past[second][Int(spot)] = :failed }
    }
    :chill(spot) => {
      reply =
        cal.post("/places/{spot.id()}/{if spot.is_bag() { "cold-packs" } else { "repair" }}", "")
      if not is_accepted(reply, if spot == :plain_van { "no_cooler" } else { none }) { return }
      expect reply.status() == 200
      @cooling[Int(spot)] = if spot.is_bag() { :packs(pack_minutes * 60) } else { :running }
    }
    :late_packs(ago) => {
      (since, left) = (@now - seconds(ago), pack_minutes * 60 - seconds(ago))
      refusal: Str? = if left <= 0 {
        "packs_worn_out"
      } else if @bag_failures.any(began => began > since) {
        "out_of_order"
      } else {
        none
      }

      reply = load_packs(cal, Spot.bag.id(), moment(since))
      if not is_accepted(reply, refusal) { return }
      expect reply.status() == 200
      @cooling[Int(Spot.bag)] = :packs(left)
    }
    :stow(spot, place, ago) => @stow(cal, spot, place, seconds(ago))
    :bag_trip(spot, and_other, loose, carrier, length) => {
      var bags: List<Spot> = [spot]
      if and_other { bags.push_unique(:other_bag) }
      @trip(cal, bags, loose.map(picks => @pick(picks)), carrier, length + 1)
    }
  }
}

// An action, the time that passes after it, and what a dispatcher then asks.
type Step = (Action, Few, Question)
type Steps = List<Step> where it.size <= 24

test "the server agrees with a second-by-second model" (first: Spot, steps: Steps) {
  set_time_limit(5m)
  expect_agreement(first, steps)
}

// A split and perhaps a mix, and then a handoff of one of the newest portions.
data Repacking { pick: Few, mixes: Bool, newest: Few, left_ago: Few }
type Repackings = List<Repacking> where 3 <= it.size <= 8

// The pauses are short, so that a `left_at` often reaches back through several splits and mixes.
test "it agrees on goods that left the cold before they were repacked" (repackings: Repackings) {
  set_time_limit(5m)
  question = Question { length: 0, carrier: none, place: none }
  var steps: List<Step> = [(:chill(:bag), 6, question)]
  for repacking in repackings {
    steps.push((:split(repacking.pick, true), 7, question))
    if repacking.mixes {
      steps.push((:gather_and_mix(repacking.pick, false), 7, question))
    }

    steps.push((:hand_off_newest(repacking.newest, repacking.left_ago), 1, question))
  }

  expect_agreement(:fridge, steps)
}

type News = failure(ago: Few) | outage(began_ago: Few, ended_ago: Few) | chill(ago: Few?)
type Bulletins = List<(News, Few)> where 6 <= it.size <= 16

fn News.about(self, spot: Spot) -> Action {
  match self {
    :failure(ago) => :failure(spot, ago)
    :outage(began_ago, ended_ago) => :outage(spot, began_ago, ended_ago)
    :chill(some(ago)) if spot == :bag => :late_packs(ago)
    :chill(_) => :chill(spot)
  }
}

// Every report is about the one place that has all the goods, so they overlap in many ways.
test "it agrees on a place whose news comes late" (bulletins: Bulletins) {
  set_time_limit(5m)
  spot = each(Spot.cold_van, Spot.bag)
  steps: List<Step> = bulletins.map(((news, pause)) => {
    (news.about(spot), pause, Question { length: pause, carrier: spot, place: none })
  })

  expect_agreement(spot, steps)
}

// A stow or a trip of one of the bags that's seldom refused, then any action and a pause.
data Journey { is_other: Bool, to: Few, left_ago: Few, length: Few?, loose: Picks?, then: Step }
type Journeys = List<Journey> where 4 <= it.size <= 10

// The goods begin in the two bags, and those keep being moved.
test "it agrees on goods whose bags are stowed and sent off" (journeys: Journeys) {
  set_time_limit(5m)
  question = Question { length: 2, carrier: :plain_van, place: :fridge, in_bags: true }
  var steps: List<Step> = [(:hand_off((1, 2, none), :other_bag, 0), 7, question)]
  for journey in journeys {
    bag: Spot = if journey.is_other { :other_bag } else { :bag }
    places: List<Spot?> = [:cold_van, :plain_van, none, :fridge]
    action: Action = if journey.length is some(length) {
      :bag_trip(bag, journey.to > 3, journey.loose, places[journey.to % 3], length % 3)
    } else {
      :stow(bag, places[journey.to % 4], journey.left_ago)
    }

    steps.append([(action, 7, question), journey.then])
  }

  expect_agreement(:bag, steps)
}

// A handoff into a van or a bag, a stow or any other action, and then a short trip and a pause.
data Drop {
  pick: Few,
  into: Few,
  stow_to: Few?,
  other: Action,
  named: Few,
  carrier: Few,
  pause: Few,
}

type Round = List<Drop> where 3 <= it.size <= 7

// The trips find goods already aboard, and those are on trips that are due before, at or after
// then.
test "it agrees on which goods a trip takes along" (round: Round) {
  set_time_limit(5m)
  question = Question { length: 1, carrier: :plain_van, place: :plain_van, in_bags: true }
  spots: List<Spot> = [:plain_van, :cold_van, :bag, :other_bag]
  var steps = List<Step>()
  for drop in round {
    between: Action = if drop.stow_to is some(to) {
      :stow(spots[2 + to / 4], spots[to % 2], 0)
    } else {
      drop.other
    }

    steps.push((:hand_off((drop.pick % 7, none, none), spots[drop.into % 4], 0), 0, question))
    steps.push((between, 0, question))
    trip = Action.trip((drop.named % 7, none, none), spots[drop.carrier % 3], drop.carrier / 4)
    steps.push((trip, drop.pause, question))
  }

  expect_agreement(:bag, steps)
}

// Every report is about a bag or the van that it's in, so their warm spells overlap in many ways.
test "it agrees on a bag in a van whose news comes late" (bulletins: Bulletins) {
  set_time_limit(5m)
  question = Question { length: 3, carrier: :cold_van, place: :cold_van, in_bags: true }
  var steps: List<Step> = [(:bag_trip(:bag, false, none, :cold_van, 7), 2, question)]
  for at, (news, pause) in bulletins {
    steps.push((news.about(if at % 2 == 0 { :cold_van } else { :bag }), pause, question))
  }

  expect_agreement(:bag, steps)
}

// Some news of the van or the bag, or a stow of the bag, and then a pause and a late delivery.
data Scan { news: News, is_of_bag: Bool, stow_to: Few?, pause: Few, picks: (Few, Few?), ago: Few }
type Scans = List<Scan> where 4 <= it.size <= 10

// Some of the goods are loose in the van, and the rest are in a bag that begins there. Most are
// parts that began well after their trip did.
test "it agrees on deliveries that are scanned late" (scans: Scans) {
  set_time_limit(5m)
  question = Question { length: 0, carrier: none, place: none }
  var steps: List<Step> = [
    (:bag_trip(:bag, false, (0, 1, none), :cold_van, 1), 6, question),
    (:split(0, true), 0, question),
    (:split(1, true), 1, question),
  ]

  for scan in scans {
    places: List<Spot?> = [:cold_van, :fridge, none]
    action: Action = if scan.stow_to is some(to) and to < 3 {
      :stow(:bag, places[to], scan.pause)
    } else {
      scan.news.about(if scan.is_of_bag { :bag } else { :cold_van })
    }

    steps.push((action, scan.pause, question))
    steps.push((:deliver_late((scan.picks.0, scan.picks.1, none), scan.ago), 1, question))
  }

  expect_agreement(:bag, steps)
}

fn expect_agreement(first: Spot, steps: [Step]) {
  with_server(() => {
    shippers = [new_account("sam", "shipper"), new_account("sue", "shipper")]
    (cal, dee) = (new_account("cal", "courier"), new_account("dee", "dispatcher"))
    _ = (new_place("Fridge", "cold_depot"), new_place("Cold van", "refrigerated_van"))
    _ = (new_bag("Bag", pack_minutes), new_place("Plain van", "plain_van"))
    _ = new_bag("Other bag", pack_minutes)
    set_clock(moment(0))

    var model = Model {}, used_before = List<Int>()
    for at, shipper in shippers {
      id = ship(shipper, units: 27, allowances[at])
      model.goods.push(Goods {
        id,
        consignment: at + 1,
        units: 27,
        routes: [[id]],
        born: 0,
        arrived: 0,
      })
    }

    for action in [
      Action.chill(:bag),
      :hand_off((0, 1, none), first, 0),
      :split(0, true),
      :split(0, false),
    ] {
      model.act(cal, action)
    }

    for (action, pause, question) in steps {
      model.act(cal, action)
      for _ in 0..seconds(pause) { model.pass_second() }
      set_clock(moment(model.now))

      var portions = List<Seen>()
      for at, shipper in shippers {
        portions.append(portions_in(shipper.get("/consignments/{at + 1}")))
      }

      portions.sort_by(portion => portion.id)
      expect portions == model.goods.map(goods => model.seen(goods))
      for at, used in used_before { expect portions[at].warm_minutes >= used }
      used_before = portions.map(portion => portion.warm_minutes)
      model.expect_lists(dee, question)
      model.expect_places(cal)
    }

    for goods in model.goods {
      set_clock(moment(model.now))
      model.expect_legs(shippers[goods.consignment - 1], goods)
    }
  })
}
