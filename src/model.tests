// Compares the server with a plain model, which is written from the spec and shares no code with
// it. The model notes where everything is, and what's cold, for each second that passes.
import json { Json }
import server/scenarios { Reply, TestClient }
import ./scenes {
  fail_cooler, is_refused, load_packs, mix_up, naming, new_account, new_bag, new_place,
  report_outage, set_clock, set_off, ship, split_up, time_at, with_server,
}

with scenarios

// ## The model

// Each consignment's, in minutes.
const allowances = [9, 3]
const pack_minutes = 2

// In the order that the scene adds them.
type Spot = fridge | cold_van | bag | plain_van
const spot_names: List<Text> = ["Fridge", "Cold van", "Bag", "Plain van"]
fn Spot.id(self) -> Int { Int(self) + 1 }

type Cooling = running | packs(seconds_left: Int) | failed | absent

type Cause = no_location | no_cooling | cooler_failed | packs_worn_out
Cause is Json

// Where a portion was for one second. `leg` changes whenever something new is recorded about that.
data Second { spot: Spot?, leg: Int }

// `life` has each second of this portion's own. A route lists the portions that some
// of its goods have been in, ending with this one. Goods that were mixed have come by several.
// `arrived` is when any of them were last shipped, handed off or sent on a trip.
data Goods {
  id: Int,
  consignment: Int,
  units: Int,
  routes: List<List<Int>>,
  born: Int,
  arrived: Int,
  spot: Spot? = none,
  due: Int? = none,
  leg: Int = 0,
  life: List<Second> = [],
  state: Text = "open",
}

fn Goods.is_open(self) -> Bool { @state == "open" }
fn Goods.allowed_seconds(self) -> Int { allowances[@consignment - 1] * 60 }

// `now` counts seconds from the start. `past` has each spot's cooling for each of them.
// `bag_failures` has when each of the bag's failures with no end began.
data Model {
  now: Int = 0,
  goods: List<Goods> = [],
  cooling: List<Cooling> = [:running, :running, :absent, :absent],
  past: List<List<Cooling>> = [],
  bag_failures: List<Int> = [],
}

fn Cooling.is_cold(self) -> Bool { self is :running or (self is :packs(left) and left > 0) }

fn Cooling.a_second_later(self) -> Cooling {
  if self is :packs(left) { :packs(left - 1) } else { self }
}

fn Model.pass_second(edit self) {
  @past.push(@cooling)
  for edit cooling in @cooling { cooling = cooling.a_second_later() }
  for edit goods in @goods {
    if goods.is_open() { goods.life.push(Second { spot: goods.spot, leg: goods.leg }) }
  }

  @now += 1
}

// Why the goods were warm at this age, or none if they weren't.
fn Model.cause(self, goods: Goods, age: Int) -> Cause? {
  spot = goods.life[age].spot else return :no_location
  match @past[goods.born + age][Int(spot)] {
    :running => none
    :packs(left) => if left > 0 { none } else { :packs_worn_out }
    :failed => :cooler_failed
    :absent => :no_cooling
  }
}

fn Model.warm_on(self, route: [Int]) -> Int {
  var warm = 0
  for id in route {
    goods = @goods[id - 1]
    for age in 0..goods.life.size {
      if @cause(goods, age) is not none { warm += 1 }
    }
  }

  warm
}

fn Model.warm(self, goods: Goods) -> Int { goods.routes.map(route => @warm_on(route)).max() else 0 }

// The warm seconds that the goods would have after this long in the carrier, or with no cooling.
fn Model.warm_after(self, goods: Goods, carrier: Spot?, seconds: Int) -> Int {
  var warm = @warm(goods), cooling = carrier.map(spot => @cooling[Int(spot)]) else Cooling.absent
  for _ in 0..seconds {
    if not cooling.is_cold() { warm += 1 }
    cooling = cooling.a_second_later()
  }

  warm
}

// Ends the sources, and returns the ids of the new portions.
fn Model.repack(edit self, ids: [Int], counts: [Int], how: Str) -> List<Int> {
  sources = ids.map(id => copy @goods[id - 1])
  for id in ids { @goods[id - 1].state = how }
  counts.map(units => {
    id = @goods.size + 1
    @goods.push(Goods {
      id,
      consignment: sources[0].consignment,
      units,
      routes: sources.flat_map(source => source.routes.map(route => route + [id])),
      born: @now,
      arrived: sources.map(source => source.arrived).max() else panic("it has a source"),
      spot: sources[0].spot,
      due: sources.filter_map(source => source.due).max(),
    })

    id
  })
}

// ## What the server should show

fn moment(second: Int) -> Moment { time_at(0) + 1s * second }

data Seen is Json {
  id: Int,
  consignment_id: Int,
  units: Int,
  state: Text,
  place_id: Int?,
  due_at: Moment?,
  warm_minutes: Int,
  remaining_minutes: Int,
  is_over_allowance: Bool,
}

fn Model.seen(self, goods: Goods) -> Seen {
  warm = @warm(goods)
  Seen {
    id: goods.id,
    consignment_id: goods.consignment,
    units: goods.units,
    state: goods.state,
    place_id: if goods.is_open() { goods.spot.map(spot => spot.id()) } else { none },
    due_at: if goods.is_open() { goods.due.map(moment) } else { none },
    warm_minutes: (warm + 59) / 60,
    remaining_minutes: max(goods.allowed_seconds() - warm, 0) / 60,
    is_over_allowance: warm > goods.allowed_seconds(),
  }
}

fn portions_in(reply: Reply) -> List<Seen> { json.decode<List<Seen>>(reply.json_at("portions")) }

data SeenLeg is Json {
  portion_id: Int,
  place_id: Int?,
  place_name: Text?,
  from: Moment,
  until: Moment,
  warm_seconds: Int,
  causes: List<Cause>,
  remaining_minutes: Int,
  is_over_allowance: Bool,
}

fn Model.legs(self, route: [Int]) -> List<SeenLeg> {
  var legs = List<SeenLeg>(), warm = 0
  for id in route {
    goods = @goods[id - 1]
    var from = 0, causes = List<Cause>()
    for age, second in goods.life {
      if @cause(goods, age) is some(cause) { causes.push(cause) }
      if goods.life.get(age + 1) == second { continue }
      warm += causes.size
      legs.push(SeenLeg {
        portion_id: id,
        place_id: second.spot.map(spot => spot.id()),
        place_name: second.spot.map(spot => copy spot_names[Int(spot)]),
        from: moment(goods.born + from),
        until: moment(goods.born + age + 1),
        warm_seconds: causes.size,
        causes: Cause.all.filter(cause => causes.has(cause)),
        remaining_minutes: max(goods.allowed_seconds() - warm, 0) / 60,
        is_over_allowance: warm > goods.allowed_seconds(),
      })

      from = age + 1
      causes.clear()
    }
  }

  legs
}

// If several routes were equally bad, the legs may follow any of them.
fn Model.expect_legs(self, shipper: TestClient, goods: Goods) {
  reply = shipper.get("/portions/{goods.id}")
  expect json.decode<Seen>(reply.body) == @seen(goods)
  warm = @warm(goods)
  worst = goods.routes.filter(route => @warm_on(route) == warm).map(route => @legs(route))
  expect worst.has(json.decode<List<SeenLeg>>(reply.json_at("legs")))
}

data SeenPlace is Json { condition: Text, packs_wear_out_at: Moment? }

fn Model.expect_places(self, cal: TestClient) {
  expect json.decode<List<SeenPlace>>(cal.get("/places").json_at("items"))
    == @cooling.map(cooling => SeenPlace {
      condition: match cooling {
        :running => "cold"
        :packs(left) => if left > 0 { "cold" } else { "packs_worn_out" }
        :failed => "cooler_failed"
        :absent => "no_cooling"
      },
      packs_wear_out_at: if cooling is :packs(left) { moment(@now + left) } else { none },
    })
}

// The verdict on spending the time until `due` in the carrier.
fn Model.verdict(self, goods: Goods, carrier: Spot?, due: Int) -> Text {
  if @warm(goods) > goods.allowed_seconds() { return "over_allowance" }
  if due < @now { return "overdue" }
  if @warm_after(goods, carrier, due - @now) > goods.allowed_seconds() {
    "needs_refrigerated_van"
  } else {
    "fits"
  }
}

// All of a dispatcher's list, read in small pages. The path ends where a parameter can follow.
fn advice(dee: TestClient, path: Str) -> List<(Seen, Text)> {
  var found = List<(Seen, Text)>(), after = ""
  loop {
    page = json.parse(dee.get("{path}limit=4&after={after}").body)
    for item in page.at("items").items() {
      found.push((item.decode<Seen>(), item.at("verdict").text()))
    }

    after = page.at("next").opt_text() else return found
  }
}

type Few = Int where 0 <= it <= 7

// What a dispatcher asks about the next trip.
data Question { length: Few, carrier: Spot?, place: Spot? }

fn Model.expect_lists(self, dee: TestClient, asked: Question) {
  open = @goods.filter(goods => goods.is_open())
  expect advice(dee, "/dispatch/under-way?") == open.filter_map(
    goods => goods.due.map(due => (@seen(goods), @verdict(goods, goods.spot, due)))
  )

  minutes = asked.length + 1
  var path = "/dispatch/next-trip?minutes={minutes}&"
  if asked.carrier is some(spot) { path.add("carrier_id={spot.id()}&") }
  if asked.place is some(spot) { path.add("place_id={spot.id()}&") }
  if asked.carrier == :fridge {
    expect is_refused(dee.get(path), "not_a_carrier")
    return
  }

  expect advice(dee, path)
    == open
      .filter(goods => asked.place is none or goods.spot == asked.place)
      .map(goods => (@seen(goods), @verdict(goods, asked.carrier, @now + minutes * 60)))
}

// ## Actions

// Up to three portions.
type Picks = (Few, Few?, Few?)

// Many of these add up to whole minutes, or miss them by a second.
fn seconds(choice: Few) -> Int { [0, 1, 60, 59, 0, 61, 120, 17][choice] }

// The ids of some open portions. A 7 picks the first portion, which has been split.
fn Model.pick(self, picks: Picks) -> List<Int> {
  open = @goods.filter(goods => goods.is_open())
  var ids = List<Int>()
  for choice in [some(picks.0), picks.1, picks.2] {
    pick = choice else continue
    ids.push_unique(if pick == 7 or open.is_empty() { 1 } else { open[pick % open.size].id })
  }

  ids
}

type Action =
  | hand_off(Picks, to: Spot?, left_ago: Few)
  | hand_off_newest(Few, left_ago: Few)
  | trip(Picks, carrier: Spot, length: Few)
  | split(Few, in_three: Bool)
  | mix(Picks)
  | gather_and_mix(Few, three: Bool)
  | end(Picks, is_delivered: Bool)
  | failure(Spot, ago: Few)
  | outage(Spot, began_ago: Few, ended_ago: Few)
  | chill(Spot)
  | late_packs(ago: Few)

// Expects the server to have refused for the model's reason, or to have accepted if it has none.
fn is_accepted(reply: Reply, refusal: Str?) -> Bool {
  expect (if reply.status() == 409 { some(reply.text_at("code")) } else { none }) == refusal
  refusal is none
}

fn Model.expect_shown(self, reply: Reply, ids: [Int]) {
  expect reply.status() == 201
  expect portions_in(reply) == ids.map(id => @seen(@goods[id - 1]))
}

fn Model.are_open(self, ids: [Int]) -> Bool { ids.all(id => @goods[id - 1].is_open()) }

fn Model.hand_off(edit self, cal: TestClient, ids: List<Int>, to: Spot?, ago: Int) {
  refusal: Str? = if not @are_open(ids) {
    "not_open"
  } else if ids.any(id => @now - ago < @goods[id - 1].arrived) {
    "out_of_order"
  } else {
    none
  }

  body = naming(ids).put("place_id", to.map(spot => spot.id())).put("left_at", moment(@now - ago))
  reply = cal.post("/handoffs", body.finish())
  if not is_accepted(reply, refusal) { return }
  for id in ids {
    // The goods were nowhere for each of those seconds, whichever portions they were in.
    for holder in @goods[id - 1].routes.flat_map(route => copy route) {
      edit goods = @goods[holder - 1]
      for age, edit second in goods.life {
        if goods.born + age >= @now - ago { second = Second { spot: none, leg: goods.leg + 1 } }
      }
    }

    @goods[id - 1].leg += 1
    @move(id, to, due: none)
  }

  @expect_shown(reply, ids)
}

fn Model.move(edit self, id: Int, to: Spot?, due: Int?) {
  edit goods = @goods[id - 1]
  goods.spot = to
  goods.due = due
  goods.arrived = @now
  goods.leg += 1
}

fn Model.trip_refusal(self, ids: [Int], carrier: Spot, minutes: Int) -> Str? {
  if carrier == :fridge { return "not_a_carrier" }
  if not @are_open(ids) { return "not_open" }
  for id in ids {
    goods = @goods[id - 1]
    if @warm(goods) > goods.allowed_seconds() { return "over_allowance" }
    if @warm_after(goods, carrier, minutes * 60) > goods.allowed_seconds() {
      return "trip_too_warm"
    }
  }

  none
}

fn Model.mix(edit self, cal: TestClient, ids: List<Int>) {
  reply = mix_up(cal, ids)
  if ids.size == 1 {
    expect reply.status() == 400
    return
  }

  parts = ids.map(id => copy @goods[id - 1])
  refusal: Str? = if not @are_open(ids) {
    "not_open"
  } else if parts.any(part => part.consignment != parts[0].consignment) {
    "different_consignments"
  } else if parts.any(part => part.spot != parts[0].spot) {
    "different_places"
  } else {
    none
  }

  if not is_accepted(reply, refusal) { return }
  mixed = @repack(ids, [parts.sum(part => part.units)], "mixed")
  @expect_shown(reply, mixed)
}

// Takes the action in the model and on the server.
fn Model.act(edit self, cal: TestClient, action: Action) {
  match action {
    :hand_off(picks, to, ago) => @hand_off(cal, @pick(picks), to, seconds(ago))
    :hand_off_newest(pick, ago) => @hand_off(cal, [@goods.size - pick % 3], :fridge, ago * 17 + 1)
    :trip(picks, carrier, length) => {
      (ids, minutes) = (@pick(picks), length + 1)
      reply = set_off(cal, ids, carrier.id(), minutes)
      if not is_accepted(reply, @trip_refusal(ids, carrier, minutes)) { return }
      for id in ids { @move(id, carrier, due: @now + minutes * 60) }
      @expect_shown(reply, ids)
    }
    :split(pick, in_three) => {
      ids = @pick((pick, none, none))
      units = @goods[ids[0] - 1].units
      if units < 3 { return }
      counts: List<Int> = if in_three {
        [units / 3, units / 3, units - units / 3 * 2]
      } else {
        [units / 2, units - units / 2]
      }

      reply = split_up(cal, ids[0], counts)
      if not is_accepted(reply, if @are_open(ids) { none } else { "not_open" }) { return }
      parts = @repack(ids, counts, "split")
      @expect_shown(reply, parts)
    }
    :mix(picks) => @mix(cal, @pick(picks))
    :gather_and_mix(pick, three) => {
      first = copy @goods[@pick((pick, none, none))[0] - 1]
      others = @goods.filter(
        goods => goods.is_open() and goods.consignment == first.consignment and goods.id != first.id
      )
      var ids: List<Int> = [first.id]
      for other in others.last_items(if three { 2 } else { 1 }) {
        if other.spot != first.spot { @hand_off(cal, [other.id], first.spot, ago: 0) }
        ids.push(other.id)
      }

      @mix(cal, ids)
    }
    :end(picks, is_delivered) => {
      ids = @pick(picks)
      reply = cal.post(if is_delivered { "/deliveries" } else { "/discards" }, naming(ids).finish())
      if not is_accepted(reply, if @are_open(ids) { none } else { "not_open" }) { return }
      for id in ids {
        @goods[id - 1].state = if is_delivered { "delivered" } else { "discarded" }
      }

      @expect_shown(reply, ids)
    }
    :failure(spot, ago) => {
      since = @now - seconds(ago) * 2
      reply = fail_cooler(cal, spot.id(), moment(since))
      if not is_accepted(reply, if spot == :plain_van { "no_cooler" } else { none }) { return }
      expect reply.status() == 200
      @cooling[Int(spot)] = :failed
      if spot == :bag { @bag_failures.push(since) }
      for second in max(since, 0)..@now { @past[second][Int(spot)] = :failed }
    }
    :outage(spot, began_ago, ended_ago) => {
      (since, until) = (@now - seconds(began_ago) * 2, @now - seconds(ended_ago))
      reply = report_outage(cal, spot.id(), moment(since), moment(until))
      if not is_accepted(reply, if spot == :plain_van { "no_cooler" } else { none }) { return }
      expect reply.status() == if since < until { 200 } else { 400 }
      for second in max(since, 0)..until { @past[second][Int(spot)] = :failed }
    }
    :chill(spot) => {
      reply =
        cal.post("/places/{spot.id()}/{if spot == :bag { "cold-packs" } else { "repair" }}", "")
      if not is_accepted(reply, if spot == :plain_van { "no_cooler" } else { none }) { return }
      expect reply.status() == 200
      @cooling[Int(spot)] = if spot == :bag { :packs(pack_minutes * 60) } else { :running }
    }
    :late_packs(ago) => {
      (since, left) = (@now - seconds(ago), pack_minutes * 60 - seconds(ago))
      refusal: Str? = if left <= 0 {
        "packs_worn_out"
      } else if @bag_failures.any(began => began > since) {
        "out_of_order"
      } else {
        none
      }

      reply = load_packs(cal, Spot.bag.id(), moment(since))
      if not is_accepted(reply, refusal) { return }
      expect reply.status() == 200
      @cooling[Int(Spot.bag)] = :packs(left)
    }
  }
}

// An action, the time that passes after it, and what a dispatcher then asks.
type Step = (Action, Few, Question)
type Steps = List<Step> where it.size <= 24

test "the server agrees with a second-by-second model" (first: Spot, steps: Steps) {
  set_time_limit(5m)
  expect_agreement(first, steps)
}

// A split and perhaps a mix, and then a handoff of one of the newest portions.
data Repacking { pick: Few, mixes: Bool, newest: Few, left_ago: Few }
type Repackings = List<Repacking> where 3 <= it.size <= 8

// The pauses are short, so that a `left_at` often reaches back through several splits and mixes.
test "it agrees on goods that left the cold before they were repacked" (repackings: Repackings) {
  set_time_limit(5m)
  question = Question { length: 0, carrier: none, place: none }
  var steps: List<Step> = [(:chill(:bag), 6, question)]
  for repacking in repackings {
    steps.push((:split(repacking.pick, true), 7, question))
    if repacking.mixes {
      steps.push((:gather_and_mix(repacking.pick, false), 7, question))
    }

    steps.push((:hand_off_newest(repacking.newest, repacking.left_ago), 1, question))
  }

  expect_agreement(:fridge, steps)
}

type News = failure(ago: Few) | outage(began_ago: Few, ended_ago: Few) | chill(ago: Few?)
type Bulletins = List<(News, Few)> where 6 <= it.size <= 16

// Every report is about the one place that has all the goods, so they overlap in many ways.
test "it agrees on a place whose news comes late" (bulletins: Bulletins) {
  set_time_limit(5m)
  is_bag = each(false, true)
  spot: Spot = if is_bag { :bag } else { :cold_van }
  steps: List<Step> = bulletins.map(((news, pause)) => {
    action: Action = match news {
      :failure(ago) => :failure(spot, ago)
      :outage(began_ago, ended_ago) => :outage(spot, began_ago, ended_ago)
      :chill(some(ago)) if is_bag => :late_packs(ago)
      :chill(_) => :chill(spot)
    }

    (action, pause, Question { length: pause, carrier: spot, place: none })
  })

  expect_agreement(spot, steps)
}

fn expect_agreement(first: Spot, steps: [Step]) {
  with_server(() => {
    shippers = [new_account("sam", "shipper"), new_account("sue", "shipper")]
    (cal, dee) = (new_account("cal", "courier"), new_account("dee", "dispatcher"))
    _ = (new_place("Fridge", "cold_depot"), new_place("Cold van", "refrigerated_van"))
    _ = (new_bag("Bag", pack_minutes), new_place("Plain van", "plain_van"))
    set_clock(moment(0))

    var model = Model {}, used_before = List<Int>()
    for at, shipper in shippers {
      id = ship(shipper, units: 27, allowances[at])
      model.goods.push(Goods {
        id,
        consignment: at + 1,
        units: 27,
        routes: [[id]],
        born: 0,
        arrived: 0,
      })
    }

    for action in [
      Action.chill(:bag),
      :hand_off((0, 1, none), first, 0),
      :split(0, true),
      :split(0, false),
    ] {
      model.act(cal, action)
    }

    for (action, pause, question) in steps {
      model.act(cal, action)
      for _ in 0..seconds(pause) { model.pass_second() }
      set_clock(moment(model.now))

      var portions = List<Seen>()
      for at, shipper in shippers {
        portions.append(portions_in(shipper.get("/consignments/{at + 1}")))
      }

      portions.sort_by(portion => portion.id)
      expect portions == model.goods.map(goods => model.seen(goods))
      for at, used in used_before { expect portions[at].warm_minutes >= used }
      used_before = portions.map(portion => portion.warm_minutes)
      model.expect_lists(dee, question)
      model.expect_places(cal)
    }

    for goods in model.goods {
      set_clock(moment(model.now))
      model.expect_legs(shippers[goods.consignment - 1], goods)
    }
  })
}
