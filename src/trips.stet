// A trip puts portions in a van or a bag, or bags in a van, and sets off now. It's refused unless
// all of its goods can tolerate it.
import error
import json { Json }
import server/db { Tx }
import server/http { Created }
import server/verbs { Verbs }
import ./access { Courier }
import ./bodies { Ids, max_ids }
import ./cooling { Instant }
import ./custody { fits }
import ./locating
import ./places { Minutes }
import ./reports { Outlook }
import ./stowage { Stow }
import ./stows
import ./timeline
import ./times
import ./tracking { Standing }
import ./views { PortionViews }

pub fn add_routes(edit router: http.Router<Text>) { router.change("POST /trips", start_trip) }

// The `portions` ride loose in the carrier, and any others that are in the `bags` stay in them.
// Goods that are already in the carrier go along, unless they're on a trip that isn't yet due.
data NewTrip is Json {
  portions: Ids? = none,
  bags: Ids? = none,
  carrier_id: Int? = none,
  minutes: Minutes,
}

fn NewTrip.named_ids(self) -> [Int] {
  claim result == (@portions else [])

  if @portions is some(ids) { ids } else { [] }
}

fn NewTrip.bag_ids(self) -> [Int] {
  claim result == (@bags else [])

  if @bags is some(ids) { ids } else { [] }
}

// A portion on a trip, the place that it rides in, and the van that this is inside, if any.
data Ride { portion: Standing, place: Outlook, outside: Outlook? }

// All of a trip's goods, with those that it names first.
data Load { ids: List<Int>, rides: List<Ride>, now: Instant }

// How some bags stand, and the earliest that they can all set off.
data Bags { outlooks: List<Outlook>, ready_at: Instant }

fn start_trip(courier: Courier, edit tx: Tx, trip: NewTrip) -> Created<PortionViews> {
  // It looks up the carrier that was asked for, and the goods of this trip.
  claim before places.carrier_outlook(_, id, _) { trip.carrier_id == id }
  claim before find_load(trip: asked) { asked == trip }

  // No other goods set off.
  claim before custody.depart(_, _, portion, _, _, _) {
    any find_load returned load { load.ids.has(portion.id) }
  }

  // Nothing sets off unless it fits, for that long. A bag that it stays in has been stowed in the
  // carrier, by this trip or before it.
  claim before custody.depart(_, _, portion, place, outside, due) {
    due == portion.now + trip.minutes * 60
      and fits(portion, place, outside, due)
      and rides_in(trip, portion, place, outside)
      and if not rides_loose(trip, portion) {
        if trip.bag_ids().has(place.place_id) {
          any stows.file(_, _, bag_id, stow, _) returned _ {
            bag_id == place.place_id
              and stow.inside == trip.carrier_id
              and stow.since <= portion.now
          }
        } else {
          was_found_in_carrier(trip, place.place_id)
        }
      }
  }

  // Only the trip's own bags move, into the carrier, and never earlier than the clock.
  claim before stows.file(_, _, bag_id, stow, filed) {
    trip.bag_ids().has(bag_id)
      and stow == Stow { inside: trip.carrier_id, since: filed }
      and any times.read_clock(_) returned clock { clock <= filed }
  }

  // A trip that's accepted leaves nothing behind.
  claim if succeeds {
    (every id in trip.named_ids() { has_set_off(id) })
      and (every id in trip.bag_ids() {
        any stows.file(_, _, bag_id, _, _) returned _ { bag_id == id }
      })
      and any find_load returned load {
        every id in load.ids { has_set_off(id) }
      }
  }

  // Unless a check, a lookup or the database fails, it's only refused for goods that don't fit.
  claim if fails {
    check_fields failed _
      or times.read_clock failed _
      or places.carrier_outlook failed _
      or check_carrier failed _
      or find_bags failed _
      or find_load failed _
      or send failed _
      or views.of_portions failed _
  }

  check_fields(trip)
  clock = times.read_clock(edit tx)
  carrier = trip.carrier_id.map(id => places.carrier_outlook(edit tx, id, clock))
  check_carrier(edit tx, trip)
  bags = find_bags(edit tx, trip.bag_ids(), carrier?.now else clock)
  Load { ids, rides, now } = find_load(edit tx, courier, trip, carrier, bags)

  // A refusal rolls back these stows, and the portions that were already sent.
  for done, bag_id in trip.bag_ids() {
    invariant every id in trip.bag_ids()[..done] {
      any stows.file(_, _, moved, stow, _) returned _ {
        moved == id and stow == Stow { inside: trip.carrier_id, since: now }
      }
    }

    stows.file(edit tx, courier, bag_id, Stow { inside: trip.carrier_id, since: now }, now)
  }

  for done, ride in rides {
    invariant every id in ids[..done] { has_set_off(id) }

    send(edit tx, courier, ride, trip.minutes)
  }

  Created(views.of_portions(edit tx, courier, ids, now))
}

// ## The request, its carrier and its bags

fn check_fields(trip: NewTrip) {
  claim fails == if trip.portions is none { trip.bags is none } else { trip.carrier_id is none }

  if trip.portions is none and trip.bags is none {
    fail error.with_field(error.bad_request("is needed if there are no `bags`"), "portions")
  }

  if trip.portions is not none and trip.carrier_id is none {
    fail error.with_field(error.bad_request("is needed for `portions`"), "carrier_id")
  }
}

fn check_carrier(edit tx: Tx, trip: NewTrip) {
  claim if fails {
    stows.inside failed _
      or (trip.bags is not none and places.check_holds_bags failed _)
      or any stows.inside(_, id) returned inside { trip.carrier_id == id and inside is not none }
  }

  id = trip.carrier_id else return
  if not trip.bag_ids().is_empty() { return places.check_holds_bags(edit tx, id) }
  if stows.inside(edit tx, id) is some(place) {
    fail error.conflict("bag {id} is stowed in place {place}", code: "bag_is_stowed")
  }
}

fn find_bags(edit tx: Tx, ids: [Int], earliest: Instant) -> Bags {
  claim if succeeds { result.ready_at >= earliest and are_ready(result, ids) }
  claim if fails {
    places.find_bag failed _ or stows.last_time failed _ or reports.outlook failed _
  }

  var outlooks = List<Outlook>(), ready_at = earliest
  for id in ids {
    _ = places.find_bag(edit tx, id)
    bag = reports.outlook(edit tx, id, earliest)
    ready_at = max(max(ready_at, bag.now), stows.last_time(edit tx, id) else earliest)
    outlooks.push(bag)
  }

  Bags { outlooks, ready_at }
}

// ## Which goods go, when, and in what

// If the clock has been set back, the trip waits until its goods and their bags are ready, so that
// it doesn't reach back into their past. More of the goods in the carrier may be due by then, so it
// looks again. Otherwise the loop only runs once.
fn find_load(edit tx: Tx, courier: Courier, trip: NewTrip, carrier: Outlook?, bags: Bags) -> Load {
  proved require carrier?.place_id == trip.carrier_id and are_ready(bags, trip.bag_ids())
  proved require (carrier?.now else bags.ready_at) <= bags.ready_at

  // It looks in the trip's bags, its carrier and the bags inside that, and loads no other goods.
  claim before locating.to_take_along(_, _, bag_ids, other_ids, _, except, _) {
    bag_ids == trip.bag_ids() and except == trip.named_ids() and match trip.carrier_id {
      none => other_ids == []
      some(id) => any stows.bags_inside(_, asked) returned found {
        asked == id and other_ids == found + [id]
      }
    }
  }

  claim before tracking.open_portions(_, _, ids, _) {
    any locating.to_take_along returned found { ids == trip.named_ids() + found }
  }

  // It has the goods that are named, and all that are found as of when it sets off.
  claim if succeeds {
    any locating.to_take_along(_, _, _, _, at, _, limit) returned found {
      result.ids == trip.named_ids() + found and found.size < limit and at == result.now
    }
  }

  claim if succeeds {
    result.now >= bags.ready_at
      and result.rides.size == result.ids.size
      and every at, ride in result.rides {
        ride.portion.id == result.ids[at] and ride.portion.now >= result.now
      }
  }

  // If any goods are taken along, they all set off in the same second.
  claim if succeeds and result.ids.size > trip.named_ids().size {
    every ride in result.rides { ride.portion.now == result.now }
  }

  // Each rides in the carrier, in one of the trip's bags, or in one that's already in the carrier.
  claim if succeeds {
    every ride in result.rides {
      rides_in(trip, ride.portion, ride.place, ride.outside)
        and ride.place.now <= result.now
        and (ride.outside?.now else result.now) <= result.now
        and (rides_loose(trip, ride.portion)
          or trip.bag_ids().has(ride.place.place_id)
          or was_found_in_carrier(trip, ride.place.place_id))
    }
  }

  claim if fails {
    stows.bags_inside failed _
      or locating.to_take_along failed _
      or tracking.open_portions failed _
      or find_bags failed _
      or any locating.to_take_along returned found { trip.named_ids().size + found.size > 500 }
  }

  stowed_ids = trip.carrier_id.map(id => stows.bags_inside(edit tx, id)) else []
  var now = bags.ready_at
  loop {
    invariant now >= bags.ready_at

    ids = find_portion_ids(edit tx, courier, trip, stowed_ids, now)
    portions = tracking.open_portions(edit tx, courier, ids, now)
    earliest = goods_ready_at(trip, portions, now)
    other_bags = find_bags(edit tx, other_bag_ids(trip, stowed_ids, portions), earliest)
    if other_bags.ready_at == now {
      outlooks = bags.outlooks + other_bags.outlooks
      prove every bag in outlooks {
        bag.now <= now
          and (trip.bag_ids().has(bag.place_id) or was_found_in_carrier(trip, bag.place_id))
      }

      rides = portions.map(portion => ride_of(trip, portion, carrier, outlooks))
      return Load { ids, rides, now }
    }

    now = other_bags.ready_at
  }
}

// The portions that the trip names, and then those that it takes along. `stowed_ids` are the bags
// that are already in the carrier.
fn find_portion_ids(
  edit tx: Tx,
  courier: Courier,
  trip: NewTrip,
  stowed_ids: [Int],
  now: Instant,
) -> List<Int> {
  other_ids: List<Int> = if trip.carrier_id is some(id) { stowed_ids + [id] } else { [] }
  ids = trip.named_ids() + locating.to_take_along(
    edit tx,
    courier,
    trip.bag_ids(),
    other_ids,
    now,
    except: trip.named_ids(),
    limit: max_ids + 1,
  )

  if ids.size > max_ids {
    fail error.conflict("a trip can take up to {max_ids} portions", code: "too_many_portions")
  }

  ids
}

// The bags that some of the goods stay in, apart from the trip's own.
fn other_bag_ids(trip: NewTrip, stowed_ids: [Int], portions: [Standing]) -> List<Int> {
  taken_along = portions[trip.named_ids().size..]
  in_use = Set.of(taken_along.filter_map(portion => portion.stay.place))
  stowed_ids.filter(id => in_use.has(id) and not trip.bag_ids().has(id))
}

// If a trip only has named portions, each can set off at its own `now`, so none has to wait. But a
// bag or a loaded carrier leaves all at once, so then the goods wait for whichever is latest.
fn goods_ready_at(trip: NewTrip, portions: [Standing], earliest: Instant) -> Instant {
  if trip.bag_ids().is_empty() and portions.size == trip.named_ids().size { return earliest }
  portions.map(portion => portion.now).max() else earliest
}

fn ride_of(trip: NewTrip, portion: Standing, carrier: Outlook?, bag_outlooks: [Outlook]) -> Ride {
  proved require carrier?.place_id == trip.carrier_id
  claim result.portion == portion and rides_in(trip, portion, result.place, result.outside)
  claim if rides_loose(trip, portion) {
    carrier == result.place
  } else {
    bag_outlooks.has(result.place) and result.outside == carrier
  }

  place_id = if trip.named_ids().has(portion.id) { trip.carrier_id } else { portion.stay.place }
  if carrier is some(place) and place.place_id == place_id {
    return Ride { portion, place, outside: none }
  }

  // No proof can see which rows a statement returns, so this checks where the goods were found.
  bag = bag_outlooks.first_where(bag => bag.place_id == place_id)
    else panic("a trip only finds goods in its carrier and its bags")
  Ride { portion, place: bag, outside: carrier }
}

// ## Setting off

fn send(edit tx: Tx, courier: Courier, ride: Ride, minutes: Minutes) {
  proved require ride.place.now <= ride.portion.now
  proved require (ride.outside?.now else ride.portion.now) <= ride.portion.now
  claim fails == not fits(ride.portion, ride.place, ride.outside, ride.portion.now + minutes * 60)

  Ride { portion, place, outside } = ride
  (now, due) = (portion.now, portion.now + minutes * 60)
  (place_log, outside_log) = (place.log_from(now), reports.log_or_empty(outside, now))
  if not portion.allowance.tolerates(place_log, outside_log, now, due) {
    fail refusal(portion, timeline.warm_seconds(place_log, now, due, outside_log))
  }

  custody.depart(edit tx, courier, portion, place, outside, due)
}

fn refusal(portion: Standing, warm_seconds: Int) -> error.Error {
  if portion.allowance.is_exceeded() {
    return error.conflict(
      "portion {portion.id} is already over its allowance",
      code: "over_allowance",
    )
  }

  (needed, left) = (warm_seconds.ceil_div(60), portion.allowance.remaining_minutes())
  error.conflict(
    "the trip needs {needed} warm minutes, and portion {portion.id} has {left} left",
    code: "trip_too_warm",
  )
}

// ## Terms for the claims

spec fn rides_loose(trip: NewTrip, portion: Standing) -> Bool {
  trip.named_ids().has(portion.id) or portion.stay.place == trip.carrier_id
}

// Loose goods are judged on the carrier alone, and the others on their own bag and the carrier. So
// only the goods that are named change their place.
spec fn rides_in(trip: NewTrip, portion: Standing, place: Outlook, outside: Outlook?) -> Bool {
  if rides_loose(trip, portion) {
    trip.carrier_id == place.place_id and outside is none
  } else {
    portion.stay.place == place.place_id and outside?.place_id == trip.carrier_id
  }
}

spec fn are_ready(bags: Bags, ids: [Int]) -> Bool {
  every bag in bags.outlooks { ids.has(bag.place_id) and bag.now <= bags.ready_at }
}

spec fn was_found_in_carrier(trip: NewTrip, bag_id: Int) -> Bool {
  any stows.bags_inside(_, id) returned found { trip.carrier_id == id and found.has(bag_id) }
}

spec fn has_set_off(id: Int) -> Bool {
  any custody.depart(_, _, portion, _, _, _) returned _ { portion.id == id }
}
