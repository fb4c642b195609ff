// A trip puts portions in a van or a bag, or bags in a van, and sets off now. It's refused unless
// all of its goods can tolerate it.
import error
import json { Json }
import server/db { Tx }
import server/http { Created }
import server/verbs { Verbs }
import ./access { Courier }
import ./bodies
import ./cooling { Instant }
import ./custody { fits }
import ./locating
import ./places { Minutes }
import ./reports { Outlook }
import ./stowage { Stow }
import ./stows
import ./timeline
import ./times
import ./tracking { Standing }
import ./views { PortionViews }

pub fn add_routes(edit router: http.Router<Text>) { router.change("POST /trips", start_trip) }

// The `portions` ride loose in the carrier, and any others that are in the `bags` stay in them.
// Goods that are already in the carrier go along, unless they're on a trip that isn't yet due.
data NewTrip is Json {
  portions: bodies.Ids? = none,
  bags: bodies.Ids? = none,
  carrier_id: Int? = none,
  minutes: Minutes,
}

fn start_trip(courier: Courier, edit tx: Tx, trip: NewTrip) -> Created<PortionViews> {
  spec loose = trip.portions else []
  spec bag_ids = trip.bags else []

  // It looks up the carrier that was asked for, and the goods of this trip.
  claim before places.carrier_outlook(_, id, _) { trip.carrier_id == id }
  claim before find_load(_, _, asked, _) { asked == trip }

  // No other goods set off.
  claim before custody.depart(_, _, portion, _, _, _) {
    any find_load(_, _, _, _) returned load { load.ids.has(portion.id) }
  }

  // Nothing sets off unless it fits, for that long. It's judged on the carrier alone if it rides
  // loose, and otherwise on its own bag and the van that this has been stowed in. Only the goods
  // that are named change their place.
  claim before custody.depart(_, _, portion, place, van, due) {
    due == portion.now + trip.minutes * 60
      and fits(portion, place, van, due)
      and if loose.has(portion.id) or portion.stay.place == trip.carrier_id {
        trip.carrier_id == place.place_id and van is none
      } else {
        portion.stay.place == place.place_id
          and van?.place_id == trip.carrier_id
          and if bag_ids.has(place.place_id) {
            any stows.file(_, _, bag, stow, _) returned _ {
              bag == place.place_id and stow.inside == trip.carrier_id and stow.since <= portion.now
            }
          } else {
            any stows.bags_inside(_, id) returned stowed {
              trip.carrier_id == id and stowed.has(place.place_id)
            }
          }
      }
  }

  // Only those bags move, into the carrier, and never earlier than the clock.
  claim before stows.file(_, _, bag, stow, filed) {
    bag_ids.has(bag)
      and stow == Stow { inside: trip.carrier_id, since: filed }
      and any times.read_clock(_) returned clock { clock <= filed }
  }

  // A trip that's accepted leaves nothing behind.
  claim if succeeds {
    (every id in loose {
      any custody.depart(_, _, portion, _, _, _) returned _ { portion.id == id }
    })
      and (every id in bag_ids {
        any stows.file(_, _, bag, _, _) returned _ { bag == id }
      })
      and any find_load(_, _, _, _) returned load {
        every id in load.ids {
          any custody.depart(_, _, portion, _, _, _) returned _ { portion.id == id }
        }
      }
  }

  // Unless a check, a lookup or the database fails, it's only refused for goods that don't fit.
  claim if fails {
    check_fields failed _
      or times.read_clock failed _
      or places.carrier_outlook failed _
      or check_carrier failed _
      or find_bags failed _
      or find_load failed _
      or send failed _
      or views.of_portions failed _
  }

  check_fields(trip)
  clock = times.read_clock(edit tx)
  carrier = trip.carrier_id.map(id => places.carrier_outlook(edit tx, id, clock))
  check_carrier(edit tx, trip)
  (listed, earliest) = find_bags(edit tx, trip.bags else [], carrier?.now else clock)
  Load { ids, portions, stowed, now } = find_load(edit tx, courier, trip, earliest)
  bags = listed + stowed

  // A refusal rolls back these stows, and the portions that were already loaded.
  for done, bag in trip.bags else [] {
    invariant every id in bag_ids[..done] {
      any stows.file(_, _, moved, stow, _) returned _ {
        moved == id and stow == Stow { inside: trip.carrier_id, since: now }
      }
    }

    stows.file(edit tx, courier, bag, Stow { inside: trip.carrier_id, since: now }, now)
  }

  for done, portion in portions {
    invariant every id in ids[..done] {
      any custody.depart(_, _, sent, _, _, _) returned _ { sent.id == id }
    }

    if (trip.portions else []).has(portion.id) or portion.stay.place == trip.carrier_id {
      send(edit tx, courier, portion, carrier else panic("it was checked"), none, trip.minutes)
    } else {
      bag = bags.first_where(bag => portion.stay.place == bag.place_id)
        else panic("it was found in one")
      send(edit tx, courier, portion, bag, carrier, trip.minutes)
    }
  }

  Created(views.of_portions(edit tx, courier, ids, now))
}

fn check_fields(trip: NewTrip) {
  claim fails == if trip.portions is none { trip.bags is none } else { trip.carrier_id is none }

  if trip.portions is none and trip.bags is none {
    fail error.with_field(error.bad_request("is needed if there are no `bags`"), "portions")
  }

  if trip.portions is not none and trip.carrier_id is none {
    fail error.with_field(error.bad_request("is needed for `portions`"), "carrier_id")
  }
}

fn check_carrier(edit tx: Tx, trip: NewTrip) {
  claim if fails {
    stows.inside failed _
      or (trip.bags is not none and places.check_holds_bags failed _)
      or any stows.inside(_, id) returned inside { trip.carrier_id == id and inside is not none }
  }

  id = trip.carrier_id else return
  if trip.bags is not none { return places.check_holds_bags(edit tx, id) }
  if stows.inside(edit tx, id) is some(place) {
    fail error.conflict("bag {id} is stowed in place {place}", code: "bag_is_stowed")
  }
}

// The bags' outlooks, and the earliest that they can set off. That's only after `clock` if the
// clock has been set back.
fn find_bags(edit tx: Tx, ids: [Int], clock: Instant) -> (List<Outlook>, Instant) {
  claim if succeeds {
    result.1 >= clock and every bag in result.0 { ids.has(bag.place_id) and bag.now <= result.1 }
  }

  claim if fails {
    places.find_bag failed _ or stows.last_time failed _ or reports.outlook failed _
  }

  var bags = List<Outlook>(), now = clock
  for id in ids {
    _ = places.find_bag(edit tx, id)
    bag = reports.outlook(edit tx, id, clock)
    now = max(max(now, bag.now), stows.last_time(edit tx, id) else now)
    bags.push(bag)
  }

  (bags, now)
}

// A trip's goods, with those that it names first. `stowed` has the bags that some of them are in,
// apart from the trip's own `bags`.
data Load { ids: List<Int>, portions: List<Standing>, stowed: List<Outlook>, now: Instant }

fn find_load(edit tx: Tx, courier: Courier, trip: NewTrip, earliest: Instant) -> Load {
  spec loose = trip.portions else []

  // It looks in the trip's bags, its carrier and the bags inside that, and loads no other goods.
  claim before locating.to_take_along(_, _, in_bags, in_others, _, except, _) {
    in_bags == (trip.bags else []) and except == loose and match trip.carrier_id {
      none => in_others == []
      some(id) => any stows.bags_inside(_, van) returned inside {
        van == id and in_others == inside + [id]
      }
    }
  }

  claim before tracking.open_portions(_, _, ids, _) {
    any locating.to_take_along(_, _, _, _, _, _, _) returned found { ids == loose + found }
  }

  // It has the goods that are named, and all that are found as of when it sets off.
  claim if succeeds {
    any locating.to_take_along(_, _, _, _, at, _, limit) returned found {
      result.ids == loose + found and found.size < limit and at == result.now
    }
  }

  claim if succeeds {
    result.now >= earliest
      and result.portions.size == result.ids.size
      and every at, portion in result.portions {
        portion.id == result.ids[at] and portion.now >= result.now
      }
  }

  // If any goods are taken along, they all set off in the same second.
  claim if succeeds and result.ids.size > loose.size {
    every portion in result.portions { portion.now == result.now }
  }

  claim if succeeds {
    every bag in result.stowed {
      bag.now <= result.now and any stows.bags_inside(_, van) returned inside {
        trip.carrier_id == van and inside.has(bag.place_id)
      }
    }
  }

  claim if fails {
    stows.bags_inside failed _
      or locating.to_take_along failed _
      or tracking.open_portions failed _
      or find_bags failed _
      or any locating.to_take_along(_, _, _, _, _, _, _) returned found {
        loose.size + found.size > 500
      }
  }

  (named, bags) = (trip.portions else [], trip.bags else [])
  aboard: List<Int> = if trip.carrier_id is some(id) {
    stows.bags_inside(edit tx, id) + [id]
  } else {
    []
  }

  var now = earliest
  loop {
    along = locating.to_take_along(
      edit tx,
      courier,
      bags,
      aboard,
      now,
      except: named,
      limit: bodies.max_ids + 1,
    )
    ids = named + along
    if ids.size > bodies.max_ids {
      fail error.conflict(
        "a trip can take up to {bodies.max_ids} portions",
        code: "too_many_portions",
      )
    }

    portions = tracking.open_portions(edit tx, courier, ids, now)
    if bags.is_empty() and along.is_empty() { return Load { ids, portions, stowed: [], now } }

    // A consignment or a bag can be ahead of the clock, and the trip mustn't reach back into its
    // past. If it waits for one, more of the goods aboard may be due by then.
    in_use = Set.of(portions[named.size..].filter_map(portion => portion.stay.place))
    (stowed, latest) = find_bags(
      edit tx,
      aboard.filter(id => in_use.has(id) and trip.carrier_id != id and not bags.has(id)),
      portions.map(portion => portion.now).max() else now,
    )

    if latest == now { return Load { ids, portions, stowed, now } }
    now = latest
  }
}

fn send(
  edit tx: Tx,
  courier: Courier,
  portion: Standing,
  place: Outlook,
  outside: Outlook?,
  minutes: Minutes,
) {
  proved require portion.now >= place.now and portion.now >= (outside?.now else portion.now)
  claim fails == not fits(portion, place, outside, portion.now + minutes * 60)

  (now, due) = (portion.now, portion.now + minutes * 60)
  (place_log, outside_log) = (place.log_from(now), reports.log_or_empty(outside, now))
  if not portion.allowance.tolerates(place_log, outside_log, now, due) {
    fail refusal(portion, timeline.warm_seconds(place_log, now, due, outside_log))
  }

  custody.depart(edit tx, courier, portion, place, outside, due)
}

fn refusal(portion: Standing, warm_seconds: Int) -> error.Error {
  if portion.allowance.is_exceeded() {
    return error.conflict(
      "portion {portion.id} is already over its allowance",
      code: "over_allowance",
    )
  }

  (needed, left) = (warm_seconds.ceil_div(60), portion.allowance.remaining_minutes())
  error.conflict(
    "the trip needs {needed} warm minutes, and portion {portion.id} has {left} left",
    code: "trip_too_warm",
  )
}
