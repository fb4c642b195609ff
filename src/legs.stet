// Shows a shipper which legs used up a portion's allowance.
import error
import format { Flat }
import json { Json }
import server/db { Tx }
import server/http
import server/verbs { Verbs }
import ./access { Viewer }
import ./allowance { Allowance }
import ./cooling { Condition, count_while_warm }
import ./exposure { History, Leg }
import ./places { Place }
import ./times
import ./tracking
import ./views { PortionView }
import ./warmth { log_at }

pub fn add_routes(edit router: http.Router<Text>) {
  // A bag that's moved every second has 86,400 legs a day. Encoding them can't pause for other
  // requests, and on a busy machine it takes more than the usual limit of 250 ms.
  router.with(http.Options { cpu: 1s }, group => group.query("GET /portions/:id", show_portion))
}

type Cause = no_location | no_cooling | cooler_failed | packs_worn_out
Cause is Json

// `remaining_minutes` and `is_over_allowance` are as they stood at the end of the leg.
data LegView is Json {
  portion_id: Int,
  place_id: Int?,
  place_name: Text?,
  inside_id: Int?,
  inside_name: Text?,
  from: Moment,
  until: Moment,
  warm_seconds: Int,
  causes: List<Cause>,
  remaining_minutes: Int,
  is_over_allowance: Bool,
}

data PortionWithLegs is Json { portion: Flat<PortionView>, legs: List<LegView> }

fn show_portion(viewer: Viewer, edit tx: Tx, id: Int) -> PortionWithLegs {
  consignment_id =
    error.found(tx.one<Int>("select consignment_id from {access.portions(viewer)} where id = {id}"))

  clock = times.read_clock(edit tx)
  tracked = tracking.load(edit tx, viewer, consignment_id, clock)
  at = tracked.standings.find_where(portion => portion.id == id) else panic("it was just found")
  trail = tracked.history.trail(at)

  place_ids =
    Set.of(trail.filter_map(leg => leg.place) + trail.filter_map(leg => leg.inside)).keys()
  visited = tx.all<Place>("select * from {access.places()} where id = any({place_ids})")
  names = Map.of(visited, place => (place.id.value, copy place.name))

  var allowance = Allowance { minutes: tracked.consignment.allowance_minutes, used_seconds: 0 }
  var legs = List<LegView>()
  for leg in trail {
    allowance.used_seconds += leg.warm_seconds
    legs.push(LegView {
      portion_id: tracked.standings[leg.portion].id,
      place_id: leg.place,
      place_name: if leg.place is some(place) { names.get(place) } else { none },
      inside_id: leg.inside,
      inside_name: if leg.inside is some(place) { names.get(place) } else { none },
      from: times.moment(leg.from),
      until: times.moment(leg.until),
      warm_seconds: leg.warm_seconds,
      causes: causes(tracked.history, leg),
      remaining_minutes: allowance.remaining_minutes(),
      is_over_allowance: allowance.is_exceeded(),
    })
  }

  PortionWithLegs { portion: Flat(views.of_portion(tracked.standings[at])), legs }
}

// Whether the leg's place, or the one that it was inside, was in this condition while the other
// wasn't cold.
spec fn was_warm_for(history: History, leg: Leg, wanted: Condition) -> Bool {
  (place, outside) = (log_at(history.logs, leg.place), log_at(history.logs, leg.inside))
  count_while_warm(place, wanted, outside, leg.from, leg.until) > 0
    or (leg.inside is not none
      and count_while_warm(outside, wanted, place, leg.from, leg.until) > 0)
}

fn causes(history: History, leg: Leg) -> List<Cause> {
  // A cause is listed exactly if it held for some of the leg's warm seconds.
  claim if leg.place is none {
    result == [:no_location]
  } else {
    not result.has(:no_location)
      and result.has(:no_cooling) == was_warm_for(history, leg, :no_cooling)
      and result.has(:cooler_failed) == was_warm_for(history, leg, :cooler_failed)
      and result.has(:packs_worn_out) == was_warm_for(history, leg, :packs_worn_out)
  }

  if leg.place is none { return [:no_location] }
  (place, outside) = (history.logs.timeline(leg.place), history.logs.timeline(leg.inside))
  Condition.all
    .filter(condition => {
      place.seconds_while_warm(condition, outside, leg.from, leg.until) > 0
        or (leg.inside is not none
          and outside.seconds_while_warm(condition, place, leg.from, leg.until) > 0)
    })
    .filter_map(cause_of)
}

table cause_of(condition: Condition) -> Cause? {
  :cold           => none
  :no_cooling     => :no_cooling
  :cooler_failed  => :cooler_failed
  :packs_worn_out => :packs_worn_out
}
