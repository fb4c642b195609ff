// What replies show of a portion or a place.
import json { Json }
import server/db { Tx }
import server/row_ids { Id }
import ./access { Courier, Places }
import ./cooling { Condition, Instant }
import ./places { Kind, Minutes, Place }
import ./records { State }
import ./reports
import ./stows
import ./times
import ./tracking { Standing }

pub data PortionView is Json {
  id: Int,
  consignment_id: Int,
  units: Int,
  state: State,
  made_from: List<Int>,
  place_id: Int?,
  inside_id: Int?,
  due_at: Moment?,
  delivered_at: Moment?,
  warm_minutes: Int,
  remaining_minutes: Int,
  is_over_allowance: Bool,
}

pub fn of_portion(standing: Standing) -> PortionView {
  spec used = standing.allowance.used_seconds
  spec allowed = standing.allowance.minutes * 60
  claim result.id == standing.id and result.units == standing.units
  claim result.delivered_at?.seconds()
    == if standing.state == :delivered { standing.ends } else { none }
  claim (result.warm_minutes - 1) * 60 < used <= result.warm_minutes * 60
  claim result.remaining_minutes == max(allowed - used, 0) / 60
  claim result.is_over_allowance == (used > allowed)

  PortionView {
    id: standing.id,
    consignment_id: standing.consignment_id,
    units: standing.units,
    state: standing.state,
    made_from: standing.made_from,
    place_id: if standing.state == :open { standing.stay.place } else { none },
    inside_id: if standing.state == :open { standing.inside } else { none },
    due_at: if standing.state == :open { standing.stay.due.map(times.moment) } else { none },
    delivered_at: if standing.state == :delivered { standing.ends.map(times.moment) } else { none },
    warm_minutes: standing.allowance.used_minutes(),
    remaining_minutes: standing.allowance.remaining_minutes(),
    is_over_allowance: standing.allowance.is_exceeded(),
  }
}

pub data PortionViews is Json { portions: List<PortionView> }

pub fn of_portions(edit tx: Tx, courier: Courier, ids: [Int], earliest: Instant) -> PortionViews {
  found = tracking.standings(edit tx, courier.as_viewer(), ids, earliest)
  PortionViews { portions: found.map(of_portion) }
}

pub data PlaceView is Json {
  id: Id<Places>,
  name: Text,
  kind: Kind,
  pack_minutes: Minutes?,
  condition: Condition,
  packs_wear_out_at: Moment?,
  inside_id: Int?,
}

pub fn of_place(edit tx: Tx, place: Place, earliest: Instant) -> PlaceView {
  outlook = reports.outlook(edit tx, place.id.value, earliest)
  log = outlook.log_from(outlook.now)
  PlaceView {
    id: place.id,
    name: place.name,
    kind: place.kind,
    pack_minutes: place.pack_minutes,
    condition: cooling.condition(log, outlook.now),
    packs_wear_out_at: if log.last()?.event is some(:packs_loaded(worn_out_at)) {
      times.moment(worn_out_at)
    } else {
      none
    },
    inside_id: if place.kind == :bag { stows.inside(edit tx, place.id.value) } else { none },
  }
}
