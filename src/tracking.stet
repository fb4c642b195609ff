// Loads all that's recorded about a consignment, and says how each of its portions stands.
import error
import json { Json }
import sql { Row }
import server/db { Tx }
import server/row_ids { Id }
import ./access { Consignments, Viewer }
import ./allowance { Allowance }
import ./cooling { Instant }
import ./exposure { History, Portion }

pub data Consignment is Json, Row {
  id: Id<Consignments>,
  shipper_id: Int,
  description: Text,
  units: Int,
  allowance_minutes: Int,
}

// Only an open portion can be moved or repacked. The others have stopped counting.
pub type State = open | split | mixed | delivered | discarded
pub State is Json
pub State is Row

data PortionRow is Row { id: Int, units: Int, state: State, starts_at: Moment, ends_at: Moment? }

// How a portion stands at the time `now`.
pub data Standing {
  id: Int,
  consignment_id: Int,
  units: Int,
  state: State,
  allowance: Allowance,
  now: Instant,
}

// The standings are in the same order as the history's portions.
pub data Tracked { consignment: Consignment, history: History, standings: List<Standing> }

// If the clock has been set back, `now` waits at the time of the consignment's latest record.
pub fn load(edit tx: Tx, viewer: Viewer, id: Int, clock: Instant) -> Tracked {
  consignment = error.found(tx.find<Consignment>(access.consignments(viewer), id))
  rows = tx.all<PortionRow>(
    "select * from {access.portions(viewer)} where consignment_id = {id} order by id"
  )

  var now = clock
  for row in rows { now = max(now, (row.ends_at else row.starts_at).seconds()) }

  portions = rows.map(row => Portion {
    sources: [],
    starts: row.starts_at.seconds(),
    ends: row.ends_at?.seconds(),
    stays: [],
  })

  history = History { portions, logs: Map(), now }
  used = history.exposures()
  standings = List.filled_by(rows.size, at => Standing {
    id: rows[at].id,
    consignment_id: id,
    units: rows[at].units,
    state: rows[at].state,
    allowance: Allowance { minutes: consignment.allowance_minutes, used_seconds: used[at] },
    now,
  })

  Tracked { consignment, history, standings }
}

pub data PortionView is Json {
  id: Int,
  consignment_id: Int,
  units: Int,
  state: State,
  warm_minutes: Int,
  remaining_minutes: Int,
  is_over_allowance: Bool,
}

pub fn Standing.view(self) -> PortionView {
  PortionView {
    id: @id,
    consignment_id: @consignment_id,
    units: @units,
    state: @state,
    warm_minutes: @allowance.used_minutes(),
    remaining_minutes: @allowance.remaining_minutes(),
    is_over_allowance: @allowance.is_exceeded(),
  }
}
