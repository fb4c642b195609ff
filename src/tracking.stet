// Loads all that's recorded about a consignment, and says how each of its portions stands.
import error
import json { Json }
import sql { Row }
import server/db { Tx }
import server/row_ids { Id }
import ./access { Consignments, Courier, Viewer }
import ./allowance { Allowance }
import ./cooling { Instant }
import ./exposure { History, Stay }
import ./lineage
import ./reports { Excerpt }
import ./times
import ./no_refunds { are_worked_out }
import ./trimming { Span }
import ./records { PortionRow, Records, State, StayRow, stays_of }

pub data Consignment is Json, Row {
  id: Id<Consignments>,
  shipper_id: Int,
  description: Text,
  units: Int,
  allowance_minutes: Int,
}

// How a portion stands at the time `now`. `stay` is its latest, and `last_handoff` is the earliest
// that its goods can be said to have left. Only `track` makes one.
pub type Standing {
  pub readonly id: Int,
  pub readonly consignment_id: Int,
  pub readonly units: Int,
  pub readonly state: State,
  pub readonly made_from: List<Int>,
  pub readonly stay: Stay,
  pub readonly last_handoff: Instant,
  pub readonly allowance: Allowance,
  pub readonly now: Instant,
}

spec fn is_standing_of(standing: Standing, row: PortionRow, stays: [StayRow]) -> Bool {
  standing.id == row.id
    and standing.units == row.units
    and standing.state == row.state
    and standing.made_from == row.made_from
    and match stays_of(stays, row.id).last() {
      some(latest) => standing.stay == latest
      none => standing.stay.place is none and standing.stay.due is none
    }
}

// The standings are in the same order as the history's portions.
pub data Tracked { consignment: Consignment, history: History, standings: List<Standing> }

pub fn load(edit tx: Tx, viewer: Viewer, id: Int, clock: Instant) -> Tracked {
  claim if succeeds and viewer.shipper_id is some(own) { result.consignment.shipper_id == own }

  excerpt = read_logs(edit tx, viewer, [id])
  track(edit tx, viewer, id, clock, excerpt)
}

// `excerpt` is from `read_logs`, for this consignment and perhaps others.
fn track(edit tx: Tx, viewer: Viewer, id: Int, clock: Instant, excerpt: Excerpt) -> Tracked {
  claim if succeeds and viewer.shipper_id is some(own) { result.consignment.shipper_id == own }

  // The history is the one that the rows tell, and each standing is that of its own row. The logs
  // were asked for wherever and whenever the goods have been.
  claim if succeeds {
    any read_records(_, _, asked) returned records {
      asked == id
        and result.history.now == records.now(clock)
        and result.standings.size == records.rows.size
        and (every at, row in records.rows {
          result.standings[at].consignment_id == id
            and is_standing_of(result.standings[at], row, records.stays)
        })
        and identical(result.history.logs, excerpt.logs)
        and are_worked_out(result.history.exposures(), result.history, records, excerpt.spans)
    }
  }

  // Each portion has used its own exposure, out of the allowance that the shipper stated.
  claim if succeeds {
    every at, standing in result.standings {
      standing.allowance.used_seconds == result.history.exposures()[at]
        and standing.allowance.minutes == result.consignment.allowance_minutes
        and standing.now == result.history.now
        and standing.now >= clock
    }
  }

  consignment = error.found(tx.find<Consignment>(access.consignments(viewer), id))
  viewer.check_owner(consignment.shipper_id)
  records = read_records(edit tx, viewer, id)
  now = records.now(clock)
  history = History { portions: records.portions(), logs: excerpt.logs, now }

  (rows, used) = (records.rows[..], history.exposures())
  last_handoffs = lineage.last_handoffs(history)
  standings = List.filled_by(rows.size, at => Standing {
    id: rows[at].id,
    consignment_id: id,
    units: rows[at].units,
    state: rows[at].state,
    made_from: rows[at].made_from,
    stay: history.portions[at].stays.last()
      else Stay { place: none, since: history.portions[at].starts },
    last_handoff: last_handoffs[at],
    allowance: Allowance { minutes: consignment.allowance_minutes, used_seconds: used[at] },
    now,
  })

  Tracked { consignment, history, standings }
}

fn read_records(edit tx: Tx, viewer: Viewer, id: Int) -> Records {
  Records {
    rows: tx.all<PortionRow>(
      "select * from {access.portions(viewer)} where consignment_id = {id} order by id"
    ),
    stays: tx.all<StayRow>(
      "select * from {access.stays(viewer)} where consignment_id = {id} order by id"
    ),
  }
}

// `last_end` is none while any portion is open.
data Visit is Row { place_id: Int, first_arrival: Moment, last_end: Moment? }

// The last second of the year 9999.
const end_of_time: Instant = 253_402_300_799

// The log of each place that these consignments have been in, from when any of their goods first
// got there. Many may share a van, and its log is only read once.
fn read_logs(edit tx: Tx, viewer: Viewer, ids: [Int]) -> Excerpt {
  visits = tx.all<Visit>("""
    select place_id, min(since) as first_arrival,
      (select ends_at from {access.portions(viewer)} where consignment_id = any({ids})
       order by ends_at desc nulls first limit 1) as last_end
    from {access.stays(viewer)}
    where consignment_id = any({ids}) and place_id is not null
    group by place_id
    """)

  spans = Map.of(
    visits,
    visit => (
      visit.place_id,
      Span {
        from: visit.first_arrival.seconds(),
        until: visit.last_end?.seconds() else end_of_time,
      },
    ),
  )

  reports.excerpt(edit tx, spans)
}

// ## Portions that a request names

pub type PortionIds = List<Int>
  where 1 <= it.size <= 500 and Set.of(it).size == it.size, "must have 1 to 500 different ids"

// The standings of these portions, in the same order. They may be from several consignments.
fn standings(edit tx: Tx, viewer: Viewer, ids: [Int], clock: Instant) -> List<Standing> {
  claim if succeeds {
    result.size == ids.size
      and every at, standing in result { standing.id == ids[at] and standing.now >= clock }
  }

  consignment_ids = tx.all<Int>(
    "select distinct consignment_id from {access.portions(viewer)} where id = any({ids}) order by 1"
  )

  excerpt = read_logs(edit tx, viewer, consignment_ids)
  wanted = Set.of(ids)
  var found = Map<Int, Standing>()
  for consignment_id in consignment_ids {
    invariant every id, kept in found { kept.id == id and kept.now >= clock }

    for standing in track(edit tx, viewer, consignment_id, clock, excerpt).standings {
      if wanted.has(standing.id) { found[standing.id] = standing }
    }
  }

  ids.map(id => found.get(id) else fail error.not_found("there's no portion {id}"))
}

// Fails unless every one of them is open.
pub fn open_portions(edit tx: Tx, courier: Courier, ids: [Int], clock: Instant) -> List<Standing> {
  claim if succeeds {
    every portion in result { portion.state == :open }
  }

  claim if fails {
    standings failed _
      or any standings(_, _, _, _) returned found { found.any(portion => portion.state != :open) }
  }

  found = standings(edit tx, courier.as_viewer(), ids, clock)
  if found.first_where(portion => portion.state != :open) is some(ended) {
    fail error.conflict("portion {ended.id} has been {ended.state}", code: "not_open")
  }

  found
}

// ## Replies

pub data PortionView is Json {
  id: Int,
  consignment_id: Int,
  units: Int,
  state: records.State,
  made_from: List<Int>,
  place_id: Int?,
  due_at: Moment?,
  warm_minutes: Int,
  remaining_minutes: Int,
  is_over_allowance: Bool,
}

pub fn Standing.view(self) -> PortionView {
  spec used = @allowance.used_seconds
  spec allowed = @allowance.minutes * 60
  claim result.id == @id and result.units == @units
  claim (result.warm_minutes - 1) * 60 < used <= result.warm_minutes * 60
  claim result.remaining_minutes == max(allowed - used, 0) / 60
  claim result.is_over_allowance == (used > allowed)

  PortionView {
    id: @id,
    consignment_id: @consignment_id,
    units: @units,
    state: @state,
    made_from: @made_from,
    place_id: if @state == :open { @stay.place } else { none },
    due_at: if @state == :open { @stay.due.map(times.moment) } else { none },
    warm_minutes: @allowance.used_minutes(),
    remaining_minutes: @allowance.remaining_minutes(),
    is_over_allowance: @allowance.is_exceeded(),
  }
}

pub data PortionViews is Json { portions: List<PortionView> }

pub fn views(edit tx: Tx, courier: Courier, ids: [Int], clock: Instant) -> PortionViews {
  found = standings(edit tx, courier.as_viewer(), ids, clock)
  PortionViews { portions: found.map(portion => portion.view()) }
}
