// Loads all that's recorded about a consignment, and says how each of its portions stands.
import error
import json { Json }
import sql { Row, Rows }
import server/db { Tx }
import server/row_ids { Id }
import ./access { Consignments, Courier, Viewer }
import ./allowance { Allowance }
import ./cooling { Instant }
import ./exposure { History, Stay }
import ./lineage
import ./reports { Excerpt }
import ./stows { LastStow }
import ./no_refunds { are_worked_out }
import ./trimming { Span, Spans, are_covered, is_wider, takes_in }
import ./records { PortionRow, Records, State, StayRow, stays_of }

pub data Consignment is Json, Row {
  id: Id<Consignments>,
  shipper_id: Int,
  description: Text,
  units: Int,
  allowance_minutes: Int,
}

// How a portion stands at the time `now`. `stay` is its latest, with no `due` if a stow has ended
// the trip, and `inside` is where that place is stowed now. `last_handoff` is the earliest that its
// goods can be said to have left. Only `track` makes one.
pub type Standing {
  pub readonly id: Int,
  pub readonly consignment_id: Int,
  pub readonly units: Int,
  pub readonly state: State,
  pub readonly made_from: List<Int>,
  pub readonly ends: Instant?,
  pub readonly stay: Stay,
  pub readonly inside: Int?,
  pub readonly last_handoff: Instant,
  pub readonly allowance: Allowance,
  pub readonly now: Instant,
}

spec fn is_standing_of(
  standing: Standing,
  row: PortionRow,
  stays: [StayRow],
  last_stows: Map<Int, LastStow>,
) -> Bool {
  last_stow = if standing.stay.place is some(place) { last_stows.get(place) } else { none }
  standing.id == row.id
    and standing.units == row.units
    and standing.state == row.state
    and standing.made_from == row.made_from
    and standing.ends == row.ends_at?.seconds()
    and standing.inside == last_stow?.inside_id
    and match stays_of(stays, row.id).last() {
      some(latest) => standing.stay
        == Stay { ..latest, due: if latest.stow_id == last_stow?.id { latest.due } else { none } }
      none => standing.stay.place is none and standing.stay.due is none
    }
}

// The standings are in the same order as the history's portions.
pub data Tracked { consignment: Consignment, history: History, standings: List<Standing> }

pub fn load(edit tx: Tx, viewer: Viewer, id: Int, clock: Instant) -> Tracked {
  claim if succeeds and viewer.shipper_id is some(own) { result.consignment.shipper_id == own }

  claim before track(_, _, records, _, _) {
    records.consignment_id == id
      and any read_records(_, _, _) returned read { identical(read, records) }
  }

  batch = [read_records(edit tx, viewer, id)]
  excerpt = read_logs(edit tx, batch, clock)
  track(edit tx, viewer, batch[0], clock, excerpt)
}

// `excerpt` is from `read_logs`, for this consignment and perhaps others.
fn track(
  edit tx: Tx,
  viewer: Viewer,
  records: Records,
  earliest: Instant,
  excerpt: Excerpt,
) -> Tracked {
  proved require are_covered(records, records.now(earliest), excerpt.spans)
  claim if succeeds and viewer.shipper_id is some(own) { result.consignment.shipper_id == own }

  // The history is the one that the rows tell, and each standing is that of its own row. The logs
  // were asked for wherever and whenever the goods have been.
  claim if succeeds {
    result.history.now == records.now(earliest)
      and result.standings.size == records.rows.size
      and (every at, row in records.rows {
        result.standings[at].consignment_id == records.consignment_id
          and is_standing_of(result.standings[at], row, records.stays, excerpt.last_stows)
      })
      and identical(result.history.logs, excerpt.logs)
      and are_worked_out(result.history.exposures(), result.history, records, excerpt.spans)
  }

  // Each portion has used its own exposure, out of the allowance that the shipper stated.
  claim if succeeds {
    every at, standing in result.standings {
      standing.allowance.used_seconds == result.history.exposures()[at]
        and standing.allowance.minutes == result.consignment.allowance_minutes
        and standing.now == result.history.now
        and standing.now >= earliest
    }
  }

  id = records.consignment_id

  // Waiting for this also lets other requests run between the consignments of a batch.
  consignment = error.found(tx.find<Consignment>(access.consignments(viewer), id))
  viewer.check_owner(consignment.shipper_id)
  now = records.now(earliest)
  history = History { portions: records.portions(), logs: excerpt.logs, now }
  proof trimming.covered_records_are_within(records, history, excerpt.spans)

  (rows, used) = (records.rows[..], history.exposures())
  last_handoffs = lineage.last_handoffs(history)
  standings = List.filled_by(rows.size, at => {
    portion = history.portions[at]
    stay = portion.stays.last() else Stay { place: none, since: portion.starts }
    last_stow = if stay.place is some(place) { excerpt.last_stows.get(place) } else { none }
    Standing {
      id: rows[at].id,
      consignment_id: id,
      units: rows[at].units,
      state: rows[at].state,
      made_from: rows[at].made_from,
      ends: portion.ends,
      stay: if stay.stow_id == last_stow?.id { stay } else { Stay { ..stay, due: none } },
      inside: last_stow?.inside_id,
      last_handoff: last_handoffs[at],
      allowance: Allowance { minutes: consignment.allowance_minutes, used_seconds: used[at] },
      now,
    }
  })

  Tracked { consignment, history, standings }
}

fn read_records(edit tx: Tx, viewer: Viewer, id: Int) -> Records {
  claim if succeeds { result.consignment_id == id }

  Records {
    consignment_id: id,
    rows: tx.all<PortionRow>(
      "select * from {access.portions(viewer)} where consignment_id = {id} order by id"
    ),
    stays: tx.all<StayRow>(
      "select * from {access.stays(viewer)} where consignment_id = {id} order by id"
    ),
  }
}

// The records of the first of these consignments, up to the one that brings them to `max_stays`.
fn read_batch(edit tx: Tx, viewer: Viewer, ids: [Int], max_stays: Int) -> List<Records> {
  claim if succeeds {
    every records in result {
      any read_records(_, _, _) returned read { identical(read, records) }
    }
  }

  var batch = List<Records>(), stays = 0
  for id in ids {
    records = read_records(edit tx, viewer, id)
    stays += records.stays.size
    batch.push(records)
    if stays >= max_stays { break }
  }

  batch
}

// The log of each place that these consignments have been in, from when any of their goods first
// got there. Many may share a van, and its log is only read once.
fn read_logs(edit tx: Tx, batch: [Records], earliest: Instant) -> Excerpt {
  claim if succeeds {
    every records in batch { are_covered(records, records.now(earliest), result.spans) }
  }

  var spans = Spans()
  for records in batch {
    until = records.last_end(records.now(earliest))
    spec before = spans
    for at, stay in records.stays {
      invariant is_wider(spans, before)
      invariant every earlier in records.stays[..at] {
        takes_in(spans, earlier.place_id, earlier.since.seconds(), until)
      }

      place = stay.place_id else continue
      trimming.widen(edit spans, place, Span { from: stay.since.seconds(), until })
    }
  }

  reports.excerpt(edit tx, spans)
}

// ## Portions that a request names

// A request's consignments can have 5 million stays, which wouldn't fit in its memory at once.
const stays_in_a_batch = 500_000

// The standings of these portions, in the same order. They may be from several consignments.
pub fn standings(
  edit tx: Tx,
  viewer: Viewer,
  ids: [Int],
  earliest: Instant,
  max_stays: Int = stays_in_a_batch,
) -> List<Standing> {
  claim if succeeds {
    result.size == ids.size
      and every at, standing in result { standing.id == ids[at] and standing.now >= earliest }
  }

  claim before track(_, _, records, _, _) {
    any read_records(_, _, _) returned read { identical(read, records) }
  }

  consignment_ids = tx.all<Int>(
    "select distinct consignment_id from {access.portions(viewer)} where id = any({ids}) order by 1"
  )

  wanted = Set.of(ids)
  var found = Map<Int, Standing>(), done = 0
  while done < consignment_ids.size {
    invariant every id, kept in found { kept.id == id and kept.now >= earliest }

    batch = read_batch(edit tx, viewer, consignment_ids[done..], max_stays)
    excerpt = read_logs(edit tx, batch, earliest)
    for records in batch {
      for standing in track(edit tx, viewer, records, earliest, excerpt).standings {
        if wanted.has(standing.id) { found[standing.id] = standing }
      }
    }

    done += batch.size
  }

  ids.map(id => found.get(id) else fail error.not_found("there's no portion {id}"))
}

// Fails unless every one of them is open.
pub fn open_portions(
  edit tx: Tx,
  courier: Courier,
  ids: [Int],
  earliest: Instant,
) -> List<Standing> {
  claim if succeeds {
    result.size == ids.size and every at, portion in result {
      portion.id == ids[at] and portion.state == :open and portion.now >= earliest
    }
  }

  claim if fails {
    standings failed _ or any standings(_, _, _, _, _) returned found {
      found.any(portion => portion.state != :open)
    }
  }

  found = standings(edit tx, courier.as_viewer(), ids, earliest)
  if found.first_where(portion => portion.state != :open) is some(ended) {
    fail error.conflict("portion {ended.id} has been {ended.state}", code: "not_open")
  }

  found
}

// ## Portions that are found by their place
