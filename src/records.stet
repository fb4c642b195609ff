// A consignment's rows as they're saved, and the history that they tell.
import json { Json }
import sql { Row }
import ./cooling { Instant }
import ./exposure { Portion, Stay }
import ./lineage { are_traced_back }

// Only an open portion can be moved or repacked. The others have stopped counting.
pub type State = open | split | mixed | delivered | discarded
pub State is Json
pub State is Row

pub data PortionRow is Row {
  id: Int,
  units: Int,
  state: State,
  made_from: List<Int>,
  starts_at: Moment,
  ends_at: Moment?,
  end_filed_at: Moment?,
}

pub data StayRow is Row {
  portion_id: Int,
  place_id: Int?,
  since: Moment,
  filed_at: Moment,
  due_at: Moment?,
  stow_id: Int?,
}

// The lists are in the order that they were saved.
pub data Records { consignment_id: Int, rows: List<PortionRow>, stays: List<StayRow> }

fn StayRow.stay(self) -> Stay {
  claim result.place == @place_id and result.since == @since.seconds()

  Stay { place: @place_id, since: @since.seconds(), due: @due_at?.seconds(), stow_id: @stow_id }
}

pub spec fn stays_of(stays: [StayRow], portion_id: Int) -> [Stay] {
  latest = stays.last() else return []
  earlier = stays_of(stays[..stays.size - 1], portion_id)
  if latest.portion_id == portion_id { earlier + [latest.stay()] } else { earlier }
}

spec fn has_its_life(portion: Portion, row: PortionRow, rows: [PortionRow]) -> Bool {
  portion.starts == row.starts_at.seconds()
    and portion.ends == row.ends_at?.seconds()
    and portion.sources.size == row.made_from.size
    and every at, source in portion.sources {
      source < rows.size and rows[source].id == row.made_from[at]
    }
}

pub spec fn have_own_ids(rows: [PortionRow]) -> Bool {
  every at in 0..rows.size {
    every other in 0..at { rows[other].id != rows[at].id }
  }
}

// Each row is a portion with the same times and sources, and with all of its stays and no others.
pub spec fn are_read_from(portions: [Portion], records: Records) -> Bool {
  portions.size == records.rows.size
    and have_own_ids(records.rows)
    and are_traced_back(portions)
    and every at, row in records.rows {
      has_its_life(portions[at], row, records.rows)
        and portions[at].stays == stays_of(records.stays, row.id)
    }
}

pub fn Records.portions(self) -> List<Portion> {
  claim are_read_from(result, self)

  positions = positions_by_id(@rows)
  var portions = @rows.map(row => Portion {
    sources: row.made_from.map(
      id => positions.get(id) else panic("a source is in the same consignment")
    ),
    starts: row.starts_at.seconds(),
    ends: row.ends_at?.seconds(),
    stays: [],
  })

  for done, stay in @stays {
    invariant every at, row in @rows { has_its_life(portions[at], row, @rows) }
    invariant every at, row in @rows { portions[at].stays == stays_of(@stays[..done], row.id) }

    at = positions.get(stay.portion_id) else panic("a stay is in its portion's consignment")
    portions[at].stays.push(stay.stay())
  }

  lineage.trace_back(edit portions)
  portions
}

fn positions_by_id(rows: [PortionRow]) -> Map<Int, Size> {
  claim every at, row in rows { result.get(row.id) == some(at) }
  claim every id, at in result { at < rows.size and rows[at].id == id }

  var positions = Map<Int, Size>()
  for done, row in rows {
    if positions.has(row.id) { panic("an id is a primary key") }
    positions[row.id] = done
  }

  positions
}

pub spec fn is_past(records: Records, now: Int) -> Bool {
  (every row in records.rows { (row.ends_at else row.starts_at).seconds() <= now })
    and (every row in records.rows { (row.end_filed_at?.seconds() else now) <= now })
    and every stay in records.stays { stay.filed_at.seconds() <= now }
}

// If the clock has been set back, this waits at the time of the consignment's latest record.
pub fn Records.now(self, earliest: Instant) -> Instant {
  claim result >= earliest and is_past(self, result)
  claim if is_past(self, earliest) { result == earliest }

  var now = earliest
  for row in @rows {
    now = max(now, (row.ends_at else row.starts_at).seconds())
    if row.end_filed_at is some(filed) { now = max(now, filed.seconds()) }
  }

  for stay in @stays { now = max(now, stay.filed_at.seconds()) }
  now
}

// When the last of its portions ended, which is `now` while any is open.
pub fn Records.last_end(self, now: Instant) -> Instant {
  claim every row in @rows { (row.ends_at?.seconds() else now) <= result }

  @rows.map(row => row.ends_at?.seconds() else now).max() else now
}
