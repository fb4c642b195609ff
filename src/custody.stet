// Every write to a portion's history. Each is dated by the portion's own `now`, apart from losing
// track of it, which can only add warm time, and a delivery of goods that have been cold since. The
// claims in main.stet hold every route to that.
import server/db { Tx }
import server/row
import ./access { Courier }
import ./cooling { Instant, count_both_warm }
import ./reports { Excerpt, Outlook }
import ./stows
import ./times
import ./tracking { Standing }
import ./records
import ./trimming { takes_in }
import ./warmth { count_warm_in }

pub fn arrive(edit tx: Tx, courier: Courier, portion: Standing, place: Int?) {
  claim any add_stay(_, _, _, id, stay, _) returned _ {
    id == portion.id and stay == NewStay { place, since: portion.now }
  }

  stay = NewStay { place, since: portion.now }
  add_stay(edit tx, courier, portion.consignment_id, portion.id, stay, portion.now)
}

// Whether the goods would still be within their allowance at the end of a trip in this place.
pub spec fn fits(portion: Standing, place: Outlook, outside: Outlook?, due: Int) -> Bool {
  now = portion.now
  now >= place.now
    and now >= (outside?.now else now)
    and portion.allowance.used_seconds
        + count_both_warm(place.log_from(now), reports.log_or_empty(outside, now), now, due)
      <= portion.allowance.minutes * 60
}

pub fn depart(
  edit tx: Tx,
  courier: Courier,
  portion: Standing,
  place: Outlook,
  outside: Outlook?,
  due: Instant,
) {
  proved require fits(portion, place, outside, due)
  claim any add_stay(_, _, _, id, stay, _) returned _ {
    id == portion.id and stay == NewStay { place: place.place_id, since: portion.now, due }
  }

  stay = NewStay { place: place.place_id, since: portion.now, due }
  add_stay(edit tx, courier, portion.consignment_id, portion.id, stay, portion.now)
}

pub fn lose_track(edit tx: Tx, courier: Courier, portion: Standing, since: Instant) {
  claim any add_stay(_, _, _, id, stay, _) returned _ {
    id == portion.id and stay == NewStay { place: none, since }
  }

  stay = NewStay { place: none, since }
  add_stay(edit tx, courier, portion.consignment_id, portion.id, stay, portion.now)
}

// Whether the goods have been where they are since then, and cold for all of that time.
pub spec fn was_cold_since(portion: Standing, since: Int, excerpt: Excerpt) -> Bool {
  portion.stay.since <= since <= portion.now
    and takes_in(excerpt.spans, portion.stay.place, since, portion.now)
    and count_warm_in(excerpt.logs, portion.stay.place, since, portion.now) == 0
}

pub fn end(edit tx: Tx, courier: Courier, portion: Standing, state: records.State, ends: Instant) {
  tx.must_change("""
    update {access.editable_portions(courier)}
    set state = {state}, ends_at = {times.moment(ends)},
      end_filed_at = {times.moment(portion.now)}, ended_by = {courier.id}
    where id = {portion.id}
    """)
}

// Ends the sources, which are in one place, and begins a portion there for each count of `units`.
// Returns the ids of the new ones.
pub fn repack(
  edit tx: Tx,
  courier: Courier,
  sources: [Standing],
  units: [Int],
  how: records.State,
) -> List<Int> {
  proved require units.sum() == sources.sum(source => source.units)
  proved require sources.size > 0 and every source in sources {
    source.state == :open
      and source.consignment_id == sources[0].consignment_id
      and source.stay.place == sources[0].stay.place
  }

  // Repacking moves nothing into the cold, and any trip is one that a source was already on.
  claim before add_stay(_, _, _, _, stay, _) {
    (every source in sources { stay.place == source.stay.place })
      and (stay.due is none or any source in sources { source.stay.due == stay.due })
  }

  for source in sources { end(edit tx, courier, source, how, source.now) }

  (first, made_from) = (sources[0], sources.map(source => source.id))
  due = sources.filter_map(source => source.stay.due).max()
  stay = NewStay { place: first.stay.place, since: first.now, due }
  units.map(count => {
    id = row.required(tx.execute_one<Int>("""
      insert into {access.editable_portions(courier)} (consignment_id, units, made_from, starts_at)
      values ({first.consignment_id}, {count}, {made_from}::bigint[], {times.moment(first.now)})
      returning id
      """))

    add_stay(edit tx, courier, first.consignment_id, id, stay, first.now)
    id
  })
}

// `due` is when the trip should end, if the stay is for one.
pub data NewStay { place: Int?, since: Instant, due: Instant? = none }

// A trip is saved with its place's last stow, since any later one ends it. So a bag has to be
// stowed before its goods set off.
fn add_stay(
  edit tx: Tx,
  courier: Courier,
  consignment_id: Int,
  portion_id: Int,
  stay: NewStay,
  filed: Instant,
) {
  last_stow = stows.last_of(stay.place)
  tx.execute("""
    insert into {access.editable_stays(courier)}
      (consignment_id, portion_id, place_id, since, due_at, filed_at, filed_by, stow_id)
    values
      ({consignment_id}, {portion_id}, {stay.place}, {times.moment(stay.since)},
       {stay.due.map(times.moment)}, {times.moment(filed)}, {courier.id},
       (select id from {last_stow} where {stay.due is not none}))
    """)
}
