// Saves and loads where each bag has been stowed. stowage.stet says what that means for its goods.
import sql { Row, Rows }
import server/db { Tx }
import ./access { Courier }
import ./by_place
import ./cooling { Instant }
import ./stowage { Stow }
import ./times
import ./trimming { Spans }

data StowRow is Row { id: Int, bag_id: Int, inside_id: Int?, since: Moment, filed_at: Moment }

pub fn file(edit tx: Tx, courier: Courier, bag_id: Int, stow: Stow, filed: Instant) {
  tx.execute("""
    insert into {access.editable_stows(courier)} (bag_id, inside_id, since, filed_at, filed_by)
    values ({bag_id}, {stow.inside}, {times.moment(stow.since)}, {times.moment(filed)}, {courier.id})
    """)
}

// The stows that bear on each place during its span, which are the last that dates from the span's
// start or earlier, and those after it. trimming.stet proves that this changes no answer.
pub fn during(edit tx: Tx, spans: Spans) -> Map<Int, List<Stow>> {
  starts = spans.map((_, span) => times.moment(span.from))
  ends = spans.map((_, span) => times.moment(span.until))
  rows = tx.all<StowRow>("""
    select stow.*
    from unnest({spans.keys()}::bigint[], {starts}::timestamptz[], {ends}::timestamptz[])
        as wanted (place_id, starts, ends)
      left join lateral (
        select id from {access.stows()}
        where bag_id = {by_place.wanted} and since <= wanted.starts
        order by bag_id desc, id desc limit 1) as first on true,
      lateral (
        select * from {access.stows()}
        where bag_id = {by_place.wanted} and id >= coalesce(first.id, 0)
          and since <= wanted.ends
        order by bag_id, id) as stow
    order by stow.id
    """)

  var found = Map<Int, List<Stow>>()
  for row in rows {
    stow = Stow { inside: row.inside_id, since: row.since.seconds() }
    found.get_or_insert(row.bag_id, []).push(stow)
  }

  found
}

// A row that has a `place_id`, beside the columns of that place's last stow. Those are null if it
// has never been stowed.
pub data WithLastStow<Wanted> { wanted: Wanted, id: Int?, inside_id: Int?, filed_at: Moment? }
pub WithLastStow<Wanted: Row> is Row

// Every statement that needs a bag's last stow gets it from here.
pub fn with_last<Wanted: Row + sql.Named>(rows: Rows<Wanted>) -> Rows<WithLastStow<Wanted>> {
  """
    select wanted.*, last_stow.*
    from {rows} as wanted left join lateral (
      select * from {access.stows()} where bag_id = {by_place.wanted}
      order by bag_id desc, id desc limit 1) as last_stow on true
    """
}

pub data PlaceId is Row { place_id: Int? }

// One row, for a statement that saves the place's last stow.
pub fn last_of(place_id: Int?) -> Rows<WithLastStow<PlaceId>> {
  with_last<PlaceId>("select {place_id}::bigint as place_id")
}

pub data LastStow is Row { place_id: Int, id: Int, inside_id: Int?, filed_at: Moment }

// The last stow of each of these places that has one, by the place's id.
pub fn latest(edit tx: Tx, place_ids: [Int]) -> Map<Int, LastStow> {
  rows = with_last<PlaceId>("select unnest({place_ids}::bigint[]) as place_id")
  found = tx.all<LastStow>("select * from {rows} where id is not null")
  Map.of(found, stow => (stow.place_id, stow))
}

// What the place is inside now, if it's a stowed bag.
pub fn inside(edit tx: Tx, place_id: Int) -> Int? {
  latest(edit tx, [place_id]).get(place_id)?.inside_id
}

// When the bag was last stowed, even if that was inside nothing.
pub fn last_time(edit tx: Tx, bag_id: Int) -> Instant? {
  latest(edit tx, [bag_id]).get(bag_id)?.filed_at.seconds()
}

// The bags that are inside this place now. It steps from one bag that has ever been there to the
// next, however often each has come and gone.
pub fn bags_inside(edit tx: Tx, place_id: Int) -> List<Int> {
  visitors = tx.all<Int>("""
    with recursive visitor (id) as (
      select 0::bigint
      union all
      select next.bag_id from visitor, lateral (
        select bag_id from {access.stows()}
        where inside_id = {by_place.only(place_id)} and bag_id > visitor.id
        order by inside_id, bag_id limit 1) as next)
    select id from visitor where id > 0
    """)

  last_stows = latest(edit tx, visitors)
  visitors.filter(bag => last_stows.get(bag)?.inside_id == place_id)
}
