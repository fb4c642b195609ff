// Finds open portions by where they are now, without loading their histories.
import sql { Row, Rows }
import server/db { Tx }
import ./access { Courier }
import ./by_place
import ./cooling { Instant }
import ./stows
import ./times

pub data Location is Row { id: Int, place_id: Int?, inside_id: Int?, due_at: Moment? }

data LatestStay is Row { portion_id: Int, place_id: Int?, due_at: Moment?, stow_id: Int? }

// Where each open portion is, going by its latest stay. A later stow has ended that stay's trip.
pub fn locations(courier: Courier) -> Rows<Location> {
  viewer = courier.as_viewer()
  stays: Rows<LatestStay> = """
    select portion.id as portion_id, latest.*
    from {access.portions(viewer)} left join lateral (
      select place_id, due_at, stow_id from {access.stays(viewer)}
      where portion_id = portion.id order by id desc limit 1) as latest on true
    where portion.state = 'open'
    """

  """
    select portion_id as id, place_id, inside_id,
      case when stow_id is not distinct from last_stow.id then due_at end as due_at
    from {stows.with_last(stays)} as last_stow
    """
}

// The ids of the open portions that are in these bags, or are in one of the other places and not on
// a trip that's due after `now`. The lowest comes first.
//
// A van has carried far more goods than are open, and far more are open than are in it. So this
// skips to the next open portion, from there to the next that has been in the place, and so on.
pub fn to_take_along(
  edit tx: Tx,
  courier: Courier,
  bag_ids: [Int],
  other_ids: [Int],
  now: Instant,
  except: [Int],
  limit: Int,
) -> List<Int> {
  viewer = courier.as_viewer()
  tx.all<Int>("""
    with recursive visit (place_id, portion_id) as (
      select unnest((select {bag_ids + other_ids}::bigint[])), 0::bigint
      union all
      select next.* from visit as wanted, lateral (
        select place_id, portion_id from {access.stays(viewer)}
        where place_id = {by_place.wanted} and portion_id >= (
          select id from {access.portions(viewer)}
          where state = 'open' and id > wanted.portion_id order by id limit 1)
        order by place_id, portion_id limit 1) as next)
    select id from {locations(courier)}
    where id = any(array(select portion_id from visit)) and id <> all({except})
      and (place_id = any({bag_ids})
        or (place_id = any({other_ids}) and (due_at is null or due_at <= {times.moment(now)})))
    order by id limit {limit}
    """)
}
