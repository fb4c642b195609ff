// Every write to a portion's history. Each is dated by the portion's own `now`, apart from losing
// track of it, which can only add warm time. no_refunds.stet relies on that.
import server/db { Tx }
import ./access { Courier }
import ./cooling { Instant }
import ./exposure { Stay }
import ./times
import ./tracking { Standing, State }

pub fn arrive(edit tx: Tx, courier: Courier, portion: Standing, place: Int?) {
  add_stay(edit tx, courier, portion, Stay { place, since: portion.now })
}

pub fn lose_track(edit tx: Tx, courier: Courier, portion: Standing, since: Instant) {
  add_stay(edit tx, courier, portion, Stay { place: none, since })
}

pub fn end(edit tx: Tx, courier: Courier, portion: Standing, state: State) {
  tx.must_change("""
    update {access.editable_portions(courier)}
    set state = {state}, ends_at = {times.moment(portion.now)}, ended_by = {courier.id}
    where id = {portion.id}
    """)
}

fn add_stay(edit tx: Tx, courier: Courier, portion: Standing, stay: Stay) {
  tx.execute("""
    insert into {access.editable_stays(courier)}
      (consignment_id, portion_id, place_id, since, filed_at, filed_by)
    values
      ({portion.consignment_id}, {portion.id}, {stay.place}, {times.moment(stay.since)},
       {times.moment(portion.now)}, {courier.id})
    """)
}
