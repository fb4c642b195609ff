// Couriers record where goods have gone. These are reports of what has happened, so none is refused
// for the goods' exposure.
import error
import json { Json }
import server/db { Tx }
import server/http { Created }
import server/verbs { Verbs }
import ./access { Courier }
import ./custody
import ./places
import ./times
import ./tracking { Ids, PortionViews }
import ./records

pub fn add_routes(edit router: http.Router<Text>) {
  router.change("POST /handoffs", hand_off)
  router.change("POST /deliveries", deliver)
  router.change("POST /discards", discard)
}

// With no `place_id`, the goods are in no recorded place. `left_at` is when they left their last
// place, if that was a while ago. It may be before they were split or mixed.
data Handoff is Json { portions: Ids, place_id: Int? = none, left_at: Moment? = none }

// An arrival counts from when it's recorded. One that was backdated could give used minutes back.
fn hand_off(courier: Courier, edit tx: Tx, handoff: Handoff) -> Created<PortionViews> {
  // The goods are put in that place and no other, and all the time since they left is unaccounted
  // for.
  claim before custody.arrive(_, _, portion, place) {
    place == handoff.place_id
      and if handoff.left_at is some(left) and left.seconds() < portion.now {
        any custody.lose_track(_, _, lost, since) returned _ {
          lost.id == portion.id and since == left.seconds()
        }
      }
  }

  // A handoff that's accepted leaves nothing behind.
  claim if succeeds {
    every id in handoff.portions {
      any custody.arrive(_, _, portion, _) returned _ { portion.id == id }
    }
  }

  if handoff.place_id is some(id) { _ = places.find(edit tx, id) }
  now = times.now(edit tx)
  for portion in tracking.open_portions(edit tx, courier, handoff.portions, now) {
    left = times.past_or_now("left_at", handoff.left_at, portion.now)
    if left < portion.last_handoff {
      fail error.conflict(
        "portion {portion.id} has a later record, at {times.moment(portion.last_handoff)}",
        code: "out_of_order",
      )
    }

    if left < portion.now { custody.lose_track(edit tx, courier, portion, since: left) }
    custody.arrive(edit tx, courier, portion, handoff.place_id)
  }

  Created(tracking.views(edit tx, courier, handoff.portions, now))
}

data Ending is Json { portions: Ids }

fn deliver(courier: Courier, edit tx: Tx, ending: Ending) -> Created<PortionViews> {
  Created(end_all(edit tx, courier, ending.portions, :delivered))
}

fn discard(courier: Courier, edit tx: Tx, ending: Ending) -> Created<PortionViews> {
  Created(end_all(edit tx, courier, ending.portions, :discarded))
}

fn end_all(edit tx: Tx, courier: Courier, ids: [Int], state: records.State) -> PortionViews {
  now = times.now(edit tx)
  for portion in tracking.open_portions(edit tx, courier, ids, now) {
    custody.end(edit tx, courier, portion, state)
  }

  tracking.views(edit tx, courier, ids, now)
}
