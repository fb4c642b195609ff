// Couriers record where goods have gone. These are reports of what has happened, so none is refused
// for the goods' exposure, unless it would give some of that back.
import error
import json { Json }
import server/db { Tx }
import server/http { Created }
import server/verbs { Verbs }
import ./access { Courier }
import ./bodies { Ids }
import ./cooling { Instant }
import ./custody { was_cold_since }
import ./places
import ./reports
import ./times
import ./tracking { Standing }
import ./trimming { Span, Spans, takes_in }
import ./views { PortionViews }
import ./warmth { count_warm_in }

pub fn add_routes(edit router: http.Router<Text>) {
  router.change("POST /handoffs", hand_off)
  router.change("POST /deliveries", deliver)
  router.change("POST /discards", discard)
}

// With no `place_id`, the goods are in no recorded place. `left_at` is when they left their last
// place, if that was a while ago. It may be before they were split or mixed.
data Handoff is Json { portions: Ids, place_id: Int? = none, left_at: Moment? = none }

// An arrival counts from when it's recorded. One that was backdated could give used minutes back.
fn hand_off(courier: Courier, edit tx: Tx, handoff: Handoff) -> Created<PortionViews> {
  // The goods are put in that place and no other, and all the time since they left is unaccounted
  // for.
  claim before custody.arrive(_, _, portion, place) {
    place == handoff.place_id
      and if handoff.left_at is some(left) and left.seconds() < portion.now {
        any custody.lose_track(_, _, lost, since) returned _ {
          lost.id == portion.id and since == left.seconds()
        }
      }
  }

  // A handoff that's accepted leaves nothing behind.
  claim if succeeds {
    every id in handoff.portions {
      any custody.arrive(_, _, portion, _) returned _ { portion.id == id }
    }
  }

  if handoff.place_id is some(id) { _ = places.find(edit tx, id) }
  clock = times.read_clock(edit tx)
  for portion in tracking.open_portions(edit tx, courier, handoff.portions, clock) {
    left = times.past_or_now("left_at", handoff.left_at, portion.now)
    if left < portion.last_handoff { fail out_of_order(portion, portion.last_handoff) }
    if left < portion.now { custody.lose_track(edit tx, courier, portion, since: left) }
    custody.arrive(edit tx, courier, portion, handoff.place_id)
  }

  Created(views.of_portions(edit tx, courier, handoff.portions, clock))
}

// `delivered_at` is when they were all handed over, if that was a while ago.
data Delivery is Json { portions: Ids, delivered_at: Moment? = none }

fn deliver(courier: Courier, edit tx: Tx, delivery: Delivery) -> Created<PortionViews> {
  // Only the goods that it names are delivered, at the very second that it gives, or else now.
  claim before custody.end(_, _, portion, state, ends) {
    delivery.portions.has(portion.id)
      and state == :delivered
      and ends == (delivery.delivered_at?.seconds() else portion.now)
  }

  // A delivery that's accepted leaves nothing behind.
  claim if succeeds {
    every id in delivery.portions {
      any custody.end(_, _, portion, _, _) returned _ { portion.id == id }
    }
  }

  clock = times.read_clock(edit tx)
  portions = tracking.open_portions(edit tx, courier, delivery.portions, clock)
  if delivery.delivered_at is some(given) {
    check_order(portions, given)
    check_cold_since(edit tx, courier, portions, given.seconds())
  }

  for portion in portions {
    ends = delivery.delivered_at?.seconds() else portion.now
    custody.end(edit tx, courier, portion, :delivered, ends)
  }

  Created(views.of_portions(edit tx, courier, delivery.portions, clock))
}

// A portion's stay dates from its latest handoff or trip, or else from when it began.
fn check_order(portions: [Standing], given: Moment) {
  claim succeeds
    == every portion in portions { portion.stay.since <= given.seconds() <= portion.now }

  for portion in portions {
    if times.past_or_now("delivered_at", given, portion.now) < portion.stay.since {
      fail out_of_order(portion, portion.stay.since)
    }
  }
}

// A journey that ended before a warm second would give that second back.
fn check_cold_since(edit tx: Tx, courier: Courier, portions: [Standing], since: Instant) {
  proved require every portion in portions { portion.stay.since <= since <= portion.now }
  claim if succeeds {
    any reports.excerpt(_, _) returned excerpt {
      every portion in portions { was_cold_since(portion, since, excerpt) }
    }
  }

  // Unless the database fails, it's only refused for a warm second.
  claim if fails {
    reports.excerpt failed _ or any reports.excerpt(_, _) returned excerpt {
      any portion in portions {
        count_warm_in(excerpt.logs, portion.stay.place, since, portion.now) > 0
      }
    }
  }

  var spans = Spans()
  for at, portion in portions {
    invariant every earlier in portions[..at] {
      takes_in(spans, earlier.stay.place, since, earlier.now)
    }

    place = portion.stay.place else continue
    trimming.widen(edit spans, place, Span { from: since, until: portion.now })
  }

  excerpt = reports.excerpt(edit tx, spans)
  for portion in portions {
    warm = excerpt.logs.warm_seconds(portion.stay.place, since, portion.now)
    if warm > 0 {
      fail error.conflict(
        "portion {portion.id} has been warm for {warm} s since then, which can't be given back",
        code: "already_charged",
      )
    }
  }

  places.yield_to_news(edit tx, courier, excerpt.log_spans.keys())
}

fn out_of_order(portion: Standing, later: Instant) -> error.Error {
  error.conflict(
    "portion {portion.id} has a later record, at {times.moment(later)}",
    code: "out_of_order",
  )
}

data Discard is Json { portions: Ids }

fn discard(courier: Courier, edit tx: Tx, request: Discard) -> Created<PortionViews> {
  clock = times.read_clock(edit tx)
  for portion in tracking.open_portions(edit tx, courier, request.portions, clock) {
    custody.end(edit tx, courier, portion, :discarded, portion.now)
  }

  Created(views.of_portions(edit tx, courier, request.portions, clock))
}
