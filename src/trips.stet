// A trip puts portions in a van or a bag, and sets off now. It's refused unless all of them can
// tolerate it.
import error
import json { Json }
import server/db { Tx }
import server/http { Created }
import server/verbs { Verbs }
import ./access { Courier }
import ./cooling { count_warm }
import ./custody
import ./places { Minutes }
import ./reports { Outlook }
import ./timeline
import ./times
import ./tracking { PortionIds, PortionViews, Standing }

pub fn add_routes(edit router: http.Router<Text>) { router.change("POST /trips", start_trip) }

data NewTrip is Json { portions: PortionIds, carrier_id: Int, minutes: Minutes }

// Whether the goods would still be within their allowance at the end of the trip.
spec fn fits(portion: Standing, carrier: Outlook, minutes: Int) -> Bool {
  portion.now >= carrier.now
    and portion.allowance.used_seconds
        + count_warm(carrier.log_from(portion.now), portion.now, portion.now + minutes * 60)
      <= portion.allowance.minutes * 60
}

fn start_trip(courier: Courier, edit tx: Tx, trip: NewTrip) -> Created<PortionViews> {
  // It looks up the carrier and the portions that were asked for.
  claim before places.carrier_outlook(_, id, _) { id == trip.carrier_id }
  claim before tracking.open_portions(_, _, ids, _) { ids == trip.portions }

  // Nothing sets off but those, in that carrier and for that long, and only if it fits.
  claim before custody.depart(_, _, portion, carrier, due) {
    trip.portions.has(portion.id)
      and carrier.place_id == trip.carrier_id
      and due == portion.now + trip.minutes * 60
      and fits(portion, carrier, trip.minutes)
  }

  // A trip that's accepted leaves nothing behind.
  claim if succeeds {
    every id in trip.portions {
      any custody.depart(_, _, portion, _, _) returned _ { portion.id == id }
    }
  }

  // Unless a lookup or the database fails, it's only refused for a portion that doesn't fit.
  claim if fails {
    times.now failed _
      or places.carrier_outlook failed _
      or tracking.open_portions failed _
      or tracking.views failed _
      or any places.carrier_outlook(_, _, _) returned carrier {
        any tracking.open_portions(_, _, _, _) returned portions {
          any portion in portions { not fits(portion, carrier, trip.minutes) }
        }
      }
  }

  clock = times.now(edit tx)
  carrier = places.carrier_outlook(edit tx, trip.carrier_id, clock)
  for portion in tracking.open_portions(edit tx, courier, trip.portions, carrier.now) {
    (log, due) = (carrier.log_from(portion.now), portion.now + trip.minutes * 60)

    // Failing rolls back the portions that were already loaded.
    if not portion.allowance.tolerates(log, [], portion.now, due) {
      fail refusal(portion, timeline.warm_seconds(log, portion.now, due))
    }

    custody.depart(edit tx, courier, portion, carrier, due)
  }

  Created(tracking.views(edit tx, courier, trip.portions, carrier.now))
}

fn refusal(portion: Standing, warm_seconds: Int) -> error.Error {
  if portion.allowance.is_exceeded() {
    return error.conflict(
      "portion {portion.id} is already over its allowance",
      code: "over_allowance",
    )
  }

  (needed, left) = (warm_seconds.ceil_div(60), portion.allowance.remaining_minutes())
  error.conflict(
    "the trip needs {needed} warm minutes, and portion {portion.id} has {left} left",
    code: "trip_too_warm",
  )
}
