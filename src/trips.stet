// A trip puts portions in a van or a bag, and sets off now. It's refused unless all of them can
// tolerate it.
import error
import json { Json }
import server/db { Tx }
import server/http { Created }
import server/verbs { Verbs }
import ./access { Courier }
import ./cooling
import ./custody
import ./places { Minutes }
import ./times
import ./tracking { PortionIds, PortionViews, Standing }

pub fn add_routes(edit router: http.Router<Text>) { router.change("POST /trips", start_trip) }

data NewTrip is Json { portions: PortionIds, carrier_id: Int, minutes: Minutes }

fn start_trip(courier: Courier, edit tx: Tx, trip: NewTrip) -> Created<PortionViews> {
  clock = times.now(edit tx)
  carrier = places.carrier_outlook(edit tx, trip.carrier_id, clock)
  for portion in tracking.open_portions(edit tx, courier, trip.portions, carrier.now) {
    (log, due) = (carrier.log_from(portion.now), portion.now + trip.minutes * 60)

    // Failing rolls back the portions that were already loaded.
    if not portion.allowance.tolerates(log, portion.now, due) {
      fail refusal(portion, cooling.warm_seconds(log, portion.now, due))
    }

    custody.depart(edit tx, courier, portion, carrier, due)
  }

  Created(tracking.views(edit tx, courier, trip.portions, carrier.now))
}

fn refusal(portion: Standing, warm_seconds: Int) -> error.Error {
  if portion.allowance.is_exceeded() {
    return error.conflict(
      "portion {portion.id} is already over its allowance",
      code: "over_allowance",
    )
  }

  (needed, left) = (warm_seconds.ceil_div(60), portion.allowance.remaining_minutes())
  error.conflict(
    "the trip needs {needed} warm minutes, and portion {portion.id} has {left} left",
    code: "trip_too_warm",
  )
}
