// Exposure is counted in whole seconds, by the database's clock, which every copy of the server
// shares.
//
// `clock` is always that clock's reading. `now` is the present for one consignment, place or trip,
// which is later if the clock has been set back behind its records. A function that works out a
// `now` takes the `earliest` that it may be, and a write takes the `now` when it's `filed`.
import error
import server/db { Tx }
import server/row
import ./cooling { Instant }

pub fn read_clock(edit tx: Tx) -> Instant { row.required(tx.one<Moment>("select now()")).seconds() }

pub fn moment(instant: Instant) -> Moment { Moment.from_seconds(instant) }

// The time that a request gives for something that has already happened, which is now by default.
pub fn past_or_now(field: Str, given: Moment?, now: Instant) -> Instant {
  instant = given?.seconds() else now
  if instant > now {
    fail error.with_field(error.bad_request("can't be in the future"), field)
  }

  instant
}

// For bad news that no earlier record limits. Some clients send year 1 or 1970 for a time that
// isn't set, and the minutes that it charged could never be given back.
pub fn check_recent(field: Str, instant: Instant, clock: Instant) {
  claim fails == (clock - instant > 525_600 * 60)

  if instant < clock - (24h * 365).seconds() {
    fail error.with_field(error.bad_request("can't be more than 365 days ago"), field)
  }
}
