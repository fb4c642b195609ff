// Couriers report cold packs, failures and repairs.
import error
import json { Json }
import server/db { Tx }
import server/http
import server/verbs { Verbs }
import ./access { Courier }
import ./bodies { MayBeEmpty, NoFields }
import ./cooling { Instant, Report }
import ./places { Place }
import ./reports
import ./times
import ./views { PlaceView }

pub fn add_routes(edit router: http.Router<Text>) {
  router.change("POST /places/:id/cold-packs", load_packs)
  router.change("POST /places/:id/failure", report_failure)
  router.change("POST /places/:id/repair", report_repair)
}

// Files the report that `make` returns for this place, its `now` and the `clock`. The first is
// later if the clock has been set back, so anything that makes the goods warm goes by the clock.
fn file_report(
  edit tx: Tx,
  courier: Courier,
  id: Int,
  make: pure fn(Place, Instant, Instant) -> Report fails error.Error,
) -> PlaceView {
  place = places.find(edit tx, id)
  clock = times.read_clock(edit tx)
  now = reports.outlook(edit tx, id, clock).now
  reports.file(edit tx, courier, id, make(place, now, clock), now)
  views.of_place(edit tx, place, now)
}

// `since` is when they went in, if that was a while ago.
data Packs is Json { since: Moment? = none }

// Packs are only cold from when they're recorded. Any earlier could give used minutes back.
fn load_packs(courier: Courier, edit tx: Tx, id: Int, body: MayBeEmpty<Packs>) -> PlaceView {
  // Packs are credited with just as long as this bag's last, from when they went in. That's never
  // later than the clock.
  claim before reports.file(_, _, place_id, report, _) {
    place_id == id and any places.find(_, found_id) returned place {
      found_id == id
        and place.pack_minutes is some(minutes)
        and report.event is :packs_loaded(worn_out_at)
        and any MayBeEmpty<Packs>.fields(_, _) returned packs {
          any times.read_clock(_) returned clock {
            worn_out_at == (packs.since?.seconds() else clock) + minutes * 60
              and worn_out_at <= clock + minutes * 60
          }
        }
    }
  }

  // Late packs have some cold left, and never end a failure that came after them.
  claim before reports.file(_, _, _, report, _) {
    any MayBeEmpty<Packs>.fields(_, _) returned packs {
      packs.since is none
        or (report.event is :packs_loaded(worn_out_at)
          and report.since < worn_out_at
          and any reports.has_failed_after(_, place_id, since) returned has_failed {
            place_id == id and packs.since?.seconds() == since and not has_failed
          })
    }
  }

  packs = body.fields("this route only takes `since`, which is a time")
  has_failed = packs.since is some(since) and reports.has_failed_after(edit tx, id, since.seconds())
  file_report(edit tx, courier, id, (place, now, clock) => {
    minutes = place.pack_minutes else fail error.conflict("it isn't a bag", code: "not_a_bag")
    worn_out_at = times.past_or_now("since", packs.since, clock) + minutes * 60
    if packs.since is not none and worn_out_at <= now {
      fail error.conflict("they wore out at {times.moment(worn_out_at)}", code: "packs_worn_out")
    }

    if has_failed {
      fail error.conflict("the bag has failed since they went in", code: "out_of_order")
    }

    Report { since: now, event: :packs_loaded(worn_out_at) }
  })
}

// With no `until`, the cooling is still out.
data Failure is Json { since: Moment? = none, until: Moment? = none }

// A bag can fail too, as when it's torn. It's then warm until it has fresh packs.
fn report_failure(courier: Courier, edit tx: Tx, id: Int, failure: Failure) -> PlaceView {
  // No second is taken for cold once the courier says that it wasn't. With no `since`, that's now.
  // The failure only has an end if the courier gives one.
  claim before reports.file(_, _, place_id, report, _) {
    place_id == id
      and match failure.until {
        none => report.event is :failure
        some(until) => report.event == :outage(until.seconds()) and failure.since is not none
      }
      and any times.read_clock(_) returned clock {
        report.since == (failure.since?.seconds() else clock)
          and report.since >= clock - 365 * 86_400
      }
  }

  file_report(edit tx, courier, id, (place, now, clock) => {
    if not place.kind.has_cooler and place.kind != :bag { fail no_cooler() }
    since = times.past_or_now("since", failure.since else times.moment(clock), now)
    times.check_recent("since", since, clock)
    if failure.until is none { return Report { since, event: :failure } }

    until = times.past_or_now("until", failure.until, now)
    if failure.since is none or until <= since {
      fail error.with_field(error.bad_request("needs a `since` that's before it"), "until")
    }

    Report { since, event: :outage(until) }
  })
}

fn report_repair(courier: Courier, edit tx: Tx, id: Int, body: MayBeEmpty<NoFields>) -> PlaceView {
  // A bag or a plain van is never given a cooler that runs for good.
  claim before reports.file(_, _, place_id, _, _) {
    place_id == id and any places.find(_, found_id) returned place {
      found_id == id and place.kind is :cold_depot | :refrigerated_van
    }
  }

  bodies.refuse_fields(body)
  file_report(edit tx, courier, id, (place, now, _) => {
    if not place.kind.has_cooler { fail no_cooler() }
    Report { since: now, event: :cooler_running }
  })
}

fn no_cooler() -> error.Error { error.conflict("it has no cooler", code: "no_cooler") }
