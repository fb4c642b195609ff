// Tells dispatchers which goods need a refrigerated van.
import format { Flat }
import json { Json }
import sql { Rows }
import server/db { Page, Tx }
import server/http
import server/owned
import server/verbs { Verbs }
import ./access { Dispatcher, Portions }
import ./allowance { Verdict }
import ./cooling { Instant, Report }
import ./locating { Location }
import ./places { Minutes }
import ./reports
import ./times
import ./tracking { Standing }
import ./trimming { Span }
import ./views { PortionView }

pub fn add_routes(edit router: http.Router<Text>) {
  router.query("GET /dispatch/next-trip", judge_next_trip)
  router.query("GET /dispatch/under-way", judge_trips_under_way)
}

type Paging = owned.Wanted<100>
data Advice is Json { portion: Flat<PortionView>, verdict: Verdict }

// With no `carrier_id`, the trip has no cooling. `place_id` picks the portions that are there now,
// loose or in a bag. With `in_bags`, those that are in a bag would stay in it.
data NextTrip is http.Query {
  minutes: Minutes,
  carrier_id: Int? = none,
  place_id: Int? = none,
  in_bags: Bool = false,
}

// Judges each open portion on a trip that would set off now.
fn judge_next_trip(
  dispatcher: Dispatcher,
  edit tx: Tx,
  trip: NextTrip,
  paging: Paging,
) -> Page<Advice> {
  clock = times.read_clock(edit tx)
  carrier = trip.carrier_id.map(id => places.carrier_outlook(edit tx, id, clock))
  if trip.in_bags and trip.carrier_id is some(id) { places.check_holds_bags(edit tx, id) }

  var rows = locating.locations(dispatcher.as_courier())
  if trip.place_id is some(id) {
    _ = places.find(edit tx, id)
    rows = rows.where("(place_id = {id} or inside_id = {id})")
  }

  page = page_of_standings(edit tx, dispatcher, rows, paging, carrier?.now else clock)
  bags = if trip.in_bags {
    places.bags_among(edit tx, page.items.filter_map(portion => portion.stay.place))
  } else {
    []
  }

  items = page.items.map(portion => {
    (now, due) = (portion.now, portion.now + trip.minutes * 60)
    carrier_log = reports.log_or_empty(carrier, now)
    verdict = if portion.stay.place is some(bag) and bags.has(bag) {
      portion.allowance.verdict(log_ahead(edit tx, bag, now, due), carrier_log, now, due)
    } else {
      portion.allowance.verdict(carrier_log, [], now, due)
    }

    Advice { portion: Flat(views.of_portion(portion)), verdict }
  })

  Page { items, next: page.next }
}

// Judges each portion that's on a trip on the rest of that trip, as its place and what that's
// inside now stand.
fn judge_trips_under_way(dispatcher: Dispatcher, edit tx: Tx, paging: Paging) -> Page<Advice> {
  clock = times.read_clock(edit tx)
  rows = locating.locations(dispatcher.as_courier()).where("due_at is not null")
  page = page_of_standings(edit tx, dispatcher, rows, paging, clock)
  items = page.items.map(portion => {
    (some(place_id), some(due)) =
      (portion.stay.place, portion.stay.due) else panic("it's on a trip")
    place = log_ahead(edit tx, place_id, portion.now, due)
    outside = log_ahead(edit tx, portion.inside, portion.now, due)
    Advice {
      portion: Flat(views.of_portion(portion)),
      verdict: portion.allowance.verdict(place, outside, portion.now, due),
    }
  })

  Page { items, next: page.next }
}

// A place's log for some time to come. An `Outlook` is less to read, but only holds from its
// place's latest report on. That does for the next trip's carrier, since the goods are judged from
// then. Any other place is judged from the portion's own `now`, which can be earlier if the clock
// was set back.
fn log_ahead(edit tx: Tx, place: Int?, from: Instant, until: Instant) -> List<Report> {
  id = place else return []
  reports.logs(edit tx, Map.of_pairs([(id, Span { from, until })])).get(id) else []
}

fn page_of_standings(
  edit tx: Tx,
  dispatcher: Dispatcher,
  rows: Rows<Location>,
  paging: Paging,
  earliest: Instant,
) -> Page<Standing> {
  claim if succeeds {
    every portion in result.items { portion.now >= earliest }
  }

  page = tx.page<Location>(rows, "id", paging.page())
  ids = page.items.map(row => row.id)
  Page {
    items: tracking.open_portions(edit tx, dispatcher.as_courier(), ids, earliest),
    next: page.next,
  }
}
