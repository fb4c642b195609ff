// The depots, vans and bags that goods pass through, what couriers report about their cooling, and
// where they stow bags.
import error
import json { Json }
import sql { Row }
import server/db { Page, Tx }
import server/http { Created }
import server/owned
import server/row_ids { Id }
import server/verbs { Verbs }
import ./access { Courier, Dispatcher, Places }
import ./bodies
import ./cooling { Condition, Instant, Report }
import ./reports { Outlook }
import ./stowage { Stow }
import ./stows
import ./times

pub fn add_routes(edit router: http.Router<Text>) {
  router.change("POST /places", add_place)
  router.query("GET /places", list_places)
  router.query("GET /places/:id", show_place)
  router.change("POST /places/:id/cold-packs", load_packs)
  router.change("POST /places/:id/failure", report_failure)
  router.change("POST /places/:id/repair", report_repair)
  router.change("POST /places/:id/stow", stow_bag)
}

pub table Kind     | has_cooler: Bool | travels: Bool {
  cold_depot       | true             | false
  warm_depot       | false            | false
  refrigerated_van | true             | true
  plain_van        | false            | true
  bag              | false            | true
}

pub Kind is Json
pub Kind is Row

type Name = Text where 1 <= it.char_count() <= 100

// Up to a year.
pub type Minutes = Int where 1 <= it <= 525_600

// `pack_minutes` is how long fresh cold packs keep a bag cold.
pub data Place is Row { id: Id<Places>, name: Text, kind: Kind, pack_minutes: Minutes? }

pub fn find(edit tx: Tx, id: Int) -> Place {
  tx.find<Place>(access.places(), id) else fail error.not_found("there's no place {id}")
}

// Makes this transaction run again if a report or a stow of one of these places is saved before it
// is. Otherwise that would count as coming later, though a read may already have shown it. Those
// all `find` their place, so rewriting its row is enough for the database to see a conflict.
pub fn yield_to_news(edit tx: Tx, courier: Courier, ids: [Int]) {
  tx.execute("update {access.touchable_places(courier)} set kind = kind where id = any({ids})")
}

// The outlook of a van or a bag.
pub fn carrier_outlook(edit tx: Tx, id: Int, now: Instant) -> Outlook {
  claim if fails {
    find failed _
      or reports.outlook failed _
      or any find(_, _) returned place { place.kind is :cold_depot | :warm_depot }
  }

  if not find(edit tx, id).kind.travels {
    fail error.conflict("place {id} isn't a van or a bag", code: "not_a_carrier")
  }

  reports.outlook(edit tx, id, now)
}

pub fn find_bag(edit tx: Tx, id: Int) -> Place {
  claim if fails {
    find failed _ or any find(_, _) returned place { place.kind != :bag }
  }

  place = find(edit tx, id)
  if place.kind != :bag {
    fail error.conflict("place {id} isn't a bag", code: "not_a_bag")
  }

  place
}

pub fn bags_among(edit tx: Tx, ids: [Int]) -> List<Int> {
  tx.all<Int>("select id from {access.places()} where id = any({ids}) and kind = {Kind.bag}")
}

// Fails unless a bag can be stowed in this place.
pub fn check_holds_bags(edit tx: Tx, id: Int) {
  claim if fails {
    find failed _ or any find(_, _) returned place { place.kind == :bag }
  }

  if find(edit tx, id).kind == :bag {
    fail error.conflict("place {id} is a bag, so it can't hold one", code: "bag_in_bag")
  }
}

data PlaceView is Json {
  id: Id<Places>,
  name: Text,
  kind: Kind,
  pack_minutes: Minutes?,
  condition: Condition,
  packs_wear_out_at: Moment?,
  inside_id: Int?,
}

fn view(edit tx: Tx, place: Place, now: Instant) -> PlaceView {
  outlook = reports.outlook(edit tx, place.id.value, now)
  log = outlook.log_from(outlook.now)
  PlaceView {
    id: place.id,
    name: place.name,
    kind: place.kind,
    pack_minutes: place.pack_minutes,
    condition: cooling.condition(log, outlook.now),
    packs_wear_out_at: if log.last()?.event is some(:packs_loaded(worn_out_at)) {
      times.moment(worn_out_at)
    } else {
      none
    },
    inside_id: if place.kind == :bag { stows.inside(edit tx, place.id.value) } else { none },
  }
}

data NewPlace is Json { name: Name, kind: Kind, pack_minutes: Minutes? = none }

fn add_place(dispatcher: Dispatcher, edit tx: Tx, new: NewPlace) -> Created<PlaceView> {
  if (new.kind == :bag) != (new.pack_minutes is not none) {
    fail error.with_field(
      error.bad_request("is needed for a bag, and only for a bag"),
      "pack_minutes",
    )
  }

  place = tx.execute_one<Place>("""
    insert into {access.editable_places(dispatcher)} (name, kind, pack_minutes)
    values ({new.name}, {new.kind}, {new.pack_minutes})
    on conflict (name) do nothing returning *
    """)
    else fail error.conflict("another place has that name", code: "name_taken")

  now = times.now(edit tx)
  if place.kind.has_cooler {
    running = Report { since: now, event: :cooler_running }
    reports.file(edit tx, dispatcher.as_courier(), place.id.value, running, now)
  }

  Created(view(edit tx, place, now))
}

fn list_places(_: Courier, edit tx: Tx, paging: owned.Wanted<100>) -> Page<PlaceView> {
  now = times.now(edit tx)
  page = tx.page<Place>(access.places(), "id", paging.page())
  Page { items: page.items.map(place => view(edit tx, place, now)), next: page.next }
}

fn show_place(_: Courier, edit tx: Tx, id: Int) -> PlaceView {
  place = find(edit tx, id)
  view(edit tx, place, times.now(edit tx))
}

// Files the report that `make` returns for this place, its time and the clock's. The place's time
// is later if the clock has been set back, so anything that makes the goods warm goes by the clock.
fn file_report(
  edit tx: Tx,
  courier: Courier,
  id: Int,
  make: pure fn(Place, Instant, Instant) -> Report fails error.Error,
) -> PlaceView {
  place = find(edit tx, id)
  clock = times.now(edit tx)
  now = reports.outlook(edit tx, id, clock).now
  reports.file(edit tx, courier, id, make(place, now, clock), now)
  view(edit tx, place, now)
}

// `since` is when they went in, if that was a while ago.
data Packs is Json { since: Moment? = none }

// Packs are only cold from when they're recorded. Any earlier could give used minutes back.
fn load_packs(courier: Courier, edit tx: Tx, id: Int, body: http.Body) -> PlaceView {
  // Packs are credited with just as long as this bag's last, from when they went in. That's never
  // later than the clock.
  claim before reports.file(_, _, place_id, report, _) {
    place_id == id and any find(_, found_id) returned place {
      found_id == id
        and place.pack_minutes is some(minutes)
        and report.event is :packs_loaded(worn_out_at)
        and any read_packs(_) returned packs {
          any times.now(_) returned clock {
            worn_out_at == (packs.since?.seconds() else clock) + minutes * 60
              and worn_out_at <= clock + minutes * 60
          }
        }
    }
  }

  // Late packs have some cold left, and never end a failure that came after them.
  claim before reports.file(_, _, _, report, _) {
    any read_packs(_) returned packs {
      packs.since is none
        or (report.event is :packs_loaded(worn_out_at)
          and report.since < worn_out_at
          and any reports.has_failed_after(_, place_id, since) returned has_failed {
            place_id == id and packs.since?.seconds() == since and not has_failed
          })
    }
  }

  packs = read_packs(body)
  has_failed = packs.since is some(since) and reports.has_failed_after(edit tx, id, since.seconds())
  file_report(edit tx, courier, id, (place, now, clock) => {
    minutes = place.pack_minutes else fail error.conflict("it isn't a bag", code: "not_a_bag")
    worn_out_at = times.past_or_now("since", packs.since, clock) + minutes * 60
    if packs.since is not none and worn_out_at <= now {
      fail error.conflict("they wore out at {times.moment(worn_out_at)}", code: "packs_worn_out")
    }

    if has_failed {
      fail error.conflict("the bag has failed since they went in", code: "out_of_order")
    }

    Report { since: now, event: :packs_loaded(worn_out_at) }
  })
}

// The body may be empty.
fn read_packs(body: http.Body) -> Packs {
  if body.bytes.is_empty() { return Packs {} }
  json.decode_strict<Packs>(body.bytes) catch e {
    fail e.copy_path_to(error.bad_request("this route only takes `since`, which is a time"))
  }
}

// With no `until`, the cooling is still out.
data Failure is Json { since: Moment? = none, until: Moment? = none }

// A bag can fail too, as when it's torn. It's then warm until it has fresh packs.
fn report_failure(courier: Courier, edit tx: Tx, id: Int, failure: Failure) -> PlaceView {
  // No second is taken for cold once the courier says that it wasn't. With no `since`, that's now.
  // The failure only has an end if the courier gives one.
  claim before reports.file(_, _, place_id, report, _) {
    place_id == id
      and match failure.until {
        none => report.event is :failure
        some(until) => report.event == :outage(until.seconds()) and failure.since is not none
      }
      and any times.now(_) returned clock {
        report.since == (failure.since?.seconds() else clock)
          and report.since >= clock - 365 * 86_400
      }
  }

  file_report(edit tx, courier, id, (place, now, clock) => {
    if not place.kind.has_cooler and place.kind != :bag { fail no_cooler() }
    since = times.past_or_now("since", failure.since else times.moment(clock), now)
    times.check_recent("since", since, clock)
    if failure.until is none { return Report { since, event: :failure } }

    until = times.past_or_now("until", failure.until, now)
    if failure.since is none or until <= since {
      fail error.with_field(error.bad_request("needs a `since` that's before it"), "until")
    }

    Report { since, event: :outage(until) }
  })
}

fn report_repair(courier: Courier, edit tx: Tx, id: Int, body: http.Body) -> PlaceView {
  // A bag or a plain van is never given a cooler that runs for good.
  claim before reports.file(_, _, place_id, _, _) {
    place_id == id and any find(_, found_id) returned place {
      found_id == id and place.kind is :cold_depot | :refrigerated_van
    }
  }

  bodies.refuse_fields(body)
  file_report(edit tx, courier, id, (place, now, _) => {
    if not place.kind.has_cooler { fail no_cooler() }
    Report { since: now, event: :cooler_running }
  })
}

fn no_cooler() -> error.Error { error.conflict("it has no cooler", code: "no_cooler") }

// With no `place_id`, the bag is inside nothing. `left_at` is when it left its last place, if that
// was a while ago.
data NewStow is Json { place_id: Int? = none, left_at: Moment? = none }

// A stow counts from when it's recorded. It never looks at the goods, so they can't get it refused.
fn stow_bag(
  courier: Courier,
  edit tx: Tx,
  id: Int,
  body: http.Body,
  fields: http.Later<NewStow>,
) -> PlaceView {
  // The bag is put in that place and no other, and it was inside nothing for all the time since it
  // left.
  claim if succeeds {
    any read_stow(_, _) returned new {
      any stows.file(_, _, bag, stow, now) returned _ {
        bag == id
          and stow == Stow { inside: new.place_id, since: now }
          and if new.left_at is some(left) and left.seconds() < now {
            any stows.file(_, _, same, out, _) returned _ {
              same == id and out == Stow { inside: none, since: left.seconds() }
            }
          }
      }
    }
  }

  claim before stows.file(_, _, bag, stow, filed) {
    bag == id
      and (any times.now(_) returned clock { clock <= filed })
      and any read_stow(_, _) returned new {
        stow == Stow { inside: new.place_id, since: filed }
          or (stow.inside is none and new.left_at?.seconds() == stow.since and stow.since < filed)
      }
  }

  new = read_stow(body, fields)
  bag = find_bag(edit tx, id)
  if new.place_id is some(place) { check_holds_bags(edit tx, place) }

  (clock, last) = (times.now(edit tx), stows.last_time(edit tx, id))
  now = max(clock, last else clock)
  left = times.past_or_now("left_at", new.left_at, now)
  if last is some(stowed) and left < stowed {
    fail error.conflict("it was stowed later, at {times.moment(stowed)}", code: "out_of_order")
  }

  if left < now {
    stows.file(edit tx, courier, id, Stow { inside: none, since: left }, now)
  }

  stows.file(edit tx, courier, id, Stow { inside: new.place_id, since: now }, now)
  view(edit tx, bag, clock)
}

// The body may be empty.
fn read_stow(body: http.Body, fields: http.Later<NewStow>) -> NewStow {
  if body.bytes.is_empty() { NewStow {} } else { fields.read() }
}
