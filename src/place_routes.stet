// Dispatchers add places, and couriers look them up.
import error
import json { Json }
import server/db { Page, Tx }
import server/http { Created }
import server/owned
import server/verbs { Verbs }
import ./access { Courier, Dispatcher }
import ./bodies { Name }
import ./cooling { Report }
import ./places { Kind, Minutes, Place }
import ./reports
import ./times
import ./views { PlaceView }

pub fn add_routes(edit router: http.Router<Text>) {
  router.change("POST /places", add_place)
  router.query("GET /places", list_places)
  router.query("GET /places/:id", show_place)
}

data NewPlace is Json { name: Name, kind: Kind, pack_minutes: Minutes? = none }

fn add_place(dispatcher: Dispatcher, edit tx: Tx, new: NewPlace) -> Created<PlaceView> {
  if (new.kind == :bag) != (new.pack_minutes is not none) {
    fail error.with_field(
      error.bad_request("is needed for a bag, and only for a bag"),
      "pack_minutes",
    )
  }

  place = tx.execute_one<Place>("""
    insert into {access.editable_places(dispatcher)} (name, kind, pack_minutes)
    values ({new.name}, {new.kind}, {new.pack_minutes})
    on conflict (name) do nothing returning *
    """)
    else fail error.conflict("another place has that name", code: "name_taken")

  clock = times.read_clock(edit tx)
  if place.kind.has_cooler {
    running = Report { since: clock, event: :cooler_running }
    reports.file(edit tx, dispatcher.as_courier(), place.id.value, running, clock)
  }

  Created(views.of_place(edit tx, place, clock))
}

fn list_places(_: Courier, edit tx: Tx, paging: owned.Wanted<100>) -> Page<PlaceView> {
  clock = times.read_clock(edit tx)
  page = tx.page<Place>(access.places(), "id", paging.page())
  Page { items: page.items.map(place => views.of_place(edit tx, place, clock)), next: page.next }
}

fn show_place(_: Courier, edit tx: Tx, id: Int) -> PlaceView {
  place = places.find(edit tx, id)
  views.of_place(edit tx, place, times.read_clock(edit tx))
}
