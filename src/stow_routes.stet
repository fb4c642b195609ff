// Couriers record which depot or van a bag is inside.
import error
import json { Json }
import server/db { Tx }
import server/http
import server/verbs { Verbs }
import ./access { Courier }
import ./bodies { MayBeEmpty }
import ./places
import ./stowage { Stow }
import ./stows
import ./times
import ./views { PlaceView }

pub fn add_routes(edit router: http.Router<Text>) {
  router.change("POST /places/:id/stow", stow_bag)
}

// With no `place_id`, the bag is inside nothing. `left_at` is when it left its last place, if that
// was a while ago.
data NewStow is Json { place_id: Int? = none, left_at: Moment? = none }

// A stow counts from when it's recorded. It never looks at the goods, so they can't get it refused.
fn stow_bag(courier: Courier, edit tx: Tx, id: Int, body: MayBeEmpty<NewStow>) -> PlaceView {
  // The bag is put in that place and no other, and it was inside nothing for all the time since it
  // left.
  claim if succeeds {
    any MayBeEmpty<NewStow>.fields(_, _) returned new {
      any stows.file(_, _, bag, stow, now) returned _ {
        bag == id
          and stow == Stow { inside: new.place_id, since: now }
          and if new.left_at is some(left) and left.seconds() < now {
            any stows.file(_, _, same, out, _) returned _ {
              same == id and out == Stow { inside: none, since: left.seconds() }
            }
          }
      }
    }
  }

  claim before stows.file(_, _, bag, stow, filed) {
    bag == id
      and (any times.read_clock(_) returned clock { clock <= filed })
      and any MayBeEmpty<NewStow>.fields(_, _) returned new {
        stow == Stow { inside: new.place_id, since: filed }
          or (stow.inside is none and new.left_at?.seconds() == stow.since and stow.since < filed)
      }
  }

  new = body.fields()
  bag = places.find_bag(edit tx, id)
  if new.place_id is some(place) { places.check_holds_bags(edit tx, place) }

  (clock, last) = (times.read_clock(edit tx), stows.last_time(edit tx, id))
  now = max(clock, last else clock)
  left = times.past_or_now("left_at", new.left_at, now)
  if last is some(stowed) and left < stowed {
    fail error.conflict("it was stowed later, at {times.moment(stowed)}", code: "out_of_order")
  }

  if left < now {
    stows.file(edit tx, courier, id, Stow { inside: none, since: left }, now)
  }

  stows.file(edit tx, courier, id, Stow { inside: new.place_id, since: now }, now)
  views.of_place(edit tx, bag, clock)
}
