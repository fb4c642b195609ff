// The depots, vans and bags that goods pass through.
import error
import json { Json }
import sql { Row }
import server/db { Tx }
import server/http { Created }
import server/row_ids { Id }
import server/verbs { Verbs }
import ./access { Dispatcher, Places }

pub fn add_routes(edit router: http.Router<Text>) { router.change("POST /places", add_place) }

pub type Kind = cold_depot | warm_depot | refrigerated_van | plain_van | bag
pub Kind is Json
pub Kind is Row

type Name = Text where 1 <= it.char_count() <= 100

// Up to a year.
pub type Minutes = Int where 1 <= it <= 525_600

// `pack_minutes` is how long fresh cold packs keep a bag cold.
pub data Place is Json, Row { id: Id<Places>, name: Text, kind: Kind, pack_minutes: Minutes? }

data NewPlace is Json { name: Name, kind: Kind, pack_minutes: Minutes? = none }

fn add_place(dispatcher: Dispatcher, edit tx: Tx, new: NewPlace) -> Created<Place> {
  if (new.kind == :bag) != (new.pack_minutes is not none) {
    fail error.with_field(
      error.bad_request("is needed for a bag, and only for a bag"),
      "pack_minutes",
    )
  }

  place = tx.execute_one<Place>("""
    insert into {access.editable_places(dispatcher)} (name, kind, pack_minutes)
    values ({new.name}, {new.kind}, {new.pack_minutes})
    on conflict (name) do nothing returning *
    """)
    else fail error.conflict("another place has that name", code: "name_taken")

  Created(place)
}
