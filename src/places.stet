// The depots, vans and bags that goods pass through.
import error
import json { Json }
import sql { Row }
import server/db { Tx }
import server/row_ids { Id }
import ./access { Courier, Places }
import ./cooling { Instant }
import ./reports { Outlook }

pub table Kind     | has_cooler: Bool | travels: Bool {
  cold_depot       | true             | false
  warm_depot       | false            | false
  refrigerated_van | true             | true
  plain_van        | false            | true
  bag              | false            | true
}

pub Kind is Json
pub Kind is Row

// Up to a year.
pub type Minutes = Int where 1 <= it <= 525_600

// `pack_minutes` is how long fresh cold packs keep a bag cold.
pub data Place is Row { id: Id<Places>, name: Text, kind: Kind, pack_minutes: Minutes? }

pub fn find(edit tx: Tx, id: Int) -> Place {
  tx.find<Place>(access.places(), id) else fail error.not_found("there's no place {id}")
}

// Makes this transaction run again if a report or a stow of one of these places is saved before it
// is. Otherwise that would count as coming later, though a read may already have shown it. Those
// all `find` their place, so rewriting its row is enough for the database to see a conflict.
pub fn yield_to_news(edit tx: Tx, courier: Courier, ids: [Int]) {
  tx.execute("update {access.touchable_places(courier)} set kind = kind where id = any({ids})")
}

// The outlook of a van or a bag.
pub fn carrier_outlook(edit tx: Tx, id: Int, clock: Instant) -> Outlook {
  claim if fails {
    find failed _
      or reports.outlook failed _
      or any find(_, _) returned place { place.kind is :cold_depot | :warm_depot }
  }

  if not find(edit tx, id).kind.travels {
    fail error.conflict("place {id} isn't a van or a bag", code: "not_a_carrier")
  }

  reports.outlook(edit tx, id, clock)
}

pub fn find_bag(edit tx: Tx, id: Int) -> Place {
  claim if fails {
    find failed _ or any find(_, _) returned place { place.kind != :bag }
  }

  place = find(edit tx, id)
  if place.kind != :bag {
    fail error.conflict("place {id} isn't a bag", code: "not_a_bag")
  }

  place
}

pub fn bags_among(edit tx: Tx, ids: [Int]) -> List<Int> {
  tx.all<Int>("select id from {access.places()} where id = any({ids}) and kind = {Kind.bag}")
}

// Fails unless a bag can be stowed in this place.
pub fn check_holds_bags(edit tx: Tx, id: Int) {
  claim if fails {
    find failed _ or any find(_, _) returned place { place.kind == :bag }
  }

  if find(edit tx, id).kind == :bag {
    fail error.conflict("place {id} is a bag, so it can't hold one", code: "bag_in_bag")
  }
}
