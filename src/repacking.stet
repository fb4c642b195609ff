// Couriers split a portion, or mix several. Either ends the old portions, and begins new ones.
import error
import json { Json }
import server/db { Tx }
import server/http { Created }
import server/verbs { Verbs }
import ./access { Courier }
import ./bodies { Ids }
import ./consignments { Units }
import ./custody
import ./times
import ./tracking
import ./views { PortionViews }

pub fn add_routes(edit router: http.Router<Text>) {
  router.change("POST /splits", split)
  router.change("POST /mixes", mix)
}

type Parts = List<Units> where 2 <= it.size <= 500, "must have 2 to 500 parts"
data Split is Json { portion: Int, units: Parts }

fn split(courier: Courier, edit tx: Tx, request: Split) -> Created<PortionViews> {
  clock = times.read_clock(edit tx)
  whole = tracking.open_portions(edit tx, courier, [request.portion], clock)
  (held, asked) = (whole.sum(portion => portion.units), request.units.sum())
  if asked != held {
    fail error.conflict(
      "the parts have {asked} units, and the portion has {held}",
      code: "units_differ",
    )
  }

  parts = custody.repack(edit tx, courier, whole, request.units, :split)
  Created(views.of_portions(edit tx, courier, parts, clock))
}

data Mix is Json { portions: Ids }

fn mix(courier: Courier, edit tx: Tx, request: Mix) -> Created<PortionViews> {
  if request.portions.size < 2 {
    fail error.with_field(error.bad_request("must have at least 2 ids"), "portions")
  }

  clock = times.read_clock(edit tx)
  parts = tracking.open_portions(edit tx, courier, request.portions, clock)
  if parts.any(part => part.consignment_id != parts[0].consignment_id) {
    fail error.conflict("they're from different consignments", code: "different_consignments")
  }

  if parts.any(part => part.stay.place != parts[0].stay.place) {
    fail error.conflict(
      "they're in different places, so hand them over first",
      code: "different_places",
    )
  }

  mixed = custody.repack(edit tx, courier, parts, [parts.sum(part => part.units)], :mixed)
  Created(views.of_portions(edit tx, courier, mixed, clock))
}
