// Shippers hand in consignments, and follow them.
import json { Json }
import server/db { Page, Tx }
import server/http { Created }
import server/owned
import server/row
import server/row_ids { Id }
import server/verbs { Verbs }
import ./access { Consignments, Shipper, Viewer }
import ./times
import ./tracking { Consignment, Tracked }
import ./views { PortionView }

pub fn add_routes(edit router: http.Router<Text>) {
  router.change("POST /consignments", add_consignment)
  router.read("GET /consignments", list_consignments)
  router.query("GET /consignments/:id", show_consignment)
}

pub type Units = Int where 1 <= it <= 1_000_000_000
type Description = Text where 1 <= it.char_count() <= 200

// Up to a year.
type AllowanceMinutes = Int where 0 <= it <= 525_600

data NewConsignment is Json {
  description: Description,
  units: Units,
  allowance_minutes: AllowanceMinutes,
  left_cold_at: Moment? = none,
}

data ConsignmentView is Json {
  id: Id<Consignments>,
  shipper_id: Int,
  description: Text,
  units: Int,
  allowance_minutes: Int,
  portions: List<PortionView>,
}

fn view(tracked: Tracked) -> ConsignmentView {
  Consignment { id, shipper_id, description, units, allowance_minutes } = tracked.consignment
  portions = tracked.standings.map(views.of_portion)
  ConsignmentView { id, shipper_id, description, units, allowance_minutes, portions }
}

// It begins as one portion with no recorded place, so it's warm until its first handoff.
fn add_consignment(shipper: Shipper, edit tx: Tx, new: NewConsignment) -> Created<ConsignmentView> {
  clock = times.read_clock(edit tx)
  starts = times.past_or_now("left_cold_at", new.left_cold_at, clock)
  times.check_recent("left_cold_at", starts, clock)
  id = row.required(tx.execute_one<Int>("""
    insert into {access.own_consignments(shipper)} (shipper_id, description, units, allowance_minutes)
    values ({shipper.id}, {new.description}, {new.units}, {new.allowance_minutes})
    returning id
    """))

  tx.execute("""
    insert into {access.own_portions(shipper)} (consignment_id, units, starts_at)
    values ({id}, {new.units}, {times.moment(starts)})
    """)

  Created(view(tracking.load(edit tx, shipper.as_viewer(), id, clock)))
}

fn list_consignments(viewer: Viewer, paging: owned.Wanted<100>) -> Page<Consignment> {
  claim if succeeds and viewer.shipper_id is some(own) {
    every consignment in result.items { consignment.shipper_id == own }
  }

  page = db.page<Consignment>(access.consignments(viewer), "id desc", paging.page())
  for consignment in page.items { viewer.check_owner(consignment.shipper_id) }
  page
}

fn show_consignment(viewer: Viewer, edit tx: Tx, id: Int) -> ConsignmentView {
  clock = times.read_clock(edit tx)
  view(tracking.load(edit tx, viewer, id, clock))
}
