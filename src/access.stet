// Who is calling, and which rows they may reach. A statement takes each table from one of these
// functions, so a handler can't forget whose rows it's reading.

import error
import json { Json }
import keys
import sql { Everyone, Row, Rows, Writable }
import server/auth
import server/http { SignedIn, Staff }
import server/row_ids { Id }
import server/tables
import server/verbs { NoDatabase }
import ./queries

// ## Callers

// In order of rank, since the library knows a role by its number.
pub type Role = shipper | courier | dispatcher | admin
pub Role is Json
pub Role is Row

// Every route's query is checked as its caller is admitted, and after the caller's role.
data Given { request: http.Request }

// Anyone who's signed in. A shipper sees only their own consignments, and the others see them all.
pub check Viewer { pub readonly shipper_id: Int? }

pub Viewer is verbs.Caller<Text> {
  checks = ["viewer"]
  fn admit(take by: SignedIn<Text>, given: Given, edit _tx: NoDatabase) -> Viewer {
    claim if succeeds and by.role == Int(Role.shipper) {
      result.shipper_id is some(id) and by.id.to_int() == id
    }

    queries.refuse_unknown_names(given.request)
    Viewer { shipper_id: if by.role == Int(Role.shipper) { account_id(by) } else { none } }
  }
}

// No proof can see which rows a statement returns, so this checks each consignment that comes back.
pub fn Viewer.check_owner(self, owner_id: Int) {
  claim if @shipper_id is some(id) { id == owner_id }

  if @shipper_id is some(id) and id != owner_id { panic("a shipper's rows are only their own") }
}

pub check Shipper { pub id: Int }

pub Shipper is verbs.Caller<Text> {
  checks = ["shipper"]
  fn admit(take by: SignedIn<Text>, given: Given, edit _tx: NoDatabase) -> Shipper {
    claim if succeeds { by.id.to_int() == result.id }

    if by.role != Int(Role.shipper) { fail error.forbidden("only a shipper may do that") }
    queries.refuse_unknown_names(given.request)
    Shipper { id: account_id(by) }
  }
}

pub fn Shipper.as_viewer(self) -> Viewer {
  claim result.shipper_id == @id

  Viewer { shipper_id: @id }
}

// A courier, or anyone who outranks one.
pub check Courier { pub id: Int }

pub Courier is verbs.Caller<Text> {
  checks = ["courier"]
  role = Int(Role.courier)
  fn admit(take by: SignedIn<Text>, given: Given, edit _tx: NoDatabase) -> Courier {
    queries.refuse_unknown_names(given.request)
    Courier { id: account_id(by) }
  }
}

pub fn Courier.as_viewer(self) -> Viewer { Viewer { shipper_id: none } }

// A dispatcher or an admin.
pub check Dispatcher { id: Int }

pub Dispatcher is verbs.Caller<Text> {
  checks = ["dispatcher"]
  role = Int(Role.dispatcher)
  fn admit(take by: SignedIn<Text>, given: Given, edit _tx: NoDatabase) -> Dispatcher {
    queries.refuse_unknown_names(given.request)
    Dispatcher { id: account_id(by) }
  }
}

pub fn Dispatcher.as_courier(self) -> Courier { Courier { id: @id } }

pub check Admin { staff: Staff<Text> }

pub Admin is verbs.Caller<Text> {
  checks = ["admin"]
  fn admit(take by: Staff<Text>, given: Given, edit _tx: NoDatabase) -> Admin {
    queries.refuse_unknown_names(given.request)
    Admin { staff: by }
  }
}

fn account_id(caller: SignedIn<Text>) -> Int {
  caller.id.to_int() else panic("sign_in gives each caller their account's number")
}

// The first migration adds this account.
pub const first_admin_id = 1

data TokenOwner is Row { id: Int, role: Role }

// The first admin's token is a setting. Every other is stored, as its hash.
pub fn sign_in(request: http.SignInRequest, admin_token: keys.Key) -> auth.SignIn<Text> {
  proof = auth.verify_key("ADMIN_TOKEN", request.bearer(), admin_token) catch e {
    return auth.key_unavailable(e)
  }

  if proof is not none {
    return auth.by_proof_lookup(proof, _ => :found("{first_admin_id}", Int(Role.admin)))
  }

  auth.by_hash(request.bearer(), hash => {
    owner = Accounts.whole().find_by_token<TokenOwner>("token_hash", hash) else return :unknown
    :found("{owner.id}", Int(owner.role))
  })
}

// ## Tables

pub type Accounts {}

Accounts is tables.OfMember {
  name = "account"
  member_column = "id"
}

pub fn accounts(admin: Admin) -> Writable<Accounts, Everyone> {
  Accounts.whole().for_staff(admin.staff)
}

pub type Places {}
Places is tables.Shared { name = "place" }

pub Places is row_ids.Table {
  Key = Int
  fn column() -> row_ids.Column { Places.whole().ids_in("id") }
}

pub fn places() -> Rows<Places> { Places.rows().read_only() }
pub fn editable_places(_: Dispatcher) -> Writable<Places, Everyone> { Places.rows() }

// Only for `places.yield_to_news`, which changes nothing.
pub fn touchable_places(_: Courier) -> Writable<Places, Everyone> { Places.rows() }

pub type Reports {}
Reports is tables.Shared { name = "cooling_report" }

pub fn reports() -> Rows<Reports> { Reports.rows().read_only() }
pub fn editable_reports(_: Courier) -> Writable<Reports, Everyone> { Reports.rows() }

pub type Stows {}
Stows is tables.Shared { name = "stow" }

pub fn stows() -> Rows<Stows> { Stows.rows().read_only() }
pub fn editable_stows(_: Courier) -> Writable<Stows, Everyone> { Stows.rows() }

pub type Consignments {}
Consignments is tables.Shared { name = "consignment" }

pub Consignments is row_ids.Table {
  Key = Int
  fn column() -> row_ids.Column { Consignments.whole().ids_in("id") }
}

pub fn consignments(viewer: Viewer) -> Rows<Consignments> {
  rows = Consignments.rows().read_only()
  if viewer.shipper_id is some(id) { rows.where("shipper_id = {id}") } else { rows }
}

pub fn own_consignments(shipper: Shipper) -> Writable<Consignments, Everyone> {
  Consignments.rows().restrict_to("shipper_id = {shipper.id}")
}

pub type Portions {}
Portions is tables.Shared { name = "portion" }

pub fn portions(viewer: Viewer) -> Rows<Portions> {
  rows = Portions.rows().read_only()
  if viewer.shipper_id is none { return rows }
  rows.where("consignment_id in (select id from {consignments(viewer)})")
}

pub fn own_portions(shipper: Shipper) -> Writable<Portions, Everyone> {
  Portions.rows().restrict_to(
    "exists (select 1 from {own_consignments(shipper)} where consignment.id = portion.consignment_id)"
  )
}

pub fn editable_portions(_: Courier) -> Writable<Portions, Everyone> { Portions.rows() }

pub type Stays {}
Stays is tables.Shared { name = "stay" }

pub fn stays(viewer: Viewer) -> Rows<Stays> {
  rows = Stays.rows().read_only()
  if viewer.shipper_id is none { return rows }
  rows.where("consignment_id in (select id from {consignments(viewer)})")
}

pub fn editable_stays(_: Courier) -> Writable<Stays, Everyone> { Stays.rows() }
