// Helpers for the tests that run the real server beside an empty database, on a simulated network
// and clock.
import json { Json }
import sql
import server/db { Schema }
import server/scenarios { Reply, TestClient, as_user, checkpoint, move_clock }
import server/test_db
import ./database
import ./main

// ## The server, its callers and its clock

const admin_token: Str = "the admin's token for tests"

pub fn with_server(scene: fn()) { with_saved_rows(database.Migrations.steps, [], scene) }

// The database has had these migrations and then these statements before the server starts.
pub fn with_saved_rows(migrations: [db.Step], inserts: [Sql], scene: fn()) {
  test_db.run(
    main.main,
    migrations,
    settings: ["ADMIN_TOKEN={admin_token}"],
    inserts: inserts,
    scene,
  )
}

// Like `with_server`, but no portion's id could be taken for any other number. A generated request
// can then tell where in the replies its ids came from.
pub fn with_long_ids(scene: fn()) {
  restart: Sql = "alter sequence portion_id_seq restart 7300000001"
  with_saved_rows(database.Migrations.steps, [restart], scene)
}

pub fn with_token(name: Str, token: Str) -> TestClient {
  as_user(name).with_header("authorization", "Bearer {token}")
}

pub fn admin() -> TestClient { with_token("admin", admin_token) }

pub fn new_account(name: Str, role: Str) -> TestClient {
  body = json.object().put("name", name).put("role", role).finish()
  id = admin().post("/accounts", body).int_at("id")
  with_token(name, admin().post("/accounts/{id}/token", "").text_at("token"))
}

// The time that's this many minutes after 10:00 on the day when a scene begins.
pub fn time_at(minutes: Int) -> Moment { Moment.from_seconds(1_803_895_200) + 1m * minutes }
fn minute_of(time: Moment) -> Int { (time - time_at(0)).seconds() / 60 }

pub fn set_clock(to: Moment) { move_clock(to - Moment.from_ms(checkpoint().at)) }
pub fn at_minute(minutes: Int) { set_clock(time_at(minutes)) }

// ## Requests

pub fn new_place(name: Str, kind: Str) -> Int {
  admin().post("/places", json.object().put("name", name).put("kind", kind).finish()).int_at("id")
}

pub fn new_bag(name: Str, pack_minutes: Int) -> Int {
  body = json.object().put("name", name).put("kind", "bag").put("pack_minutes", pack_minutes)
  admin().post("/places", body.finish()).int_at("id")
}

pub fn fail_cooler(courier: TestClient, place: Int, since: Moment) -> Reply {
  courier.post("/places/{place}/failure", json.object().put("since", since).finish())
}

pub fn report_outage(courier: TestClient, place: Int, since: Moment?, until: Moment) -> Reply {
  courier.post(
    "/places/{place}/failure",
    json.object().put("since", since).put("until", until).finish(),
  )
}

pub fn load_packs(courier: TestClient, bag: Int, since: Moment) -> Reply {
  courier.post("/places/{bag}/cold-packs", json.object().put("since", since).finish())
}

pub fn stow(courier: TestClient, bag: Int, place: Int?, left_at: Moment? = none) -> Reply {
  courier.post(
    "/places/{bag}/stow",
    json.object().put("place_id", place).put("left_at", left_at).finish(),
  )
}

// Returns the id of the consignment's one portion.
pub fn ship(shipper: TestClient, units: Int, allowance: Int) -> Int {
  body = json.object()
    .put("description", "yogurt")
    .put("units", units)
    .put("allowance_minutes", allowance)
  shipper.post("/consignments", body.finish()).int_at("portions.0.id")
}

// The start of a body that names these portions.
pub fn naming(portions: List<Int>) -> json.Writer { json.object().put("portions", portions) }

pub fn move(courier: TestClient, portions: List<Int>, place: Int?) -> Reply {
  courier.post("/handoffs", naming(portions).put("place_id", place).finish())
}

pub fn move_late(courier: TestClient, portion: Int, place: Int, left_at: Moment) -> Reply {
  courier.post(
    "/handoffs",
    naming([portion]).put("place_id", place).put("left_at", left_at).finish(),
  )
}

pub fn split_up(courier: TestClient, portion: Int, units: List<Int>) -> Reply {
  courier.post("/splits", json.object().put("portion", portion).put("units", units).finish())
}

pub fn mix_up(courier: TestClient, portions: List<Int>) -> Reply {
  courier.post("/mixes", naming(portions).finish())
}

pub fn set_off(courier: TestClient, portions: List<Int>, carrier: Int, minutes: Int) -> Reply {
  courier.post(
    "/trips",
    naming(portions).put("carrier_id", carrier).put("minutes", minutes).finish(),
  )
}

pub fn send_bags(
  courier: TestClient,
  bags: List<Int>,
  van: Int?,
  minutes: Int,
  portions: List<Int>? = none,
) -> Reply {
  body = json.object().put("bags", bags).put("portions", portions).put("carrier_id", van)
  courier.post("/trips", body.put("minutes", minutes).finish())
}

pub fn deliver(courier: TestClient, portions: List<Int>, delivered_at: Moment?) -> Reply {
  courier.post("/deliveries", naming(portions).put("delivered_at", delivered_at).finish())
}

// ## Replies

pub fn is_refused(reply: Reply, code: Str) -> Bool {
  reply.status() == 409 and reply.text_at("code") == code
}

pub fn is_bad_field(reply: Reply, field: Str) -> Bool {
  reply.status() == 400 and reply.contains(`"field"`) and reply.text_at("field") == field
}

pub fn each_item(page: Reply, field: Str) -> List<Int> {
  List.filled_by(page.int_at("items.size"), at => page.int_at("items.{at}.{field}"))
}

pub fn each_portion(reply: Reply, field: Str) -> List<Int> {
  List.filled_by(reply.int_at("portions.size"), at => reply.int_at("portions.{at}.{field}"))
}

pub data ShownLeg is Json {
  portion_id: Int,
  place_name: Text = "nowhere",
  inside_name: Text = "nothing",
  from: Moment,
  until: Moment,
  warm_seconds: Int,
  causes: List<Text>,
  remaining_minutes: Int,
  is_over_allowance: Bool,
}

pub fn shown_legs(reply: Reply) -> List<ShownLeg> {
  json.decode<List<ShownLeg>>(reply.json_at("legs"))
}

// Each leg's places, minutes, warm seconds and causes.
pub fn legs_in(reply: Reply) -> List<Text> {
  shown_legs(reply).map(leg => {
    (from, until) = (minute_of(leg.from), minute_of(leg.until))
    warm = "{leg.warm_seconds} [{leg.causes.join(" ")}]"
    "{leg.place_name} in {leg.inside_name}, {from} to {until}: {warm}"
  })
}

data Advice is Json { id: Int, due_at: Moment?, verdict: Text }

// Each portion in a dispatcher's list, the minute when any trip that it's on is due, and its
// verdict.
fn verdicts_in(reply: Reply) -> List<Text> {
  json.decode<List<Advice>>(reply.json_at("items")).map(item => {
    due = if item.due_at is some(time) { " until {minute_of(time)}" } else { "" }
    "{item.id}{due}: {item.verdict}"
  })
}

// ## The scene that most tests begin with

// A shipper, a courier, a dispatcher, and the ids of a place of each kind, which are 1 to 5. The
// depot is cold, and the dock is warm. The bag's packs last 60 minutes, and it has none yet.
pub data Fleet {
  sam: TestClient,
  cal: TestClient,
  dee: TestClient,
  depot: Int,
  cold_van: Int,
  plain_van: Int,
  bag: Int,
  dock: Int,
}

// The scene begins at minute 0, and nothing has been shipped.
pub fn with_a_fleet(scene: fn(Fleet)) {
  with_server(() => {
    fleet = Fleet {
      sam: new_account("sam", "shipper"),
      cal: new_account("cal", "courier"),
      dee: new_account("dee", "dispatcher"),
      depot: new_place("Depot", "cold_depot"),
      cold_van: new_place("Cold van", "refrigerated_van"),
      plain_van: new_place("Plain van", "plain_van"),
      bag: new_bag("Bag", 60),
      dock: new_place("Dock", "warm_depot"),
    }

    at_minute(0)
    scene(fleet)
  })
}

pub fn Fleet.ship(self, allowance: Int, units: Int = 1) -> Int { ship(@sam, units, allowance) }
pub fn Fleet.shown(self, portion: Int) -> Reply { @sam.get("/portions/{portion}") }

// Gives the bag fresh packs, hands 10 units with an allowance of 30 into it, and returns their id.
pub fn Fleet.pack_bag(self) -> Int {
  _ = @cal.post("/places/{@bag}/cold-packs", "")
  goods = @ship(allowance: 30, units: 10)
  _ = move(@cal, [goods], @bag)
  goods
}

pub fn Fleet.under_way(self) -> List<Text> { verdicts_in(@dee.get("/dispatch/under-way")) }

pub fn Fleet.next_trip(self, query: Str) -> List<Text> {
  verdicts_in(@dee.get("/dispatch/next-trip?{query}"))
}
