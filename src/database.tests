// No route should be able to break these rules, so the tests write to the database themselves.
import sql
import server/scenarios
import server/test_db
import ./scenes { admin, at_minute, move, split_up, time_at, with_a_fleet, with_saved_rows }

with scenarios

// Runs the statements in one transaction, and returns "accepted" or the reason that it wasn't.
fn outcome(statements: [sql.Statement]) -> Text {
  with db.Pool = db.new_pool(), db.Db = test_db.of_scene() {
    db.transaction(tx => {
      for statement in statements { tx.execute(statement) }
    }) catch e {
      return "{e.detail()}"
    }

    "accepted"
  }
}

fn broke(rule: Str) -> Text { "it broke the rule {rule}" }
fn violated(constraint: Str) -> Text { "a value is invalid (violates {constraint})" }

// Portion 1 was split into 2, 3 and 4 a while ago, in place 1. Portion 5 is all of consignment 2.
fn with_a_split(scene: fn()) {
  with_a_fleet(it => {
    at_minute(-30)
    goods = it.ship(allowance: 30, units: 10)
    _ = move(it.cal, [goods], it.depot)
    _ = split_up(it.cal, goods, [4, 3, 3])
    _ = it.ship(allowance: 30, units: 4)
    at_minute(0)
    scene()
  })
}

test "the database refuses to lose or invent a unit" {
  with_a_split(() => {
    expect outcome(["insert into portion (consignment_id, units, starts_at) values (1, 1, now())"])
      == broke("units_add_up")
    expect outcome(["update portion set state = 'split', ends_at = now() where id = 2"])
      == broke("units_add_up")
    expect outcome(["update portion set units = 5 where id in (2, 3)"])
      == broke("portions_only_end")
    expect outcome(["update portion set state = 'delivered', ends_at = now() where id = 2"])
      == "accepted"
  })
}

test "the database refuses to rewrite the past" {
  with_a_split(() => {
    expect outcome(["update consignment set allowance_minutes = 99"])
      == broke("consignments_are_final")
    expect outcome(["update portion set starts_at = starts_at + interval '1 hour' where id = 2"])
      == broke("portions_only_end")
    expect outcome(["update portion set ends_at = starts_at where id = 1"])
      == broke("portions_only_end")
    expect outcome(["update portion set made_from = '\{}' where id = 2"])
      == broke("sources_are_final")
    expect outcome(["update stay set place_id = 1"]) == broke("stays_are_final")
    expect outcome(["delete from stay"]) == broke("stays_are_kept")
    expect outcome(["update cooling_report set place_id = 1"]) == broke("reports_are_final")
    expect outcome(["delete from cooling_report"]) == broke("reports_are_kept")
  })
}

test "the database only lets bad news be backdated" {
  with_a_split(() => {
    for place in [some(1), none] {
      expect outcome([
        """
          insert into stay (consignment_id, portion_id, place_id, since, filed_at, filed_by)
          values (1, 2, {place}, now() - interval '1 second', now(), 1)
          """,
      ]) == if place is none { "accepted" } else { violated("arrivals_are_never_backdated") }
    }

    for event in ["cooler_running", "failure"] {
      expect outcome([
        """
          insert into cooling_report (place_id, event, since, filed_at, filed_by)
          values (1, {event}, now() - interval '1 second', now(), 1)
          """,
      ]) == if event == "failure" { "accepted" } else { violated("only_failures_are_backdated") }
    }
  })
}

test "the database only lets a failure have an end, after its start and by when it's filed" {
  with_a_split(() => {
    (event, since, until) = (each("cooler_running", "failure"), each(-1s, 0s), each(-1s, 0s, 1s))
    if event != "failure" and since < 0s { return }  // The last test covers that.
    expect outcome([
      """
        insert into cooling_report (place_id, event, since, until, filed_at, filed_by)
        values (1, {event}, {time_at(0) + since}, {time_at(0) + until}, {time_at(0)}, 1)
        """,
    ]) == if since < until <= 0s { "accepted" } else { violated("only_past_failures_have_an_end") }
  })
}

fn end(portions: List<Int>, how: Text) -> sql.Statement {
  "update portion set state = {how}, ends_at = {time_at(0)} where id = any({portions})"
}

fn begin(
  units: Int,
  from: List<Int>,
  late_by: Duration = 0s,
  consignment: Int = 1,
) -> sql.Statement {
  """
    insert into portion (consignment_id, units, made_from, starts_at)
    values ({consignment}, {units}, {from}::bigint[], {time_at(0) + late_by})
    """
}

test "the database accepts a split or a mix that's recorded as it happened" {
  with_a_split(() => {
    expect outcome([end([2], "split"), begin(1, [2]), begin(3, [2])]) == "accepted"
    expect outcome([end([3, 4], "mixed"), begin(6, [4, 3])]) == "accepted"
  })
}

// Each of these keeps every consignment's total of units.
test "the database refuses a portion that would inherit the wrong exposure" {
  with_a_split(() => {
    (bad_source, left_out) = (broke("sources_end_as_it_starts"), broke("no_source_is_left_out"))

    // It starts before or after its sources end.
    for gap in [-1s, 1s] {
      expect outcome([end([3, 4], "mixed"), begin(6, [3, 4], late_by: gap)]) == bad_source
    }

    // It also names a source twice, or one that's open, ended long ago, missing or someone else's.
    for extra in [3, 2, 1, 99, 5] {
      expect outcome([end([3, 4], "mixed"), begin(6, [3, 4, extra])]) == bad_source
    }

    // Two consignments trade their goods.
    expect outcome([begin(4, [5]), begin(4, [2], consignment: 2), end([2, 5], "split")])
      == bad_source

    // Some of the goods come out with no past, or with that of another portion.
    expect outcome([end([2], "split"), begin(4, [])]) == left_out
    expect outcome([end([2], "split"), begin(1, [2]), begin(3, [])]) == left_out
    expect outcome([end([3, 4], "split"), begin(5, [3]), begin(1, [4])]) == left_out
    expect outcome([end([2, 3, 4], "mixed"), begin(7, [2, 3]), begin(3, [])]) == left_out
    expect outcome([end([2, 3, 4], "mixed"), begin(10, [2, 3])]) == bad_source
    expect outcome([end([3, 4], "mixed"), begin(5, [3, 4]), begin(1, [])]) == bad_source
    expect outcome([end([3], "mixed"), begin(3, [3])]) == bad_source

    // A portion that's added as already split would have no parts to answer for.
    expect outcome([
      """
        insert into portion (consignment_id, units, state, starts_at, ends_at)
        values (1, 1, 'split', now(), now())
        """,
    ]) == broke("portions_begin_open")
  })
}

test "the database refuses a stay that its portion's consignment wouldn't load" {
  with_a_split(() => {
    expect outcome([
      """
        insert into stay (consignment_id, portion_id, since, filed_at, filed_by)
        values (2, 2, now(), now(), 1)
        """,
    ]) == broke("stay_is_in_its_consignment")
  })
}

test "the database refuses a record that says it was filed earlier than it was" {
  with_a_split(() => {
    for when in [time_at(0) - 1s, time_at(0)] {
      is_now = when == time_at(0)
      expect outcome([
        """
          insert into stay (consignment_id, portion_id, place_id, since, filed_at, filed_by)
          values (1, 2, 1, {when}, {when}, 1)
          """,
      ]) == if is_now { "accepted" } else { broke("stays_are_filed_now") }
      expect outcome([
        """
          insert into cooling_report (place_id, event, since, filed_at, filed_by)
          values (1, 'cooler_running', {when}, {when}, 1)
          """,
      ]) == if is_now { "accepted" } else { broke("reports_are_filed_now") }
      expect outcome(["update portion set state = 'delivered', ends_at = {when} where id = 2"])
        == if is_now { "accepted" } else { broke("ends_are_filed_now") }
    }
  })
}

test "the database only lets a delivery end a portion before it's filed, which has to be now" {
  with_a_split(() => {
    (state, ends, filed) = (each("delivered", "discarded"), each(-1s, 0s, 1s), each(-1s, 0s))
    expect outcome([
      """
        update portion
        set state = {state}, ends_at = {time_at(0) + ends}, end_filed_at = {time_at(0) + filed}
        where id = 2
        """,
    ])
      == if ends > filed or (ends < filed and state != "delivered") {
        violated("only_deliveries_are_backdated")
      } else if filed < 0s {
        broke("ends_are_filed_now")
      } else {
        "accepted"
      }

    expect outcome(["update portion set end_filed_at = now() where id = 3"])
      == violated("only_deliveries_are_backdated")
  })
}

test "the database keeps a portion that was never anywhere, and its id" {
  with_a_split(() => {
    expect outcome(["delete from portion where id = 5", "delete from consignment where id = 2"])
      == broke("portions_are_kept")
    expect outcome([
      "update portion set id = 99, state = 'delivered', ends_at = now() where id = 5",
    ]) == broke("ends_are_filed_now")
  })
}

fn stow(bag: Int, inside: Int?, since: Moment, filed_at: Moment = time_at(0)) -> sql.Statement {
  """
    insert into stow (bag_id, inside_id, since, filed_at, filed_by)
    values ({bag}, {inside}, {since}, {filed_at}, 1)
    """
}

test "the database only takes a bag's stow in a depot or a van, and never rewrites its past" {
  with_a_fleet(it => {
    (now, earlier) = (time_at(0), time_at(0) - 1s)
    expect outcome([stow(it.bag, none, earlier), stow(it.bag, it.depot, now)]) == "accepted"
    expect outcome([stow(it.bag, it.depot, earlier)]) == violated("only_leaving_is_backdated")
    expect outcome([stow(it.bag, it.depot, earlier, earlier)]) == broke("stows_are_filed_now")
    expect outcome([stow(it.cold_van, it.depot, now)]) == broke("bags_go_in_depots_and_vans")
    expect outcome([stow(it.bag, it.bag, now)]) == broke("bags_go_in_depots_and_vans")
    expect outcome(["update stow set inside_id = null"]) == broke("stows_are_final")
    expect outcome(["delete from stow"]) == broke("stows_are_kept")
  })
}

test "a token that was once stored for the first admin is ended, and no other" {
  with_saved_rows(
    Migrations.steps[..28],  // those before first_admin_has_no_stored_token
    inserts: [
      "insert into account (name, role) values ('ada', 'admin')",
      "update account set token_hash = int8send(id)",
    ],
    () => {
      expect test_db.rows("select id from account where token_hash is not null") == [[some("2")]]
      expect outcome(["update account set token_hash = 'x' where id = 1"])
        == violated("first_admin_has_no_stored_token")
    },
  )
}

test "a portion that was delivered before deliveries took a time shows when that was recorded" {
  with_saved_rows(
    Migrations.steps[..37],  // those before add_end_filed_at
    inserts: [
      """
        with shipped as (
          insert into consignment (shipper_id, description, units, allowance_minutes)
          values (1, 'yogurt', 1, 30) returning id)
        insert into portion (consignment_id, units, starts_at)
        select id, 1, '2100-01-01T09:00:00Z' from shipped
        """,
      "update portion set state = 'delivered', ends_at = '2100-01-01T09:20:00Z'",
    ],
    () => {
      shown = admin().get("/portions/1")
      expect shown.text_at("delivered_at") == "2100-01-01T09:20:00.000Z"
      expect shown.int_at("warm_minutes") == 20
    },
  )
}

test "goods that were saved with an unset time keep their minutes" {
  with_saved_rows(
    Migrations.steps,
    inserts: [
      """
        with shipped as (
          insert into consignment (shipper_id, description, units, allowance_minutes)
          values (1, 'yogurt', 1, 30) returning id)
        insert into portion (consignment_id, units, starts_at)
        select id, 1, '0001-01-01T00:00:00Z' from shipped
        """,
    ],
    () => {
      shown = admin().get("/portions/1")
      expect shown.int_at("warm_minutes") > 1_000_000_000
      expect shown.json_at("is_over_allowance") == "true"
    },
  )
}
