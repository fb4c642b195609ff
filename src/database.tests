// No route should be able to break these rules, so the tests write to the database themselves.
import sql
import server/scenarios
import server/test_db
import ./scenes { move, new_account, new_place, ship, split_up, with_server }

with scenarios

// Runs the statements in one transaction, and returns "accepted" or the reason that it wasn't.
fn outcome(statements: [sql.Statement]) -> Text {
  with db.Pool = db.new_pool(), db.Db = test_db.of_scene() {
    db.transaction(tx => {
      for statement in statements { tx.execute(statement) }
    }) catch e {
      return "{e.detail()}"
    }

    "accepted"
  }
}

fn broke(rule: Str) -> Text { "it broke the rule {rule}" }
fn violated(constraint: Str) -> Text { "a value is invalid (violates {constraint})" }

// Portion 1 has been split into 2 and 3, in place 1.
fn with_a_split(scene: fn()) {
  with_server(() => {
    cal = new_account("cal", "courier")
    goods = ship(new_account("sam", "shipper"), units: 10, allowance: 30)
    _ = move(cal, [goods], new_place("Fridge", "cold_depot"))
    _ = split_up(cal, goods, [4, 6])
    scene()
  })
}

test "the database refuses to lose or invent a unit" {
  with_a_split(() => {
    expect outcome(["insert into portion (consignment_id, units, starts_at) values (1, 1, now())"])
      == broke("units_add_up")
    expect outcome(["update portion set state = 'split', ends_at = now() where id = 2"])
      == broke("units_add_up")
    expect outcome(["update portion set units = 5 where id in (2, 3)"])
      == broke("portions_only_end")
    expect outcome(["update portion set state = 'delivered', ends_at = now() where id = 2"])
      == "accepted"
  })
}

test "the database refuses to rewrite the past" {
  with_a_split(() => {
    expect outcome(["update consignment set allowance_minutes = 99"])
      == broke("consignments_are_final")
    expect outcome(["update portion set starts_at = starts_at + interval '1 hour' where id = 2"])
      == broke("portions_only_end")
    expect outcome(["update portion set ends_at = starts_at where id = 1"])
      == broke("portions_only_end")
    expect outcome(["update portion set made_from = '\{}' where id = 2"])
      == broke("sources_are_final")
    expect outcome(["update stay set place_id = 1"]) == broke("stays_are_final")
    expect outcome(["delete from stay"]) == broke("stays_are_kept")
    expect outcome(["update cooling_report set place_id = 1"]) == broke("reports_are_final")
    expect outcome(["delete from cooling_report"]) == broke("reports_are_kept")
  })
}

test "the database only lets bad news be backdated" {
  with_a_split(() => {
    for place in [some(1), none] {
      expect outcome([
        """
          insert into stay (consignment_id, portion_id, place_id, since, filed_at, filed_by)
          values (1, 2, {place}, now() - interval '1 second', now(), 1)
          """,
      ]) == if place is none { "accepted" } else { violated("arrivals_are_never_backdated") }
    }

    for event in ["cooler_running", "failure"] {
      expect outcome([
        """
          insert into cooling_report (place_id, event, since, filed_at, filed_by)
          values (1, {event}, now() - interval '1 second', now(), 1)
          """,
      ]) == if event == "failure" { "accepted" } else { violated("only_failures_are_backdated") }
    }
  })
}
