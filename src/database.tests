// No route should be able to break these rules, so the tests write to the database themselves.
import sql
import server/scenarios
import server/test_db
import ./scenes { move, new_account, new_place, ship, split_up, with_server }

with scenarios

fn is_accepted(statement: sql.Statement) -> Bool {
  with db.Pool = db.new_pool(), db.Db = test_db.of_scene() {
    _ = db.execute(statement) catch _ { return false }
    true
  }
}

// Portion 1 has been split into 2 and 3, in place 1.
fn with_a_split(scene: fn()) {
  with_server(() => {
    cal = new_account("cal", "courier")
    goods = ship(new_account("sam", "shipper"), units: 10, allowance: 30)
    _ = move(cal, [goods], new_place("Fridge", "cold_depot"))
    _ = split_up(cal, goods, [4, 6])
    scene()
  })
}

test "the database refuses to lose or invent a unit" {
  with_a_split(() => {
    expect not is_accepted(
      "insert into portion (consignment_id, units, starts_at) values (1, 1, now())"
    )
    expect not is_accepted("update portion set state = 'split', ends_at = now() where id = 2")
    expect not is_accepted("update portion set units = 5 where id in (2, 3)")
    expect is_accepted("update portion set state = 'delivered', ends_at = now() where id = 2")
  })
}

test "the database refuses to rewrite the past" {
  with_a_split(() => {
    expect not is_accepted("update consignment set allowance_minutes = 99")
    expect not is_accepted(
      "update portion set starts_at = starts_at + interval '1 hour' where id = 2"
    )
    expect not is_accepted("update portion set ends_at = starts_at where id = 1")
    expect not is_accepted("update portion set made_from = '\{}' where id = 2")
    expect not is_accepted("update stay set place_id = 1")
    expect not is_accepted("delete from stay")
    expect not is_accepted("update cooling_report set place_id = 1")
    expect not is_accepted("delete from cooling_report")
  })
}

test "the database only lets bad news be backdated" {
  with_a_split(() => {
    for place in [some(1), none] {
      expect is_accepted("""
        insert into stay (consignment_id, portion_id, place_id, since, filed_at, filed_by)
        values (1, 2, {place}, now() - interval '1 second', now(), 1)
        """)
        == (place is none)
    }

    for event in ["cooler_running", "failure"] {
      expect is_accepted("""
        insert into cooling_report (place_id, event, since, filed_at, filed_by)
        values (1, {event}, now() - interval '1 second', now(), 1)
        """)
        == (event == "failure")
    }
  })
}
