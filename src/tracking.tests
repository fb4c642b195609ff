import server/db
import server/scenarios
import server/test_db
import ./scenes { at_minute, move, naming, new_account, new_place, ship, time_at, with_server }

with scenarios

fn spans_of(ids: [Int]) -> trimming.Spans {
  with db.Pool = db.new_pool(), db.Db = test_db.of_scene() {
    db.snapshot(tx => copy read_logs(edit tx, access.viewer_of_all(), ids).spans)
  }
}

test "a log is only read from when the goods first got there, until the last of them ended" {
  with_server(() => {
    (sam, cal) = (new_account("sam", "shipper"), new_account("cal", "courier"))
    (fridge, van) = (new_place("Fridge", "cold_depot"), new_place("Van", "refrigerated_van"))
    at_minute(0)
    (milk, fish) = (ship(sam, units: 1, allowance: 30), ship(sam, units: 1, allowance: 30))
    for minute, (goods, place) in [(fish, van), (milk, fridge), (milk, van), (milk, fridge)] {
      at_minute(minute + 1)
      _ = move(cal, [goods], place)
    }

    at_minute(9)
    _ = cal.post("/deliveries", naming([milk]).finish())

    (from, until) = (time_at(2).seconds(), time_at(9).seconds())
    expect spans_of([1])
      == Map.of_pairs([(fridge, Span { from, until }), (van, Span { from: from + 60, until })])
    expect spans_of([1, 2]) == Map.of_pairs([
      (fridge, Span { from, until: end_of_time }),
      (van, Span { from: from - 60, until: end_of_time }),
    ])
  })
}
