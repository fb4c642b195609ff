import server/db
import server/scenarios
import server/test_db
import ./scenes { at_minute, move, naming, report_outage, set_clock, time_at, with_a_fleet }

with scenarios

fn spans_of(ids: [Int]) -> trimming.Spans {
  with db.Pool = db.new_pool(), db.Db = test_db.of_scene() {
    db.snapshot(tx => {
      batch = read_batch(edit tx, access.viewer_of_all(), ids, stays_in_a_batch)
      copy read_logs(edit tx, batch, time_at(15).seconds()).spans
    })
  }
}

test "a log is only read from when the goods first got there, until the last of them ended" {
  with_a_fleet(it => {
    (milk, fish) = (it.ship(allowance: 30), it.ship(allowance: 30))
    for minute, (goods, place) in [
      (fish, it.cold_van),
      (milk, it.depot),
      (milk, it.cold_van),
      (milk, it.depot),
    ] {
      at_minute(minute + 1)
      _ = move(it.cal, [goods], place)
    }

    at_minute(9)
    _ = it.cal.post("/deliveries", naming([milk]).finish())

    (from, until) = (time_at(2).seconds(), time_at(9).seconds())
    expect spans_of([1]) == Map.of_pairs([
      (it.depot, Span { from, until }),
      (it.cold_van, Span { from: from + 60, until }),
    ])
    expect spans_of([1, 2]) == Map.of_pairs([
      (it.depot, Span { from, until }),
      (it.cold_van, Span { from: from - 60, until: time_at(15).seconds() }),
    ])
  })
}

test "portions stand the same, however many consignments are read at a time" {
  with_a_fleet(it => {
    for minute in [1, 2, 3, 4, 5] {
      at_minute(minute)
      _ = move(it.cal, [it.ship(allowance: 30)], it.cold_van)
    }

    _ = report_outage(it.cal, it.cold_van, time_at(0), time_at(5))
    max_stays = each(1, 2, 5, 6)
    with db.Pool = db.new_pool(), db.Db = test_db.of_scene() {
      db.snapshot(tx => {
        (viewer, clock) = (access.viewer_of_all(), time_at(9).seconds())
        expect read_batch(edit tx, viewer, [1, 2, 3, 4, 5], max_stays).size == min(max_stays, 5)
        found = standings(edit tx, viewer, [4, 1, 5, 2, 3], clock, max_stays)
        expect found.map(portion => portion.allowance.used_seconds) == [60, 240, 0, 180, 120]
      })
    }
  })
}

test "a depot's log is loaded from the second that the goods arrive" {
  with_a_fleet(it => {
    _ = move(it.cal, [it.ship(allowance: 30)], it.depot)

    // A log that began a second late would begin with this report.
    set_clock(time_at(0) + 1s)
    if each(false, true) { _ = it.cal.post("/places/{it.depot}/repair", "") }
    at_minute(30)
    expect it.shown(1).int_at("warm_minutes") == 0
  })
}
