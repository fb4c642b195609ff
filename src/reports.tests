// Ties the two statements that load reports to what the proofs take them to return.
import server/db
import server/scenarios
import server/test_db
import ./scenes {
  fail_cooler, new_account, new_bag, new_place, report_outage, set_clock, time_at, with_server,
}
import ./trimming { Span, trim }

with scenarios

type Few = Int where 0 <= it <= 3

// A report about the van or the bag. It's a failure if it says how many seconds ago that began,
// or an outage that ended then if it also says how long it lasted.
data Filing { seconds_later: Few, is_bag: Bool, failed_ago: Few?, lasted: Few? }
type Filings = List<Filing> where it.size <= 10

test "what's loaded of a log is its trimmed part, or its last lasting report" (filings: Filings) {
  set_time_limit(5m)
  with_server(() => {
    cal = new_account("cal", "courier")
    set_clock(time_at(0))
    (van, bag) = (new_place("Van", "refrigerated_van"), new_bag("Bag", 1))

    start = time_at(0).seconds()
    var now = start, whole = Map<Int, List<Report>>()
    whole[van] = [Report { since: now, event: :cooler_running }]
    whole[bag] = []
    for filing in filings {
      now += filing.seconds_later
      set_clock(times.moment(now))
      place = if filing.is_bag { bag } else { van }
      if filing.failed_ago is some(ago) and filing.lasted is some(length) {
        (since, until) = (now - ago - length - 1, now - ago)
        expect report_outage(cal, place, times.moment(since), times.moment(until)).status() == 200
        whole[place].push(Report { since, event: :outage(until) })
      } else if filing.failed_ago is some(ago) {
        expect fail_cooler(cal, place, times.moment(now - ago)).status() == 200
        whole[place].push(Report { since: now - ago, event: :failure })
      } else if filing.is_bag {
        expect cal.post("/places/{bag}/cold-packs", "").status() == 200
        whole[bag].push(Report { since: now, event: :packs_loaded(now + 60) })
      } else {
        expect cal.post("/places/{van}/repair", "").status() == 200
        whole[van].push(Report { since: now, event: :cooler_running })
      }
    }

    with db.Pool = db.new_pool(), db.Db = test_db.of_scene() {
      db.snapshot(tx => {
        for from in start - 1..=now {
          for until in [from, from + 2, now + 1] {
            spans = Map.of_pairs([
              (bag, Span { from, until }),
              (van, Span { from: from - 1, until: until - 1 }),
            ])

            loaded = logs(edit tx, spans)
            for place, span in spans {
              expect (loaded.get(place) else []) == trim(whole[place], span.from, span.until)
            }
          }
        }

        for place, log in whole {
          found = outlook(edit tx, place, start - 9)  // as if the clock had been set back
          expect found.log == log.filter(report => report.event is not :outage(_)).last_items(1)
          expect not log.any(report => report.event is :outage(until) and until > found.now)
        }
      })
    }
  })
}
