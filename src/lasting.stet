// Running totals of a place's conditions, going by its lasting reports, which are all but its
// outages. timeline.stet adds those.
import ./cooling { Condition, Instant, Report, count_under, lasting_at }

// A report that no later one has wholly overruled. `before` has each condition's total at the time
// when it takes effect.
data Entry { report: Report, before: [Int; 4] }

// `log` has every report that was added. Only claims can read it.
pub type Lasting {
  pub readonly log: ProofOnly<List<Report>> = proof_only([]),
  entries: List<Entry> = [],
}
  claim are_in_order(@entries)
  claim every wanted: Condition, second: Int {
    total_of_entries(@entries, wanted, second) == total_of_log(@log, wanted, second)
  }

pub fn Lasting.of(log: [Report]) -> Lasting {
  claim result.log == log

  var lasting = Lasting {}
  for report in log { lasting.add(report) }

  lasting
}

fn Lasting.add(edit self, report: Report) {
  claim @log == old @log + [report]

  if report.event is :outage(_) {
    @log = proof_only(@log + [report])
    return
  }

  before = [
    @total(:cold, report.since),
    @total(:no_cooling, report.since),
    @total(:cooler_failed, report.since),
    @total(:packs_worn_out, report.since),
  ]

  spec earlier = @entries
  kept = @entries.partition_point(entry => entry.report.since < report.since)
  prove every wanted: Condition, second: Int {
    if second < report.since {
      total_of_entries(earlier[..kept], wanted, second) == total_of_entries(earlier, wanted, second)
    }
  } by {
    // The entries that are dropped all begin after that second.
    later_entries_dont_count(earlier, kept, wanted, second)
  }

  @entries.truncate(kept)
  @entries.push(Entry { report, before })
  @log = proof_only(@log + [report])
}

pub fn Lasting.total(self, wanted: Condition, second: Instant) -> Int {
  claim result == total_of_log(@log, wanted, second)

  begun = @entries.partition_point(entry => entry.report.since <= second)
  proof later_entries_dont_count(@entries, begun, wanted, second)
  latest = @entries[..begun].last() else return if wanted == :no_cooling { second } else { 0 }
  latest.before[Int(wanted)] + latest.report.event.seconds_in(wanted, latest.report.since, second)
}

// ## Proofs

// A total goes up by one for each second in that condition. Only its differences mean anything.
pub spec fn total_of_log(log: [Report], wanted: Condition, second: Int) -> Int {
  latest = log.last() else return if wanted == :no_cooling { second } else { 0 }
  if latest.event is :outage(_) { return total_of_log(log[..log.size - 1], wanted, second) }
  total_of_log(log[..log.size - 1], wanted, min(second, latest.since))
    + count_under(latest.event, wanted, latest.since, second)
}

spec fn total_of_entries(entries: [Entry], wanted: Condition, second: Int) -> Int {
  latest = entries.last() else return if wanted == :no_cooling { second } else { 0 }
  if second < latest.report.since {
    return total_of_entries(entries[..entries.size - 1], wanted, second)
  }

  latest.before[Int(wanted)] + count_under(latest.report.event, wanted, latest.report.since, second)
}

spec fn are_in_order(entries: [Entry]) -> Bool {
  every at in 0..entries.size {
    every other in 0..at { entries[other].report.since < entries[at].report.since }
  }
}

proof fn later_entries_dont_count(entries: [Entry], count: Int, wanted: Condition, second: Int) {
  require 0 <= count <= entries.size
  require every at in count..entries.size { second < entries[at].report.since }
  decreases entries.size
  claim total_of_entries(entries[..count], wanted, second)
    == total_of_entries(entries, wanted, second)

  if count < entries.size {
    later_entries_dont_count(entries[..entries.size - 1], count, wanted, second)
  }
}

pub proof fn total_counts_each_second(log: [Report], wanted: Condition, second: Int) {
  decreases log.size
  claim total_of_log(log, wanted, second + 1) - total_of_log(log, wanted, second)
    == Int(lasting_at(log, second) == wanted)

  if log.size > 0 {
    total_counts_each_second(log[..log.size - 1], wanted, second)
  }
}
