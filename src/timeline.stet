// A place's log with running totals, so that any span can be counted without reading through it.
// Every leg of every portion asks about a span, and a log can be any length.
import ./cooling { Condition, Instant, Report, count_in, count_under }

// A report that no later one has wholly overruled. `before` has each condition's total at the time
// when it takes effect.
data Entry { report: Report, before: [Int; 4] }

// `log` has every report that was added. Only claims can read it.
pub type Timeline {
  pub readonly log: ProofOnly<List<Report>> = proof_only([]),
  entries: List<Entry> = [],
}
  claim are_in_order(@entries)
  claim every wanted: Condition, second: Int {
    total_of_entries(@entries, wanted, second) == total_of_log(@log, wanted, second)
  }

pub fn Timeline.of(log: [Report]) -> Timeline {
  claim result.log == log

  var timeline = Timeline {}
  for report in log { timeline.add(report) }

  timeline
}

fn Timeline.add(edit self, report: Report) {
  claim @log == old @log + [report]

  before = [
    @total(:cold, report.since),
    @total(:no_cooling, report.since),
    @total(:cooler_failed, report.since),
    @total(:packs_worn_out, report.since),
  ]

  spec earlier = @entries
  kept = @entries.partition_point(entry => entry.report.since < report.since)
  prove every wanted: Condition, second: Int {
    if second < report.since {
      total_of_entries(earlier[..kept], wanted, second) == total_of_entries(earlier, wanted, second)
    }
  } by {
    later_entries_dont_count(earlier, kept, wanted, second)
  }

  @entries.truncate(kept)
  @entries.push(Entry { report, before })
  @log = proof_only(@log + [report])
}

fn Timeline.total(self, wanted: Condition, second: Instant) -> Int {
  claim result == total_of_log(@log, wanted, second)

  begun = @entries.partition_point(entry => entry.report.since <= second)
  proof later_entries_dont_count(@entries, begun, wanted, second)
  latest = @entries[..begun].last() else return if wanted == :no_cooling { second } else { 0 }
  latest.before[Int(wanted)] + latest.report.event.seconds_in(wanted, latest.report.since, second)
}

pub fn Timeline.seconds_in(self, wanted: Condition, from: Instant, until: Instant) -> Int {
  claim result == count_in(@log, wanted, from, until)

  if until <= from { return 0 }
  proof count_is_a_difference(@log, wanted, from, until)
  @total(wanted, until) - @total(wanted, from)
}

// ## Proofs

// A total goes up by one for each second in that condition. Only its differences mean anything.
spec fn total_of_log(log: [Report], wanted: Condition, second: Int) -> Int {
  latest = log.last() else return if wanted == :no_cooling { second } else { 0 }
  total_of_log(log[..log.size - 1], wanted, min(second, latest.since))
    + count_under(latest.event, wanted, latest.since, second)
}

spec fn total_of_entries(entries: [Entry], wanted: Condition, second: Int) -> Int {
  latest = entries.last() else return if wanted == :no_cooling { second } else { 0 }
  if second < latest.report.since {
    return total_of_entries(entries[..entries.size - 1], wanted, second)
  }

  latest.before[Int(wanted)] + count_under(latest.report.event, wanted, latest.report.since, second)
}

spec fn are_in_order(entries: [Entry]) -> Bool {
  every at in 0..entries.size {
    every other in 0..at { entries[other].report.since < entries[at].report.since }
  }
}

proof fn later_entries_dont_count(entries: [Entry], count: Int, wanted: Condition, second: Int) {
  require 0 <= count <= entries.size
  require every at in count..entries.size { second < entries[at].report.since }
  decreases entries.size
  claim total_of_entries(entries[..count], wanted, second)
    == total_of_entries(entries, wanted, second)

  if count < entries.size {
    later_entries_dont_count(entries[..entries.size - 1], count, wanted, second)
  }
}

proof fn count_is_a_difference(log: [Report], wanted: Condition, from: Int, until: Int) {
  require from <= until
  decreases log.size
  claim count_in(log, wanted, from, until)
    == total_of_log(log, wanted, until) - total_of_log(log, wanted, from)

  if log.last() is some(latest) {
    cooling.latest_report_decides(log, wanted, from, until)
    count_is_a_difference(
      log[..log.size - 1],
      wanted,
      min(from, latest.since),
      min(until, latest.since),
    )
  } else {
    cooling.empty_log_has_no_cooling(log, wanted, from, until)
  }
}
