// When a place was cold, going by the reports about its cooler or its cold packs.
//
// A place's log is its reports in the order that they were filed. Each says how things stand from
// its `since` onward, and overrules all that earlier reports said about that time. So a failure
// that's noticed late reaches back to when it began. A place with no reports has no cooling.
import json { Json }

// Whole seconds since 1970. A span of time includes its `from`, and leaves out its `until`.
pub type Instant = Int

pub type Event = cooler_running | packs_loaded(worn_out_at: Instant) | failure
pub data Report { since: Instant, event: Event }

pub type Condition = cold | no_cooling | cooler_failed | packs_worn_out
pub Condition is Json

// ## What a log means, one second at a time

pub spec fn condition_at(log: [Report], second: Int) -> Condition {
  latest = log.last() else return :no_cooling
  if second < latest.since { return condition_at(log[..log.size - 1], second) }
  match latest.event {
    :cooler_running => :cold
    :packs_loaded(worn_out_at) => if second < worn_out_at { :cold } else { :packs_worn_out }
    :failure => :cooler_failed
  }
}

pub spec fn count_in(log: [Report], wanted: Condition, from: Int, until: Int) -> Int {
  decreases until - from
  claim 0 <= result <= max(until - from, 0)

  if until <= from { return 0 }
  count_in(log, wanted, from, until - 1) + Int(condition_at(log, until - 1) == wanted)
}

pub spec fn count_warm(log: [Report], from: Int, until: Int) -> Int {
  max(until - from, 0) - count_in(log, :cold, from, until)
}

// ## Working it out, one report at a time

pub fn condition(log: [Report], second: Instant) -> Condition {
  claim result == condition_at(log, second)

  for report in reverse log {
    if second < report.since { continue }
    return match report.event {
      :cooler_running => :cold
      :packs_loaded(worn_out_at) => if second < worn_out_at { :cold } else { :packs_worn_out }
      :failure => :cooler_failed
    }
  }

  :no_cooling
}

fn span(from: Instant, until: Instant) -> Int { max(until - from, 0) }

// The part of a span that's in this condition, if the event is the latest word on all of it.
pub fn Event.seconds_in(self, wanted: Condition, from: Instant, until: Instant) -> Int {
  match (self, wanted) {
    (:cooler_running, :cold) | (:failure, :cooler_failed) => span(from, until)
    (:packs_loaded(worn_out_at), :cold) => span(from, min(until, worn_out_at))
    (:packs_loaded(worn_out_at), :packs_worn_out) => span(max(from, worn_out_at), until)
    else => 0
  }
}

pub fn seconds_in(log: [Report], wanted: Condition, from: Instant, until: Instant) -> Int {
  claim result == count_in(log, wanted, from, until)

  var total = 0, end = until
  for at, report in reverse log {
    invariant total + count_in(log[..at], wanted, from, end) == count_in(log, wanted, from, until)

    proof latest_report_decides(log[..at + 1], wanted, from, end)
    total += report.event.seconds_in(wanted, max(from, report.since), end)
    end = min(end, report.since)
  }

  proof empty_log_has_no_cooling(log[..0], wanted, from, end)
  if wanted == :no_cooling { total + span(from, end) } else { total }
}

// This looks ahead as well as back. A running cooler is expected to go on running.
pub fn warm_seconds(log: [Report], from: Instant, until: Instant) -> Int {
  claim result == count_warm(log, from, until)

  span(from, until) - seconds_in(log, :cold, from, until)
}

// ## Proofs

// `Event.seconds_in`, for times of any size.
pub spec fn count_under(event: Event, wanted: Condition, from: Int, until: Int) -> Int {
  match (event, wanted) {
    (:cooler_running, :cold) | (:failure, :cooler_failed) => max(until - from, 0)
    (:packs_loaded(worn_out_at), :cold) => max(min(until, worn_out_at) - from, 0)
    (:packs_loaded(worn_out_at), :packs_worn_out) => max(until - max(from, worn_out_at), 0)
    else => 0
  }
}

pub proof fn latest_report_decides(log: [Report], wanted: Condition, from: Int, until: Int) {
  require log.size > 0
  decreases until - from

  spec latest = log[log.size - 1]
  claim count_in(log, wanted, from, until)
    == count_in(log[..log.size - 1], wanted, from, min(until, latest.since))
      + count_under(latest.event, wanted, max(from, latest.since), until)

  if from < until { latest_report_decides(log, wanted, from, until - 1) }
}

pub proof fn empty_log_has_no_cooling(log: [Report], wanted: Condition, from: Int, until: Int) {
  require log.size == 0
  decreases until - from
  claim count_in(log, wanted, from, until)
    == if wanted == :no_cooling { max(until - from, 0) } else { 0 }

  if from < until { empty_log_has_no_cooling(log, wanted, from, until - 1) }
}
