// When a place was cold, going by the reports about its cooler or its cold packs.
//
// A place's log is its reports in the order that they were filed. Each says how things stand from
// its `since` onward, and overrules all that earlier reports said about that time. So a failure
// that's noticed late reaches back to when it began. A place with no reports has no cooling.
//
// An outage is the exception. It's a failure that has ended, and only speaks of its own seconds.
import json { Json }

// Whole seconds since 1970. A span of time includes its `from`, and leaves out its `until`.
pub type Instant = Int

pub type Event =
  | cooler_running
  | packs_loaded(worn_out_at: Instant)
  | failure
  | outage(until: Instant)

pub data Report { since: Instant, event: Event }

pub type Condition = cold | no_cooling | cooler_failed | packs_worn_out
pub Condition is Json

// ## What a log means, one second at a time

pub spec fn condition_at(log: [Report], second: Int) -> Condition {
  if is_out_at(log, second) { :cooler_failed } else { lasting_at(log, second) }
}

pub spec fn is_out_at(log: [Report], second: Int) -> Bool {
  any report in log {
    report.event is :outage(until) and report.since <= second < until
  }
}

// The condition if there had been no outages.
pub spec fn lasting_at(log: [Report], second: Int) -> Condition {
  latest = log.last() else return :no_cooling
  earlier = lasting_at(log[..log.size - 1], second)
  if second < latest.since { return earlier }
  match latest.event {
    :cooler_running => :cold
    :packs_loaded(worn_out_at) => if second < worn_out_at { :cold } else { :packs_worn_out }
    :failure => :cooler_failed
    :outage(_) => earlier
  }
}

pub spec fn count_in(log: [Report], wanted: Condition, from: Int, until: Int) -> Int {
  decreases until - from
  claim 0 <= result <= max(until - from, 0)

  if until <= from { return 0 }
  count_in(log, wanted, from, until - 1) + Int(condition_at(log, until - 1) == wanted)
}

// The seconds in which one place is in this condition, and the other isn't cold.
pub spec fn count_while_warm(
  log: [Report],
  wanted: Condition,
  other: [Report],
  from: Int,
  until: Int,
) -> Int {
  decreases until - from

  if until <= from { return 0 }
  count_while_warm(log, wanted, other, from, until - 1)
    + Int(condition_at(log, until - 1) == wanted and condition_at(other, until - 1) != :cold)
}

// The seconds in which neither place is cold.
pub spec fn count_both_warm(log: [Report], other: [Report], from: Int, until: Int) -> Int {
  decreases until - from
  claim 0 <= result <= max(until - from, 0)

  if until <= from { return 0 }
  count_both_warm(log, other, from, until - 1)
    + Int(condition_at(log, until - 1) != :cold and condition_at(other, until - 1) != :cold)
}

// ## Working it out, one report at a time

pub fn condition(log: [Report], second: Instant) -> Condition {
  claim result == condition_at(log, second)

  if log.any(report => report.event is :outage(until) and report.since <= second < until) {
    return :cooler_failed
  }

  for report in reverse log {
    if second < report.since { continue }
    return match report.event {
      :cooler_running => :cold
      :packs_loaded(worn_out_at) => if second < worn_out_at { :cold } else { :packs_worn_out }
      :failure => :cooler_failed
      :outage(_) => continue
    }
  }

  :no_cooling
}

fn span(from: Instant, until: Instant) -> Int { max(until - from, 0) }

// The part of a span that's in this condition, if this lasting event is the latest word on all of
// it.
pub fn Event.seconds_in(self, wanted: Condition, from: Instant, until: Instant) -> Int {
  match (self, wanted) {
    (:cooler_running, :cold) | (:failure, :cooler_failed) => span(from, until)
    (:packs_loaded(worn_out_at), :cold) => span(from, min(until, worn_out_at))
    (:packs_loaded(worn_out_at), :packs_worn_out) => span(max(from, worn_out_at), until)
    else => 0
  }
}

// ## Proofs

// `Event.seconds_in`, for times of any size.
pub spec fn count_under(event: Event, wanted: Condition, from: Int, until: Int) -> Int {
  match (event, wanted) {
    (:cooler_running, :cold) | (:failure, :cooler_failed) => max(until - from, 0)
    (:packs_loaded(worn_out_at), :cold) => max(min(until, worn_out_at) - from, 0)
    (:packs_loaded(worn_out_at), :packs_worn_out) => max(until - max(from, worn_out_at), 0)
    else => 0
  }
}

// Whatever is reported before or after it, an outage changes its own seconds and no others.
pub proof fn outage_keeps_to_its_span(
  before: [Report],
  outage: Report,
  after: [Report],
  second: Int,
) {
  require outage.event is :outage(_)
  decreases after.size

  spec (log, without) = (before + [outage] + after, before + after)
  claim lasting_at(log, second) == lasting_at(without, second)
  claim condition_at(log, second)
    == if outage.event is :outage(until) and outage.since <= second < until {
      :cooler_failed
    } else {
      condition_at(without, second)
    }

  if after.size > 0 {
    outage_keeps_to_its_span(before, outage, after[..after.size - 1], second)
  }
}
