// A place's log with running totals, so that any span can be counted without reading through it.
// Every leg of every portion asks about a span, and a log can be any length.
//
// Outages are reported in any order, so they're sorted and laid over the other reports' totals.
import ./cooling {
  Condition, Instant, Report, count_both_warm, count_in, count_while_warm, is_out_at, lasting_at,
}
import ./lasting { Lasting, total_of_log }

// Some time that's in an outage. `shift` has what it and those before it add to each condition's
// total, which is less than nothing for those that they replace.
data Stretch { since: Instant, until: Instant, shift: [Int; 4] = [0; 4] }

// Only claims can read `log`.
pub type Timeline {
  pub readonly log: ProofOnly<List<Report>>,
  lasting: Lasting,
  out: List<Stretch>,
}
  claim @lasting.log == @log and are_apart(@out) and are_summed(@out, @log)
  claim every second: Int { covers(@out, second) == is_out_at(@log, second) }

pub fn Timeline.of(log: [Report]) -> Timeline {
  claim result.log == log

  lasting = Lasting.of(log)
  stretches = stretches_of(log)
  var out = List<Stretch>()
  for done, stretch in stretches {
    invariant out.size == done and are_summed(out, log)
    invariant every at, kept in out {
      kept.since == stretches[at].since and kept.until == stretches[at].until
    }

    before = out.last()?.shift else [0; 4]
    shift = [
      before[0] + stretch.gain(lasting, :cold),
      before[1] + stretch.gain(lasting, :no_cooling),
      before[2] + stretch.gain(lasting, :cooler_failed),
      before[3] + stretch.gain(lasting, :packs_worn_out),
    ]

    out.push(Stretch { ..stretch, shift })
  }

  Timeline { log: proof_only(copy log), lasting, out }
}

// All the time that's in an outage, in order and only once.
fn stretches_of(log: [Report]) -> List<Stretch> {
  claim are_apart(result)
  claim every second: Int { covers(result, second) == is_out_at(log, second) }

  var outages = log.filter_map(report => if report.event is :outage(until) {
    Stretch { since: report.since, until }
  } else {
    none
  })

  outages.sort_by_int(outage => outage.since)

  var stretches = List<Stretch>()
  for done, outage in outages {
    invariant every second: Int { covers(stretches, second) == covers(outages[..done], second) }

    // The last stretch ends with an outage that began no later than this one, so the part of this
    // one that's cut off is already covered.
    invariant stretches.last() is none
      or any earlier in outages[..done] { earlier.until == stretches[stretches.size - 1].until }

    since = max(outage.since, stretches.last()?.until else outage.since)
    if since < outage.until { stretches.push(Stretch { since, until: outage.until }) }
  }

  stretches
}

fn Stretch.gain(self, lasting: Lasting, wanted: Condition) -> Int {
  claim result == gain_of(self, lasting.log, wanted)

  replaced = lasting.total(wanted, @until) - lasting.total(wanted, @since)
  if wanted == :cooler_failed { @until - @since - replaced } else { -replaced }
}

fn Timeline.total(self, wanted: Condition, second: Instant) -> Int {
  claim result == total_with(@out, @log, wanted, second)

  begun = @out.partition_point(stretch => stretch.since <= second)
  proof later_stretches_dont_count(@out, begun, @log, wanted, second)
  latest = @out[..begun].last() else return @lasting.total(wanted, second)
  to_come = if wanted == :cooler_failed { max(latest.until - second, 0) } else { 0 }
  @lasting.total(wanted, max(second, latest.until)) + latest.shift[Int(wanted)] - to_come
}

pub fn Timeline.seconds_in(self, wanted: Condition, from: Instant, until: Instant) -> Int {
  claim result == count_in(@log, wanted, from, until)

  if until <= from { return 0 }
  proof count_is_a_difference(@out, @log, wanted, from, until)
  @total(wanted, until) - @total(wanted, from)
}

// The two totals settle this if either place is the same all through the span. Otherwise it's
// halved, so the work goes by whichever of them changes less often.
pub fn Timeline.seconds_while_warm(
  self,
  wanted: Condition,
  other: Timeline,
  from: Instant,
  until: Instant,
) -> Int {
  claim result == count_while_warm(@log, wanted, other.log, from, until)
  decreases until - from

  if until <= from { return 0 }
  (own, cold) = (@seconds_in(wanted, from, until), other.seconds_in(:cold, from, until))
  (least, most) = (max(own - cold, 0), min(own, until - from - cold))
  if least == most or until - from == 1 { return least }

  middle = from + (until - from) / 2
  @seconds_while_warm(wanted, other, from, middle)
    + @seconds_while_warm(wanted, other, middle, until)
}

// The seconds in which neither place is cold.
pub fn Timeline.warm_with(self, other: Timeline, from: Instant, until: Instant) -> Int {
  claim result == count_both_warm(@log, other.log, from, until)

  other_warm = max(until - from, 0) - other.seconds_in(:cold, from, until)
  other_warm - @seconds_while_warm(:cold, other, from, until)
}

// For logs that are only asked about once. This looks ahead as well as back, and a running cooler
// is expected to go on running. `outside` is that of the place that a bag is inside.
pub fn warm_seconds(log: [Report], from: Instant, until: Instant, outside: [Report] = []) -> Int {
  claim result == count_both_warm(log, outside, from, until)

  Timeline.of(log).warm_with(Timeline.of(outside), from, until)
}

// ## Proofs

spec fn covers(stretches: [Stretch], second: Int) -> Bool {
  any stretch in stretches { stretch.since <= second < stretch.until }
}

spec fn are_apart(out: [Stretch]) -> Bool {
  every at, stretch in out {
    stretch.since < stretch.until and every other in 0..at { out[other].until <= stretch.since }
  }
}

spec fn gain_of(stretch: Stretch, log: [Report], wanted: Condition) -> Int {
  (if wanted == :cooler_failed { stretch.until - stretch.since } else { 0 })
    - (total_of_log(log, wanted, stretch.until) - total_of_log(log, wanted, stretch.since))
}

spec fn are_summed(out: [Stretch], log: [Report]) -> Bool {
  every at, stretch in out {
    every wanted: Condition {
      stretch.shift[Int(wanted)]
        == (if at == 0 { 0 } else { out[at - 1].shift[Int(wanted)] })
          + gain_of(stretch, log, wanted)
    }
  }
}

spec fn total_with(out: [Stretch], log: [Report], wanted: Condition, second: Int) -> Int {
  latest = out.last() else return total_of_log(log, wanted, second)
  if second < latest.since { return total_with(out[..out.size - 1], log, wanted, second) }
  to_come = if wanted == :cooler_failed { max(latest.until - second, 0) } else { 0 }
  total_of_log(log, wanted, max(second, latest.until)) + latest.shift[Int(wanted)] - to_come
}

proof fn later_stretches_dont_count(
  out: [Stretch],
  count: Int,
  log: [Report],
  wanted: Condition,
  second: Int,
) {
  require 0 <= count <= out.size
  require every at in count..out.size { second < out[at].since }
  decreases out.size
  claim total_with(out[..count], log, wanted, second) == total_with(out, log, wanted, second)

  if count < out.size {
    later_stretches_dont_count(out[..out.size - 1], count, log, wanted, second)
  }
}

proof fn total_counts_each_second(out: [Stretch], log: [Report], wanted: Condition, second: Int) {
  require are_apart(out), are_summed(out, log)
  decreases out.size
  claim total_with(out, log, wanted, second + 1) - total_with(out, log, wanted, second)
    == Int(wanted == if covers(out, second) { :cooler_failed } else { lasting_at(log, second) })

  lasting.total_counts_each_second(log, wanted, second)
  if out.size > 0 {
    total_counts_each_second(out[..out.size - 1], log, wanted, second)
  }
}

proof fn count_is_a_difference(
  out: [Stretch],
  log: [Report],
  wanted: Condition,
  from: Int,
  until: Int,
) {
  require from <= until, are_apart(out), are_summed(out, log)
  require every second in from..until { covers(out, second) == is_out_at(log, second) }
  decreases until - from
  claim count_in(log, wanted, from, until)
    == total_with(out, log, wanted, until) - total_with(out, log, wanted, from)

  if from < until {
    count_is_a_difference(out, log, wanted, from, until - 1)
    total_counts_each_second(out, log, wanted, until - 1)
  }
}
