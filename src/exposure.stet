// How much warm time each portion of a consignment has used. It's never stored. It's derived from
// where the goods have been and from those places' logs, so a failure that's reported late reaches
// every portion that it touched, through any splits and mixes since.
import ./allowance { Allowance }
import ./cooling { Instant, count_both_warm }
import ./stowage { Spell, inside_at }
import ./warmth { Logs, count_warm_in, is_warm_in, log_at, stows_at }

// From `since` until its next stay, a portion is in this place, or in no recorded place. If that's
// for a trip, `due` is when the trip should end, and `stow_id` is the place's last stow when the
// stay was saved. Any later one ends the trip.
pub data Stay { place: Int?, since: Instant, due: Instant? = none, stow_id: Int? = none }

// Some units that travel together. A portion ends when it's split, mixed, delivered or discarded.
// `sources` has the positions of those that it was made from: one for a split, several for a mix,
// and none for the consignment as it was shipped. From `lost_at` on it was in no recorded place,
// whatever its stays say, since goods that were made from it had left by then (lineage.stet).
pub data Portion {
  sources: List<Size>,
  starts: Instant,
  ends: Instant?,
  stays: List<Stay>,
  lost_at: Instant? = none,
}

pub data History { portions: List<Portion>, logs: Frozen<Logs>, now: Instant }
  where every at, portion in portions {
    every source in portion.sources { source < at }
  }

// ## What a history means, one second at a time

pub spec fn place_at(stays: [Stay], second: Int) -> Int? {
  latest = stays.last() else return none
  if second < latest.since { place_at(stays[..stays.size - 1], second) } else { latest.place }
}

pub spec fn whereabouts(portion: Portion) -> [Stay] {
  since = portion.lost_at else return portion.stays
  portion.stays + [Stay { place: none, since }]
}

// Goods are warm unless the record puts them in a place, and says that the place was cold, or was
// inside one that was.
pub spec fn is_warm_at(logs: Logs, stays: [Stay], second: Int) -> Bool {
  place = place_at(stays, second)
  place is none or is_warm_in(logs, place, second)
}

pub spec fn count_exposed(logs: Logs, stays: [Stay], from: Int, until: Int) -> Int {
  decreases until - from
  claim 0 <= result <= max(until - from, 0)

  if until <= from { return 0 }
  count_exposed(logs, stays, from, until - 1) + Int(is_warm_at(logs, stays, until - 1))
}

// The warm seconds of a portion's own life, without those that it inherited.
pub spec fn own_exposure(history: History, portion: Portion) -> Int {
  count_exposed(history.logs, whereabouts(portion), portion.starts, portion.ends else history.now)
}

pub spec fn is_worst_of(worst: Int, sources: [Size], used: [Int]) -> Bool {
  (every source in sources { source < used.size and used[source] <= worst })
    and if sources.size == 0 {
      worst == 0
    } else {
      any source in sources { source < used.size and used[source] == worst }
    }
}

// Each portion has used the worst of what its sources had, and its own warm seconds on top.
pub spec fn are_exposures(used: [Int], history: History) -> Bool {
  used.size == history.portions.size and every at, portion in history.portions {
    is_worst_of(used[at] - own_exposure(history, portion), portion.sources, used)
  }
}

// ## Working it out, one leg at a time

// The time that a portion spent on one stay. `portion` is a position in the history.
data Visit { portion: Size, place: Int?, from: Instant, until: Instant, warm_seconds: Int }

// The part of a visit in which its place wasn't moved. `inside` is where that was stowed.
pub data Leg {
  portion: Size,
  place: Int?,
  inside: Int? = none,
  from: Instant,
  until: Instant,
  warm_seconds: Int,
}

spec fn was_in(history: History, position: Size, place: Int?, from: Int, until: Int) -> Bool {
  position < history.portions.size
    and history.portions[position].starts <= from < until
    and until <= (history.portions[position].ends else history.now)
    and every second in from..until {
      place_at(whereabouts(history.portions[position]), second) == place
    }
}

spec fn is_true_visit(history: History, visit: Visit) -> Bool {
  was_in(history, visit.portion, visit.place, visit.from, visit.until)
    and visit.warm_seconds == count_warm_in(history.logs, visit.place, visit.from, visit.until)
}

// For all of the leg, the portion was in its place, and that was inside what it says. It has the
// seconds in which neither was cold.
pub spec fn is_true_leg(history: History, leg: Leg) -> Bool {
  (place, outside) = (log_at(history.logs, leg.place), log_at(history.logs, leg.inside))
  was_in(history, leg.portion, leg.place, leg.from, leg.until)
    and (every second in leg.from..leg.until {
      inside_at(stows_at(history.logs, leg.place), second) == leg.inside
    })
    and leg.warm_seconds == count_both_warm(place, outside, leg.from, leg.until)
}

fn History.visit(self, portion: Size, place: Int?, from: Instant, until: Instant) -> Visit {
  Visit { portion, place, from, until, warm_seconds: @logs.warm_seconds(place, from, until) }
}

// A portion's own life in order, leaving out any stay that took no time.
fn History.visits(self, position: Size) -> List<Visit> {
  require position < @portions.size
  claim result.sum(visit => visit.warm_seconds) == own_exposure(self, @portions[position])
  claim every visit in result { visit.portion == position and is_true_visit(self, visit) }

  portion = @portions[position]
  var stays = copy portion.stays
  if portion.lost_at is some(since) { stays.push(Stay { place: none, since }) }

  var visits = List<Visit>(), end = portion.ends else @now
  for at, stay in reverse stays {
    invariant visits.sum(visit => visit.warm_seconds)
        + count_exposed(@logs, stays[..at], portion.starts, end)
      == own_exposure(self, portion)
    invariant every visit in visits { visit.portion == position and is_true_visit(self, visit) }
    invariant every second in portion.starts..end {
      place_at(stays, second) == place_at(stays[..at], second)
    }

    proof latest_stay_decides(@logs, stays[..at + 1], portion.starts, end)
    from = max(portion.starts, stay.since)
    if from < end { visits.push(@visit(position, stay.place, from, end)) }
    end = min(end, stay.since)
  }

  proof unrecorded_time_is_warm(@logs, stays[..0], portion.starts, end)
  if portion.starts < end { visits.push(@visit(position, none, portion.starts, end)) }
  visits.reverse()
  visits
}

// A portion's visits, divided wherever its bag was moved.
fn History.legs(self, position: Size) -> List<Leg> {
  require position < @portions.size
  claim result.sum(leg => leg.warm_seconds) == own_exposure(self, @portions[position])
  claim every leg in result { leg.portion == position and is_true_leg(self, leg) }

  var legs = List<Leg>()
  for visit in @visits(position) { legs.append(@legs_of(visit)) }
  legs
}

fn History.legs_of(self, visit: Visit) -> List<Leg> {
  proved require is_true_visit(self, visit)
  claim result.sum(leg => leg.warm_seconds) == visit.warm_seconds
  claim every leg in result { leg.portion == visit.portion and is_true_leg(self, leg) }

  var legs = List<Leg>(), end = visit.until
  while visit.from < end {
    invariant legs.sum(leg => leg.warm_seconds) + count_warm_in(@logs, visit.place, visit.from, end)
      == visit.warm_seconds

    Spell { inside, from, until } = @logs.last_spell(visit.place, visit.from, end)
    warm_seconds = @logs.warm_seconds(visit.place, from, until)
    legs.push(Leg { portion: visit.portion, place: visit.place, inside, from, until, warm_seconds })
    end = from
  }

  legs.reverse()
  legs
}

fn worst_source(sources: [Size], used: [Int]) -> Size? { sources.max_by(source => used[source]) }

// The warm seconds that each portion has used.
pub fn History.exposures(self) -> List<Int> {
  claim are_exposures(result, self)

  var used = List<Int>()
  for at, portion in @portions {
    inherited = if worst_source(portion.sources, used) is some(source) { used[source] } else { 0 }
    used.push(inherited + @visits(at).sum(visit => visit.warm_seconds))
  }

  used
}

// The legs that led to a portion's exposure, from when the goods were shipped. Before a mix,
// they're those of the source that was worst off.
pub fn History.trail(self, position: Size) -> List<Leg> {
  require position < @portions.size
  claim result.sum(leg => leg.warm_seconds) == @exposures()[position]
  claim every leg in result { is_true_leg(self, leg) }

  used = @exposures()
  var trail = List<Leg>(), next: Size? = position
  while next is some(at) {
    invariant if next is some(earlier) {
      earlier < used.size and trail.sum(leg => leg.warm_seconds) + used[earlier] == used[position]
    } else {
      trail.sum(leg => leg.warm_seconds) == used[position]
    }

    trail.append(@legs(at).reversed())
    next = worst_source(@portions[at].sources, used)
  }

  trail.reverse()
  trail
}

// ## Proofs

proof fn latest_stay_decides(logs: Logs, stays: [Stay], from: Int, until: Int) {
  require stays.size > 0
  decreases until - from

  spec latest = stays[stays.size - 1]
  claim count_exposed(logs, stays, from, until)
    == count_exposed(logs, stays[..stays.size - 1], from, min(until, latest.since))
      + count_warm_in(logs, latest.place, max(from, latest.since), until)

  if from < until { latest_stay_decides(logs, stays, from, until - 1) }
}

// A span in which the goods have no recorded place is warm from end to end.
pub proof fn unrecorded_time_is_warm(logs: Logs, stays: [Stay], from: Int, until: Int) {
  require every second in from..until { place_at(stays, second) is none }
  decreases until - from
  claim count_exposed(logs, stays, from, until) == max(until - from, 0)
  claim count_warm_in(logs, none, from, until) == max(until - from, 0)

  if from < until { unrecorded_time_is_warm(logs, stays, from, until - 1) }
}

// Repacking never makes goods look fresher than any that went into them.
pub proof fn repacking_hides_nothing(history: History, used: [Int]) {
  require are_exposures(used, history)
  claim every at, portion in history.portions {
    every source in portion.sources { used[at] >= used[source] }
  }
}

// The portion had ended by `end`, as its sources had, and both histories say the same of its
// seconds before that. They may say anything of later ones.
spec fn agree_until(history: History, other: History, at: Size, end: Int) -> Bool {
  (portion, same) = (history.portions[at], other.portions[at])
  same.sources == portion.sources
    and same.starts == portion.starts
    and same.ends == portion.ends
    and (every source in portion.sources { has_ended_by(history.portions[source], end) })
    and every second in portion.starts..end {
      is_warm_at(other.logs, whereabouts(same), second)
        == is_warm_at(history.logs, whereabouts(portion), second)
    }
}

spec fn has_ended_by(portion: Portion, end: Int) -> Bool {
  portion.ends is some(ended) and ended <= end
}

// Nothing that's said of the time from `end` on changes what goods that had ended by then have
// used. This is about the first `count` portions.
pub proof fn later_time_is_never_charged(
  history: History,
  other: History,
  used: [Int],
  other_used: [Int],
  end: Int,
  count: Int,
) {
  require are_exposures(used, history), are_exposures(other_used, other)
  require 0 <= count <= min(used.size, other_used.size)
  require every at in 0..count {
    if has_ended_by(history.portions[at], end) { agree_until(history, other, at, end) }
  }

  decreases count
  claim every at in 0..count {
    if has_ended_by(history.portions[at], end) { other_used[at] == used[at] }
  }

  if count > 0 {
    later_time_is_never_charged(history, other, used, other_used, end, count - 1)
  }
}

// Goods that are let onto a trip don't spoil at any second of it, as their exposure will later be
// counted, unless something new is reported. `trip` is the stay that the trip adds, and `outside`
// is what their bag is inside, if they're judged on that too.
pub proof fn no_trip_spoils_its_goods(
  logs: Logs,
  stays: [Stay],
  trip: Stay,
  outside: Int?,
  allowance: Allowance,
  due: Instant,
  second: Int,
) {
  require allowance.used_seconds
      + count_both_warm(log_at(logs, trip.place), log_at(logs, outside), trip.since, due)
    <= allowance.minutes * 60
  require outside is none
    or every later in trip.since..due { inside_at(stows_at(logs, trip.place), later) == outside }
  require trip.since <= second <= due
  decreases due - second
  claim allowance.used_seconds + count_exposed(logs, stays + [trip], trip.since, second)
    <= allowance.minutes * 60

  if second < due {
    no_trip_spoils_its_goods(logs, stays, trip, outside, allowance, due, second + 1)
  }
}
