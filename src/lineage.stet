// Follows goods back through their splits and mixes. A courier's word that goods left the cold is
// saved once, with the portion that was handed off, and also holds for all that it was made from.
import ./cooling { Instant }
import ./exposure {
  History, Portion, are_exposures, count_exposed, own_exposure, place_at, whereabouts,
}
import ./warmth { Logs }

// Whether some of this portion's goods are known to have left their recorded place by this second.
pub spec fn has_left(portion: Portion, second: Int) -> Bool {
  is_lost(portion, second)
    or any stay in portion.stays { stay.place is none and stay.since <= second }
}

pub spec fn is_lost(portion: Portion, second: Int) -> Bool {
  portion.lost_at is some(lost_at) and lost_at <= second
}

// A portion is lost exactly from when goods that were made from it had left.
pub spec fn are_traced_back(portions: [Portion]) -> Bool { are_traced_from(portions, 0) }

// The same, going only by the parts from `first` on.
spec fn are_traced_from(portions: [Portion], first: Size) -> Bool {
  (every part in first..portions.size {
    every source in portions[part].sources {
      source < part and every second: Int {
        is_lost(portions[source], second) or not has_left(portions[part], second)
      }
    }
  })
    and every at, portion in portions {
      portion.lost_at is none or any part in first..portions.size {
        portions[part].sources.has(at)
          and portion.lost_at is some(second)
          and has_left(portions[part], second)
      }
    }
}

// Sets each portion's `lost_at`.
pub fn trace_back(edit portions: List<Portion>) {
  require every at, portion in portions {
    every source in portion.sources { source < at }
  }

  proved require every portion in portions { portion.lost_at is none }
  claim are_traced_back(portions)
  claim only_differ_in_lost_at(portions, old portions)

  for at in reverse 0..portions.size {
    invariant are_traced_from(portions, at)

    if first_left(portions[at]) is some(left) {
      lose(edit portions, copy portions[at].sources, left)
    }
  }
}

spec fn only_differ_in_lost_at(portions: [Portion], others: [Portion]) -> Bool {
  portions.size == others.size and every at, portion in portions {
    portion == Portion { ..others[at], lost_at: portion.lost_at }
  }
}

fn lose(edit portions: List<Portion>, sources: [Size], left: Instant) {
  claim only_differ_in_lost_at(portions, old portions)
  claim every at, portion in portions {
    spec before = (old portions)[at].lost_at
    portion.lost_at == if sources.has(at) { some(min(before else left, left)) } else { before }
  }

  for source in sources {
    portions[source].lost_at = min(portions[source].lost_at else left, left)
  }
}

fn first_left(portion: Portion) -> Instant? {
  claim every second: Int {
    (result is some(left) and left <= second) == has_left(portion, second)
  }

  var first = portion.lost_at
  for stay in portion.stays {
    if stay.place is none { first = min(first else stay.since, stay.since) }
  }

  first
}

// When each portion, or any that it was made from, was last handed off or sent on a trip. If none
// has been, it's when the consignment starts.
pub fn last_handoffs(history: History) -> List<Instant> {
  claim result.size == history.portions.size

  var times = List<Instant>()
  for portion in history.portions {
    // A repacked portion's first stay only says where its sources were.
    is_just_repacked = not portion.sources.is_empty() and portion.stays.size <= 1
    own = if is_just_repacked { none } else { portion.stays.last()?.since }
    times.push(own else portion.sources.map(source => times[source]).max() else portion.starts)
  }

  times
}

// ## Proofs

// Each portion takes over as its sources end, which the database checks, and the consignment had
// started by `left`.
spec fn is_unbroken(history: History, left: Int) -> Bool {
  every portion in history.portions {
    (portion.sources.size > 0 or portion.starts <= left)
      and every source in portion.sources { history.portions[source].ends == some(portion.starts) }
  }
}

// However goods were repacked, all that they came from was in no recorded place once they'd left,
// and the goods have inherited every one of those seconds.
pub proof fn no_repacking_hides_warm_time(
  history: History,
  used: [Int],
  at: Size,
  left_at: Moment,
) {
  spec left = left_at.seconds()

  require are_traced_back(history.portions), are_exposures(used, history)
  require is_unbroken(history, left)
  require at < history.portions.size, has_left(history.portions[at], left)
  decreases at

  spec portion = history.portions[at]
  claim every source in portion.sources {
    has_left(history.portions[source], left) and every second: Int {
      second < left or place_at(whereabouts(history.portions[source]), second) is none
    }
  }

  claim used[at] - own_exposure(history, portion) >= max(portion.starts - left, 0)

  if portion.sources.first() is some(source) {
    no_repacking_hides_warm_time(history, used, source, left_at)
    spec earlier = history.portions[source]
    lost_time_is_warm(history.logs, earlier, left, portion.starts)
  }
}

proof fn lost_time_is_warm(logs: Logs, portion: Portion, left: Int, until: Int) {
  require is_lost(portion, left)
  decreases until - portion.starts
  claim count_exposed(logs, whereabouts(portion), portion.starts, until)
    >= until - max(portion.starts, left)

  if portion.starts < until { lost_time_is_warm(logs, portion, left, until - 1) }
}
