// The proof that used minutes never come back, however the record grows.
//
// It rests on one rule about what may be added, which the routes have to keep: only bad news may
// be dated before it's filed. That's a cooler's failure, or goods having left their recorded place.
import ./cooling { Report, condition_at }
import ./exposure {
  History, Logs, Portion, Stay, are_exposures, count_exposed, is_warm_at, log_at, own_exposure,
  place_at,
}

spec fn is_later_log(later: [Report], log: [Report], now: Int) -> Bool {
  log.size <= later.size
    and later[..log.size] == log
    and every at in log.size..later.size { later[at].event is :failure or later[at].since >= now }
}

spec fn are_later_stays(later: [Stay], stays: [Stay], now: Int) -> Bool {
  stays.size <= later.size
    and later[..stays.size] == stays
    and every at in stays.size..later.size { later[at].place is none or later[at].since >= now }
}

spec fn are_later_logs(later: Logs, logs: Logs, now: Int) -> Bool {
  every place: Int { is_later_log(log_at(later, place), log_at(logs, place), now) }
}

spec fn is_later_portion(later: Portion, portion: Portion, now: Int) -> Bool {
  later.sources == portion.sources
    and later.starts == portion.starts
    and are_later_stays(later.stays, portion.stays, now)
    and match portion.ends {
      some(ended) => ended <= now and later.ends == some(ended)
      none => (later.ends else now) >= now
    }
}

// Time has passed, and any number of reports, stays and portions have been added.
pub spec fn is_later(later: History, history: History) -> Bool {
  later.now >= history.now
    and are_later_logs(later.logs, history.logs, history.now)
    and later.portions.size >= history.portions.size
    and every at, portion in history.portions {
      is_later_portion(later.portions[at], portion, history.now)
    }
}

pub proof fn used_time_never_falls(
  history: History,
  later: History,
  used: [Int],
  used_later: [Int],
) {
  require is_later(later, history), are_exposures(used, history), are_exposures(used_later, later)
  claim every at in 0..used.size { used_later[at] >= used[at] }

  none_falls(history, later, used, used_later, used.size)
}

// The same, for the first `count` portions.
proof fn none_falls(history: History, later: History, used: [Int], used_later: [Int], count: Int) {
  require is_later(later, history), 0 <= count <= history.portions.size
  require are_exposures(used, history), are_exposures(used_later, later)
  decreases count
  claim every at in 0..count { used_later[at] >= used[at] }

  if count > 0 {
    none_falls(history, later, used, used_later, count - 1)
    spec (before, after) = (history.portions[count - 1], later.portions[count - 1])
    count_never_falls(history, later, before, after, after.ends else later.now)

    // Its sources come before it, so what it inherits hasn't fallen either.
    prove own_exposure(later, after) >= own_exposure(history, before)
  }
}

proof fn count_never_falls(
  history: History,
  later: History,
  before: Portion,
  after: Portion,
  until: Int,
) {
  require are_later_logs(later.logs, history.logs, history.now)
  require is_later_portion(after, before, history.now)
  decreases until - before.starts
  claim count_exposed(later.logs, after.stays, before.starts, until) >= count_exposed(
    history.logs,
    before.stays,
    before.starts,
    min(until, before.ends else history.now),
  )

  spec second = until - 1
  if before.starts <= second {
    count_never_falls(history, later, before, after, second)
    if second < history.now {
      place_is_kept_or_lost(after.stays, before.stays, history.now, second)
      if place_at(before.stays, second) is some(place) {
        warm_stays_warm(log_at(later.logs, place), log_at(history.logs, place), history.now, second)
      }
    }
  }
}

proof fn place_is_kept_or_lost(later: [Stay], stays: [Stay], now: Int, second: Int) {
  require are_later_stays(later, stays, now), second < now
  decreases later.size
  claim place_at(later, second) is none or place_at(later, second) == place_at(stays, second)

  if later.size > stays.size {
    place_is_kept_or_lost(later[..later.size - 1], stays, now, second)
  }
}

proof fn warm_stays_warm(later: [Report], log: [Report], now: Int, second: Int) {
  require is_later_log(later, log, now), second < now
  decreases later.size
  claim if condition_at(log, second) != :cold { condition_at(later, second) != :cold }

  if later.size > log.size { warm_stays_warm(later[..later.size - 1], log, now, second) }
}
