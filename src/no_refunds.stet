// The proof that used minutes never come back, however the record grows.
//
// It rests on one rule about what may be added, which the database checks at each commit: only bad
// news and deliveries may be dated before they're filed. Bad news is a cooler's failure, or goods
// or a bag having left their recorded place. A delivery's goods have to have been cold since, which
// main.stet claims of every route.
import ./cooling { Report, condition_at }
import ./exposure {
  History, Portion, Stay, are_exposures, count_exposed, is_warm_at, own_exposure, place_at,
  whereabouts,
}
import ./lineage { are_traced_back, is_lost }
import ./records { PortionRow, Records, StayRow, are_read_from, is_past, stays_of }
import ./reports { Excerpt }
import ./stowage { Stow, inside_at }
import ./trimming { Spans, are_trimmed, is_within, reach_outside, takes_in }
import ./warmth { Logs, count_warm_in, is_warm_in, log_at, stows_at }

// ## From one read of the database to the next

// What one call of `tracking.track` had: the rows, what it asked of the logs, and its answers.
// `whole_logs` has every report and stow in the database.
pub spec data Reading {
  records: Records,
  whole_logs: Frozen<Logs>,
  spans: Spans,
  log_spans: Spans,
  history: History,
  used: List<Int>,
}

// `track` claims this of its answers.
pub spec fn are_worked_out(used: [Int], history: History, records: Records, spans: Spans) -> Bool {
  are_read_from(history.portions, records)
    and is_past(records, history.now)
    and are_exposures(used, history)
    and is_within(history, spans)
}

// The second part is claimed of every `reports.Excerpt`, and the third is what the statements in
// `reports.logs` and `stows.during` do.
pub spec fn is_loaded(it: Reading) -> Bool {
  are_worked_out(it.used, it.history, it.records, it.spans)
    and reach_outside(it.log_spans, it.spans, it.history.logs)
    and are_trimmed(it.history.logs, it.whole_logs, it.spans, it.log_spans)
}

// All that database.stet lets happen to a consignment's rows, in transactions that begin at `now`
// or later. The comments name the rules that check each part.
pub spec fn has_only_grown(later: Records, records: Records, now: Int) -> Bool {
  // portions_are_kept
  later.rows.size >= records.rows.size
    and (every at, row in records.rows { has_at_most_ended(later.rows[at], row, now) })
    and has_only_more_stays(later.stays, records.stays, now)
}

spec fn has_at_most_ended(later: PortionRow, row: PortionRow, now: Int) -> Bool {
  // portions_only_end, sources_are_final, ends_are_filed_now and only_deliveries_are_backdated
  later.id == row.id
    and later.made_from == row.made_from
    and later.starts_at == row.starts_at
    and (later.ends_at == row.ends_at
      or (row.ends_at is none
        and later.ends_at is some(ended)
        and (ended.seconds() >= now or later.state == :delivered)))
}

spec fn has_only_more_stays(later: [StayRow], stays: [StayRow], now: Int) -> Bool {
  // stays_are_kept, stays_are_final, stays_are_filed_now and arrivals_are_never_backdated
  stays.size <= later.size and later[..stays.size] == stays and every at in stays.size..later.size {
    later[at].filed_at.seconds() >= now
      and (later[at].since == later[at].filed_at or later[at].place_id is none)
  }
}

// Each portion that has since been delivered with an earlier time than the first read was cold from
// then on, as that read saw it. `checked_delivery_is_cold` shows that the route sees to that.
pub spec fn are_delivered_cold(later: Records, first: Reading) -> Bool {
  every at, portion in first.history.portions {
    if portion.ends is none and later.rows.get(at) is some(row) and row.state == :delivered {
      is_cold_from(
        first.whole_logs,
        portion,
        row.ends_at?.seconds() else first.history.now,
        first.history.now,
      )
    }
  }
}

// No portion has used less at a later read, whatever has been accepted in between.
pub proof fn no_later_read_shows_less(first: Reading, second: Reading) {
  require is_loaded(first), is_loaded(second), second.history.now >= first.history.now
  require has_only_grown(second.records, first.records, first.history.now)
  require are_later_logs(second.whole_logs, first.whole_logs, first.history.now)
  require are_delivered_cold(second.records, first)
  claim first.used.size <= second.used.size
  claim every at in 0..first.used.size { second.used[at] >= first.used[at] }

  spec before = History { ..first.history, logs: first.whole_logs }
  spec after = History { ..second.history, logs: second.whole_logs }

  // Each read's answers are those of the whole logs.
  trimming.trimming_keeps_exposures(first.history, before, first.spans, first.log_spans, first.used)
  trimming.trimming_keeps_exposures(
    second.history, after, second.spans, second.log_spans, second.used,
  )
  grown_records_are_later(after, before, second.records, first.records)
  used_time_never_falls(before, after, first.used, second.used)
}

// Goods that a delivery finds cold since `ended` were cold since then at every earlier read too.
// `checked` is the portion as the delivery read it, and the rest is from `custody.was_cold_since`.
pub proof fn checked_delivery_is_cold(
  history: History,
  portion: Portion,
  checked: Portion,
  whole_logs: Logs,
  excerpt: Excerpt,
  ended: Int,
  now: Int,
) {
  require now >= history.now, are_later_logs(whole_logs, history.logs, history.now)
  require are_later_stays(checked.stays, portion.stays, history.now), portion.lost_at is none
  require are_trimmed(excerpt.logs, whole_logs, excerpt.spans, excerpt.log_spans)
  require checked.stays.last() is some(stay)
    and stay.since <= ended
    and takes_in(excerpt.spans, stay.place, ended, now)
    and count_warm_in(excerpt.logs, stay.place, ended, now) == 0
  decreases now - ended
  claim is_cold_from(history.logs, portion, ended, history.now)

  if ended < history.now {
    spec place = checked.stays[checked.stays.size - 1].place
    warmth.first_second_counts(excerpt.logs, place, ended, now)
    checked_delivery_is_cold(history, portion, checked, whole_logs, excerpt, ended + 1, now)
    if place is some(id) {
      trimming.trimming_keeps_warmth(
        excerpt.logs, whole_logs, excerpt.spans, excerpt.log_spans, id, ended,
      )
      warm_place_stays_warm(whole_logs, history.logs, history.now, id, ended)
    }
  }
}

proof fn grown_records_are_later(
  later: History,
  history: History,
  grown: Records,
  records: Records,
) {
  require are_read_from(history.portions, records), are_read_from(later.portions, grown)
  require is_past(records, history.now), has_only_grown(grown, records, history.now)
  require every at, portion in history.portions {
    if portion.ends is none and grown.rows[at].state == :delivered {
      is_cold_from(history.logs, portion, later.portions[at].ends else history.now, history.now)
    }
  }

  claim every at, portion in history.portions {
    is_later_portion(later.portions[at], portion, history)
  }

  prove every at, portion in history.portions {
    later.portions[at].sources == portion.sources
      and are_later_stays(later.portions[at].stays, portion.stays, history.now)
  } by {
    more_stays_are_later(grown.stays, records.stays, records.rows[at].id, history.now)
  }

  lost_goods_stay_lost(later.portions, history.portions, history.now, 0)
}

// This is about the portions from `first` on. Each is lost because of one that comes after it.
proof fn lost_goods_stay_lost(later: [Portion], portions: [Portion], now: Int, first: Int) {
  require are_traced_back(portions),
    are_traced_back(later),
    0 <= first <= portions.size <= later.size
  require every at, portion in portions {
    later[at].sources == portion.sources and are_later_stays(later[at].stays, portion.stays, now)
  }

  decreases portions.size - first
  claim every at in first..portions.size { is_still_lost(later[at], portions[at]) }

  if first < portions.size { lost_goods_stay_lost(later, portions, now, first + 1) }
}

proof fn more_stays_are_later(later: [StayRow], stays: [StayRow], portion_id: Int, now: Int) {
  require has_only_more_stays(later, stays, now)
  decreases later.size
  claim are_later_stays(stays_of(later, portion_id), stays_of(stays, portion_id), now)

  if later.size > stays.size {
    more_stays_are_later(later[..later.size - 1], stays, portion_id, now)
  }
}

// ## From one history to a later one

spec fn is_later_log(later: [Report], log: [Report], now: Int) -> Bool {
  // reports_are_kept, reports_are_final, reports_are_filed_now and only_failures_are_backdated
  log.size <= later.size and later[..log.size] == log and every at in log.size..later.size {
    later[at].event is :failure | :outage(_) or later[at].since >= now
  }
}

spec fn are_later_stays(later: [Stay], stays: [Stay], now: Int) -> Bool {
  stays.size <= later.size
    and later[..stays.size] == stays
    and every at in stays.size..later.size { later[at].place is none or later[at].since >= now }
}

spec fn are_later_stows(later: [Stow], stows: [Stow], now: Int) -> Bool {
  // stows_are_kept, stows_are_final, stows_are_filed_now and only_leaving_is_backdated
  stows.size <= later.size
    and later[..stows.size] == stows
    and every at in stows.size..later.size { later[at].inside is none or later[at].since >= now }
}

spec fn are_later_logs(later: Logs, logs: Logs, now: Int) -> Bool {
  every place: Int {
    is_later_log(log_at(later, place), log_at(logs, place), now)
      and are_later_stows(stows_at(later, place), stows_at(logs, place), now)
  }
}

spec fn is_still_lost(later: Portion, portion: Portion) -> Bool {
  if portion.lost_at is some(second) { is_lost(later, second) } else { true }
}

spec fn is_cold_from(logs: Logs, portion: Portion, from: Int, until: Int) -> Bool {
  every second in from..until { not is_warm_at(logs, whereabouts(portion), second) }
}

spec fn is_later_portion(later: Portion, portion: Portion, history: History) -> Bool {
  now = history.now
  later.sources == portion.sources
    and later.starts == portion.starts
    and are_later_stays(later.stays, portion.stays, now)
    and is_still_lost(later, portion)
    and match portion.ends {
      some(ended) => ended <= now and later.ends == some(ended)
      none => is_cold_from(history.logs, portion, later.ends else now, now)
    }
}

// Time has passed, and any number of reports, stows, stays and portions have been added.
pub spec fn is_later(later: History, history: History) -> Bool {
  later.now >= history.now
    and are_later_logs(later.logs, history.logs, history.now)
    and later.portions.size >= history.portions.size
    and every at, portion in history.portions {
      is_later_portion(later.portions[at], portion, history)
    }
}

pub proof fn used_time_never_falls(
  history: History,
  later: History,
  used: [Int],
  used_later: [Int],
) {
  require is_later(later, history), are_exposures(used, history), are_exposures(used_later, later)
  claim every at in 0..used.size { used_later[at] >= used[at] }

  none_falls(history, later, used, used_later, used.size)
}

// The same, for the first `count` portions.
proof fn none_falls(history: History, later: History, used: [Int], used_later: [Int], count: Int) {
  require is_later(later, history), 0 <= count <= history.portions.size
  require are_exposures(used, history), are_exposures(used_later, later)
  decreases count
  claim every at in 0..count { used_later[at] >= used[at] }

  if count > 0 {
    none_falls(history, later, used, used_later, count - 1)
    spec (before, after) = (history.portions[count - 1], later.portions[count - 1])
    count_never_falls(history, later, before, after, after.ends else later.now)

    // Any time that a late delivery cuts off was cold.
    if before.ends is none {
      cold_time_adds_nothing(history.logs, before, after.ends else history.now, history.now)
    }

    // Its sources come before it, so what it inherits hasn't fallen either.
    prove own_exposure(later, after) >= own_exposure(history, before)
  }
}

proof fn count_never_falls(
  history: History,
  later: History,
  before: Portion,
  after: Portion,
  until: Int,
) {
  require are_later_logs(later.logs, history.logs, history.now)
  require is_later_portion(after, before, history)
  decreases until - before.starts
  claim count_exposed(later.logs, whereabouts(after), before.starts, until) >= count_exposed(
    history.logs,
    whereabouts(before),
    before.starts,
    min(until, before.ends else history.now),
  )

  spec second = until - 1
  if before.starts <= second {
    count_never_falls(history, later, before, after, second)
    if second < history.now {
      place_is_kept_or_lost(after.stays, before.stays, history.now, second)
      if place_at(before.stays, second) is some(place) {
        warm_place_stays_warm(later.logs, history.logs, history.now, place, second)
      }
    }
  }
}

proof fn cold_time_adds_nothing(logs: Logs, portion: Portion, from: Int, until: Int) {
  require is_cold_from(logs, portion, from, until)
  decreases until - from
  claim count_exposed(logs, whereabouts(portion), portion.starts, until)
    == count_exposed(logs, whereabouts(portion), portion.starts, min(from, until))

  if from < until { cold_time_adds_nothing(logs, portion, from, until - 1) }
}

proof fn place_is_kept_or_lost(later: [Stay], stays: [Stay], now: Int, second: Int) {
  require are_later_stays(later, stays, now), second < now
  decreases later.size
  claim place_at(later, second) is none or place_at(later, second) == place_at(stays, second)

  if later.size > stays.size {
    place_is_kept_or_lost(later[..later.size - 1], stays, now, second)
  }
}

// A second in which goods were charged is never made cold, by a report or by a stow.
proof fn warm_place_stays_warm(later: Logs, logs: Logs, now: Int, place: Int, second: Int) {
  require are_later_logs(later, logs, now), second < now
  claim if is_warm_in(logs, place, second) { is_warm_in(later, place, second) }

  warm_stays_warm(log_at(later, place), log_at(logs, place), now, second)
  inside_is_kept_or_lost(stows_at(later, place), stows_at(logs, place), now, second)
  if inside_at(stows_at(logs, place), second) is some(outside) {
    warm_stays_warm(log_at(later, outside), log_at(logs, outside), now, second)
  }
}

proof fn inside_is_kept_or_lost(later: [Stow], stows: [Stow], now: Int, second: Int) {
  require are_later_stows(later, stows, now), second < now
  decreases later.size
  claim inside_at(later, second) is none or inside_at(later, second) == inside_at(stows, second)

  if later.size > stows.size {
    inside_is_kept_or_lost(later[..later.size - 1], stows, now, second)
  }
}

proof fn warm_stays_warm(later: [Report], log: [Report], now: Int, second: Int) {
  require is_later_log(later, log, now), second < now
  decreases later.size
  claim if condition_at(log, second) != :cold { condition_at(later, second) != :cold }

  if later.size > log.size { warm_stays_warm(later[..later.size - 1], log, now, second) }
}
