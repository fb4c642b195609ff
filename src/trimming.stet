// The proof that nothing is lost by loading only part of each place's log and of each bag's stows.
import ./cooling { Instant, Report, count_both_warm, is_out_at, lasting_at }
import ./exposure {
  History, Portion, Stay, are_exposures, count_exposed, own_exposure, place_at, whereabouts,
}
import ./records { Records, StayRow, are_read_from, stays_of }
import ./stowage { Stow, inside_at }
import ./warmth { Logs, is_warm_in, log_at, stows_at }

// The time that a place's log is wanted for, including both ends.
pub data Span { from: Instant, until: Instant }

// Each place's span, by the place's id.
pub type Spans = Map<Int, Span>

// Makes the place's span long enough to take in this one too.
pub fn widen(edit spans: Spans, place: Int, span: Span) {
  claim is_wider(spans, old spans) and takes_in(spans, place, span.from, span.until)

  before = spans.get(place) else span
  spans[place] = Span { from: min(before.from, span.from), until: max(before.until, span.until) }
}

// Adds the places that each bag was inside during its span.
pub fn with_outsides(spans: Spans, stows: Map<Int, List<Stow>>) -> Spans {
  claim is_wider(result, spans)
  claim every bag, span in spans { are_reached(stows.get(bag) else [], span, result) }

  var wider = copy spans
  for bag, span in spans {
    for stow in stows.get(bag) else [] {
      place = stow.inside else continue
      widen(edit wider, place, Span { from: max(stow.since, span.from), until: span.until })
    }
  }

  wider
}

// The logs are wanted for each place's own span, and for whatever it was inside during that.
pub spec fn reach_outside(log_spans: Spans, spans: Spans, logs: Logs) -> Bool {
  is_wider(log_spans, spans)
    and every bag, span in spans { are_reached(stows_at(logs, bag), span, log_spans) }
}

spec fn are_reached(stows: [Stow], span: Span, log_spans: Spans) -> Bool {
  every stow in stows {
    takes_in(log_spans, stow.inside, max(stow.since, span.from), span.until)
  }
}

// What the statement in `stows.during` keeps of a bag's stows.
pub spec fn trimmed_stows(stows: [Stow], from: Int, until: Int) -> [Stow] {
  latest = stows.last() else return []
  kept = if latest.since <= from { [] } else { trimmed_stows(stows[..stows.size - 1], from, until) }
  if latest.since <= until { kept + [latest] } else { kept }
}

// The same as code, so that stows.tests can compare it with that statement.
pub fn trim_stows(stows: [Stow], from: Int, until: Int) -> List<Stow> {
  claim result == trimmed_stows(stows, from, until)

  var kept = List<Stow>()
  for stow in stows {
    if stow.since <= from { kept.clear() }
    if stow.since <= until { kept.push(stow) }
  }

  kept
}

// What the statement in `reports.logs` keeps of a log.
pub spec fn trimmed(log: [Report], from: Int, until: Int) -> [Report] {
  latest = log.last() else return []
  earlier = trimmed(log[..log.size - 1], from, until)
  if latest.event is :outage(ended) {
    return if latest.since <= until and from < ended { earlier + [latest] } else { earlier }
  }

  kept = if latest.since <= from {
    earlier.filter(report => report.event is :outage(_))
  } else {
    earlier
  }

  if latest.since <= until { kept + [latest] } else { kept }
}

// The same as code, so that reports.tests can compare it with that statement.
pub fn trim(log: [Report], from: Int, until: Int) -> List<Report> {
  claim result == trimmed(log, from, until)

  var kept = List<Report>()
  for report in log {
    if report.event is :outage(ended) {
      if ended <= from { continue }
    } else if report.since <= from {
      kept.retain(earlier => earlier.event is :outage(_))
    }

    if report.since <= until { kept.push(report) }
  }

  kept
}

proof fn trimming_keeps_conditions(log: [Report], from: Int, until: Int, second: Int) {
  require from <= second <= until
  decreases log.size
  claim lasting_at(trimmed(log, from, until), second) == lasting_at(log, second)
  claim is_out_at(trimmed(log, from, until), second) == is_out_at(log, second)

  if log.size > 0 {
    trimming_keeps_conditions(log[..log.size - 1], from, until, second)
  }
}

// The warm time that's left of a trip, for one that's due at `until`. `outside` is the log of what
// the goods' bag is inside, or is empty.
pub proof fn trimming_keeps_warm_time(
  log: [Report],
  outside: [Report],
  from: Int,
  until: Int,
  end: Int,
) {
  require end <= until
  decreases end - from
  claim count_both_warm(trimmed(log, from, until), trimmed(outside, from, until), from, end)
    == count_both_warm(log, outside, from, end)

  if from < end {
    trimming_keeps_warm_time(log, outside, from, until, end - 1)
    trimming_keeps_conditions(log, from, until, end - 1)
    trimming_keeps_conditions(outside, from, until, end - 1)
  }
}

// Each stay's place has a span that begins by then, and lasts as long as any of the portions.
pub spec fn are_covered(records: Records, now: Int, spans: Spans) -> Bool {
  every stay in records.stays {
    every row in records.rows {
      takes_in(spans, stay.place_id, stay.since.seconds(), row.ends_at?.seconds() else now)
    }
  }
}

pub spec fn takes_in(spans: Spans, place: Int?, from: Int, until: Int) -> Bool {
  id = place else return true
  spans.get(id) is some(span) and span.from <= from and until <= span.until
}

pub spec fn is_wider(spans: Spans, than: Spans) -> Bool {
  every place, span in than { takes_in(spans, place, span.from, span.until) }
}

// Whether the goods were never in another place, or in one of these outside its span.
pub spec fn is_within(history: History, spans: Spans) -> Bool {
  every portion in history.portions {
    are_within(portion.stays, portion.ends else history.now, spans)
  }
}

spec fn are_within(stays: [Stay], end: Int, spans: Spans) -> Bool {
  every stay in stays { takes_in(spans, stay.place, stay.since, end) }
}

pub proof fn covered_records_are_within(records: Records, history: History, spans: Spans) {
  require are_read_from(history.portions, records), are_covered(records, history.now, spans)
  claim every at, portion in history.portions {
    are_within(portion.stays, portion.ends else history.now, spans)
  } by {
    stays_are_within(records.stays, records.rows[at].id, portion.ends else history.now, spans)
  }
}

proof fn stays_are_within(stays: [StayRow], portion_id: Int, end: Int, spans: Spans) {
  require every stay in stays { takes_in(spans, stay.place_id, stay.since.seconds(), end) }
  decreases stays.size
  claim are_within(stays_of(stays, portion_id), end, spans)

  if stays.size > 0 {
    stays_are_within(stays[..stays.size - 1], portion_id, end, spans)
  }
}

pub spec fn are_trimmed(logs: Logs, whole: Logs, spans: Spans, log_spans: Spans) -> Bool {
  (every place, span in log_spans {
    log_at(logs, place) == trimmed(log_at(whole, place), span.from, span.until)
  })
    and every place, span in spans {
      stows_at(logs, place) == trimmed_stows(stows_at(whole, place), span.from, span.until)
    }
}

// Exposures that are worked out from the trimmed logs are those of the whole logs.
pub proof fn trimming_keeps_exposures(
  loaded: History,
  whole: History,
  spans: Spans,
  log_spans: Spans,
  used: [Int],
) {
  require loaded.portions == whole.portions, loaded.now == whole.now
  require is_within(loaded, spans), are_trimmed(loaded.logs, whole.logs, spans, log_spans)
  require reach_outside(log_spans, spans, loaded.logs)
  claim are_exposures(used, loaded) == are_exposures(used, whole)

  prove every portion in loaded.portions {
    own_exposure(loaded, portion) == own_exposure(whole, portion)
  } by {
    trimming_keeps_count(
      loaded.logs,
      whole.logs,
      spans,
      log_spans,
      portion,
      portion.ends else loaded.now,
    )
  }
}

proof fn trimming_keeps_count(
  logs: Logs,
  whole: Logs,
  spans: Spans,
  log_spans: Spans,
  portion: Portion,
  end: Instant,
) {
  require are_trimmed(logs, whole, spans, log_spans), reach_outside(log_spans, spans, logs)
  require are_within(portion.stays, end, spans)
  decreases end - portion.starts

  spec (stays, start) = (whereabouts(portion), portion.starts)
  claim count_exposed(logs, stays, start, end) == count_exposed(whole, stays, start, end)

  if start < end {
    trimming_keeps_count(logs, whole, spans, log_spans, portion, end - 1)
    if place_at(portion.stays, end - 1) is some(place) and spans.get(place) is some(span) {
      latest_stay_has_begun(portion.stays, end - 1)
      trimming_keeps_warmth(logs, whole, spans, log_spans, place, end - 1)
    }
  }
}

proof fn latest_stay_has_begun(stays: [Stay], second: Int) {
  claim place_at(stays, second) is none or any stay in stays {
    stay.place == place_at(stays, second) and stay.since <= second
  }
}

pub proof fn trimming_keeps_warmth(
  logs: Logs,
  whole: Logs,
  spans: Spans,
  log_spans: Spans,
  place: Int,
  second: Int,
) {
  require are_trimmed(logs, whole, spans, log_spans), reach_outside(log_spans, spans, logs)
  require takes_in(spans, place, second, second)
  claim is_warm_in(logs, place, second) == is_warm_in(whole, place, second)

  if spans.get(place) is some(span) {
    trimming_keeps_inside(stows_at(whole, place), span.from, span.until, second)
    outside_is_reached(stows_at(logs, place), span, log_spans, second)
  }

  if log_spans.get(place) is some(span) {
    trimming_keeps_conditions(log_at(whole, place), span.from, span.until, second)
  }

  if inside_at(stows_at(logs, place), second) is some(outside)
      and log_spans.get(outside) is some(span) {
    trimming_keeps_conditions(log_at(whole, outside), span.from, span.until, second)
  }
}

proof fn trimming_keeps_inside(stows: [Stow], from: Int, until: Int, second: Int) {
  require from <= second <= until
  decreases stows.size
  claim inside_at(trimmed_stows(stows, from, until), second) == inside_at(stows, second)

  if stows.size > 0 {
    trimming_keeps_inside(stows[..stows.size - 1], from, until, second)
  }
}

proof fn outside_is_reached(stows: [Stow], span: Span, log_spans: Spans, second: Int) {
  require are_reached(stows, span, log_spans), span.from <= second <= span.until
  decreases stows.size
  claim takes_in(log_spans, inside_at(stows, second), second, second)

  if stows.size > 0 {
    outside_is_reached(stows[..stows.size - 1], span, log_spans, second)
  }
}
