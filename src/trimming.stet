// The proof that nothing is lost by loading only part of each place's log.
import ./cooling { Report, condition_at, count_warm }
import ./exposure {
  History, Logs, Stay, are_exposures, count_exposed, log_at, own_exposure, place_at,
}

// What the statement in `reports.logs` keeps of a log.
pub spec fn trimmed(log: [Report], from: Int, until: Int) -> [Report] {
  latest = log.last() else return []
  earlier = if latest.since <= from { [] } else { trimmed(log[..log.size - 1], from, until) }
  if latest.since <= until { earlier + [latest] } else { earlier }
}

// The same as code, so that reports.tests can compare it with that statement.
pub fn trim(log: [Report], from: Int, until: Int) -> List<Report> {
  claim result == trimmed(log, from, until)

  var kept = List<Report>()
  for report in log {
    if report.since <= from { kept.clear() }
    if report.since <= until { kept.push(report) }
  }

  kept
}

proof fn trimming_keeps_conditions(log: [Report], from: Int, until: Int, second: Int) {
  require from <= second <= until
  decreases log.size
  claim condition_at(trimmed(log, from, until), second) == condition_at(log, second)

  if log.size > 0 {
    trimming_keeps_conditions(log[..log.size - 1], from, until, second)
  }
}

// The warm time that's left of a trip, for one that's due at `until`.
pub proof fn trimming_keeps_warm_time(log: [Report], from: Int, until: Int, end: Int) {
  require end <= until
  decreases end - from
  claim count_warm(trimmed(log, from, until), from, end) == count_warm(log, from, end)

  if from < end {
    trimming_keeps_warm_time(log, from, until, end - 1)
    trimming_keeps_conditions(log, from, until, end - 1)
  }
}

// The goods were never in another place, or anywhere at another time.
pub spec fn is_within(history: History, places: [Int], from: Int, until: Int) -> Bool {
  every portion in history.portions {
    from <= portion.starts
      and (portion.ends else history.now) <= until
      and every stay in portion.stays {
        if stay.place is some(place) { places.has(place) }
      }
  }
}

pub spec fn are_trimmed(logs: Logs, whole: Logs, places: [Int], from: Int, until: Int) -> Bool {
  every place in places {
    log_at(logs, place) == trimmed(log_at(whole, place), from, until)
  }
}

// Exposures that are worked out from the trimmed logs are those of the whole logs.
pub proof fn trimming_keeps_exposures(
  loaded: History,
  whole: History,
  places: [Int],
  from: Int,
  until: Int,
  used: [Int],
) {
  require loaded.portions == whole.portions, loaded.now == whole.now
  require is_within(loaded, places, from, until)
  require are_trimmed(loaded.logs, whole.logs, places, from, until)
  claim are_exposures(used, loaded) == are_exposures(used, whole)

  prove every portion in loaded.portions {
    own_exposure(loaded, portion) == own_exposure(whole, portion)
  } by {
    trimming_keeps_count(
      loaded.logs,
      whole.logs,
      places,
      from,
      until,
      portion.stays,
      portion.starts,
      portion.ends else loaded.now,
    )
  }
}

proof fn trimming_keeps_count(
  logs: Logs,
  whole: Logs,
  places: [Int],
  from: Int,
  until: Int,
  stays: [Stay],
  start: Int,
  end: Int,
) {
  require are_trimmed(logs, whole, places, from, until), from <= start, end <= until
  require every stay in stays {
    if stay.place is some(place) { places.has(place) }
  }

  decreases end - start
  claim count_exposed(logs, stays, start, end) == count_exposed(whole, stays, start, end)

  if start < end {
    trimming_keeps_count(logs, whole, places, from, until, stays, start, end - 1)
    trimming_keeps_conditions(log_at(whole, place_at(stays, end - 1)), from, until, end - 1)
  }
}
