// Saves and loads the reports about each place's cooling. cooling.stet says what they mean.
import sql { Row, Rows }
import server/db { Tx }
import ./access { Courier, Reports }
import ./by_place
import ./cooling { Event, Instant, Report, condition_at, count_both_warm, lasting_at }
import ./stowage { Stow }
import ./stows { LastStow }
import ./times
import ./trimming { Spans, reach_outside }
import ./warmth { Logs, log_at, stows_at }

// An outage is saved as a failure with an `until`.
type EventName = cooler_running | packs_loaded | failure
EventName is Row

data ReportRow is Row {
  place_id: Int,
  event: EventName,
  since: Moment,
  worn_out_at: Moment?,
  until: Moment?,
  filed_at: Moment,
} where since <= filed_at

fn ReportRow.report(self) -> Report {
  event: Event = match @event {
    :cooler_running => :cooler_running
    :packs_loaded => :packs_loaded((@worn_out_at else panic("a constraint requires it")).seconds())
    :failure => if @until is some(until) { :outage(until.seconds()) } else { :failure }
  }

  Report { since: @since.seconds(), event }
}

pub fn file(edit tx: Tx, courier: Courier, place_id: Int, report: Report, filed: Instant) {
  (name, worn_out_at, until): (EventName, Moment?, Moment?) = match report.event {
    :cooler_running => (:cooler_running, none, none)
    :packs_loaded(worn_out_at) => (:packs_loaded, times.moment(worn_out_at), none)
    :failure => (:failure, none, none)
    :outage(until) => (:failure, none, times.moment(until))
  }

  tx.execute("""
    insert into {access.editable_reports(courier)}
      (place_id, event, since, worn_out_at, until, filed_at, filed_by)
    values
      ({place_id}, {name}, {times.moment(report.since)}, {worn_out_at}, {until},
       {times.moment(filed)}, {courier.id})
    """)
}

// The reports that bear on each place during its span. A lasting report that dates from the span's
// start or earlier overrules all those before it, so each log has the last such one, those after it
// and the outages that overlap the span. trimming.stet proves that this changes no answer.
pub fn logs(edit tx: Tx, spans: Spans) -> Map<Int, List<Report>> {
  starts = spans.map((_, span) => times.moment(span.from))
  ends = spans.map((_, span) => times.moment(span.until))
  rows = tx.all<ReportRow>("""
    select report.*
    from unnest({spans.keys()}::bigint[], {starts}::timestamptz[], {ends}::timestamptz[])
        as wanted (place_id, starts, ends)
      left join lateral (
        select id from {access.reports()}
        where place_id = {by_place.wanted} and until is null and since <= wanted.starts
        order by place_id desc, id desc limit 1) as first on true,
      lateral (
        select * from {access.reports()}
        where place_id = wanted.place_id and until is null and id >= coalesce(first.id, 0)
          and since <= wanted.ends
        union all
        select * from {access.reports()}
        where place_id = wanted.place_id and until > wanted.starts
          and since <= wanted.ends) as report
    order by report.id
    """)

  var found = Map<Int, List<Report>>()
  for row in rows { found.get_or_insert(row.place_id, []).push(row.report()) }
  found
}

// Whether the place has a failure with no end that began after this second.
pub fn has_failed_after(edit tx: Tx, place_id: Int, second: Instant) -> Bool {
  failures = access.reports().where("event = {EventName.failure} and until is null")
  last_of(edit tx, place_id, failures.where("since > {times.moment(second)}")) is not none
}

// All that bears on goods in some places during their `spans`. The reports were loaded for
// `log_spans`, which also take in the places that any of those were inside. `last_stows` has
// the last of each bag's stows, however late that is.
pub type Excerpt {
  pub readonly spans: Spans,
  pub readonly log_spans: Spans,
  pub readonly logs: Frozen<Logs>,
  pub readonly last_stows: Map<Int, LastStow>,
}
  claim reach_outside(@log_spans, @spans, @logs)

pub fn excerpt(edit tx: Tx, take spans: Spans) -> Excerpt {
  claim if succeeds { identical(result.spans, old spans) }

  claim if succeeds {
    any logs(_, asked) returned found {
      identical(asked, result.log_spans)
        and every place: Int { log_at(result.logs, place) == (found.get(place) else []) }
    }
  }

  claim if succeeds {
    any stows.latest(_, asked) returned found {
      asked == result.spans.keys() and identical(found, result.last_stows)
    }
  }

  claim if succeeds and not result.last_stows.is_empty() {
    any stows.during(_, asked) returned found {
      identical(asked, result.spans)
        and every place: Int { stows_at(result.logs, place) == (found.get(place) else []) }
    }
  }

  claim if succeeds and result.last_stows.is_empty() {
    every place: Int { stows_at(result.logs, place) == [] }
  }

  last_stows = stows.latest(edit tx, spans.keys())
  stowed = if last_stows.is_empty() { Map<Int, List<Stow>>() } else { stows.during(edit tx, spans) }
  log_spans = trimming.with_outsides(spans, stowed)
  found = logs(edit tx, log_spans)
  Excerpt { spans, log_spans, logs: Frozen.of(Logs.of(found, stowed)), last_stows }
}

// As much of a place's log as it takes to say how it stands from `now` on.
pub type Outlook { pub readonly place_id: Int, log: List<Report>, pub readonly now: Instant }
  claim every report in @log { report.since <= @now }

// The log says nothing of any time before `now`, so a caller has to show that it won't look there.
pub fn Outlook.log_from(self, second: Instant) -> [Report] {
  proved require second >= @now
  claim result == @log

  @log
}

// No place at all has no cooling.
pub fn log_or_empty(outlook: Outlook?, second: Instant) -> [Report] {
  proved require second >= (outlook?.now else second)
  claim result == (outlook?.log else [])

  if outlook is some(place) { place.log_from(second) } else { [] }
}

// If the clock has been set back, the outlook's `now` waits at the time of the latest report.
pub fn outlook(edit tx: Tx, place_id: Int, earliest: Instant) -> Outlook {
  claim if succeeds { result.place_id == place_id and result.now >= earliest }

  rows = access.reports()
  latest = last_of(edit tx, place_id, rows) else return Outlook { place_id, log: [], now: earliest }
  filed = max(earliest, latest.filed_at.seconds())

  // Every outage was over when it was filed, so it says nothing of the time to come.
  lasting = if latest.until is none {
    some(latest)
  } else {
    last_of(edit tx, place_id, rows.where("until is null"))
  }

  row = lasting else return Outlook { place_id, log: [], now: filed }
  Outlook { place_id, log: [row.report()], now: max(filed, row.filed_at.seconds()) }
}

fn last_of(edit tx: Tx, place_id: Int, rows: Rows<Reports>) -> ReportRow? {
  tx.one<ReportRow>("""
    select * from {rows} where place_id = {by_place.only(place_id)}
    order by place_id desc, id desc limit 1
    """)
}

// An outlook has only the last lasting report, and gives the same answers as the whole log. `other`
// is the log of a van that it's inside or of a bag that's in it, or is empty.
pub proof fn last_report_is_enough(
  outlook: Outlook,
  whole: [Report],
  other: [Report],
  from: Int,
  until: Int,
) {
  require outlook.log == whole.filter(report => report.event is not :outage(_)).last_items(1)
  require every report in whole {
    if report.event is :outage(ended) { ended <= outlook.now }
  }

  require from >= outlook.now
  decreases until - from
  claim condition_at(outlook.log, from) == condition_at(whole, from)
  claim count_both_warm(outlook.log, other, from, until)
    == count_both_warm(whole, other, from, until)
  claim count_both_warm(other, outlook.log, from, until)
    == count_both_warm(other, whole, from, until)

  if from < until {
    last_report_is_enough(outlook, whole, other, from, until - 1)
    outages_dont_last(whole, until - 1)
  }
}

proof fn outages_dont_last(log: [Report], second: Int) {
  decreases log.size
  claim lasting_at(log.filter(report => report.event is not :outage(_)), second)
    == lasting_at(log, second)

  if log.size > 0 { outages_dont_last(log[..log.size - 1], second) }
}
