// Saves and loads the reports about each place's cooling. cooling.stet says what they mean.
import sql { Row }
import server/db { Tx }
import ./access { Courier }
import ./cooling { Event, Instant, Report, condition_at, count_warm }
import ./exposure { Logs, log_at }
import ./times
import ./trimming { Spans }

type EventName = cooler_running | packs_loaded | failure
EventName is Row

data ReportRow is Row {
  place_id: Int,
  event: EventName,
  since: Moment,
  worn_out_at: Moment?,
  filed_at: Moment,
} where since <= filed_at

fn ReportRow.report(self) -> Report {
  event: Event = match @event {
    :cooler_running => :cooler_running
    :packs_loaded => :packs_loaded((@worn_out_at else panic("a constraint requires it")).seconds())
    :failure => :failure
  }

  Report { since: @since.seconds(), event }
}

pub fn file(edit tx: Tx, courier: Courier, place_id: Int, report: Report, now: Instant) {
  (name, worn_out_at): (EventName, Moment?) = match report.event {
    :cooler_running => (:cooler_running, none)
    :packs_loaded(worn_out_at) => (:packs_loaded, times.moment(worn_out_at))
    :failure => (:failure, none)
  }

  tx.execute("""
    insert into {access.editable_reports(courier)}
      (place_id, event, since, worn_out_at, filed_at, filed_by)
    values
      ({place_id}, {name}, {times.moment(report.since)}, {worn_out_at}, {times.moment(now)},
       {courier.id})
    """)
}

// The reports that bear on each place during its span. A report that dates from the span's start or
// earlier overrules all those before it, so each log begins with the last such one. trimming.stet
// proves that this changes no answer.
pub fn logs(edit tx: Tx, spans: Spans) -> Map<Int, List<Report>> {
  starts = spans.map((_, span) => times.moment(span.from))
  ends = spans.map((_, span) => times.moment(span.until))
  rows = tx.all<ReportRow>("""
    select report.*
    from unnest({spans.keys()}::bigint[], {starts}::timestamptz[], {ends}::timestamptz[])
        as wanted (place_id, starts, ends),
      lateral (
        select coalesce(max(id), 0) as id from {access.reports()}
        where place_id = wanted.place_id and since <= wanted.starts) as first,
      lateral (
        select * from {access.reports()}
        where place_id = wanted.place_id and id >= first.id and since <= wanted.ends) as report
    order by report.id
    """)

  var found = Map<Int, List<Report>>()
  for row in rows { found.get_or_insert(row.place_id, []).push(row.report()) }
  found
}

// Some places' logs, and the spans that they were loaded for.
pub type Excerpt { pub readonly spans: Spans, pub readonly logs: Frozen<Logs> }

pub fn excerpt(edit tx: Tx, take spans: Spans) -> Excerpt {
  claim if succeeds {
    any logs(_, asked) returned found {
      identical(asked, result.spans)
        and every place: Int { log_at(result.logs, place) == (found.get(place) else []) }
    }
  }

  found = logs(edit tx, spans)
  Excerpt { spans, logs: Frozen.of(exposure.index(found)) }
}

// As much of a place's log as it takes to say how it stands from `now` on.
pub type Outlook { pub readonly place_id: Int, log: List<Report>, pub readonly now: Instant }
  claim every report in @log { report.since <= @now }

// The log says nothing of any time before `now`, so a caller has to show that it won't look there.
pub fn Outlook.log_from(self, second: Instant) -> [Report] {
  proved require second >= @now
  claim result == @log

  @log
}

// If the clock has been set back, the outlook's `now` waits at the time of the latest report.
pub fn outlook(edit tx: Tx, place_id: Int, now: Instant) -> Outlook {
  claim if succeeds { result.place_id == place_id and result.now >= now }

  latest = tx.one<ReportRow>(
    "select * from {access.reports()} where place_id = {place_id} order by id desc limit 1"
  ) else return Outlook { place_id, log: [], now }

  Outlook { place_id, log: [latest.report()], now: max(now, latest.filed_at.seconds()) }
}

// An outlook has only the last report, and gives the same answers as the whole log.
pub proof fn last_report_is_enough(outlook: Outlook, whole: [Report], from: Int, until: Int) {
  require outlook.log == whole.last_items(1), from >= outlook.now
  decreases until - from
  claim condition_at(outlook.log, from) == condition_at(whole, from)
  claim count_warm(outlook.log, from, until) == count_warm(whole, from, until)

  if from < until { last_report_is_enough(outlook, whole, from, until - 1) }
}
