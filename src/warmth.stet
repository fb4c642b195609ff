// When goods were warm in each place. In a bag that takes two logs: its own, and that of whichever
// place it was inside.
import ./cooling { Condition, Instant, Report, condition_at, count_both_warm, count_while_warm }
import ./stowage { Spell, Stow, Stowage, inside_at }
import ./timeline { Timeline }

// Each place's reports and each bag's stows, by the place's id.
data Places { timelines: Map<Int, Timeline>, stowages: Map<Int, Stowage> }

// A bag's warm seconds from its first mark up to this one.
data Mark { second: Instant, total: Int }

// Every stay of every portion asks about a span, and a bag can be stowed any number of times. So
// one that has been stowed has a mark at each of its stows and reports, and a count only has to go
// through the time before the span's first mark and after its last.
pub type Logs { places: Places, marks: Map<Int, List<Mark>> }
  claim every bag, marks in @marks { are_totals(marks, @places, bag) }

// ## What the logs mean, one second at a time

pub spec fn log_at(logs: Logs, place: Int?) -> [Report] { log_of(logs.places, place) }
pub spec fn stows_at(logs: Logs, place: Int?) -> [Stow] { stows_of(logs.places, place) }

// Goods are warm unless their place is cold, or is inside one that is.
pub spec fn is_warm_in(logs: Logs, place: Int?, second: Int) -> Bool {
  is_warm(logs.places, place, second)
}

pub spec fn count_warm_in(logs: Logs, place: Int?, from: Int, until: Int) -> Int {
  count(logs.places, place, from, until)
}

spec fn log_of(places: Places, place: Int?) -> [Report] {
  if place is some(id) and places.timelines.get(id) is some(timeline) { timeline.log } else { [] }
}

spec fn stows_of(places: Places, place: Int?) -> [Stow] {
  if place is some(id) and places.stowages.get(id) is some(stowage) { stowage.stows } else { [] }
}

spec fn is_warm(places: Places, place: Int?, second: Int) -> Bool {
  condition_at(log_of(places, place), second) != :cold
    and condition_at(log_of(places, inside_at(stows_of(places, place), second)), second) != :cold
}

spec fn count(places: Places, place: Int?, from: Int, until: Int) -> Int {
  decreases until - from
  claim 0 <= result <= max(until - from, 0)

  if until <= from { return 0 }
  count(places, place, from, until - 1) + Int(is_warm(places, place, until - 1))
}

// ## Working it out, one spell at a time

const no_reports = Timeline.of([])

fn Places.timeline(self, place: Int?) -> read Timeline {
  claim result.log == log_of(self, place)

  if place is some(id) and @timelines.get(id) is some(timeline) { timeline } else { no_reports }
}

fn Places.last_spell(self, place: Int?, from: Instant, until: Instant) -> Spell {
  require from < until
  claim from <= result.from < until and result.until == until
  claim every second in result.from..until {
    inside_at(stows_of(self, place), second) == result.inside
  }

  if place is some(id) and @stowages.get(id) is some(stowage) {
    stowage.last_spell(from, until)
  } else {
    Spell { inside: none, from, until }
  }
}

fn Places.warm_seconds(self, place: Int?, from: Instant, until: Instant) -> Int {
  claim result == count(self, place, from, until)

  var warm = 0, end = until
  while from < end {
    invariant warm + count(self, place, from, end) == count(self, place, from, until)

    spell = @last_spell(place, from, end)
    proof counts_add_up(self, place, from, spell.from, end)
    warm += @timeline(place).warm_with(@timeline(spell.inside), spell.from, end)
    end = spell.from
  }

  warm
}

fn Places.marks(self, bag: Int, take seconds: List<Instant>) -> List<Mark> {
  claim are_totals(result, self, bag)

  seconds.sort()

  var marks = List<Mark>()
  for done, second in seconds {
    // The marks stay in order, since none is later than the next second.
    invariant every mark in marks { done > 0 and mark.second <= seconds[done - 1] }

    last = marks.last() else Mark { second, total: 0 }
    marks.push(Mark { second, total: last.total + @warm_seconds(bag, last.second, second) })
  }

  marks
}

fn timelines_of(reports: Map<Int, List<Report>>) -> Map<Int, Timeline> {
  claim every place: Int {
    if result.get(place) is some(timeline) {
      reports.get(place) == some(timeline.log)
    } else {
      not reports.has(place)
    }
  }

  var timelines = Map<Int, Timeline>()
  for place, log in reports { timelines[place] = Timeline.of(log) }
  timelines
}

fn stowages_of(stows: Map<Int, List<Stow>>) -> Map<Int, Stowage> {
  claim every bag: Int {
    if result.get(bag) is some(stowage) {
      stows.get(bag) == some(stowage.stows)
    } else {
      not stows.has(bag)
    }
  }

  var stowages = Map<Int, Stowage>()
  for bag, own in stows { stowages[bag] = Stowage.of(own) }
  stowages
}

pub fn Logs.of(reports: Map<Int, List<Report>>, stows: Map<Int, List<Stow>>) -> Logs {
  claim every place: Int { log_at(result, place) == (reports.get(place) else []) }
  claim every place: Int { stows_at(result, place) == (stows.get(place) else []) }

  places = Places { timelines: timelines_of(reports), stowages: stowages_of(stows) }
  var marks = Map<Int, List<Mark>>()
  for bag, own in stows {
    reported = reports.get(bag).map(log => log.map(report => report.since)) else []
    marks[bag] = places.marks(bag, own.map(stow => stow.since) + reported)
  }

  Logs { places, marks }
}

pub fn Logs.timeline(self, place: Int?) -> read Timeline {
  claim result.log == log_at(self, place)

  @places.timeline(place)
}

pub fn Logs.last_spell(self, place: Int?, from: Instant, until: Instant) -> Spell {
  require from < until
  claim from <= result.from < until and result.until == until
  claim every second in result.from..until {
    inside_at(stows_at(self, place), second) == result.inside
  }

  claim count_warm_in(self, place, result.from, until)
    == count_both_warm(log_at(self, place), log_at(self, result.inside), result.from, until)
  claim count_warm_in(self, place, from, until)
    == count_warm_in(self, place, from, result.from)
      + count_warm_in(self, place, result.from, until)

  @places.last_spell(place, from, until)
}

pub fn Logs.warm_seconds(self, place: Int?, from: Instant, until: Instant) -> Int {
  claim result == count_warm_in(self, place, from, until)

  if place is some(bag) and @marks.get(bag) is some(marks) {
    start = marks.partition_point(mark => mark.second < from)
    end = marks.partition_point(mark => mark.second <= until)
    if start < end {
      (first, last) = (marks[start], marks[end - 1])
      return @places.warm_seconds(bag, from, first.second)
        + (last.total - first.total)
        + @places.warm_seconds(bag, last.second, until)
    }
  }

  @places.warm_seconds(place, from, until)
}

// ## Proofs

spec fn are_totals(marks: [Mark], places: Places, bag: Int) -> Bool {
  every at, mark in marks {
    mark.total == count(places, bag, marks[0].second, mark.second)
      and every other in 0..at { marks[other].second <= mark.second }
  }
}

// Goods are charged a second exactly when neither their place nor what it's inside is cold.
pub proof fn either_cold_is_enough(logs: Logs, place: Int, second: Instant) {
  require second < Int.max_value()

  spec outside = inside_at(stows_at(logs, place), second)
  spec is_cold = condition_at(log_at(logs, place), second) == :cold
    or (outside is not none and condition_at(log_at(logs, outside), second) == :cold)
  claim logs.warm_seconds(place, second, second + 1) == if is_cold { 0 } else { 1 }
}

pub proof fn first_second_counts(logs: Logs, place: Int?, from: Int, until: Int) {
  require from < until
  claim count_warm_in(logs, place, from, until)
    == Int(is_warm_in(logs, place, from)) + count_warm_in(logs, place, from + 1, until)

  counts_add_up(logs.places, place, from, from + 1, until)
}

// This is why a span can be counted one spell at a time.
proof fn counts_add_up(places: Places, place: Int?, from: Int, middle: Int, until: Int) {
  require from <= middle <= until
  decreases until - middle
  claim count(places, place, from, until)
    == count(places, place, from, middle) + count(places, place, middle, until)

  if middle < until { counts_add_up(places, place, from, middle, until - 1) }
}
