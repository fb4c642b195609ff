const bag = 1

type Second = Int where 0 <= it <= 24
type Holder = Int where 2 <= it <= 3
type Happening = runs | packs(lasting: Second) | fails_for_good | is_out(lasting: Second)

// A report about the bag or one of two other places, or a stow in one of those or inside nothing.
data Filing { place: Int where 1 <= it <= 3, since: Second, happening: Happening }
data Move { inside: Holder?, since: Second }

fn Filing.report(self) -> Report {
  event: cooling.Event = match @happening {
    :runs => :cooler_running
    :packs(lasting) => :packs_loaded(@since + lasting)
    :fails_for_good => :failure
    :is_out(lasting) => :outage(@since + lasting + 1)
  }

  Report { since: @since, event }
}

test "a bag is warm in the seconds when it and its place are" (
  filings: List<Filing>,
  moves: List<Move>,
) {
  var reports = Map<Int, List<Report>>()
  for filing in filings {
    reports.get_or_insert(filing.place, []).push(filing.report())
  }

  stows = moves.map(move => Stow { inside: move.inside, since: move.since })
  logs = Logs.of(reports, Map.of_pairs([(bag, stows)]))

  for from in -1..27 {
    var warm = 0
    for second in from..27 {
      expect logs.warm_seconds(bag, from, second) == warm
      around = [some(bag), stows.last_where(stow => stow.since <= second)?.inside]
      if not around.any(place => {
        place is some(id) and cooling.condition(reports.get(id) else [], second) == :cold
      }) {
        warm += 1
      }
    }
  }
}
