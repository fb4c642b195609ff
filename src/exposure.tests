import ./cooling { Report }

const fridge = 1
const bag = 2
const plain_van = 3

fn history_at(now: Instant, portions: List<Portion>) -> History {
  logs = Map.of_pairs([
    (fridge, [Report { since: 0, event: :cooler_running }].map(report => report)),
    (bag, [Report { since: 0, event: :packs_loaded(30) }].map(report => report)),
  ])

  History { portions, logs: Frozen.of(Logs.of(logs, Map())), now }
}

fn portion(
  sources: List<Size>,
  starts: Instant,
  ends: Instant?,
  stays: [(Int?, Instant)],
) -> Portion {
  Portion { sources, starts, ends, stays: stays.map(((place, since)) => Stay { place, since }) }
}

test "goods that were never handed over are warm from the start" {
  expect history_at(25, [portion([], 10, none, [])]).exposures() == [15]
}

test "the cold stops the count, and gives nothing back" {
  goods = portion([], 0, none, [(plain_van, 0), (fridge, 12)])
  expect history_at(each(12, 13, 1_000_000), [goods]).exposures() == [12]
}

test "legs cover the gaps in the record, and the time after the packs wear out" {
  goods = portion([], 0, 60, [(fridge, 5), (none, 10), (plain_van, 14), (bag, 14)])
  history = history_at(99, [goods])
  expect history.legs(0) == [
    Leg { portion: 0, place: none, from: 0, until: 5, warm_seconds: 5 },
    Leg { portion: 0, place: fridge, from: 5, until: 10, warm_seconds: 0 },
    Leg { portion: 0, place: none, from: 10, until: 14, warm_seconds: 4 },
    Leg { portion: 0, place: bag, from: 14, until: 60, warm_seconds: 30 },
  ]
  expect history.exposures() == [39]
}

test "a part starts with the exposure of the whole, and a mix with the worst of its parts" {
  history = history_at(50, [
    portion([], 0, 10, []),
    portion([0], 10, 40, [(fridge, 10)]),
    portion([0], 10, 40, [(plain_van, 10), (fridge, 17)]),
    portion(each([1, 2], [2, 1]), 40, none, [(fridge, 40), (bag, 48)]),
  ])

  expect history.exposures() == [10, 10, 17, 19]
  expect history.trail(3).map(leg => (leg.portion, leg.warm_seconds))
    == [(0, 10), (2, 7), (2, 0), (3, 0), (3, 2)]
}
