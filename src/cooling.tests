import ./timeline { Timeline, warm_seconds }

fn running(since: Instant) -> Report { Report { since, event: :cooler_running } }
fn failure(since: Instant) -> Report { Report { since, event: :failure } }
fn packs(since: Instant, until: Instant) -> Report { Report { since, event: :packs_loaded(until) } }
fn outage(since: Instant, until: Instant) -> Report { Report { since, event: :outage(until) } }

test "a place with no reports is always warm" {
  expect warm_seconds([], 10, 70) == 60
  expect warm_seconds([], 10, 10) == 0
}

test "a bag is warm before its packs go in, and after they wear out" {
  bag = [packs(10, 40)]
  expect warm_seconds(bag, 10, 40) == 0
  expect warm_seconds(bag, 0, 45) == 15
  expect Timeline.of(bag).seconds_in(:no_cooling, 0, 45) == 10
  expect Timeline.of(bag).seconds_in(:packs_worn_out, 0, 45) == 5
}

test "fresh packs don't make up for the time since the last ones wore out" {
  expect warm_seconds([packs(0, 30), packs(50, 80)], 0, 90) == 30
}

test "a cooler is warm from its failure to its repair" {
  van = [running(0), failure(20), running(35)]
  expect warm_seconds(van, 0, 1_000) == 15
  expect Timeline.of(van).seconds_in(:cooler_failed, 30, 40) == 5
}

test "a failure that's noticed late overrules a repair that didn't work" {
  expect warm_seconds([running(0), failure(20), running(35), failure(30)], 0, 60) == 40
}

test "a second report of one failure doesn't shorten it" {
  expect warm_seconds([running(0), failure(20), failure(50)], 0, 60) == 40
}

test "of two reports in the same second, the later one stands" {
  expect warm_seconds([failure(5), running(5)], 5, 9) == 0
  expect warm_seconds([running(5), failure(5)], 5, 9) == 4
}

test "outages count once, in whatever order they're reported" {
  van = [running(0), outage(50, 60), outage(10, 30), outage(15, 20), outage(25, 35), outage(35, 36)]
  expect warm_seconds(van, 0, 99) == 36
  expect warm_seconds(van, 12, 55) == 29
  expect [9, 10, 59, 60].map(second => condition(van, second))
    == [:cold, :cooler_failed, :cooler_failed, :cold]
}

test "an outage is the cause of its own seconds, whatever else was" {
  bag = Timeline.of([packs(10, 40), outage(5, 15), outage(35, 45)])
  expect Condition.all.map(wanted => bag.seconds_in(wanted, 0, 50)) == [20, 5, 20, 5]
}
