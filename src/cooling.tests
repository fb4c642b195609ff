fn running(since: Instant) -> Report { Report { since, event: :cooler_running } }
fn failure(since: Instant) -> Report { Report { since, event: :failure } }
fn packs(since: Instant, until: Instant) -> Report { Report { since, event: :packs_loaded(until) } }

test "a place with no reports is always warm" {
  expect warm_seconds([], 10, 70) == 60
  expect warm_seconds([], 10, 10) == 0
}

test "a bag is warm before its packs go in, and after they wear out" {
  bag = [packs(10, 40)]
  expect warm_seconds(bag, 10, 40) == 0
  expect warm_seconds(bag, 0, 45) == 15
  expect seconds_in(bag, :no_cooling, 0, 45) == 10
  expect seconds_in(bag, :packs_worn_out, 0, 45) == 5
}

test "fresh packs don't make up for the time since the last ones wore out" {
  expect warm_seconds([packs(0, 30), packs(50, 80)], 0, 90) == 30
}

test "a cooler is warm from its failure to its repair" {
  van = [running(0), failure(20), running(35)]
  expect warm_seconds(van, 0, 1_000) == 15
  expect seconds_in(van, :cooler_failed, 30, 40) == 5
}

test "a failure that's noticed late overrules a repair that didn't work" {
  expect warm_seconds([running(0), failure(20), running(35), failure(30)], 0, 60) == 40
}

test "a second report of one failure doesn't shorten it" {
  expect warm_seconds([running(0), failure(20), failure(50)], 0, 60) == 40
}

test "of two reports in the same second, the later one stands" {
  expect warm_seconds([failure(5), running(5)], 5, 9) == 0
  expect warm_seconds([running(5), failure(5)], 5, 9) == 4
}
