test "a failure that's noticed late overrules the totals of the reports since" {
  van = Timeline.of([
    Report { since: 0, event: :cooler_running },
    Report { since: 20, event: :failure },
    Report { since: 35, event: :cooler_running },
    Report { since: 30, event: :failure },
    Report { since: 50, event: :cooler_running },
  ])

  expect Condition.all.map(wanted => van.seconds_in(wanted, -5, 60)) == [30, 5, 30, 0]
}
