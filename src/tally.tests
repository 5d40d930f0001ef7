test "an appearance with no value is counted, and adds no runs" {
  split = Split.of([
    Appearance { category: "left", value: 0.3333 },
    Appearance { category: "right", value: none },
    Appearance { category: "left", value: -1.0 },
  ])

  expect split.total == Tally { appearances: 3, unvalued: 1, runs_above_expectation: -0.6667 }
  expect split.categories.get("left") == Tally { appearances: 2, runs_above_expectation: -0.6667 }
  expect split.categories.get("right") == Tally { appearances: 1, unvalued: 1 }
}

expect Split.of([]) == Split { total: Tally {}, categories: Map() }
