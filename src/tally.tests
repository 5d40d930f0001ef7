test "an appearance with no value is counted, and adds no runs" {
  split = Split.of([
    Batch<Text> { category: "left", value: 0.3333 },
    Batch<Text> { category: "right", value: none },
    Batch<Text> { category: "left", value: -1.0 },
  ])

  expect split.total == Tally { appearances: 3, unvalued: 1, runs_above_expectation: -0.6667 }
  expect split.categories.get("left") == Tally { appearances: 2, runs_above_expectation: -0.6667 }
  expect split.categories.get("right") == Tally { appearances: 1, unvalued: 1 }
}

test "a batch counts as its appearances would one by one" {
  value: Runs? = each(none, some(Runs.units(-3333)))
  one = Batch { category: 7, value }
  expect Split.of([Batch { ..one, size: 3 }]) == Split.of([one, one, one])
}

expect Split.of(List<Batch<Text>>()) == Split { total: Tally {}, categories: Map<Text, Tally>() }
