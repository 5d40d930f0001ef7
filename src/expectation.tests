test "an average is rounded to four places" {
  expect Sample { plays: 3, runs: 2 }.average() == 0.6667
  expect Sample { plays: 32, runs: 1 }.average() == 0.0312
}

test "an empty table knows only that nothing follows the third out" {
  (empty, runners) = (Table { season: 2026, samples: Map() }, each(baseball.Runners.all))
  expect empty.expected(Situation { outs: 2, runners }) is none
  expect empty.expected(Situation { outs: 3, runners }) == 0.0
}

test "a play is worth its change in expected runs plus the runs that scored" {
  (empty, on_first) =
    (Situation { outs: 0, runners: :empty }, Situation { outs: 0, runners: :first })
  learned = Table {
    season: 2026,
    samples: Map.of_pairs([
      (empty, Sample { plays: 2, runs: 1 }),
      (on_first, Sample { plays: 10, runs: 9 }),
    ]),
  }

  expect learned.value(empty, on_first, 0) == 0.4
  expect learned.value(empty, empty, 1) == 1.0
  expect learned.value(on_first, empty, 2) == 1.6
  expect learned.value(on_first, Situation { outs: 3, runners: :first }, 0) == -0.9
  expect learned.value(on_first, Situation { outs: 0, runners: :third }, 1) is none
}
