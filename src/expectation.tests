test "an average is rounded to four places" {
  expect Sample { plays: 3, runs: 2 }.average() == 0.6667
  expect Sample { plays: 32, runs: 1 }.average() == 0.0312
}

test "an empty table knows only that nothing follows the third out" {
  (empty, runners) = (Table { samples: Map() }, each(baseball.Runners.all))
  expect empty.expected(Situation { outs: 2, runners }) is none
  expect empty.expected(Situation { outs: 3, runners }) == 0.0
}
