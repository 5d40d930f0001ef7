test required_appearances {
  1   => 3
  5   => 16
  60  => 186
  154 => 477
  162 => 502
}

fn batter(appearances: Size, team_games: Size, runs: Runs, unvalued: Int = 0) -> Contender {
  Contender { season_appearances: appearances, team_games, appearances, unvalued, runs }
}

test "ties share a rank, and a player who falls short pushes nobody down" {
  field = [
    batter(502, 162, 10.0),
    batter(501, 162, 90.0),
    batter(700, 162, -3.5),
    batter(499, 161, 10.0),
    batter(600, 162, 10.0001),
  ]

  ranks: List<Int?> = [2, none, 4, 2, 1]
  expect field.map(contender => contender.rank_among(field, 0)) == ranks
}

test "a batter with no valued appearance pushes nobody down, and one is enough for a rank" {
  field = [batter(3, 1, 0.0, unvalued: 3), batter(3, 1, -0.5, unvalued: 2), batter(3, 1, -1.0)]
  ranks: List<Int?> = [none, 1, 2]
  expect field.map(contender => contender.rank_among(field, 3)) == ranks
}
