test required_appearances {
  1   => 3
  5   => 16
  60  => 186
  154 => 477
  162 => 502
}

test "ties share a rank, and a player who falls short pushes nobody down" {
  field = [
    Contender { season_appearances: 502, team_games: 162, appearances: 502, runs: 10.0 },
    Contender { season_appearances: 501, team_games: 162, appearances: 501, runs: 90.0 },
    Contender { season_appearances: 700, team_games: 162, appearances: 700, runs: -3.5 },
    Contender { season_appearances: 499, team_games: 161, appearances: 499, runs: 10.0 },
    Contender { season_appearances: 600, team_games: 162, appearances: 600, runs: 10.0001 },
  ]

  ranks: List<Int?> = [2, none, 4, 2, 1]
  expect field.map(contender => contender.rank_among(field, 0)) == ranks
}
