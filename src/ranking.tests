import ./expectation { Runs }
import ./standings { Batter }
import ./tally { Tally }

test required_appearances {
  1   => 3
  5   => 16
  60  => 186
  154 => 477
  162 => 502
}

fn batter(appearances: Size, team_games: Size, runs: Runs, unvalued: Int = 0) -> Standing {
  Standing {
    batter: Batter {
      player_id: 1,
      name: "Ada",
      team_id: 1,
      team_ids: [1],
      season_appearances: appearances,
    },
    tally: Tally { appearances, unvalued, runs_above_expectation: runs },
    team_games,
  }
}

test "ties share a rank, and a player who falls short pushes nobody down" {
  league = [
    batter(502, 162, 10.0),
    batter(501, 162, 90.0),
    batter(700, 162, -3.5),
    batter(499, 161, 10.0),
    batter(600, 162, 10.0001),
  ]

  ranks: List<Int?> = [2, none, 4, 2, 1]
  expect league.map(standing => rank_among(standing, league, 0)) == ranks
}

test "a batter with no valued appearance pushes nobody down, and one is enough for a rank" {
  league = [batter(3, 1, 0.0, unvalued: 3), batter(3, 1, -0.5, unvalued: 2), batter(3, 1, -1.0)]
  ranks: List<Int?> = [none, 1, 2]
  expect league.map(standing => rank_among(standing, league, 3)) == ranks
}
