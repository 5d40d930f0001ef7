// Gathers what a leaderboard knows of each batter: their appearances, their runs and their teams'
// games. Each stage is a competition of its own, so all of this is for one stage of a season.
import sql { Row }
import ./expectation { Runs }
import ./tally { Batch, Split, Tally }

pub data Batter is Row {
  player_id: Int,
  name: Text,
  team_id: Int,         // The team that they last batted for.
  team_ids: List<Int>,  // Every team that they have an appearance for in the stage.
  season_appearances: Size,
} where team_ids.has(team_id)

// A game that has been played.
pub data Matchup is Row { home_team_id: Int, away_team_id: Int }

// `tally` has the appearances that pass a leaderboard's filter, such as one month's. The rest is
// for the whole stage, and `team_games` is the most that any of the batter's teams has played.
pub data Standing { batter: Batter, tally: Tally, team_games: Size }

pub fn Standing.runs(self) -> Runs { @tally.runs_above_expectation }

// Returns a standing for each batter who has an appearance among the batches.
pub fn gather(batters: [Batter], batches: [Batch<Int>], games: [Matchup]) -> List<Standing> {
  claim result.map(standing => standing.batter)
    == batters.filter(batter => batches.any(batch => batch.category == batter.player_id))
  claim every standing in result {
    tally.counts_just(standing.tally, standing.batter.player_id, batches)
      and is_most_games(standing.team_games, standing.batter.team_ids, games)
  }

  // Batting for a side that has played little never makes up for too few appearances with another.
  claim every standing in result {
    has_enough_for_games(standing) == every team_id in standing.batter.team_ids {
      10 * standing.batter.season_appearances + 5 > 31 * games_of(team_id, games)
    }
  }

  tallies = Split.of(batches).categories
  games_played = count_games(games)
  batters.filter(batter => tallies.has(batter.player_id)).map(batter => Standing {
    batter,
    tally: tallies[batter.player_id],
    team_games: batter.most_games(games_played),
  })
}

fn Batter.most_games(self, games_played: Map<Int, Size>) -> Size {
  counts = @team_ids.map(id => games_played.get(id) else panic("a team that has batted has played"))
  counts.max() else panic("a batter has a team")
}

fn count_games(games: [Matchup]) -> Map<Int, Size> {
  claim every team_id: Int { (result.get(team_id) else 0) == games_of(team_id, games) }

  var counts = Map<Int, Size>()
  for at, game in games {
    invariant every team_id: Int {
      (counts.get(team_id) else 0) == games_of(team_id, games[..at])
    }

    counts.get_or_insert(game.home_team_id, 0) += 1
    counts.get_or_insert(game.away_team_id, 0) += 1
  }

  counts
}

// ## What the claims mean

pub spec fn has_enough_for_games(standing: Standing) -> Bool {
  10 * standing.batter.season_appearances + 5 > 31 * standing.team_games
}

spec fn games_of(team_id: Int, games: [Matchup]) -> Int {
  games.count(game => game.home_team_id == team_id)
    + games.count(game => game.away_team_id == team_id)
}

spec fn is_most_games(most: Int, team_ids: [Int], games: [Matchup]) -> Bool {
  team_ids.any(id => games_of(id, games) == most)
    and team_ids.all(id => games_of(id, games) <= most)
}
