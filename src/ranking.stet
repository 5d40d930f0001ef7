// Who qualifies for a rank, and which rank they get.
import ./expectation { Runs }

// `appearances`, `unvalued` and `runs` are for the leaderboard that's being shown, which may be one
// month's or one ballpark's. The other fields are always for the whole season.
pub data Contender {
  season_appearances: Size,
  team_games: Size,
  appearances: Int,
  unvalued: Int,
  runs: Runs,
}

// 3.1 for each game, rounded to the nearest whole number, with a half rounded up.
pub fn required_appearances(team_games: Size) -> Int {
  claim -5 < 10 * result - 31 * team_games <= 5

  (31 * team_games + 5) / 10
}

// The reader's `min_appearances` adds to the league's rule, and never takes its place. Unvalued
// appearances count toward both, but a total that has no others says nothing about the batter.
pub fn Contender.is_qualified(self, min_appearances: Int) -> Bool {
  @season_appearances >= required_appearances(@team_games)
    and @appearances >= min_appearances
    and @unvalued < @appearances
}

// Players with the same runs share a rank, and the ranks after it are skipped, as in 1, 2, 2, 4.
pub fn Contender.rank_among(self, field: [Contender], min_appearances: Int) -> Int? {
  claim (result is not none)
    == (10 * @season_appearances + 5 > 31 * @team_games
      and @appearances >= min_appearances
      and @appearances - @unvalued >= 1)
  claim if result is some(rank) {
    rank == 1 + field.count(other => other.is_qualified(min_appearances) and other.runs > @runs)
  }

  // A few lucky games can't earn a rank, however low the minimum is.
  claim if @season_appearances < 3 * @team_games { result is none }

  if not @is_qualified(min_appearances) { return none }
  1 + field.count(other => other.is_qualified(min_appearances) and other.runs > @runs)
}

// Nobody is ranked level with or behind a player who did worse, or apart from one who did as well.
pub proof fn ranks_follow_runs(
  field: [Contender],
  min_appearances: Int,
  one: Contender,
  other: Contender,
) {
  require field.has(one), field.has(other)
  claim if one.rank_among(field, min_appearances) is some(rank)
      and other.rank_among(field, min_appearances) is some(other_rank) {
    (rank < other_rank) == (one.runs > other.runs)
  }
}
