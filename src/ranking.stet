// Who qualifies for a rank, and which rank they get.
import ./standings { Standing }

// 3.1 for each game, rounded to the nearest whole number, with a half rounded up.
pub fn required_appearances(team_games: Size) -> Int {
  claim -5 < 10 * result - 31 * team_games <= 5

  (31 * team_games + 5) / 10
}

// The reader's `min_appearances` adds to the league's rule, and never takes its place. Unvalued
// appearances count toward both, but a total that has no others says nothing about the batter.
pub fn is_qualified(standing: Standing, min_appearances: Int) -> Bool {
  standing.batter.season_appearances >= required_appearances(standing.team_games)
    and standing.tally.appearances >= min_appearances
    and standing.tally.unvalued < standing.tally.appearances
}

// Players with the same runs share a rank, and the ranks after it are skipped, as in 1, 2, 2, 4.
pub fn rank_among(standing: Standing, league: [Standing], min_appearances: Int) -> Int? {
  claim (result is not none) == qualifies(standing, min_appearances)
  claim if result is some(rank) { rank == rank_in(league, standing, min_appearances) }

  if not is_qualified(standing, min_appearances) { return none }
  1 + league.count(other => other.runs() > standing.runs() and is_qualified(other, min_appearances))
}

// Nobody is ranked level with or behind a player who did worse, or apart from one who did as well.
pub proof fn ranks_follow_runs(
  league: [Standing],
  min_appearances: Int,
  one: Standing,
  other: Standing,
) {
  require league.has(one), league.has(other)
  claim if rank_among(one, league, min_appearances) is some(rank)
      and rank_among(other, league, min_appearances) is some(other_rank) {
    (rank < other_rank) == (units_of(one) > units_of(other))
  }
}

// ## What the claims mean

pub spec fn qualifies(standing: Standing, min_appearances: Int) -> Bool {
  standings.has_enough_for_games(standing)
    and standing.tally.appearances >= min_appearances
    and standing.tally.appearances - standing.tally.unvalued >= 1
}

pub spec fn units_of(standing: Standing) -> Int { standing.tally.runs_above_expectation.units }

pub spec fn rank_in(league: [Standing], standing: Standing, min_appearances: Int) -> Int {
  1 + league.count(
    other => qualifies(other, min_appearances) and units_of(other) > units_of(standing)
  )
}
