// Which leaderboard a reader is asking for, and who is listed on it in which order.
import json { Json }
import ./baseball { Season, Stage }
import ./filters { Filter }
import ./ranking
import ./standings { Standing }

// Its defaults are filled in, so that queries which mean the same have the same Board. A `next` has
// a digest of its JSON, so a change to its fields ends every `next` that's in use.
pub data Board is Json {
  season: Season,
  stage: Stage,
  filter: Filter,
  team_id: Int?,
  min_appearances: Int,
}

// Every page is a part of this one list.
pub fn listed(league: [Standing], min_appearances: Int, team_id: Int?) -> List<Standing> {
  claim is_permutation(result, league.filter(standing => is_on(team_id, standing)))
  claim every below in 0..result.size {
    every above in 0..below { may_precede(result[above], result[below], min_appearances) }
  }

  league
    .filter(standing => team_id is none or team_id == standing.batter.team_id)
    .sorted_by(standing => {
      is_unranked = not ranking.is_qualified(standing, min_appearances)
      (is_unranked, -standing.runs().units, standing.batter.player_id)
    })
}

// A minimum never changes who is listed, or anybody's appearances or runs.
pub proof fn minimum_only_reorders(league: [Standing], team_id: Int?, one: Int, other: Int) {
  claim is_permutation(listed(league, one, team_id), listed(league, other, team_id))
}

// ## What the claims mean

spec fn is_on(team_id: Int?, standing: Standing) -> Bool {
  if team_id is some(id) { standing.batter.team_id == id } else { true }
}

spec fn may_precede(above: Standing, below: Standing, min_appearances: Int) -> Bool {
  if ranking.qualifies(above, min_appearances) != ranking.qualifies(below, min_appearances) {
    return ranking.qualifies(above, min_appearances)
  }

  if ranking.units_of(above) != ranking.units_of(below) {
    return ranking.units_of(above) > ranking.units_of(below)
  }

  above.batter.player_id <= below.batter.player_id
}
