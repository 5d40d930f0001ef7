// A season's batters, in order of their runs above expectation.
import format { Flat }
import json { Json }
import sql { Row }
import server/db { Page, Tx }
import server/http { SignedIn }
import server/verbs { Verbs }
import ./access
import ./baseball { Outs, Runners, RunsOnPlay, Situation }
import ./expectation { Table }
import ./games { Season }
import ./plays { Filter }
import ./ranking { Contender }
import ./seasons
import ./tally { Batch, Split, Tally }

pub fn add_routes(edit router: http.Router<Text>) {
  router.query("GET /seasons/:season/leaderboard", show_leaderboard)
}

type PageSize = Int where 1 <= it <= 200

// `after` is the number of lines to skip. `team_id` only hides lines, so the ranks are the
// league's.
data Wanted is http.Query { team_id: Int? = none, after: Size = 0, limit: PageSize = 200 }

// What decides whether a player qualifies. The team is the one that they last batted for.
data Batter is Row { player_id: Int, name: Text, team_id: Int, season_appearances: Size }

data Standing { batter: Batter, tally: Tally, contender: Contender }

data Line {
  rank: Int?,
  player_id: Int,
  name: Text,
  team_id: Int,
  tally: Flat<Tally>,
  season_appearances: Int,
  team_games: Int,
  required_appearances: Int,
}

Line is Json { writes_null = true }

fn show_leaderboard(
  _: SignedIn<Text>,
  edit tx: Tx,
  season: Season,
  filter: Filter,
  wanted: Wanted,
) -> Page<Line> {
  var standings = load_standings(edit tx, season, filter)
  field = standings.map(standing => standing.contender)

  if wanted.team_id is some(id) { standings.retain(standing => standing.batter.team_id == id) }
  standings.sort_by(standing => {
    (
      not standing.contender.is_qualified(),
      -standing.contender.runs.units,
      standing.batter.player_id,
    )
  })

  start = min(wanted.after, standings.size)
  end = min(start + wanted.limit, standings.size)
  Page {
    items: standings[start..end].map(standing => standing.line(field)),
    next: if end < standings.size { "{end}" } else { none },
  }
}

fn Standing.line(self, field: [Contender]) -> Line {
  claim (result.rank is not none) == (result.season_appearances >= result.required_appearances)

  Line {
    rank: @contender.rank_among(field),
    player_id: @batter.player_id,
    name: @batter.name,
    team_id: @batter.team_id,
    tally: Flat(@tally),
    season_appearances: @contender.season_appearances,
    team_games: @contender.team_games,
    required_appearances: ranking.required_appearances(@contender.team_games),
  }
}

// Returns a standing for each player who has an appearance that passes the filter.
fn load_standings(edit tx: Tx, season: Season, filter: Filter) -> List<Standing> {
  tallies = load_tallies(edit tx, season, filter)
  games_played = load_games_played(edit tx, season)
  load_batters(edit tx, season).filter_map(batter => {
    counted = try tallies.get(batter.player_id)
    contender = Contender {
      season_appearances: batter.season_appearances,
      team_games: games_played.get(batter.team_id) else panic("a team that has batted has played"),
      runs: counted.runs_above_expectation,
    }

    Standing { batter, tally: counted, contender }
  })
}

// A batter's appearances that all began and ended alike, and so have the same value.
data Outcome is Row {
  batter_id: Int,
  outs_before: Outs,
  runners_before: Runners,
  outs_after: Outs,
  runners_after: Runners,
  runs: RunsOnPlay,
  times: Int,
}

fn Outcome.valued(self, learned: Table) -> Batch<Int> {
  before = Situation { outs: @outs_before, runners: @runners_before }
  after = Situation { outs: @outs_after, runners: @runners_after }
  Batch { category: @batter_id, value: learned.value(before, after, @runs), size: @times }
}

fn load_tallies(edit tx: Tx, season: Season, filter: Filter) -> Map<Int, Tally> {
  learned = seasons.learn_table(edit tx, season)
  outcomes = tx.all<Outcome>("""
    select batter_id, outs_before, runners_before, outs_after, runners_after, runs,
      count(*) as times
    from {plays.appearances(season, filter)}
    group by batter_id, outs_before, runners_before, outs_after, runners_after, runs
    """)

  Split.of(outcomes.map(outcome => outcome.valued(learned))).categories
}

fn load_batters(edit tx: Tx, season: Season) -> List<Batter> {
  tx.all<Batter>("""
    select player.id as player_id, player.name, batter.team_id, batter.season_appearances
    from (
      select batter_id, count(*) as season_appearances,
        (array_agg(team_id order by
          date desc, game_number desc, game_id desc, inning desc, is_bottom desc))[1] as team_id
      from {plays.appearances(season)}
      group by batter_id
    ) batter
    join {access.players()} on player.id = batter.batter_id
    """)
}

data Matchup is Row { home_team_id: Int, away_team_id: Int }

// A game counts for both of its teams as soon as it has a play.
fn load_games_played(edit tx: Tx, season: Season) -> Map<Int, Size> {
  played = tx.all<Matchup>("""
    select home_team_id, away_team_id from {access.games()}
    where season = {season} and exists (select 1 from {access.plays()} where play.game_id = game.id)
    """)

  var counts = Map<Int, Size>()
  for game in played {
    counts.get_or_insert(game.home_team_id, 0) += 1
    counts.get_or_insert(game.away_team_id, 0) += 1
  }

  counts
}
