// The batters of one stage of a season, in order of their runs above expectation.
import error
import format { Flat }
import json { Json }
import sql { Row }
import server/db { Page, Tx }
import server/http { SignedIn }
import ./access { Bearer }
import ./baseball { Outs, Runners, RunsOnPlay, Season, Situation }
import ./board_pages { Line }
import ./boards { Board }
import ./bookmarks { Bookmark }
import ./expectation { Table }
import ./filters { Filter, InStage }
import ./paging { PageSize }
import ./play_rows
import ./reads
import ./seasons
import ./standings { Batter, Matchup }
import ./tally { Batch }

pub fn add_routes(edit router: http.Router<Bearer>) {
  reads.query(edit router, "GET /seasons/:season/leaderboard", show_leaderboard)
}

type MinAppearances = Int where 0 <= it <= 9999

data Wanted is http.Query {
  min_appearances: MinAppearances? = none,
  team_id: Int? = none,
  after: Bookmark? = none,
  limit: PageSize = paging.max_items,
}

data Leaderboard is Json { valued_by: Int, page: Flat<Page<Line>> }

fn show_leaderboard(
  _: SignedIn<Bearer>,
  edit tx: Tx,
  season: Season,
  asked: InStage,
  filter: Filter,
  wanted: Wanted,
) -> Leaderboard {
  // Every value comes from the one table that the reply names.
  claim seasons.valuing_table.calls.size <= 1
  claim before Table.value(used, _, _, _) {
    any seasons.valuing_table(_, year) returned found { year == season and identical(found, used) }
  }

  claim if succeeds {
    any seasons.valuing_table returned used { result.valued_by == used.season }
  }

  // Nobody who has fewer appearances than the reader asked for is shown with a rank.
  claim if succeeds and wanted.min_appearances is some(least) {
    every line in result.page.value.items {
      if line.tally.value.appearances < least { line.rank is none }
    }
  }

  // Nor is anybody whose total says nothing, because none of their appearances has a value.
  claim if succeeds {
    every line in result.page.value.items {
      if line.tally.value.unvalued == line.tally.value.appearances { line.rank is none }
    }
  }

  board = Board {
    season,
    stage: asked.or_regular(),
    filter,
    team_id: wanted.team_id,
    min_appearances: wanted.min_appearances else 0,
  }

  learned = seasons.valuing_table(edit tx, season)
  league = standings.gather(
    load_batters(edit tx, board),
    load_outcomes(edit tx, board).map(outcome => outcome.valued(learned)),
    load_games_played(edit tx, board),
  )
  page = board_pages.page(league, board, wanted.after, wanted.limit) catch e {
    fail match e {
      :from_another_board =>
        error.with_field(error.bad_request("is for another leaderboard's pages"), "after")
      :reordered =>
        error.conflict("the order has changed, so start again", code: "leaderboard_changed")
    }
  }

  Leaderboard { valued_by: learned.season, page: Flat(page) }
}

// A batter's appearances that all began and ended alike, and so have the same value.
data Outcome is Row {
  batter_id: Int,
  outs_before: Outs,
  runners_before: Runners,
  outs_after: Outs,
  runners_after: Runners,
  runs: RunsOnPlay,
  times: Int,
}

fn Outcome.valued(self, learned: Table) -> Batch<Int> {
  before = Situation { outs: @outs_before, runners: @runners_before }
  after = Situation { outs: @outs_after, runners: @runners_after }
  Batch { category: @batter_id, value: learned.value(before, after, @runs), size: @times }
}

fn load_outcomes(edit tx: Tx, board: Board) -> List<Outcome> {
  tx.all<Outcome>("""
    select batter_id, outs_before, runners_before, outs_after, runners_after, runs,
      count(*) as times
    from {play_rows.appearances(board.season, board.stage, board.filter)}
    group by batter_id, outs_before, runners_before, outs_after, runners_after, runs
    """)
}

// This leaves out the board's filter, since the whole stage decides who has enough appearances.
fn load_batters(edit tx: Tx, board: Board) -> List<Batter> {
  tx.all<Batter>("""
    select player.id as player_id, player.name, batter.team_id, batter.team_ids,
      batter.season_appearances
    from (
      select batter_id, count(*) as season_appearances, array_agg(distinct team_id) as team_ids,
        (array_agg(team_id order by
          date desc, game_number desc, game_id desc, inning desc, is_bottom desc))[1] as team_id
      from {play_rows.appearances(board.season, board.stage)}
      group by batter_id
    ) batter
    join {access.players()} on player.id = batter.batter_id
    """)
}

// A game counts for both of its teams as soon as it has a play.
fn load_games_played(edit tx: Tx, board: Board) -> List<Matchup> {
  tx.all<Matchup>("""
    select home_team_id, away_team_id from {access.games()}
    where season = {board.season} and stage = {board.stage}
      and exists (select 1 from {access.plays()} where play.game_id = game.id)
    """)
}
