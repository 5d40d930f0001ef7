// Single plays and what they were worth, for drilling down from a game or a player.
import error
import format { Flat }
import json { Json }
import sql { Row }
import time { Date, YearMonth }
import server/db { Page, Tx }
import server/http { SignedIn }
import ./access { Bearer }
import ./baseball { Half, Inning, Play, PlayNumber, Season, Stage }
import ./expectation { Runs, Table }
import ./filters { Filter, InStage }
import ./league
import ./paging { Paging }
import ./reads
import ./scoring { PlayColumns }
import ./seasons

pub fn add_routes(edit router: http.Router<Bearer>) {
  reads.query(edit router, "GET /games/:game_id/plays", list_game_plays)
  reads.query(edit router, "GET /games/:game_id/innings/:inning/:half/plays/:number", show_play)
  reads.query(edit router, "GET /seasons/:season/players/:player_id/plays", list_appearances)
}

// A play, with when and where it was made. The team is the batter's.
pub data PlayRow is Row {
  season: Int,
  stage: Stage,
  date: Date,
  game_number: Int,
  game_id: Int,
  ballpark_id: Int,
  team_id: Int,
  inning: Int,
  half: Half,
  is_bottom: Bool,  // For sorting, since "bottom" comes before "top" in the alphabet.
  number: Int,
  runs_to_end: Int?,
  columns: PlayColumns,
}

fn all_plays() -> sql.Rows<PlayRow> {
  """
    select play.*, game.season, game.stage, game.date, game.number as game_number,
      game.ballpark_id, case when half = 'top' then away_team_id else home_team_id end as team_id,
      half = 'bottom' as is_bottom
    from {access.plays()} join {access.games()} on game.id = play.game_id
    """
}

// Leaderboards, splits and drill-downs all count these rows, so they agree on what an appearance
// is.
pub fn appearances(season: Season, stage: Stage, filter: Filter = Filter {}) -> sql.Rows<PlayRow> {
  var rows = all_plays().where("season = {season} and stage = {stage} and kind = 'batting'")
  if filter.ballpark_id is some(id) { rows = rows.where("ballpark_id = {id}") }
  if filter.month is some(month) { rows = rows.where("to_char(date, 'YYYY-MM') = {month}") }
  if filter.pitcher_hand is some(hand) { rows = rows.where("pitcher_hand = {hand}") }
  rows
}

data ValuedPlay {
  game_id: Int,
  stage: Stage,
  date: Date,
  ballpark_id: Int,
  team_id: Int,
  inning: Int,
  half: Half,
  number: Int,
  play: Flat<Play>,
  expected_before: Runs?,
  expected_after: Runs?,
  value: Runs?,
  valued_by: Int,
  feeds_table: Bool,
}

ValuedPlay is Json { writes_null = true }

fn PlayRow.valued(self, learned: Table) -> ValuedPlay {
  claim result.is_valued_by(learned)
  claim result.stage == @stage
  claim if @stage != :regular or @runs_to_end is none { not result.feeds_table }

  play = @columns.play()
  ValuedPlay {
    game_id: @game_id,
    stage: @stage,
    date: @date,
    ballpark_id: @ballpark_id,
    team_id: @team_id,
    inning: @inning,
    half: @half,
    number: @number,
    play: Flat(play),
    expected_before: learned.expected(play.before),
    expected_after: learned.expected(play.after),
    value: learned.value(play.before, play.after, play.runs),
    valued_by: learned.season,
    feeds_table: @stage == :regular and @runs_to_end is not none,
  }
}

spec fn ValuedPlay.is_valued_by(self, learned: Table) -> Bool {
  play = @play.value
  @valued_by == learned.season
    and @expected_before == learned.expected(play.before)
    and @expected_after == learned.expected(play.after)
    and @value == learned.value(play.before, play.after, play.runs)
}

fn list_game_plays(
  _: SignedIn<Bearer>,
  edit tx: Tx,
  game_id: Int,
  paging: Paging,
) -> Page<ValuedPlay> {
  season = error.found(tx.one<Int>("select season from {access.games()} where id = {game_id}"))
  valued_page(edit tx, season, all_plays().where("game_id = {game_id}"), paging)
}

fn show_play(
  _: SignedIn<Bearer>,
  edit tx: Tx,
  game_id: Int,
  inning: Inning,
  half: Half,
  number: PlayNumber,
) -> ValuedPlay {
  claim if succeeds {
    any seasons.valuing_table returned used { result.is_valued_by(used) }
  }

  found = tx.one<PlayRow>("""
    select * from {all_plays()}
    where game_id = {game_id} and inning = {inning} and half = {half} and number = {number}
    """)
  row = error.found(found)
  row.valued(seasons.valuing_table(edit tx, row.season))
}

fn list_appearances(
  _: SignedIn<Bearer>,
  edit tx: Tx,
  season: Season,
  player_id: Int,
  asked: InStage,
  filter: Filter,
  paging: Paging,
) -> Page<ValuedPlay> {
  _ = league.find_player(edit tx, player_id)
  rows = appearances(season, asked.or_regular(), filter).where("batter_id = {player_id}")
  valued_page(edit tx, season, rows, paging)
}

fn valued_page(
  edit tx: Tx,
  season: Season,
  rows: sql.Rows<PlayRow>,
  paging: Paging,
) -> Page<ValuedPlay> {
  claim if succeeds {
    any seasons.valuing_table(_, year) returned used {
      year == season and every item in result.items { item.is_valued_by(used) }
    }
  }

  learned = seasons.valuing_table(edit tx, season)
  page =
    tx.page<PlayRow>(rows, "date, game_number, game_id, inning, is_bottom, number", paging.page())
  Page { items: page.items.map(row => row.valued(learned)), next: page.next }
}
