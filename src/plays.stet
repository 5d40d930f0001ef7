// Single plays and what they were worth, for drilling down from a game or a player.
import error
import format { Flat }
import json { Json }
import sql
import time { Date }
import server/db { Page, Tx }
import server/http { SignedIn }
import ./access { Bearer }
import ./baseball { Half, Inning, Play, PlayNumber, Season, Stage }
import ./expectation { Runs, Table }
import ./filters { Filter, InStage }
import ./lookups
import ./paging { Paging }
import ./play_rows { PlayRow }
import ./reads
import ./seasons

pub fn add_routes(edit router: http.Router<Bearer>) {
  reads.query(edit router, "GET /games/:game_id/plays", list_game_plays)
  reads.query(edit router, "GET /games/:game_id/innings/:inning/:half/plays/:number", show_play)
  reads.query(edit router, "GET /seasons/:season/players/:player_id/plays", list_appearances)
}

data ValuedPlay {
  game_id: Int,
  stage: Stage,
  date: Date,
  ballpark_id: Int,
  team_id: Int,
  inning: Int,
  half: Half,
  number: Int,
  play: Flat<Play>,
  expected_before: Runs?,
  expected_after: Runs?,
  value: Runs?,
  valued_by: Int,
  feeds_table: Bool,
}

ValuedPlay is Json { writes_null = true }

fn valued(row: PlayRow, learned: Table) -> ValuedPlay {
  claim result.is_valued_by(learned)
  claim result.stage == row.stage
  claim if row.stage != :regular or row.runs_to_end is none { not result.feeds_table }

  play = row.columns.play()
  ValuedPlay {
    game_id: row.game_id,
    stage: row.stage,
    date: row.date,
    ballpark_id: row.ballpark_id,
    team_id: row.team_id,
    inning: row.inning,
    half: row.half,
    number: row.number,
    play: Flat(play),
    expected_before: learned.expected(play.before),
    expected_after: learned.expected(play.after),
    value: learned.value(play.before, play.after, play.runs),
    valued_by: learned.season,
    feeds_table: row.stage == :regular and row.runs_to_end is not none,
  }
}

spec fn ValuedPlay.is_valued_by(self, learned: Table) -> Bool {
  play = @play.value
  @valued_by == learned.season
    and @expected_before == learned.expected(play.before)
    and @expected_after == learned.expected(play.after)
    and @value == learned.value(play.before, play.after, play.runs)
}

fn list_game_plays(
  _: SignedIn<Bearer>,
  edit tx: Tx,
  game_id: Int,
  paging: Paging,
) -> Page<ValuedPlay> {
  season = lookups.find_game(edit tx, game_id).season
  valued_page(edit tx, season, play_rows.all_plays().where("game_id = {game_id}"), paging)
}

fn show_play(
  _: SignedIn<Bearer>,
  edit tx: Tx,
  game_id: Int,
  inning: Inning,
  half: Half,
  number: PlayNumber,
) -> ValuedPlay {
  claim if succeeds {
    any seasons.valuing_table returned used { result.is_valued_by(used) }
  }

  found = tx.one<PlayRow>("""
    select * from {play_rows.all_plays()}
    where game_id = {game_id} and inning = {inning} and half = {half} and number = {number}
    """)
  row = error.found(found)
  valued(row, seasons.valuing_table(edit tx, row.season))
}

fn list_appearances(
  _: SignedIn<Bearer>,
  edit tx: Tx,
  season: Season,
  player_id: Int,
  asked: InStage,
  filter: Filter,
  paging: Paging,
) -> Page<ValuedPlay> {
  _ = lookups.find_player(edit tx, player_id)
  rows = play_rows.appearances(season, asked.or_regular(), filter).where("batter_id = {player_id}")
  valued_page(edit tx, season, rows, paging)
}

fn valued_page(
  edit tx: Tx,
  season: Season,
  rows: sql.Rows<PlayRow>,
  paging: Paging,
) -> Page<ValuedPlay> {
  claim if succeeds {
    any seasons.valuing_table(_, year) returned used {
      year == season and every item in result.items { item.is_valued_by(used) }
    }
  }

  learned = seasons.valuing_table(edit tx, season)
  page =
    tx.page<PlayRow>(rows, "date, game_number, game_id, inning, is_bottom, number", paging.page())
  Page { items: page.items.map(row => valued(row, learned)), next: page.next }
}
