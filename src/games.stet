// Games, which say when, where and between whom their plays were made.
import error
import json { Json }
import sql { Row }
import time { Date }
import server/db { Page, Tx }
import server/http { Created, SignedIn }
import server/row
import server/verbs { Verbs }
import ./access { Bearer, Scorer }
import ./baseball { Season, Stage }
import ./lookups
import ./paging { Paging }
import ./reads

pub fn add_routes(edit router: http.Router<Bearer>) {
  reads.read(edit router, "GET /games", list_games)
  reads.read(edit router, "GET /games/:id", show_game)
  router.change("POST /games", add_game)
  router.change("PUT /games/:id", correct_game)
  router.change("DELETE /games/:id", remove_game)
}

// Postgres has no year 0.
type GameDate = Date where it.year >= 1, "can't be in the year 0"

// Tells apart the games of a doubleheader.
type GameNumber = Int where 1 <= it <= 9

// If there's no `number` or `stage`, a new game is number 1 or regular, and a corrected one keeps
// what it has.
data NewGame is Json, Row {
  date: GameDate,
  number: GameNumber? = none,
  stage: Stage? = none,
  ballpark_id: Int,
  home_team_id: Int,
  away_team_id: Int,
}

data Game is Json, Row {
  id: Int,
  season: Int,
  stage: Stage,
  date: Date,
  number: Int,
  ballpark_id: Int,
  home_team_id: Int,
  away_team_id: Int,
}

data GameFilter is http.Query { season: Season? = none, stage: Stage? = none, team_id: Int? = none }

fn list_games(_: SignedIn<Bearer>, filter: GameFilter, paging: Paging) -> Page<Game> {
  var rows = access.games()
  if filter.season is some(season) { rows = rows.where("season = {season}") }
  if filter.stage is some(stage) { rows = rows.where("stage = {stage}") }
  if filter.team_id is some(id) { rows = rows.where("{id} in (home_team_id, away_team_id)") }
  db.page<Game>(rows, "date, number, id", paging.page())
}

fn show_game(_: SignedIn<Bearer>, id: Int) -> Game {
  error.found(db.find<Game>(access.games(), id))
}

fn add_game(scorer: Scorer, edit tx: Tx, new: NewGame) -> Created<Game> {
  check_game(edit tx, new)
  number = new.number else 1
  stage = new.stage else Stage.regular
  added = tx.execute_one<Game>("""
    insert into {access.games_for_scorer(scorer)}
      (date, number, stage, ballpark_id, home_team_id, away_team_id)
    values ({new.date}, {number}, {stage}, {new.ballpark_id}, {new.home_team_id},
      {new.away_team_id})
    returning *
    """)
  Created(row.required(added))
}

fn correct_game(scorer: Scorer, edit tx: Tx, id: Int, new: NewGame) -> Game {
  check_game(edit tx, new)
  corrected = tx.execute_one<Game>("""
    update {access.games_for_scorer(scorer)}
    set date = {new.date}, number = coalesce({new.number}, number),
      stage = coalesce({new.stage}, stage), ballpark_id = {new.ballpark_id},
      home_team_id = {new.home_team_id}, away_team_id = {new.away_team_id}
    where id = {id}
    returning *
    """)
  error.found(corrected)
}

fn remove_game(scorer: Scorer, edit tx: Tx, id: Int) {
  if tx.one<Int>("select number from {access.plays()} where game_id = {id} limit 1") is not none {
    fail error.conflict("the game's plays have to be removed first", code: "has_plays")
  }

  tx.must_change("delete from {access.games_for_scorer(scorer)} where id = {id}")
}

// The table's constraints would refuse these too, but wouldn't tell the scorer what's wrong.
fn check_game(edit tx: Tx, new: NewGame) {
  if new.home_team_id == new.away_team_id {
    fail error.new(422, "a team can't play itself", code: "same_team")
  }

  for id in [new.home_team_id, new.away_team_id] { _ = lookups.find_team(edit tx, id) }
  _ = lookups.find_ballpark(edit tx, new.ballpark_id)
}
