// Scorers submit plays, either one at a time or a half-inning at once. Each play's address says
// where it comes in its game, so sending it twice can't count it twice.
import error
import json { Json }
import sql { Row }
import server/db { Tx }
import server/http { SignedIn }
import server/verbs { Verbs }
import ./access { Bearer, Scorer }
import ./baseball {
  Description, Half, HalfInning, Hand, Inning, Kind, Outs, Play, PlayNumber, Runners, RunsOnPlay,
  Situation,
}
import ./kinds { SentPlay }
import ./reads

pub fn add_routes(edit router: http.Router<Bearer>) {
  reads.query(edit router, "GET /games/:game_id/innings/:inning/:half", show_half_inning)
  router.change("PUT /games/:game_id/innings/:inning/:half/plays/:number", submit_play)
  router.with(http.Options { max_body: 512 << 10 }, group => {
    group.change("PUT /games/:game_id/innings/:inning/:half", submit_half_inning)
  })
}

data Place { game_id: Int, inning: Inning, half: Half }

type SentPlays = List<SentPlay> where it.size <= baseball.max_plays
data SentSheet is Json { plays: SentPlays }
data Scoresheet is Json { plays: List<Play> }
data Receipt is Json { plays: Int, runs: Int, is_complete: Bool }

fn show_half_inning(
  _: SignedIn<Bearer>,
  edit tx: Tx,
  game_id: Int,
  inning: Inning,
  half: Half,
) -> Scoresheet {
  check_game_exists(edit tx, game_id)
  Scoresheet { plays: load(edit tx, Place { game_id, inning, half }) }
}

// Replaces all of a half-inning's plays.
fn submit_half_inning(
  scorer: Scorer,
  edit tx: Tx,
  game_id: Int,
  inning: Inning,
  half: Half,
  sheet: SentSheet,
) -> Receipt {
  check_game_exists(edit tx, game_id)
  place = Place { game_id, inning, half }

  // If every play has its kind, the saved ones aren't read, so even a damaged row can be replaced.
  replaced = if sheet.plays.any(sent => sent.kind is none) { load(edit tx, place) } else { [] }
  save(scorer, edit tx, place, kinds.fill_in_all(sheet.plays, replaced))
}

// Adds the next play, or corrects an earlier one.
fn submit_play(
  scorer: Scorer,
  edit tx: Tx,
  game_id: Int,
  inning: Inning,
  half: Half,
  number: PlayNumber,
  sent: SentPlay,
) -> Receipt {
  check_game_exists(edit tx, game_id)
  place = Place { game_id, inning, half }
  var plays = load(edit tx, place)
  if number > plays.size + 1 {
    fail error.conflict("play {plays.size + 1} has to come first", code: "play_missing")
  }

  play = kinds.fill_in_one(sent, replaced: plays.get(number - 1))
  if number <= plays.size { plays[number - 1] = play } else { plays.push(play) }
  save(scorer, edit tx, place, plays)
}

fn check_game_exists(edit tx: Tx, id: Int) {
  _ = error.found(tx.one<Int>("select id from {access.games()} where id = {id}"))
}

// ## Storage

// The columns that hold what a scorer submitted.
pub data PlayColumns is Row {
  kind: Kind,
  batter_id: Int,
  pitcher_id: Int,
  pitcher_hand: Hand,
  outs_before: Outs,
  runners_before: Runners,
  outs_after: Outs,
  runners_after: Runners,
  runs: RunsOnPlay,
  description: Description?,
}

fn PlayColumns.of(play: Play) -> PlayColumns {
  claim result.play() == play

  PlayColumns {
    kind: play.kind,
    batter_id: play.batter_id,
    pitcher_id: play.pitcher_id,
    pitcher_hand: play.pitcher_hand,
    outs_before: play.before.outs,
    runners_before: play.before.runners,
    outs_after: play.after.outs,
    runners_after: play.after.runners,
    runs: play.runs,
    description: play.description,
  }
}

pub fn PlayColumns.play(self) -> Play {
  Play {
    kind: @kind,
    batter_id: @batter_id,
    pitcher_id: @pitcher_id,
    pitcher_hand: @pitcher_hand,
    before: Situation { outs: @outs_before, runners: @runners_before },
    after: Situation { outs: @outs_after, runners: @runners_after },
    runs: @runs,
    description: @description,
  }
}

data NewRow is Row {
  game_id: Int,
  inning: Int,
  half: Half,
  number: Int,
  columns: PlayColumns,
  runs_to_end: Int?,
}

fn load(edit tx: Tx, place: Place) -> List<Play> {
  rows = tx.all<PlayColumns>("""
    select * from {access.plays()}
    where game_id = {place.game_id} and inning = {place.inning} and half = {place.half}
    order by number
    """)
  rows.map(row => row.play())
}

// Every write of a play comes through here. It rewrites the whole half-inning, because one play
// changes the `runs_to_end` of the others.
fn save(scorer: Scorer, edit tx: Tx, place: Place, take plays: List<Play>) -> Receipt {
  half_inning = HalfInning(plays) catch e {
    fail error.new(422, "play {e.number}: {e.flaw.explanation}", code: "{e.flaw}")
  }

  check_players_exist(edit tx, half_inning.plays)
  stored = access.plays_for_scorer(scorer)
  tx.execute("""
    delete from {stored}
    where game_id = {place.game_id} and inning = {place.inning} and half = {place.half}
    """)
  _ = tx.insert_all(stored, rows_for(place, half_inning))

  Receipt {
    plays: half_inning.plays.size,
    runs: half_inning.plays.sum(play => play.runs),
    is_complete: half_inning.is_complete(),
  }
}

fn rows_for(place: Place, half_inning: HalfInning) -> List<NewRow> {
  claim result.size == half_inning.plays.size
  claim every at in 0..result.size {
    result[at].columns.play() == half_inning.plays[at]
      and result[at].runs_to_end == half_inning.runs_to_end(at)
  }

  // Each row is filed under its own half-inning, and they're numbered from 1 with no gaps.
  claim every at, row in result {
    row.game_id == place.game_id
      and row.inning == place.inning
      and row.half == place.half
      and row.number == at + 1
  }

  claim if half_inning.plays.all(play => play.after.outs < 3) {
    every row in result { row.runs_to_end is none }
  }

  List.filled_by(half_inning.plays.size, at => NewRow {
    game_id: place.game_id,
    inning: place.inning,
    half: place.half,
    number: at + 1,
    columns: PlayColumns.of(half_inning.plays[at]),
    runs_to_end: half_inning.runs_to_end(at),
  })
}

fn check_players_exist(edit tx: Tx, plays: [Play]) {
  ids = plays.map(play => play.batter_id) + plays.map(play => play.pitcher_id)
  known = tx.all<Int>("select id from {access.players()} where id = any({ids})")
  if ids.first_where(id => not known.has(id)) is some(id) {
    fail error.new(422, "there's no player {id}", code: "unknown_player")
  }
}
