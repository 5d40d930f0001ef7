// Scorers submit plays, either one at a time or a half-inning at once. Each play's address says
// where it comes in its game, so sending it twice can't count it twice.
import error
import json { Json }
import server/db { Tx }
import server/http { SignedIn }
import server/verbs { Verbs }
import ./access { Bearer, Scorer }
import ./baseball { Half, HalfInning, Inning, Play, PlayNumber }
import ./half_innings { Place }
import ./kinds { SentPlay }
import ./lookups
import ./reads

pub fn add_routes(edit router: http.Router<Bearer>) {
  reads.query(edit router, "GET /games/:game_id/innings/:inning/:half", show_half_inning)
  router.change("PUT /games/:game_id/innings/:inning/:half/plays/:number", submit_play)
  router.with(http.Options { max_body: 512 << 10 }, group => {
    group.change("PUT /games/:game_id/innings/:inning/:half", submit_half_inning)
  })
}

type SentPlays = List<SentPlay> where it.size <= baseball.max_plays
data SentSheet is Json { plays: SentPlays }
data Scoresheet is Json { plays: List<Play> }
data Receipt is Json { plays: Int, runs: Int, is_complete: Bool }

fn show_half_inning(
  _: SignedIn<Bearer>,
  edit tx: Tx,
  game_id: Int,
  inning: Inning,
  half: Half,
) -> Scoresheet {
  _ = lookups.find_game(edit tx, game_id)
  Scoresheet { plays: half_innings.load(edit tx, Place { game_id, inning, half }) }
}

// Replaces all of a half-inning's plays.
fn submit_half_inning(
  scorer: Scorer,
  edit tx: Tx,
  game_id: Int,
  inning: Inning,
  half: Half,
  sheet: SentSheet,
) -> Receipt {
  _ = lookups.find_game(edit tx, game_id)
  place = Place { game_id, inning, half }

  // If every play has its kind, the saved ones aren't read, so even a damaged row can be replaced.
  lacks_a_kind = sheet.plays.any(sent => sent.kind is none)
  replaced = if lacks_a_kind { half_innings.load(edit tx, place) } else { [] }
  check_and_save(scorer, edit tx, place, kinds.fill_in_all(sheet.plays, replaced))
}

// Adds the next play, or corrects an earlier one.
fn submit_play(
  scorer: Scorer,
  edit tx: Tx,
  game_id: Int,
  inning: Inning,
  half: Half,
  number: PlayNumber,
  sent: SentPlay,
) -> Receipt {
  _ = lookups.find_game(edit tx, game_id)
  place = Place { game_id, inning, half }
  var plays = half_innings.load(edit tx, place)
  if number > plays.size + 1 {
    fail error.conflict("play {plays.size + 1} has to come first", code: "play_missing")
  }

  play = kinds.fill_in_one(sent, replaced: plays.get(number - 1))
  if number <= plays.size { plays[number - 1] = play } else { plays.push(play) }
  check_and_save(scorer, edit tx, place, plays)
}

fn check_and_save(scorer: Scorer, edit tx: Tx, place: Place, take plays: List<Play>) -> Receipt {
  half_inning = HalfInning(plays) catch e {
    fail error.new(422, "play {e.number}: {e.flaw.explanation}", code: "{e.flaw}")
  }

  batters = half_inning.plays.map(play => play.batter_id)
  pitchers = half_inning.plays.map(play => play.pitcher_id)
  lookups.check_players_exist(edit tx, batters + pitchers)

  half_innings.save(scorer, edit tx, place, half_inning)
  Receipt {
    plays: half_inning.plays.size,
    runs: half_inning.plays.sum(play => play.runs),
    is_complete: half_inning.is_complete(),
  }
}
