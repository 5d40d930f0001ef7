// Loads and saves the plays of one half-inning.
import sql { Row }
import server/db { Tx }
import ./access { Scorer }
import ./baseball { Half, HalfInning, Inning, Play }
import ./play_rows { PlayColumns }

pub data Place { game_id: Int, inning: Inning, half: Half }

pub fn load(edit tx: Tx, place: Place) -> List<Play> {
  rows = tx.all<PlayColumns>("""
    select * from {access.plays()}
    where game_id = {place.game_id} and inning = {place.inning} and half = {place.half}
    order by number
    """)
  rows.map(row => row.play())
}

// Every write of a play comes through here. It rewrites the whole half-inning, because one play
// changes the `runs_to_end` of the others.
pub fn save(scorer: Scorer, edit tx: Tx, place: Place, half_inning: HalfInning) {
  stored = access.plays_for_scorer(scorer)
  tx.execute("""
    delete from {stored}
    where game_id = {place.game_id} and inning = {place.inning} and half = {place.half}
    """)
  _ = tx.insert_all(stored, rows_for(place, half_inning))
}

data NewRow is Row {
  game_id: Int,
  inning: Int,
  half: Half,
  number: Int,
  columns: PlayColumns,
  runs_to_end: Int?,
}

fn rows_for(place: Place, half_inning: HalfInning) -> List<NewRow> {
  claim result.size == half_inning.plays.size
  claim every at in 0..result.size {
    result[at].columns.play() == half_inning.plays[at]
      and result[at].runs_to_end == half_inning.runs_to_end(at)
  }

  // Each row is filed under its own half-inning, and they're numbered from 1 with no gaps.
  claim every at, row in result {
    row.game_id == place.game_id
      and row.inning == place.inning
      and row.half == place.half
      and row.number == at + 1
  }

  claim if half_inning.plays.all(play => play.after.outs < 3) {
    every row in result { row.runs_to_end is none }
  }

  List.filled_by(half_inning.plays.size, at => NewRow {
    game_id: place.game_id,
    inning: place.inning,
    half: place.half,
    number: at + 1,
    columns: PlayColumns.of(half_inning.plays[at]),
    runs_to_end: half_inning.runs_to_end(at),
  })
}
