// How a play is kept in the database, and the rows that every report reads.
import sql { Row }
import time { Date }
import ./access
import ./baseball {
  Description, Half, Hand, Kind, Outs, Play, Runners, RunsOnPlay, Season, Situation, Stage,
}
import ./filters { Filter }

// The columns that hold what a scorer submitted.
pub data PlayColumns is Row {
  kind: Kind,
  batter_id: Int,
  pitcher_id: Int,
  pitcher_hand: Hand,
  outs_before: Outs,
  runners_before: Runners,
  outs_after: Outs,
  runners_after: Runners,
  runs: RunsOnPlay,
  description: Description?,
}

pub fn PlayColumns.of(play: Play) -> PlayColumns {
  claim result.play() == play

  PlayColumns {
    kind: play.kind,
    batter_id: play.batter_id,
    pitcher_id: play.pitcher_id,
    pitcher_hand: play.pitcher_hand,
    outs_before: play.before.outs,
    runners_before: play.before.runners,
    outs_after: play.after.outs,
    runners_after: play.after.runners,
    runs: play.runs,
    description: play.description,
  }
}

pub fn PlayColumns.play(self) -> Play {
  Play {
    kind: @kind,
    batter_id: @batter_id,
    pitcher_id: @pitcher_id,
    pitcher_hand: @pitcher_hand,
    before: Situation { outs: @outs_before, runners: @runners_before },
    after: Situation { outs: @outs_after, runners: @runners_after },
    runs: @runs,
    description: @description,
  }
}

// A play, with when and where it was made. The team is the batter's.
pub data PlayRow is Row {
  season: Int,
  stage: Stage,
  date: Date,
  game_number: Int,
  game_id: Int,
  ballpark_id: Int,
  team_id: Int,
  inning: Int,
  half: Half,
  is_bottom: Bool,  // For sorting, since "bottom" comes before "top" in the alphabet.
  number: Int,
  runs_to_end: Int?,
  columns: PlayColumns,
}

pub fn all_plays() -> sql.Rows<PlayRow> {
  """
    select play.*, game.season, game.stage, game.date, game.number as game_number,
      game.ballpark_id, case when half = 'top' then away_team_id else home_team_id end as team_id,
      half = 'bottom' as is_bottom
    from {access.plays()} join {access.games()} on game.id = play.game_id
    """
}

// Leaderboards, splits and drill-downs all count these rows, so they agree on what an appearance
// is.
pub fn appearances(season: Season, stage: Stage, filter: Filter = Filter {}) -> sql.Rows<PlayRow> {
  var rows = all_plays().where("season = {season} and stage = {stage} and kind = 'batting'")
  if filter.ballpark_id is some(id) { rows = rows.where("ballpark_id = {id}") }
  if filter.month is some(month) { rows = rows.where("to_char(date, 'YYYY-MM') = {month}") }
  if filter.pitcher_hand is some(hand) { rows = rows.where("pitcher_hand = {hand}") }
  rows
}
