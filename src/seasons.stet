// Learns a season's expectation table from its regular games. Nothing is cached, so a new or
// corrected play shows in the next reply.
import json { Json }
import sql { Row }
import server/db { Tx }
import server/http { SignedIn }
import ./access { Bearer }
import ./baseball { Outs, Runners, Situation }
import ./expectation { Runs, Sample, Table }
import ./games { Season }
import ./reads

pub fn add_routes(edit router: http.Router<Bearer>) {
  reads.query(edit router, "GET /seasons/:season/expectation", show_table)
}

data SampleRow is Row { outs_before: Outs, runners_before: Runners, plays: Int, runs: Int }

pub fn learn_table(edit tx: Tx, season: Season) -> Table {
  rows = tx.all<SampleRow>("""
    select outs_before, runners_before, count(*) as plays, coalesce(sum(runs_to_end), 0) as runs
    from {access.plays()} join {access.games()} on game.id = play.game_id
    where game.season = {season} and game.stage = 'regular' and runs_to_end is not null
    group by outs_before, runners_before
    """)

  var samples = Map<Situation, Sample>()
  for row in rows {
    situation = Situation { outs: row.outs_before, runners: row.runners_before }
    samples[situation] = Sample { plays: row.plays, runs: row.runs }
  }

  Table { season, samples }
}

data Entry { outs: Int, runners: Runners, plays: Int, runs: Int, expected_runs: Runs? }
Entry is Json { writes_null = true }
data TableView is Json { valued_by: Int, situations: List<Entry> }

fn show_table(_: SignedIn<Bearer>, edit tx: Tx, season: Season) -> TableView {
  learned = learn_table(edit tx, season)
  var situations = List<Entry>()
  for outs in 0..3 {
    for runners in Runners.all {
      situation = Situation { outs, runners }
      sample = learned.samples.get(situation)
      situations.push(Entry {
        outs,
        runners,
        plays: sample?.plays else 0,
        runs: sample?.runs else 0,
        expected_runs: learned.expected(situation),
      })
    }
  }

  TableView { valued_by: season, situations }
}
