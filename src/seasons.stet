// Learns a season's expectation table from its regular games, and lets staff choose which table
// values a season. Nothing is cached, so a new or corrected play shows in the next reply.
import error
import json { Json }
import sql { Row }
import server/db { Tx }
import server/http { SignedIn }
import server/verbs { Verbs }
import ./access { Bearer, Staff }
import ./baseball { Outs, Runners, Season, Situation }
import ./expectation { Runs, Sample, Table }
import ./reads

pub fn add_routes(edit router: http.Router<Bearer>) {
  reads.query(edit router, "GET /seasons/:season/expectation", show_table)
  router.change("PUT /seasons/:season", choose_table)
}

data SampleRow is Row { outs_before: Outs, runners_before: Runners, plays: Int, runs: Int }

// This is private so that a report can't value plays by a table that staff have set aside.
fn learn_table(edit tx: Tx, season: Season) -> Table {
  claim if succeeds { result.season == season }

  rows = tx.all<SampleRow>("""
    select outs_before, runners_before, count(*) as plays, coalesce(sum(runs_to_end), 0) as runs
    from {access.plays()} join {access.games()} on game.id = play.game_id
    where game.season = {season} and game.stage = 'regular' and runs_to_end is not null
    group by outs_before, runners_before
    """)

  var samples = Map<Situation, Sample>()
  for row in rows {
    situation = Situation { outs: row.outs_before, runners: row.runners_before }
    samples[situation] = Sample { plays: row.plays, runs: row.runs }
  }

  Table { season, samples }
}

// Only one choice is followed, so a season lends its own table even while it borrows another.
fn valued_by(edit tx: Tx, season: Season) -> Season {
  tx.one<Season>("select valued_by from {access.table_choices()} where season = {season}")
    else season
}

// Returns the table that values all of a season's plays, in every stage.
pub fn valuing_table(edit tx: Tx, season: Season) -> Table {
  claim if succeeds {
    any valued_by(_, year) returned chosen { year == season and result.season == chosen }
  }

  lender = valued_by(edit tx, season)
  learn_table(edit tx, lender)
}

data NewChoice is Json { valued_by: Season }
data Choice is Json { season: Int, valued_by: Int }

fn choose_table(staff: Staff, edit tx: Tx, season: Season, new: NewChoice) -> Choice {
  if new.valued_by != season and learn_table(edit tx, new.valued_by).samples.is_empty() {
    fail error.new(
      422,
      "{new.valued_by} has no complete half-inning in a regular game",
      code: "empty_table",
    )
  }

  tx.execute("""
    insert into {access.table_choices_for_staff(staff)} (season, valued_by)
    values ({season}, {new.valued_by})
    on conflict (season) do update set valued_by = excluded.valued_by
    """)
  Choice { season, valued_by: new.valued_by }
}

data Entry { outs: Int, runners: Runners, plays: Int, runs: Int, expected_runs: Runs? }
Entry is Json { writes_null = true }
data TableView is Json { valued_by: Int, situations: List<Entry> }

// This is the season's own table even while it borrows, so that staff can see when to switch.
fn show_table(_: SignedIn<Bearer>, edit tx: Tx, season: Season) -> TableView {
  learned = learn_table(edit tx, season)
  var situations = List<Entry>()
  for outs in 0..3 {
    for runners in Runners.all {
      situation = Situation { outs, runners }
      sample = learned.samples.get(situation)
      situations.push(Entry {
        outs,
        runners,
        plays: sample?.plays else 0,
        runs: sample?.runs else 0,
        expected_runs: learned.expected(situation),
      })
    }
  }

  TableView { valued_by: valued_by(edit tx, season), situations }
}
