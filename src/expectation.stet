// What each situation is worth. Runs are exact decimals, so the same plays have the same total
// however they're grouped.
import ./baseball { RunsOnPlay, Situation }

pub type Runs = Decimal(4)

// How many plays of complete half-innings began in one situation, and the runs that followed them.
pub data Sample { plays: Int, runs: Int } where plays >= 1 and runs >= 0

// The table that one season's regular games teach. A situation that hasn't come up has no sample.
// A reply takes its `valued_by` from here, so that it names the table that was used.
pub data Table { season: Int, samples: Map<Situation, Sample> }

fn Sample.average(self) -> Runs {
  // It's within half a ten-thousandth of the exact average.
  claim 2 * (result.units * @plays - @runs * 10_000).abs() <= @plays

  Runs.units(@runs * 10_000).div(@plays, :half_even)
}

// Returns the runs that a team can expect from here to the third out, or none if that isn't known.
pub fn Table.expected(self, situation: Situation) -> Runs? {
  claim if situation.outs == 3 { result == some(Runs.units(0)) }
  claim if situation.outs < 3 {
    result == @samples.get(situation).map(sample => sample.average())
  }

  if situation.ends_inning() { return Runs.units(0) }
  (try @samples.get(situation)).average()
}

// Returns what a play was worth, or none if either of its situations has no known worth.
pub fn Table.value(self, before: Situation, after: Situation, runs: RunsOnPlay) -> Runs? {
  claim (result is none) == (@expected(before) is none or @expected(after) is none)
  claim if result is some(value)
      and @expected(before) is some(from)
      and @expected(after) is some(to) {
    value.units == to.units - from.units + runs * 10_000
  }

  // Making the last out without driving in a run never helps a batter.
  claim if after.outs == 3 and runs == 0 and result is some(value) { value <= 0 }

  (try @expected(after)) - (try @expected(before)) + Runs.units(runs * 10_000)
}
