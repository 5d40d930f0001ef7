import ./model

fn at(outs: Outs, runners: Runners) -> Situation { Situation { outs, runners } }

fn play(before: Situation, after: Situation, runs: RunsOnPlay = 0, kind: Kind = :batting) -> Play {
  Play { kind, batter_id: 1, pitcher_id: 2, pitcher_hand: :left, before, after, runs }
}

// A walk, a steal, a home run and three outs.
fn two_run_inning() -> List<Play> {
  [
    play(at(0, :empty), at(0, :first)),
    play(at(0, :first), at(0, :second), kind: :running),
    play(at(0, :second), at(0, :empty), 2),
    play(at(0, :empty), at(1, :empty)),
    play(at(1, :empty), at(2, :empty)),
    play(at(2, :empty), at(3, :empty)),
  ]
}

test "the runs that follow a play include its own" {
  inning = HalfInning(two_run_inning())
  for index, runs in [2, 2, 2, 0, 0, 0] { expect inning.runs_to_end(index) == runs }
}

test "a half-inning that stops anywhere before the third out has no runs to learn from" {
  size = each(1..6)
  inning = HalfInning(copy two_run_inning()[..size])
  for index in 0..size { expect inning.runs_to_end(index) is none }
}

test "odd plays that really happen are accepted" {
  expect HalfInning([
    each(
      play(at(0, :second), at(1, :third)),  // An extra inning starts with a runner on.
      play(at(0, :loaded), at(0, :empty), 4),
      play(at(0, :loaded), at(3, :third)),  // A triple play strands a runner,
      play(at(0, :loaded), at(3, :empty)),  // who needn't be listed.
      play(at(0, :third), at(0, :empty), 1, :running),
      play(at(0, :third), at(1, :second)),  // The runner is out at home, and the batter is safe.
      play(at(0, :third), at(0, :first), 1),
      play(at(0, :first_third), at(1, :second), kind: :running),
    ),
  ]) succeeds
}

test "a play that can't have happened is refused" {
  (bad, flaw) = each(
    (play(at(1, :empty), at(2, :empty)), Flaw.starts_with_outs),
    (play(at(0, :empty), at(0, :empty)), Flaw.runners_miscounted),
    (play(at(0, :empty), at(0, :empty), 2), Flaw.runners_miscounted),
    (play(at(0, :first), at(3, :empty)), Flaw.runners_miscounted),
    (play(at(0, :first), at(0, :first_second), kind: :running), Flaw.runners_miscounted),
    (play(at(0, :third), at(0, :first), kind: :running), Flaw.ran_backward),
    (play(at(0, :second_third), at(0, :first_third), kind: :running), Flaw.ran_backward),
    (play(at(0, :third), at(0, :first_second)), Flaw.ran_backward),
    (play(at(0, :first), at(0, :first), kind: :running), Flaw.nothing_happened),
    (Play { ..play(at(0, :empty), at(0, :first)), pitcher_id: 1 }, Flaw.batter_is_pitcher),
  )
  expect HalfInning([bad]) fails FlawedPlay { number: 1, flaw }
}

test "of all the plays that can be written, just those that runners can make are accepted" {
  (kind, before) = (each(Kind.all), at(each(0, 1, 2), each(Runners.all)))
  possible = model.endings(kind, before)
  for outs in 0..=3 {
    for runners in Runners.all {
      for runs in 0..=4 {
        after = at(outs, runners)
        expect (play(before, after, runs, kind).flaw() is none)
          == possible.has(model.Ending { after, runs })
      }
    }
  }
}

test "a play that doesn't fit the ones before it is refused" {
  (size, bad, flaw) = each(
    (1, play(at(0, :empty), at(0, :first)), Flaw.does_not_follow),
    (4, play(at(1, :empty), at(0, :first_second)), Flaw.outs_fell),
    (6, play(at(3, :empty), at(3, :first)), Flaw.after_third_out),
  )
  expect HalfInning(two_run_inning()[..size] + [bad]) fails FlawedPlay { number: size + 1, flaw }
}
