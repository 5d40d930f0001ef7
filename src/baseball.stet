// The terms of the game, and the rules that make a half-inning hang together.
import json { Json }
import sql { Row }

// ## When a play was made

// A calendar year.
pub type Season = Int where 1 <= it <= 9999

// Each stage of a season is a competition of its own. Only regular games feed a table.
pub type Stage = regular | postseason | exhibition
pub Stage is Json
pub Stage is Row

pub const max_plays = 100

pub type Inning = Int where 1 <= it <= 99
pub type PlayNumber = Int where 1 <= it <= max_plays

// The away team bats in the top half.
pub type Half = top | bottom
pub Half is Json
pub Half is Row

// ## Plays

// The bases that are occupied.
pub table Runners | on_first: Bool | on_second: Bool | on_third: Bool {
  empty           | false          | false           | false
  first           | true           | false           | false
  second          | false          | true            | false
  third           | false          | false           | true
  first_second    | true           | true            | false
  first_third     | true           | false           | true
  second_third    | false          | true            | true
  loaded          | true           | true            | true
}

pub Runners is Json
pub Runners is Row

fn Runners.count(self) -> Int { Int(@on_first) + Int(@on_second) + Int(@on_third) }
fn Runners.short_of_third(self) -> Int { Int(@on_first) + Int(@on_second) }

pub type Outs = Int where 0 <= it <= 3
pub data Situation is Json { outs: Outs, runners: Runners }

pub fn Situation.ends_inning(self) -> Bool { @outs == 3 }

// A batting play ends the batter's turn, and is one appearance. A running play, such as a steal or
// a wild pitch, happens during that turn.
pub type Kind = batting | running
pub Kind is Json
pub Kind is Row

pub type Hand = left | right
pub Hand is Json
pub Hand is Row

pub type RunsOnPlay = Int where 0 <= it <= 4
pub type Description = Text where it.char_count() <= 200

// The hand is the play's and not the pitcher's, since a few pitchers use both.
pub data Play is Json {
  kind: Kind,
  batter_id: Int,
  pitcher_id: Int,
  pitcher_hand: Hand,
  before: Situation,
  after: Situation,
  runs: RunsOnPlay,
  description: Description? = none,
}

// ## Half-innings

pub table Flaw       | explanation: Literal {
  starts_with_outs   | "a half-inning starts with nobody out"
  does_not_follow    | "it doesn't start where the play before it ended"
  after_third_out    | "the third out has already been made"
  outs_fell          | "it ends with fewer outs than it began with"
  runners_miscounted | "the batter and each runner must end up on base, out or home"
  ran_backward       | "a runner can't go back to an earlier base"
  nothing_happened   | "a running play has to change the runners or the outs"
  batter_is_pitcher  | "a batter can't face themselves"
}

// The first play that can't have happened, counting from 1.
pub data FlawedPlay { number: Int, flaw: Flaw }

// One team's turn at bat, or as much of it as has been played.
pub type HalfInning { pub readonly plays: List<Play> }
  claim hangs_together(@plays)

// The first play may have runners on, as in extra innings.
spec fn hangs_together(plays: [Play]) -> Bool {
  (plays.size == 0 or plays[0].before.outs == 0)
    and every at in 1..plays.size { plays[at].before == plays[at - 1].after }
    and every play in plays { is_possible(play) }
}

// After the third out, a scorer may leave out the runners who were stranded.
spec fn is_possible(play: Play) -> Bool {
  began = play.before.runners.count() + if play.kind == :batting { 1 } else { 0 }
  ended = play.after.runners.count() + play.runs + play.after.outs - play.before.outs
  play.before.outs < 3
    and play.before.outs <= play.after.outs
    and (ended == began or (play.after.outs == 3 and ended < began))
    and nobody_runs_backward(play)
    and (play.kind == :batting or play.before != play.after)
    and play.batter_id != play.pitcher_id
}

// Whoever ends up on a base started there or behind it, and is still ahead of the same runners.
// Home plate is base 0.
spec fn nobody_runs_backward(play: Play) -> Bool {
  after = play.after.runners
  any to_first in 0..=1 {
    any to_second in 0..=2 {
      any to_third in 0..=3 {
        (not after.on_first or someone_starts_on(play, to_first))
          and (not after.on_second or someone_starts_on(play, to_second))
          and (not after.on_third or someone_starts_on(play, to_third))
          and (not (after.on_first and after.on_second) or to_first < to_second)
          and (not (after.on_first and after.on_third) or to_first < to_third)
          and (not (after.on_second and after.on_third) or to_second < to_third)
      }
    }
  }
}

spec fn someone_starts_on(play: Play, base: Int) -> Bool {
  match base {
    0 => play.kind == :batting
    1 => play.before.runners.on_first
    2 => play.before.runners.on_second
    else => play.before.runners.on_third
  }
}

pub fn HalfInning.new(take plays: List<Play>) -> HalfInning {
  claim succeeds == hangs_together(old plays)
  claim if succeeds { result.plays == old plays }

  for at, play in plays {
    if at == 0 and play.before.outs != 0 { fail FlawedPlay { number: 1, flaw: :starts_with_outs } }
    if at > 0 and play.before != plays[at - 1].after {
      fail FlawedPlay { number: at + 1, flaw: :does_not_follow }
    }

    if play.flaw() is some(flaw) { fail FlawedPlay { number: at + 1, flaw } }
  }

  HalfInning { plays }
}

fn Play.flaw(self) -> Flaw? {
  claim (result is none) == is_possible(self)

  if @before.ends_inning() { return :after_third_out }
  if @after.outs < @before.outs { return :outs_fell }
  if @kind == :running and @before == @after { return :nothing_happened }
  if @batter_id == @pitcher_id { return :batter_is_pitcher }

  batters = if @kind == :batting { 1 } else { 0 }
  left_on_base = @before.runners.count() + batters - @runs - (@after.outs - @before.outs)
  is_accounted_for = if @after.ends_inning() {
    @after.runners.count() <= left_on_base
  } else {
    @after.runners.count() == left_on_base
  }

  if not is_accounted_for { return :runners_miscounted }

  // Only the batter can add to the runners who are at or behind a base.
  (before, after) = (@before.runners, @after.runners)
  if Int(after.on_first) > Int(before.on_first) + batters { return :ran_backward }
  if after.short_of_third() > before.short_of_third() + batters { return :ran_backward }
  none
}

pub fn HalfInning.is_complete(self) -> Bool {
  @plays.last() is some(play) and play.after.ends_inning()
}

// Returns the runs that scored from the start of a play to the third out, which is all that the
// expectation table learns from. A half-inning that was cut short might have scored more, so it has
// no answer.
pub fn HalfInning.runs_to_end(self, at: Size) -> Int? {
  require at < @plays.size
  claim (result is none) == @plays.all(play => play.after.outs < 3)
  claim if result is some(runs) { runs == @plays[at..].sum(play => play.runs) }

  // Whatever feeds the table comes from a half-inning in which all three outs were recorded.
  claim if result is not none { @plays.sum(play => play.after.outs - play.before.outs) == 3 }

  if not @is_complete() { return none }
  proof outs_add_up(@plays)
  @plays[at..].sum(play => play.runs)
}

proof fn outs_add_up(plays: [Play]) {
  require hangs_together(plays), plays.size > 0
  claim plays.sum(play => play.after.outs - play.before.outs) == plays[plays.size - 1].after.outs

  if plays.size > 1 { outs_add_up(plays[..plays.size - 1]) }
}
