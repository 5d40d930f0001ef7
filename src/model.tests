// A slow, plain model of the league's record, and random plays to fill it with. It shares the
// service's types, but none of its rules. Runs are counted in ten-thousandths.
import random { Rng }
import ./baseball { Hand, Kind, Play, Runners, RunsOnPlay, Situation }

pub const stages: List<Text> = ["regular", "postseason", "exhibition"]

pub data Game {
  id: Int,
  date: Text,
  number: Int,
  ballpark: Int,
  home: Int,
  away: Int,
  stage: Text = "regular",
}

pub data Place { game_id: Int, inning: Int, is_bottom: Bool }

// `borrowed` has the year that each borrowing year is valued by.
pub data Model {
  games: List<Game>,
  plays: Map<Place, List<Play>> = Map(),
  borrowed: Map<Int, Int> = Map(),
}

// Returns false if the change would make two games the same.
pub fn Model.correct(edit self, game: Game) -> Bool {
  is_taken = @games.any(other => {
    other.id != game.id
      and (other.date, other.number) == (game.date, game.number)
      and Set.of([other.home, other.away]) == Set.of([game.home, game.away])
  })

  if not is_taken { @games[game.id - 1] = game }
  not is_taken
}

// Adds or corrects one play, and returns false if it doesn't fit between its neighbors.
pub fn Model.put(edit self, place: Place, index: Size, play: Play) -> Bool {
  edit plays = @plays.get_or_insert(place, [])
  fits_last = if index == 0 { play.before.outs == 0 } else { play.before == plays[index - 1].after }
  if not fits_last or (plays.get(index + 1) is some(next) and next.before != play.after) {
    return false
  }

  if index < plays.size { plays[index] = play } else { plays.push(play) }
  true
}

// Says whether a play that has no kind is refused at this index. A write of one play replaces only
// what's saved under its number.
pub fn needs_kind(saved: [Play], index: Size, play: Play, is_whole_half: Bool) -> Bool {
  own = saved.get(index)
  third_out = if is_whole_half { saved.first_where(one => one.after.outs == 3) } else { none }
  play.after.outs == 3 and (own?.kind == Kind.running or third_out?.kind == Kind.running)
}

// Returns false if the chosen year has nothing to lend.
pub fn Model.choose(edit self, year: Int, chosen: Int) -> Bool {
  if chosen == year {
    _ = @borrowed.swap_remove(year)
    return true
  }

  can_lend = @turns(chosen, "regular").any(turn => turn.plays.any(play => play.after.outs == 3))
  if can_lend { @borrowed[year] = chosen }
  can_lend
}

// ## One stage of a season

data Turn { game: Game, inning: Int, is_bottom: Bool, plays: List<Play> }

pub type Season {
  pub year: Int,
  pub stage: Text,
  pub valued_by: Int,
  turns: List<Turn>,
  own_lessons: List<Turn>,      // What the year's own table learns from.
  valuing_lessons: List<Turn>,  // What the table that values its plays learns from.
}

// `categories` has a query for each split's category, as in "month=2026-04".
pub data Trip { batter: Int, team: Int, categories: List<Text>, value: Int? }

pub fn Trip.passes(self, filters: [Text]) -> Bool { filters.all(filter => @categories.has(filter)) }

pub fn Model.season(self, year: Int, stage: Str = "regular") -> Season {
  valued_by = @borrowed.get(year) else year
  Season {
    year,
    stage,
    valued_by,
    turns: @turns(year, stage),
    own_lessons: @turns(year, "regular"),
    valuing_lessons: @turns(valued_by, "regular"),
  }
}

fn Model.turns(self, year: Int, stage: Str) -> List<Turn> {
  var turns = @plays.map((place, plays) => {
    Turn {
      game: @games[place.game_id - 1],
      inning: place.inning,
      is_bottom: place.is_bottom,
      plays,
    }
  })

  turns.retain(turn => turn.game.date.starts_with("{year}") and turn.game.stage == stage)
  turns.sort_by(turn => {
    (turn.game.date[..], turn.game.number, turn.game.id, turn.inning, turn.is_bottom)
  })

  turns
}

pub fn Season.own_worth(self, situation: Situation) -> Int? { worth(@own_lessons, situation) }

fn worth(lessons: [Turn], situation: Situation) -> Int? {
  if situation.outs == 3 { return 0 }

  var times = 0, runs = 0
  for turn in lessons {
    if not turn.plays.any(play => play.after.outs == 3) { continue }
    var still_to_score = turn.plays.sum(play => play.runs)
    for play in turn.plays {
      if play.before == situation {
        times += 1
        runs += still_to_score
      }

      still_to_score -= play.runs
    }
  }

  if times == 0 { none } else { runs.mul_div(10_000, times, :half_even) }
}

fn Season.value(self, play: Play) -> Int? {
  before = try worth(@valuing_lessons, play.before)
  play.runs * 10_000 + (try worth(@valuing_lessons, play.after)) - before
}

// Every trip to the plate, in the order that they happened.
pub fn Season.trips(self) -> List<Trip> {
  @turns.flat_map(turn => turn.plays.filter(play => play.kind == :batting).map(play => Trip {
    batter: play.batter_id,
    team: if turn.is_bottom { turn.game.home } else { turn.game.away },
    categories: [
      "ballpark_id={turn.game.ballpark}",
      "month={turn.game.date[..7]}",
      "pitcher_hand={play.pitcher_hand}",
    ],
    value: @value(play),
  }))
}

fn Season.games_played(self, team: Int) -> Int {
  played =
    @turns.filter(turn => not turn.plays.is_empty() and [turn.game.home, turn.game.away].has(team))
  Set.of(played.map(turn => turn.game.id)).size
}

pub fn runs_of(trips: [Trip]) -> Int { trips.sum(trip => trip.value else 0) }

// `shown` has the batter's trips that pass the filters.
pub data Leader {
  batter: Int,
  team: Int,
  shown: List<Trip>,
  season_trips: Int,
  team_games: Int,
  needed: Int,
  rank: Int? = none,
}

fn Leader.falls_short(self, minimum: Int?) -> Bool {
  @season_trips < @needed
    or (minimum is some(least) and @shown.size < least)
    or @shown.all(trip => trip.value is none)
}

// Each filter is a query, as in "month=2026-04".
pub fn Season.leaders(self, filters: [Text], minimum: Int? = none) -> List<Leader> {
  var leaders = List<Leader>()
  for batter, own in @trips().group_by(trip => trip.batter) {
    team = own[own.size - 1].team
    team_games = own.map(trip => @games_played(trip.team)).max() else panic("they have batted")
    needed = (3.1 * F64(team_games)).round().to_int() else panic("it's small")
    shown = own.filter(trip => trip.passes(filters))
    leaders.push(Leader { batter, team, shown, season_trips: own.size, team_games, needed })
  }

  leaders.retain(leader => not leader.shown.is_empty())
  leaders.sort_by(one => (one.falls_short(minimum), -runs_of(one.shown), one.batter))
  for at in 0..leaders.size {
    if leaders[at].falls_short(minimum) { break }
    is_tied = at > 0 and runs_of(leaders[at].shown) == runs_of(leaders[at - 1].shown)
    leaders[at].rank = if is_tied { leaders[at - 1].rank } else { at + 1 }
  }

  leaders
}

// ## Plays

// Home plate is base 0 for the batter, and base 4 for a runner who scores.
const bases: List<(Runners, List<Int>)> = [
  (:empty, []),
  (:first, [1]),
  (:second, [2]),
  (:third, [3]),
  (:first_second, [1, 2]),
  (:first_third, [1, 3]),
  (:second_third, [2, 3]),
  (:loaded, [1, 2, 3]),
]

// A play in progress. `reached` is where the runners who are safe have got to, from last to first.
data Progress { outs: Int, reached: List<Int> = [], has_unlisted: Bool = false }

// The next runner may be out, be left off the scoresheet, stay or advance, but must keep ahead.
fn Progress.after_runner_on(self, base: Int) -> List<Progress> {
  var ways: List<Progress> = [
    Progress { ..self, outs: @outs + 1 },
    Progress { ..self, has_unlisted: true },
  ]
  for to in max(base, 1)..=4 {
    if to == 4 or @reached.all(behind => behind < to) {
      ways.push(Progress { ..self, reached: @reached + [to] })
    }
  }

  ways
}

pub data Ending { after: Situation, runs: RunsOnPlay }

// Every way that a play can end, found by moving one runner at a time.
pub fn endings(kind: Kind, before: Situation) -> List<Ending> {
  var ways: List<Progress> = [Progress { outs: before.outs }]
  if kind == :batting { ways = ways[0].after_runner_on(0) }
  for base in (bases.first_where(pair => pair.0 == before.runners) else panic("all are listed")).1 {
    ways = ways.flat_map(way => way.after_runner_on(base))
  }

  ways.retain(way => way.outs == 3 or (way.outs < 3 and not way.has_unlisted))
  ways
    .map(way => {
      held = way.reached.filter(base => base < 4)
      runners = (bases.first_where(pair => pair.1 == held) else panic("all are listed")).0
      Ending { after: Situation { outs: way.outs, runners }, runs: way.reached.size - held.size }
    })
    .filter(ending => kind == :batting or ending.after != before)
}

pub fn pick<T: Copy>(edit rng: Rng, choices: [T]) -> T { choices[rng.below(choices.size)] }

// The batters are the players 1 to 4. With runners on, one play in `running_odds` is theirs.
pub fn random_play(edit rng: Rng, before: Situation, running_odds: Size = 6) -> Play {
  is_running = before.runners != :empty and rng.below(running_odds) == 0
  kind: Kind = if is_running { :running } else { :batting }
  ending = pick(edit rng, endings(kind, before))
  Play {
    kind,
    batter_id: 1 + rng.below(1 + rng.below(4)),
    pitcher_id: 9,
    pitcher_hand: pick(edit rng, Hand.all),
    before,
    after: ending.after,
    runs: ending.runs,
  }
}

// About one half-inning in three starts with runners on.
pub fn random_start(edit rng: Rng) -> Situation {
  Situation {
    outs: 0,
    runners: if rng.below(3) == 0 { pick(edit rng, Runners.all) } else { :empty },
  }
}

// About one half-inning in three is cut short.
pub fn random_plays(edit rng: Rng, running_odds: Size = 6) -> List<Play> {
  var plays = List<Play>(), before = random_start(edit rng)
  most = if rng.below(3) == 0 { rng.below(5) } else { 30 }
  while before.outs < 3 and plays.size < most {
    play = random_play(edit rng, before, running_odds)
    before = play.after
    plays.push(play)
  }

  plays
}
