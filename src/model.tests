// A slow, plain model of one season, and random half-innings to fill it with. It shares the
// service's types, but none of its rules. Runs are counted in ten-thousandths.
import random { Rng }
import ./baseball { Hand, Kind, Play, Runners, Situation }

pub data Game { id: Int, month: Text, ballpark: Int, home: Int, away: Int }
pub data Turn { game: Game, inning: Int, is_bottom: Bool, plays: List<Play> }
pub data Model { turns: List<Turn> = [] }

// `categories` has a query for each split's category, as in "month=2026-04".
pub data Trip { batter: Int, team: Int, categories: List<Text>, value: Int? }

// Games are numbered in order of their dates.
fn Turn.order(self) -> (Int, Int, Bool) { (@game.id, @inning, @is_bottom) }

pub fn Model.record(edit self, turn: Turn) {
  @turns.retain(other => other.order() != turn.order())
  @turns.push(turn)
  @turns.sort_by(other => other.order())
}

pub fn Model.worth(self, situation: Situation) -> Int? {
  if situation.outs == 3 { return 0 }

  var times = 0, runs = 0
  for turn in @turns {
    if not turn.plays.any(play => play.after.outs == 3) { continue }
    var still_to_score = turn.plays.sum(play => play.runs)
    for play in turn.plays {
      if play.before == situation {
        times += 1
        runs += still_to_score
      }

      still_to_score -= play.runs
    }
  }

  if times == 0 { none } else { runs.mul_div(10_000, times, :half_even) }
}

fn Model.value(self, play: Play) -> Int? {
  play.runs * 10_000 + (try @worth(play.after)) - (try @worth(play.before))
}

// Every trip to the plate, in the order that they happened.
pub fn Model.trips(self) -> List<Trip> {
  @turns.flat_map(turn => turn.plays.filter(play => play.kind == :batting).map(play => Trip {
    batter: play.batter_id,
    team: if turn.is_bottom { turn.game.home } else { turn.game.away },
    categories: [
      "ballpark_id={turn.game.ballpark}",
      "month={turn.game.month}",
      "pitcher_hand={play.pitcher_hand}",
    ],
    value: @value(play),
  }))
}

pub fn Model.qualifies(self, trips: [Trip], batter: Int) -> Bool {
  team = (trips.last_where(trip => trip.batter == batter) else return false).team
  played =
    @turns.filter(turn => not turn.plays.is_empty() and [turn.game.home, turn.game.away].has(team))
  games = Set.of(played.map(turn => turn.game.id)).size
  F64(trips.count(trip => trip.batter == batter)) >= (3.1 * F64(games)).round()
}

pub fn runs_of(trips: [Trip], batter: Int) -> Int {
  trips.sum(trip => if trip.batter == batter { trip.value else 0 } else { 0 })
}

const by_count: List<List<Runners>> = [
  [:empty],
  [:first, :second, :third],
  [:first_second, :first_third, :second_third],
  [:loaded],
]

// The batters are the players 1 to 4. About one half-inning in three is cut short.
pub fn random_plays(edit rng: Rng) -> List<Play> {
  var plays = List<Play>(), before = Situation { outs: 0, runners: :empty }, on_base = 0
  most = if rng.below(3) == 0 { rng.below(5) } else { 30 }
  while before.outs < 3 and plays.size < most {
    kind: Kind = if on_base > 0 and rng.below(6) == 0 { :running } else { :batting }
    if kind == :batting { on_base += 1 }
    outs = min(rng.below(2), on_base)
    on_base -= outs
    runs = if on_base == 4 or rng.below(3) == 0 { min(1 + rng.below(4), on_base) } else { 0 }
    on_base -= runs

    choices = by_count[on_base]
    after = Situation { outs: before.outs + outs, runners: choices[rng.below(choices.size)] }
    if kind == :running and after == before { continue }
    plays.push(Play {
      kind,
      batter_id: 1 + rng.below(1 + rng.below(4)),
      pitcher_id: 9,
      pitcher_hand: Hand.all[rng.below(2)],
      before,
      after,
      runs,
    })

    before = after
  }

  plays
}
