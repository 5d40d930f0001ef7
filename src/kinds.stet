// Fills in the kind of a play that was sent without one.
//
// Such a play is batting. But it's refused, with `kind_needed`, if it's a third out and its write
// replaces a running play: either the one under its number, or the half-inning's third out.
//
// Only a third out needs that. Before then, a running play that's taken for a batter's is refused
// anyway, since its runners don't add up. On the third out they needn't, so it would pass.
import error
import json { Json }
import ./baseball { Description, Hand, Kind, Play, RunsOnPlay, Situation }

// A play as a scorer sends it, which needn't say what kind it is.
pub data SentPlay is Json {
  kind: Kind? = none,
  batter_id: Int,
  pitcher_id: Int,
  pitcher_hand: Hand,
  before: Situation,
  after: Situation,
  runs: RunsOnPlay,
  description: Description? = none,
}

// For a write of one play, which replaces only what's saved under its number.
pub fn fill_in_one(sent: SentPlay, replaced: Play?) -> Play {
  claim fails == (is_unmarked_third_out(sent) and replaced is some(play) and play.kind == :running)
  claim if succeeds { is_as_sent(result, sent) }

  // A runner's third out only becomes a batter's if the scorer says so.
  claim if succeeds and replaced is some(play) and play.kind == :running and play.after.outs == 3 {
    if is_batters_third_out(result) { sent.kind == Kind.batting }
  }

  sent.check_kind(replaces_running: replaced?.kind == Kind.running)
  sent.play()
}

// For a write of a whole half-inning, which replaces all of its saved plays.
pub fn fill_in_all(sent: [SentPlay], replaced: [Play]) -> List<Play> {
  claim fails == any at in 0..sent.size { needs_kind(sent[at], at, replaced) }
  claim if succeeds {
    result.size == sent.size and every at, play in result { is_as_sent(play, sent[at]) }
  }

  // A runner's third out only becomes a batter's if the scorer says so.
  claim if succeeds and replaced.any(play => play.kind == :running and play.after.outs == 3) {
    every at, play in result {
      if is_batters_third_out(play) { sent[at].kind == Kind.batting }
    }
  }

  runner_made_third_out = replaced.any(play => play.kind == :running and play.after.ends_inning())
  for at, one in sent {
    one.check_kind(
      replaces_running: runner_made_third_out or replaced.get(at)?.kind == Kind.running
    )
  }

  sent.map(one => one.play())
}

fn SentPlay.check_kind(self, replaces_running: Bool) {
  is_third_out = @after.ends_inning() and not @before.ends_inning()
  if @kind is none and is_third_out and replaces_running {
    fail error.new(
      422,
      "a third out that replaces a running play has to give its kind",
      code: "kind_needed",
    )
  }
}

fn SentPlay.play(self) -> Play {
  Play {
    kind: @kind else :batting,
    batter_id: @batter_id,
    pitcher_id: @pitcher_id,
    pitcher_hand: @pitcher_hand,
    before: @before,
    after: @after,
    runs: @runs,
    description: @description,
  }
}

// ## What the claims mean

spec fn is_unmarked_third_out(sent: SentPlay) -> Bool {
  sent.kind is none and sent.before.outs < 3 and sent.after.outs == 3
}

spec fn needs_kind(sent: SentPlay, at: Int, replaced: [Play]) -> Bool {
  is_unmarked_third_out(sent) and any index, play in replaced {
    play.kind == :running and (index == at or play.after.outs == 3)
  }
}

spec fn is_batters_third_out(play: Play) -> Bool {
  play.kind == :batting and play.before.outs < 3 and play.after.outs == 3
}

spec fn is_as_sent(play: Play, sent: SentPlay) -> Bool {
  (play.kind == :running) == (sent.kind == Kind.running)
    and play.batter_id == sent.batter_id
    and play.pitcher_id == sent.pitcher_id
    and play.pitcher_hand == sent.pitcher_hand
    and play.before == sent.before
    and play.after == sent.after
    and play.runs == sent.runs
    and play.description == sent.description
}
