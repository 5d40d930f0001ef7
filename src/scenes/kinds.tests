// Plays that are sent without a kind.
import json
import random { Rng }
import sql
import server/db { Schema }
import server/scenarios { Reply, TestClient }
import /src/baseball { Play }
import /src/database
import /src/model
import /src/main { with_database }
import ./helpers {
  ada, admin, at, bo, cy, dee, enter_game, game, home_run, leaderboard, lines, play, sheet,
  sheet_of, submit, submit_play, three_outs, turn, with_field, with_game, with_league,
}

with main

fn without_kind(one: Play) -> Text { with_field(json.encode(one), "kind", none) }

fn two_outs_and_a_single() -> List<Play> {
  [play(ada, at(0), at(1)), play(ada, at(1), at(2)), play(cy, at(2), at(2, :first))]
}

fn caught_stealing() -> Play { play(dee, at(2, :first), at(3), kind: :running) }

fn expect_kind_needed(reply: Reply) {
  expect reply.status() == 422 and reply.text_at("code") == "kind_needed"
}

test "a caught stealing for the third out isn't charged to the batter by leaving out its kind" {
  with_league(scorer => {
    path = "/games/1/innings/1/top"
    saved = two_outs_and_a_single() + [caught_stealing()]
    enter_game(scorer, game("2025-04-01"), [saved])

    described = Play { ..caught_stealing(), description: "Caught at second" }
    expect_kind_needed(scorer.put("{path}/plays/4", without_kind(described)))
    null_kind = with_field(json.encode(caught_stealing()), "kind", "null")
    expect_kind_needed(scorer.put("{path}/plays/4", null_kind))
    for plays in [saved, [home_run(bo)] + saved] {
      expect_kind_needed(scorer.put(path, sheet_of(plays.map(without_kind))))
    }

    expect scorer.get(path).body == sheet(saved)
    expect lines(leaderboard(scorer, season: 2025)) == [
      "null: Ada, 0.0000 in 2, team 1, 2 of 3 for 1",
      "null: Cy, 0.0000 in 1, team 1, 1 of 3 for 1",
    ]

    expect submit_play(scorer, 4, described).status() == 200
    expect submit_play(scorer, 4, Play { ..described, kind: :batting }).status() == 200
    expect lines(leaderboard(scorer, season: 2025))
      .has("null: Dee, 0.0000 in 1, team 1, 1 of 3 for 1")
  })
}

test "a third out needs a kind to take a steal's place, but not to follow it" {
  with_league(scorer => {
    path = "/games/1/innings/1/top"
    steal = play(dee, at(2, :first), at(2, :second), kind: :running)
    enter_game(scorer, game("2025-04-01"), [two_outs_and_a_single() + [steal]])
    expect_kind_needed(scorer.put("{path}/plays/4", without_kind(caught_stealing())))

    strikeout = play(dee, at(2, :second), at(3))
    expect scorer.put("{path}/plays/5", without_kind(strikeout)).status() == 200
    bodies =
      two_outs_and_a_single().map(without_kind) + [json.encode(steal), without_kind(strikeout)]
    expect scorer.put(path, sheet_of(bodies)).status() == 200
    expect lines(leaderboard(scorer, season: 2025))
      .has("null: Dee, 0.0000 in 1, team 1, 1 of 3 for 1")
  })
}

test "a play with no kind that can't replace the third out is refused for what's wrong with it" {
  with_league(scorer => {
    path = "/games/1/innings/1/top"
    saved = two_outs_and_a_single() + [caught_stealing()]
    enter_game(scorer, game("2025-04-01"), [saved])

    fourth_out = without_kind(play(dee, at(3), at(3)))
    for (suffix, body, code) in [
      ("/plays/5", without_kind(caught_stealing()), "does_not_follow"),
      ("/plays/3", without_kind(play(cy, at(2), at(3))), "does_not_follow"),
      ("/plays/5", copy fourth_out, "after_third_out"),
      ("", sheet_of(saved.map(one => json.encode(one)) + [fourth_out]), "after_third_out"),
    ] {
      expect scorer.put("{path}{suffix}", body).text_at("code") == code
    }
  })
}

test "a third out with no kind is batting once its half-inning has been cleared" {
  with_league(scorer => {
    path = "/games/1/innings/2/top"
    plays = three_outs(bo)[..2]
      + [play(bo, at(2), at(2, :first)), play(ada, at(2, :first), at(3), kind: :running)]
    enter_game(scorer, game("2025-04-01"), [turn(bo, 2), copy plays])

    submit(scorer, path, [])
    expect scorer.put(path, sheet_of(plays.map(without_kind))).status() == 200
    expect scorer.get("{path}/plays/4").text_at("kind") == "batting"
    expect scorer.get("/seasons/2025/players/{ada}/splits/month").int_at("total.appearances") == 1
  })
}

test "a half-inning with a misspelled word can be cleared, or replaced if every kind is given" {
  plays = each(List<Play>(), turn(ada, 1))
  misspelled: Sql = "update play set pitcher_hand = 'Left'"
  inserts = database.one_game + [database.first_inning, misspelled]
  with_database(database.Migrations.steps, inserts, () => {
    path = "/games/1/innings/1/top"
    no_kinds = sheet_of(turn(bo, 1).map(without_kind))
    expect admin().put(path, no_kinds).status() == 500
    submit(admin(), path, plays)
    expect admin().put(path, no_kinds).status() == 200
  })
}

// ## Random writes

// A play, and whether its scorer says what kind it is.
data Draft { play: Play, has_kind: Bool }

fn Draft.body(self, edit rng: Rng) -> Text {
  if @has_kind { return json.encode(@play) }
  with_field(json.encode(@play), "kind", if rng.below(2) == 0 { none } else { "null" })
}

fn Draft.spelled_out(self) -> Play {
  if @has_kind { @play } else { Play { ..@play, kind: :batting } }
}

// A running play before the third out mostly keeps its kind, since it's impossible without it.
fn random_draft(edit rng: Rng, one: Play) -> Draft {
  is_steal = one.kind == :running and one.after.outs < 3
  Draft { play: one, has_kind: if is_steal { rng.below(8) > 0 } else { rng.below(2) == 0 } }
}

fn saved_plays(client: TestClient, half: Str) -> List<Play> {
  json.decode<List<Play>>(client.get("/games/1/innings/1/{half}").json_at("plays"))
}

// Sends a half-inning, or the play at `index`, to the top of the inning. Unless that needs a kind,
// it has to do just what it does in the bottom with every kind spelled out.
fn send_drafts(scorer: TestClient, edit rng: Rng, drafts: [Draft], index: Size?) {
  saved = saved_plays(scorer, "top")
  var bodies = List<Text>(), needs_kind = false
  for offset, draft in drafts {
    bodies.push(draft.body(edit rng))
    if not draft.has_kind
        and model.needs_kind(saved, index else offset, draft.play, is_whole_half: index is none) {
      needs_kind = true
    }
  }

  plays = drafts.map(draft => draft.spelled_out())
  (suffix, body, spelled_out) = match index {
    some(at) => ("/plays/{at + 1}", copy bodies[0], json.encode(plays[0]))
    none => ("", sheet_of(bodies), sheet(plays))
  }

  reply = scorer.put("/games/1/innings/1/top{suffix}", body)
  now_saved = saved_plays(scorer, "top")

  // Whatever the rule is, only a scorer who says so makes a runner's third out a batter's.
  if saved.any(one => one.after.outs == 3 and one.kind == :running)
      and now_saved.any(one => one.after.outs == 3 and one.kind == :batting) {
    expect drafts.any(draft => draft.has_kind and draft.play.after.outs == 3)
  }

  if needs_kind {
    expect_kind_needed(reply)
  } else {
    expect reply.body == scorer.put("/games/1/innings/1/bottom{suffix}", spelled_out).body
  }

  expect now_saved == saved_plays(scorer, "bottom")
}

test "a play with no kind is batting, unless it's a third out that replaces a running play" (
  seed: u64,
) {
  set_time_limit(5m)
  with_game(scorer => {
    var rng = random.new(seed)
    for _ in 0..12 {
      saved = saved_plays(scorer, "top")
      index = max(saved.size - rng.below(3), 0)
      before = if index == 0 { model.random_start(edit rng) } else { saved[index - 1].after }
      (plays, at): (List<Play>, Size?) = match rng.below(5) {
        0 => (copy saved, none)
        1 if index < saved.size => ([saved[index]], index)
        2 if before.outs < 3 => ([model.random_play(edit rng, before, running_odds: 2)], index)
        else => (model.random_plays(edit rng, running_odds: 2), none)
      }

      send_drafts(scorer, edit rng, plays.map(one => random_draft(edit rng, one)), at)
    }
  })
}
