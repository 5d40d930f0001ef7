// Reading a leaderboard a page at a time.
import json
import random { Rng }
import server/scenarios { TestClient }
import /src/model { Model, pick }
import /src/main
import ./helpers {
  ada, admin, bo, choose, column, enter_game, expect_refused, game, home_run, leaderboard, lines,
  north, south, submit, submit_slugfest, turn, with_game, with_league, with_two_sluggers,
}
import ./random_seasons { enter_schedule, send_half_inning }
import ./reads { names_taken_by }

with main

test "a leaderboard's next leads to its following page, and one that's made up is refused" {
  with_game(scorer => {
    submit_slugfest(scorer)
    next = leaderboard(scorer, "limit=2").text_at("next")
    expect column(leaderboard(scorer, "after={next}"), "rank") == "2 null"
    expect column(leaderboard(scorer, "after="), "rank") == "1 2 2 null"
    own = next.cut_last('-').1 else panic("a next ends with its board")
    for (after, status) in [
      ("2", 400),
      ("2-0", 400),
      ("2-0-0", 400),
      ("-1-0-{own}", 400),
      ("2-0-{own}", 409),
      ("9-0-{own}", 409),
    ] {
      expect leaderboard(scorer, "after={after}").status() == status
    }
  })
}

// ## While the record changes

test "a play that moves a batter onto a page that has been read doesn't hide them" {
  with_game(scorer => {
    submit_slugfest(scorer)
    first = leaderboard(scorer, "limit=2")
    expect column(first, "player_id") == "4 1"

    submit(scorer, "/games/1/innings/3/top", [home_run(bo)])
    expect column(leaderboard(scorer), "player_id") == "4 2 1 3"
    second = leaderboard(scorer, "limit=2&after={first.text_at("next")}")
    expect second.status() == 409 and second.text_at("code") == "leaderboard_changed"
  })
}

test "a next is still good after staff choose another table, and its page names that one" {
  with_league(scorer => {
    enter_game(scorer, game("2026-04-01", south), [turn(ada, 1), turn(bo, 0)])
    enter_game(scorer, game("2026-04-02", north), [turn(ada, 0)])
    enter_game(scorer, game("2025-04-01", south), [turn(bo, 2)])
    first = leaderboard(scorer, "limit=1")
    expect lines(first) == ["1: Ada, 0.5000 in 7, team 1, 7 of 6 for 2"]

    expect choose(admin(), 2026, 2025).status() == 200
    second = leaderboard(scorer, "limit=1&after={first.text_at("next")}")
    expect second.status() == 200 and second.int_at("valued_by") == 2025
    expect lines(second) == ["null: Bo, -1.0000 in 3, team 1, 3 of 6 for 2"]
    expect json.parse(second.body).at("next").opt_text() is none
  })
}

// Follows a leaderboard through its pages, and sends a half-inning after each.
fn read_while_scoring(scorer: TestClient, edit rng: Rng, edit record: Model) {
  var seen = List<Int>(), after = ""
  loop {
    batters = record.season(2026).leaders([]).map(leader => leader.batter)
    page = leaderboard(scorer, "limit={1 + rng.below(2)}{after}")
    if page.status() == 409 {
      // A reader is only sent back if they'd otherwise get the wrong batters.
      expect Set.of(batters.first_items(seen.size)) != Set.of(seen)
      return
    }

    seen += List.filled_by(page.int_at("items.size"), at => page.int_at("items.{at}.player_id"))
    next = json.parse(page.body).at("next").opt_text() else {
      expect seen.sorted() == batters.sorted()
      return
    }

    after = "&after={next}"
    send_half_inning(scorer, edit rng, edit record)
  }
}

test "pages that are read as plays arrive have each batter once, or say to start again" (
  seed: u64,
) {
  set_time_limit(5m)
  with_league(scorer => {
    var rng = random.new(seed), record = enter_schedule(scorer)
    for _ in 0..4 { send_half_inning(scorer, edit rng, edit record) }
    for _ in 0..6 { read_while_scoring(scorer, edit rng, edit record) }
  })
}

// ## One board

test "a later page can't rank batters under the first page's minimum, or be another board's" {
  with_two_sluggers(scorer => {
    expect lines(leaderboard(scorer, "min_appearances=8&limit=2"))
      == ["1: Bo, 3.0000 in 8, team 1, 8 of 3 for 1", "1: Cy, 3.0000 in 8, team 1, 8 of 3 for 1"]

    next = leaderboard(scorer, "min_appearances=8&limit=2").text_at("next")
    for (season, query) in [
      (2026, "limit=2"),
      (2026, "min_appearances=7"),
      (2026, "min_appearances=8&month=2026-04"),
      (2026, "min_appearances=8&ballpark_id=1"),
      (2026, "min_appearances=8&pitcher_hand=right"),
      (2026, "min_appearances=8&team_id=1"),
      (2026, "min_appearances=8&stage=postseason"),
      (2025, "min_appearances=8"),
    ] {
      expect_refused(leaderboard(scorer, "{query}&after={next}", season), "after")
    }
  })
}

test "a board's next is good for any query that means the same, until plays reorder the board" {
  with_two_sluggers(scorer => {
    next = leaderboard(scorer, "min_appearances=8&limit=2").text_at("next")
    expect lines(leaderboard(scorer, "limit=1&stage=regular&month=&min_appearances=8&after={next}"))
      == ["null: Ada, -1.0000 in 4, team 1, 4 of 3 for 1"]

    no_minimum = leaderboard(scorer, "limit=2").text_at("next")
    expect lines(leaderboard(scorer, "min_appearances=0&after={no_minimum}")) == [
      "3: Ada, -1.0000 in 4, team 1, 4 of 3 for 1",
      "3: Dee, -1.0000 in 4, team 1, 4 of 3 for 1",
    ]

    submit(scorer, "/games/1/innings/2/top", [])
    stale = leaderboard(scorer, "min_appearances=8&limit=2&after={next}")
    expect stale.status() == 409 and stale.text_at("code") == "leaderboard_changed"
  })
}

// For each part of a query, the values that it's tried with. Those in one inner list mean the same.
const board_parts: List<(Text, List<List<Text>>)> = [
  ("stage", [["", "regular"], ["postseason"], ["exhibition"]]),
  ("ballpark_id", [[""], ["1"], ["2"]]),
  ("month", [[""], ["2026-04", "2026%2D04"], ["2027-04"]]),
  ("pitcher_hand", [[""], ["right"], ["left"]]),
  ("team_id", [[""], ["1"], ["2"]]),
  ("min_appearances", [["", "0"], ["1"], ["2"]]),
]

// `meanings` has an index into each of `board_parts`' lists.
data Asked { season: Int, meanings: List<Size> }

fn Asked.random_path(self, edit rng: Rng) -> Text {
  var params = List<Text>()
  for at, (name, meanings) in board_parts {
    value = pick(edit rng, meanings[@meanings[at]])
    if value != "" or rng.below(2) == 0 { params.push("{name}={value}") }
  }

  rng.shuffle(edit params)
  "/seasons/{@season}/leaderboard?{params.join("&")}"
}

test "a next is good for just the board that it came from, however that's asked for" (seed: u64) {
  // A filter that's added later has to be tried here too.
  expect (board_parts.map(part => copy part.0) + ["after", "limit"]).sorted()
    == names_taken_by("/seasons/:season/leaderboard").sorted()

  set_time_limit(5m)
  with_league(scorer => {
    // Many boards list the same batters, so that their order can't tell the boards apart.
    for day, stage in model.stages {
      enter_game(scorer, game("2026-04-0{day + 1}", stage: stage), [turn(ada, 1), turn(bo, 0)])
    }

    var rng = random.new(seed)
    for _ in 0..15 {
      meanings =
        List.filled_by<Size>(board_parts.size, at => rng.below(if at == 0 { 3 } else { 2 }))
      first = Asked { season: 2026, meanings }
      next = scorer.get("{first.random_path(edit rng)}&limit=1").text_at("next")

      var second = copy first
      for _ in 0..rng.below(3) { second.meanings[rng.below(meanings.size)] = rng.below(3) }
      if rng.below(4) == 0 { rng.shuffle(edit second.meanings) }
      if rng.below(8) == 0 { second.season = 2027 }

      reply = scorer.get("{second.random_path(edit rng)}&limit={1 + rng.below(3)}&after={next}")
      if second == first {
        expect column(reply, "player_id") == "{bo}"
      } else {
        expect_refused(reply, "after")
      }
    }
  })
}
