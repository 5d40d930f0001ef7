// Who is on a leaderboard, and with which rank.
import json
import server/scenarios { Reply, TestClient }
import /src/main
import ./helpers {
  ada, admin, at, bo, choose, column, cy, dee, eli, elks, enter_game, expect_refused, game,
  home_run, leaderboard, lines, owls, play, south, stars, submit, submit_play, submit_slugfest,
  three_outs, turn, with_all_star_game, with_game, with_league, with_two_sluggers,
}

with main

test "the leaderboard ranks those who qualify, and lists the rest after them" {
  with_game(scorer => {
    expect leaderboard(scorer).json_at("items") == "[]"
    submit_slugfest(scorer)
    expect column(leaderboard(scorer), "player_id") == "4 1 2 3"
    expect column(leaderboard(scorer), "rank") == "1 2 2 null"
    expect column(leaderboard(scorer), "runs_above_expectation") == "2.0000 0.0000 0.0000 2.0000"
    expect column(leaderboard(scorer), "appearances") == "6 4 4 2"
    expect column(leaderboard(scorer, "team_id={owls}"), "rank") == "2 2"
  })
}

test "a split's leaderboard ranks by its own runs, and qualifies by the whole season" {
  with_game(scorer => {
    submit_slugfest(scorer)
    expect column(leaderboard(scorer, "pitcher_hand=left"), "player_id") == "1 4 3"
    expect column(leaderboard(scorer, "pitcher_hand=left"), "appearances") == "1 3 2"
    expect column(leaderboard(scorer, "pitcher_hand=left"), "rank") == "1 2 null"
    expect column(leaderboard(scorer, "month=2026-05"), "rank") == ""
  })
}

// ## Enough appearances for the team's games

test "a player needs more appearances once their own team starts another game" {
  with_game(scorer => {
    submit_slugfest(scorer)
    enter_game(scorer, game("2026-04-02", home: owls, away: stars))
    expect column(leaderboard(scorer, "team_id={owls}"), "rank") == "2 2"

    submit(scorer, "/games/2/innings/1/top", [home_run(eli)])
    expect column(leaderboard(scorer, "team_id={owls}"), "required_appearances") == "6 6"
    expect column(leaderboard(scorer, "team_id={owls}"), "rank") == "null null"
    expect column(leaderboard(scorer, "team_id={elks}"), "rank") == "1 null"
  })
}

test "a traded player keeps their appearances, and is listed under their latest team" {
  with_game(scorer => {
    submit_slugfest(scorer)
    enter_game(scorer, game("2026-07-01", home: owls, away: stars))
    enter_game(scorer, game("2026-03-01"))  // It's entered late.
    submit(scorer, "/games/2/innings/1/top", [home_run(cy)])
    submit(scorer, "/games/3/innings/1/bottom", [home_run(cy)])

    expect column(leaderboard(scorer, "team_id=3"), "season_appearances") == "4"
    expect column(leaderboard(scorer, "team_id=3"), "team_games") == "2"
    expect column(leaderboard(scorer, "team_id=3"), "rank") == "null"
  })
}

test "one game for a side that has played no others doesn't earn a rank, whatever the filter" {
  with_all_star_game(scorer => {
    expect lines(leaderboard(scorer)) == [
      "1: Ada, -0.4286 in 7, team 1, 7 of 6 for 2",
      "2: Cy, -0.7143 in 3, team 3, 3 of 3 for 1",
      "null: Bo, 3.0000 in 3, team 3, 3 of 6 for 2",
    ]
    expect lines(leaderboard(scorer, "ballpark_id=2")) == [
      "1: Cy, -0.7143 in 3, team 3, 3 of 3 for 1",
      "null: Bo, 2.0000 in 2, team 3, 3 of 6 for 2",
    ]
    expect lines(leaderboard(scorer, "team_id=3")) == lines(leaderboard(scorer))[1..]
  })
}

test "a team's games count after a batter has left, until they have no appearance for it" {
  with_all_star_game(scorer => {
    submit(scorer, "/games/3/innings/2/top", three_outs(bo))
    expect lines(leaderboard(scorer)) == [
      "1: Bo, 2.3750 in 6, team 3, 6 of 6 for 2",
      "2: Ada, -0.2500 in 7, team 1, 7 of 6 for 2",
      "3: Cy, -0.6250 in 3, team 3, 3 of 3 for 1",
    ]

    enter_game(scorer, game("2026-04-04"))
    submit(scorer, "/games/4/innings/1/top", three_outs(ada))
    expect lines(leaderboard(scorer)) == [
      "1: Cy, -0.5556 in 3, team 3, 3 of 3 for 1",
      "2: Ada, -0.6668 in 10, team 1, 10 of 9 for 3",
      "null: Bo, 2.4444 in 6, team 3, 6 of 9 for 3",
    ]

    expect submit_play(scorer, 1, home_run(ada)).status() == 200
    expect lines(leaderboard(scorer)) == [
      "1: Bo, 1.4444 in 5, team 3, 5 of 3 for 1",
      "2: Ada, 0.3332 in 11, team 1, 11 of 9 for 3",
      "3: Cy, -0.5556 in 3, team 3, 3 of 3 for 1",
    ]
    expect lines(leaderboard(scorer, "month=")) == lines(leaderboard(scorer))
  })
}

test "a batter isn't held to a team's games by a running play, or by another season" {
  with_all_star_game(scorer => {
    steal = play(cy, at(0, :first), at(0, :second), kind: :running)
    submit(scorer, "/games/1/innings/2/top", [steal])
    enter_game(scorer, game("2025-04-01"))
    submit(scorer, "/games/4/innings/1/top", [home_run(cy)])
    expect lines(leaderboard(scorer)).has("2: Cy, -0.7143 in 3, team 3, 3 of 3 for 1")
  })
}

test "a player who bats in both halves of an inning belongs to the home team, who bat last" {
  halves = each(["top", "bottom"], ["bottom", "top"])
  with_game(scorer => {
    for half in halves { submit(scorer, "/games/1/innings/1/{half}", [home_run(ada)]) }
    expect column(leaderboard(scorer), "team_id") == "{elks}"
  })
}

// ## A club's own minimum

fn with_turns_at_two_ballparks(scene: fn(TestClient)) {
  with_league(scorer => {
    at_north = [turn(ada, 1), turn(ada, 0), turn(bo, 2), turn(cy, 1)]
    enter_game(scorer, game("2026-04-01"), at_north)
    submit(scorer, "/games/1/innings/1/bottom", turn(dee, 1))
    submit(scorer, "/games/1/innings/2/bottom", turn(dee, 0))
    enter_game(scorer, game("2026-05-01", south), [turn(bo, 0), turn(cy, 1)])
    scene(scorer)
  })
}

test "a minimum that's empty, or that everyone just reaches, changes nothing" {
  with_turns_at_two_ballparks(scorer => {
    for minimum in ["", "&min_appearances=", "&min_appearances=4"] {
      expect lines(leaderboard(scorer, "ballpark_id=1{minimum}")) == [
        "1: Bo, 1.5000 in 5, team 1, 8 of 6 for 2",
        "2: Cy, 0.5000 in 4, team 1, 8 of 6 for 2",
        "3: Ada, 0.0000 in 7, team 1, 7 of 6 for 2",
        "3: Dee, 0.0000 in 7, team 2, 7 of 6 for 2",
      ]
    }
  })
}

test "a batter who falls short of the minimum comes last, and takes nobody's place" {
  with_turns_at_two_ballparks(scorer => {
    expect lines(leaderboard(scorer, "ballpark_id=1&min_appearances=5")) == [
      "1: Bo, 1.5000 in 5, team 1, 8 of 6 for 2",
      "2: Ada, 0.0000 in 7, team 1, 7 of 6 for 2",
      "2: Dee, 0.0000 in 7, team 2, 7 of 6 for 2",
      "null: Cy, 0.5000 in 4, team 1, 8 of 6 for 2",
    ]
    expect lines(leaderboard(scorer, "ballpark_id=1&min_appearances=5&team_id=2"))
      == ["2: Dee, 0.0000 in 7, team 2, 7 of 6 for 2"]
  })
}

test "a leaderboard with a minimum has pages" {
  with_turns_at_two_ballparks(scorer => {
    first = "ballpark_id=1&min_appearances=6&limit=3"
    expect lines(leaderboard(scorer, first)) == [
      "1: Ada, 0.0000 in 7, team 1, 7 of 6 for 2",
      "1: Dee, 0.0000 in 7, team 2, 7 of 6 for 2",
      "null: Bo, 1.5000 in 5, team 1, 8 of 6 for 2",
    ]

    next = leaderboard(scorer, first).text_at("next")
    expect lines(leaderboard(scorer, "{first}&after={next}"))
      == ["null: Cy, 0.5000 in 4, team 1, 8 of 6 for 2"]
    last = leaderboard(scorer, "{first}&after={next}")
    expect json.parse(last.body).at("next").opt_text() is none

    // Without the minimum, the page would repeat Dee and skip Cy.
    expect_refused(leaderboard(scorer, "ballpark_id=1&after={next}"), "after")
  })
}

test "a minimum needs no filter, may leave nobody with a rank, and lasts for one request" {
  with_turns_at_two_ballparks(scorer => {
    for (query, ranks) in [
      ("min_appearances=8", "1 1 null null"),
      ("min_appearances=9", "null null null null"),
      ("", "1 1 3 3"),
    ] {
      page = leaderboard(scorer, query)
      expect page.status() == 200
      expect column(page, "rank") == ranks
      expect column(page, "player_id") == "{bo} {cy} {ada} {dee}"
      expect column(page, "runs_above_expectation") == "1.0000 1.0000 0.0000 0.0000"
      expect column(page, "appearances") == "8 8 7 7"
    }
  })
}

test "a minimum counts within the stage and every filter, and follows a corrected game" {
  with_turns_at_two_ballparks(scorer => {
    enter_game(scorer, game("2026-10-01", stage: "postseason"), [turn(ada, 0), turn(bo, 1)])
    expect lines(leaderboard(scorer, "stage=postseason&min_appearances=4")) == [
      "1: Bo, 0.5000 in 4, team 1, 4 of 3 for 1",
      "null: Ada, -0.5000 in 3, team 1, 3 of 3 for 1",
    ]

    expect scorer.put("/games/2", game("2026-05-01")).status() == 200
    expect lines(leaderboard(scorer, "ballpark_id=1&min_appearances=6")) == [
      "1: Bo, 1.0000 in 8, team 1, 8 of 6 for 2",
      "1: Cy, 1.0000 in 8, team 1, 8 of 6 for 2",
      "3: Ada, 0.0000 in 7, team 1, 7 of 6 for 2",
      "3: Dee, 0.0000 in 7, team 2, 7 of 6 for 2",
    ]
    expect lines(leaderboard(scorer, "ballpark_id=1&min_appearances=6&month=2026-04")) == [
      "1: Ada, 0.0000 in 7, team 1, 7 of 6 for 2",
      "1: Dee, 0.0000 in 7, team 2, 7 of 6 for 2",
      "null: Bo, 1.5000 in 5, team 1, 8 of 6 for 2",
      "null: Cy, 0.5000 in 4, team 1, 8 of 6 for 2",
    ]
  })
}

test "a minimum of appearances doesn't rank a batter who has too few for their team's games" {
  with_all_star_game(scorer => {
    for least in 0..=3 {
      expect lines(leaderboard(scorer, "min_appearances={least}")) == lines(leaderboard(scorer))
    }

    expect lines(leaderboard(scorer, "ballpark_id=2&min_appearances=2"))
      == lines(leaderboard(scorer, "ballpark_id=2"))

    // Those with no rank are listed by their runs, whichever bar they missed.
    expect lines(leaderboard(scorer, "min_appearances=4")) == [
      "1: Ada, -0.4286 in 7, team 1, 7 of 6 for 2",
      "null: Bo, 3.0000 in 3, team 3, 3 of 6 for 2",
      "null: Cy, -0.7143 in 3, team 3, 3 of 3 for 1",
    ]
  })
}

test "unvalued appearances count toward a minimum, and steals don't" {
  with_game(scorer => {
    steal = play(ada, at(0, :first), at(0, :second), kind: :running)
    cut_short = [home_run(ada), home_run(ada), play(ada, at(0), at(0, :first)), steal]
    submit(scorer, "/games/1/innings/1/top", cut_short)
    expect column(leaderboard(scorer, "min_appearances=3"), "unvalued") == "3"
    expect column(leaderboard(scorer, "min_appearances=3"), "rank") == "null"

    // This gives the home runs a value, and leaves the single without one.
    submit(scorer, "/games/1/innings/1/bottom", three_outs(bo))
    expect column(leaderboard(scorer, "team_id={owls}&min_appearances=3"), "unvalued") == "1"
    expect column(leaderboard(scorer, "team_id={owls}&min_appearances=3"), "rank") == "1"
    expect column(leaderboard(scorer, "team_id={owls}&min_appearances=4"), "rank") == "null"
  })
}

test "a minimum of appearances is one whole number from 0 to 9999" {
  with_all_star_game(scorer => {
    expect column(leaderboard(scorer, "min_appearances=0"), "rank") == "1 2 null"
    expect column(leaderboard(scorer, "min_appearances=9999"), "rank") == "null null null"
    for bad in [
      "-1", "10000", "99999999999999999999", "4.0", "2.5", "1e1", "0x4", "%204", "4,5", "null",
      "many", "4&min_appearances=5",
    ] {
      expect_refused(leaderboard(scorer, "min_appearances={bad}"), "min_appearances")
    }
  })
}

// ## One valued appearance

fn spring_board(client: TestClient, query: Str = "") -> Reply {
  leaderboard(client, "stage=exhibition{query}", 2027)
}

fn borrow_a_table_in_spring(scorer: TestClient) {
  enter_game(scorer, game("2027-03-01", stage: "exhibition"), [turn(ada, 2), turn(bo, 0)])
  expect lines(spring_board(scorer)) == [
    "null: Ada, 0.0000 in 5, team 1, 5 of 3 for 1",
    "null: Bo, 0.0000 in 3, team 1, 3 of 3 for 1",
  ]

  expect choose(admin(), 2027, 2026).status() == 200
  expect lines(spring_board(scorer))
    == ["1: Ada, 0.3000 in 5, team 1, 5 of 3 for 1", "2: Bo, -1.7000 in 3, team 1, 3 of 3 for 1"]
}

// The borrowed table has no situation with a runner on.
fn play_beyond_the_table(scorer: TestClient) {
  stranding = [
    play(cy, at(0, :second), at(1, :second)),
    play(cy, at(1, :second), at(2, :second)),
    play(cy, at(2, :second), at(3, :second)),
  ]
  double_play = [
    play(dee, at(0), at(0, :first)),
    play(dee, at(0, :first), at(2)),
    play(dee, at(2), at(3)),
  ]
  submit(scorer, "/games/2/innings/3/top", stranding)
  submit(scorer, "/games/2/innings/4/top", double_play)

  for minimum in ["", "&min_appearances=3"] {
    expect lines(spring_board(scorer, minimum)) == [
      "1: Ada, 0.3000 in 5, team 1, 5 of 3 for 1",
      "2: Dee, 0.0000 in 3, team 1, 3 of 3 for 1",
      "3: Bo, -1.7000 in 3, team 1, 3 of 3 for 1",
      "null: Cy, 0.0000 in 3, team 1, 3 of 3 for 1",
    ]
  }

  expect column(spring_board(scorer), "unvalued") == "0 2 0 3"
}

test "a batter has no rank until one of their appearances has a value, or once none has" {
  with_two_sluggers(scorer => {
    submit(scorer, "/games/1/innings/2/top", [])
    borrow_a_table_in_spring(scorer)
    play_beyond_the_table(scorer)

    expect scorer.put("/games/1", game("2026-04-01", stage: "exhibition")).status() == 200
    expect lines(spring_board(scorer)) == [
      "null: Ada, 0.0000 in 5, team 1, 5 of 3 for 1",
      "null: Bo, 0.0000 in 3, team 1, 3 of 3 for 1",
      "null: Cy, 0.0000 in 3, team 1, 3 of 3 for 1",
      "null: Dee, 0.0000 in 3, team 1, 3 of 3 for 1",
    ]
  })
}

test "a valued appearance outside a board's filter doesn't earn a rank on it" {
  with_game(scorer => {
    submit(scorer, "/games/1/innings/1/top", three_outs(ada))
    submit(scorer, "/games/1/innings/2/top", three_outs(bo, :left))
    submit(scorer, "/games/1/innings/3/top", [play(ada, at(0), at(0, :third), hand: :left)])
    expect lines(leaderboard(scorer))
      == ["1: Ada, 0.0000 in 4, team 1, 4 of 3 for 1", "1: Bo, 0.0000 in 3, team 1, 3 of 3 for 1"]
    expect lines(leaderboard(scorer, "pitcher_hand=left")) == [
      "1: Bo, 0.0000 in 3, team 1, 3 of 3 for 1",
      "null: Ada, 0.0000 in 1, team 1, 4 of 3 for 1",
    ]
  })
}
