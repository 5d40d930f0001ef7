// A player's splits.
import /src/main
import ./helpers {
  ada, admin, at, bo, column, enter_game, game, home_run, named, north, play, south, submit,
  submit_first_inning, turn, with_game, with_league,
}

with main

test "each split adds up to the player's total, and links to its plays" {
  with_game(scorer => {
    submit_first_inning(scorer)
    enter_game(scorer, game("2026-05-31", south))
    enter_game(scorer, game("2027-04-01"))
    submit(scorer, "/games/2/innings/1/top", [
      home_run(ada, :left),
      play(ada, at(0), at(0, :third)),
    ])
    submit(scorer, "/games/3/innings/1/top", [home_run(ada)])

    for (by, names, runs) in [
      ("ballpark", `"North" "South"`, "0.5000 1.0000"),
      ("month", `"2026-04" "2026-05"`, "0.5000 1.0000"),
      ("pitcher_hand", `"left" "right"`, "1.5000 0.0000"),
    ] {
      split = scorer.get("/seasons/2026/players/1/splits/{by}")
      expect split.json_at("total")
        == `{"appearances":4,"unvalued":1,"runs_above_expectation":1.5000}`
      expect column(split, "name", "categories") == names
      expect column(split, "appearances", "categories") == "2 2"
      expect column(split, "runs_above_expectation", "categories") == runs
      expect scorer.get(split.text_at("categories.1.plays")).int_at("items.size") == 2
    }

    expect scorer.get("/seasons/2026/players/8/splits/month").json_at("categories") == "[]"
    expect scorer.get("/seasons/2026/players/10/splits/month").status() == 404
    expect scorer.get("/seasons/2026/players/1/splits/weather").status() == 404
  })
}

test "a split links to the plays of its own stage" {
  with_game(scorer => {
    enter_game(scorer, game("2026-04-02", stage: "postseason"))
    enter_game(scorer, game("2026-04-03", stage: "exhibition"))
    for id in 1..=3 {
      submit(scorer, "/games/{id}/innings/1/top", List.filled(id, home_run(ada)))
    }

    for (stage, suffix, game_ids) in [
      ("regular", "", "1"),
      ("postseason", "&stage=postseason", "2 2"),
      ("exhibition", "&stage=exhibition", "3 3 3"),
    ] {
      split = scorer.get("/seasons/2026/players/1/splits/month?stage={stage}")
      link = split.text_at("categories.0.plays")
      expect link == "/seasons/2026/players/1/plays?month=2026-04{suffix}"
      expect column(scorer.get(link), "game_id") == game_ids
      expect split.int_at("total.appearances") == game_ids.words().count()
    }
  })
}

test "a split lists ballparks in the order of the names that they now have" {
  with_league(scorer => {
    enter_game(scorer, game("2026-04-01", south), [turn(ada, 1), turn(bo, 0)])
    enter_game(scorer, game("2026-04-02", north), [turn(ada, 0)])

    for (name, names, runs, appearances) in [
      ("North", `"North" "South"`, "-0.2500 0.7500", "3 4"),
      ("West", `"South" "West"`, "0.7500 -0.2500", "4 3"),
    ] {
      expect admin().put("/ballparks/{north}", named(name)).status() == 204
      split = scorer.get("/seasons/2026/players/{ada}/splits/ballpark")
      expect column(split, "name", "categories") == names
      expect column(split, "runs_above_expectation", "categories") == runs
      expect column(split, "appearances", "categories") == appearances
    }
  })
}
