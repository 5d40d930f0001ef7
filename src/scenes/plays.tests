// Single plays and their values, listed by game or by player.
import /src/main
import ./helpers { at, column, eli, home_run, play, submit, submit_first_inning, with_game }

with main

test "a game's plays are listed in order, each with its value" {
  with_game(scorer => {
    submit_first_inning(scorer)
    first = scorer.get("/games/1/plays?limit=6")
    expect column(first, "value") == "0.5000 0.0000 0.0000 0.0000 0.0000 -0.5000"
    expect column(first, "team_id") == "1 1 1 1 1 2"
    expect column(scorer.get("/games/1/plays?after={first.text_at("next")}"), "number") == "2 3"
    expect scorer.get("/games/2/plays").status() == 404

    one = scorer.get("/games/1/innings/1/top/plays/1")
    expect one.body == first.json_at("items.0")
    expect one.json_at("before") == `{"outs":0,"runners":"empty"}`
    expect one.json_at("expected_before") == "0.5000" and one.json_at("expected_after") == "1.0000"
    expect scorer.get("/games/1/innings/1/top/plays/6").status() == 404
  })
}

test "a walk-off is valued though it doesn't feed the table, unless its situation is unknown" {
  with_game(scorer => {
    submit_first_inning(scorer)
    submit(scorer, "/games/1/innings/9/bottom", [home_run(eli), play(eli, at(0), at(0, :third))])
    listed = scorer.get("/seasons/2026/players/5/plays")
    expect column(listed, "value") == "1.0000 null"
    expect column(listed, "feeds_table") == "false false"
  })
}

test "a player's plays leave out steals, and can be narrowed" {
  with_game(scorer => {
    submit_first_inning(scorer)
    expect column(scorer.get("/seasons/2026/players/2/plays"), "number") == "3"
    for (query, numbers) in [
      ("", "1 5"),
      ("pitcher_hand=left", "1"),
      ("month=2026-04&ballpark_id=1&pitcher_hand=right", "5"),
      ("month=2026-05", ""),
      ("ballpark_id=2", ""),
    ] {
      expect column(scorer.get("/seasons/2026/players/1/plays?{query}"), "number") == numbers
    }

    expect scorer.get("/seasons/2026/players/1/plays?month=April").status() == 400
    expect scorer.get("/players/1").text_at("name") == "Ada"
    expect scorer.get("/seasons/2026/players/10/plays").status() == 404
  })
}
