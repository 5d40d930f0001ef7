// Postseason and exhibition games, each of which is a competition apart from the regular season.
import json
import /src/main
import ./helpers {
  ada, column, comets, eli, enter_game, game, home_run, leaderboard, lines, owls, regular_reports,
  sheet, south, stars, submit, submit_first_inning, submit_slugfest, three_outs, turn,
  with_all_star_game, with_game,
}

with main

test "a game in another stage changes nothing in the regular season, unless it becomes regular" {
  stage = each("postseason", "exhibition")
  with_game(scorer => {
    submit_slugfest(scorer)
    before = regular_reports(scorer)

    // As a regular game, it would give Ada a new team, and their old team another game.
    for (method, path, body) in [
      ("POST", "/games", game("2026-10-01", south, home: owls, away: stars, stage: stage)),
      ("PUT", "/games/2/innings/1/top", sheet(turn(ada, 1))),
      ("PUT", "/games/2/innings/1/top/plays/1", json.encode(home_run(eli))),
      ("PUT", "/games/2", game("2026-10-02", south, home: owls, away: stars)),
    ] {
      expect scorer.call(method, path, body).status() is 200 | 201
      expect regular_reports(scorer) == before
    }

    _ = scorer.put("/games/2", game("2026-10-02", south, home: owls, away: stars, stage: "regular"))
    for index, report in regular_reports(scorer) { expect report != before[index] }
    _ = scorer.put("/games/2", game("2026-10-02", south, home: owls, away: stars, stage: stage))
    expect regular_reports(scorer) == before

    submit(scorer, "/games/2/innings/1/top", [])
    expect scorer.delete("/games/2").status() == 204
    expect regular_reports(scorer) == before
  })
}

test "a play in another stage is checked, and valued by a table that it doesn't feed" {
  stage = each("postseason", "exhibition")
  with_game(scorer => {
    submit_first_inning(scorer)
    enter_game(scorer, game("2026-10-01", stage: stage))
    expect scorer.put("/games/2/innings/1/top", sheet(three_outs(ada)[1..])).status() == 422
    submit(scorer, "/games/2/innings/1/top", three_outs(ada))

    listed = scorer.get("/games/2/plays")
    expect column(listed, "value") == "-0.5000 0.0000 0.0000"
    expect column(listed, "feeds_table") == "false false false"
    expect listed.text_at("items.0.stage") == stage
    expect scorer.get("/games/2/innings/1/top/plays/1").body == listed.json_at("items.0")
    expect scorer.get("/games/1/plays").json_at("items.0.feeds_table") == "true"
  })
}

test "each stage has its own appearances, teams, games and ranks" {
  with_all_star_game(scorer => {
    _ = scorer.put(
      "/games/3",
      game("2026-04-03", south, home: comets, away: stars, stage: "exhibition"),
    )
    expect lines(leaderboard(scorer)) == [
      "1: Ada, 0.0000 in 7, team 1, 7 of 6 for 2",
      "null: Bo, 1.0000 in 1, team 1, 1 of 6 for 2",
    ]
    expect lines(leaderboard(scorer, "stage=regular")) == lines(leaderboard(scorer))
    expect lines(leaderboard(scorer, "stage=exhibition")) == [
      "1: Cy, -0.5000 in 3, team 3, 3 of 3 for 1",
      "null: Bo, 2.0000 in 2, team 3, 2 of 3 for 1",
    ]
    expect lines(leaderboard(scorer, "stage=exhibition&ballpark_id=1")) == []
    expect lines(leaderboard(scorer, "stage=postseason")) == []
  })
}
