// One league's year, through stages and borrowed tables. Each function is a step of the one test.
import server/scenarios { TestClient, kill, start }
import /src/main
import ./helpers {
  ada, add_account, admin, bo, choose, column, comets, cy, enter_game, expect_refused, game,
  home_run, leaderboard, lines, regular_reports, south, stars, table_of, three_outs, turn,
  with_league,
}

with main

fn stars_at_comets(date: Str) -> Text {
  game(date, south, home: comets, away: stars, stage: "exhibition")
}

fn expect_nobody_out(client: TestClient, season: Int, plays: Int, expected_runs: Str) {
  learned = table_of(client, season)
  expect learned.int_at("situations.0.plays") == plays
  expect learned.json_at("situations.0.expected_runs") == expected_runs
}

fn play_exhibition(scorer: TestClient) {
  enter_game(scorer, game("2025-06-01"), [turn(ada, 2)])
  enter_game(scorer, stars_at_comets("2026-03-01"), [turn(bo, 3)])
  expect scorer.get("/games/1").text_at("stage") == "regular"
  expect_nobody_out(scorer, 2025, 3, "1.0000")
  expect_nobody_out(scorer, 2026, 0, "null")
  expect lines(leaderboard(scorer)) == []
  expect lines(leaderboard(scorer, "stage=exhibition"))
    == ["null: Bo, 0.0000 in 6, team 3, 6 of 3 for 1"]

  page = leaderboard(scorer, "stage=exhibition")
  expect page.int_at("items.0.appearances") == 6 and page.int_at("items.0.unvalued") == 6
  expect page.int_at("valued_by") == 2026
}

fn expect_exhibition_valued_by_2025(client: TestClient) {
  page = leaderboard(client, "stage=exhibition")
  expect page.json_at("items.0.runs_above_expectation") == "2.0000"
  expect page.int_at("items.0.unvalued") == 0 and page.int_at("valued_by") == 2025

  listed = client.get("/games/2/plays")
  for (field, value) in [
    ("stage", `"exhibition"`),
    ("valued_by", "2025"),
    ("feeds_table", "false"),
  ] {
    expect column(listed, field) == List<Text>.filled(6, value).join(" ")
  }
}

fn borrow_last_table(scorer: TestClient) {
  expect choose(admin(), 2026, 2025).status() == 200
  expect_exhibition_valued_by_2025(scorer)
  kill()
  start([])
  expect_exhibition_valued_by_2025(scorer)
}

fn play_opening_day(scorer: TestClient) {
  enter_game(scorer, game("2026-04-01", stage: "regular"), [[home_run(bo)] + three_outs(ada)])
  expect lines(leaderboard(scorer))
    == ["1: Ada, -1.0000 in 3, team 1, 3 of 3 for 1", "null: Bo, 1.0000 in 1, team 1, 1 of 3 for 1"]
  expect column(leaderboard(scorer, "stage=exhibition"), "team_id") == "3"
  expect_nobody_out(scorer, 2026, 2, "0.5000")
  expect table_of(scorer).int_at("valued_by") == 2025

  expect choose(admin(), 2026, 2026).status() == 200
  expect column(leaderboard(scorer), "runs_above_expectation") == "-0.5000 1.0000"
  expect column(leaderboard(scorer, "stage=exhibition"), "runs_above_expectation") == "2.5000"
}

fn play_postseason(scorer: TestClient) {
  before = regular_reports(scorer)
  plays = List.filled(2, home_run(cy)) + three_outs(ada)
  enter_game(scorer, game("2026-10-01", south, stage: "postseason"), [plays])
  expect regular_reports(scorer) == before
  expect column(leaderboard(scorer), "team_games") == "1 1"
  expect lines(leaderboard(scorer, "stage=postseason"))
    == ["1: Ada, -0.5000 in 3, team 1, 3 of 3 for 1", "null: Cy, 2.0000 in 2, team 1, 2 of 3 for 1"]

  path = "/seasons/2026/players/{ada}/splits/ballpark"
  expect column(scorer.get(path), "name", "categories") == `"North"`
  split = scorer.get("{path}?stage=postseason")
  expect column(split, "name", "categories") == `"South"`
  listed = scorer.get(split.text_at("categories.0.plays"))
  expect column(listed, "game_id") == "4 4 4"
  expect column(listed, "after.outs") == "1 2 3"

  expect column(scorer.get("/games?season=2026"), "id") == "2 3 4"
  expect column(scorer.get("/games?season=2026&stage=postseason"), "id") == "4"
}

fn make_postseason_game_regular(scorer: TestClient) {
  expect scorer.put("/games/4", game("2026-10-02", south)).text_at("stage") == "postseason"
  expect scorer.put("/games/4", game("2026-10-02", south, stage: "regular")).status() == 200
  expect_nobody_out(scorer, 2026, 5, "0.8000")
  expect lines(leaderboard(scorer))[0] == "1: Ada, -1.6000 in 6, team 1, 6 of 6 for 2"
  expect lines(leaderboard(scorer, "stage=postseason")) == []
  expect column(leaderboard(scorer, "stage=exhibition"), "runs_above_expectation") == "2.2000"
}

fn expect_next_spring_valued_by_2026(client: TestClient) {
  page = leaderboard(client, "stage=exhibition", 2027)
  expect page.int_at("items.0.player_id") == cy and page.int_at("valued_by") == 2026
  expect page.json_at("items.0.runs_above_expectation") == "-0.8000"
}

fn borrow_from_a_borrower(scorer: TestClient) {
  expect choose(admin(), 2026, 2025).status() == 200
  expect choose(admin(), 2027, 2026).status() == 200
  enter_game(scorer, stars_at_comets("2027-03-01"), [turn(cy, 0)])
  expect lines(leaderboard(scorer))[0] == "1: Ada, -2.0000 in 6, team 1, 6 of 6 for 2"
  expect_next_spring_valued_by_2026(scorer)
}

fn empty_borrowed_table(scorer: TestClient) {
  expect scorer.put("/games/1", game("2025-06-01", stage: "exhibition")).status() == 200
  expect lines(leaderboard(scorer))[0] == "null: Ada, 0.0000 in 6, team 1, 6 of 6 for 2"
  page = leaderboard(scorer)
  expect page.int_at("items.0.unvalued") == 6 and page.int_at("valued_by") == 2025
  expect_next_spring_valued_by_2026(scorer)

  refusal = choose(admin(), 2027, 2025)
  expect refusal.status() == 422 and refusal.text_at("code") == "empty_table"
  expect_next_spring_valued_by_2026(scorer)
  expect choose(admin(), 2030, 2030).status() == 200
}

fn expect_mistakes_refused(scorer: TestClient) {
  for client in [scorer, add_account("club", :club)] {
    expect choose(client, 2026, 2026).status() == 403
  }

  expect scorer.post("/games", game("2026-04-01", stage: "postseason")).status() == 409
  expect_refused(scorer.post("/games", game("2026-10-03", stage: "playoff")), "stage")
  expect_refused(leaderboard(scorer, "stage=playoff"), "stage")
  expect_refused(scorer.get("/seasons/2026/expectation?stage=regular"), "stage")
}

test "a league goes from one spring's exhibitions, through the postseason, to the next spring" {
  with_league(scorer => {
    play_exhibition(scorer)
    borrow_last_table(scorer)
    play_opening_day(scorer)
    play_postseason(scorer)
    make_postseason_game_regular(scorer)
    borrow_from_a_borrower(scorer)
    empty_borrowed_table(scorer)
    expect_mistakes_refused(scorer)
  })
}
