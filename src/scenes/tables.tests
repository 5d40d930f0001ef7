// The table that a season learns, and the one that staff choose to value it by.
import tasks
import server/scenarios { TestClient, set_peer, wait }
import /src/main
import ./helpers {
  ada, admin, at, bo, choose, column, cy, elks, enter_game, expect_refused, game, home_run,
  leaderboard, play, regular_reports, submit, submit_first_inning, submit_play, table_of,
  three_outs, turn, with_game,
}

with main

// ## Learning a table

test "the table averages the runs that followed each situation, within a season" {
  with_game(scorer => {
    submit(scorer, "/games/1/innings/1/top", [home_run(ada)] + three_outs(bo))
    submit(scorer, "/games/1/innings/1/bottom", three_outs(cy))

    learned = table_of(scorer)
    expect learned.int_at("situations.size") == 24
    expect learned.json_at("situations.0")
      == `{"outs":0,"runners":"empty","plays":3,"runs":1,"expected_runs":0.3333}`
    expect learned.json_at("situations.1.expected_runs") == "null"
    expect learned.json_at("situations.8.expected_runs") == "0.0000"
    expect table_of(scorer, 2025).int_at("situations.0.plays") == 0
  })
}

test "a half-inning feeds the table only while it has its third out" {
  with_game(scorer => {
    submit(scorer, "/games/1/innings/9/top", three_outs(ada))
    before = table_of(scorer).body
    plays = [home_run(bo)] + three_outs(cy)
    for index, one in plays {
      expect table_of(scorer).body == before
      expect submit_play(scorer, index + 1, one).status() == 200
    }

    expect table_of(scorer).int_at("situations.0.runs") == 1

    // The last out is overturned.
    expect submit_play(scorer, 4, play(cy, at(2), at(2, :first))).status() == 200
    expect table_of(scorer).body == before
  })
}

// ## Borrowing a table

// Returns the `valued_by` of each kind of reply that has one, for Ada's play in game 1.
fn tables_named(client: TestClient) -> Set<Int> {
  Set.of([
    table_of(client).int_at("valued_by"),
    leaderboard(client).int_at("valued_by"),
    client.get("/seasons/2026/players/1/splits/month").int_at("valued_by"),
    client.get("/seasons/2026/players/1/plays").int_at("items.0.valued_by"),
    client.get("/games/1/plays").int_at("items.0.valued_by"),
    client.get("/games/1/innings/1/top/plays/1").int_at("valued_by"),
  ])
}

test "a season is valued by its own table, and its replies say so" {
  with_game(scorer => {
    expect leaderboard(scorer).body == `{"valued_by":2026,"items":[]}`
    submit_first_inning(scorer)
    expect tables_named(scorer) == Set.of([2026])
  })
}

// With nobody out, the bases empty is worth 0.5 in 2026, by game 1, and 1 in 2025, by game 2.
fn with_two_seasons(scene: fn(TestClient)) {
  with_game(scorer => {
    submit_first_inning(scorer)
    enter_game(scorer, game("2025-06-01"))
    submit(scorer, "/games/2/innings/1/top", turn(ada, 2))
    scene(scorer)
  })
}

fn values_in_game(client: TestClient, id: Int) -> Text {
  column(client.get("/games/{id}/plays"), "value")
}

test "a borrowed table values every play, and nothing fills its gaps, until the borrowing ends" {
  with_two_seasons(scorer => {
    before = regular_reports(scorer)
    own = table_of(scorer)
    expect choose(admin(), 2026, 2025).body == `{"season":2026,"valued_by":2025}`
    expect tables_named(scorer) == Set.of([2025])
    expect values_in_game(scorer, 1) == "null null null 0.0000 0.0000 -1.0000 0.0000 0.0000"
    expect scorer.get("/games/1/innings/1/bottom/plays/1").json_at("value") == "-1.0000"
    expect scorer.get("/seasons/2026/players/1/splits/month").json_at("total")
      == `{"appearances":2,"unvalued":1,"runs_above_expectation":0.0000}`

    // The season still learns its own.
    expect table_of(scorer).json_at("situations") == own.json_at("situations")
    expect scorer.get("/games/1/plays").json_at("items.0.feeds_table") == "true"

    expect choose(admin(), 2026, 2026).body == `{"season":2026,"valued_by":2026}`
    expect regular_reports(scorer) == before
  })
}

test "two seasons can borrow each other's tables, and follow corrections to them" {
  with_two_seasons(scorer => {
    expect choose(admin(), 2026, 2025).status() == 200
    expect choose(admin(), 2025, 2026).status() == 200
    expect column(leaderboard(scorer, "team_id={elks}"), "runs_above_expectation") == "-1.0000"
    expect values_in_game(scorer, 2) == "1.0000 1.0000 -0.5000 0.0000 0.0000"

    submit(scorer, "/games/2/innings/1/top", turn(ada, 3))
    expect column(leaderboard(scorer, "team_id={elks}"), "runs_above_expectation") == "-1.5000"

    submit(scorer, "/games/2/innings/1/top", [])
    expect values_in_game(scorer, 1) == List<Text>.filled(8, "null").join(" ")
    expect choose(admin(), 2026, 2025).status() == 422
    expect tables_named(scorer) == Set.of([2025])
  })
}

test "a season can't be borrowed until it has a complete half-inning in a regular game" {
  with_two_seasons(scorer => {
    _ = choose(admin(), 2026, 2025)
    enter_game(scorer, game("2024-06-01"))
    enter_game(scorer, game("2024-10-01", stage: "postseason"))
    submit(scorer, "/games/3/innings/1/top", three_outs(ada)[..2])
    submit(scorer, "/games/4/innings/1/top", three_outs(ada))
    for year in [1, 2024, 9999] {
      refusal = choose(admin(), 2026, year)
      expect refusal.status() == 422 and refusal.text_at("code") == "empty_table"
    }

    for year in [0, 10_000] {
      expect_refused(choose(admin(), 2026, year), "valued_by")
      expect choose(admin(), year, 2025).status() == 404
    }

    expect_refused(admin().put("/seasons/2026", "\{}"), "valued_by")
    expect tables_named(scorer) == Set.of([2025])

    submit(scorer, "/games/3/innings/1/top", three_outs(ada))
    expect choose(admin(), 2026, 2024).status() == 200
    expect tables_named(scorer) == Set.of([2024])
  })
}

test "a report that's read as staff switch tables is all of one table, and names that one" {
  path = each(
    "/seasons/2026/leaderboard",
    "/seasons/2026/players/4/splits/month",
    "/seasons/2026/players/4/plays",
  )
  with_two_seasons(scorer => {
    own = copy scorer.get(path).body
    _ = choose(admin(), 2026, 2025)
    borrowed = copy scorer.get(path).body

    // The database is slowed, and each side in turn gets a head start, so that the switch is saved
    // between each two of the report's statements.
    set_peer("sql", :slow(10ms))
    var seen = Set<Text>()
    for head_start in -16..=16 {
      expect choose(admin(), 2026, 2025).status() == 200
      [switched, report] = tasks.map_index(2, index => {
        wait(10ms * max(if index == 0 { -head_start } else { head_start }, 0))
        if index == 0 { choose(admin(), 2026, 2026) } else { scorer.get(path) }
      }) else panic("there are two tasks")

      expect switched.status() == 200
      seen.add(report.body)
    }

    expect own != borrowed and seen == Set.of([own, borrowed])
  })
}

test "staff who make a season's first choice at once are each answered as if alone" {
  with_two_seasons(scorer => {
    set_peer("sql", :slow(10ms))
    statuses = tasks.map([2025, 2024, 2025], year => choose(admin(), 2026, year).status())
    expect statuses == [200, 422, 200]
    expect tables_named(scorer) == Set.of([2025])
  })
}
