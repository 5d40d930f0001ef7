// Every read refuses what it would otherwise ignore: an unknown name in its query, or a body.
import json
import server/scenarios { BodyType, Reply, anonymous, fill_in_path, served_routes }
import /src/main { admin_token, with_server }
import ./helpers { admin, expect_refused, game, leaderboard, lines, with_all_star_game }

with main

// ## Queries

test "a filter that a route doesn't take is refused, and not ignored" {
  with_all_star_game(scorer => {
    for (path, name) in [
      ("/seasons/2026/leaderboard?ballpark=2", "ballpark"),
      ("/seasons/2026/leaderboard?ballpark=", "ballpark"),
      ("/seasons/2026/leaderboard?month=2026-04&hand=left", "hand"),
      ("/seasons/2026/players/2/splits/month?pitcher_hand=left", "pitcher_hand"),
      ("/seasons/2026/players/1/splits/month?min_appearances=5", "min_appearances"),
      ("/seasons/2026/players/2/plays?team_id=1", "team_id"),
      ("/seasons/2026/players/1/plays?min_appearances=5", "min_appearances"),
      ("/seasons/2026/expectation?ballpark_id=2", "ballpark_id"),
      ("/games?team=3", "team"),
      ("/players?name=Bo", "name"),
      ("/games/1/plays?inning=2", "inning"),
    ] {
      expect_refused(scorer.get(path), name)
      expect anonymous().get(path).status() == 401
    }
  })
}

test "a route's own filters and links still work, and the health check and writes ignore a query" {
  with_all_star_game(scorer => {
    games = "/games?season=2026&team_id=1&limit=1"
    expect scorer.get("{games}&after={scorer.get(games).text_at("next")}").int_at("items.0.id") == 2
    expect lines(leaderboard(scorer, "ballpark%5Fid=2&"))
      == lines(leaderboard(scorer, "ballpark_id=2"))

    for by in ["ballpark", "month", "pitcher_hand"] {
      split = scorer.get("/seasons/2026/players/2/splits/{by}")
      for index in 0..split.int_at("categories.size") {
        expect scorer.get(split.text_at("categories.{index}.plays")).status() == 200
      }
    }

    expect anonymous().get("/healthz?x=1").status() == 200
    expect scorer.post("/games?x=1", game("2026-04-04")).status() == 201
  })
}

pub fn names_taken_by(pattern: Str) -> List<Text> {
  paging: List<Text> = ["after", "limit"]
  filters: List<Text> = ["ballpark_id", "month", "pitcher_hand", "stage"]
  match pattern {
    "/accounts" | "/teams" | "/ballparks" | "/players" | "/games/:game_id/plays" => paging
    "/games" => paging + ["season", "stage", "team_id"]
    "/seasons/:season/players/:player_id/plays" => paging + filters
    "/seasons/:season/players/:player_id/splits/:by" => ["stage"]
    "/seasons/:season/leaderboard" => paging + filters + ["min_appearances", "team_id"]
    else => []
  }
}

fn example_path(pattern: Str) -> Text {
  named_parts = pattern.replace(":season", "2026").replace(":half", "top").replace(":by", "month")
  fill_in_path(named_parts, ["1"])[0]
}

// Each of these changes the answer of any route that takes it. No route takes the last five.
const sample_queries: List<(Text, Text)> = [
  ("after", "x"),
  ("limit", "1"),
  ("ballpark_id", "2"),
  ("min_appearances", "4"),
  ("month", "2026-05"),
  ("pitcher_hand", "left"),
  ("season", "2025"),
  ("stage", "postseason"),
  ("team_id", "3"),
  ("id", "2"),
  ("player_id", "2"),
  ("Month", "2026-05"),
  ("month[]", "2026-05"),
  ("ballpark", "2"),
]

// This finds the routes by itself, so it covers any that are added later.
test "each read either uses a name in its query or refuses it, once it has let the caller in" {
  with_all_star_game(scorer => {
    patterns = served_routes().filter(route => route.0 == "GET" and route.1 != "/healthz")
    expect not patterns.is_empty()
    for (_, pattern) in patterns {
      path = example_path(pattern)
      whole = admin().get(path)
      expect whole.status() == 200

      for (name, value) in sample_queries {
        (given, blank) = (admin().get("{path}?{name}={value}"), admin().get("{path}?{name}="))
        if names_taken_by(pattern).has(name) {
          expect given.status() == (if name == "after" { 400 } else { 200 })
          expect given.body != whole.body
          if name == "limit" {
            expect_refused(blank, name)
          } else {
            expect blank.body == whole.body
          }
        } else {
          for reply in [given, blank, admin().get("{path}?{name}")] { expect_refused(reply, name) }
        }
      }

      expect anonymous().get("{path}?x=1").status() == 401
    }

    expect scorer.get("/accounts?x=1").status() == 403
  })
}

test "an unknown name is the one that's reported, though a filter is bad or the row is missing" {
  with_server(() => {
    for path in ["/seasons/2026/leaderboard?month=April&x=1", "/games/9?x=1", "/games/nine?x=1"] {
      expect_refused(admin().get(path), "x")
    }
  })
}

test "an empty name is refused, with no field" {
  with_server(() => {
    refusal = admin().get("/teams?=1")
    expect refusal.status() == 400 and json.parse(refusal.body).at("field").opt_text() is none
  })
}

test "a limit is from 1 to 200" {
  with_server(() => {
    for path in ["/teams", "/seasons/2026/leaderboard"] {
      expect admin().get("{path}?limit=200").status() == 200
      for limit in [0, 201] { expect_refused(admin().get("{path}?limit={limit}"), "limit") }
    }
  })
}

test "HEAD gets the status that GET does, with no body" {
  with_server(() => {
    for (path, status) in [("/teams", 200), ("/teams?x=1", 400)] {
      reply = admin().call("HEAD", path, "")
      expect reply.status() == status and reply.body == ""
    }
  })
}

// ## Bodies

fn expect_body_refused(reply: Reply) {
  expect reply.status() == 400 and reply.text_at("error").contains("filters go in the query")
}

test "a filter in a GET's body is refused, and not ignored" {
  with_server(() => {
    for (path, body) in [
      ("/seasons/2025/leaderboard", `{"min_appearances": 100}`),
      ("/games", "season=2025"),
      ("/teams", "\{}"),
    ] {
      expect_body_refused(admin().call("GET", path, body))
    }

    expect anonymous().call("GET", "/teams", "\{}").status() == 401
    expect admin().with_header("content-length", "0").get("/teams").status() == 200
    expect anonymous().call("GET", "/healthz", "\{}").status() == 200
  })
}

// Sends a GET whose headers don't give its body's size.
fn get_in_chunks(path: Str, body: Str) -> Reply {
  headers = [
    "host: 127.0.0.1",
    "authorization: Bearer {admin_token}",
    "transfer-encoding: chunked",
    "connection: close",
  ]
  chunk = if body.is_empty() { "" } else { "{body.size.to_radix(16, 1)}\r\n{body}\r\n" }
  request = "GET {path} HTTP/1.1\r\n{headers.join("\r\n")}\r\n\r\n{chunk}0\r\n\r\n"
  var received = List<u8>()
  scenarios.exchange(scenarios.port, request, 5_000, 0, edit received)
}

// This finds the routes by itself, so it covers any that are added later.
test "each read refuses any body that isn't empty, once it has let the caller in" {
  with_all_star_game(scorer => {
    patterns = served_routes().filter(route => route.0 == "GET" and route.1 != "/healthz")
    expect not patterns.is_empty()
    for (_, pattern) in patterns {
      path = example_path(pattern)

      // The last is more than the server reads.
      for body in [" ", "null", "\{}", "limit=1", "x".repeat(70_000)] {
        for body_type in [BodyType.json, BodyType.form, BodyType.text] {
          expect_body_refused(admin().call("GET", path, body, body_type))
        }

        expect_body_refused(get_in_chunks(path, body))
        expect anonymous().call("GET", path, body).status() == 401
        if path == "/accounts" { expect scorer.call("GET", path, body).status() == 403 }
      }

      expect get_in_chunks(path, "").body == admin().get(path).body
    }

    expect_body_refused(admin().call("GET", "/games/9", "\{}"))
    expect_refused(admin().call("GET", "/games?x=1", "\{}"), "x")
  })
}
