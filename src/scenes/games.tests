// Entering, listing, correcting and removing games.
import json
import tasks
import /src/baseball { Stage }
import /src/model
import /src/main
import ./helpers {
  column, elks, enter_game, expect_refused, game, owls, race, south, stars, with_field, with_game,
  with_league, with_one_home_run,
}

with main

test "a scorer adds, corrects and removes a game" {
  with_league(scorer => {
    expect scorer.post("/games", game("2026-04-01")).int_at("season") == 2026
    expect scorer.post("/games", game("2026-03-31", away: stars)).int_at("id") == 2
    expect scorer.get("/games?season=2026").int_at("items.0.id") == 2
    expect scorer.get("/games?team_id={owls}").int_at("items.size") == 1

    expect scorer.put("/games/1", game("2025-09-01", south)).int_at("season") == 2025
    expect scorer.get("/games/1").int_at("ballpark_id") == 2
    expect scorer.get("/games?season=2026").int_at("items.size") == 1

    expect scorer.delete("/games/1").status() == 204
    expect scorer.get("/games/1").status() == 404
    expect scorer.put("/games/1", game("2026-04-01")).status() == 404
  })
}

test "a game is entered once, but a doubleheader has two" {
  with_league(scorer => {
    statuses = tasks.map_index(3, _ => scorer.post("/games", game("2026-04-01")).status())
    expect statuses.sorted() == [201, 409, 409]
    expect scorer.post("/games", game("2026-04-01", home: owls, away: elks)).status() == 409
    expect scorer.post("/games", game("2026-04-01", number: 2)).status() == 201
  })
}

test "a game needs a real date, a ballpark and two teams" {
  with_league(scorer => {
    expect scorer.post("/games", game("2026-04-01", away: elks)).text_at("code") == "same_team"
    expect scorer.post("/games", game("2026-04-01", away: 5)).text_at("code") == "unknown_team"
    expect scorer.post("/games", game("2026-04-01", 3)).text_at("code") == "unknown_ballpark"
    for date in ["2026-02-30", "0000-01-01"] {
      expect scorer.post("/games", game(date)).status() == 400
    }

    for date in ["0001-01-01", "9999-12-31"] {
      expect scorer.post("/games", game(date)).text_at("date") == date
    }
  })
}

test "a game's number is at most 9" {
  with_league(scorer => {
    expect_refused(scorer.post("/games", game("2026-04-01", number: 10)), "number")
  })
}

test "a correction's mistake is reported ahead of a game that doesn't exist" {
  with_league(scorer => {
    refusal = scorer.put("/games/99", game("2026-04-01", home: owls, away: owls))
    expect refusal.status() == 422 and refusal.text_at("code") == "same_team"
  })
}

// ## A game's stage

test "a game is regular unless it says otherwise, and keeps its stage until that's corrected" {
  stage = each(Stage.all).name
  with_league(scorer => {
    expect scorer.post("/games", game("2026-04-01")).text_at("stage") == "regular"
    expect scorer.post("/games", game("2026-04-02", stage: stage)).text_at("stage") == stage
    expect scorer.put("/games/1", game("2026-04-01", stage: stage)).text_at("stage") == stage

    with_null = with_field(game("2026-04-03"), "stage", "null")
    for body in [game("2026-04-03"), with_null] {
      expect scorer.put("/games/1", body).text_at("stage") == stage
    }

    expect scorer.get("/games/1").text_at("stage") == stage
    for other in Stage.all {
      expect scorer.post("/games", game("2026-04-02", stage: other.name)).status() == 409
    }
  })
}

test "the list of games has every stage, unless it's asked for one" {
  with_game(scorer => {
    enter_game(scorer, game("2026-10-01", stage: "postseason"))
    enter_game(scorer, game("2026-03-01", stage: "exhibition"))
    expect column(scorer.get("/games"), "stage") == `"exhibition" "regular" "postseason"`
    for (stage, ids) in [
      ("regular", "1"),
      ("postseason", "2"),
      ("exhibition", "3"),
      ("", "3 1 2"),
    ] {
      expect column(scorer.get("/games?stage={stage}"), "id") == ids
    }
  })
}

test "a postseason game in January belongs to the new year's season" {
  with_league(scorer => {
    expect scorer.post("/games", game("2027-01-05", stage: "postseason")).int_at("season") == 2027
  })
}

test "any other word for a stage is refused" {
  with_game(scorer => {
    for word in ["playoff", "Regular", ""] {
      expect_refused(scorer.post("/games", game("2026-04-02", stage: word)), "stage")
      expect_refused(scorer.put("/games/1", game("2026-04-01", stage: word)), "stage")
    }

    for path in [
      "/games",
      "/seasons/2026/leaderboard",
      "/seasons/2026/players/1/splits/month",
      "/seasons/2026/players/1/plays",
    ] {
      expect_refused(scorer.get("{path}?stage=playoff"), "stage")
    }
  })
}

// ## A correction that leaves a field out

test "a doubleheader's second game keeps its number, until a correction gives another" {
  with_league(scorer => {
    expect scorer.post("/games", with_field(game("2027-05-01"), "number", none)).int_at("number")
      == 1
    expect scorer.post("/games", game("2027-05-01", number: 2)).int_at("number") == 2

    moved = scorer.put("/games/2", with_field(game("2027-05-01", south), "number", none))
    expect moved.status() == 200
    expect moved.int_at("number") == 2 and moved.int_at("ballpark_id") == south
    expect scorer.put("/games/2", game("2027-05-01", south, number: 1)).status() == 409

    for (number, kept) in [("null", 2), ("1", 1)] {
      postponed = with_field(game("2027-05-02", south), "number", number)
      expect scorer.put("/games/2", postponed).int_at("number") == kept
    }

    expect scorer.post("/games", with_field(game("2027-05-03"), "number", "null")).int_at("number")
      == 1
  })
}

// This finds a game's fields by itself, so it covers any that are added later.
test "a correction that leaves out a field of a game, or sends null, keeps it or is refused" {
  blank: Str? = each(none, "null")
  with_league(scorer => {
    for number in 1..=9 {
      stage = model.stages[number % 3]
      saved = scorer.post("/games", game("2026-04-0{number}", south, stars, elks, number, stage))
      whole = with_field(with_field(saved.body, "id", none), "season", none)
      for field in json.parse(whole).root().entries() {
        reply = scorer.put("/games/{number}", with_field(whole, field.name, blank))
        if field.name is "number" | "stage" {
          expect reply.body == saved.body
        } else {
          expect_refused(reply, field.name)
        }

        expect scorer.get("/games/{number}").body == saved.body
      }
    }
  })
}

test "a correction that leaves out a field doesn't undo one that changes it at the same time" {
  set_time_limit(10m)
  (field, value) = each(("stage", `"postseason"`), ("number", "2"))
  with_one_home_run(scorer => {
    bodies = [
      with_field(game("2026-10-01"), field, value),
      with_field(game("2026-10-02"), field, none),
    ]
    expect race(index => scorer.put("/games/1", bodies[index])) == [200, 200]
    expect scorer.get("/games/1").json_at(field) == value
  })
}
