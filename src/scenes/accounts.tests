// Accounts, their tokens, and what each role may do.
import json
import tasks
import server/access_test { Customer }
import server/scenarios { Reply, anonymous, checkpoint, wait }
import /src/main { admin_token, with_server }
import ./helpers {
  ada, add_account, admin, bo, enter_game, game, home_run, named, sheet, submit,
  submit_first_inning, submit_play, with_game, with_league, with_token,
}

with main

// ## Tokens

test "only staff hand out tokens, and a new token ends the last one" {
  with_server(() => {
    ann = add_account("ann", :scorer)
    expect admin().get("/accounts").json_at("items.1") == `{"id":2,"name":"ann","role":"scorer"}`
    expect ann.get("/accounts").status() == 403
    expect anonymous().post("/accounts/2/token", "").status() == 401
    expect ann.post("/accounts/2/token", "").status() == 403
    expect admin().post("/accounts/2/token", "").status() == 201
    expect ann.post("/accounts/2/token", "").status() == 401
    expect admin().post("/accounts/99/token", "").status() == 404
  })
}

test "ending a member of staff's token leaves working those that they issued" {
  with_league(_ => {
    ann = add_account("ann", :staff)
    scorer = with_token("scorer", ann.post("/accounts/2/token", "").text_at("token"))
    expect admin().post("/accounts/3/token", "").status() == 201
    expect ann.get("/games").status() == 401
    expect scorer.post("/games", game("2026-04-01")).status() == 201
  })
}

test "the admin's account can't be issued a token, since that wouldn't end the one that's set" {
  with_server(() => {
    refusal = admin().post("/accounts/1/token", "")
    expect refusal.status() == 409 and refusal.text_at("code") == "token_is_a_setting"
  })
}

test "a token is shown once, and is never stored, logged or sent back" {
  with_server(() => {
    since = checkpoint()
    _ = admin().post("/accounts", `{"name":"Ann Okafor","role":"scorer"}`)
    token = admin().post("/accounts/2/token", "").text_at("token")
    ann = with_token("ann", token)
    replies = [
      ann.get("/games"),
      ann.get("/accounts"),
      admin().get("/accounts"),
      with_token("guesser", "{token}x").get("/games"),
      admin().post("/accounts/2/token", ""),
      ann.get("/games"),
    ]
    expect replies.map(reply => reply.status()) == [200, 403, 200, 401, 201, 401]

    for secret in [token, admin_token] {
      expect not replies.any(reply => reply.contains(secret))
      expect since.places_reached(secret).is_empty()
    }

    // The search does find what's meant to be stored.
    expect since.places_reached("Ann Okafor") == [:peer("sql")]
  })
}

// Ends an account's token while a request is still sending its body, and returns that one's status.
fn status_if_token_ends(account_id: Int, send: fn() -> Reply) -> Int {
  (late, ended) = tasks.all(send, () => {
    wait(200ms)
    admin().post("/accounts/{account_id}/token", "")
  })

  expect ended.status() == 201
  late.status()
}

test "a token that ends while its request is on the way can't be used to get another" {
  with_server(() => {
    ann = add_account("ann", :staff).with_slow_body(500ms)
    expect status_if_token_ends(2, () => ann.post("/accounts/2/token", "\{}")) == 401
  })
}

test "no write is saved if its token ends while it's on the way" {
  with_game(_ => {
    submit(admin(), "/games/1/innings/1/top", [home_run(ada)])
    enter_game(admin(), game("2026-04-02"))
    _ = add_account("ann", :staff)

    var writes: List<(Text, Text, Text)> = [
      ("POST", "/accounts", `{"name":"Bo","role":"staff"}`),
      ("POST", "/accounts/2/token", "\{}"),
      ("PUT", "/seasons/2026", `{"valued_by":2026}`),
      ("POST", "/games", game("2026-04-03")),
      ("PUT", "/games/1", game("2026-04-03")),
      ("DELETE", "/games/2", "\{}"),
      ("PUT", "/games/1/innings/1/top", sheet([])),
      ("PUT", "/games/1/innings/1/top/plays/1", json.encode(home_run(bo))),
    ]
    for list in ["/teams", "/ballparks", "/players"] {
      writes += [("POST", list, named("New")), ("PUT", "{list}/1", named("Renamed"))]
    }

    for (method, path, body) in writes {
      ann = with_token("ann", admin().post("/accounts/3/token", "").text_at("token"))
      expect status_if_token_ends(3, () => ann.with_slow_body(500ms).call(method, path, body))
        == 401
    }
  })
}

// ## Roles

test "a club reads everything but the accounts and changes nothing, and a stranger does neither" {
  with_game(scorer => {
    submit_first_inning(scorer)
    club = add_account("club", :club)
    for path in [
      "/games",
      "/games/1",
      "/games/1/plays",
      "/games/1/innings/1/top",
      "/games/1/innings/1/top/plays/1",
      "/players/1",
      "/seasons/2026/expectation",
      "/seasons/2026/leaderboard",
      "/seasons/2026/players/1/plays",
      "/seasons/2026/players/1/splits/month",
    ] {
      expect club.get(path).status() == 200 and anonymous().get(path).status() == 401
    }

    for (client, status) in [(club, 403), (anonymous(), 401)] {
      expect client.post("/games", game("2026-04-02")).status() == status
      expect client.put("/games/1", game("2026-04-02")).status() == status
      expect client.delete("/games/1").status() == status
      expect client.put("/games/1/innings/1/top", sheet([])).status() == status
      expect submit_play(client, 1, home_run(ada)).status() == status
    }
  })
}

fn set_up_club(name: Str) -> Customer {
  (club, scorer) = (add_account("{name} club", :club), add_account("{name} scorer", :scorer))

  // The test can't make up a working `after` for this route, so it copies this one.
  next = admin().get("/accounts?limit=1").text_at("next")
  expect admin().get("/accounts?after={next}").status() == 200

  Customer {
    people: [admin(), scorer, club],
    refused: [
      (club, "POST PUT PATCH DELETE /*"),
      (scorer, "POST PUT PATCH DELETE /* except /games/*"),
      (club, "/accounts/*"),
      (scorer, "/accounts/*"),
    ],
  }
}

// This finds the routes by itself, so it covers any that are added later.
test "each route refuses the roles that may not use it" {
  set_time_limit(5m)
  access_test.run(
    scene => with_game(scorer => {
      submit_first_inning(scorer)
      scene()
    }),
    set_up_club,
    [:shared("/*")],
  )
}
