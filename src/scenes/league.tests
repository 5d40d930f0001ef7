// The names of teams, ballparks and players.
import tasks
import server/scenarios { anonymous }
import /src/main { with_server }
import ./helpers { add_account, admin, expect_refused, named, with_league }

with main

test "only staff add a team, and no two share a name" {
  with_server(() => {
    expect add_account("ann", :scorer).post("/teams", named("Owls")).status() == 403
    expect admin().post("/teams", named("Owls")).body == `{"id":1,"name":"Owls"}`
    expect admin().post("/teams", named("Owls")).status() == 409
    expect admin().post("/teams", named(" ")).status() == 400
  })
}

test "a team or a ballpark can't take another's name by typing it differently" {
  with_server(() => {
    for path in ["/teams", "/ballparks"] {
      for name in ["Le\u{f3}n", "Leon"] { expect admin().post(path, named(name)).status() == 201 }
      for name in ["Le\u{f3}n ", " Le\u{f3}n", "Leo\u{301}n", "LE\u{d3}N"] {
        expect admin().post(path, named(name)).status() == 409
        expect admin().put("{path}/2", named(name)).status() == 409
        expect admin().put("{path}/1", named(name)).status() == 204
      }

      statuses =
        tasks.map(["Owls", "owls", "Owls "], name => admin().post(path, named(name)).status())
      expect statuses.sorted() == [201, 409, 409]
    }
  })
}

test "staff add and rename teams, ballparks and players, and a club lists them" {
  with_server(() => {
    club = add_account("club", :club)
    for path in ["/teams", "/ballparks", "/players"] {
      for name in ["One", "Twe"] { expect admin().post(path, named(name)).status() == 201 }
      expect admin().put("{path}/2", named("Two")).status() == 204
      expect admin().put("{path}/3", named("Three")).status() == 404
      expect club.put("{path}/2", named("Mine")).status() == 403
      expect anonymous().get(path).status() == 401

      first = club.get("{path}?limit=1")
      expect first.json_at("items") == `[{"id":1,"name":"One"}]`
      expect club.get("{path}?after={first.text_at("next")}").text_at("items.0.name") == "Two"
    }

    expect admin().post("/ballparks", named("One")).status() == 409
    expect admin().post("/players", named("One")).status() == 201
  })
}

test "a name has at most 100 characters, however many bytes they take" {
  with_server(() => {
    for path in ["/teams", "/ballparks", "/players"] {
      expect admin().post(path, named("\u{e9}".repeat(100))).status() == 201
      expect_refused(admin().post(path, named("\u{e9}".repeat(101))), "name")
    }
  })
}

test "a ballpark can have a team's name" {
  with_league(_ => {
    expect admin().post("/ballparks", named("Owls")).status() == 201
  })
}

test "a name that's taken is reported ahead of a team or a ballpark that doesn't exist" {
  with_league(_ => {
    for (path, taken) in [("/teams/99", "Owls"), ("/ballparks/99", "North")] {
      refusal = admin().put(path, named(taken))
      expect refusal.status() == 409 and refusal.text_at("code") == "name_taken"
      expect admin().put(path, named("Rams")).status() == 404
    }
  })
}
