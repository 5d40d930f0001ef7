// These tests run the real server beside an empty database, on a simulated network and clock.
import json
import keys { FakeKeys }
import server/db { Schema }
import server/scenarios { TestClient, anonymous, as_user }
import server/test_db

with scenarios

const admin_token: Str = "the admin's token for tests"

// The test database accepts any client, so its password is empty.
with Keys, KeyChecks =
  FakeKeys.with_keys([("DATABASE_URL", "".bytes), ("ADMIN_TOKEN", admin_token.bytes)])

fn with_server(scene: fn()) { test_db.run(main, database.Migrations.steps, scene) }

fn with_token(name: Str, token: Str) -> TestClient {
  as_user(name).with_header("authorization", "Bearer {token}")
}

fn admin() -> TestClient { with_token("admin", admin_token) }

fn add_account(name: Str, role: Role) -> TestClient {
  body = json.object().text("name", name).text("role", role.name).finish()
  id = admin().post("/accounts", body).int_at("id")
  with_token(name, admin().post("/accounts/{id}/token", "").text_at("token"))
}

fn named(name: Str) -> Text { json.object().text("name", name).finish() }

// ## Accounts

test "only staff hand out tokens, and a new token ends the last one" {
  with_server(() => {
    ann = add_account("ann", :scorer)
    expect admin().get("/accounts").json_at("items.1") == `{"id":2,"name":"ann","role":"scorer"}`
    expect ann.get("/accounts").status() == 403
    expect anonymous().post("/accounts/2/token", "").status() == 401
    expect ann.post("/accounts/2/token", "").status() == 403
    expect admin().post("/accounts/2/token", "").status() == 201
    expect ann.post("/accounts/2/token", "").status() == 401
  })
}

// ## The league

test "only staff add a team, and no two share a name" {
  with_server(() => {
    expect add_account("ann", :scorer).post("/teams", named("Owls")).status() == 403
    expect admin().post("/teams", named("Owls")).body == `{"id":1,"name":"Owls"}`
    expect admin().post("/teams", named("Owls")).status() == 409
    expect admin().post("/teams", named(" ")).status() == 400
  })
}

test "staff add and rename teams, ballparks and players, and a club lists them" {
  with_server(() => {
    club = add_account("club", :club)
    for path in ["/teams", "/ballparks", "/players"] {
      for name in ["One", "Twe"] { expect admin().post(path, named(name)).status() == 201 }
      expect admin().put("{path}/2", named("Two")).status() == 204
      expect admin().put("{path}/3", named("Three")).status() == 404
      expect club.put("{path}/2", named("Mine")).status() == 403
      expect anonymous().get(path).status() == 401

      first = club.get("{path}?limit=1")
      expect first.json_at("items") == `[{"id":1,"name":"One"}]`
      expect club.get("{path}?after={first.text_at("next")}").text_at("items.0.name") == "Two"
    }

    expect admin().post("/ballparks", named("One")).status() == 409
    expect admin().post("/players", named("One")).status() == 201
  })
}
