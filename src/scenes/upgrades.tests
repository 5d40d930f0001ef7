// Starts the server on what an earlier release saved.
import sql
import server/db { Schema }
import /src/database
import /src/main { with_database }
import ./helpers {
  ada, admin, at, bo, column, leaderboard, play, submit_play, table_of, with_token,
}

with main

// The migrations that earlier releases had run. The first stopped at create_play. The second added
// the database's checks of plays, up to validate_plays. The third added admin_has_one_token, and
// had all that any release had before games had stages.
const first_release: [db.Step] = database.Migrations.steps[..8]
const second_release: [db.Step] = database.Migrations.steps[..12]
const last_release_without_stages: [db.Step] = database.Migrations.steps[..13]

test "a backward play that the first release saved survives an upgrade, and can be corrected" {
  backward: Sql = """
    insert into play
    values (1, 1, 'top', 1, 'running', 1, 9, 'right', 0, 'third', 0, 'first', 0, null, null)
    """
  with_database(first_release, database.one_game + [backward], () => {
    expect admin().get("/games/1/innings/1/top").text_at("plays.0.after.runners") == "first"
    next = play(bo, at(0, :first), at(1, :first))
    expect submit_play(admin(), 2, next).text_at("code") == "ran_backward"
    expect submit_play(admin(), 1, play(ada, at(0, :third), at(0, :first), 1)).status() == 200
    expect submit_play(admin(), 2, next).status() == 200
  })
}

test "an upgrade ends a token that the admin's account was issued, and no other" {
  issued: List<Sql> = [
    "insert into account (name, role) values ('ann', 'staff')",
    "update account set token_hash = sha256(('the token of ' || name)::bytea)",
  ]
  with_database(second_release, issued, () => {
    expect with_token("old admin", "the token of admin").get("/accounts").status() == 401
    expect with_token("ann", "the token of ann").get("/accounts").status() == 200
    expect admin().get("/accounts").status() == 200
  })
}

test "a game that was saved before there were stages is regular" {
  inserts = database.one_game + [database.first_inning]
  with_database(last_release_without_stages, inserts, () => {
    expect admin().get("/games/1").text_at("stage") == "regular"
    expect table_of(admin()).json_at("situations.0.expected_runs") == "1.0000"
    expect column(leaderboard(admin()), "rank") == "1 2"
  })
}
