// Runs the real server beside a database of its own, for the tests in src/scenes/.
import sql
import server/db { Schema }
import server/scenarios { anonymous, set_peer }
import server/test_db
import ./scenes/helpers { admin }

with main

pub fn with_server(scene: fn()) { test_db.run(main, database.Migrations.steps, scene) }

// Starts the server on a database that has had the migrations `steps`, and has some rows.
pub fn with_database(steps: [db.Step], inserts: [Sql], scene: fn()) {
  test_db.run(main, steps, inserts: inserts, scene)
}

test "the health check doesn't check the database" {
  with_server(() => {
    set_peer("sql", :down)
    expect admin().get("/teams").status() == 503
    expect anonymous().get("/healthz").status() == 200
  })
}
