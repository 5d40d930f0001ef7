// Runs Above Expectation: learns what each situation in a baseball game is worth, and ranks batters
// by how much their plays improved on it. Any number of copies can share the database.
//
// NOTES.md has the rules that must always hold, and README.md says how each is checked.

import cores
import keys
import settings
import system
import server/config
import server/db { Db, Tx }
import server/http
import ./access { Bearer, Role }
import ./accounts
import ./database
import ./league
import ./leaderboard
import ./splits
import ./plays
import ./seasons
import ./scoring
import ./games

// Each write follows a check of the caller's token in the same transaction. These are the calls
// that the service writes with, so add a line if it starts to use another.
claim before Tx.execute(_, _) inside db.change { access.check_token(_, _) returned _ }
claim before Tx.execute_one(_, _) inside db.change { access.check_token(_, _) returned _ }
claim before Tx.must_change(_, _) inside db.change { access.check_token(_, _) returned _ }
claim before Tx.insert_all(_, _, _, _) inside db.change { access.check_token(_, _) returned _ }

fn add_routes(edit router: http.Router<Bearer>) {
  // Only the health check is open to a caller who has no token.
  claim before http.Router.adds(_, route, _) {
    route.entry is :credential | :staff or route.text == "GET /healthz"
  }

  accounts.add_routes(edit router)
  league.add_routes(edit router)
  games.add_routes(edit router)
  scoring.add_routes(edit router)
  seasons.add_routes(edit router)
  plays.add_routes(edit router)
  splits.add_routes(edit router)
  leaderboard.add_routes(edit router)
  router.health("/healthz", () => true)
}

// HOSTS lists the names that the server answers to, and DATABASE_URL names the database.
fn main() {
  system.private_file_modes()  // so that this machine's other users can't read what it saves
  host = settings.host("HOST") else "127.0.0.1"
  port = settings.port("PORT") else 8080
  admin_token = Keys.get("ADMIN_TOKEN") else fail config.invalid("ADMIN_TOKEN", "it isn't set")
  if not keys.has_min_size(admin_token, 16) {
    fail config.invalid("ADMIN_TOKEN", "it's under 16 bytes, so it could be guessed")
  }

  http_config = http.Config { max_body: 65_536, staff_role: Int(Role.staff) }

  // Check the settings first, since a migration can't be undone.
  http_config.validate(host)

  // Transactions behave as if they ran one at a time, across all copies of the server. So what a
  // handler has checked is still true when it commits.
  var opened = db.open_from_settings(db.all_serializable())
  opened.migrate<database.Migrations>()

  // Up to four cores serve requests. They share what's created above, and the database's
  // connections. Each has its own copy of anything that's created inside this call.
  cores.each(config.core_count(port), _ => {
    with Db = opened {
      http.serve(
        host,
        port,
        http_config,
        request => access.sign_in(request, admin_token),
        http.json_errors,
        add_routes,
      )
    }
  })
}
