// The names that games and plays refer to. Staff keep them.
import error
import json { Json }
import sql { Row }
import unicode
import server/db { Page, Tx }
import server/http { Created, SignedIn }
import server/row
import server/row_ids { Id }
import server/verbs { Verbs }
import ./access { Ballparks, Bearer, Players, Staff, Teams }
import ./names { Name }
import ./paging { Paging }
import ./reads

pub fn add_routes(edit router: http.Router<Bearer>) {
  reads.read(edit router, "GET /teams", list_teams)
  router.change("POST /teams", add_team)
  router.change("PUT /teams/:id", rename_team)

  reads.read(edit router, "GET /ballparks", list_ballparks)
  router.change("POST /ballparks", add_ballpark)
  router.change("PUT /ballparks/:id", rename_ballpark)

  reads.read(edit router, "GET /players", list_players)
  reads.query(edit router, "GET /players/:id", show_player)
  router.change("POST /players", add_player)
  router.change("PUT /players/:id", rename_player)
}

data Named is Json { name: Name }

// The unique indexes only refuse a name that's typed in just the same way.
fn check_name_is_free(name: Name, others: [Text]) {
  key = unicode.name_key(name)
  if others.any(other => unicode.name_key(other) == key) {
    fail error.conflict("that name is taken", code: "name_taken")
  }
}

// ## Teams

data Team is Json, Row { id: Id<Teams>, name: Text }

fn list_teams(_: SignedIn<Bearer>, paging: Paging) -> Page<Team> {
  db.page<Team>(access.teams(), "id", paging.page())
}

fn add_team(staff: Staff, edit tx: Tx, new: Named) -> Created<Team> {
  teams = access.teams_for_staff(staff)
  check_name_is_free(new.name, tx.all<Text>("select name from {teams}"))
  added = tx.execute_one<Team>("insert into {teams} (name) values ({new.name}) returning *")
  Created(row.required(added))
}

fn rename_team(staff: Staff, edit tx: Tx, id: Int, new: Named) {
  teams = access.teams_for_staff(staff)
  check_name_is_free(new.name, tx.all<Text>("select name from {teams} where id <> {id}"))
  tx.must_change("update {teams} set name = {new.name} where id = {id}")
}

// ## Ballparks

data Ballpark is Json, Row { id: Id<Ballparks>, name: Text }

fn list_ballparks(_: SignedIn<Bearer>, paging: Paging) -> Page<Ballpark> {
  db.page<Ballpark>(access.ballparks(), "id", paging.page())
}

fn add_ballpark(staff: Staff, edit tx: Tx, new: Named) -> Created<Ballpark> {
  ballparks = access.ballparks_for_staff(staff)
  check_name_is_free(new.name, tx.all<Text>("select name from {ballparks}"))
  added = tx.execute_one<Ballpark>("insert into {ballparks} (name) values ({new.name}) returning *")
  Created(row.required(added))
}

fn rename_ballpark(staff: Staff, edit tx: Tx, id: Int, new: Named) {
  ballparks = access.ballparks_for_staff(staff)
  check_name_is_free(new.name, tx.all<Text>("select name from {ballparks} where id <> {id}"))
  tx.must_change("update {ballparks} set name = {new.name} where id = {id}")
}

// ## Players

pub data Player is Json, Row { id: Id<Players>, name: Text }

fn list_players(_: SignedIn<Bearer>, paging: Paging) -> Page<Player> {
  db.page<Player>(access.players(), "id", paging.page())
}

fn show_player(_: SignedIn<Bearer>, edit tx: Tx, id: Int) -> Player { find_player(edit tx, id) }

pub fn find_player(edit tx: Tx, id: Int) -> Player {
  error.found(tx.find<Player>(access.players(), id))
}

fn add_player(staff: Staff, edit tx: Tx, new: Named) -> Created<Player> {
  players = access.players_for_staff(staff)
  added = tx.execute_one<Player>("insert into {players} (name) values ({new.name}) returning *")
  Created(row.required(added))
}

fn rename_player(staff: Staff, edit tx: Tx, id: Int, new: Named) {
  tx.must_change("update {access.players_for_staff(staff)} set name = {new.name} where id = {id}")
}
