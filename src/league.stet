// The names that games and plays refer to. Staff keep them.
import error
import json { Json }
import sql
import unicode
import server/db { Page, Tx }
import server/http { Created, SignedIn }
import server/row
import server/row_ids
import server/verbs { Verbs }
import ./access { Ballparks, Bearer, Players, Staff, Teams }
import ./lookups
import ./names { Entry, Name }
import ./paging { Paging }
import ./reads

pub fn add_routes(edit router: http.Router<Bearer>) {
  reads.read(edit router, "GET /teams", list_teams)
  router.change("POST /teams", add_team)
  router.change("PUT /teams/:id", rename_team)

  reads.read(edit router, "GET /ballparks", list_ballparks)
  router.change("POST /ballparks", add_ballpark)
  router.change("PUT /ballparks/:id", rename_ballpark)

  reads.read(edit router, "GET /players", list_players)
  reads.query(edit router, "GET /players/:id", show_player)
  router.change("POST /players", add_player)
  router.change("PUT /players/:id", rename_player)
}

data Named is Json { name: Name }

// ## Teams and ballparks, whose names are unique

// Each table has a type of its own, and only src/access.stet can say which rows a caller reaches.
// So a handler is needed for each, though all that it does is to name those rows.

fn list_teams(_: SignedIn<Bearer>, paging: Paging) -> Page<Entry<Teams>> {
  db.page<Entry<Teams>>(access.teams(), "id", paging.page())
}

fn add_team(staff: Staff, edit tx: Tx, new: Named) -> Created<Entry<Teams>> {
  add_unique(edit tx, access.teams_for_staff(staff), new.name)
}

fn rename_team(staff: Staff, edit tx: Tx, id: Int, new: Named) {
  rename_unique(edit tx, access.teams_for_staff(staff), id, new.name)
}

fn list_ballparks(_: SignedIn<Bearer>, paging: Paging) -> Page<Entry<Ballparks>> {
  db.page<Entry<Ballparks>>(access.ballparks(), "id", paging.page())
}

fn add_ballpark(staff: Staff, edit tx: Tx, new: Named) -> Created<Entry<Ballparks>> {
  add_unique(edit tx, access.ballparks_for_staff(staff), new.name)
}

fn rename_ballpark(staff: Staff, edit tx: Tx, id: Int, new: Named) {
  rename_unique(edit tx, access.ballparks_for_staff(staff), id, new.name)
}

fn add_unique<T: sql.Named + row_ids.Table of Int>(
  edit tx: Tx,
  rows: sql.Writable<T, sql.Everyone>,
  name: Name,
) -> Created<Entry<T>> {
  check_name_is_free(name, tx.all<Text>("select name from {rows}"))
  added = tx.execute_one<Entry<T>>("insert into {rows} (name) values ({name}) returning *")
  Created(row.required(added))
}

fn rename_unique<T: sql.Named>(
  edit tx: Tx,
  rows: sql.Writable<T, sql.Everyone>,
  id: Int,
  name: Name,
) {
  check_name_is_free(name, tx.all<Text>("select name from {rows} where id <> {id}"))
  tx.must_change("update {rows} set name = {name} where id = {id}")
}

// The unique indexes only refuse a name that's typed in just the same way.
fn check_name_is_free(name: Name, others: [Text]) {
  key = unicode.name_key(name)
  if others.any(other => unicode.name_key(other) == key) {
    fail error.conflict("that name is taken", code: "name_taken")
  }
}

// ## Players, who may share a name

fn list_players(_: SignedIn<Bearer>, paging: Paging) -> Page<Entry<Players>> {
  db.page<Entry<Players>>(access.players(), "id", paging.page())
}

fn show_player(_: SignedIn<Bearer>, edit tx: Tx, id: Int) -> Entry<Players> {
  lookups.find_player(edit tx, id)
}

fn add_player(staff: Staff, edit tx: Tx, new: Named) -> Created<Entry<Players>> {
  players = access.players_for_staff(staff)
  added =
    tx.execute_one<Entry<Players>>("insert into {players} (name) values ({new.name}) returning *")
  Created(row.required(added))
}

fn rename_player(staff: Staff, edit tx: Tx, id: Int, new: Named) {
  tx.must_change("update {access.players_for_staff(staff)} set name = {new.name} where id = {id}")
}
