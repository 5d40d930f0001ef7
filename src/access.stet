// Who is calling, and which rows they may reach. The league has one record, which every account may
// read. A statement can only write a table through a function here that asks for the caller's role.

import json { Json }
import keys
import sql { Row }
import server/auth
import server/http { Staff }
import server/row_ids
import server/tables
import server/verbs

// ## Callers

// In order of rank, since the library knows a role by its number. Staff are the league's statistics
// department.
pub type Role = club | scorer | staff
pub Role is Json
pub Role is Row

// A scorer, or a member of staff.
pub type Scorer = verbs.HasRole<Text, scorer_rank>
const scorer_rank = 1
expect scorer_rank == Int(Role.scorer)

// The first migration adds this account, which is staff.
const admin_id: Str = "1"

data TokenOwner is Row { id: Int, role: Role }

// The admin's token is a setting. Every other is stored, as its hash.
pub fn sign_in(request: http.SignInRequest, admin_token: keys.Key) -> auth.SignIn<Text> {
  proof = auth.verify_key("ADMIN_TOKEN", request.bearer(), admin_token) catch e {
    return auth.key_unavailable(e)
  }

  if proof is not none {
    return auth.by_proof_lookup(proof, _ => :found(copy admin_id, Int(Role.staff)))
  }

  auth.by_hash(request.bearer(), hash => {
    owner = Accounts.whole().find_by_token<TokenOwner>("token_hash", hash) else return :unknown
    :found("{owner.id}", Int(owner.role))
  })
}

// ## Tables

pub type Accounts {}

Accounts is tables.OfMember {
  name = "account"
  member_column = "id"
}

pub fn accounts_for_staff(staff: Staff<Text>) -> sql.Writable<Accounts, sql.Everyone> {
  Accounts.whole().for_staff(staff)
}

pub type Teams {}
Teams is tables.Shared { name = "team" }

pub Teams is row_ids.Table {
  Key = Int
  fn column() -> row_ids.Column { Teams.whole().ids_in("id") }
}

pub fn teams() -> sql.Rows<Teams> { Teams.rows().read_only() }
pub fn teams_for_staff(_: Staff<Text>) -> sql.Writable<Teams, sql.Everyone> { Teams.rows() }

pub type Ballparks {}
Ballparks is tables.Shared { name = "ballpark" }

pub Ballparks is row_ids.Table {
  Key = Int
  fn column() -> row_ids.Column { Ballparks.whole().ids_in("id") }
}

pub fn ballparks() -> sql.Rows<Ballparks> { Ballparks.rows().read_only() }

pub fn ballparks_for_staff(_: Staff<Text>) -> sql.Writable<Ballparks, sql.Everyone> {
  Ballparks.rows()
}

pub type Players {}
Players is tables.Shared { name = "player" }

pub Players is row_ids.Table {
  Key = Int
  fn column() -> row_ids.Column { Players.whole().ids_in("id") }
}

pub fn players() -> sql.Rows<Players> { Players.rows().read_only() }
pub fn players_for_staff(_: Staff<Text>) -> sql.Writable<Players, sql.Everyone> { Players.rows() }

pub type Games {}
Games is tables.Shared { name = "game" }

pub fn games() -> sql.Rows<Games> { Games.rows().read_only() }
pub fn games_for_scorer(_: Scorer) -> sql.Writable<Games, sql.Everyone> { Games.rows() }

pub type Plays {}
Plays is tables.Shared { name = "play" }

pub fn plays() -> sql.Rows<Plays> { Plays.rows().read_only() }

// package.stet lets only scoring.stet call this.
pub fn plays_for_scorer(_: Scorer) -> sql.Writable<Plays, sql.Everyone> { Plays.rows() }
