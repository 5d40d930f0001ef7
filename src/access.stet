// Who is calling, and which rows they may reach. The league has one record, which every account may
// read. A statement can only write a table through a function here that asks for the caller's role.

import error
import json { Json }
import keys
import sql { Row }
import server/auth
import server/db { Tx }
import server/http { SignedIn }
import server/row_ids
import server/tables
import server/verbs

// ## Callers

// In order of rank, since the library knows a role by its number. Staff are the league's statistics
// department.
pub type Role = club | scorer | staff
pub Role is Json
pub Role is Row

// Which account a request is from, and the hash of the token that it came with. That's none for the
// admin's token, which is a setting.
pub type Bearer { account_id: Int, token_hash: [u8; 32]? }

// The first migration adds this account, which is staff.
pub const admin_id = 1

data TokenOwner is Row { id: Int, role: Role }

pub fn sign_in(request: http.SignInRequest, admin_token: keys.Key) -> auth.SignIn<Bearer> {
  proof = auth.verify_key("ADMIN_TOKEN", request.bearer(), admin_token) catch e {
    return auth.key_unavailable(e)
  }

  if proof is not none {
    admin = Bearer { account_id: admin_id, token_hash: none }
    return auth.by_proof_lookup_with_id(proof, _ => :found(admin, Int(Role.staff)), Bearer.name)
  }

  auth.by_hash_with_id(request.bearer(), find_bearer, Bearer.name)
}

fn Bearer.name(self) -> Text { "{@account_id}" }

fn find_bearer(take hash: [u8; 32]) -> auth.LookupResult<Bearer> {
  owner = Accounts.whole().find_by_token<TokenOwner>("token_hash", hash) else return :unknown
  :found(Bearer { account_id: owner.id, token_hash: hash }, Int(owner.role))
}

// A request is signed in before its body arrives, and its token may be ended in between. So a
// caller who can write is checked again, in the transaction that does the writing.
pub fn check_token(edit tx: Tx, caller: SignedIn<Bearer>) {
  hash = caller.id.token_hash else return
  own = Accounts.readable(caller.owner())
  if tx.one<Int>("select id from {own} where token_hash = {hash}") is none {
    fail error.new(401, "sign in to do this")
  }
}

// A scorer, or a member of staff.
pub check Scorer {}

pub Scorer is verbs.Caller<Bearer> {
  checks = ["token"]
  role = Int(Role.scorer)
  fn admit(take by: SignedIn<Bearer>, _given: (), edit tx: Tx) -> Scorer {
    check_token(edit tx, by)
    Scorer {}
  }
}

pub check Staff { by: http.Staff<Bearer> }

pub Staff is verbs.Caller<Bearer> {
  checks = ["token"]
  fn admit(take by: http.Staff<Bearer>, _given: (), edit tx: Tx) -> Staff {
    check_token(edit tx, http.caller_of_staff(by))
    Staff { by }
  }
}

// ## Tables

pub type Accounts {}

Accounts is tables.OfMember {
  name = "account"
  member_column = "id"
}

pub fn accounts_for_staff(staff: Staff) -> sql.Writable<Accounts, sql.Everyone> {
  Accounts.whole().for_staff(staff.by)
}

pub type Teams {}
Teams is tables.Shared { name = "team" }

pub Teams is row_ids.Table {
  Key = Int
  fn column() -> row_ids.Column { Teams.whole().ids_in("id") }
}

pub fn teams() -> sql.Rows<Teams> { Teams.rows().read_only() }
pub fn teams_for_staff(_: Staff) -> sql.Writable<Teams, sql.Everyone> { Teams.rows() }

pub type Ballparks {}
Ballparks is tables.Shared { name = "ballpark" }

pub Ballparks is row_ids.Table {
  Key = Int
  fn column() -> row_ids.Column { Ballparks.whole().ids_in("id") }
}

pub fn ballparks() -> sql.Rows<Ballparks> { Ballparks.rows().read_only() }

pub fn ballparks_for_staff(_: Staff) -> sql.Writable<Ballparks, sql.Everyone> { Ballparks.rows() }

pub type Players {}
Players is tables.Shared { name = "player" }

pub Players is row_ids.Table {
  Key = Int
  fn column() -> row_ids.Column { Players.whole().ids_in("id") }
}

pub fn players() -> sql.Rows<Players> { Players.rows().read_only() }
pub fn players_for_staff(_: Staff) -> sql.Writable<Players, sql.Everyone> { Players.rows() }

pub type Games {}
Games is tables.Shared { name = "game" }

pub fn games() -> sql.Rows<Games> { Games.rows().read_only() }
pub fn games_for_scorer(_: Scorer) -> sql.Writable<Games, sql.Everyone> { Games.rows() }

pub type Plays {}
Plays is tables.Shared { name = "play" }

pub fn plays() -> sql.Rows<Plays> { Plays.rows().read_only() }

// package.stet lets only half_innings.stet call this.
pub fn plays_for_scorer(_: Scorer) -> sql.Writable<Plays, sql.Everyone> { Plays.rows() }

pub type TableChoices {}
TableChoices is tables.Shared { name = "table_choice" }

pub fn table_choices() -> sql.Rows<TableChoices> { TableChoices.rows().read_only() }

pub fn table_choices_for_staff(_: Staff) -> sql.Writable<TableChoices, sql.Everyone> {
  TableChoices.rows()
}
