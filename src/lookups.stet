// Finds the row that a request names by its id. Each function fails if there's none.
import error
import sql { Row }
import server/db { Tx }
import ./access { Ballparks, Players, Teams }
import ./names { Entry }

// ## An id in the path, which gets 404

pub fn find_player(edit tx: Tx, id: Int) -> Entry<Players> {
  error.found(tx.find<Entry<Players>>(access.players(), id))
}

pub data FoundGame is Row { id: Int, season: Int }

pub fn find_game(edit tx: Tx, id: Int) -> FoundGame {
  error.found(tx.find<FoundGame>(access.games(), id))
}

// ## An id in the body, which gets 422

pub fn find_team(edit tx: Tx, id: Int) -> Entry<Teams> {
  tx.find<Entry<Teams>>(access.teams(), id)
    else fail error.new(422, "there's no team {id}", code: "unknown_team")
}

pub fn find_ballpark(edit tx: Tx, id: Int) -> Entry<Ballparks> {
  tx.find<Entry<Ballparks>>(access.ballparks(), id)
    else fail error.new(422, "there's no ballpark {id}", code: "unknown_ballpark")
}

// A half-inning can name 200 players, so they're looked for in one statement.
pub fn check_players_exist(edit tx: Tx, ids: [Int]) {
  known = tx.all<Int>("select id from {access.players()} where id = any({ids})")
  if ids.first_where(id => not known.has(id)) is some(id) {
    fail error.new(422, "there's no player {id}", code: "unknown_player")
  }
}
