// The names that games and plays refer to. Staff keep them.
import json { Json }
import sql { Row }
import unicode
import server/db { Tx }
import server/http { Created, Staff }
import server/row
import server/row_ids { Id }
import server/verbs { Verbs }
import ./access { Teams }

pub fn add_routes(edit router: http.Router<Text>) { router.change("POST /teams", add_team) }

type Name = Text
  where it.char_count() <= 100 and not unicode.trim(it).is_empty(), "must have 1 to 100 characters"

data Named is Json, Row { name: Name }
data Team is Json, Row { id: Id<Teams>, name: Text }

fn add_team(staff: Staff<Text>, edit tx: Tx, new: Named) -> Created<Team> {
  Created(
    row.required(
      tx.execute_one<Team>(
        "insert into {access.teams_for_staff(staff)} (name) values ({new.name}) returning *"
      )
    )
  )
}
