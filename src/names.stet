// The name of a team, a ballpark, a player or an account.
import json { Json }
import sql { Row }
import unicode
import server/row_ids { Id }

pub type Name = Text
  where it.char_count() <= 100 and not unicode.trim(it).is_empty(), "must have 1 to 100 characters"

// A team, a ballpark or a player, where T is its table.
pub data Entry<T: row_ids.Table> { id: Id<T>, name: Text }
pub Entry<T: row_ids.Table of Int> is Json, Row
