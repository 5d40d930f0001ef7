// One stage of a player's season, split by ballpark, by month or by the pitcher's hand.
import format { Flat }
import json { Json }
import server/db { Tx }
import server/http { SignedIn }
import ./access { Ballparks, Bearer, Players }
import ./baseball { Season }
import ./expectation { Table }
import ./filters { InStage }
import ./lookups
import ./names { Entry }
import ./play_rows { PlayRow }
import ./reads
import ./seasons
import ./tally { Batch, Split, Tally }

pub fn add_routes(edit router: http.Router<Bearer>) {
  reads.query(edit router, "GET /seasons/:season/players/:player_id/splits/:by", show_split)
}

// `filter` is the field of a `Filter` that picks out one category.
table Dimension | filter: Str {
  ballpark      | "ballpark_id"
  month         | "month"
  pitcher_hand  | "pitcher_hand"
}

Dimension is Json

fn Dimension.category_of(self, row: PlayRow) -> Text {
  match self {
    :ballpark => "{row.ballpark_id}"
    :month => "{row.date.year_month()}"
    :pitcher_hand => row.columns.pitcher_hand.name
  }
}

// `plays` is the path that lists the category's plays.
data Category is Json { name: Text, tally: Flat<Tally>, plays: Text }

data SplitView is Json {
  player: Entry<Players>,
  valued_by: Int,
  total: Tally,
  categories: List<Category>,
}

fn show_split(
  _: SignedIn<Bearer>,
  edit tx: Tx,
  season: Season,
  player_id: Int,
  by: Dimension,
  asked: InStage,
) -> SplitView {
  // Every value comes from the one table that the reply names.
  claim seasons.valuing_table.calls.size <= 1
  claim before Table.value(used, _, _, _) {
    any seasons.valuing_table(_, year) returned found { year == season and identical(found, used) }
  }

  claim if succeeds {
    any seasons.valuing_table returned used { result.valued_by == used.season }
  }

  player = lookups.find_player(edit tx, player_id)
  learned = seasons.valuing_table(edit tx, season)
  stage = asked.or_regular()
  rows = tx.all<PlayRow>(
    "select * from {play_rows.appearances(season, stage)} where batter_id = {player_id}"
  )
  split = Split.of(rows.map(row => {
    play = row.columns.play()
    Batch {
      category: by.category_of(row),
      value: learned.value(play.before, play.after, play.runs),
    }
  }))

  names = if by == :ballpark { ballpark_names(edit tx, rows) } else { Map<Text, Text>() }
  in_stage = if stage == :regular { "" } else { "&stage={stage}" }
  categories = split.categories.map((category, counted) => Category {
    name: names.get(category) else category,
    tally: Flat(counted),
    plays: "/seasons/{season}/players/{player_id}/plays?{by.filter}={category}{in_stage}",
  })

  SplitView {
    player,
    valued_by: learned.season,
    total: split.total,
    categories: categories.sorted_by(one => one.name[..]),
  }
}

fn ballpark_names(edit tx: Tx, rows: [PlayRow]) -> Map<Text, Text> {
  ids = Set.of(rows.map(row => row.ballpark_id)).keys()
  found = tx.all<Entry<Ballparks>>("select * from {access.ballparks()} where id = any({ids})")
  Map.of(found, ballpark => ("{ballpark.id.value}", ballpark.name))
}
