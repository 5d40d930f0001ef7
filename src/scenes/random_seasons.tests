// Makes the same random writes to the server and to the plain model in src/model.tests, and
// compares their reports.
import json
import random { Rng }
import server/scenarios { TestClient }
import /src/baseball { Runners }
import /src/expectation
import /src/model { Model, Place, Season, Trip, pick }
import /src/main
import ./helpers {
  admin, at, choose, game, leaderboard, player_names, sheet, submit, table_of, with_league,
}

with main

// ## Writes

// Two seasons meet at New Year. The doubleheader's second game is entered before its first.
fn schedule() -> List<model.Game> {
  [
    model.Game { id: 1, date: "2026-12-31", number: 2, ballpark: 1, home: 1, away: 2 },
    model.Game { id: 2, date: "2026-12-31", number: 1, ballpark: 2, home: 2, away: 1 },
    model.Game { id: 3, date: "2026-04-30", number: 1, ballpark: 2, home: 3, away: 1 },
    model.Game { id: 4, date: "2027-01-01", number: 1, ballpark: 1, home: 2, away: 3 },
    model.Game { id: 5, date: "2027-04-01", number: 1, ballpark: 2, home: 1, away: 2 },
  ]
}

fn game_json(one: model.Game) -> Text {
  game(one.date, one.ballpark, one.home, one.away, one.number)
}

pub fn enter_schedule(scorer: TestClient) -> Model {
  for one in schedule() {
    expect scorer.post("/games", game_json(one)).int_at("id") == one.id
  }

  Model { games: schedule() }
}

fn path_of(place: Place) -> Text {
  "/games/{place.game_id}/innings/{place.inning}/{if place.is_bottom { "bottom" } else { "top" }}"
}

fn random_place(edit rng: Rng, record: Model) -> Place {
  game_id = pick(edit rng, record.games).id
  Place { game_id, inning: pick(edit rng, [1, 2, 10]), is_bottom: rng.below(2) == 0 }
}

pub fn send_half_inning(scorer: TestClient, edit rng: Rng, edit record: Model) {
  place = random_place(edit rng, record)
  record.plays[place] = model.random_plays(edit rng)
  submit(scorer, path_of(place), record.plays[place])
}

// Corrects or adds a few plays of one half-inning. Some corrections don't fit the next play.
fn send_single_plays(scorer: TestClient, edit rng: Rng, edit record: Model) {
  place = pick(edit rng, record.plays.keys() + [random_place(edit rng, record)])
  for _ in 0..4 {
    plays = record.plays.get(place) else []
    open = plays.count(one => one.after.outs < 3)
    index = if rng.below(3) == 0 { rng.below(open + 1) } else { open }
    before = if index == 0 { model.random_start(edit rng) } else { plays[index - 1].after }
    one = model.random_play(edit rng, before)

    reply = scorer.put("{path_of(place)}/plays/{index + 1}", json.encode(one))
    if record.put(place, index, one) {
      expect reply.int_at("runs") == record.plays[place].sum(saved => saved.runs)
    } else {
      expect reply.text_at("code") == "does_not_follow"
    }
  }
}

// This may move a game's plays to another season, month, ballpark or team. It names no stage.
fn send_corrected_game(scorer: TestClient, edit rng: Rng, edit record: Model) {
  saved = pick(edit rng, record.games)
  corrected = model.Game {
    ..pick(edit rng, schedule()),
    id: saved.id,
    stage: saved.stage,
    date: pick(edit rng, schedule()).date,
    ballpark: 1 + rng.below(2),
  }

  status = scorer.put("/games/{corrected.id}", game_json(corrected)).status()
  if record.correct(corrected) { expect status == 200 } else { expect status == 409 }
}

fn send_stage(scorer: TestClient, edit rng: Rng, edit record: Model) {
  one = model.Game { ..pick(edit rng, record.games), stage: pick(edit rng, model.stages) }
  body = game(one.date, one.ballpark, one.home, one.away, one.number, one.stage)
  expect scorer.put("/games/{one.id}", body).status() == 200
  expect record.correct(one)
}

// 2025 never has a game.
fn send_choice(edit rng: Rng, edit record: Model) {
  year = pick(edit rng, [2026, 2027])
  chosen = pick(edit rng, [2025, 2026, 2027])
  status = choose(admin(), year, chosen).status()
  if record.choose(year, chosen) { expect status == 200 } else { expect status == 422 }
}

// ## Reports

fn runs_json(units: Int?) -> Text {
  if units is some(known) { expectation.Runs.units(known).text() } else { "null" }
}

// Follows a list through its pages, and returns the JSON of each item.
fn all_items(client: TestClient, path: Str, limit: Int) -> List<Text> {
  var items = List<Text>(), after = ""
  loop {
    page = client.get("{path}&limit={limit}{after}")
    size = page.int_at("items.size")
    for index in 0..size { items.push(page.json_at("items.{index}")) }
    next = json.parse(page.body).at("next").opt_text() else return items
    expect size == limit
    after = "&after={next}"
  }
}

fn tally_fields(trips: [Trip]) -> Text {
  [
    "\"appearances\":{trips.size}",
    "\"unvalued\":{trips.count(trip => trip.value is none)}",
    "\"runs_above_expectation\":{runs_json(model.runs_of(trips))}",
  ].join(",")
}

fn line_json(leader: model.Leader) -> Text {
  fields = [
    "\"rank\":{json.encode(leader.rank)}",
    "\"player_id\":{leader.batter},\"name\":\"{player_names[leader.batter - 1]}\"",
    "\"team_id\":{leader.team}",
    tally_fields(leader.shown),
    "\"season_appearances\":{leader.season_trips},\"team_games\":{leader.team_games}",
    "\"required_appearances\":{leader.needed}",
  ]
  "\{{fields.join(",")}}"
}

// The regular season is asked for by leaving its name out.
fn query_for(season: Season, filters: [Text]) -> Text {
  stage: List<Text> = if season.stage == "regular" { [] } else { ["stage={season.stage}"] }
  (stage + filters).join("&")
}

fn expect_leaderboard(
  client: TestClient,
  season: Season,
  filters: [Text],
  team: Int,
  minimum: Int? = none,
) {
  leaders = season.leaders(filters, minimum)
  bar = minimum.map(least => "&min_appearances={least}") else ""
  path = "/seasons/{season.year}/leaderboard?{query_for(season, filters)}{bar}"
  expect all_items(client, path, 3) == leaders.map(line_json)
  expect all_items(client, "{path}&team_id={team}", 1)
    == leaders.filter(leader => leader.team == team).map(line_json)
}

fn expect_plays(client: TestClient, season: Season, path: Str, trips: [Trip]) {
  items = all_items(client, path, 8)
  values = items.map(item => json.parse(item).at("value").json())
  expect values == trips.map(trip => runs_json(trip.value))
  for item in items {
    shown = json.parse(item)
    expect shown.at("stage").text() == season.stage
    expect shown.at("valued_by").int() == season.valued_by
  }
}

fn expect_split(client: TestClient, season: Season, batter: Int, by: Str) {
  trips = season.trips().filter(trip => trip.batter == batter)
  split = client.get("/seasons/{season.year}/players/{batter}/splits/{by}?{query_for(season, [])}")
  expect split.int_at("valued_by") == season.valued_by
  expect split.json_at("total") == "\{{tally_fields(trips)}}"

  var counted = 0
  for index in 0..split.int_at("categories.size") {
    link = split.text_at("categories.{index}.plays")
    query: Text = link.cut('?').1 else panic("a category's link has a query")
    own = trips.filter(trip => trip.categories.has(query.cut('&').0))
    expect split.json_at("categories.{index}").contains(",{tally_fields(own)},")
    expect_plays(client, season, link, own)
    counted += own.size
  }

  expect counted == trips.size
}

fn expect_season(client: TestClient, edit rng: Rng, season: Season) {
  learned = table_of(client, season.year)
  expect learned.int_at("valued_by") == season.valued_by
  expect leaderboard(client, query_for(season, []), season.year).int_at("valued_by")
    == season.valued_by
  for index in 0..24 {
    worth = season.own_worth(at(index / 8, Runners.all[index % 8]))
    expect learned.json_at("situations.{index}.expected_runs") == runs_json(worth)
  }

  // The filters are one trip's, so that something passes them. Each combination of them is tried.
  trips = season.trips()
  chosen = if trips.is_empty() {
    Trip { batter: 1, team: 1, categories: [], value: none }
  } else {
    pick(edit rng, trips)
  }

  var combinations: List<List<Text>> = [[]]
  for filter in chosen.categories {
    combinations += combinations.map(others => others + [filter])
  }

  for filters in combinations {
    expect_leaderboard(client, season, filters, 1 + rng.below(3))
  }

  filters = pick(edit rng, combinations)
  own = trips.filter(trip => trip.batter == chosen.batter and trip.passes(filters))
  expect_plays(
    client,
    season,
    "/seasons/{season.year}/players/{chosen.batter}/plays?{query_for(season, filters)}",
    own,
  )

  // That trip's batter either just reaches the minimum or just misses it.
  expect_leaderboard(client, season, filters, chosen.team, own.size + rng.below(2))

  for by in ["ballpark", "month", "pitcher_hand"] {
    expect_split(client, season, 1 + rng.below(4), by)
  }
}

// ## Tests

test "two random seasons, with corrections, agree with a plain model" (seed: u64) {
  set_time_limit(5m)
  with_league(scorer => {
    var rng = random.new(seed), record = enter_schedule(scorer)
    for _ in 0..1 + rng.below(36) {
      match rng.below(6) {
        0 => send_corrected_game(scorer, edit rng, edit record)
        1 => send_single_plays(scorer, edit rng, edit record)
        else => send_half_inning(scorer, edit rng, edit record)
      }
    }

    for place, plays in record.plays { expect scorer.get(path_of(place)).body == sheet(plays) }
    for year in [2026, 2027] { expect_season(scorer, edit rng, record.season(year)) }
  })
}

test "two random seasons, with stages and borrowed tables, agree with a plain model" (seed: u64) {
  set_time_limit(5m)
  with_league(scorer => {
    var rng = random.new(seed), record = enter_schedule(scorer)
    for _ in 0..12 + rng.below(36) {
      match rng.below(10) {
        0 => send_corrected_game(scorer, edit rng, edit record)
        1 => send_single_plays(scorer, edit rng, edit record)
        2 | 3 => send_stage(scorer, edit rng, edit record)
        4 | 5 => send_choice(edit rng, edit record)
        else => send_half_inning(scorer, edit rng, edit record)
      }
    }

    // Reading the reports takes most of the time, so each run reads one year's.
    year = pick(edit rng, [2026, 2027])
    for stage in model.stages { expect_season(scorer, edit rng, record.season(year, stage)) }
  })
}
