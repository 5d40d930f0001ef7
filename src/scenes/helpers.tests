// What the scenes of several subjects share.
import json
import sql
import tasks
import server/db { Schema }
import server/scenarios { Reply, TestClient, as_user, set_peer, wait }
import /src/access { Role }
import /src/baseball { Hand, Kind, Outs, Play, Runners, RunsOnPlay, Situation }
import /src/database
import /src/main { admin_token, with_database, with_server }

// ## Callers

pub fn with_token(name: Str, token: Str) -> TestClient {
  as_user(name).with_header("authorization", "Bearer {token}")
}

pub fn admin() -> TestClient { with_token("admin", admin_token) }

pub fn add_account(name: Str, role: Role) -> TestClient {
  body = json.object().text("name", name).text("role", role.name).finish()
  id = admin().post("/accounts", body).int_at("id")
  with_token(name, admin().post("/accounts/{id}/token", "").text_at("token"))
}

// ## The league

// The ids that `with_league` gives out. One player throws every pitch.
pub const owls = 1
pub const elks = 2
pub const stars = 3
pub const comets = 4

pub const north = 1
pub const south = 2

pub const ada = 1
pub const bo = 2
pub const cy = 3
pub const dee = 4
pub const eli = 5
pub const pitcher = 9

pub const player_names: List<Text> = ["Ada", "Bo", "Cy", "Dee", "Eli", "Flo", "Gus", "Hal", "Ivy"]

// Starts a server whose league has no games yet, and gives the scene a scorer, who is account 2.
pub fn with_league(scene: fn(TestClient)) {
  with_server(() => {
    for name in ["Owls", "Elks", "Stars", "Comets"] { _ = admin().post("/teams", named(name)) }
    for name in ["North", "South"] { _ = admin().post("/ballparks", named(name)) }
    for name in player_names { _ = admin().post("/players", named(name)) }
    scene(add_account("scorer", :scorer))
  })
}

// ## Bodies

pub fn named(name: Str) -> Text { json.object().text("name", name).finish() }

// Gives one field of a JSON object another value, or leaves it out if that's none.
pub fn with_field(object: Str, name: Str, value: Str?) -> Text {
  var fields = json.decode<json.Tree>(object)
  _ = fields.remove(name)
  if value is some(given) { _ = fields.put(name, json.decode<json.Tree>(given)) }
  fields.json()
}

// Unless a test says otherwise, it's the Owls at the Elks, so the Owls bat in the top.
pub fn game(
  date: Str,
  ballpark: Int = north,
  home: Int = elks,
  away: Int = owls,
  number: Int = 1,
  stage: Str? = none,
) -> Text {
  fields = json.object()
    .text("date", date)
    .int("number", number)
    .int("ballpark_id", ballpark)
    .int("home_team_id", home)
    .int("away_team_id", away)
  if stage is some(word) { fields.text("stage", word).finish() } else { fields.finish() }
}

pub fn at(outs: Outs, runners: Runners = :empty) -> Situation { Situation { outs, runners } }

pub fn play(
  batter: Int,
  before: Situation,
  after: Situation,
  runs: RunsOnPlay = 0,
  hand: Hand = :right,
  kind: Kind = :batting,
) -> Play {
  Play { kind, batter_id: batter, pitcher_id: pitcher, pitcher_hand: hand, before, after, runs }
}

pub fn three_outs(batter: Int, hand: Hand = :right) -> List<Play> {
  [
    play(batter, at(0), at(1), 0, hand),
    play(batter, at(1), at(2), 0, hand),
    play(batter, at(2), at(3), 0, hand),
  ]
}

pub fn home_run(batter: Int, hand: Hand = :right) -> Play { play(batter, at(0), at(0), 1, hand) }

// A whole half-inning by one batter, with the bases always empty: home runs, and then three outs.
pub fn turn(batter: Int, home_runs: Size) -> List<Play> {
  List.filled(home_runs, home_run(batter)) + three_outs(batter)
}

pub fn sheet(plays: [Play]) -> Text { sheet_of(plays.map(one => json.encode(one))) }

pub fn sheet_of(bodies: [Text]) -> Text { "\{\"plays\":[{bodies.join(",")}]}" }

// ## Writes

pub fn submit(scorer: TestClient, path: Str, plays: [Play]) {
  expect scorer.put(path, sheet(plays)).status() == 200
}

pub fn submit_play(scorer: TestClient, number: Int, one: Play) -> Reply {
  scorer.put("/games/1/innings/1/top/plays/{number}", json.encode(one))
}

// Enters a game, with the plays of the top of each of its first innings.
pub fn enter_game(scorer: TestClient, body: Str, tops: [List<Play>] = []) {
  added = scorer.post("/games", body)
  expect added.status() == 201
  for index, plays in tops {
    submit(scorer, "/games/{added.int_at("id")}/innings/{index + 1}/top", plays)
  }
}

pub fn choose(client: TestClient, season: Int, valued_by: Int) -> Reply {
  client.put("/seasons/{season}", json.object().int("valued_by", valued_by).finish())
}

// ## Reads

// Returns one field of each item in a list, as in "1 2 3".
pub fn column(reply: Reply, field: Str, list: Str = "items") -> Text {
  List.filled_by(reply.int_at("{list}.size"), at => reply.json_at("{list}.{at}.{field}")).join(" ")
}

pub fn table_of(client: TestClient, season: Int = 2026) -> Reply {
  client.get("/seasons/{season}/expectation")
}

pub fn leaderboard(client: TestClient, query: Str = "", season: Int = 2026) -> Reply {
  client.get("/seasons/{season}/leaderboard?{query}")
}

// Returns a leaderboard's lines. "1: Bo, 1.5000 in 5, team 1, 8 of 6 for 2" says that Bo is ranked
// first, with 1.5 runs in 5 appearances, and has 8 in the season where 6 are required for 2 games.
pub fn lines(page: Reply) -> List<Text> {
  json.parse(page.body).at("items").items().map(line => {
    [
      "{line.at("rank").json()}: {line.at("name").text()}",
      "{line.at("runs_above_expectation").json()} in {line.at("appearances").int()}",
      "team {line.at("team_id").int()}",
      "{line.at("season_appearances").int()} of {line.at("required_appearances").int()}"
        + " for {line.at("team_games").int()}",
    ].join(", ")
  })
}

pub fn regular_reports(client: TestClient) -> List<Text> {
  paths: List<Text> = [
    "/seasons/2026/expectation",
    "/seasons/2026/leaderboard",
    "/seasons/2026/players/1/splits/ballpark",
    "/seasons/2026/players/1/plays",
    "/games/1/plays",
  ]
  paths.map(path => {
    reply = client.get(path)
    expect reply.status() == 200
    copy reply.body
  })
}

pub fn expect_refused(reply: Reply, name: Str) {
  expect reply.status() == 400 and reply.text_at("field") == name
  expect reply.text_at("error").starts_with("{name}: ")
}

// ## Games that have been played

pub fn with_game(scene: fn(TestClient)) {
  with_league(scorer => {
    enter_game(scorer, game("2026-04-01"))
    scene(scorer)
  })
}

// Afterward, nobody out is worth 0.5 runs with the bases empty, 1 with a runner on first, and 1
// with a runner on second. The other situations that come up are worth nothing.
pub fn submit_first_inning(scorer: TestClient) {
  rally = [
    play(ada, at(0), at(0, :first), hand: :left),
    play(bo, at(0, :first), at(0, :second), kind: :running),
    play(bo, at(0, :second), at(1), 1),
    play(cy, at(1), at(2)),
    play(ada, at(2), at(3)),
  ]
  submit(scorer, "/games/1/innings/1/top", rally)
  submit(scorer, "/games/1/innings/1/bottom", three_outs(dee))
}

// Afterward, the bases empty with nobody out is worth 1 run. Ada and Bo each have a home run and
// three outs, Cy has two home runs, and Dee has three home runs and three outs.
pub fn submit_slugfest(scorer: TestClient) {
  submit(scorer, "/games/1/innings/1/top", [home_run(ada, :left)] + three_outs(ada))
  submit(scorer, "/games/1/innings/2/top", turn(bo, 1))
  submit(
    scorer,
    "/games/1/innings/1/bottom",
    List.filled(3, home_run(dee)) + three_outs(dee, :left),
  )
  submit(scorer, "/games/1/innings/2/bottom", [home_run(cy, :left), home_run(cy, :left)])
}

// Bo bats once in the Owls' two games, and then twice in the Stars' only one.
pub fn with_all_star_game(scene: fn(TestClient)) {
  with_league(scorer => {
    enter_game(scorer, game("2026-04-01"))
    enter_game(scorer, game("2026-04-02"))
    enter_game(scorer, game("2026-04-03", south, home: comets, away: stars))
    submit(scorer, "/games/1/innings/1/top", [home_run(bo)] + three_outs(ada))
    submit(scorer, "/games/2/innings/1/top", turn(ada, 1))
    submit(scorer, "/games/3/innings/1/top", [home_run(bo), home_run(bo)] + three_outs(cy))
    scene(scorer)
  })
}

// Ada and Dee have four appearances in 2026, and Bo and Cy have eight.
pub fn with_two_sluggers(scene: fn(TestClient)) {
  with_league(scorer => {
    turns = [turn(ada, 1), turn(bo, 5), turn(cy, 5), turn(dee, 1)]
    enter_game(scorer, game("2026-04-01"), turns)
    scene(scorer)
  })
}

// ## Races

// A race is run many times, so its rows are there before the server starts.
pub fn with_one_home_run(scene: fn(TestClient)) {
  first_play: Sql = """
    insert into play
    values (1, 1, 'top', 1, 'batting', 1, 9, 'right', 0, 'empty', 0, 'empty', 1, null, null)
    """
  with_database(database.Migrations.steps, database.one_game + [first_play], () => {
    scene(admin())
  })
}

// One simulation of a whole server tries few orders. So the database is slowed until a write takes
// about 120 ms, and each scorer in turn gets a head start of each 20 ms up to that.
pub fn race(send: concurrent fn(Int) -> Reply) -> List<Int> {
  head_start = each(-6..=6)
  set_peer("sql", :slow(10ms))

  // This opens two connections.
  _ = tasks.map_index(2, _ => submit_play(admin(), 1, home_run(ada)))
  simulate(only: [], () => tasks.map_index(2, index => {
    wait(20ms * max(if index == 0 { -head_start } else { head_start }, 0))
    send(index).status()
  }))
}
