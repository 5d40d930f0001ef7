#!/usr/bin/env python3
"""Has several scorers submit a year's games to the built server at once, checks what it makes of
them, and then sends the largest request that it allows. The argument is the regular season's days."""
import collections, concurrent.futures, datetime, decimal, http.client, json, os, random
import secrets, statistics, subprocess, sys, time

DAYS = int(sys.argv[1]) if len(sys.argv) > 1 else 4
TEAMS, LINEUP = 30, 15
TOKEN = secrets.token_hex(16)
RUNNERS = {(): "empty", (1,): "first", (2,): "second", (3,): "third", (1, 2): "first_second",
           (1, 3): "first_third", (2, 3): "second_third", (1, 2, 3): "loaded"}


def call(method, path, body=None, status=(200, 201)):
    connection = http.client.HTTPConnection("127.0.0.1", int(os.environ["PORT"]), timeout=60)
    headers = {"authorization": f"Bearer {TOKEN}", "content-type": "application/json"}
    connection.request(method, path, None if body is None else json.dumps(body), headers)
    response = connection.getresponse()
    text = response.read()
    connection.close()
    assert response.status in status, (method, path, response.status, text)
    return json.loads(text, parse_float=decimal.Decimal)


def timed(path):
    started = time.monotonic()
    reply = call("GET", path)
    print(f"{time.monotonic() - started:.3f} s  {path}")
    return reply


def all_items(path):
    page = timed(path)
    items = page["items"]
    while page.get("next"):
        page = call("GET", f"{path}{'&' if '?' in path else '?'}after={page['next']}")
        items += page["items"]
    return items


def random_plays(rng, team, pitcher):
    plays, outs, bases = [], 0, ()
    while outs < 3:
        before = {"outs": outs, "runners": RUNNERS[bases]}
        hit = rng.choices([0, 1, 2, 3, 4], [68, 23, 5, 1, 3])[0]
        outs += hit == 0
        moved = (hit, *(base + hit + (rng.random() < 0.4) for base in bases)) if hit else bases
        if len(set(moved)) < len(moved):
            moved = (hit, *(base + hit for base in bases))
        bases = tuple(sorted(base for base in moved if base < 4))
        plays.append({
            "batter_id": (team - 1) * LINEUP + 1 + rng.randrange(rng.choice([8, 8, LINEUP])),
            "pitcher_id": pitcher, "pitcher_hand": rng.choice(["left", "right", "right"]),
            "before": before, "after": {"outs": outs, "runners": RUNNERS[bases]},
            "runs": len(moved) - len(bases)})
    return plays


def score_game(stage, day, home, away):
    """Submits a game whose last half-inning is cut short, and returns its half-innings."""
    rng = random.Random(day * TEAMS + home)
    date = datetime.date(2026, 4, 1) + datetime.timedelta(day)
    game = call("POST", "/games", {
        "date": str(date), "stage": stage, "ballpark_id": home, "home_team_id": home,
        "away_team_id": away})
    halves = []
    for inning in range(1, 10):
        for half, batting, fielding in [("top", away, home), ("bottom", home, away)]:
            plays = random_plays(rng, batting, fielding * LINEUP)
            if (inning, half) == (9, "bottom"):
                plays.pop()
            call("PUT", f"/games/{game['id']}/innings/{inning}/{half}", {"plays": plays})
            halves.append(plays)
    return halves


def set_up_league():
    for number in range(TEAMS):
        call("POST", "/teams", {"name": f"Team {number}"})
        call("POST", "/ballparks", {"name": f"Park {number}"})
    for number in range(TEAMS * LINEUP):
        call("POST", "/players", {"name": f"Player {number}"})


def submit_games(stage, days):
    """The days are counted from 2026's opening day."""
    games = []
    for day in days:
        teams = random.Random(day).sample(range(1, TEAMS + 1), TEAMS)
        games += [(stage, day, home, away) for home, away in zip(teams[::2], teams[1::2])]
    started = time.monotonic()
    with concurrent.futures.ThreadPoolExecutor(TEAMS // 2) as scorers:
        halves = [half for game in scorers.map(lambda game: score_game(*game), games) for half in game]
    print(f"{time.monotonic() - started:.1f} s to submit {sum(map(len, halves))} plays")
    return halves


def check_table(season, halves):
    """Returns what each situation is worth."""
    followed = collections.defaultdict(list)
    for plays in halves:
        if plays[-1]["after"]["outs"] == 3:
            for at, play in enumerate(plays):
                followed[tuple(play["before"].values())].append(sum(p["runs"] for p in plays[at:]))
    worth = {situation: round(decimal.Decimal(sum(runs)) / len(runs), 4)
             for situation, runs in followed.items()}
    for entry in timed(f"/seasons/{season}/expectation")["situations"]:
        assert entry["expected_runs"] == worth.get((entry["outs"], entry["runners"])), entry

    return worth | {(3, runners): 0 for runners in RUNNERS.values()}


def check_board(query, appearances, runs, qualified):
    """Returns the lines."""
    board = all_items(f"/seasons/2026/leaderboard?{query}")
    assert sorted(line["player_id"] for line in board) == sorted(appearances)
    for line in board:
        player = line["player_id"]
        rank = 1 + sum(runs[other] > runs[player] for other in qualified)
        assert line["appearances"] == appearances[player], line
        assert line["runs_above_expectation"] == runs[player], line
        assert line["rank"] == (rank if player in qualified else None), line
    return board


def check_reports(stage, days, halves, worth):
    appearances, runs, valued = collections.Counter(), collections.Counter(), set()
    for play in (play for plays in halves for play in plays):
        before, after = (worth.get(tuple(play[side].values())) for side in ("before", "after"))
        appearances[play["batter_id"]] += 1
        if before is not None and after is not None:
            runs[play["batter_id"]] += after - before + play["runs"]
            valued.add(play["batter_id"])

    qualified = [player for player in valued if appearances[player] >= int(3.1 * days + 0.5)]
    board = check_board(f"stage={stage}", appearances, runs, qualified)
    assert 0 < len(qualified) < len(board)
    for least in [1, statistics.median_high(appearances[player] for player in qualified), 9999]:
        ranked = [player for player in qualified if appearances[player] >= least]
        check_board(f"stage={stage}&min_appearances={least}", appearances, runs, ranked)

    leader = board[0]["player_id"]
    for by in ["ballpark", "month", "pitcher_hand"]:
        categories = timed(f"/seasons/2026/players/{leader}/splits/{by}?stage={stage}")["categories"]
        assert sum(category["appearances"] for category in categories) == appearances[leader]
        assert sum(category["runs_above_expectation"] for category in categories) == runs[leader]
        plays = all_items(categories[0]["plays"])
        assert len(plays) == categories[0]["appearances"]


def check_year():
    last_year = submit_games("regular", [-365])
    exhibition = submit_games("exhibition", range(-2, 0))
    regular = submit_games("regular", range(DAYS))
    postseason = submit_games("postseason", range(DAYS, DAYS + 2))
    for season, lessons in [(2025, last_year), (2026, regular)]:
        call("PUT", "/seasons/2026", {"valued_by": season})
        worth = check_table(season, lessons)
        check_reports("exhibition", 2, exhibition, worth)
        check_reports("regular", DAYS, regular, worth)
        check_reports("postseason", 2, postseason, worth)
    call("PUT", "/seasons/2025", {"valued_by": 2026})
    timed("/seasons/2026/leaderboard?month=2026-04&pitcher_hand=left")
    timed("/games/1/plays")


def check_largest_request():
    empty = {"outs": 0, "runners": "empty"}
    play = {"batter_id": 1, "pitcher_id": 2, "pitcher_hand": "left", "before": empty,
            "after": empty, "runs": 1, "description": "\U0001f9e2" * 200}
    path = "/games/1/innings/99/top"
    assert call("PUT", path, {"plays": [play] * 100})["runs"] == 100
    assert call("PUT", f"{path}/plays/100", play)["runs"] == 100
    assert len(call("GET", path)["plays"]) == 100
    call("PUT", path, {"plays": [play] * 101}, status=[400])
    call("PUT", f"{path}/plays/101", play, status=[404])
    call("PUT", f"{path}/plays/1", {**play, "description": "\0"}, status=[400])


def wait_for(server):
    for _ in range(600):
        assert server.poll() is None, "the server stopped"
        try:
            return call("GET", "/teams")
        except ConnectionError:
            time.sleep(0.1)
    sys.exit("the server didn't start")


with open("server.log", "w") as log:
    server = subprocess.Popen(
        [os.environ["PROGRAM"]], env={**os.environ, "ADMIN_TOKEN": TOKEN}, stdout=log, stderr=log)
    try:
        wait_for(server)
        set_up_league()
        check_year()
        check_largest_request()
    finally:
        server.terminate()
        server.wait()
