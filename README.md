# Runs Above Expectation

An HTTP service on Postgres that learns how many runs each situation in a baseball game is worth, and ranks batters by how much their plays improved those situations.

A situation is the runners and the outs. Its *expected runs* are the average that scored from there to the third out, over the complete half-innings of a season's regular games. A play's *value* is the expected runs after it, minus those before it, plus the runs that scored. A batter's *runs above expectation* are the sum of their appearances' values. All of these have four decimal places, and follow each new or corrected play at once.

## Running it

Postgres 14 or later has to be installed. This builds the service, and runs it at http://127.0.0.1:8080 on a development database:

    export ADMIN_TOKEN=$(openssl rand -hex 16)
    stet run

`stet release` builds it for production, where it also needs `DATABASE_URL`. `HOST` and `PORT` say where it listens, and `HOSTS` lists the names that it answers to.

In another shell with the same `ADMIN_TOKEN`, enter a home run and three outs, and see the results:

    api() { path=$1; shift; curl -s "127.0.0.1:8080$path" -H "Authorization: Bearer $ADMIN_TOKEN" "$@"; echo; }
    api /teams --json '{"name": "Owls"}'
    api /teams --json '{"name": "Elks"}'
    api /ballparks --json '{"name": "North Field"}'
    api /players --json '{"name": "Ada Reyes"}'
    api /players --json '{"name": "Bo Tanaka"}'
    api /games --json '{"date": "2026-04-01", "ballpark_id": 1, "home_team_id": 1, "away_team_id": 2}'

    play() {  # its number, the outs before and after it, and its runs
      api /games/1/innings/1/top/plays/$1 -X PUT --json '{
        "batter_id": 1, "pitcher_id": 2, "pitcher_hand": "left", "runs": '$4',
        "before": {"outs": '$2', "runners": "empty"}, "after": {"outs": '$3', "runners": "empty"}}'
    }
    play 1 0 0 1; play 2 0 1 0; play 3 1 2 0; play 4 2 3 0

    api /seasons/2026/expectation
    api /seasons/2026/leaderboard
    api /seasons/2026/players/1/splits/month
    api '/seasons/2026/players/1/plays?month=2026-04'

    api /accounts --json '{"name": "Owls front office", "role": "club"}'
    api /accounts/2/token -X POST

To keep a few lucky swings off the top of a leaderboard, say how many appearances a rank takes. Ada has four at North Field, so the first of these ranks her, and the second lists her with a null `rank`:

    api '/seasons/2026/leaderboard?ballpark_id=1&min_appearances=4'
    api '/seasons/2026/leaderboard?ballpark_id=1&min_appearances=100'

## A year, for staff

A game's `stage` is `exhibition`, `regular` or `postseason`. Only regular games feed a table, so the others can't change the official figures. Each stage has its own leaderboard, splits and plays, and one table values all three. This goes on from the example above, into 2027.

1. **Before spring, borrow last year's table,** since a new season's own starts empty, and would rank nobody. The choice is saved, and can be made before there are any games.

        api /seasons/2027 -X PUT --json '{"valued_by": 2026}'

   That gets 422 `empty_table`, and changes nothing, if 2026 has no complete half-inning in a regular game. It's always 2026's own table, even if 2026 is borrowing another, and it follows corrections to 2026's games. A play in a situation that it lacks is unvalued.
2. **In spring, have scorers enter games as exhibitions.** Their plays are submitted and checked like any others.

        api /games --json '{"date": "2027-03-01", "stage": "exhibition", "ballpark_id": 1, "home_team_id": 1, "away_team_id": 2}'
        api '/seasons/2027/leaderboard?stage=exhibition'

3. **From opening day, leave `stage` out.** A game or a report that doesn't say is the regular season's.

        api /games --json '{"date": "2027-04-01", "ballpark_id": 1, "home_team_id": 1, "away_team_id": 2}'
        api /seasons/2027/leaderboard

4. **Switch once the season's own table has enough plays.** The expectation route always shows that own table, and a play's `feeds_table` refers to it too. Choosing the season itself ends the borrowing, and revalues all of its plays, in every stage.

        api /seasons/2027/expectation
        api /seasons/2027 -X PUT --json '{"valued_by": 2027}'

5. **In the fall, have scorers enter games as postseason.** If one went in as regular, correct it, which moves all of its plays at once. A correction that leaves `stage` out keeps it.

        api /games --json '{"date": "2027-10-01", "ballpark_id": 1, "home_team_id": 1, "away_team_id": 2}'
        api /games/4 -X PUT --json '{"date": "2027-10-01", "stage": "postseason", "ballpark_id": 1, "home_team_id": 1, "away_team_id": 2}'
        api '/games?season=2027&stage=postseason'
        api '/seasons/2027/players/1/splits/ballpark?stage=postseason'

A leaderboard's page, a split, each valued play and the expectation table have `valued_by`, the season whose table values the one that was asked about. If a choice is made while you're reading a list's pages, the later ones name the new table.

**Upgrading from a release without stages.** Its games become regular. It would count every game as regular, so stop its copies before anyone enters another kind. It won't start again on the upgraded database.

## Routes

Each takes a bearer token. A `club` reads, a `scorer` also keeps games and plays, and `staff` may do everything. `ADMIN_TOKEN` is the one token of account 1, which is staff. To end it, change the setting and restart. `GET /healthz` needs no token. It doesn't check the database, so it says 200 even while that's down.

| Route | Role | What it does |
|-|-|-|
| `GET /seasons/:season/expectation` | club | The season's own table: the 24 situations, each with its sample and its expected runs |
| `PUT /seasons/:season` | staff | Chooses the table that values the season, with `{"valued_by": 2025}` |
| `GET /seasons/:season/leaderboard` | club | Ranked batters, and then those who don't qualify, whose `rank` is null. Takes `stage`, the filters below, `team_id` and `min_appearances` |
| `GET /seasons/:season/players/:id/splits/:by` | club | A player's total and its parts, by `ballpark`, `month` or `pitcher_hand`. Each part has the path of its `plays`. Takes `stage` |
| `GET /seasons/:season/players/:id/plays` | club | A player's appearances, with their values. Takes `stage` and the filters below |
| `GET /games/:id/plays` | club | All of a game's plays, with their values |
| `GET /games/:id/innings/:inning/:half/plays/:number` | club | One play, with its value |
| `GET /games/:id/innings/:inning/:half` | club | A half-inning as it was submitted |
| `PUT /games/:id/innings/:inning/:half/plays/:number` | scorer | Adds the next play, or corrects an earlier one |
| `PUT /games/:id/innings/:inning/:half` | scorer | Replaces a half-inning with `{"plays": […]}`. An empty list clears it |
| `GET /games`, `GET /games/:id` | club | Games. The list takes `season`, `stage` and `team_id` |
| `POST /games`, `PUT` or `DELETE /games/:id` | scorer | Enters, corrects or removes a game. A doubleheader's second has `"number": 2`. With no `number`, a new game is number 1, and a corrected one keeps its own |
| `GET /teams`, `/ballparks`, `/players`, `/players/:id` | club | Ids and names |
| `POST /teams`, `PUT /teams/:id`, and the same for ballparks and players | staff | Adds or renames one |
| `GET` or `POST /accounts`, `POST /accounts/:id/token` | staff | Lists or adds accounts, or issues a token, which ends the account's last one |

- **Filters** are `ballpark_id=1`, `month=2026-04` and `pitcher_hand=left`, and can be combined. An empty one, as in `month=`, filters nothing. If a GET's query has a name that its route doesn't take, even with an empty value, it gets 400 with that name as the `field`. A split takes only `stage`, and the expectation table takes nothing.
- **A GET takes no body,** since filters go in the query. One that isn't empty gets 400, after any 401 or 403, on every route but `/healthz`.
- **`stage`** is `regular`, `postseason` or `exhibition`, and any other word gets 400. If it's missing or empty, a report is the regular season's, and the list of games has every stage.
- **`min_appearances`** is how many `appearances` a batter needs for a rank, within the leaderboard's stage and filters. It's a whole number from 0 to 9999, and asks for nothing if it's missing or empty. A batter still needs their `required_appearances` in the season too, so it can only raise the bar. Those who fall short are listed with the unranked, and take nobody's place.
- **A rank takes one valued appearance,** within the leaderboard's stage and filters. A batter whose `appearances` are all `unvalued` is listed with the unranked, and takes nobody's place. So nobody has a rank while a season's table is empty.
- **Lists** have up to 200 `items`, or `limit`, which can't be empty. If there's a `next`, pass it as `after`.
- **A leaderboard's `next`** is good only for the board that it came from, so send the same season, `stage`, filters, `team_id` and `min_appearances` with every page. With any other, it gets 400 with `after` as the `field`. `limit` may change, and so may the query's order, empty values and spelled-out defaults. If new plays have moved a batter onto or off the pages that you've already read, the next one gets 409 `leaderboard_changed`, so start again.
- **A play** is as in the example. `:half` is `top` or `bottom`, and `runners` is `empty`, `first`, `second`, `third`, `first_second`, `first_third`, `second_third` or `loaded`. It may have a `description`. For a steal, a wild pitch or another play that doesn't end the batter's turn, add `"kind": "running"`. A play with no `kind` is `batting`.
- **Scorers, always give the `kind` when a runner makes the third out,** as when they're caught stealing. Without it, a new third out can't be told from a strikeout, so it gets 200, and the batter is charged with an appearance. The service can only notice that slip in a correction: a third out with no `kind` gets 422 `kind_needed`, and changes nothing, if it would replace a running play: either the one that's saved under its number, or the half-inning's saved third out.
- **A play that can't have happened** gets 422, with a `code` and the reason.
- **Retries.** Of two writes to a play or a half-inning, the later stands, so a late retry can undo a correction. To prevent that, send each write with an `idempotency-key` header that's new, such as a UUID, and retry with the same account, key, path and body. If the write was saved in the last day, the retry gets the first reply and changes nothing. If it wasn't, the retry counts as the later write. A correction needs a key of its own, or it gets 409 `key_reused`.

## What's proved, and what's only tested

**Proved,** for every input on which the calculation finishes:
- **Which plays are accepted.** A half-inning passes the check of its plays just when all of this holds:
  - It starts with nobody out, each play starts where the last one ended, and nothing follows the third out.
  - The batter and each runner end up on base, out or home, though any may be left out after the third out.
  - Whoever ends up on a base can have got there without going backward.
  - A running play changes the runners or the outs, and nobody bats against themselves.
- **A play with no `kind`.** It's refused for that just when it's a third out, and among the plays that its write replaces, the one under its number or the third out is a running play. Otherwise it's batting. Every other field of a play is taken as it was sent. Finding the plays that a write replaces is only tested.
- **What's saved.** The rows that are made for a half-inning have its plays, game, inning and half, and are numbered from 1.
- **Innings cut short.** If there's no third out, no play is given runs for the table to learn from. Otherwise each is given its own runs and those of every later play. That the table then leaves out the plays with none is only tested.
- **Values.** Expected runs are their sample's average, to the nearest ten-thousandth, and zero after the third out. A play's value is its change in expected runs plus its runs. It has no value if the table lacks either situation.
- **One table for each reply.** A play, a page of plays, a split or a leaderboard's page takes values from one table alone, the one that its `valued_by` names. A play that isn't in a regular game has `feeds_table` false.
- **Splits.** Each category has just its own appearances, runs and `unvalued`. The categories add up exactly to the total, which counts each appearance once.
- **A leaderboard's lines.** Each has just its own batter's appearances and runs. Its `team_games` is the most games that any of that batter's teams has played.
- **Who has a rank.** A batter has one just when they meet three bars. Their `season_appearances` come to 3.1 for each of their `team_games`, rounded, their `appearances` reach `min_appearances`, and at least one of those has a value. No line of a reply has a rank if all of its `appearances` are `unvalued`.
- **Which rank.** It's taken among all in the league who have one, whichever team or page is shown. More runs always mean a better rank, and equal runs share one.
- **`min_appearances`.** No line of a reply has a rank with fewer appearances than its request asked for. Given the same batters and totals, every minimum lists the same ones, with the same appearances and runs.
- **A leaderboard's pages.** Lines come in order of rank, and then those with no rank. While the record and the rest of the query stay the same, the pages are consecutive parts of one list, which has each batter once. Each `next` has its board's 64-bit digest, and an `after` with any other is refused. That passing `next` as `after` leads to the following page, and that two queries have the same digest just when they mean the same, are only tested.
- **Tokens.** Every route but `GET /healthz` asks for one. Each write calls the check of its token again, in the transaction that saves it. What that check accepts is only tested.

The proofs cover the calculations, and most of the way to and from them is only tested: reading a request, finding and saving rows with SQL, handing those to a calculation, and copying its answer into the reply. So, for example, a split is proved to add up the appearances that it's given. That those are all of the player's, each with the right value, and that the reply shows the sums, is tested.

**Checked by the database at each commit,** whichever route or program writes:
- The saved plays of a half-inning hang together, as above, and are numbered from 1 with no gaps.
- A saved play has runs for the table just when its half-inning has a third out, and they're the runs that followed it. That's so in every stage, and the table's query leaves out the games that aren't regular.
- A game's stage is one of the three.

There are two exceptions. The first release accepted runners who went backward, and such a play stays until a scorer corrects it. And the database doesn't check a play's words, such as `top` or `first_third`. If another program misspells one, some reports get 500, and others give a wrong answer with no warning, such as a leaderboard that leaves the play out or has its batter on the other team.

**Only tested:**
- What the queries find: the table's samples, a player's appearances, the teams that they've batted for, the latest of those, and the games that have been played.
- The way to and from the proved code. That includes saving a play in the place that its path names, choosing an appearance's category, looking up its value, and showing the table, a split's sums and a leaderboard's pages. For this and the queries, two random seasons, with corrected games and plays, stages and borrowed tables, are compared with a plain model, and test/season.py checks the built server's answers.
- That `min_appearances` is read from the query and refused if it's out of range, that the queries find the same rows whatever it is, and that the bar used is no higher than the one that was asked for. The random seasons try it at and just above a batter's appearances.
- That a postseason or exhibition game changes no table and nothing in a regular season, and that each stage's reports count just its own games.
- That the table which values a season is the one that staff chose, that an empty one is refused, and that the choice survives a restart. A report that's read during a switch is all of one table.
- Which bases a name such as `first_third` stands for, and how many runners that is. Every play that can be written is compared with a model that moves one runner at a time, both in the service's check and in the database's.
- That a token signs in its own account, that the second look refuses one that has ended, that each role can do only what's listed above, and that a token is never stored, logged or shown again.
- That every GET but `/healthz` either uses a name in its query or refuses it, and refuses a body that isn't empty. The test finds the routes by itself.
- That no two teams or ballparks share a name, even if it's typed differently or sent twice at once.
- That a leaderboard whose pages are read while plays arrive has each batter once, or gets 409.
- That a write of one play or of a half-inning gets `kind_needed` just when it should, and then changes nothing. Random writes, with kinds given, null or left out, are compared with the same writes spelled out.
- That a correction which leaves out a game's `number` or `stage` keeps it, even while another scorer changes it.
- That a play counts once through retries and races, and that two scorers who write at once neither contradict each other nor lose a play.
- That a retry with its `idempotency-key` leaves a correction standing.

slow/full_season.sh submits a major league's season, of 190,000 plays, with a few exhibition and postseason games, and checks it under a borrowed table and its own. On four cores that takes about 100 seconds, nearly half of it for the database's checks. A leaderboard of it takes under a second, and the other reports a third of a second or less.
