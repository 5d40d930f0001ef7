# Runs Above Expectation

This is an HTTP service that gives a baseball league a fairer measure of hitting than runs batted in. Scorers submit each play with the runners and outs before and after it. The service learns how many runs each situation is worth, and ranks batters by how much their plays improved those situations. Clubs read the leaderboards and splits, and the league's staff keep the names and accounts. Its data is in Postgres.

A *situation* is the runners and the outs. Its *expected runs* are the average that scored from there to the third out, over the complete half-innings of a season's regular games, and together they make the season's *table*. A play's *value* is the expected runs after it, minus those before it, plus the runs that scored. An *appearance* is a play that ends a batter's turn, and a batter's *runs above expectation* are the sum of their appearances' values. These figures have four decimal places, and follow each new or corrected play at once.

## Trying it

You need Stet, Postgres 14 or later, and curl 7.82 or later. Run all of this page's commands in one shell, from the project's folder. These build the service, start it at http://127.0.0.1:8080 on a development database, and wait until it answers. The example needs that database to be new, since it counts on ids that start at 1.

    export ADMIN_TOKEN=$(openssl rand -hex 16)
    stet run > server.log 2>&1 &
    curl -s --retry 300 --retry-delay 1 --retry-connrefused 127.0.0.1:8080/healthz; echo

Add two teams, a ballpark, a batter, a pitcher and a game.

    api() { route=$1; shift; curl -s "127.0.0.1:8080$route" -H "Authorization: Bearer $ADMIN_TOKEN" "$@"; echo; }
    api /teams --json '{"name": "Owls"}'
    api /teams --json '{"name": "Elks"}'
    api /ballparks --json '{"name": "North Field"}'
    api /players --json '{"name": "Ada Reyes"}'
    api /players --json '{"name": "Bo Tanaka"}'
    api /games --json '{"date": "2026-04-01", "ballpark_id": 1, "home_team_id": 2, "away_team_id": 1}'

Submit the top of the first inning, in which Ada hits a home run and then makes three outs.

    play() {  # its number, the outs before and after it, and its runs
      api /games/1/innings/1/top/plays/$1 -X PUT --json '{
        "batter_id": 1, "pitcher_id": 2, "pitcher_hand": "left", "runs": '$4',
        "before": {"outs": '$2', "runners": "empty"}, "after": {"outs": '$3', "runners": "empty"}}'
    }
    play 1 0 0 1; play 2 0 1 0; play 3 1 2 0; play 4 2 3 0

Then read the table, the leaderboard, Ada's split by month, and the plays behind it.

    api /seasons/2026/expectation
    api /seasons/2026/leaderboard
    api /seasons/2026/players/1/splits/month
    api '/seasons/2026/players/1/plays?month=2026-04'

Two plays began with nobody on or out, and one run followed them, so the table says that situation is worth 0.5000. Ada's home run is worth 1.0000, her first out -0.5000 and the others nothing. So the leaderboard ranks her 1, with 0.5000 in 4 appearances. When you've finished, `kill %1` stops the service.

## Routes

Every route takes a bearer token, except `GET /healthz`. A `club` reads, a `scorer` also keeps games and plays, and `staff` may do everything.

| Route | Role | What it does |
|-|-|-|
| `GET /seasons/:season/leaderboard` | club | Lists the ranked batters, and then the rest. Takes `stage`, the filters, `team_id` and `min_appearances` |
| `GET /seasons/:season/players/:id/splits/:by` | club | Gives a player's total and its parts, by `ballpark`, `month` or `pitcher_hand`. Each part has the path of its `plays`. Takes `stage` |
| `GET /seasons/:season/players/:id/plays` | club | Lists a player's appearances, with their values. Takes `stage` and the filters |
| `GET /seasons/:season/expectation` | club | Gives the season's own table: the 24 situations, each with its sample and its expected runs |
| `GET /games`, `GET /games/:id` | club | Gives games. The list takes `season`, `stage` and `team_id` |
| `GET /games/:id/plays` | club | Lists a game's plays, with their values |
| `GET /games/:id/innings/:inning/:half/plays/:number` | club | Gives one play, with its value |
| `GET /games/:id/innings/:inning/:half` | club | Gives a half-inning as it was submitted |
| `GET /teams`, `/ballparks`, `/players`, `/players/:id` | club | Gives ids and names |
| `POST /games`, `PUT` or `DELETE /games/:id` | scorer | Enters, corrects or removes a game |
| `PUT /games/:id/innings/:inning/:half/plays/:number` | scorer | Adds the next play, or corrects an earlier one |
| `PUT /games/:id/innings/:inning/:half` | scorer | Replaces a half-inning with `{"plays": […]}`. An empty list clears it |
| `POST /teams`, `PUT /teams/:id`, and the same for ballparks and players | staff | Adds or renames one |
| `GET` or `POST /accounts`, `POST /accounts/:id/token` | staff | Lists or adds accounts, or issues a token |
| `PUT /seasons/:season` | staff | Chooses the table that values the season, with `{"valued_by": 2025}` |

## For clubs

### Who has a rank

A batter has a rank on a leaderboard just when they meet three bars.

1. **They have 3.1 appearances for each of their team's games,** rounded to the nearest whole number, so 162 games take 502. On their line, `season_appearances` has to reach `required_appearances`. Both are for the whole stage, whatever the filters. If they've batted for several teams, all of those appearances count, and `team_games` is the most games that any of those teams has played.
2. **Their `appearances` reach your `min_appearances`,** if you give one. Those are the appearances within your filters, so this keeps a few lucky swings off the top of one month's or one ballpark's board. It's a whole number from 0 to 9999, and can only raise the bar.
3. **At least one of those appearances has a value.** One that starts or ends in a situation that the table lacks is `unvalued`. It adds no runs, though it counts toward the first two bars. So nobody has a rank while a season's table is empty.

Ranks go by the runs within your filters, and equal runs share one, as in 1, 2, 2, 4. Batters who miss a bar come last, with a null `rank`, and take nobody's place. `team_id` only hides the other teams' lines, so the ranks are still the league's.

Ada has four appearances at North Field, so the first of these ranks her, and the second doesn't.

    api '/seasons/2026/leaderboard?ballpark_id=1&min_appearances=4'
    api '/seasons/2026/leaderboard?ballpark_id=1&min_appearances=100'

### Reading reports

- **The filters** are `ballpark_id=1`, `month=2026-04` and `pitcher_hand=left`, and can be combined. An empty one, as in `month=`, filters nothing.
- **`stage`** is `regular`, `postseason` or `exhibition`, and any other word gets 400. Each stage is a competition of its own, with its own appearances, teams, games and ranks. If `stage` is missing or empty, a report is the regular season's, and the list of games has every stage.
- **Nothing that you ask for is ignored.** If a GET's query has a name that its route doesn't take, even with an empty value, it gets 400 with that name as the `field`. A GET with a body gets 400 too, since filters go in the query.
- **`valued_by`** is the season whose table gave the values. A leaderboard's page, a split, each valued play and the expectation table all have it. If staff choose another table while you're reading a list, its later pages name the new one.
- **A list** has up to 200 `items`, or as many as its `limit`, which can't be empty. If there's a `next`, pass it as `after` to get the following page.
- **A leaderboard's `next`** is good only for the board that it came from, so send the same season, `stage`, filters, `team_id` and `min_appearances` with every page. With any other, it gets 400 with `after` as the `field`. You may change `limit`, and the query's order, empty values and spelled-out defaults. If new plays have moved a batter onto or off the pages that you've read, the next one gets 409 `leaderboard_changed`, so start again.

## For scorers

### Games

- **A game** has a `date`, a ballpark and two teams, as in the example. A doubleheader's second game has `"number": 2`, and a game that isn't in the regular season has a `stage`.
- **If you leave out `number` or `stage`,** or send null, a new game is number 1 or regular, and a corrected one keeps what it has. Correcting a game's stage moves all of its plays at once.
- **A season is a calendar year,** so a postseason game in January belongs to the next season.

### Plays

- **A play** is as in the example. `:half` is `top` or `bottom`, and the away team bats in the top. `runners` is `empty`, `first`, `second`, `third`, `first_second`, `first_third`, `second_third` or `loaded`.
- **A play that can't have happened** gets 422, with a `code` and the reason. A half-inning starts with nobody out, each play starts where the last one ended, and nothing follows the third out. The batter and each runner end up on base, out or home, though any may be left out after the third out. No runner goes backward, a running play changes the runners or the outs, and nobody bats against themselves.
- **For a steal, a wild pitch** or another play that doesn't end the batter's turn, add `"kind": "running"`. A play whose `kind` is missing or null is `batting`.
- **Always give the `kind` when a runner makes the third out,** as when they're caught stealing. Without it, a new third out can't be told from a strikeout, so it gets 200, and the batter is charged with an appearance. The service can only notice that slip in a correction. A third out with no `kind` gets 422 `kind_needed`, and changes nothing, if its write replaces a running play that's either under the same number or the half-inning's third out.
- **A play may have a `description`.** A correction that leaves it out clears it.
- **Check the inning and the half.** Half-innings may come in any order, and aren't checked against each other. So one that's sent to the wrong inning or half counts until it's cleared.
- **Of two writes to a play or a half-inning, the later stands,** and nobody is told, so a late retry can undo a correction. To prevent that, send each write with an `idempotency-key` header that's new, such as a UUID, and retry with the same account, key, path and body. If the write was saved in the last day, the retry gets the first reply and changes nothing. If it wasn't, the retry counts as the later write. A correction needs a key of its own, or it gets 409 `key_reused`.

## For staff

### Accounts and names

Add an account for each club and scorer, and then issue its token, which is shown just once.

    api /accounts --json '{"name": "Owls front office", "role": "club"}'
    api /accounts/2/token -X POST

- **Issuing a token ends the account's last one,** and no others. So ending a member of staff's token leaves working those that they issued.
- **No two teams have the same name, and nor do two ballparks,** though players may. Case, spaces at either end and how an accent was typed don't make names different. But names that differ only by an invisible character, or by the spaces inside, count as different.

### A year

Only regular games feed a table, so the others can't change the official figures, and one table values all three stages. This goes on from the example, into 2027.

1. **Before spring, borrow last year's table,** since a new season's own starts empty, and would rank nobody. The choice is saved, and can be made before there are any games.

        api /seasons/2027 -X PUT --json '{"valued_by": 2026}'

   That gets 422 `empty_table`, and changes nothing, if 2026 has no complete half-inning in a regular game. It's always 2026's own table, even if 2026 is borrowing another, and it follows corrections to 2026's games. A play in a situation that it lacks is unvalued.
2. **In spring, have scorers enter games as exhibitions.** Their plays are submitted and checked like any others.

        api /games --json '{"date": "2027-03-01", "stage": "exhibition", "ballpark_id": 1, "home_team_id": 2, "away_team_id": 1}'
        api '/seasons/2027/leaderboard?stage=exhibition'

3. **From opening day, leave `stage` out.**

        api /games --json '{"date": "2027-04-01", "ballpark_id": 1, "home_team_id": 2, "away_team_id": 1}'
        api /seasons/2027/leaderboard

4. **Switch once the season's own table has enough plays.** The expectation route always shows that own table, and a play's `feeds_table` refers to it too. Choosing the season itself ends the borrowing, and revalues all of its plays, in every stage.

        api /seasons/2027/expectation
        api /seasons/2027 -X PUT --json '{"valued_by": 2027}'

5. **In the fall, have scorers enter games as postseason.** If one went in as regular, correct it.

        api /games --json '{"date": "2027-10-01", "ballpark_id": 1, "home_team_id": 2, "away_team_id": 1}'
        api /games/4 -X PUT --json '{"date": "2027-10-01", "stage": "postseason", "ballpark_id": 1, "home_team_id": 2, "away_team_id": 1}'
        api '/games?season=2027&stage=postseason'
        api '/seasons/2027/players/1/splits/ballpark?stage=postseason'

## For whoever runs it

`stet release` builds the service for production, where it needs `DATABASE_URL` as well as `ADMIN_TOKEN`. `HOST` and `PORT` say where it listens, and `HOSTS` lists the names that it answers to.

- **`ADMIN_TOKEN`** is the one token of account 1, which is staff. To end it, change the setting and restart. One with a newline, or with a space at either end, starts the server, and then gets 401. So does one with an accent, unless the client sends it as UTF-8, as curl does.
- **`GET /healthz`** doesn't check the database, so it says 200 even while that's down.
- **Restoring a backup brings back tokens that had been ended,** so replace them afterward.
- **Don't let another program write plays.** The database doesn't check a play's words, such as `top` or `first_third`. If one is misspelled, some reports get 500, and others give a wrong answer with no warning, such as a leaderboard that leaves the play out or has its batter on the other team. Replacing that half-inning can get 500 too, unless it's cleared first or every `kind` is given.
- **When you upgrade from a release without stages,** its games become regular. It would count every game as regular, so stop its copies before anyone enters another kind. It won't start again on the upgraded database.
- **A major league's season,** of 190,000 plays, takes about 100 seconds to submit and check on four cores, as slow/full_season.sh does. A leaderboard of it takes under a second, and the other reports a third of a second or less.

## What's proved, and what's only tested

**The calculations are proved,** for every input on which they finish:
- **Plays.** A half-inning passes its check just when it keeps the rules above on what can have happened. A play with no `kind` is refused just as described there, given the plays that its write replaces, and is otherwise batting. Every other field is taken as it was sent. The rows that are made for a half-inning have its plays, game, inning and half, and are numbered from 1.
- **Innings cut short.** With no third out, no play is given runs for the table to learn from. Otherwise each is given its own and those of every later play.
- **Values.** Expected runs are their sample's average, to the nearest ten-thousandth, and zero after the third out. A play's value is its change in those plus its runs, or none if the table lacks either situation. A play, a page of plays, a split or a leaderboard's page takes its values from the one table that its `valued_by` names. A play outside a regular game has `feeds_table` false.
- **Splits.** Each category has just its own appearances, runs and `unvalued`, and they add up exactly to the total, which counts each appearance once.
- **Ranks.** Each line has its own batter's figures and the `team_games` described above, and has a rank just when it meets the three bars. Ranks are the whole league's, more runs mean a better one, and equal runs share one. Given the same batters and totals, every minimum lists the same batters, with the same appearances and runs.
- **A leaderboard's pages.** While the record and the query stay the same, they're consecutive parts of one list in order of rank, which has each batter once. An `after` is refused unless it has its board's 64-bit digest.
- **Tokens.** Every route but `GET /healthz` asks for one, and each write calls the check of it again, in the transaction that saves it.

**The database checks, at each commit,** that a half-inning's plays keep the rules on what can have happened and are numbered with no gaps, that each has the right runs for the table, and that a game's stage is one of the three. It doesn't check a play's words. And the first release accepted runners who went backward, so such a play stays until a scorer corrects it.

**Everything else is only tested.** That includes most of the way to and from the calculations. For example, a split is proved to add up the appearances that it's given, but it's only tested that those are all of the player's, each with its right value and category, and that the reply shows the sums. So these are only tested:
- Reading a request, and refusing a GET's unknown name or body. That includes reading `min_appearances`, and using no higher bar than was asked for.
- Every query and write in SQL: which plays a write replaces, where it saves them, that a table leaves out innings cut short and other stages, and each batter's appearances, teams and games.
- That a season is valued by the table that staff chose, and that an empty one is refused.
- Which bases a name such as `first_third` stands for.
- That a `next` leads to the following page, that two queries have the same digest just when they mean the same, and that pages read while plays arrive have each batter once or get 409.
- Which tokens and roles are accepted, and that a token is never stored, logged or shown again.
- Unique names, corrections that leave out a field, retries, and callers who write at the same time.

Those tests compare random seasons with a plain model, try every play that can be written, and check the built server's answers with test/season.py. `stet prove --thorough` runs the proofs, and `stet test --thorough --scripts` runs the tests.
