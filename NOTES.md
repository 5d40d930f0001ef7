# Notes

## Open questions
- **Should an empty `limit` mean the default?** `?limit=` gets 400, as it always has, since it isn't a filter. Every other name that a route takes may be empty.

## Rules that must always hold
1. An inning that was cut short before the third out never feeds the expectation table.
2. A play is worth the change that it made in expected runs, plus the runs that scored on it.
3. A player's appearances across the categories of a split add up exactly to their total, and so do their runs.
4. A batter has a rank only if they have enough appearances for the games of every team that they've batted for that season, and a better total never gets a worse rank.
5. A recorded inning hangs together: each play starts where the last one ended, no runner appears, vanishes or goes back a base, and no play is counted twice.
6. Only scorers and staff change the record, and only those with an account read it. Once a token has ended, no write begins for it, even if its request was already on the way.
7. A read that's answered with 200 has ignored none of the filters that it was given.

## Other rules
- A batter needs 3.1 appearances for each of their `team_games`, rounded to the nearest whole number, as in the major leagues. So 162 games take 502.
- A line's `team_games` is the most games played that season by any team that the batter has an appearance for in it, in whatever order, and even if the games came after they left. A team stops counting if a correction leaves them none for it. Their appearances for every team count.
- A game has been played once it has a play, even if it's still going on or was rained out. So a batter who only just qualifies loses their rank at their team's first play, before they've batted.
- A batter's `team_id`, on a line and as a filter, is the team that they last batted for in that season.
- A GET's unknown name is reported after 401 and 403, but ahead of a bad value or a 404 for what its path names. Names are compared exactly, once they're decoded. An empty name, as in `?=1`, gets 400 with no `field`. Writes and `/healthz` ignore their query.
- A filtered leaderboard ranks by the runs within the filter, but the whole season decides who qualifies, and the table is still the whole season's. A player with no appearance within the filter isn't listed.
- `team_id` only hides a leaderboard's other lines, so its ranks are still the league's.
- Each page of a list shows the record as it then is, so a leaderboard's earlier pages may have older runs and ranks. In a list of games or plays, a game that's given a new date or number between pages can be missed or repeated.
- Tied players share a rank, as in 1, 2, 2, 4, and are listed by id. Those with no rank are listed by their runs.
- A table learns from one season's plays, and a season is a calendar year.
- Nobody gets the credit for a steal or a wild pitch. Such a play feeds the table and has a value, but isn't an appearance.
- A situation that no complete inning has had yet has no known worth. An appearance that starts or ends there is counted, adds no runs, and is reported as `unvalued`. That holds even for a grand slam, and it still helps its batter to qualify.
- Plays in a half-inning that was cut short are still valued and credited. The last one is valued by the runners and outs that the scorer gave, even if it ended the game. So a walk-off is worth what it would be if the inning went on.
- If two scorers submit the same play or half-inning, the later one stands, and neither is told.
- A backward play that the first release saved stays, and is still valued and learned from. Any write to its half-inning gets 422 unless it leaves no such play. Nothing lists these plays.
- A half-inning may start with runners on. A game's half-innings may be submitted in any order, and aren't checked against each other.
- A scoresheet doesn't say which runner is which, so a play is accepted if there's any way for its runners to have made it.
- A running play has to change the runners or the outs, and nobody bats against themselves.
- Two teams have only one game with a given date and number. A game can't be removed while it has plays.
- No two teams have the same name, and nor do two ballparks. Players may. Case, spaces at either end and how an accent was typed don't make names different, though a pair that an earlier release saved stays until staff rename one.
- A game has at most 99 innings, and a half-inning 100 plays. A name has at most 100 characters, and a description 200.
