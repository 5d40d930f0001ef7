# Notes

## Open questions
None.

## Rules that must always hold
1. An inning that was cut short before the third out never feeds the expectation table.
2. A play is worth the change that it made in expected runs, plus the runs that scored on it.
3. A player's appearances across the categories of a split add up exactly to their total, and so do their runs.
4. A batter has a rank only if they have enough appearances for the games of every team that they've batted for in that stage of the season, and a better total never gets a worse rank.
5. A recorded inning hangs together: each play starts where the last one ended, no runner appears, vanishes or goes back a base, and no play is counted twice.
6. Only scorers and staff change the record, and only those with an account read it. Once a token has ended, no write begins for it, even if its request was already on the way.
7. A read that's answered with 200 has ignored none of the filters that it was given.
8. Entering, correcting or removing a postseason or exhibition game or its plays never changes a table, or any value, total or rank of a regular season, unless the game becomes regular.
9. Every value in a reply comes from the one table that its `valued_by` names. The expectation route values no play: it shows the season's own table, whichever its `valued_by` names.
10. Only staff choose the table that values a season.
11. A batter with fewer appearances on a board than its `min_appearances` never has a rank on it.
12. `min_appearances` never changes who is listed, or anybody's appearances or runs. It can raise the bar for a rank, and never lower it.
13. Leaving out `kind` never turns a saved running third out into an appearance.
14. A leaderboard's pages, followed by `next`, all belong to one board.
15. A batter with no valued appearance on a board never has a rank on it.
16. Leaving out `number` never renumbers a game.

## Other rules
- A game's `stage` is `regular`, `postseason` or `exhibition`. A game that doesn't say, or that was saved before there were stages, is regular. A correction that leaves `stage` out keeps it, and one that changes it moves all of the game's plays at once. A null `stage` counts as left out. Any other word, in a game or a query, gets 400.
- Each stage of a season is a competition of its own. Appearances, `season_appearances`, `team_id`, `team_games` and ranks come from its games alone, so where a rule below says which of those count in a season, it means in one stage.
- A leaderboard, a split and a player's plays are the regular season's if `stage` is missing or empty. The list of games then has every stage.
- A season is valued by its own table until staff choose another's. All of its plays, in every stage, are then valued by the table that the chosen season's regular games teach, even if that season is borrowing too. A situation that it lacks is unvalued.
- A season can be chosen only if it has a complete half-inning in a regular game, or is the season itself, which ends the borrowing. A choice stands if corrections later empty its table, though making it again then gets 422. A `valued_by` that isn't a year from 1 to 9999 gets 400.
- A season that borrows still learns its own table, which is the one that `feeds_table` refers to.
- A batter needs 3.1 appearances for each of their `team_games`, rounded to the nearest whole number, as in the major leagues. So 162 games take 502.
- A line's `team_games` is the most games played that season by any team that the batter has an appearance for in it, in whatever order, and even if the games came after they left. A team stops counting if a correction leaves them none for it. Their appearances for every team count.
- A game has been played once it has a play, even if it's still going on or was rained out. So a batter who only just qualifies loses their rank at their team's first play, before they've batted.
- A batter's `team_id`, on a line and as a filter, is the team that they last batted for in that season.
- A GET's unknown name is reported after 401 and 403, but ahead of a bad value or a 404 for what its path names. Names are compared exactly, once they're decoded. An empty name, as in `?=1`, gets 400 with no `field`. Writes and `/healthz` ignore their query.
- A GET's body is reported after an unknown name, but ahead of a bad value or a 404 for what its path names. Any byte makes a body, even a space, and one that's too large to read gets 400 too. One that comes in chunks, and has none, is empty. HEAD is treated as GET is.
- An empty `limit` gets 400, since it isn't a filter. Every other name that a route takes may be empty.
- A filtered leaderboard ranks by the runs within the filter, but the whole season decides who has enough appearances for their `team_games`, and the table is still the whole season's. A player with no appearance within the filter isn't listed.
- A leaderboard's `min_appearances` is a second bar for a rank, which a line's `appearances` have to reach. They're those within the stage and the filters, valued or not. It's a whole number from 0 to 9999, and 0 is the same as leaving it out or empty.
- `min_appearances` doesn't change a line's `required_appearances`, which is the bar for its `season_appearances`.
- For `next`, two boards differ if they ask for different things, even if they have the same lines, as with `min_appearances=0` and `1`. A board is still the same one after staff choose another table. A `next` from a release that didn't name its board gets 400.
- `team_id` only hides a leaderboard's other lines, so its ranks are still the league's.
- Each page of a list shows the record as it then is, so a leaderboard's earlier pages may have older runs and ranks, or another `valued_by`. In a list of games or plays, a game that's given a new date or number between pages can be missed or repeated.
- Tied players share a rank, as in 1, 2, 2, 4, and are listed by id. Those with no rank are listed by their runs, whichever bar they missed, and take no place from anybody else.
- A table learns from one season's regular games, and a season is a calendar year. Plays in other games are checked and valued in the same way, and have `feeds_table` false.
- Nobody gets the credit for a steal or a wild pitch. Such a play feeds the table as any other would, and has a value, but isn't an appearance.
- A situation that the table has no plays for has no known worth. An appearance that starts or ends there is counted, adds no runs, and is reported as `unvalued`. That holds even for a grand slam, and it still counts toward `required_appearances` and `min_appearances`.
- Plays in a half-inning that was cut short are still valued and credited. The last one is valued by the runners and outs that the scorer gave, even if it ended the game. So a walk-off is worth what it would be if the inning went on.
- A null `kind` counts as left out. A write of one play replaces only the play under its number, so that's the only one that can earn it `kind_needed`. That refusal comes ahead of any other 422.
- Only a third out needs a `kind`. A play that doesn't end the half-inning is batting without one, even if it replaces a running third out, and so is a third out that's sent after its half-inning was cleared.
- If two scorers submit the same play or half-inning, the later one stands, and neither is told.
- A backward play that the first release saved stays, and is still valued and learned from. Any write to its half-inning gets 422 unless it leaves no such play. Nothing lists these plays.
- A half-inning may start with runners on. A game's half-innings may be submitted in any order, and aren't checked against each other.
- A scoresheet doesn't say which runner is which, so a play is accepted if there's any way for its runners to have made it.
- A running play has to change the runners or the outs, and nobody bats against themselves.
- Two teams have only one game with a given date and number, whatever its stage. A null `number` counts as left out. A game can't be removed while it has plays.
- No two teams have the same name, and nor do two ballparks. Players may. Case, spaces at either end and how an accent was typed don't make names different, though a pair that an earlier release saved stays until staff rename one.
- A game has at most 99 innings, and a half-inning 100 plays. A name has at most 100 characters, and a description 200.
