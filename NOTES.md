# Notes

## Open questions
- Should a play with no `description` show it as null? The ticket on tidying up says so in its fourth case, but also that every answer stays as it was. A reply has always left the field out, and still does.

## Rules that must always hold
1. An inning that was cut short before the third out never feeds the expectation table.
2. A play is worth the change that it made in expected runs, plus the runs that scored on it.
3. A player's appearances across the categories of a split add up exactly to their total, and so do their runs.
4. A batter has a rank on a board only if they have enough appearances for the games of every team that they've batted for in that stage, and their appearances on the board reach its `min_appearances` and include a valued one. A better total never gets a worse rank. A minimum can only raise the bar, and never changes who is listed, or anybody's appearances or runs.
5. A recorded inning hangs together: each play starts where the last one ended, no runner appears, vanishes or goes back a base, and no play is counted twice.
6. Only those with an account read the record, only scorers and staff change it, and only staff choose the table that values a season. Once a token has ended, no write begins for it, even if its request was already on the way.
7. A read that's answered with 200 has ignored none of the filters that it was given, and a leaderboard's pages, followed by `next`, all belong to one board.
8. Entering, correcting or removing a postseason or exhibition game or its plays never changes a table, or any value, total or rank of a regular season, unless the game becomes regular.
9. Every value in a reply comes from the one table that its `valued_by` names. The expectation route values no play: it shows the season's own table, whichever its `valued_by` names.
10. Leaving out `kind` never turns a saved running third out into an appearance, and leaving out `number` never renumbers a game.

## Other rules

### Leaderboards
- A game has been played once it has a play, even if it's still going on or was rained out. So a batter who only just qualifies loses their rank at their team's first play, before they've batted.
- A team's games count toward a batter's `team_games` even if they came after the batter left, until a correction leaves the batter no appearance for that team in the stage.
- A batter's `team_id`, on a line and as a filter, is the team that they last batted for in the stage.
- A filtered leaderboard is valued by the whole season's table, and doesn't list a batter who has no appearance within the filter.
- Tied batters are listed by id. Those with no rank are listed by their runs, whichever bar they missed.
- For `next`, two boards differ if they ask for different things, even if they have the same lines, as with `min_appearances=0` and `1`. A minimum of 0 is the same as none. A `next` from a release that didn't name its board gets 400.

### Values and tables
- Nobody gets the credit for a steal or a wild pitch. Such a play feeds the table as any other would, and has a value, but isn't an appearance.
- Plays in a half-inning that was cut short are still valued and credited. The last one is valued by the runners and outs that the scorer gave, even if it ended the game. So a walk-off is worth what it would be if the inning went on.
- A choice of table stands if corrections later empty that table, though making it again then gets 422. A season can always be given its own. A `valued_by` that isn't a year from 1 to 9999 gets 400.

### Reads
- A GET is refused first for its token or role, then for an unknown name in its query, then for a body, and then for a bad value or with a 404 for what its path names. HEAD is treated as GET is.
- Names in a query are compared exactly, once they're decoded. An empty name, as in `?=1`, gets 400 with no `field`. Any name that a route takes, except `limit`, may have an empty value.
- Any byte makes a GET's body, even a space, and one that's too large to read gets 400 too. One that comes in chunks, and has none, is empty.
- Writes ignore their query, and `/healthz` ignores its query and its body.
- Each page of a list shows the record as it then is, so a leaderboard's earlier pages may have older runs and ranks. In a list of games or plays, a game that's given a new date or number between pages can be missed or repeated.

### Writes
- A write of one play replaces only the play under its number, so that's the only one that can earn it `kind_needed`. That refusal comes ahead of any other 422.
- A play that doesn't end the half-inning is batting without a `kind`, even if it replaces a running third out, and so is a third out that's sent after its half-inning was cleared.
- A half-inning may start with runners on.
- A scoresheet doesn't say which runner is which, so a play is accepted if there's any way for its runners to have made it.
- A backward play that the first release saved is still valued and learned from. Any write to its half-inning gets 422 unless it leaves no such play. Nothing lists these plays.
- Two teams have only one game with a given date and number, whatever its stage. A game can't be removed while it has plays.
- Two teams or ballparks that an earlier release saved under names that now count as the same keep them until staff rename one.
- A game's `number` is at most 9, and it has at most 99 innings. A half-inning has at most 100 plays. A name has at most 100 characters, and a description 200.
