# Reviews

Each review describes the program at its own commit. The owner has since decided on every case. These were mended: 1 and 7 of the review at 9e51b65, 2 and 3 of the one at 20f3bf5, and the ranks in the fourth of each. The rest stay as they are.

## 2027-01-07, at 9e51b65

**No bug was found.** This review looked where the one below didn't.

### For the owner to decide
Each of these was seen, and could hurt a user. None is in the list below, which still stands.

1. **A caught stealing that ends an inning is charged to the batter if `kind` is left out.** Send a `running` play from two outs and `first` to three outs and `empty`. Then correct it to add a `description`, without `kind`. That gets 200, and the batter now has an appearance. With nobody out, the same slip gets 422.
2. **Restoring a backup brings back tokens that were ended.** Take a `pg_dump`, replace a scorer's token, and restore. The ended token can write again, and its replacement gets 401. README.md says nothing of backups. The step in `stet doc SQL-OPERATIONS.backups` doesn't help, since this database has no `st_origin`.
3. **Ending a member of staff's token doesn't end the tokens that they issued.** They issue one for a scorer's account, and then their own is replaced. The one that they issued still writes, and `GET /accounts` doesn't show who issued it or when.
4. **A postseason that runs into January belongs to the next season.** A postseason game on 2027-01-05 is missing from 2026's postseason. Unless 2027 has borrowed a table, its board there ranks a batter with two home runs and one with none both 1, with 0.0000.
5. **A half-inning that's sent again to another inning counts twice.** The top of the 1st was also sent as the top of the 11th, in a game with no 3rd to 10th. That got 200, and its batter went from 4 appearances to 8.
6. **A copy from before stages gives wrong ranks for as long as it's left running.** README.md says to stop it, but nothing enforces that. After one exhibition half-inning was entered through the new copy, the old one ranked its batter first in the regular season.
7. **A filter in a GET's body is ignored.** The leaderboard with `{"min_appearances": 100}` as its body gets 200, and ranks a batter who has 8. README.md puts filters in the query, but rule 7 in NOTES.md speaks of any that a read "was given".
8. **An `ADMIN_TOKEN` that ends in a newline locks the admin out,** as one that's read from a file might. The server starts, and the token gets 401.

### What was tried
All of it was on built servers and Postgres 15.
- **Upgrades** from five earlier releases (8253476, 812b4c2, 9353b59, 60aee37 and 9930b74). Each kept serving reads and writes while two new copies started at once. Its reports then matched those of a new database, and its accounts' tokens and idempotency keys still worked. A token that had been issued for the admin was ended, and the four releases without stages wouldn't start again.
- **Backward plays** that the first release saved survived an upgrade and a restore, and could be corrected.
- **Backups** in both of `pg_dump`'s usual formats gave the same reports once restored, and the database's checks still held.
- **Answers after corrections:** 6,000 random writes, with steals, double plays, doubleheaders, borrowed tables, and games that were removed or moved between years, stages and teams. At 2,004 points, a leaderboard's pages, a split and its links matched a separate model.
- **A database that's down, silent or locked:** every write got 503 within 30 seconds, none was saved late, and a good token never got 401.
- **Live scoring:** 15 and 60 scorers, with their own tokens and a key for each play, on two copies. Every write succeeded at the first try. Expired keys were removed.
- **Input:** about 90 odd bodies, paths, headers and names, and a body that was cut off. No malformed body cleared a half-inning. Every command in README.md's examples gave what it says.
- **Size:** a major league's reports took at most 1.3 seconds with Postgres's statistics stale or missing. A leaderboard of 667,000 plays took about 3 seconds, for 120 teams or 300, and 16 at once all succeeded. One of 1.6 million plays and 15,000 players took 8 seconds. Of ten of those at once, four got 504 and one got 500.

Not tried: another version of Postgres, a pooler, or a failover.

## 2027-01-07, at 20f3bf5

**No bug was found through the service's routes.**

### For the owner to decide
Each of these was seen, and could hurt a user. All but the third and the last follow a rule in NOTES.md or README.md. A *turn* is as in TICKET.md: some home runs and then three outs, by one batter.

1. **A batter who reaches `min_appearances` can still have no rank.** Ada has 5 appearances, and her team has played 2 games. With `min_appearances=5` her rank is null, since the games take 6. The ticket says "exactly that many is enough", and SPEC.md gives her no rank. This is the open question in NOTES.md.
2. **A later page can rank a batter who is under the minimum, if its request leaves that out.** After the ticket's case 1, get `min_appearances=8&limit=2`, and pass its `next` with only `limit=2`. The answer is 200, and ranks Ada and Dee 3 on 7 appearances.
3. **A correction that leaves out `number` makes a doubleheader's second game its first,** though one that leaves out `stage` keeps it. Send such a game the correction in step 5 of README.md's year. If the first game has been entered, that gets 409 "it already exists". If not, it gets 200, and the game is now number 1. Neither file says so.
4. **A correction can empty a borrowed table, and nobody is told.** One season borrows another's table, and the lender's only game is corrected to an exhibition. The borrower's leaderboard still gives ranks, but every appearance is unvalued, and every total is 0.0000.
5. **A half-inning that's sent to the wrong half moves its batters to the other team.** A turn by Ada, of the visiting Owls, is accepted as the bottom of an inning. If that's her latest, `team_id=1` no longer lists her, even if that game's other half has her too.
6. **A list of plays can miss some with no warning.** Ada has 9 plays in three games. After a first page of 3, her last game is corrected to an earlier date. The pages end with 6 plays, where a leaderboard would have said to start again.
7. **Some good plays earn nothing, or less.** A grand slam from a situation that the table lacks adds no runs. On a full season's table, a sacrifice fly that wins the game with the bases loaded and nobody out is worth -0.1854.
8. **A rank can go before its batter has had a chance.** Ada is ranked on 9 appearances in 3 games. The other side's first out in game 4 takes her rank away.
9. **A late write undoes a correction** if it has no `idempotency-key`, or comes from another scorer. Nobody is told.
10. **Two teams can have names that look the same.** `Owls` is accepted again with a zero-width space after it, and so is `Red Sox` with a no-break space in the middle.
11. **A word that another program misspells in the database can give a wrong answer.** README.md said that the reports would get 500, and some do. But after `update play set half = 'Top'`, the leaderboard gets 200, and puts the batter on the home team. A `pitcher_hand` of `Left` drops plays from `pitcher_hand=left`, and a `kind` of `Batting` on a third out drops that appearance from the leaderboard and the splits. No route can save such a word.

### What was tried
All of it was on the built server and Postgres 15.
- **Input:** about 60 odd queries, with repeated, encoded, empty and huge values and made-up bookmarks. Dates in the years 1, 999, 1582 and 9999, with their splits' links. Unknown, null and repeated fields in bodies, and odd names.
- **Callers:** no token, a false one, an ended one and each role, on 11 routes. An `idempotency-key` repeated with another body, path, account or token, and 20 times at once.
- **Races:** 20 callers adding one name or one game, a game removed as its plays arrive, and 30 scorers sending single plays.
- **Failures:** two copies on one database, with one killed three times and all connections cut, while 10 scorers wrote and retried. All 2,950 plays counted once.
- **Answers:** a season of 189,000 appearances, with steals, innings cut short and batters on two teams. Four leaderboards, with filters and minimums, matched a separate model on every page.
- **Size:** with 13 such seasons stored, and a 14th entered, no report took more than about a second. One game of 198 half-innings, each with 100 plays and the longest descriptions, was saved and paged in full. While 30 callers asked for a season's leaderboard without pause, writes all succeeded, but 15 games that take 5 seconds beside 4 such callers took over a minute.
- **The database's own checks:** five direct edits that break a half-inning were all refused.

Not tried: upgrading from an earlier release, and the backward plays that the first one may have saved.
