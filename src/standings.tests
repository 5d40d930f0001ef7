import ./expectation { Runs }

fn batter(player_id: Int, team_id: Int, season_appearances: Size) -> Batter {
  Batter { player_id, name: "Player {player_id}", team_id, team_ids: [team_id], season_appearances }
}

fn worth(player_id: Int, runs: Runs) -> Batch<Int> { Batch { category: player_id, value: runs } }

// Team 1 has played twice, so its players need six appearances, and team 2's need three. Player 6
// has none in the category that's being shown.
fn league() -> List<Standing> {
  gather(
    [
      batter(5, 2, 3),
      batter(4, 1, 5),
      batter(3, 1, 6),
      batter(2, 2, 3),
      batter(1, 1, 6),
      batter(6, 2, 9),
    ],
    [worth(1, -1.0), worth(2, 0.5), worth(3, 0.25), worth(4, 9.0), worth(5, 2.0), worth(3, 0.25)],
    [Matchup { home_team_id: 1, away_team_id: 2 }, Matchup { home_team_id: 3, away_team_id: 1 }],
  )
}

// Returns each line's rank and player, as in "1:5", and then the lines before the next page.
fn summary(team_id: Int?, skipped: Size, limit: Size) -> Text {
  shown = page(league(), team_id, Bookmark.below(listed(league(), team_id)[..skipped]), limit)
  lines = shown.items.map(line => "{line.rank.map(rank => "{rank}") else "-"}:{line.player_id}")
  next = shown.next.map(text => Bookmark.read(text) else panic("`next` is a bookmark"))
  (lines + [next.map(mark => "{mark.lines}") else "end"]).join(" ")
}

test summary {
  none, 0, 5 => "1:5 2:2 2:3 4:1 -:4 end"
  none, 0, 2 => "1:5 2:2 2"
  none, 2, 2 => "2:3 4:1 4"
  none, 5, 2 => "end"
  1, 0, 5    => "2:3 4:1 -:4 end"
  1, 1, 1    => "4:1 2"
  3, 0, 5    => "end"
}
