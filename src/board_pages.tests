import ./expectation { Runs }
import ./filters { Filter }
import ./standings { Batter, Matchup }
import ./tally { Batch }

fn batter(player_id: Int, team_id: Int, season_appearances: Size) -> Batter {
  Batter { player_id, name: "Player {player_id}", team_id, team_ids: [team_id], season_appearances }
}

fn worth(player_id: Int, runs: Runs) -> Batch<Int> { Batch { category: player_id, value: runs } }

// Team 1 has played twice, so its players need six appearances, and team 2's need three. Player 6
// has none in the category that's being shown, player 3 has two, and the others have one.
fn league() -> List<Standing> {
  standings.gather(
    [
      batter(5, 2, 3),
      batter(4, 1, 5),
      batter(3, 1, 6),
      batter(2, 2, 3),
      batter(1, 1, 6),
      batter(6, 2, 9),
    ],
    [worth(1, -1.0), worth(2, 0.5), worth(3, 0.25), worth(4, 9.0), worth(5, 2.0), worth(3, 0.25)],
    [Matchup { home_team_id: 1, away_team_id: 2 }, Matchup { home_team_id: 3, away_team_id: 1 }],
  )
}

// Returns each line's rank and player, as in "1:5", and then the lines before the next page.
fn summary(min_appearances: Int, team_id: Int?, skipped: Size, limit: Size) -> Text {
  board = Board { season: 2026, stage: :regular, filter: Filter {}, team_id, min_appearances }
  after = Bookmark.below(boards.listed(league(), min_appearances, team_id)[..skipped], board)
  shown = page(league(), board, after, limit)
  lines = shown.items.map(line => "{line.rank.map(rank => "{rank}") else "-"}:{line.player_id}")
  next = shown.next.map(text => Bookmark.read(text) else panic("`next` is a bookmark"))
  (lines + [next.map(mark => "{mark.lines}") else "end"]).join(" ")
}

test summary {
  0, none, 0, 5 => "1:5 2:2 2:3 4:1 -:4 end"
  0, none, 0, 2 => "1:5 2:2 2"
  0, none, 2, 2 => "2:3 4:1 4"
  0, none, 5, 2 => "end"
  0, 1, 0, 5    => "2:3 4:1 -:4 end"
  0, 1, 1, 1    => "4:1 2"
  0, 3, 0, 5    => "end"
  1, none, 0, 5 => "1:5 2:2 2:3 4:1 -:4 end"
  2, none, 0, 5 => "1:3 -:4 -:5 -:2 -:1 end"
  2, 1, 1, 1    => "-:4 2"
  3, none, 0, 5 => "-:4 -:5 -:2 -:3 -:1 end"
}
