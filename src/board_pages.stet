// Cuts a leaderboard into pages of lines.
import format { Flat }
import json { Json }
import server/db { Page }
import ./boards { Board }
import ./bookmarks { Bookmark }
import ./ranking
import ./standings { Standing }
import ./tally { Tally }

pub data Line {
  rank: Int?,
  player_id: Int,
  name: Text,
  team_id: Int,
  tally: Flat<Tally>,
  season_appearances: Int,
  team_games: Int,
  required_appearances: Int,
}

pub Line is Json { writes_null = true }

fn Line.of(standing: Standing, league: [Standing], min_appearances: Int) -> Line {
  claim (result.rank is not none)
    == (result.season_appearances >= result.required_appearances
      and result.tally.value.appearances >= min_appearances
      and result.tally.value.unvalued < result.tally.value.appearances)

  Line {
    rank: ranking.rank_among(standing, league, min_appearances),
    player_id: standing.batter.player_id,
    name: standing.batter.name,
    team_id: standing.batter.team_id,
    tally: Flat(standing.tally),
    season_appearances: standing.batter.season_appearances,
    team_games: standing.team_games,
    required_appearances: ranking.required_appearances(standing.team_games),
  }
}

// A bookmark is `reordered` if the lines above it are no longer those of the batters that its
// reader has had.
pub type BadBookmark = from_another_board | reordered

// Returns up to `limit` lines. `team_id` only hides lines, so the ranks are the whole league's.
pub fn page(league: [Standing], board: Board, after: Bookmark?, limit: Size) -> Page<Line> {
  spec all = boards.listed(league, board.min_appearances, board.team_id)
  spec skipped = after?.lines else 0
  claim fails == (after is some(mark) and mark != Bookmark.below(all.first_items(skipped), board))
  claim (fails BadBookmark.from_another_board)
    == (after is some(mark) and mark.board_digest != bookmarks.digest_of_board(board))
  claim if succeeds { result.items.size == min(limit, all.size - skipped) }
  claim if succeeds {
    result.next
      == if skipped + limit < all.size {
        some(Bookmark.below(all[..skipped + limit], board).text())
      } else {
        none
      }
  }

  claim if succeeds {
    every at, line in result.items {
      shows(line, all[skipped + at], league, board.min_appearances)
    }
  }

  // Going down the page, a rank never gets better, and nobody who has one follows anyone who
  // hasn't.
  claim if succeeds {
    every below in 0..result.items.size {
      every above in 0..below {
        is_no_worse(result.items[above].rank, result.items[below].rank)
      }
    }
  }

  shown = boards.listed(league, board.min_appearances, board.team_id)
  start = after?.lines else 0
  if after is some(mark) {
    current = Bookmark.below(shown.first_items(start), board)
    if mark.board_digest != current.board_digest { fail BadBookmark.from_another_board }
    if mark != current { fail BadBookmark.reordered }
  }

  end = min(start + limit, shown.size)
  Page {
    items: shown[start..end].map(standing => Line.of(standing, league, board.min_appearances)),
    next: if end < shown.size { Bookmark.below(shown[..end], board).text() } else { none },
  }
}

// ## What the claims mean

spec fn shows(line: Line, standing: Standing, league: [Standing], min_appearances: Int) -> Bool {
  line.player_id == standing.batter.player_id
    and line.name == standing.batter.name
    and line.team_id == standing.batter.team_id
    and line.tally.value == standing.tally
    and line.season_appearances == standing.batter.season_appearances
    and line.team_games == standing.team_games
    and if line.rank is some(rank) {
      ranking.qualifies(standing, min_appearances)
        and rank == ranking.rank_in(league, standing, min_appearances)
    } else {
      not ranking.qualifies(standing, min_appearances)
    }
}

spec fn is_no_worse(above: Int?, below: Int?) -> Bool {
  below_rank = below else return true
  above is some(rank) and rank <= below_rank
}
