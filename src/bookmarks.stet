// A leaderboard's `next`, which its reader sends back as `after`.
import json
import sha256
import ./boards { Board }
import ./standings { Standing }

// How far a reader has got: the number of lines that they've had, and digests of whose they were
// and of their board. Any play can reorder a leaderboard, so a number alone could skip one batter
// and repeat another.
pub data Bookmark { lines: Size, batters_digest: u64, board_digest: u64 }

pub Bookmark is Shown {
  fn text(self) -> Text { "{@lines}-{@batters_digest}-{@board_digest}" }
}

pub Bookmark is FromText {
  misfit = "must be the value of next from an earlier page"
  fn read(text: Str) -> Bookmark? {
    [lines, batters, board] = text.split('-').list() else return none
    Bookmark {
      lines: try Size.of(try lines.to_int()),
      batters_digest: try batters.to_u64(),
      board_digest: try board.to_u64(),
    }
  }
}

// The batters' order among themselves doesn't matter, since it can't affect the later pages.
pub fn Bookmark.below(standings: [Standing], board: Board) -> Bookmark {
  claim result.lines == standings.size and result.board_digest == digest_of_board(board)

  ids = standings.map(standing => standing.batter.player_id).sorted()
  Bookmark {
    lines: standings.size,
    batters_digest: digest_of("{ids}"),
    board_digest: digest_of_board(board),
  }
}

pub fn digest_of_board(board: Board) -> u64 { digest_of(json.encode(board)) }

fn digest_of(text: Str) -> u64 {
  sha256.sha256(text).be64(0) else panic("a digest has 32 bytes")
}
