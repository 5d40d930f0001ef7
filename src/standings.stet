// Makes a leaderboard's lines from a season's batters, their appearances and their teams' games.
// Each stage is a competition of its own, so a season here is just one stage of it.
import format { Flat }
import json { Json }
import sha256
import sql { Row }
import server/db { Page }
import ./baseball { Season, Stage }
import ./expectation { Runs }
import ./filters { Filter }
import ./ranking
import ./tally { Batch, Split, Tally }

pub data Batter is Row {
  player_id: Int,
  name: Text,
  team_id: Int,         // The team that they last batted for.
  team_ids: List<Int>,  // Every team that they have an appearance for in the season.
  season_appearances: Size,
} where team_ids.has(team_id)

// A game that has been played.
pub data Matchup is Row { home_team_id: Int, away_team_id: Int }

// `tally` has the appearances that pass a leaderboard's filter, such as one month's. The rest is
// for the whole stage, and `team_games` is the most that any of the batter's teams has played in
// it.
pub data Standing { batter: Batter, tally: Tally, team_games: Size }

pub fn Standing.runs(self) -> Runs { @tally.runs_above_expectation }

// Returns a standing for each batter who has an appearance among the batches.
pub fn gather(batters: [Batter], batches: [Batch<Int>], games: [Matchup]) -> List<Standing> {
  claim result.map(standing => standing.batter)
    == batters.filter(batter => batches.any(batch => batch.category == batter.player_id))
  claim every standing in result {
    tally.counts_just(standing.tally, standing.batter.player_id, batches)
      and is_most_games(standing.team_games, standing.batter.team_ids, games)
  }

  // Batting for a side that has played little never makes up for too few appearances with another.
  claim every standing in result {
    has_enough_for_games(standing) == every team_id in standing.batter.team_ids {
      10 * standing.batter.season_appearances + 5 > 31 * games_of(team_id, games)
    }
  }

  tallies = Split.of(batches).categories
  games_played = count_games(games)
  batters.filter(batter => tallies.has(batter.player_id)).map(batter => Standing {
    batter,
    tally: tallies[batter.player_id],
    team_games: batter.most_games(games_played),
  })
}

fn Batter.most_games(self, games_played: Map<Int, Size>) -> Size {
  counts = @team_ids.map(id => games_played.get(id) else panic("a team that has batted has played"))
  counts.max() else panic("a batter has a team")
}

spec fn games_of(team_id: Int, games: [Matchup]) -> Int {
  games.count(game => game.home_team_id == team_id)
    + games.count(game => game.away_team_id == team_id)
}

spec fn is_most_games(most: Int, team_ids: [Int], games: [Matchup]) -> Bool {
  team_ids.any(id => games_of(id, games) == most)
    and team_ids.all(id => games_of(id, games) <= most)
}

fn count_games(games: [Matchup]) -> Map<Int, Size> {
  claim every team_id: Int { (result.get(team_id) else 0) == games_of(team_id, games) }

  var counts = Map<Int, Size>()
  for at, game in games {
    invariant every team_id: Int {
      (counts.get(team_id) else 0) == games_of(team_id, games[..at])
    }

    counts.get_or_insert(game.home_team_id, 0) += 1
    counts.get_or_insert(game.away_team_id, 0) += 1
  }

  counts
}

// ## Lines

pub data Line {
  rank: Int?,
  player_id: Int,
  name: Text,
  team_id: Int,
  tally: Flat<Tally>,
  season_appearances: Int,
  team_games: Int,
  required_appearances: Int,
}

pub Line is Json { writes_null = true }

// Which leaderboard a reader is asking for. Its defaults are filled in, so that queries which mean
// the same have the same Board.
pub data Board is Json {
  season: Season,
  stage: Stage,
  filter: Filter,
  team_id: Int?,
  min_appearances: Int,
}

fn Board.digest(self) -> u64 { digest_of(json.encode(self)) }

fn digest_of(text: Str) -> u64 {
  sha256.sha256(text).be64(0) else panic("a digest has 32 bytes")
}

// How far a reader has got: the number of lines that they've had, and digests of whose they were
// and of their board. Any play can reorder a leaderboard, so a number alone could skip one batter
// and repeat another.
pub data Bookmark { lines: Size, batters: u64, board: u64 }

pub Bookmark is Shown {
  fn text(self) -> Text { "{@lines}-{@batters}-{@board}" }
}

pub Bookmark is FromText {
  misfit = "must be the value of next from an earlier page"
  fn read(text: Str) -> Bookmark? {
    [lines, batters, board] = text.split('-').list() else return none
    Bookmark {
      lines: try Size.of(try lines.to_int()),
      batters: try batters.to_u64(),
      board: try board.to_u64(),
    }
  }
}

// The batters' order among themselves doesn't matter, since it can't affect the later pages.
fn Bookmark.below(standings: [Standing], board: Board) -> Bookmark {
  claim result.lines == standings.size and result.board == board.digest()

  ids = standings.map(standing => standing.batter.player_id).sorted()
  Bookmark { lines: standings.size, batters: digest_of("{ids}"), board: board.digest() }
}

// A bookmark is `reordered` if the lines above it are no longer those of the batters that its
// reader has had.
pub type BadBookmark = from_another_board | reordered

// Returns up to `limit` lines. `team_id` only hides lines, so the ranks are the whole league's.
pub fn page(league: [Standing], board: Board, after: Bookmark?, limit: Size) -> Page<Line> {
  spec all = listed(league, board.min_appearances, board.team_id)
  spec skipped = after?.lines else 0
  claim fails == (after is some(mark) and mark != Bookmark.below(all.first_items(skipped), board))
  claim (fails BadBookmark.from_another_board)
    == (after is some(mark) and mark.board != board.digest())
  claim if succeeds { result.items.size == min(limit, all.size - skipped) }
  claim if succeeds {
    result.next
      == if skipped + limit < all.size {
        some(Bookmark.below(all[..skipped + limit], board).text())
      } else {
        none
      }
  }

  claim if succeeds {
    every at, line in result.items {
      shows(line, all[skipped + at], league, board.min_appearances)
    }
  }

  // Going down the page, a rank never gets better, and nobody who has one follows anyone who
  // hasn't.
  claim if succeeds {
    every below in 0..result.items.size {
      every above in 0..below {
        is_no_worse(result.items[above].rank, result.items[below].rank)
      }
    }
  }

  shown = listed(league, board.min_appearances, board.team_id)
  start = after?.lines else 0
  if after is some(mark) {
    current = Bookmark.below(shown.first_items(start), board)
    if mark.board != current.board { fail BadBookmark.from_another_board }
    if mark != current { fail BadBookmark.reordered }
  }

  end = min(start + limit, shown.size)
  Page {
    items: shown[start..end].map(standing => standing.line(league, board.min_appearances)),
    next: if end < shown.size { Bookmark.below(shown[..end], board).text() } else { none },
  }
}

// Every page is a part of this one list.
fn listed(league: [Standing], min_appearances: Int, team_id: Int?) -> List<Standing> {
  claim is_permutation(result, league.filter(standing => is_on(team_id, standing)))
  claim every below in 0..result.size {
    every above in 0..below { may_precede(result[above], result[below], min_appearances) }
  }

  league
    .filter(standing => team_id is none or team_id == standing.batter.team_id)
    .sorted_by(
      standing => (
        not ranking.is_qualified(standing, min_appearances),
        -standing.runs().units,
        standing.batter.player_id,
      )
    )
}

// A minimum never changes who is listed, or anybody's appearances or runs.
pub proof fn minimum_only_reorders(league: [Standing], team_id: Int?, one: Int, other: Int) {
  claim is_permutation(listed(league, one, team_id), listed(league, other, team_id))
}

fn Standing.line(self, league: [Standing], min_appearances: Int) -> Line {
  claim (result.rank is not none)
    == (result.season_appearances >= result.required_appearances
      and result.tally.value.appearances >= min_appearances
      and result.tally.value.unvalued < result.tally.value.appearances)

  Line {
    rank: ranking.rank_among(self, league, min_appearances),
    player_id: @batter.player_id,
    name: @batter.name,
    team_id: @batter.team_id,
    tally: Flat(@tally),
    season_appearances: @batter.season_appearances,
    team_games: @team_games,
    required_appearances: ranking.required_appearances(@team_games),
  }
}

// ## What the claims mean

spec fn is_on(team_id: Int?, standing: Standing) -> Bool {
  if team_id is some(id) { standing.batter.team_id == id } else { true }
}

pub spec fn has_enough_for_games(standing: Standing) -> Bool {
  10 * standing.batter.season_appearances + 5 > 31 * standing.team_games
}

spec fn shows(line: Line, standing: Standing, league: [Standing], min_appearances: Int) -> Bool {
  line.player_id == standing.batter.player_id
    and line.name == standing.batter.name
    and line.team_id == standing.batter.team_id
    and line.tally.value == standing.tally
    and line.season_appearances == standing.batter.season_appearances
    and line.team_games == standing.team_games
    and if line.rank is some(rank) {
      ranking.qualifies(standing, min_appearances)
        and rank == ranking.rank_in(league, standing, min_appearances)
    } else {
      not ranking.qualifies(standing, min_appearances)
    }
}

spec fn may_precede(above: Standing, below: Standing, min_appearances: Int) -> Bool {
  if ranking.qualifies(above, min_appearances) != ranking.qualifies(below, min_appearances) {
    return ranking.qualifies(above, min_appearances)
  }

  if ranking.units_of(above) != ranking.units_of(below) {
    return ranking.units_of(above) > ranking.units_of(below)
  }

  above.batter.player_id <= below.batter.player_id
}

spec fn is_no_worse(above: Int?, below: Int?) -> Bool {
  below_rank = below else return true
  above is some(rank) and rank <= below_rank
}
