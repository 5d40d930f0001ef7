// How much of a list a reader may have at once.
import server/owned

// A page has this many items, unless its `limit` asks for fewer.
pub const max_items = 200

// Reads `after` and `limit` from the query string, for a list that the database pages.
pub type Paging = owned.Wanted<max_items>

// The `limit` of a leaderboard, which can't use Paging because its `after` is a Bookmark.
pub type PageSize = Int where 1 <= it <= max_items
