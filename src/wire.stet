// What the requests of several routes have in common.
import time
import server/owned

pub type Name = Text where 1 <= it.char_count() <= 100

// Reads a list's `after` and `limit` from the query string.
pub type Paging = owned.Wanted<100>

// Postgres has no year 0, and reads other years only if they have four digits.
pub type Day = time.Date where 1_000 <= it.year <= 9_999
