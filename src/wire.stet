// What the requests of several routes have in common.
import sql
import time
import server/http
import server/owned

// One that's searched for may be blank, since older records can have those.
pub type SoughtName = Text where 1 <= it.char_count() <= 100

// A label, a name or a reference for a new record.
pub type Name = SoughtName where not it.is_blank(), "can't be blank"

// Reads a list's `after` and `limit` from the query string.
pub type Paging = owned.Wanted<100>

// Postgres has no year 0, and reads other years only if they have four digits.
pub type Day = time.Date where 1_000 <= it.year <= 9_999

// Chooses the deliveries that a report covers, by where and when they were received.
pub data Scope is http.Query { plant_id: Int?, mill_id: Int?, from: Day?, to: Day? }

// The rows need a `plant_id`, a `mill_id` and a `received_on`. Both of the scope's days are
// included.
pub fn Scope.narrow<T: sql.Named>(self, take rows: sql.Rows<T>) -> sql.Rows<T> {
  if @plant_id is some(id) { rows = rows.where("plant_id = {id}") }
  if @mill_id is some(id) { rows = rows.where("mill_id = {id}") }
  if @from is some(day) { rows = rows.where("received_on >= {day}") }
  if @to is some(day) { rows = rows.where("received_on <= {day}") }
  rows
}

// Chooses whose letters or credit notes are listed.
pub data OfMill is http.Query { mill_id: Int? }
