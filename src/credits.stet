// The credit notes with which a mill pays its claims.
import error
import format
import json { Json }
import sql { Row }
import time { Date }
import server/db { Page, Tx }
import server/http { Created }
import server/row
import server/row_ids { Id }
import server/verbs { Verbs }
import ./access { Buyer, CreditNotes }
import ./claims
import ./terms { Money }
import ./wire { Day, Name, OfMill, Paging }

pub fn add_routes(edit router: http.Router<Text>) {
  router.read("GET /credits", list_notes)
  router.query("GET /credits/:id", show_note)
  router.with(http.Options { max_body: 2_000_000 }, group => {
    group.change("POST /credits", record_note)
  })
}

// A negative one records our refund, or mends a typing mistake.
type Credit = Money where it != 0, "can't be zero"

data Note is Json, Row {
  id: Id<CreditNotes>,
  mill_id: Int,
  reference: Text,
  dated: Date,
  total: Money,
}

data Line is Json, Row { delivery_id: Int, amount: Credit }
data StoredLine is Row { credit_note_id: Int, mill_id: Int, line: Line }
data NoteWithLines is Json { note: format.Flat<Note>, lines: List<Line> }

fn list_notes(buyer: Buyer, filter: OfMill, paging: Paging) -> Page<Note> {
  var rows = access.credit_notes(buyer)
  if filter.mill_id is some(id) { rows = rows.where("mill_id = {id}") }
  db.page<Note>(rows, "id desc", paging.page())
}

fn show_note(buyer: Buyer, edit tx: Tx, id: Int) -> NoteWithLines {
  note = tx.find<Note>(access.credit_notes(buyer), id)
    else fail error.not_found("there's no such credit note")
  lines = tx.all<Line>(
    "select * from {access.credit_lines(buyer)} where credit_note_id = {id} order by delivery_id"
  )
  NoteWithLines { note: format.Flat(note), lines }
}

type Lines = List<Line> where 1 <= it.size <= 1_000
data NewNote is Json { mill_id: Int, reference: Name, dated: Day, lines: Lines }

fn record_note(buyer: Buyer, edit tx: Tx, new: NewNote) -> Created<NoteWithLines> {
  lines = new.lines.sorted_by(line => line.delivery_id)
  ids = lines.map(line => line.delivery_id)
  error.check(Set.of(ids).size == ids.size, "each line needs a different delivery_id")

  turn = buyer.wait_for_mill(edit tx, new.mill_id)
  claims.require_of_mill(edit tx, buyer, turn.mill_id, ids)

  namesake =
    tx.one<Int>("select id from {access.credit_notes_for(turn)} where reference = {new.reference}")
  if namesake is not none {
    fail error.conflict("that mill has a credit note with that reference", code: "name_taken")
  }

  standings = claims.standings(edit tx, buyer, ids)
  for line in lines {
    standing = standings.get(line.delivery_id) else panic("the mill's lock keeps its claims listed")
    if not standing.takes_credit(line.amount) {
      fail error.conflict(
        "delivery {line.delivery_id} would be credited below zero, or more than was ever claimed",
        code: "too_much",
      )
    }
  }

  total: Money = lines.sum(line => line.amount)
  note = row.required(tx.execute_one<Note>("""
    insert into {access.credit_notes_for(turn)} (mill_id, reference, dated, total, line_count)
    values ({turn.mill_id}, {new.reference}, {new.dated}, {total}, {lines.size}) returning *
    """))
  rows =
    lines.map(line => StoredLine { credit_note_id: note.id.value, mill_id: turn.mill_id, line })
  _ = tx.insert_all(access.credit_lines_for(turn), rows)
  Created(NoteWithLines { note: format.Flat(note), lines })
}
