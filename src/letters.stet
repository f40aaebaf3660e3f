// The letters in which purchasing asks a mill for its claims, and corrects what it asked before.
import error
import format
import json { Json }
import sql { Row }
import time { Date }
import server/db { Page, Tx }
import server/http { Created }
import server/row
import server/row_ids { Id }
import server/verbs { Verbs }
import ./access { Buyer, Letters }
import ./claims { Figures }
import ./terms { Money }
import ./wire { Day, Name, OfMill, Paging }

pub fn add_routes(edit router: http.Router<Text>) {
  router.read("GET /letters", list_letters)
  router.query("GET /letters/:id", show_letter)
  router.change("POST /letters", send)
}

data Letter is Json, Row {
  id: Id<Letters>,
  mill_id: Int,
  reference: Text,
  dated: Date,
  total: Money,
}

data Line is Json, Row { figures: format.Flat<Figures>, change: Money }
data StoredLine is Row { letter_id: Int, line: Line }

data LetterWithLines is Json { letter: format.Flat<Letter>, lines: List<Line> }

// The lines are part of their letter, and outlast their deliveries.
LetterWithLines is row_ids.Searchable { skip lines }

fn list_letters(buyer: Buyer, filter: OfMill, paging: Paging) -> Page<Letter> {
  var rows = access.letters(buyer)
  if filter.mill_id is some(id) { rows = rows.where("mill_id = {id}") }
  db.page<Letter>(rows, "id desc", paging.page())
}

fn show_letter(buyer: Buyer, edit tx: Tx, id: Int) -> LetterWithLines {
  letter =
    tx.find<Letter>(access.letters(buyer), id) else fail error.not_found("there's no such letter")
  lines = tx.all<Line>(
    "select * from {access.letter_lines(buyer)} where letter_id = {id} order by delivery_id"
  )
  LetterWithLines { letter: format.Flat(letter), lines }
}

type DeliveryIds = List<Int> where it.size <= 1_000
data NewLetter is Json { mill_id: Int, reference: Name, dated: Day, delivery_ids: DeliveryIds? }

fn send(buyer: Buyer, edit tx: Tx, new: NewLetter) -> Created<LetterWithLines> {
  turn = buyer.wait_for_mill(edit tx, new.mill_id)
  if new.delivery_ids is some(ids) { claims.require_of_mill(edit tx, buyer, turn.mill_id, ids) }

  namesake =
    tx.one<Int>("select id from {access.letters_for(turn)} where reference = {new.reference}")
  if namesake is not none {
    fail error.conflict("that mill has a letter with that reference", code: "name_taken")
  }

  lines = draw_up(edit tx, buyer, turn.mill_id, new.delivery_ids.map(ids => Set.of(ids)))
  if lines.is_empty() {
    fail error.conflict("there's no claim to raise or correct", code: "nothing_to_send")
  }

  total = lines.sum(line => line.change)
  letter = row.required(tx.execute_one<Letter>("""
    insert into {access.letters_for(turn)} (mill_id, reference, dated, total, line_count)
    values ({turn.mill_id}, {new.reference}, {new.dated}, {total}, {lines.size}) returning *
    """))
  for batch in lines.chunks(claims.batch_size) {
    rows = batch.map(line => StoredLine { letter_id: letter.id.value, line })
    _ = tx.insert_all(access.letter_lines_for(turn), rows)
  }

  Created(LetterWithLines { letter: format.Flat(letter), lines })
}

// Every one of the mill's claims is looked at, since one that has fallen is corrected even if it
// wasn't named.
fn draw_up(edit tx: Tx, buyer: Buyer, mill_id: Int, named: Set<Int>?) -> List<Line> {
  var lines = List<Line>()
  for ids in claims.of_mill(edit tx, buyer, mill_id).chunks(claims.batch_size) {
    for each in claims.read(edit tx, buyer, ids) {
      is_chosen = named?.has(each.delivery_id) else true
      change = each.standing.change(is_chosen) else continue
      lines.push(Line { figures: format.Flat(each.figures), change })
    }
  }

  lines
}
