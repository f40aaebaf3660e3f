// Crews enter the editions that their plant is to print, and close those that it won't finish.
import error
import json { Json }
import sql { Row }
import server/db { Tx }
import server/http { Created }
import server/row
import server/verbs { Verbs }
import ./access { Crew }
import ./editions { EditionView }
import ./planning
import ./press { Copies, EditionPages }
import ./wire { Day, Name }

pub fn add_routes(edit router: http.Router<Text>) {
  router.change("POST /plants/:plant/editions", add_edition)
  router.change("POST /plants/:plant/editions/:id/close", close_edition)
}

const default_spare_percent = 3
const max_editions_a_night = 200

type PrintOrder = Copies where it >= 1

data NewEdition is Json {
  night: Day,
  name: Name,
  pages: EditionPages,
  copies: PrintOrder,
  spare_copies: Copies?,
}

data NewWeb is Row { plant_id: Int, edition_id: Int, width_mm: Int, pages: Int, needed_mm: Int }

fn add_edition(crew: Crew, edit tx: Tx, new: NewEdition) -> Created<EditionView> {
  turn = crew.worker.wait_for_turn(edit tx)
  others = tx.all<Text>("""
    select name from {access.editions()}
    where plant_id = {turn.plant_id} and night = {new.night} and status <> 'closed'
    """)
  if others.has(new.name) {
    fail error.conflict("that night has an edition with that name", code: "name_taken")
  }

  if others.size >= max_editions_a_night {
    fail error.conflict("a night can have {max_editions_a_night} editions", code: "night_full")
  }

  spare = new.spare_copies else (new.copies * default_spare_percent).ceil_div(100)
  id = row.required(tx.execute_one<Int>("""
    insert into {access.editions_for(turn)} (plant_id, night, name, pages, copies, spare_copies, status)
    values ({turn.plant_id}, {new.night}, {new.name}, {new.pages}, {new.copies}, {spare}, 'scheduled')
    returning id
    """))
  webs = turn.press.web_widths(new.pages).map(width_mm => NewWeb {
    plant_id: turn.plant_id,
    edition_id: id,
    width_mm,
    pages: turn.press.pages_on_web(width_mm) else panic("the press runs its own webs"),
    needed_mm: turn.press.length_to_run(new.copies, spare, good: 0, spoiled: 0),
  })

  _ = tx.insert_all(access.webs_for(turn), webs)
  Created(editions.view(edit tx, turn.plant_id, id))
}

// This is for an edition that's canceled, or stopped before all of its copies were printed.
fn close_edition(crew: Crew, edit tx: Tx, id: Int) -> EditionView {
  turn = crew.worker.wait_for_turn(edit tx)
  _ = editions.find(edit tx, turn.plant_id, id)
  web_ids = editions.webs_of(edit tx, [id]).map(web => web.id)
  mounted = tx.all<Int>("select id from {access.current_mountings()} where web_id = any({web_ids})")
  if not mounted.is_empty() {
    fail error.conflict("dismount its reels first", code: "mounted")
  }

  editions.set_status(edit tx, turn, [id], :closed)
  planning.refresh(edit tx, turn)
  editions.view(edit tx, turn.plant_id, id)
}
