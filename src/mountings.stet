// Crews record each reel that they put on a web, and what it had printed when it came off.
import error
import json { Json }
import sql { Row }
import server/db { Page, Tx }
import server/http { Created, SignedIn }
import server/row
import server/verbs { Verbs }
import ./access { Crew, Turn }
import ./editions
import ./ledger { Diameter, Run, Spoiled }
import ./planning
import ./plants
import ./press { Copies, Press }
import ./reels
import ./wire { Paging }

pub fn add_routes(edit router: http.Router<Text>) {
  router.query("GET /plants/:plant/mountings", list_mountings)
  router.change("POST /plants/:plant/mountings", mount)
  router.change("POST /plants/:plant/mountings/:id/dismount", dismount)
  router.change("PUT /plants/:plant/mountings/:id/counts", recount)
}

data Mounting is Json, Row {
  id: Int,
  reel_id: Int,
  web_id: Int,
  mounted_at: Moment,
  dismounted_at: Moment?,
  good_copies: Copies,
  spoiled: Spoiled,
}

fn Mounting.run(self, press: Press) -> Run {
  Run { cutoff_mm: press.cutoff_mm, good_copies: @good_copies, spoiled: @spoiled }
}

data Filter is http.Query { reel_id: Int?, web_id: Int?, on_press: Bool? }

fn list_mountings(
  _: SignedIn<Text>,
  edit tx: Tx,
  plant: Int,
  filter: Filter,
  paging: Paging,
) -> Page<Mounting> {
  _ = plants.find(edit tx, plant)
  var rows = access.mountings().where("plant_id = {plant}")
  if filter.reel_id is some(id) { rows = rows.where("reel_id = {id}") }
  if filter.web_id is some(id) { rows = rows.where("web_id = {id}") }
  if filter.on_press is some(wanted) { rows = rows.where("(dismounted_at is null) = {wanted}") }
  tx.page<Mounting>(rows, "id desc", paging.page())
}

data NewMounting is Json { reel_id: Int, web_id: Int }

// The reel needn't be one that was assigned. The plan follows what the crew really did.
fn mount(crew: Crew, edit tx: Tx, new: NewMounting) -> Created<Mounting> {
  turn = crew.worker.wait_for_turn(edit tx)
  reel = reels.find(edit tx, turn.plant_id, new.reel_id).reel
  web = editions.find_web(edit tx, turn.plant_id, new.web_id)
  status = editions.find(edit tx, turn.plant_id, web.edition_id).status
  if status is :closed {
    fail error.conflict("that edition is closed", code: "closed")
  }

  if reel.receipt.width_mm != web.width_mm {
    fail error.conflict("that web is {web.width_mm} mm wide", code: "wrong_width")
  }

  if reel.remaining_mm() == 0 { fail error.conflict("that reel is empty", code: "empty") }
  reels.require_off_press(edit tx, turn.plant_id, new.reel_id)
  mounting = tx.execute_one<Mounting>("""
    insert into {access.mountings_for(turn)} (plant_id, reel_id, web_id)
    values ({turn.plant_id}, {new.reel_id}, {new.web_id})
    on conflict (web_id) where dismounted_at is null do nothing returning *
    """)
    else fail error.conflict("that web already has a reel", code: "web_in_use")
  _ = reels.record(edit tx, turn, new.reel_id, :mounted)

  // An edition that goes on the press unplanned needs its reels now.
  planning.refresh(edit tx, turn, joining: if status is :scheduled { [web.edition_id] } else { [] })
  Created(mounting)
}

data Dismount is Json { diameter_mm: Diameter, good_copies: Copies, spoiled: Spoiled = Spoiled {} }

fn dismount(crew: Crew, edit tx: Tx, id: Int, report: Dismount) -> Mounting {
  turn = crew.worker.wait_for_turn(edit tx)
  mounting = find(edit tx, turn, id)
  if mounting.dismounted_at is not none {
    fail error.conflict("that reel has already come off", code: "dismounted")
  }

  run = Run {
    cutoff_mm: turn.press.cutoff_mm,
    good_copies: report.good_copies,
    spoiled: report.spoiled,
  }

  others = other_copies(edit tx, turn, mounting)
  _ = reels.record(edit tx, turn, mounting.reel_id, :dismounted(run, report.diameter_mm, others))
  save_counts(edit tx, turn, id, run)
}

data Counts is Json { good_copies: Copies, spoiled: Spoiled = Spoiled {} }

// Replaces the counts that were reported. A wrong diameter is put right by measuring the reel.
fn recount(crew: Crew, edit tx: Tx, id: Int, counts: Counts) -> Mounting {
  turn = crew.worker.wait_for_turn(edit tx)
  mounting = find(edit tx, turn, id)
  if mounting.dismounted_at is none {
    fail error.conflict("that reel is on the press", code: "mounted")
  }

  before = mounting.run(turn.press)
  after = Run { ..before, good_copies: counts.good_copies, spoiled: counts.spoiled }
  others = other_copies(edit tx, turn, mounting)
  reels.correct(edit tx, turn, mounting.reel_id, :recounted(before, after, others))
  save_counts(edit tx, turn, id, after)
}

fn find(edit tx: Tx, turn: Turn, id: Int) -> Mounting {
  tx.find<Mounting>(access.mountings_for(turn), id)
    else fail error.not_found("this plant has no such mounting")
}

// Returns the good and spoiled copies of all of a reel's mountings.
pub fn copies_from(edit tx: Tx, turn: Turn, reel_id: Int) -> Size {
  tx.all<Mounting>("select * from {access.mountings_for(turn)} where reel_id = {reel_id}")
    .sum(mounting => mounting.run(turn.press).copies())
}

fn other_copies(edit tx: Tx, turn: Turn, mounting: Mounting) -> Size {
  copies_from(edit tx, turn, mounting.reel_id) - mounting.run(turn.press).copies()
}

fn save_counts(edit tx: Tx, turn: Turn, id: Int, run: Run) -> Mounting {
  Spoiled { startup, reel_change, web_break, print_fault, paper_fault } = run.spoiled
  saved = row.required(tx.execute_one<Mounting>("""
    update {access.mountings_for(turn)}
    set dismounted_at = coalesce(dismounted_at, now()), good_copies = {run.good_copies},
      startup = {startup}, reel_change = {reel_change}, web_break = {web_break},
      print_fault = {print_fault}, paper_fault = {paper_fault}
    where id = {id} returning *
    """))
  on_web = tx.all<Mounting>("select * from {access.mountings()} where web_id = {saved.web_id}")
  good = on_web.sum(mounting => Int(mounting.good_copies))
  spoiled = on_web.sum(mounting => mounting.spoiled.total())
  planning.set_progress(edit tx, turn, saved.web_id, good, spoiled)
  saved
}
