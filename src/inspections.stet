// What's found on a reel while it's off the press: torn wrapping, its diameter, or that it's spent.
import error
import json { Json }
import server/db { Tx }
import server/http
import server/verbs { Verbs }
import ./access { Turn, Worker }
import ./ledger { Cause, Diameter, Event }
import ./mountings
import ./planning
import ./reels { ReelView }

pub fn add_routes(edit router: http.Router<Text>) {
  router.change("POST /plants/:plant/reels/:id/damage", record_damage)
  router.change("POST /plants/:plant/reels/:id/measurement", record_measurement)
  router.change("POST /plants/:plant/reels/:id/scrap", scrap)
  router.change("DELETE /plants/:plant/reels/:id/transit-damage", withdraw_transit_damage)
}

// The diameter is the reel's once the spoiled layers are off, and the same as before if none were.
pub data DamageReport is Json { cause: Cause, diameter_mm: Diameter }
data Measurement is Json { diameter_mm: Diameter }

fn record_damage(worker: Worker, edit tx: Tx, id: Int, found: DamageReport) -> ReelView {
  turn = worker.wait_for_turn(edit tx)
  record(edit tx, turn, id, :stripped(found.cause, found.diameter_mm))
}

fn record_measurement(worker: Worker, edit tx: Tx, id: Int, found: Measurement) -> ReelView {
  turn = worker.wait_for_turn(edit tx)
  copies = mountings.copies_from(edit tx, turn, id)
  record(edit tx, turn, id, :measured(found.diameter_mm, turn.press.cutoff_mm, copies))
}

fn scrap(worker: Worker, edit tx: Tx, id: Int) -> ReelView {
  turn = worker.wait_for_turn(edit tx)
  record(edit tx, turn, id, :scrapped)
}

fn withdraw_transit_damage(worker: Worker, edit tx: Tx, id: Int) {
  turn = worker.wait_for_turn(edit tx)
  grams = ledger.total_g(reels.entries_of(edit tx, turn.plant_id, id), :transit_damage)
  if grams == 0 { fail error.not_found("that reel has no transit damage") }
  reels.correct(edit tx, turn, id, :not_transit(grams))
}

fn record(edit tx: Tx, turn: Turn, id: Int, event: Event) -> ReelView {
  // Paper that has run since the reel was mounted would be taken for damage or a loss.
  reels.require_off_press(edit tx, turn.plant_id, id)
  stored = reels.record(edit tx, turn, id, event)
  planning.refresh(edit tx, turn)
  stored.view(turn.press)
}
