// The editions that a plant prints. Each runs on one or more webs at once, and every web puts its
// pages in every copy.
import error
import format
import json { Json }
import sql { Row }
import time { Date }
import server/db { Page, Tx }
import server/http { SignedIn }
import server/row_ids { Id }
import server/verbs { Verbs }
import ./access { Editions, Reels, Turn }
import ./allocation { Shortage }
import ./paper { Length }
import ./plants
import ./press { Copies }
import ./wire { Day, Paging }

pub fn add_routes(edit router: http.Router<Text>) {
  router.query("GET /plants/:plant/editions", list_editions)
  router.query("GET /plants/:plant/editions/:id", show_edition)
}

pub type Status =
  | scheduled  // No reels have been asked for yet.
  | assigned   // Its reels are enough for all that it has left to print.
  | short      // It holds no reels, since enough couldn't be found.
  | printed
  | closed

pub Status is Json
pub Status is Row

pub data Edition is Json, Row {
  id: Id<Editions>,
  night: Date,
  name: Text,
  pages: Int,
  copies: Copies,
  spare_copies: Copies,
  status: Status,
}

pub data Web is Json, Row {
  id: Int,
  edition_id: Int,
  width_mm: Int,
  pages: Int,
  good_copies: Int,
  needed_mm: Length,
}

pub fn find(edit tx: Tx, plant_id: Int, id: Int) -> Edition {
  tx.find<Edition>(access.editions().where("plant_id = {plant_id}"), id)
    else fail error.not_found("this plant has no such edition")
}

pub fn find_web(edit tx: Tx, plant_id: Int, id: Int) -> Web {
  tx.find<Web>(access.webs().where("plant_id = {plant_id}"), id)
    else fail error.not_found("this plant has no such web")
}

pub fn set_status(edit tx: Tx, turn: Turn, ids: [Int], status: Status) {
  tx.must_change("update {access.editions_for(turn)} set status = {status} where id = any({ids})")
}

pub fn webs_of(edit tx: Tx, ids: [Int]) -> List<Web> {
  tx.all<Web>("select * from {access.webs()} where edition_id = any({ids}) order by id")
}

// ## Showing

pub data AssignedReel is Json, Row {
  id: Id<Reels>,
  web_id: Int,
  label: Text,
  is_partial: Bool,
  length_mm: Int,  // The part of it that's for this web.
}

pub data WebView is Json { web: format.Flat<Web>, missing_mm: Int, reels: List<AssignedReel> }
pub data EditionView is Json { edition: format.Flat<Edition>, webs: List<WebView> }

pub fn views(edit tx: Tx, editions: [Edition]) -> List<EditionView> {
  webs = webs_of(edit tx, editions.map(edition => edition.id.value))
  web_ids = webs.map(web => web.id)
  assigned = tx.all<AssignedReel>("""
    select reel.id, web_id, label, remaining_mm < reel.length_mm as is_partial, assignment.length_mm
    from {access.assignments()} join {access.reels()} on reel.id = assignment.reel_id
    where web_id = any({web_ids}) order by assignment.id
    """)
  shortages = tx.all<Shortage>("select * from {access.shortages()} where web_id = any({web_ids})")

  reels_of_web = assigned.group_by(reel => reel.web_id)
  missing_from_web = Map.of(shortages, shortage => (shortage.web_id, shortage.missing_mm))
  editions.map(edition => EditionView {
    edition: format.Flat(edition),
    webs: webs.filter(web => web.edition_id == edition.id.value).map(web => WebView {
      web: format.Flat(web),
      missing_mm: missing_from_web.get(web.id) else 0,
      reels: reels_of_web.get(web.id) else [],
    }),
  })
}

pub fn view(edit tx: Tx, plant_id: Int, id: Int) -> EditionView {
  edition = find(edit tx, plant_id, id)
  views(edit tx, [edition])[0]
}

fn show_edition(_: SignedIn<Text>, edit tx: Tx, plant: Int, id: Int) -> EditionView {
  view(edit tx, plant, id)
}

data Filter is http.Query { night: Day?, status: Status? }

fn list_editions(
  _: SignedIn<Text>,
  edit tx: Tx,
  plant: Int,
  filter: Filter,
  paging: Paging,
) -> Page<Edition> {
  _ = plants.find(edit tx, plant)
  var rows = access.editions().where("plant_id = {plant}")
  if filter.night is some(night) { rows = rows.where("night = {night}") }
  if filter.status is some(status) { rows = rows.where("status = {status}") }
  tx.page<Edition>(rows, "id desc", paging.page())
}
