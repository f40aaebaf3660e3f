// The editions that a plant prints. Each runs on one or more webs at once, and every web puts its
// pages in every copy.
import error
import format
import json { Json }
import sql { Row }
import time { Date }
import server/db { Page, Tx }
import server/http { Created, SignedIn }
import server/row
import server/row_ids { Id }
import server/verbs { Verbs }
import ./access { Crew, Editions, Reels, Turn, Worker }
import ./paper { Length }
import ./planning
import ./plants
import ./press { Copies, EditionPages }
import ./wire { Day, Name, Paging }

pub fn add_routes(edit router: http.Router<Text>) {
  router.query("GET /plants/:plant/editions", list_editions)
  router.query("GET /plants/:plant/editions/:id", show_edition)
  router.change("POST /plants/:plant/editions", add_edition)
  router.change("POST /plants/:plant/editions/:id/close", close_edition)
  router.query("GET /plants/:plant/nights/:night/plan", show_plan)
  router.change("POST /plants/:plant/nights/:night/plan", plan_night)
}

pub type Status =
  | scheduled  // No reels have been asked for yet.
  | assigned   // Its reels are enough for all that it has left to print.
  | short      // It holds no reels, since enough couldn't be found.
  | printed
  | closed

pub Status is Json
pub Status is Row

pub data Edition is Json, Row {
  id: Id<Editions>,
  night: Date,
  name: Text,
  pages: Int,
  copies: Copies,
  spare_copies: Copies,
  status: Status,
}

pub data Web is Json, Row {
  id: Int,
  edition_id: Int,
  width_mm: Int,
  pages: Int,
  good_copies: Int,
  needed_mm: Length,
}

pub fn find(edit tx: Tx, plant_id: Int, id: Int) -> Edition {
  tx.find<Edition>(access.editions().where("plant_id = {plant_id}"), id)
    else fail error.not_found("this plant has no such edition")
}

pub fn find_web(edit tx: Tx, plant_id: Int, id: Int) -> Web {
  tx.find<Web>(access.webs().where("plant_id = {plant_id}"), id)
    else fail error.not_found("this plant has no such web")
}

// Stores all that a web has run so far. Its edition is printed once no web has more to run.
pub fn set_progress(edit tx: Tx, turn: Turn, web_id: Int, good: Size, spoiled: Size) {
  edition = find(edit tx, turn.plant_id, find_web(edit tx, turn.plant_id, web_id).edition_id)
  needed_mm = turn.press.length_to_run(edition.copies, edition.spare_copies, good, spoiled)
  tx.must_change("""
    update {access.webs_for(turn)} set good_copies = {good}, needed_mm = {needed_mm}
    where id = {web_id}
    """)
  if edition.status is :closed { return }

  if webs_of(edit tx, [edition.id.value]).all(web => web.needed_mm == 0) {
    set_status(edit tx, turn, edition.id.value, :printed)
  } else if edition.status is :printed {
    set_status(edit tx, turn, edition.id.value, :short)  // A recount has left copies to print.
  }
}

pub fn set_status(edit tx: Tx, turn: Turn, id: Int, status: Status) {
  tx.must_change("update {access.editions_for(turn)} set status = {status} where id = {id}")
}

pub fn webs_of(edit tx: Tx, ids: [Int]) -> List<Web> {
  tx.all<Web>("select * from {access.webs()} where edition_id = any({ids}) order by id")
}

// ## Showing

data AssignedReel is Json, Row {
  id: Id<Reels>,
  web_id: Int,
  label: Text,
  is_partial: Bool,
  length_mm: Int,  // The part of it that's for this web.
}

data Shortage is Row { web_id: Int, missing_mm: Int }
data WebView is Json { web: format.Flat<Web>, missing_mm: Int, reels: List<AssignedReel> }
data EditionView is Json { edition: format.Flat<Edition>, webs: List<WebView> }

fn views(edit tx: Tx, editions: [Edition]) -> List<EditionView> {
  webs = webs_of(edit tx, editions.map(edition => edition.id.value))
  web_ids = webs.map(web => web.id)
  assigned = tx.all<AssignedReel>("""
    select reel.id, web_id, label, remaining_mm < reel.length_mm as is_partial, assignment.length_mm
    from {access.assignments()} join {access.reels()} on reel.id = assignment.reel_id
    where web_id = any({web_ids}) order by assignment.id
    """)
  shortages = tx.all<Shortage>("select * from {access.shortages()} where web_id = any({web_ids})")

  reels_of_web = assigned.group_by(reel => reel.web_id)
  missing_from_web = Map.of(shortages, shortage => (shortage.web_id, shortage.missing_mm))
  editions.map(edition => EditionView {
    edition: format.Flat(edition),
    webs: webs.filter(web => web.edition_id == edition.id.value).map(web => WebView {
      web: format.Flat(web),
      missing_mm: missing_from_web.get(web.id) else 0,
      reels: reels_of_web.get(web.id) else [],
    }),
  })
}

fn view(edit tx: Tx, plant_id: Int, id: Int) -> EditionView {
  edition = find(edit tx, plant_id, id)
  views(edit tx, [edition])[0]
}

fn show_edition(_: SignedIn<Text>, edit tx: Tx, plant: Int, id: Int) -> EditionView {
  view(edit tx, plant, id)
}

data NightView is Json { night: Date, editions: List<EditionView> }

fn view_night(edit tx: Tx, plant_id: Int, night: Day) -> NightView {
  editions = tx.all<Edition>("""
    select * from {access.editions()}
    where plant_id = {plant_id} and night = {night} and status <> 'closed' order by id
    """)
  NightView { night, editions: views(edit tx, editions) }
}

fn show_plan(_: SignedIn<Text>, edit tx: Tx, plant: Int, night: Day) -> NightView {
  _ = plants.find(edit tx, plant)
  view_night(edit tx, plant, night)
}

data Filter is http.Query { night: Day?, status: Status? }

fn list_editions(
  _: SignedIn<Text>,
  edit tx: Tx,
  plant: Int,
  filter: Filter,
  paging: Paging,
) -> Page<Edition> {
  _ = plants.find(edit tx, plant)
  var rows = access.editions().where("plant_id = {plant}")
  if filter.night is some(night) { rows = rows.where("night = {night}") }
  if filter.status is some(status) { rows = rows.where("status = {status}") }
  tx.page<Edition>(rows, "id desc", paging.page())
}

// ## Changing

const default_spare_percent = 3
const max_editions_a_night = 200

type PrintOrder = Copies where it >= 1

data NewEdition is Json {
  night: Day,
  name: Name,
  pages: EditionPages,
  copies: PrintOrder,
  spare_copies: Copies?,
}

data NewWeb is Row { plant_id: Int, edition_id: Int, width_mm: Int, pages: Int, needed_mm: Int }

fn add_edition(crew: Crew, edit tx: Tx, new: NewEdition) -> Created<EditionView> {
  turn = crew.worker.wait_for_turn(edit tx)
  others = tx.all<Text>("""
    select name from {access.editions()}
    where plant_id = {turn.plant_id} and night = {new.night} and status <> 'closed'
    """)
  if others.has(new.name) {
    fail error.conflict("that night has an edition with that name", code: "name_taken")
  }

  if others.size >= max_editions_a_night {
    fail error.conflict("a night can have {max_editions_a_night} editions", code: "night_full")
  }

  spare = new.spare_copies else (new.copies * default_spare_percent).ceil_div(100)
  id = row.required(tx.execute_one<Int>("""
    insert into {access.editions_for(turn)} (plant_id, night, name, pages, copies, spare_copies, status)
    values ({turn.plant_id}, {new.night}, {new.name}, {new.pages}, {new.copies}, {spare}, 'scheduled')
    returning id
    """))
  webs = turn.press.web_widths(new.pages).map(width_mm => NewWeb {
    plant_id: turn.plant_id,
    edition_id: id,
    width_mm,
    pages: turn.press.pages_on_web(width_mm) else panic("the press runs its own webs"),
    needed_mm: turn.press.length_to_run(new.copies, spare, good: 0, spoiled: 0),
  })

  _ = tx.insert_all(access.webs_for(turn), webs)
  Created(view(edit tx, turn.plant_id, id))
}

// This is for an edition that's canceled, or stopped before all of its copies were printed.
fn close_edition(crew: Crew, edit tx: Tx, id: Int) -> EditionView {
  turn = crew.worker.wait_for_turn(edit tx)
  _ = find(edit tx, turn.plant_id, id)
  web_ids = webs_of(edit tx, [id]).map(web => web.id)
  mounted = tx.all<Int>("select id from {access.current_mountings()} where web_id = any({web_ids})")
  if not mounted.is_empty() {
    fail error.conflict("dismount its reels first", code: "mounted")
  }

  set_status(edit tx, turn, id, :closed)
  planning.refresh(edit tx, turn)
  view(edit tx, turn.plant_id, id)
}

fn plan_night(worker: Worker, edit tx: Tx, night: Day) -> NightView {
  turn = worker.wait_for_turn(edit tx)
  tx.execute("""
    update {access.editions_for(turn)} set status = 'short'
    where night = {night} and status = 'scheduled'
    """)
  planning.refresh(edit tx, turn)
  view_night(edit tx, turn.plant_id, night)
}
