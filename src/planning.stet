// Plans a plant's nights, and keeps its stored assignments in step with its reels and its editions.
import json { Json }
import sql { Row }
import time { Date }
import server/db { Tx }
import server/http { SignedIn }
import server/verbs { Verbs }
import ./access { Turn, Worker }
import ./allocation { Holder, Plan, Shortage }
import ./editions { Edition, EditionView, Status, Web }
import ./paper { Length }
import ./plants
import ./wire { Day }

pub fn add_routes(edit router: http.Router<Text>) {
  router.query("GET /plants/:plant/nights/:night/plan", show_plan)
  router.change("POST /plants/:plant/nights/:night/plan", plan_night)
}

// ## A night's plan

data NightView is Json { night: Date, editions: List<EditionView> }

fn view_night(edit tx: Tx, plant_id: Int, night: Day) -> NightView {
  open = tx.all<Edition>("""
    select * from {access.editions()}
    where plant_id = {plant_id} and night = {night} and status <> 'closed' order by id
    """)
  NightView { night, editions: editions.views(edit tx, open) }
}

fn show_plan(_: SignedIn<Text>, edit tx: Tx, plant: Int, night: Day) -> NightView {
  _ = plants.find(edit tx, plant)
  view_night(edit tx, plant, night)
}

fn plan_night(worker: Worker, edit tx: Tx, night: Day) -> NightView {
  turn = worker.wait_for_turn(edit tx)
  scheduled = tx.all<Int>("""
    select id from {access.editions()}
    where plant_id = {turn.plant_id} and night = {night} and status = 'scheduled'
    """)
  refresh(edit tx, turn, joining: scheduled)
  view_night(edit tx, turn.plant_id, night)
}

// ## Planning again

// Stores all that a web has run so far, and refreshes the plan. An edition is printed once no web
// has more to run, and joins the plan again if a recount leaves it copies to print.
pub fn set_progress(edit tx: Tx, turn: Turn, web_id: Int, good: Size, spoiled: Size) {
  id = editions.find_web(edit tx, turn.plant_id, web_id).edition_id
  edition = editions.find(edit tx, turn.plant_id, id)
  needed_mm = turn.press.length_to_run(edition.copies, edition.spare_copies, good, spoiled)
  tx.must_change("""
    update {access.webs_for(turn)} set good_copies = {good}, needed_mm = {needed_mm}
    where id = {web_id}
    """)
  if edition.status is :closed { return refresh(edit tx, turn) }

  is_finished = editions.webs_of(edit tx, [id]).all(web => web.needed_mm == 0)
  if is_finished { editions.set_status(edit tx, turn, [id], :printed) }
  is_reopened = edition.status is :printed and not is_finished
  refresh(edit tx, turn, joining: if is_reopened { [id] } else { [] })
}

data Assignment is Row { plant_id: Int, web_id: Int, reel_id: Int, length_mm: Int }
data NewShortage is Row { plant_id: Int, shortage: Shortage }
data Mounted is Row { reel_id: Int, holder: Holder }
data Waiting is Row { id: Int, status: Status }
data InStock is Row { id: Int, width_mm: Int, remaining_mm: Length }

// Assigns reels afresh to every edition that has been planned and still has copies to print. Call
// it at the end of any change to a plant's reels or editions. The database refuses a commit that
// leaves an assignment wrong.
//
// `joining` has the ids of any editions that are to be planned from now on. Only this function
// makes an edition `assigned` or `short`.
pub fn refresh(edit tx: Tx, turn: Turn, joining: List<Int> = []) {
  plant_id = turn.plant_id
  waiting = load_waiting(edit tx, plant_id, joining)
  webs = editions.webs_of(edit tx, waiting.map(edition => edition.id))

  // A reel that's left on a printed edition's web has nothing more to run, so it's stock again.
  web_ids = webs.map(web => web.id)
  mounted = tx.all<Mounted>("""
    select reel_id, web_id, edition_id, needed_mm
    from {access.current_mountings()} join {access.webs()} on web.id = mounting.web_id
    where web_id = any({web_ids})
    """)
  before = tx.all<Assignment>(
    "select * from {access.assignments()} where plant_id = {plant_id} order by id"
  ).group_by(assignment => assignment.web_id)

  var plan = Plan.new(load_stock(edit tx, turn, webs, mounted))
  demands = demands_by_edition(webs, plan.stock, mounted, before)
  var shortages = List<NewShortage>(), new_statuses = Map<Status, List<Int>>()
  for edition in waiting {
    lacking = plan.add_edition(demands.get(edition.id) else panic("an edition has a web"))
    status: Status = if lacking.is_empty() { :assigned } else { :short }
    if status != edition.status { new_statuses.get_or_insert(status, []).push(edition.id) }
    for shortage in lacking { shortages.push(NewShortage { plant_id, shortage }) }
  }

  after = plan.shares.map(share => Assignment {
    plant_id,
    web_id: share.web_id,
    reel_id: plan.stock[share.reel].id,
    length_mm: share.length_mm,
  })

  for status, ids in new_statuses { editions.set_status(edit tx, turn, ids, status) }
  save_assignments(edit tx, turn, before, after)
  tx.execute("delete from {access.shortages_for(turn)} where plant_id = {plant_id}")
  _ = tx.insert_all(access.shortages_for(turn), shortages)
}

// Editions that have a reel mounted choose first. Next come those with any copies counted, so that
// one keeps its reels during a reel change. Each group goes by night, and then as entered.
fn load_waiting(edit tx: Tx, plant_id: Int, joining: [Int]) -> List<Waiting> {
  // Most changes have none joining, and their statement is quicker without the `or`.
  var is_waiting: sql.Fragment<Waiting> = "status in ('assigned', 'short')"
  if not joining.is_empty() { is_waiting = "({is_waiting} or id = any({joining}))" }

  tx.all<Waiting>("""
    select id, status from {access.editions()}
    where plant_id = {plant_id} and {is_waiting}
    order by
      (select min(case
          when dismounted_at is null then 1
          when mounting.good_copies + startup + reel_change + web_break + print_fault + paper_fault > 0
            then 2 end)
        from {access.webs()} join {access.mountings()} on mounting.web_id = web.id
        where web.edition_id = edition.id) nulls last,
      night, id
    """)
}

// Partial reels are used first, from the smallest up, and then full ones from the oldest.
fn load_stock(edit tx: Tx, turn: Turn, webs: [Web], mounted: [Mounted]) -> List<allocation.Reel> {
  widths = Set.of(webs.map(web => web.width_mm)).keys()
  web_of_reel = Map.of(mounted, each => (each.reel_id, each.holder))
  rows = tx.all<InStock>("""
    select reel.id, reel.width_mm, reel.remaining_mm
    from {access.reels()} join {access.deliveries()} on delivery.id = reel.delivery_id
    where reel.plant_id = {turn.plant_id} and reel.remaining_mm > 0 and reel.width_mm = any({widths})
    order by
      case when reel.remaining_mm < reel.length_mm then reel.remaining_mm end nulls last,
      delivery.received_on, reel.id
    """)
  rows.map(reel => allocation.Reel {
    id: reel.id,
    width_mm: reel.width_mm,
    usable_mm: turn.press.usable_length(reel.remaining_mm),
    mounted_on: web_of_reel.get(reel.id),
  })
}

fn demands_by_edition(
  webs: [Web],
  stock: [allocation.Reel],
  mounted: [Mounted],
  assigned: Map<Int, List<Assignment>>,
) -> Map<Int, List<allocation.Web>> {
  var positions = Map<Int, Size>()
  for at, reel in stock { positions[reel.id] = at }
  reel_of_web = Map.of(mounted, each => (each.holder.web_id, each.reel_id))

  var demands = Map<Int, List<allocation.Web>>()
  for web in webs {
    // A reel that has been used up since it was assigned is no longer in the stock.
    kept = (assigned.get(web.id) else []).filter_map(each => positions.get(each.reel_id))
    demands.get_or_insert(web.edition_id, []).push(allocation.Web {
      id: web.id,
      edition_id: web.edition_id,
      width_mm: web.width_mm,
      needed_mm: web.needed_mm,
      mounted: if reel_of_web.get(web.id) is some(id) { positions.get(id) } else { none },
      assigned: kept,
    })
  }

  demands
}

// Writes only the webs whose reels have changed. A web's rows are numbered in their running order.
fn save_assignments(
  edit tx: Tx,
  turn: Turn,
  before: Map<Int, List<Assignment>>,
  all: [Assignment],
) {
  after = all.group_by(assignment => assignment.web_id)
  stale = before.keys().filter(web_id => before.get(web_id) != after.get(web_id))
  fresh = Set.of(after.keys().filter(web_id => before.get(web_id) != after.get(web_id)))
  tx.execute("delete from {access.assignments_for(turn)} where web_id = any({stale})")
  _ = tx.insert_all(access.assignments_for(turn), all.filter(each => fresh.has(each.web_id)))
}
