// The reels at each plant. Every change to a reel or its account is saved by this module.
import error
import format
import json { Json }
import sql { Row }
import server/db { Page, Tx }
import server/http { SignedIn }
import server/row_ids { Id }
import server/verbs { Verbs }
import ./access { Reels, Turn }
import ./ledger { Correction, Entry, Event, Kind, Receipt, Reel, Refusal }
import ./paper { Grammage }
import ./plants
import ./press { Press }
import ./wire { Paging, SoughtName }

pub fn add_routes(edit router: http.Router<Text>) {
  router.query("GET /plants/:plant/reels", list_reels)
  router.query("GET /plants/:plant/reels/:id", show_reel)
  router.query("GET /plants/:plant/reels/:id/entries", list_entries)
}

// ## Storing

pub data StoredReel is Row { id: Id<Reels>, delivery_id: Int, label: Text, reel: Reel }

// What remains is stored too, so that the database can check its rules and add up reports.
data NewReel is Row {
  plant_id: Int,
  delivery_id: Int,
  label: Text,
  reel: Reel,
  remaining_g: Int,
  remaining_mm: Int,
}

data NewEntry is Row {
  plant_id: Int,
  reel_id: Int,
  entry: Entry,
  diameter_mm: Int,
  recorded_by: Int,
}

pub fn find(edit tx: Tx, plant_id: Int, id: Int) -> StoredReel {
  tx.find<StoredReel>(access.reels().where("plant_id = {plant_id}"), id)
    else fail error.not_found("this plant has no such reel")
}

// Adds a delivery's reels, given by their labels, and opens their accounts.
pub fn receive(
  edit tx: Tx,
  turn: Turn,
  delivery_id: Int,
  receipts: Map<Text, Receipt>,
) -> List<StoredReel> {
  rows = receipts.map((label, receipt) => {
    reel = Reel.new(receipt)
    (remaining_g, remaining_mm) = (reel.remaining_g(), reel.remaining_mm())
    NewReel { plant_id: turn.plant_id, delivery_id, label, reel, remaining_g, remaining_mm }
  })

  if tx.insert_all_new_and_count(access.reels_for(turn), "label", rows) < rows.size {
    fail error.conflict("one of these labels is already recorded", code: "label_taken")
  }

  added = tx.all<StoredReel>(
    "select * from {access.reels()} where delivery_id = {delivery_id} order by id"
  )
  entries = added.flat_map(stored => {
    entry_rows(turn, stored, stored.reel.receipt.opening_entries())
  })

  add_entries(edit tx, turn, entries)
  added
}

pub fn require_off_press(edit tx: Tx, plant_id: Int, id: Int) {
  mounting = tx.one<Int>(
    "select id from {access.current_mountings()} where plant_id = {plant_id} and reel_id = {id}"
  )
  if mounting is not none {
    fail error.conflict("that reel is on the press", code: "mounted")
  }
}

// Records what happened to a reel, and returns the reel as it then is.
pub fn record(edit tx: Tx, turn: Turn, id: Int, event: Event) -> StoredReel {
  var stored = find(edit tx, turn.plant_id, id)
  entries = stored.reel.record(event) catch refusal { fail explain(refusal) }
  reel = stored.reel
  tx.must_change("""
    update {access.reels_for(turn)}
    set diameter_mm = {reel.diameter_mm}, is_unopened = {reel.is_unopened},
      remaining_g = {reel.remaining_g()}, remaining_mm = {reel.remaining_mm()}
    where id = {id}
    """)
  add_to_account(edit tx, turn, stored, entries)
  stored
}

pub fn correct(edit tx: Tx, turn: Turn, id: Int, correction: Correction) {
  stored = find(edit tx, turn.plant_id, id)
  entries = stored.reel.correct(correction) catch refusal { fail explain(refusal) }
  add_to_account(edit tx, turn, stored, entries)
}

// New entries can show that transit damage was overstated, and the mill mustn't pay for that.
fn add_to_account(edit tx: Tx, turn: Turn, stored: StoredReel, entries: [Entry]) {
  earlier = entries_of(edit tx, turn.plant_id, stored.id.value)
  taken_back = ledger.take_back_transit(earlier + entries)
  rows = entry_rows(turn, stored, entries + taken_back)
  if rows.any(each => each.entry.kind is :transit_damage and each.entry.grams < 0) {
    access.hold_letters(edit tx, order_of(edit tx, stored))
  }

  add_entries(edit tx, turn, rows)
}

fn order_of(edit tx: Tx, stored: StoredReel) -> Int {
  tx.one<Int>("select order_id from {access.deliveries()} where id = {stored.delivery_id}")
    else panic("a reel has its delivery")
}

// The list is empty if the plant has no such reel.
pub fn entries_of(edit tx: Tx, plant_id: Int, id: Int) -> List<Entry> {
  tx.all<Entry>(
    "select kind, grams from {access.entries()} where plant_id = {plant_id} and reel_id = {id}"
  )
}

// Removes a delivery's reels with their accounts, unless one has been mounted, or damaged in the
// pressroom.
pub fn remove_delivered(edit tx: Tx, turn: Turn, delivery_id: Int) {
  ids = tx.all<Int>("select id from {access.reels_for(turn)} where delivery_id = {delivery_id}")
  mounting = tx.one<Int>("select id from {access.mountings()} where reel_id = any({ids}) limit 1")
  if mounting is not none {
    fail error.conflict("one of its reels has been mounted", code: "in_use")
  }

  damage = tx.one<Int>("""
    select id from {access.entries()}
    where reel_id = any({ids}) and kind = 'pressroom_damage' limit 1
    """)
  if damage is not none {
    fail error.conflict("one of its reels was damaged in the pressroom", code: "in_use")
  }

  tx.execute("delete from {access.assignments_for(turn)} where reel_id = any({ids})")
  tx.execute("delete from {access.reels_for(turn)} where id = any({ids})")
}

fn explain(refusal: Refusal) -> error.Error {
  match refusal {
    :impossible_diameter => error.bad_request(
      "the diameter has to be between the core's and the full reel's",
      code: "impossible_diameter",
    )
    :stripping_adds_paper =>
      error.conflict("the reel is already smaller than that", code: "stripping_adds_paper")
    :already_opened => error.conflict(
      "transit can only be blamed before anything else has happened to a reel",
      code: "already_opened",
    )
    :too_many_copies => error.bad_request(
      "the reel wasn't long enough for that, so the diameter or an earlier count may be wrong",
      code: "too_many_copies",
    )
  }
}

// Nothing else writes to the accounts, so the claims in main.stet cover every saved entry.
fn add_entries(edit tx: Tx, turn: Turn, rows: [NewEntry]) {
  _ = tx.insert_all(access.entries_for(turn), rows)
}

fn entry_rows(turn: Turn, stored: StoredReel, entries: [Entry]) -> List<NewEntry> {
  entries.map(entry => NewEntry {
    plant_id: turn.plant_id,
    reel_id: stored.id.value,
    entry,
    diameter_mm: stored.reel.diameter_mm,
    recorded_by: turn.account_id,
  })
}

// ## Showing

pub data ReelView is Json {
  id: Id<Reels>,
  delivery_id: Int,
  label: Text,
  receipt: Receipt,
  gsm: Grammage?,
  is_unopened: Bool,
  diameter_mm: Int,
  remaining_g: Int,
  remaining_mm: Int,
  remaining_pages: Int?,  // None if the plant's press can't run its width.
}

pub fn StoredReel.view(self, press: Press) -> ReelView {
  receipt = @reel.receipt
  ReelView {
    id: @id,
    delivery_id: @delivery_id,
    label: @label,
    receipt,
    gsm: paper.grammage_of(receipt.paper_g(), receipt.width_mm, receipt.length_mm),
    is_unopened: @reel.is_unopened,
    diameter_mm: @reel.diameter_mm,
    remaining_g: @reel.remaining_g(),
    remaining_mm: @reel.remaining_mm(),
    remaining_pages: press.pages_from(@reel.remaining_mm(), receipt.width_mm),
  }
}

data Filter is http.Query { label: SoughtName?, delivery_id: Int?, width_mm: Int?, in_stock: Bool? }

fn list_reels(
  _: SignedIn<Text>,
  edit tx: Tx,
  plant: Int,
  filter: Filter,
  paging: Paging,
) -> Page<ReelView> {
  press = plants.find(edit tx, plant).press
  var rows = access.reels().where("plant_id = {plant}")
  if filter.label is some(label) { rows = rows.where("label = {label}") }
  if filter.delivery_id is some(id) { rows = rows.where("delivery_id = {id}") }
  if filter.width_mm is some(width) { rows = rows.where("width_mm = {width}") }
  if filter.in_stock is some(wanted) { rows = rows.where("(remaining_mm > 0) = {wanted}") }

  page = tx.page<StoredReel>(rows, "id", paging.page())
  Page { items: page.items.map(stored => stored.view(press)), next: page.next }
}

// Returns the grams of each kind by its name, even if it has none, and then those that remain.
pub fn account(entries: [Entry], remaining_g: Int) -> Map<Text, Int> {
  var totals = Map<Text, Int>()
  for kind in Kind.all { totals[kind.name] = ledger.total_g(entries, kind) }
  totals["remaining"] = remaining_g
  totals
}

// The account's figures add up to the reel's gross weight.
data ReelWithAccount is Json { reel: format.Flat<ReelView>, account_g: Map<Text, Int> }

fn show_reel(_: SignedIn<Text>, edit tx: Tx, plant: Int, id: Int) -> ReelWithAccount {
  view = find(edit tx, plant, id).view(plants.find(edit tx, plant).press)
  account_g = account(entries_of(edit tx, plant, id), view.remaining_g)
  ReelWithAccount { reel: format.Flat(view), account_g }
}

data EntryView is Json, Row {
  id: Int,
  kind: Kind,
  grams: Int,
  diameter_mm: Int,
  recorded_by: Int,
  recorded_at: Moment,
}

fn list_entries(
  _: SignedIn<Text>,
  edit tx: Tx,
  plant: Int,
  id: Int,
  paging: Paging,
) -> Page<EntryView> {
  _ = find(edit tx, plant, id)
  tx.page<EntryView>(access.entries().where("reel_id = {id}"), "id", paging.page())
}
