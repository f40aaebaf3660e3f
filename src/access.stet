// Who is calling, and which rows they may reach. A statement takes each table from one of these
// functions, and has to show the right kind of caller to get rows that it can write.

import error
import json { Json }
import keys
import sql { Row }
import server/auth
import server/db { Tx }
import server/http { SignedIn, Staff }
import server/row
import server/row_ids
import server/tables
import server/verbs
import ./press { Press }

// ## Callers

// The library knows a role by its position, and takes the last of these as its `Staff`.
pub type Role = crew | storekeeper | purchasing | admin
pub Role is Json
pub Role is Row

pub fn Role.works_at_a_plant(self) -> Bool { self is :crew | :storekeeper }

// The first migration adds this account.
pub const admin_id = 1

data TokenOwner is Row { id: Int, role: Role }

// The admin's token is a setting. Every other is stored, as its hash.
pub fn sign_in(request: http.SignInRequest, admin_token: keys.Key) -> auth.SignIn<Text> {
  proof = auth.verify_key("ADMIN_TOKEN", request.bearer(), admin_token) catch e {
    return auth.key_unavailable(e)
  }

  if proof is not none {
    return auth.by_proof_lookup(proof, _ => :found("{admin_id}", Int(Role.admin)))
  }

  auth.by_hash(request.bearer(), hash => {
    owner = Accounts.whole().find_by_token<TokenOwner>("token_hash", hash) else return :unknown
    :found("{owner.id}", Int(owner.role))
  })
}

// Someone in purchasing.
pub check Buyer {}

pub Buyer is verbs.Caller<Text> {
  checks = ["purchasing"]
  fn admit(take by: SignedIn<Text>, _: (), edit _tx: verbs.NoDatabase) -> Buyer {
    if not sees_money(by) { fail error.forbidden("only purchasing may do that") }
    Buyer {}
  }
}

pub fn sees_money(caller: SignedIn<Text>) -> Bool { caller.role == Int(Role.purchasing) }

// A storekeeper or a member of a crew, at the plant that the path names.
pub check Worker { id: Int, plant_id: Int }
pub check Storekeeper { pub readonly worker: Worker }
pub check Crew { pub readonly worker: Worker }

pub data InPlant { plant: Int }
data Employment is Row { id: Int, role: Role, plant_id: Int? }

fn admit_worker(edit tx: Tx, caller: SignedIn<Text>, plant_id: Int, roles: [Role]) -> Worker {
  account = row.required(tx.one<Employment>("select * from {Accounts.readable(caller.owner())}"))
  if not roles.has(account.role) { fail error.forbidden("your role may not do that") }
  if account.plant_id != plant_id { fail error.forbidden("you don't work at that plant") }
  Worker { id: account.id, plant_id }
}

pub Worker is verbs.Caller<Text> {
  checks = ["works at the plant"]
  fn admit(take by: SignedIn<Text>, given: InPlant, edit tx: Tx) -> Worker {
    admit_worker(edit tx, by, given.plant, [:crew, :storekeeper])
  }
}

pub Storekeeper is verbs.Caller<Text> {
  checks = ["works at the plant", "storekeeper"]
  fn admit(take by: SignedIn<Text>, given: InPlant, edit tx: Tx) -> Storekeeper {
    Storekeeper { worker: admit_worker(edit tx, by, given.plant, [:storekeeper]) }
  }
}

pub Crew is verbs.Caller<Text> {
  checks = ["works at the plant", "crew"]
  fn admit(take by: SignedIn<Text>, given: InPlant, edit tx: Tx) -> Crew {
    Crew { worker: admit_worker(edit tx, by, given.plant, [:crew]) }
  }
}

// Shows that a worker holds their plant's lock, which writing any of its rows needs. So a plant's
// changes take turns, and what one has read since it got this stays true until it commits.
pub type Turn {
  pub readonly account_id: Int,
  pub readonly plant_id: Int,
  pub readonly press: Press,
}

// `admit` can't take the lock, since it also runs in a read-only snapshot before a body is read.
pub fn Worker.wait_for_turn(self, edit tx: Tx) -> Turn {
  press = row.required(
    tx.one<Press>("select * from {Plants.rows()} where id = {@plant_id} for no key update")
  )
  Turn { account_id: @id, plant_id: @plant_id, press }
}

// Shows that purchasing holds a mill's lock, which recording a document for it needs. So a mill's
// documents take turns, and each counts those before it.
pub type MillTurn { pub readonly mill_id: Int }

pub fn Buyer.wait_for_mill(self, edit tx: Tx, id: Int) -> MillTurn {
  mill_id = tx.one<Int>("select id from {Mills.rows()} where id = {id} for no key update")
    else fail error.not_found("there's no such mill")
  MillTurn { mill_id }
}

// Anything that lowers what a letter may ask calls this before it commits. It waits for a letter
// that's being written to the order's mill, and keeps the next from starting. Callers don't wait
// for each other.
pub fn hold_letters(edit tx: Tx, order_id: Int) {
  _ = tx.one<Int>("""
    select id from {Mills.rows()}
    where id = (select mill_id from {Orders.rows()} where paper_order.id = {order_id}) for share
    """)
}

// ## Tables

pub type Writable<T> = sql.Writable<T, sql.Everyone>

pub type Accounts {}

Accounts is tables.OfMember {
  name = "account"
  member_column = "id"
}

pub Accounts is row_ids.Table {
  Key = Int
  fn column() -> row_ids.Column { Accounts.whole().ids_in("id") }
}

pub fn accounts_for(admin: Staff<Text>) -> Writable<Accounts> { Accounts.whole().for_staff(admin) }

pub type Plants {}
Plants is tables.Shared { name = "plant" }

pub Plants is row_ids.Table {
  Key = Int
  fn column() -> row_ids.Column { Plants.whole().ids_in("id") }
}

pub fn plants() -> sql.Rows<Plants> { Plants.rows().read_only() }
pub fn plants_for(_: Staff<Text>) -> Writable<Plants> { Plants.rows() }

pub type Mills {}
Mills is tables.Shared { name = "mill" }

pub Mills is row_ids.Table {
  Key = Int
  fn column() -> row_ids.Column { Mills.whole().ids_in("id") }
}

pub fn mills() -> sql.Rows<Mills> { Mills.rows().read_only() }
pub fn mills_for(_: Buyer) -> Writable<Mills> { Mills.rows() }

pub type Orders {}
Orders is tables.Shared { name = "paper_order" }

pub Orders is row_ids.Table {
  Key = Int
  fn column() -> row_ids.Column { Orders.whole().ids_in("id") }
}

pub fn orders() -> sql.Rows<Orders> { Orders.rows().read_only() }
pub fn orders_for(_: Buyer) -> Writable<Orders> { Orders.rows() }

// ## Purchasing's tables
// Nobody else may even read these, so no other reply can depend on them.

pub type Letters {}
Letters is tables.Shared { name = "letter" }

pub Letters is row_ids.Table {
  Key = Int
  fn column() -> row_ids.Column { Letters.whole().ids_in("id") }
}

pub fn letters(_: Buyer) -> sql.Rows<Letters> { Letters.rows().read_only() }

pub fn letters_for(turn: MillTurn) -> Writable<Letters> {
  Letters.rows().restrict_to("mill_id = {turn.mill_id}")
}

pub type LetterLines {}
LetterLines is tables.Shared { name = "letter_line" }

pub fn letter_lines(_: Buyer) -> sql.Rows<LetterLines> { LetterLines.rows().read_only() }

pub fn letter_lines_for(turn: MillTurn) -> Writable<LetterLines> {
  LetterLines.rows().restrict_to("mill_id = {turn.mill_id}")
}

pub type CreditNotes {}
CreditNotes is tables.Shared { name = "credit_note" }

pub CreditNotes is row_ids.Table {
  Key = Int
  fn column() -> row_ids.Column { CreditNotes.whole().ids_in("id") }
}

pub fn credit_notes(_: Buyer) -> sql.Rows<CreditNotes> { CreditNotes.rows().read_only() }

pub fn credit_notes_for(turn: MillTurn) -> Writable<CreditNotes> {
  CreditNotes.rows().restrict_to("mill_id = {turn.mill_id}")
}

pub type CreditLines {}
CreditLines is tables.Shared { name = "credit_line" }

pub fn credit_lines(_: Buyer) -> sql.Rows<CreditLines> { CreditLines.rows().read_only() }

pub fn credit_lines_for(turn: MillTurn) -> Writable<CreditLines> {
  CreditLines.rows().restrict_to("mill_id = {turn.mill_id}")
}

pub type DroppedClaims {}
DroppedClaims is tables.Shared { name = "dropped_claim" }

pub fn dropped_claims(_: Buyer) -> Writable<DroppedClaims> { DroppedClaims.rows() }

// ## A plant's tables
// Anyone who's signed in may read these, and only a plant's own workers may write its rows.

pub type Deliveries {}
Deliveries is tables.Shared { name = "delivery" }

pub Deliveries is row_ids.Table {
  Key = Int
  fn column() -> row_ids.Column { Deliveries.whole().ids_in("id") }
}

pub fn deliveries() -> sql.Rows<Deliveries> { Deliveries.rows().read_only() }

pub fn deliveries_for(turn: Turn) -> Writable<Deliveries> {
  Deliveries.rows().restrict_to("plant_id = {turn.plant_id}")
}

pub type Reels {}
Reels is tables.Shared { name = "reel" }

pub Reels is row_ids.Table {
  Key = Int
  fn column() -> row_ids.Column { Reels.whole().ids_in("id") }
}

pub fn reels() -> sql.Rows<Reels> { Reels.rows().read_only() }

pub fn reels_for(turn: Turn) -> Writable<Reels> {
  Reels.rows().restrict_to("plant_id = {turn.plant_id}")
}

pub type Entries {}
Entries is tables.Shared { name = "entry" }

pub fn entries() -> sql.Rows<Entries> { Entries.rows().read_only() }

pub fn entries_for(turn: Turn) -> Writable<Entries> {
  Entries.rows().restrict_to("plant_id = {turn.plant_id}")
}

pub type Editions {}
Editions is tables.Shared { name = "edition" }

pub Editions is row_ids.Table {
  Key = Int
  fn column() -> row_ids.Column { Editions.whole().ids_in("id") }
}

pub fn editions() -> sql.Rows<Editions> { Editions.rows().read_only() }

pub fn editions_for(turn: Turn) -> Writable<Editions> {
  Editions.rows().restrict_to("plant_id = {turn.plant_id}")
}

pub type Webs {}
Webs is tables.Shared { name = "web" }

pub fn webs() -> sql.Rows<Webs> { Webs.rows().read_only() }

pub fn webs_for(turn: Turn) -> Writable<Webs> {
  Webs.rows().restrict_to("plant_id = {turn.plant_id}")
}

pub type Mountings {}
Mountings is tables.Shared { name = "mounting" }

pub fn mountings() -> sql.Rows<Mountings> { Mountings.rows().read_only() }

pub fn mountings_for(turn: Turn) -> Writable<Mountings> {
  Mountings.rows().restrict_to("plant_id = {turn.plant_id}")
}

pub fn current_mountings() -> sql.Rows<Mountings> { mountings().where("dismounted_at is null") }

pub type Assignments {}
Assignments is tables.Shared { name = "assignment" }

pub fn assignments() -> sql.Rows<Assignments> { Assignments.rows().read_only() }

pub fn assignments_for(turn: Turn) -> Writable<Assignments> {
  Assignments.rows().restrict_to("plant_id = {turn.plant_id}")
}

pub type Shortages {}
Shortages is tables.Shared { name = "shortage" }

pub fn shortages() -> sql.Rows<Shortages> { Shortages.rows().read_only() }

pub fn shortages_for(turn: Turn) -> Writable<Shortages> {
  Shortages.rows().restrict_to("plant_id = {turn.plant_id}")
}
