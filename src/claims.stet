// Shows purchasing the deliveries that justify a claim, by weight or damage, and how each stands.
import error
import format
import json { Json }
import sql { Row }
import time { Date }
import server/db { Page, PageRequest, Tx }
import server/http
import server/verbs { Verbs }
import ./access { Buyer, LetterLines }
import ./ledger { Entry, Receipt }
import ./paper { Grammage }
import ./settlement { Balance, Standing, Status }
import ./terms { Money, Owed, Percent, Price, Tolerance, TransitLoss, Weighing }
import ./wire { Paging, Scope }

pub fn add_routes(edit router: http.Router<Text>) {
  router.query("GET /claims", list_claims)
  router.change("PUT /claims/:delivery/dropped", drop_claim)
  router.change("DELETE /claims/:delivery/dropped", undo_drop)
}

// ## Finding

data DeliveryWithClaim is Row {
  delivery_id: Int,
  plant_id: Int,
  order_id: Int,
  mill_id: Int,
  received_on: Date,
}

// Returns the last letter line of each delivery that has been removed since a letter named it.
fn removed_deliveries_last_lines(buyer: Buyer) -> sql.Rows<LetterLines> {
  access.letter_lines(buyer).where("""
    not exists (select 1 from {access.deliveries()} where delivery.id = letter_line.delivery_id)
    and not exists (
      select 1 from {access.letter_lines(buyer)} later
      where later.delivery_id = letter_line.delivery_id and later.letter_id > letter_line.letter_id)
    """)
}

// These are the heavy deliveries, the others that have transit damage, and the removed ones. One
// that a letter has named stays when its damage is taken back, so that the next letter withdraws
// what was asked. With `or` in place of the first `union`, Postgres reads every delivery's reels.
fn deliveries_with_claims(buyer: Buyer) -> sql.Rows<DeliveryWithClaim> {
  """
    select delivery.id as delivery_id, plant_id, order_id, mill_id, received_on
    from {access.deliveries()} join {access.orders()} on paper_order.id = delivery.order_id
    where paper_g > allowed_g
    union all
    select delivery.id, plant_id, order_id, mill_id, received_on
    from {access.deliveries()} join {access.orders()} on paper_order.id = delivery.order_id
    where paper_g <= allowed_g and delivery.id in (
      select reel.delivery_id from {access.reels()} join {access.entries()} on entry.reel_id = reel.id
      where kind = 'transit_damage' group by reel.delivery_id having sum(grams) > 0
      union all
      select letter_line.delivery_id from {access.letter_lines(buyer)})
    union all
    select delivery_id, plant_id, order_id, mill_id, received_on
    from {removed_deliveries_last_lines(buyer)}
    """
}

// Returns the deliveries that a mill has claims for, in order.
pub fn of_mill(edit tx: Tx, buyer: Buyer, mill_id: Int) -> List<Int> {
  tx.all<Int>("""
    select delivery_id from {deliveries_with_claims(buyer)} delivery
    where mill_id = {mill_id} order by delivery_id
    """)
}

pub fn require_of_mill(edit tx: Tx, buyer: Buyer, mill_id: Int, ids: [Int]) {
  found = Set.of(tx.all<Int>("""
    select delivery_id from {deliveries_with_claims(buyer)} delivery
    where mill_id = {mill_id} and delivery_id = any({ids})
    """))
  if ids.first_where(id => not found.has(id)) is some(id) {
    fail error.not_found("that mill has no claim for delivery {id}")
  }
}

// ## Reading

pub data Heading is Json, Row {
  delivery_id: Int,
  reference: Text,
  received_on: Date,
  plant_id: Int,
  order_id: Int,
  mill_id: Int,
  mill: Text,
  ordered_gsm: Grammage,
  tolerance_percent: Tolerance,
  price_per_tonne: Price,
}

// What a delivery justifies, and why. A letter's line keeps a copy.
pub data Figures is Json, Row {
  heading: format.Flat<Heading>,
  paper_g: Int,
  ordered_g: Int,
  overweight_g: Int,
  overweight_percent: Percent,
  damaged_g: Int,
  amount: Money,
  removed: Bool,
}

pub data Claim { delivery_id: Int, figures: Figures, standing: Standing }

// To go through more claims than this, read them a batch at a time, so that other requests get
// their turns.
pub const batch_size = 1_000

data Asked is Row { delivery_id: Int, claimed: Balance, most_claimed: Balance }
data Paid is Row { delivery_id: Int, credited: Balance }

// Returns the claims of these deliveries, which have to have them, in order of delivery. It takes
// several statements, so call it in a snapshot, or with the mill's lock.
pub fn read(edit tx: Tx, buyer: Buyer, ids: [Int]) -> List<Claim> {
  // A line's amount is what had been claimed once its letter was sent.
  totals = tx.all<Asked>("""
    select delivery_id, sum(change) as claimed, max(amount) as most_claimed
    from {access.letter_lines(buyer)} where delivery_id = any({ids}) group by delivery_id
    """)
  asked = Map.of(totals, each => (each.delivery_id, each))

  credits = tx.all<Paid>("""
    select delivery_id, sum(amount) as credited
    from {access.credit_lines(buyer)} where delivery_id = any({ids}) group by delivery_id
    """)
  credited = Map.of(credits, each => (each.delivery_id, each.credited))
  dropped = Set.of(
    tx.all<Int>(
      "select delivery_id from {access.dropped_claims(buyer)} where delivery_id = any({ids})"
    )
  )

  removed = tx.all<Figures>(
    "select * from {removed_deliveries_last_lines(buyer)} where delivery_id = any({ids})"
  ).map(last => Figures { ..last, amount: 0, removed: true })

  var claims = (present_figures(edit tx, ids) + removed).map(figures => {
    delivery_id = figures.heading.value.delivery_id
    standing = Standing {
      amount: figures.amount,
      claimed: asked.get(delivery_id)?.claimed else 0,
      most_claimed: asked.get(delivery_id)?.most_claimed else 0,
      credited: credited.get(delivery_id) else 0,
      is_dropped: dropped.has(delivery_id),
    }

    Claim { delivery_id, figures, standing }
  })

  claims.sort_by(each => each.delivery_id)
  claims
}

// Returns how these deliveries' claims stand, by their ids.
pub fn standings(edit tx: Tx, buyer: Buyer, ids: [Int]) -> Map<Int, Standing> {
  Map.of(read(edit tx, buyer, ids), each => (each.delivery_id, each.standing))
}

data WeighedDelivery is Row { heading: Heading, weighing: Weighing }

// Works out what these deliveries justify now, leaving out any that have been removed.
fn present_figures(edit tx: Tx, ids: [Int]) -> List<Figures> {
  weighed = tx.all<WeighedDelivery>("""
    select delivery.id as delivery_id, delivery.reference, received_on, plant_id, order_id, mill_id,
      mill.name as mill, gsm as ordered_gsm, tolerance_percent, price_per_tonne,
      paper_g, ordered_g, allowed_g
    from {access.deliveries()}
    join {access.orders()} on paper_order.id = delivery.order_id
    join {access.mills()} on mill.id = paper_order.mill_id
    where delivery.id = any({ids})
    """)

  losses = losses_by_delivery(edit tx, ids)
  weighed.map(delivery => delivery.figures(losses.get(delivery.heading.delivery_id) else []))
}

data ReelTotal is Row { id: Int, delivery_id: Int, receipt: Receipt, entry: Entry }

// Reads the accounts of just the reels that transit has been blamed for. Every kind is read, so
// that only `terms.TransitLoss` decides which count.
fn losses_by_delivery(edit tx: Tx, ids: [Int]) -> Map<Int, List<TransitLoss>> {
  totals = tx.all<ReelTotal>("""
    select reel.id, delivery_id, width_mm, gross_g, wrapper_g, core_g, length_mm, full_diameter_mm,
      core_diameter_mm, total.kind, total.grams
    from {access.reels()}, lateral (
      select kind, sum(grams)::bigint as grams from {access.entries()}
      where reel_id = reel.id group by kind) total
    where delivery_id = any({ids})
      and reel.id in (select reel_id from {access.entries()} where kind = 'transit_damage')
    """)

  var losses = Map<Int, List<TransitLoss>>()
  for _, account in totals.group_by(total => total.id) {
    reel = account[0]
    entries = account.map(total => total.entry)
    losses.get_or_insert(reel.delivery_id, []).push(TransitLoss(reel.receipt, entries))
  }

  losses
}

fn WeighedDelivery.figures(self, losses: [TransitLoss]) -> Figures {
  Owed { overweight_g, damaged_g, amount } =
    terms.assess(@weighing, @heading.ordered_gsm, losses, @heading.price_per_tonne)
  Figures {
    heading: format.Flat(@heading),
    paper_g: @weighing.paper_g,
    ordered_g: @weighing.ordered_g,
    overweight_g,
    overweight_percent: Percent.from_ratio(overweight_g * 100, @weighing.ordered_g, :half_up)
      else panic("a delivery's length weighs a gram at least"),
    damaged_g,
    amount,
    removed: false,
  }
}

// ## Showing

data ClaimView is Json {
  figures: format.Flat<Figures>,
  claimed: Money,
  credited: Money,
  status: Status,
}

fn Claim.view(self) -> ClaimView {
  ClaimView {
    figures: format.Flat(@figures),
    claimed: @standing.claimed,
    credited: @standing.credited,
    status: @standing.status(),
  }
}

data Filter is http.Query { status: Status? }

fn list_claims(
  buyer: Buyer,
  edit tx: Tx,
  scope: Scope,
  filter: Filter,
  paging: Paging,
) -> Page<ClaimView> {
  var rows = scope.narrow(deliveries_with_claims(buyer))
  if filter.status is some(status) {
    ids = next_with_status(edit tx, buyer, rows, status, paging.page())
    rows = rows.where("delivery_id = any({ids})")
  }

  page = tx.page<DeliveryWithClaim>(rows, "delivery_id desc", paging.page())
  claims = read(edit tx, buyer, page.items.map(each => each.delivery_id))
  Page { items: claims.reversed().map(each => each.view()), next: page.next }
}

// The database doesn't know a claim's status. So this works claims out from where the page begins,
// until it has enough to fill the page and to tell whether there's another.
fn next_with_status(
  edit tx: Tx,
  buyer: Buyer,
  rows: sql.Rows<DeliveryWithClaim>,
  status: Status,
  wanted: PageRequest,
) -> List<Int> {
  start = tx.page<DeliveryWithClaim>(rows, "delivery_id desc", wanted)
  first = start.items.first() else return []
  onward = tx.all<Int>("""
    select delivery_id from {rows} delivery
    where delivery_id <= {first.delivery_id} order by delivery_id desc
    """)

  var found = List<Int>()
  for ids in onward.chunks(batch_size) {
    for each in read(edit tx, buyer, ids) {
      if each.standing.status() == status { found.push(each.delivery_id) }
    }

    if found.size > wanted.limit { break }
  }

  found
}

// ## Giving up

// This is one statement, since the delivery may be removed at any moment.
fn find(edit tx: Tx, buyer: Buyer, delivery_id: Int) -> DeliveryWithClaim {
  tx.one<DeliveryWithClaim>(
    "select * from {deliveries_with_claims(buyer)} delivery where delivery_id = {delivery_id}"
  ) else fail error.not_found("there's no such claim")
}

fn drop_claim(buyer: Buyer, edit tx: Tx, delivery: Int) {
  access.hold_letters(edit tx, find(edit tx, buyer, delivery).order_id)
  tx.execute("""
    insert into {access.dropped_claims(buyer)} (delivery_id) values ({delivery})
    on conflict (delivery_id) do nothing
    """)
}

fn undo_drop(buyer: Buyer, edit tx: Tx, delivery: Int) {
  _ = find(edit tx, buyer, delivery)
  tx.execute("delete from {access.dropped_claims(buyer)} where delivery_id = {delivery}")
}
