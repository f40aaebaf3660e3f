// Shows purchasing the deliveries that are heavy enough to justify a claim.
import format
import json { Json }
import sql { Row }
import time { Date }
import server/db { Page, Tx }
import server/http
import server/verbs { Verbs }
import ./access { Buyer }
import ./deliveries
import ./ledger { Entry }
import ./paper { Grammage }
import ./terms { Claim, Money, Percent, Price, Tolerance, Weighing }
import ./wire { Paging, Scope }

pub fn add_routes(edit router: http.Router<Text>) { router.query("GET /claims", list_claims) }

data Heading is Json, Row {
  delivery_id: Int,
  reference: Text,
  received_on: Date,
  plant_id: Int,
  order_id: Int,
  mill_id: Int,
  mill: Text,
  ordered_gsm: Grammage,
  tolerance_percent: Tolerance,
  price_per_tonne: Price,
}

data HeavyDelivery is Row { heading: Heading, weighing: Weighing }
data DeliveryEntry is Row { delivery_id: Int, entry: Entry }

data ClaimView is Json {
  heading: format.Flat<Heading>,
  paper_g: Int,
  ordered_g: Int,
  overweight_g: Int,
  overweight_percent: Percent,
  damaged_g: Int,
  amount: Money,
}

fn list_claims(_: Buyer, edit tx: Tx, scope: Scope, paging: Paging) -> Page<ClaimView> {
  heavy: sql.Rows<HeavyDelivery> = """
    select delivery.id as delivery_id, delivery.reference, received_on, plant_id, order_id, mill_id,
      mill.name as mill, gsm as ordered_gsm, tolerance_percent, price_per_tonne,
      paper_g, ordered_g, allowed_g
    from {deliveries.in_scope(scope)}
    join {access.orders()} on paper_order.id = delivery.order_id
    join {access.mills()} on mill.id = paper_order.mill_id
    where paper_g > allowed_g
    """
  page = tx.page<HeavyDelivery>(heavy, "delivery_id desc", paging.page())

  // Every kind is read, so that only `terms.assess` decides which count.
  ids = page.items.map(delivery => delivery.heading.delivery_id)
  totals = tx.all<DeliveryEntry>("""
    select reel.delivery_id, kind, sum(grams)::bigint as grams
    from {access.reels()} join {access.entries()} on entry.reel_id = reel.id
    where reel.delivery_id = any({ids}) group by reel.delivery_id, kind
    """)
  items = page.items.map(delivery => {
    own = totals.filter(total => total.delivery_id == delivery.heading.delivery_id)
    delivery.view(own.map(total => total.entry))
  })

  Page { items, next: page.next }
}

fn HeavyDelivery.view(self, entries: [Entry]) -> ClaimView {
  Claim { overweight_g, damaged_g, amount } = terms.assess(
    @weighing, entries, @heading.price_per_tonne,
  ) else panic("only heavy deliveries were read")
  ClaimView {
    heading: format.Flat(@heading),
    paper_g: @weighing.paper_g,
    ordered_g: @weighing.ordered_g,
    overweight_g,
    overweight_percent: Percent.from_ratio(overweight_g * 100, @weighing.ordered_g, :half_up)
      else panic("a delivery's length weighs a gram at least"),
    damaged_g,
    amount,
  }
}
