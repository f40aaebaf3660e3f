// Compares the mills for purchasing, by what has become of their reels so far.
import error
import format
import json { Json }
import sql { Row }
import time { Date }
import server/db { Tx }
import server/http
import server/verbs { Verbs }
import ./access { Buyer }
import ./claims
import ./ledger { Entry }
import ./reels
import ./terms { Money, Price }
import ./wire { Scope }
import ./yields { Output, Usage, Yield }

pub fn add_routes(edit router: http.Router<Text>) { router.query("GET /yields", compare_mills) }

data DeliveredReel is Row {
  id: Int,
  delivery_id: Int,
  plant_id: Int,
  mill_id: Int,
  received_on: Date,
  price_per_tonne: Price,
  gross_g: Int,
  remaining_g: Int,
  used_g: Int,
}

// A reel's wrapper and core are charged as its paper is used, so that stock in hand costs nothing.
fn delivered_reels() -> sql.Rows<DeliveredReel> {
  """
    select reel.id, delivery_id, delivery.plant_id, mill_id, received_on, price_per_tonne,
      gross_g, remaining_g,
      gross_g * (gross_g - wrapper_g - core_g - remaining_g) / (gross_g - wrapper_g - core_g)
        as used_g
    from {access.deliveries()}
    join {access.orders()} on paper_order.id = delivery.order_id
    join {access.reels()} on reel.delivery_id = delivery.id
    """
}

data Bought is Row {
  mill_id: Int,
  mill: Text,
  price_per_tonne: Price,
  gross_g: Int,
  remaining_g: Int,
  used_g: Size,
}

data Printed is Row { mill_id: Int, edition_pages: Int, good_pages: Size, good_mm2: Int }
data MillEntry is Row { mill_id: Int, entry: Entry }

// The account's figures add up to the weight that was delivered.
data MillView is Json {
  mill_id: Int,
  mill: Text,
  delivered_g: Int,
  figures: format.Flat<Yield>,
  account_g: Map<Text, Int>,
}

data Comparison is Json { mills: List<MillView> }

// The mill with the most printed paper to the tonne comes first, and those that are untried come
// last. It goes by area, since plants' pages differ in size.
fn compare_mills(buyer: Buyer, edit tx: Tx, scope: Scope) -> Comparison {
  scoped = scope.narrow(delivered_reels())
  bought = tx.all<Bought>("""
    select mill_id, mill.name as mill, price_per_tonne,
      sum(gross_g)::bigint as gross_g, sum(remaining_g)::bigint as remaining_g,
      sum(used_g)::bigint as used_g
    from {scoped} scoped join {access.mills()} on mill.id = scoped.mill_id
    group by mill_id, mill.name, price_per_tonne order by mill_id
    """)
  printed = tx.all<Printed>("""
    select mill_id, edition.pages as edition_pages,
      sum(mounting.good_copies * web.pages)::bigint as good_pages,
      sum(mounting.good_copies * web.width_mm * plant.cutoff_mm)::bigint as good_mm2
    from {scoped} scoped
    join {access.mountings()} on mounting.reel_id = scoped.id
    join {access.webs()} on web.id = mounting.web_id
    join {access.editions()} on edition.id = web.edition_id
    join {access.plants()} on plant.id = web.plant_id
    group by mill_id, edition.pages
    """)
  totals = tx.all<MillEntry>("""
    select mill_id, kind, sum(grams)::bigint as grams
    from {scoped} scoped join {access.entries()} on entry.reel_id = scoped.id
    group by mill_id, kind
    """)

  credits = credits_on_used(edit tx, buyer, scoped)

  var mills = bought.group_by(each => each.mill_id).map((id, own) => {
    view(
      own,
      printed.filter(each => each.mill_id == id),
      totals.filter(each => each.mill_id == id),
      credits.get(id) else [],
    )
  })

  mills.sort_by(mill => {
    Yield { good_m2_per_tonne, pages_per_tonne, .. } = mill.figures.value
    (good_m2_per_tonne is none, -(good_m2_per_tonne else 0), -(pages_per_tonne else 0))
  })

  Comparison { mills }
}

data CreditedDelivery is Row { delivery_id: Int, mill_id: Int, billed_g: Size, used_g: Size }

// Returns, for each mill, the part of each delivery's credit that's for paper which has been used.
fn credits_on_used(
  edit tx: Tx,
  buyer: Buyer,
  scoped: sql.Rows<DeliveredReel>,
) -> Map<Int, List<Money>> {
  credited = tx.all<CreditedDelivery>("""
    select delivery_id, mill_id, sum(gross_g)::bigint as billed_g, sum(used_g)::bigint as used_g
    from {scoped} scoped
    where delivery_id in (select credit_line.delivery_id from {access.credit_lines(buyer)})
    group by delivery_id, mill_id order by delivery_id
    """)

  var credits = Map<Int, List<Money>>()
  for batch in credited.chunks(claims.batch_size) {
    standings = claims.standings(edit tx, buyer, batch.map(each => each.delivery_id))
    for each in batch {
      standing = standings.get(each.delivery_id) else panic("only a claim can be credited")
      credit = standing.credit_on_used(each.used_g, each.billed_g)
      credits.get_or_insert(each.mill_id, []).push(credit)
    }
  }

  credits
}

// These are one mill's rows, and it has at least one in `bought`.
fn view(bought: [Bought], printed: [Printed], totals: [MillEntry], credits: [Money]) -> MillView {
  figures = yields.work_out(
    bought.map(each => Usage { billed_g: each.used_g, price_per_tonne: each.price_per_tonne }),
    printed.map(each => Output {
      edition_pages: each.edition_pages,
      good_pages: each.good_pages,
      good_mm2: each.good_mm2,
    }),
    credits,
  ) catch _ {
    fail error.new(422, "the figures are too large, so ask for fewer days")
  }

  MillView {
    mill_id: bought[0].mill_id,
    mill: bought[0].mill,
    delivered_g: bought.sum(each => each.gross_g),
    figures: format.Flat(figures),
    account_g: reels.account(totals.map(each => each.entry), bought.sum(each => each.remaining_g)),
  }
}
