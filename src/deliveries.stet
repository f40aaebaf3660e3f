// Storekeepers record the reels that arrive.
import error
import format
import json { Json }
import sql { Row }
import time { Date }
import server/db { Page, Tx }
import server/http { Created, SignedIn }
import server/row
import server/row_ids { Id }
import server/verbs { Verbs }
import ./access { Deliveries, Storekeeper }
import ./ledger { Diameter, Receipt, ReelLength, ReelWeight }
import ./orders
import ./paper { Grammage, Width }
import ./planning
import ./plants
import ./reels { ReelView }
import ./terms
import ./wire { Day, Name, Paging }

pub fn add_routes(edit router: http.Router<Text>) {
  router.query("GET /plants/:plant/deliveries", list_deliveries)
  router.change("DELETE /plants/:plant/deliveries/:id", remove)
  router.with(http.Options { max_body: 2_000_000 }, group => {
    group.change("POST /plants/:plant/deliveries", receive)
  })
}

data Delivery is Json, Row { id: Id<Deliveries>, order_id: Int, reference: Text, received_on: Date }

fn list_deliveries(_: SignedIn<Text>, edit tx: Tx, plant: Int, paging: Paging) -> Page<Delivery> {
  _ = plants.find(edit tx, plant)
  tx.page<Delivery>(access.deliveries().where("plant_id = {plant}"), "id desc", paging.page())
}

// A reel's length is read from its label, or else worked out from a weighed sample of its paper.
data Arrival is Json {
  label: Name,
  width_mm: Width,
  gross_g: ReelWeight,
  wrapper_g: ReelWeight,
  core_g: ReelWeight,
  full_diameter_mm: Diameter,
  core_diameter_mm: Diameter,
  length_mm: ReelLength?,
  sample_gsm: Grammage?,
}

// `at` is the reel's place in the request, for the message.
fn Arrival.receipt(self, at: Int) -> Receipt {
  paper_g = @gross_g - @wrapper_g - @core_g
  if paper_g <= 0 {
    fail error.bad_request("reels[{at}] weighs no more than its wrapper and core")
  }

  if @full_diameter_mm <= @core_diameter_mm {
    fail error.bad_request("reels[{at}] is no larger than its core")
  }

  length_mm = match (@length_mm, @sample_gsm) {
    (some(length), none) => length
    (none, some(gsm)) => paper.length_of(paper_g, @width_mm, gsm)
    else => fail error.bad_request("reels[{at}] needs just one of length_mm and sample_gsm")
  }

  if paper.grammage_of(paper_g, @width_mm, length_mm) is none {
    fail error.bad_request("reels[{at}] isn't 20 to 200 gsm, so check its weights and length")
  }

  Receipt {
    width_mm: @width_mm,
    gross_g: @gross_g,
    wrapper_g: @wrapper_g,
    core_g: @core_g,
    length_mm,
    full_diameter_mm: @full_diameter_mm,
    core_diameter_mm: @core_diameter_mm,
  }
}

type Arrivals = List<Arrival> where 1 <= it.size <= 1_000
data NewDelivery is Json { order_id: Int, reference: Name, received_on: Day, reels: Arrivals }
data Received is Json { delivery: format.Flat<Delivery>, reels: List<ReelView> }

fn receive(keeper: Storekeeper, edit tx: Tx, new: NewDelivery) -> Created<Received> {
  turn = keeper.worker.wait_for_turn(edit tx)
  order = orders.find(edit tx, new.order_id)
  var receipts = Map<Text, Receipt>()
  for at, arrival in new.reels {
    if receipts.has(arrival.label) { fail error.bad_request("reels[{at}] repeats a label") }
    receipts[arrival.label] = arrival.receipt(at)
  }

  weighing = terms.weigh(receipts.values(), order.gsm, order.tolerance_percent)
  delivery = row.required(tx.execute_one<Delivery>("""
    insert into {access.deliveries_for(turn)}
      (plant_id, order_id, reference, received_on, paper_g, ordered_g, allowed_g)
    values ({turn.plant_id}, {order.id}, {new.reference}, {new.received_on},
      {weighing.paper_g}, {weighing.ordered_g}, {weighing.allowed_g})
    returning *
    """))
  added = reels.receive(edit tx, turn, delivery.id.value, receipts)
  planning.refresh(edit tx, turn)
  Created(Received {
    delivery: format.Flat(delivery),
    reels: added.map(stored => stored.view(turn.press)),
  })
}

// This is for a delivery that was entered wrongly, which can then be entered again.
fn remove(keeper: Storekeeper, edit tx: Tx, id: Int) {
  turn = keeper.worker.wait_for_turn(edit tx)
  reels.remove_delivered(edit tx, turn, id)
  order_id = error.found(
    tx.execute_one<Int>(
      "delete from {access.deliveries_for(turn)} where id = {id} returning order_id"
    )
  )
  planning.refresh(edit tx, turn)
  access.hold_letters(edit tx, order_id)
}
