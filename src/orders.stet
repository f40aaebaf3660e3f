// The mills, and the orders that purchasing places with them.
import error
import json { Json }
import sql { Row }
import server/db { Page, Tx }
import server/http { Created, SignedIn }
import server/row_ids { Id }
import server/verbs { Verbs }
import ./access { Buyer, Mills, Orders }
import ./paper { Grammage }
import ./terms { Price, Tolerance }
import ./wire { Name, Paging }

pub fn add_routes(edit router: http.Router<Text>) {
  router.read("GET /mills", list_mills)
  router.change("POST /mills", add_mill)
  router.read("GET /orders", list_orders)
  router.change("POST /orders", add_order)
  router.change("PUT /orders/:id/price", set_price)
}

data NewMill is Json { name: Name }
data Mill is Json, Row { id: Id<Mills>, name: Text }

fn list_mills(_: SignedIn<Text>, paging: Paging) -> Page<Mill> {
  db.page<Mill>(access.mills(), "id", paging.page())
}

fn add_mill(buyer: Buyer, edit tx: Tx, new: NewMill) -> Created<Mill> {
  mill = tx.execute_one<Mill>("""
    insert into {access.mills_for(buyer)} (name) values ({new.name})
    on conflict (name) do nothing returning *
    """)
    else fail error.conflict("another mill has that name", code: "name_taken")
  Created(mill)
}

data NewOrder is Json {
  mill_id: Int,
  reference: Name,
  gsm: Grammage,
  tolerance_percent: Tolerance = 2,
  price_per_tonne: Price,
}

pub data Order is Row {
  id: Id<Orders>,
  mill_id: Int,
  reference: Text,
  gsm: Grammage,
  tolerance_percent: Tolerance,
  price_per_tonne: Price,
}

// Storekeepers look orders up to receive their deliveries, but aren't shown the price.
data OrderView is Json {
  id: Id<Orders>,
  mill_id: Int,
  reference: Text,
  gsm: Grammage,
  tolerance_percent: Tolerance,
  price_per_tonne: Price?,
}

fn Order.view(self, shows_price: Bool) -> OrderView {
  claim result.price_per_tonne == if shows_price { some(@price_per_tonne) } else { none }

  OrderView {
    id: @id,
    mill_id: @mill_id,
    reference: @reference,
    gsm: @gsm,
    tolerance_percent: @tolerance_percent,
    price_per_tonne: if shows_price { @price_per_tonne } else { none },
  }
}

pub fn find(edit tx: Tx, id: Int) -> Order {
  tx.find<Order>(access.orders(), id) else fail error.not_found("there's no such order")
}

fn list_orders(caller: SignedIn<Text>, paging: Paging) -> Page<OrderView> {
  page = db.page<Order>(access.orders(), "id desc", paging.page())
  Page { items: page.items.map(order => order.view(access.sees_money(caller))), next: page.next }
}

fn add_order(buyer: Buyer, edit tx: Tx, new: NewOrder) -> Created<OrderView> {
  _ = tx.find<Mill>(access.mills(), new.mill_id) else fail error.not_found("there's no such mill")
  order = tx.execute_one<Order>("""
    insert into {access.orders_for(buyer)}
      (mill_id, reference, gsm, tolerance_percent, price_per_tonne)
    values
      ({new.mill_id}, {new.reference}, {new.gsm}, {new.tolerance_percent}, {new.price_per_tonne})
    on conflict (mill_id, reference) do nothing returning *
    """)
    else fail error.conflict("that mill has an order with that reference", code: "name_taken")
  Created(order.view(shows_price: true))
}

data NewPrice is Json { price_per_tonne: Price }

// This is for correcting a price, since it applies to what has already been delivered too.
fn set_price(buyer: Buyer, edit tx: Tx, id: Int, new: NewPrice) {
  access.hold_letters(edit tx, id)
  tx.must_change(
    "update {access.orders_for(buyer)} set price_per_tonne = {new.price_per_tonne} where id = {id}"
  )
}
