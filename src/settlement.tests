// Follows claims through their letters, credits and drops.
import keys
import server/scenarios { Reply }
import ./scene { Lowering, Site, add_site, changes, columns, outcome, reel, with_server }

with scenarios
with Keys, KeyChecks = scene.test_keys()

// Returns a claim's status, and then its amount and what's been claimed and credited.
fn standing(site: Site, id: Int) -> Text {
  shown = site.claims(["delivery_id", "status", "amount", "claimed", "credited"])
  shown.filter_map(line => line.strip_prefix("{id} ")).join("; ")
}

// The deliveries, in the order that they arrive.
const a = 1
const b = 2
const c = 3
const other_mills = 4
const d = 5
const e = 6

fn send_first_letter(north: Site, south: Site) {
  _ = north.deliver_heavy("A")
  _ = south.deliver([reel("B1", gsm: 48), reel("B2", gsm: 48)], north.order_id)
  _ = north.deliver([reel("C")])
  _ = south.deliver_heavy("other")
  expect standing(north, a) == "unsent 57.60 0.00 0.00"
  expect standing(north, b) == "unsent 115.20 0.00 0.00"
  for id in [c, other_mills] { expect north.send_letter("L1", only: [id]).status() == 404 }

  first = north.send_letter("L1")
  expect changes(first) == ["{a} 57.60", "{b} 115.20"] and first.json_at("total") == "172.80"
  expect standing(north, a) == "sent 57.60 57.60 0.00"
  expect standing(north, b) == "sent 115.20 115.20 0.00"
  expect standing(north, other_mills) == "unsent 57.60 0.00 0.00"
  expect outcome(north.send_letter("another")) == "409 nothing_to_send"
}

fn raise_for_damage(site: Site) {
  _ = site.strip(1, "transit", 1_090)
  expect standing(site, a) == "unsent 73.36 57.60 0.00"
  expect site.buyer.get("/letters/1").int_at("lines.0.damaged_g") == 0
  expect outcome(site.send_letter("L1")) == "409 name_taken"
  expect columns(site.send_letter("L2"), "lines", ["damaged_g", "amount", "change"])
    == ["26280 73.36 15.76"]
}

fn withdraw_damage(site: Site) {
  _ = site.withdraw_transit_damage(1)
  expect standing(site, a) == "overstated 57.60 73.36 0.00"
  for label in ["D", "E"] { _ = site.deliver_heavy(label) }
  third = site.send_letter("L3", only: [d])
  expect changes(third) == ["{a} -15.76", "{d} 57.60"] and third.json_at("total") == "41.84"
  expect standing(site, e) == "unsent 57.60 0.00 0.00"
}

fn pay(site: Site) {
  before = site.buyer.get("/claims").body
  expect outcome(site.credit("N1", [(a, "73.36"), (b, "115.21")])) == "409 too_much"
  expect outcome(site.credit("N1", [(e, "0.01")])) == "409 too_much"
  expect site.buyer.get("/claims").body == before

  expect site.credit("N1", [(a, "73.36"), (b, "100.00")]).status() == 201
  expect standing(site, a) == "overpaid 57.60 57.60 73.36"
  expect standing(site, b) == "sent 115.20 115.20 100.00"
  expect site.credit("N2", [(a, "-15.76")]).status() == 201
  expect standing(site, a) == "settled 57.60 57.60 57.60"
  expect site.claims(["delivery_id"], "?status=sent") == ["{d}", "{b}"]
}

fn drop_and_correct_price(north: Site, south: Site) {
  _ = north.drop_claim(b)
  _ = south.strip(2, "transit", 1_090)
  expect standing(north, b) == "dropped 130.96 115.20 100.00"
  expect outcome(north.send_letter("L4", only: [b])) == "409 nothing_to_send"
  _ = north.set_price(500)
  expect standing(north, b) == "overstated 109.14 115.20 100.00"

  fourth = north.send_letter("L4", only: [])
  expect changes(fourth) == ["{a} -9.60", "{b} -6.06", "{d} -9.60"]
  expect fourth.json_at("total") == "-25.26"
  expect standing(north, a) == "overpaid 48.00 48.00 57.60"
  expect standing(north, b) == "dropped 109.14 109.14 100.00"
  expect standing(north, e) == "unsent 48.00 0.00 0.00"
  _ = north.undo_drop(b)
  expect standing(north, b) == "sent 109.14 109.14 100.00"

  first = north.buyer.get("/letters/1")
  expect columns(first, "lines", ["price_per_tonne"]) == ["600.00", "600.00"]
  expect first.json_at("total") == "172.80"
}

test "a mill's claims are sent, raised, corrected, paid and dropped" {
  with_server(() => {
    (north, south) = (add_site(), add_site("South"))
    send_first_letter(north, south)
    raise_for_damage(north)
    withdraw_damage(north)
    pay(north)
    drop_and_correct_price(north, south)
  })
}

test "a mistyped delivery is withdrawn by the letter that claims it rightly" {
  with_server(() => {
    site = add_site()
    _ = site.deliver_heavy("A")
    _ = site.send_letter("L1")
    expect site.remove_delivery(1).status() == 204
    _ = site.deliver([scene.reel_weighing("A", 1_508_000)])
    expect standing(site, 1) == "overstated 0.00 57.60 0.00"
    expect site.claims(["removed"]) == ["false", "true"]

    next = site.send_letter("L2")
    expect changes(next) == ["1 -57.60", "2 28.80"] and next.json_at("total") == "-28.80"
    expect standing(site, 1) == "settled 0.00 0.00 0.00"
    expect standing(site, 2) == "sent 28.80 28.80 0.00"

    _ = site.remove_delivery(site.deliver_heavy("B"))
    expect site.buyer.get("/claims").int_at("items.size") == 2
  })
}

test "a claim for damage alone is sent, raised, dropped and paid like any other" {
  with_server(() => {
    site = add_site()
    _ = site.deliver_heavy("A")
    _ = site.deliver([reel("B1"), reel("B2")])
    _ = site.strip(2, "transit", 1_090)
    first = site.send_letter("L1")
    expect changes(first) == ["{a} 57.60", "{b} 15.76"] and first.json_at("total") == "73.36"

    _ = site.strip(3, "transit", 1_090)
    expect standing(site, b) == "unsent 31.53 15.76 0.00"
    expect site.buyer.get("/claims").int_at("items.0.damaged_g") == 52_560
    _ = site.drop_claim(b)
    expect outcome(site.send_letter("L2")) == "409 nothing_to_send"
    _ = site.undo_drop(b)
    expect changes(site.send_letter("L2")) == ["{b} 15.77"]

    expect outcome(site.credit("N1", [(b, "31.54")])) == "409 too_much"
    expect site.credit("N1", [(b, "31.53")]).status() == 201
    expect standing(site, b) == "settled 31.53 31.53 31.53"
  })
}

test "a claim whose damage is all taken back is withdrawn and refunded, if a letter named it" {
  how = each(Lowering.all.filter(way => way.ends_damage))
  with_server(() => {
    site = add_site()
    _ = site.deliver([reel("A")])
    _ = site.strip(1, "transit", 1_000)
    _ = site.send_letter("L1")
    _ = site.credit("N1", [(a, "100")])
    site.prepare_to_lower_claim(how)
    expect site.lower_claim(how).status() < 300
    expect standing(site, a) == "overstated 0.00 151.20 100.00"
    expect columns(site.buyer.get("/yields"), "mills", ["net_cost"])
      == columns(site.buyer.get("/yields"), "mills", ["cost"])

    fields = ["overweight_g", "damaged_g", "amount", "removed", "change"]
    expect columns(site.send_letter("L2", only: []), "lines", fields)
      == [if how is :removal { "0 252000 0.00 true -151.20" } else { "0 0 0.00 false -151.20" }]
    expect standing(site, a) == "overpaid 0.00 0.00 100.00"
    expect site.credit("N2", [(a, "-100")]).status() == 201
    expect standing(site, a) == "settled 0.00 0.00 0.00"
    expect outcome(site.send_letter("L3", only: [a])) == "409 nothing_to_send"
  })
}

test "a claim whose damage is all taken back leaves the list, if no letter named it" {
  how = each(Lowering.all.filter(way => way.ends_damage))
  with_server(() => {
    site = add_site()
    _ = site.deliver([reel("A")])
    _ = site.strip(1, "transit", 1_000)
    _ = site.drop_claim(a)
    site.prepare_to_lower_claim(how)
    expect site.lower_claim(how).status() < 300
    expect site.buyer.get("/claims").int_at("items.size") == 0
    expect site.send_letter("L1", only: [a]).status() == 404 and site.undo_drop(a).status() == 404
  })
}

test "a dropped claim that left the list is still dropped when more damage brings it back" {
  with_server(() => {
    site = add_site()
    _ = site.deliver([reel("A1"), reel("A2")])
    _ = site.strip(1, "transit", 1_000)
    _ = site.drop_claim(a)
    expect site.withdraw_transit_damage(1).status() == 204
    _ = site.strip(2, "transit", 1_090)
    expect standing(site, a) == "dropped 15.76 0.00 0.00"
  })
}

test "a claim for damage is listed even if it comes to nothing" {
  with_server(() => {
    site = add_site()
    _ = site.deliver([reel("A")])
    _ = site.strip(1, "transit", 1_099)
    _ = site.set_price(1)
    expect standing(site, a) == "settled 0.00 0.00 0.00"
    expect outcome(site.send_letter("L1", only: [a])) == "409 nothing_to_send"
  })
}

test "only purchasing reaches a letter, a credit note or a drop" {
  with_server(() => {
    site = add_site()
    for label in ["A", "B"] { _ = site.deliver_heavy(label) }
    _ = site.send_letter("L1", only: [1])
    _ = site.credit("N1", [(1, "10")])
    _ = site.drop_claim(1)
    before = site.buyer.get("/claims").body

    for outsider in [site.keeper, site.crew, scene.admin()] {
      intruder = Site { ..site, buyer: outsider }
      reads = ["/letters", "/letters/1", "/credits", "/credits/1"].map(path => outsider.get(path))
      writes: List<Reply> = [
        intruder.send_letter("L2"),
        intruder.credit("N2", [(1, "10")]),
        intruder.drop_claim(2),
        intruder.undo_drop(1),
      ]
      expect (reads + writes).all(reply => reply.status() == 403)
    }

    expect site.buyer.get("/claims").body == before
  })
}
