import keys
import tasks
import server/scenarios
import ./scene { SentReel, Site, add_site, columns, outcome, reel, reel_weighing, with_server }

with scenarios
with Keys, KeyChecks = scene.test_keys()

// The tests read these fields of a claim, either to see what it's for or how it was worked out.
const owed: List<Str> = ["mill", "overweight_g", "damaged_g", "amount"]

const figures: List<Str> = [
  "paper_g", "ordered_g", "overweight_g", "overweight_percent", "damaged_g", "amount", "status",
]

test "only deliveries past their tolerance are listed for their weight, and only for purchasing" {
  with_server(() => {
    site = add_site()
    at_the_limit = SentReel { ..reel("A"), length_mm: none, sample_gsm: 45.9 }
    _ = site.deliver([at_the_limit])
    _ = site.deliver([reel("B", gsm: 47), reel("C", gsm: 47)], day: "2027-02-10")
    _ = site.deliver([reel("D", gsm: 43)])
    _ = site.strip(4, "storage", 1_000)

    claims = site.buyer.get("/claims")
    expect claims.int_at("items.size") == 1 and claims.int_at("items.0.delivery_id") == 2
    expect claims.int_at("items.0.overweight_g") == 128_000
    expect claims.json_at("items.0.overweight_percent") == "4.44"
    expect claims.json_at("items.0.amount") == "76.80"

    matching = "plant_id=1&mill_id=1&from=2027-02-10&to=2027-02-10"
    expect site.buyer.get("/claims?{matching}").body == claims.body
    for query in ["plant_id=2", "mill_id=2", "from=2027-02-11", "to=2027-02-09"] {
      expect site.buyer.get("/claims?{query}").int_at("items.size") == 0
    }

    for other in [site.crew, site.keeper] { expect other.get("/claims").status() == 403 }
  })
}

test "a reel of the right weight gives a claim once it's stripped for damage in transit" {
  with_server(() => {
    site = add_site()
    _ = site.deliver([reel("A")])
    expect site.claims(figures).is_empty()
    _ = site.strip(1, "transit", 1_000)
    expect site.claims(figures) == ["1440000 1440000 0 0.00 252000 151.20 unsent"]

    claims = site.buyer.get("/claims")
    matching = "plant_id=1&mill_id=1&from=2027-03-01&to=2027-03-01&status=unsent"
    expect site.buyer.get("/claims?{matching}").body == claims.body
    for query in ["plant_id=2", "mill_id=2", "from=2027-03-02", "to=2027-02-28", "status=sent"] {
      expect site.buyer.get("/claims?{query}").int_at("items.size") == 0
    }
  })
}

test "damage is claimed as it was billed up to the tolerance, and as it was ordered past that" {
  with_server(() => {
    site = add_site()
    for at, gross_g in [1_420_000, 1_488_800, 1_488_801] {
      _ = site.deliver([reel_weighing("{at}", gross_g)])
      _ = site.strip(at + 1, "transit", 1_000)
    }

    expect site.claims(figures).reversed() == [
      "1400000 1440000 0 0.00 245000 147.00 unsent",
      "1468800 1440000 0 0.00 257040 154.22 unsent",
      "1468801 1440000 28801 2.00 252000 168.48 unsent",
    ]
  })
}

test "a heavy reel in a delivery that's within its tolerance is claimed only for its damage" {
  with_server(() => {
    site = add_site()
    _ = site.deliver([reel("A", gsm: 48), reel_weighing("B", 1_380_000)])
    _ = site.strip(1, "transit", 1_090)
    expect site.claims(figures) == ["2896000 2880000 0 0.00 28032 16.81 unsent"]
  })
}

test "a heavy reel and a true one are claimed alike for the same length of damage" {
  reel_id = each(1, 2)
  with_server(() => {
    site = add_site()
    _ = site.deliver([reel("heavy", gsm: 48), reel("true")])
    _ = site.strip(reel_id, "transit", 1_000)
    expect site.claims(figures) == ["2976000 2880000 96000 3.33 252000 208.80 unsent"]
  })
}

test "a heavy reel that's ruined among true ones is claimed for just what its paper cost" {
  with_server(() => {
    site = add_site()
    _ = site.deliver([reel_weighing("A", 1_748_000)] + ["B", "C", "D", "E"].map(each => reel(each)))
    _ = site.strip(1, "transit", 100)
    expect site.claims(figures) == ["7488000 7200000 288000 4.00 1440000 1036.80 unsent"]
  })
}

test "a light reel in a heavy delivery is claimed for more than was stripped from it" {
  with_server(() => {
    site = add_site()
    _ = site.deliver([reel_weighing("heavy", 1_652_000), reel_weighing("light", 1_420_000)])
    _ = site.strip(2, "transit", 1_000)
    expect site.show_reel(2).int_at("account_g.transit_damage") == 245_000
    expect site.claims(figures) == ["3032000 2880000 152000 5.28 252000 242.40 unsent"]

    _ = site.strip(1, "transit", 100)
    expect site.withdraw_transit_damage(2).status() == 204
    expect site.claims(figures) == ["3032000 2880000 152000 5.28 1440000 955.20 unsent"]
  })
}

type Gsm = Int where 35 <= it <= 70
type Kilometers = Int where 1 <= it <= 30
type Stripped = Int where 100 <= it <= 1_100
data Arrival { is_narrow: Bool, gsm: Gsm, km: Kilometers, stripped_to: Stripped }
type Arrivals = List<Arrival> where 2 <= it.size <= 4

// This goes by the length that's left, and knows nothing of how a claim is worked out.
test "a heavy delivery's claim leaves the mill paid for just the sound paper, as it was ordered" (
  arrivals: Arrivals,
) {
  set_time_limit(2m)
  with_server(() => {
    site = add_site()

    // The last two reels make the delivery heavy, however light the others are.
    heavy = Arrival { is_narrow: false, gsm: 70, km: 30, stripped_to: 1_100 }
    all = arrivals + [heavy, heavy]
    widths = all.map(each => if each.is_narrow { 800 } else { 1_600 })
    _ = site.deliver(
      List.filled_by(all.size, at => reel("{at}", widths[at], all[at].gsm, all[at].km * 1_000_000))
    )

    var sound_g = 0
    for at, arrival in all {
      left_mm = site.strip(at + 1, "transit", arrival.stripped_to).int_at("remaining_mm")
      sound_g += left_mm * widths[at] * 45 / 1_000_000
    }

    claims = site.buyer.get("/claims")
    claimed_g = claims.int_at("items.0.overweight_g") + claims.int_at("items.0.damaged_g")
    paid_for_g = claims.int_at("items.0.paper_g") - claimed_g

    // What's left of a reel, what was stripped and what that should weigh are each rounded.
    expect paid_for_g >= 0 and (paid_for_g - sound_g).abs() <= 3 * arrivals.size
  })
}

test "other damage gives no claim, and nor does a tear that stripped nothing" {
  with_server(() => {
    site = add_site()
    _ = site.deliver([reel("A"), reel("B"), reel("C")])
    _ = site.strip(1, "storage", 1_000)
    _ = site.strip(2, "pressroom", 1_000)
    expect site.strip(3, "transit", 1_100).status() == 200
    expect site.claims(figures).is_empty()
    expect site.send_letter("L1", only: [1]).status() == 404
    expect site.drop_claim(1).status() == 404
  })
}

test "transit damage adds to a claim, and nothing that happens in the plant does" {
  with_server(() => {
    site = add_site()
    _ = site.deliver([reel("A", gsm: 48), reel("B", gsm: 48)])
    _ = site.deliver([reel("C")])
    _ = site.strip(1, "transit", 1_090)
    claims = site.buyer.get("/claims")
    expect claims.int_at("items.0.damaged_g") == 26_280
    expect claims.json_at("items.0.amount") == "130.96"

    _ = site.schedule("Coast", pages: 8, copies: 30_000)
    _ = site.strip(2, "pressroom", 1_000)
    _ = site.strip(1, "storage", 1_050)
    spoiled = `{"startup":900,"reel_change":80,"web_break":700,"print_fault":60,"paper_fault":500}`
    for reel_id in [1, 3] {
      mounting = site.mount(reel_id, web_id: 1).int_at("id")
      expect site.dismount(mounting, 300, good: 9_000, spoiled).status() == 200
    }

    _ = site.measure(2, 400)
    _ = site.crew.post("{site.path}/reels/1/scrap", "")
    expect site.buyer.get("/claims").body == claims.body
  })
}

test "damage that was wrongly put down to transit can be taken out of a claim" {
  with_server(() => {
    site = add_site()
    _ = site.deliver([reel("A", gsm: 48)])
    claims = site.buyer.get("/claims").body
    _ = site.strip(1, "transit", 1_090)
    expect site.withdraw_transit_damage(1).status() == 204
    expect site.withdraw_transit_damage(1).status() == 404
    expect site.buyer.get("/claims").body == claims
    expect site.show_reel(1).int_at("account_g.pressroom_damage") == 28_032
  })
}

test "paper that's found on a reel after all leaves its claim, whatever then becomes of it" {
  is_measured = each(true, false)
  with_server(() => {
    site = add_site()
    _ = site.deliver([reel("A", gsm: 48)])
    _ = site.schedule("Coast", pages: 8, copies: 1_000)
    _ = site.strip(1, "transit", 109)  // They meant 1,090.
    found = if is_measured {
      site.measure(1, 1_090)
    } else {
      site.dismount(site.mount(1, web_id: 1).int_at("id"), 1_090, good: 0)
    }

    expect found.status() == 200 and site.strip(1, "pressroom", 500).status() == 200
    expect site.claims(owed) == ["North mill 96000 26280 73.36"]

    shown = site.show_reel(1)
    expect shown.int_at("account_g.transit_damage") == 28_032
    expect shown.int_at("account_g.unexplained") == 0
  })
}

test "paper that went through the press leaves its claim, and no recount puts it back" {
  with_server(() => {
    site = add_site()
    _ = site.deliver([reel("A", gsm: 48)])
    _ = site.schedule("Coast", pages: 8, copies: 32_000)
    _ = site.strip(1, "transit", 990)  // They meant 1,090.
    expect site.buyer.get("/claims").json_at("items.0.amount") == "223.12"

    _ = site.dismount(site.mount(1, web_id: 1).int_at("id"), 100, 32_000, `{"web_break":7270}`)
    after_run = "North mill 96000 26280 73.36"
    expect site.claims(owed) == [after_run]
    expect site.grams_in(1, ["good_copies", "web_break"]) == [1_228_800, 279_168]
    expect site.grams_in(1, ["transit_damage", "unexplained"]) == [28_032, 0]

    _ = site.recount(1, 32_000, `{"web_break":270}`)
    expect site.claims(owed) == [after_run]
    expect site.grams_in(1, ["transit_damage", "unexplained"]) == [28_032, 268_800]

    _ = site.recount(1, 34_000, `{"web_break":7270}`)
    expect site.buyer.get("/claims").json_at("items.0.amount") == "57.60"
    expect site.grams_in(1, ["transit_damage", "unexplained"]) == [0, -48_768]
  })
}

test "one reel's copies don't count against another's transit damage" {
  with_server(() => {
    site = add_site()
    _ = site.deliver([reel("A", gsm: 48), reel("B", gsm: 48)])
    _ = site.schedule("Coast", pages: 8, copies: 41_000)
    _ = site.strip(1, "transit", 1_090)
    _ = site.dismount(site.mount(2, web_id: 1).int_at("id"), 100, good: 41_000)
    expect site.grams_in(1, ["transit_damage", "unexplained"]) == [28_032, 0]
    expect site.grams_in(2, ["transit_damage", "unexplained"]) == [0, -38_400]
    expect site.buyer.get("/claims").json_at("items.0.amount") == "130.96"
  })
}

test "a measurement counts against transit damage, though other waste has left the reel since" {
  with_server(() => {
    site = add_site()
    _ = site.deliver([reel("A")])
    _ = site.strip(1, "transit", 700)
    _ = site.strip(1, "storage", 100)
    _ = site.measure(1, 500)
    expect site.grams_in(1, ["transit_damage", "unexplained"]) == [576_000, 0]
  })
}

test "scrapping a reel keeps its claim, and measuring it again takes the damage back" {
  with_server(() => {
    site = add_site()
    _ = site.deliver([reel("A")])
    _ = site.strip(1, "transit", 1_000)
    expect site.crew.post("{site.path}/reels/1/scrap", "").status() == 200
    expect site.claims(["amount"]) == ["151.20"]

    _ = site.measure(1, 1_000)
    expect site.grams_in(1, ["transit_damage", "stub", "unexplained", "remaining"])
      == [0, 1_188_000, -936_000, 1_188_000]
    expect site.claims(["amount"]).is_empty()
  })
}

test "entering a delivery again can't turn the pressroom's damage into a claim" {
  with_server(() => {
    site = add_site()
    _ = site.deliver([reel("A", gsm: 48), reel("B", gsm: 48)])
    before = site.claims(owed)
    _ = site.strip(2, "pressroom", 700)

    removal = site.remove_delivery(1)
    _ = site.deliver([reel("A", gsm: 48), reel("B", gsm: 48)])
    _ = site.strip(site.crew.get("{site.path}/reels?label=B").int_at("items.0.id"), "transit", 700)
    expect site.claims(owed) == before
    expect removal.status() == 409
  })
}

test "each delivery is claimed for its own transit damage, at its own price" {
  with_server(() => {
    site = add_site()
    _ = site.deliver([reel("A", gsm: 48)])
    _ = site.deliver([reel("B", gsm: 48)], scene.add_order(site.buyer, "Lake", 500))
    _ = site.deliver([reel("C", gsm: 48)])
    _ = site.strip(1, "transit", 1_090)
    _ = site.strip(2, "transit", 700)

    expect site.claims(owed)
      == ["North mill 96000 0 57.60", "Lake 96000 864000 480.00", "North mill 96000 26280 73.36"]
  })
}

test "a delivery is weighed by its own order's grammage and tolerance" {
  with_server(() => {
    site = add_site()
    thick = scene.add_order(site.buyer, "Thick", gsm: 50)
    lenient = scene.add_order(site.buyer, "Lenient", gsm: 40, tolerance_percent: 20)
    strict = scene.add_order(site.buyer, "Strict", gsm: 52, tolerance_percent: 0)

    // Each of these is at the very limit.
    for (order_id, gsm) in [(thick, 51), (lenient, 48), (strict, 52)] {
      expect site.deliver([reel("{order_id} within", gsm: gsm)], order_id).status() == 201
    }

    expect site.claims(owed).is_empty()

    for (order_id, gsm) in [(thick, 52), (lenient, 49), (strict, 53)] {
      _ = site.deliver([reel("{order_id} over", gsm: gsm)], order_id)
    }

    expect site.claims(owed)
      == ["Strict 32000 0 19.20", "Lenient 288000 0 172.80", "Thick 64000 0 38.40"]
  })
}

test "a corrected price applies to a past delivery's claim" {
  with_server(() => {
    site = add_site()
    _ = site.deliver([reel("A", gsm: 48)])
    _ = site.deliver([reel("B", gsm: 48)], scene.add_order(site.buyer, "Lake"))
    _ = site.buyer.put("/orders/{site.order_id}/price", `{"price_per_tonne":500}`)
    expect site.claims(owed) == ["Lake 96000 0 57.60", "North mill 96000 0 48.00"]
  })
}

test "a drop can be repeated and undone, for a claim and nothing else" {
  with_server(() => {
    site = add_site()
    _ = site.deliver_heavy("A")
    _ = site.deliver([reel("true")])
    for _ in 0..2 { expect site.drop_claim(1).status() == 204 }
    expect site.buyer.get("/claims").text_at("items.0.status") == "dropped"
    expect outcome(site.send_letter("L1")) == "409 nothing_to_send"
    for _ in 0..2 { expect site.undo_drop(1).status() == 204 }
    expect site.buyer.get("/claims").text_at("items.0.status") == "unsent"

    // A drop doesn't keep a delivery among the claims, or pass to one that's entered again.
    _ = site.drop_claim(1)
    expect site.remove_delivery(1).status() == 204
    _ = site.deliver_heavy("A")
    expect site.claims(["delivery_id", "status"]) == ["3 unsent"]
    for id in [1, 2, 4] {
      expect site.drop_claim(id).status() == 404 and site.undo_drop(id).status() == 404
    }
  })
}

test "a claim that a letter has named can be dropped at the moment that its delivery is removed" {
  delay = 2ms * each(0..40)
  with_server(() => {
    site = add_site()
    _ = site.deliver_heavy("A")
    _ = site.send_letter("L1")
    statuses = tasks.map_index(2, at => {
      if at == 0 { return site.remove_delivery(1).status() }

      _ = tasks.sleep(delay)
      site.drop_claim(1).status()
    })

    expect statuses == [204, 204]
  })
}

test "a reel with no wrapper or core has a claim" {
  with_server(() => {
    site = add_site()
    _ = site.deliver([SentReel { ..reel("A", gsm: 48), wrapper_g: 0, core_g: 0 }])
    expect site.buyer.get("/claims").json_at("items.0.amount") == "69.60"
  })
}

test "claims with one status come in full pages, among those of others" {
  with_server(() => {
    site = add_site()
    for at in 0..8 { _ = site.deliver_heavy("{at}") }
    _ = site.send_letter("L1", only: [2, 3, 5, 6, 7])
    _ = site.remove_delivery(6)

    first = site.buyer.get("/claims?status=sent&limit=2")
    last = site.buyer.get("/claims?status=sent&limit=2&after={first.text_at("next")}")
    expect columns(first, "items", ["delivery_id"]) == ["7", "5"]
    expect columns(last, "items", ["delivery_id"]) == ["3", "2"] and not last.contains(`"next"`)

    expect site.claims(["delivery_id"], "?status=overstated") == ["6"]
    for query in ["status=settled", "status=sent&plant_id=2"] {
      expect site.buyer.get("/claims?{query}").int_at("items.size") == 0
    }

    expect site.buyer.get("/claims?status=paid").status() == 400
  })
}
