import keys
import server/scenarios
import ./scene { add_site, reel, with_server }

with scenarios
with Keys, KeyChecks = scene.test_keys()

test "only deliveries past their tolerance are listed, and only for purchasing" {
  with_server(() => {
    site = add_site()
    at_the_limit = reel("A").replace(`"length_mm":20000000`, `"sample_gsm":45.9`)
    _ = site.deliver([at_the_limit])
    _ = site.deliver([reel("B", gsm: 47), reel("C", gsm: 47)], day: "2027-02-10")
    _ = site.deliver([reel("D", gsm: 43)])
    _ = site.strip(4, "transit", 1_000)

    claims = site.buyer.get("/claims")
    expect claims.int_at("items.size") == 1 and claims.int_at("items.0.delivery_id") == 2
    expect claims.int_at("items.0.overweight_g") == 128_000
    expect claims.json_at("items.0.overweight_percent") == "4.44"
    expect claims.json_at("items.0.amount") == "76.80"

    matching = "plant_id=1&mill_id=1&from=2027-02-10&to=2027-02-10"
    expect site.buyer.get("/claims?{matching}").body == claims.body
    for query in ["plant_id=2", "mill_id=2", "from=2027-02-11", "to=2027-02-09"] {
      expect site.buyer.get("/claims?{query}").int_at("items.size") == 0
    }

    for other in [site.crew, site.keeper] { expect other.get("/claims").status() == 403 }
  })
}

test "transit damage adds to a claim, and nothing that happens in the plant does" {
  with_server(() => {
    site = add_site()
    _ = site.deliver([reel("A", gsm: 48), reel("B", gsm: 48)])
    _ = site.deliver([reel("C")])
    _ = site.strip(1, "transit", 1_090)
    claims = site.buyer.get("/claims")
    expect claims.int_at("items.0.damaged_g") == 26_280
    expect claims.json_at("items.0.amount") == "130.96"

    _ = site.schedule("Coast", pages: 8, copies: 30_000)
    _ = site.strip(2, "pressroom", 1_000)
    _ = site.strip(1, "storage", 1_050)
    spoiled = `{"startup":900,"reel_change":80,"web_break":700,"print_fault":60,"paper_fault":500}`
    for reel_id in [1, 3] {
      mounting = site.mount(reel_id, web_id: 1).int_at("id")
      expect site.dismount(mounting, 300, good: 9_000, spoiled).status() == 200
    }

    _ = site.measure(2, 400)
    _ = site.crew.post("{site.path}/reels/1/scrap", "")
    expect site.buyer.get("/claims").body == claims.body
  })
}

test "damage that was wrongly put down to transit can be taken out of a claim" {
  with_server(() => {
    site = add_site()
    _ = site.deliver([reel("A", gsm: 48)])
    claims = site.buyer.get("/claims").body
    _ = site.strip(1, "transit", 1_090)
    expect site.crew.delete("{site.path}/reels/1/transit-damage").status() == 204
    expect site.crew.delete("{site.path}/reels/1/transit-damage").status() == 404
    expect site.buyer.get("/claims").body == claims
    expect site.show_reel(1).int_at("account_g.pressroom_damage") == 28_032
  })
}
