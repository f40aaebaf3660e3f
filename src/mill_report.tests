import keys
import server/scenarios
import ./scene { add_site, reel, with_server }

with scenarios
with Keys, KeyChecks = scene.test_keys()

test "heavy paper that's cheaper by the tonne costs more by the copy" {
  with_server(() => {
    site = add_site()
    _ = site.deliver([reel("untried")])
    _ = site.deliver([reel("heavy", gsm: 48)], scene.add_order(site.buyer, "Lake", 580))
    _ = site.deliver([reel("light"), reel("in stock")], scene.add_order(site.buyer, "Fjord", 600))
    _ = site.schedule("Coast", pages: 16, copies: 39_000)
    _ = site.dismount(site.mount(2, web_id: 1).int_at("id"), 100, 39_000, `{"startup":1000}`)
    _ = site.dismount(site.mount(3, web_id: 2).int_at("id"), 100, 39_000, `{"startup":1000}`)

    // Each used a whole reel, and made half of every copy.
    report = site.buyer.get("/yields")
    expect report.text_at("mills.0.mill") == "Fjord" and report.text_at("mills.1.mill") == "Lake"
    expect report.json_at("mills.0.cost") == "876.00" and report.json_at("mills.1.cost") == "902.48"
    expect report.json_at("mills.0.good_copies") == "19500.0000"
    expect report.json_at("mills.0.cost_per_good_copy") == "0.0449"
    expect report.json_at("mills.1.cost_per_good_copy") == "0.0463"
    expect report.int_at("mills.0.pages_per_tonne") == 213_699
    expect report.int_at("mills.1.pages_per_tonne") == 200_514
    expect report.int_at("mills.0.delivered_g") == 2_920_000
    expect report.int_at("mills.0.account_g.startup") == 36_000
    expect report.int_at("mills.0.account_g.remaining") == 1_440_000
    expect report.int_at("mills.2.used_g") == 0

    expect site.buyer.get("/yields?mill_id=2").int_at("mills.size") == 1
    expect site.buyer.get("/yields?from=2027-03-02").int_at("mills.size") == 0
    expect site.keeper.get("/yields").status() == 403
  })
}

test "a reel is charged only for the paper that has left it, at its own order's price" {
  with_server(() => {
    site = add_site()
    dearer = `{"mill_id":1,"reference":"dearer","gsm":45,"price_per_tonne":700}`
    _ = site.deliver([reel("printed")])
    _ = site.deliver([reel("torn")], site.buyer.post("/orders", dearer).int_at("id"))
    _ = site.schedule("Coast", pages: 12, copies: 30_000)
    _ = site.dismount(site.mount(1, web_id: 1).int_at("id"), 500, good: 30_000)
    _ = site.strip(2, "pressroom", 700)

    // Four fifths of one reel's 1,460,000 g are gone, and three fifths of the other's.
    report = site.buyer.get("/yields")
    expect report.int_at("mills.size") == 1
    expect report.int_at("mills.0.used_g") == 1_168_000 + 876_000
    expect report.json_at("mills.0.cost") == "1314.00"
    expect report.int_at("mills.0.good_pages") == 240_000
    expect report.json_at("mills.0.cost_per_good_copy") == "0.0657"
    expect report.int_at("mills.0.account_g.remaining") == 288_000 + 576_000
  })
}
