import keys
import server/scenarios
import ./press { Cutoff, PageWidth, PagesAcross, Press }
import ./scene { SentReel, Site, add_site, columns, reel, usual_press, with_server }

with scenarios
with Keys, KeyChecks = scene.test_keys()

test "heavy paper that's cheaper by the tonne costs more by the copy" {
  with_server(() => {
    site = add_site()
    _ = site.deliver([reel("untried")])
    _ = site.deliver([reel("heavy", gsm: 48)], scene.add_order(site.buyer, "Lake", 580))
    _ = site.deliver([reel("light"), reel("in stock")], scene.add_order(site.buyer, "Fjord", 600))
    _ = site.schedule("Coast", pages: 16, copies: 39_000)
    _ = site.dismount(site.mount(2, web_id: 1).int_at("id"), 100, 39_000, `{"startup":1000}`)
    _ = site.dismount(site.mount(3, web_id: 2).int_at("id"), 100, 39_000, `{"startup":1000}`)

    // Each used a whole reel, and made half of every copy.
    report = site.buyer.get("/yields")
    expect report.text_at("mills.0.mill") == "Fjord" and report.text_at("mills.1.mill") == "Lake"
    expect report.json_at("mills.0.cost") == "876.00" and report.json_at("mills.1.cost") == "902.48"
    expect report.json_at("mills.0.good_copies") == "19500.0000"
    expect report.json_at("mills.0.cost_per_good_copy") == "0.0449"
    expect report.json_at("mills.1.cost_per_good_copy") == "0.0463"
    expect report.int_at("mills.0.pages_per_tonne") == 213_699
    expect report.int_at("mills.1.pages_per_tonne") == 200_514
    expect report.int_at("mills.0.delivered_g") == 2_920_000
    expect report.int_at("mills.0.account_g.startup") == 36_000
    expect report.int_at("mills.0.account_g.remaining") == 1_440_000
    expect report.int_at("mills.2.used_g") == 0

    expect site.buyer.get("/yields?mill_id=2").int_at("mills.size") == 1
    expect site.buyer.get("/yields?from=2027-03-02").int_at("mills.size") == 0
    expect site.keeper.get("/yields").status() == 403
  })
}

test "a reel is charged only for the paper that has left it, at its own order's price" {
  with_server(() => {
    site = add_site()
    dearer = `{"mill_id":1,"reference":"dearer","gsm":45,"price_per_tonne":700}`
    _ = site.deliver([reel("printed")])
    _ = site.deliver([reel("torn")], site.buyer.post("/orders", dearer).int_at("id"))
    _ = site.schedule("Coast", pages: 12, copies: 30_000)
    _ = site.dismount(site.mount(1, web_id: 1).int_at("id"), 500, good: 30_000)
    _ = site.strip(2, "pressroom", 700)

    // Four fifths of one reel's 1,460,000 g are gone, and three fifths of the other's.
    report = site.buyer.get("/yields")
    expect report.int_at("mills.size") == 1
    expect report.int_at("mills.0.used_g") == 1_168_000 + 876_000
    expect report.json_at("mills.0.cost") == "1314.00"
    expect report.int_at("mills.0.good_pages") == 240_000
    expect report.json_at("mills.0.cost_per_good_copy") == "0.0657"
    expect report.int_at("mills.0.account_g.remaining") == 288_000 + 576_000
  })
}

test "yields and claims choose the same deliveries, by plant and by day" {
  with_server(() => {
    (north, south) = (add_site(), add_site("South"))
    _ = north.deliver([reel("A")], day: "2027-03-01")
    _ = south.deliver([reel("B", gsm: 48)], north.order_id, day: "2027-03-02")
    _ = north.deliver([reel("C", gsm: 48)], day: "2027-03-03")

    answers: List<(Text, List<Text>, List<Text>)> = [
      ("?plant_id={north.id}", ["3016000"], ["3"]),
      ("?from=2027-03-02&to=2027-03-02", ["1556000"], ["2"]),
      ("?plant_id={south.id}&from=2027-03-03", [], []),
    ]
    for (query, delivered_g, delivery_ids) in answers {
      expect columns(north.buyer.get("/yields{query}"), "mills", ["delivered_g"]) == delivered_g
      expect north.claims(["delivery_id"], query) == delivery_ids
    }
  })
}

fn costs(site: Site, query: Str = "") -> List<Text> {
  columns(site.buyer.get("/yields{query}"), "mills", ["mill_id", "cost", "net_cost"])
}

test "a credit lowers the cost as its paper is used, up to what the claim now comes to" {
  with_server(() => {
    site = add_site()
    _ = site.deliver([reel("A", gsm: 48), reel("B", gsm: 48)])
    _ = site.send_letter("L1")
    _ = site.credit("N1", [(1, "115.20")])
    expect costs(site) == ["1 0.00 0.00"]
    expect not site.buyer.get("/yields").contains("cost_per_good_copy")

    _ = site.schedule("Coast", pages: 8, copies: 40_000)
    _ = site.dismount(site.mount(1, web_id: 1).int_at("id"), 100, good: 40_000)
    expect costs(site) == ["1 933.60 876.00"]
    expect columns(site.buyer.get("/yields"), "mills", [
      "cost_per_good_copy", "net_cost_per_good_copy",
    ]) == ["0.0233 0.0219"]

    _ = site.set_price(300)
    expect costs(site) == ["1 466.80 438.00"]
  })
}

test "a credit for damage alone lowers the cost in the same way" {
  with_server(() => {
    site = add_site()
    _ = site.deliver([reel("A")])
    _ = site.strip(1, "transit", 1_000)
    _ = site.send_letter("L1")
    _ = site.credit("N1", [(1, "151.20")])
    expect costs(site) == ["1 153.30 126.84"]

    _ = site.schedule("Coast", pages: 8, copies: 33_000)
    _ = site.dismount(site.mount(1, web_id: 1).int_at("id"), 100, good: 33_000)
    expect costs(site) == ["1 876.00 724.80"]
    expect site.buyer.get("/yields").json_at("mills.0.net_cost_per_good_copy") == "0.0220"
  })
}

test "each chosen delivery's credit is rounded down by itself, and a removed one's doesn't count" {
  with_server(() => {
    site = add_site()
    for label in ["A", "B", "C"] { _ = site.deliver_heavy(label) }
    _ = site.deliver([reel("D", gsm: 48)], day: "2027-02-10")
    _ = site.deliver_heavy("E", scene.add_order(site.buyer, "Lake"))
    _ = site.send_letter("L1")
    _ = site.send_letter("L1", mill_id: 2)
    _ = site.credit("N1", [(1, "0.02"), (2, "0.02"), (3, "50"), (4, "10")])
    _ = site.credit("N1", [(5, "57.60")], mill_id: 2)

    // Four fifths of each reel are gone.
    for reel_id in 1..=5 { _ = site.strip(reel_id, "storage", 500) }
    _ = site.remove_delivery(3)
    _ = site.drop_claim(4)
    expect costs(site) == ["1 2240.64 2232.62", "2 746.88 700.80"]
    expect costs(site, "?to=2027-02-10") == ["1 746.88 738.88"]
  })
}

// Receives a reel, and runs it to its core for an edition of one web.
fn run_reel(site: Site, order_id: Int, sent: SentReel, good: Int, pages: Int = 8) {
  reel_id = site.deliver([sent], order_id).int_at("reels.0.id")
  web_id = site.schedule("for reel {reel_id}", pages, copies: 1_000).int_at("webs.0.id")
  expect site.dismount(site.mount(reel_id, web_id).int_at("id"), 100, good).status() == 200
}

test "lighter paper ranks first, though it was printed at a plant with longer pages" {
  with_server(() => {
    (north, south) = (add_site(), add_site("South", Press { ..usual_press, cutoff_mm: 578 }))
    _ = north.deliver([reel("unused")], scene.add_order(north.buyer, "New"))
    run_reel(north, scene.add_order(north.buyer, "Heavy"), reel("heavy", gsm: 48), good: 40_000)
    run_reel(south, scene.add_order(north.buyer, "Light"), reel("true"), good: 34_602)

    report = north.buyer.get("/yields")
    expect columns(report, "mills", ["mill"]) == ["Light", "Heavy", "New"]
    expect [0, 1].map(at => report.int_at("mills.{at}.good_m2_per_tonne")) == [21_918, 20_566]
    expect [0, 1].map(at => report.int_at("mills.{at}.pages_per_tonne")) == [189_600, 205_656]
    expect not report.json_at("mills.2").contains("per_tonne")
  })
}

test "mills that tie go by pages to the tonne and then as entered, and an untried one is last" {
  with_server(() => {
    (north, south) = (add_site(), add_site("South", Press { ..usual_press, cutoff_mm: 1_000 }))
    _ = north.deliver([reel("unused")], scene.add_order(north.buyer, "Untried"))
    run_reel(north, scene.add_order(north.buyer, "Wasted"), reel("A"), good: 0)
    run_reel(south, scene.add_order(north.buyer, "Long pages"), reel("B"), good: 20_000)
    run_reel(north, scene.add_order(north.buyer, "Earlier"), reel("C"), good: 40_000)
    run_reel(north, scene.add_order(north.buyer, "Later"), reel("D"), good: 40_000)

    report = north.buyer.get("/yields")
    expect columns(report, "mills", ["mill"])
      == ["Earlier", "Later", "Long pages", "Wasted", "Untried"]
    expect [0, 1, 2, 3].map(at => report.int_at("mills.{at}.good_m2_per_tonne"))
      == [21_918, 21_918, 21_918, 0]
  })
}

type Mill = Int where 0 <= it <= 2
type Gsm = Int where 40 <= it <= 52
type Percent = Int where 0 <= it <= 100

// One of a mill's reels, at a plant of its own. Part of its length becomes good copies.
data Job {
  mill: Mill,
  gsm: Gsm,
  good_percent: Percent,
  page_width_mm: PageWidth,
  cutoff_mm: Cutoff,
  pages_across: PagesAcross,
}

fn Job.width_mm(self) -> Int { @page_width_mm * @pages_across }
fn Job.gross_g(self) -> Int { @width_mm() * 20 * @gsm + 20_000 }
fn Job.good_copies(self) -> Int { 200_000 * @good_percent / @cutoff_mm }

// In square meters.
fn printed_to_the_tonne(jobs: [Job]) -> F64 {
  area_m2 = jobs.sum(job => F64(job.good_copies() * job.cutoff_mm * job.width_mm()) / 1e6)
  area_m2 / jobs.sum(job => F64(job.gross_g()) / 1e6)
}

type Jobs = List<Job> where 2 <= it.size <= 4

test "the mill with more printed paper to the tonne ranks higher, on any presses" (jobs: Jobs) {
  set_time_limit(2m)
  with_server(() => {
    buyer = scene.add_account("buyer", :purchasing)
    order_ids = [0, 1, 2].map(mill => scene.add_order(buyer, "{mill}"))
    for at, job in jobs {
      Job { page_width_mm, cutoff_mm, pages_across, .. } = job
      site = add_site("plant {at}", Press { page_width_mm, cutoff_mm, pages_across, stub_mm: 0 })
      sent = reel("{at}", job.width_mm(), job.gsm)
      run_reel(site, order_ids[job.mill], sent, job.good_copies(), pages: 2 * pages_across)
    }

    report = buyer.get("/yields")
    ranked = columns(report, "mills", ["mill"])
    exact = ranked.map(name => printed_to_the_tonne(jobs.filter(job => "{job.mill}" == name)))
    expect exact.size == Set.of(jobs.map(job => job.mill)).size

    // The figure is in whole square meters, so mills can tie if they're less than one apart.
    for at in 1..exact.size { expect exact[at - 1] >= exact[at] - 1.0 }
    for at, figure in exact {
      expect (F64(report.int_at("mills.{at}.good_m2_per_tonne")) - figure).abs() < 0.500001
    }
  })
}
