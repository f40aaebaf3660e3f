// Scenes that cover the whole server. Each module of routes has its own beside it.
import sql
import server/access_test { Customer }
import server/request_search
import server/scenarios { Reply, anonymous }
import server/test_db
import server/two_worlds
import ./access { Role }
import ./scene { Site, add_account, add_plant, admin, reel, with_server }

with scenarios
with Keys, KeyChecks = scene.test_keys()

test "only an admin hands out tokens, and a token ends when it's replaced or revoked" {
  with_server(() => {
    ann = add_account("ann", :purchasing)
    expect ann.get("/plants").status() == 200 and anonymous().get("/plants").status() == 401
    expect ann.post("/accounts/2/token", "").status() == 403
    expect admin().post("/accounts/2/token", "").status() == 201
    expect ann.get("/plants").status() == 401

    bo = add_account("bo", :crew, add_plant("North"))
    expect bo.get("/plants").int_at("items.0.press.cutoff_mm") == 500
    expect admin().delete("/accounts/3/token").status() == 204
    expect bo.get("/plants").status() == 401
    expect admin().get("/accounts").int_at("items.size") == 3
  })
}

test "any account's token ends just when the reply says that it was replaced or revoked" {
  (role, replaces) = (each(Role.all), each(true, false))
  with_server(() => {
    plant_id = add_plant("North")
    other = add_account("other", role, if role.works_at_a_plant() { plant_id } else { none })
    for (id, holder) in [(2, other), (1, admin())] {
      path = "/accounts/{id}/token"
      reply = if replaces { admin().post(path, "") } else { admin().delete(path) }
      expect holder.get("/plants").status() == if reply.status() < 300 { 401 } else { 200 }
    }
  })
}

test "the token that's a setting isn't reported as replaced or revoked" {
  with_server(() => {
    expect admin().delete("/accounts/1/token").status() == 409
    expect admin().post("/accounts/1/token", "").status() == 409
    expect admin().get("/accounts").status() == 200
    expect scene.breaks_rule("first_admin_stores_no_token", ["update account set token_hash = 'a'"])
  })
}

test "crews and storekeepers belong to a plant, and nobody else does" {
  with_server(() => {
    _ = add_plant("North")
    expect admin().post("/accounts", `{"name":"a","role":"crew"}`).status() == 400
    expect admin().post("/accounts", `{"name":"a","role":"crew","plant_id":2}`).status() == 404
    expect admin().post("/accounts", `{"name":"a","role":"admin","plant_id":1}`).status() == 400
  })
}

// Takes a plant through a night, leaving something for each route to work on.
fn set_up_plant(name: Str) -> Customer {
  site = scene.add_site(name)
  received = site.deliver(["A", "B", "C"].map(label => reel("{name} {label}", gsm: 48)))
  reel_ids = [0, 1, 2].map(at => received.int_at("reels.{at}.id"))
  _ = site.deliver([reel("{name} D", width_mm: 800)])
  _ = site.strip(reel_ids[2], "transit", 1_090)
  _ = site.measure(reel_ids[2], 700)
  _ = site.schedule("{name} hills", pages: 12, copies: 9_000)
  edition = site.schedule("{name} coast", pages: 16, copies: 30_000)
  _ = site.plan()
  finished = site.mount(reel_ids[0], edition.int_at("webs.0.id")).int_at("id")
  _ = site.dismount(finished, 700, good: 23_000, spoiled: `{"startup":800}`)
  _ = site.mount(reel_ids[1], edition.int_at("webs.1.id"))
  _ = site.crew.get("{site.path}/conversion?width_mm=800&gsm=45&pages=1000")
  _ = site.crew.get("{site.path}/nights/2027-03-01/plan")

  Customer {
    people: [site.keeper, site.crew],
    staff: [admin(), site.buyer],
    staff_only: [
      "/accounts/*", "/claims/*", "/letters/*", "/credits/*", "/yields", "/orders/:id/price",
    ],
    never_changes: [
      ([site.keeper, site.crew], "select * from reel where plant_id <> {site.id}"),
      ([site.keeper, site.crew], "select * from entry where plant_id <> {site.id}"),
      ([site.keeper, site.crew], "select * from edition where plant_id <> {site.id}"),
      ([site.keeper, site.crew], "select * from paper_order"),
      ([site.keeper, site.crew], "select * from letter_line"),
      ([site.keeper, site.crew], "select * from credit_line"),
      ([site.keeper, site.crew], "select * from dropped_claim"),
      ([site.crew], "select * from delivery"),
      ([site.keeper], "select * from mounting"),
    ],
    refused: [
      (site.buyer, "POST PUT DELETE /plants/*"),
      (admin(), "POST PUT DELETE /plants/:plant/*"),
    ],
  }
}

fn set_up_with_neighbor(name: Str) -> Customer {
  neighbor = scene.add_site("{name} neighbor")
  heavy_id = neighbor.deliver_heavy("{name} N")
  _ = neighbor.schedule("{name} valley", pages: 8, copies: 1_000)

  // Each order is from its own mill, and has that mill's id.
  _ = neighbor.send_letter("{name} letter", only: [heavy_id], mill_id: neighbor.order_id)
  _ = neighbor.credit("{name} note", [(heavy_id, "10")], mill_id: neighbor.order_id)
  _ = neighbor.drop_claim(heavy_id)
  _ = neighbor.deliver_heavy("{name} E")

  customer = set_up_plant(name)
  _ = neighbor.buyer.get("/claims?after={neighbor.buyer.get("/claims?limit=1").text_at("next")}")
  customer
}

// The plants are one newspaper's, so they may read each other's records.
test "each route keeps to its roles" {
  set_time_limit(10m)
  access_test.run(with_server, set_up_with_neighbor, [:shared("/*")], read_rows: test_db.rows)
}

fn rows_of_north() -> List<List<List<Text?>>> {
  queries: List<Sql> = [
    "select * from delivery where plant_id = 1 order by id",
    "select * from reel where plant_id = 1 order by id",
    "select * from entry where plant_id = 1 order by id",
    "select * from edition where plant_id = 1 order by id",
    "select * from mounting where plant_id = 1 order by id",
    "select * from assignment where plant_id = 1 order by id",
  ]
  queries.map(query => test_db.rows(query))
}

// The access test can't check the rows after a delivery or damage, since each works only once.
test "nobody else changes a plant's records, by its path or by their own" {
  with_server(() => {
    (north, south) = (scene.add_site(), scene.add_site("South"))
    _ = north.deliver([reel("A"), reel("B"), reel("C"), reel("D")])
    _ = north.schedule("Coast", pages: 16, copies: 1_000)
    _ = north.strip(2, "transit", 1_090)
    _ = north.dismount(north.mount(3, web_id: 1).int_at("id"), 1_090, good: 500)
    _ = north.mount(4, web_id: 2)
    before = rows_of_north()

    for outsider in [south.keeper, south.crew, north.buyer, admin()] {
      intruder = scene.Site { ..north, keeper: outsider, crew: outsider }
      expect intruder.deliver([reel("E")]).status() == 403
      expect intruder.strip(1, "transit", 1_000).status() == 403
    }

    expect south.deliver([reel("E")]).status() == 201
    expect south.schedule("Coast", pages: 8, copies: 1_000).status() == 201
    expect south.strip(5, "transit", 1_000).status() == 200 and south.plan().status() == 200
    attempts = [
      south.strip(1, "transit", 1_000),
      south.withdraw_transit_damage(2),
      south.crew.post("{south.path}/reels/1/scrap", ""),
      south.mount(1, web_id: 3),
      south.mount(5, web_id: 1),
      south.dismount(2, 1_000, good: 0),
      south.recount(1, good: 0),
      south.remove_delivery(1),
    ]
    expect attempts.all(reply => reply.status() == 404)
    expect rows_of_north() == before
  })
}

// A storekeeper is the outsider, since receiving a delivery reads its order. Each further outsider,
// id or word in the scene makes this much slower.
test "nothing that's sent to a storekeeper depends on a price" {
  set_time_limit(10m)
  two_worlds.run(with_server, worlds => {
    site = scene.add_site()
    path = "/orders/{site.order_id}/price"
    _ = worlds.secretly_either(
      owner: site.buyer,
      outsiders: [site.keeper],
      () => site.buyer.put(path, `{"price_per_tonne":0}`),
      () => site.buyer.put(path, `{"price_per_tonne":98765.43}`),
    )

    _ = site.deliver([reel("A", gsm: 48)])
    _ = site.remove_delivery(1)
    _ = site.deliver([reel("A", gsm: 48)])
    _ = Site { ..site, buyer: site.keeper }.credit("note", [(2, "1")])
  })
}

// Returns what the others are sent as they report on two heavy deliveries, correct their reports,
// remove one and enter it again.
fn replies_to_others(site: Site) -> List<Text> {
  var replies: List<Reply> = [
    site.strip(2, "transit", 900),
    site.measure(2, 1_000),
    site.recount(1, good: 34_000),
    site.withdraw_transit_damage(1),
    site.remove_delivery(1),
    site.remove_delivery(2),
    site.remove_delivery(2),
    site.deliver([reel("B", gsm: 48)]),
  ]
  paths = ["/mills", "/orders", "/accounts", "/claims", "/yields", "/letters/1", "/credits/1"]
  for other in [site.keeper, site.crew, admin()] {
    for path in paths { replies.push(other.get(path)) }
    for path in ["deliveries", "reels", "reels/1"] { replies.push(other.get("{site.path}/{path}")) }
  }

  // The network's delays differ from one run to the next, and so do the mounting's times.
  (mounted, dismounted) = (replies[2].text_at("mounted_at"), replies[2].text_at("dismounted_at"))
  replies.map(reply => "{reply.status()} {reply.body}".replace(mounted, "").replace(dismounted, ""))
}

test "nothing that's sent to a plant or an admin depends on a letter, a credit or a drop" {
  var worlds = List<List<Text>>()
  for is_pursued in [true, false] {
    with_server(() => {
      site = scene.add_site()
      for label in ["A", "B"] { _ = site.deliver_heavy(label) }
      _ = site.strip(1, "transit", 900)
      _ = site.schedule("Coast", pages: 8, copies: 1_000)
      _ = site.dismount(site.mount(1, web_id: 1).int_at("id"), 100, good: 1_000)
      if is_pursued {
        expect site.send_letter("L1").status() == 201
        expect site.credit("N1", [(1, "1"), (2, "57.60")]).status() == 201
        expect site.drop_claim(2).status() == 204
      }

      worlds.push(replies_to_others(site))
    })
  }

  expect worlds[0] == worlds[1]
}

// A change that breaks one of the database's rules gets a 500, which fails this.
test "no run of requests breaks a rule" (seed: request_search.Seed) {
  set_time_limit(10m)
  request_search.run(with_server, seed, set_up_plant)
}
