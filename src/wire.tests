import json
import keys
import sql
import server/db { Schema }
import server/scenarios { Reply }
import server/test_db
import ./database
import ./main
import ./scene { Site, add_site, admin, columns, reel, with_server }

with scenarios
with Keys, KeyChecks = scene.test_keys()

// Sends this text as each label, name and reference that there is. The site's first delivery has
// to be heavy, so that there's something to claim and to credit.
fn name_everything(site: Site, text: Str) -> List<Reply> {
  name = json.object().put("name", text)
  reference = json.object().put("reference", text)
  delivery = (copy reference).put("order_id", 1).put("received_on", "2027-03-01")
  note = "\{\"mill_id\":1,\"reference\":{json.quote(text)},\"dated\":\"2027-03-03\","
  [
    admin().post("/plants", (copy name).put("press", scene.usual_press).finish()),
    admin().post("/accounts", (copy name).put("role", "purchasing").finish()),
    site.buyer.post("/mills", name.finish()),
    site.buyer.post(
      "/orders",
      reference.put("mill_id", 1).put("gsm", 45).put("price_per_tonne", 600).finish(),
    ),
    site.deliver([reel(text)]),
    site.keeper.post("{site.path}/deliveries", delivery.put("reels", [reel("B")]).finish()),
    site.schedule(text, pages: 8, copies: 1_000),
    site.send_letter(text),
    site.buyer.post("/credits", note + `"lines":[{"delivery_id":1,"amount":1}]}`),
  ]
}

test "a label, a name or a reference that's blank is refused" {
  text = each("", "  ", " \t\n", "\r\n", "\u{a0}")
  with_server(() => {
    site = add_site()
    _ = site.deliver_heavy("A")
    expect name_everything(site, text).map(reply => reply.status()) == List.filled(9, 400)
  })
}

test "any other is kept as it was typed" {
  with_server(() => {
    site = add_site()
    _ = site.deliver_heavy("A")
    for reply in name_everything(site, " F 1 ") {
      expect reply.status() == 201 and reply.body.contains(`" F 1 "`)
    }
  })
}

const older_blanks: Sql = """
  with
    plants as (insert into plant values (1, '  ', 400, 500, 4, 100000)),
    mills as (insert into mill values (1, '  ')),
    orders as (insert into paper_order values (1, 1, '  ', 45, 2, 600)),
    deliveries as (
      insert into delivery values (1, 1, 1, '  ', '2027-03-01', 1536000, 1440000, 1468800)),
    reels as (
      insert into reel values (1, 1, 1, '  ', 1600, 1556000, 12000, 8000, 20000000, 1100, 100,
        1100, true, 1536000, 20000000))
  insert into entry (plant_id, reel_id, kind, grams, diameter_mm, recorded_by) values
    (1, 1, 'wrapper', 12000, 1100, 1), (1, 1, 'core', 8000, 1100, 1)
  """

test "blank ones from before an upgrade are still shown, and such a reel can be found and used" {
  before_upgrade = database.Migrations.steps[..52]
  test_db.run(main.main, before_upgrade, inserts: [older_blanks], () => {
    crew = scene.add_account("crew", :crew, plant_id: 1)
    buyer = scene.add_account("buyer", :purchasing)
    site = Site { id: 1, path: "/plants/1", keeper: crew, crew, buyer, order_id: 1 }
    for path in ["/plants", "/mills", "/orders", "/claims", "/plants/1/deliveries"] {
      expect buyer.get(path).body.contains(`:"  "`)
    }

    for query in ["", "?label=%20%20"] {
      expect columns(crew.get("{site.path}/reels{query}"), "items", ["label"]) == ["  "]
    }

    expect site.measure(1, 1_000).text_at("label") == "  "
    expect site.send_letter("L1").text_at("lines.0.reference") == "  "
  })
}
