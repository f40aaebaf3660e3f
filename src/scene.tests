// What the scenes share. They run the real server beside an empty database, on a simulated network
// and clock.
import json { Json }
import keys { FakeKeys }
import sql
import server/db { Schema }
import server/scenarios { Reply, TestClient, as_user }
import server/test_db
import ./access { Role }
import ./database
import ./main
import ./press { Press }

const admin_token: Str = "the admin's token for tests"

// The test database accepts any client, so its password is empty.
pub fn test_keys() -> FakeKeys {
  FakeKeys.with_keys([("DATABASE_URL", "".bytes), ("ADMIN_TOKEN", admin_token.bytes)])
}

pub fn with_server(scene: fn()) { test_db.run(main.main, database.Migrations.steps, scene) }

fn with_token(name: Str, token: Str) -> TestClient {
  as_user(name).with_header("authorization", "Bearer {token}")
}

pub fn admin() -> TestClient { with_token("admin", admin_token) }

pub fn add_account(name: Str, role: Role, plant_id: Int? = none) -> TestClient {
  var body = json.object().put("name", name).put("role", role)
  if plant_id is some(id) { body = body.put("plant_id", id) }
  id = admin().post("/accounts", body.finish()).int_at("id")
  with_token(name, admin().post("/accounts/{id}/token", "").text_at("token"))
}

// A full web of this press is 1,600 mm wide, and gives 8 pages for each half meter.
pub const usual_press = Press {
  page_width_mm: 400,
  cutoff_mm: 500,
  pages_across: 4,
  stub_mm: 100_000,
}

pub fn add_plant(name: Str, press: Press = usual_press) -> Int {
  admin().post("/plants", json.object().put("name", name).put("press", press).finish()).int_at("id")
}

// Adds a mill, and returns the id of an order from it.
pub fn add_order(
  buyer: TestClient,
  mill: Str,
  price_per_tonne: Int = 600,
  gsm: Int = 45,
  tolerance_percent: Int? = none,
) -> Int {
  mill_id = buyer.post("/mills", json.object().put("name", mill).finish()).int_at("id")
  var body = json.object().put("mill_id", mill_id).put("reference", "order from {mill}")
  if tolerance_percent is some(percent) { body = body.put("tolerance_percent", percent) }
  body = body.put("gsm", gsm).put("price_per_tonne", price_per_tonne)
  buyer.post("/orders", body.finish()).int_at("id")
}

// A plant with its people, and an order for them to receive. Each of its paths begins with `path`.
pub data Site {
  id: Int,
  path: Text,
  keeper: TestClient,
  crew: TestClient,
  buyer: TestClient,
  order_id: Int,
}

pub fn add_site(name: Str = "North", press: Press = usual_press) -> Site {
  id = add_plant(name, press)
  buyer = add_account("{name} buyer", :purchasing)
  Site {
    id,
    path: "/plants/{id}",
    keeper: add_account("{name} keeper", :storekeeper, id),
    crew: add_account("{name} crew", :crew, id),
    buyer,
    order_id: add_order(buyer, "{name} mill"),
  }
}

pub type SampleGsm = Decimal(2)

// A reel as a storekeeper sends it. Its fields have no limits, so that a test can get them wrong.
pub data SentReel is Json {
  label: Text,
  width_mm: Int,
  gross_g: Int,
  wrapper_g: Int,
  core_g: Int,
  full_diameter_mm: Int,
  core_diameter_mm: Int,
  length_mm: Int?,
  sample_gsm: SampleGsm?,
}

// At its full width and 45 gsm, this reel has 1,440,000 g of paper, and is 20 km long. Then at a
// diameter of 500 mm it has a fifth of that left, and at 700 mm two fifths.
pub fn reel(
  label: Str,
  width_mm: Int = 1_600,
  gsm: Int = 45,
  length_mm: Int = 20_000_000,
) -> SentReel {
  SentReel {
    label,
    width_mm,
    gross_g: width_mm * length_mm * gsm / 1_000_000 + 20_000,
    wrapper_g: 12_000,
    core_g: 8_000,
    full_diameter_mm: 1_100,
    core_diameter_mm: 100,
    length_mm,
    sample_gsm: none,
  }
}

pub fn reel_weighing(label: Str, gross_g: Int) -> SentReel { SentReel { ..reel(label), gross_g } }

pub fn Site.deliver(
  self,
  reels: [SentReel],
  order_id: Int? = none,
  day: Str = "2027-03-01",
) -> Reply {
  body = json.object().put("order_id", order_id else @order_id).put("reference", "note")
  @keeper.post("{@path}/deliveries", body.put("received_on", day).put("reels", reels).finish())
}

pub fn Site.remove_delivery(self, id: Int) -> Reply { @keeper.delete("{@path}/deliveries/{id}") }

pub fn Site.show_reel(self, id: Int) -> Reply { @crew.get("{@path}/reels/{id}") }

// Returns the grams of these kinds in a reel's account.
pub fn Site.grams_in(self, reel_id: Int, kinds: [Str]) -> List<Int> {
  shown = @show_reel(reel_id)
  kinds.map(kind => shown.int_at("account_g.{kind}"))
}

pub fn Site.strip(self, reel_id: Int, cause: Str, diameter_mm: Int) -> Reply {
  body = json.object().put("cause", cause).put("diameter_mm", diameter_mm).finish()
  @crew.post("{@path}/reels/{reel_id}/damage", body)
}

pub fn Site.withdraw_transit_damage(self, reel_id: Int) -> Reply {
  @crew.delete("{@path}/reels/{reel_id}/transit-damage")
}

pub fn Site.measure(self, reel_id: Int, diameter_mm: Int) -> Reply {
  @crew.post("{@path}/reels/{reel_id}/measurement", "\{\"diameter_mm\":{diameter_mm}}")
}

// Makes the first reel smaller, with no entry for the 1,152,000 g that a full one loses.
pub const shrink_to_500: Sql =
  "update reel set diameter_mm = 500, remaining_g = 288000, remaining_mm = 4000000 where id = 1"

// Sends writes straight to the database in one transaction, and returns true if the named rule
// refuses them.
pub fn breaks_rule(rule: Str, writes: [Sql]) -> Bool {
  with db.Pool = db.new_pool(), db.Db = test_db.of_scene() {
    db.transaction(tx => {
      for write in writes { tx.execute(db.unchecked(write)) }
    }) catch e {
      return "{e.detail()}".contains(rule)
    }

    false
  }
}

// Each of the edition's webs needs half a meter for each copy, and for each spare one.
pub fn Site.schedule(
  self,
  name: Str,
  pages: Int,
  copies: Int,
  night: Str = "2027-03-01",
  spare: Int = 0,
) -> Reply {
  body = json.object().put("name", name).put("night", night).put("pages", pages)
  @crew.post("{@path}/editions", body.put("copies", copies).put("spare_copies", spare).finish())
}

pub fn Site.close(self, id: Int) -> Reply { @crew.post("{@path}/editions/{id}/close", "") }

pub fn Site.show_edition(self, id: Int) -> Reply { @crew.get("{@path}/editions/{id}") }

pub fn Site.mount(self, reel_id: Int, web_id: Int) -> Reply {
  body = json.object().put("reel_id", reel_id).put("web_id", web_id).finish()
  @crew.post("{@path}/mountings", body)
}

pub fn Site.dismount(self, id: Int, diameter_mm: Int, good: Int, spoiled: Str = `{}`) -> Reply {
  body = "\{\"diameter_mm\":{diameter_mm},\"good_copies\":{good},\"spoiled\":{spoiled}}"
  @crew.post("{@path}/mountings/{id}/dismount", body)
}

pub fn Site.recount(self, id: Int, good: Int, spoiled: Str = `{}`) -> Reply {
  @crew.put("{@path}/mountings/{id}/counts", "\{\"good_copies\":{good},\"spoiled\":{spoiled}}")
}

pub fn Site.plan(self, night: Str = "2027-03-01") -> Reply {
  @keeper.post("{@path}/nights/{night}/plan", "")
}

// Receives one heavy reel by itself, which gives a claim of 57.60 at the usual order's terms.
pub fn Site.deliver_heavy(self, label: Str, order_id: Int? = none) -> Int {
  @deliver([reel(label, gsm: 48)], order_id).int_at("id")
}

pub fn Site.set_price(self, price_per_tonne: Int, order_id: Int? = none) -> Reply {
  body = json.object().put("price_per_tonne", price_per_tonne).finish()
  @buyer.put("/orders/{order_id else @order_id}/price", body)
}

// The ways to lower the first delivery's claim, once its first reel has transit damage.
pub table Lowering | ends_damage: Bool {
  withdrawal       | true
  measurement      | true
  dismount         | true
  recount          | true
  removal          | true
  price            | false
}

// Does what has to come first, and leaves the claim as it is. Lowering it then takes one request.
pub fn Site.prepare_to_lower_claim(self, how: Lowering) {
  if how is not :dismount | :recount { return }
  _ = @schedule("Coast", pages: 8, copies: 1_000)
  _ = @mount(1, web_id: 1)
  if how is :recount { _ = @dismount(1, 100, good: 1_000) }
}

// 40,000 copies take the reel's whole length, so none of it can have been lost in transit.
pub fn Site.lower_claim(self, how: Lowering) -> Reply {
  match how {
    :withdrawal => @withdraw_transit_damage(1)
    :measurement => @measure(1, 1_100)
    :dismount => @dismount(1, 100, good: 40_000)
    :recount => @recount(1, good: 40_000)
    :removal => @remove_delivery(1)
    :price => @set_price(500)
  }
}

pub fn Site.send_letter(
  self,
  reference: Str,
  only: List<Int>? = none,
  mill_id: Int = 1,
  dated: Str = "2027-03-02",
) -> Reply {
  var body = json.object().put("mill_id", mill_id).put("reference", reference)
  if only is some(ids) { body = body.put("delivery_ids", ids) }
  @buyer.post("/letters", body.put("dated", dated).finish())
}

pub fn Site.drop_claim(self, id: Int) -> Reply { @buyer.put("/claims/{id}/dropped", "") }
pub fn Site.undo_drop(self, id: Int) -> Reply { @buyer.delete("/claims/{id}/dropped") }

// Each line is a delivery's id and an amount.
pub fn Site.credit(self, reference: Str, lines: [(Int, Str)], mill_id: Int = 1) -> Reply {
  head = "\"mill_id\":{mill_id},\"reference\":\"{reference}\",\"dated\":\"2027-03-03\""
  sent = lines.map(((id, amount)) => "\{\"delivery_id\":{id},\"amount\":{amount}}")
  @buyer.post("/credits", "\{{head},\"lines\":[{sent.join(",")}]}")
}

// Returns these fields of each item in one of a reply's lists, as in "1 57.60".
pub fn columns(reply: Reply, list: Str, fields: [Str]) -> List<Text> {
  List.filled_by(reply.int_at("{list}.size"), at => {
    fields.map(field => reply.json_at("{list}.{at}.{field}").replace("\"", "")).join(" ")
  })
}

// Returns these fields of each claim, from the latest delivery back.
pub fn Site.claims(self, fields: [Str], query: Str = "") -> List<Text> {
  columns(@buyer.get("/claims{query}"), "items", fields)
}

pub fn changes(letter: Reply) -> List<Text> { columns(letter, "lines", ["delivery_id", "change"]) }

// Returns a reply's status, and its code if it's a refusal, as in "201" or "409 name_taken".
pub fn outcome(reply: Reply) -> Text {
  if reply.status() < 400 { return "{reply.status()}" }
  "{reply.status()} {reply.text_at("code")}"
}
