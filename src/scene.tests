// What the scenes share. They run the real server beside an empty database, on a simulated network
// and clock.
import json
import keys { FakeKeys }
import server/db { Schema }
import server/scenarios { TestClient, as_user }
import server/test_db
import ./access { Role }
import ./database
import ./main

const admin_token: Str = "the admin's token for tests"

// The test database accepts any client, so its password is empty.
pub fn test_keys() -> FakeKeys {
  FakeKeys.with_keys([("DATABASE_URL", "".bytes), ("ADMIN_TOKEN", admin_token.bytes)])
}

pub fn with_server(scene: fn()) { test_db.run(main.main, database.Migrations.steps, scene) }

fn with_token(name: Str, token: Str) -> TestClient {
  as_user(name).with_header("authorization", "Bearer {token}")
}

pub fn admin() -> TestClient { with_token("admin", admin_token) }

pub fn add_account(name: Str, role: Role, plant_id: Int? = none) -> TestClient {
  var body = json.object().put("name", name).put("role", role)
  if plant_id is some(id) { body = body.put("plant_id", id) }
  id = admin().post("/accounts", body.finish()).int_at("id")
  with_token(name, admin().post("/accounts/{id}/token", "").text_at("token"))
}

// A full web of this press is 1,600 mm wide, and gives 8 pages for each half meter.
pub fn add_plant(name: Str) -> Int {
  press = `{"page_width_mm":400,"cutoff_mm":500,"pages_across":4,"stub_mm":100000}`
  admin().post("/plants", "\{\"name\":{json.quote(name)},\"press\":{press}}").int_at("id")
}

// Adds a mill, and returns the id of an order from it for paper of 45 gsm.
pub fn add_order(buyer: TestClient, mill: Str, price_per_tonne: Int = 600) -> Int {
  mill_id = buyer.post("/mills", json.object().put("name", mill).finish()).int_at("id")
  body = json.object().put("mill_id", mill_id).put("reference", "order from {mill}").put("gsm", 45)
  buyer.post("/orders", body.put("price_per_tonne", price_per_tonne).finish()).int_at("id")
}
