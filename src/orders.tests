import keys
import server/scenarios
import ./scene { add_account, admin, with_server }

with scenarios
with Keys, KeyChecks = scene.test_keys()

test "only purchasing places orders and sees their prices" {
  with_server(() => {
    buyer = add_account("pat", :purchasing)
    keeper = add_account("sam", :storekeeper, scene.add_plant("North"))
    id = scene.add_order(buyer, "Fjord")
    expect buyer.put("/orders/{id}/price", `{"price_per_tonne":612.5}`).status() == 204
    expect buyer.get("/orders").json_at("items.0.price_per_tonne") == "612.50"

    for other in [keeper, admin()] {
      expect other.get("/orders").json_at("items.0.tolerance_percent") == "2.00"
      expect not other.get("/orders").contains("price")
      expect other.post("/mills", `{"name":"Lake"}`).status() == 403
      expect other.put("/orders/{id}/price", `{"price_per_tonne":1}`).status() == 403
    }
  })
}

test "an order needs a mill, a new reference and a grammage that newsprint can have" {
  with_server(() => {
    buyer = add_account("pat", :purchasing)
    _ = scene.add_order(buyer, "Fjord")
    order = `{"mill_id":1,"reference":"B","gsm":45,"price_per_tonne":600}`
    expect buyer.post("/orders", order.replace(":1,", ":2,")).status() == 404
    expect buyer.post("/orders", order.replace("45", "450")).status() == 400
    expect buyer.post("/orders", order).status() == 201
    expect buyer.post("/orders", order).status() == 409
    expect buyer.post("/mills", `{"name":"Fjord"}`).status() == 409
  })
}
