// Scenes that cover the whole server. Each module of routes has its own beside it.
import server/scenarios { anonymous }
import ./scene { add_account, add_plant, admin, with_server }

with scenarios
with Keys, KeyChecks = scene.test_keys()

test "only an admin hands out tokens, and a token ends when it's replaced or revoked" {
  with_server(() => {
    ann = add_account("ann", :purchasing)
    expect ann.get("/plants").status() == 200 and anonymous().get("/plants").status() == 401
    expect ann.post("/accounts/2/token", "").status() == 403
    expect admin().post("/accounts/2/token", "").status() == 201
    expect ann.get("/plants").status() == 401

    bo = add_account("bo", :crew, add_plant("North"))
    expect bo.get("/plants").int_at("items.0.press.cutoff_mm") == 500
    expect admin().delete("/accounts/3/token").status() == 204
    expect bo.get("/plants").status() == 401
    expect admin().get("/accounts").int_at("items.size") == 3
  })
}

test "crews and storekeepers belong to a plant, and nobody else does" {
  with_server(() => {
    _ = add_plant("North")
    expect admin().post("/accounts", `{"name":"a","role":"crew"}`).status() == 400
    expect admin().post("/accounts", `{"name":"a","role":"crew","plant_id":2}`).status() == 404
    expect admin().post("/accounts", `{"name":"a","role":"admin","plant_id":1}`).status() == 400
  })
}
