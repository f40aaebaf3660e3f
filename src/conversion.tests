import keys
import server/scenarios
import ./scene { add_plant, admin, with_server }

with scenarios
with Keys, keys.KeyChecks = scene.test_keys()

test "weight, length and pages each give the other two" {
  with_server(() => {
    path = "/plants/{add_plant("North")}/conversion?width_mm=1600&gsm=45"
    for given in ["weight_g=1440000", "length_mm=20000000", "pages=320000"] {
      expect admin().get("{path}&{given}").body
        == `{"weight_g":1440000,"length_mm":20000000,"pages":320000}`
    }

    heavier = path.replace("gsm=45", "gsm=48.00")
    expect admin().get("{heavier}&weight_g=1440000").int_at("pages") == 300_000

    expect admin().get(path).status() == 400
    expect admin().get("{path}&pages=1&weight_g=1").status() == 400
    expect admin().get("{path.replace("1600", "1500")}&weight_g=1").status() == 400
  })
}
