import keys
import server/scenarios
import ./scene { add_plant, admin, outcome, with_server }

with scenarios
with Keys, keys.KeyChecks = scene.test_keys()

test "weight, length and pages each give the other two" {
  with_server(() => {
    path = "/plants/{add_plant("North")}/conversion?width_mm=1600&gsm=45"
    for given in ["weight_g=1440000", "length_mm=20000000", "pages=320000"] {
      expect admin().get("{path}&{given}").body
        == `{"weight_g":1440000,"length_mm":20000000,"pages":320000}`
    }

    heavier = path.replace("gsm=45", "gsm=48.00")
    expect admin().get("{heavier}&weight_g=1440000").int_at("pages") == 300_000

    expect admin().get(path).status() == 400
    expect admin().get("{path}&pages=1&weight_g=1").status() == 400
    expect admin().get("{path.replace("1600", "1500")}&weight_g=1").status() == 400
  })
}

test "a conversion counts whole copies, and rounds a weight up and a length down" {
  with_server(() => {
    path = "/plants/{add_plant("North")}/conversion?gsm=45"
    answers = [
      ("pages=17", `{"weight_g":108,"length_mm":1500,"pages":24}`),
      ("weight_g=1", `{"weight_g":1,"length_mm":13,"pages":0}`),
      ("length_mm=499", `{"weight_g":36,"length_mm":499,"pages":0}`),
    ]
    for (given, answer) in answers {
      expect admin().get("{path}&width_mm=1600&{given}").body == answer
    }

    expect outcome(admin().get("{path}&width_mm=1500&pages=17")) == "400 wrong_width"
  })
}
