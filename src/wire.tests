import json
import keys
import server/scenarios { Reply }
import ./scene { Site, add_site, admin, reel, with_server }

with scenarios
with Keys, KeyChecks = scene.test_keys()

// Sends this text as each label, name and reference that there is. The site's first delivery has
// to be heavy, so that there's something to claim and to credit.
fn name_everything(site: Site, text: Str) -> List<Reply> {
  name = json.object().put("name", text)
  reference = json.object().put("reference", text)
  delivery = (copy reference).put("order_id", 1).put("received_on", "2027-03-01")
  note = "\{\"mill_id\":1,\"reference\":{json.quote(text)},\"dated\":\"2027-03-03\","
  [
    admin().post("/plants", (copy name).put("press", scene.usual_press).finish()),
    admin().post("/accounts", (copy name).put("role", "purchasing").finish()),
    site.buyer.post("/mills", name.finish()),
    site.buyer.post(
      "/orders",
      reference.put("mill_id", 1).put("gsm", 45).put("price_per_tonne", 600).finish(),
    ),
    site.deliver([reel(text)]),
    site.keeper.post("{site.path}/deliveries", delivery.put("reels", [reel("B")]).finish()),
    site.schedule(text, pages: 8, copies: 1_000),
    site.send_letter(text),
    site.buyer.post("/credits", note + `"lines":[{"delivery_id":1,"amount":1}]}`),
  ]
}

test "a label, a name or a reference that's blank is refused" {
  text = each("", "  ", " \t\n", "\r\n", "\u{a0}")
  with_server(() => {
    site = add_site()
    _ = site.deliver_heavy("A")
    expect name_everything(site, text).map(reply => reply.status()) == List.filled(9, 400)
  })
}

test "any other is kept as it was typed" {
  with_server(() => {
    site = add_site()
    _ = site.deliver_heavy("A")
    for reply in name_everything(site, " F 1 ") {
      expect reply.status() == 201 and reply.body.contains(`" F 1 "`)
    }
  })
}
