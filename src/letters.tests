import keys
import tasks
import server/db
import server/scenarios { Reply }
import server/test_db
import ./scene { Lowering, Site, add_site, changes, columns, outcome, reel, with_server }

with scenarios
with Keys, KeyChecks = scene.test_keys()

const claimed: List<Str> = ["delivery_id", "amount", "claimed"]

test "a line keeps its claim's figures as they stood" {
  with_server(() => {
    site = add_site()
    _ = site.deliver_heavy("A")
    _ = site.strip(1, "transit", 1_090)
    sent = site.send_letter("L1")
    expect sent.status() == 201
    expect sent.body
      == `{"id":1,"mill_id":1,"reference":"L1","dated":"2027-03-02","total":73.36,"lines":[`
        + `{"delivery_id":1,"reference":"note","received_on":"2027-03-01","plant_id":1,"order_id":1,`
        + `"mill_id":1,"mill":"North mill","ordered_gsm":45.00,"tolerance_percent":2.00,`
        + `"price_per_tonne":600.00,"paper_g":1536000,"ordered_g":1440000,"overweight_g":96000,`
        + `"overweight_percent":6.67,"damaged_g":26280,"amount":73.36,"removed":false,`
        + `"change":73.36}]}`

    _ = site.withdraw_transit_damage(1)
    _ = site.set_price(500)
    expect changes(site.send_letter("L2")) == ["1 -25.36"]
    expect site.buyer.get("/letters/1").body == sent.body
    expect site.claims(claimed) == ["1 48.00 48.00"]
  })
}

test "a letter raises only the claims that it names, and corrects all that have fallen" {
  with_server(() => {
    site = add_site()
    for label in ["A", "B", "C"] { _ = site.deliver_heavy(label) }
    expect outcome(site.send_letter("L1", only: [])) == "409 nothing_to_send"
    expect changes(site.send_letter("L1", only: [1])) == ["1 57.60"]

    _ = site.set_price(500)
    expect changes(site.send_letter("L2", only: [3, 3])) == ["1 -9.60", "3 48.00"]
    expect site.claims(claimed) == ["3 48.00 48.00", "2 48.00 0.00", "1 48.00 48.00"]
  })
}

test "a letter whose lines cancel out is still sent" {
  with_server(() => {
    site = add_site()
    _ = site.deliver_heavy("A")
    _ = site.send_letter("L1")
    _ = site.set_price(300)
    _ = site.deliver_heavy("B")
    sent = site.send_letter("L2")
    expect changes(sent) == ["1 -28.80", "2 28.80"] and sent.json_at("total") == "0.00"
  })
}

test "a letter that's refused records nothing" {
  with_server(() => {
    site = add_site()
    _ = site.deliver_heavy("A")
    _ = site.deliver([reel("true")])
    _ = site.deliver_heavy("B", scene.add_order(site.buyer, "Lake"))
    expect site.send_letter("L1", mill_id: 3).status() == 404
    for other in [2, 3, 4] {
      expect site.send_letter("L1", only: [1, other]).status() == 404
    }

    expect site.send_letter("L1", only: List.filled(1_001, 1)).status() == 400
    expect site.buyer.get("/letters").int_at("items.size") == 0
    expect site.claims(claimed) == ["3 57.60 0.00", "1 57.60 0.00"]
    expect site.send_letter("L1", only: List.filled(1_000, 1)).status() == 201
  })
}

test "each mill has its own references, and letters are listed newest first" {
  with_server(() => {
    site = add_site()
    _ = site.deliver_heavy("A")
    _ = site.deliver_heavy("B", scene.add_order(site.buyer, "Lake", 500))
    _ = site.send_letter("L1")
    expect outcome(site.send_letter("L1")) == "409 name_taken"
    expect site.send_letter("L1", mill_id: 2).status() == 201

    fields = ["id", "mill_id", "reference", "dated", "total"]
    (first, second) = ("1 1 L1 2027-03-02 57.60", "2 2 L1 2027-03-02 48.00")
    expect columns(site.buyer.get("/letters"), "items", fields) == [second, first]
    expect columns(site.buyer.get("/letters?mill_id=1"), "items", fields) == [first]
    expect site.buyer.get("/letters/3").status() == 404
  })
}

test "lines and letters go by when they were entered, and not by their dates" {
  with_server(() => {
    site = add_site()
    _ = site.deliver([reel("A", gsm: 48)], day: "2027-03-02")
    _ = site.deliver([reel("B", gsm: 48)], day: "2027-03-01")
    expect columns(site.send_letter("L1", dated: "2027-03-09"), "lines", ["received_on"])
      == ["2027-03-02", "2027-03-01"]

    _ = site.set_price(500)
    expect site.send_letter("L2", dated: "2027-03-05").json_at("total") == "-19.20"
    expect columns(site.buyer.get("/letters"), "items", ["reference"]) == ["L2", "L1"]

    // An unknown delivery is refused before a reference that's taken.
    expect site.send_letter("L1", only: [3]).status() == 404
  })
}

test "of two letters at the same moment, only one claims the paper" {
  with_server(() => {
    site = add_site()
    _ = site.deliver_heavy("A")
    replies = tasks.map_index(2, at => site.send_letter("L{at}"))
    expect replies.map(reply => outcome(reply)).sorted() == ["201", "409 nothing_to_send"]
    expect site.claims(claimed) == ["1 57.60 57.60"]
  })
}

test "a letter that's sent again after a lost reply counts once" {
  with_server(() => {
    site = add_site()
    _ = site.deliver_heavy("A")
    retrying = Site { ..site, buyer: site.buyer.with_header("idempotency-key", "k") }
    _ = simulate(only: [:lost_reply], () => retrying.send_letter("L1"))
    expect changes(retrying.send_letter("L1")) == ["1 57.60"]
    expect site.claims(claimed) == ["1 57.60 57.60"]
  })
}

test "a removed delivery keeps the figures of its last line, and is withdrawn once" {
  with_server(() => {
    site = add_site()
    _ = site.deliver([reel("A", gsm: 48)], day: "2027-02-10")
    _ = site.send_letter("L1")
    _ = site.strip(1, "transit", 1_090)
    _ = site.send_letter("L2")
    before = site.buyer.get("/claims").body
    _ = site.set_price(700)
    expect site.remove_delivery(1).status() == 204

    after = before
      .replace(`"amount":73.36,"removed":false`, `"amount":0.00,"removed":true`)
      .replace(`"sent"`, `"overstated"`)
    matching = "plant_id=1&mill_id=1&from=2027-02-10&to=2027-02-10"
    expect site.claims(claimed) == ["1 0.00 73.36"]
    expect site.buyer.get("/claims?{matching}").body == after
    for query in ["plant_id=2", "mill_id=2", "from=2027-02-11", "to=2027-02-09"] {
      expect site.buyer.get("/claims?{query}").int_at("items.size") == 0
    }

    fields = ["price_per_tonne", "damaged_g", "amount", "removed", "change"]
    expect columns(site.send_letter("L3", only: [1]), "lines", fields)
      == ["600.00 26280 0.00 true -73.36"]
    expect outcome(site.send_letter("L4")) == "409 nothing_to_send"
    expect site.claims(claimed) == ["1 0.00 0.00"]
  })
}

test "a delivery that's entered again is never claimed twice, whatever the letter names" {
  with_server(() => {
    site = add_site()
    _ = site.deliver_heavy("A")
    _ = site.send_letter("L1")
    _ = site.remove_delivery(1)
    again = site.deliver_heavy("A")
    expect changes(site.send_letter("L2", only: [again])) == ["1 -57.60", "2 57.60"]
  })
}

// Lets a letter read its claims, and keeps it from saving its lines for two seconds.
fn stall_letters() {
  with db.Pool = db.new_pool(), db.Db = test_db.of_scene() {
    db.transaction_no_retry(tx => {
      _ = tx.execute_and_count(db.unchecked("lock table letter_line in share mode"))
      _ = tasks.sleep(2s)
    })
  }
}

// Makes a change while a letter is stalled, and returns the claims as they are once it's answered.
fn claimed_after_racing(site: Site, change: concurrent fn() -> Reply) -> List<Text> {
  seen = tasks.map_index(3, at => {
    _ = tasks.sleep(500ms * at)
    match at {
      0 => stall_letters()
      1 => expect site.send_letter("L1").status() == 201
      else => expect change().status() < 300
    }

    site.claims(claimed)
  })

  seen[2]
}

test "no letter asks for what was taken out of a claim while it was being written" {
  (how, gsm) = (each(Lowering.all), each(48, 45))  // At 45 gsm, the damage is all of the claim.
  with_server(() => {
    site = add_site()
    _ = site.deliver([reel("A", gsm: gsm)])
    _ = site.strip(1, "transit", 1_090)
    site.prepare_to_lower_claim(how)
    seen = claimed_after_racing(site, () => site.lower_claim(how))

    // Once the claim was seen to have fallen, the letter that was under way added nothing to it.
    expect seen == site.claims(claimed)
    expect site.send_letter("L2", only: []).json_at("total").starts_with("-")
  })
}

test "no letter raises a claim that was dropped while it was being written" {
  with_server(() => {
    site = add_site()
    _ = site.deliver_heavy("A")
    seen = claimed_after_racing(site, () => site.drop_claim(1))
    expect seen == site.claims(claimed)
  })
}

test "other work at a plant doesn't wait for a letter" {
  with_server(() => {
    site = add_site()
    _ = site.deliver_heavy("A")
    expect claimed_after_racing(site, () => site.strip(1, "transit", 1_090)) == ["1 73.36 0.00"]
    expect site.claims(claimed) == ["1 73.36 57.60"]
  })
}

const second_letter: Sql = "insert into letter values (2, 1, 'L2', '2027-03-02', 57.60, 1)"

const line_again: Sql = """
  insert into letter_line
  select 2, delivery_id, reference, received_on, plant_id, order_id, mill_id, mill, ordered_gsm,
    tolerance_percent, price_per_tonne, paper_g, ordered_g, overweight_g, overweight_percent,
    damaged_g, amount, removed, change
  from letter_line
  """

const added_line: Sql = """
  insert into letter_line
  select letter_id, 2, reference, received_on, plant_id, order_id, mill_id, mill, ordered_gsm,
    tolerance_percent, price_per_tonne, paper_g, ordered_g, overweight_g, overweight_percent,
    damaged_g, amount, removed, change
  from letter_line
  """

test "the database refuses to change a letter, or to claim a delivery twice" {
  with_server(() => {
    site = add_site()
    _ = site.deliver_heavy("A")
    _ = site.send_letter("L1")
    expect scene.breaks_rule("letter_is_final", ["update letter set dated = '2027-01-01'"])
    expect scene.breaks_rule("letter_line_is_final", ["update letter_line set damaged_g = 1"])
    expect scene.breaks_rule("letter_line_is_kept", [
      "delete from letter_line",
      "delete from letter",
    ])
    expect scene.breaks_rule("letter_has_its_lines", [added_line])
    expect scene.breaks_rule("letter_has_its_lines", [second_letter])
    expect scene.breaks_rule("nothing_is_claimed_twice", [second_letter, line_again])
  })
}
