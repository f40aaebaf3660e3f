import keys
import tasks
import server/scenarios
import ./scene { Site, add_site, columns, outcome, reel, with_server }

with scenarios
with Keys, KeyChecks = scene.test_keys()

// A letter has asked for 57.60 on each of deliveries 1 and 2.
fn site_with_letter() -> Site {
  site = add_site()
  for label in ["A", "B"] { _ = site.deliver_heavy(label) }
  _ = site.send_letter("L1")
  site
}

test "a delivery's credits stay between zero and the most that was ever claimed" {
  with_server(() => {
    site = site_with_letter()
    _ = site.set_price(700)
    expect outcome(site.credit("N1", [(1, "57.61")])) == "409 too_much"
    expect outcome(site.credit("N1", [(1, "-0.01")])) == "409 too_much"
    _ = site.send_letter("L2")
    _ = site.remove_delivery(1)
    _ = site.send_letter("L3")

    expect site.credit("N1", [(1, "67")]).status() == 201
    expect outcome(site.credit("N2", [(1, "0.21")])) == "409 too_much"
    expect site.credit("N2", [(1, "0.2")]).status() == 201
    expect site.claims(["delivery_id", "credited"]) == ["2 0.00", "1 67.20"]
    expect outcome(site.credit("N3", [(1, "-67.21")])) == "409 too_much"
    expect site.credit("N3", [(1, "-67.20")]).status() == 201
    expect site.claims(["delivery_id", "credited"]) == ["2 0.00", "1 0.00"]
  })
}

test "a credit note that's refused records nothing" {
  with_server(() => {
    site = site_with_letter()
    _ = site.deliver([reel("true")])
    _ = site.deliver_heavy("C", scene.add_order(site.buyer, "Lake"))
    _ = site.send_letter("L1", mill_id: 2)

    expect site.credit("N1", [(1, "1")], mill_id: 3).status() == 404
    for other in [3, 4, 5] {
      expect site.credit("N1", [(1, "1"), (other, "1")]).status() == 404
    }

    for amount in ["0", "0.005", "1.001", "null"] {
      expect site.credit("N1", [(1, "1"), (2, amount)]).status() == 400
    }

    for amount in ["57.61", "92233720368547758.07", "-92233720368547758.07"] {
      expect outcome(site.credit("N1", [(1, "1"), (2, amount)])) == "409 too_much"
    }

    expect site.credit("N1", []).status() == 400
    expect site.credit("N1", [(1, "30"), (2, "1"), (1, "30")]).status() == 400
    expect site.credit("N1", List.filled_by(1_001, at => (at + 1, "1"))).status() == 400
    expect site.buyer.get("/credits").int_at("items.size") == 0
    expect site.claims(["delivery_id", "credited"]) == ["4 0.00", "2 0.00", "1 0.00"]
  })
}

test "each mill has its own references for credit notes, which are listed newest first" {
  with_server(() => {
    site = site_with_letter()
    _ = site.deliver_heavy("C", scene.add_order(site.buyer, "Lake"))
    _ = site.send_letter("L1", mill_id: 2)
    recorded = site.credit("L1", [(2, "57.60"), (1, "7")])
    expect recorded.status() == 201 and site.buyer.get("/credits/1").body == recorded.body
    expect columns(recorded, "lines", ["delivery_id", "amount"]) == ["1 7.00", "2 57.60"]
    expect outcome(site.credit("L1", [(2, "57.60"), (1, "7")])) == "409 name_taken"
    expect site.credit("L1", [(3, "1")], mill_id: 2).status() == 201

    fields = ["id", "mill_id", "reference", "dated", "total"]
    (first, second) = ("1 1 L1 2027-03-03 64.60", "2 2 L1 2027-03-03 1.00")
    expect columns(site.buyer.get("/credits"), "items", fields) == [second, first]
    expect columns(site.buyer.get("/credits?mill_id=1"), "items", fields) == [first]
    expect site.buyer.get("/credits/3").status() == 404
  })
}

test "of two credit notes at the same moment, only one pays the claim" {
  with_server(() => {
    site = site_with_letter()
    replies = tasks.map_index(2, at => site.credit("N{at}", [(1, "57.60")]))
    expect replies.map(reply => outcome(reply)).sorted() == ["201", "409 too_much"]
    expect site.claims(["delivery_id", "credited"]) == ["2 0.00", "1 57.60"]
  })
}

test "a credit note that's sent again after a lost reply counts once" {
  with_server(() => {
    site = site_with_letter()
    retrying = Site { ..site, buyer: site.buyer.with_header("idempotency-key", "k") }
    _ = simulate(only: [:lost_reply], () => retrying.credit("N1", [(1, "10")]))
    expect retrying.credit("N1", [(1, "10")]).status() == 201
    expect site.claims(["delivery_id", "credited"]) == ["2 0.00", "1 10.00"]
  })
}

test "the database refuses to change a credit note, or to credit what wasn't claimed" {
  with_server(() => {
    site = site_with_letter()
    _ = scene.add_order(site.buyer, "Lake")
    _ = site.credit("N1", [(1, "50")])
    expect scene.breaks_rule("credit_note_is_final", ["update credit_note set reference = 'N2'"])
    expect scene.breaks_rule("credit_line_is_final", ["update credit_line set delivery_id = 2"])
    removal: List<Sql> = ["delete from credit_line", "delete from credit_note"]
    expect scene.breaks_rule("credit_line_is_kept", removal)
    added: Sql = "insert into credit_line values (1, 1, 2, 5)"
    expect scene.breaks_rule("credit_note_has_its_lines", [added])

    // These are too much, below zero, on a delivery with no letter, and from another mill.
    notes: List<Sql> = [
      "insert into credit_note values (2, 1, 'N2', '2027-03-03', 7.61, 1)",
      "insert into credit_note values (2, 1, 'N2', '2027-03-03', -50.01, 1)",
      "insert into credit_note values (2, 1, 'N2', '2027-03-03', 3, 1)",
      "insert into credit_note values (2, 2, 'N2', '2027-03-03', 1, 1)",
    ]
    line: Sql = """
      insert into credit_line
      select id, mill_id, case total when 3 then 3 else 1 end, total from credit_note where id = 2
      """
    for note in notes { expect scene.breaks_rule("credit_was_claimed", [note, line]) }
  })
}
