import keys
import tasks
import server/scenarios
import ./scene { SentReel, Site, add_site, columns, outcome, reel, with_server }

with scenarios
with Keys, KeyChecks = scene.test_keys()

test "a reel's account opens with its wrapper, its core and its paper" {
  with_server(() => {
    site = add_site()
    expect site.deliver([reel("A"), reel("B", width_mm: 1_500)]).int_at("reels.1.id") == 2

    shown = site.show_reel(1)
    expect shown.json_at("gsm") == "45.00" and shown.int_at("remaining_pages") == 320_000
    expect shown.int_at("account_g.wrapper") == 12_000 and shown.int_at("account_g.core") == 8_000
    expect shown.int_at("account_g.remaining") == 1_440_000
    expect not site.show_reel(2).contains("remaining_pages")
    expect site.crew.get("{site.path}/reels/1/entries").int_at("items.size") == 2
    expect site.crew.get("{site.path}/reels?label=B&in_stock=true").int_at("items.0.id") == 2
    expect site.crew.get("{site.path}/deliveries").text_at("items.0.received_on") == "2027-03-01"
  })
}

test "a sample gives the length of a reel whose label has none" {
  with_server(() => {
    sampled = SentReel { ..reel("A"), length_mm: none, sample_gsm: 48 }
    expect add_site().deliver([sampled]).int_at("reels.0.remaining_mm") == 18_750_000
  })
}

test "a delivery with one impossible or repeated reel saves nothing" {
  with_server(() => {
    site = add_site()
    _ = site.deliver([reel("A")])
    mistakes = [
      reel("B"),
      SentReel { ..reel("C"), length_mm: 20_000 },
      SentReel { ..reel("C"), gross_g: 20_000 },
      SentReel { ..reel("C"), full_diameter_mm: 100 },
      SentReel { ..reel("C"), length_mm: none },
      SentReel { ..reel("C"), sample_gsm: 45 },
    ]
    for mistake in mistakes { expect site.deliver([reel("B"), mistake]).status() == 400 }
    expect site.deliver([]).status() == 400
    expect site.deliver([reel("B")], order_id: 9).status() == 404
    expect site.deliver([reel("B"), reel("A")]).status() == 409
    expect site.crew.get("{site.path}/reels").int_at("items.size") == 1
    expect site.crew.get("{site.path}/deliveries").int_at("items.size") == 1
  })
}

test "a label is compared exactly across plants, and a reel that's dated ahead is in stock" {
  with_server(() => {
    (north, south) = (add_site(), add_site("South"))
    expect north.deliver([reel("F-1")], day: "2030-01-01").status() == 201
    expect south.deliver([reel("f-1")], north.order_id).status() == 201
    expect outcome(south.deliver([reel("F-1")], north.order_id)) == "409 label_taken"
    expect south.deliver([reel("\u{200b}")], north.order_id).status() == 400

    _ = north.schedule("Coast", pages: 8, copies: 1_000)
    expect columns(north.plan(), "editions.0.webs.0.reels", ["label", "length_mm"])
      == ["F-1 500000"]
  })
}

test "only a plant's own storekeepers receive its reels" {
  with_server(() => {
    (north, south) = (add_site(), add_site("South"))
    for other in [north.crew, north.buyer, south.keeper, scene.admin()] {
      expect Site { ..north, keeper: other }.deliver([reel("A")]).status() == 403
    }

    _ = north.deliver([reel("A")])
    expect south.show_reel(1).status() == 404
  })
}

test "when two plants receive the same reel at once, only one has it" {
  with_server(() => {
    sites = [add_site(), add_site("South")]
    statuses = tasks.map_index(2, at => sites[at].deliver([reel("A")]).status())
    expect statuses.sorted() == [201, 409]
  })
}

test "the database refuses a weighing that the receipts and the order don't give" {
  with_server(() => {
    site = add_site()
    _ = site.deliver([reel("A"), reel("B", length_mm: 19_999_999)])
    _ = scene.add_order(site.buyer, "Lake", gsm: 40)
    mistakes: List<Sql> = [
      "update delivery set paper_g = paper_g + 1",
      "update delivery set ordered_g = ordered_g - 1",
      "update delivery set allowed_g = allowed_g - 1",
      "update delivery set order_id = 2",
      "update paper_order set gsm = 45.01",
      "update paper_order set tolerance_percent = 2.01",
      "delete from reel where label = 'B'",
      "delete from reel",
    ]
    for mistake in mistakes {
      expect scene.breaks_rule("weighing_fits_receipts", [mistake])
    }
  })
}
