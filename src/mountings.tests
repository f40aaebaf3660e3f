import keys
import tasks
import server/scenarios
import ./scene { Site, add_site, columns, outcome, reel, with_server }

with scenarios
with Keys, KeyChecks = scene.test_keys()

// Reels 1 and 2 and web 1 are full width, and reel 3 and web 2 are half.
fn site_with_edition() -> Site {
  site = add_site()
  _ = site.deliver([reel("A"), reel("B"), reel("C", width_mm: 800)])
  _ = site.schedule("Coast", pages: 12, copies: 31_000)
  site
}

test "a run goes into its reel's account, and the edition is printed when every web is" {
  with_server(() => {
    site = site_with_edition()
    expect site.mount(1, web_id: 1).status() == 201 and site.mount(3, web_id: 2).status() == 201
    expect site.crew.get("{site.path}/mountings?on_press=true").int_at("items.size") == 2
    expect site.dismount(1, 500, good: 31_000, spoiled: `{"startup":900}`).status() == 200

    shown = site.show_reel(1)
    expect shown.int_at("account_g.good_copies") == 1_116_000
    expect shown.int_at("account_g.startup") == 32_400
    expect shown.int_at("account_g.unexplained") == 3_600
    expect shown.int_at("account_g.remaining") == 288_000

    _ = site.dismount(2, 700, good: 24_000)
    edition = site.show_edition(1)
    expect edition.text_at("status") != "printed"
      and edition.int_at("webs.1.needed_mm") == 3_500_000
    _ = site.dismount(site.mount(3, web_id: 2).int_at("id"), 530, good: 7_000)
    expect site.show_edition(1).text_at("status") == "printed"
  })
}

test "reels and mountings are listed by each of their filters" {
  with_server(() => {
    site = add_site()
    _ = site.deliver([reel("A"), reel("B", width_mm: 800)])
    _ = site.deliver([reel("C")])
    _ = site.schedule("Coast", pages: 12, copies: 50_000)
    _ = site.dismount(site.mount(1, web_id: 1).int_at("id"), 100, good: 40_000)
    _ = site.mount(3, web_id: 1)
    _ = site.mount(2, web_id: 2)

    for (query, label) in [("in_stock=false", "A"), ("width_mm=800", "B"), ("delivery_id=2", "C")] {
      expect columns(site.crew.get("{site.path}/reels?{query}"), "items", ["label"]) == [label]
    }

    for (query, reel_ids) in [("on_press=false", "1"), ("reel_id=2", "2"), ("web_id=1", "3 1")] {
      listed = site.crew.get("{site.path}/mountings?{query}")
      expect columns(listed, "items", ["reel_id"]).join(" ") == reel_ids
    }
  })
}

test "a reel needs paper, a free web of its width and an open edition" {
  with_server(() => {
    site = site_with_edition()
    expect outcome(site.mount(3, web_id: 1)) == "409 wrong_width"
    expect site.mount(1, web_id: 9).status() == 404
    _ = site.mount(1, web_id: 1)
    expect outcome(site.mount(2, web_id: 1)) == "409 web_in_use"
    _ = site.dismount(1, 100, good: 0)
    expect outcome(site.mount(1, web_id: 1)) == "409 empty"
    _ = site.close(1)
    expect outcome(site.mount(2, web_id: 1)) == "409 closed"
  })
}

test "a mounted reel isn't inspected, and transit isn't blamed for it afterward" {
  with_server(() => {
    site = site_with_edition()
    _ = site.mount(1, web_id: 1)
    expect site.measure(1, 900).status() == 409 and site.strip(1, "pressroom", 900).status() == 409
    expect site.close(1).status() == 409
    expect outcome(site.dismount(1, 1_100, good: 310_000)) == "400 too_many_copies"
    expect site.dismount(1, 1_100, good: 0).status() == 200
    expect outcome(site.strip(1, "transit", 900)) == "409 already_opened"
  })
}

test "when crews race, a reel goes on one web and comes off once" {
  with_server(() => {
    site = site_with_edition()
    _ = site.schedule("Hills", pages: 8, copies: 1_000)
    mounts = tasks.map_index(2, at => site.mount(1, web_id: [1, 3][at]).status())
    expect mounts.sorted() == [201, 409]
    expect tasks.map_index(2, _ => site.dismount(1, 700, good: 1_000).status()).sorted()
      == [200, 409]
    expect site.show_reel(1).int_at("account_g.good_copies") == 36_000
  })
}

test "a report that's sent again after a lost reply counts once" {
  with_server(() => {
    site = site_with_edition()
    _ = site.mount(1, web_id: 1)
    retrying = Site { ..site, crew: site.crew.with_header("idempotency-key", "k") }
    _ = simulate(only: [:lost_reply], () => retrying.dismount(1, 700, good: 1_000))
    expect retrying.dismount(1, 700, good: 1_000).status() == 200
    expect site.show_reel(1).int_at("account_g.good_copies") == 36_000
  })
}

test "a recount moves grams between kinds, and reopens an edition that it leaves unfinished" {
  with_server(() => {
    site = site_with_edition()
    path = "{site.path}/mountings/1/counts"
    counts = `{"good_copies":30000,"spoiled":{"web_break":1500}}`
    _ = site.mount(1, web_id: 1)
    expect site.crew.put(path, counts).status() == 409
    _ = site.dismount(1, 500, good: 31_000, spoiled: `{"startup":900}`)
    _ = site.dismount(site.mount(3, web_id: 2).int_at("id"), 500, good: 31_000)
    expect site.crew.put(path, counts).status() == 200

    shown = site.show_reel(1)
    expect shown.int_at("account_g.good_copies") == 1_080_000
    expect shown.int_at("account_g.startup") == 0 and shown.int_at("account_g.web_break") == 54_000
    expect shown.int_at("account_g.unexplained") == 18_000
    expect shown.int_at("account_g.remaining") == 288_000

    edition = site.show_edition(1)
    expect edition.text_at("status") == "assigned"
    expect edition.int_at("webs.0.reels.0.length_mm") == 500_000
  })
}

test "a recount that leaves out the spoiled copies sets them to zero" {
  with_server(() => {
    site = add_site()
    _ = site.deliver([reel("A")])
    _ = site.schedule("Coast", pages: 8, copies: 31_000)
    _ = site.dismount(site.mount(1, web_id: 1).int_at("id"), 500, 31_000, `{"startup":900}`)
    expect site.crew.put("{site.path}/mountings/1/counts", `{"good_copies":31000}`).status() == 200
    expect site.grams_in(1, ["good_copies", "startup", "unexplained", "remaining"])
      == [1_116_000, 0, 36_000, 288_000]
  })
}

test "a recount leaves a closed edition closed, whether or not it finishes it" {
  with_server(() => {
    site = add_site()
    _ = site.deliver([reel("A")])
    _ = site.schedule("Coast", pages: 8, copies: 1_000)
    _ = site.dismount(site.mount(1, web_id: 1).int_at("id"), 1_090, good: 900)
    _ = site.close(1)
    for good in [1_000, 800] {
      expect site.recount(1, good).status() == 200
      edition = site.show_edition(1)
      expect edition.text_at("status") == "closed" and edition.int_at("webs.0.reels.size") == 0
      expect edition.int_at("webs.0.good_copies") == good
    }
  })
}

// The reel holds 40,000 copies, so its limit is 44,000.
test "the limit on a reel's copies is for all of its mountings together" {
  with_server(() => {
    site = add_site()
    _ = site.deliver([reel("A")])
    _ = site.schedule("Coast", pages: 8, copies: 90_000)
    _ = site.dismount(site.mount(1, web_id: 1).int_at("id"), 360, good: 36_000)
    _ = site.mount(1, web_id: 1)
    before = site.show_reel(1).body

    mistyped = site.dismount(2, 100, good: 40_000)
    expect outcome(mistyped) == "400 too_many_copies"
    expect mistyped.contains("an earlier count may be wrong")
    expect outcome(site.dismount(2, 100, good: 8_000, spoiled: `{"startup":1}`))
      == "400 too_many_copies"
    expect site.crew.get("{site.path}/mountings?on_press=true").int_at("items.size") == 1
    expect site.show_reel(1).body == before

    expect site.dismount(2, 100, good: 8_000).status() == 200
    expect outcome(site.recount(1, good: 36_001)) == "400 too_many_copies"
    expect site.recount(1, good: 32_000).status() == 200
  })
}

test "a spent reel can't come off, or be measured, as if it still had its paper" {
  with_server(() => {
    site = add_site()
    _ = site.deliver([reel("A")])
    _ = site.schedule("Coast", pages: 8, copies: 39_000)
    _ = site.mount(1, web_id: 1)
    before = site.show_reel(1).body

    mistyped = site.dismount(1, 1_100, good: 39_000)
    expect outcome(mistyped) == "400 too_many_copies"
    expect mistyped.contains("the diameter or an earlier count may be wrong")
    expect site.crew.get("{site.path}/mountings?on_press=true").int_at("items.size") == 1
    expect site.show_reel(1).body == before

    // The copies took 19,500 m, and a reel of 400 mm has 2,500 m.
    expect site.dismount(1, 110, good: 39_000).status() == 200
    expect outcome(site.measure(1, 401)) == "400 too_many_copies"
    expect site.show_reel(1).int_at("diameter_mm") == 110
    expect site.measure(1, 400).status() == 200
    expect outcome(site.recount(1, good: 39_001)) == "400 too_many_copies"
    expect site.show_edition(1).int_at("webs.0.good_copies") == 39_000
  })
}

test "a reel that comes off at its full size may have given a tenth of its length, and no more" {
  with_server(() => {
    site = add_site()
    _ = site.deliver([reel("A")])
    _ = site.schedule("Coast", pages: 8, copies: 39_000)
    _ = site.mount(1, web_id: 1)
    expect outcome(site.dismount(1, 1_100, good: 4_000, spoiled: `{"startup":1}`))
      == "400 too_many_copies"
    expect site.dismount(1, 1_100, good: 4_000).status() == 200

    _ = site.mount(1, web_id: 1)
    expect outcome(site.dismount(2, 1_100, good: 1)) == "400 too_many_copies"
    expect outcome(site.dismount(2, 1_101, good: 1)) == "400 impossible_diameter"

    // Copies that pass the limit by themselves are refused before the diameter is looked at.
    expect outcome(site.dismount(2, 1_101, good: 40_001)) == "400 too_many_copies"
  })
}

test "when a recount races a measurement, they don't pass the reel's limit together" {
  with_server(() => {
    site = site_with_edition()
    _ = site.dismount(site.mount(1, web_id: 1).int_at("id"), 100, good: 39_000)
    statuses = tasks.map_index(2, at => match at {
      0 => site.recount(1, good: 39_001).status()
      else => site.measure(1, 400).status()
    })

    expect statuses.sorted() == [200, 400]
  })
}

test "when crews race, two reports that each fit a reel don't pass its limit together" {
  with_server(() => {
    site = site_with_edition()
    _ = site.dismount(site.mount(1, web_id: 1).int_at("id"), 700, good: 20_000)
    _ = site.mount(1, web_id: 1)
    statuses = tasks.map_index(2, at => match at {
      0 => site.recount(1, good: 24_000).status()
      else => site.dismount(2, 100, good: 24_000).status()
    })

    expect statuses.sorted() == [200, 400]
  })
}

test "the database refuses a copy past a reel's limit, however it gets there" {
  with_server(() => {
    site = add_site()
    _ = site.deliver([reel("A"), reel("B")])
    _ = site.schedule("Coast", pages: 8, copies: 90_000)
    spoiled = `{"startup":10,"reel_change":20,"web_break":30,"print_fault":15,"paper_fault":25}`
    _ = site.dismount(site.mount(1, web_id: 1).int_at("id"), 700, good: 23_900, spoiled)
    _ = site.dismount(site.mount(1, web_id: 1).int_at("id"), 100, good: 20_000)
    _ = site.dismount(site.mount(2, web_id: 1).int_at("id"), 1_090, good: 1)

    mistakes: List<Sql> = [
      "update mounting set startup = 1 where id = 2",
      "update mounting set reel_change = 1 where id = 2",
      "update mounting set web_break = 1 where id = 2",
      "update mounting set print_fault = 1 where id = 2",
      "update mounting set paper_fault = 1 where id = 2",
      "update mounting set reel_id = 1 where id = 3",
    ]
    for mistake in mistakes {
      expect scene.breaks_rule("raised_copies_fit_the_reel", [mistake])
    }

    added: Sql = """
      insert into mounting (plant_id, reel_id, web_id, dismounted_at, startup)
      values (1, 1, 1, now(), 1)
      """
    expect scene.breaks_rule("new_copies_fit_the_reel", [added])
  })
}

test "the database refuses a copy or a diameter that takes a reel's sum past its limit" {
  with_server(() => {
    site = add_site()
    _ = site.deliver([reel("A")])
    _ = site.schedule("Coast", pages: 8, copies: 39_000)
    _ = site.dismount(site.mount(1, web_id: 1).int_at("id"), 400, good: 39_000)
    rule = "copies_and_paper_left_fit_the_reel"
    expect scene.breaks_rule(rule, ["update mounting set paper_fault = 1"])

    found: Sql = """
      insert into entry (plant_id, reel_id, kind, grams, diameter_mm, recorded_by)
      values (1, 1, 'unexplained', -108000, 500, 1)
      """
    expect scene.breaks_rule(rule, [scene.shrink_to_500, found])
  })
}
