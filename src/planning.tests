import json
import keys
import tasks
import server/scenarios
import ./scene { Site, add_site, reel, with_server }

with scenarios
with Keys, KeyChecks = scene.test_keys()

// Returns an edition's status and each web's reels in meters, as in "assigned: A 100 + B 5; C 105".
fn summary(site: Site, edition_id: Int) -> Text {
  edition = json.parse(site.show_edition(edition_id).body)
  var webs = List<Text>()
  for web in edition.at("webs").items() {
    var parts = List<Text>()
    for reel in web.at("reels").items() {
      parts.push("{reel.at("label").text()} {reel.at("length_mm").int() / 1_000}")
    }

    missing_mm = web.at("missing_mm").int()
    if missing_mm > 0 { parts.push("lacks {missing_mm / 1_000}") }
    webs.push(parts.join(" + "))
  }

  "{edition.at("status").text()}: {webs.join("; ")}"
}

// A full reel has 19,900 m above its stub, and one of 500 mm has 3,900 m.
test "partial reels go first, then the oldest, each to a web of its width" {
  with_server(() => {
    site = add_site()
    _ = site.deliver([reel("new"), reel("part"), reel("half", width_mm: 800)])
    _ = site.deliver([reel("old")], day: "2027-02-01")
    _ = site.measure(2, 500)
    _ = site.schedule("Coast", pages: 12, copies: 10_000)
    _ = site.schedule("Hills", pages: 8, copies: 40_000)
    _ = site.schedule("Sunday", pages: 8, copies: 10, night: "2027-03-07")

    planned = site.plan()
    expect planned.int_at("editions.size") == 2
    expect planned.json_at("editions.0.webs.0.reels.0.is_partial") == "true"
    expect summary(site, 1) == "assigned: part 3900 + old 1100; half 5000"
    expect summary(site, 2) == "assigned: old 18800 + new 1200"
    expect summary(site, 3) == "scheduled: "
    expect site.plan().body == planned.body
    expect site.buyer.get("{site.path}/nights/2027-03-01/plan").body == planned.body
  })
}

test "damage makes an edition short, and a delivery serves it again" {
  with_server(() => {
    (site, other) = (add_site(), add_site("South"))
    _ = other.deliver([reel("elsewhere")])
    _ = site.deliver([reel("A")])
    _ = site.schedule("Coast", pages: 8, copies: 39_800)
    _ = site.plan()
    expect summary(site, 1) == "assigned: A 19900"
    _ = site.strip(2, "storage", 700)
    expect summary(site, 1) == "short: lacks 12000"
    _ = site.deliver([reel("B")])
    expect summary(site, 1) == "assigned: A 7900 + B 12000"
  })
}

test "an earlier night takes a later one's paper, and gives it back when it's closed" {
  with_server(() => {
    site = add_site()
    _ = site.deliver([reel("A")])
    _ = site.schedule("Coast", pages: 8, copies: 30_000, night: "2027-03-02")
    _ = site.plan("2027-03-02")
    _ = site.schedule("Coast", pages: 8, copies: 30_000)
    _ = site.plan()
    expect summary(site, 1) == "short: lacks 10100" and summary(site, 2) == "assigned: A 15000"
    _ = site.close(2)
    expect summary(site, 1) == "assigned: A 15000" and summary(site, 2) == "closed: "
  })
}

test "the plan follows a crew that mounts another edition's reel and spoils copies" {
  with_server(() => {
    site = add_site()
    _ = site.deliver([reel("A"), reel("B")])
    _ = site.schedule("Coast", pages: 8, copies: 30_000)
    _ = site.plan()
    _ = site.schedule("Hills", pages: 8, copies: 30_000)
    _ = site.mount(1, web_id: 2)
    expect summary(site, 2) == "assigned: A 15000"
    expect summary(site, 1) == "assigned: A 4900 + B 10100"

    _ = site.dismount(1, 500, good: 29_000, spoiled: `{"web_break":3000}`)
    expect summary(site, 1) == "assigned: A 3400 + B 11600"
    expect summary(site, 2) == "assigned: A 500"
    _ = site.dismount(site.mount(2, web_id: 2).int_at("id"), 1_086, good: 1_000)
    expect summary(site, 2) == "printed: "
  })
}

// There's paper for only one of the two, and City has gone on the press out of turn, with reel A.
fn site_printing_city() -> Site {
  site = add_site()
  _ = site.deliver([reel("A"), reel("B"), reel("C")])
  _ = site.schedule("Coast", pages: 8, copies: 50_000)
  _ = site.schedule("City", pages: 8, copies: 75_000)
  _ = site.plan()
  _ = site.mount(1, web_id: 2)
  site
}

test "a half-printed edition keeps its reels during a reel change" {
  with_server(() => {
    site = site_printing_city()
    _ = site.dismount(1, 100, good: 39_800)
    expect summary(site, 2) == "assigned: B 17600" and summary(site, 1) == "short: lacks 2800"
  })
}

test "a reel that's mounted by mistake gives its edition no lasting place" {
  with_server(() => {
    site = site_printing_city()
    _ = site.dismount(1, 1_100, good: 0)
    expect summary(site, 1) == "assigned: A 19900 + B 5100"
    expect summary(site, 2) == "short: lacks 2800"
  })
}

type Count = none_at_all | good | startup | reel_change | web_break | print_fault | paper_fault

// One copy of this kind, as a report's good copies and its spoiled ones.
fn Count.report(self) -> (Int, Text) {
  match self {
    :none_at_all => (0, `{}`)
    :good => (1, `{}`)
    else => (0, json.object().put(@name, 1).finish())
  }
}

// If it has counts, it has had a reel off. The first was reported then, and the rest are recounts.
data Progress { night: Text, counts: List<Count>, is_mounted: Bool }

fn every_progress() -> List<Progress> {
  var histories: List<List<Count>> = [[], [:good, :none_at_all], [:none_at_all, :startup]]
  for count in Count.all { histories.push([count]) }

  var all = List<Progress>()
  for counts in histories {
    for night in ["2027-03-02", "2027-03-01"] {
      for is_mounted in [false, true] { all.push(Progress { night, counts, is_mounted }) }
    }
  }

  all
}

fn Progress.group(self) -> Int {
  has_copies = @counts.last() is some(count) and count is not :none_at_all
  if @is_mounted { 0 } else if has_copies { 1 } else { 2 }
}

// Enters an edition, and returns its id. The work is all on its narrow web, with a reel of its own.
fn enter(site: Site, name: Str, progress: Progress) -> Int {
  reel_id = site.deliver([reel(name, width_mm: 800)]).int_at("reels.0.id")
  edition = site.schedule(name, pages: 12, copies: 1_000, progress.night)
  web_id = edition.int_at("webs.1.id")
  if not progress.counts.is_empty() {
    id = site.mount(reel_id, web_id).int_at("id")
    for at, count in progress.counts {
      (good, spoiled) = count.report()
      reply = if at == 0 {
        site.dismount(id, 1_090, good, spoiled)
      } else {
        site.recount(id, good, spoiled)
      }

      expect reply.status() == 200
    }
  }

  if progress.is_mounted { expect site.mount(reel_id, web_id).status() == 201 }
  edition.int_at("id")
}

test "scarce paper goes to editions on the press, then to those begun, and then by night" {
  set_time_limit(2m)
  entered = if each(true, false) { every_progress() } else { every_progress().reversed() }
  with_server(() => {
    site = add_site()
    var places = List<(Int, Text, Int)>()
    for at, progress in entered {
      places.push((progress.group(), progress.night, enter(site, "{at}", progress)))
    }

    for night in ["2027-03-01", "2027-03-02"] { _ = site.plan(night) }
    in_order = places.sorted().map(((_, _, id)) => id)

    // Each of these reels is just enough for one edition's wide web.
    for served in 1..=in_order.size {
      _ = site.deliver([reel("wide {served}", length_mm: 600_000)])
      shown = json.parse(site.crew.get("{site.path}/editions?status=assigned").body)
      assigned = shown.at("items").items().map(edition => edition.at("id").int())
      expect assigned.sorted() == in_order[..served].sorted()
    }
  })
}

test "paper that's running on one web isn't promised to another" {
  with_server(() => {
    site = add_site()
    _ = site.deliver([reel("A"), reel("B")])
    _ = site.schedule("Coast", pages: 16, copies: 10_000)
    _ = site.mount(1, web_id: 2)
    expect summary(site, 1) == "assigned: B 5000; A 5000"

    // Hills is short, so it holds nothing, but it's using up B all the same.
    _ = site.schedule("Hills", pages: 8, copies: 90_000)
    _ = site.schedule("Vale", pages: 8, copies: 1_000)
    _ = site.plan()
    _ = site.mount(2, web_id: 3)
    expect summary(site, 1) == "short: lacks 5000; "
    expect summary(site, 2) == "short: lacks 10200" and summary(site, 3) == "assigned: A 500"
  })
}

// Each edition has its first assigned reel mounted, and City needs 5,000 m of B.
fn site_running_two(coast_copies: Int) -> Site {
  site = add_site()
  _ = site.deliver([reel("A"), reel("B")])
  _ = site.schedule("Coast", pages: 8, copies: coast_copies)
  _ = site.schedule("City", pages: 8, copies: 10_000)
  _ = site.plan()
  expect site.mount(1, web_id: 1).status() == 201 and site.mount(2, web_id: 2).status() == 201
  site
}

test "an edition can count on the rest of a reel that's mounted for a later one" {
  (copies, coast) =
    each((44_000, "assigned: A 19900 + B 2100"), (69_600, "assigned: A 19900 + B 14900"))
  with_server(() => {
    site = site_running_two(copies)
    expect summary(site, 1) == coast and summary(site, 2) == "assigned: B 5000"
    shown = site.crew.get("{site.path}/nights/2027-03-01/plan").body
    expect site.plan().body == shown
  })
}

test "an edition that chooses first can't take what a mounted reel's own web needs" {
  with_server(() => {
    site = site_running_two(69_601)
    coast = site.show_edition(1)
    expect coast.text_at("status") == "short" and coast.int_at("webs.0.missing_mm") == 500
    expect summary(site, 2) == "assigned: B 5000"
  })
}

test "the rest of a short edition's mounted reel is free for another" {
  (copies, city) = each((29_800, "assigned: A 14900"), (29_801, "short: lacks 0"))
  with_server(() => {
    site = add_site()
    _ = site.deliver([reel("A")])
    _ = site.schedule("Coast", pages: 16, copies: 10_000)
    _ = site.schedule("City", pages: 8, copies)
    _ = site.plan()
    _ = site.mount(1, web_id: 1)
    expect summary(site, 1) == "short: ; lacks 5000" and summary(site, 2) == city
    expect site.show_edition(2).int_at("webs.0.missing_mm") == (copies - 29_800) * 500
  })
}

test "a reel that's still on the press when its edition is printed serves the next one" {
  with_server(() => {
    site = add_site()
    _ = site.deliver([reel("A"), reel("B"), reel("C")])
    _ = site.schedule("Coast", pages: 16, copies: 39_800)
    _ = site.schedule("Hills", pages: 8, copies: 30_000)
    _ = site.plan()
    last = site.mount(2, web_id: 2).int_at("id")
    _ = site.dismount(site.mount(1, web_id: 1).int_at("id"), 100, good: 39_800)
    _ = site.mount(3, web_id: 1)
    expect summary(site, 2) == "assigned: C 15000"

    _ = site.dismount(last, 100, good: 39_800)
    expect summary(site, 1) == "printed: ; " and summary(site, 2) == "assigned: C 15000"

    // The reel is its own web's again if that turns out not to have finished.
    _ = site.recount(2, good: 19_800)
    expect summary(site, 1) == "assigned: C 10000; " and summary(site, 2) == "short: lacks 5100"
  })
}

test "spoiled copies use up a web's spare ones, one for one" {
  with_server(() => {
    site = add_site()
    _ = site.deliver([reel("A")])
    _ = site.schedule("Coast", pages: 8, copies: 10_000, spare: 1_000)
    _ = site.dismount(site.mount(1, web_id: 1).int_at("id"), 1_000, 4_000, `{"startup":200}`)
    expect summary(site, 1) == "assigned: A 3400"

    spoiled = `{"startup":10,"reel_change":20,"web_break":40,"print_fault":80,"paper_fault":160}`
    _ = site.dismount(site.mount(1, web_id: 1).int_at("id"), 950, 2_000, spoiled)
    expect summary(site, 1) == "assigned: A 2245"
    _ = site.recount(1, good: 4_000, spoiled: `{"startup":5000}`)
    expect summary(site, 1) == "assigned: A 2000"
  })
}

test "a web keeps its reels when older or partial ones turn up" {
  with_server(() => {
    site = add_site()
    _ = site.deliver([reel("A"), reel("B")])
    _ = site.schedule("Coast", pages: 8, copies: 10_000)
    _ = site.plan()
    _ = site.deliver([reel("old")], day: "2027-02-01")
    expect summary(site, 1) == "assigned: A 5000"
    _ = site.measure(2, 500)
    expect summary(site, 1) == "assigned: A 5000"

    _ = site.schedule("Hills", pages: 8, copies: 10_000)
    _ = site.plan()
    expect summary(site, 2) == "assigned: B 3900 + old 1100"
  })
}

test "a web keeps its reel when another web of its edition needs more" {
  with_server(() => {
    site = add_site()
    _ = site.deliver([reel("A"), reel("B"), reel("C")])
    _ = site.schedule("Coast", pages: 16, copies: 30_000)
    _ = site.plan()
    expect summary(site, 1) == "assigned: A 15000; B 15000"
    _ = site.strip(1, "storage", 700)
    expect summary(site, 1) == "assigned: A 7900 + C 7100; B 15000"
  })
}

test "planning, damage and another night's planning at once promise nothing twice" {
  with_server(() => {
    site = add_site()
    _ = site.deliver([reel("A"), reel("B")])
    _ = site.schedule("Coast", pages: 8, copies: 39_800)
    _ = site.schedule("Coast", pages: 8, copies: 39_800, night: "2027-03-02")
    statuses = tasks.map_index(3, at => match at {
      0 => site.plan("2027-03-02").status()
      1 => site.plan().status()
      else => site.strip(1, "storage", 100).status()
    })

    expect statuses == [200, 200, 200]
    expect summary(site, 1) == "assigned: B 19900" and summary(site, 2) == "short: lacks 19900"
  })
}

test "the database refuses an assignment that's too narrow, too short or more than its reel" {
  with_server(() => {
    site = add_site()
    _ = site.deliver([reel("A"), reel("half", width_mm: 800)])
    _ = site.schedule("Coast", pages: 8, copies: 1_000)
    _ = site.plan()
    expect scene.breaks_rule("assigned_width_fits", ["update assignment set reel_id = 2"])
    expect scene.breaks_rule("assigned_length_is_enough", ["update assignment set length_mm = 1"])
    expect scene.breaks_rule("assigned_length_is_enough", ["delete from assignment"])

    scrapped: List<Sql> = [
      "update reel set diameter_mm = 100, remaining_g = 0, remaining_mm = 0 where id = 1",
      """
        insert into entry (plant_id, reel_id, kind, grams, diameter_mm, recorded_by)
        values (1, 1, 'stub', 1440000, 100, 1)
        """,
    ]
    expect scene.breaks_rule("assigned_paper_can_run", scrapped)
  })
}

test "the database refuses to assign the stub, or part of a copy" {
  with_server(() => {
    site = add_site()
    _ = site.deliver([reel("A", length_mm: 20_000_250), reel("B")])
    _ = site.schedule("Coast", pages: 8, copies: 40_000)
    _ = site.plan()
    expect summary(site, 1) == "assigned: A 19900 + B 100"

    // Each takes this much more from A, and less from B.
    mistakes: List<Sql> = [
      "update assignment set length_mm = length_mm + case reel_id when 1 then 500 else -500 end",
      "update assignment set length_mm = length_mm + case reel_id when 1 then 1 else -1 end",
    ]
    for mistake in mistakes {
      expect scene.breaks_rule("assigned_paper_can_run", [mistake])
    }
  })
}

test "the database refuses to give a running reel to another web" {
  with_server(() => {
    site = add_site()
    _ = site.deliver([reel("A"), reel("B"), reel("C")])
    _ = site.schedule("Coast", pages: 16, copies: 1_000)
    _ = site.schedule("Hills", pages: 8, copies: 1_000)
    _ = site.plan()
    _ = site.mount(1, web_id: 1)
    expect summary(site, 1) == "assigned: A 500; B 500" and summary(site, 2) == "assigned: A 500"
    elsewhere: Sql = "update assignment set reel_id = 3 where web_id = 1"
    expect scene.breaks_rule("mounted_reel_keeps_what_its_web_needs", [elsewhere])

    twice: Sql = "insert into mounting (plant_id, reel_id, web_id) values (1, 1, 3)"
    expect scene.breaks_rule("reel_on_one_web", [twice])
  })
}

test "the database refuses to promise what a short edition's web needs of its mounted reel" {
  with_server(() => {
    site = add_site()
    _ = site.deliver([reel("A")])
    _ = site.schedule("Coast", pages: 16, copies: 10_000)
    _ = site.schedule("City", pages: 8, copies: 29_800)
    _ = site.plan()
    _ = site.mount(1, web_id: 1)
    one_more_copy: List<Sql> = [
      "update edition set copies = copies + 1 where id = 2",
      "update web set needed_mm = needed_mm + 500 where id = 3",
      "update assignment set length_mm = length_mm + 500",
    ]
    expect scene.breaks_rule("mounted_reel_keeps_what_its_web_needs", one_more_copy)
  })
}

test "a delivery that was entered wrongly can be removed until one of its reels is mounted" {
  with_server(() => {
    (site, other) = (add_site(), add_site("South"))
    _ = site.deliver([reel("A")])
    _ = site.schedule("Coast", pages: 8, copies: 1_000)
    _ = site.plan()
    expect other.remove_delivery(1).status() == 404
    expect site.remove_delivery(1).status() == 204
    expect summary(site, 1) == "short: lacks 500"

    _ = site.mount(site.deliver([reel("A")]).int_at("reels.0.id"), web_id: 1)
    expect site.remove_delivery(2).status() == 409
  })
}
