import json
import keys
import server/scenarios
import ./scene { Site, add_site, outcome, reel, with_server }

with scenarios
with Keys, KeyChecks = scene.test_keys()

test "an edition's pages decide its webs, and its copies their length" {
  with_server(() => {
    site = add_site()
    body = `{"night":"2027-03-01","name":"Coast","pages":20,"copies":10000}`
    added = site.crew.post("{site.path}/editions", body)
    expect added.int_at("spare_copies") == 300 and added.int_at("webs.size") == 3
    expect added.int_at("webs.1.width_mm") == 1_600 and added.int_at("webs.1.pages") == 8
    expect added.int_at("webs.2.width_mm") == 800 and added.int_at("webs.2.pages") == 4
    expect added.int_at("webs.2.needed_mm") == 5_150_000
    expect site.show_edition(1).body == added.body
  })
}

test "spare copies that aren't given are rounded up" {
  (copies, spare, needed_mm) = each((10_001, 301, 5_151_000), (1, 1, 1_000))
  with_server(() => {
    site = add_site()
    body = json.object().put("night", "2027-03-01").put("name", "Coast").put("pages", 8)
    added = site.crew.post("{site.path}/editions", body.put("copies", copies).finish())
    expect added.int_at("spare_copies") == spare and added.int_at("webs.0.needed_mm") == needed_mm
  })
}

test "an edition needs even pages, some copies, a real night and the plant's crew" {
  with_server(() => {
    site = add_site()
    expect site.schedule("Coast", pages: 7, copies: 100).status() == 400
    expect site.schedule("Coast", pages: 8, copies: 0).status() == 400
    expect site.schedule("Coast", pages: 8, copies: 1, night: "0000-01-01").status() == 400
    expect site.schedule("Coast", pages: 8, copies: 1, night: "9999-12-31").status() == 201
    expect Site { ..site, crew: site.keeper }.schedule("Coast", 8, 100).status() == 403
  })
}

test "a name is used once a night, until its edition is closed" {
  with_server(() => {
    (site, other) = (add_site(), add_site("South"))
    _ = site.schedule("Coast", 8, 100)
    expect site.schedule("Coast", 16, 100).status() == 409
    expect other.close(1).status() == 404
    expect site.close(1).text_at("status") == "closed"
    expect site.schedule("Coast", 16, 100).status() == 201
    listed = site.keeper.get("{site.path}/editions?night=2027-03-01&status=scheduled")
    expect listed.int_at("items.size") == 1 and listed.int_at("items.0.pages") == 16
  })
}

test "a night has room for 200 editions that aren't closed" {
  set_time_limit(2m)
  with_server(() => {
    site = add_site()
    for at in 0..200 {
      expect site.schedule("district {at}", 8, 100).status() == 201
    }

    expect outcome(site.schedule("Coast", 8, 100)) == "409 night_full"
    expect outcome(site.schedule("district 0", 8, 100)) == "409 name_taken"
    expect site.schedule("Coast", 8, 100, night: "2027-03-02").status() == 201
    _ = site.close(1)
    expect site.schedule("Coast", 8, 100).status() == 201
  })
}

test "the database refuses a web whose needs don't follow from its edition and its counts" {
  with_server(() => {
    site = add_site()
    _ = site.deliver([reel("A")])
    _ = site.schedule("Coast", pages: 12, copies: 10_000, spare: 1_000)
    _ = site.dismount(site.mount(1, web_id: 1).int_at("id"), 1_000, 4_000, `{"startup":200}`)
    mistakes: List<Sql> = [
      "update web set needed_mm = needed_mm - 500",
      "update web set good_copies = good_copies + 1, needed_mm = needed_mm - 500",
      "update edition set copies = copies + 1",
      "update edition set spare_copies = spare_copies + 1",
      "update mounting set good_copies = 0",
      "update mounting set paper_fault = 1",
      "delete from mounting",
      "update plant set cutoff_mm = 501",
    ]
    for mistake in mistakes {
      expect scene.breaks_rule("needed_length_fits_counts", [mistake])
    }
  })
}

test "the database refuses webs that miss an edition's pages, and a status that's untrue" {
  with_server(() => {
    site = add_site()
    _ = site.schedule("Coast", pages: 12, copies: 10_000)
    expect scene.breaks_rule("webs_hold_the_pages", ["delete from web where id = 2"])
    expect scene.breaks_rule("webs_hold_the_pages", ["delete from web"])
    expect scene.breaks_rule("webs_hold_the_pages", ["update web set width_mm = 800"])
    expect scene.breaks_rule("printed_when_no_web_needs_paper", [
      "update edition set status = 'printed'",
    ])

    _ = site.close(1)
    expect scene.breaks_rule("closed_is_final", ["update edition set status = 'short'"])
  })
}
