import keys
import sql
import tasks
import server/scenarios { kill, start }
import ./scene { Site, add_site, columns, outcome, reel, with_server }

with scenarios
with Keys, KeyChecks = scene.test_keys()

test "damage, a measurement and scrapping each move grams to their own kind" {
  with_server(() => {
    site = add_site()
    _ = site.deliver([reel("A")])
    expect site.strip(1, "transit", 1_090).int_at("remaining_g") == 1_413_720
    expect site.strip(1, "pressroom", 700).int_at("remaining_g") == 576_000
    expect site.measure(1, 500).int_at("remaining_mm") == 4_000_000
    expect site.keeper.post("{site.path}/reels/1/scrap", "").int_at("remaining_g") == 0

    kill()
    start([])
    shown = site.show_reel(1)
    expect shown.int_at("account_g.transit_damage") == 26_280
    expect shown.int_at("account_g.pressroom_damage") == 837_720
    expect shown.int_at("account_g.unexplained") == 288_000
    expect shown.int_at("account_g.stub") == 288_000
  })
}

test "what can't have happened to a reel is refused" {
  with_server(() => {
    (site, other) = (add_site(), add_site("South"))
    _ = site.deliver([reel("A")])
    expect site.measure(1, 1_101).status() == 400 and site.measure(1, 99).status() == 400
    expect site.strip(1, "storage", 1_000).status() == 200
    expect outcome(site.strip(1, "storage", 1_001)) == "409 stripping_adds_paper"
    expect outcome(site.strip(1, "transit", 900)) == "409 already_opened"
    expect other.measure(1, 900).status() == 404
    expect Site { ..site, crew: other.crew }.measure(1, 900).status() == 403
    expect site.show_reel(1).int_at("diameter_mm") == 1_000
  })
}

test "a tear that's noted in transit can be claimed once the reel is stripped for it" {
  with_server(() => {
    site = add_site()
    _ = site.deliver([reel("A")])
    for _ in 0..2 {
      expect site.strip(1, "transit", 1_100).json_at("is_unopened") == "true"
    }

    expect site.buyer.get("/claims").int_at("items.size") == 0
    expect columns(site.crew.get("{site.path}/reels/1/entries"), "items", ["kind", "grams"])[2..]
      == ["transit_damage 0", "transit_damage 0"]

    expect site.strip(1, "transit", 1_000).json_at("is_unopened") == "false"
    expect site.buyer.get("/claims").json_at("items.0.amount") == "151.20"
    for diameter_mm in [1_000, 990] {
      expect outcome(site.strip(1, "transit", diameter_mm)) == "409 already_opened"
    }
  })
}

test "after a tear is noted, any other tear or a mounting still ends the chance to blame transit" {
  with_server(() => {
    site = add_site()
    _ = site.deliver([reel("A"), reel("B"), reel("C")])
    _ = site.schedule("Coast", pages: 8, copies: 1_000)
    for id in 1..=3 { expect site.strip(id, "transit", 1_100).status() == 200 }
    _ = site.strip(1, "storage", 1_100)
    _ = site.strip(2, "pressroom", 1_100)
    _ = site.dismount(site.mount(3, web_id: 1).int_at("id"), 1_100, good: 0)
    for id in 1..=3 {
      expect outcome(site.strip(id, "transit", 1_000)) == "409 already_opened"
    }
  })
}

test "when several people report the same damage at once, it's counted once" {
  with_server(() => {
    site = add_site()
    _ = site.deliver([reel("A")])
    expect tasks.map_index(3, _ => site.strip(1, "storage", 700).status()) == [200, 200, 200]
    expect site.show_reel(1).int_at("account_g.storage_damage") == 864_000
  })
}

test "the database refuses to lose a gram, or to rewrite an entry" {
  with_server(() => {
    _ = add_site().deliver([reel("A")])
    expect scene.breaks_rule("grams_add_up", [scene.shrink_to_500])
    expect scene.breaks_rule("grams_add_up", ["delete from entry where kind = 'core'"])
    expect scene.breaks_rule("entry_is_final", ["update entry set kind = 'transit_damage'"])
  })
}

test "the database refuses paper that a reel's receipt and diameter don't give" {
  with_server(() => {
    _ = add_site().deliver([reel("A")])
    mistakes: List<Sql> = [
      "update reel set remaining_g = remaining_g - 1",
      "update reel set remaining_mm = 1",
      "update reel set remaining_mm = remaining_mm + 1",
      "update reel set diameter_mm = 500",
    ]
    for mistake in mistakes {
      expect scene.breaks_rule("remaining_fits_diameter", [mistake])
    }

    longer: Sql = "update reel set length_mm = length_mm + 1, remaining_mm = remaining_mm + 1"
    expect scene.breaks_rule("receipt_is_final", [longer])
  })
}

test "the database refuses waste with no name, and to forget a correction" {
  with_server(() => {
    site = add_site()
    _ = site.deliver([reel("A")])
    _ = site.strip(1, "transit", 1_090)
    _ = site.withdraw_transit_damage(1)
    expect scene.breaks_rule("entry_goes_only_with_its_reel", ["delete from entry where id > 3"])

    unnamed: Sql = """
      insert into entry (plant_id, reel_id, kind, grams, diameter_mm, recorded_by)
      values (1, 1, 'other', 0, 1090, 1)
      """
    expect scene.breaks_rule("kind_is_named", [unnamed])
  })
}

test "the database refuses to forget the pressroom's damage, even with its reel" {
  with_server(() => {
    site = add_site()
    _ = site.deliver([reel("A")])
    _ = site.strip(1, "pressroom", 700)
    expect scene.breaks_rule("pressroom_entry_is_kept", [
      "delete from reel",
      "delete from delivery",
    ])
  })
}

// Takes the first reel from its full size to 500 mm, and puts the loss down to transit.
const blame_transit: List<Sql> = [
  scene.shrink_to_500,
  """
    insert into entry (plant_id, reel_id, kind, grams, diameter_mm, recorded_by)
    values (1, 1, 'transit_damage', 1152000, 500, 1)
    """,
]

type History = mounted | on_the_press | torn_in_the_pressroom | found_smaller | blamed_already

test "the database refuses to blame transit once anything has happened to a reel" {
  history = each(History.all)
  with_server(() => {
    site = add_site()
    _ = site.deliver([reel("A")])
    _ = site.schedule("Coast", pages: 8, copies: 1_000)
    _ = match history {
      :mounted => site.dismount(site.mount(1, web_id: 1).int_at("id"), 1_100, good: 0)
      :on_the_press => site.mount(1, web_id: 1)
      :torn_in_the_pressroom => site.strip(1, "pressroom", 1_100)
      :found_smaller => site.measure(1, 1_000)
      :blamed_already => site.strip(1, "transit", 1_090)
    }

    _ = site.measure(1, 1_100)
    expect scene.breaks_rule("transit_damage_is_the_first_loss", blame_transit)
  })
}

test "the database refuses to move other waste to transit, or to take back too much" {
  with_server(() => {
    site = add_site()
    _ = site.deliver([reel("A"), reel("B")])
    _ = site.strip(1, "pressroom", 1_000)
    _ = site.measure(2, 1_100)
    expect site.strip(2, "transit", 1_090).status() == 200

    moved: Sql = """
      insert into entry (plant_id, reel_id, kind, grams, diameter_mm, recorded_by)
      values (1, 1, 'pressroom_damage', -252000, 1000, 1), (1, 1, 'transit_damage', 252000, 1000, 1)
      """
    expect scene.breaks_rule("transit_damage_is_the_first_loss", [moved])

    taken_back: Sql = """
      insert into entry (plant_id, reel_id, kind, grams, diameter_mm, recorded_by)
      values (1, 2, 'transit_damage', -26281, 1090, 1), (1, 2, 'pressroom_damage', 26281, 1090, 1)
      """
    expect scene.breaks_rule("transit_damage_is_not_negative", [taken_back])
  })
}

test "the database refuses to put paper back on a reel while transit is blamed for it" {
  with_server(() => {
    site = add_site()
    _ = site.deliver([reel("A")])
    _ = site.strip(1, "transit", 100)

    found: Sql = """
      insert into entry (plant_id, reel_id, kind, grams, diameter_mm, recorded_by)
      values (1, 1, 'unexplained', -288000, 500, 1)
      """
    expect scene.breaks_rule("transit_damage_is_off_the_reel", [scene.shrink_to_500, found])
  })
}

test "the database refuses to count paper as the pressroom's while transit is blamed for it" {
  with_server(() => {
    site = add_site()
    _ = site.deliver([reel("A")])
    _ = site.strip(1, "transit", 100)

    counted: Sql = """
      insert into entry (plant_id, reel_id, kind, grams, diameter_mm, recorded_by)
      values (1, 1, 'web_break', 1, 100, 1), (1, 1, 'unexplained', -1, 100, 1)
      """
    expect scene.breaks_rule("transit_damage_is_not_counted_twice", [counted])
  })
}
