// Starts the server on a database that an older build wrote, so that it has to migrate those rows.
import keys
import sql
import server/db { Schema }
import server/scenarios
import server/test_db
import ./database
import ./ledger { Kind }
import ./main
import ./rules_in_force
import ./scene { Site, add_account, changes, columns, outcome }

with scenarios
with Keys, KeyChecks = scene.test_keys()

// ## Older databases

// A step's name is private, so it's found by its SQL. That only tells a plain `db.step` apart.
fn steps_before(first_missing: db.Step) -> List<db.Step> {
  steps = database.Migrations.steps
  count = steps.find_where(step => step.statement() == first_missing.statement())
    else panic("it's one of the migrations")
  copy steps[..count]
}

// Each is named for something that it didn't do yet.
type Build =
  | before_found_paper_was_taken_back
  | before_counted_paper_was_taken_back
  | before_damage_alone_was_claimed
  | before_reels_were_claimed_one_by_one

fn Build.migrations(self) -> List<db.Step> {
  match self {
    :before_found_paper_was_taken_back =>
      steps_before(rules_in_force.take_back_transit_paper_that_was_found)
    :before_counted_paper_was_taken_back =>
      steps_before(rules_in_force.take_back_transit_paper_that_was_counted)
    :before_damage_alone_was_claimed => steps_before(database.index_transit_damage)

    // This build also let a noted tear open a reel, a spent reel pass as full, and a name be blank.
    :before_reels_were_claimed_one_by_one =>
      steps_before(database.index_transit_damage) + [database.index_transit_damage]
  }
}

// These are the press and the order that scene.tests uses.
const plant_and_order: List<Sql> = [
  """
    insert into plant (name, page_width_mm, cutoff_mm, pages_across, stub_mm)
    values ('North', 400, 500, 4, 100000)
    """,
  "insert into mill (name) values ('Fjord')",
  """
    insert into paper_order (mill_id, reference, gsm, tolerance_percent, price_per_tonne)
    values (1, 'order', 45, 2, 600)
    """,
]

// Each of the rows is a transaction of its own, which the older build's rules have to accept.
fn after_upgrade(from: Build, rows: [Sql], check: fn(Site)) {
  test_db.run(main.main, from.migrations(), inserts: plant_and_order + rows, () => {
    check(Site {
      id: 1,
      path: "/plants/1",
      keeper: add_account("keeper", :storekeeper, plant_id: 1),
      crew: add_account("crew", :crew, plant_id: 1),
      buyer: add_account("buyer", :purchasing),
      order_id: 1,
    })
  })
}

// ## Older rows
// Deliveries, reels and mountings are numbered from 1, as they're added.

// The paper on a reel of scene.tests' usual size, at 45 gsm and at 48.
const true_g = 1_440_000
const heavy_g = 1_536_000

// Receives a reel for each of these weights of paper, and opens their accounts.
fn delivery(paper_g: List<Int>) -> Sql {
  """
    with
      note as (
        insert into delivery
          (plant_id, order_id, reference, received_on, paper_g, ordered_g, allowed_g)
        values (1, 1, 'note', '2027-03-01', {paper_g.sum()}, {paper_g.size * true_g},
          {paper_g.size * true_g * 102 / 100})
        returning id),
      received as (
        insert into reel (plant_id, delivery_id, label, width_mm, gross_g, wrapper_g, core_g,
          length_mm, full_diameter_mm, core_diameter_mm, diameter_mm, is_unopened,
          remaining_g, remaining_mm)
        select 1, note.id, note.id || '-' || place, 1600, grams + 20000, 12000, 8000,
          20000000, 1100, 100, 1100, true, grams, 20000000
        from note, unnest({paper_g}::int8[]) with ordinality paper (grams, place) order by place
        returning id)
    insert into entry (plant_id, reel_id, kind, grams, diameter_mm, recorded_by)
    select 1, id, kind, grams, 1100, 1
    from received, (values ('wrapper', 12000), ('core', 8000)) opening (kind, grams)
    """
}

// Leaves a reel opened at this diameter, and adds these grams to its account.
fn report(reel_id: Int, diameter_mm: Int, entries: [(Kind, Int)]) -> Sql {
  (kinds, grams) = (entries.map(entry => Text(entry.0.name)), entries.map(entry => entry.1))
  (ring, full_ring) = (diameter_mm * diameter_mm - 100 * 100, 1_100 * 1_100 - 100 * 100)
  """
    with opened as (
      update reel set diameter_mm = {diameter_mm}, is_unopened = false,
        remaining_g = (gross_g - wrapper_g - core_g) * {ring} / {full_ring},
        remaining_mm = length_mm * {ring} / {full_ring}
      where id = {reel_id})
    insert into entry (plant_id, reel_id, kind, grams, diameter_mm, recorded_by)
    select 1, {reel_id}, kind, grams, {diameter_mm}, 1
    from unnest({kinds}::text[], {grams}::int8[]) added (kind, grams)
    """
}

// Adds an edition of one web, from which a reel has come off once for each count of good copies.
fn edition(copies: Int, reel_id: Int, runs: List<Int>) -> Sql {
  needed_mm = max(copies - runs.sum(), 0) * 500
  status = if needed_mm == 0 { "printed" } else { "short" }
  """
    with
      scheduled as (
        insert into edition (plant_id, night, name, pages, copies, spare_copies, status)
        values (1, '2027-03-01', 'Coast', 8, {copies}, 0, {status}) returning id),
      threaded as (
        insert into web (plant_id, edition_id, width_mm, pages, good_copies, needed_mm)
        select 1, id, 1600, 8, {runs.sum()}, {needed_mm} from scheduled returning id)
    insert into mounting (plant_id, reel_id, web_id, dismounted_at, good_copies)
    select 1, {reel_id}, id, now(), good from threaded, unnest({runs}::int8[]) good
    """
}

type Money = Decimal(2)
data Line { delivery_id: Int, damaged_g: Int, amount: Money }

// Adds letter L1, which is the first to claim each of these heavy deliveries.
fn letter(lines: [Line]) -> Sql {
  (ids, damaged_g) = (lines.map(line => line.delivery_id), lines.map(line => line.damaged_g))
  amounts = lines.map(line => line.amount)
  """
    with sent as (
      insert into letter (mill_id, reference, dated, total, line_count)
      values (1, 'L1', '2027-03-02', {amounts.sum()}, {lines.size}) returning id)
    insert into letter_line (letter_id, delivery_id, reference, received_on, plant_id, order_id,
      mill_id, mill, ordered_gsm, tolerance_percent, price_per_tonne, paper_g, ordered_g,
      overweight_g, overweight_percent, damaged_g, amount, removed, change)
    select sent.id, delivery.id, reference, received_on, 1, 1,
      1, 'Fjord', 45, 2, 600, paper_g, ordered_g,
      paper_g - ordered_g, 100.0 * (paper_g - ordered_g) / ordered_g, damaged_g, amount, false, amount
    from sent, unnest({ids}::int8[], {damaged_g}::int8[], {amounts}::numeric[])
      asked (delivery_id, damaged_g, amount)
    join delivery on delivery.id = asked.delivery_id
    """
}

// ## Transit damage

test "an upgrade takes back the transit damage that older rows show was still on its reel" {
  // Each reel was reported stripped to 500 mm in transit, and has since been scrapped. In between,
  // the first was found to be 700 mm, and so was the third, whose report was then withdrawn.
  var rows: List<Sql> = [delivery([true_g, true_g, true_g])]
  for id in 1..=3 { rows.push(report(id, 500, [(:transit_damage, 1_152_000)])) }
  for id in [1, 3] {
    rows.push(report(id, 700, [(:unexplained, -288_000)]))
    rows.push(report(id, 100, [(:stub, 576_000)]))
  }

  rows.push(report(2, 100, [(:stub, 288_000)]))
  rows.push(report(3, 100, [(:transit_damage, -1_152_000), (:pressroom_damage, 1_152_000)]))

  after_upgrade(:before_found_paper_was_taken_back, rows, site => {
    expect site.grams_in(1, ["transit_damage", "unexplained"]) == [864_000, 0]
    expect site.grams_in(2, ["transit_damage", "unexplained"]) == [1_152_000, 0]
    expect site.grams_in(3, ["transit_damage", "unexplained"]) == [0, -288_000]
  })
}

test "an upgrade counts older reels' copies against their own transit damage" {
  // Each heavy reel came by itself, was reported stripped to 990 mm in transit, and was then run to
  // its core for 32,000 good copies. They spoiled 7,270, 9,270 and 270 more.
  var rows = List<Sql>()
  for (id, spoiled_g) in [(1, 279_168), (2, 355_968), (3, 10_368)] {
    rows.push(delivery([heavy_g]))
    rows.push(report(id, 990, [(:transit_damage, 294_272)]))
    rows.push(report(id, 100, [
      (:good_copies, 1_228_800),
      (:web_break, spoiled_g),
      (:unexplained, 12_928 - spoiled_g),
    ]))
  }

  after_upgrade(:before_counted_paper_was_taken_back, rows, site => {
    expect site.grams_in(1, ["transit_damage", "unexplained"]) == [28_032, 0]
    expect site.grams_in(2, ["transit_damage", "unexplained"]) == [0, -48_768]
    expect site.grams_in(3, ["transit_damage", "unexplained"]) == [294_272, 2_560]
    expect site.claims(["delivery_id", "amount"]) == ["3 223.12", "2 57.60", "1 73.36"]
  })
}

test "after an upgrade, a reel that only had a tear noted in transit is unopened" {
  // Each reel had a transit tear that stripped nothing, and is still its full size. Nothing else
  // happened to the first, and the second was measured as full. The others had a storage tear, had
  // a pressroom tear, were found smaller and then full again, and were mounted.
  var rows: List<Sql> = [delivery(List.filled(6, true_g))]
  for id in 1..=6 { rows.push(report(id, 1_100, [(:transit_damage, 0)])) }
  rows += [
    report(2, 1_100, [(:unexplained, 0)]),
    report(3, 1_100, [(:storage_damage, 0)]),
    report(4, 1_100, [(:pressroom_damage, 0)]),
    report(5, 1_000, [(:unexplained, 252_000)]),
    report(5, 1_100, [(:unexplained, -252_000)]),
    edition(copies: 1_000, reel_id: 6, runs: [0]),
    report(6, 1_100, [(:unexplained, 0)]),
  ]

  after_upgrade(:before_reels_were_claimed_one_by_one, rows, site => {
    expect columns(site.crew.get("{site.path}/reels"), "items", ["is_unopened"])
      == ["true", "true", "false", "false", "false", "false"]
    for id in 1..=2 { expect site.strip(id, "transit", 1_000).status() == 200 }
    for id in 3..=6 {
      expect outcome(site.strip(id, "transit", 1_000)) == "409 already_opened"
    }
  })
}

// ## Letters

test "after an upgrade, older damage is a claim with nothing claimed, and a letter is as it was" {
  // The true reel's damage gave no claim then.
  rows = [
    delivery([heavy_g]),
    delivery([true_g]),
    report(2, 1_000, [(:transit_damage, 252_000)]),
    letter([Line { delivery_id: 1, damaged_g: 0, amount: 57.60 }]),
  ]

  after_upgrade(:before_damage_alone_was_claimed, rows, site => {
    expect site.claims(["delivery_id", "status", "amount", "claimed"])
      == ["2 unsent 151.20 0.00", "1 sent 57.60 57.60"]
    expect site.buyer.get("/letters/1").body
      == `{"id":1,"mill_id":1,"reference":"L1","dated":"2027-03-02","total":57.60,"lines":[`
        + `{"delivery_id":1,"reference":"note","received_on":"2027-03-01","plant_id":1,"order_id":1,`
        + `"mill_id":1,"mill":"Fjord","ordered_gsm":45.00,"tolerance_percent":2.00,`
        + `"price_per_tonne":600.00,"paper_g":1536000,"ordered_g":1440000,"overweight_g":96000,`
        + `"overweight_percent":6.67,"damaged_g":0,"amount":57.60,"removed":false,`
        + `"change":57.60}]}`
  })
}

test "after an upgrade, the next letter corrects what was asked for a delivery of unlike reels" {
  // The first delivery's heavy reel and the second's true one were stripped, and a letter claimed
  // them by their deliveries' averages.
  rows = [
    delivery([heavy_g, true_g]),
    delivery([heavy_g, true_g]),
    report(1, 1_000, [(:transit_damage, 268_800)]),
    report(4, 1_000, [(:transit_damage, 252_000)]),
    letter([
      Line { delivery_id: 1, damaged_g: 260_129, amount: 213.67 },
      Line { delivery_id: 2, damaged_g: 243_870, amount: 203.92 },
    ]),
  ]

  after_upgrade(:before_reels_were_claimed_one_by_one, rows, site => {
    expect site.claims(["delivery_id", "status", "amount"])
      == ["2 unsent 208.80", "1 overstated 208.80"]
    expect changes(site.send_letter("L2")) == ["1 -4.87", "2 4.88"]
    expect columns(site.buyer.get("/letters/1"), "lines", ["damaged_g", "amount", "change"])
      == ["260129 213.67 213.67", "243870 203.92 203.92"]
  })
}

// ## Reels that are past their length and a tenth

test "an older reel that's past its limit takes any report that doesn't raise its total" {
  // It has given twice its length in copies, and is still 500 mm across.
  rows = [
    delivery([true_g]),
    edition(copies: 90_000, reel_id: 1, runs: [40_000, 40_000]),
    report(1, 500, [(:good_copies, 2_880_000), (:unexplained, -1_728_000)]),
  ]

  after_upgrade(:before_counted_paper_was_taken_back, rows, site => {
    expect outcome(site.recount(2, good: 40_001)) == "400 too_many_copies"
    expect site.recount(2, good: 30_000).status() == 200
    expect outcome(site.recount(2, good: 30_001)) == "400 too_many_copies"
    expect site.recount(2, good: 29_000, spoiled: `{"web_break":1000}`).status() == 200

    expect site.mount(1, web_id: 1).status() == 201
    expect outcome(site.dismount(3, 100, good: 0, spoiled: `{"startup":1}`))
      == "400 too_many_copies"
    expect site.dismount(3, 100, good: 0).status() == 200
  })
}

test "an older reel that shows too much paper takes any report that doesn't raise its sum" {
  // It came off at its full size.
  rows = [
    delivery([true_g]),
    edition(copies: 39_000, reel_id: 1, runs: [39_000]),
    report(1, 1_100, [(:good_copies, 1_404_000), (:unexplained, -1_404_000)]),
  ]

  after_upgrade(:before_reels_were_claimed_one_by_one, rows, site => {
    expect outcome(site.recount(1, good: 39_001)) == "400 too_many_copies"
    expect site.recount(1, good: 38_000, spoiled: `{"startup":1000}`).status() == 200
    for _ in 0..2 { expect site.measure(1, 1_000).status() == 200 }
    expect outcome(site.measure(1, 1_001)) == "400 too_many_copies"

    // From 1,000 mm to 950 is 3,250 copies.
    _ = site.mount(1, web_id: 1)
    expect outcome(site.dismount(2, 950, good: 3_251)) == "400 too_many_copies"
    expect site.dismount(2, 950, good: 3_250).status() == 200

    // This would lower the sum, but its copies alone pass the limit.
    _ = site.mount(1, web_id: 1)
    expect outcome(site.dismount(3, 100, good: 1_751)) == "400 too_many_copies"
    expect site.dismount(3, 100, good: 1_750).status() == 200
  })
}

// ## Names

test "blank ones from before an upgrade are still shown, and such a reel can be found and used" {
  rows: List<Sql> = [
    delivery([heavy_g]),
    "update plant set name = '  '",
    "update mill set name = '  '",
    "update paper_order set reference = '  '",
    "update delivery set reference = '  '",
    "update reel set label = '  '",
  ]

  after_upgrade(:before_reels_were_claimed_one_by_one, rows, site => {
    for path in ["/plants", "/mills", "/orders", "/claims", "/plants/1/deliveries"] {
      expect site.buyer.get(path).body.contains(`:"  "`)
    }

    for query in ["", "?label=%20%20"] {
      expect columns(site.crew.get("{site.path}/reels{query}"), "items", ["label"]) == ["  "]
    }

    expect site.measure(1, 1_000).text_at("label") == "  "
    expect site.send_letter("L1").text_at("lines.0.reference") == "  "
  })
}
