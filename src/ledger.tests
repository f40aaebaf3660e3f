// 20 km of 45 gsm paper. The ring's area goes by 1,100² - 100², which is 1,200,000.
const sample = Receipt {
  width_mm: 1_600,
  gross_g: 1_460_000,
  wrapper_g: 12_000,
  core_g: 8_000,
  length_mm: 20_000_000,
  full_diameter_mm: 1_100,
  core_diameter_mm: 100,
}

// A measurement of a reel that has given no copies.
fn measurement(diameter: Diameter) -> Event { :measured(diameter, cutoff_mm: 500, copies: 0) }

test "the outer layers weigh the most" {
  var reel = Reel.new(sample)
  expect reel.record(:stripped(:transit, 1_090)) == [Entry { kind: :transit_damage, grams: 26_280 }]
  expect reel.record(measurement(500)) == [Entry { kind: :unexplained, grams: 1_125_720 }]
  expect reel.remaining_g() == 288_000 and reel.remaining_mm() == 4_000_000
  expect reel.record(:scrapped) == [Entry { kind: :stub, grams: 288_000 }]
  expect reel.remaining_g() == 0 and reel.remaining_mm() == 0
}

test "a second measurement corrects the first" {
  var reel = Reel.new(sample)
  _ = reel.record(measurement(100))
  expect reel.record(measurement(500)) == [Entry { kind: :unexplained, grams: -288_000 }]
}

test "a diameter has to be one that the reel could have" {
  var reel = Reel.new(sample)
  expect reel.record(measurement(each(99, 1_101))) fails :impossible_diameter
  _ = reel.record(measurement(500))
  expect reel.record(:stripped(:storage, 501)) fails :stripping_adds_paper
}

test "transit can't be blamed once a reel is opened, even if it's measured as full again" {
  var reel = Reel.new(sample)
  _ = reel.record(:stripped(:pressroom, each(1_100, 1_000)))
  _ = reel.record(measurement(1_100))
  expect reel.record(:stripped(:transit, 1_000)) fails :already_opened
}

test "counting a full reel in the store doesn't open it" {
  var reel = Reel.new(sample)
  _ = reel.record(measurement(1_100))
  expect reel.is_unopened
}

// Each copy takes half a meter, which weighs 36 g.
test "what a run's copies don't explain is kept apart from them" {
  var reel = Reel.new(sample)
  run = Run {
    cutoff_mm: 500,
    good_copies: 31_000,
    spoiled: Spoiled { startup: 600, web_break: 300 },
  }

  expect reel.record(:dismounted(run, 500, others: 0)) == [
    Entry { kind: :good_copies, grams: 1_116_000 },
    Entry { kind: :startup, grams: 21_600 },
    Entry { kind: :web_break, grams: 10_800 },
    Entry { kind: :unexplained, grams: 3_600 },
  ]
}

test "a reel may give a tenth more copies than its length, and no more" {
  var reel = Reel.new(sample)
  run = Run { cutoff_mm: 500, good_copies: 44_000, spoiled: Spoiled {} }
  expect reel.record(
    :dismounted(Run { ..run, good_copies: 44_001 }, 100, others: 0)
  ) fails :too_many_copies
  expect reel.record(:dismounted(run, 100, others: 1)) fails :too_many_copies
  expect reel.record(:dismounted(run, 100, others: 0))[1]
    == Entry { kind: :unexplained, grams: -144_000 }
}

test "any history accounts for the gross weight" (receipt: Receipt, events: List<Event>) {
  var reel = Reel.new(receipt), entries = receipt.opening_entries()
  for event in events {
    entries += (reel.record(event) catch _ { continue })
    expect entries.sum(entry => entry.grams) + reel.remaining_g() == receipt.gross_g
  }
}
