// At 45 gsm, this reel's 20 km would weigh 1,440,000 g.
fn reel_of(paper_g: Int) -> Receipt {
  Receipt {
    width_mm: 1_600,
    gross_g: paper_g + 20_000,
    wrapper_g: 12_000,
    core_g: 8_000,
    length_mm: 20_000_000,
    full_diameter_mm: 1_100,
    core_diameter_mm: 100,
  }
}

expect not weigh([reel_of(1_468_800)], 45, 2).is_heavy()
expect weigh([reel_of(1_468_801)], 45, 2).is_heavy()
expect not weigh([], 45, 0).is_heavy()

// Light reels make up for heavy ones in the same delivery.
expect not weigh([reel_of(1_500_000), reel_of(1_400_000)], 45, 2).is_heavy()

// Returns what's owed for a delivery of one reel, at 600 a tonne.
fn owed_for(paper_g: Int, account: [Entry]) -> Owed {
  reel = reel_of(paper_g)
  assess(weigh([reel], 45, 2), 45, [TransitLoss(reel, account)], 600)
}

test "a heavy delivery's claim is its whole excess and its transit damage" {
  expect owed_for(1_500_000, []) == Owed { overweight_g: 60_000, damaged_g: 0, amount: 36 }

  entries = [
    Entry { kind: :transit_damage, grams: 25_000 },
    Entry { kind: :pressroom_damage, grams: 90_000 },
    Entry { kind: :unexplained, grams: -4_000 },
  ]
  expect owed_for(1_500_000, entries)
    == Owed { overweight_g: 60_000, damaged_g: 24_000, amount: 50.40 }
}

test "a reel that was ruined in transit is claimed once" {
  expect owed_for(1_500_000, [Entry { kind: :transit_damage, grams: 1_500_000 }]).amount == 900
}

test "each reel's damage is rounded down by itself" {
  reel = reel_of(1_500_000)

  // It should weigh 1.92 g.
  nicked = TransitLoss(reel, [Entry { kind: :transit_damage, grams: 2 }])
  expect assess(weigh([reel, reel], 45, 2), 45, [nicked, nicked], 600).damaged_g == 2
}

test "any other delivery's claim is just its transit damage, as that was billed" {
  paper_g = each(1_400_000, 1_440_000, 1_468_800)
  torn = Entry { kind: :transit_damage, grams: 25_000 }
  withdrawn = Entry { kind: :transit_damage, grams: -25_000 }
  wasted = Entry { kind: :pressroom_damage, grams: 25_000 }
  expect owed_for(paper_g, [torn, wasted])
    == Owed { overweight_g: 0, damaged_g: 25_000, amount: 15 }

  nothing = Owed { overweight_g: 0, damaged_g: 0, amount: 0 }
  expect owed_for(paper_g, []) == nothing
  expect owed_for(paper_g, [torn, withdrawn, wasted]) == nothing
}

test "a gram of transit damage is a claim, though it comes to less than a cent" {
  expect owed_for(1_440_000, [Entry { kind: :transit_damage, grams: 1 }])
    == Owed { overweight_g: 0, damaged_g: 1, amount: 0 }
}
