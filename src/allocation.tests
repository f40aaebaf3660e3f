fn plan_of(lengths: [Int]) -> Plan {
  Plan.new(lengths.map(usable_mm => Reel { id: 0, width_mm: 800, usable_mm, mounted_on: none }))
}

fn web(id: Int, needed_mm: Int, width_mm: Int = 800) -> Web {
  Web { id, edition_id: id, width_mm, needed_mm, mounted: none, assigned: [] }
}

// Each is a web, a reel and a length.
fn Plan.summary(self) -> List<(Int, Int, Int)> {
  @shares.map(share => (share.web_id, Int(share.reel), Int(share.length_mm)))
}

test "the next edition carries on with the last one's reel" {
  var plan = plan_of([30, 100, 100])
  expect plan.add_edition([web(1, 50)]).is_empty() and plan.add_edition([web(2, 90)]).is_empty()
  expect plan.summary() == [(1, 0, 30), (1, 1, 20), (2, 1, 80), (2, 2, 10)]
}

test "one reel can't feed two webs of an edition, and a short edition holds nothing" {
  var plan = plan_of([100])
  expect plan.add_edition([web(1, 10), web(2, 10)]) == [Shortage { web_id: 2, missing_mm: 10 }]
  expect plan.add_edition([web(3, 1, width_mm: 400)]) == [Shortage { web_id: 3, missing_mm: 1 }]
  expect plan.add_edition([web(4, 100)]).is_empty()
}

test "scarce reels are paired so that every web has enough" {
  var plan = plan_of([40, 50, 50, 60])
  expect plan.add_edition([web(1, 100), web(2, 100)]).is_empty()
  expect plan.summary() == [(1, 3, 60), (1, 0, 40), (2, 2, 50), (2, 1, 50)]
}

test "a web keeps its mounted reel, and then those that it had" {
  var plan = plan_of([100, 10, 10])
  _ = plan.add_edition([Web { ..web(1, 25), mounted: 2, assigned: [1, 2] }])
  expect plan.summary() == [(1, 2, 10), (1, 1, 10), (1, 0, 5)]
}

// Its one reel is on web 1, which needs 60 of its 100.
fn plan_with_mounted_reel() -> Plan {
  holder = Holder { web_id: 1, edition_id: 1, needed_mm: 60 }
  Plan.new([Reel { id: 0, width_mm: 800, usable_mm: 100, mounted_on: holder }])
}

test "a mounted reel's rest is free for another edition, whichever chooses first" {
  var plan = plan_with_mounted_reel()
  expect plan.add_edition([web(2, 41)]) == [Shortage { web_id: 2, missing_mm: 1 }]
  expect plan.add_edition([web(3, 30)]).is_empty()
  expect plan.add_edition([Web { ..web(1, 60), mounted: 0 }]).is_empty()
  expect plan.add_edition([web(4, 10)]).is_empty() and not plan.add_edition([web(5, 1)]).is_empty()
}

test "a mounted reel's rest isn't free for another web of its own edition" {
  var plan = plan_with_mounted_reel()
  webs = [Web { ..web(2, 10), edition_id: 1 }, Web { ..web(1, 60), mounted: 0 }]
  expect plan.add_edition(webs) == [Shortage { web_id: 2, missing_mm: 10 }]
}

type Small = Int where 0 <= it <= 30

test "editions of one web are short only when the paper has run out" (
  lengths: List<Small>,
  needs: List<Small>,
) {
  var plan = plan_of(lengths.map(length => Int(length))), left = lengths.sum(length => Int(length))
  for id, need in needs {
    is_served = plan.add_edition([web(id, need)]).is_empty()
    expect is_served == (need <= left)
    if is_served { left -= need }
  }
}

test "no edition has a reel twice, or more than it needs" (
  lengths: List<Small>,
  editions: List<List<Small>>,
) {
  var plan = plan_of(lengths.map(length => Int(length)))
  for needs in editions {
    start = plan.shares.size
    var webs = List<Web>()
    for id, need in needs { webs.push(web(id, need)) }
    if not plan.add_edition(webs).is_empty() { continue }

    added = plan.shares[start..]
    expect Set.of(added.map(share => share.reel)).size == added.size
    expect added.sum(share => Int(share.length_mm)) == needs.sum(need => Int(need))
  }
}

data Fetched { needed_mm: Small, lengths: List<Small> }

test "while there's paper to spare, each web draws all that it can from the reels that it had" (
  edition: List<Fetched>,
) {
  var lengths = List<Int>(), webs = List<Web>()
  for id, fetched in edition {
    assigned = List.filled_by(fetched.lengths.size, at => Size(lengths.size + at))
    lengths.append(fetched.lengths.map(length => Int(length)))
    webs.push(Web { ..web(id, fetched.needed_mm), assigned })
  }

  var plan = plan_of(lengths + List.filled(webs.size, 30))
  expect plan.add_edition(webs).is_empty()
  for web in webs {
    kept = plan.shares.filter(share => share.web_id == web.id and web.assigned.has(share.reel))
    expect kept.sum(share => Int(share.length_mm))
      == min(web.needed_mm, web.assigned.sum(reel => lengths[reel]))
  }
}
