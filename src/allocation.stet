// Shares a plant's reels out among its editions. A plant prints its editions one after another, so
// a reel can serve several. But an edition's webs run together, so a reel can feed only one of
// them.
//
// A strategy only chooses the order in which reels are tried. The rules hold for any order.
import ./paper { Length }

pub data Reel {
  id: Int,
  width_mm: Int,
  usable_mm: Length,
  mounted_on: Int?,  // A web's id.
}

pub data Web {
  id: Int,
  width_mm: Int,
  needed_mm: Length,
  mounted: Size?,        // The reel that's on it now, as a position in the stock.
  assigned: List<Size>,  // Those that it had in the last plan, which may have been fetched already.
}

// `reel` is a position in the stock.
pub data Share { web_id: Int, reel: Size, length_mm: Length }
pub data Shortage { web_id: Int, missing_mm: Length }

spec fn drawn_from(shares: [Share], reel: Int) -> Int {
  shares.sum(share => if share.reel == reel { share.length_mm } else { 0 })
}

spec fn given_to(shares: [Share], web_id: Int) -> Int {
  shares.sum(share => if share.web_id == web_id { share.length_mm } else { 0 })
}

pub type Plan {
  pub readonly stock: List<Reel>,
  pub readonly shares: List<Share>,
  free_mm: List<Length>,
  served_webs: Set<Int>,
}
  claim @free_mm.size == @stock.size

  // No paper is promised twice: a reel's shares and what's free of it come to its usable length.
  claim every at in 0..@stock.size {
    drawn_from(@shares, at) + @free_mm[at] == @stock[at].usable_mm
  }

// The stock is in the order in which it should be used.
pub fn Plan.new(take stock: List<Reel>) -> Plan {
  claim result.stock == stock and result.shares.is_empty() and result.served_webs.is_empty()

  free_mm = stock.map(reel => reel.usable_mm)
  Plan { stock, shares: [], free_mm, served_webs: Set() }
}

// Each share from `start` on is for one of these webs, and comes from a reel of that web's width.
spec fn fits(plan: Plan, start: Int, webs: [Web]) -> Bool {
  every at in start..plan.shares.size {
    at >= 0 and plan.shares[at].reel < plan.stock.size and any web in webs {
      web.id == plan.shares[at].web_id and web.width_mm == plan.stock[plan.shares[at].reel].width_mm
    }
  }
}

spec fn are_different_reels(shares: [Share], start: Int) -> Bool {
  every later in 0..shares.size {
    every at in 0..later {
      if start <= at { shares[at].reel != shares[later].reel }
    }
  }
}

spec fn are_all_used(shares: [Share], start: Int, used: Set<Size>) -> Bool {
  every at in 0..shares.size {
    if start <= at { used.has(shares[at].reel) }
  }
}

// No share from `start` on takes a reel off a web that hasn't been served yet.
spec fn respects_mountings(plan: Plan, start: Int, served: Set<Int>) -> Bool {
  every at in 0..plan.shares.size {
    if start <= at
        and plan.stock.get(plan.shares[at].reel) is some(reel)
        and reel.mounted_on is some(holder) {
      holder == plan.shares[at].web_id or served.has(holder)
    }
  }
}

// Gives an edition all that its webs need and returns no shortages, or else gives it nothing.
pub fn Plan.add_edition(edit self, webs: [Web]) -> List<Shortage> {
  claim if result.is_empty() {
    every web in webs { given_to(@shares, web.id) >= web.needed_mm }
  } else {
    @shares == old @shares
  }

  claim fits(self, (old @shares).size, webs)
  claim are_different_reels(@shares, (old @shares).size)

  // A web counts as served only once it has been given all that it needs.
  claim respects_mountings(self, (old @shares).size, old @served_webs)
  claim every id: Int {
    if @served_webs.has(id) {
      (old @served_webs).has(id) or (result.is_empty() and webs.any(web => web.id == id))
    }
  }

  // Earlier editions keep what they were given.
  claim @stock == old @stock and (old @shares).size <= @shares.size
  claim @shares[..(old @shares).size] == old @shares

  var trial = copy self
  var shortages = trial.serve(webs, :in_stock_order)
  if not shortages.is_empty() {
    trial = copy self
    shortages = trial.serve(webs, :closest_fit)
  }

  if shortages.is_empty() { self = trial }
  shortages
}

type Strategy = in_stock_order | closest_fit

// Gives each web as much as it can, even if another is short.
fn Plan.serve(edit self, webs: [Web], strategy: Strategy) -> List<Shortage> {
  claim if result.is_empty() {
    every web in webs { given_to(@shares, web.id) >= web.needed_mm }
  }

  claim fits(self, (old @shares).size, webs)
  claim are_different_reels(@shares, (old @shares).size)
  claim respects_mountings(self, (old @shares).size, old @served_webs)
  claim every id: Int {
    if @served_webs.has(id) { (old @served_webs).has(id) or webs.any(web => web.id == id) }
  }

  claim @stock == old @stock and (old @shares).size <= @shares.size
  claim @shares[..(old @shares).size] == old @shares

  // Every web draws on the reels that it had before any looks further, or it could take another's.
  var lacking_mm = List<Length>(), used = Set<Size>()
  for at, web in webs {
    invariant lacking_mm.size == at
    invariant every i in 0..at {
      given_to(@shares, webs[i].id) + lacking_mm[i] >= webs[i].needed_mm
    }

    invariant are_all_used(@shares, (old @shares).size, used)
    invariant are_different_reels(@shares, (old @shares).size)

    kept = if strategy is :in_stock_order { kept_reels(web) } else { [] }
    lacking_mm.push(@draw(web, kept, edit used))
  }

  unspent = @unspent_reels()
  var shortages = List<Shortage>()
  for at, web in webs {
    invariant if shortages.is_empty() {
      every i in 0..at { given_to(@shares, webs[i].id) >= webs[i].needed_mm }
    }

    invariant are_all_used(@shares, (old @shares).size, used)
    invariant are_different_reels(@shares, (old @shares).size)

    rest = Web { ..web, needed_mm: lacking_mm[at], assigned: [] }
    missing_mm = match strategy {
      :in_stock_order => @draw(rest, unspent, edit used)
      :closest_fit => @draw(rest, @closest_fit(rest, unspent, used), edit used)
    }

    if missing_mm > 0 { shortages.push(Shortage { web_id: web.id, missing_mm }) }
  }

  for web in webs { @served_webs.add(web.id) }
  shortages
}

// Takes paper from these reels until the web has enough, and returns how much it still lacks.
fn Plan.draw(edit self, web: Web, order: [Size], edit used: Set<Size>) -> Length {
  claim given_to(@shares, web.id) == given_to(old @shares, web.id) + web.needed_mm - result
  claim every id: Int { given_to(@shares, id) >= given_to(old @shares, id) }
  claim fits(self, (old @shares).size, [web])
  claim respects_mountings(self, (old @shares).size, @served_webs)
  claim identical(@served_webs, old @served_webs)
  claim every start: Int {
    if are_all_used(old @shares, start, old used) and are_different_reels(old @shares, start) {
      are_all_used(@shares, start, used) and are_different_reels(@shares, start)
    }
  }

  claim @stock == old @stock and (old @shares).size <= @shares.size
  claim @shares[..(old @shares).size] == old @shares

  var missing_mm = web.needed_mm
  for reel in order {
    if missing_mm == 0 { break }
    if not @can_feed(web, reel, used) { continue }

    length_mm = min(missing_mm, @free_mm[reel])
    @shares.push(Share { web_id: web.id, reel, length_mm })
    @free_mm[reel] -= length_mm
    missing_mm -= length_mm
    used.add(reel)
  }

  missing_mm
}

// A reel that's on the press is being used up, so another web can count on it only once its own
// edition's needs have been set aside.
fn Plan.can_feed(self, web: Web, reel: Size, used: Set<Size>) -> Bool {
  if @stock[reel].width_mm != web.width_mm or @free_mm[reel] == 0 or used.has(reel) { return false }
  holder = @stock[reel].mounted_on else return true
  holder == web.id or @served_webs.has(holder)
}

fn Plan.unspent_reels(self) -> List<Size> {
  var unspent = List<Size>()
  for reel, free_mm in @free_mm {
    if free_mm > 0 { unspent.push(reel) }
  }

  unspent
}

fn kept_reels(web: Web) -> List<Size> {
  var order = List<Size>()
  if web.mounted is some(reel) { order.push(reel) }
  order.extend(web.assigned)
  order
}

// The rest of a web's last reel is no use to the edition's other webs. So when paper is scarce,
// take the longest reels, and end with the shortest that's enough.
fn Plan.closest_fit(self, web: Web, unspent: [Size], used: Set<Size>) -> List<Size> {
  var order = List<Size>(), others = List<Size>(), missing_mm: Int = web.needed_mm
  for reel in unspent {
    if not @can_feed(web, reel, used) { continue }
    if web.mounted == reel {
      order.push(reel)
      missing_mm -= @free_mm[reel]
    } else {
      others.push(reel)
    }
  }

  others.sort_by_int(reel => @free_mm[reel])
  while missing_mm > 0 {
    enough = others.partition_point(reel => @free_mm[reel] < missing_mm)
    reel = others.get(enough) else others.pop() else break
    order.push(reel)
    missing_mm -= @free_mm[reel]
  }

  order
}
