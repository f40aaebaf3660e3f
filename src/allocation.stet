// Shares a plant's reels out among its editions. A plant prints its editions one after another, so
// a reel can serve several. But an edition's webs run together, so a reel can feed only one of
// them.
//
// A strategy only chooses the order in which reels are tried. The rules hold for any order.
import sql { Row }
import ./paper { Length }

// The web that a reel is on.
pub data Holder is Row { web_id: Int, edition_id: Int, needed_mm: Length }

pub data Reel { id: Int, width_mm: Int, usable_mm: Length, mounted_on: Holder? }

pub data Web {
  id: Int,
  edition_id: Int,
  width_mm: Int,
  needed_mm: Length,
  mounted: Size?,        // The reel that's on it now, as a position in the stock.
  assigned: List<Size>,  // Those that it had in the last plan, which may have been fetched already.
}

// `reel` is a position in the stock.
pub data Share { web_id: Int, reel: Size, length_mm: Length }
pub data Shortage is Row { web_id: Int, missing_mm: Length }

spec fn drawn_from(shares: [Share], reel: Int) -> Int {
  shares.sum(share => if share.reel == reel { share.length_mm } else { 0 })
}

spec fn given_to(shares: [Share], web_id: Int) -> Int {
  shares.sum(share => if share.web_id == web_id { share.length_mm } else { 0 })
}

spec fn drawn_by_others(shares: [Share], reel: Int, web_id: Int) -> Int {
  shares.sum(share => if share.reel == reel and share.web_id != web_id {
    share.length_mm
  } else {
    0
  })
}

pub type Plan {
  pub readonly stock: Frozen<List<Reel>>,  // Each trial of an edition copies the rest.
  pub readonly shares: List<Share>,
  set_aside_mm: List<Length>,  // What's kept of each reel for the web that it's on.
  free_mm: List<Length>,
}
  claim @set_aside_mm.size == @stock.size and @free_mm.size == @stock.size

  // No paper is promised twice: a reel's shares and what's left of it come to its usable length.
  claim every at in 0..@stock.size {
    drawn_from(@shares, at) + @set_aside_mm[at] + @free_mm[at] == @stock[at].usable_mm
  }

  // What other webs have of a mounted reel, and what's still free for them, is exactly what its own
  // web won't need.
  claim every at in 0..@stock.size {
    if @stock[at].mounted_on is some(holder) {
      drawn_by_others(@shares, at, holder.web_id) + @free_mm[at]
        == max(@stock[at].usable_mm - holder.needed_mm, 0)
    }
  }

// The stock is in the order in which it should be used.
pub fn Plan.new(take stock: List<Reel>) -> Plan {
  claim result.stock == stock and result.shares.is_empty()

  set_aside_mm = stock.map(reel => reel.set_aside_mm())
  free_mm = stock.map(reel => Length(reel.usable_mm - reel.set_aside_mm()))
  Plan { stock: Frozen.of(stock), shares: [], set_aside_mm, free_mm }
}

fn Reel.set_aside_mm(self) -> Length { min(@mounted_on?.needed_mm else 0, @usable_mm) }

// The reel has the web's width, and isn't on another of its edition's webs.
spec fn suits(reel: Reel, web: Web) -> Bool {
  reel.width_mm == web.width_mm and match reel.mounted_on {
    some(holder) => holder.web_id == web.id or holder.edition_id != web.edition_id
    none => true
  }
}

// Each share from `start` on is for one of these webs, and comes from a reel that suits it.
spec fn fits(plan: Plan, start: Int, webs: [Web]) -> Bool {
  every at in start..plan.shares.size {
    at >= 0 and plan.shares[at].reel < plan.stock.size and any web in webs {
      web.id == plan.shares[at].web_id and suits(plan.stock[plan.shares[at].reel], web)
    }
  }
}

spec fn are_different_reels(shares: [Share], start: Int) -> Bool {
  every later in 0..shares.size {
    every at in 0..later {
      if start <= at { shares[at].reel != shares[later].reel }
    }
  }
}

spec fn are_all_used(shares: [Share], start: Int, used: Set<Size>) -> Bool {
  every at in 0..shares.size {
    if start <= at { used.has(shares[at].reel) }
  }
}

// Gives an edition all that its webs need and returns no shortages, or else gives it nothing.
pub fn Plan.add_edition(edit self, webs: [Web]) -> List<Shortage> {
  claim if result.is_empty() {
    every web in webs { given_to(@shares, web.id) >= web.needed_mm }
  } else {
    @shares == old @shares
  }

  claim fits(self, (old @shares).size, webs)
  claim are_different_reels(@shares, (old @shares).size)

  // Earlier editions keep what they were given.
  claim @stock == old @stock and (old @shares).size <= @shares.size
  claim @shares[..(old @shares).size] == old @shares

  var trial = copy self
  var shortages = trial.serve(webs, :in_stock_order)
  if not shortages.is_empty() {
    trial = copy self
    shortages = trial.serve(webs, :closest_fit)
  }

  if shortages.is_empty() { self = trial }
  shortages
}

type Strategy = in_stock_order | closest_fit

// Gives each web as much as it can, even if another is short.
fn Plan.serve(edit self, webs: [Web], strategy: Strategy) -> List<Shortage> {
  claim if result.is_empty() {
    every web in webs { given_to(@shares, web.id) >= web.needed_mm }
  }

  claim fits(self, (old @shares).size, webs)
  claim are_different_reels(@shares, (old @shares).size)

  claim @stock == old @stock and (old @shares).size <= @shares.size
  claim @shares[..(old @shares).size] == old @shares

  // Every web draws on the reels that it had before any looks further, or it could take another's.
  var lacking_mm = List<Length>(), used = Set<Size>()
  for at, web in webs {
    invariant lacking_mm.size == at
    invariant every i in 0..at {
      given_to(@shares, webs[i].id) + lacking_mm[i] >= webs[i].needed_mm
    }

    invariant are_all_used(@shares, (old @shares).size, used)
    invariant are_different_reels(@shares, (old @shares).size)

    lacking_mm.push(@draw(web, kept_reels(web, strategy), edit used))
  }

  var unspent = @unspent_reels()
  var shortages = List<Shortage>()
  for at, web in webs {
    invariant if shortages.is_empty() {
      every i in 0..at { given_to(@shares, webs[i].id) >= webs[i].needed_mm }
    }

    invariant are_all_used(@shares, (old @shares).size, used)
    invariant are_different_reels(@shares, (old @shares).size)

    rest = Web { ..web, needed_mm: lacking_mm[at], assigned: [] }
    missing_mm = match strategy {
      :in_stock_order => @draw(rest, unspent, edit used)
      :closest_fit => @draw(rest, @closest_fit(rest, unspent, used), edit used)
    }

    if missing_mm > 0 {
      shortages.push(Shortage { web_id: web.id, missing_mm })

      // It took all that it could, so the edition's other webs needn't try those reels again.
      unspent.retain(reel => @free_mm[reel] > 0)
    }
  }

  shortages
}

// Takes paper from these reels until the web has enough, and returns how much it still lacks.
fn Plan.draw(edit self, web: Web, order: [Size], edit used: Set<Size>) -> Length {
  claim given_to(@shares, web.id) == given_to(old @shares, web.id) + web.needed_mm - result
  claim every id: Int { given_to(@shares, id) >= given_to(old @shares, id) }
  claim fits(self, (old @shares).size, [web])
  claim every start: Int {
    if are_all_used(old @shares, start, old used) and are_different_reels(old @shares, start) {
      are_all_used(@shares, start, used) and are_different_reels(@shares, start)
    }
  }

  claim @stock == old @stock and (old @shares).size <= @shares.size
  claim @shares[..(old @shares).size] == old @shares

  var missing_mm = web.needed_mm
  for reel in order {
    if missing_mm == 0 { break }
    if not @can_feed(web, reel, used) { continue }

    is_own = @stock[reel].mounted_on?.web_id == web.id
    edit left_mm = if is_own { @set_aside_mm[reel] } else { @free_mm[reel] }
    length_mm = min(missing_mm, left_mm)
    left_mm -= length_mm
    @shares.push(Share { web_id: web.id, reel, length_mm })
    missing_mm -= length_mm
    used.add(reel)
  }

  missing_mm
}

// A mounted reel's own web draws on what was set aside for it, and other editions on the rest.
fn Plan.can_feed(self, web: Web, reel: Size, used: Set<Size>) -> Bool {
  if @stock[reel].width_mm != web.width_mm or used.has(reel) { return false }
  holder = @stock[reel].mounted_on else return @free_mm[reel] > 0
  if holder.web_id == web.id { return @set_aside_mm[reel] > 0 }
  holder.edition_id != web.edition_id and @free_mm[reel] > 0
}

fn Plan.unspent_reels(self) -> List<Size> {
  var unspent = List<Size>()
  for reel, free_mm in @free_mm {
    if free_mm > 0 { unspent.push(reel) }
  }

  unspent
}

fn kept_reels(web: Web, strategy: Strategy) -> List<Size> {
  var order = List<Size>()
  if web.mounted is some(reel) { order.push(reel) }
  if strategy is :in_stock_order { order.extend(web.assigned) }
  order
}

// The rest of a web's last reel is no use to the edition's other webs. So when paper is scarce,
// take the longest reels, and end with the shortest that's enough.
fn Plan.closest_fit(self, web: Web, unspent: [Size], used: Set<Size>) -> List<Size> {
  var order = List<Size>(), missing_mm: Int = web.needed_mm
  var others = unspent.filter(reel => @can_feed(web, reel, used))
  others.sort_by_int(reel => @free_mm[reel])
  while missing_mm > 0 {
    enough = others.partition_point(reel => @free_mm[reel] < missing_mm)
    reel = others.get(enough) else others.pop() else break
    order.push(reel)
    missing_mm -= @free_mm[reel]
  }

  order
}
