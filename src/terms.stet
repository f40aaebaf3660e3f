// What was agreed with a mill, and what it owes for a delivery that's heavy or came damaged.
import sql { Row }
import ./ledger { Entry, Receipt }
import ./paper { Grammage, Weight }

pub type Money = Decimal(2)
pub type Price = Money where 0 <= it <= 100_000_000

pub type Percent = Decimal(2)

// How far over its ordered grammage paper may be before its weight justifies a claim.
pub type Tolerance = Percent where 0 <= it <= 25

pub const grams_per_tonne = 1_000_000

// A hundred percent, in a Percent's units.
const whole = 10_000

// Rounds down, so that a claim is never for more than the paper cost.
pub fn value_of(grams: Int, price: Price) -> Money? {
  claim if result is some(value) {
    value.units * 1_000_000 <= grams * price.units < (value.units + 1) * 1_000_000
  }

  Money.units(try grams.mul_div(price.units, grams_per_tonne, :floor))
}

// A delivery's paper, beside what its length should weigh and the most that it may weigh.
pub data Weighing is Row { paper_g: Weight, ordered_g: Size, allowed_g: Size }
  where ordered_g <= allowed_g

pub fn Weighing.is_heavy(self) -> Bool { @paper_g > @allowed_g }

// What a reel's length weighs at a grammage and some percent more, in trillionths of a gram.
spec fn exact_weight(reel: Receipt, gsm: Grammage, over: Tolerance) -> Int {
  reel.length_mm * reel.width_mm * gsm.units * (10_000 + over.units)
}

// Rounds up, which favors the mill.
fn weight_at(reel: Receipt, gsm: Grammage, over: Tolerance) -> Int {
  claim (result - 1) * 1_000_000_000_000 < exact_weight(reel, gsm, over)
  claim exact_weight(reel, gsm, over) <= result * 1_000_000_000_000

  area = reel.length_mm * reel.width_mm
  area.mul_div(gsm.units * (whole + over.units), paper.scale * whole, :ceiling)
    else panic("a reel's length weighs less than an Int holds")
}

// This goes by the receipts alone, so nothing that happens in the plant can make a delivery heavy.
pub fn weigh(reels: [Receipt], gsm: Grammage, tolerance: Tolerance) -> Weighing {
  claim result.paper_g == reels.sum(reel => reel.gross_g - reel.wrapper_g - reel.core_g)

  // What it should have weighed is never understated, so its excess is never overstated.
  spec ordered = reels.sum(reel => exact_weight(reel, gsm, 0))
  claim ordered <= result.ordered_g * 1_000_000_000_000

  // Nor is the excess understated by more than a gram a reel.
  claim (result.ordered_g - reels.size) * 1_000_000_000_000 <= ordered

  // A delivery is heavy if it's over its tolerance by a gram a reel, and never if it's within it.
  spec limit = reels.sum(reel => exact_weight(reel, gsm, tolerance))
  claim if result.paper_g * 1_000_000_000_000 <= limit { not result.is_heavy() }
  claim if (result.paper_g - reels.size) * 1_000_000_000_000 > limit { result.is_heavy() }

  // Nor is it heavy if none of its reels is.
  claim if every reel in reels { reel.paper_g() <= weight_at(reel, gsm, over: tolerance) } {
    not result.is_heavy()
  }

  var paper_g = 0, ordered_g = 0, allowed_g = 0
  for at, reel in reels {
    invariant (ordered_g - at) * 1_000_000_000_000 <= reels[..at].sum(r => exact_weight(r, gsm, 0))
    invariant (allowed_g - at) * 1_000_000_000_000
      <= reels[..at].sum(r => exact_weight(r, gsm, tolerance))
    invariant reels[..at].sum(r => exact_weight(r, gsm, tolerance)) <= allowed_g * 1_000_000_000_000

    paper_g += reel.paper_g()
    ordered_g += weight_at(reel, gsm, over: 0)
    allowed_g += weight_at(reel, gsm, over: tolerance)
  }

  Weighing { paper_g, ordered_g, allowed_g }
}

// A length that comes from a sample is rounded down, which makes the paper look a little heavier.
// That never takes a reel past a tolerance that its sample is within.
pub proof fn sample_within_tolerance_is_not_heavy(
  reel: Receipt,
  sample: Grammage,
  gsm: Grammage,
  tolerance: Tolerance,
) {
  require reel.length_mm == paper.length_of(reel.paper_g(), reel.width_mm, sample)
  require sample.units * 10_000 <= gsm.units * (10_000 + tolerance.units)
  claim reel.paper_g() <= weight_at(reel, gsm, over: tolerance)
}

// The grams that were stripped from one reel for damage in transit. It's all that a claim is told
// of the reel's account.
pub type TransitLoss { receipt: Receipt, grams: Int } where 0 <= grams <= receipt.paper_g()

pub fn TransitLoss.new(receipt: Receipt, account: [Entry]) -> TransitLoss {
  claim result.receipt == receipt

  // Two histories with the same transit damage give the same claim, whatever else was wasted.
  claim result.grams == ledger.grams_of(account, :transit_damage)

  TransitLoss { receipt, grams: ledger.total_g(account, :transit_damage) }
}

// What this many grams of a reel's own paper should have weighed, to the gram below.
spec fn should_weigh(reel: Receipt, grams: Int, gsm: Grammage) -> Int {
  grams * exact_weight(reel, gsm, 0).ceil_div(1_000_000_000_000)
    / (reel.gross_g - reel.wrapper_g - reel.core_g)
}

fn TransitLoss.as_ordered_g(self, gsm: Grammage) -> Int {
  claim result == should_weigh(@receipt, @grams, gsm)

  @grams * weight_at(@receipt, gsm, over: 0) / @receipt.paper_g()
}

pub data Owed { overweight_g: Weight, damaged_g: Weight, amount: Money }

// Returns what the mill owes for a delivery, given its reels' losses. Any reel that has none may be
// left out.
pub fn assess(weighing: Weighing, gsm: Grammage, reels: [TransitLoss], price: Price) -> Owed {
  require reels.sum(reel => Int(reel.receipt.paper_g())) <= weighing.paper_g
  require reels.sum(reel => weight_at(reel.receipt, gsm, over: 0)) <= weighing.ordered_g

  spec is_over = weighing.paper_g > weighing.allowed_g
  spec blamed_g = reels.sum(reel => reel.grams)

  // The mill owes for some paper just when the delivery is heavy or has transit damage.
  claim (result.overweight_g + result.damaged_g > 0) == (is_over or blamed_g > 0)

  // In a heavy delivery, each reel's damage is claimed at what it should have weighed.
  claim if is_over {
    result.overweight_g == weighing.paper_g - weighing.ordered_g
      and result.damaged_g == reels.sum(reel => should_weigh(reel.receipt, reel.grams, gsm))
  }

  // The tolerance excuses any other's weight, but not its damage.
  claim if not is_over { result.overweight_g == 0 and result.damaged_g == blamed_g }

  // No paper is claimed twice: the mill stays paid for what these reels' sound paper should weigh.
  spec sound_g =
    reels.sum(reel => should_weigh(reel.receipt, reel.receipt.paper_g() - reel.grams, gsm))
  claim if is_over {
    result.overweight_g + result.damaged_g + sound_g <= weighing.paper_g
  }

  // The newspaper loses less than a cent of what it's owed.
  claim (result.overweight_g + result.damaged_g) * price.units
    < (result.amount.units + 1) * 1_000_000

  // The mill never pays for more than those grams, or more than it was paid.
  claim result.amount.units * 1_000_000 <= (result.overweight_g + result.damaged_g) * price.units
    and result.amount.units * 1_000_000 <= weighing.paper_g * price.units

  prove every reel in reels {
    should_weigh(reel.receipt, reel.grams, gsm)
        + should_weigh(reel.receipt, reel.receipt.paper_g() - reel.grams, gsm)
      <= weight_at(reel.receipt, gsm, over: 0)
  }

  (overweight_g, damaged_g) = if weighing.is_heavy() {
    // The overweight already allows for how heavy or light the stripped paper was, so that counts
    // as it should have weighed.
    (weighing.paper_g - weighing.ordered_g, reels.sum(reel => reel.as_ordered_g(gsm)))
  } else {
    (0, reels.sum(reel => reel.grams))
  }

  amount = value_of(overweight_g + damaged_g, price) else panic("weight and price have limits")
  Owed { overweight_g, damaged_g, amount }
}
