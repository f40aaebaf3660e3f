// The account of a reel's grams. They leave the paper that remains only as entries, each of which
// says where they went.
import json { Json }
import sql { Row }
import ./paper { Width }
import ./press { Copies, Cutoff }

pub type Kind =
  | good_copies
  | wrapper
  | core
  | transit_damage
  | storage_damage
  | pressroom_damage
  | startup
  | reel_change
  | web_break
  | print_fault
  | paper_fault
  | stub
  | unexplained

pub Kind is Json
pub Kind is Row

pub data Entry is Row { kind: Kind, grams: Int }

pub spec fn grams_of(entries: [Entry], kind: Kind) -> Int {
  entries.sum(entry => if entry.kind == kind { entry.grams } else { 0 })
}

pub fn total_g(entries: [Entry], kind: Kind) -> Int {
  claim result == grams_of(entries, kind)

  entries.filter(entry => entry.kind == kind).sum(entry => entry.grams)
}

pub type ReelWeight = Int where 0 <= it <= 10_000_000
pub type ReelLength = Int where 1 <= it <= 5_000_000_000
pub type Diameter = Int where 1 <= it <= 3_000

// A reel as it was delivered.
pub data Receipt is Json, Row {
  width_mm: Width,
  gross_g: ReelWeight,
  wrapper_g: ReelWeight,
  core_g: ReelWeight,
  length_mm: ReelLength,
  full_diameter_mm: Diameter,
  core_diameter_mm: Diameter,
} where wrapper_g + core_g < gross_g and core_diameter_mm < full_diameter_mm

pub fn Receipt.paper_g(self) -> ReelWeight { @gross_g - @wrapper_g - @core_g }

// The wrapper and the core will never be printed on, so they're waste from the start.
pub fn Receipt.opening_entries(self) -> List<Entry> {
  claim @gross_g == result.sum(entry => entry.grams) + Reel.new(self).remaining_g()
  claim not result.any(entry => entry.kind is :transit_damage)
  claim grams_of(result, :wrapper) == @wrapper_g and grams_of(result, :core) == @core_g

  [Entry { kind: :wrapper, grams: @wrapper_g }, Entry { kind: :core, grams: @core_g }]
}

fn Receipt.require_diameter(self, diameter: Diameter) {
  if not (@core_diameter_mm <= diameter <= @full_diameter_mm) { fail Refusal.impossible_diameter }
}

// Seen from its end, a reel's paper is a ring, and its weight and length go by that ring's area.
fn Receipt.part_left(self, whole: Int, diameter: Diameter) -> Int {
  require 0 <= whole <= 5_000_000_000, @core_diameter_mm <= diameter <= @full_diameter_mm
  claim 0 <= result <= whole

  hole = @core_diameter_mm * @core_diameter_mm
  whole * (diameter * diameter - hole) / (@full_diameter_mm * @full_diameter_mm - hole)
}

proof fn smaller_holds_less(receipt: Receipt, small: Diameter, large: Diameter) {
  claim if receipt.core_diameter_mm <= small <= large <= receipt.full_diameter_mm {
    receipt.part_left(receipt.paper_g(), small) <= receipt.part_left(receipt.paper_g(), large)
  }
}

pub type Reel {
  pub readonly receipt: Receipt,
  pub readonly diameter_mm: Diameter,
  pub readonly is_unopened: Bool,
} where receipt.core_diameter_mm <= diameter_mm <= receipt.full_diameter_mm

pub Reel is Row

pub fn Reel.new(receipt: Receipt) -> Reel {
  Reel { receipt, diameter_mm: receipt.full_diameter_mm, is_unopened: true }
}

// `part` is to `whole` as the ring that's left is to the full one, rounded down.
spec fn is_part_left(reel: Reel, part: Int, whole: Int) -> Bool {
  (core, full) = (reel.receipt.core_diameter_mm, reel.receipt.full_diameter_mm)
  left = (reel.diameter_mm - core) * (reel.diameter_mm + core)
  part * (full - core) * (full + core) <= whole * left < (part + 1) * (full - core) * (full + core)
}

pub fn Reel.remaining_g(self) -> Int {
  claim is_part_left(self, result, @receipt.gross_g - @receipt.wrapper_g - @receipt.core_g)

  @receipt.part_left(@receipt.paper_g(), @diameter_mm)
}

pub fn Reel.remaining_mm(self) -> Int {
  claim is_part_left(self, result, @receipt.length_mm)

  @receipt.part_left(@receipt.length_mm, @diameter_mm)
}

// Where a reel's wrapping was torn.
pub table Cause | kind: Kind {
  transit       | :transit_damage
  storage       | :storage_damage
  pressroom     | :pressroom_damage
}

pub Cause is Json

pub data Spoiled is Json, Row {
  startup: Copies = 0,
  reel_change: Copies = 0,
  web_break: Copies = 0,
  print_fault: Copies = 0,
  paper_fault: Copies = 0,
}

pub fn Spoiled.total(self) -> Size {
  @startup + @reel_change + @web_break + @print_fault + @paper_fault
}

// The copies that were printed while a reel was mounted.
pub data Run { cutoff_mm: Cutoff, good_copies: Copies, spoiled: Spoiled }

pub fn Run.copies(self) -> Size { @good_copies + @spoiled.total() }

spec fn copies_of(run: Run, kind: Kind) -> Int {
  match kind {
    :good_copies => run.good_copies
    :startup => run.spoiled.startup
    :reel_change => run.spoiled.reel_change
    :web_break => run.spoiled.web_break
    :print_fault => run.spoiled.print_fault
    :paper_fault => run.spoiled.paper_fault
    else => 0
  }
}

// The weight of a run's copies of one kind.
spec fn printed_g(receipt: Receipt, run: Run, kind: Kind) -> Int {
  copies_of(run, kind) * run.cutoff_mm * receipt.paper_g() / receipt.length_mm
}

spec fn all_copies(run: Run) -> Int {
  Spoiled { startup, reel_change, web_break, print_fault, paper_fault } = run.spoiled
  run.good_copies + startup + reel_change + web_break + print_fault + paper_fault
}

// These copies come to no more than the reel's length and a tenth.
spec fn could_print(receipt: Receipt, copies: Int, cutoff: Int) -> Bool {
  copies * cutoff * 10 <= receipt.length_mm * 11
}

// The length that a reel's copies took, and the length that's left on it at a diameter.
spec fn accounted_mm(receipt: Receipt, copies: Int, cutoff: Int, diameter: Int) -> Int {
  (core, full) = (receipt.core_diameter_mm, receipt.full_diameter_mm)
  copies * cutoff
    + receipt.length_mm * (diameter * diameter - core * core) / (full * full - core * core)
}

// Going to this diameter and from `had` copies to `has` doesn't raise that sum past the reel's
// length and a tenth.
spec fn has_room(reel: Reel, diameter: Int, cutoff: Int, had: Int, has: Int) -> Bool {
  after = accounted_mm(reel.receipt, has, cutoff, diameter)
  after <= accounted_mm(reel.receipt, had, cutoff, reel.diameter_mm)
    or after * 10 <= reel.receipt.length_mm * 11
}

// Returns the most copies that the reel can have given, if this length is still on it. A label's
// length may be a little short, but a tenth more than it says is a typing mistake.
fn Receipt.most_copies(self, cutoff: Cutoff, left_mm: Int) -> Int {
  (@length_mm * 11 - left_mm * 10) / (cutoff * 10)
}

// Checks a report that leaves the reel at `diameter`, and takes the copies of all of its mountings
// from `had` to `has`. An older reel may be past a limit already, and mustn't get stuck, so each
// limit only refuses a rise.
fn Reel.require_within_limits(self, diameter: Diameter, cutoff: Cutoff, had: Int, has: Int) {
  claim succeeds
    == ((has <= had or could_print(@receipt, has, cutoff))
      and @receipt.core_diameter_mm <= diameter <= @receipt.full_diameter_mm
      and has_room(self, diameter, cutoff, had, has))

  // The first limit is on the copies alone. The second doesn't cover it for a reel that's already
  // past that one, since a smaller diameter could then make up for the new copies.
  if has > had and has > @receipt.most_copies(cutoff, left_mm: 0) { fail Refusal.too_many_copies }

  // The second is on the copies and the paper left together, or a spent reel could be planned with.
  @receipt.require_diameter(diameter)
  left_mm = @receipt.part_left(@receipt.length_mm, diameter)
  is_raised = (has - had) * cutoff + left_mm > @remaining_mm()
  if is_raised and has > @receipt.most_copies(cutoff, left_mm) { fail Refusal.too_many_copies }
}

// Copies are weighed by their own reel's paper, so a heavy reel doesn't look like a loss.
fn Receipt.weigh_run(self, run: Run) -> List<Entry> {
  claim result.all(entry => entry.grams > 0 and entry.kind is not :transit_damage)
  claim every kind: Kind { grams_of(result, kind) == printed_g(self, run, kind) }

  counts: List<(Kind, Copies)> = [
    (:good_copies, run.good_copies),
    (:startup, run.spoiled.startup),
    (:reel_change, run.spoiled.reel_change),
    (:web_break, run.spoiled.web_break),
    (:print_fault, run.spoiled.print_fault),
    (:paper_fault, run.spoiled.paper_fault),
  ]
  counts
    .map(((kind, copies)) => Entry {
      kind,
      grams: copies * run.cutoff_mm * @paper_g() / @length_mm,
    })
    .filter(entry => entry.grams > 0)
}

// Each diameter is the reel's after the event. `copies` is the good and spoiled copies of all of
// the reel's mountings, and here and in a recount, `others` is those of its other mountings.
pub type Event =
  | stripped(cause: Cause, diameter: Diameter)
  | measured(diameter: Diameter, cutoff_mm: Cutoff, copies: Size)
  | scrapped
  | mounted
  | dismounted(run: Run, diameter: Diameter, others: Size)

pub type Refusal = impossible_diameter | stripping_adds_paper | already_opened | too_many_copies

pub fn Reel.record(edit self, event: Event) -> List<Entry> {
  // No gram appears or disappears.
  claim if succeeds {
    (old self).remaining_g() == @remaining_g() + result.sum(entry => entry.grams)
  }

  claim @receipt == old @receipt and 0 <= @remaining_g() <= @receipt.paper_g()
  claim if fails { self == old self }

  // The reel ends at the diameter that was reported, and any that it could have may be reported.
  claim if succeeds
      and event is :stripped(_, given) | :measured(given, _, _) | :dismounted(_, given, _) {
    @diameter_mm == given
  }

  spec core = (old @receipt).core_diameter_mm
  spec full = (old @receipt).full_diameter_mm
  claim succeeds == match event {
    :stripped(cause, given) =>
      core <= given <= old @diameter_mm and (cause is not :transit or old @is_unopened)
    :measured(given, cutoff, copies) =>
      core <= given <= full and has_room(old self, given, cutoff, copies, copies)
    :scrapped | :mounted => true
    :dismounted(run, given, others) => core <= given <= full
      and (all_copies(run) == 0 or could_print(@receipt, others + all_copies(run), run.cutoff_mm))
      and has_room(old self, given, run.cutoff_mm, others, others + all_copies(run))
  }

  // No other report puts paper back on the reel.
  claim if event is not :measured(_, _, _) | :dismounted(_, _, _) {
    @diameter_mm <= old @diameter_mm
  }

  // Each gram goes to the kind that the event names. What a run's copies leave is unexplained.
  claim if succeeds {
    match event {
      :stripped(:transit, _) => result.all(entry => entry.kind is :transit_damage)
      :stripped(:storage, _) => result.all(entry => entry.kind is :storage_damage)
      :stripped(:pressroom, _) => result.all(entry => entry.kind is :pressroom_damage)
      :measured(_, _, _) => result.all(entry => entry.kind is :unexplained)
      :scrapped => result.all(entry => entry.kind is :stub) and @remaining_g() == 0
      :mounted => result.is_empty()
      :dismounted(run, _, _) => every kind: Kind {
        kind is :unexplained or grams_of(result, kind) == printed_g(@receipt, run, kind)
      }
    }
  }

  // Only the unexplained difference can put grams back.
  claim if succeeds {
    result.all(entry => entry.grams >= 0 or entry.kind is :unexplained)
  }

  // Transit is blamed only if the event says so, and only for the first paper to leave the reel.
  claim if succeeds and result.any(entry => entry.kind is :transit_damage) {
    event is :stripped(:transit, _)
      and old @is_unopened
      and (not @is_unopened or result.all(entry => entry.grams == 0))
  }

  claim if event is :mounted { not @is_unopened }
  claim if @is_unopened { old @is_unopened and @diameter_mm == old @diameter_mm }

  // The chance to blame transit ends just when paper has left the reel, or the plant has torn,
  // scrapped or run it.
  claim if succeeds and old @is_unopened {
    @is_unopened
      == (@diameter_mm == old @diameter_mm and event is :measured(_, _, _) | :stripped(:transit, _))
  }

  match event {
    :stripped(cause, diameter) => {
      if cause is :transit and not @is_unopened { fail Refusal.already_opened }
      if diameter > @diameter_mm { fail Refusal.stripping_adds_paper }

      // A tear may be noted at the dock before the reel is stripped for it.
      is_only_noted = cause is :transit and diameter == @diameter_mm
      [Entry { kind: cause.kind, grams: if is_only_noted { 0 } else { @open_to(diameter) } }]
    }
    :measured(diameter, cutoff_mm, copies) => {
      @require_within_limits(diameter, cutoff_mm, had: copies, has: copies)
      grams = if diameter == @diameter_mm { 0 } else { @open_to(diameter) }
      [Entry { kind: :unexplained, grams }]
    }
    :scrapped => [Entry { kind: :stub, grams: @open_to(@receipt.core_diameter_mm) }]
    :mounted => {
      @is_unopened = false
      []
    }
    :dismounted(run, diameter, others) => {
      @require_within_limits(diameter, run.cutoff_mm, had: others, has: others + run.copies())
      counted = @receipt.weigh_run(run)
      unexplained_g = @open_to(diameter) - counted.sum(entry => entry.grams)
      counted + [Entry { kind: :unexplained, grams: unexplained_g }]
    }
  }
}

// Returns the grams that left the reel, which are negative if it's larger than was thought.
fn Reel.open_to(edit self, diameter: Diameter) -> Int {
  claim if succeeds and diameter <= old @diameter_mm { result >= 0 }

  proof smaller_holds_less(@receipt, diameter, @diameter_mm)
  @receipt.require_diameter(diameter)
  before = @remaining_g()
  self = Reel { receipt: @receipt, diameter_mm: diameter, is_unopened: false }
  before - @remaining_g()
}

// Entries are never changed, so a mistake is put right by more of them.
pub type Correction =
  | recounted(before: Run, after: Run, others: Size)
  | not_transit(grams: ReelWeight)  // What was put down to transit was the pressroom's doing.

pub fn Reel.correct(self, correction: Correction) -> List<Entry> {
  // A correction only moves grams between kinds, and never toward the mill.
  claim if succeeds { result.sum(entry => entry.grams) == 0 }
  claim if succeeds {
    result.all(entry => entry.kind is not :transit_damage or entry.grams <= 0)
  }

  // It leaves each kind as if the right thing had been reported at first.
  claim if succeeds and correction is :recounted(before, after, _) {
    every kind: Kind {
      kind is :unexplained
        or grams_of(result, kind)
          == printed_g(@receipt, after, kind) - printed_g(@receipt, before, kind)
    }
  }

  claim if correction is :not_transit(grams) {
    succeeds
      and grams_of(result, :transit_damage) == -grams
      and grams_of(result, :pressroom_damage) == grams
  }

  claim if correction is :recounted(before, after, others) {
    (had, has) = (others + all_copies(before), others + all_copies(after))
    succeeds
      == ((has <= had or could_print(@receipt, has, after.cutoff_mm))
        and has_room(self, @diameter_mm, after.cutoff_mm, had, has))
  }

  match correction {
    :recounted(before, after, others) => {
      (had, has) = (others + before.copies(), others + after.copies())
      @require_within_limits(@diameter_mm, after.cutoff_mm, had, has)
      moved = undo(@receipt.weigh_run(before)) + @receipt.weigh_run(after)
      unexplained_g = -moved.sum(entry => entry.grams)
      moved + [Entry { kind: :unexplained, grams: unexplained_g }]
    }
    :not_transit(grams) => [
      Entry { kind: :transit_damage, grams: -grams },
      Entry { kind: :pressroom_damage, grams },
    ]
  }
}

fn undo(entries: [Entry]) -> List<Entry> {
  claim every kind: Kind { grams_of(result, kind) == -grams_of(entries, kind) }

  entries.map(entry => Entry { ..entry, grams: -entry.grams })
}

// A negative unexplained difference is paper that turned up, on the reel or in its copies, after it
// had been written off. Returns the entries that take it out of this account's transit damage.
pub fn take_back_transit(account: [Entry]) -> List<Entry> {
  // They only move grams from transit damage to the unexplained difference.
  claim result.sum(entry => entry.grams) == 0
  claim result.all(entry => {
    entry.kind is :unexplained or (entry.kind is :transit_damage and entry.grams < 0)
  })

  // The mill is left with no damage to pay for, or else no paper has turned up.
  claim grams_of(account + result, :transit_damage) <= 0
    or grams_of(account + result, :unexplained) >= 0

  // The newspaper gives up no more than it blamed on transit, and no more than turned up.
  claim result.is_empty()
    or (grams_of(account + result, :transit_damage) >= 0
      and grams_of(account + result, :unexplained) <= 0)

  blamed_g = total_g(account, :transit_damage)
  found_g = -total_g(account, :unexplained)
  grams = min(blamed_g, found_g)
  if grams <= 0 { return [] }
  [Entry { kind: :transit_damage, grams: -grams }, Entry { kind: :unexplained, grams }]
}
