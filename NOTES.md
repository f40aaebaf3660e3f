# Notes

## Rules that must always hold
1. Every gram of a reel is in good copies, a named kind of waste, the paper remaining or the
   unexplained difference.
2. A reel that's assigned to an edition has the right width, and the edition's reels are long enough
   to print it. That stays true when a reel is damaged, measured or used afterward.
3. The same paper is never promised twice, and a reel is never on two webs at once. What a mounted reel's
   own web still needs is set aside first. The rest is free for any other edition, whichever chooses first
   and even while the reel's own is short, but not for its own edition's other webs. Once that edition is
   printed, the reel is stock like any other.
4. Waste caused in the pressroom never enters a claim against a mill, and nothing reported from the press
   ever raises one. The only waste in a claim is paper stripped for damage in transit, so spoiled copies
   never count, even as `paper_fault`. No reel has both transit damage and a negative unexplained
   difference: whenever a measurement, a dismount or a recount would leave it so, that much of the reel's
   transit damage is taken back for good, up to all of it.
5. A mill is never asked to pay for overweight that's within its tolerance, or for more than it was paid.
6. Only a plant's own storekeepers and crews change its records, and only purchasing sees money.
7. Between two mills, the one with more printed paper to the tonne ranks higher, whichever plants
   printed it. That's `good_m2_per_tonne`: the area of its good copies for each tonne of `used_g`, rounded
   half to even. Each good copy on a web counts as that web's width times its plant's cutoff.
8. Nothing is accepted that raises a reel's copies past its length and a tenth, or that raises its copies
   and its remaining paper, together, past that. The copies are the good and spoiled ones of all of its
   mountings. Such a dismount, recount or measurement gets 400 `too_many_copies`. Only a rise is
   refused, so an older reel that's already past either limit can still be put right.
9. No paper is claimed twice. After each letter, the mill's letters together ask no more for any
   delivery than it then justifies, even when requests race or are repeated.
10. A letter or a credit note never changes, and a claim's `claimed` and `credited` are exactly the sums
    of their lines.
11. No reply to anyone but purchasing depends on a letter, a credit or a drop.
12. A heavy delivery's claim is all of its excess, and not just the part past the tolerance. Each reel's
    transit damage is added at what that reel's stripped paper should have weighed, since the excess covers
    the rest. That's its grams, times what the reel's length should weigh, over its own paper's weight,
    rounded down. `damaged_g` is their sum, even where a light reel makes it more than was stripped.

## Other rules
**Names**
- A new label, name or reference that's empty, or only spaces, tabs or line breaks, gets 400. No-break and
  zero-width spaces count as spaces. An older reel with a blank label can be found by it.
- Any other is stored as it was typed. Labels and references are compared exactly, so `F-1` and `f-1` are
  different reels. A label is unique across all mills and plants.

**Reels**
- A reel stays at the plant that received it. A delivery that's dated in the future is in stock at once.
- A reel's real grammage comes from its receipt: the length on its label, or a weighed sample. It's
  never worked out from copies printed, which would blame the mill for the pressroom.
- A reel whose weights and length don't come to 20 to 200 gsm is refused, with its whole delivery.
- Wrapper and core are waste from receipt. The paper remaining goes by the area of the ring that's seen
  from the reel's end.
- Transit can be blamed for paper once, and only on a reel that hasn't been mounted, scrapped, found
  smaller, or reported damaged in storage or the pressroom, even by a tear that stripped nothing. It's
  taken on one worker's word, up to the whole reel. A transit report that strips nothing goes in the reel's
  history, but leaves it unopened.
- A mounted reel can't be measured, stripped or scrapped. Dismount it first, with no copies if need be.
- Within rule 8, a reel may be measured larger than before, up to its full size, or give more copies than
  the paper that left it. So the unexplained difference can be negative.
- A mistyped diameter can't be withdrawn, so storage or pressroom damage that was overstated stays in its
  kind.
- Removing a delivery removes its reels' storage damage, measurements and scrapping too. Entered again,
  that paper is planned with, and can be put down to transit.

**Editions and plans**
- A plant has one press, whose measures never change. A web is a whole number of pages wide, and a
  reel has to match it exactly.
- An edition has 2 to 200 pages, and 3% of spare copies, rounded up, unless it gives a number. To change
  one, close it and enter it again.
- An edition is `scheduled` until its night is planned or a reel is mounted for it. It's then
  `assigned` or `short`, and is planned again after every change at its plant, until it's `printed`
  or `closed`. One that's never printed holds its reels until it's closed. A recount can reopen a printed
  edition, but never a closed one.
- A change fails if planning its plant again takes 20 seconds.
- Editions that have a reel mounted choose first, then those with any copies counted, good or
  spoiled, and then the rest. Within each group it's earlier nights first, and then as entered. So
  one can take reels from another that comes after it.
- A short edition holds nothing but what's set aside on its mounted reels. So one that lacks 100 m tonight
  shows no reels, and tomorrow's takes them.
- Editions are served one at a time, and can share a reel. With two full reels, an edition that needs the
  length of one takes all of it, and a small one on two webs is then short.
- A web keeps its mounted reel and the reels that it had. It then takes partial reels from the
  smallest, and full ones from the oldest. If that leaves its edition short, the closest fit is tried.
- The press's stub, and less than one copy's length, are never assigned.
- A crew may mount any reel of the right width that has paper, assigned or not.

**Costs and ranking**
- The ton is the metric tonne, and there's one currency. The mill bills the gross weight, with wrapper
  and core.
- A corrected price applies to past deliveries too. An order's grammage and tolerance never change.
- A copy with several mills' paper in it counts for each by its share of the pages.
- A mill's `cost` is for the billed weight of the paper that has left its reels, with all waste and its
  share of wrapper and core. That weight is `used_g`.
- Its `net_cost` is that less the credits on the deliveries chosen. A delivery's credit counts up to its
  present `amount`, times the share of its billed weight that's in `used_g`, rounded down to the cent.
- Mills that tie under rule 7 go by pages per tonne, and then as they were entered. A mill with nothing used
  has neither figure, and comes last.

**Claims**
- A delivery is heavy when its paper, taken as a whole, is over what its length should weigh by more than
  its order's tolerance. That's 2% unless purchasing gives another. What a length should weigh is rounded
  up to the gram for each reel, as in `ordered_g`.
- A delivery that isn't heavy gives a claim when its reels' accounts show any transit damage. `damaged_g` is
  those grams as they stand, and `overweight_g` and `overweight_percent` are zero, even if it's a little over.
- A claim's `amount` is rounded down to the cent, once for the whole delivery. There's no least size, so
  one that comes to 0.00 is listed, as `settled`.
- A claim leaves the list when its delivery is removed, or when it was for damage alone and that's all taken
  back. But if a letter has named it, it stays with `amount` zero, so that the next letter withdraws it.
  A removed one then has the figures of its last line, and `removed` is true in the claim and its later lines.
- A drop outlasts a claim's leaving the list, so if another of the delivery's reels then has transit damage,
  the claim comes back `dropped`. A delivery that's entered again is a new claim, with no credits and no drop.

**Letters and credits**
- A letter has a line for each of its mill's claims whose `amount` has fallen below its `claimed`. It
  has one for a claim that has risen too, unless that's dropped or left out of `delivery_ids`. An id
  that's given twice counts once.
- A dropped or removed claim can still be credited.
- A letter or a credit note has a `total`, and its lines are in order of delivery. That order and "newest
  first" go by when things were entered, and not by `received_on` or `dated`.
- A removal, or a report that takes transit damage back, waits while a letter or a credit note for that
  mill is being saved, and so do the plant's changes behind it. None is refused for that.
- A document is refused first for an unknown mill or delivery, then for its reference, and last for its
  lines. So one that's sent twice gets `name_taken`.
- Listing the claims or the documents of an unknown mill gives none.
