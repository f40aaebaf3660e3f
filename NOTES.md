# Notes

## Open questions
None.

## Rules that must always hold
1. Every gram of a reel is in good copies, a named kind of waste, the paper remaining or the
   unexplained difference.
2. A reel that's assigned to an edition has the right width, and the edition's reels are long enough
   to print it. That stays true when a reel is damaged, measured or used afterward.
3. The same paper is never promised twice, and a reel is never on two webs at once. A mounted reel is
   promised to other webs only for what its own won't need.
4. Waste caused in the pressroom never enters a claim against a mill. No reel has both transit damage
   and a negative unexplained difference, and nothing reported from the press ever raises a claim.
5. A mill is never asked to pay for overweight that's within its tolerance, or for more than it was paid.
6. Only a plant's own storekeepers and crews change its records, and only purchasing sees money.
7. Between two mills, the one with more printed paper to the tonne ranks higher, whichever plants
   printed it. That's measured in whole square meters.
8. Nothing is accepted that raises a reel's copies past its length and a tenth, or that raises its
   copies and its remaining paper, together, past that.
9. No paper is claimed twice. After each letter, the mill's letters together ask no more for any
   delivery than it then justifies, even when requests race or are repeated.
10. A letter or a credit note never changes, and a claim's `claimed` and `credited` are exactly the sums
    of their lines.
11. No reply to anyone but purchasing depends on a letter, a credit or a drop.
12. A heavy delivery's claim is all of its excess, and each reel's transit damage at what that reel's
    stripped paper should have weighed, since the excess covers the rest.

## Other rules
**Names**
- A new label, name or reference that's only spaces, tabs or line breaks gets 400, as an empty one does.
  No-break and zero-width spaces count as spaces. Others are kept as typed.
- A blank one that's already stored is still shown, and such a reel can be found by its `label`.

**Reels**
- A label is unique across all mills and plants, and `F-1` and `f-1` are different reels. A reel stays
  at the plant that received it. A delivery that's dated in the future is in stock at once.
- A reel's real grammage comes from its receipt: the length on its label, or a weighed sample. It's
  never worked out from copies printed, which would blame the mill for the pressroom.
- A reel whose weights and length don't come to 20 to 200 gsm is refused, with its whole delivery.
- Wrapper and core are waste from receipt. The paper remaining goes by the area of the ring.
- Transit can be blamed for paper once, and only on a reel that hasn't been mounted, scrapped, found
  smaller, or reported damaged in storage or the pressroom, even by a tear that stripped nothing. It's
  taken on one worker's word, up to the whole reel.
- A transit report that strips nothing stays in the reel's history, but leaves it unopened. That goes for
  reels already recorded, too.
- A mounted reel can't be measured, stripped or scrapped. Dismount it first, with no copies if need be.
- Within rule 8, a reel may be measured larger than before, up to its full size, or give more copies than the paper
  that left it, so the unexplained difference can be negative. Whenever a measurement, a dismount or
  a recount would leave it so, that much of the same reel's transit damage is taken back for good, up
  to all of it. The claim for overweight is untouched.
- A mistyped diameter can't be withdrawn. One that's too large takes transit damage back for good, and
  storage or pressroom damage that was overstated stays in its kind.
- The good and spoiled copies of all of a reel's mountings, and the length left on it, may together come
  to its whole length and a tenth. A dismount, a recount or a measurement that would raise that sum past
  this gets 400 `too_many_copies`, and changes nothing. A reel that's already past it takes a report that
  doesn't raise the sum, unless that raises its copies and they pass the limit by themselves.
- A receipt can't be corrected once one of its delivery's reels has been mounted, or has damage in the
  pressroom's account. Until then, removing the delivery removes its reels' storage damage,
  measurements and scrapping too. Entered again, that paper is planned with, and can be put down to
  transit.

**Editions and plans**
- A plant has one press, whose measures never change. A web is a whole number of pages wide, and a
  reel has to match it exactly.
- An edition has 2 to 200 pages, and 3% of spare copies unless it gives a number. To change one, close
  it and enter it again.
- An edition is `scheduled` until its night is planned or a reel is mounted for it. It's then
  `assigned` or `short`, and is planned again after every change at its plant, until it's `printed`
  or `closed`. One that's never printed holds its reels until it's closed.
- Editions that have a reel mounted choose first, then those with any copies counted, good or
  spoiled, and then the rest. Within each group it's earlier nights first, and then as entered. So
  one can take reels from another that comes after it.
- A short edition holds nothing but what's set aside on its mounted reels. So one that lacks 100 m tonight
  shows no reels, and tomorrow's takes them. A recount that reopens an old edition can cause that.
- Editions are served one at a time. With two full reels, an edition that needs the length of one
  takes all of it, and a small one on two webs is then short.
- A web keeps its mounted reel and the reels that it had. It then takes partial reels from the
  smallest, and full ones from the oldest. If that leaves its edition short, the closest fit is tried.
  Neither tries every combination, so with few reels of a width an edition can be called short when
  some other sharing would have served it.
- Editions can share a reel. The press's stub, and less than one copy's length, are never assigned.
- What a mounted reel's own web still needs is set aside first. The rest is free for any other edition,
  whichever chooses first, and even while the reel's own is short. It isn't free for that edition's other
  webs. Once that's printed, it's stock like any other reel.
- A closed edition stays closed, even if its copies are recounted.
- A crew may mount any reel of the right width that has paper, assigned or not.

**Purchasing**
- The ton is the metric tonne, and there's one currency. The mill bills the gross weight, with wrapper
  and core.
- A copy with several mills' paper in it counts for each by its share of the pages.
- A mill's cost is the billed weight of the paper that has left its reels, with all waste and its
  share of wrapper and core.
- `good_m2_per_tonne` is the paper in a mill's good copies for each tonne of `used_g`, rounded half to
  even. Each good copy on a web counts as that web's width times its plant's cutoff.
- Mills are ranked by that figure, since cost per copy depends on how thick the editions were, and
  pages per tonne on the size of a plant's pages. Mills tie when the rounded figure is the same, and
  then go by pages per tonne, and then as they were entered. A mill with nothing used has neither
  figure, and comes last.
- Each order has a tolerance, 2% unless purchasing gives another. A delivery is heavy when its paper,
  taken as a whole, is more than that over what its length should weigh. The claim is then for all of
  the excess, and not just the part past the tolerance.
- In a heavy delivery, a reel's transit damage counts as its grams, times what its length should weigh,
  over its own paper's weight, rounded down. What a length should weigh is rounded up to the gram, as in
  `ordered_g`. `damaged_g` is their sum, even where a light reel makes it more than was stripped. That
  goes for past deliveries too.
- The only waste in a claim is paper stripped for damage in transit. Spoiled copies never are, even those
  that the crew puts down to the paper, since the service can't tell who caused them.
- A delivery that isn't heavy gives a claim when its reels' accounts show any transit damage, whenever
  that was reported. `damaged_g` is those grams as they stand, and `overweight_g` and
  `overweight_percent` are zero, even if it's a little over.
- A claim for damage alone whose damage is all taken back stays listed with `amount` zero if a letter has
  named it, so that the next letter withdraws it. Otherwise it leaves the list. A drop outlasts that: if
  another of the delivery's reels then has transit damage, the claim comes back `dropped`.
- A claim's `amount` is rounded down to the cent, once for the whole delivery. There's no least size, so
  one that comes to 0.00 is listed, as `settled`.
- A corrected price applies to past deliveries too. An order's grammage and tolerance never change.
- A mill's `net_cost` is its `cost` less the credits on the deliveries chosen. A delivery's credit counts
  up to its present `amount`, times the share of its billed weight that's in `used_g`, rounded down to
  the cent. The ranking doesn't use it.

**Letters and credits**
- A letter has a line for each of its mill's claims whose `amount` has fallen below its `claimed`. It
  has one for a claim that has risen too, unless that's dropped or left out of `delivery_ids`. An id
  that's given twice counts once.
- "In order of delivery" and "newest first" go by when things were entered, and not by `received_on` or
  `dated`. So a backdated letter is listed first, and a delivery that was entered late is a letter's last
  line.
- A removal, or a report that takes transit damage back, waits while a letter or a credit note for that
  mill is being saved, and so do the plant's changes behind it. None is refused for that.
- A claim's `credited` stays between zero and the highest that its `claimed` has ever been. A dropped or
  removed claim can still be credited.
- A claim's `status` is the first that fits of `overstated`, `overpaid`, `dropped`, `unsent`, `sent` and
  `settled`.
- A removed delivery that a letter has named stays among the claims, with the figures of its last line,
  `removed` true and `amount` zero. Entered again, it's a new claim, with no credits and no drop.
- Every claim and every line of a letter has `removed`. A credit note has a `total`, and its lines are in
  order of delivery, as a letter's are.
- A document is refused first for an unknown mill or delivery, then for its reference, and last for its
  lines. So one that's sent twice gets `name_taken`. References are compared exactly.
- Listing the documents of an unknown mill gives none, as listing its claims does.
