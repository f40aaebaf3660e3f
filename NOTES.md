# Notes

## Open questions
SPEC.md is silent on these. Each has the answer that the program takes today.

- **How heavy justifies a claim?** Each order has a tolerance, 2% unless purchasing gives another. A
  delivery is heavy when its paper, taken as a whole, is more than that over what its length should
  weigh. The claim is then for all of the excess, and not just the part past the tolerance.
- **Does any waste enter a claim?** Only paper stripped for damage in transit, and only on a heavy
  delivery. Spoiled copies never do, even those that the crew puts down to the paper, since the
  service can't tell who caused them.
- **How is a reel's real grammage known?** From the receipt: the length on its label, or a weighed
  sample. It's never worked out from copies printed, which would blame the mill for the pressroom.
- **What is the ton, and what is billed?** The metric tonne, in one currency. The mill bills the
  gross weight, with wrapper and core.
- **Whose copy is it when several mills' paper is in it?** Each mill gets the share of its pages.

## Rules that must always hold
1. Every gram of a reel is in good copies, a named kind of waste, the paper remaining or the
   unexplained difference.
2. A reel that's assigned to an edition has the right width, and the edition's reels are long enough
   to print it. That stays true when a reel is damaged, measured or used afterward.
3. The same paper is never promised twice, and a reel is never on two webs at once.
4. Waste caused in the pressroom never enters a claim against a mill.
5. A mill is never asked to pay for a delivery within its tolerance, or for more than it was paid.
6. Only a plant's own storekeepers and crews change its records, and only purchasing sees money.
