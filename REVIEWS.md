# Reviews

## 2027-01-09, at 861c7e2
One bug was found. The examples use TICKET.md's order, press and reels: 45 gsm at 600 a tonne, where a
*true* reel weighs 1,460,000 g gross and a *heavy* one 1,556,000 g.

### Bug: a heavy delivery of unlike reels claims some paper twice, or too little
**Input.** One delivery has a heavy reel and a true one, so its claim is 57.60. The heavy reel then gets
`POST /plants/:plant/reels/:id/damage` with `{"cause": "transit", "diameter_mm": 1000}`.

**The right answer** is `damaged_g` 252,000 and `amount` 208.80. The 268,800 g that were stripped are
3,500 m, which should have weighed 252,000 g, and the other 16,800 g are already in `overweight_g`. Rule 12
in NOTES.md claims damage "at what that should have weighed, since the excess covers the rest", and rule 9
says that no paper is claimed twice. Entered as two deliveries, the same reels do give 208.80.

**The program** gave `damaged_g` 260,129 and `amount` 213.67, and a letter asked the mill for that.

| One delivery of | Transit damage | Right `amount` | The program's |
|-|-|-|-|
| A heavy reel and a true one | The heavy one, to 1,000 mm | 208.80 | 213.67 |
| The same | The true one, to 1,000 mm | 208.80 | 203.92 |
| The same | The heavy one, to its core | 921.60 | 949.47 |
| A reel of 1,748,000 g and four true ones | That reel, to its core | 1,036.80 | 1,169.72 |

In the last two rows nothing is wrong with the other reels, and the mill is asked for more than all of
the ruined reel's paper cost.

This is older than the last ticket, which says that "a heavy delivery's claim is exactly what it is today".
So the owner should confirm that rules 9 and 12 come first. Mending it would move some claims that have
been sent, and the next letter would have lines for them.

### For the owner to decide
The program did each of these, and NOTES.md allows it. But each could cost money or a night's printing.
1. **Undoing a mistake in the plant can end a true claim for good.** A true reel has transit damage at
   1,000 mm, worth 151.20. It's scrapped by mistake, and measuring it at 1,000 mm is the only way to get
   it back. The claim is then gone, and reporting it again gets 409 `already_opened`. Its account keeps
   1,188,000 g of `stub` that's still on the reel. Likewise, storage damage typed as 900 mm for 990, and put
   right by measuring, cut the claim to 28.72. No stripped paper had turned up, and neither reply warned of
   the loss. Should a scrapping or a damage report be able to be withdrawn?
2. **Noting a tear uses up the reel's one transit report.** A tear is noted on arrival as `transit` at
   1,100 mm. The reel is later stripped to 1,000 mm for that tear, and the report gets 409
   `already_opened`, so 151.20 isn't claimed. Should a report that stripped nothing leave transit open?
3. **One worker's word now makes a claim on any delivery.** A crew reported an untouched true reel as
   stripped to its core in transit, and the claim was 864.00. A reel with storage damage at 1,000 mm was
   removed with its delivery, entered again and reported as `transit`, and the claim was 151.20. Before
   the last ticket, that took a heavy delivery.
4. **Entering a delivery again loses its drop and its credits.** A dropped claim came back `unsent`, so
   the next letter would raise it. One that was paid in full came back `sent` after the next letter, beside
   an `overpaid` one, so purchasing has to move the credit by hand.
5. **An edition can be called short when there's enough paper.** With no stub, and reels of 6, 5, 5, 2 and
   2 km, 20,000 copies of 16 pages with no spares need 10 km on each of two webs. That's 6 + 2 + 2 and
   5 + 5, but the edition was `short` by 1 km.

### What else was tried, with nothing found
All of it was on the built server and Postgres.
- Odd names, such as NUL, quotes, line breaks and emoji. Bad dates, cursors, limits and field names.
  Fractions of a cent, huge credits, and the largest conversions.
- An `idempotency-key` repeated by its owner, by another role, with no token, and for another request.
- Eight callers at once, making about 40,000 random reports, removals, plans, letters, credits, drops and
  price changes at two plants. None got a 5xx, the grams added up, and the claims agreed with the documents.
- 30,000 claims on 210,000 reels, half heavy and half for damage alone. A letter with every line took 3 s,
  a removal waited for it and went through, and `/yields` took 1.5 s with all of them credited.
- A restart, and a server killed during that letter. It left nothing behind, and a retry sent to two
  copies at once was recorded once.

The largest plans and upgrades from older databases weren't tried again.
