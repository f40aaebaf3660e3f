# Reviews

## 2027-01-09, at 861c7e2
One bug was found. The examples use TICKET.md's order, press and reels: 45 gsm at 600 a tonne, where a
*true* reel weighs 1,460,000 g gross and a *heavy* one 1,556,000 g.

### Bug: a heavy delivery of unlike reels claims some paper twice, or too little
**Input.** One delivery has a heavy reel and a true one, so its claim is 57.60. The heavy reel then gets
`POST /plants/:plant/reels/:id/damage` with `{"cause": "transit", "diameter_mm": 1000}`.

**The right answer** is `damaged_g` 252,000 and `amount` 208.80. The 268,800 g that were stripped are
3,500 m, which should have weighed 252,000 g, and the other 16,800 g are already in `overweight_g`. Rule 12
in NOTES.md claims damage "at what that should have weighed, since the excess covers the rest", and rule 9
says that no paper is claimed twice. Entered as two deliveries, the same reels do give 208.80.

**The program** gave `damaged_g` 260,129 and `amount` 213.67, and a letter asked the mill for that.

| One delivery of | Transit damage | Right `amount` | The program's |
|-|-|-|-|
| A heavy reel and a true one | The heavy one, to 1,000 mm | 208.80 | 213.67 |
| The same | The true one, to 1,000 mm | 208.80 | 203.92 |
| The same | The heavy one, to its core | 921.60 | 949.47 |
| A reel of 1,748,000 g and four true ones | That reel, to its core | 1,036.80 | 1,169.72 |

In the last two rows nothing is wrong with the other reels, and the mill is asked for more than all of
the ruined reel's paper cost.

This is older than the last ticket, which says that "a heavy delivery's claim is exactly what it is today".
So the owner should confirm that rules 9 and 12 come first. Mending it would move some claims that have
been sent, and the next letter would have lines for them.

### For the owner to decide
The program did each of these, and NOTES.md allows it. But each could cost money or a night's printing.
1. **Undoing a mistake in the plant can end a true claim for good.** A true reel has transit damage at
   1,000 mm, worth 151.20. It's scrapped by mistake, and measuring it at 1,000 mm is the only way to get
   it back. The claim is then gone, and reporting it again gets 409 `already_opened`. Its account keeps
   1,188,000 g of `stub` that's still on the reel. Likewise, storage damage typed as 900 mm for 990, and put
   right by measuring, cut the claim to 28.72. No stripped paper had turned up, and neither reply warned of
   the loss. Should a scrapping or a damage report be able to be withdrawn?
2. **Noting a tear uses up the reel's one transit report.** A tear is noted on arrival as `transit` at
   1,100 mm. The reel is later stripped to 1,000 mm for that tear, and the report gets 409
   `already_opened`, so 151.20 isn't claimed. Should a report that stripped nothing leave transit open?
3. **One worker's word now makes a claim on any delivery.** A crew reported an untouched true reel as
   stripped to its core in transit, and the claim was 864.00. A reel with storage damage at 1,000 mm was
   removed with its delivery, entered again and reported as `transit`, and the claim was 151.20. Before
   the last ticket, that took a heavy delivery.
4. **Entering a delivery again loses its drop and its credits.** A dropped claim came back `unsent`, so
   the next letter would raise it. One that was paid in full came back `sent` after the next letter, beside
   an `overpaid` one, so purchasing has to move the credit by hand.
5. **An edition can be called short when there's enough paper.** With no stub, and reels of 6, 5, 5, 2 and
   2 km, 20,000 copies of 16 pages with no spares need 10 km on each of two webs. That's 6 + 2 + 2 and
   5 + 5, but the edition was `short` by 1 km.

### What else was tried, with nothing found
All of it was on the built server and Postgres.
- Odd names, such as NUL, quotes, line breaks and emoji. Bad dates, cursors, limits and field names.
  Fractions of a cent, huge credits, and the largest conversions.
- An `idempotency-key` repeated by its owner, by another role, with no token, and for another request.
- Eight callers at once, making about 40,000 random reports, removals, plans, letters, credits, drops and
  price changes at two plants. None got a 5xx, the grams added up, and the claims agreed with the documents.
- 30,000 claims on 210,000 reels, half heavy and half for damage alone. A letter with every line took 3 s,
  a removal waited for it and went through, and `/yields` took 1.5 s with all of them credited.
- A restart, and a server killed during that letter. It left nothing behind, and a retry sent to two
  copies at once was recorded once.

The largest plans and upgrades from older databases weren't tried again.

## 2027-01-09, a second review, at b8fb357
No new bug was found. No code has changed since the review above, so its bug is still there. This one
looked at plans, upgrades, long histories, and the gaps in NOTES.md that the owner hasn't settled. The
examples use the same order, press and reels. An edition has 8 pages and no spare copies unless it says
otherwise.

### For the owner to decide
The program did each of these, and NOTES.md or README.md allows it. The most harmful come first.
1. **A false claim that's been sent can become impossible to withdraw.** Of two true reels in a delivery,
   one is typed as 1,640,000 g, and a letter asks for 108.00. The *other* is mounted, and taken off unused.
   Removing the delivery then gets 409 `in_use`. Dropping the claim leaves `claimed` at 108.00, and the next
   letter gets 409 `nothing_to_send`. A `pressroom` tear that stripped nothing blocks a removal too. And an
   order typed as 42 gsm for 45 claims 57.60 on a true reel, and can't be corrected. Should purchasing be
   able to withdraw a claim, or a receipt be correctable after a mounting?
2. **An edition can be `assigned` with no paper for one of its webs.** 30,000 copies of 16 pages are printed
   from two reels, and the first is scrapped. The second's mounting is then recounted as 28,000 good and
   2,000 `paper_fault`. The edition is `assigned`, with 1 km for the second web and nothing for the first,
   though a reprint needs both and the plant has only one reel with paper. `/yields` shows 29,000 good
   copies, where 28,000 are whole. The crew has to recount every web, and nothing tells them so. Should an
   edition's needs go by its web with the fewest good copies?
3. **Mounting the next edition's own reel makes the running edition short.** With two true reels, editions
   of 44,000 and then 10,000 copies are both `assigned`. Each has its first assigned reel mounted. The first
   edition is then `short` by 2.1 km and shows no reels, though the second needs only 5 km of its 19.9.
   Entered in the other order, with the same reels mounted, both stay `assigned`. With two editions mounted,
   planning a night again with nothing changed also sometimes turned `short` into `assigned`.
4. **A spent reel is planned with, if its diameter is reported unchanged.** A true reel comes off at
   1,100 mm with 39,000 good copies, so 500 m is really left. With no warning, it's assigned for 15 km of
   the next edition, and its mill's `cost_per_good_copy` is 0.0000. Should a dismount be refused, or
   flagged, when its copies need far more paper than left the reel?
5. **The newspaper's own damage can put the worse mill first.** A true reel has `storage` damage at
   1,000 mm, and the rest gives 33,000 good copies. Another mill's heavy reel gives 40,000. The true reel's
   mill has a `good_m2_per_tonne` of 18,082, against 20,566, so the heavier paper ranks higher.
   `account_g` does show why. Should the ranking leave out storage and pressroom damage?
6. **An edition's pages fix its webs.** 12 pages always run as 1,600 mm and 800 mm. With four 1,200 mm
   reels in stock, of which two would print it, it's `short`, and mounting one gets 409 `wrong_width`.
7. **A recount that gives only `good_copies` erases the spoiled ones.** Correcting 30,000 to 30,010 that way
   set 700 `startup` and 150 `web_break` to zero, and their grams became unexplained.
8. **Once planning takes 20 s, the way out fails too,** since closing an edition also plans. That took 600
   short editions of 100 webs, on 30,000 reels, which no real plant should have. A delivery and six
   closings then got 500 or 503, before one went through. With 200 such editions, 16 of 20 reports sent at
   once got 503 and saved nothing, and another plant's report waited 6 s.

### What else was tried, with nothing found
All of it was on the built server and Postgres.
- About 2,400 generated nights in which every edition was `assigned`, printed in order and just as planned,
  with reel changes. No edition became short. Another 2,500 had mountings out of turn, closings,
  deliveries and measurements, and gave item 3 and the known limits of serving one edition at a time.
- Upgrades from five earlier builds, back to the first, each after 5,000 random requests. The grams added
  up, no claim that was already listed rose, and 3,000 more requests on each got no 5xx.
- Ten years of history, loaded by SQL: 600,000 reels and as many mountings. `/yields` took 1 s, or 3 s
  with 30,000 claims credited, and no change at a plant took over 0.4 s.
- A year of 30 editions a night that were never printed or closed. Planning took 1 s.
- Reading accounts, yields and plans during writes to two copies, while their database connections were
  cut four times. Every reply added up, and just the writes that got 200 were saved. A revoked token
  stopped working at once on the other copy.
- 1,500 conversions from pages to weight and back.
