# Newsprint by Weight and Length

An HTTP service that follows paper reels from the mill's delivery to the printed copy. It converts
among weight, length and pages, assigns full and partial reels to each night's editions, and shows
purchasing what each mill's paper yields and which deliveries justify a claim. It then follows
each claim through letters and credit notes until it's paid. Its data is in Postgres 14 or later.

## Running it

    stet build
    export ADMIN_TOKEN=$(openssl rand -hex 16)
    kit/bin/with-database tmp/main &

That serves http://127.0.0.1:8080 on a development database. In production, run the program itself
with `DATABASE_URL` and `ADMIN_TOKEN`, and `HOST`, `PORT` and `HOSTS` as needed. It creates its own
tables, and several copies can share them.

On an empty database, this takes one reel through a night:

```sh
call() { curl -sS -X "$2" "127.0.0.1:8080$3" -H "Authorization: Bearer $1" ${4:+--json} ${4:+"$4"}; echo; }
token() { call "$ADMIN_TOKEN" POST "/accounts/$1/token" | cut -d'"' -f4; }

call "$ADMIN_TOKEN" POST /plants '{"name": "North",
  "press": {"page_width_mm": 400, "cutoff_mm": 500, "pages_across": 4, "stub_mm": 100000}}'
call "$ADMIN_TOKEN" POST /accounts '{"name": "Pat", "role": "purchasing"}'
call "$ADMIN_TOKEN" POST /accounts '{"name": "Sam", "role": "storekeeper", "plant_id": 1}'
call "$ADMIN_TOKEN" POST /accounts '{"name": "Night shift", "role": "crew", "plant_id": 1}'
buyer=$(token 2) keeper=$(token 3) crew=$(token 4)

call "$buyer" POST /mills '{"name": "Fjord"}'
call "$buyer" POST /orders '{"mill_id": 1, "reference": "PO-1", "gsm": 45, "price_per_tonne": 600}'
call "$keeper" POST /plants/1/deliveries '{"order_id": 1, "reference": "DN-7",
  "received_on": "2027-03-01", "reels": [{"label": "F-001", "width_mm": 1600, "gross_g": 1556000,
  "wrapper_g": 12000, "core_g": 8000, "full_diameter_mm": 1100, "core_diameter_mm": 100,
  "length_mm": 20000000}]}'

call "$crew" POST /plants/1/reels/1/damage '{"cause": "transit", "diameter_mm": 1090}'
call "$crew" POST /plants/1/editions '{"night": "2027-03-01", "name": "Coast", "pages": 8, "copies": 30000}'
call "$crew" POST /plants/1/nights/2027-03-01/plan
call "$crew" POST /plants/1/mountings '{"reel_id": 1, "web_id": 1}'
call "$crew" POST /plants/1/mountings/1/dismount '{"diameter_mm": 510, "good_copies": 30000,
  "spoiled": {"startup": 700, "web_break": 150}}'

call "$crew" GET /plants/1/reels/1   # Its account_g adds up to 1556000.
call "$buyer" GET /yields
call "$buyer" GET /claims            # The paper was 48 gsm, so the mill owes 73.36.

call "$buyer" POST /letters '{"mill_id": 1, "reference": "CL-1", "dated": "2027-03-02"}'
call "$buyer" POST /credits '{"mill_id": 1, "reference": "CN-9", "dated": "2027-03-20",
  "lines": [{"delivery_id": 1, "amount": 73.36}]}'
call "$buyer" GET '/claims?status=settled'
```

## Routes

Weights are whole grams, and lengths whole millimeters. A *web* is one ribbon of paper through the
press, and an edition runs on as many as its pages need. The *cutoff* is the length of web in one
copy. Lists come 100 at a time: pass a reply's `next` as `after`. A write that repeats an
`idempotency-key` header is done once.

| Who | Route | What it does |
|-|-|-|
| admin | `POST /plants` | Adds a plant and its press |
| admin | `GET`, `POST /accounts` | The roles are `crew`, `storekeeper`, `purchasing` and `admin` |
| admin | `POST`, `DELETE /accounts/:id/token` | Replaces or revokes a token. For account 1, change `ADMIN_TOKEN` instead |
| any role | `GET /plants`, `/mills`, `/orders` | Only purchasing is shown prices |
| purchasing | `POST /mills`, `/orders` | An order may give its own `tolerance_percent` |
| purchasing | `PUT /orders/:id/price` | Corrects `price_per_tonne` |
| purchasing | `GET /yields` | Each mill's pages per tonne, waste, and cost per good copy before and after credits, ranked by `good_m2_per_tonne` |
| purchasing | `GET /claims` | The deliveries that are heavy or have transit damage, each with its `amount`, `claimed`, `credited` and `status` |
| purchasing | `PUT`, `DELETE /claims/:delivery/dropped` | Gives a claim up, or takes it up again |
| purchasing | `POST /letters` | Raises a mill's claims, or just up to 1,000 `delivery_ids`, and corrects all that have fallen |
| purchasing | `POST /credits` | Records a credit note of up to 1,000 `lines`. A negative one is a refund |
| purchasing | `GET /letters`, `/credits` | Newest first, and by `mill_id`. Add `/:id` for one with its lines |

A heavy delivery's claim is its excess, and each reel's transit damage at what that paper should have
weighed. One that's within its tolerance, or light, is claimed for its transit damage alone. If all of
that is taken back, it leaves the list, unless a letter has named it.

`/yields` and `/claims` choose deliveries by `plant_id`, `mill_id`, `from` and `to`, and `/claims`
also by `status`. That's the first of these that fits:

| `status` | When |
|-|-|
| `overstated` | Letters have asked for more than `amount`, so the next will correct it |
| `overpaid` | `credited` is above `claimed` |
| `dropped` | Purchasing has given it up |
| `unsent` | `amount` is above `claimed` |
| `sent` | `claimed` is above `credited` |
| `settled` | All three are equal |

A letter with no lines gets 409 `nothing_to_send`, and a reference that the mill already has for that
kind of document 409 `name_taken`. A credit note gets 409 `too_much` if it would take a claim's
`credited` below zero, or above the highest that its `claimed` has been.

The rest begin with `/plants/:plant`. Any role may read them, and only that plant's people may write.

| Who writes | Route | What it does |
|-|-|-|
| | `GET /conversion` | Takes `width_mm`, `gsm` and one of `weight_g`, `length_mm` and `pages` |
| storekeeper | `GET`, `POST /deliveries` | Up to 1,000 reels, each with `length_mm` or `sample_gsm` |
| storekeeper | `DELETE /deliveries/:id` | Removes a mistyped one, until one of its reels is mounted or has pressroom damage |
| | `GET /reels` | By `label`, `delivery_id`, `width_mm` and `in_stock` |
| | `GET /reels/:id`, `/reels/:id/entries` | A reel's account, and its history |
| either | `POST /reels/:id/damage` | Torn wrapping from `transit`, `storage` or `pressroom`, and the diameter once stripped |
| either | `DELETE /reels/:id/transit-damage` | Moves that damage to the pressroom's account |
| either | `POST /reels/:id/measurement` | Takes `diameter_mm`. A change is unexplained, unless it disproves transit damage |
| either | `POST /reels/:id/scrap` | Writes off what's left as `stub` |
| crew | `GET`, `POST /editions` | Up to 200 a night, which may give `spare_copies`. Listed by `night` and `status` |
| | `GET /editions/:id` | Its webs, each with its reels in order or its `missing_mm` |
| crew | `POST /editions/:id/close` | Cancels or stops one, and frees its reels |
| either | `GET`, `POST /nights/:night/plan` | Shows the night's plan, or assigns its reels |
| crew | `GET`, `POST /mountings` | Listed by `reel_id`, `web_id` and `on_press` |
| crew | `POST /mountings/:id/dismount` | Copies are spoiled by `startup`, `reel_change`, `web_break`, `print_fault` or `paper_fault` |
| crew | `PUT /mountings/:id/counts` | Corrects `good_copies` and `spoiled` |

Paper that turns up on a reel or in its copies is taken out of that reel's transit damage for good.
So correcting a count that was too high, or a diameter that was too large, doesn't restore the claim.

A dismount, a recount or a measurement gets 400 `too_many_copies` if it would raise a reel's copies and
the length left on it, together, past its whole length and a tenth.

[NOTES.md](NOTES.md) has the rules that these follow.

## Limits

- A smaller slip in a diameter still passes. It's caught only if it takes the reel past that tenth.
- A recount replaces both counts, so one that leaves out `spoiled` sets those to zero. It has to be made
  on each of an edition's webs.
- Once a delivery can't be removed, a claim from a mistyped receipt can only be dropped.
- Undoing a scrapping by measuring can take back true transit damage.
- A mill's ranking includes waste that we caused, such as damage in storage or the pressroom.

## What's proved, checked and tested

**Proved,** of the functions that do the arithmetic and make the decisions. Finding and adding up the
records that they're given is only tested: a reel's mountings, the stock and what's mounted, the
deliveries that have claims, their damaged reels, and a claim's earlier letters and credits.

*Reels*
- A new reel's wrapper, core and paper come to its gross weight. Each later report accounts for exactly
  the grams that left the reel, and a correction only moves grams from one kind to another.
- Each gram goes to the kind that was reported, and what a run's copies don't cover is unexplained. The
  paper left goes by the area of the ring that's seen from the reel's end.
- A reel's account refuses a report only for a diameter that the reel can't have, for blaming transit
  too late, or for too many copies. That's just when it raises the reel's copies past its length and a
  tenth, or raises those copies and the paper left, together, past that.
- Grams are added to transit damage only by a report that says so, on a reel that was never mounted and
  is still its full size. A transit report that strips nothing leaves that chance open, and so does
  measuring the reel as full. Every other report ends it.
- A negative unexplained difference takes back just that much of the reel's transit damage, or all of it
  if that's less.
- Weight and length convert to within a gram and a millimeter.

*Editions*
- An edition's webs hold exactly its pages, and each asks for enough length for its unprinted copies.
- An edition is given enough length for every web, from reels of that web's width, or else nothing.
  It may get nothing even though some other way of sharing the reels would have been enough.
- No reel feeds two webs of one edition, and none is promised more than its length above the stub.
- Other webs are promised only the part of a mounted reel that its own won't need, and the other webs of
  its own edition none of it.

*Claims*
- A delivery within its tolerance isn't heavy, and one that's over it by more than a gram a reel is.
  Rounding a length that comes from a sample never takes a reel past its tolerance.
- A delivery gives a claim just when it's heavy or has transit damage. Unless it's heavy, that's for no
  overweight, and for exactly the damage in its reels' accounts.
- A heavy delivery's overweight is never overstated, and is right to within a gram a reel.
- In a heavy delivery, each reel's damage is claimed at what that reel's stripped paper should have
  weighed, to the gram below. The mill stays paid for what the rest of those reels should weigh.
- A claim's amount is its overweight and damage at the order's price, rounded down to the cent. It's never
  more than the price of all of the delivery's paper.
- No waste but transit damage is counted in a claim. Other waste can still lower one, as when spoiled
  copies make the unexplained difference negative, and so take transit damage back.

*Letters and credits*
- A claim gets a line in a letter just when it has fallen, or has risen and is chosen and not dropped.
  The line brings `claimed` to exactly `amount`, so no letter leaves `claimed` above `amount`.
- A claim's status is the first that fits in the table above.
- A credit is accepted just when it keeps `credited` between zero and the most that was ever claimed.
- A delivery's credit lowers the cost by the share of its paper that's been used, rounded down to the
  cent. That's never more than was credited, or than the claim comes to.

**Proved of every route** (src/main.stet):
- Grams are saved as transit damage only in a request that reported damage in transit.
- A claim's amount or a mill's cost is worked out, or an order is shown with its price, only after the
  caller has passed the test for purchasing. That the test picks the right role, and that a price
  gets out in no other way, are only tested.
- The tables of letters, credit notes and drops are reached only after that same test.

**Checked by the database at every commit** (src/database.stet), whichever program writes:
- Each reel's grams add up, in named kinds, and its remaining weight and length are what its receipt
  and its diameter give. A receipt or an entry is never edited, and an entry goes only with its reel.
  What the pressroom printed or wasted never goes.
- A delivery's weighing is what its receipts and its order give.
- New transit damage is the first thing that happens to a reel, apart from being measured as full or
  having a tear noted in transit, so paper lost on the press or in an earlier report can't be moved
  there. The database can't know where an untouched reel was really torn, or what was reported of one
  whose delivery was removed and entered again. It doesn't look again at entries from before this check.
- A reel's transit damage is never more than the paper that's off it, going by its diameter. No reel
  has both transit damage and a negative unexplained difference.
- No write raises a reel's copies past its length and a tenth. A reel from before this check may
  still be past it.
- A reel's copies and the paper left on it together come to no more than that. The reels that were
  already past it are listed in `overcounted_reel`, and the database leaves them out of this check.
- An edition's webs hold its pages, and each needs what its copies and counts say. It's `printed`
  just when none needs more, unless it's closed, and then it stays closed.
- Assigned reels have the right width and enough length. No more is assigned than the whole copies
  above a reel's stub. A reel is on one web at a time, and others get only what that web won't need.
- A letter or a credit note is never edited, added to or deleted, and its total is that of its lines.
  `claimed` and `credited` aren't stored, but added up from those lines whenever they're read.
- A delivery's lines in all letters add up to the amount in the newest. The database doesn't check that
  this is what the delivery justifies.
- A delivery's credits stay between zero and the most that letters to that mill have asked for it.

**Only tested:**
- Reading the rows that the proved functions work on, and the replies. src/model.tests compares the
  server with a plain model on generated work: what's refused, accounts, claims, plans, and each
  mill's weight, pages and area. It does the same for letters, credits, drops and net cost.
- Which deliveries are listed as claims, and that one whose damage is all taken back is withdrawn by the
  next letter.
- Which reels an edition gets, and which edition chooses first. That it gets reels whenever enough are
  free, counting the rest of others' mounted reels, as long as no two of its webs have the same width.
- That a blank label, name or reference is refused, and what an upgrade does to older reels and claims.
- Page counts, and the mills' costs and ranking. The ranking is tried on generated presses.
- Who may do what, and that no reply to a storekeeper depends on a price. For crews and admins, the
  tests only look for the price in an order, and for the refusals.
- That replies to a plant or an admin are the same with and without a letter, a credit and a drop, on
  one run of reports, corrections and removals.
- Requests that race or are repeated, including a letter that races a change which lowers its claim.

At a plant with 30,000 reels and 200 planned editions of 100 webs each, most changes took one or two
seconds, and one that moved nearly every assignment took about five. Short editions cost more. With
all 200 short and reels of many lengths, every change took up to eight seconds, and twice that with
400. A change fails if its planning takes 20.

With 30,000 claims on 210,000 reels from one mill, a letter took one second, or three if it had a line
for each. A removal of one of that mill's deliveries waited for it. `/yields` took under two seconds with
nearly all of them credited, and a page of `/claims` up to 0.1 s, or about a second for a rare `status`.
With all 30,000 claimed for damage alone, a page took 0.2 s, and a letter with every line four seconds.
