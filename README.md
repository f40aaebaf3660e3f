# Newsprint by Weight and Length

A newspaper pays for its paper by the tonne, but uses it by the meter, so paper that's heavier than was
ordered gives fewer pages for the money. This HTTP service follows each reel from the mill's delivery to
the printed copy, and accounts for every gram of it. Four kinds of people use it:

- **Storekeepers** record the reels that arrive at their plant.
- **Press crews** enter each night's editions, and are told which full and partial reels to run. They
  report what each reel printed, and what was torn or spoiled.
- **Purchasing** sees what each mill's paper costs per good copy, and which deliveries were heavy or came
  damaged. It claims for those by letter, and records the credit notes that the mills send back.
- **An admin** adds the plants and the accounts.

Weights are whole grams, lengths are whole millimeters, and *gsm* is grams to the square meter. A *web* is
one ribbon of paper through the press, and an edition runs on as many as its pages need. The *cutoff* is
the length of web in one copy, and the *stub* is the paper next to a reel's core that the press can't run.

## Running it

You need Stet, Postgres 14 or later, and curl. From the project's folder, this starts the server at
http://127.0.0.1:8080 on a development database, and waits until it's ready. `kill %1` stops it.

```sh
stet build
export ADMIN_TOKEN=$(openssl rand -hex 16)
kit/bin/with-database tmp/main > server.log 2>&1 &
curl -s --retry 30 --retry-delay 1 --retry-connrefused 127.0.0.1:8080/healthz; echo
```

In production, run the program itself with `DATABASE_URL` and `ADMIN_TOKEN`, and with `HOST`, `PORT` and
`HOSTS` as needed. It creates its own tables, and several copies can share them.

## One night, from delivery to claim

Run these in the same shell, while the database is still empty. First, set up a plant and its people, and
receive a 20 km reel from each of two mills. Both were ordered at 45 gsm. Fjord's is cheaper by the tonne,
but it's heavier, and its outer layers were torn in transit.

```sh
call() { curl -sS -X "$2" "127.0.0.1:8080$3" -H "Authorization: Bearer $1" ${4:+--json} ${4:+"$4"}; echo; }
token() { call "$ADMIN_TOKEN" POST "/accounts/$1/token" | cut -d'"' -f4; }

call "$ADMIN_TOKEN" POST /plants '{"name": "North",
  "press": {"page_width_mm": 400, "cutoff_mm": 500, "pages_across": 4, "stub_mm": 100000}}'
call "$ADMIN_TOKEN" POST /accounts '{"name": "Pat", "role": "purchasing"}'
call "$ADMIN_TOKEN" POST /accounts '{"name": "Sam", "role": "storekeeper", "plant_id": 1}'
call "$ADMIN_TOKEN" POST /accounts '{"name": "Night shift", "role": "crew", "plant_id": 1}'
buyer=$(token 2) keeper=$(token 3) crew=$(token 4)

call "$buyer" POST /mills '{"name": "Fjord"}'
call "$buyer" POST /mills '{"name": "Lake"}'
call "$buyer" POST /orders '{"mill_id": 1, "reference": "PO-1", "gsm": 45, "price_per_tonne": 580}'
call "$buyer" POST /orders '{"mill_id": 2, "reference": "PO-2", "gsm": 45, "price_per_tonne": 600}'

size='"width_mm": 1600, "length_mm": 20000000, "wrapper_g": 12000, "core_g": 8000,
  "full_diameter_mm": 1100, "core_diameter_mm": 100'
call "$keeper" POST /plants/1/deliveries '{"order_id": 1, "reference": "DN-7", "received_on": "2027-03-01",
  "reels": [{"label": "F-001", "gross_g": 1556000, '"$size"'}]}'
call "$keeper" POST /plants/1/deliveries '{"order_id": 2, "reference": "DN-8", "received_on": "2027-03-01",
  "reels": [{"label": "L-001", "gross_g": 1460000, '"$size"'}]}'
call "$crew" POST /plants/1/reels/1/damage '{"cause": "transit", "diameter_mm": 1090}'
```

**The plan.** Enter tonight's edition, and ask for its reels.

```sh
call "$crew" POST /plants/1/editions '{"night": "2027-03-01", "name": "Coast", "pages": 16, "copies": 30000}'
call "$crew" POST /plants/1/nights/2027-03-01/plan
```

The edition's `status` is now `assigned`. Its 16 pages take two webs, and each has a `needed_mm` of
15450000, which allows for 900 spare copies. Under `reels`, the first web has F-001 and the second has
L-001. Without enough paper, the status would be `short`, and `missing_mm` would say how much a web lacks.

**The yields.** Mount the reels, report what they printed, and compare the mills.

```sh
call "$crew" POST /plants/1/mountings '{"reel_id": 1, "web_id": 1}'
call "$crew" POST /plants/1/mountings '{"reel_id": 2, "web_id": 2}'
counts='"good_copies": 30000, "spoiled": {"startup": 700, "web_break": 150}'
call "$crew" POST /plants/1/mountings/1/dismount '{"diameter_mm": 510, '"$counts"'}'
call "$crew" POST /plants/1/mountings/2/dismount '{"diameter_mm": 530, '"$counts"'}'
call "$buyer" GET /yields
```

Lake comes first, with a `good_m2_per_tonne` of 21231 against Fjord's 19485. Its `cost_per_good_copy` is
0.0452 and Fjord's is 0.0476, so the cheaper tonne made the dearer copy. Each mill's `account_g` shows where
its paper went, and adds up to its `delivered_g`.

**The claim.** See what the mills owe.

```sh
call "$buyer" GET /claims
```

Only Fjord's delivery is listed. Its paper was 48 gsm, so its `overweight_g` is 96000, and the torn layers
add a `damaged_g` of 26280. At 580 a tonne, that's an `amount` of 70.92. The copies that the crew spoiled
aren't in it. Its `status` goes from `unsent` to `sent` with a letter, and to `settled` once the mill pays:

```sh
call "$buyer" POST /letters '{"mill_id": 1, "reference": "CL-1", "dated": "2027-03-02"}'
call "$buyer" POST /credits '{"mill_id": 1, "reference": "CN-9", "dated": "2027-03-20",
  "lines": [{"delivery_id": 1, "amount": 70.92}]}'
call "$buyer" GET /claims
```

## Routes

Lists come 100 at a time, so pass a reply's `next` as `after` to get more. A write that repeats an
`idempotency-key` header is done once. [NOTES.md](NOTES.md) has the rules that the routes follow.

| Who | Route | What it does |
|-|-|-|
| admin | `POST /plants` | Adds a plant and its press |
| admin | `GET`, `POST /accounts` | The roles are `crew`, `storekeeper`, `purchasing` and `admin` |
| admin | `POST`, `DELETE /accounts/:id/token` | Replaces or revokes a token. For account 1, change `ADMIN_TOKEN` instead |
| any role | `GET /plants`, `/mills`, `/orders` | Only purchasing is shown prices |
| purchasing | `POST /mills`, `/orders` | An order may give its own `tolerance_percent` |
| purchasing | `PUT /orders/:id/price` | Corrects `price_per_tonne` |
| purchasing | `GET /yields` | Each mill's pages per tonne, waste, and cost per good copy before and after credits, ranked by `good_m2_per_tonne` |
| purchasing | `GET /claims` | The deliveries that are heavy or have transit damage, each with its `amount`, `claimed`, `credited` and `status` |
| purchasing | `PUT`, `DELETE /claims/:delivery/dropped` | Gives a claim up, or takes it up again |
| purchasing | `POST /letters` | Raises a mill's claims, or just up to 1,000 `delivery_ids`, and corrects all that have fallen |
| purchasing | `POST /credits` | Records a credit note of up to 1,000 `lines`. A negative one is a refund |
| purchasing | `GET /letters`, `/credits` | Newest first, and by `mill_id`. Add `/:id` for one with its lines |

`/yields` and `/claims` choose deliveries by `plant_id`, `mill_id`, `from` and `to`, and `/claims`
also by `status`. That's the first of these that fits:

| `status` | When |
|-|-|
| `overstated` | Letters have asked for more than `amount`, so the next will correct it |
| `overpaid` | `credited` is above `claimed` |
| `dropped` | Purchasing has given it up |
| `unsent` | `amount` is above `claimed` |
| `sent` | `claimed` is above `credited` |
| `settled` | All three are equal |

A letter with no lines gets 409 `nothing_to_send`, and a reference that the mill already has for that
kind of document 409 `name_taken`. A credit note gets 409 `too_much` if it would take a claim's
`credited` below zero, or above the highest that its `claimed` has been.

The rest begin with `/plants/:plant`. Any role may read them, and only that plant's people may write.

| Who writes | Route | What it does |
|-|-|-|
| | `GET /conversion` | Takes `width_mm`, `gsm` and one of `weight_g`, `length_mm` and `pages` |
| storekeeper | `GET`, `POST /deliveries` | Up to 1,000 reels, each with `length_mm` or `sample_gsm` |
| storekeeper | `DELETE /deliveries/:id` | Removes a mistyped one, until one of its reels is mounted or has pressroom damage |
| | `GET /reels` | By `label`, `delivery_id`, `width_mm` and `in_stock` |
| | `GET /reels/:id`, `/reels/:id/entries` | A reel's account, and its history |
| either | `POST /reels/:id/damage` | Torn wrapping from `transit`, `storage` or `pressroom`, and the diameter once stripped |
| either | `DELETE /reels/:id/transit-damage` | Moves that damage to the pressroom's account |
| either | `POST /reels/:id/measurement` | Takes `diameter_mm`. A change is unexplained, unless it disproves transit damage |
| either | `POST /reels/:id/scrap` | Writes off what's left as `stub` |
| crew | `GET`, `POST /editions` | Up to 200 a night, which may give `spare_copies`. Listed by `night` and `status` |
| | `GET /editions/:id` | Its webs, each with its reels in order or its `missing_mm` |
| crew | `POST /editions/:id/close` | Cancels or stops one, and frees its reels |
| either | `GET`, `POST /nights/:night/plan` | Shows the night's plan, or assigns its reels |
| crew | `GET`, `POST /mountings` | Listed by `reel_id`, `web_id` and `on_press` |
| crew | `POST /mountings/:id/dismount` | Copies are spoiled by `startup`, `reel_change`, `web_break`, `print_fault` or `paper_fault` |
| crew | `PUT /mountings/:id/counts` | Corrects `good_copies` and `spoiled` |

## Limits

- A small slip in a diameter still passes. It's caught only if it takes a reel's copies and the paper
  left on it past its length and a tenth.
- A recount replaces both counts, so one that leaves out `spoiled` sets those to zero. It has to be made
  on each of an edition's webs.
- Once a delivery can't be removed, a claim from a mistyped receipt can only be dropped.
- Undoing a scrapping by measuring can take back true transit damage.
- A mill's ranking includes waste that we caused, such as damage in storage or the pressroom.

## What's proved, and what's only tested

**Proved.** These hold for every input to the functions that do the arithmetic and make the decisions:

- No gram of a reel appears or disappears, and each goes to the kind that was reported. A report is refused
  if it would raise a reel's copies, alone or with the paper left, past its length and a tenth.
- Weight and length convert to within a gram and a millimeter.
- An edition gets enough length for every web, from reels of the right width, or else it gets nothing. No
  paper is promised twice, and a mounted reel keeps what its own web needs.
- A delivery within its tolerance isn't heavy. A claim is for a heavy delivery's excess and for transit
  damage, and counts no other waste. It's never for more than the delivery's paper cost.
- Transit is blamed only for the first paper to leave a reel that has never been mounted. If the reel or its
  copies later show more paper than its account allows, that much is taken out of the damage.
- A letter leaves no claim asking for more than its `amount`, and a claim's status follows the table above.
  A claim's credits stay between zero and the most that was ever claimed.

Two more things are proved of every route. Grams are saved as transit damage only in a request that reported
that cause. And a claim or a cost is worked out, an order is shown with its price, or a letter, a credit note
or a drop is read, only after the caller has passed the test for purchasing.

**Checked by the database.** Whichever program writes, Postgres refuses a commit that loses a gram, assigns
paper that's too short or of the wrong width, or changes a letter or a credit note.
[src/rules_in_force.stet](src/rules_in_force.stet) has all of these rules, by subject.

**Only tested.** Finding the records that the proved functions are given, saving their answers and writing
the replies are only tested. That includes which deliveries are listed as claims. The tests compare the server
with a plain model on generated work. These are also only tested:

- Which reels an edition gets, which edition chooses first, and that it gets reels when enough are free. It
  can be called short although some other way of sharing the reels would have served it.
- Page counts, and the mills' costs and ranking.
- Who may do what, including that the test for purchasing picks the right role, and that no price, letter or
  credit gets out in any other way.
- What happens when requests race or are repeated, and when an older database is upgraded.
- That the largest requests are answered, at a plant with 30,000 reels and 200 editions a night.

`stet prove` checks the proofs, and `stet test --scripts` runs the tests.
