// Runs generated work on the server and on a plain model of one plant and of purchasing, and
// compares them after each step. The model is written from NOTES.md, and calls none of the
// program's code.
import json
import keys
import server/scenarios { Reply }
import ./scene { Site, with_server }

with scenarios
with Keys, KeyChecks = scene.test_keys()

// ## The model

// These are the measures of scene.tests' press and reels.
const cutoff_mm = 500
const stub_mm = 100_000
const core_mm = 100
const full_mm = 1_100
const wrapper_and_core_g = 20_000

data Order { id: Int, gsm: Int, tolerance_percent: Int, price: Int }
data Delivery { id: Int, order: Order }

data Reel {
  id: Int,
  delivery_id: Int,
  width_mm: Int,
  paper_g: Int,
  length_mm: Int,
  diameter_mm: Int = full_mm,
  is_opened: Bool = false,
  stripped_g: Map<Text, Int> = Map(),  // By the name of the kind.
}

fn Reel.left_of(self, whole: Int) -> Int {
  whole * (@diameter_mm.pow(2) - core_mm.pow(2)) / (full_mm.pow(2) - core_mm.pow(2))
}

fn Reel.used_g(self) -> Int {
  (@paper_g + wrapper_and_core_g) * (@paper_g - @left_of(@paper_g)) / @paper_g
}

fn Reel.usable_mm(self) -> Int {
  max(@left_of(@length_mm) - stub_mm, 0) / cutoff_mm * cutoff_mm
}

fn Reel.transit_g(self) -> Int { @stripped_g.get("transit_damage") else 0 }

fn Reel.strip(edit self, kind: Str, diameter_mm: Int) {
  before = @left_of(@paper_g)
  if kind != "transit_damage" or diameter_mm < @diameter_mm { @is_opened = true }
  @diameter_mm = diameter_mm
  @stripped_g.get_or_insert(kind, 0) += before - @left_of(@paper_g)
}

type Spoilage = startup | reel_change | web_break | print_fault | paper_fault
type Good = Int where 0 <= it <= 12
type Spoiled = Int where 0 <= it <= 700

// Good copies come in thousands, so that a web often runs exactly what it needs.
data Counts { thousands: Good, why: Spoilage, spoiled: Spoiled }

fn Counts.good(self) -> Int { @thousands * 1_000 }
fn Counts.spoiled_json(self) -> Text { json.object().put(@why.name, Int(@spoiled)).finish() }

data Mounting { id: Int, reel_id: Int, web_id: Int, counts: Counts? = none }  // None while it runs.
data Web { id: Int, edition: Int, width_mm: Int }  // `edition` is a position.

data Edition {
  id: Int,
  night: Text,
  copies: Int,
  spare: Int,
  is_planned: Bool = false,
  is_closed: Bool = false,
}

data Plant {
  site: Site,
  orders: List<Order>,
  deliveries: List<Delivery> = [],
  reels: List<Reel> = [],
  editions: List<Edition> = [],
  webs: List<Web> = [],
  mountings: List<Mounting> = [],
  labels_used: Int = 0,
}

fn Plant.running(self) -> List<Mounting> { @mountings.filter(mounting => mounting.counts is none) }
fn Plant.is_running(self, reel: Reel) -> Bool { @running().any(each => each.reel_id == reel.id) }

fn Plant.position_of(self, reel_id: Int) -> Int {
  @reels.find_where(reel => reel.id == reel_id) else panic("the plant has that reel")
}

// Whether a reel's copies and the paper left on it are within its length and a tenth, once it has
// this diameter and these counts. No reel here starts past that, so none can pass it without a
// rise.
fn Reel.has_length_for(self, diameter_mm: Int, counts: [Counts]) -> Bool {
  left_mm = Reel { ..self, diameter_mm }.left_of(@length_mm)
  (counts.sum(each => each.good() + each.spoiled) * cutoff_mm + left_mm) * 10 <= @length_mm * 11
}

// Returns the counts of a reel's mountings, but for the one with this id.
fn Plant.counts_of(self, reel: Reel, but_for: Int? = none) -> List<Counts> {
  @mountings
    .filter(each => each.reel_id == reel.id and each.id != but_for)
    .filter_map(each => each.counts)
}

fn Plant.needed_mm(self, web: Web) -> Int {
  counts = @mountings.filter(each => each.web_id == web.id).filter_map(each => each.counts)
  unprinted = @editions[web.edition].copies - counts.sum(each => each.good())
  spare = max(@editions[web.edition].spare - counts.sum(each => Int(each.spoiled)), 0)
  if unprinted > 0 { (unprinted + spare) * cutoff_mm } else { 0 }
}

fn Plant.is_printed(self, edition: Int) -> Bool {
  @webs.all(web => web.edition != edition or @needed_mm(web) == 0)
}

// Returns the web that a reel is on, and how much of the reel that web still needs.
fn Plant.set_aside(self, reel: Reel) -> (Int, Int)? {
  mounting = try @running().first_where(each => each.reel_id == reel.id)
  web = try @webs.first_where(each => each.id == mounting.web_id)
  (web.id, min(@needed_mm(web), reel.usable_mm()))
}

// An edition with a lower place chooses its reels first.
fn Plant.place_of(self, edition: Int) -> (Int, Text, Int) {
  own = @mountings.filter(
    each => @webs.any(web => web.id == each.web_id and web.edition == edition)
  )
  has_copies = own.filter_map(each => each.counts).any(each => each.good() + each.spoiled > 0)
  group = if own.any(each => each.counts is none) { 0 } else if has_copies { 1 } else { 2 }
  (group, @editions[edition].night, edition)
}

// Returns the grams of each kind that has any, and those that remain.
fn Plant.account(self, reel: Reel) -> Map<Text, Int> {
  var account = copy reel.stripped_g
  account["wrapper"] = 12_000
  account["core"] = 8_000
  account["remaining"] = reel.left_of(reel.paper_g)
  for counts in @mountings.filter(each => each.reel_id == reel.id).filter_map(each => each.counts) {
    for (kind, copies) in [("good_copies", counts.good()), (counts.why.name, Int(counts.spoiled))] {
      account.get_or_insert(kind, 0) += copies * cutoff_mm * reel.paper_g / reel.length_mm
    }
  }

  account["unexplained"] = reel.paper_g + wrapper_and_core_g - account.values().sum()
  account.retain((_, grams) => grams != 0)
  account
}

// A negative unexplained difference comes out of the reel's transit damage, while it has any.
fn Plant.take_back_transit_damage(edit self, at: Int) {
  unexplained_g = @account(@reels[at]).get("unexplained") else 0
  edit blamed_g = @reels[at].stripped_g.get("transit_damage") else return
  if unexplained_g < 0 { blamed_g = max(blamed_g + unexplained_g, 0) }
}

// Returns the delivery's id, its excess, its damage and the cents that the mill owes.
fn Plant.claim_on(self, delivery: Delivery) -> List<Int>? {
  reels = @reels.filter(reel => reel.delivery_id == delivery.id)
  Order { gsm, tolerance_percent, price, .. } = delivery.order
  paper_g = reels.sum(reel => reel.paper_g)
  transit_g = reels.sum(reel => reel.transit_g())
  if paper_g <= weight_at(reels, gsm, 100 + tolerance_percent) {
    if transit_g == 0 { return none }
    return some([delivery.id, 0, transit_g, transit_g * price / 10_000])
  }

  ordered_g = weight_at(reels, gsm, 100)
  damaged_g = reels.sum(reel => reel.transit_g() * weight_at([reel], gsm, 100) / reel.paper_g)
  some([
    delivery.id,
    paper_g - ordered_g,
    damaged_g,
    (paper_g - ordered_g + damaged_g) * price / 10_000,
  ])
}

fn weight_at(reels: [Reel], gsm: Int, percent: Int) -> Int {
  reels.sum(reel => (reel.length_mm * reel.width_mm * gsm * percent).ceil_div(100_000_000))
}

// ## The work

// Chooses among the things that there are, going round if there are fewer.
type Pick = Int where 0 <= it <= 7

type Gsm = Int where 44 <= it <= 50
type Diameter = Int where 1 <= it <= 11  // In hundreds of millimeters.
type Cause = transit | storage | pressroom

data Arrival { is_narrow: Bool, is_short: Bool, gsm: Gsm }

table Format     | pages: Int {
  one_narrow_web | 4
  one_full_web   | 8
  two_widths     | 12
  two_full_webs  | 16
}

table Night | date: Str {
  monday    | "2027-03-01"
  tuesday   | "2027-03-02"
}

type Action =
  | deliver(order: Pick, first: Arrival, second: Arrival)
  | remove_delivery(Pick)
  | strip(reel: Pick, cause: Cause, diameter: Diameter)
  | withdraw_transit_damage(Pick)
  | measure(reel: Pick, diameter: Diameter)
  | scrap(Pick)
  | schedule(night: Night, format: Format, thousands: Pick, spare: Spoiled)
  | plan(Night)
  | close(Pick)
  | mount(reel: Pick, web: Pick)
  | dismount(mounting: Pick, diameter: Diameter, counts: Counts)
  | print(reel: Pick, web: Pick, diameter: Diameter, counts: Counts)
  | print_and_reload(Pick)
  | tear_and_print(reel: Pick, torn_to: Diameter, diameter: Diameter, counts: Counts)
  | recount(mounting: Pick, counts: Counts)

// Expects the server to accept just what the model allows, and returns whether it did.
fn accepted(reply: Reply, is_allowed: Bool) -> Bool {
  expect reply.status() < 500 and (reply.status() < 300) == is_allowed
  is_allowed
}

fn Plant.act(edit self, action: Action) {
  match action {
    :deliver(order, first, second) => @deliver(@orders[order % @orders.size], [first, second])
    :remove_delivery(pick) => if @deliveries.size > 1 { @remove_delivery(pick % @deliveries.size) }
    :strip(pick, cause, diameter) => @strip(pick % @reels.size, cause, diameter * 100)
    :withdraw_transit_damage(pick) => @withdraw_transit_damage(pick % @reels.size)
    :measure(pick, diameter) => @measure(pick % @reels.size, diameter * 100)
    :scrap(pick) => @scrap(pick % @reels.size)
    :schedule(night, format, thousands, spare) =>
      @schedule(night, format, 1_000 + thousands * 4_000, spare)
    :plan(night) => @plan(night)
    :close(pick) => @close(pick % @editions.size)
    :mount(reel, web) => @mount(reel % @reels.size, @webs[web % @webs.size])
    :dismount(pick, diameter, counts) => if not @mountings.is_empty() {
      @dismount(@mountings.size - 1 - pick % @mountings.size, diameter * 100, counts)
    }
    :print(reel, web, diameter, counts) => {
      @act(:mount(reel, web))
      @act(:dismount(0, diameter, counts))
    }
    :print_and_reload(pick) => @print_and_reload(pick % @reels.size)
    :tear_and_print(pick, torn_to, diameter, counts) => {
      // Webs 0 and 1 are the first edition's, which has one of each width.
      web = if @reels[pick % @reels.size].width_mm == 800 { 1 } else { 0 }
      @act(:strip(pick, :transit, torn_to))
      @act(:print(pick, web, diameter, counts))
    }
    :recount(pick, counts) => if not @mountings.is_empty() {
      @recount(pick % @mountings.size, counts)
    }
  }
}

fn Plant.deliver(edit self, order: Order, arrivals: [Arrival]) {
  var reels = List<Reel>(), sent = List<scene.SentReel>()
  for arrival in arrivals {
    width_mm = if arrival.is_narrow { 800 } else { 1_600 }
    length_mm = if arrival.is_short { 5_000_333 } else { 19_999_777 }
    paper_g = width_mm * length_mm * arrival.gsm / 1_000_000
    @labels_used += 1
    sent.push(scene.reel("{@labels_used}", width_mm, arrival.gsm, length_mm))
    reels.push(Reel { id: 0, delivery_id: 0, width_mm, paper_g, length_mm })
  }

  reply = @site.deliver(sent, order.id)
  @deliveries.push(Delivery { id: reply.int_at("id"), order })
  for at, reel in reels {
    @reels.push(Reel { ..reel, id: reply.int_at("reels.{at}.id"), delivery_id: reply.int_at("id") })
  }
}

fn Plant.remove_delivery(edit self, at: Int) {
  id = @deliveries[at].id
  is_unused = @mountings.all(each => @reels[@position_of(each.reel_id)].delivery_id != id)
    and @reels.all(reel => reel.delivery_id != id or not reel.stripped_g.has("pressroom_damage"))
  if not accepted(@site.remove_delivery(id), is_unused) { return }
  @deliveries.retain(delivery => delivery.id != id)
  @reels.retain(reel => reel.delivery_id != id)
}

fn Plant.strip(edit self, at: Int, cause: Cause, diameter_mm: Int) {
  reel = @reels[at]
  is_allowed = not @is_running(reel)
    and diameter_mm <= reel.diameter_mm
    and not (cause is :transit and reel.is_opened)
  if not accepted(@site.strip(reel.id, cause.name, diameter_mm), is_allowed) { return }
  @reels[at].strip("{cause.name}_damage", diameter_mm)
}

fn Plant.withdraw_transit_damage(edit self, at: Int) {
  grams = @reels[at].stripped_g.swap_remove("transit_damage") else 0
  reply = @site.withdraw_transit_damage(@reels[at].id)
  if not accepted(reply, grams > 0) { return }
  @reels[at].stripped_g.get_or_insert("pressroom_damage", 0) += grams
}

fn Plant.measure(edit self, at: Int, diameter_mm: Int) {
  reel = @reels[at]
  is_allowed = not @is_running(reel) and reel.has_length_for(diameter_mm, @counts_of(reel))
  if not accepted(@site.measure(reel.id, diameter_mm), is_allowed) { return }
  if diameter_mm < full_mm { @reels[at].is_opened = true }
  @reels[at].diameter_mm = diameter_mm
  @take_back_transit_damage(at)
}

fn Plant.scrap(edit self, at: Int) {
  reply = @site.keeper.post("{@site.path}/reels/{@reels[at].id}/scrap", "")
  if accepted(reply, not @is_running(@reels[at])) { @reels[at].strip("stub", core_mm) }
}

fn Plant.schedule(edit self, night: Night, format: Format, copies: Int, spare: Int) {
  edition = @editions.size
  reply = @site.schedule("district {edition}", format.pages, copies, night.date, spare)
  @editions.push(Edition { id: reply.int_at("id"), night: night.date, copies, spare })
  for at in 0..format.pages.ceil_div(8) {
    width_mm = min(format.pages - at * 8, 8) * 200
    @webs.push(Web { id: reply.int_at("webs.{at}.id"), edition, width_mm })
  }
}

fn Plant.plan(edit self, night: Night) {
  expect @site.plan(night.date).status() == 200
  for edit edition in @editions {
    if edition.night == night.date { edition.is_planned = true }
  }
}

fn Plant.close(edit self, at: Int) {
  is_idle = @webs.all(web => web.edition != at or @running().all(each => each.web_id != web.id))
  if accepted(@site.close(@editions[at].id), is_idle) { @editions[at].is_closed = true }
}

fn Plant.mount(edit self, at: Int, web: Web) {
  reel = @reels[at]
  reply = @site.mount(reel.id, web.id)
  is_allowed = reel.width_mm == web.width_mm
    and reel.diameter_mm > core_mm
    and not @editions[web.edition].is_closed
    and @running().all(each => each.reel_id != reel.id and each.web_id != web.id)
  if not accepted(reply, is_allowed) { return }
  @mountings.push(Mounting { id: reply.int_at("id"), reel_id: reel.id, web_id: web.id })
  @reels[at].is_opened = true
  @editions[web.edition].is_planned = true
}

fn Plant.dismount(edit self, at: Int, diameter_mm: Int, counts: Counts) {
  reel = @position_of(@mountings[at].reel_id)
  reply = @site.dismount(@mountings[at].id, diameter_mm, counts.good(), counts.spoiled_json())
  is_allowed = @mountings[at].counts is none
    and @reels[reel].has_length_for(diameter_mm, @counts_of(@reels[reel]) + [counts])
  if not accepted(reply, is_allowed) { return }
  @mountings[at].counts = counts
  @reels[reel].diameter_mm = diameter_mm
  @take_back_transit_damage(reel)
}

// Prints all of a small edition, and leaves its reel on the press. The other actions seldom do.
fn Plant.print_and_reload(edit self, at: Int) {
  format: Format = if @reels[at].width_mm == 800 { :one_narrow_web } else { :one_full_web }
  @schedule(:monday, format, copies: 1_000, spare: 0)
  web = @webs[@webs.size - 1]
  @mount(at, web)
  @act(:dismount(0, 10, Counts { thousands: 1, why: :startup, spoiled: 0 }))
  @mount(at, web)
}

fn Plant.recount(edit self, at: Int, counts: Counts) {
  reel = @position_of(@mountings[at].reel_id)
  reply = @site.recount(@mountings[at].id, counts.good(), counts.spoiled_json())
  others = @counts_of(@reels[reel], but_for: @mountings[at].id)
  is_allowed = @mountings[at].counts is not none
    and @reels[reel].has_length_for(@reels[reel].diameter_mm, others + [counts])
  if not accepted(reply, is_allowed) { return }
  @mountings[at].counts = counts
  @take_back_transit_damage(reel)
}

// ## Comparing

fn account_in(shown: json.Node) -> Map<Text, Int> {
  var account = shown.at("account_g").decode<Map<Text, Int>>()
  account.retain((_, grams) => grams != 0)
  account
}

fn Plant.compare_accounts(self) {
  for reel in @reels {
    shown = json.parse(@site.show_reel(reel.id).body)
    expect account_in(shown.root()) == @account(reel)
    expect shown.at("remaining_mm").int() == reel.left_of(reel.length_mm)
    expect shown.at("is_unopened").bool() == not reel.is_opened
  }
}

fn Plant.compare_claims(self) {
  claims = @site.buyer.get("/claims")
  shown = List.filled_by(claims.int_at("items.size"), at => {
    figures =
      ["delivery_id", "overweight_g", "damaged_g"].map(name => claims.int_at("items.{at}.{name}"))
    figures
      + [claims.json_at("items.{at}.amount").replace(".", "").to_int() else panic("it's money")]
  })

  expect shown == @deliveries.reversed().filter_map(delivery => @claim_on(delivery))
}

// Each order is from its own mill, and has that mill's id.
fn Plant.compare_yields(self) {
  mills = json.parse(@site.buyer.get("/yields").body)
  expect mills.at("mills").items().count() == Set.of(@deliveries.map(each => each.order.id)).size
  for mill in mills.at("mills").items() {
    mill_id = mill.at("mill_id").int()
    reels = @reels.filter(reel => {
      @deliveries.any(each => each.id == reel.delivery_id and each.order.id == mill_id)
    })

    var used_g = 0, good_pages = 0, good_mm2 = 0, account = Map<Text, Int>()
    for reel in reels {
      used_g += reel.used_g()
      runs = @mountings.filter(each => each.reel_id == reel.id).filter_map(each => each.counts)
      good_pages += runs.sum(counts => counts.good()) * reel.width_mm / 200
      good_mm2 += runs.sum(counts => counts.good()) * reel.width_mm * cutoff_mm
      for kind, grams in @account(reel) { account.get_or_insert(kind, 0) += grams }
    }

    account.retain((_, grams) => grams != 0)
    expect mill.at("used_g").int() == used_g and mill.at("good_pages").int() == good_pages
    expect mill.at("good_m2_per_tonne").opt_int()
      == if used_g == 0 { none } else { good_mm2.mul_div(1, used_g, :half_even) }
    expect account_in(mill) == account
  }
}

data ShownShare is json.Json { id: Int, length_mm: Int }
data ShownWeb is json.Json { id: Int, needed_mm: Int, missing_mm: Int, reels: List<ShownShare> }
data ShownEdition is json.Json { status: Text, webs: List<ShownWeb> }

// The model doesn't choose reels. It checks that the server's choice keeps the rules.
fn Plant.compare_plan(self) {
  shown = @editions.map(edition => json.decode<ShownEdition>(@site.show_edition(edition.id).body))
  shown_webs = shown.flat_map(edition => edition.webs)
  for reel in @reels {
    expect drawn_mm(shown_webs, reel) <= reel.usable_mm()

    // A mounted reel is promised to other webs only for what its own won't need.
    (web_id, own_mm) = @set_aside(reel) else continue
    expect drawn_mm(shown_webs.filter(web => web.id != web_id), reel) + own_mm <= reel.usable_mm()
  }

  for at, edition in @editions {
    webs = @webs.filter(web => web.edition == at)
    status = shown[at].status
    if edition.is_closed {
      expect status == "closed"
    } else if @is_printed(at) {
      expect status == "printed"
    } else if not edition.is_planned {
      expect status == "scheduled"
    } else {
      expect status == "assigned" or status == "short"
    }

    reel_ids = shown[at].webs.flat_map(web => web.reels.map(share => share.id))
    expect Set.of(reel_ids).size == reel_ids.size
    expect shown[at].webs.any(web => web.missing_mm > 0) == (status == "short")
    for position, web in webs {
      @compare_web(web, shown[at].webs[position], status == "assigned")
    }

    // Webs of different widths don't compete, so nothing excuses leaving them short.
    if status == "short" and Set.of(webs.map(web => web.width_mm)).size == webs.size {
      expect shown[at].webs.map(web => web.missing_mm)
        == webs.map(web => max(@needed_mm(web) - @left_for(web, shown), 0))
    }
  }
}

fn drawn_mm(webs: [ShownWeb], reel: Reel) -> Int {
  webs.flat_map(web => web.reels).filter(share => share.id == reel.id).sum(share => share.length_mm)
}

// The length that's left for a web by the editions ahead of its own, and by the other webs that
// have a reel mounted.
fn Plant.left_for(self, web: Web, shown: [ShownEdition]) -> Int {
  var ahead = List<ShownWeb>()
  for at, edition in shown {
    if @place_of(at) < @place_of(web.edition) { ahead += edition.webs }
  }

  @reels.filter(reel => reel.width_mm == web.width_mm).sum(reel => {
    taken_mm = if @set_aside(reel) is some((holder, own_mm)) and holder != web.id {
      own_mm + drawn_mm(ahead.filter(each => each.id != holder), reel)
    } else {
      drawn_mm(ahead, reel)
    }

    reel.usable_mm() - taken_mm
  })
}

fn Plant.compare_web(self, web: Web, shown: ShownWeb, is_assigned: Bool) {
  needed_mm = if is_assigned { @needed_mm(web) } else { 0 }
  expect shown.id == web.id and shown.needed_mm == @needed_mm(web)
  expect shown.reels.sum(share => share.length_mm) == needed_mm
  expect shown.reels.all(share => @reels[@position_of(share.id)].width_mm == web.width_mm)

  // It runs its mounted reel first, for as long as that lasts.
  mounting = @running().first_where(each => each.web_id == web.id) else return
  length_mm = min(needed_mm, @reels[@position_of(mounting.reel_id)].usable_mm())
  if length_mm > 0 {
    expect shown.reels[0] == ShownShare { id: mounting.reel_id, length_mm }
  }
}

const opening: List<Action> = [
  :deliver(
    0,
    Arrival { is_narrow: false, is_short: false, gsm: 48 },
    Arrival { is_narrow: true, is_short: false, gsm: 46 },
  ),
  :deliver(
    1,
    Arrival { is_narrow: false, is_short: true, gsm: 47 },
    Arrival { is_narrow: false, is_short: false, gsm: 48 },
  ),
  :schedule(:monday, :two_widths, 1, 300),
  :schedule(:monday, :two_full_webs, 2, 0),
  :schedule(:tuesday, :one_full_web, 0, 500),
  :plan(:monday),
]

fn open_plant() -> Plant {
  site = scene.add_site()
  other_id = scene.add_order(site.buyer, "Lake", 555, gsm: 47, tolerance_percent: 0)
  orders = [
    Order { id: site.order_id, gsm: 45, tolerance_percent: 2, price: 600 },
    Order { id: other_id, gsm: 47, tolerance_percent: 0, price: 555 },
  ]

  var plant = Plant { site, orders }
  for action in opening { plant.act(action) }
  plant
}

type Actions = List<Action> where 20 <= it.size <= 30

test "the server agrees with a plain model of a plant" (actions: Actions) {
  set_time_limit(5m)
  with_server(() => {
    var plant = open_plant()
    for action in actions {
      plant.act(action)
      plant.compare_plan()
      plant.compare_claims()
    }

    // A wrong entry stays wrong, so once is enough for these.
    plant.compare_accounts()
    plant.compare_yields()
  })
}

// ## Purchasing

// Amounts are in cents. Each order is from its own mill, and has that mill's id.
data Claim { id: Int, mill_id: Int, damaged_g: Int, amount: Int, is_removed: Bool = false }
data Line { figures: Claim, change: Int }

data Office {
  plant: Plant,
  lines: List<Line> = [],  // Those of all letters, from the first.
  credits: List<(Int, Int)> = [],
  dropped: List<Int> = [],
  documents: List<(Text, Text)> = [],  // Each one's path, and the reply that recorded it.
}

type Money = Decimal(2)

fn money(cents: Int) -> Text { Money.units(cents).text() }

// In order of delivery.
fn Office.claims(self) -> List<Claim> {
  var claims = Map<Int, Claim>()
  for line in @lines {
    claims[line.figures.id] = Claim { ..line.figures, amount: 0, is_removed: true }
  }

  for delivery in @plant.deliveries {
    (id, mill_id) = (delivery.id, delivery.order.id)
    if @plant.claim_on(delivery) is some([_, _, damaged_g, amount]) {
      claims[id] = Claim { id, mill_id, damaged_g, amount }
    } else if claims.has(id) {
      claims[id] = Claim { id, mill_id, damaged_g: 0, amount: 0 }
    }
  }

  claims.values().sorted_by(each => each.id)
}

fn claimed_in(lines: [Line], id: Int) -> Int {
  lines.filter(line => line.figures.id == id).sum(line => line.change)
}

fn Office.credited(self, id: Int) -> Int {
  @credits.filter(each => each.0 == id).sum(each => each.1)
}

fn Office.status(self, of: Claim) -> Str {
  (claimed, credited) = (claimed_in(@lines, of.id), @credited(of.id))
  if claimed > of.amount { return "overstated" }
  if credited > claimed { return "overpaid" }
  if @dropped.has(of.id) { return "dropped" }
  if of.amount > claimed { return "unsent" }
  if claimed > credited { "sent" } else { "settled" }
}

type PriceChoice = Int where 0 <= it <= 3
type Payment = all_that_fits | a_cent_more | a_third | full_refund | a_cent_less

type Step =
  | deliver(order: Pick, first: Arrival)
  | deliver_crushed(order: Pick, diameter: Diameter)
  | withdraw_latest_damage
  | remove_delivery(Pick)
  | tear(reel: Pick, diameter: Diameter)
  | measure(reel: Pick, diameter: Diameter)
  | withdraw_transit_damage(Pick)
  | set_price(order: Pick, price: PriceChoice)
  | send_all(order: Pick)
  | send_some(order: Pick, named: Pick?)
  | credit(Pick, Payment)
  | set_dropped(Pick, Bool)

fn Office.act(edit self, step: Step) {
  claims = @claims()
  match step {
    :deliver(order, first) =>
      @plant.act(:deliver(order, first, Arrival { is_narrow: false, is_short: false, gsm: 48 }))
    :deliver_crushed(order, diameter) => {
      // It's true to the first order, and light for the second. The other steps seldom make a claim
      // for damage alone, or take all of one back.
      arrival = Arrival { is_narrow: false, is_short: false, gsm: 45 }
      @plant.act(:deliver(order, arrival, arrival))
      @plant.strip(@plant.reels.size - 1, :transit, diameter * 100)
    }
    :withdraw_latest_damage => {
      at = @plant.reels.find_last_where(reel => reel.stripped_g.has("transit_damage")) else return
      @plant.withdraw_transit_damage(at)
    }
    :remove_delivery(pick) => @plant.act(:remove_delivery(pick))
    :tear(pick, diameter) => @plant.act(:strip(pick, :transit, diameter))
    :measure(pick, diameter) => @plant.act(:measure(pick, diameter))
    :withdraw_transit_damage(pick) => @plant.act(:withdraw_transit_damage(pick))
    :set_price(order, choice) => @set_price(order % 2, [0, 333, 600, 901][choice])
    :send_all(order) => @send(order % 2 + 1, none)
    :send_some(order, named) => {
      own = claims.filter(each => each.mill_id == order % 2 + 1).map(each => each.id)
      ids: List<Int> = if named is some(pick) and own.get(pick % 3) is some(id) { [id] } else { [] }
      @send(order % 2 + 1, ids)
    }
    :credit(pick, payment) => if not claims.is_empty() {
      @credit(claims[pick % claims.size], payment)
    }
    :set_dropped(pick, is_dropped) => {
      (site, id) = (copy @plant.site, pick % 4 + 1)
      reply = if is_dropped { site.drop_claim(id) } else { site.undo_drop(id) }
      if not accepted(reply, claims.any(each => each.id == id)) { return }
      @dropped.retain(other => other != id)
      if is_dropped { @dropped.push(id) }
    }
  }
}

fn Office.set_price(edit self, at: Int, price: Int) {
  id = @plant.orders[at].id
  expect @plant.site.set_price(price, id).status() == 204
  @plant.orders[at].price = price
  for edit delivery in @plant.deliveries {
    if delivery.order.id == id { delivery.order.price = price }
  }
}

fn Office.send(edit self, mill_id: Int, named: List<Int>?) {
  own = @claims().filter(each => each.mill_id == mill_id)
  var lines =
    own.map(each => Line { figures: each, change: each.amount - claimed_in(@lines, each.id) })
  lines.retain(line => {
    is_wanted = not @dropped.has(line.figures.id) and (named?.has(line.figures.id) else true)
    line.change < 0 or (line.change > 0 and is_wanted)
  })

  reply = @plant.site.send_letter("{@documents.size}", named, mill_id)
  if not accepted(reply, not lines.is_empty()) { return }
  expect scene.changes(reply) == lines.map(line => "{line.figures.id} {money(line.change)}")
  expect reply.json_at("total") == money(lines.sum(line => line.change))
  @lines += lines
  @documents.push(("/letters/{reply.int_at("id")}", reply.body))

  // No paper is claimed twice.
  expect own.all(each => claimed_in(@lines, each.id) <= each.amount)
}

fn Office.credit(edit self, on: Claim, payment: Payment) {
  history = List.filled_by(@lines.size + 1, count => claimed_in(@lines[..count], on.id))
  (highest, credited) = (history.max() else 0, @credited(on.id))
  cents = match payment {
    :all_that_fits => highest - credited
    :a_cent_more => highest - credited + 1
    :a_third => highest / 3
    :full_refund => -credited
    :a_cent_less => -credited - 1
  }

  reply = @plant.site.credit("{@documents.size}", [(on.id, money(cents))], on.mill_id)
  if not accepted(reply, cents != 0 and 0 <= credited + cents <= highest) { return }
  @credits.push((on.id, cents))
  @documents.push(("/credits/{reply.int_at("id")}", reply.body))
}

fn Office.compare_claims(self) {
  fields = ["delivery_id", "damaged_g", "removed", "amount", "claimed", "credited", "status"]
  expected = @claims().reversed().map(each => {
    sums = [each.amount, claimed_in(@lines, each.id), @credited(each.id)].map(cents => money(cents))
    "{each.id} {each.damaged_g} {each.is_removed} {sums.join(" ")} {@status(each)}"
  })

  expect @plant.site.claims(fields) == expected
}

fn Office.compare_net_costs(self) {
  for shown in scene.columns(@plant.site.buyer.get("/yields"), "mills", [
    "mill_id", "cost", "net_cost",
  ]) {
    [mill_id, cost, net_cost] = shown.replace(".", "").words().filter_map(word => word.to_int())
      else panic("those are numbers")
    var lowered = 0
    for each in @claims().filter(each => each.mill_id == mill_id and not each.is_removed) {
      reels = @plant.reels.filter(reel => reel.delivery_id == each.id)
      billed_g = reels.sum(reel => reel.paper_g + wrapper_and_core_g)
      lowered += min(@credited(each.id), each.amount) * reels.sum(reel => reel.used_g()) / billed_g
    }

    expect net_cost == cost - lowered and net_cost >= 0
  }
}

type Steps = List<Step> where 20 <= it.size <= 30

test "the server agrees with a plain model of letters, credits and drops" (steps: Steps) {
  set_time_limit(5m)
  with_server(() => {
    var office = Office { plant: open_plant() }
    for step in [Step.send_all(0), Step.credit(0, :a_third)] + steps {
      office.act(step)
      office.compare_claims()
      office.compare_net_costs()
    }

    for (path, body) in office.documents { expect office.plant.site.buyer.get(path).body == body }
  })
}
