// Compares the server with a slow model, which shares none of its code and works everything out
// from the whole history. The server gets that history shuffled, in batches, and with repeats.
import json { Json }
import keys
import random { Rng }
import time { Date }
import server/scenarios
import ./shop { Part, Receipt, Return, admin, load, morning, new_year, stored, utc }

with scenarios
with Keys, keys.KeyChecks = shop.test_keys()

const types: List<Text> = ["belt", "coolant", "gasket", "hose", "pump", "towel", "wiper"]
const branches: List<Text> = ["east", "north", "south"]

// ## The model

data Store {
  parts: Map<Text, Part> = Map(),
  fits: Map<(Text, Text), Bool> = Map(),  // The last word on a SKU and a vehicle.
  receipts: List<Receipt> = [],
  returns: List<Return> = [],
  mutes: List<shop.Mute> = [],  // All that were sent, in order.
}

fn Store.units(self, lines: [shop.Line], part_type: Str) -> Int {
  lines.filter(line => @parts[line.sku].part_type == part_type).sum(line => line.quantity)
}

fn Store.kept(self, receipt: Receipt, part_type: Str) -> Bool {
  refunds = @returns.filter(refund => refund.receipt == receipt.id)
  @units(receipt.lines, part_type) > refunds.sum(refund => @units(refund.lines, part_type))
}

fn distinct(codes: [Text]) -> List<Text> { Set.of(codes).keys().sorted() }

fn Store.types_on(self, receipt: Receipt) -> List<Text> {
  receipt.lines.map(line => @parts[line.sku].part_type)
}

fn Store.kept_types(self, group: [Receipt]) -> List<Text> {
  distinct(group.flat_map(receipt => @types_on(receipt).filter(each => @kept(receipt, each))))
}

fn vehicle_of(group: [Receipt]) -> Text? {
  (try group.first_where(each => each.vehicle is not none)).vehicle
}

fn group_to_join(groups: [List<Receipt>], receipt: Receipt) -> Int? {
  if receipt.customer is none { return none }
  open = List.filled_by(groups.size, i => i).filter(i => {
    groups[i][0].customer == receipt.customer and receipt.sold_at <= groups[i][0].sold_at + 72h
  })

  for i in open {
    if vehicle_of(groups[i]) == receipt.vehicle { return i }
  }

  [only] = open else return none
  if receipt.vehicle is none or vehicle_of(groups[only]) is none { only } else { none }
}

// The receipts of each job, apart from stock orders.
fn Store.groups(self) -> List<List<Receipt>> {
  var groups = List<List<Receipt>>()
  for receipt in in_order(@receipts) {
    if @kept_types([receipt]).size is not 1..=50 { continue }
    if group_to_join(groups, receipt) is some(i) {
      groups[i].push(receipt)
    } else {
      groups.push([receipt])
    }
  }

  groups
}

fn Store.orders(self) -> List<Receipt> { @receipts.filter(each => @kept_types([each]).size > 50) }

fn Store.is_repair(self, group: [Receipt]) -> Bool {
  @kept_types(group).size <= 50 and group.filter(each => each.vehicle is none).size < 4
}

fn Store.repairs(self) -> List<List<Receipt>> { @groups().filter(group => @is_repair(group)) }

fn in_order(receipts: [Receipt]) -> List<Receipt> {
  receipts.sorted_by(each => (each.sold_at, each.id[..]))
}

fn Store.replacement(self, receipt: Receipt) -> Receipt? {
  if receipt.customer is none or not @kept_types([receipt]).is_empty() { return none }
  possible = @receipts.filter(other => {
    other.customer == receipt.customer
      and receipt.sold_at <= other.sold_at <= receipt.sold_at + 72h
      and other.vehicle == receipt.vehicle
      and @types_on(receipt).any(part_type => @kept(other, part_type))
  })

  in_order(possible).first()
}

// The trip of each of a job's types.
fn Store.trips(self, group: [Receipt]) -> Map<Text, Int> {
  returned: Set<Text> = Set.of(@returns.map(refund => refund.receipt))
  exchanged = @receipts.filter(each => {
    each.customer == group[0].customer
      and returned.has(each.id)
      and @replacement(each) is some(replacement)
      and group.has(replacement)
  })

  visits = in_order(group + exchanged)
  Map.of(@kept_types(group), part_type => (part_type, @trip_of(visits, part_type)))
}

fn Store.trip_of(self, group: [Receipt], part_type: Str) -> Int {
  first =
    group.find_where(receipt => @units(receipt.lines, part_type) > 0) else panic("it was bought")
  1 + List.filled_by(first, i => group[i + 1].sold_at - group[i].sold_at).count(gap => gap > 30m)
}

fn Store.jobs(self) -> List<Map<Text, Int>> { @repairs().map(group => @trips(group)) }

// The jobs with both types, and those in which the second came later.
fn shared(jobs: [Map<Text, Int>], one: Str, other: Str) -> (Int, Int) {
  both = jobs.filter(job => job.has(one) and job.has(other))
  (both.size, both.count(job => job[other] > job[one]))
}

fn pair_counts(jobs: [Map<Text, Int>]) -> Text {
  sold = distinct(jobs.flat_map(job => job.keys()))
  sold
    .flat_map(one => sold.filter_map(other => {
      (together, later) = shared(jobs, one, other)
      alone = jobs.count(job => job.size == 1 and job.has(one) and job.has(other))
      if together > 0 { some("{one} {other} {together} {later} {alone}") } else { none }
    }))
    .join(", ")
}

// The jobs with both types, with only the first, with only the second, and with neither.
fn cells(jobs: [Map<Text, Int>], one: Str, other: Str) -> (Int, Int, Int, Int) {
  a = shared(jobs, one, other).0
  (b, c) = (jobs.count(job => job.has(one)) - a, jobs.count(job => job.has(other)) - a)
  (a, b, c, jobs.size - a - b - c)
}

fn stands_out(jobs: [Map<Text, Int>], one: Str, other: Str) -> Bool {
  (a, b, c, d) = cells(jobs, one, other)
  a * d > b * c
    and a * (c + d) >= 2 * c * (a + b)
    and jobs.size * (a * d - b * c).pow(2) >= 16 * (a + b) * (c + d) * (a + c) * (b + d)
}

fn is_linked(jobs: [Map<Text, Int>], one: Str, other: Str) -> Bool {
  larger = jobs.filter(job => job.size > 1)
  (a, only_one, only_other, _) = cells(larger, one, other)
  a >= 5
    and stands_out(jobs, one, other)
    and (stands_out(larger, one, other) or (only_other == 0 and a > only_one))
}

fn Store.is_in_force(self, because_of: Str, part_type: Text?) -> Bool {
  last = @mutes.last_where(each => each.because_of == because_of and each.part_type == part_type)
  last?.muted else false
}

fn Store.calls_for(self, jobs: [Map<Text, Int>], one: Str, other: Str) -> Bool {
  is_linked(jobs, one, other) and not @is_in_force(one, other) and not @is_in_force(one, none)
}

// Zero unless the first type calls for the second.
fn Store.score(self, jobs: [Map<Text, Int>], one: Str, other: Str) -> Int {
  (a, b, _, _) = cells(jobs, one, other)
  if @calls_for(jobs, one, other) {
    1000 * (a + 2 * shared(jobs, one, other).1) / (a + b)
  } else {
    0
  }
}

data Offer is Json { sku: Text, last_bought: Text? = none }
data Reminder is Json { part_type: Text, because_of: Text, score: Int, parts: List<Offer> }

fn Store.is_known_to_fit(self, part: Part, vehicle: Text?) -> Bool {
  match vehicle {
    some(code) => @fits.get((part.sku, code)) else part.is_universal
    none => part.is_universal and @fits.all((key, fits) => key.0 != part.sku or fits)
  }
}

fn Store.offers(self, part_type: Str, vehicle: Text?) -> List<Offer> {
  @parts.values()
    .filter(part => part.part_type == part_type and @is_known_to_fit(part, vehicle))
    .sorted_by(part => part.sku[..])
    .map(part => Offer { sku: part.sku })
}

fn Store.kept_units(self, receipt: Receipt, sku: Str) -> Int {
  given_back =
    @returns.filter(refund => refund.receipt == receipt.id).flat_map(refund => refund.lines)
  receipt.lines.filter(line => line.sku == sku).sum(line => line.quantity)
    - given_back.filter(line => line.sku == sku).sum(line => line.quantity)
}

fn Store.last_bought(self, part_type: Str, sale: Receipt) -> Offer? {
  if sale.customer is none or sale.vehicle is none { return none }
  var bought = List<(Moment, Text)>()
  for receipt in @receipts {
    if receipt.customer != sale.customer or receipt.vehicle != sale.vehicle { continue }
    if receipt.sold_at > sale.sold_at { continue }
    for line in receipt.lines {
      if @parts[line.sku].part_type == part_type and @kept_units(receipt, line.sku) > 0 {
        bought.push((receipt.sold_at, line.sku))
      }
    }
  }

  (sold_at, sku) = try bought.min_by(each => (-each.0.micros(), each.1[..]))
  Offer { sku, last_bought: "{sold_at}".first_bytes(10) }
}

fn Store.listed(self, part_type: Str, sale: Receipt) -> List<Offer> {
  var offers = @offers(part_type, sale.vehicle)
  if @last_bought(part_type, sale) is some(last)
      and offers.find_where(offer => offer.sku == last.sku) is some(place) {
    _ = offers.remove(place)
    offers.insert(0, last)
  }

  offers.first_items(10)
}

// The types in a sale, and those of the repair that it would join.
fn Store.basket(self, sale: Receipt) -> List<Text> {
  own = @receipts.filter(each => each.customer == sale.customer and each.sold_at <= sale.sold_at)
  groups = Store { ..self, receipts: own }.groups()
  joined = group_to_join(groups, sale) else return @kept_types([sale])
  if not @is_repair(groups[joined]) { return @kept_types([sale]) }
  @kept_types(groups[joined] + [sale])
}

// A tie goes to the type with more comebacks, and then to the first by code.
fn Store.reminders(self, jobs: [Map<Text, Int>], sale: Receipt) -> List<Reminder> {
  basket = @basket(sale)
  var scored = List<(Int, Reminder)>()
  for other in types.filter(each => not basket.has(each)) {
    one = basket.sorted_by(each => (-@score(jobs, each, other), -shared(jobs, each, other).1))[0]
    reminder = Reminder {
      part_type: other,
      because_of: one,
      score: @score(jobs, one, other),
      parts: @listed(other, sale),
    }

    if reminder.score >= 100 and not reminder.parts.is_empty() {
      scored.push((shared(jobs, one, other).1, reminder))
    }
  }

  scored.sort_by(each => (-each.1.score, -each.0))
  scored.first_items(3).map(each => each.1)
}

data JobPart is Json { part_type: Text, trip: Int }

data JobView is Json {
  branch: Text,
  vehicle: Text?,
  started_at: Moment,
  is_repair: Bool,
  receipts: List<Text>,
  parts: List<JobPart>,
}

fn Store.view(self, group: [Receipt]) -> JobView {
  JobView {
    branch: group[0].branch,
    vehicle: vehicle_of(group),
    started_at: group[0].sold_at,
    is_repair: @is_repair(group),
    receipts: group.map(receipt => receipt.id),
    parts: @trips(group)
      .map((part_type, trip) => JobPart { part_type, trip })
      .sorted_by(part => part.trip),
  }
}

data Cause is Json { part_type: Text, forgotten: Int, receipts: List<Text> }
data Elsewhere is Json { forgotten: Int, jobs: Int }

data Forgotten is Json {
  part_type: Text,
  forgotten: Int,
  jobs: Int,
  after: List<Cause>,
  elsewhere: Elsewhere,
  excess: Int,
}

data BranchReport is Json { branch: Text, parts: List<Forgotten> }
data Question { branch: Text?, from: Date?, to: Date?, limit: Size, order: Text = "forgotten" }

// A type in a repair. If it was forgotten, `cause` is the type that it's put down to.
data Purchase { first_receipt: Receipt, part_type: Text, cause: Text? }

fn Store.purchases(self) -> List<Purchase> {
  jobs = @jobs()
  @repairs().flat_map(group => {
    trips = @trips(group)
    trips.map((part_type, trip) => {
      callers = trips.keys().filter(one => trips[one] < trip and @calls_for(jobs, one, part_type))
      cause = callers.min_by(one => (-shared(jobs, one, part_type).0, one[..]))
      Purchase { first_receipt: group[0], part_type, cause }
    })
  })
}

fn report(purchases: [Purchase], asked: Question) -> List<BranchReport> {
  counted = purchases.filter(each => {
    start = each.first_receipt.sold_at
    not (asked.from is some(first) and start < first.start_of_day())
      and not (asked.to is some(last) and start >= last.start_of_day() + 24h)
  })

  branches
    .filter(branch => asked.branch is none or asked.branch == branch)
    .map(branch => {
      parts = distinct(counted.map(each => each.part_type))
        .map(part_type => forgotten_at(branch, part_type, counted))
        .filter(part => part.forgotten > 0)
        .sorted_by(part => if asked.order == "excess" { -part.excess } else { -part.forgotten })
      BranchReport { branch, parts: parts.first_items(asked.limit) }
    })
    .filter(each => not each.parts.is_empty())
}

fn forgotten_at(branch: Str, part_type: Str, purchases: [Purchase]) -> Forgotten {
  sold = purchases.filter(each => each.part_type == part_type)
  here = sold.filter(each => each.first_receipt.branch == branch)
  others = sold.filter(each => each.first_receipt.branch != branch)
  forgotten = here.count(each => each.cause is not none)
  elsewhere = Elsewhere {
    forgotten: others.count(each => each.cause is not none),
    jobs: others.size,
  }

  excess = if others.is_empty() {
    0
  } else {
    forgotten - (here.size * elsewhere.forgotten).ceil_div(others.size)
  }

  Forgotten { part_type, forgotten, jobs: here.size, after: causes(here), elsewhere, excess }
}

fn causes(purchases: [Purchase]) -> List<Cause> {
  distinct(purchases.filter_map(each => each.cause))
    .map(part_type => {
      ids = purchases
        .filter(each => each.cause == part_type)
        .map(each => each.first_receipt)
        .sorted_by(first => (-first.sold_at.ms(), first.id[..]))
        .map(first => first.id)
      Cause { part_type, forgotten: ids.size, receipts: ids.first_items(3) }
    })
    .sorted_by(cause => -cause.forgotten)
}

// ## Random histories

// A scene begins a week later, with some jobs still open, and some receipts ahead of it.
const first_day = utc("2027-02-22 00:00")

fn random_type(edit rng: Rng) -> Text { types[rng.below(types.size)] }

fn random_sku(edit rng: Rng, part_type: Str) -> Text {
  "{part_type}-{if rng.below(12) == 0 { 3 } else { 1 + rng.below(2) }}"
}

fn random_vehicle(edit rng: Rng) -> Text? {
  vehicles: List<Text?> = [none, "civic", "civic", "f150"]
  vehicles[rng.below(4)]
}

// The times often tie, or are exactly at the end of a trip or of a job.
fn random_receipt(edit rng: Rng, id: Int) -> Receipt {
  customer = rng.below(40)
  kit = if customer % 3 == 0 { "pump gasket coolant hose belt towel" } else { "wiper towel" }
  var lines = List<shop.Line>()
  while lines.is_empty() {
    for part_type in kit.words() {
      if rng.below(3) > 0 {
        lines.push(shop.Line { sku: random_sku(edit rng, part_type), quantity: 1 + rng.below(2) })
      }
    }
  }

  Receipt {
    id: "r{id}",
    branch: branches[id % 3],
    customer: if customer < 3 { none } else { "c{customer}" },
    vehicle: random_vehicle(edit rng),
    sold_at: first_day + 36h * rng.below(6) + 30m * rng.below(3),
    lines,
  }
}

fn random_return(edit rng: Rng, receipt: Receipt) -> Return {
  one_unit: List<shop.Line> = [shop.Line { sku: receipt.lines[0].sku, quantity: 1 }]
  Return {
    id: receipt.id,
    receipt: receipt.id,
    lines: if rng.below(2) == 0 { receipt.lines } else { one_unit },
  }
}

fn load_more(edit rng: Rng, edit store: Store) {
  for _ in 0..10 {
    store.receipts.push(random_receipt(edit rng, store.receipts.size))
  }

  load("receipts", store.receipts.last_items(12))
  return_more(edit rng, edit store)
}

fn return_more(edit rng: Rng, edit store: Store) {
  for _ in 0..2 {
    sold = store.receipts[rng.below(store.receipts.size)]
    if not store.returns.any(refund => refund.id == sold.id) {
      store.returns.push(random_return(edit rng, sold))
    }
  }

  load("returns", store.returns.last_items(3))
}

// Links the types in a history whose repairs are too few, or too much alike, to have a report.
fn load_other_repairs(edit store: Store) {
  sales = List.filled_by(200, i => {
    kit = if i < 5 { "pump-1 gasket-1 belt-1" } else { "wiper-1 towel-1" }
    shop.receipt("other{i}", "other{i}", morning, kit)
  })

  store.receipts.extend(sales)
  load("receipts", sales)
}

fn Store.put_part(edit self, part: Part) {
  load("parts", [part])
  @parts[part.sku] = part
}

fn Store.put_fitment(edit self, fitment: shop.Fitment) {
  load("fitments", [fitment])
  @fits[(fitment.sku, fitment.vehicle)] = fitment.fits
}

// Sets or lifts a mute because of a type. It's often one that was sent before.
fn change_mute(edit rng: Rng, edit store: Store, because_of: Str) {
  other = random_type(edit rng)
  part_type: Text? = if other == because_of { none } else { other }
  store.mutes.push(shop.Mute { because_of, part_type, muted: rng.below(2) == 0 })
  load("mutes", store.mutes.last_items(1))
}

// Part 3 of each type sells rarely, so that it can change type without blurring the kits.
fn new_store() -> Store {
  var store = Store {}
  for part_type in types {
    for (sku, vehicle) in [("{part_type}-1", "civic"), ("{part_type}-2", "f150")] {
      store.parts[sku] = Part { sku, part_type }
      store.fits[(sku, vehicle)] = true
    }

    store.put_part(Part { sku: "{part_type}-3", part_type })
  }

  store
}

// Only the f150's fitments change, so every type goes on fitting the civic.
fn change_catalog(edit rng: Rng, edit store: Store) {
  store.put_part(Part {
    sku: "{random_type(edit rng)}-3",
    part_type: random_type(edit rng),
    is_universal: rng.below(3) == 0,
  })

  sku = random_sku(edit rng, random_type(edit rng))
  store.put_fitment(shop.Fitment { sku, vehicle: "f150", fits: rng.below(2) == 0 })
}

// ## Comparing them

fn given_reminders(sale: Receipt) -> List<Reminder> {
  skus = sale.lines.map(line => "sku={line.sku}").join("&")
  reply =
    admin().get("/reminders?{skus}&vehicle={sale.vehicle else ""}&customer={sale.customer else ""}")
  json.decode<List<Reminder>>(reply.json_at("reminders")) catch e { panic("{e}") }
}

fn sale_now(skus: Str, vehicle: Text?, customer: Text? = none) -> Receipt {
  shop.receipt("now", customer, Clock.now(), skus, vehicle)
}

// Asks about every pair of types, and about a random sale to each customer.
fn compare_reminders(edit rng: Rng, store: Store) {
  var sales = List<Receipt>()
  for index, first in types {
    for second in types[index..] {
      for vehicle in ["civic", "f150"] { sales.push(sale_now("{first}-1 {second}-2", vehicle)) }
    }
  }

  for customer in 0..40 {
    sku = random_sku(edit rng, random_type(edit rng))
    sales.push(sale_now(sku, random_vehicle(edit rng), "c{customer}"))
  }

  jobs = store.jobs()
  for sale in sales { expect given_reminders(sale) == store.reminders(jobs, sale) }

  // The history has to be one in which the limit of three, the vehicle and the customer matter.
  expect store.reminders(jobs, sale_now("pump-1", "civic")).size == 3
  expect types.any(part_type => store.offers(part_type, "f150").is_empty())
  expect sales.any(
    sale => store.reminders(jobs, sale) != store.reminders(jobs, Receipt { ..sale, customer: none })
  )
}

fn compare_counts(store: Store) {
  jobs = store.jobs()
  expect stored("select * from pair where jobs > 0 order by 1, 2") == pair_counts(jobs)
  expect stored("select jobs, alone from job_total")
    == "{jobs.size} {jobs.count(job => job.size == 1)}"
}

// This is quicker than asking for each receipt's job.
fn compare_trips(store: Store) {
  rows = store.groups().sorted_by(group => group[0].id[..]).flat_map(group => {
    store.trips(group).map((part_type, trip) => "{group[0].id} {part_type} {trip}")
  })

  expect stored("select * from job_part order by 1, 2") == rows.join(", ")
}

fn compare_jobs(store: Store) {
  orders = store.orders().map(order => store.view([order]))
  jobs = orders + store.groups().map(group => store.view(group))
  for receipt in store.receipts {
    reply = admin().get("/job?receipt={receipt.id}")
    match jobs.first_where(job => job.receipts.has(receipt.id)) {
      some(job) => expect json.try_decode<JobView>(reply.body) == job
      none => expect reply.status() == 404
    }
  }
}

fn given_report(asked: Question) -> List<BranchReport> {
  from = asked.from.map(day => day.text()) else ""
  to = asked.to.map(day => day.text()) else ""
  query = "branch={asked.branch else ""}&from={from}&to={to}&limit={asked.limit}"
  reply = admin().get("/forgotten?{query}&order={asked.order}")
  json.decode<List<BranchReport>>(reply.json_at("branches")) catch e { panic("{e}") }
}

// Some jobs start at the very moment that the 25th begins, and some just as the 27th is over.
fn compare_reports(store: Store) {
  purchases = store.purchases()
  all = Question { branch: none, from: none, to: none, limit: 10 }
  (from, to) = (Date.of(2027, 2, 25), Date.of(2027, 2, 27))
  expect not report(purchases, all).is_empty()
  for asked in [
    all,
    Question { ..all, limit: 1 },
    Question { ..all, branch: "north" },
    Question { ..all, order: "excess" },
    Question { ..all, order: "excess", branch: "east", limit: 2 },
    Question { ..all, from },
    Question { ..all, to },
    Question { branch: "south", from, to: from, limit: 2 },
  ] {
    expect given_report(asked) == report(purchases, asked)
  }
}

fn compare_muted_answers(store: Store) {
  jobs = store.jobs()
  for skus in ["pump-1", "gasket-1", "pump-1 gasket-1", "hose-1", "pump-1 hose-1"] {
    sale = sale_now(skus, "civic")
    expect given_reminders(sale) == store.reminders(jobs, sale)
  }

  all = Question { branch: none, from: none, to: none, limit: 10 }
  expect given_report(all) == report(store.purchases(), all)
}

test "the server agrees with the model" {
  set_time_limit(5m)
  var rng = random.new(each(1, 2, 3, 4))
  shop.with_catalog(() => {
    var store = new_store()
    for _ in 0..25 {
      load_more(edit rng, edit store)
      compare_counts(store)
      change_catalog(edit rng, edit store)
      compare_counts(store)
    }

    compare_reminders(edit rng, store)
    compare_jobs(store)
    compare_reports(store)
  })
}

// A few customers buy a part or two at a time, and return nearly half of their receipts. So a
// replacement is often returned too, loses its type, or gives way to one that's loaded later.
test "after each change to a history that's full of exchanges, the trips are the model's" {
  set_time_limit(5m)
  (step, steps) = each((36h, 8), (24h, 20), (15m, 50))
  var rng = random.new(steps)
  shop.with_catalog(() => {
    var store = new_store()
    kits = ["pump-1", "gasket-1", "hose-3", "belt-1", "pump-2 hose-3", "gasket-2 belt-2"]
    for _ in 0..25 {
      for _ in 0..3 {
        id = store.receipts.size
        store.receipts.push(Receipt {
          ..random_receipt(edit rng, id),
          customer: if id % 8 == 0 { none } else { "c{id % 2}" },
          sold_at: first_day + step * rng.below(steps),
          lines: shop.lines(kits[rng.below(kits.size)]),
        })
      }

      load("receipts", store.receipts.last_items(3))
      compare_trips(store)
      return_more(edit rng, edit store)
      compare_trips(store)
      store.put_part(Part { sku: "hose-3", part_type: random_type(edit rng) })
      compare_trips(store)
    }

    compare_counts(store)
    compare_jobs(store)
    load_other_repairs(edit store)
    compare_reports(store)
    expect store.receipts.count(each => store.replacement(each) is not none) >= 5
  })
}

// It has 49 to 52 types, so one return or one new type can decide whether it's a stock order.
fn random_order(edit rng: Rng, id: Int, others: Str) -> Receipt {
  usual = shop.lines("belt-1 hose-1 gasket-3 wiper-1").first_items(1 + rng.below(4))
  Receipt { ..random_receipt(edit rng, id), lines: usual + shop.lines(others) }
}

test "the server agrees with the model as receipts become stock orders, and cease to be" {
  set_time_limit(5m)
  var rng = random.new(each(1, 2))
  shop.with_catalog(() => {
    var store = new_store()
    store.put_fitment(shop.Fitment { sku: "hose-2", vehicle: "f150", fits: false })
    others = shop.load_other_types(48)
    for sku in others.words() { store.parts[sku] = Part { sku, part_type: sku } }
    for round in 0..20 {
      store.receipts.push(random_order(edit rng, store.receipts.size, others))
      load_more(edit rng, edit store)
      if round % 5 == 4 {
        store.put_part(Part {
          sku: "gasket-3",
          part_type: if round % 2 == 0 { "hose" } else { "gasket" },
        })

        compare_jobs(store)
      }
    }

    compare_counts(store)
    compare_reminders(edit rng, store)
    compare_reports(store)

    for order in store.orders()
        .filter(each => not store.returns.any(refund => refund.id == each.id)) {
      store.returns.push(random_return(edit rng, order))
    }

    load("returns", store.returns)
    compare_jobs(store)
  })
}

// Few of these receipts name a vehicle, and they come in no order. So a job often gets its fourth
// that names none, and loses it to a return or to an earlier job. Some jobs are still open.
test "after each change to garages that seldom name a vehicle, the answers are the model's" {
  set_time_limit(5m)
  var rng = random.new(each(1, 2, 3))
  shop.with_catalog(() => {
    var store = new_store()
    load_other_repairs(edit store)
    var restored = 0
    for _ in 0..25 {
      for _ in 0..3 {
        store.receipts.push(Receipt {
          ..random_receipt(edit rng, store.receipts.size),
          customer: "c{rng.below(6)}",
          vehicle: if rng.below(5) == 0 { random_vehicle(edit rng) } else { none },
          sold_at: first_day + 12h * rng.below(17),
          lines: shop.lines(["pump-1", "gasket-1", "belt-1", "wiper-1"][rng.below(4)]),
        })
      }

      load("receipts", store.receipts.last_items(3))
      compare_counts(store)
      earlier = store
      store.returns.push(random_return(edit rng, earlier.receipts.last_items(3)[0]))
      load("returns", store.returns.last_items(1))
      compare_counts(store)

      jobs = store.jobs()
      for customer in 0..6 {
        sale = sale_now("pump-1", "civic", "c{customer}")
        expect given_reminders(sale) == store.reminders(jobs, sale)
      }

      all = Question { branch: none, from: none, to: none, limit: 10 }
      expect given_report(all) == report(store.purchases(), all)
      repaired = store.repairs().flat_map(group => group)
      restored += earlier.groups()
        .count(group => not earlier.is_repair(group) and group.any(each => repaired.has(each)))
    }

    compare_jobs(store)
    expect restored > 0
  })
}

// A pump calls for four types, so the last is only suggested if another has no part left.
test "after each change to what fits, the reminders are the model's" {
  set_time_limit(5m)
  var rng = random.new(each(1, 2))
  shop.with_catalog(() => {
    var store = new_store()
    store.receipts = List.filled_by(20, i => {
      kit = if i < 8 { "pump-1 belt-1 coolant-1 gasket-1 hose-1" } else { "wiper-1" }
      shop.receipt("r{i}", "c{i}", morning, kit)
    })

    load("receipts", store.receipts)
    jobs = store.jobs()
    vehicles: List<Text?> = [none, "civic", "f150", "golf"]
    for _ in 0..80 {
      part_type = types[rng.below(4)]
      sku = random_sku(edit rng, part_type)
      match random_vehicle(edit rng) {
        some(vehicle) => store.put_fitment(shop.Fitment { sku, vehicle, fits: rng.below(2) == 0 })
        none => store.put_part(Part { sku, part_type, is_universal: rng.below(4) > 0 })
      }

      for sale in vehicles.map(vehicle => sale_now("pump-1", vehicle)) {
        expect given_reminders(sale) == store.reminders(jobs, sale)
      }
    }
  })
}

test "after each change to the mutes the answers are the model's, and lifting them leaves no trace" {
  set_time_limit(5m)
  var rng = random.new(each(1, 2))
  shop.with_catalog(() => {
    var store = new_store()
    for _ in 0..25 {
      for because_of in ["pump", "gasket"] { change_mute(edit rng, edit store, because_of) }
      load_more(edit rng, edit store)
      change_catalog(edit rng, edit store)
      compare_muted_answers(store)
    }

    expect store.mutes.any(each => each.muted and each.part_type is none)
    load("mutes", Set.of(store.mutes.map(each => shop.Mute { ..each, muted: false })).keys())
    store.mutes.clear()
    compare_muted_answers(store)
    compare_counts(store)
    compare_jobs(store)
    compare_reports(store)
    expect given_reminders(sale_now("pump-1", "civic")).size == 3
  })
}

// Three regulars buy from thirty gaskets, often at the same moment, and sometimes in the future.
test "after each change to what regulars have bought, the parts are listed as in the model" {
  set_time_limit(5m)
  var rng = random.new(each(1, 2))
  shop.with_catalog(() => {
    var store = new_store()
    load_other_repairs(edit store)
    store.receipts += List.filled_by(
      20,
      i => shop.receipt("p{i}", "p{i}", morning, "pump-1 gasket-1 belt-1"),
    )
    load("receipts", store.receipts)
    skus = List.filled_by(30, i => "{if i % 2 == 0 { "g" } else { "G" }}{i}")
    for sku in skus {
      store.put_part(Part { sku, part_type: "gasket", is_universal: true })
    }

    var promoted = 0, withheld = 0
    for _ in 0..30 {
      id = store.receipts.size
      sales = List.filled_by(3, i => Receipt {
        ..random_receipt(edit rng, id + i),
        customer: "c{i}",
        sold_at: first_day + 240h * (1 - rng.below(8)),
        lines: List.filled_by(3, _ => shop.Line {
          sku: skus[rng.below(skus.size)],
          quantity: 1 + rng.below(2),
        }),
      })

      store.receipts.extend(sales)
      load("receipts", sales)
      store.returns.push(random_return(edit rng, sales[rng.below(3)]))
      load("returns", store.returns.last_items(2))
      part_type = if rng.below(4) == 0 { "belt" } else { "gasket" }
      store.put_part(Part {
        sku: skus[rng.below(skus.size)],
        part_type,
        is_universal: rng.below(6) > 0,
      })

      store.put_fitment(shop.Fitment {
        sku: skus[rng.below(skus.size)],
        vehicle: "f150",
        fits: rng.below(2) == 0,
      })

      jobs = store.jobs()
      for sale in sales.map(each => sale_now("pump-1", each.vehicle, each.customer)) {
        expect given_reminders(sale) == store.reminders(jobs, sale)
        expect store.reminders(jobs, sale).any(each => each.part_type == "gasket")
        last = store.last_bought("gasket", sale) else continue
        match store.offers("gasket", sale.vehicle).find_where(offer => offer.sku == last.sku) {
          some(place) => if place >= 10 { promoted += 1 }
          none => withheld += 1
        }
      }
    }

    // The last gasket has sometimes to be beyond the first ten, and sometimes not to fit.
    expect promoted > 0 and withheld > 0
  })
}

// A garage buys every 30 hours, so its jobs have three receipts each.
fn garage_receipt(number: Int) -> Receipt {
  kits = ["pump-1 hose-3", "gasket-1 hose-3", "belt-1 hose-3", "hose-3"]
  shop.receipt("g{number}", "garage", new_year + 30h * number, kits[number % 4])
}

// A new type is applied to 1,000 receipts at a time, and here a job has some on both sides of that.
test "a change that reaches over a thousand receipts gives the model's counts" {
  set_time_limit(5m)
  shop.with_catalog(() => {
    var store = new_store()
    store.receipts = List.filled_by(1100, index => garage_receipt(index + 1))
    for batch in store.receipts.chunks(1000) { load("receipts", batch) }
    store.put_part(Part { sku: "hose-3", part_type: "gasket" })
    compare_counts(store)

    // An earlier receipt moves the start of every job, and returning it moves them all back.
    earliest = garage_receipt(0)
    store.receipts.push(earliest)
    load("receipts", [earliest])
    compare_counts(store)

    store.returns.push(Return { id: "r", receipt: earliest.id, lines: earliest.lines })
    load("returns", store.returns)
    compare_counts(store)
    load_other_repairs(edit store)
    compare_reports(store)
  })
}

// A garage's jobs overlap, so a change can move many later ones, or none. Its receipts often tie.
test "changes anywhere in two garages' long histories give the model's jobs" {
  set_time_limit(5m)
  (step, steps) = each((72h, 12), (36h, 60), (24h, 150), (5h, 900))
  var rng = random.new(steps)
  shop.with_catalog(() => {
    var store = new_store()
    for batch_size in [200, 1, 1, 1, 1, 1, 1, 3, 3, 3, 10, 40] {
      for _ in 0..batch_size {
        store.receipts.push(Receipt {
          ..random_receipt(edit rng, store.receipts.size),
          customer: if rng.below(4) == 0 { "small" } else { "large" },
          sold_at: first_day + step * rng.below(steps),
        })
      }

      load("receipts", store.receipts.last_items(batch_size))
      compare_counts(store)
      return_more(edit rng, edit store)
      compare_counts(store)
      change_catalog(edit rng, edit store)
    }

    compare_counts(store)
    compare_jobs(store)
  })
}

// A busy hour ends a stretch of regrouping. With few other receipts, it's often just one old job or
// one new one that's open by then, and has to be followed further.
test "changes before a busy hour in quiet histories give the model's jobs" {
  set_time_limit(5m)
  var rng = random.new(each(1, 2))
  shop.with_catalog(() => {
    var store = new_store()
    for customer in 0..40 {
      for i in 0..5 {
        store.receipts.push(
          shop.receipt(
            "p{customer}-{i}",
            "c{customer}",
            new_year + 20h * (1 + rng.below(9)),
            "pump-1",
          )
        )
      }

      busy = 90h + 20h * rng.below(4)
      for i in 0..20 {
        sale = shop.receipt("w{customer}-{i}", "c{customer}", new_year + busy + 3m * i, "wiper-2")
        store.receipts.push(Receipt { ..sale, vehicle: "f150" })
      }
    }

    load("receipts", store.receipts)
    late = List.filled_by(
      40,
      customer => shop.receipt("late{customer}", "c{customer}", new_year, "belt-1"),
    )
    store.receipts.extend(late)
    load("receipts", late)
    compare_trips(store)

    store.returns = late.map(sale => shop.give_back(sale.id, sale.id, "belt-1"))
    load("returns", store.returns)
    compare_trips(store)
  })
}
