// A slow model of the service. It shares none of the server's code, and works every answer out from
// the whole history. When a rule changes, change it here too, from the rule's own words.
//
// model_histories.tests makes up histories, model_comparisons.tests compares the server's answers
// with the model's, and model_scenes.tests has the tests that do both.
import json { Json }
import time { Date }
import ./shop { Part, Receipt, Return }

pub const types: List<Text> = ["belt", "coolant", "gasket", "hose", "pump", "towel", "wiper"]
pub const branches: List<Text> = ["east", "north", "south"]

// All that has been loaded.
pub data Store {
  parts: Map<Text, Part> = Map(),
  fits: Map<(Text, Text), Bool> = Map(),  // The last word on a SKU and a vehicle.
  receipts: List<Receipt> = [],
  returns: List<Return> = [],
  mutes: List<shop.Mute> = [],  // All that were sent, in order.
}

// ## Jobs

fn Store.units(self, lines: [shop.Line], part_type: Str) -> Int {
  lines.filter(line => @parts[line.sku].part_type == part_type).sum(line => line.quantity)
}

fn Store.kept(self, receipt: Receipt, part_type: Str) -> Bool {
  refunds = @returns.filter(refund => refund.receipt == receipt.id)
  @units(receipt.lines, part_type) > refunds.sum(refund => @units(refund.lines, part_type))
}

fn distinct(codes: [Text]) -> List<Text> { Set.of(codes).keys().sorted() }

fn Store.types_on(self, receipt: Receipt) -> List<Text> {
  receipt.lines.map(line => @parts[line.sku].part_type)
}

fn Store.kept_types(self, group: [Receipt]) -> List<Text> {
  distinct(group.flat_map(receipt => @types_on(receipt).filter(each => @kept(receipt, each))))
}

fn vehicle_of(group: [Receipt]) -> Text? {
  (try group.first_where(each => each.vehicle is not none)).vehicle
}

fn group_to_join(groups: [List<Receipt>], receipt: Receipt) -> Int? {
  if receipt.customer is none { return none }
  open = List.filled_by(groups.size, i => i).filter(i => {
    groups[i][0].customer == receipt.customer and receipt.sold_at <= groups[i][0].sold_at + 72h
  })

  for i in open {
    if vehicle_of(groups[i]) == receipt.vehicle { return i }
  }

  [only] = open else return none
  if receipt.vehicle is none or vehicle_of(groups[only]) is none { only } else { none }
}

// The receipts of each job, apart from stock orders.
pub fn Store.groups(self) -> List<List<Receipt>> {
  var groups = List<List<Receipt>>()
  for receipt in in_order(@receipts) {
    if @kept_types([receipt]).size is not 1..=50 { continue }
    if group_to_join(groups, receipt) is some(i) {
      groups[i].push(receipt)
    } else {
      groups.push([receipt])
    }
  }

  groups
}

pub fn Store.orders(self) -> List<Receipt> {
  @receipts.filter(each => @kept_types([each]).size > 50)
}

pub fn Store.is_repair(self, group: [Receipt]) -> Bool {
  @kept_types(group).size <= 50 and group.filter(each => each.vehicle is none).size < 4
}

pub fn Store.repairs(self) -> List<List<Receipt>> { @groups().filter(group => @is_repair(group)) }

fn in_order(receipts: [Receipt]) -> List<Receipt> {
  receipts.sorted_by(each => (each.sold_at, each.id[..]))
}

pub fn Store.replacement(self, receipt: Receipt) -> Receipt? {
  if receipt.customer is none or not @kept_types([receipt]).is_empty() { return none }
  possible = @receipts.filter(other => {
    other.customer == receipt.customer
      and receipt.sold_at <= other.sold_at <= receipt.sold_at + 72h
      and other.vehicle == receipt.vehicle
      and @types_on(receipt).any(part_type => @kept(other, part_type))
  })

  in_order(possible).first()
}

// The trip of each of a job's types.
pub fn Store.trips(self, group: [Receipt]) -> Map<Text, Int> {
  returned: Set<Text> = Set.of(@returns.map(refund => refund.receipt))
  exchanged = @receipts.filter(each => {
    each.customer == group[0].customer
      and returned.has(each.id)
      and @replacement(each) is some(replacement)
      and group.has(replacement)
  })

  visits = in_order(group + exchanged)
  Map.of(@kept_types(group), part_type => (part_type, @trip_of(visits, part_type)))
}

fn Store.trip_of(self, group: [Receipt], part_type: Str) -> Int {
  first =
    group.find_where(receipt => @units(receipt.lines, part_type) > 0) else panic("it was bought")
  1 + List.filled_by(first, i => group[i + 1].sold_at - group[i].sold_at).count(gap => gap > 30m)
}

pub fn Store.jobs(self) -> List<Map<Text, Int>> { @repairs().map(group => @trips(group)) }

pub data JobPart is Json { part_type: Text, trip: Int }

pub data JobView is Json {
  branch: Text,
  vehicle: Text?,
  started_at: Moment,
  is_repair: Bool,
  receipts: List<Text>,
  parts: List<JobPart>,
}

pub fn Store.view(self, group: [Receipt]) -> JobView {
  JobView {
    branch: group[0].branch,
    vehicle: vehicle_of(group),
    started_at: group[0].sold_at,
    is_repair: @is_repair(group),
    receipts: group.map(receipt => receipt.id),
    parts: @trips(group)
      .map((part_type, trip) => JobPart { part_type, trip })
      .sorted_by(part => part.trip),
  }
}

// ## Links

// The jobs with both types, and those in which the second came later.
fn shared(jobs: [Map<Text, Int>], one: Str, other: Str) -> (Int, Int) {
  both = jobs.filter(job => job.has(one) and job.has(other))
  (both.size, both.count(job => job[other] > job[one]))
}

pub fn pair_counts(jobs: [Map<Text, Int>]) -> Text {
  sold = distinct(jobs.flat_map(job => job.keys()))
  sold
    .flat_map(one => sold.filter_map(other => {
      (together, later) = shared(jobs, one, other)
      alone = jobs.count(job => job.size == 1 and job.has(one) and job.has(other))
      if together > 0 { some("{one} {other} {together} {later} {alone}") } else { none }
    }))
    .join(", ")
}

// The jobs with both types, with only the first, with only the second, and with neither.
fn cells(jobs: [Map<Text, Int>], one: Str, other: Str) -> (Int, Int, Int, Int) {
  a = shared(jobs, one, other).0
  (b, c) = (jobs.count(job => job.has(one)) - a, jobs.count(job => job.has(other)) - a)
  (a, b, c, jobs.size - a - b - c)
}

fn stands_out(jobs: [Map<Text, Int>], one: Str, other: Str) -> Bool {
  (a, b, c, d) = cells(jobs, one, other)
  a * d > b * c
    and a * (c + d) >= 2 * c * (a + b)
    and jobs.size * (a * d - b * c).pow(2) >= 16 * (a + b) * (c + d) * (a + c) * (b + d)
}

fn is_linked(jobs: [Map<Text, Int>], one: Str, other: Str) -> Bool {
  larger = jobs.filter(job => job.size > 1)
  (a, only_one, only_other, _) = cells(larger, one, other)
  a >= 5
    and stands_out(jobs, one, other)
    and (stands_out(larger, one, other) or (only_other == 0 and a > only_one))
}

fn Store.is_in_force(self, because_of: Str, part_type: Text?) -> Bool {
  last = @mutes.last_where(each => each.because_of == because_of and each.part_type == part_type)
  last?.muted else false
}

fn Store.calls_for(self, jobs: [Map<Text, Int>], one: Str, other: Str) -> Bool {
  is_linked(jobs, one, other) and not @is_in_force(one, other) and not @is_in_force(one, none)
}

// Zero unless the first type calls for the second.
fn Store.score(self, jobs: [Map<Text, Int>], one: Str, other: Str) -> Int {
  (a, b, _, _) = cells(jobs, one, other)
  if @calls_for(jobs, one, other) {
    1000 * (a + 2 * shared(jobs, one, other).1) / (a + b)
  } else {
    0
  }
}

// ## Reminders

pub data Offer is Json { sku: Text, last_bought: Text? = none }
pub data Reminder is Json { part_type: Text, because_of: Text, score: Int, parts: List<Offer> }

fn Store.is_known_to_fit(self, part: Part, vehicle: Text?) -> Bool {
  match vehicle {
    some(code) => @fits.get((part.sku, code)) else part.is_universal
    none => part.is_universal and @fits.all((key, fits) => key.0 != part.sku or fits)
  }
}

pub fn Store.offers(self, part_type: Str, vehicle: Text?) -> List<Offer> {
  @parts.values()
    .filter(part => part.part_type == part_type and @is_known_to_fit(part, vehicle))
    .sorted_by(part => part.sku[..])
    .map(part => Offer { sku: part.sku })
}

fn Store.kept_units(self, receipt: Receipt, sku: Str) -> Int {
  given_back =
    @returns.filter(refund => refund.receipt == receipt.id).flat_map(refund => refund.lines)
  receipt.lines.filter(line => line.sku == sku).sum(line => line.quantity)
    - given_back.filter(line => line.sku == sku).sum(line => line.quantity)
}

pub fn Store.last_bought(self, part_type: Str, sale: Receipt) -> Offer? {
  if sale.customer is none or sale.vehicle is none { return none }
  var bought = List<(Moment, Text)>()
  for receipt in @receipts {
    if receipt.customer != sale.customer or receipt.vehicle != sale.vehicle { continue }
    if receipt.sold_at > sale.sold_at { continue }
    for line in receipt.lines {
      if @parts[line.sku].part_type == part_type and @kept_units(receipt, line.sku) > 0 {
        bought.push((receipt.sold_at, line.sku))
      }
    }
  }

  (sold_at, sku) = try bought.min_by(each => (-each.0.micros(), each.1[..]))
  Offer { sku, last_bought: "{sold_at}".first_bytes(10) }
}

fn Store.parts_to_list(self, part_type: Str, sale: Receipt) -> List<Offer> {
  var offers = @offers(part_type, sale.vehicle)
  if @last_bought(part_type, sale) is some(last)
      and offers.find_where(offer => offer.sku == last.sku) is some(place) {
    _ = offers.remove(place)
    offers.insert(0, last)
  }

  offers.first_items(10)
}

// The types in a sale, and those of the repair that it would join.
fn Store.basket(self, sale: Receipt) -> List<Text> {
  own = @receipts.filter(each => each.customer == sale.customer and each.sold_at <= sale.sold_at)
  groups = Store { ..self, receipts: own }.groups()
  joined = group_to_join(groups, sale) else return @kept_types([sale])
  if not @is_repair(groups[joined]) { return @kept_types([sale]) }
  @kept_types(groups[joined] + [sale])
}

// A tie goes to the type with more comebacks, and then to the first by code.
pub fn Store.reminders(self, jobs: [Map<Text, Int>], sale: Receipt) -> List<Reminder> {
  basket = @basket(sale)
  var scored = List<(Int, Reminder)>()
  for other in types.filter(each => not basket.has(each)) {
    one = basket.sorted_by(each => (-@score(jobs, each, other), -shared(jobs, each, other).1))[0]
    reminder = Reminder {
      part_type: other,
      because_of: one,
      score: @score(jobs, one, other),
      parts: @parts_to_list(other, sale),
    }

    if reminder.score >= 100 and not reminder.parts.is_empty() {
      scored.push((shared(jobs, one, other).1, reminder))
    }
  }

  scored.sort_by(each => (-each.1.score, -each.0))
  scored.first_items(3).map(each => each.1)
}

// ## The report

pub data Cause is Json { part_type: Text, forgotten: Int, receipts: List<Text> }
pub data Elsewhere is Json { forgotten: Int, jobs: Int }

pub data Forgotten is Json {
  part_type: Text,
  forgotten: Int,
  jobs: Int,
  after: List<Cause>,
  elsewhere: Elsewhere,
  excess: Int,
}

pub data BranchReport is Json { branch: Text, parts: List<Forgotten> }
pub data Question { branch: Text?, from: Date?, to: Date?, limit: Size, order: Text = "forgotten" }

// A type in a repair. If it was forgotten, `cause` is the type that it's put down to.
pub data Purchase { first_receipt: Receipt, part_type: Text, cause: Text? }

pub fn Store.purchases(self) -> List<Purchase> {
  jobs = @jobs()
  @repairs().flat_map(group => {
    trips = @trips(group)
    trips.map((part_type, trip) => {
      callers = trips.keys().filter(one => trips[one] < trip and @calls_for(jobs, one, part_type))
      cause = callers.min_by(one => (-shared(jobs, one, part_type).0, one[..]))
      Purchase { first_receipt: group[0], part_type, cause }
    })
  })
}

pub fn forgotten_report(purchases: [Purchase], asked: Question) -> List<BranchReport> {
  counted = purchases.filter(each => {
    start = each.first_receipt.sold_at
    not (asked.from is some(first) and start < first.start_of_day())
      and not (asked.to is some(last) and start >= last.start_of_day() + 24h)
  })

  branches
    .filter(branch => asked.branch is none or asked.branch == branch)
    .map(branch => {
      parts = distinct(counted.map(each => each.part_type))
        .map(part_type => forgotten_at(branch, part_type, counted))
        .filter(part => part.forgotten > 0)
        .sorted_by(part => if asked.order == "excess" { -part.excess } else { -part.forgotten })
      BranchReport { branch, parts: parts.first_items(asked.limit) }
    })
    .filter(each => not each.parts.is_empty())
}

fn forgotten_at(branch: Str, part_type: Str, purchases: [Purchase]) -> Forgotten {
  sold = purchases.filter(each => each.part_type == part_type)
  here = sold.filter(each => each.first_receipt.branch == branch)
  others = sold.filter(each => each.first_receipt.branch != branch)
  forgotten = here.count(each => each.cause is not none)
  elsewhere = Elsewhere {
    forgotten: others.count(each => each.cause is not none),
    jobs: others.size,
  }

  excess = if others.is_empty() {
    0
  } else {
    forgotten - (here.size * elsewhere.forgotten).ceil_div(others.size)
  }

  Forgotten { part_type, forgotten, jobs: here.size, after: causes(here), elsewhere, excess }
}

fn causes(purchases: [Purchase]) -> List<Cause> {
  distinct(purchases.filter_map(each => each.cause))
    .map(part_type => {
      ids = purchases
        .filter(each => each.cause == part_type)
        .map(each => each.first_receipt)
        .sorted_by(first => (-first.sold_at.ms(), first.id[..]))
        .map(first => first.id)
      Cause { part_type, forgotten: ids.size, receipts: ids.first_items(3) }
    })
    .sorted_by(cause => -cause.forgotten)
}
