// The rules that group sales into repair jobs, and say what a job consists of.

// A job takes in sales for this long after its first. Counting from the first, and not the latest,
// keeps a garage that buys every day from having one endless job.
pub const window = 72h

// Someone who pays again within this time never really left.
const same_trip = 30m

// A garage that buys more types than this is stocking up, which mustn't link them all together.
const max_types_in_repair = 50

// A job with more receipts than this that name no vehicle is probably for several of a garage's
// cars.
const max_unnamed_in_repair = 3

pub data Line { part_type: Text, bought: Int, returned: Int }

pub fn Line.is_kept(self) -> Bool { @returned < @bought }

// A receipt, with its returns and the types of its parts.
pub data Sale {
  id: Text,
  branch: Text,
  customer: Text?,
  vehicle: Text?,
  sold_at: Moment,
  lines: List<Line>,
}

// The part types of which the customer kept at least one unit.
fn types_kept_from(sales: [Sale]) -> Set<Text> {
  claim every part_type: Text {
    result.has(part_type) == any sale in sales {
      any line in sale.lines { line.part_type == part_type and line.bought > line.returned }
    }
  }

  var kept = Set<Text>()
  for sale in sales {
    for line in sale.lines {
      if line.is_kept() { kept.add(line.part_type) }
    }
  }

  kept
}

fn Sale.is_stock_order(self) -> Bool {
  claim result == (types_kept_from([self]).size > 50)

  types_kept_from([self]).size > max_types_in_repair
}

// It's `place` that keeps a stock order by itself, and not this type. A saved job has to be read
// back even when a part's new type has just made a stock order of one of its sales.
pub type Job { pub readonly sales: List<Sale>, pub readonly vehicle: Text?, is_stock_order: Bool }
  where sales.size > 0
  // Its sales never name two customers or two vehicles. Two walk-ins may be different people.
  claim every sale in @sales { sale.customer == @sales[0].customer }
  claim every sale in @sales { sale.vehicle is none or sale.vehicle == @vehicle }
  claim @sales[0].customer is not none or @sales.size == 1
  claim every sale in @sales { 0s <= sale.sold_at - @sales[0].sold_at <= 72h }
  claim any sale in @sales { sale.vehicle == @vehicle }
  claim @is_stock_order == @sales[0].is_stock_order()

pub fn Job.new(take first: Sale) -> Job {
  Job { vehicle: first.vehicle, is_stock_order: first.is_stock_order(), sales: [first] }
}

// A job goes by the id of its first receipt.
pub fn Job.id(self) -> Str { @sales[0].id }
pub fn Job.started_at(self) -> Moment { @sales[0].sold_at }
pub fn ids_of(jobs: [Job]) -> List<Text> { jobs.map(job => copy job.id()) }

pub fn Job.accepts(self, customer: Text?, vehicle: Text?, at: Moment) -> Bool {
  customer is not none
    and customer == @sales[0].customer
    and (vehicle is none or @vehicle is none or vehicle == @vehicle)
    and 0s <= at - @started_at() <= window
}

pub fn Job.add(edit self, take sale: Sale) {
  require @accepts(sale.customer, sale.vehicle, sale.sold_at)
  claim @sales == old @sales + [old sale]

  if @vehicle is none { @vehicle = sale.vehicle }
  @sales.push(sale)
}

spec fn are_in_order(jobs: [Job]) -> Bool {
  every i in 0..jobs.size {
    every j in 0..i { jobs[j].started_at() <= jobs[i].started_at() }
  }
}

// Whether a purchase belongs in the job at `index`. If just one of the two names a vehicle, they're
// only matched when no other job is open. A stock order is never open.
spec fn continues(jobs: [Job], index: Int, customer: Text?, vehicle: Text?, at: Moment) -> Bool {
  job = jobs.get(index) else return false
  if customer is none or customer != job.sales[0].customer { return false }
  if job.is_stock_order or not (0s <= at - job.sales[0].sold_at <= 72h) { return false }
  if vehicle == job.vehicle { return true }

  (vehicle is none or job.vehicle is none) and every other in 0..jobs.size {
    other == index or jobs[other].is_stock_order or at - jobs[other].sales[0].sold_at > 72h
  }
}

// Finds the job that a purchase continues, among one customer's jobs in the order that they
// started.
pub fn find_open(jobs: [Job], customer: Text?, vehicle: Text?, at: Moment) -> Size? {
  claim if result is some(index) {
    index < jobs.size
      and jobs[index].accepts(customer, vehicle, at)
      and not jobs[index].is_stock_order
  }

  // It's the first such job, and is none only if there isn't one.
  claim if are_in_order(jobs) and result is some(index) {
    continues(jobs, index, customer, vehicle, at)
  }

  claim if are_in_order(jobs) {
    every index in 0..(result else jobs.size) { not continues(jobs, index, customer, vehicle, at) }
  }

  last_closed = jobs.find_last_where(job => at - job.started_at() > window) else -1
  open_count = jobs[last_closed + 1..].count(job => not job.is_stock_order)
  for index in last_closed + 1..jobs.size {
    job = jobs[index]
    if job.is_stock_order { continue }
    if job.accepts(customer, vehicle, at) and (open_count == 1 or job.vehicle == vehicle) {
      return index
    }
  }

  none
}

// Whether `after` is `before` with the sale at the end of the first job that it continues, or else
// in a new one.
spec fn is_placed(before: [Job], sale: Sale, after: [Job]) -> Bool {
  any home in 0..=before.size { is_placed_at(before, sale, after, home) }
}

spec fn is_placed_at(before: [Job], sale: Sale, after: [Job], home: Int) -> Bool {
  if not (0 <= home <= before.size and after.size == max(before.size, home + 1)) { return false }
  is_added = if home < before.size {
    continues(before, home, sale.customer, sale.vehicle, sale.sold_at)
      and after[home].sales == before[home].sales + [sale]
  } else {
    after[home].sales == [sale]
  }

  is_added
    and every index in 0..home {
      not continues(before, index, sale.customer, sale.vehicle, sale.sold_at)
    }
    and every index in 0..before.size { index == home or after[index] == before[index] }
}

// Puts a customer's next sale in one of their jobs, or in a new one. A sale that was returned in
// full is left out, so that it can't start a job.
pub fn place(edit jobs: List<Job>, sale: Sale) {
  claim if sale.lines.all(line => line.returned >= line.bought) {
    jobs == old jobs
  } else {
    jobs.sum(job => job.sales.size) == (old jobs).sum(job => job.sales.size) + 1
  }

  claim if are_in_order(old jobs)
      and sale.lines.any(line => line.returned < line.bought)
      and not sale.is_stock_order() {
    is_placed(old jobs, sale, jobs)
  }

  // A stock order joins no job, and no sale joins it.
  claim if sale.is_stock_order() { jobs == old jobs + [Job.new(sale)] }
  claim every index, job in old jobs {
    if job.is_stock_order { jobs[index] == job }
  }

  // Sales that are placed in order of time keep the jobs in order.
  claim if are_in_order(old jobs) and (old jobs).all(job => job.started_at() <= sale.sold_at) {
    are_in_order(jobs) and jobs.all(job => job.started_at() <= sale.sold_at)
  }

  // A customer who is back for the same vehicle within 72 hours never starts another repair.
  claim every job in old jobs {
    if are_in_order(old jobs)
        and not (sale.is_stock_order() or job.is_stock_order)
        and sale.customer is not none
        and (sale.customer, sale.vehicle) == (job.sales[0].customer, job.vehicle)
        and 0s <= sale.sold_at - job.sales[0].sold_at <= 72h {
      jobs.size == (old jobs).size
    }
  }

  if not sale.lines.any(line => line.is_kept()) { return }
  if sale.is_stock_order() { return jobs.push(Job.new(sale)) }
  match find_open(jobs, sale.customer, sale.vehicle, sale.sold_at) {
    some(index) => jobs[index].add(sale)
    none => jobs.push(Job.new(sale))
  }
}

pub fn Job.kept_types(self) -> Set<Text> {
  claim every part_type: Text {
    result.has(part_type) == any sale in @sales {
      any line in sale.lines { line.part_type == part_type and line.bought > line.returned }
    }
  }

  types_kept_from(@sales)
}

spec fn Sale.has_type(self, part_type: Text) -> Bool {
  any line in @lines { line.part_type == part_type }
}

spec fn Sale.could_replace(self, returned: Sale) -> Bool {
  returned.lines.all(line => line.returned >= line.bought)
    and @customer is not none
    and (@customer, @vehicle) == (returned.customer, returned.vehicle)
    and 0s <= @sold_at - returned.sold_at <= 72h
    and any line in @lines {
      line.returned < line.bought and returned.has_type(line.part_type)
    }
}

// A sale that's returned in full was exchanged if this finds its replacement among `sales`, which
// are in order of time and then of id for each customer.
pub fn Sale.find_replacement(self, sales: [Sale]) -> Size? {
  claim if result is some(index) { index < sales.size and sales[index].could_replace(self) }
  claim every index in 0..(result else sales.size) { not sales[index].could_replace(self) }

  if @customer is none or @lines.any(line => line.is_kept()) { return none }
  types: Set<Text> = Set.of(@lines.map(line => line.part_type))
  sales.find_where(later => {
    0s <= later.sold_at - @sold_at <= window
      and later.customer == @customer
      and later.vehicle == @vehicle
      and later.lines.any(line => line.is_kept() and types.has(line.part_type))
  })
}

// One more than the number of gaps of over half an hour, up to the sale at `index`.
spec fn trip_of(sales: [Sale], index: Int) -> Int {
  if not (0 < index < sales.size) { return 1 }
  was_away = sales[index].sold_at - sales[index - 1].sold_at > 30m
  trip_of(sales, index - 1) + if was_away { 1 } else { 0 }
}

spec fn first_bought_at(sales: [Sale], index: Int, part_type: Text) -> Bool {
  0 <= index < sales.size
    and sales[index].has_type(part_type)
    and every earlier in 0..index { not sales[earlier].has_type(part_type) }
}

// A job's sales and those that they replaced, in order of time.
fn Job.visits(self, exchanged: [Sale]) -> List<Sale> {
  claim is_permutation(result, @sales + exchanged)
  claim every i in 0..result.size {
    every j in 0..i { result[j].sold_at <= result[i].sold_at }
  }

  (@sales + exchanged).sorted_by(sale => sale.sold_at)
}

// Each part type that counts in this job, with the trip on which it was first bought, from 1. A
// part that was exchanged for another of its type has the earlier trip, since nobody forgot it.
// `exchanged` has the sales that were returned in full, and replaced by one of this job's.
pub fn Job.trips_by_type(self, exchanged: [Sale]) -> Map<Text, Int> {
  claim every part_type: Text { result.has(part_type) == @kept_types().has(part_type) }
  claim if @visits(exchanged) returns visits {
    every part_type, trip in result {
      any index in 0..visits.size {
        first_bought_at(visits, index, part_type) and trip == trip_of(visits, index)
      }
    }
  }

  // Nothing on the first receipt is taken for forgotten, however often it's bought again.
  claim if @visits(exchanged) returns visits {
    every part_type, trip in result {
      if visits[0].has_type(part_type) { trip == 1 }
    }
  }

  sales = @visits(exchanged)
  var trips = Map<Text, Int>(), trip = 1
  for index, sale in sales {
    invariant every earlier in sales[..index] {
      every line in earlier.lines { trips.has(line.part_type) }
    }

    invariant trip == trip_of(sales, index - 1)
    invariant every part_type, first_trip in trips {
      any first in 0..sales.size {
        first_bought_at(sales, first, part_type) and first_trip == trip_of(sales, first)
      }
    }

    if index > 0 and sale.sold_at - sales[index - 1].sold_at > same_trip { trip += 1 }
    for line in sale.lines {
      if not trips.has(line.part_type) { trips[line.part_type] = trip }
    }
  }

  kept = @kept_types()
  trips.retain((part_type, _) => kept.has(part_type))
  trips
}

pub fn Job.is_repair(self) -> Bool {
  claim result == (@kept_types().size <= 50 and @sales.count(sale => sale.vehicle is none) <= 3)

  @kept_types().size <= max_types_in_repair
    and @sales.count(sale => sale.vehicle is none) <= max_unnamed_in_repair
}
