// Compares the server with a slow model, which shares none of its code and works everything out
// from the whole history. The server gets that history shuffled, in batches, and with repeats.
import keys
import random { Rng }
import server/scenarios
import ./shop { Receipt, Return, admin, load, stored }

with scenarios
with Keys, keys.KeyChecks = shop.test_keys()

const types: List<Text> = ["belt", "coolant", "gasket", "hose", "pump", "towel", "wiper"]

// ## The model

data Store { receipts: List<Receipt> = [], returns: List<Return> = [] }

fn units(lines: [shop.Line], part_type: Str) -> Int {
  lines.filter(line => line.sku.starts_with(part_type)).sum(line => line.quantity)
}

fn Store.kept(self, receipt: Receipt, part_type: Str) -> Bool {
  refunds = @returns.filter(refund => refund.receipt == receipt.id)
  units(receipt.lines, part_type) > refunds.sum(refund => units(refund.lines, part_type))
}

fn vehicle_of(group: [Receipt]) -> Text? {
  (try group.first_where(each => each.vehicle is not none)).vehicle
}

fn group_to_join(groups: [List<Receipt>], receipt: Receipt) -> Int? {
  if receipt.customer is none { return none }
  open = List.filled_by(groups.size, i => i).filter(i => {
    groups[i][0].customer == receipt.customer and receipt.sold_at <= groups[i][0].sold_at + 72h
  })

  for i in open {
    if vehicle_of(groups[i]) == receipt.vehicle { return i }
  }

  [only] = open else return none
  if receipt.vehicle is none or vehicle_of(groups[only]) is none { only } else { none }
}

// For each job, the trip of each of its types.
fn Store.jobs(self) -> List<Map<Text, Int>> {
  var groups = List<List<Receipt>>()
  for receipt in @receipts.sorted_by(each => (each.sold_at, each.id[..])) {
    if not types.any(part_type => @kept(receipt, part_type)) { continue }
    if group_to_join(groups, receipt) is some(i) {
      groups[i].push(receipt)
    } else {
      groups.push([receipt])
    }
  }

  groups.map(group => {
    kept = types.filter(part_type => group.any(receipt => @kept(receipt, part_type)))
    Map.of(kept, part_type => (part_type, trip_of(group, part_type)))
  })
}

fn trip_of(group: [Receipt], part_type: Str) -> Int {
  first =
    group.find_where(receipt => units(receipt.lines, part_type) > 0) else panic("it was bought")
  1 + List.filled_by(first, i => group[i + 1].sold_at - group[i].sold_at).count(gap => gap > 30m)
}

// The jobs with both types, and those in which the second came later.
fn shared(jobs: [Map<Text, Int>], one: Str, other: Str) -> (Int, Int) {
  both = jobs.filter(job => job.has(one) and job.has(other))
  (both.size, both.count(job => job[other] > job[one]))
}

fn pair_counts(jobs: [Map<Text, Int>]) -> Text {
  types
    .flat_map(one => types.filter_map(other => {
      (together, later) = shared(jobs, one, other)
      alone = jobs.count(job => job.size == 1 and job.has(one) and job.has(other))
      if together > 0 { some("{one} {other} {together} {later} {alone}") } else { none }
    }))
    .join(", ")
}

// The jobs with both types, with only the first, with only the second, and with neither.
fn cells(jobs: [Map<Text, Int>], one: Str, other: Str) -> (Int, Int, Int, Int) {
  a = shared(jobs, one, other).0
  (b, c) = (jobs.count(job => job.has(one)) - a, jobs.count(job => job.has(other)) - a)
  (a, b, c, jobs.size - a - b - c)
}

fn doubles(jobs: [Map<Text, Int>], one: Str, other: Str) -> Bool {
  (a, b, c, d) = cells(jobs, one, other)
  a * (c + d) >= 2 * c * (a + b)
}

// Zero unless the two types are linked.
fn score(jobs: [Map<Text, Int>], one: Str, other: Str) -> Int {
  (a, b, c, d) = cells(jobs, one, other)
  is_linked = a >= 5
    and a * d > b * c
    and doubles(jobs, one, other)
    and doubles(jobs.filter(job => job.size > 1), one, other)
    and jobs.size * (a * d - b * c).pow(2) >= 16 * (a + b) * (c + d) * (a + c) * (b + d)
  if is_linked { 1000 * (a + 2 * shared(jobs, one, other).1) / (a + b) } else { 0 }
}

// A tie goes to the type with more comebacks, and then to the first by code.
fn reminders(jobs: [Map<Text, Int>], first: Str, second: Str) -> List<(Int, Text)> {
  var scored = List<(Int, Int, Text)>()
  for other in types {
    by_trigger = [first, second].map(one => (score(jobs, one, other), shared(jobs, one, other).1))
    (best, comebacks) = by_trigger.sorted()[1]
    if other != first and other != second and best >= 100 { scored.push((best, comebacks, other)) }
  }

  scored.sort_by(each => (-each.0, -each.1))
  scored.first_items(3).map(each => (each.0, each.2))
}

// ## Random histories

// The times often tie, or are exactly at the end of a trip or of a job.
fn random_receipt(edit rng: Rng, id: Int) -> Receipt {
  customer = rng.below(40)
  kit = if customer % 3 == 0 { "pump gasket coolant hose belt towel" } else { "wiper towel" }
  var lines = List<shop.Line>()
  while lines.is_empty() {
    for part_type in kit.words() {
      if rng.below(3) > 0 {
        lines.push(shop.Line { sku: "{part_type}-{1 + rng.below(2)}", quantity: 1 + rng.below(2) })
      }
    }
  }

  vehicles: List<Text?> = [none, "civic", "civic", "f150"]
  Receipt {
    id: "r{id}",
    customer: if customer < 3 { none } else { "c{customer}" },
    vehicle: vehicles[rng.below(4)],
    sold_at: Moment.epoch() + 36h * rng.below(6) + 30m * rng.below(3),
    lines,
  }
}

fn random_return(edit rng: Rng, receipt: Receipt) -> Return {
  one_unit: List<shop.Line> = [shop.Line { sku: receipt.lines[0].sku, quantity: 1 }]
  Return {
    id: receipt.id,
    receipt: receipt.id,
    lines: if rng.below(2) == 0 { receipt.lines } else { one_unit },
  }
}

fn load_more(edit rng: Rng, edit store: Store) {
  for _ in 0..10 {
    store.receipts.push(random_receipt(edit rng, store.receipts.size))
  }

  load("receipts", store.receipts.last_items(12))
  for _ in 0..2 {
    sold = store.receipts[rng.below(store.receipts.size)]
    if not store.returns.any(refund => refund.id == sold.id) {
      store.returns.push(random_return(edit rng, sold))
    }
  }

  load("returns", store.returns.last_items(3))
}

test "the server's counts and reminders agree with the model's" {
  set_time_limit(5m)
  var rng = random.new(each(1, 2, 3, 4)), store = Store {}
  shop.with_catalog(() => {
    for _ in 0..25 {
      load_more(edit rng, edit store)
      so_far = store.jobs()
      expect stored("select * from pair where jobs > 0 order by 1, 2") == pair_counts(so_far)
      expect stored("select jobs, alone from job_total")
        == "{so_far.size} {so_far.count(job => job.size == 1)}"
    }

    jobs = store.jobs()
    expect reminders(jobs, "pump", "pump").size == 3
    for index, first in types {
      for second in types[index..] {
        reply = admin().get("/reminders?vehicle=civic&sku={first}-1&sku={second}-2")
        given = List.filled_by(reply.int_at("reminders.size"), i => {
          (reply.int_at("reminders.{i}.score"), reply.text_at("reminders.{i}.part_type"))
        })

        expect given == reminders(jobs, first, second)
      }
    }
  })
}
