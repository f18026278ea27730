// Each word is a part type, of which one unit was bought. With a "-" in front, it was returned.
fn sale(id: Str, after: Duration, types: Str, vehicle: Text? = "civic") -> Sale {
  lines = types.words().map(word => Line {
    part_type: word.trim_prefix("-"),
    bought: 1,
    returned: if word.starts_with("-") { 1 } else { 0 },
  })

  Sale { id, branch: "north", customer: "ann", vehicle, sold_at: Moment.epoch() + after, lines }
}

fn jobs_of(sales: [Sale]) -> List<Job> {
  var jobs = List<Job>()
  for next in sales { place(edit jobs, next) }
  jobs
}

// The ids of each job's sales, as in "ab c".
fn grouped(sales: [Sale]) -> Text {
  jobs_of(sales).map(job => job.sales.map(member => member.id).join("")).join(" ")
}

// The first job's part types and their trips, as in "pump:1 gasket:2".
fn trips(sales: [Sale], exchanged: [Sale] = []) -> Text {
  jobs_of(sales)[0]
    .trips_by_type(exchanged)
    .map((part_type, trip) => "{part_type}:{trip}")
    .join(" ")
}

test "a job lasts 72 hours from its first sale" {
  expect grouped([sale("a", 0s, "pump"), sale("b", 72h, "hose"), sale("c", 72h + 1s, "belt")])
    == "ab c"
}

test "each vehicle has its own job" {
  expect grouped([sale("a", 0s, "pump"), sale("b", 0s, "belt", "f150"), sale("c", 2h, "hose")])
    == "ac b"
}

test "a sale with no vehicle joins the only open job, and doesn't guess between two" {
  (civic, unnamed) = (sale("a", 0s, "pump"), sale("c", 2h, "coolant", none))
  expect grouped([civic, unnamed]) == "ac"
  expect grouped([civic, sale("b", 1h, "belt", "f150"), unnamed]) == "a b c"
}

test "a job with no vehicle takes the first that's named" {
  sales = [sale("a", 0s, "pump", none), sale("b", 1h, "hose"), sale("c", 2h, "belt", "f150")]
  expect grouped(sales) == "ab c"
}

test "each walk-in's sale is a job by itself" {
  walk_in = Sale { ..sale("a", 0s, "pump"), customer: none }
  expect grouped([walk_in, Sale { ..walk_in, id: "b" }]) == "a b"
}

test "a new trip begins after more than half an hour away" {
  expect trips([
    sale("a", 0s, "pump pump"),
    sale("b", 30m, "hose"),
    sale("c", 1h + 1s, "gasket hose"),
    sale("d", 24h, "belt"),
  ]) == "pump:1 hose:1 gasket:2 belt:3"
}

test "returned parts don't count, and a sale returned in full isn't a trip" {
  expect trips([sale("a", 0s, "pump -belt hose -hose")]) == "pump:1 hose:1"
  expect trips([sale("a", 0s, "-pump"), sale("b", 4h, "pump gasket")]) == "pump:1 gasket:1"
}

test "an exchanged part wasn't forgotten" {
  expect trips([sale("a", 0s, "pump -gasket"), sale("b", 4h, "gasket")]) == "pump:1 gasket:1"
}

test "an exchanged sale can make a trip or join two, but adds no type" {
  sales = [sale("b", 2h, "gasket"), sale("c", 3h, "pump")]
  expect trips(sales, [sale("a", 0s, "-pump -hose")]) == "pump:1 gasket:2"
  expect trips(sales, [sale("a", 150m, "-pump")]) == "gasket:1 pump:1"
}

type Hours = Int where 0 <= it <= 80
type Vehicle = civic | f150
data Visit { hours_away: Hours, vehicle: Vehicle?, is_order: Bool }

test "stock orders are jobs by themselves, and the others are as they'd be without them" (
  visits: List<Visit>,
) {
  many_types = List.filled_by(51, i => "t{i}").join(" ")
  sales = List.filled_by(visits.size, i => {
    after = 1h * visits[..i + 1].sum(visit => visit.hours_away)
    types = if visits[i].is_order { many_types[..] } else { "pump" }
    sale("{i}", after, types, visits[i].vehicle.map(vehicle => copy vehicle.name))
  })

  orders = sales.filter(each => each.lines.size > 1)
  repairs = sales.filter(each => each.lines.size == 1)
  expected = jobs_of(repairs) + orders.map(order => Job.new(order))
  expect jobs_of(sales).sorted_by(job => job.id()) == expected.sorted_by(job => job.id())
}
