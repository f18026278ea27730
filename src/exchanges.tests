import keys
import server/scenarios
import ./shop {
  admin, afternoon, give_back, job_of, load, morning, new_year, receipt, report, stored,
  with_catalog,
}
import ./stores { with_gasket_comebacks }

with scenarios
with Keys, keys.KeyChecks = shop.test_keys()

test "only the replacement's job gets the trip, even if the exchanged receipt was in another" {
  with_catalog(() => {
    load("receipts", [
      receipt("a", "ann", new_year, "belt-1"),
      receipt("b", "ann", new_year + 60h, "pump-1"),
      receipt("c", "ann", new_year + 70h, "hose-1"),
      receipt("d", "ann", new_year + 100h, "gasket-1"),
      receipt("e", "ann", new_year + 132h, "pump-2"),
    ])
    load("returns", [give_back("r", "b", "pump-1")])
    expect job_of("a") == "a c belt:1 hose:2" and job_of("d") == "d e pump:1 gasket:2"

    // The job keeps its exchange when it's saved again, long after that receipt.
    load("receipts", [receipt("f", "ann", new_year + 172h, "coolant-1")])
    expect job_of("d") == "d e f pump:1 gasket:2 coolant:4"

    // An earlier replacement takes it away. This one has the same time, and a lower id.
    load("receipts", [receipt("a2", "ann", new_year + 60h, "pump-2")])
    expect job_of("d") == "d e f gasket:1 pump:2 coolant:3"
  })
}

test "the first replacement is found among more receipts than are compared at once" {
  many = max_compared + 1
  sales = List.filled_by(many, i => receipt("a{i}", "garage", new_year, "pump-1"))
  with_catalog(() => {
    load("receipts", sales)
    load("receipts", List.filled_by(many, i => receipt("b{i}", "garage", new_year + 1h, "pump-2")))
    load("returns", sales.map(sale => give_back(sale.id, sale.id, "pump-1")))
    expect stored("select replacement_id, count(*) from exchange group by 1") == "b0 {many}"
  })
}

// A customer comes back for a gasket, and later swaps the pump.
fn load_swap(swapped: Duration, is_returned_first: Bool) {
  load("receipts", [
    receipt("a", "cy", morning, "P1", branch: "east"),
    receipt("b", "cy", afternoon, "G1", branch: "east"),
  ])
  if is_returned_first { load("returns", [give_back("r", "a", "P1")]) }
  load("receipts", [receipt("c", "cy", morning + swapped, "P2", branch: "east")])
  if not is_returned_first { load("returns", [give_back("r", "a", "P1")]) }
}

test "a pump that's swapped within 72 hours wasn't forgotten, and its gasket was" {
  (swapped, is_returned_first) = (each(24h, 72h), each(false, true))
  with_gasket_comebacks(() => {
    load_swap(swapped, is_returned_first)
    expect job_of("b") == "b c pump:1 gasket:2"
    expect admin().get("/job?receipt=b").text_at("started_at") == "2027-01-01T15:00:00.000Z"
    expect report("branch=east") == "east: gasket 1/1"
    expect admin().get("/job?receipt=a").status() == 404
  })
}

test "a pump that's bought any later is no replacement" {
  is_returned_first = each(false, true)
  with_gasket_comebacks(() => {
    load_swap(72h + 1s, is_returned_first)
    expect job_of("b") == "b c gasket:1 pump:2"
  })
}

test "a gasket that was bought ten minutes after the pump, and swapped, wasn't forgotten" {
  with_gasket_comebacks(() => {
    load("receipts", [
      receipt("a", "cy", morning, "P1", branch: "east"),
      receipt("b", "cy", morning + 10m, "G1", branch: "east"),
      receipt("c", "cy", afternoon, "G2", branch: "east"),
    ])
    load("returns", [give_back("r", "b", "G1")])
    expect job_of("a") == "a c gasket:1 pump:1"
    expect report("") == "north: gasket 10/10"
  })
}

test "a returned receipt of another type, or for another vehicle, isn't a trip" {
  voided = each(
    receipt("a", "cy", morning, "W1"),
    receipt("a", "cy", morning, "P2", vehicle: "golf"),
    receipt("a", "cy", morning, "P2", vehicle: none),
  )
  with_gasket_comebacks(() => {
    load("receipts", [voided, receipt("b", "cy", afternoon, "P1 G1")])
    load("returns", [give_back("r", "a", voided.lines[0].sku)])
    expect job_of("b") == "b gasket:1 pump:1"
  })
}
