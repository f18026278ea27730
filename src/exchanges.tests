import keys
import server/scenarios
import ./shop { give_back, job_of, load, new_year, receipt, stored, with_catalog }

with scenarios
with Keys, keys.KeyChecks = shop.test_keys()

test "only the replacement's job gets the trip, even if the exchanged receipt was in another" {
  with_catalog(() => {
    load("receipts", [
      receipt("a", "ann", new_year, "belt-1"),
      receipt("b", "ann", new_year + 60h, "pump-1"),
      receipt("c", "ann", new_year + 70h, "hose-1"),
      receipt("d", "ann", new_year + 100h, "gasket-1"),
      receipt("e", "ann", new_year + 132h, "pump-2"),
    ])
    load("returns", [give_back("r", "b", "pump-1")])
    expect job_of("a") == "a c belt:1 hose:2" and job_of("d") == "d e pump:1 gasket:2"

    // The job keeps its exchange when it's saved again, long after that receipt.
    load("receipts", [receipt("f", "ann", new_year + 172h, "coolant-1")])
    expect job_of("d") == "d e f pump:1 gasket:2 coolant:4"

    // An earlier replacement takes it away. This one has the same time, and a lower id.
    load("receipts", [receipt("a2", "ann", new_year + 60h, "pump-2")])
    expect job_of("d") == "d e f gasket:1 pump:2 coolant:3"
  })
}

test "the first replacement is found among more receipts than are compared at once" {
  many = max_compared + 1
  sales = List.filled_by(many, i => receipt("a{i}", "garage", new_year, "pump-1"))
  with_catalog(() => {
    load("receipts", sales)
    load("receipts", List.filled_by(many, i => receipt("b{i}", "garage", new_year + 1h, "pump-2")))
    load("returns", sales.map(sale => give_back(sale.id, sale.id, "pump-1")))
    expect stored("select replacement_id, count(*) from exchange group by 1") == "b0 {many}"
  })
}
