import keys
import server/scenarios
import ./shop { give_back, load, morning, receipt }

with scenarios
with Keys, keys.KeyChecks = shop.test_keys()

fn saved() -> Text {
  shop.stored("select receipt_id, part_type, sku from purchase order by 1, 2")
}

test "a receipt that names a customer and a vehicle has a row for each type that's kept from it" {
  shop.with_catalog(() => {
    load("receipts", [
      receipt("a", "ann", morning, "pump-2 pump-1 hose-1 hose-1"),
      receipt("b", "ann", morning, "belt-1", vehicle: none),
      receipt("c", none, morning, "belt-1"),
    ])
    expect saved() == "a hose hose-1, a pump pump-1"

    load("returns", [give_back("r", "a", "pump-1 hose-1")])
    expect saved() == "a hose hose-1, a pump pump-2"

    load("parts", [shop.Part { sku: "pump-2", part_type: "belt" }])
    expect saved() == "a belt pump-2, a hose hose-1"

    load("returns", [give_back("s", "a", "pump-2 hose-1")])
    expect saved() == ""
  })
}
