// Receipts with over 50 types, which are kept out of repairs, reports and baskets.
import keys
import server/scenarios
import ./shop { admin, afternoon, give_back, job_of, load, morning, receipt, report, suggested }
import ./stores { with_gasket_comebacks, with_pumps_and_towels }

with scenarios
with Keys, keys.KeyChecks = shop.test_keys()

test "a stock order before a repair, or in the middle of it, is a job by itself" {
  ordered = each(0h, 4h)
  with_gasket_comebacks(() => {
    others = shop.load_other_types(51)
    load("receipts", [
      receipt("a", "cy", morning + ordered, others, vehicle: none, branch: "east"),
      receipt("b", "cy", morning + 2h, "P1", branch: "east"),
      receipt("c", "cy", afternoon, "G1", vehicle: none, branch: "east"),
    ])
    order = admin().get("/job?receipt=a")
    expect order.json_at("receipts") == `["a"]` and order.json_at("is_repair") == "false"
    expect job_of("b") == "b c pump:1 gasket:2"
    expect report("branch=east") == "east: gasket 1/1"
  })
}

test "a gasket that was bought after a stock order isn't offered again" {
  with_gasket_comebacks(() => {
    load("receipts", [
      receipt("a", "cy", Clock.now() - 5h, shop.load_other_types(51), vehicle: none),
      receipt("b", "cy", Clock.now() - 3h, "G1"),
    ])
    expect suggested("sku=P1&vehicle=civic&customer=cy") == ""
    expect suggested("sku=P1&customer=cy") == ""
    expect suggested("sku=P1&vehicle=civic") == "G1"
  })
}

test "a garage's stock order neither hides a repair's reminders nor adds others" {
  with_pumps_and_towels(() => {
    others = shop.load_other_types(49)
    skus = "gasket-2 belt-2 {others}"
    load("receipts", [receipt("order", "garage", Clock.now() - 24h, skus, vehicle: none)])
    expect suggested("vehicle=civic&sku=pump-1&customer=garage") == "gasket-1 coolant-1"
    expect suggested("vehicle=civic&sku=wiper-1&customer=garage") == ""

    // With 50 types left, it's a repair.
    load("returns", [give_back("r", "order", "t0")])
    expect suggested("vehicle=civic&sku=pump-1&customer=garage") == "coolant-1"
  })
}
