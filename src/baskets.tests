import keys
import time
import server/scenarios
import ./shop { admin, give_back, load, receipt, refusal, suggested }
import ./stores { with_pumps_and_towels, with_walk_ins }

with scenarios
with Keys, keys.KeyChecks = shop.test_keys()

test "a type in the basket isn't suggested, even under another SKU" {
  with_pumps_and_towels(() => {
    expect suggested("vehicle=civic&sku=pump-1&sku=gasket-2") == "coolant-1"
  })
}

test "an empty basket or an unknown SKU is refused" {
  shop.with_catalog(() => {
    expect admin().get("/reminders?vehicle=civic").status() == 400
    expect refusal(admin().get("/reminders?sku=pump-1&sku=wing-1")) == "422 not_loaded sku[1]"
    expect suggested("vehicle=civic&sku=pump-1") == ""
  })
}

test "what a customer has already bought for this job counts as in the basket" {
  with_pumps_and_towels(() => {
    load("receipts", [receipt("a", "ann", Clock.now() - 71h, "pump-1")])
    expect suggested("vehicle=civic&sku=gasket-1&customer=ann") == "coolant-1"
    expect suggested("vehicle=civic&sku=towel-1&customer=ann") == "gasket-1 coolant-1"
    expect suggested("vehicle=civic&sku=gasket-1&customer=bo") == "coolant-1 pump-1"
    expect suggested("vehicle=f150&sku=gasket-2&customer=ann") == "coolant-2 pump-2"
    scenarios.wait(61m)
    expect suggested("vehicle=civic&sku=gasket-1&customer=ann") == "coolant-1 pump-1"
  })
}

test "a job that has grown past 50 types isn't taken as already bought, until one is returned" {
  others = List.filled_by(50, i => "t{i + 1}")
  query = "sku=pump&vehicle=civic&customer=cy"
  with_walk_ins(() => {
    shop.load_universal_parts(others.join(" "))
    first_sold = Clock.now() - 5h
    skus = ["gasket {others[..25].join(" ")}", others[25..].join(" "), "t1"]
    load(
      "receipts",
      List.filled_by(3, i => receipt("{i}", "cy", first_sold + 1h * i, skus[i], branch: "south")),
    )

    job = admin().get("/job?receipt=0")
    expect job.json_at("receipts") == `["0","1","2"]` and job.json_at("is_repair") == "false"
    expect shop.listed_parts(query) == "gasket ({time.date(first_sold).text()})"
    expect admin().get("/reminders?{query}").int_at("reminders.0.score") == 1000

    load("returns", [give_back("r", "1", "t50")])
    expect admin().get("/job?receipt=0").json_at("is_repair") == "true"
    expect suggested(query) == ""
  })
}
