import keys
import server/scenarios
import ./shop { afternoon, give_back, load, morning, receipt, suggested }
import ./stores { with_pumps_and_towels }

with scenarios
with Keys, keys.KeyChecks = shop.test_keys()

test "a pump calls for the forgotten gasket first, and never for towels" {
  with_pumps_and_towels(() => {
    expect suggested("vehicle=civic&sku=pump-1") == "gasket-1 coolant-1"
    expect suggested("vehicle=civic&sku=wiper-1") == ""
    expect suggested("vehicle=civic&sku=towel-1") == ""
  })
}

test "counter staff see why, and strangers see nothing" {
  with_pumps_and_towels(() => {
    path = "/reminders?vehicle=civic&sku=pump-1"
    expect scenarios.anonymous().get(path).status() == 401
    expect shop.hire(:counter).get(path).json_at("reminders.0")
      == `{"part_type":"gasket","name":"GASKET","because_of":"pump","score":1800,"evidence":`
        + `{"all_jobs":30,"trigger_jobs":10,"companion_jobs":10,"together":10,"came_back":4,`
        + `"all_alone":0,"trigger_alone":0,"companion_alone":0},`
        + `"parts":[{"sku":"gasket-1","name":"A part"}]}`
  })
}

test "a part that most people return stops being suggested" {
  with_pumps_and_towels(() => {
    load("returns", List.filled_by(6, i => give_back("r{i}", "pump{i}", "coolant-1")))
    expect suggested("vehicle=civic&sku=pump-1") == "gasket-1"
  })
}

test "many one-item sales don't make an item that goes with every repair look linked to one" {
  var sales = List.filled_by(60, i => receipt("w{i}", "w{i}", morning, "wiper-1"))
  for i in 0..10 {
    sales.push(receipt("p{i}", "p{i}", morning, "pump-1 gasket-1 towel-1"))
    sales.push(receipt("b{i}", "b{i}", morning, "belt-1 hose-1 towel-1"))
  }

  shop.with_catalog(() => {
    load("receipts", sales)
    expect suggested("vehicle=civic&sku=pump-1") == "gasket-1"
  })
}

test "towels aren't suggested for a rare repair that had them a few times by luck" {
  var sales = List.filled_by(600, i => receipt("w{i}", "w{i}", morning, "wiper-1"))
  for i in 0..100 {
    sales.push(
      receipt("b{i}", "b{i}", morning, "belt-1 hose-1 {if i < 30 { "towel-1" } else { "" }}")
    )
  }

  for i in 0..8 {
    sales.push(
      receipt("p{i}", "p{i}", morning, "pump-1 gasket-1 {if i < 5 { "towel-1" } else { "" }}")
    )
  }

  shop.with_catalog(() => {
    load("receipts", sales)
    expect suggested("vehicle=civic&sku=pump-1") == "gasket-1"
  })
}

test "towels that go with every repair don't call for the commonest repair's parts" {
  var sales = List.filled_by(200, i => receipt("w{i}", "w{i}", morning, "wiper-1"))
  for i in 0..10 {
    sales.push(receipt("p{i}", "p{i}", morning, "pump-1 gasket-1 towel-1"))
    sales.push(receipt("b{i}", "b{i}", morning, "belt-1 hose-1 towel-1"))
    sales.push(receipt("c{i}", "c{i}", morning, "coolant-1 towel-1"))
  }

  shop.with_catalog(() => {
    load("receipts", sales)
    expect suggested("vehicle=civic&sku=towel-1") == ""
    expect suggested("vehicle=civic&sku=pump-1&sku=towel-1") == "gasket-1"
  })
}

// The query leaves out rare pairs before `choose` sees them. The model's histories are too short to
// have a pair near its limit.
test "five comebacks are just enough for a reminder in 150 jobs, and not in 151" {
  var sales = List.filled_by(1000, i => receipt("w{i}", "w{i}", morning, "wiper-1"))
  for i in 0..150 { sales.push(receipt("p{i}", "p{i}", morning, "pump-1")) }
  for i in 0..5 { sales.push(receipt("g{i}", "p{i}", afternoon, "gasket-1")) }

  shop.with_catalog(() => {
    for batch in sales.chunks(1000) { load("receipts", batch) }
    expect suggested("vehicle=civic&sku=pump-1") == "gasket-1"
    load("receipts", [receipt("a", "ann", morning, "pump-1")])
    expect suggested("vehicle=civic&sku=pump-1") == ""
  })
}
