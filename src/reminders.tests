import keys
import server/scenarios
import ./shop {
  admin, afternoon, give_back, lift, load, morning, mute, new_year, receipt, refusal, suggested,
}

with scenarios
with Keys, keys.KeyChecks = shop.test_keys()

// Ten pump jobs, each with coolant and a gasket, of which four were forgotten. Twenty wiper jobs.
// Everyone buys towels.
fn with_history(scene: fn()) {
  var sales = List<shop.Receipt>()
  for i in 0..10 {
    sales.push(receipt("pump{i}", "p{i}", morning, "pump-1 coolant-1 towel-1"))
    sales.push(receipt("gasket{i}", "p{i}", if i < 4 { afternoon } else { morning }, "gasket-1"))
  }

  for i in 0..20 {
    sales.push(receipt("wiper{i}", "w{i}", morning, "wiper-1 towel-1"))
  }

  shop.with_catalog(() => {
    load("receipts", sales)
    scene()
  })
}

test "a pump calls for the forgotten gasket first, and never for towels" {
  with_history(() => {
    expect suggested("vehicle=civic&sku=pump-1") == "gasket-1 coolant-1"
    expect suggested("vehicle=civic&sku=wiper-1") == ""
    expect suggested("vehicle=civic&sku=towel-1") == ""
  })
}

test "counter staff see why, and strangers see nothing" {
  with_history(() => {
    path = "/reminders?vehicle=civic&sku=pump-1"
    expect scenarios.anonymous().get(path).status() == 401
    expect shop.hire(:counter).get(path).json_at("reminders.0")
      == `{"part_type":"gasket","name":"GASKET","because_of":"pump","score":1800,"evidence":`
        + `{"all_jobs":30,"trigger_jobs":10,"companion_jobs":10,"together":10,"came_back":4,`
        + `"all_alone":0,"trigger_alone":0,"companion_alone":0},`
        + `"parts":[{"sku":"gasket-1","name":"A part"}]}`
  })
}

test "a type in the basket isn't suggested, even under another SKU" {
  with_history(() => {
    expect suggested("vehicle=civic&sku=pump-1&sku=gasket-2") == "coolant-1"
  })
}

test "only parts that fit are suggested" {
  with_history(() => {
    expect suggested("vehicle=f150&sku=pump-2") == "gasket-2 coolant-2"
    expect suggested("vehicle=unknown&sku=pump-1") == "" and suggested("sku=pump-1") == ""

    load("fitments", [shop.Fitment { sku: "gasket-2", vehicle: "f150", fits: false }])
    load("parts", [shop.Part { sku: "coolant-1", part_type: "coolant", is_universal: true }])
    expect suggested("vehicle=f150&sku=pump-2") == "coolant-1 coolant-2"
    expect suggested("vehicle=civic&sku=pump-1") == "gasket-1 coolant-1"
    expect suggested("sku=pump-1") == "coolant-1"
  })
}

test "a part that most people return stops being suggested" {
  with_history(() => {
    load("returns", List.filled_by(6, i => give_back("r{i}", "pump{i}", "coolant-1")))
    expect suggested("vehicle=civic&sku=pump-1") == "gasket-1"
  })
}

test "an empty basket or an unknown SKU is refused" {
  shop.with_catalog(() => {
    expect admin().get("/reminders?vehicle=civic").status() == 400
    expect refusal(admin().get("/reminders?sku=pump-1&sku=wing-1")) == "422 not_loaded sku[1]"
    expect suggested("vehicle=civic&sku=pump-1") == ""
  })
}

test "what a customer has already bought for this job counts as in the basket" {
  with_history(() => {
    load("receipts", [receipt("a", "ann", Clock.now() - 71h, "pump-1")])
    expect suggested("vehicle=civic&sku=gasket-1&customer=ann") == "coolant-1"
    expect suggested("vehicle=civic&sku=towel-1&customer=ann") == "gasket-1 coolant-1"
    expect suggested("vehicle=civic&sku=gasket-1&customer=bo") == "coolant-1 pump-1"
    expect suggested("vehicle=f150&sku=gasket-2&customer=ann") == "coolant-2 pump-2"
    scenarios.wait(61m)
    expect suggested("vehicle=civic&sku=gasket-1&customer=ann") == "coolant-1 pump-1"
  })
}

test "a muted pair gives no reminder when its first type is in the open repair" {
  with_history(() => {
    load("receipts", [receipt("a", "ann", Clock.now() - 1h, "pump-1")])
    load("mutes", [mute("pump", "gasket")])
    expect suggested("vehicle=civic&sku=towel-1&customer=ann") == "coolant-1"

    // A pump that calls for nothing has still been bought.
    load("mutes", [mute("pump")])
    expect suggested("vehicle=civic&sku=towel-1&customer=ann") == ""
    expect suggested("vehicle=civic&sku=gasket-1&customer=ann") == "coolant-1"
  })
}

test "a mute of everything covers types that are loaded later, and has no exceptions" {
  with_history(() => {
    load("mutes", [mute("belt")])
    sku = shop.load_other_types(1)
    load("fitments", [shop.Fitment { sku, vehicle: "civic" }])
    load("receipts", List.filled_by(5, i => receipt("b{i}", "b{i}", morning, "belt-1 {sku}")))
    load("mutes", [lift("belt", sku)])
    expect suggested("vehicle=civic&sku=belt-1") == ""
    load("mutes", [lift("belt")])
    expect suggested("vehicle=civic&sku=belt-1") == sku
  })
}

test "a garage's stock order neither hides a repair's reminders nor adds others" {
  with_history(() => {
    others = shop.load_other_types(49)
    skus = "gasket-2 belt-2 {others}"
    load("receipts", [receipt("order", "garage", Clock.now() - 24h, skus, vehicle: none)])
    expect suggested("vehicle=civic&sku=pump-1&customer=garage") == "gasket-1 coolant-1"
    expect suggested("vehicle=civic&sku=wiper-1&customer=garage") == ""

    // With 50 types left, it's a repair.
    load("returns", [give_back("r", "order", "t0")])
    expect suggested("vehicle=civic&sku=pump-1&customer=garage") == "coolant-1"
  })
}

test "a job that has grown past 50 types isn't taken as already bought, until one is returned" {
  others = List.filled_by(50, i => "t{i + 1}")
  query = "sku=pump&vehicle=civic&customer=cy"
  shop.with_walk_ins(() => {
    shop.load_universal_parts(others.join(" "))
    first_sold = Clock.now() - 5h
    skus = ["gasket {others[..25].join(" ")}", others[25..].join(" "), "t1"]
    load(
      "receipts",
      List.filled_by(3, i => receipt("{i}", "cy", first_sold + 1h * i, skus[i], branch: "south")),
    )

    job = admin().get("/job?receipt=0")
    expect job.json_at("receipts") == `["0","1","2"]` and job.json_at("is_repair") == "false"
    expect shop.listed(query) == "gasket ({time.date(first_sold).text()})"
    expect admin().get("/reminders?{query}").int_at("reminders.0.score") == 1000

    load("returns", [give_back("r", "1", "t50")])
    expect admin().get("/job?receipt=0").json_at("is_repair") == "true"
    expect suggested(query) == ""
  })
}

test "many one-item sales don't make an item that goes with every repair look linked to one" {
  var sales = List.filled_by(60, i => receipt("w{i}", "w{i}", morning, "wiper-1"))
  for i in 0..10 {
    sales.push(receipt("p{i}", "p{i}", morning, "pump-1 gasket-1 towel-1"))
    sales.push(receipt("b{i}", "b{i}", morning, "belt-1 hose-1 towel-1"))
  }

  shop.with_catalog(() => {
    load("receipts", sales)
    expect suggested("vehicle=civic&sku=pump-1") == "gasket-1"
  })
}

test "towels aren't suggested for a rare repair that had them a few times by luck" {
  var sales = List.filled_by(600, i => receipt("w{i}", "w{i}", morning, "wiper-1"))
  for i in 0..100 {
    sales.push(
      receipt("b{i}", "b{i}", morning, "belt-1 hose-1 {if i < 30 { "towel-1" } else { "" }}")
    )
  }

  for i in 0..8 {
    sales.push(
      receipt("p{i}", "p{i}", morning, "pump-1 gasket-1 {if i < 5 { "towel-1" } else { "" }}")
    )
  }

  shop.with_catalog(() => {
    load("receipts", sales)
    expect suggested("vehicle=civic&sku=pump-1") == "gasket-1"
  })
}

test "towels that go with every repair don't call for the commonest repair's parts" {
  var sales = List.filled_by(200, i => receipt("w{i}", "w{i}", morning, "wiper-1"))
  for i in 0..10 {
    sales.push(receipt("p{i}", "p{i}", morning, "pump-1 gasket-1 towel-1"))
    sales.push(receipt("b{i}", "b{i}", morning, "belt-1 hose-1 towel-1"))
    sales.push(receipt("c{i}", "c{i}", morning, "coolant-1 towel-1"))
  }

  shop.with_catalog(() => {
    load("receipts", sales)
    expect suggested("vehicle=civic&sku=towel-1") == ""
    expect suggested("vehicle=civic&sku=pump-1&sku=towel-1") == "gasket-1"
  })
}

test "a reminder lists the first ten parts that fit" {
  with_history(() => {
    load("parts", List.filled_by(10, i => shop.Part {
      sku: "a{i}",
      part_type: "coolant",
      is_universal: true,
    }))

    expect suggested("vehicle=civic&sku=pump-1&sku=gasket-1") == "a0 a1 a2 a3 a4 a5 a6 a7 a8 a9"
  })
}

// The query leaves out rare pairs before `choose` sees them. The model's histories are too short to
// have a pair near its limit.
test "five comebacks are just enough for a reminder in 150 jobs, and not in 151" {
  var sales = List.filled_by(1000, i => receipt("w{i}", "w{i}", morning, "wiper-1"))
  for i in 0..150 { sales.push(receipt("p{i}", "p{i}", morning, "pump-1")) }
  for i in 0..5 { sales.push(receipt("g{i}", "p{i}", afternoon, "gasket-1")) }

  shop.with_catalog(() => {
    for batch in sales.chunks(1000) { load("receipts", batch) }
    expect suggested("vehicle=civic&sku=pump-1") == "gasket-1"
    load("receipts", [receipt("a", "ann", morning, "pump-1")])
    expect suggested("vehicle=civic&sku=pump-1") == ""
  })
}
