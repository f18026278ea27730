// The owner's cases, which each start from the example in README.md.
import keys
import server/scenarios
import ./shop {
  Fitment, Part, Receipt, admin, afternoon, give_back, job_of, load, morning, receipt, report,
  suggested,
}

with scenarios
with Keys, keys.KeyChecks = shop.test_keys()

// Ten customers came back for a gasket. G1 is universal, and P2 and G2 have no fitments.
fn with_example(scene: fn()) {
  var sales = List<Receipt>()
  for n in 1..=10 {
    sales.push(receipt("a{n}", "ann{n}", morning, "P1"))
    sales.push(receipt("b{n}", "ann{n}", afternoon, "G1"))
    sales.push(receipt("c{n}", "bo{n}", morning + 3h, "W1"))
  }

  shop.with_server(() => {
    load("part_types", ["pump", "gasket", "wiper"].map(code => shop.PartType { code, name: code }))
    load("parts", [
      Part { sku: "P1", part_type: "pump" },
      Part { sku: "P2", part_type: "pump" },
      Part { sku: "G1", part_type: "gasket", is_universal: true },
      Part { sku: "G2", part_type: "gasket" },
      Part { sku: "W1", part_type: "wiper" },
    ])
    load("fitments", ["P1", "G1"].map(sku => Fitment { sku, vehicle: "civic" }))
    load("receipts", sales)
    scene()
  })
}

// What's suggested with a pump for the civic, for no vehicle and for a golf.
fn offers() -> List<Text> {
  ["civic", "", "golf"].map(vehicle => suggested("sku=P1&vehicle={vehicle}"))
}

test "a universal part that doesn't fit the civic isn't offered for it, until it does" {
  with_example(() => {
    load("fitments", [Fitment { sku: "G1", vehicle: "civic", fits: false }])
    load("parts", [Part { sku: "G1", part_type: "gasket", is_universal: true }])
    expect offers() == ["", "", "G1"]
    load("fitments", [Fitment { sku: "G2", vehicle: "civic" }])
    expect offers() == ["G2", "", "G1"]
    load("fitments", [Fitment { sku: "G1", vehicle: "civic", fits: true }])
    expect offers() == ["G1 G2", "G1", "G1"]
  })
}

test "a stock order before a repair, or in the middle of it, is a job by itself" {
  ordered = each(0h, 4h)
  with_example(() => {
    others = shop.load_other_types(51)
    load("receipts", [
      receipt("a", "cy", morning + ordered, others, vehicle: none, branch: "east"),
      receipt("b", "cy", morning + 2h, "P1", branch: "east"),
      receipt("c", "cy", afternoon, "G1", vehicle: none, branch: "east"),
    ])
    order = admin().get("/job?receipt=a")
    expect order.json_at("receipts") == `["a"]` and order.json_at("is_repair") == "false"
    expect job_of("b") == "b c pump:1 gasket:2"
    expect report("branch=east") == "east: gasket 1/1"
  })
}

test "a gasket that was bought after a stock order isn't offered again" {
  with_example(() => {
    load("receipts", [
      receipt("a", "cy", Clock.now() - 5h, shop.load_other_types(51), vehicle: none),
      receipt("b", "cy", Clock.now() - 3h, "G1"),
    ])
    expect suggested("sku=P1&vehicle=civic&customer=cy") == ""
    expect suggested("sku=P1&customer=cy") == ""
    expect suggested("sku=P1&vehicle=civic") == "G1"
  })
}

// A customer comes back for a gasket, and later swaps the pump.
fn load_swap(swapped: Duration, is_returned_first: Bool) {
  load("receipts", [
    receipt("a", "cy", morning, "P1", branch: "east"),
    receipt("b", "cy", afternoon, "G1", branch: "east"),
  ])
  if is_returned_first { load("returns", [give_back("r", "a", "P1")]) }
  load("receipts", [receipt("c", "cy", morning + swapped, "P2", branch: "east")])
  if not is_returned_first { load("returns", [give_back("r", "a", "P1")]) }
}

test "a pump that's swapped within 72 hours wasn't forgotten, and its gasket was" {
  (swapped, is_returned_first) = (each(24h, 72h), each(false, true))
  with_example(() => {
    load_swap(swapped, is_returned_first)
    expect job_of("b") == "b c pump:1 gasket:2"
    expect admin().get("/job?receipt=b").text_at("started_at") == "2027-01-01T15:00:00.000Z"
    expect report("branch=east") == "east: gasket 1/1"
    expect admin().get("/job?receipt=a").status() == 404
  })
}

test "a pump that's bought any later is no replacement" {
  is_returned_first = each(false, true)
  with_example(() => {
    load_swap(72h + 1s, is_returned_first)
    expect job_of("b") == "b c gasket:1 pump:2"
  })
}

test "a gasket that was bought ten minutes after the pump, and swapped, wasn't forgotten" {
  with_example(() => {
    load("receipts", [
      receipt("a", "cy", morning, "P1", branch: "east"),
      receipt("b", "cy", morning + 10m, "G1", branch: "east"),
      receipt("c", "cy", afternoon, "G2", branch: "east"),
    ])
    load("returns", [give_back("r", "b", "G1")])
    expect job_of("a") == "a c gasket:1 pump:1"
    expect report("") == "north: gasket 10/10"
  })
}

test "a returned receipt of another type, or for another vehicle, isn't a trip" {
  voided = each(
    receipt("a", "cy", morning, "W1"),
    receipt("a", "cy", morning, "P2", vehicle: "golf"),
    receipt("a", "cy", morning, "P2", vehicle: none),
  )
  with_example(() => {
    load("receipts", [voided, receipt("b", "cy", afternoon, "P1 G1")])
    load("returns", [give_back("r", "a", voided.lines[0].sku)])
    expect job_of("b") == "b gasket:1 pump:1"
  })
}

// The f150's receipts end a stretch, when the only altered job that's still open is a new one.
test "a job that a late receipt sets going takes in receipts beyond the first stretch" {
  pumps = [40, 100, 160].map(hour => receipt("p{hour}", "cy", morning + 1h * hour, "P1"))
  wipers = List.filled_by(20, i => receipt("w{i}", "cy", morning + 120h + 1h * i, "W1", "f150"))
  with_example(() => {
    load("receipts", pumps + wipers)
    load("receipts", [receipt("p0", "cy", morning, "P1")])
    expect job_of("p0") == "p0 p40 pump:1" and job_of("p160") == "p100 p160 pump:1"
  })
}
