// The made-up stores that tests on several subjects start from. A store that only one file uses is
// in that file, and `shop.with_catalog` has parts but no sales.
import ./shop { Fitment, Part, Receipt, afternoon, load, morning, receipt, utc }

// On 2026-01-05, twenty walk-ins each bought a pump and a gasket, and 200 a wiper and a bulb.
pub fn with_walk_ins(scene: fn()) {
  shop.with_server(() => {
    shop.load_universal_parts("pump gasket wiper bulb")
    load("receipts", List.filled_by(220, i => {
      skus = if i < 20 { "pump gasket" } else { "wiper bulb" }
      receipt("walk-in{i}", none, utc("2026-01-05 09:00"), skus, vehicle: none)
    }))

    scene()
  })
}

// At north, ten customers bought the pump P1 and came back for the gasket G1, and ten bought the
// wiper W1. P1 and G1 fit a civic, G1 is also universal, and P2 and G2 have no fitments.
pub fn with_gasket_comebacks(scene: fn()) {
  var sales = List<Receipt>()
  for n in 1..=10 {
    sales.push(receipt("a{n}", "ann{n}", morning, "P1"))
    sales.push(receipt("b{n}", "ann{n}", afternoon, "G1"))
    sales.push(receipt("c{n}", "bo{n}", morning + 3h, "W1"))
  }

  shop.with_server(() => {
    load("part_types", ["pump", "gasket", "wiper"].map(code => shop.PartType { code, name: code }))
    load("parts", [
      Part { sku: "P1", part_type: "pump" },
      Part { sku: "P2", part_type: "pump" },
      Part { sku: "G1", part_type: "gasket", is_universal: true },
      Part { sku: "G2", part_type: "gasket" },
      Part { sku: "W1", part_type: "wiper" },
    ])
    load("fitments", ["P1", "G1"].map(sku => Fitment { sku, vehicle: "civic" }))
    load("receipts", sales)
    scene()
  })
}

// Ten pump jobs, each with coolant and a gasket, of which four were forgotten. Twenty wiper jobs.
// Everyone buys towels.
pub fn with_pumps_and_towels(scene: fn()) {
  var sales = List<Receipt>()
  for i in 0..10 {
    sales.push(receipt("pump{i}", "p{i}", morning, "pump-1 coolant-1 towel-1"))
    sales.push(receipt("gasket{i}", "p{i}", if i < 4 { afternoon } else { morning }, "gasket-1"))
  }

  for i in 0..20 {
    sales.push(receipt("wiper{i}", "w{i}", morning, "wiper-1 towel-1"))
  }

  shop.with_catalog(() => {
    load("receipts", sales)
    scene()
  })
}
