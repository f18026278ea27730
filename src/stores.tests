// The made-up stores that tests on several subjects start from. A store that only one file uses is
// in that file, and `shop.with_catalog` has parts but no sales.
import ./shop { Fitment, Part, Receipt, afternoon, load, morning, receipt, utc }

// On 2026-01-05, twenty walk-ins each bought a pump and a gasket, and 200 a wiper and a bulb.
pub fn with_walk_ins(scene: fn()) {
  shop.with_server(() => {
    shop.load_universal_parts("pump gasket wiper bulb")
    load("receipts", List.filled_by(220, i => {
      skus = if i < 20 { "pump gasket" } else { "wiper bulb" }
      receipt("walk-in{i}", none, utc("2026-01-05 09:00"), skus, vehicle: none)
    }))

    scene()
  })
}

// At north, ten customers bought the pump P1 and came back for the gasket G1, and ten bought the
// wiper W1. P1 and G1 fit a civic, G1 is also universal, and P2 and G2 have no fitments.
pub fn with_gasket_comebacks(scene: fn()) {
  var sales = List<Receipt>()
  for n in 1..=10 {
    sales.push(receipt("a{n}", "ann{n}", morning, "P1"))
    sales.push(receipt("b{n}", "ann{n}", afternoon, "G1"))
    sales.push(receipt("c{n}", "bo{n}", morning + 3h, "W1"))
  }

  shop.with_server(() => {
    load("part_types", ["pump", "gasket", "wiper"].map(code => shop.PartType { code, name: code }))
    load("parts", [
      Part { sku: "P1", part_type: "pump" },
      Part { sku: "P2", part_type: "pump" },
      Part { sku: "G1", part_type: "gasket", is_universal: true },
      Part { sku: "G2", part_type: "gasket" },
      Part { sku: "W1", part_type: "wiper" },
    ])
    load("fitments", ["P1", "G1"].map(sku => Fitment { sku, vehicle: "civic" }))
    load("receipts", sales)
    scene()
  })
}

// Ten pump jobs, each with coolant and a gasket, of which four were forgotten. Twenty wiper jobs.
// Everyone buys towels.
pub fn with_pumps_and_towels(scene: fn()) {
  var sales = List<Receipt>()
  for i in 0..10 {
    sales.push(receipt("pump{i}", "p{i}", morning, "pump-1 coolant-1 towel-1"))
    sales.push(receipt("gasket{i}", "p{i}", if i < 4 { afternoon } else { morning }, "gasket-1"))
  }

  for i in 0..20 {
    sales.push(receipt("wiper{i}", "w{i}", morning, "wiper-1 towel-1"))
  }

  shop.with_catalog(() => {
    load("receipts", sales)
    scene()
  })
}

// ## Three branches

// North and south forget different parts of one repair. East sells enough else for those to be
// linked.
pub fn with_three_branches(scene: fn()) {
  shop.with_server(() => {
    load_north_and_south()
    load_east()
    scene()
  })
}

// All that `shop.detailed_report` shows for that store.
pub const three_branch_report: List<Text> = [
  "north gasket 7/9, elsewhere 1/10, excess 6: pump 6 (n1 n2 n3), coolant 1 (n9)",
  "north coolant 2/7, elsewhere 6/6, excess -5: gasket 2 (n7 n8)",
  "north pump 1/9, elsewhere 0/10, excess 1: coolant 1 (n9)",
  "south coolant 6/6, elsewhere 2/7, excess 4: gasket 6 (s2 s3 s4)",
  "south gasket 1/9, elsewhere 7/10, excess -6: pump 1 (s1)",
]

pub fn load_north_and_south() {
  parts = [("P", "pump"), ("G", "gasket"), ("C", "coolant"), ("W", "wiper"), ("T", "towel")]
  load("part_types", parts.map(((_, code)) => shop.PartType { code, name: code.upper_ascii() }))
  load("parts", parts.map(((sku, part_type)) => Part { sku, part_type, is_universal: true }))
  load(
    "receipts",
    numbered_jobs("north", 1, 4, "P C", "G")
      + numbered_jobs("north", 5, 6, "P", "G T")
      + numbered_jobs("north", 7, 8, "P G", "C")
      + numbered_jobs("north", 9, 9, "C", "P G")
      + numbered_jobs("south", 1, 1, "P", "G")
      + numbered_jobs("south", 2, 7, "P G", "C")
      + numbered_jobs("south", 8, 9, "P G"),
  )
}

pub fn load_east() {
  load("receipts", numbered_jobs("east", 0, 0, "W", "P G") + numbered_jobs("east", 1, 100, "W T"))
}

// The jobs such as n1 to n4, each with a receipt at 09:00, and any other six hours later.
fn numbered_jobs(branch: Str, from: Int, to: Int, first: Str, later: Str = "") -> List<Receipt> {
  var sales = List<Receipt>()
  start = utc(if branch == "south" { "2027-01-05 09:00" } else { "2027-01-04 09:00" })
  for number in from..=to {
    id = "{branch.first_bytes(1)}{number}"
    sales.push(receipt(id, id, start, first, vehicle: none, branch))
    if not later.is_empty() {
      sales.push(receipt("{id}-later", id, start + 6h, later, vehicle: none, branch))
    }
  }

  sales
}
