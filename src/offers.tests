import keys
import tasks
import server/scenarios
import ./shop {
  Fitment, Part, admin, give_back, listed_parts, load, morning, receipt, suggested, utc,
}
import ./stores { with_pumps_and_towels, with_walk_ins }

with scenarios
with Keys, keys.KeyChecks = shop.test_keys()

const june_1 = utc("2026-06-01 09:00")

const for_cy: Str = "sku=P1&vehicle=civic&customer=cy"
const by_sku: Str = "C1 C2, G01 G02 G03 G04 G05 G06 G07 G08 G09 G10"
const g12_first: Str = "C1 C2, G12 (2026-03-02) G01 G02 G03 G04 G05 G06 G07 G08 G09"

// A pump calls for coolant and a gasket, and cy once bought the gasket G12 for a civic. Whatever a
// scene does, it has to leave those two reminders' scores as they were.
fn with_twelve_gaskets(scene: fn()) {
  shop.with_server(() => {
    types = ["pump", "wiper", "bulb", "gasket", "coolant"]
    load("part_types", types.map(code => shop.PartType { code, name: code }))
    var parts = List.filled_by(12, i => Part { sku: "G{(i + 1).zero_pad(2)}", part_type: "gasket" })
    for (sku, part_type) in [("P1", "pump"), ("W1", "wiper"), ("B1", "bulb")] {
      parts.push(Part { sku, part_type })
    }

    load("parts", parts)
    load("parts", ["C1", "C2"].map(sku => Part { sku, part_type: "coolant", is_universal: true }))
    for vehicle in ["civic", "golf"] {
      load("fitments", parts.map(part => Fitment { sku: part.sku, vehicle }))
    }

    load("receipts", List.filled_by(120, i => {
      skus = if i < 20 { "P1 G01 C1" } else { "W1 B1" }
      receipt("w{i}", none, utc("2026-01-05 09:00"), skus)
    }))

    load("receipts", [receipt("first", "cy", utc("2026-03-02 09:00"), "G12")])
    scene()
    reply = admin().get("/reminders?{for_cy}")
    expect shop.items(reply, "reminders").map(each => reply.int_at("{each}.score")) == [1000, 1000]
  })
}

test "a reminder lists the first ten parts that fit" {
  with_pumps_and_towels(() => {
    load("parts", List.filled_by(10, i => Part {
      sku: "a{i}",
      part_type: "coolant",
      is_universal: true,
    }))

    expect suggested("vehicle=civic&sku=pump-1&sku=gasket-1") == "a0 a1 a2 a3 a4 a5 a6 a7 a8 a9"
  })
}

test "the customer's gasket comes first, though it isn't among the first ten" {
  with_twelve_gaskets(() => {
    expect listed_parts(for_cy) == g12_first
    expect admin().get("/reminders?{for_cy}").json_at("reminders.1.parts.0")
      == `{"sku":"G12","name":"A part","last_bought":"2026-03-02"}`
  })
}

test "with no customer, another customer or another vehicle, the parts go by SKU" {
  with_twelve_gaskets(() => {
    expect listed_parts("sku=P1&vehicle=civic") == by_sku
    expect listed_parts("sku=P1&vehicle=civic&customer=di") == by_sku
    expect listed_parts("sku=P1&vehicle=golf&customer=cy") == by_sku
  })
}

test "the latest purchase at any branch wins, with its date in UTC" {
  with_twelve_gaskets(() => {
    load("receipts", [
      receipt("odd", "cy", morning, "G05 C2", branch: "south").redated("2026-06-01T22:00:00-05:00"),
    ])
    load("receipts", [receipt("late", "cy", utc("2026-04-01 09:00"), "G11")])
    expect listed_parts(for_cy)
      == "C2 (2026-06-02) C1, G05 (2026-06-02) G01 G02 G03 G04 G06 G07 G08 G09 G10"
  })
}

test "a purchase counts until its last unit is returned" {
  with_twelve_gaskets(() => {
    load("receipts", [receipt("a", "cy", june_1, "G05 G05")])
    load("returns", [give_back("r", "a", "G05")])
    expect listed_parts(for_cy) == "C1 C2, G05 (2026-06-01) G01 G02 G03 G04 G06 G07 G08 G09 G10"
    load("returns", [give_back("s", "a", "G05")])
    expect listed_parts(for_cy) == g12_first
  })
}

test "of two gaskets on one receipt, the first by SKU wins" {
  with_twelve_gaskets(() => {
    load("receipts", [receipt("a", "cy", june_1, "G11 G07")])
    expect listed_parts(for_cy) == "C1 C2, G07 (2026-06-01) G01 G02 G03 G04 G05 G06 G08 G09 G10"
  })
}

test "a receipt with no vehicle, or from the future, doesn't count" {
  with_twelve_gaskets(() => {
    load("receipts", [
      receipt("a", "cy", june_1, "G11 C2", vehicle: none),
      receipt("b", "cy", utc("2099-01-01 09:00"), "G10"),
    ])
    expect listed_parts(for_cy) == g12_first
    expect listed_parts("sku=P1&customer=cy") == "C1 C2"
  })
}

test "a part goes by the type that it has now" {
  with_twelve_gaskets(() => {
    load("receipts", [receipt("a", "cy", june_1, "G05")])
    load("parts", [Part { sku: "G05", part_type: "wiper" }])
    expect listed_parts(for_cy) == "C1 C2, G12 (2026-03-02) G01 G02 G03 G04 G06 G07 G08 G09 G10"
  })
}

test "a part that was said not to fit isn't offered, and no older one is shown as the last" {
  with_twelve_gaskets(() => {
    load("receipts", [receipt("a", "cy", june_1, "G11 C2")])
    load("fitments", ["G11", "C2"].map(sku => Fitment { sku, vehicle: "civic", fits: false }))
    expect listed_parts(for_cy) == "C1, G01 G02 G03 G04 G05 G06 G07 G08 G09 G10"

    load("fitments", ["G11", "C2"].map(sku => Fitment { sku, vehicle: "civic" }))
    load("fitments", ["G11", "C2"].map(sku => Fitment { sku, vehicle: "golf", fits: false }))
    expect listed_parts(for_cy)
      == "C2 (2026-06-01) C1, G11 (2026-06-01) G01 G02 G03 G04 G05 G06 G07 G08 G09"
  })
}

test "buying a part for a vehicle doesn't make it fit" {
  with_twelve_gaskets(() => {
    load("parts", [Part { sku: "G13", part_type: "gasket" }])
    load("fitments", [Fitment { sku: "G13", vehicle: "golf" }])
    load("receipts", [
      receipt("a", "cy", june_1, "G13"),
      receipt("b", "cy", june_1, "G13", vehicle: "mini"),
    ])
    expect listed_parts(for_cy) == by_sku
    expect listed_parts("sku=P1&vehicle=mini&customer=cy") == "C1 C2"
  })
}

test "a tie between receipts goes to the first SKU, whatever their ids and order of loading" {
  (one, other) = each(("G11", "G07"), ("G07", "G11"))
  with_twelve_gaskets(() => {
    load("receipts", [receipt("a", "cy", june_1, one)])
    load("receipts", [receipt("b", "cy", june_1, other)])
    expect listed_parts(for_cy) == "C1 C2, G07 (2026-06-01) G01 G02 G03 G04 G05 G06 G08 G09 G10"
  })
}

test "a purchase may be on a stock order, or of any age" {
  with_twelve_gaskets(() => {
    load("receipts", [receipt("order", "cy", june_1, "G11 {shop.load_other_types(50)}")])
    load("receipts", [
      receipt("odd", "cy", morning, "C2", branch: "south").redated("0001-01-01T00:30:00+01:00"),
    ])
    expect listed_parts(for_cy)
      == "C2 (0000-12-31) C1, G11 (2026-06-01) G01 G02 G03 G04 G05 G06 G07 G08 G09"
  })
}

test "a purchase from before the year 0000 in UTC is dated at that year's start" {
  with_walk_ins(() => {
    load("receipts", [
      receipt("odd", "cy", morning, "gasket", branch: "south").redated("0000-01-01T00:30:00+01:00"),
    ])
    expect listed_parts("sku=pump&vehicle=civic&customer=cy") == "gasket (0000-01-01)"
  })
}

test "a receipt has to name the vehicle itself, even if its job does" {
  with_twelve_gaskets(() => {
    load("receipts", [receipt("a", "cy", utc("2026-03-03 09:00"), "G11", vehicle: none)])
    expect shop.job_of("a") == "first a gasket:1"
    expect listed_parts(for_cy) == g12_first
  })
}

test "a receipt that's dated ahead counts once its time comes" {
  with_twelve_gaskets(() => {
    load("receipts", [receipt("a", "cy", Clock.now() + 1m, "G11")])
    expect listed_parts(for_cy) == g12_first

    // Until its repair is over, the gasket counts as in the basket.
    scenarios.move_clock(73h)
    expect listed_parts(for_cy) == "C1 C2, G11 (2027-03-01) G01 G02 G03 G04 G05 G06 G07 G08 G09"
  })
}

test "customers who are served at the same time each see their own purchase" {
  with_twelve_gaskets(() => {
    _ = tasks.map_index(12, i => {
      (sku, day) = ("G{(i + 1).zero_pad(2)}", "2026-07-{(i + 1).zero_pad(2)}")
      load("receipts", [receipt("r{i}", "cy{i}", utc("{day} 09:00"), sku)])
      expect listed_parts("{for_cy}{i}").starts_with("C1 C2, {sku} ({day}) G")
    })

    expect listed_parts(for_cy) == g12_first
    expect listed_parts("sku=P1&vehicle=civic&customer=CY") == by_sku
  })
}
