// Garages that name no vehicle, so that one job can have the parts for several cars.
import keys
import random { Rng }
import server/scenarios
import ./shop { Receipt, admin, afternoon, give_back, load, morning, receipt, report, suggested }
import ./stores { with_walk_ins }

with scenarios
with Keys, keys.KeyChecks = shop.test_keys()

// Whether a receipt's job is a repair, and its receipts, as in `true ["a","b"]`.
fn judged(receipt_id: Str) -> Text {
  job = admin().get("/job?receipt={receipt_id}")
  "{job.json_at("is_repair")} {job.json_at("receipts")}"
}

// A walk-in's first reminder for a pump, with its score and the number of all jobs.
fn pump_reminder() -> Text {
  reply = admin().get("/reminders?sku=pump")
  ["part_type", "score", "evidence.all_jobs"].map(at => reply.json_at("reminders.0.{at}")).join(" ")
}

test "a fourth receipt with no vehicle ends a repair, until it's returned in full" {
  with_walk_ins(() => {
    load("receipts", [
      receipt("a", "cy", morning, "pump", vehicle: none, branch: "south"),
      receipt("b", "cy", afternoon, "gasket", vehicle: none, branch: "south"),
      receipt("c", "cy", morning + 12h, "wiper", vehicle: none, branch: "south"),
    ])
    expect report("") == "south: gasket 1/1" and pump_reminder() == `"gasket" 1095 221`

    load("receipts", [receipt("d", "cy", morning + 18h, "wiper", vehicle: none, branch: "south")])
    expect judged("a") == `false ["a","b","c","d"]`
    expect report("") == "" and pump_reminder() == `"gasket" 1000 220`

    load("returns", [give_back("r", "d", "wiper")])
    expect judged("a") == `true ["a","b","c"]`
    expect report("") == "south: gasket 1/1" and pump_reminder() == `"gasket" 1095 221`
  })
}

// The first `named` of them are for a civic.
fn five_receipts(named: Int) -> List<Receipt> {
  skus = ["pump", "gasket", "wiper", "wiper", "wiper"]
  List.filled_by(5, i => {
    vehicle: Text? = if i < named { "civic" } else { none }
    receipt("{i}", "cy", morning + 6h * i, skus[i], vehicle, branch: "south")
  })
}

test "five receipts that name their vehicle are a repair" {
  with_walk_ins(() => {
    load("receipts", five_receipts(named: 5))
    expect judged("0") == `true ["0","1","2","3","4"]` and report("") == "south: gasket 1/1"
  })
}

test "receipts that name no vehicle count even if their job has one" {
  sales = five_receipts(named: 1)
  with_walk_ins(() => {
    load("receipts", sales[..4])
    expect judged("0") == `true ["0","1","2","3"]` and report("") == "south: gasket 1/1"
    load("receipts", sales[4..])
    expect judged("0") == `false ["0","1","2","3","4"]` and report("") == ""
  })
}

test "what's on four receipts with no vehicle isn't taken as already bought" {
  with_walk_ins(() => {
    load("receipts", [
      receipt("a", "cy", Clock.now() - 5h, "gasket", vehicle: none, branch: "south"),
      receipt("b", "cy", Clock.now() - 4h, "wiper", vehicle: none, branch: "south"),
      receipt("c", "cy", Clock.now() - 3h, "wiper", vehicle: none, branch: "south"),
    ])
    expect suggested("sku=pump&customer=cy") == "bulb"
    load("receipts", [
      receipt("d", "cy", Clock.now() - 2h, "wiper", vehicle: none, branch: "south"),
    ])
    expect suggested("sku=pump&customer=cy") == "gasket"
  })
}

test "a fourth receipt that's dated ahead ends a repair, but not yet for a reminder" {
  with_walk_ins(() => {
    load("receipts", [
      receipt("a", "cy", Clock.now() - 5h, "gasket", vehicle: none, branch: "south"),
      receipt("b", "cy", Clock.now() - 4h, "wiper", vehicle: none, branch: "south"),
      receipt("c", "cy", Clock.now() - 3h, "wiper", vehicle: none, branch: "south"),
      receipt("d", "cy", Clock.now() + 1h, "wiper", vehicle: none, branch: "south"),
    ])
    expect judged("a") == `false ["a","b","c","d"]`
    expect suggested("sku=pump&customer=cy") == "bulb"
    reply = admin().get("/reminders?sku=pump&customer=cy")
    expect reply.int_at("reminders.0.score") == 1000
    expect reply.int_at("reminders.0.evidence.all_jobs") == 220
  })
}

const repair_count = 50

// One repair, with nothing forgotten. Towels go on a fifth of the receipts, whatever the repair.
fn one_repair(edit rng: Rng, id: Str, sold_at: Moment, customer: Text?) -> Receipt {
  kit = rng.below(repair_count)
  var skus = "main{kit}"
  if rng.below(10) < 6 { skus.add(" seal{kit}") }
  if rng.below(10) < 2 { skus.add(" towel") }
  receipt(id, customer, sold_at, skus, vehicle: none, branch: "south")
}

// Each day has 100 walk-ins' receipts, and five from each of 20 garages.
fn day_of_sales(edit rng: Rng, day: Int) -> List<Receipt> {
  List.filled_by(200, i => if i < 100 {
    one_repair(edit rng, "{day}.{i}", morning + 24h * day + 4m * i, none)
  } else {
    one_repair(edit rng, "{day}.{i}", morning + 24h * day + 100m * (i % 5), "garage{i / 5}")
  })
}

test "garages that name no vehicle get neither towels nor other repairs' parts suggested" {
  set_time_limit(5m)
  var rng = random.new(1)
  shop.with_server(() => {
    kits = List.filled_by(repair_count, kit => "main{kit} seal{kit}")
    shop.load_universal_parts("towel {kits.join(" ")}")
    for day in 0..20 { load("receipts", day_of_sales(edit rng, day)) }
    for kit in 0..repair_count { expect suggested("sku=main{kit}") == "seal{kit}" }
    expect report("") == ""
  })
}
