import keys
import server/scenarios
import ./shop { admin, load, post, receipt, refusal, stored, utc, with_catalog, with_server }
import ./stores { with_walk_ins }

with scenarios
with Keys, keys.KeyChecks = shop.test_keys()

test "a part type that's sent again is renamed, but not within one batch" {
  with_server(() => {
    pump = shop.PartType { code: "pump", name: "Pump" }
    renamed = shop.PartType { code: "pump", name: "Water pump" }
    expect post("part_types", [pump]).int_at("saved") == 1
    expect post("part_types", [renamed]).int_at("saved") == 1
    expect refusal(post("part_types", [renamed, pump])) == "400 repeated part_types[1]"
    expect stored("select name from part_type") == "Water pump"
  })
}

test "a code that's empty, padded, too long or has a NUL is refused" {
  with_server(() => {
    codes: List<Text> = ["", "pump ", "x".repeat(101), "a\u{0}b"]
    for code in codes {
      expect post("part_types", [shop.PartType { code, name: "Pump" }]).status() == 400
    }
  })
}

test "a part that's sent again is replaced" {
  with_catalog(() => {
    load("parts", [shop.Part { sku: "pump-1", part_type: "hose", name: "New", is_universal: true }])
    expect stored("select sku, part_type, name from part where is_universal") == "pump-1 hose New"
  })
}

test "a batch that names an unknown type or part saves nothing" {
  with_catalog(() => {
    parts = [shop.Part { sku: "a", part_type: "pump" }, shop.Part { sku: "b", part_type: "wing" }]
    expect refusal(post("parts", parts)) == "422 not_loaded parts[1].part_type"
    fitments = [shop.Fitment { sku: "a", vehicle: "civic" }]
    expect refusal(post("fitments", fitments)) == "422 not_loaded fitments[0].sku"
  })
}

test "fitments can be added, repeated and withdrawn" {
  with_catalog(() => {
    load("fitments", [
      shop.Fitment { sku: "pump-1", vehicle: "accord" },
      shop.Fitment { sku: "pump-2", vehicle: "f150" },
      shop.Fitment { sku: "pump-1", vehicle: "civic", fits: false },
    ])
    expect stored("select sku, vehicle, fits from fitment where sku like 'pump%' order by 1, 2")
      == "pump-1 accord t, pump-1 civic f, pump-2 f150 t"
  })
}

test "new names show in reminders and the report, and only reminders need a part that fits" {
  with_walk_ins(() => {
    sold_at = utc("2026-03-02 09:00")
    load("receipts", [
      receipt("a", "cy", sold_at, "pump", vehicle: none, branch: "south"),
      receipt("b", "cy", sold_at + 6h, "gasket", vehicle: none, branch: "south"),
    ])
    load("part_types", [
      shop.PartType { code: "pump", name: "Water pump" },
      shop.PartType { code: "gasket", name: "Pump gasket" },
    ])
    paper = shop.Part { sku: "gasket", part_type: "gasket", name: "Paper gasket" }
    load("parts", [shop.Part { ..paper, is_universal: true }])

    reply = admin().get("/reminders?sku=pump")
    expect reply.int_at("reminders.size") == 1 and reply.int_at("reminders.0.score") == 1095
    expect reply.text_at("reminders.0.name") == "Pump gasket"
    expect reply.json_at("reminders.0.parts") == `[{"sku":"gasket","name":"Paper gasket"}]`

    south = admin().get("/forgotten?branch=south")
    expect shop.report("branch=south") == "south: gasket 1/1"
    expect south.text_at("branches.0.parts.0.name") == "Pump gasket"
    expect south.text_at("branches.0.parts.0.after.0.name") == "Water pump"

    not_universal = `{"parts":[{"sku":"gasket","part_type":"gasket","name":"Paper gasket"}]}`
    expect admin().post("/parts", not_universal).status() == 200
    expect admin().get("/reminders?sku=pump").json_at("reminders") == "[]"
    expect admin().get("/forgotten?branch=south").body == south.body
  })
}
