import keys
import tasks
import server/scenarios
import ./shop {
  admin, detailed_report, hire, lift, load, morning, mute, post, receipt, refusal, report,
  suggested, with_catalog,
}
import ./stores { three_branch_report, with_pumps_and_towels, with_three_branches, with_walk_ins }

with scenarios
with Keys, keys.KeyChecks = shop.test_keys()

// The mutes in force, as in "pump:all pump:gasket".
fn mutes_in_force() -> Text {
  in_force = json.decode<InForce>(admin().get("/mutes").body) catch e { panic("{e}") }
  in_force.mutes.map(each => "{each.because_of}:{each.part_type else "all"}").join(" ")
}

test "a manager's mutes are listed by their codes, with a mute of everything first" {
  with_catalog(() => {
    manager = hire(:manager)
    batch = `{"mutes":[{"because_of":"pump","part_type":"belt"},{"because_of":"pump"}]}`
    for _ in 0..2 { expect manager.post("/mutes", batch).int_at("saved") == 2 }
    expect manager.get("/mutes").json_at("mutes")
      == `[{"because_of":"pump"},{"because_of":"pump","part_type":"belt"}]`

    load("mutes", [mute("pump", "wiper"), mute("pump", "hose"), mute("belt", "towel")])
    expect mutes_in_force() == "belt:towel pump:all pump:belt pump:hose pump:wiper"
  })
}

test "each mute is lifted by itself, and lifting what isn't muted does nothing" {
  with_catalog(() => {
    load("mutes", [mute("pump", "belt"), mute("pump", "hose"), mute("belt", "pump"), mute("pump")])
    load("mutes", [lift("pump", "belt"), lift("pump", "wiper"), lift("belt"), mute("hose")])
    expect mutes_in_force() == "belt:pump hose:all pump:all pump:hose"
    load("mutes", [lift("pump")])
    expect mutes_in_force() == "belt:pump hose:all pump:hose"
  })
}

test "a batch that's refused names its field, and sets and lifts nothing" {
  refused = [
    (mute("nothing"), "422 not_loaded mutes[1].because_of"),
    (mute("pump", "nothing"), "422 not_loaded mutes[1].part_type"),
    (lift("nothing", "pump"), "422 not_loaded mutes[1].because_of"),
    (mute("pump", "pump"), "400 paired_with_itself mutes[1].part_type"),
    (lift("pump", "pump"), "400 paired_with_itself mutes[1].part_type"),
    (mute("pump", "gasket"), "400 repeated mutes[1]"),
  ]
  with_catalog(() => {
    expect refusal(post("mutes", [mute("pump"), mute("pump")])) == "400 repeated mutes[1]"
    for (bad, why) in refused {
      expect refusal(post("mutes", [mute("pump", "gasket"), bad])) == why
    }

    expect mutes_in_force() == ""

    load("mutes", [mute("pump", "gasket")])
    for (bad, why) in refused {
      expect refusal(post("mutes", [lift("pump", "gasket"), bad])) == why
    }

    expect mutes_in_force() == "pump:gasket"
  })
}

test "a part_type of null is the same as none, so it mutes everything" {
  with_null = `{"because_of":"pump","part_type":null}`
  with_none = `{"because_of":"pump","muted":false}`
  with_walk_ins(() => {
    expect refusal(admin().post("/mutes", "\{\"mutes\":[{with_null},{with_none}]}"))
      == "400 repeated mutes[1]"
    expect suggested("sku=pump") == "gasket"

    expect admin().post("/mutes", "\{\"mutes\":[{with_null}]}").body == `{"saved":1}`
    expect admin().get("/mutes").json_at("mutes") == `[{"because_of":"pump"}]`
    expect suggested("sku=pump") == ""
  })
}

test "opposite batches that are sent at once are each saved whole, whatever fails" {
  set_time_limit(5m)
  batches = [[mute("pump"), lift("belt", "hose")], [mute("belt", "hose"), lift("pump")]]
  with_catalog(() => {
    load("mutes", batches[0])
    simulate(() => { _ = tasks.map_index(2, i => post("mutes", batches[i])) })
    expect mutes_in_force() is "pump:all" | "belt:hose"
    load("mutes", batches[1])
    expect mutes_in_force() == "belt:hose"
  })
}

test "a muted pair gives no reminder when its first type is in the open repair" {
  with_pumps_and_towels(() => {
    load("receipts", [receipt("a", "ann", Clock.now() - 1h, "pump-1")])
    load("mutes", [mute("pump", "gasket")])
    expect suggested("vehicle=civic&sku=towel-1&customer=ann") == "coolant-1"

    // A pump that calls for nothing has still been bought.
    load("mutes", [mute("pump")])
    expect suggested("vehicle=civic&sku=towel-1&customer=ann") == ""
    expect suggested("vehicle=civic&sku=gasket-1&customer=ann") == "coolant-1"
  })
}

test "a mute of everything covers types that are loaded later, and has no exceptions" {
  with_pumps_and_towels(() => {
    load("mutes", [mute("belt")])
    sku = shop.load_other_types(1)
    load("fitments", [shop.Fitment { sku, vehicle: "civic" }])
    load("receipts", List.filled_by(5, i => receipt("b{i}", "b{i}", morning, "belt-1 {sku}")))
    load("mutes", [lift("belt", sku)])
    expect suggested("vehicle=civic&sku=belt-1") == ""
    load("mutes", [lift("belt")])
    expect suggested("vehicle=civic&sku=belt-1") == sku
  })
}

test "a part whose cause is muted is put down to the next, or isn't forgotten" {
  with_three_branches(() => {
    load("mutes", [mute("pump", "gasket")])
    expect detailed_report("")[0]
      == "north gasket 5/9, elsewhere 0/10, excess 5: coolant 5 (n1 n2 n3)"
    expect detailed_report("")[1..] == three_branch_report[1..4]
  })
}

// The first reminder, as in "gasket because of pump, 1736".
fn best_reminder(query: Str) -> Text {
  reply = admin().get("/reminders?{query}")
  "{reply.text_at("reminders.0.part_type")} because of {reply.text_at("reminders.0.because_of")}, "
    + "{reply.int_at("reminders.0.score")}"
}

test "a part is offered because of another type, until that pair is muted too" {
  with_three_branches(() => {
    expect best_reminder("sku=P&sku=C") == "gasket because of coolant, 1769"
    load("mutes", [mute("coolant", "gasket")])
    expect best_reminder("sku=P&sku=C") == "gasket because of pump, 1736"
    expect admin().get("/reminders?sku=P&sku=C").json_at("reminders.0")
      == admin().get("/reminders?sku=P").json_at("reminders.0")

    load("mutes", [mute("pump", "gasket")])
    expect suggested("sku=P&sku=C") == "" and suggested("sku=G") == "C P"
    expect detailed_report("") == three_branch_report[1..4]
  })
}

test "a mute of everything and a mute of one pair outlast a restart, and are lifted separately" {
  with_three_branches(() => {
    load("mutes", [mute("coolant", "pump"), mute("coolant")])
    scenarios.kill()
    scenarios.start([])
    expect admin().get("/mutes").json_at("mutes")
      == `[{"because_of":"coolant"},{"because_of":"coolant","part_type":"pump"}]`
    expect suggested("sku=C") == "" and suggested("sku=P") == "G C"
    expect report("branch=north") == "north: gasket 6/9, coolant 2/7"

    load("mutes", [lift("coolant")])
    expect suggested("sku=C") == "G"
    load("mutes", [lift("coolant", "pump")])
    expect suggested("sku=C") == "G P" and detailed_report("") == three_branch_report
  })
}
