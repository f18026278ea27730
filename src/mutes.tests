import keys
import tasks
import server/scenarios
import ./shop {
  admin, hire, lift, load, morning, mute, post, receipt, refusal, suggested, with_catalog,
}
import ./stores { with_pumps_and_towels, with_walk_ins }

with scenarios
with Keys, keys.KeyChecks = shop.test_keys()

// The mutes in force, as in "pump:all pump:gasket".
fn listed() -> Text {
  in_force = json.decode<InForce>(admin().get("/mutes").body) catch e { panic("{e}") }
  in_force.mutes.map(each => "{each.because_of}:{each.part_type else "all"}").join(" ")
}

test "a manager's mutes are listed by their codes, with a mute of everything first" {
  with_catalog(() => {
    manager = hire(:manager)
    batch = `{"mutes":[{"because_of":"pump","part_type":"belt"},{"because_of":"pump"}]}`
    for _ in 0..2 { expect manager.post("/mutes", batch).int_at("saved") == 2 }
    expect manager.get("/mutes").json_at("mutes")
      == `[{"because_of":"pump"},{"because_of":"pump","part_type":"belt"}]`

    load("mutes", [mute("pump", "wiper"), mute("pump", "hose"), mute("belt", "towel")])
    expect listed() == "belt:towel pump:all pump:belt pump:hose pump:wiper"
  })
}

test "each mute is lifted by itself, and lifting what isn't muted does nothing" {
  with_catalog(() => {
    load("mutes", [mute("pump", "belt"), mute("pump", "hose"), mute("belt", "pump"), mute("pump")])
    load("mutes", [lift("pump", "belt"), lift("pump", "wiper"), lift("belt"), mute("hose")])
    expect listed() == "belt:pump hose:all pump:all pump:hose"
    load("mutes", [lift("pump")])
    expect listed() == "belt:pump hose:all pump:hose"
  })
}

test "a batch that's refused names its field, and sets and lifts nothing" {
  refused = [
    (mute("nothing"), "422 not_loaded mutes[1].because_of"),
    (mute("pump", "nothing"), "422 not_loaded mutes[1].part_type"),
    (lift("nothing", "pump"), "422 not_loaded mutes[1].because_of"),
    (mute("pump", "pump"), "400 paired_with_itself mutes[1].part_type"),
    (lift("pump", "pump"), "400 paired_with_itself mutes[1].part_type"),
    (mute("pump", "gasket"), "400 repeated mutes[1]"),
  ]
  with_catalog(() => {
    expect refusal(post("mutes", [mute("pump"), mute("pump")])) == "400 repeated mutes[1]"
    for (bad, why) in refused {
      expect refusal(post("mutes", [mute("pump", "gasket"), bad])) == why
    }

    expect listed() == ""

    load("mutes", [mute("pump", "gasket")])
    for (bad, why) in refused {
      expect refusal(post("mutes", [lift("pump", "gasket"), bad])) == why
    }

    expect listed() == "pump:gasket"
  })
}

test "a part_type of null is the same as none, so it mutes everything" {
  with_null = `{"because_of":"pump","part_type":null}`
  with_none = `{"because_of":"pump","muted":false}`
  with_walk_ins(() => {
    expect refusal(admin().post("/mutes", "\{\"mutes\":[{with_null},{with_none}]}"))
      == "400 repeated mutes[1]"
    expect shop.suggested("sku=pump") == "gasket"

    expect admin().post("/mutes", "\{\"mutes\":[{with_null}]}").body == `{"saved":1}`
    expect admin().get("/mutes").json_at("mutes") == `[{"because_of":"pump"}]`
    expect shop.suggested("sku=pump") == ""
  })
}

test "a counter and a loader can neither see mutes nor set them" {
  with_catalog(() => {
    for caller in [hire(:counter), hire(:loader)] {
      expect caller.get("/mutes").status() == 403
      expect caller.post("/mutes", `{"mutes":[{"because_of":"pump"}]}`).status() == 403
    }

    expect listed() == ""
  })
}

test "opposite batches that are sent at once are each saved whole, whatever fails" {
  set_time_limit(5m)
  batches = [[mute("pump"), lift("belt", "hose")], [mute("belt", "hose"), lift("pump")]]
  with_catalog(() => {
    load("mutes", batches[0])
    simulate(() => { _ = tasks.map_index(2, i => post("mutes", batches[i])) })
    expect listed() is "pump:all" | "belt:hose"
    load("mutes", batches[1])
    expect listed() == "belt:hose"
  })
}

test "a muted pair gives no reminder when its first type is in the open repair" {
  with_pumps_and_towels(() => {
    load("receipts", [receipt("a", "ann", Clock.now() - 1h, "pump-1")])
    load("mutes", [mute("pump", "gasket")])
    expect suggested("vehicle=civic&sku=towel-1&customer=ann") == "coolant-1"

    // A pump that calls for nothing has still been bought.
    load("mutes", [mute("pump")])
    expect suggested("vehicle=civic&sku=towel-1&customer=ann") == ""
    expect suggested("vehicle=civic&sku=gasket-1&customer=ann") == "coolant-1"
  })
}

test "a mute of everything covers types that are loaded later, and has no exceptions" {
  with_pumps_and_towels(() => {
    load("mutes", [mute("belt")])
    sku = shop.load_other_types(1)
    load("fitments", [shop.Fitment { sku, vehicle: "civic" }])
    load("receipts", List.filled_by(5, i => receipt("b{i}", "b{i}", morning, "belt-1 {sku}")))
    load("mutes", [lift("belt", sku)])
    expect suggested("vehicle=civic&sku=belt-1") == ""
    load("mutes", [lift("belt")])
    expect suggested("vehicle=civic&sku=belt-1") == sku
  })
}
