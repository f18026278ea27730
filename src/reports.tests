import keys
import server/scenarios
import ./shop { admin, afternoon, detailed_report, give_back, load, morning, receipt, report, utc }
import ./stores {
  load_east, load_north_and_south, three_branch_report, with_three_branches, with_walk_ins,
}

with scenarios
with Keys, keys.KeyChecks = shop.test_keys()

const midnight = utc("2027-01-02 00:00")

fn with_comebacks(scene: fn()) {
  shop.with_catalog(() => {
    shop.load_links("pump-1 gasket-1 belt-1 hose-1", "wiper-1")
    load("receipts", [
      receipt("a1", "ann", morning, "pump-1"),
      receipt("a2", "ann", afternoon, "gasket-1 gasket-1 belt-1 pump-1"),
      receipt("b1", "bo", midnight, "pump-1"),
      receipt("b2", "bo", midnight + 6h, "gasket-1", branch: "south"),
      receipt("c1", "cy", morning, "pump-1 gasket-1"),
      receipt("d1", "di", midnight - 1s, "pump-1", branch: "south"),
      receipt("d2", "di", midnight + 6h, "hose-1", branch: "south"),
    ])
    scene()
  })
}

test "a forgotten part counts once, at the branch of the first trip" {
  with_comebacks(() => {
    expect report("") == "north: gasket 2/3, belt 1/1; south: hose 1/1"
    load("returns", [give_back("r", "b2", "gasket-1"), give_back("s", "d2", "hose-1")])
    expect report("") == "north: belt 1/1, gasket 1/2"
  })
}

test "the report can be narrowed by branch, date and length" {
  with_comebacks(() => {
    expect report("branch=south") == "south: hose 1/1" and report("branch=west") == ""
    expect report("limit=1") == "north: gasket 2/3; south: hose 1/1"
    expect report("from=2027-01-02") == "north: gasket 1/1"
    expect report("to=2027-01-01") == "north: belt 1/1, gasket 1/2; south: hose 1/1"
    expect report("from=0001-01-01&to=9999-12-31") == report("")
    expect report("from=0000-01-01") == report("")
    for bad in ["from=2027-01-02&to=2027-01-01", "limit=0", "from=soon"] {
      expect admin().get("/forgotten?{bad}").status() == 400
    }
  })
}

test "a job isn't reported while it has over 50 types" {
  with_comebacks(() => {
    others = shop.load_other_types(49)
    load("receipts", [receipt("d3", "di", midnight, others)])
    expect report("branch=south") == ""
    load("returns", [give_back("r", "d3", "t0")])
    expect report("branch=south") == "south: hose 1/1"
  })
}

test "a link that's too weak for a reminder, to a part that fits nothing, still counts" {
  var sales = List.filled_by(1000, i => receipt("w{i}", "w{i}", morning, "wiper-1"))
  for i in 0..151 {
    sales.push(receipt("p{i}", "p{i}", morning + 1m * i, "pump-1"))
  }

  for i in 0..5 {
    sales.push(receipt("t{i}", "p{i}", if i < 4 { afternoon } else { morning }, "t0"))
  }

  shop.with_catalog(() => {
    _ = shop.load_other_types(1)
    for batch in sales.chunks(1000) { load("receipts", batch) }
    expect report("") == "north: t0 4/5"
    expect admin().get("/forgotten").json_at("branches.0.parts.0.after")
      == `[{"part_type":"pump","name":"PUMP","forgotten":4,"receipts":["p3","p2","p1"]}]`
  })
}

test "a type's code may look like JSON, or like a place in a list" {
  (first, later) = (`a"b\c,{é}`, "0")
  shop.with_catalog(() => {
    load("part_types", [first, later].map(code => shop.PartType { code, name: code }))
    load("parts", [first, later].map(code => shop.Part { sku: code, part_type: code }))
    shop.load_links("{first} {later}", "wiper-1")
    load("receipts", [
      receipt("NULL", "ann", morning, first),
      receipt("b", "ann", afternoon, later),
    ])
    expect report("") == "north: 0 1/1"
    expect admin().get("/forgotten").json_at("branches.0.parts.0.after.0")
      == json.encode(Cause { part_type: first, name: first, forgotten: 1, receipts: ["NULL"] })
  })
}

test "the report is empty until there are links, and then has just what's called for" {
  shop.with_server(() => {
    load_north_and_south()
    expect admin().get("/forgotten").json_at("branches") == "[]"
    load_east()
    expect detailed_report("") == three_branch_report
  })
}

test "a branch, a limit and an order pick parts, and leave their figures alone" {
  with_three_branches(() => {
    expect detailed_report("branch=north&limit=2") == three_branch_report[..2]
    expect detailed_report("branch=north&limit=2&order=excess")
      == [three_branch_report[0], three_branch_report[2]]
    expect detailed_report("order=forgotten") == three_branch_report
    for bad in ["worst", "Excess", ""] {
      expect admin().get("/forgotten?order={bad}").status() == 400
    }

    expect admin().get("/forgotten?branch=south&limit=1").json_at("branches")
      == `[{"branch":"south","parts":[{"part_type":"coolant","name":"COOLANT","forgotten":6,"jobs":6,`
        + `"after":[{"part_type":"gasket","name":"GASKET","forgotten":6,"receipts":["s2","s3","s4"]}],`
        + `"elsewhere":{"forgotten":2,"jobs":7},"excess":4}]}]`
  })
}

test "dates narrow the other branches too, but not the links" {
  with_three_branches(() => {
    expect detailed_report("from=2027-01-05") == [
      "south coolant 6/6, elsewhere 0/0, excess 0: gasket 6 (s2 s3 s4)",
      "south gasket 1/9, elsewhere 0/0, excess 0: pump 1 (s1)",
    ]
  })
}

test "a part that's returned is neither forgotten nor a cause" {
  with_three_branches(() => {
    load("returns", [give_back("a", "n1", "P"), give_back("b", "n2-later", "G")])
    expect detailed_report("")[0]
      == "north gasket 6/8, elsewhere 1/10, excess 5: pump 4 (n3 n4 n5), coolant 2 (n1 n9)"
  })
}

test "a report can be asked for the year 0000" {
  sold_at = utc("0000-06-01 09:00")
  with_walk_ins(() => {
    load("receipts", [
      receipt("a", "cy", sold_at, "pump", vehicle: none, branch: "south"),
      receipt("b", "cy", sold_at + 6h, "gasket", vehicle: none, branch: "south"),
    ])
    expect report("from=0000-01-01&to=0000-12-31") == "south: gasket 1/1"
  })
}

const odd_days: List<Text> = [
  "0000-01-01", "0000-02-29", "0000-12-31", "0001-01-01", "1582-10-10", "1969-12-31", "9999-12-31",
]

// Two jobs start at the day's two ends, and two just outside it. Only the first has a comeback.
test "a report on any day that a receipt can have counts just that day's jobs" {
  day = odd_days[each(0..odd_days.size)]
  day_start = utc("{day} 00:00")
  with_walk_ins(() => {
    load("receipts", [
      receipt("a", "cy", day_start, "pump", vehicle: none, branch: "south"),
      receipt("b", "cy", day_start + 6h, "gasket", vehicle: none, branch: "south"),
    ])

    // The offsets reach the moments before 0000 and after 9999.
    for sold_at in ["00:00:59.999+00:01", "23:59:59.999Z", "23:59:00-00:01"] {
      walk_in = receipt(sold_at, none, day_start, "gasket", vehicle: none, branch: "south")
      load("receipts", [walk_in.redated("{day}T{sold_at}")])
    }

    expect report("from={day}&to={day}") == "south: gasket 1/2"
    expect report("from={day}") == "south: gasket 1/3" and report("to={day}") == "south: gasket 1/3"
  })
}
