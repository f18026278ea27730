import keys
import server/scenarios
import ./shop { admin, give_back, load, receipt, report }

with scenarios
with Keys, keys.KeyChecks = shop.test_keys()

fn at_south(take sale: shop.Receipt) -> shop.Receipt { shop.Receipt { ..sale, branch: "south" } }

fn with_comebacks(scene: fn()) {
  shop.with_catalog(() => {
    load("receipts", [
      receipt("a1", "ann", 9h, "pump-1"),
      receipt("a2", "ann", 15h, "gasket-1 gasket-1 belt-1 pump-1"),
      receipt("b1", "bo", 24h, "pump-1"),
      at_south(receipt("b2", "bo", 30h, "gasket-1")),
      receipt("c1", "cy", 9h, "pump-1 gasket-1"),
      at_south(receipt("d1", "di", 24h - 1s, "pump-1")),
      at_south(receipt("d2", "di", 30h, "hose-1")),
    ])
    scene()
  })
}

test "a forgotten part counts once, at the branch of the first trip" {
  with_comebacks(() => {
    expect report("") == "north: gasket 2/3, belt 1/1; south: hose 1/1"
    load("returns", [give_back("r", "b2", "gasket-1"), give_back("s", "d2", "hose-1")])
    expect report("") == "north: belt 1/1, gasket 1/2"
  })
}

test "the report can be narrowed by branch, date and length" {
  with_comebacks(() => {
    expect report("branch=south") == "south: hose 1/1" and report("branch=west") == ""
    expect report("limit=1") == "north: gasket 2/3; south: hose 1/1"
    expect report("from=2027-01-02") == "north: gasket 1/1"
    expect report("to=2027-01-01") == "north: belt 1/1, gasket 1/2; south: hose 1/1"
    expect report("from=0001-01-01&to=9999-12-31") == report("")
    for bad in ["from=2027-01-02&to=2027-01-01", "limit=0", "from=soon", "from=0000-01-01"] {
      expect admin().get("/forgotten?{bad}").status() == 400
    }
  })
}

test "a job isn't reported while it has over 50 types" {
  with_comebacks(() => {
    others = shop.load_other_types(49)
    load("receipts", [receipt("d3", "di", 24h, others)])
    expect report("branch=south") == ""
    load("returns", [give_back("r", "d3", "t0")])
    expect report("branch=south") == "south: hose 1/1"
  })
}
