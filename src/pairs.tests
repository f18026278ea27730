import keys
import tasks
import server/scenarios
import ./shop { afternoon, give_back, load, morning, post, receipt, stored, with_catalog }

with scenarios
with Keys, keys.KeyChecks = shop.test_keys()

// Each pair of different types, with its jobs and its comebacks.
fn counts() -> Text {
  stored("""
    select trigger, companion, jobs, came_back from pair
    where trigger <> companion and jobs > 0 order by 1, 2
    """)
}

fn total() -> Text { stored("select jobs from job_total") }

test "a job counts once for a pair, whatever its quantities, SKUs and receipts" {
  with_catalog(() => {
    load("receipts", [receipt("a", "ann", morning, "pump-1 pump-2 hose-1 hose-1 hose-1")])
    load("receipts", [receipt("b", "ann", afternoon, "pump-1 hose-2")])
    expect counts() == "hose pump 1 0, pump hose 1 0" and total() == "1"
  })
}

test "a comeback counts toward the later part, until that's returned" {
  with_catalog(() => {
    load("receipts", [
      receipt("a", "ann", morning, "pump-1"),
      receipt("b", "ann", afternoon, "gasket-1"),
    ])
    expect counts() == "gasket pump 1 0, pump gasket 1 1"
    load("returns", [give_back("r", "b", "gasket-1")])
    expect counts() == "" and total() == "1"
    load("returns", [give_back("s", "a", "pump-1")])
    expect total() == "0"
  })
}

test "a stock order isn't counted" {
  with_catalog(() => {
    others = shop.load_other_types(51)
    load("receipts", [receipt("a", "garage", morning, others)])
    expect counts() == "" and total() == "0"
    load("returns", [give_back("r", "a", "t0")])
    expect stored("select sum(jobs) from pair") == "2500" and total() == "1"
  })
}

test "tills that send one job's receipts at once, each twice, make one job" {
  with_catalog(() => {
    sales = [receipt("a", "ann", morning, "pump-1"), receipt("b", "ann", afternoon, "gasket-1")]
    added = tasks.map_index(4, i => post("receipts", [sales[i % 2]]).int_at("added"))
    expect added.sum() == 2
    expect counts() == "gasket pump 1 0, pump gasket 1 1" and total() == "1"
  })
}

test "whatever fails during a load, sending it again gives the right counts" {
  set_time_limit(5m)
  with_catalog(() => {
    load("receipts", [receipt("a", "ann", morning, "pump-1 pump-1 belt-1")])
    (sale, refund) =
      (receipt("b", "ann", afternoon, "gasket-1"), give_back("r", "a", "pump-1 belt-1"))
    simulate(() => {
      _ = tasks.map_index(2, i => if i == 0 {
        post("receipts", [sale])
      } else {
        post("returns", [refund])
      })
    })

    load("receipts", [sale])
    load("returns", [refund])
    expect counts() == "gasket pump 1 0, pump gasket 1 1" and total() == "1"
  })
}

test "correcting a part's type moves its counts" {
  with_catalog(() => {
    load("receipts", [
      receipt("a", "ann", morning, "pump-1"),
      receipt("b", "ann", afternoon, "hose-1"),
    ])
    load("parts", [shop.Part { sku: "hose-1", part_type: "gasket" }])
    expect counts() == "gasket pump 1 0, pump gasket 1 1" and total() == "1"
  })
}
