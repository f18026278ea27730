import keys
import server/db
import server/scenarios
import server/test_db
import ./shop {
  admin, afternoon, give_back, job_of, load, morning, new_year, receipt, with_catalog,
}
import ./stores { with_gasket_comebacks }

with scenarios
with Keys, keys.KeyChecks = shop.test_keys()

test "an afternoon's gasket joins the morning's pump, even if it's loaded first" {
  with_catalog(() => {
    load("receipts", [
      receipt("b", "ann", afternoon, "gasket-1"),
      receipt("c", "bo", afternoon, "gasket-1"),
    ])
    load("receipts", [receipt("a", "ann", morning, "pump-1")])
    expect job_of("b") == "a b pump:1 gasket:2"
    expect job_of("c") == "c gasket:1"
  })
}

test "a late receipt moves the start of later jobs, and returning it moves them back" {
  with_catalog(() => {
    load("receipts", [
      receipt("b", "ann", new_year + 50h, "pump-1"),
      receipt("c", "ann", new_year + 100h, "gasket-1"),
      receipt("d", "ann", new_year + 150h, "hose-1"),
    ])
    load("receipts", [receipt("a", "ann", new_year, "belt-1")])
    expect job_of("b") == "a b belt:1 pump:2" and job_of("d") == "c d gasket:1 hose:2"

    load("returns", [give_back("r", "a", "belt-1")])
    expect job_of("b") == "b c pump:1 gasket:2" and job_of("d") == "d hose:1"
    expect admin().get("/job?receipt=a").status() == 404
  })
}

test "a part stays in its job until its last unit is returned" {
  with_catalog(() => {
    load("receipts", [receipt("a", "ann", morning, "pump-1 hose-1 hose-1")])
    load("returns", [give_back("r", "a", "hose-1")])
    expect job_of("a") == "a hose:1 pump:1"
    load("returns", [give_back("s", "a", "hose-1")])
    expect job_of("a") == "a pump:1"
  })
}

test "correcting a part's type corrects the jobs that it was sold for" {
  with_catalog(() => {
    load("receipts", [receipt("a", "ann", morning, "pump-1 hose-1")])
    load("parts", [shop.Part { sku: "hose-1", part_type: "belt" }])
    expect job_of("a") == "a belt:1 pump:1"
  })
}

fn count_in_reach(receipt_id: Text) -> Int {
  with db.Pool = db.new_pool(), db.Db = test_db.of_scene() {
    db.snapshot(tx => receipts_in_reach(edit tx, [receipt_id], first_look_ahead).size) catch e {
      panic("{e}")
    }
  }
}

test "what's read at once for an old receipt doesn't grow with its customer's history" {
  gap = each(2h, 30h, 100h)
  sales = List.filled_by(300, i => receipt("g{i}", "garage", new_year + gap * i, "pump-1"))
  with_catalog(() => {
    load("receipts", sales[..150])
    at_first = sales[..50].map(sale => count_in_reach(sale.id))
    load("receipts", sales[150..])
    expect sales[..50].map(sale => count_in_reach(sale.id)) == at_first
  })
}

// The civic's jobs have two receipts each, and all move. Each of the f150's receipts comes between
// two of the new jobs, and one of those ends a stretch.
test "a job that's broken up at the end of a stretch loses none of its later receipts" {
  var sales =
    List.filled_by(39, i => receipt("c{i + 1}", "garage", new_year + 40h * (i + 1), "pump-1"))
  extra = each(0..3)
  for i in 0..20 {
    sold_at = new_year + 75h + 80h * max(i - extra, 0)
    sales.push(receipt("f{i}", "garage", sold_at, "belt-2", vehicle: "f150"))
  }

  with_catalog(() => {
    load("receipts", sales)
    load("receipts", [receipt("c0", "garage", new_year, "pump-1")])
    for i in 0..40 by 2 { expect job_of("c{i}") == "c{i} c{i + 1} pump:1" }
  })
}

// The f150's receipts end a stretch, when the only altered job that's still open is a new one.
test "a job that a late receipt sets going takes in receipts beyond the first stretch" {
  pumps = [40, 100, 160].map(hour => receipt("p{hour}", "cy", morning + 1h * hour, "P1"))
  wipers = List.filled_by(20, i => receipt("w{i}", "cy", morning + 120h + 1h * i, "W1", "f150"))
  with_gasket_comebacks(() => {
    load("receipts", pumps + wipers)
    load("receipts", [receipt("p0", "cy", morning, "P1")])
    expect job_of("p0") == "p0 p40 pump:1" and job_of("p160") == "p100 p160 pump:1"
  })
}
