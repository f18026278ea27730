import keys
import server/scenarios
import ./shop { load, morning, post, receipt, refusal, stored, with_catalog }

with scenarios
with Keys, keys.KeyChecks = shop.test_keys()

test "a receipt is saved once, whatever the order of its lines" {
  with_catalog(() => {
    load("receipts", [receipt("a", "ann", morning, "hose-1 pump-1 hose-1")])
    again = [
      receipt("a", "ann", morning, "pump-1 hose-1 hose-1"),
      receipt("b", "bo", morning, "belt-1"),
    ]
    expect post("receipts", again).body == `{"added":1,"already_loaded":1}`
    expect stored("select receipt_id, sku, quantity from receipt_line order by 1, 2")
      == "a hose-1 2, a pump-1 1, b belt-1 1"
  })
}

test "one bad receipt refuses its whole batch, and is named" {
  with_catalog(() => {
    (first, good) = (receipt("a", "ann", morning, "pump-1"), receipt("b", "bo", morning, "belt-1"))
    load("receipts", [first])
    for changed in [
      receipt("a", "ann", morning, "pump-1 pump-1"),
      shop.Receipt { ..first, branch: "south" },
    ] {
      expect refusal(post("receipts", [good, changed])) == "409 id_taken receipts[1].id"
    }

    expect refusal(post("receipts", [good, good])) == "400 repeated receipts[1]"
    expect refusal(post("receipts", [good, receipt("c", "cy", morning, "pump-1 wing-1")]))
      == "422 not_loaded receipts[1].lines[1].sku"
    expect post("receipts", [good, receipt("c", "cy", morning, "")]).status() == 400
    expect stored("select id from receipt") == "a"
  })
}

fn status_of_walk_in(sold_at: Str, quantity: Int = 1) -> Int {
  var walk_in = receipt(sold_at, none, morning, "pump-1", vehicle: none)
  walk_in.lines[0].quantity = quantity
  post("receipts", [walk_in.redated(sold_at)]).status()
}

test "a quantity has to be in range" {
  with_catalog(() => {
    for quantity in [-1, 0, 1_000_001] {
      expect status_of_walk_in("2027-01-01T09:00:00Z", quantity) == 400
    }
  })
}

test "a receipt with an odd time can be sent twice" {
  with_catalog(() => {
    for sold_at in [
      "2027-01-01T09:00:00.123456789-05:00", "0000-01-01T00:00:00Z", "9999-12-31T23:59:59Z",
    ] {
      expect status_of_walk_in(sold_at) == 200
      expect status_of_walk_in(sold_at) == 200
    }
  })
}
