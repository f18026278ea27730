import keys
import tasks
import server/scenarios
import ./shop { give_back, load, morning, post, receipt, refusal, stored }

with scenarios
with Keys, keys.KeyChecks = shop.test_keys()

fn with_sale(scene: fn()) {
  shop.with_catalog(() => {
    load("receipts", [receipt("a", "ann", morning, "pump-1 hose-1 hose-1")])
    scene()
  })
}

fn returned() -> Text {
  stored("select sku, returned from receipt_line order by sku")
}

test "a return that's sent twice is taken once" {
  with_sale(() => {
    expect post("returns", [give_back("r", "a", "hose-1")]).int_at("added") == 1
    expect post("returns", [give_back("r", "a", "hose-1")]).int_at("already_loaded") == 1
    expect refusal(post("returns", [give_back("r", "a", "pump-1")])) == "409 id_taken returns[0].id"
    expect returned() == "hose-1 1, pump-1 0"
  })
}

test "only what a receipt sold can be returned" {
  with_sale(() => {
    pump = give_back("r", "a", "pump-1")
    for unsold in [give_back("s", "a", "belt-1"), give_back("s", "unknown", "pump-1")] {
      expect refusal(post("returns", [pump, unsold])) == "422 not_sold returns[1].lines[0]"
    }

    expect refusal(post("returns", [pump, give_back("s", "a", "pump-1")]))
      == "409 over_returned returns[1].lines[0]"
    expect refusal(post("returns", [give_back("s", "a", "hose-1 hose-1 hose-1")]))
      == "409 over_returned returns[0].lines[2]"
    expect returned() == "hose-1 0, pump-1 0"
  })
}

test "when two branches take back the same pump at once, only one succeeds" {
  with_sale(() => {
    statuses = tasks.map_index(2, i => post("returns", [give_back("r{i}", "a", "pump-1")]).status())
    expect statuses.sorted() == [200, 409]
    expect returned() == "hose-1 0, pump-1 1"
  })
}
