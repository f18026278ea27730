// Sends the database writes that no route makes, to see that it refuses them.
import keys
import sql
import server/scenarios
import ./shop { give_back, load, morning, receipt }

with scenarios
with Keys, keys.KeyChecks = shop.test_keys()

// The name of the rule that refuses a statement.
fn refusal_of(statement: Sql) -> Text {
  shop.tamper(statement) catch e {
    return match e.cause {
      :constraint(name) | :duplicate(name) => name
      else => "{e}".trim_prefix("it broke the rule ")
    }
  }

  "it was saved"
}

fn with_return(scene: fn()) {
  shop.with_catalog(() => {
    load("receipts", [receipt("a", "ann", morning, "pump-1 hose-1 hose-1 hose-1")])
    load("returns", [give_back("r", "a", "hose-1")])
    scene()
  })
}

test "a line's returned units can't differ from its saved returns" {
  with_return(() => {
    expect refusal_of("update receipt_line set returned = 1") == "returned_units_add_up"
    expect refusal_of("update receipt_line set returned = 0") == "returned_units_add_up"
    expect refusal_of("insert into return_line values ('s', 'a', 'hose-1', 1)")
      == "return_is_on_its_line"
    expect refusal_of("update return_line set quantity = 2") == "return_is_never_changed"
    expect refusal_of("delete from return_line") == "return_is_never_deleted"
    expect refusal_of("update receipt_line set returned = 4") == "only_sold_parts_return"
  })
}

test "a job can't have a type twice, and a receipt can't be in two jobs" {
  with_return(() => {
    load("receipts", [receipt("b", "bo", morning, "belt-1")])
    expect refusal_of("insert into job_part values ('a', 'pump', 2)") == "once_in_each_job"
    expect refusal_of("insert into job_receipt values ('a', 'b')") == "job_receipt_pkey"
  })
}
