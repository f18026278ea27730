// The counter and the tills share the database's connections with requests that may take minutes.
import keys
import sql
import tasks
import server/db
import server/scenarios { Reply }
import server/test_db
import ./shop { admin, hire, morning, receipt }
import ./stores { with_walk_ins }

with scenarios
with Keys, keys.KeyChecks = shop.test_keys()

// Sends `count` slow requests at once, which `lock` holds up until `quick` has been answered. That
// has to take under a second, and the slow ones all have to be answered afterward.
fn expect_no_wait(
  lock: Sql,
  count: Size,
  slow: concurrent fn(Int) -> Reply,
  quick: concurrent fn() -> Reply,
) {
  (statuses, _) = tasks.all(
    () => tasks.map_index(count, i => {
      scenarios.wait(1s)
      slow(i).status()
    }),
    () => while_locked(lock, () => {
      scenarios.wait(2s)
      asked_at = Clock.now()
      expect quick().status() == 200
      expect Clock.now() - asked_at < 1s
    }),
  )

  expect statuses == List.filled(count, 200)
}

fn while_locked(lock: Sql, scene: fn()) {
  var database = test_db.of_scene()
  database.idle_transaction_timeout = none
  with db.Pool = db.new_pool(), db.Db = database {
    db.transaction_no_retry(tx => {
      _ = tx.execute_and_count(db.unchecked(lock))
      scene()
    }) catch e {
      panic("{e}")
    }
  }
}

// Every report reads both of these tables.
const not_for_reminders: Sql = "lock table job_part"
const not_for_receipts: Sql = "lock table mute"

fn remind() -> Reply { admin().get("/reminders?sku=pump&customer=cy") }

fn sell() -> Reply {
  shop.post("receipts", [receipt("a", "cy", morning, "pump", vehicle: none, branch: "south")])
}

test "forty managers' reports are all answered, and hold up neither a reminder nor a receipt" {
  with_walk_ins(() => {
    managers = List.filled_by(40, _ => hire(:manager))
    expect_no_wait(not_for_reminders, 40, i => managers[i].get("/forgotten?branch=b{i}"), remind)
    expect_no_wait(not_for_receipts, 40, i => managers[i].get("/forgotten?branch=b{i}"), sell)
  })
}

// A request to each route that may take minutes, and a lock that holds it up but not a reminder.
const long_requests: List<(Text, Text, Sql)> = [
  ("GET /forgotten", "", not_for_reminders),
  ("GET /forgotten?from=2026-01-01&order=excess&limit=1000", "", not_for_reminders),
  ("POST /part-types", `{"part_types":[]}`, loads_lock),
  ("POST /parts", `{"parts":[]}`, loads_lock),
  ("POST /fitments", `{"fitments":[]}`, loads_lock),
  ("POST /receipts", `{"receipts":[]}`, loads_lock),
  ("POST /returns", `{"returns":[]}`, loads_lock),
  ("POST /mutes", `{"mutes":[]}`, loads_lock),
]

const loads_lock: Sql = "lock table load_lock"

fn call_route(route: Str, body: Str) -> Reply {
  (method, path) = route.cut(' ')
  admin().call(method, path else panic("a route has a path"), body)
}

test "no crowd of long requests holds up a reminder" {
  (route, body, lock) = long_requests[each(0..long_requests.size)]
  with_walk_ins(() => expect_no_wait(lock, 40, _ => call_route(route, body), remind))
}

// The server has 16 connections, and runs 512 ordinary requests at once.
test "no number of reports holds up the counter, a load or a manager's other requests" {
  set_time_limit(5m)
  count = each(1, 14, 17, 600)
  with_walk_ins(() => {
    expect_no_wait(not_for_reminders, count, _ => admin().get("/forgotten"), remind)
    expect_no_wait(
      not_for_receipts,
      count,
      _ => admin().get("/forgotten"),
      () => {
        expect sell().status() == 200
        expect shop.post("returns", [shop.give_back("r", "walk-in0", "pump")]).status() == 200
        admin().get("/job?receipt=a")
      },
    )
  })
}
