// Which roles may call which routes.
import keys
import server/access_test { Customer }
import server/request_search
import server/scenarios { anonymous }
import ./shop {
  admin, afternoon, give_back, hire, load, morning, receipt, with_catalog, with_server,
}

with scenarios
with Keys, keys.KeyChecks = shop.test_keys()

// A branch's staff, and enough sales for each route to have something to show.
fn set_up_branch(name: Str) -> Customer {
  (counter, manager, loader) = (hire(:counter), hire(:manager), hire(:loader))
  shop.load_catalog()
  var sales = List.filled_by(11, i => receipt("{name}-wiper{i}", "{name}-w{i}", morning, "wiper-1"))
  for i in 0..5 {
    sales.push(receipt("{name}-pump{i}", "{name}-p{i}", morning, "pump-1 hose-1 hose-1"))
    sales.push(receipt("{name}-gasket{i}", "{name}-p{i}", afternoon, "gasket-1"))
  }

  load("receipts", sales)
  load("returns", [give_back(name, "{name}-pump0", "hose-1")])
  load("mutes", [shop.mute("hose", "gasket")])
  expect counter.get("/reminders?vehicle=civic&sku=pump-1").status() == 200
  expect manager.get("/job?receipt={name}-pump0").status() == 200

  // Among `people`, the library takes the counter for a guest and stops. `refused` still tries
  // them.
  Customer {
    people: [admin(), loader, manager],
    refused: [
      (anonymous(), "/* except /healthz"),
      (counter, "/* except /healthz /reminders"),
      (manager, "/* except /healthz /reminders /job /forgotten /mutes"),
      (loader, "/* except /healthz /reminders /part-types /parts /fitments /receipts /returns"),
      (counter, "POST PUT PATCH DELETE /*"),
      (manager, "POST PUT PATCH DELETE /* except /mutes"),
      (loader, "GET /* except /healthz /reminders"),
    ],
  }
}

// This test and the next find the routes for themselves, so they cover any that are added later.
test "each role is refused by every route but its own" {
  set_time_limit(5m)
  access_test.run(with_server, set_up_branch, [:shared("/*")])
}

test "no requests get a 500, or leave the counts wrong" (seed: request_search.Seed) {
  set_time_limit(5m)
  request_search.run(with_server, seed, set_up_branch, requests: 250)
}

test "counter staff, managers and strangers can't load anything" {
  with_server(() => {
    (counter, manager) = (hire(:counter), hire(:manager))
    for path in ["/part-types", "/parts", "/fitments", "/receipts", "/returns"] {
      expect anonymous().post(path, `{}`).status() == 401
      expect counter.post(path, `{}`).status() == 403
      expect manager.post(path, `{}`).status() == 403
    }
  })
}

test "only managers and admins see jobs and reports" {
  with_catalog(() => {
    load("receipts", [receipt("a", "ann", morning, "pump-1")])
    callers = [anonymous(), hire(:counter), hire(:loader), hire(:manager), admin()]
    for path in ["/job?receipt=a", "/forgotten"] {
      expect callers.map(caller => caller.get(path).status()) == [401, 403, 403, 200, 200]
    }
  })
}

test "a counter and a loader can neither see mutes nor set them" {
  with_catalog(() => {
    for caller in [hire(:counter), hire(:loader)] {
      expect caller.get("/mutes").status() == 403
      expect caller.post("/mutes", `{"mutes":[{"because_of":"pump"}]}`).status() == 403
    }

    expect admin().get("/mutes").json_at("mutes") == "[]"
  })
}
