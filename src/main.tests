import server/scenarios { anonymous }
import ./shop { admin, hire, with_server }

with scenarios
with Keys, KeyChecks = shop.test_keys()

test "only an admin hands out tokens, and a new token ends the last one" {
  with_server(() => {
    loader = hire(:loader)
    expect loader.post("/part-types", `{"part_types":[]}`).status() == 200
    expect loader.post("/accounts", `{"name":"me","role":"admin"}`).status() == 403
    expect loader.post("/accounts/2/token", "").status() == 403
    expect admin().post("/accounts/2/token", "").status() == 201
    expect loader.post("/part-types", `{"part_types":[]}`).status() == 401
  })
}

test "counter staff, managers and strangers can't load anything" {
  with_server(() => {
    (counter, manager) = (hire(:counter), hire(:manager))
    for path in ["/part-types", "/parts", "/fitments", "/receipts", "/returns"] {
      expect anonymous().post(path, `{}`).status() == 401
      expect counter.post(path, `{}`).status() == 403
      expect manager.post(path, `{}`).status() == 403
    }
  })
}

test "only managers and admins see jobs and reports" {
  shop.with_catalog(() => {
    shop.load("receipts", [shop.receipt("a", "ann", 9h, "pump-1")])
    callers = [anonymous(), hire(:counter), hire(:loader), hire(:manager), admin()]
    for path in ["/job?receipt=a", "/forgotten"] {
      expect callers.map(caller => caller.get(path).status()) == [401, 403, 403, 200, 200]
    }
  })
}
