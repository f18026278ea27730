import json
import keys
import tasks
import server/scenarios
import server/test_db
import ./shop { admin, hire, issue_token, with_server }

with scenarios
with Keys, keys.KeyChecks = shop.test_keys()

test "only an admin hands out tokens, and a new token ends the last one" {
  with_server(() => {
    loader = hire(:loader)
    expect loader.post("/part-types", `{"part_types":[]}`).status() == 200
    expect loader.post("/accounts", `{"name":"me","role":"admin"}`).status() == 403
    expect loader.post("/accounts/2/token", "").status() == 403
    expect admin().post("/accounts/2/token", "").status() == 201
    expect loader.post("/part-types", `{"part_types":[]}`).status() == 401
  })
}

test "a token for account 1 works beside ADMIN_TOKEN, until the next one is issued" {
  with_server(() => {
    first = issue_token(1)
    expect [first, admin()].map(status_of_new_account) == [201, 201]
    second = issue_token(1)
    expect [first, second, admin()].map(status_of_new_account) == [401, 201, 201]
    expect admin().post("/accounts/99/token", "").status() == 404
  })
}

fn status_of_new_account(caller: scenarios.TestClient) -> Int {
  caller.post("/accounts", `{"name":"Al","role":"counter"}`).status()
}

fn count_part_types() -> Int { test_db.rows("select * from part_type").size }

test "loads that are waiting for their turns are refused once their token is replaced" {
  with_server(() => {
    loader = hire(:loader)
    saved_by_then = tasks.map_index(20, i => {
      batch = json.object().put("part_types", [shop.PartType { code: "t{i}", name: "New" }])
      _ = loader.post("/part-types", batch.finish())
      if i == 0 { expect admin().post("/accounts/2/token", "").status() == 201 }
      count_part_types()
    })[0]

    // One that had already begun may finish.
    expect count_part_types() <= saved_by_then + 1 < 20
  })
}

const writes: List<(Text, Text)> = [
  ("/part-types", `{"part_types":[]}`),
  ("/parts", `{"parts":[]}`),
  ("/fitments", `{"fitments":[]}`),
  ("/receipts", `{"receipts":[]}`),
  ("/returns", `{"returns":[]}`),
  ("/mutes", `{"mutes":[]}`),
  ("/accounts", `{"name":"me","role":"admin"}`),
  ("/accounts/2/token", `{}`),
]

test "no write that was held back works after its token is replaced" {
  (path, body) = writes[each(0..writes.size)]
  with_server(() => {
    leaver = hire(:admin).with_slow_body(500ms)
    (held_back, _) = tasks.all(
      () => leaver.post(path, body),
      () => {
        scenarios.wait(250ms)
        expect admin().post("/accounts/2/token", "").status() == 201
      },
    )

    expect held_back.status() == 401
  })
}
