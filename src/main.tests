// These tests run the real server beside an empty database, on a simulated network and clock.
import json
import keys { FakeKeys }
import server/db { Schema }
import server/scenarios { Reply, TestClient, anonymous, as_user }
import server/test_db

with scenarios

const admin_token: Str = "the admin's token for tests"

// The test database accepts any client, so its password is empty.
with Keys, KeyChecks =
  FakeKeys.with_keys([("DATABASE_URL", "".bytes), ("ADMIN_TOKEN", admin_token.bytes)])

fn with_server(scene: fn()) { test_db.run(main, database.Migrations.steps, scene) }

// ## Accounts

fn with_token(name: Str, token: Str) -> TestClient {
  as_user(name).with_header("authorization", "Bearer {token}")
}

fn admin() -> TestClient { with_token("admin", admin_token) }

fn hire(role: Role) -> TestClient {
  body = json.object().put("name", role.name).put("role", role).finish()
  id = admin().post("/accounts", body).int_at("id")
  with_token(role.name, admin().post("/accounts/{id}/token", "").text_at("token"))
}

test "only an admin hands out tokens, and a new token ends the last one" {
  with_server(() => {
    loader = hire(:loader)
    expect loader.post("/part-types", `{"part_types":[]}`).status() == 200
    expect loader.post("/accounts", `{"name":"me","role":"admin"}`).status() == 403
    expect loader.post("/accounts/2/token", "").status() == 403
    expect admin().post("/accounts/2/token", "").status() == 201
    expect loader.post("/part-types", `{"part_types":[]}`).status() == 401
  })
}

test "counter staff, managers and strangers can't load anything" {
  with_server(() => {
    (counter, manager) = (hire(:counter), hire(:manager))
    for path in ["/part-types"] {
      expect anonymous().post(path, `{}`).status() == 401
      expect counter.post(path, `{}`).status() == 403
      expect manager.post(path, `{}`).status() == 403
    }
  })
}

// ## The catalog

// The status, the code and the field of an error.
fn refusal(reply: Reply) -> Text {
  "{reply.status()} {reply.text_at("code")} {reply.text_at("field")}"
}

test "a part type that's sent again is renamed, but not within one batch" {
  with_server(() => {
    (pump, renamed) = (`{"code":"pump","name":"Pump"}`, `{"code":"pump","name":"Water pump"}`)
    expect admin().post("/part-types", "\{\"part_types\":[{pump}]}").int_at("saved") == 1
    expect admin().post("/part-types", "\{\"part_types\":[{renamed}]}").int_at("saved") == 1
    both = admin().post("/part-types", "\{\"part_types\":[{renamed},{pump}]}")
    expect refusal(both) == "400 repeated part_types[1]"
    expect test_db.rows("select name from part_type") == [["Water pump"]]
  })
}
