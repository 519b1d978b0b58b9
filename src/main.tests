// These tests run the real server beside an empty database, on a simulated network and clock.
import json
import keys { FakeKeys }
import server/db { Schema }
import server/scenarios { TestClient, anonymous, as_user }
import server/test_db

with scenarios

const admin_token: Str = "the admin's token for tests"

// The test database accepts any client, so its password is empty.
with Keys, KeyChecks =
  FakeKeys.with_keys([("DATABASE_URL", "".bytes), ("ADMIN_TOKEN", admin_token.bytes)])

fn with_server(scene: fn()) { test_db.run(main, database.Migrations.steps, scene) }

fn with_token(name: Str, token: Str) -> TestClient {
  as_user(name).with_header("authorization", "Bearer {token}")
}

fn director() -> TestClient { with_token("director", admin_token) }

data Person { id: Int, client: TestClient }

fn add_person(name: Str, role: Role) -> Person {
  body = json.object().put("name", name).put("role", role).finish()
  id = director().post("/accounts", body).int_at("id")
  token = director().post("/accounts/{id}/token", "").text_at("token")
  Person { id, client: with_token(name, token) }
}

// ## Accounts and partners

test "only the director hands out tokens, and a new token ends the last one" {
  with_server(() => {
    olga = add_person("olga", :operator)
    expect olga.client.get("/partners").status() == 200
    expect anonymous().get("/partners").status() == 401
    expect olga.client.post("/accounts/{olga.id}/token", "").status() == 403
    expect director().post("/accounts/{olga.id}/token", "").status() == 201
    expect olga.client.get("/partners").status() == 401
  })
}

test "the director adds and renames a partner" {
  with_server(() => {
    ann = add_person("ann", :astronomer).client
    expect director().put("/partners/north", `{"name":"Nrth"}`).status() == 204
    expect director().put("/partners/north", `{"name":"North"}`).status() == 204
    expect ann.put("/partners/north", `{"name":"Mine"}`).status() == 403
    expect ann.get("/partners").json_at("items") == `[{"id":"north","name":"North"}]`
  })
}
