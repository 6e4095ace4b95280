// These tests run the real server beside an empty database, on a simulated network and clock. The
// clock starts on 2027-03-01.
import json
import keys { FakeKeys }
import server/db { Schema }
import server/scenarios { Reply, TestClient, anonymous, as_user }
import server/test_db

with scenarios

const admin_token: Str = "the admin's token for tests"

// The test database accepts any client, so its password is empty.
with Keys, KeyChecks =
  FakeKeys.with_keys([("DATABASE_URL", "".bytes), ("ADMIN_TOKEN", admin_token.bytes)])

fn with_server(scene: fn()) { test_db.run(main, database.Migrations.steps, scene) }

fn with_token(name: Str, token: Str) -> TestClient {
  as_user(name).with_header("authorization", "Bearer {token}")
}

fn admin() -> TestClient { with_token("admin", admin_token) }

fn add_account(name: Str, role: Str) -> TestClient {
  id = admin()
    .post("/accounts", json.object().put("name", name).put("role", role).finish())
    .int_at("id")
  with_token(name, admin().post("/accounts/{id}/token", "").text_at("token"))
}

fn is_refused(reply: Reply, code: Str) -> Bool {
  reply.status() == 409 and reply.text_at("code") == code
}

// ## Accounts and ships

test "only an admin hands out tokens, and a new token ends the last one" {
  with_server(() => {
    ann = add_account("ann", "accountant")
    expect ann.get("/ships").status() == 200 and anonymous().get("/ships").status() == 401
    expect ann.post("/accounts/2/token", "").status() == 403
    expect admin().post("/accounts/2/token", "").status() == 201
    expect ann.get("/ships").status() == 401
  })
}

test "only an accountant adds a ship, and its name is its own" {
  with_server(() => {
    (ann, cal) = (add_account("ann", "accountant"), add_account("cal", "controller"))
    body = `{"name":"Petrel"}`
    expect cal.post("/ships", body).status() == 403 and admin().post("/ships", body).status() == 403
    expect ann.post("/ships", body).status() == 201
    expect is_refused(ann.post("/ships", body), "name_taken")
    expect cal.get("/ships").json_at("items") == `[{"id":1,"name":"Petrel"}]`
  })
}
