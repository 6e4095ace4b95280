// These tests run the real server beside an empty database, on a simulated network and clock. The
// clock starts on 2027-03-01.
import json
import keys { FakeKeys }
import tasks
import server/db { Schema }
import server/scenarios { Reply, TestClient, anonymous, as_user }
import server/test_db

with scenarios

const admin_token: Str = "the admin's token for tests"

// The test database accepts any client, so its password is empty.
with Keys, KeyChecks =
  FakeKeys.with_keys([("DATABASE_URL", "".bytes), ("ADMIN_TOKEN", admin_token.bytes)])

fn with_server(scene: fn()) { test_db.run(main, database.Migrations.steps, scene) }

fn with_token(name: Str, token: Str) -> TestClient {
  as_user(name).with_header("authorization", "Bearer {token}")
}

fn admin() -> TestClient { with_token("admin", admin_token) }

fn add_account(name: Str, role: Str) -> TestClient {
  id = admin()
    .post("/accounts", json.object().put("name", name).put("role", role).finish())
    .int_at("id")
  with_token(name, admin().post("/accounts/{id}/token", "").text_at("token"))
}

fn is_refused(reply: Reply, code: Str) -> Bool {
  reply.status() == 409 and reply.text_at("code") == code
}

// ## Accounts and ships

test "only an admin hands out tokens, and a new token ends the last one" {
  with_server(() => {
    ann = add_account("ann", "accountant")
    expect ann.get("/ships").status() == 200 and anonymous().get("/ships").status() == 401
    expect ann.post("/accounts/2/token", "").status() == 403
    expect admin().post("/accounts/2/token", "").status() == 201
    expect ann.get("/ships").status() == 401
  })
}

test "only an accountant adds a ship, and its name is its own" {
  with_server(() => {
    (ann, cal) = (add_account("ann", "accountant"), add_account("cal", "controller"))
    body = `{"name":"Petrel"}`
    expect cal.post("/ships", body).status() == 403 and admin().post("/ships", body).status() == 403
    expect ann.post("/ships", body).status() == 201
    expect is_refused(ann.post("/ships", body), "name_taken")
    expect cal.get("/ships").json_at("items") == `[{"id":1,"name":"Petrel"}]`
  })
}

// ## Port calls

// An accountant, a controller and one ship's path.
data Office { ann: TestClient, cal: TestClient, ship: Text }

fn open_office() -> Office {
  (ann, cal) = (add_account("ann", "accountant"), add_account("cal", "controller"))
  ship = "/ships/{ann.post("/ships", `{"name":"Petrel"}`).int_at("id")}"
  Office { ann, cal, ship }
}

fn Office.get(self, path: Str) -> Reply { @cal.get("{@ship}{path}") }
fn Office.post(self, path: Str, body: Str) -> Reply { @ann.post("{@ship}{path}", body) }

// Days are in 2027, and are written as "01-31".
fn Office.call(self, port: Str, arrived: Str, departed: Str, starts_voyage: Bool = false) -> Reply {
  body = json.object()
    .put("port", port)
    .put("arrived_on", "2027-{arrived}")
    .put("departed_on", "2027-{departed}")
  @post("/calls", body.put("starts_voyage", starts_voyage).finish())
}

// Each call's port and voyage, in order.
fn Office.ports(self) -> Text {
  listed = @get("/calls")
  List
    .filled_by(listed.int_at("items.size"), at => {
      "{listed.text_at("items.{at}.port")}:{listed.int_at("items.{at}.voyage_id")}"
    })
    .join(" ")
}

test "a call continues the latest voyage, unless it starts one" {
  with_server(() => {
    office = open_office()
    expect office.call("Santos", "01-01", "01-03").body == `{"id":1,"voyage_id":1}`
    _ = office.call("Lisbon", "01-10", "01-12")
    _ = office.call("Bilbao", "01-12", "01-12", starts_voyage: true)
    _ = office.call("Pasaia", "01-12", "01-12")
    expect office.ports() == "Santos:1 Lisbon:1 Bilbao:2 Pasaia:2"
  })
}

test "a forgotten call goes in its place, in the voyage that had its days" {
  with_server(() => {
    office = open_office()
    _ = office.call("Lisbon", "01-10", "01-12")
    _ = office.call("Bilbao", "01-20", "01-22", starts_voyage: true)
    expect is_refused(office.call("Vigo", "01-15", "01-16", starts_voyage: true), "not_latest_call")
    _ = office.call("Vigo", "01-15", "01-16")
    _ = office.call("Santos", "01-01", "01-03")
    expect office.ports() == "Santos:1 Lisbon:1 Vigo:2 Bilbao:2"
  })
}

test "a ship isn't in two ports at once" {
  with_server(() => {
    office = open_office()
    statuses = tasks.map_index(3, _ => office.call("Lisbon", "01-10", "01-12").status())
    expect statuses.sorted() == [201, 409, 409]
    for (arrived, departed) in [
      ("01-09", "01-11"),
      ("01-11", "01-11"),
      ("01-11", "01-14"),
      ("01-01", "01-20"),
    ] {
      expect is_refused(office.call("Vigo", arrived, departed), "calls_overlap")
    }

    expect office.call("Vigo", "01-15", "01-14").status() == 400
    expect office.ann.get("/ships/2/calls").status() == 404
  })
}
