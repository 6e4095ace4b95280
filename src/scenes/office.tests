// The people of an office, and the requests that they send about one ship.
import json
import server/scenarios { Reply, TestClient, as_user }
import ../figures { Figures }
import ../main { admin_token }
import ../money { Money }

// ## Accounts

pub fn with_token(name: Str, token: Str) -> TestClient {
  as_user(name).with_header("authorization", "Bearer {token}")
}

pub fn admin() -> TestClient { with_token("admin", admin_token) }

pub fn add_account(name: Str, role: Str) -> TestClient {
  id = admin()
    .post("/accounts", json.object().put("name", name).put("role", role).finish())
    .int_at("id")
  with_token(name, admin().post("/accounts/{id}/token", "").text_at("token"))
}

// ## An office

// An accountant, a controller, one ship's path and the year of its dates. The methods take days
// of that year, written as "01-31".
pub data Office { ann: TestClient, cal: TestClient, ship: Text, year: Int = 2027 }

// Adds the two accounts, but no ship. The path is that of the first ship.
pub fn hire_staff(year: Int = 2027) -> Office {
  (ann, cal) = (add_account("ann", "accountant"), add_account("cal", "controller"))
  Office { ann, cal, ship: "/ships/1", year }
}

pub fn open_office(year: Int = 2027) -> Office { hire_staff(year).add_ship("Petrel") }

// Returns the same people, working on a new ship.
pub fn Office.add_ship(self, name: Str) -> Office {
  added = @ann.post("/ships", json.object().put("name", name).finish())
  Office { ..self, ship: "/ships/{added.int_at("id")}" }
}

pub fn Office.with_key(self, key: Str) -> Office {
  Office { ..self, ann: @ann.with_header("idempotency-key", key) }
}

pub fn Office.get(self, path: Str) -> Reply { @cal.get("{@ship}{path}") }
pub fn Office.post(self, path: Str, body: Str) -> Reply { @ann.post("{@ship}{path}", body) }
pub fn Office.put(self, path: Str, body: Str) -> Reply { @ann.put("{@ship}{path}", body) }
pub fn Office.void(self, path: Str) -> Reply { @ann.delete("{@ship}{path}") }

// ## Calls

pub fn Office.call(
  self,
  port: Str,
  arrived: Str,
  departed: Str,
  starts_voyage: Bool = false,
) -> Reply {
  body = json.object()
    .put("port", port)
    .put("arrived_on", "{@year}-{arrived}")
    .put("departed_on", "{@year}-{departed}")
  @post("/calls", body.put("starts_voyage", starts_voyage).finish())
}

// Sends just the fields that it's given.
pub fn Office.correct(
  self,
  id: Int,
  arrived: Str? = none,
  departed: Str? = none,
  port: Str? = none,
) -> Reply {
  var body = json.object()
  if port is some(name) { body = body.put("port", name) }
  if arrived is some(day) { body = body.put("arrived_on", "{@year}-{day}") }
  if departed is some(day) { body = body.put("departed_on", "{@year}-{day}") }
  @put("/calls/{id}", body.finish())
}

pub fn Office.delay(self, id: Int, days: Int, if_arrived: Str? = none) -> Reply {
  var body = json.object().put("days", days)
  if if_arrived is some(day) { body = body.put("if_arrived_on", "{@year}-{day}") }
  @post("/calls/{id}/delay", body.finish())
}

pub data SeenCall is json.Json { id: Int, voyage_id: Int, arrived_on: Text, departed_on: Text }

pub fn Office.calls(self) -> List<SeenCall> {
  json.decode<List<SeenCall>>(@get("/calls").json_at("items"))
}

// Each call's port and voyage, in order.
pub fn Office.ports(self) -> Text {
  listed = @get("/calls")
  List
    .filled_by(listed.int_at("items.size"), at => {
      "{listed.text_at("items.{at}.port")}:{listed.int_at("items.{at}.voyage_id")}"
    })
    .join(" ")
}

// Each call's id and days, in order, as in "1:01-05..01-07".
pub fn Office.stays(self) -> Text {
  @calls().map(call => "{call.id}:{call.arrived_on[5..]}..{call.departed_on[5..]}").join(" ")
}

// ## Charges, daily costs and cargoes

pub fn Office.charge(self, call_id: Int, amount: Str) -> Reply {
  @post("/charges", "\{\"call_id\":{call_id},\"description\":\"Pilot\",\"amount\":{amount}}")
}

pub fn Office.daily_cost(self, first: Str, last: Str, amount: Money) -> Reply {
  body = json.object().put("first_day", "{@year}-{first}").put("last_day", "{@year}-{last}")
  @post("/daily-costs", body.put("description", "Crew").put("amount", amount).finish())
}

pub fn Office.cargo(self, loaded: Int, discharged: Int, income: Money) -> Reply {
  body = json.object().put("load_call_id", loaded).put("discharge_call_id", discharged)
  @post("/cargoes", body.put("description", "Sugar").put("income", income).finish())
}

// `discharge` has the fields that say where the cargo is discharged, from `at_call` or `expected`.
// An `earning` of none is left out.
pub fn cargo_body(
  loaded: Int,
  discharge: Str,
  earning: Str? = "by_days",
  income: Money = 900_000,
) -> Text {
  var fields = "\"load_call_id\":{loaded},{discharge},\"description\":\"Soy\",\"income\":{income}"
  if earning is some(way) { fields.add(",\"earning\":\"{way}\"") }
  "\{{fields}}"
}

pub fn at_call(id: Int) -> Text { "\"discharge_call_id\":{id}" }

pub fn Office.expected(self, day: Str) -> Text { "\"expected_discharge_on\":\"{@year}-{day}\"" }

pub fn Office.correct_cargo(self, id: Int, body: Str) -> Reply { @put("/cargoes/{id}", body) }

data SeenCargo is json.Json { id: Int, earned: Money, unearned: Money }

// Each listed cargo's id, with its earned and its unearned income.
pub fn Office.earned(self, query: Str) -> List<(Int, Money, Money)> {
  json.decode<List<SeenCargo>>(@get("/cargoes?{query}").json_at("items"))
    .map(cargo => (cargo.id, cargo.earned, cargo.unearned))
}

// ## Regroupings

fn Office.propose(self, kind: Str, fields: [(Str, Int)]) -> Reply {
  var change = json.object().put("type", kind)
  for (name, id) in fields { change = change.put(name, id) }
  @post(
    "/regroupings",
    json.object().object("change", change).put("reason", "Per the charter").finish(),
  )
}

pub fn Office.split(self, voyage: Int, last_call: Int) -> Reply {
  @propose("split", [("voyage_id", voyage), ("last_call_id", last_call)])
}

pub fn Office.join(self, voyage: Int, next: Int) -> Reply {
  @propose("join", [("voyage_id", voyage), ("next_voyage_id", next)])
}

pub fn Office.move(self, voyage: Int, next: Int, last_call: Int) -> Reply {
  @propose("move_boundary", [
    ("voyage_id", voyage),
    ("next_voyage_id", next),
    ("last_call_id", last_call),
  ])
}

pub fn Office.propose_dates(self, call: Int, arrived: Str, departed: Str) -> Reply {
  change = json.object()
    .put("type", "correct_call")
    .put("call_id", call)
    .put("arrived_on", "{@year}-{arrived}")
    .put("departed_on", "{@year}-{departed}")
  @post("/regroupings", json.object().object("change", change).put("reason", "Late").finish())
}

pub fn Office.propose_void(self, call: Int) -> Reply { @propose("void_call", [("call_id", call)]) }

pub fn Office.fingerprint(self, id: Int) -> Text {
  @get("/regroupings/{id}").text_at("review.fingerprint")
}

pub fn Office.approve(self, id: Int, fingerprint: Str) -> Reply {
  @cal.post(
    "{@ship}/regroupings/{id}/approve",
    json.object().put("fingerprint", fingerprint).finish(),
  )
}

pub fn Office.reject(self, id: Int) -> Reply { @cal.post("{@ship}/regroupings/{id}/reject", "") }

// Reads a proposal's review, and approves it.
pub fn Office.pass(self, proposed: Reply) {
  id = proposed.int_at("id")
  expect @approve(id, @fingerprint(id)).status() == 204
}

// Whether a pending regrouping is shown as blocked by a code, and an approval is refused with it.
pub fn Office.is_blocked(self, id: Int, code: Str) -> Bool {
  @get("/regroupings/{id}").text_at("blocked_by") == code and is_refused(@approve(id, ""), code)
}

// ## Periods and profits

pub fn Office.close(self, ends_on: Str) -> Reply {
  @cal.post("{@ship}/periods", json.object().put("ends_on", "{@year}-{ends_on}").finish())
}

// Each voyage's profit, in order.
pub fn Office.profits(self) -> Text {
  shown = @get("/voyages")
  List
    .filled_by(shown.int_at("voyages.size"), at => shown.json_at("voyages.{at}.total.profit"))
    .join(" ")
}

// Each voyage's daily costs, in order.
pub fn Office.daily_costs(self) -> List<Money> {
  shown = @get("/voyages")
  List.filled_by(shown.int_at("voyages.size"), at => {
    json.decode<Figures>(shown.json_at("voyages.{at}.total")).daily_costs
  })
}

// The income of a ship's first voyage, as January's adjustment and in the open period.
pub fn Office.income_since_january(self) -> (Money, Money) {
  shown = @get("/voyages")
  (
    income_at(shown, "voyages.0.closed_periods.0.adjustment"),
    income_at(shown, "voyages.0.open_period"),
  )
}

// ## Reading a reply

pub fn is_refused(reply: Reply, code: Str) -> Bool {
  reply.status() == 409 and reply.text_at("code") == code
}

pub fn is_refused_with(reply: Reply, code: Str, words: Str) -> Bool {
  is_refused(reply, code) and reply.text_at("error") == words
}

pub fn needs_regrouping(reply: Reply) -> Bool { is_refused(reply, "needs_regrouping") }

pub fn listed_ids(page: Reply) -> List<Int> {
  List.filled_by(page.int_at("items.size"), at => page.int_at("items.{at}.id"))
}

// The figures at a path, as "income - port charges - daily costs = profit".
pub fn sum_at(reply: Reply, path: Str) -> Text {
  found = json.decode<Figures>(reply.json_at(path))
  parts = [found.cargo_income, found.port_charges, found.daily_costs, found.profit]
  words = parts.map(part => part.text().without_trailing_zeros())
  "{words[..3].join(" - ")} = {words[3]}"
}

// The cargo income among the figures at a path.
pub fn income_at(reply: Reply, path: Str) -> Money {
  json.decode<Figures>(reply.json_at(path)).cargo_income
}
