// Adding ships, who may write to their books, and keeping one ship's books apart from another's.
import json
import server/scenarios { anonymous }
import ../main { with_server }
import ./office { Office, add_account, admin, at_call, cargo_body, is_refused }
import ./sample_ships { busy_ship, ship_with_one_day_calls }

with main

test "only an accountant adds a ship, and its name is its own" {
  with_server(() => {
    (ann, cal) = (add_account("ann", "accountant"), add_account("cal", "controller"))
    body = `{"name":"Petrel"}`
    expect cal.post("/ships", body).status() == 403 and admin().post("/ships", body).status() == 403
    expect ann.post("/ships", body).status() == 201
    expect is_refused(ann.post("/ships", body), "name_taken")
    expect cal.get("/ships").json_at("items") == `[{"id":1,"name":"Petrel"}]`
  })
}

test "a ship's name is compared exactly, has up to 100 characters, and isn't blank" {
  with_server(() => {
    ann = add_account("ann", "accountant")
    for (name, status) in [
      ("Petrel", 201),
      ("petrel", 201),
      ("é".repeat(100), 201),
      ("é".repeat(101), 400),
      ("  ", 400),
    ] {
      expect ann.post("/ships", json.object().put("name", name).finish()).status() == status
    }
  })
}

// A request for each write to a ship's books, with the role that may send it. They all work in this
// order, on `busy_ship` with two regroupings pending.
fn every_write(fingerprint: Str) -> List<(Text, Text, Text, Text)> {
  stay = `{"port":"Riga","arrived_on":"2027-02-25","departed_on":"2027-02-26"}`
  days = `"first_day":"2027-01-01","last_day":"2027-01-02"`
  [
    ("controller", "POST", "/regroupings/1/approve", "\{\"fingerprint\":\"{fingerprint}\"}"),
    ("controller", "POST", "/regroupings/2/reject", ""),
    ("controller", "POST", "/periods", `{"ends_on":"2027-01-31"}`),
    (
      "accountant",
      "POST",
      "/regroupings",
      `{"change":{"type":"join","voyage_id":1,"next_voyage_id":3},"reason":"Undo"}`,
    ),
    ("accountant", "POST", "/calls", stay),
    ("accountant", "PUT", "/calls/7", stay),
    ("accountant", "POST", "/calls/7/delay", `{"days":1}`),
    ("accountant", "DELETE", "/calls/7", ""),
    ("accountant", "POST", "/charges", `{"call_id":1,"description":"Tug","amount":1}`),
    ("accountant", "DELETE", "/charges/1", ""),
    ("accountant", "POST", "/daily-costs", "\{{days},\"description\":\"Hire\",\"amount\":1}"),
    ("accountant", "DELETE", "/daily-costs/1", ""),
    (
      "accountant",
      "POST",
      "/cargoes",
      `{"load_call_id":1,"discharge_call_id":2,"description":"Ore","income":1}`,
    ),
    ("accountant", "PUT", "/cargoes/1", cargo_body(1, at_call(2))),
    ("accountant", "DELETE", "/cargoes/1", ""),
  ]
}

test "each write is for one role, and reaches no row through another ship's path" {
  with_server(() => {
    office = busy_ship()
    _ = (office.split(1, 2), office.join(1, 2), office.add_ship("Fulmar"))
    callers = [("accountant", office.ann), ("controller", office.cal), ("admin", admin())]
    for (role, method, path, body) in every_write(office.fingerprint(1)) {
      expect anonymous().call(method, "{office.ship}{path}", body).status() == 401
      for (_, other) in callers.filter(((held, _)) => held != role) {
        expect other.call(method, "{office.ship}{path}", body).status() == 403
      }

      allowed = if role == "accountant" { office.ann } else { office.cal }
      names_a_row = path.count("/") > 1
      if names_a_row {
        expect allowed.call(method, "/ships/2{path}", body).status() == 404
      }

      expect allowed.call(method, "{office.ship}{path}", body).status()
        == if path.ends_with("/delay") { 200 } else if names_a_row { 204 } else { 201 }
    }

    for list in ["calls", "charges", "daily-costs", "cargoes", "regroupings", "periods"] {
      expect office.cal.get("/ships/2/{list}").int_at("items.size") == 0
    }
  })
}

test "one ship's calls, voided calls and periods don't bear on another's" {
  with_server(() => {
    office = ship_with_one_day_calls()
    expect office.close("01-31").status() == 201
    _ = office.void("/calls/4")
    other = office.add_ship("Fulmar")
    for day in ["01-11", "01-21"] { _ = other.call("Vigo", day, day, starts_voyage: true) }
    _ = other.daily_cost("01-01", "01-31", 62)
    expect other.ports() == "Vigo:3 Vigo:4" and other.profits() == "-22.00 -40.00"
    expect other.close("01-15").int_at("number") == 1
    expect other.get("/periods/1").int_at("adjustments.size") == 0
  })
}
