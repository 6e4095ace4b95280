// What charges, daily costs and cargoes have in common.
import json
import ../main { with_server }
import ./office { Office, is_refused, open_office }
import ./sample_ships { busy_ship }

with main

test "an entry is listed until it's voided" {
  with_server(() => {
    office = busy_ship()
    expect office.get("/charges").json_at("items.0")
      == `{"id":1,"call_id":2,"description":"Pilot","amount":200.00,"recorded_by":2}`
    for (path, count) in [("/charges", 4), ("/daily-costs", 1), ("/cargoes", 3)] {
      expect office.get(path).int_at("items.size") == count
      expect office.cal.delete("{office.ship}{path}/1").status() == 403
      expect office.void("{path}/1").status() == 204
      expect office.void("{path}/1").status() == 404
      expect office.get(path).int_at("items.size") == count - 1
    }
  })
}

test "an entry has to fit the ship's calls, and be in whole cents" {
  with_server(() => {
    office = busy_ship()
    expect is_refused(office.cargo(4, 5, 1), "separates_cargo")
    expect is_refused(office.cargo(2, 1, 1), "discharge_not_after_loading")
    expect is_refused(office.cargo(2, 2, 1), "discharge_not_after_loading")
    expect office.daily_cost("01-02", "01-01", 1).status() == 400
    expect office.charge(1, "0.001").status() == 400
      and office.charge(1, "1000000000.01").status() == 400
    expect office.charge(1, "-1000000000").status() == 201

    other = office.add_ship("Fulmar")
    expect other.charge(1, "5").text_at("field") == "call_id"
    expect other.cargo(1, 2, 5).text_at("field") == "load_call_id"
    expect is_refused(other.daily_cost("01-01", "01-02", 5), "no_calls")
    expect other.ann.delete("/ships/2/charges/1").status() == 404
    expect other.get("/charges").int_at("items.size") == 0
  })
}

test "a description has up to 1,000 characters" {
  with_server(() => {
    office = busy_ship()
    for (size, status) in [(1000, 201), (1001, 400)] {
      body = json.object().put("call_id", 1).put("description", "é".repeat(size)).put("amount", 1)
      expect office.post("/charges", body.finish()).status() == status
    }
  })
}

test "a retry doesn't record a charge twice, even if a reply is lost" {
  with_server(() => {
    office = open_office()
    _ = office.call("Santos", "01-01", "01-03")
    retrying = office.with_key("k")
    _ = simulate(only: [:lost_reply], () => retrying.charge(1, "5"))
    expect retrying.charge(1, "5").status() == 201
    expect office.get("/charges").int_at("items.size") == 1
  })
}
