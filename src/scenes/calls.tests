// What an accountant does to the calls alone: recording, correcting and voiding them.
import tasks
import ../main { with_server }
import ./office {
  Office, add_account, is_refused, listed_ids, needs_regrouping, open_office, sum_at,
}
import ./sample_ships {
  busy_ship, ship_with_crowded_calls, ship_with_long_stays, ship_with_one_day_calls,
  ship_with_one_voyage,
}

with main

// ## Recording

test "a call continues the latest voyage, unless it starts one" {
  with_server(() => {
    office = open_office()
    expect office.call("Santos", "01-01", "01-03").body == `{"id":1,"voyage_id":1}`
    _ = office.call("Lisbon", "01-10", "01-12")
    _ = office.call("Bilbao", "01-12", "01-12", starts_voyage: true)
    _ = office.call("Pasaia", "01-12", "01-12")
    expect office.ports() == "Santos:1 Lisbon:1 Bilbao:2 Pasaia:2"
  })
}

test "a forgotten call goes in its place, in the voyage that had its days" {
  with_server(() => {
    office = open_office()
    _ = office.call("Lisbon", "01-10", "01-12")
    _ = office.call("Bilbao", "01-20", "01-22", starts_voyage: true)
    expect is_refused(office.call("Vigo", "01-15", "01-16", starts_voyage: true), "not_latest_call")
    _ = office.call("Vigo", "01-15", "01-16")
    _ = office.call("Santos", "01-01", "01-03")
    expect office.ports() == "Santos:1 Lisbon:1 Vigo:2 Bilbao:2"
  })
}

test "a ship isn't in two ports at once" {
  with_server(() => {
    office = open_office()
    statuses = tasks.map_index(3, _ => office.call("Lisbon", "01-10", "01-12").status())
    expect statuses.sorted() == [201, 409, 409]
    for (arrived, departed) in [
      ("01-09", "01-11"),
      ("01-11", "01-11"),
      ("01-11", "01-14"),
      ("01-01", "01-20"),
    ] {
      expect is_refused(office.call("Vigo", arrived, departed), "calls_overlap")
    }

    expect office.call("Vigo", "01-15", "01-14").status() == 400
    expect office.ann.get("/ships/2/calls").status() == 404
  })
}

test "calls are paged by their days, and those on one day in the order that they were recorded" {
  with_server(() => {
    office = open_office(2026)
    for day in ["01-10", "01-05", "01-10", "01-10", "01-01"] { _ = office.call("Vigo", day, day) }
    first = office.get("/calls?limit=3")
    last = office.get("/calls?limit=3&after={first.text_at("next")}")
    expect listed_ids(first) == [5, 2, 1] and listed_ids(last) == [3, 4]
    expect not last.contains(`"next":"`)
  })
}

// ## Starting a voyage

test "a voyage may start in the days that a ship saved by leaving early" {
  with_server(() => {
    office = ship_with_long_stays()
    _ = office.correct(4, "01-27", "01-28")
    oslo = office.call("Oslo", "01-29", "02-02", starts_voyage: true)
    expect oslo.int_at("voyage_id") == 3
  })
}

test "a voyage may start on the dates that a corrected call used to have" {
  with_server(() => {
    office = open_office(2026)
    _ = (office.call("Santos", "01-05", "01-07"), office.call("Lisbon", "02-10", "02-12"))
    _ = (office.cargo(1, 2, 900_000), office.daily_cost("01-05", "03-19", 1_036_000))
    expect office.correct(2, "02-04", "02-06", port: "Goole").status() == 204
    expect office.call("Bilbao", "02-09", "02-11", starts_voyage: true).status() == 201
    expect office.ports() == "Santos:1 Goole:1 Bilbao:2"
  })
}

test "changing a date by a day doesn't get a voided call into another voyage" {
  with_server(() => {
    office = ship_with_long_stays()
    _ = office.void("/calls/4")
    expect needs_regrouping(office.call("Hull", "01-28", "01-30", starts_voyage: true))
  })
}

test "voiding calls doesn't split a voyage, or join two" {
  with_server(() => {
    office = ship_with_one_day_calls()
    expect office.close("01-31").status() == 201
    _ = office.void("/calls/4")
    for day in ["01-25", "01-31"] {
      expect needs_regrouping(office.call("31", day, day, starts_voyage: true))
    }

    expect needs_regrouping(office.void("/calls/3"))
    expect office.void("/calls/1").status() == 204 and needs_regrouping(office.void("/calls/2"))
    expect office.call("Later", "02-01", "02-01", starts_voyage: true).status() == 201
  })
}

test "a voyage's only call stays, and no voyage starts until after the latest one's voided calls" {
  with_server(() => {
    office = ship_with_one_day_calls()
    expect office.void("/calls/4").status() == 204
    expect needs_regrouping(office.void("/calls/3"))
    expect needs_regrouping(office.call("Oslo", "01-31", "02-01", starts_voyage: true))
    expect office.call("Oslo", "02-01", "02-02", starts_voyage: true).status() == 201
    expect office.ports() == "01:1 11:1 21:2 Oslo:3"
  })
}

test "a split gets past a voided call, which then no longer stops a voyage from starting" {
  with_server(() => {
    office = ship_with_one_day_calls()
    _ = (office.correct(4, "12-31", "12-31"), office.void("/calls/4"))
    expect needs_regrouping(office.call("05", "02-05", "02-05", starts_voyage: true))

    _ = office.call("05", "02-05", "02-05")
    office.pass(office.split(2, 3))
    expect office.call("09", "02-09", "02-09", starts_voyage: true).status() == 201
    expect office.ports() == "01:1 11:1 21:2 05:3 09:4"
  })
}

test "a join gets past a voided call too, and a moved boundary doesn't" {
  with_server(() => {
    office = ship_with_one_day_calls()
    _ = office.void("/calls/4")
    office.pass(office.move(1, 2, 1))
    expect needs_regrouping(office.call("25", "01-25", "01-25", starts_voyage: true))

    office.pass(office.join(1, 2))
    expect office.call("25", "01-25", "01-25", starts_voyage: true).status() == 201
    expect office.daily_costs() == [2100, 1000]
  })
}

// ## Correcting

test "a call that's corrected into a closed period is an adjustment" {
  with_server(() => {
    office = busy_ship()
    _ = office.close("02-15")
    report = office.get("/periods/1").body
    expect is_refused(office.correct(4, "01-24", "01-30"), "calls_overlap")
    expect is_refused(office.correct(4, "02-12", "02-13"), "calls_overlap")
    expect office.correct(6, "02-12", "02-13").status() == 204

    shown = office.get("/voyages")
    expect sum_at(shown, "voyages.0.closed_periods.0.adjustment") == "0 - 0 - 0 = 0"
    expect sum_at(shown, "voyages.1.closed_periods.0.adjustment") == "3000 - 0 - 0 = 3000"
    expect office.get("/periods/1").body == report
  })
}

test "a correction can't swap two calls by putting them on one day" {
  with_server(() => {
    office = open_office()
    _ = (office.call("Lisbon", "01-10", "01-10"), office.call("Vigo", "01-05", "01-05"))
    expect is_refused(office.correct(2, "01-10", "01-10"), "calls_overlap")
    expect office.correct(2, "01-09", "01-10", port: "Goole").status() == 204
    expect office.ports() == "Goole:1 Lisbon:1"
  })
}

test "an accountant can't void a boundary call or change its departure, but can correct the rest" {
  with_server(() => {
    office = ship_with_one_day_calls()
    expect needs_regrouping(office.void("/calls/2"))
    expect needs_regrouping(office.correct(2, "01-11", "01-20", port: "Goole"))
    expect office.correct(2, "01-10", "01-11", port: "Goole").status() == 204
    expect office.ports() == "01:1 Goole:1 21:2 31:2" and office.profits() == "-1100.00 -2000.00"
  })
}

test "correcting a port's name keeps a colleague's delay" {
  with_server(() => {
    office = ship_with_one_voyage()
    bea = Office { ..office, ann: add_account("bea", "accountant") }
    _ = (office.correct(2, "02-10", "02-12", port: "Goole"), office.close("01-31"), bea.delay(2, 6))
    expect office.ports() == "Santos:1 Goole:1 Bilbao:1"

    expect office.correct(2, port: "Lisbon").status() == 204
    expect office.ports() == "Santos:1 Lisbon:1 Bilbao:1"
    expect office.stays() == "1:01-05..01-07 2:02-16..02-18 3:02-21..02-23"
    expect office.income_since_january().0 == -72_000

    expect office.correct(2, departed: "02-20").status() == 204
    expect office.ports() == "Santos:1 Lisbon:1 Bilbao:1"
    expect office.stays() == "1:01-05..01-07 2:02-16..02-20 3:02-21..02-23"
    expect office.income_since_january().0 == -91_914.90
  })
}

test "a correction names something, and is refused for the call that would result" {
  with_server(() => {
    office = ship_with_one_voyage()
    before = office.get("/calls").body
    for body in [
      `{}`,
      `{"port":null}`,
      `{"port":" "}`,
      `{"port":"Vigo","arrived_on":null}`,
      `{"port":"Vigo","departed_on":null}`,
      `{"arrived_on":"2026-02-13","departed_on":"2026-02-12"}`,
    ] {
      for id in [2, 9] { expect office.put("/calls/{id}", body).status() == 400 }
    }

    // The last of these would also overlap the third call.
    for body in [
      `{"arrived_on":"2026-02-13"}`,
      `{"departed_on":"2026-02-09"}`,
      `{"port":"Vigo","arrived_on":"2026-02-16"}`,
    ] {
      expect office.put("/calls/2", body).status() == 400
      expect office.put("/calls/9", body).status() == 404
    }

    expect is_refused(office.correct(2, departed: "02-16"), "calls_overlap")
    expect office.get("/calls").body == before

    _ = office.call("Hull", "03-01", "03-02", starts_voyage: true)
    expect needs_regrouping(office.correct(3, departed: "02-18"))
    expect office.correct(3, arrived: "02-14").status() == 204
    expect office.correct(3, port: "Pasaia").status() == 204
    expect office.stays() == "1:01-05..01-07 2:02-10..02-12 3:02-14..02-17 4:03-01..03-02"
    expect office.ports() == "Santos:1 Lisbon:1 Pasaia:1 Hull:2"
  })
}

test "of a delay and corrections of a call's port and departure, all at once, none is lost" {
  with_server(() => {
    office = ship_with_one_voyage()
    statuses = simulate(only: [], () => tasks.map_index(3, at => {
      (match at {
        0 => office.delay(3, 1)
        1 => office.correct(3, port: "Pasaia")
        else => office.correct(3, departed: "02-20")
      }).status()
    }))

    // The delay moves the new departure too, if it comes after that.
    expect statuses == [200, 204, 204] and office.ports() == "Santos:1 Lisbon:1 Pasaia:1"
    call = office.calls()[2]
    expect call.arrived_on == "2026-02-16" and call.departed_on is "2026-02-20" | "2026-02-21"
  })
}

// ## Voiding

test "a call can only be voided once no money depends on it" {
  with_server(() => {
    office = open_office()
    _ = (office.call("Vigo", "01-05", "01-05"), office.call("Lisbon", "01-10", "01-10"))
    _ = (office.cargo(1, 2, 9), office.charge(2, "1"), office.daily_cost("01-01", "01-31", 31))
    for (call, entry) in [(1, "/cargoes/1"), (2, "/charges/1")] {
      expect is_refused(office.void("/calls/{call}"), "call_in_use")
      _ = office.void(entry)
    }

    expect office.void("/calls/1").status() == 204 and office.charge(1, "1").status() == 400
    expect is_refused(office.void("/calls/2"), "call_in_use")
    expect sum_at(office.get("/voyages"), "total") == "0 - 0 - 31 = -31"
    _ = office.void("/daily-costs/1")
    expect office.void("/calls/2").status() == 204 and office.ports() == ""
  })
}

test "a call that's voided and recorded again on a day of its own is back in its voyage" {
  with_server(() => {
    office = ship_with_one_day_calls()
    expect office.close("01-31").status() == 201
    for (id, day) in [(1, "01"), (3, "21"), (4, "31")] {
      expect office.void("/calls/{id}").status() == 204
      expect office.call(day, "01-{day}", "01-{day}").status() == 201
      expect office.ports() == "01:1 11:1 21:2 31:2" and office.profits() == "-1100.00 -2000.00"
    }
  })
}

test "a call that's recorded again before it's voided stays in its voyage" {
  with_server(() => {
    office = ship_with_one_day_calls()
    expect office.close("01-31").status() == 201
    expect office.call("11", "01-11", "01-11").int_at("voyage_id") == 1
    expect office.void("/calls/2").status() == 204
    expect office.profits() == "-1100.00 -2000.00"

    // The copy may start a voyage, as any latest call may, but the first then has to stay.
    expect office.call("31", "01-31", "01-31", starts_voyage: true).status() == 201
    expect needs_regrouping(office.void("/calls/4"))
    expect needs_regrouping(office.correct(4, "01-30", "01-30"))
    expect office.correct(4, "01-31", "01-31", port: "Goole").status() == 204
  })
}

test "a ship that loses all its calls gets its voyage back" {
  with_server(() => {
    office = open_office()
    _ = (office.call("Vigo", "01-05", "01-05"), office.void("/calls/1"))
    expect office.call("Vigo", "01-09", "01-09", each(false, true)).int_at("voyage_id") == 1
  })
}

test "a ship gets back the voyage that it last had, though a later call was voided from another" {
  with_server(() => {
    office = ship_with_crowded_calls()
    _ = office.void("/calls/4")
    office.pass(office.join(1, 2))
    for id in [3, 2, 1] { expect office.void("/calls/{id}").status() == 204 }
    expect office.call("Vigo", "01-01", "01-01", starts_voyage: true).int_at("voyage_id") == 1
  })
}

test "of a void and a charge for one call, both at once, just one is saved" {
  with_server(() => {
    office = ship_with_one_day_calls()
    expect office.close("01-31").status() == 201
    statuses = simulate(only: [], () => tasks.map_index(2, at => {
      (if at == 0 { office.void("/calls/3") } else { office.charge(3, "5") }).status()
    }))

    expect match statuses[..] {
      [204, 400] => office.profits() == "-1100.00 -2000.00"
      [409, 201] => office.profits() == "-1100.00 -2005.00"
      else => false
    }
  })
}
