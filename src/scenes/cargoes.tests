// Cargoes, and the income that they earn.
import tasks
import ../main { with_server }
import ../money { Money }
import ./office {
  Office, add_account, at_call, cargo_body, income_at, is_refused, needs_regrouping, open_office,
}
import ./sample_ships { busy_ship, ship_with_cargo_aboard, ship_with_one_day_calls }

with main

// ## Recording and correcting

test "a cargo has a discharge call or an expected day, and a known way of earning" {
  with_server(() => {
    office = ship_with_cargo_aboard()
    _ = office.call("Lisbon", "02-21", "02-23")
    aboard = office.expected("02-18")
    (no_call, no_day) = (`"discharge_call_id":null`, `"expected_discharge_on":null`)
    for body in [
      cargo_body(1, "{at_call(2)},{aboard}"),
      cargo_body(1, "{no_call},{no_day}"),
      `{"load_call_id":1,"description":"Soy","income":1}`,
      cargo_body(1, aboard, "daily"),
      cargo_body(1, aboard + `,"earning":null`, earning: none),
      cargo_body(1, `"expected_discharge_on":"3000-01-01"`),
    ] {
      expect office.post("/cargoes", body).status() == 400
      expect office.correct_cargo(1, body).status() == 400
    }

    for body in [cargo_body(1, "{at_call(2)},{no_day}"), cargo_body(1, "{no_call},{aboard}")] {
      expect office.post("/cargoes", body).status() == 201
      expect office.correct_cargo(1, body).status() == 204
    }

    expect Office { ..office, ann: office.cal }.correct_cargo(1, cargo_body(1, aboard)).status()
      == 403
    _ = office.void("/cargoes/1")
    expect office.correct_cargo(1, cargo_body(1, aboard)).status() == 404
  })
}

test "a body with several faults is refused for a field before it's refused for its discharge" {
  with_server(() => {
    office = ship_with_cargo_aboard()
    for (body, words) in [
      (`{"load_call_id":1,"description":"Soy"}`, "income: is needed"),
      (`{"load_call_id":1,"description":"Soy","income":1,"earning":null}`, "earning: is null"),
      (
        `{"load_call_id":1,"description":"Soy","income":1}`,
        "needs either discharge_call_id or expected_discharge_on",
      ),
    ] {
      expect office.post("/cargoes", body).text_at("error") == words
    }
  })
}

test "a correction replaces a cargo, but for its id and an earning that it leaves out, and no other" {
  with_server(() => {
    office = busy_ship()
    other = office.get("/cargoes").json_at("items.1")
    bea = Office { ..office, ann: add_account("bea", "accountant") }
    expect bea.correct_cargo(1, cargo_body(5, at_call(6), income: 7)).status() == 204

    listed = office.get("/cargoes")
    expect listed.json_at("items.0")
      == `{"id":1,"load_call_id":5,"discharge_call_id":6,"expected_discharge_on":null,`
        + `"description":"Soy","income":7.00,"earning":"by_days","recorded_by":4,`
        + `"earned":null,"unearned":null}`
    expect listed.int_at("items.size") == 3 and listed.json_at("items.1") == other
    expect income_at(office.get("/voyages"), "voyages.1.total") == 3007

    plain = `{"load_call_id":5,"discharge_call_id":6,"description":"Ore","income":7}`
    expect office.correct_cargo(1, plain).status() == 204
    expect office.get("/cargoes").text_at("items.0.earning") == "by_days"
    expect office.get("/cargoes").text_at("items.0.description") == "Ore"
  })
}

test "a cargo's correction is refused as a new cargo is, once its cargo has been found" {
  with_server(() => {
    office = busy_ship()
    listed = office.get("/cargoes").body
    expect is_refused(office.correct_cargo(1, cargo_body(4, at_call(5))), "separates_cargo")
    expect is_refused(
      office.correct_cargo(1, cargo_body(2, at_call(2))),
      "discharge_not_after_loading",
    )
    expect office.correct_cargo(1, cargo_body(9, at_call(2))).text_at("field") == "load_call_id"
    expect office.correct_cargo(1, cargo_body(1, at_call(9))).text_at("field")
      == "discharge_call_id"
    expect office.get("/cargoes").body == listed

    _ = office.void("/cargoes/1")
    for id in [1, 9] {
      expect office.correct_cargo(id, cargo_body(4, at_call(5))).status() == 404
    }
  })
}

// ## Earning

test "a day's income is in the cargo's voyage, though another bears that day's costs" {
  (income, january, later): (Money, Money, Money) =
    each((100, 33.33, 66.67), (-100, -33.33, -66.67))
  with_server(() => {
    office = open_office(2026)
    _ = office.call("Santos", "01-29", "01-31")
    _ = office.call("Lisbon", "01-31", "02-01", starts_voyage: true)
    _ = office.call("Vigo", "02-02", "02-02")
    expect office.post("/cargoes", cargo_body(2, at_call(3), income: income)).status() == 201
    expect office.get("/cargoes").text_at("items.0.earning") == "by_days"

    _ = office.close("01-31")
    report = office.get("/periods/1")
    expect report.int_at("voyages.size") == 1 and report.int_at("voyages.0.voyage_id") == 2
    expect income_at(report, "voyages.0.figures") == january
    expect income_at(office.get("/voyages"), "voyages.1.open_period") == later
  })
}

test "a closing has the freight that a cargo has earned so far" {
  (earning, january, later): (Str, Money, Money) =
    each(("by_days", 540_000, 360_000), ("on_discharge", 0, 900_000))
  with_server(() => {
    office = ship_with_cargo_aboard(earning)
    listed = office.get("/cargoes")
    expect listed.json_at("items.0.discharge_call_id") == "null"
    expect listed.text_at("items.0.expected_discharge_on") == "2026-02-18"

    _ = office.close("01-31")
    expect income_at(office.get("/periods/1"), "total") == january
    expect income_at(office.get("/voyages"), "voyages.0.open_period") == later
    expect office.earned("aboard=true&on=2026-01-31") == [(1, january, later)]
  })
}

// Closes January for `ship_with_cargo_aboard`, and then has its cargo discharged five days late.
fn Office.discharge_late(self) {
  _ = (@close("01-31"), @call("Lisbon", "02-21", "02-23"))
  expect @correct_cargo(1, cargo_body(1, at_call(2))).status() == 204
}

test "a late discharge leaves the report alone, and is an adjustment" {
  with_server(() => {
    office = ship_with_cargo_aboard()
    office.discharge_late()
    expect office.get("/cargoes").int_at("items.0.id") == 1
    expect office.get("/cargoes?aboard=true").int_at("items.size") == 0
    expect income_at(office.get("/periods/1"), "total") == 540_000
    shown = office.get("/voyages")
    expect income_at(shown, "voyages.0.closed_periods.0.reported") == 540_000
    expect income_at(shown, "voyages.0.closed_periods.0.adjustment") == -54_000

    _ = office.close("02-28")
    february = office.get("/periods/2")
    expect income_at(february, "total") == 414_000
    expect income_at(february, "adjustments_total") == -54_000
  })
}

test "recording a discharge keeps the freight that was earned, unless it names another earning" {
  with_server(() => {
    office = open_office(2026)
    _ = (office.call("Santos", "01-05", "01-07"), office.call("Lisbon", "02-10", "02-12"))
    _ = office.call("Bilbao", "02-15", "02-17")
    _ = office.post("/cargoes", cargo_body(1, office.expected("02-12"), income: 780_000))
    _ = office.close("01-31")
    expect income_at(office.get("/periods/1"), "total") == 540_000

    keeping = cargo_body(1, at_call(2), earning: none, income: 780_000)
    expect office.correct_cargo(1, keeping).status() == 204
    expect office.get("/cargoes").text_at("items.0.earning") == "by_days"
    expect office.income_since_january() == (0, 240_000)

    for body in [cargo_body(1, at_call(2), "on_discharge", 780_000), keeping] {
      expect office.correct_cargo(1, body).status() == 204
      expect office.get("/cargoes").text_at("items.0.earning") == "on_discharge"
      expect office.income_since_january() == (-540_000, 780_000)
    }

    refused = office.correct_cargo(1, cargo_body(1, at_call(2) + `,"earning":null`, earning: none))
    expect refused.status() == 400 and refused.text_at("field") == "earning"
  })
}

test "a correct_call's review shows the income that it moves between periods" {
  with_server(() => {
    office = ship_with_cargo_aboard()
    office.discharge_late()
    expect office.call("Bilbao", "03-10", "03-12", starts_voyage: true).status() == 201
    expect office.propose_dates(2, "03-03", "03-05").status() == 201

    shown = office.get("/regroupings/1")
    expect shown.int_at("review.voyages.0.closed_period_adjustments.0.period") == 1
    expect income_at(shown, "review.voyages.0.closed_period_adjustments.0.figures") == -81_000
    expect income_at(shown, "review.voyages.0.open_period_change") == 81_000
    for at in 0..2 { expect income_at(shown, "review.voyages.{at}.change") == 0 }

    // The load call's arrival isn't in the review, but the income that it moves is.
    fingerprint = office.fingerprint(1)
    _ = office.correct(1, "01-04", "01-07")
    expect is_refused(office.approve(1, fingerprint), "review_changed")
  })
}

// ## While a cargo is aboard

test "no voyage ends while one of its cargoes is aboard" {
  with_server(() => {
    office = ship_with_one_day_calls()
    _ = office.split(2, 3)
    aboard = office.expected("02-10")
    expect is_refused(office.post("/cargoes", cargo_body(2, aboard)), "separates_cargo")
    expect office.post("/cargoes", cargo_body(3, aboard)).status() == 201
    expect is_refused(office.correct_cargo(1, cargo_body(2, aboard)), "separates_cargo")

    expect office.is_blocked(1, "separates_cargo")
    expect is_refused(office.move(1, 2, 3), "separates_cargo")
    expect is_refused(office.call("05", "02-05", "02-05", starts_voyage: true), "separates_cargo")
    expect is_refused(office.void("/calls/3"), "call_in_use")
    expect office.join(1, 2).status() == 201 and office.move(1, 2, 1).status() == 201

    expect office.correct_cargo(1, cargo_body(3, at_call(4))).status() == 204
    expect office.call("05", "02-05", "02-05", starts_voyage: true).status() == 201
    expect office.get("/voyages").int_at("voyages.size") == 3
    expect is_refused(office.correct_cargo(1, cargo_body(3, aboard)), "separates_cargo")
  })
}

test "a cargo that's aboard is a voyage's last refusal, and blocks a split only while it has to" {
  with_server(() => {
    office = ship_with_one_day_calls()
    _ = (office.split(2, 3), office.post("/cargoes", cargo_body(3, office.expected("02-10"))))
    _ = (office.call("09", "02-09", "02-09"), office.void("/calls/5"))
    expect is_refused(office.call("30", "01-30", "02-01", starts_voyage: true), "calls_overlap")
    expect is_refused(office.call("25", "01-25", "01-25", starts_voyage: true), "not_latest_call")
    expect needs_regrouping(office.call("05", "02-05", "02-05", starts_voyage: true))

    expect office.is_blocked(1, "separates_cargo")
    _ = office.correct_cargo(1, cargo_body(4, office.expected("02-10")))
    expect office.approve(1, office.fingerprint(1)).status() == 204
    expect office.profits() == "-1100.00 -1000.00 899000.00"
  })
}

test "a period isn't closed through a cargo's last day until that's put off" {
  with_server(() => {
    office = ship_with_cargo_aboard()
    _ = office.close("01-31")
    for day in ["02-18", "02-28"] { expect is_refused(office.close(day), "cargo_overdue") }

    expect office.correct_cargo(1, cargo_body(1, office.expected("03-05"))).status() == 204
    expect office.close("02-28").status() == 201
    february = office.get("/periods/2")
    expect income_at(february, "total") == 420_000 and february.int_at("adjustments.0.period") == 1
    expect income_at(february, "adjustments_total") == -135_000
  })
}

test "a cargo isn't overdue before the ship has left with it, and that's a closing's last refusal" {
  with_server(() => {
    office = ship_with_cargo_aboard()
    _ = office.correct_cargo(
      1,
      cargo_body(1, office.expected("01-01"), each("by_days", "on_discharge")),
    )
    expect is_refused(office.close("01-07"), "cargo_overdue")
    expect office.close("01-06").status() == 201

    // The last day is now in a closed period, whose adjustment no report may carry.
    _ = office.correct(1, "01-05", "01-06")
    expect is_refused(office.close("01-06"), "already_closed")
    expect is_refused(Office { ..office, year: 2027 }.close("03-01"), "not_over")
    expect is_refused(office.close("01-07"), "cargo_overdue")
    _ = office.void("/cargoes/1")
    expect office.close("01-07").status() == 201
  })
}

test "of a cargo aboard, a new voyage and a closing, all at once, only those that agree are saved" {
  with_server(() => {
    office = ship_with_one_day_calls()
    statuses = simulate(only: [], () => tasks.map_index(3, at => {
      (match at {
        0 => office.post("/cargoes", cargo_body(3, office.expected("02-10")))
        1 => office.call("05", "02-05", "02-05", starts_voyage: true)
        else => office.close("02-28")
      }).status()
    }))

    // A cargo may be recorded after the closing, which then has none of its income.
    expect statuses[..] is [201, 409, 409] | [201, 409, 201] | [409, 201, 201]
    expect office.get("/voyages").int_at("voyages.size") == if statuses[1] == 201 { 3 } else { 2 }
    if statuses[2] == 201 { expect income_at(office.get("/periods/1"), "total") == 0 }
  })
}

// ## Listing

test "a list has what a cargo has earned through a day, by the books as they stand" {
  with_server(() => {
    office = ship_with_cargo_aboard()
    expect office.earned("on=2026-01-04") == [(1, 0, 900_000)]
    expect office.earned("on=2026-02-17") == [(1, 880_000, 20_000)]
    expect office.earned("on=2999-12-31") == [(1, 900_000, 0)]

    expect office.correct_cargo(1, cargo_body(1, office.expected("01-01"))).status() == 204
    expect office.earned("on=2026-01-05") == [(1, 300_000, 600_000)]
    _ = office.correct(1, "01-04", "01-07")
    expect office.earned("on=2026-01-05") == [(1, 450_000, 450_000)]
  })
}

test "a list of cargoes is filtered and paged at once, and refuses a bad value" {
  with_server(() => {
    office = ship_with_cargo_aboard()
    _ = (office.call("Lisbon", "02-21", "02-23"), office.cargo(1, 2, 5))
    for income in [45, 90] {
      _ = office.post("/cargoes", cargo_body(1, office.expected("02-18"), income: Money(income)))
    }

    _ = (office.void("/cargoes/3"), office.post("/cargoes", cargo_body(1, at_call(2), income: 50)))
    expect office.earned("aboard=false&on=2026-01-05") == [(2, 0, 5), (5, 1, 49)]

    query = "aboard=true&on=2026-01-05&limit=1"
    expect office.earned(query) == [(1, 20_000, 880_000)]
    second = "{query}&after={office.get("/cargoes?{query}").text_at("next")}"
    expect office.earned(second) == [(4, 2, 88)]
    expect not office.get("/cargoes?{second}").contains(`"next":"`)

    for day in ["2026-02-30", "3000-01-01", ""] {
      expect office.get("/cargoes?on={day}").status() == 400
    }

    for word in ["maybe", "", "1", "0", "on", "yes", "TRUE"] {
      expect office.get("/cargoes?aboard={word}").status() == 400
    }
  })
}
