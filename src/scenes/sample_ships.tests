// The ships that the scenes start from. Each function opens an office, and records its ship there.
import ./office { Office, at_call, cargo_body, open_office }

// One-day calls on 1, 11, 21 and 31 January 2026, each at a port that's named for its day. The
// third starts a voyage, so call 2 is at the boundary. Daily costs are 100 a day.
pub fn ship_with_one_day_calls() -> Office {
  office = open_office(2026)
  for day in ["01", "11", "21", "31"] { _ = office.call(day, "01-{day}", "01-{day}", day == "21") }
  _ = office.daily_cost("01-01", "01-31", 3100)
  expect office.ports() == "01:1 11:1 21:2 31:2" and office.profits() == "-1100.00 -2000.00"
  office
}

// Calls of several days each, with a new voyage from the third, and daily costs of 100 a day.
pub fn ship_with_long_stays() -> Office {
  office = open_office()
  _ = office.call("Santos", "01-01", "01-03")
  _ = office.call("Lisbon", "01-10", "01-14")
  _ = office.call("Bilbao", "01-17", "01-22", starts_voyage: true)
  _ = office.call("Hull", "01-27", "01-30")
  _ = office.daily_cost("01-01", "01-31", 3100)
  expect office.profits() == "-1400.00 -1700.00"
  office
}

// Two voyages of two one-day calls each, all within five days.
pub fn ship_with_crowded_calls() -> Office {
  office = open_office()
  for day in ["01-02", "01-03", "01-05", "01-06"] {
    _ = office.call("Port", day, day, day == "01-05")
  }

  office
}

// Three calls in 2026, with a charge at the first, and a cargo to the second that earns 20,000 a
// day.
pub fn ship_with_one_voyage() -> Office {
  office = open_office(2026)
  _ = (office.call("Santos", "01-05", "01-07"), office.call("Lisbon", "02-10", "02-12"))
  _ = (office.call("Bilbao", "02-15", "02-17"), office.charge(1, "500"))
  expect office.post("/cargoes", cargo_body(1, at_call(2), income: 780_000)).status() == 201
  office
}

// That ship's stays, and the same once its second call has been delayed by six days.
pub const planned_stays: Str = "1:01-05..01-07 2:02-10..02-12 3:02-15..02-17"
pub const delayed_stays: Str = "1:01-05..01-07 2:02-16..02-18 3:02-21..02-23"

// Two voyages of two calls in 2026, each with a cargo. Daily costs are 14,000 a day.
pub fn ship_with_two_charters() -> Office {
  office = open_office(2026)
  _ = (office.call("Santos", "01-05", "01-07"), office.call("Lisbon", "02-10", "02-12"))
  _ = office.call("Bilbao", "02-15", "02-17", starts_voyage: true)
  _ = office.call("Halifax", "03-10", "03-12")
  _ = (office.cargo(1, 2, 900_000), office.cargo(3, 4, 900_000))
  _ = office.daily_cost("01-05", "03-19", 1_036_000)
  expect office.profits() == "354000.00 410000.00"
  office
}

// One call in 2026, and a cargo of 900,000 that's expected to be aboard for 45 days.
pub fn ship_with_cargo_aboard(earning: Str = "by_days") -> Office {
  office = open_office(2026)
  _ = office.call("Santos", "01-05", "01-07")
  expect office.post("/cargoes", cargo_body(1, office.expected("02-18"), earning)).status() == 201
  office
}

// Voyage 1 has calls 1 to 4 and two cargoes, and voyage 2 has calls 5 and 6 and one. Daily costs
// are 100 a day in January and February.
pub fn busy_ship() -> Office {
  office = open_office()
  made = [
    office.call("Santos", "01-01", "01-03"),
    office.call("Lisbon", "01-18", "01-20"),
    office.call("Bilbao", "01-23", "01-25"),
    office.call("Hull", "02-03", "02-05"),
    office.call("Bremen", "02-08", "02-10", starts_voyage: true),
    office.call("Oslo", "02-18", "02-20"),
    office.cargo(1, 2, 10_000),
    office.cargo(3, 4, 4000),
    office.cargo(5, 6, 3000),
    office.charge(2, "200"),
    office.charge(3, "30"),
    office.charge(4, "40"),
    office.charge(5, "50"),
    office.daily_cost("01-01", "02-28", 5900),
  ]

  expect made.all(reply => reply.status() == 201)
  office
}
