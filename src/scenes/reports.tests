// Profit by voyage, and the reports of closed periods.
import tasks
import server/scenarios { set_peer }
import ../main { with_server }
import ./office { is_refused, open_office, sum_at }
import ./sample_ships { busy_ship }

with main

// ## Profit by voyage

test "each voyage has its own charges, cargoes and days" {
  with_server(() => {
    office = busy_ship()
    shown = office.get("/voyages")
    expect shown.json_at("voyages.0.outline")
      == `{"call_ids":[1,2,3,4],"first_day":null,"last_day":"2027-02-05"}`
    expect shown.json_at("voyages.1.outline")
      == `{"call_ids":[5,6],"first_day":"2027-02-06","last_day":null}`
    expect sum_at(shown, "voyages.0.total") == "14000 - 270 - 3600 = 10130"
    expect sum_at(shown, "voyages.1.total") == "3000 - 50 - 2300 = 650"
    expect sum_at(shown, "total") == "17000 - 320 - 5900 = 10780"

    for path in ["charges/1", "cargoes/1", "daily-costs/1"] { _ = office.void("/{path}") }

    expect sum_at(office.get("/voyages"), "voyages.0.total") == "4000 - 70 - 0 = 3930"
  })
}

test "a ship with no calls has no voyages" {
  with_server(() => {
    shown = open_office().get("/voyages")
    expect shown.int_at("voyages.size") == 0 and sum_at(shown, "total") == "0 - 0 - 0 = 0"
  })
}

test "a voyage whose only call is on the day that the one before it ends has no days" {
  with_server(() => {
    office = open_office(2026)
    _ = office.call("Santos", "01-09", "01-11")
    for day in ["01-11", "01-21"] { _ = office.call("Vigo", day, day, starts_voyage: true) }
    _ = (office.daily_cost("01-01", "01-31", 3100), office.charge(2, "40"))

    shown = office.get("/voyages")
    expect shown.json_at("voyages.1.outline")
      == `{"call_ids":[2],"first_day":"2026-01-12","last_day":"2026-01-11"}`
    expect sum_at(shown, "voyages.1.total") == "0 - 40 - 0 = -40"
    expect office.daily_costs() == [1100, 0, 2000]
  })
}

// ## Closed periods

test "only a controller closes a period, in order, and once it's over" {
  with_server(() => {
    office = busy_ship()
    expect office.post("/periods", `{"ends_on":"2027-01-31"}`).status() == 403
    expect tasks.map_index(2, _ => office.close("01-31").status()).sorted() == [201, 409]
    expect is_refused(office.close("01-15"), "already_closed")
    expect is_refused(office.close("03-01"), "not_over")
    expect office.close("02-28").body == `{"number":2}`
    expect office.get("/periods").text_at("items.1.ends_on") == "2027-02-28"
    expect office.get("/periods/3").status() == 404
  })
}

test "a late entry leaves a report alone, and the next report has it as an adjustment, once" {
  with_server(() => {
    office = busy_ship()
    _ = office.close("01-31")
    january = office.get("/periods/1")
    expect sum_at(january, "voyages.0.figures") == "10000 - 230 - 3100 = 6670"
    expect january.int_at("voyages.size") == 1 and january.int_at("adjustments.size") == 0

    _ = office.charge(1, "8")
    shown = office.get("/voyages")
    expect sum_at(shown, "voyages.0.closed_periods.0.reported") == "10000 - 230 - 3100 = 6670"
    expect sum_at(shown, "voyages.0.closed_periods.0.adjustment") == "0 - 8 - 0 = -8"
    expect sum_at(shown, "voyages.0.open_period") == "4000 - 40 - 500 = 3460"
    expect sum_at(shown, "voyages.0.total") == "14000 - 278 - 3600 = 10122"

    _ = office.close("02-14")
    second = office.get("/periods/2")
    expect sum_at(second, "total") == "4000 - 90 - 1400 = 2510"
    expect second.int_at("adjustments.size") == 1 and second.int_at("adjustments.0.period") == 1
    expect sum_at(second, "adjustments_total") == "0 - 8 - 0 = -8"

    _ = office.close("02-28")
    expect office.get("/periods/3").int_at("adjustments.size") == 0
    expect office.get("/periods/1").body == january.body
  })
}

test "a ship with no calls has an empty report, which the next one adjusts" {
  with_server(() => {
    office = open_office(2026)
    expect office.close("01-15").status() == 201
    first = office.get("/periods/1")
    for list in ["voyages", "adjustments"] { expect first.json_at(list) == "[]" }
    for sum in ["total", "adjustments_total"] { expect sum_at(first, sum) == "0 - 0 - 0 = 0" }

    _ = (office.call("Vigo", "01-01", "01-01"), office.daily_cost("01-01", "01-31", 3100))
    expect office.close("01-31").status() == 201
    second = office.get("/periods/2")
    expect sum_at(second, "total") == "0 - 0 - 1600 = -1600"
    expect second.int_at("adjustments.size") == 1 and second.int_at("adjustments.0.period") == 1
    expect sum_at(second, "adjustments.0.figures") == "0 - 0 - 1500 = -1500"
  })
}

test "a closing isn't given up on, however long the earlier reports take to add up" {
  with_server(() => {
    var office = busy_ship()
    office.cal = office.cal.with_timeout(10m)
    began = Clock.now()

    // A statement takes none of a test's time, so a slow link stands in for a long one.
    set_peer("sql", :slow(4s))
    expect office.close("01-31").status() == 201 and Clock.now() - began > 30s
  })
}
