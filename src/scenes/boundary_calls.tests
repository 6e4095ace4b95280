// Correcting or voiding a boundary call, which takes an approval.
import tasks
import server/scenarios { Reply }
import ../main { with_server }
import ./office { Office, SeenCall, is_refused, needs_regrouping, sum_at }
import ./sample_ships { busy_ship, ship_with_one_day_calls, ship_with_two_charters }

with main

// ## correct_call

// Puts off the last three calls of `ship_with_two_charters` by a week, and proposes the one that
// needs an approval.
fn Office.run_late(self) -> Reply {
  expect @correct(4, "03-17", "03-19", port: "Goole").status() == 204
  expect @correct(3, "02-22", "02-24", port: "Goole").status() == 204
  expect needs_regrouping(@correct(2, "02-17", "02-19", port: "Goole"))
  @propose_dates(2, "02-17", "02-19")
}

test "a boundary call's new dates are proposed, and count once they're approved" {
  with_server(() => {
    office = ship_with_two_charters()
    proposed = office.run_late()
    expect proposed.status() == 201

    shown = office.get("/regroupings/1")
    expect shown.json_at("review.voyages.0.change.profit") == "-98000.00"
    expect shown.json_at("review.voyages.1.change.profit") == "98000.00"
    expect office.calls()[1]
      == SeenCall { id: 2, voyage_id: 1, arrived_on: "2026-02-10", departed_on: "2026-02-12" }
    expect office.profits() == "354000.00 410000.00"

    office.pass(proposed)
    expect office.calls()[1]
      == SeenCall { id: 2, voyage_id: 1, arrived_on: "2026-02-17", departed_on: "2026-02-19" }
    expect office.ports() == "Santos:1 Lisbon:1 Goole:2 Goole:2"
    expect office.profits() == "256000.00 508000.00"
  })
}

test "a correct_call's review shows a closed period apart, and its report stays" {
  with_server(() => {
    office = ship_with_two_charters()
    _ = office.close("02-15")
    report = office.get("/periods/1").body
    proposed = office.run_late()

    shown = office.get("/regroupings/1")
    for at, (adjustment, open) in [("-942000.00", "844000.00"), ("42000.00", "56000.00")] {
      effect = "review.voyages.{at}"
      expect shown.int_at("{effect}.closed_period_adjustments.size") == 1
      expect shown.json_at("{effect}.closed_period_adjustments.0.figures.profit") == adjustment
      expect shown.json_at("{effect}.open_period_change.profit") == open
    }

    office.pass(proposed)
    after = office.get("/periods/1")
    expect after.body == report and after.json_at("voyages.0.figures.profit") == "354000.00"
    expect after.json_at("voyages.1.figures.profit") == "-42000.00"
  })
}

test "a correct_call is for a boundary call, with a new departure between its neighbours" {
  with_server(() => {
    office = ship_with_one_day_calls()
    for call in [1, 3, 4, 99] {
      expect is_refused(office.propose_dates(call, "01-01", "01-31"), "not_at_boundary")
    }

    expect is_refused(office.propose_dates(2, "01-20", "01-22"), "calls_overlap")
    expect is_refused(office.propose_dates(2, "01-10", "01-11"), "same_boundary")
    expect office.propose_dates(2, "01-13", "01-12").status() == 400
    expect Office { ..office, year: 3000 }.propose_dates(2, "01-11", "01-12").status() == 400
    _ = office.call("Vigo", "01-05", "01-06")
    expect is_refused(office.propose_dates(2, "01-05", "01-11"), "calls_overlap")

    other = office.add_ship("Fulmar")
    expect is_refused(other.propose_dates(2, "01-11", "01-12"), "not_at_boundary")
    expect office.get("/regroupings").int_at("items.size") == 0
  })
}

test "a correct_call is listed with its call and dates, and changes nothing if it's rejected" {
  with_server(() => {
    office = ship_with_one_day_calls()
    calls = office.calls()
    _ = office.propose_dates(2, "01-09", "01-12")
    listed = office.get("/regroupings?status=pending").json_at("items.0")
    expect listed == office.get("/regroupings/1").json_at("regrouping")
    expect listed.starts_with(
      `{"id":1,"kind":"correct_call","voyage_id":1,"next_voyage_id":2,"last_call_id":null,`
        + `"call_id":2,"arrived_on":"2026-01-09","departed_on":"2026-01-12",`
    )

    expect office.reject(1).status() == 204
    expect office.calls() == calls
  })
}

test "a correct_call is only approved with the review of the books as they are" {
  with_server(() => {
    office = ship_with_one_day_calls()
    _ = office.propose_dates(2, "01-11", "01-12")
    first = office.fingerprint(1)
    _ = office.daily_cost("01-01", "01-31", 310)
    expect is_refused(office.approve(1, first), "review_changed")
    expect office.approve(1, office.fingerprint(1)).status() == 204
    expect office.profits() == "-1320.00 -2090.00"
  })
}

test "a correct_call names both dates, and its approval overwrites a later arrival but not a port" {
  with_server(() => {
    office = ship_with_one_day_calls()
    _ = office.propose_dates(2, "01-11", "01-13")
    fingerprint = office.fingerprint(1)
    expect office.correct(2, arrived: "01-09", port: "Vigo").status() == 204
    expect office.approve(1, fingerprint).status() == 204
    expect office.stays() == "1:01-01..01-01 2:01-11..01-13 3:01-21..01-21 4:01-31..01-31"
    expect office.ports() == "01:1 Vigo:1 21:2 31:2" and office.daily_costs() == [1300, 1800]

    change = `{"type":"correct_call","call_id":2,"departed_on":"2026-01-14"}`
    expect office.post("/regroupings", "\{\"change\":{change},\"reason\":\"Late\"}").status() == 400
  })
}

test "a correct_call is blocked once it no longer fits, or its call is between other voyages" {
  with_server(() => {
    office = ship_with_one_day_calls()
    _ = (office.propose_dates(2, "01-11", "01-15"), office.propose_dates(2, "01-12", "01-13"))
    _ = office.correct(3, "01-14", "01-21")
    expect office.is_blocked(1, "calls_overlap")
    office.pass(office.propose_dates(2, "01-11", "01-13"))
    expect office.is_blocked(2, "same_boundary")

    // Call 2 ends another voyage, then none, and then its own again, with another next voyage.
    office.pass(office.split(1, 1))
    expect office.is_blocked(1, "not_at_boundary")
    office.pass(office.join(1, 3))
    office.pass(office.join(1, 2))
    expect office.is_blocked(1, "not_at_boundary")
    office.pass(office.split(1, 2))
    expect office.is_blocked(1, "not_at_boundary")
  })
}

test "a call that's corrected into a closed period by an approval takes its money there" {
  with_server(() => {
    office = busy_ship()
    _ = office.close("01-31")
    january = office.get("/periods/1").body
    office.pass(office.propose_dates(4, "01-28", "01-30"))

    shown = office.get("/voyages")
    expect sum_at(shown, "voyages.0.closed_periods.0.adjustment") == "4000 - 40 - -100 = 4060"
    expect sum_at(shown, "voyages.1.closed_periods.0.adjustment") == "0 - 0 - 100 = -100"
    expect office.get("/periods/1").body == january
  })
}

// ## void_call

test "a boundary call is voided by an approval, and a new call on its day goes to the next voyage" {
  with_server(() => {
    office = ship_with_one_day_calls()
    proposed = office.propose_void(2)
    shown = office.get("/regroupings/1")
    expect shown.json_at("regrouping").starts_with(
      `{"id":1,"kind":"void_call","voyage_id":1,"next_voyage_id":2,"last_call_id":null,`
        + `"call_id":2,"arrived_on":null,"departed_on":null,`
    )
    expect shown.json_at("review.voyages.0.after.outline")
      == `{"call_ids":[1],"first_day":null,"last_day":"2026-01-01"}`
    expect office.profits() == "-1100.00 -2000.00"

    office.pass(proposed)
    expect office.ports() == "01:1 21:2 31:2" and office.profits() == "-100.00 -3000.00"
    expect office.call("11", "01-11", "01-12").int_at("voyage_id") == 2
    expect is_refused(office.propose_void(2), "not_at_boundary")
  })
}

test "a void is proposed for a boundary call, and is blocked while a charge is on it" {
  with_server(() => {
    office = ship_with_one_day_calls()
    for call in [1, 3, 4, 99] {
      expect is_refused(office.propose_void(call), "not_at_boundary")
    }

    expect office.propose_void(2).status() == 201

    // Charges count even if they cancel out.
    _ = office.charge(2, "5")
    expect office.is_blocked(1, "call_in_use")
    _ = office.charge(2, "-5")
    expect office.is_blocked(1, "call_in_use") and is_refused(office.propose_void(2), "call_in_use")

    _ = office.call("Vigo", "01-11", "01-11")
    expect office.is_blocked(1, "not_at_boundary")
  })
}

test "a void is refused for a call's entries before it's refused for the call's voyage" {
  with_server(() => {
    office = ship_with_one_day_calls()
    _ = (office.propose_void(2), office.cargo(1, 2, 9))
    expect office.is_blocked(1, "call_in_use")
      and is_refused(office.void("/calls/2"), "call_in_use")

    _ = (office.void("/cargoes/1"), office.void("/calls/1"), office.charge(2, "5"))
    expect office.is_blocked(1, "call_in_use")
      and is_refused(office.void("/calls/2"), "call_in_use")

    _ = office.void("/charges/1")
    expect office.is_blocked(1, "empty_voyage")
      and is_refused(office.propose_void(2), "empty_voyage")
    expect needs_regrouping(office.void("/calls/2"))
  })
}

test "a void moves only days, and its review changes with the call that the voyage would end on" {
  with_server(() => {
    office = busy_ship()
    _ = (office.void("/cargoes/2"), office.void("/charges/3"), office.charge(6, "7"))
    _ = (office.close("01-31"), office.propose_void(4))
    (january, total) = (office.get("/periods/1").body, office.get("/voyages").json_at("total"))

    first = office.fingerprint(1)
    _ = office.correct(3, "01-23", "01-26")
    expect is_refused(office.approve(1, first), "review_changed")

    shown = office.get("/regroupings/1")
    expect sum_at(shown, "review.voyages.1.open_period_change") == "0 - 0 - 500 = -500"
    expect sum_at(shown, "review.voyages.1.closed_period_adjustments.0.figures")
      == "0 - 0 - 500 = -500"
    expect sum_at(shown, "review.voyages.1.after.total") == "3000 - 57 - 3300 = -357"
    expect office.approve(1, office.fingerprint(1)).status() == 204

    after = office.get("/voyages")
    expect sum_at(after, "voyages.1.total") == "3000 - 57 - 3300 = -357"
    expect after.json_at("total") == total and office.get("/periods/1").body == january
  })
}

test "of a void, a correction and a charge for one call, all at once, only those that agree are saved" {
  with_server(() => {
    office = ship_with_one_day_calls()
    _ = (office.propose_void(2), office.propose_dates(2, "01-11", "01-12"))
    fingerprints = [office.fingerprint(1), office.fingerprint(2)]
    statuses = simulate(only: [], () => tasks.map_index(3, at => {
      (if at < 2 {
        office.approve(at + 1, fingerprints[at])
      } else {
        office.charge(2, "5")
      }).status()
    }))

    expect match statuses[..] {
      [204, 409, 400] => office.profits() == "-100.00 -3000.00"
      [409, 204, 201] => office.profits() == "-1205.00 -1900.00"
      [409, 409, 201] => office.profits() == "-1105.00 -2000.00"
      else => false
    }
  })
}
