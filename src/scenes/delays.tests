// Delaying a call and all the later ones.
import tasks
import server/scenarios { move_clock }
import ../main { with_server }
import ./office { Office, income_at, is_refused, needs_regrouping, open_office, sum_at }
import ./sample_ships {
  delayed_stays, planned_stays, ship_with_cargo_aboard, ship_with_one_day_calls,
  ship_with_one_voyage, ship_with_two_charters,
}

with main

// ## What moves

test "a delay moves a call and the later ones, and the opposite delay brings them back" {
  with_server(() => {
    office = ship_with_one_voyage()
    before = office.get("/calls").body
    reply = office.delay(2, 6)
    expect reply.status() == 200 and reply.body == `{"moved":2}`
    expect office.stays() == "1:01-05..01-07 2:02-16..02-18 3:02-21..02-23"
    expect office.ports() == "Santos:1 Lisbon:1 Bilbao:1"
    expect office.delay(2, -6).body == `{"moved":2}` and office.get("/calls").body == before
  })
}

test "a delayed discharge leaves a report alone, and adjusts the income that it had" {
  with_server(() => {
    office = ship_with_one_voyage()
    _ = office.close("01-31")
    january = office.get("/periods/1")
    expect income_at(january, "total") == 540_000

    expect office.delay(2, 6).status() == 200
    shown = office.get("/voyages")
    expect income_at(shown, "voyages.0.closed_periods.0.reported") == 540_000
    expect income_at(shown, "voyages.0.closed_periods.0.adjustment") == -72_000
    expect income_at(shown, "voyages.0.open_period") == 312_000
    expect office.get("/periods/1").body == january.body
  })
}

test "a call that's delayed out of a closed period takes its charges and its cargo's days along" {
  with_server(() => {
    office = ship_with_one_voyage()
    _ = office.close("01-31")
    expect office.delay(1, 25).int_at("moved") == 3
    expect office.stays() == "1:01-30..02-01 2:03-07..03-09 3:03-12..03-14"

    shown = office.get("/voyages")
    expect sum_at(shown, "voyages.0.closed_periods.0.adjustment") == "-500000 - -500 - 0 = -499500"
    expect sum_at(shown, "voyages.0.open_period") == "740000 - 500 - 0 = 739500"
  })
}

test "a delay of the latest voyage leaves each voyage its daily costs" {
  with_server(() => {
    office = ship_with_one_day_calls()
    expect office.delay(3, 5).int_at("moved") == 2
    expect office.stays() == "1:01-01..01-01 2:01-11..01-11 3:01-26..01-26 4:02-05..02-05"
    expect office.ports() == "01:1 11:1 21:2 31:2" and office.profits() == "-1100.00 -2000.00"
  })
}

test "a delay leaves a cargo's expected day alone" {
  with_server(() => {
    office = ship_with_cargo_aboard()
    expect office.delay(1, 44).int_at("moved") == 1 and office.stays() == "1:02-18..02-20"
    expect office.get("/cargoes").text_at("items.0.expected_discharge_on") == "2026-02-18"
    expect office.earned("on=2026-02-18") == [(1, 300_000, 600_000)]
  })
}

test "a delay moves no other ship's calls, and no voided one" {
  with_server(() => {
    office = ship_with_one_voyage()
    other = office.add_ship("Fulmar")
    _ = (other.call("Vigo", "02-20", "02-21"), office.void("/calls/3"))
    expect office.delay(4, 1).status() == 404 and office.delay(2, 1).int_at("moved") == 1
    expect other.stays() == "4:02-20..02-21"

    // The voided call still left on the 17th.
    expect needs_regrouping(office.call("Hull", "02-17", "02-19", starts_voyage: true))
    expect office.call("Hull", "02-18", "02-19", starts_voyage: true).status() == 201
  })
}

test "a ship that's late across a boundary is put off by a delay and an approval" {
  with_server(() => {
    office = ship_with_two_charters()
    expect needs_regrouping(office.delay(2, 7)) and office.delay(3, 7).int_at("moved") == 2
    office.pass(office.propose_dates(2, "02-17", "02-19"))
    expect office.stays() == "1:01-05..01-07 2:02-17..02-19 3:02-22..02-24 4:03-17..03-19"
    expect office.profits() == "256000.00 508000.00"
  })
}

test "a delay can block a pending correct_call, which keeps its dates" {
  with_server(() => {
    office = ship_with_one_day_calls()
    _ = office.propose_dates(2, "01-11", "01-20")
    expect office.delay(3, -2).status() == 200 and office.is_blocked(1, "calls_overlap")
    expect office.get("/regroupings/1").text_at("regrouping.departed_on") == "2026-01-20"
  })
}

// ## What is refused

test "a delay is by up to 366 whole days either way, and only by an accountant" {
  with_server(() => {
    office = ship_with_one_voyage()
    for days in ["0", "1.5", "367", "-367", "null", `"6"`, "9223372036854775807"] {
      expect office.post("/calls/2/delay", "\{\"days\":{days}}").status() == 400
    }

    expect office.post("/calls/2/delay", "\{}").status() == 400
    expect Office { ..office, ann: office.cal }.delay(2, 1).status() == 403
    expect office.stays() == planned_stays
    expect office.delay(1, 366).status() == 200 and office.calls()[0].arrived_on == "2027-01-06"
    expect office.delay(1, -366).status() == 200 and office.calls()[0].arrived_on == "2026-01-05"
  })
}

test "a delay keeps every call within the years 1900 to 2999" {
  with_server(() => {
    office = ship_with_one_voyage()
    _ = Office { ..office, year: 2999 }.call("Last", each("12-30", "12-31"), "12-31")
    _ = Office { ..office, year: 1900 }.call("First", "01-01", "01-02")
    before = office.calls()
    for (id, days) in [(2, 1), (5, -1)] {
      reply = office.delay(id, days)
      expect reply.status() == 400 and reply.text_at("field") == "days"
      expect office.calls() == before
    }

    // The first day and the last can both be reached.
    for (id, days) in [(2, -1), (5, 1), (5, -1), (2, 1)] {
      expect office.delay(id, days).status() == 200
    }

    expect office.calls() == before
  })
}

test "a ship that's early can arrive on the day that it left the port before, and no sooner" {
  with_server(() => {
    office = ship_with_one_voyage()
    expect is_refused(office.delay(2, -35), "calls_overlap") and office.stays() == planned_stays
    expect office.delay(2, -34).status() == 200
    expect office.stays() == "1:01-05..01-07 2:01-07..01-09 3:01-12..01-14"
  })
}

test "calls on one day are delayed in the order that they're listed, and can't be swapped" {
  with_server(() => {
    office = open_office()
    for day in ["01-10", "01-05", "01-10", "01-10"] { _ = office.call("Vigo", day, day) }
    expect office.delay(3, 2).int_at("moved") == 2
    expect office.stays() == "2:01-05..01-05 1:01-10..01-10 3:01-12..01-12 4:01-12..01-12"

    // On one day with call 2, call 1 would be listed first.
    expect is_refused(office.delay(1, -5), "calls_overlap")
    expect office.delay(3, -2).status() == 200
  })
}

test "a delay that would move a voyage's last day is refused, after its other refusals" {
  with_server(() => {
    office = ship_with_one_day_calls()
    before = office.calls()
    for (id, days) in [(1, 1), (2, 1), (1, -1), (2, -1), (1, 366), (1, -366)] {
      expect needs_regrouping(office.delay(id, days))
    }

    expect is_refused(office.delay(2, -11), "calls_overlap")
    expect office.calls() == before and office.profits() == "-1100.00 -2000.00"

    _ = Office { ..office, year: 2999 }.call("Last", "12-31", "12-31")
    expect office.delay(2, 1).status() == 400
  })
}

test "a delay's arrival is checked straight after its call is found, and only if it names one" {
  with_server(() => {
    office = ship_with_one_voyage()
    expect is_refused(office.delay(2, -35, if_arrived: "02-11"), "call_changed")
    expect is_refused(office.delay(2, -35, if_arrived: "02-10"), "calls_overlap")
    expect office.delay(9, 6, if_arrived: "02-11").status() == 404
    for day in [`"2026-02-30"`, "null", `""`, `"3000-01-01"`] {
      reply = office.post("/calls/2/delay", "\{\"days\":6,\"if_arrived_on\":{day}}")
      expect reply.status() == 400 and reply.text_at("field") == "if_arrived_on"
    }

    expect office.stays() == planned_stays
    for _ in 0..2 { expect office.delay(2, 6).status() == 200 }
    expect office.stays() == "1:01-05..01-07 2:02-22..02-24 3:02-27..03-01"

    _ = Office { ..office, year: 2999 }.call("Last", "12-31", "12-31", starts_voyage: true)
    for days in [1, -1] {
      expect is_refused(office.delay(2, days, if_arrived: "02-10"), "call_changed")
    }

    expect office.delay(2, 1, if_arrived: "02-22").text_at("field") == "days"
    expect needs_regrouping(office.delay(2, -1, if_arrived: "02-22"))
  })
}

// ## Counting once

test "a delay that's sent twice with one key counts once, and a voided call can't be delayed" {
  with_server(() => {
    office = ship_with_one_voyage()
    retrying = office.with_key("k")
    for _ in 0..2 { expect retrying.delay(3, 1).body == `{"moved":1}` }
    expect office.stays() == "1:01-05..01-07 2:02-10..02-12 3:02-16..02-18"

    expect office.void("/calls/3").status() == 204 and office.delay(3, 1).status() == 404
    expect office.delay(2, 1).int_at("moved") == 1
  })
}

test "of eight reports of one delay, all at once, just one counts" {
  with_server(() => {
    office = ship_with_one_voyage()
    _ = office.close("01-31")
    replies = simulate(only: [], () => {
      tasks.map_index(8, n => office.with_key("k{n}").delay(2, 6, if_arrived: "02-10"))
    })

    expect replies.count(reply => is_refused(reply, "call_changed")) == 7
    first = replies.find_where(reply => reply.status() == 200) else panic("one has to count")
    again = office.with_key("k{first}").delay(2, 6, if_arrived: "02-10")
    expect replies[first].body == `{"moved":2}`
    expect again.status() == 200 and again.body == `{"moved":2}`
    expect is_refused(office.delay(2, 6, if_arrived: "02-10"), "call_changed")
    expect office.stays() == delayed_stays and office.income_since_january().0 == -72_000
  })
}

test "a key lasts a day, and a delay that names its arrival counts once even after that" {
  with_server(() => {
    office = ship_with_one_voyage().with_key("k")
    expect office.delay(2, 6, if_arrived: "02-10").status() == 200
    move_clock(23h + 59m)
    expect office.delay(2, 6, if_arrived: "02-10").body == `{"moved":2}`
    move_clock(2m)
    expect is_refused(office.delay(2, 6, if_arrived: "02-10"), "call_changed")
    expect office.stays() == delayed_stays
  })
}

test "of two delays and a split, all at once, only those that agree are saved" {
  with_server(() => {
    office = ship_with_one_voyage()
    _ = office.split(1, 2)
    fingerprint = office.fingerprint(1)
    statuses = simulate(only: [], () => tasks.map_index(3, at => {
      (match at {
        0 => office.delay(2, 6)
        1 => office.delay(3, -2)
        else => office.approve(1, fingerprint)
      }).status()
    }))

    // The split makes call 2 a boundary call, and its review has that call's departure.
    expect match statuses[..] {
      [200, 200, 409] => office.stays() == "1:01-05..01-07 2:02-16..02-18 3:02-19..02-21"
      [409, 200, 204] => office.stays() == "1:01-05..01-07 2:02-10..02-12 3:02-13..02-15"
      else => false
    }
  })
}

test "whatever fails, a delay moves all of its calls or none, and a retry moves them once" {
  set_time_limit(5m)
  with_server(() => {
    office = ship_with_one_voyage()
    retrying = office.with_key("k")
    reply = simulate(() => retrying.delay(2, 6))

    moved: Str = "1:01-05..01-07 2:02-16..02-18 3:02-21..02-23"
    stays = office.stays()
    expect stays == moved or (stays == planned_stays and reply.end is not :status(200))
    expect retrying.delay(2, 6).body == `{"moved":2}` and office.stays() == moved
  })
}
