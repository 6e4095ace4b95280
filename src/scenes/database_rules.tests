// The rules that the database keeps, whichever program writes to it.
import sql
import server/db
import server/scenarios
import server/test_db
import ../main { with_server }
import ./office { cargo_body, open_office }
import ./sample_ships {
  busy_ship, ship_with_cargo_aboard, ship_with_long_stays, ship_with_one_day_calls,
}

with main

// What the database did with a statement. `broke` has the name of a rule from the migrations, and
// `rejected` is any other refusal, such as a constraint's.
type Verdict = committed | broke(Text) | rejected

// Sends a statement as another program might.
fn verdict_on(statement: sql.Statement) -> Verdict {
  with db.Pool = db.new_pool(), db.Db = test_db.of_scene() {
    db.transaction(tx => tx.execute(statement)) catch e {
      rule = "{e}".strip_prefix("it broke the rule ") else return :rejected
      return :broke(rule)
    }
  }

  :committed
}

const rules_source: Str = embed "../database/rules.stet"

test "database/rules.stet has just the rules that are in force" {
  listed = rules_source.lines().filter_map(line => line.strip_prefix("pub const ")?.cut(' ').0)
  with_server(() => {
    // A rule's triggers are named st_rule_NAME_1, and so on.
    in_force = test_db.rows("""
      select distinct substring(tgname::text from '^st_rule_(.*)_[0-9]+$') from pg_trigger
      where not tgisinternal
      """)
    expect in_force.map(row => row[0] else panic("every trigger is a rule's")).sorted()
      == listed.map(name => "{name}").sorted()
  })
}

// ## Calls and voyages

test "the database itself keeps each voyage an unbroken run of calls" {
  with_server(() => {
    _ = busy_ship()
    unbroken = "voyages_are_unbroken"
    expect verdict_on("update port_call set voyage_id = 2 where id in (1, 2)") == :broke(unbroken)
    expect verdict_on("""
      insert into port_call (ship_id, voyage_id, port, arrived_on, departed_on)
      values (1, 2, 'Vigo', '2027-01-21', '2027-01-22')
      """)
      == :broke(unbroken)
    expect verdict_on(
      "update port_call set arrived_on = '2027-03-01', departed_on = '2027-03-02' where id = 4"
    ) == :broke(unbroken)
    expect verdict_on("""
      insert into port_call (ship_id, voyage_id, port, arrived_on, departed_on)
      values (1, 1, 'Vigo', '2027-01-20', '2027-01-24')
      """)
      == :broke("calls_do_not_overlap")
    expect verdict_on("""
      insert into port_call (ship_id, voyage_id, port, arrived_on, departed_on)
      values (1, 1, 'Vigo', '2027-01-20', '2027-01-23')
      """)
      == :committed
  })
}

test "the database itself refuses to delete a call, or to void a voyage's only one" {
  with_server(() => {
    _ = ship_with_one_day_calls()
    expect verdict_on("delete from port_call where id = 2") == :broke("call_is_not_deleted")
    expect verdict_on("update port_call set voided_by = 2 where id = 4") == :committed
    expect verdict_on("update port_call set voided_by = 2 where id = 3")
      == :broke("voiding_empties_no_voyage")
    expect verdict_on("update port_call set port = 'Vigo' where id = 2") == :committed
  })
}

test "the database itself refuses to move a voyage's last day, except as that's approved" {
  with_server(() => {
    office = ship_with_one_day_calls()
    for day in ["01-12", "01-13"] { office.pass(office.propose_dates(2, "01-11", day)) }
    _ = (office.propose_dates(2, "01-11", "01-14"), office.propose_void(2))
    scenarios.wait(1s)

    // Neither an earlier approval nor a pending proposal will do.
    rule = "boundary_moves_by_approval"
    expect verdict_on("update port_call set departed_on = '2026-01-12' where id = 2")
      == :broke(rule)
    expect verdict_on("update port_call set departed_on = '2026-01-14' where id = 2")
      == :broke(rule)
    expect verdict_on("update port_call set voided_by = 2 where id = 2") == :broke(rule)
    expect verdict_on("update port_call set arrived_on = '2026-01-10' where id = 2") == :committed
    expect verdict_on("update port_call set departed_on = departed_on + 1 where id <> 2")
      == :committed
  })
}

// Moves the calls from an id on, as another program might.
fn is_shifted(first: Int, days: Int) -> Bool {
  verdict_on("""
    update port_call
    set arrived_on = arrived_on + {days}::int, departed_on = departed_on + {days}::int
    where id >= {first}
    """)
    == :committed
}

test "the database itself refuses to move a voyage's last day along with other calls" {
  with_server(() => {
    _ = ship_with_long_stays()
    for first in 1..=4 {
      for days in [1, -1, 12, -30, 30] {
        // Call 2 is at the boundary, and the calls after it have no room to be 30 days early.
        fits = first > 2 and days != -30
        expect is_shifted(first, days) == fits
        if fits { expect is_shifted(first, -days) }
      }
    }
  })
}

// ## Charges, daily costs and cargoes

test "the database itself refuses to separate a cargo, or to leave a call without a voyage" {
  with_server(() => {
    _ = busy_ship()
    expect verdict_on("update port_call set voyage_id = 2 where id = 4")
      == :broke("discharge_is_in_the_same_voyage")
    expect verdict_on("update port_call set voyage_id = null where id = 4") == :rejected
    expect verdict_on("update port_call set voyage_id = 2 where id in (3, 4)") == :committed
  })
}

test "the database itself keeps entries off a voided call, and a cargo's calls in order" {
  with_server(() => {
    office = busy_ship()
    vigo = office.call("Vigo", "01-10", "01-10").int_at("id")
    charge = office.charge(vigo, "1").int_at("id")

    // Vigo has only a charge, call 1 only a loading, and call 6 only a discharge.
    in_use = "voided_call_has_no_entries"
    for id in [vigo, 1, 6] {
      expect verdict_on("update port_call set voided_by = 2 where id = {id}") == :broke(in_use)
    }

    _ = (office.void("/charges/{charge}"), office.void("/calls/{vigo}"))
    expect verdict_on("update port_charge set voided_by = null where id = {charge}")
      == :broke(in_use)
    expect verdict_on("""
      insert into port_charge (ship_id, call_id, description, amount, recorded_by)
      values (1, {vigo}, 'Pilot', 1, 2)
      """)
      == :broke(in_use)
    expect verdict_on("update cargo set load_call_id = {vigo} where id = 1") == :broke(in_use)
    expect verdict_on("update cargo set discharge_call_id = {vigo} where id = 1") == :broke(in_use)

    in_order = "discharge_follows_loading"
    expect verdict_on("update cargo set discharge_call_id = 1 where id = 1") == :broke(in_order)
    expect verdict_on(
      "update port_call set arrived_on = '2027-01-21', departed_on = '2027-01-22' where id = 1"
    ) == :broke(in_order)
  })
}

test "the database itself refuses a daily cost that no voyage would bear" {
  with_server(() => {
    office = open_office()
    expect verdict_on("""
      insert into daily_cost (ship_id, first_day, last_day, description, amount, recorded_by)
      values (1, '2027-01-01', '2027-01-31', 'Crew', 31, 2)
      """)
      == :broke("daily_costs_have_a_voyage")
    _ = (office.call("Vigo", "01-05", "01-05"), office.daily_cost("01-01", "01-31", 31))
    expect verdict_on("update port_call set voided_by = 2") == :broke("daily_costs_have_a_voyage")
  })
}

test "the database itself keeps a cargo that's aboard in the latest voyage" {
  with_server(() => {
    office = ship_with_one_day_calls()
    _ = office.post("/cargoes", cargo_body(3, office.expected("02-10")))
    rule = "cargo_aboard_is_in_latest_voyage"
    expect verdict_on("update cargo set load_call_id = 2") == :broke(rule)
    expect verdict_on("update port_call set voyage_id = 1 where id = 3") == :broke(rule)
    expect verdict_on("insert into voyage (ship_id) values (1)") == :committed
    expect verdict_on("""
      insert into port_call (ship_id, voyage_id, port, arrived_on, departed_on)
      values (1, 3, 'Vigo', '2026-01-31', '2026-01-31')
      """)
      == :broke(rule)

    expect verdict_on("update port_call set voided_by = 2 where id = 3")
      == :broke("voided_call_has_no_entries")
    expect verdict_on("update cargo set discharge_call_id = 4") == :rejected
    expect verdict_on("update cargo set expected_discharge_on = null") == :rejected
    expect verdict_on("update cargo set load_call_id = 2, voided_by = 2") == :committed
  })
}

// ## Periods and regroupings

test "the database itself refuses any change to a report" {
  with_server(() => {
    _ = busy_ship().close("01-31")
    expect verdict_on("update reported_line set amount = 0") == :broke("line_is_not_changed")
    expect verdict_on("delete from reported_line where kind = 'port_charges'")
      == :broke("line_is_not_deleted")
    expect verdict_on("insert into reported_line values (1, 1, 1, 2, 'daily_costs', 5)")
      == :broke("report_gains_no_lines")
    expect verdict_on("update closed_period set ends_on = '2027-01-30'")
      == :broke("period_is_not_changed")
    expect verdict_on("with gone as (delete from reported_line) delete from closed_period")
      == :broke("period_is_not_deleted")
  })
}

test "the database itself keeps periods in order, so no day changes its closed period" {
  with_server(() => {
    _ = busy_ship().close("01-31")
    for (number, ends_on) in [(0, "2027-01-15"), (2, "2027-01-31"), (3, "2027-02-28")] {
      expect verdict_on("""
        insert into closed_period (ship_id, number, ends_on, closed_by, line_count)
        values (1, {number}, {ends_on}::text::date, 3, 0)
        """)
        == :broke("period_follows_the_last")
    }
  })
}

test "the database itself refuses to close a period while a cargo is overdue" {
  with_server(() => {
    office = ship_with_cargo_aboard()
    for (expected, last_day) in [("02-18", "2026-02-18"), ("01-01", "2026-01-07")] {
      _ = office.correct_cargo(1, cargo_body(1, office.expected(expected)))
      expect verdict_on("""
        insert into closed_period (ship_id, number, ends_on, closed_by, line_count)
        values (1, 1, {last_day}::text::date, 3, 0)
        """)
        == :broke("closing_has_no_overdue_cargo")
    }
  })
}

test "the database itself refuses to edit a regrouping that's been decided" {
  with_server(() => {
    office = busy_ship()
    office.pass(office.split(1, 2))
    expect verdict_on("update regrouping set reason = 'Another' where id = 1")
      == :broke("decision_is_final")
  })
}
