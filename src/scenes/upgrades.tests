// Starting the server on the database of an earlier release.
import sql
import ../database
import ../main { with_upgrade }
import ./office { Office, at_call, cargo_body, hire_staff, income_at, needs_regrouping, with_token }

with main

// The migrations that had run, in each of the databases that these tests upgrade.
const first_release = database.first_tables
const second_release = first_release + database.former_stays
const before_cargoes_aboard = second_release + database.boundary_approvals

test "the rules can be added to books that already have voided rows" {
  // The first release let an accountant void the only call of voyage 2.
  rows: Sql = """
    insert into ship (name) values ('Petrel');
    insert into voyage (ship_id) values (1), (1);
    insert into port_call (ship_id, voyage_id, port, arrived_on, departed_on, voided_by) values
      (1, 1, 'Vigo', '2027-01-01', '2027-01-01', null), (1, 2, 'Hull', '2027-01-05', '2027-01-05', 1),
      (1, 1, 'Oslo', '2027-01-09', '2027-01-09', null);
    insert into port_charge (ship_id, call_id, description, amount, recorded_by, voided_by)
      values (1, 2, 'Pilot', 5, 1, 1)
    """
  with_upgrade(first_release, rows, () => {
    office = hire_staff()
    expect office.call("Hull", "01-05", "01-05").status() == 201
    expect office.void("/calls/3").status() == 204
    expect needs_regrouping(office.call("Oslo", "01-09", "01-09", starts_voyage: true))
    expect office.ports() == "Vigo:1 Hull:1"
  })
}

test "the former stays that an old release kept no longer refuse anything" {
  // The second release let voyage 2 have Hull once voyage 1 had voided it.
  rows: Sql = """
    insert into ship (name) values ('Petrel');
    insert into voyage (ship_id) values (1), (1);
    insert into port_call (ship_id, voyage_id, port, arrived_on, departed_on) values
      (1, 1, 'Vigo', '2027-01-01', '2027-01-01'), (1, 2, 'Hull', '2027-01-05', '2027-01-09');
    insert into former_stay (ship_id, voyage_id, arrived_on, departed_on) values
      (1, 1, '2027-01-05', '2027-01-08'), (1, 2, '2027-01-20', '2027-01-22')
    """
  with_upgrade(second_release, rows, () => {
    office = hire_staff()
    expect office.correct(2, "01-05", "01-10").status() == 204
    expect office.call("Oslo", "01-21", "01-23", starts_voyage: true).status() == 201
  })
}

test "after an upgrade a ship gets back the voyage that it last had, even if it once had an older" {
  // Each ship lost its older voyage in the first release. Fulmar has since lost all its calls.
  rows: Sql = """
    insert into ship (name) values ('Petrel'), ('Fulmar');
    insert into voyage (ship_id) values (1), (1), (2), (2);
    insert into port_call (ship_id, voyage_id, port, arrived_on, departed_on, voided_by) values
      (1, 1, 'Vigo', '2027-01-01', '2027-01-01', 1), (1, 2, 'Hull', '2027-01-05', '2027-01-05', null),
      (2, 3, 'Vigo', '2027-01-01', '2027-01-01', 1), (2, 4, 'Hull', '2027-01-05', '2027-01-05', 1);
    insert into former_stay (ship_id, voyage_id, arrived_on, departed_on)
      values (2, 4, '2027-01-05', '2027-01-05')
    """
  with_upgrade(second_release, rows, () => {
    office = hire_staff()
    expect office.void("/calls/2").status() == 204
    for (ship, voyage) in [("/ships/1", 2), ("/ships/2", 4)] {
      expect Office { ..office, ship }.call("Oslo", "01-01", "01-01").int_at("voyage_id") == voyage
    }
  })
}

test "a regrouping that was pending before an upgrade can still be approved" {
  rows: Sql = """
    insert into ship (name) values ('Petrel');
    insert into voyage (ship_id) values (1), (1);
    insert into port_call (ship_id, voyage_id, port, arrived_on, departed_on) values
      (1, 1, 'Vigo', '2027-01-01', '2027-01-01'), (1, 1, 'Hull', '2027-01-05', '2027-01-09');
    insert into regrouping (ship_id, kind, voyage_id, next_voyage_id, last_call_id, reason, proposed_by)
      values (1, 'split', 1, 2, 1, 'Two charters', 1), (1, 'join', 1, 2, null, 'One charter', 1)
    """
  with_upgrade(second_release, rows, () => {
    office = hire_staff()
    for (id, ports) in [(1, "Vigo:1 Hull:2"), (2, "Vigo:1 Hull:1")] {
      expect office.approve(id, office.fingerprint(id)).status() == 204 and office.ports() == ports
    }
  })
}

test "an upgrade ends a token that was stored for the first admin, and no other" {
  rows: Sql = """
    update account set token_hash = sha256('0123456789abcdef0123456789abcde1');
    insert into account (name, role, token_hash)
      values ('Ada', 'admin', sha256('0123456789abcdef0123456789abcde2'))
    """
  with_upgrade(second_release, rows, () => {
    expect with_token("first", "0123456789abcdef0123456789abcde1").get("/ships").status() == 401
    expect with_token("ada", "0123456789abcdef0123456789abcde2").get("/ships").status() == 200
  })
}

test "a cargo from before an upgrade earns on discharge, until it's corrected" {
  // January was closed with no income.
  rows: Sql = """
    insert into ship (name) values ('Petrel');
    insert into voyage (ship_id, is_first) values (1, true);
    insert into port_call (ship_id, voyage_id, port, arrived_on, departed_on) values
      (1, 1, 'Santos', '2026-01-05', '2026-01-07'), (1, 1, 'Lisbon', '2026-02-21', '2026-02-23');
    insert into cargo (ship_id, load_call_id, discharge_call_id, description, income, recorded_by)
      values (1, 1, 2, 'Soy', 900000, 1);
    insert into closed_period (ship_id, number, ends_on, closed_by, line_count)
      values (1, 1, '2026-01-31', 1, 0)
    """
  with_upgrade(before_cargoes_aboard, rows, () => {
    office = hire_staff(2026)
    expect office.get("/cargoes").text_at("items.0.earning") == "on_discharge"
    stored = office.get("/voyages")
    expect stored.int_at("voyages.0.closed_periods.size") == 0
    expect income_at(stored, "voyages.0.open_period") == 900_000

    expect office.correct_cargo(1, cargo_body(1, at_call(2))).status() == 204
    corrected = office.get("/voyages")
    expect income_at(corrected, "voyages.0.closed_periods.0.reported") == 0
    expect income_at(corrected, "voyages.0.closed_periods.0.adjustment") == 486_000
    expect income_at(corrected, "voyages.0.open_period") == 414_000
  })
}
