#!/usr/bin/env python3
"""Closes the books of a ship whose money has been through 350 voyages, up to its quota of periods.

The reports before period 1,997 are put straight into the database. slow/regrouped_ship_by_requests.py
makes them all by requests.
"""
from datetime import date, timedelta
from decimal import Decimal
from harness import must, pass_regrouping, psql, send, token_for, with_servers

# The first 1,996 reports, as closings write them. From 1,651 on, each takes every earlier period's
# money from one voyage and gives it to the next. Checking 2.5 million lines one by one takes too long.
HISTORY = """
insert into voyage (ship_id) select 1 from generate_series(2, 347);
update port_call set voyage_id = least(id, 347);
alter table reported_line disable trigger user,
  drop constraint reported_line_ship_id_report_fkey, drop constraint reported_line_ship_id_voyage_id_fkey;
with shares as (
  select period, 'daily_costs' as kind, 1e8::bigint * period / 3653 - 1e8::bigint * (period - 1) / 3653 as cents
  from generate_series(1, 1996) period
  union all
  select period, 'cargo_income',
    1e8::bigint * (period + 1) / 3654 - case period when 1 then 0 else 1e8::bigint * period / 3654 end
  from generate_series(1, 1996) period)
insert into reported_line (ship_id, report, period, voyage_id, kind, amount)
  select 1, period, period, greatest(period - 1649, 1), kind, cents * 0.01 from shares
  union all
  select 1, report, period, report - 1649 - taken, kind, cents * (1 - 2 * taken) * 0.01
  from generate_series(1651, 1996) report, shares, generate_series(0, 1) taken where period < report;
insert into closed_period (ship_id, number, ends_on, closed_by, line_count)
  select 1, report, date '2019-12-31' + report::int, 3, count(*) from reported_line group by report order by report;
"""
CHECKS = """
alter table reported_line enable trigger user,
  add foreign key (ship_id, report) references closed_period,
  add foreign key (ship_id, voyage_id) references voyage (ship_id, id)
"""


def add_ship(ann):
    ship = f"/ships/{must(ann, 'POST', '/ships', {'name': 'Petrel'})['id']}"
    for _ in range(350):
        must(ann, "POST", f"{ship}/calls", {"port": "Hull", "arrived_on": "2019-12-31", "departed_on": "2019-12-31"})
    must(ann, "POST", f"{ship}/daily-costs",
         {"first_day": "2020-01-01", "last_day": "2029-12-31", "description": "Crew", "amount": 10**6})
    must(ann, "POST", f"{ship}/cargoes", {"load_call_id": 350, "expected_discharge_on": "2029-12-31",
                                          "description": "Ore", "income": 10**6, "earning": "by_days"})
    return ship


def close_from(first, ann, cal, ship):
    """Closes a day at a time, and splits the latest voyage before each of the closings 1,651 to 1,999."""
    for number in range(first, 2001):
        if 1651 <= number <= 1999:
            # Each split leaves one call behind, so the latest voyage and its first call have one id.
            latest = number - 1650
            pass_regrouping(ann, cal, ship, {"type": "split", "voyage_id": latest, "last_call_id": latest})
        closing = {"ends_on": str(date(2019, 12, 31) + timedelta(number))}
        assert send(cal, "POST", f"{ship}/periods", closing) == (201, {"number": number})

    assert must(cal, "GET", f"{ship}/periods/2000")["period"]["ends_on"] == "2025-06-22"
    assert send(cal, "POST", f"{ship}/periods", {"ends_on": "2025-06-23"})[1]["code"] == "quota_reached"


def added_up(cal, ship, numbers):
    """The daily costs and the income of some reports, with the adjustments that they carry."""
    costs = income = 0
    for number in numbers:
        report = must(cal, "GET", f"{ship}/periods/{number}")
        costs += report["total"]["daily_costs"] + report["adjustments_total"]["daily_costs"]
        income += report["total"]["cargo_income"] + report["adjustments_total"]["cargo_income"]
    return costs, income


def run():
    ann, cal = token_for("accountant"), token_for("controller")
    ship = add_ship(ann)
    psql(HISTORY)
    psql(CHECKS)
    earlier = [must(cal, "GET", f"{ship}/periods/{number}") for number in [1, 1650, 1651, 1996]]

    close_from(1997, ann, cal, ship)
    assert [must(cal, "GET", f"{ship}/periods/{number}") for number in [1, 1650, 1651, 1996]] == earlier

    # The last split is carried once, and the first 1,996 reports had 546,400.21 and 546,524.35.
    moved = must(cal, "GET", f"{ship}/periods/1999")["adjustments"]
    assert [(line["period"], line["voyage_id"]) for line in moved] == [
        (period, voyage) for period in range(1, 1999) for voyage in [349, 350]]
    assert must(cal, "GET", f"{ship}/periods/2000")["adjustments"] == []
    assert added_up(cal, ship, range(1997, 2001)) == (
        Decimal("547495.20") - Decimal("546400.21"), Decimal("547619.04") - Decimal("546524.35"))
    assert must(cal, "GET", f"{ship}/voyages")["total"]["profit"] == 0


if __name__ == "__main__":
    with_servers(1, run)
