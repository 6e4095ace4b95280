#!/usr/bin/env python3
"""Runs the built server on a ship that's at every quota, and races two copies of it."""
from concurrent.futures import ThreadPoolExecutor
from harness import PORT, must, pass_regrouping, psql, send, token_for, with_servers

# One short of each quota, with the largest amounts. There's a call every four days from 1900, and two
# calls in each voyage. Every daily cost runs through all of them, which is the slowest case. The
# periods have empty reports, so the next report has to adjust them all.
FILL = """
insert into voyage (ship_id) select 1 from generate_series(1, 5000);
insert into port_call (ship_id, voyage_id, port, arrived_on, departed_on)
  select 1, (n + 1) / 2, 'Port', date '1900-01-01' + 4 * n, date '1900-01-02' + 4 * n
  from generate_series(1, 9999) n;
insert into port_charge (ship_id, call_id, description, amount, recorded_by)
  select 1, 1 + n % 9999, 'Dues', 1e9, 2 from generate_series(1, 199999) n;
insert into daily_cost (ship_id, first_day, last_day, description, amount, recorded_by)
  select 1, '1900-01-01', date '2999-12-31' - n, 'Crew', 1e9, 2 from generate_series(1, 9999) n;
insert into cargo (ship_id, load_call_id, discharge_call_id, description, income, recorded_by)
  select 1, 2 * (n % 4998) + 1, 2 * (n % 4998) + 2, 'Ore', 1e9, 2 from generate_series(1, 19999) n;
insert into closed_period (ship_id, number, ends_on, closed_by, line_count)
  select 1, n, date '1900-01-01' + 19 * n, 3, 0 from generate_series(1, 1999) n;
"""


def run():
    ann, cal = token_for("accountant"), token_for("controller")
    ship = f"/ships/{must(ann, 'POST', '/ships', {'name': 'Petrel'})['id']}"
    psql(FILL)

    stay = {"port": "Hull", "arrived_on": "2020-01-01", "departed_on": "2020-01-02"}
    entry = {"description": "The last", "amount": 10**9}
    for token, path, body in [
        (ann, "calls", stay),
        (ann, "charges", {"call_id": 1, **entry}),
        (ann, "daily-costs", {"first_day": "1900-01-01", "last_day": "2999-12-31", **entry}),
        (ann, "cargoes", {"load_call_id": 1, "discharge_call_id": 2, "description": "Ore", "income": 10**9}),
        (cal, "periods", {"ends_on": "2019-12-31"}),
    ]:
        must(token, "POST", f"{ship}/{path}", body)
        assert send(token, "POST", f"{ship}/{path}", body)[1]["code"] == "quota_reached"
        assert len(must(token, "GET", f"{ship}/{path}")["items"]) == 100

    total = {"cargo_income": 20_000 * 10**9, "port_charges": 200_000 * 10**9,
             "daily_costs": 10_000 * 10**9, "profit": -190_000 * 10**9}
    assert must(cal, "GET", f"{ship}/voyages")["total"] == total
    report = must(cal, "GET", f"{ship}/periods/2000")

    # Two joins want voyage 2. Each is approved on its own copy of the server, and only one can be.
    approvals = []
    for voyage in [1, 2]:
        change = {"type": "join", "voyage_id": voyage, "next_voyage_id": voyage + 1}
        added = must(ann, "POST", f"{ship}/regroupings", {"change": change, "reason": "One charter"})
        path = f"{ship}/regroupings/{added['id']}"
        fingerprint = must(cal, "GET", path)["review"]["fingerprint"]
        approvals.append((cal, "POST", f"{path}/approve", {"fingerprint": fingerprint}, PORT + voyage - 1))
    with ThreadPoolExecutor(2) as pool:
        assert sorted(pool.map(lambda call: send(*call)[0], approvals)) == [204, 409]

    must(ann, "PUT", f"{ship}/calls/10000", {**stay, "port": "Goole"})
    must(ann, "PUT", f"{ship}/calls/10000", {"departed_on": "2020-01-03"})
    must(ann, "DELETE", f"{ship}/calls/10000")
    assert send(ann, "POST", f"{ship}/calls", {**stay, "starts_voyage": True})[1]["code"] == "needs_regrouping"
    after = must(cal, "GET", f"{ship}/voyages")
    assert after["total"] == total
    assert sum(voyage["total"]["profit"] for voyage in after["voyages"]) == total["profit"]
    assert [call for voyage in after["voyages"] for call in voyage["outline"]["call_ids"]] == list(range(1, 10000))
    assert must(cal, "GET", f"{ship}/periods/2000") == report

    # Call 9998 ends the last voyage but one, and has no cargo. It's corrected, and then voided.
    late = {"call_id": 9998, "arrived_on": "2009-07-01", "departed_on": "2009-07-03"}
    pass_regrouping(ann, cal, ship, {"type": "correct_call", **late})
    psql("update port_charge set call_id = 9999 where call_id = 9998")
    pass_regrouping(ann, cal, ship, {"type": "void_call", "call_id": 9998})
    after = must(cal, "GET", f"{ship}/voyages")
    assert after["total"] == total
    assert [voyage["outline"]["call_ids"] for voyage in after["voyages"] if voyage["id"] == 4999] == [[9997]]
    assert must(cal, "GET", f"{ship}/periods/2000") == report

    # The largest regrouping moves all but two calls, and the database checks its rules on each.
    psql("update port_call set voyage_id = 1 where voided_by is null")
    pass_regrouping(ann, cal, ship, {"type": "split", "voyage_id": 1, "last_call_id": 2})
    after = must(cal, "GET", f"{ship}/voyages")
    assert after["total"] == total
    assert [len(voyage["outline"]["call_ids"]) for voyage in after["voyages"][:2]] == [2, 9996]

    # The largest delay moves that whole second voyage, and the database checks its rules on each call.
    assert send(ann, "POST", f"{ship}/calls/2/delay", {"days": 366})[1]["code"] == "needs_regrouping"
    assert must(ann, "POST", f"{ship}/calls/3/delay", {"days": 366}) == {"moved": 9996}
    delayed = must(cal, "GET", f"{ship}/voyages")
    assert delayed != after and delayed["total"] == total
    assert send(ann, "POST", f"{ship}/calls/3/delay", {"days": 366, "if_arrived_on": "1900-01-13"})[1]["code"] == "call_changed"
    assert must(ann, "POST", f"{ship}/calls/3/delay", {"days": -366, "if_arrived_on": "1901-01-14"}) == {"moved": 9996}
    assert must(cal, "GET", f"{ship}/voyages") == after

    # Now the cargoes are aboard, from nearly every call, and a join moves them all.
    psql("""update cargo set load_call_id = 3 + id % 9995, discharge_call_id = null,
      expected_discharge_on = date '2999-12-31' - id::int, earning = 'by_days'""")
    ore = {"load_call_id": 3, "description": "Ore", "income": 10**9}
    must(ann, "PUT", f"{ship}/cargoes/1", {**ore, "discharge_call_id": 9999})
    assert must(cal, "GET", f"{ship}/cargoes?aboard=false")["items"][0]["earning"] == "by_days"
    listed = must(cal, "GET", f"{ship}/cargoes?aboard=true&on=2019-12-31")["items"]
    assert [cargo["id"] for cargo in listed] == list(range(2, 102))
    assert all(0 < cargo["earned"] == 10**9 - cargo["unearned"] < 10**9 for cargo in listed)
    must(ann, "POST", f"{ship}/calls", stay)
    pass_regrouping(ann, cal, ship, {"type": "join", "voyage_id": 1, "next_voyage_id": after["voyages"][1]["id"]})

    # Income is slowest to file when every cargo earns in every period.
    psql("update cargo set load_call_id = 3")
    pass_regrouping(ann, cal, ship, {"type": "split", "voyage_id": 1, "last_call_id": 2})
    assert must(cal, "GET", f"{ship}/voyages")["total"] == total
    assert must(cal, "GET", f"{ship}/periods/2000") == report

    # Each call's next one is slowest to find when they're all on one day.
    other = must(ann, "POST", "/ships", {"name": "Fulmar"})["id"]
    first = must(ann, "POST", f"/ships/{other}/calls", {**stay, "departed_on": stay["arrived_on"]})["id"]
    psql(f"""insert into port_call (ship_id, voyage_id, port, arrived_on, departed_on)
      select ship_id, voyage_id, port, arrived_on, departed_on from port_call, generate_series(1, 9999)
      where id = {first}""")
    assert must(ann, "POST", f"/ships/{other}/calls/{first}/delay", {"days": 1}) == {"moved": 10_000}


with_servers(2, run)
