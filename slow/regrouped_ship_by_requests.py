#!/usr/bin/env python3
"""Makes all of test/regrouped_ship.py's history by requests, which takes several minutes.

    stet build && PROGRAM=tmp/main PORT=8080 DATA=$(mktemp -d) kit/bin/with-database slow/regrouped_ship_by_requests.py
"""
import pathlib, sys
from decimal import Decimal

sys.path.insert(0, str(pathlib.Path(__file__).resolve().parent.parent / "test"))
from harness import token_for, with_servers
from regrouped_ship import add_ship, added_up, close_from


def run():
    ann, cal = token_for("accountant"), token_for("controller")
    ship = add_ship(ann)
    close_from(1, ann, cal, ship)
    assert added_up(cal, ship, range(1, 2001)) == (Decimal("547495.20"), Decimal("547619.04"))


with_servers(1, run)
