#!/usr/bin/env python3
"""A farm has ten collections a day for 15 years, and every second one is tested. They're all on one
statement, which has to come whole each of the 100 times that it's read.

It needs psql, the built program's path in PROGRAM and an empty database in DATABASE_URL.
"""
import pathlib
import sys

sys.path.append(str(pathlib.Path(__file__).parent.parent / "test"))
from cooperative import close
from history import insert_farms_and_tankers, insert_milk, insert_months
from server import call, running

with running():
    insert_months("2011-01", "2025-12", first_open="2025-12")
    insert_farms_and_tankers()
    insert_milk("2025-12-31", days=5475, per_day=10, tested_every=2)
    close("2025-12", price=None, seconds=300)
    for _ in range(100):
        assert len(call("GET", "/statements/1")["lines"]) == 54_750
