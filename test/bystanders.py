#!/usr/bin/env python3
"""A lock stops farm 1's statement, first when it has read the farm's records, and then in its commit.
Meanwhile every kind of work is done on another farm's milk. None of it may wait for the statement,
or make it start again. So no amount of it can hold up a statement of any size."""
from server import await_statements, call, locked, psql, running, wait_until

# This fires after all of the service's own checks, when the commit holds every lock that it needs.
GATE = """
create table gate ();
create function pass_gate() returns trigger language plpgsql as 'begin perform from gate; return null; end';
create constraint trigger gate after delete on due_statement deferrable initially deferred
  for each row execute function pass_gate()
"""

CONTENTS = {"fat": 4, "protein": 3.5}


def new_load(day):
    return call("POST", "/loads", {"tanker_id": tanker, "day": day})["id"]


def record(load, farm, sample):
    return call("POST", f"/loads/{load}/collections", {"farm_id": farm, "liters": 1000, "sample": sample})["id"]


def work_for_the_neighbor(name, shared_load, month):
    call("POST", "/results", {"sample": f"{name}-STRAY", **CONTENTS})
    late = record(shared_load, neighbor, f"{name}-LATE")
    call("POST", "/results", {"sample": f"{name}-LATE", **CONTENTS})
    call("POST", "/results", {"sample": f"{name}-LATE", "passed": False})
    call("DELETE", f"/results/{name}-LATE", expect=[204])
    call("PATCH", f"/collections/{late}", {"liters": 900, "sample": f"{name}-MENDED"})
    call("DELETE", f"/collections/{late}", expect=[204])

    load = new_load(f"{month}-20")
    held = record(load, neighbor, f"{name}-HELD")
    call("PUT", f"/loads/{load}/intake", {"outcome": "accepted", "liters": 1000})
    call("PUT", f"/loads/{load}/intake", {"outcome": "rejected"})
    call("POST", f"/collections/{held}/release")


def last_statement_id():
    return max((each["id"] for each in call("GET", "/statements")["items"]), default=0)


with running():
    psql(GATE)
    tanker = call("POST", "/tankers", {"registration": "T1"})["id"]
    farm, neighbor = [call("POST", "/farms", {"supplier_number": n, "name": "Farm"})["id"] for n in "12"]

    for month, table, mode in [("2025-01", "statement", "share"), ("2025-02", "gate", "access exclusive")]:
        load = new_load(f"{month}-10")
        for sample in ["TESTED", "UNTESTED"]:
            record(load, farm, f"{month}-{sample}")
        call("POST", "/results", {"sample": f"{month}-TESTED", **CONTENTS})
        call("PUT", f"/months/{month}/price", {"protein_per_kg": 0, "fat_per_kg": 10, "charge_per_liter": 0})

        # Each try uses up an id, even if it's rolled back.
        first_try = last_statement_id() + 1
        with locked(table, mode) as is_waited_for:
            call("POST", f"/months/{month}/close")
            wait_until(is_waited_for, 30, pause=0.01)
            work_for_the_neighbor(table.upper(), load, month)
        await_statements(month, 60)
        [issued] = call("GET", f"/statements?farm_id={farm}&month={month}")["items"]
        assert issued["id"] == first_try, f"{month}'s statement had to start again"
        assert issued["totals"]["payment"] == "824.00", issued
