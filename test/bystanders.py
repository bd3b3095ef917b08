#!/usr/bin/env python3
"""A lock stops farm 1's statement, first when it has read the farm's records, and then in its commit.
Meanwhile every kind of work is done on another farm's milk. None of it may wait for the statement,
or make it start again. So no amount of it can hold up a statement of any size."""
from cooperative import (
    await_statements, begin_close, cancel_collection, collect_tested, new_farm, new_load, new_tanker,
    send_docket, send_result,
)
from server import call, locked, psql, running, wait_until

# This fires after all of the service's own checks, when the commit holds every lock that it needs.
GATE = """
create table gate ();
create function pass_gate() returns trigger language plpgsql as 'begin perform from gate; return null; end';
create constraint trigger gate after delete on due_statement deferrable initially deferred
  for each row execute function pass_gate()
"""


def work_for_the_neighbor(tanker, neighbor, name, shared_load, month):
    send_result(f"{name}-STRAY")
    late = collect_tested(shared_load, neighbor, f"{name}-LATE")
    call("POST", "/results", {"sample": f"{name}-LATE", "passed": False})
    call("DELETE", f"/results/{name}-LATE", expect=[204])
    call("PATCH", f"/collections/{late}", {"liters": 900, "sample": f"{name}-MENDED"})
    cancel_collection(late)

    load = new_load(tanker, f"{month}-20")
    held = send_docket(load, neighbor, f"{name}-HELD")["id"]
    call("PUT", f"/loads/{load}/intake", {"outcome": "accepted", "liters": 1000})
    call("PUT", f"/loads/{load}/intake", {"outcome": "rejected"})
    call("POST", f"/collections/{held}/release")


def last_statement_id():
    return max((each["id"] for each in call("GET", "/statements")["items"]), default=0)


with running():
    psql(GATE)
    tanker, farm, neighbor = new_tanker(), new_farm(1), new_farm(2)

    for month, table, mode in [("2025-01", "statement", "share"), ("2025-02", "gate", "access exclusive")]:
        load = new_load(tanker, f"{month}-10")
        collect_tested(load, farm, f"{month}-TESTED")
        send_docket(load, farm, f"{month}-UNTESTED")

        # Each try uses up an id, even if it's rolled back.
        first_try = last_statement_id() + 1
        with locked(table, mode) as is_waited_for:
            begin_close(month)
            wait_until(is_waited_for, 30, pause=0.01)
            work_for_the_neighbor(tanker, neighbor, table.upper(), load, month)
        await_statements(month, 60)
        [issued] = call("GET", f"/statements?farm_id={farm}&month={month}")["items"]
        assert issued["id"] == first_try, f"{month}'s statement had to start again"
        assert issued["totals"]["payment"] == "824.00", issued
