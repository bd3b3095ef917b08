#!/usr/bin/env python3
"""Managers cancel charges during a close. First a lock stops a statement that has read its charge,
while that's canceled. Then several managers race the job, and each other. Whatever was taken has
to come back exactly once."""
import concurrent.futures

from cooperative import (
    await_statements, begin_close, close, farms_waiting, new_charged_farm, new_load, new_tanker,
    statements_of, total_paid,
)
from server import call, locked, running, wait_until

FARMS, CANCELERS = 60, 4


def cancel(charge):
    call("DELETE", f"/charges/{charge['id']}", expect=[204])


def cancel_beside_the_job(charges, canceler):
    """Farms are issued in order, so this aims at the next two that are waiting."""
    for turn, charge in enumerate(charges):
        wait_until(lambda: farms_waiting("2025-01") <= FARMS - turn + canceler % 2, 120, pause=0.001)
        cancel(charge)


def check_nothing_is_kept(charge):
    statements = statements_of(charge["farm_id"])
    taken = [(each["month"], shown["taken"]) for each in statements for shown in each["charges"]]
    assert taken in ([], [("2025-02", "-100.00"), ("2025-01", "100.00")]), taken
    assert total_paid(statements) == 412, statements
    assert call("GET", f"/charges/{charge['id']}")["taken"] == "0.00"


with running():
    load = new_load(new_tanker(), "2025-01-10")
    charges = [new_charged_farm(f"F{number}", load, "2025-01") for number in range(FARMS)]

    with locked("statement", "share") as is_waited_for:
        begin_close("2025-01")
        wait_until(is_waited_for, 30, pause=0.01)
        cancel(charges[0])
    with concurrent.futures.ThreadPoolExecutor(CANCELERS) as pool:
        list(pool.map(lambda canceler: cancel_beside_the_job(charges, canceler), range(CANCELERS)))
    await_statements("2025-01")
    for month in ["2025-02", "2025-03"]:
        close(month)

    for charge in charges:
        check_nothing_is_kept(charge)
