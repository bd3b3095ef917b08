#!/usr/bin/env python3
"""Managers lower bills from 100 euros to 40 during a close. A bill is either lowered in time, or its
mend is refused and changes nothing."""
import concurrent.futures

from cooperative import (
    await_statements, begin_close, close, farms_waiting, new_charged_farm, new_load, new_tanker,
    statements_of,
)
from server import call, locked, running, wait_until

FARMS, MENDERS = 40, 4
AS_MADE, AS_MENDED = ("100.00", "Feed"), ("40.00", "Less feed")


def new_charge(tanker, name, month):
    return new_charged_farm(name, new_load(tanker, f"{month}-10"), month)


def mend(charge):
    """Returns what the reply says the bill now is."""
    reply = call("PATCH", f"/charges/{charge['id']}", {"amount": 40, "description": "Less feed"}, expect=[200, 409])
    assert reply.get("code") in (None, "below_taken"), reply
    return AS_MADE if "code" in reply else AS_MENDED


def check_taken(charge, bill):
    now = call("GET", f"/charges/{charge['id']}")
    assert (now["amount"], now["description"]) == bill and now["owed"] == "0.00", (now, bill)
    [statement] = statements_of(charge["farm_id"])
    [shown] = statement["charges"]
    assert (shown["taken"], shown["description"]) == bill, (shown, bill)


def mend_overtakes_a_statement(tanker, month):
    """A lock stops a statement that has read its charge. It has to take only the lower bill."""
    charge = new_charge(tanker, "EARLY", month)
    with locked("statement", "share") as is_waited_for:
        begin_close(month)
        wait_until(is_waited_for, 30, pause=0.01)
        assert mend(charge) == AS_MENDED
    await_statements(month)
    check_taken(charge, AS_MENDED)


def statement_overtakes_a_mend(tanker, month):
    """A lock stops a mend that has read what's been taken. It has to be refused."""
    charge = new_charge(tanker, "LATE", month)
    with concurrent.futures.ThreadPoolExecutor() as pool, locked("charge", "share") as is_waited_for:
        mending = pool.submit(mend, charge)
        wait_until(is_waited_for, 30, pause=0.01)
        close(month)
    assert mending.result() == AS_MADE
    check_taken(charge, AS_MADE)


def managers_race_the_job(tanker, month):
    """Either may come first, but each statement has to agree with what its manager was told."""
    def mend_beside_the_job(turn, charge):
        """Farms are issued in order, so this waits until its own is one of the next two."""
        wait_until(lambda: farms_waiting(month) <= FARMS - turn + turn % 2, 120, pause=0.001)
        return mend(charge)

    charges = [new_charge(tanker, f"F{number}", month) for number in range(FARMS)]
    begin_close(month)
    with concurrent.futures.ThreadPoolExecutor(MENDERS) as pool:
        bills = list(pool.map(mend_beside_the_job, range(FARMS), charges))
    await_statements(month)
    for charge, bill in zip(charges, bills):
        check_taken(charge, bill)


def main():
    tanker = new_tanker()
    mend_overtakes_a_statement(tanker, "2025-01")
    statement_overtakes_a_mend(tanker, "2025-02")
    managers_race_the_job(tanker, "2025-03")


with running():
    main()
