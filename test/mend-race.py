#!/usr/bin/env python3
"""Managers lower bills from 100 euros to 40 during a close. Locks first stop a statement that has
read its charge, and then a mend that has read what's been taken. Last, several managers race the
job. A bill is either lowered in time, or its mend is refused and changes nothing."""
import concurrent.futures

from server import await_statements, call, locked, running, wait_until

FARMS, MENDERS = 40, 4
AS_MADE, AS_MENDED = ("100.00", "Feed"), ("40.00", "Less feed")


def add_charge(name, month):
    """Returns a charge on a new farm, whose milk for that month is worth 412 euros."""
    farm = call("POST", "/farms", {"supplier_number": name, "name": "Farm"})["id"]
    load = call("POST", "/loads", {"tanker_id": tanker, "day": f"{month}-10"})["id"]
    call("POST", f"/loads/{load}/collections", {"farm_id": farm, "liters": 1000, "sample": name})
    call("POST", "/results", {"sample": name, "fat": 4, "protein": 3.5})
    charge = {"reference": name, "description": "Feed", "amount": 100, "from_month": month}
    return call("POST", f"/farms/{farm}/charges", charge)


def close(month):
    call("PUT", f"/months/{month}/price", {"protein_per_kg": 0, "fat_per_kg": 10, "charge_per_liter": 0})
    call("POST", f"/months/{month}/close")


def mend(charge):
    """Returns what the reply says the bill now is."""
    reply = call("PATCH", f"/charges/{charge['id']}", {"amount": 40, "description": "Less feed"}, expect=[200, 409])
    assert reply.get("code") in (None, "below_taken"), reply
    return AS_MADE if "code" in reply else AS_MENDED


def check_taken(charge, bill):
    now = call("GET", f"/charges/{charge['id']}")
    assert (now["amount"], now["description"]) == bill and now["owed"] == "0.00", (now, bill)
    [listed] = call("GET", f"/statements?farm_id={charge['farm_id']}")["items"]
    [shown] = call("GET", f"/statements/{listed['id']}")["charges"]
    assert (shown["taken"], shown["description"]) == bill, (shown, bill)


def mend_beside_the_job(turn, charge):
    """Farms are issued in order, so this waits until its own is one of the next two."""
    waiting = FARMS - turn + turn % 2
    wait_until(lambda: call("GET", "/months/2025-03")["farms_waiting"] <= waiting, 120, pause=0.001)
    return mend(charge)


with running(), concurrent.futures.ThreadPoolExecutor(MENDERS) as pool:
    tanker = call("POST", "/tankers", {"registration": "T1"})["id"]

    early = add_charge("EARLY", "2025-01")
    with locked("statement", "share") as is_waited_for:
        close("2025-01")
        wait_until(is_waited_for, 30, pause=0.01)
        assert mend(early) == AS_MENDED
    await_statements("2025-01", 120)
    check_taken(early, AS_MENDED)

    late = add_charge("LATE", "2025-02")
    with locked("charge", "share") as is_waited_for:
        mending = pool.submit(mend, late)
        wait_until(is_waited_for, 30, pause=0.01)
        close("2025-02")
        await_statements("2025-02", 120)
    assert mending.result() == AS_MADE
    check_taken(late, AS_MADE)

    charges = [add_charge(f"F{number}", "2025-03") for number in range(FARMS)]
    close("2025-03")
    bills = list(pool.map(mend_beside_the_job, range(FARMS), charges))
    await_statements("2025-03", 120)
    for charge, bill in zip(charges, bills):
        check_taken(charge, bill)
