#!/usr/bin/env python3
"""Managers cancel charges during a close. First a lock stops a statement that has read its charge,
while that's canceled. Then several managers race the job, and each other. Whatever was taken has
to come back exactly once."""
import concurrent.futures
import decimal

from server import await_statements, call, locked, running, wait_until

FARMS, CANCELERS = 60, 4


def add_farm(number):
    """Returns the farm's id, and that of its charge. Its milk is worth 412 euros."""
    farm = call("POST", "/farms", {"supplier_number": f"{number}", "name": "Farm"})["id"]
    call("POST", f"/loads/{load}/collections", {"farm_id": farm, "liters": 1000, "sample": f"S{farm}"})
    call("POST", "/results", {"sample": f"S{farm}", "fat": 4, "protein": 3.5})
    charge = {"reference": f"C{farm}", "description": "Feed", "amount": 100, "from_month": "2025-01"}
    return farm, call("POST", f"/farms/{farm}/charges", charge)["id"]


def close(month):
    call("PUT", f"/months/{month}/price", {"protein_per_kg": 0, "fat_per_kg": 10, "charge_per_liter": 0})
    call("POST", f"/months/{month}/close")


def cancel(charge):
    call("DELETE", f"/charges/{charge}", expect=[204])


def cancel_beside_the_job(canceler):
    """Farms are issued in order, so this aims at the next two that are waiting."""
    for turn, (_, charge) in enumerate(farms):
        waiting = FARMS - turn + canceler % 2
        wait_until(lambda: call("GET", "/months/2025-01")["farms_waiting"] <= waiting, 120, pause=0.001)
        cancel(charge)


with running():
    tanker = call("POST", "/tankers", {"registration": "T1"})["id"]
    load = call("POST", "/loads", {"tanker_id": tanker, "day": "2025-01-10"})["id"]
    farms = [add_farm(number) for number in range(FARMS)]

    with locked("statement", "share") as is_waited_for:
        close("2025-01")
        wait_until(is_waited_for, 30, pause=0.01)
        cancel(farms[0][1])
    with concurrent.futures.ThreadPoolExecutor(CANCELERS) as pool:
        list(pool.map(cancel_beside_the_job, range(CANCELERS)))
    await_statements("2025-01", 120)
    for month in ["2025-02", "2025-03"]:
        close(month)
        await_statements(month, 120)

    refunded = [("2025-02", "-100.00"), ("2025-01", "100.00")]
    for farm, charge in farms:
        listed = call("GET", f"/statements?farm_id={farm}")["items"]
        taken = [(each["month"], it["taken"]) for each in listed for it in call("GET", f"/statements/{each['id']}")["charges"]]
        assert taken in ([], refunded), taken
        assert sum(decimal.Decimal(each["totals"]["payment"]) for each in listed) == 412, listed
        assert call("GET", f"/charges/{charge}")["taken"] == "0.00"
