#!/usr/bin/env python3
"""A manager cancels dockets just as their statements are being issued. Each cancellation has to
succeed, and each farm has to end up paid for only the milk that's left. Last, locks stop a statement
while its docket is canceled, and a cancellation while its statement is issued."""
import concurrent.futures
import decimal

from server import await_statements, call, locked, running, wait_until

FARMS, DOCKETS, CANCELERS = 30, 9, 4


def record(farm, number):
    sample = f"S{farm}-{number}"
    call("POST", "/results", {"sample": sample, "fat": 4, "protein": 3.5})
    return call("POST", f"/loads/{load}/collections", {"farm_id": farm, "liters": 1000, "sample": sample})["id"]


def close(month):
    call("PUT", f"/months/{month}/price", {"protein_per_kg": 0, "fat_per_kg": 10, "charge_per_liter": 0})
    call("POST", f"/months/{month}/close")


with running():
    tanker = call("POST", "/tankers", {"registration": "T1"})["id"]
    load = call("POST", "/loads", {"tanker_id": tanker, "day": "2025-01-10"})["id"]
    farms = [call("POST", "/farms", {"supplier_number": f"{n}", "name": "Farm"})["id"] for n in range(FARMS)]
    dockets = [[record(farm, number) for number in range(DOCKETS)] for farm in farms]

    def cancel_beside_the_job(canceler):
        """Farms are issued in order, so this aims at the next one that's waiting."""
        mine = [ids[1 + canceler::CANCELERS] for ids in dockets]
        while any(mine):
            issued = FARMS - call("GET", "/months/2025-01")["farms_waiting"]
            docket = next(ids for ids in mine[issued:] + mine if ids).pop()
            call("DELETE", f"/collections/{docket}", expect=[204])

    close("2025-01")
    wait_until(lambda: call("GET", "/months/2025-01")["farms_waiting"] < FARMS, 120, pause=0.001)
    with concurrent.futures.ThreadPoolExecutor(CANCELERS) as pool:
        list(pool.map(cancel_beside_the_job, range(CANCELERS)))
    await_statements("2025-01", 120)
    close("2025-02")
    await_statements("2025-02", 120)

    for farm in farms:
        totals = [each["totals"] for each in call("GET", f"/statements?farm_id={farm}")["items"]]
        paid = sum(decimal.Decimal(each["payment"]) for each in totals)
        assert paid + decimal.Decimal(totals[0]["carried_forward"]) == 412, totals

    early = record(farms[0], "EARLY")
    with locked("statement", "share") as is_waited_for:
        close("2025-03")
        wait_until(is_waited_for, 30, pause=0.01)
        call("DELETE", f"/collections/{early}", expect=[204])
    await_statements("2025-03", 120)
    call("GET", f"/collections/{early}", expect=[404])
    assert call("GET", "/statements?month=2025-03")["items"] == []

    late = record(farms[0], "LATE")
    with concurrent.futures.ThreadPoolExecutor() as pool, locked("withdrawn_docket") as is_waited_for:
        canceling = pool.submit(call, "DELETE", f"/collections/{late}", expect=[204])
        wait_until(is_waited_for, 30, pause=0.01)
        close("2025-04")
        await_statements("2025-04", 120)
    canceling.result()
    assert call("GET", f"/collections/{late}")["liters"] == 0
