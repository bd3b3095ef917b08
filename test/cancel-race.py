#!/usr/bin/env python3
"""A manager cancels dockets just as their statements are being issued. Each cancellation has to
succeed, and each farm has to end up paid for only the milk that's left. Last, locks stop a statement
while a docket that it has or names is canceled, and a cancellation while its statement is issued."""
import concurrent.futures
import decimal

from server import await_statements, call, locked, running, wait_until

FARMS, DOCKETS, CANCELERS = 30, 9, 4


def record(farm, number, load):
    sample = f"S{farm}-{number}"
    call("POST", "/results", {"sample": sample, "fat": 4, "protein": 3.5})
    return call("POST", f"/loads/{load}/collections", {"farm_id": farm, "liters": 1000, "sample": sample})["id"]


def close(month):
    call("PUT", f"/months/{month}/price", {"protein_per_kg": 0, "fat_per_kg": 10, "charge_per_liter": 0})
    call("POST", f"/months/{month}/close")


def docket_for(month, is_only_named):
    """Returns a new farm's tested docket, which that month's statement has, or only estimates from."""
    farm = call("POST", "/farms", {"supplier_number": month, "name": "Farm"})["id"]
    due, later = [call("POST", "/loads", {"tanker_id": tanker, "day": day})["id"] for day in [f"{month}-10", "2025-12-10"]]
    call("POST", f"/loads/{due}/collections", {"farm_id": farm, "liters": 1000, "sample": month})
    return farm, record(farm, 0, later if is_only_named else due)


def mentioned(farm, month):
    [listed] = call("GET", f"/statements?farm_id={farm}&month={month}")["items"]
    lines = call("GET", f"/statements/{listed['id']}")["lines"]
    return {id for line in lines for id in [line["collection_id"], *line["valuation"]["estimated_from"]]}


with running():
    tanker = call("POST", "/tankers", {"registration": "T1"})["id"]
    load = call("POST", "/loads", {"tanker_id": tanker, "day": "2025-01-10"})["id"]
    farms = [call("POST", "/farms", {"supplier_number": f"{n}", "name": "Farm"})["id"] for n in range(FARMS)]
    dockets = [[record(farm, number, load) for number in range(DOCKETS)] for farm in farms]

    def cancel_beside_the_job(canceler):
        """Farms are issued in order, so this aims at the next one that's waiting."""
        mine = [ids[1 + canceler::CANCELERS] for ids in dockets]
        while any(mine):
            issued = FARMS - call("GET", "/months/2025-01")["farms_waiting"]
            docket = next(ids for ids in mine[issued:] + mine if ids).pop()
            call("DELETE", f"/collections/{docket}", expect=[204])

    close("2025-01")
    wait_until(lambda: call("GET", "/months/2025-01")["farms_waiting"] < FARMS, 120, pause=0.001)
    with concurrent.futures.ThreadPoolExecutor(CANCELERS) as pool:
        list(pool.map(cancel_beside_the_job, range(CANCELERS)))
    await_statements("2025-01", 120)
    close("2025-02")
    await_statements("2025-02", 120)

    for farm in farms:
        totals = [each["totals"] for each in call("GET", f"/statements?farm_id={farm}")["items"]]
        paid = sum(decimal.Decimal(each["payment"]) for each in totals)
        assert paid + decimal.Decimal(totals[0]["carried_forward"]) == 412, totals

    for month, is_only_named in [("2025-03", False), ("2025-04", True)]:
        farm, docket = docket_for(month, is_only_named)
        with locked("statement", "share") as is_waited_for:
            close(month)
            wait_until(is_waited_for, 30, pause=0.01)
            call("DELETE", f"/collections/{docket}", expect=[204])
        await_statements(month, 120)
        call("GET", f"/collections/{docket}", expect=[404])
        assert docket not in mentioned(farm, month)

    for month, is_only_named in [("2025-05", False), ("2025-06", True)]:
        farm, docket = docket_for(month, is_only_named)
        with concurrent.futures.ThreadPoolExecutor() as pool, locked("withdrawn_docket") as is_waited_for:
            canceling = pool.submit(call, "DELETE", f"/collections/{docket}", expect=[204])
            wait_until(is_waited_for, 30, pause=0.01)
            close(month)
            await_statements(month, 120)
        canceling.result()
        assert call("GET", f"/collections/{docket}")["liters"] == 0
        assert docket in mentioned(farm, month)
