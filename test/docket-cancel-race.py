#!/usr/bin/env python3
"""A manager cancels dockets just as their statements are being issued. Each cancellation has to
succeed, and no statement may have or name a collection that was deleted."""
import concurrent.futures
import decimal

from cooperative import (
    await_statements, begin_close, cancel_collection, close, collect_tested, farms_waiting, new_farm,
    new_load, new_tanker, send_docket, statements_of, total_paid,
)
from server import call, locked, running, wait_until

FARMS, DOCKETS, CANCELERS = 30, 9, 4


def managers_race_the_job(tanker, month, next_month):
    """All but one of each farm's dockets are canceled, and it has to end up paid for just that one."""
    load = new_load(tanker, f"{month}-10")
    farms = [new_farm(number) for number in range(FARMS)]
    dockets = [[collect_tested(load, farm, f"S{farm}-{number}") for number in range(DOCKETS)] for farm in farms]

    def cancel_beside_the_job(canceler):
        """Farms are issued in order, so this aims at the next one that's waiting."""
        mine = [ids[1 + canceler::CANCELERS] for ids in dockets]
        while any(mine):
            issued = FARMS - farms_waiting(month)
            cancel_collection(next(ids for ids in mine[issued:] + mine if ids).pop())

    begin_close(month)
    wait_until(lambda: farms_waiting(month) < FARMS, 120, pause=0.001)
    with concurrent.futures.ThreadPoolExecutor(CANCELERS) as pool:
        list(pool.map(cancel_beside_the_job, range(CANCELERS)))
    await_statements(month)
    close(next_month)

    for farm in farms:
        statements = statements_of(farm)
        carried_forward = decimal.Decimal(statements[0]["totals"]["carried_forward"])
        assert total_paid(statements) + carried_forward == 412, statements


def new_docket(tanker, month, is_only_named):
    """Returns a new farm and its tested docket, which that month's statement has, or only estimates from."""
    farm = new_farm(month)
    due, later = new_load(tanker, f"{month}-10"), new_load(tanker, "2025-12-10")
    send_docket(due, farm, month)
    return farm, collect_tested(later if is_only_named else due, farm, f"{month}-TESTED")


def mentioned_to(farm):
    [statement] = statements_of(farm)
    return {id for line in statement["lines"] for id in [line["collection_id"], *line["valuation"]["estimated_from"]]}


def cancellation_overtakes_a_statement(tanker, month, is_only_named):
    """A lock stops a statement that has read the docket. That's deleted, and the statement made again."""
    farm, docket = new_docket(tanker, month, is_only_named)
    with locked("statement", "share") as is_waited_for:
        begin_close(month)
        wait_until(is_waited_for, 30, pause=0.01)
        cancel_collection(docket)
    await_statements(month)
    call("GET", f"/collections/{docket}", expect=[404])
    assert docket not in mentioned_to(farm)


def statement_overtakes_a_cancellation(tanker, month, is_only_named):
    """A lock stops a cancellation that has begun. It has to notice the statement, and keep the docket."""
    farm, docket = new_docket(tanker, month, is_only_named)
    with concurrent.futures.ThreadPoolExecutor() as pool, locked("withdrawn_docket") as is_waited_for:
        canceling = pool.submit(cancel_collection, docket)
        wait_until(is_waited_for, 30, pause=0.01)
        close(month)
    canceling.result()
    assert call("GET", f"/collections/{docket}")["liters"] == 0
    assert docket in mentioned_to(farm)


def main():
    tanker = new_tanker()
    managers_race_the_job(tanker, "2025-01", "2025-02")
    cancellation_overtakes_a_statement(tanker, "2025-03", is_only_named=False)
    cancellation_overtakes_a_statement(tanker, "2025-04", is_only_named=True)
    statement_overtakes_a_cancellation(tanker, "2025-05", is_only_named=False)
    statement_overtakes_a_cancellation(tanker, "2025-06", is_only_named=True)


with running():
    main()
