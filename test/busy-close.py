#!/usr/bin/env python3
"""A back-dated VAT registration corrects ten years of one farm's milk. Its statement has to be
issued while the lab and a driver go on with other work, all of which has to be accepted."""
import concurrent.futures
import itertools
import threading

from cooperative import close, new_load, send_docket, send_result
from history import insert_farms_and_tankers, insert_milk, insert_months
from server import call, running


def report(turn):
    send_result(f"STRAY-{turn}")


def drive(turn):
    load = new_load(tanker=1, day=f"2026-02-{turn % 28 + 1:02}")
    send_docket(load, farm=2 + turn % 2, sample=f"F{turn}")


def each_second(work, is_done):
    for turn in itertools.count():
        work(turn)
        if is_done.wait(1):
            return


with running(), concurrent.futures.ThreadPoolExecutor() as pool:
    insert_months("2016-01", "2026-02", first_open="2025-12")
    insert_farms_and_tankers(farms=3)
    insert_milk("2025-12-31", days=3650, per_day=4, tested_every=1)
    close("2025-12", price=None)
    call("PUT", "/farms/1/vat", {"registered_from": "2010-01-01"})

    is_done = threading.Event()
    workers = [pool.submit(each_second, work, is_done) for work in [report, drive]]
    try:
        close("2026-01", price=None)
        assert call("GET", "/months/2026-01/payments")["items"] == []
    finally:
        is_done.set()
    for worker in workers:
        worker.result()

    [listed] = call("GET", "/statements?month=2026-01")["items"]
    totals = listed["totals"]
    assert (totals["vat"], totals["payment"], totals["carried_forward"]) == ("-251850.00", "0.00", "-251850.00")
    assert [line["kind"] for line in call("GET", f"/statements/{listed['id']}")["lines"]] == ["correction"] * 14_600
