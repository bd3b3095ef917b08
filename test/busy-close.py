#!/usr/bin/env python3
"""A back-dated VAT registration corrects ten years of one farm's milk. Its statement has to be
issued while the lab and a driver go on with other work, all of which has to be accepted."""
import concurrent.futures
import itertools
import threading

from cooperative import await_statements
from server import call, psql, running

MONTHS = """
insert into month select to_char(day, 'YYYY-MM'), 7, 4.5, 0.04, false, 0.0035, 4.5
  from generate_series('2016-01-01'::date, '2026-02-01', '1 month') day;
update month set is_closed = true where id < '2025-12'
"""

HISTORY = """
insert into farm (supplier_number, name) select n, 'Farm' from generate_series(1, 3) n;
insert into tanker (registration) values ('T1');
insert into load (tanker_id, driver_id, day)
  select 1, 1, '2026-01-01'::date - n from generate_series(1, 3650) n;
insert into collection (load_id, farm_id, liters, sample)
  select id, 1, 1000, id || '-' || stop from load, generate_series(1, 4) stop order by id, stop;
insert into lab_result (sample, fat, protein) select sample, 4, 3.3 from collection;
analyze
"""


def report(turn):
    call("POST", "/results", {"sample": f"STRAY-{turn}", "fat": 4, "protein": 3.3})


def drive(turn):
    load = call("POST", "/loads", {"tanker_id": 1, "day": f"2026-02-{turn % 28 + 1:02}"})["id"]
    call("POST", f"/loads/{load}/collections", {"farm_id": 2 + turn % 2, "liters": 1000, "sample": f"F{turn}"})


def each_second(work):
    for turn in itertools.count():
        work(turn)
        if is_done.wait(1):
            return


with running(), concurrent.futures.ThreadPoolExecutor() as pool:
    psql(MONTHS)
    psql(HISTORY)
    call("POST", "/months/2025-12/close")
    await_statements("2025-12", 120)
    call("PUT", "/farms/1/vat", {"registered_from": "2010-01-01"})

    is_done = threading.Event()
    workers = [pool.submit(each_second, work) for work in [report, drive]]
    try:
        call("POST", "/months/2026-01/close")
        await_statements("2026-01", 120)
        assert call("GET", "/months/2026-01/payments")["items"] == []
    finally:
        is_done.set()
    for worker in workers:
        worker.result()

    [listed] = call("GET", "/statements?month=2026-01")["items"]
    totals = listed["totals"]
    assert (totals["vat"], totals["payment"], totals["carried_forward"]) == ("-251850.00", "0.00", "-251850.00")
    assert [line["kind"] for line in call("GET", f"/statements/{listed['id']}")["lines"]] == ["correction"] * 14_600
