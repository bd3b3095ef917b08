#!/usr/bin/env python3
"""Times a cooperative of 2,000 farms that has three years of milk: 1.1 million collections.

It needs psql, the built program's path in PROGRAM and an empty database in DATABASE_URL.
"""
import concurrent.futures
import os
import pathlib
import sys
import time

sys.path.append(str(pathlib.Path(__file__).parent.parent / "test"))
from cooperative import close, send_result
from history import insert_farms_and_tankers, insert_months
from server import call, psql, running

FARMS = int(os.environ.get("FARMS", 2000))

# Each farm is visited every second day, ten to a load, and one sample in 29 is never tested. It
# has a charge for every month.
MILK_AND_CHARGES = """
insert into load (tanker_id, driver_id, day)
  select tanker.id, 1, day from generate_series('2023-01-01'::date, '2025-12-31', '2 days') day, tanker
  order by day, tanker.id;
insert into intake select id, 'accepted', 30000 + id % 200 from load;
insert into collection (load_id, farm_id, liters, sample)
  select id, tanker_id * 10 - stop, 3000, id || '-' || stop from load, generate_series(0, 9) stop
  order by id;
insert into lab_result (sample, passed, fat, protein)
  select sample, true, 4 + id % 97 / 100.0, 3.5 from collection where id % 29 <> 0;
insert into charge (farm_id, reference, description, amount, from_month)
  select farm.id, farm.id || '-' || month.id, 'Feed', 500, month.id from month, farm order by month.id, farm.id;
analyze
"""


def timed(what, work):
    began = time.monotonic()
    work()
    print(f"{time.monotonic() - began:8.2f} s  {what}", flush=True)


def close_while_the_lab_reports(month):
    with concurrent.futures.ThreadPoolExecutor() as pool:
        closing = pool.submit(close, month, price=None, seconds=3600)
        sent, slowest = 0, 0
        while not closing.done():
            sent, began = sent + 1, time.monotonic()
            send_result(f"{sent}-0", fat=4.4)
            slowest = max(slowest, time.monotonic() - began)
            time.sleep(0.02)
        closing.result()
    print(f"{slowest:8.2f} s  the slowest of {sent} results that were sent meanwhile")


with running():
    insert_months("2023-01", "2025-12", first_open="2025-11")
    insert_farms_and_tankers(FARMS, tankers=FARMS // 10)
    psql(MILK_AND_CHARGES)
    timed("a close that states all of the history", lambda: close("2025-11", price=None, seconds=3600))
    psql("analyze")
    timed("the next month's close", lambda: close_while_the_lab_reports("2025-12"))
    for path in [
        "/statements", "/statements/1", "/collections", "/collections?farm_id=7", "/loads",
        "/loads?status=awaiting_intake", "/reports/untested", "/reports/untested?from=2025-12-01",
        "/reports/unmatched-results", "/reports/meters", "/reports/meters?last=1000",
        "/charges", "/charges?farm_id=7", "/charges/1", "/months/2025-12/payments",
    ]:
        timed(path, lambda: call("GET", path))
    timed("a mend", lambda: call("PATCH", "/charges/1", {"amount": 600, "description": "Meal"}))
