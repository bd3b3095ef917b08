#!/usr/bin/env python3
"""A farm has ten collections a day for 15 years, and every second one is tested. They're all on one
statement, which has to come whole each of the 100 times that it's read.

It needs psql, the built program's path in PROGRAM and an empty database in DATABASE_URL.
"""
import pathlib
import sys

sys.path.append(str(pathlib.Path(__file__).parent.parent / "test"))
from cooperative import await_statements
from server import call, psql, running

MONTHS = """
insert into month select to_char(day, 'YYYY-MM'), 7, 4.5, 0.04, false, 0.0035, 4.5
  from generate_series('2011-01-01'::date, '2025-12-01', '1 month') day;
update month set is_closed = true where id < '2025-12'
"""

HISTORY = """
insert into farm (supplier_number, name) values ('101', 'Farm');
insert into tanker (registration) values ('T1');
insert into load (tanker_id, driver_id, day)
  select 1, 1, '2026-01-01'::date - n from generate_series(1, 5475) n;
insert into collection (load_id, farm_id, liters, sample)
  select id, 1, 1000, id || '-' || stop from load, generate_series(1, 10) stop order by id, stop;
insert into lab_result (sample, fat, protein) select sample, 4, 3.3 from collection where id % 2 = 0;
analyze
"""

with running():
    psql(MONTHS)
    psql(HISTORY)
    call("POST", "/months/2025-12/close")
    await_statements("2025-12", 300)
    for _ in range(100):
        assert len(call("GET", "/statements/1")["lines"]) == 54_750
