#!/usr/bin/env python3
"""A statement can't be read in parts, so it has to come whole, even to several callers at once. This
one has ten collections a day for 30 years, and half are estimates, so it names as many tests as it
can. That's twice slow/largest-statement.py's, so a limit that's barely enough for that fails here."""
import concurrent.futures

from server import call, psql, running

LINES, READERS = 30 * 3650, 2

# Issuing it would take minutes, so it's written directly, without the database's checks.
STATEMENT = f"""
alter table statement disable trigger user;
alter table statement_line disable trigger user;
insert into month values ('2025-12', 7, 4.5, 0.04);
insert into farm (supplier_number, name) values ('101', 'Farm');
insert into tanker (registration) values ('T1');
insert into load (tanker_id, driver_id, day) values (1, 1, '2025-12-01');
insert into collection (id, load_id, farm_id, liters, sample)
  select n, 1, 1, 1000, n from generate_series(1000001, 1000000 + {LINES}) n;
insert into statement values (1, 1, '2025-12', now(), 0, {LINES} * 383.33, 0, {LINES} * 383.33, 0);
insert into statement_line
  select 1, id, 1, 'collection', '2025-12-01', 383.33, 1000,
    case when id % 2 = 0 then 'tested' else 'estimated' end, 4, 3.3,
    array(select generate_series(id - 299, id, 2) where id % 2 = 1), 7, 4.5, 0.04, 383.33
  from collection;
analyze
"""


def read(_):
    lines = call("GET", "/statements/1")["lines"]
    return len(lines), sum(len(line["valuation"]["estimated_from"]) for line in lines)


with running(), concurrent.futures.ThreadPoolExecutor(READERS) as pool:
    psql(STATEMENT)
    assert list(pool.map(read, range(READERS))) == [(LINES, LINES * 75)] * READERS
