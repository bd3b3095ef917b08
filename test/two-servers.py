#!/usr/bin/env python3
"""Two copies of the built program share a database. Drivers and the lab use both at once, and one
copy is killed while statements are being issued. Each farm still has to be paid exactly its due."""
import concurrent.futures

from cooperative import (
    await_statements, begin_close, close, new_farm, new_load, new_tanker, send_docket, send_result,
    statements_of, total_paid,
)
from server import PORT, call, running

FARMS, DAYS = 40, 6


def at_once(work, items):
    with concurrent.futures.ThreadPoolExecutor(6) as pool:
        return list(pool.map(work, items))


def drive(tanker, farms, day):
    """The last day's samples are left untested."""
    port = PORT + day % 2
    load = new_load(tanker, f"2025-01-0{day}", port=port)
    for farm in farms:
        send_docket(load, farm, f"S{farm}-{day}", port=port)
        if day < DAYS:
            send_result(f"S{farm}-{day}", port=port)


with running(), running(PORT + 1) as second:
    tanker = new_tanker()
    farms = [new_farm(number) for number in range(FARMS)]
    at_once(lambda day: drive(tanker, farms, day), range(1, DAYS + 1))

    begin_close("2025-01")
    at_once(lambda farm: send_result(f"S{farm}-{DAYS}", fat=5), farms)
    second.kill()
    await_statements("2025-01")
    close("2025-02")

    for farm in farms:
        statements = statements_of(farm)
        stated = [line["collection_id"] for each in statements for line in each["lines"] if line["kind"] == "collection"]
        assert len(stated) == len(set(stated)) == DAYS, statements
        assert total_paid(statements) == (DAYS - 1) * 412 + 515, statements

    # A body over the limit is refused, and the server carries on.
    call("POST", "/farms", {"supplier_number": "X", "name": "x" * 66_000}, expect=[413])
    call("GET", "/farms")
