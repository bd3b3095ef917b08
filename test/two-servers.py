#!/usr/bin/env python3
"""Two copies of the built program share a database. Drivers and the lab use both at once, and one
copy is killed while statements are being issued. Each farm still has to be paid exactly its due."""
import concurrent.futures
import decimal

from server import PORT, await_statements, call, running

FARMS, DAYS = 40, 6

# At this price, each point of fat in 1,000 liters is worth 103 euros.
PRICE = {"protein_per_kg": 0, "fat_per_kg": 10, "charge_per_liter": 0}


def at_once(work, items):
    with concurrent.futures.ThreadPoolExecutor(6) as pool:
        return list(pool.map(work, items))


def report(farm, day, fat, port):
    call("POST", "/results", {"sample": f"S{farm}-{day}", "fat": fat, "protein": 3.5}, port=port)


def drive(day):
    port = PORT + day % 2
    load = call("POST", "/loads", {"tanker_id": tanker, "day": f"2025-01-0{day}"}, port=port)["id"]
    for farm in farms:
        docket = {"farm_id": farm, "liters": 1000, "sample": f"S{farm}-{day}"}
        call("POST", f"/loads/{load}/collections", docket, port=port)
        if day < DAYS:
            report(farm, day, 4, port)


def close(month):
    call("PUT", f"/months/{month}/price", PRICE)
    call("POST", f"/months/{month}/close")


with running(), running(PORT + 1) as second:
    tanker = call("POST", "/tankers", {"registration": "T1"})["id"]
    farms = [call("POST", "/farms", {"supplier_number": f"{n}", "name": "Farm"})["id"] for n in range(FARMS)]
    at_once(drive, range(1, DAYS + 1))

    close("2025-01")
    at_once(lambda farm: report(farm, DAYS, 5, PORT), farms)
    second.kill()
    await_statements("2025-01", 120)
    close("2025-02")
    await_statements("2025-02", 120)

    for farm in farms:
        listed = call("GET", f"/statements?farm_id={farm}")["items"]
        lines = [line for each in listed for line in call("GET", f"/statements/{each['id']}")["lines"]]
        stated = [line["collection_id"] for line in lines if line["kind"] == "collection"]
        assert len(stated) == len(set(stated)) == DAYS, lines
        paid = sum(decimal.Decimal(each["totals"]["payment"]) for each in listed)
        assert paid == (DAYS - 1) * 412 + 515, listed

    # A body over the limit is refused, and the server carries on.
    call("POST", "/farms", {"supplier_number": "X", "name": "x" * 66_000}, expect=[413])
    call("GET", "/farms")
