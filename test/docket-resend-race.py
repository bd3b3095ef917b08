#!/usr/bin/env python3
"""A driver resends a docket just as a manager cancels it or changes its barcode. A lock stops the
driver's request partway, at each of several tables that it reads, and the manager's runs meanwhile.
The docket must never come back."""
import concurrent.futures
import functools
import itertools

from cooperative import cancel_collection, new_farm, new_load, new_tanker, send_docket
from server import call, locked, psql, running, wait_until

# If two requests share an index page, Postgres runs one of them again, which would hide the race.
# So the farm has a long history, whose barcodes come between the resent ones and the mended ones.
OTHER_MILK = """
insert into load (tanker_id, driver_id, day) select 1, 1, '2025-01-01'::date - n from generate_series(1, 5000) n;
insert into collection (load_id, farm_id, liters, sample) select id, 1, 1000, 'M' || id from load where driver_id = 1;
analyze
"""


with running(), concurrent.futures.ThreadPoolExecutor() as pool:
    tanker, farm = new_tanker(), new_farm(101)
    account = call("POST", "/accounts", {"name": "Dara", "role": "driver"})["id"]
    driver = call("POST", f"/accounts/{account}/token")["token"]
    races = []
    for table, is_canceled in itertools.product(["intake", "month"], [True, False]):
        load = new_load(tanker, "2025-01-10", token=driver)
        races.append((table, is_canceled, load, send_docket(load, farm, f"A{load}", expect=[201], token=driver)["id"]))
    psql(OTHER_MILK)

    for table, is_canceled, load, collection in races:
        resend = functools.partial(send_docket, load, farm, f"A{load}", expect=[409], token=driver)
        with locked(table) as is_waited_for:
            resending = pool.submit(resend)
            wait_until(lambda: resending.done() or is_waited_for(), 30, pause=0.01)
            if is_canceled:
                cancel_collection(collection)
            else:
                call("PATCH", f"/collections/{collection}", {"sample": f"Z{load}"})

        assert resending.result()["code"] in ("sample_taken", "docket_withdrawn")
        assert resend()["code"] == "docket_withdrawn"
        samples = [each["sample"] for each in call("GET", f"/loads/{load}/collections")["items"]]
        assert samples == ([] if is_canceled else [f"Z{load}"]), samples
