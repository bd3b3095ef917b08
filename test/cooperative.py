"""The cooperative's daily work, done through the API. `caller` may have the options of `server.call`."""
import decimal

from server import call, wait_until

# At this price, each point of fat in 1,000 liters is worth 103 euros, so 4% is worth 412.
FAT_ONLY_PRICE = {"protein_per_kg": 0, "fat_per_kg": 10, "charge_per_liter": 0}


def new_tanker():
    return call("POST", "/tankers", {"registration": "T1"})["id"]


def new_farm(supplier_number):
    return call("POST", "/farms", {"supplier_number": f"{supplier_number}", "name": "Farm"})["id"]


def new_load(tanker, day, **caller):
    return call("POST", "/loads", {"tanker_id": tanker, "day": day}, **caller)["id"]


def send_docket(load, farm, sample, **caller):
    """Sends a docket for 1,000 liters, and returns the reply."""
    return call("POST", f"/loads/{load}/collections", {"farm_id": farm, "liters": 1000, "sample": sample}, **caller)


def send_result(sample, fat=4, **caller):
    call("POST", "/results", {"sample": sample, "fat": fat, "protein": 3.5}, **caller)


def collect_tested(load, farm, sample, **caller):
    """Records milk that's worth 412 euros, and returns its collection's id."""
    collection = send_docket(load, farm, sample, **caller)["id"]
    send_result(sample, **caller)
    return collection


def cancel_collection(collection):
    call("DELETE", f"/collections/{collection}", expect=[204])


def new_charged_farm(name, load, month):
    """Returns a charge of 100 euros on a new farm, whose milk on that load is worth 412."""
    farm = new_farm(name)
    collect_tested(load, farm, name)
    charge = {"reference": name, "description": "Feed", "amount": 100, "from_month": month}
    return call("POST", f"/farms/{farm}/charges", charge)


def begin_close(month, price=FAT_ONLY_PRICE):
    """Returns before the statements are issued. With a price of None, the month keeps its own."""
    if price is not None:
        call("PUT", f"/months/{month}/price", price)
    call("POST", f"/months/{month}/close")


def farms_waiting(month):
    return call("GET", f"/months/{month}")["farms_waiting"]


def await_statements(month, seconds=120):
    wait_until(lambda: farms_waiting(month) == 0, seconds)


def close(month, price=FAT_ONLY_PRICE, seconds=120):
    begin_close(month, price)
    await_statements(month, seconds)


def statements_of(farm):
    """Returns the farm's whole statements, with the latest first."""
    listed = call("GET", f"/statements?farm_id={farm}")["items"]
    return [call("GET", f"/statements/{each['id']}") for each in listed]


def total_paid(statements):
    return sum(decimal.Decimal(each["totals"]["payment"]) for each in statements)
