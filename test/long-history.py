#!/usr/bin/env python3
"""The busiest farm has ten collections a day for YEARS years, and one sample in seven is tested. Its
statements have to be issued, since no farm gets the next month's until they are. That's so even
when VAT corrects every line, or one statement takes or refunds a charge for each of those days,
with the longest description."""
import os

from cooperative import FAT_ONLY_PRICE, close, send_result
from history import insert_farms_and_tankers, insert_milk, insert_months
from server import call, psql, running

DAYS, PER_DAY = int(os.environ.get("YEARS", 5)) * 365, 10
LONGEST = "\N{COW}" * 100

CHARGES = f"""
insert into charge (farm_id, reference, description, amount, from_month)
  select 1, n, '{LONGEST}', 100, '2026-01' from generate_series(1, {DAYS}) n;
analyze
"""


def payment_for(month):
    close(month, price=None)
    return call("GET", f"/statements?month={month}")["items"][0]["totals"]["payment"]


with running():
    insert_months("2010-01", "2026-02", first_open="2025-11", price=FAT_ONLY_PRICE)
    insert_farms_and_tankers()
    insert_milk("2025-11-30", DAYS, PER_DAY, tested_every=7)
    assert payment_for("2025-11") == f"{DAYS * PER_DAY * 412}.00"
    send_result("1-1", fat=5)
    assert payment_for("2025-12") == "103.00"

    # Each collection of 412 euros gains 20.60 of VAT, less a levy of 3.60.
    psql("update month set levy_per_liter = 0.0036, vat_percent = 5")
    psql(CHARGES)
    assert payment_for("2026-01") == f"{DAYS * (PER_DAY * 17 - 100) + 5}.15"
    largest = {"amount": 1_000_000, "per_month": 1_000_000, "description": "\N{OX}" * 100}
    assert call("PATCH", f"/charges/{DAYS}", largest)["owed"] == "999900.00"
    psql("update charge set is_canceled = true")
    assert payment_for("2026-02") == f"{DAYS * 100}.00"
    [paid] = call("GET", "/months/2026-02/payments")["items"]
    refunds = call("GET", f"/statements/{paid['statement_id']}")["charges"]
    assert [each["description"] for each in refunds] == [LONGEST] * (DAYS - 1) + [largest["description"]]
