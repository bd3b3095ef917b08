"""Puts years of records straight into the database, since the API would take too long."""
from server import psql

# At this price, 1,000 liters with 4% fat and 3.3% protein are worth 383.33 euros, with 17.25 of VAT.
PRICE_WITH_LEVY_AND_VAT = {
    "protein_per_kg": 7, "fat_per_kg": 4.5, "charge_per_liter": 0.04, "levy_per_liter": 0.0035, "vat_percent": 4.5,
}


def insert_months(first, last, first_open, price=PRICE_WITH_LEVY_AND_VAT):
    """Call this before there are farms. All milk of the closed months then counts as recorded late,
    and goes on the statement for `first_open`."""
    psql(f"""
        insert into month (id, {", ".join(price)})
          select to_char(day, 'YYYY-MM'), {", ".join(map(str, price.values()))}
          from generate_series('{first}-01'::date, '{last}-01', '1 month') day;
        update month set is_closed = true where id < '{first_open}'
        """)


def insert_farms_and_tankers(farms=1, tankers=1):
    psql(f"""
        insert into farm (supplier_number, name) select n, 'Farm' from generate_series(1, {farms}) n;
        insert into tanker (registration) select n from generate_series(1, {tankers}) n
        """)


def insert_milk(last_day, days, per_day, tested_every):
    """Gives farm 1 a load each day, whose dockets have 1,000 liters and barcodes such as 1-1. Those
    that are tested have 4% fat and 3.3% protein."""
    psql(f"""
        insert into load (tanker_id, driver_id, day)
          select 1, 1, '{last_day}'::date - n from generate_series(0, {days} - 1) n;
        insert into collection (load_id, farm_id, liters, sample)
          select id, 1, 1000, id || '-' || stop from load, generate_series(1, {per_day}) stop order by id, stop;
        insert into lab_result (sample, fat, protein)
          select sample, 4, 3.3 from collection where id % {tested_every} = 0;
        analyze
        """)
