#!/usr/bin/env python3
"""A reminder doesn't read a garage's years of receipts, even for a type it bought long ago or never.

It counts the rows that the database reads, since a time would depend on the machine.
"""
import shop
from shop import load, receipt

RECEIPTS = 10_000
ASKS = 200

with shop.server():
    shop.load_catalog(2)
    load("receipts", [receipt(f"w{n}", n, ["main0.0", "seal0.0", "fluid0.0"]) for n in range(20)])
    bought = [["seal0.0"]] + [["main1.0", "seal1.0"]] * RECEIPTS
    load("receipts", [receipt(f"g{n}", n * 120, skus, customer="garage", vehicle="v0") for n, skus in enumerate(bought)])

before = sum(shop.rows_read())
with shop.server():
    for _ in range(ASKS):
        reminders = shop.call("/reminders?sku=main0.0&vehicle=v0&customer=garage")["reminders"]
        dates = {each["part_type"]: each["parts"][0].get("last_bought") for each in reminders}
        assert dates == {"seal0": "2024-01-01", "fluid0": None}, dates

# This includes a share of the recount at startup.
per_reminder = (sum(shop.rows_read()) - before) // ASKS
assert per_reminder < RECEIPTS / 2, f"{per_reminder:,} rows were read for each reminder"
