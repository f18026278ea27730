#!/usr/bin/env python3
"""A chain loads three years of its garages' receipts, and then changes the oldest.

Like the scripts in test/, it needs PROGRAM, PORT and an empty database in DATABASE_URL.
"""
import pathlib
import random
import sys

sys.path.insert(0, str(pathlib.Path(__file__).resolve().parent.parent / "test"))
import shop
from shop import load, receipt, timed

KITS = 50
GARAGES = 1000
rng = random.Random(1)
skus = [f"{role}{kit}.0" for kit in range(KITS) for role in shop.KIT]
sales = [
    receipt(f"g{n}", n * 1.5, rng.sample(skus, 3), customer=f"garage{n % GARAGES}", vehicle=f"v{rng.randrange(20)}")
    for n in range(1_000_000)
]

with shop.server():
    shop.load_catalog(KITS)
    with timed(f"{len(sales):,} receipts of {GARAGES} garages"):
        load("receipts", sales)
    with timed("returning the first 1,000"):
        shop.give_back(sales[:1000])
    with timed("1,000 receipts that are three years late"):
        load("receipts", [{**each, "id": "late-" + each["id"]} for each in sales[:1000]])
    with timed("the report for all of that"):
        shop.call("/forgotten?limit=1000")
    with timed("recounting all of that"):
        shop.check_counts()
