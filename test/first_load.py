#!/usr/bin/env python3
"""In a new database, which has no statistics yet, a load and a report don't scan a table for each receipt."""
import random

import shop

KITS = 500
rng = random.Random(1)
receipts = [receipt for number in range(12_000) for receipt in shop.repair(rng, number, KITS)]

with shop.server():
    shop.load_catalog(KITS)
    shop.load("receipts", receipts)
    assert len(shop.call("/forgotten")["branches"]) == 5

scanned = shop.rows_read().by_scan
assert scanned < 1000 * len(receipts), f"{scanned // len(receipts):,} rows were scanned for each receipt"
