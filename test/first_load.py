#!/usr/bin/env python3
"""In a new database, which has no statistics yet, a load and a report don't scan a table for each receipt."""
import os
import random
import subprocess
import time

import shop

KITS = 500
rng = random.Random(1)
receipts = [receipt for number in range(12_000) for receipt in shop.repair(rng, number, KITS)]

with shop.server():
    shop.load_catalog(KITS)
    shop.load("receipts", receipts)
    assert len(shop.call("/forgotten")["branches"]) == 5

time.sleep(1)  # A connection reports its statistics as it ends.
query = "select sum(seq_tup_read) from pg_stat_user_tables"
scanned = int(subprocess.check_output(["psql", os.environ["DATABASE_URL"], "-XAtc", query]))
assert scanned < 1000 * len(receipts), f"{scanned // len(receipts):,} rows were scanned for each receipt"
