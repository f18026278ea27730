#!/usr/bin/env python3
"""A load that changes too many pairs to keep in memory saves them in parts, and they still add up."""
import os
import random

import shop
from shop import load, receipt

# A script's database has too little room in temporary files to recount this many pairs there.
url = os.environ["DATABASE_URL"]
os.environ["DATABASE_URL"] = url + ("&" if "?" in url else "?") + "options=-c%20work_mem%3D256MB"

KITS = 200
rng = random.Random(1)
skus = [f"{role}{kit}.0" for kit in range(KITS) for role in shop.KIT]
wide = [receipt(f"w{n}", n, rng.sample(skus, 50)) for n in range(220)]

with shop.server():
    shop.load_catalog(KITS)
    load("receipts", wide)
    shop.give_back(wide, line_count=1)
    shop.check_counts()
