#!/usr/bin/env python3
"""The built server finds the kits that were planted in a noisy history.

Four tills send it at once, to two copies of the server, which only the database's lock keeps apart.
"""
import random
from concurrent.futures import ThreadPoolExecutor

import shop

KITS = 20
rng = random.Random(1)
receipts = [receipt for number in range(10_000) for receipt in shop.repair(rng, number, KITS)]
rng.shuffle(receipts)

with shop.server(), shop.server(shop.PORT + 1):
    shop.load_catalog(KITS)
    with ThreadPoolExecutor(4) as tills:
        list(tills.map(lambda till: shop.load("receipts", receipts[till::4], 200, shop.PORT + till % 2), range(4)))

    for kit in range(KITS):
        given = shop.suggested([f"main{kit}.0"], vehicle="v0")
        assert given == [f"seal{kit}", f"fluid{kit}", f"bolt{kit}"], given
    assert shop.suggested(["towel.0"], vehicle="v0") == []

    report = shop.call("/forgotten?limit=1000")["branches"]
    assert [branch["parts"][0]["part_type"] for branch in report] == ["seal0"] * 5
    assert sum(part["forgotten"] for branch in report for part in branch["parts"]) == len(receipts) - 10_000
    evidence = shop.call("/reminders?vehicle=v0&sku=main0.0")["reminders"][0]["evidence"]
    comebacks = [each for each in receipts if each["id"].endswith("b")]
    assert evidence["all_jobs"] == 10_000
    assert evidence["came_back"] == sum(each["lines"][0]["sku"].startswith("seal0.") for each in comebacks)
    shop.check_counts()
