#!/usr/bin/env python3
"""Times the report and muting for a chain with many branches, many links and far more unlinked pairs.

Like the scripts in test/, it needs PROGRAM, PORT and an empty database in DATABASE_URL.
"""
import itertools
import pathlib
import random
import sys

sys.path.insert(0, str(pathlib.Path(__file__).resolve().parent.parent / "test"))
import shop
from shop import load, receipt, timed

KITS = 500
BRANCHES = 200
rng = random.Random(1)
types = [f"{role}{kit}" for kit in range(KITS) for role in shop.KIT]
families = [types[start : start + 20] for start in range(0, 1000, 20)]


def two_trips(id, branch, bought):
    skus, half = [f"{code}.0" for code in bought], len(bought) // 2
    yield receipt(id, 0, skus[:half], f"b{branch}", customer=id)
    yield receipt(id + "b", 240, skus[half:], f"b{branch}", customer=id)


def history():
    """Each branch sells each family twice. The other types only meet by chance, in the widest repairs."""
    for n, (branch, family, _) in enumerate(itertools.product(range(BRANCHES), families, range(2))):
        yield from two_trips(f"f{n}", branch, rng.sample(family, len(family)))
    for n in range(2000):
        yield from two_trips(f"w{n}", n % BRANCHES, rng.sample(types[1000:], 50))


def report(query):
    with timed(f"/forgotten?{query}"):
        return shop.call("/forgotten?" + query)["branches"]


with shop.server():
    shop.load_catalog(KITS)
    with timed("22,000 repairs with 20 or 50 types"):
        load("receipts", list(history()))
    unmuted = report("limit=1000")
    assert len(unmuted) == BRANCHES
    assert report("branch=b0&limit=1000") == unmuted[:1]
    report("order=excess")

    mutes = [{"because_of": one, "part_type": other} for one in types[:100] for other in types if one != other]
    with timed(f"{len(mutes):,} mutes, in batches of nearly 1 MiB"):
        load("mutes", mutes, 22_000)
    with timed("listing them"):
        assert len(shop.call("/mutes")["mutes"]) == len(mutes)
    with timed("100 reminders that are all muted"):
        for code in types[:100]:
            assert shop.suggested([f"{code}.0"], vehicle="v0") == []
    assert report("limit=1000") != unmuted
    with timed("lifting them"):
        load("mutes", [{**each, "muted": False} for each in mutes], 17_000)
    assert report("limit=1000") == unmuted
    shop.check_counter_during(["/forgotten?limit=1000"] * 4)
