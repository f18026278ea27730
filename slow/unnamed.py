#!/usr/bin/env python3
"""Ten days of 1,000 garages load about as fast whether or not they name their vehicles.

Like the scripts in test/, it needs PROGRAM, PORT and an empty database in DATABASE_URL.
"""
import collections
import pathlib
import random
import sys
import time

sys.path.insert(0, str(pathlib.Path(__file__).resolve().parent.parent / "test"))
import shop
from shop import load, receipt

rng = random.Random(1)
types = [f"{role}{kit}" for kit in range(1000) for role in ("main", "seal")] + ["towel"]


def basket():
    kit = int(1000 * rng.random() ** 2)
    return [f"main{kit}"] + [f"seal{kit}"] * (rng.random() < 0.6) + ["towel"] * (rng.random() < 0.2)


def history(name, are_named):
    """It's in order of time, so each of a garage's receipts comes in another batch."""
    sales = []
    for day in range(10):
        sales += [receipt(f"{name}{day}w{n}", day * 1440 + n / 10, basket(), f"b{n % 40}") for n in range(5000)]
        for n in range(5000):
            who = {"customer": f"{name}{n % 1000}", "vehicle": f"v{day}.{n}" if are_named else None}
            sales.append(receipt(f"{name}{day}g{n}", day * 1440 + n / 10, basket(), f"b{n % 40}", **who))
    return sorted(sales, key=lambda each: each["sold_at"])


with shop.server():
    load("part_types", [{"code": code, "name": code} for code in types])
    load("parts", [{"sku": code, "part_type": code, "name": code, "is_universal": True} for code in types])

    # The two histories take turns, so that each finds the database and the machine as the other does.
    histories = {"named": history("a", True), "unnamed": history("b", False)}
    took = collections.Counter()
    for first in range(0, 100_000, 1000):
        for kind, sales in histories.items():
            start = time.monotonic()
            load("receipts", sales[first : first + 1000])
            took[kind] += time.monotonic() - start
    for kind, seconds in took.items():
        print(f"{seconds:8.3f} s  100,000 receipts, with the garages' vehicles {kind}")
    assert took["unnamed"] < 1.2 * took["named"]
    shop.check_counts()
