#!/usr/bin/env python3
"""Changes the type of a part that's on 450,000 of 1.3 million receipts, and changes it back.

Like the scripts in test/, it needs PROGRAM, PORT and an empty database in DATABASE_URL.
"""
import pathlib
import sys
import time

sys.path.insert(0, str(pathlib.Path(__file__).resolve().parent.parent / "test"))
import shop
from shop import timed


def answers():
    asked = [f"/job?receipt=r{n}" for n in range(0, 1_000_000, 997)]
    asked += [f"/reminders?sku=main{kit}.0&vehicle=v0" for kit in range(500)]
    return [shop.call(path) for path in asked + ["/forgotten?limit=1000"]]


def retype(part_type):
    part = {"sku": "TOWEL", "part_type": part_type, "name": "Towels", "is_universal": True}
    start = time.monotonic()
    with timed(f"making the towel a {part_type}"):
        assert shop.call("/parts", {"parts": [part]}) == {"saved": 1}
    took = time.monotonic() - start
    shop.check_counts()
    return took


with shop.server():
    start = time.monotonic()
    shop.load_chain(1_000_000)
    loading = time.monotonic() - start
    as_loaded = answers()
    assert retype("seal0") < loading / 2
    assert answers() != as_loaded
    assert retype("towel") < loading / 2
    assert answers() == as_loaded
