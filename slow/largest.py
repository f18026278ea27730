#!/usr/bin/env python3
"""Times a long history, and the largest requests that the limits allow.

Like the scripts in test/, it needs PROGRAM, PORT and an empty database in DATABASE_URL.
"""
import pathlib
import random
import sys
import time
from concurrent.futures import ThreadPoolExecutor

sys.path.insert(0, str(pathlib.Path(__file__).resolve().parent.parent / "test"))
import shop
from shop import load, receipt, timed

KITS = 500
rng = random.Random(1)
skus = [f"{role}{kit}.0" for kit in range(KITS) for role in shop.KIT]


def ordinary_history():
    with timed("a catalog of 40,000 parts"):
        shop.load_catalog(KITS)
    history = [each for number in range(200_000) for each in shop.repair(rng, number, KITS)]
    with timed(f"{len(history):,} receipts"):
        load("receipts", history)
    with timed("100 receipts, one at a time"):
        load("receipts", [receipt(f"live{n}", 200_000, skus[:3], customer=f"c{n}") for n in range(100)], 1)
    with timed("500 reminders"):
        for kit in range(KITS):
            given = shop.suggested([f"main{kit}.0"], vehicle="v0", customer="c1")
            assert sorted(given) == [f"bolt{kit}", f"fluid{kit}", f"seal{kit}"], given
    with timed("the report for all branches and all time"):
        shop.call("/forgotten?limit=1000")
    with timed("retyping the best-selling repair's parts"):
        load("parts", [{"sku": f"main0.{v}", "part_type": "main1", "name": "moved"} for v in range(shop.VEHICLES)])


def busy_account():
    sales = [
        receipt(f"g{n}", n * 15, rng.sample(skus[:200], 3), customer="garage", vehicle=f"v{rng.randrange(100)}")
        for n in range(100_000)
    ]
    with timed("100,000 receipts of one customer"):
        load("receipts", sales)
    with timed("100 reminders for them, each with three parts that they've bought"):
        for kit in list(range(2, 22)) * 5:
            given = shop.call(f"/reminders?sku=main{kit}.0&vehicle=v0&customer=garage")["reminders"]
            assert ["last_bought" in each["parts"][0] for each in given] == [True] * 3, given
    with timed("returning their first"):
        shop.give_back(sales[:1])
    with timed("returning 1,000 from all over their history"):
        shop.give_back(sales[1::100])
    with timed("retyping ten parts, which are on 14,000 of their receipts"):
        load("parts", [{"sku": sku, "part_type": "towel", "name": "moved"} for sku in skus[190:200]])


def busy_day():
    """The returned half shares no type with the rest, so each is compared with all of those."""
    sales = [receipt(f"d{n}", n / 10, skus[n % 2 : 20 : 2], customer="fleet") for n in range(6000)]
    with timed("6,000 receipts of one customer on one day"):
        load("receipts", sales)
    with timed("returning half of those"):
        shop.give_back(sales[::2])
    with timed("one receipt that replaces them all"):
        load("receipts", [receipt("swap", 1000, skus[:1], customer="fleet")])
    assert all(part["trip"] == 1 for part in shop.call("/job?receipt=swap")["parts"])


def many_misfits():
    parts = [{"sku": f"any{n}", "part_type": "seal2", "name": "x", "is_universal": True} for n in range(1000)]
    load("parts", parts)
    misfits = [{"sku": part["sku"], "vehicle": f"v{v}", "fits": False} for part in parts for v in range(20, 42)]
    with timed("1 MiB of vehicles that universal parts don't fit"):
        load("fitments", misfits, len(misfits))
    with timed("100 reminders that rule them all out"):
        for query in [{"vehicle": "v20"}, {}] * 50:
            assert shop.suggested(["main2.0"], **query) == []


def widest_requests():
    wide = [receipt(f"w{n}", n, rng.sample(skus, 50)) for n in range(570)]
    with timed("1 MiB of jobs with 50 types each"), ThreadPoolExecutor(41) as tills:
        loads = [tills.submit(load, "receipts", wide)]
        time.sleep(1)
        loads += [tills.submit(load, "receipts", [receipt(f"t{n}", n, skus[:1])]) for n in range(40)]
        time.sleep(1)
        with timed("a reminder while 40 tills wait for their turns"):
            shop.suggested(skus[4:5], vehicle="v0")
        assert not loads[0].done(), "the reminder had to wait for the load"
        for each in loads:
            each.result()
    with timed("returning all of those"):
        shop.give_back(wide)
    with timed("1 MiB of stock orders with 1,000 lines, each a job by itself"):
        load("receipts", [receipt(f"s{n}", n, rng.sample(skus, 1000), customer="stock") for n in range(29)])
    with timed("showing one of those jobs"):
        job = shop.call("/job?receipt=s0")
        assert job["receipts"] == ["s0"] and not job["is_repair"]
    with timed("a basket of 1,000 parts"):
        assert len(shop.suggested(skus[::2], vehicle="v0")) == 3
    with timed("1 MiB of part types"):
        load("part_types", [{"code": f"t{n}", "name": "x"} for n in range(35_000)], 35_000)


with shop.server():
    ordinary_history()
    widest_requests()
    busy_account()
    busy_day()
    many_misfits()
    with timed("recounting all of that"):
        shop.check_counts()
