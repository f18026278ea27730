#!/usr/bin/env python3
"""Forty managers ask for their reports at once, and neither the counter nor a till has to wait.

Like the scripts in test/, it needs PROGRAM, PORT and an empty database in DATABASE_URL.
"""
import pathlib
import sys

sys.path.insert(0, str(pathlib.Path(__file__).resolve().parent.parent / "test"))
import shop

with shop.server():
    shop.load_chain(300_000)
    shop.check_counter_during([f"/forgotten?branch=b{n}" for n in range(40)])
