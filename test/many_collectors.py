#!/usr/bin/env python3
"""Times the built program, $PROGRAM, on slips for very many collectors.

They all owe or are owed on the day of the last settlement, and are square by the next. So the
settlement is quick, and slips would take dozens of times as long if they looked for that first day's
transfers, or went through the book once for each collector.
"""
import json
import os
import resource
import subprocess

pairs = [(f"earner {n}", f"taker {n}") for n in range(25_000)]
with open("book.json", "w") as file:
    json.dump({
        "collectors": [name for pair in pairs for name in pair],
        "buildings": [{"name": earner, "first_collector": earner, "households": [
            {"name": earner, "fees": [{"from": "2026-01", "rupees": 100}]}]} for earner, _ in pairs],
        "payments": [{"receipt": taker, "household": earner, "on": "2026-01-05", "rupees": 1200,
                      "collected_by": taker} for earner, taker in pairs],
        "past_transfers": [{"from": taker, "to": earner, "on": "2026-12-05", "rupees": 1200}
                           for earner, taker in pairs],
    }, file)


def seconds_for(*options):
    before = resource.getrusage(resource.RUSAGE_CHILDREN).ru_utime
    subprocess.check_output([os.environ["PROGRAM"], "book.json", "--on", "2026-12-31", *options])
    return resource.getrusage(resource.RUSAGE_CHILDREN).ru_utime - before


# The aim is about 3, and the rest is room for a busy machine.
ratios = [seconds_for("--slips", "--since", "2026-11-30") / seconds_for() for _ in range(3)]
print(ratios)
assert min(ratios) < 4.5
