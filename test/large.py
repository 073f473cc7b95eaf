#!/usr/bin/env python3
"""Settles a large generated book with the built program, $PROGRAM, and checks its totals and slips.

An argument sets the number of collectors, who have 200 households each.
"""
import collections
import decimal
import json
import os
import random
import subprocess
import sys

collector_count = int(sys.argv[1]) if len(sys.argv) > 1 else 50
rng = random.Random(1)
months = [f"{year}-{month:02}" for year in (2025, 2026) for month in range(1, 13)]
collectors = [f"collector {n}" for n in range(collector_count)]
buildings, redraws, covers, payments = [], [], [], []


def day_in(month):
    return f"{month}-{rng.randint(1, 28):02}"


def add_household(name, collector):
    fee = rng.choice([50, 75, 90, 120])
    months_at_once = rng.choice([1, 1, 3, 12])
    for month in months[::months_at_once]:
        if rng.random() < 0.9:
            payments.append({"receipt": f"r{len(payments)}", "household": name, "on": day_in(month),
                             "rupees": fee * months_at_once, "collected_by": collector})
    return {"name": name, "fees": [{"from": months[0], "rupees": fee}]}


for collector in collectors:
    route = [f"{collector} building {n}" for n in range(20)]
    for name in route:
        households = [add_household(f"{name} flat {n}", collector) for n in range(10)]
        buildings.append({"name": name, "first_collector": collector, "households": households})

    on = day_in(rng.choice(months))
    handovers = [{"building": name, "to": rng.choice(collectors), "on": on}
                 for name in rng.sample(route, rng.randint(1, 12))]
    redraws.append({"name": f"redraw of {collector}", "handovers": handovers})
    for month in months:
        covers.append({"substitute": rng.choice(collectors), "buildings": route,
                       "from": f"{month}-10", "through": f"{month}-12"})

with open("book.json", "w") as file:
    json.dump({"rules": {"substitute_percent": 80, "floor_percents": [90, 80, 70]},
               "collectors": collectors, "buildings": buildings, "redraws": redraws,
               "covers": covers, "payments": payments}, file)

command = [os.environ["PROGRAM"], "book.json", "--on", "2026-12-31"]
assert b"\nPayments\n" in subprocess.check_output(command + ["--details"])
settlement = json.loads(subprocess.check_output(command + ["--json"]), parse_float=decimal.Decimal)

# After the transfers, each collector holds what they earned, to within a rupee.
cash, earned = collections.Counter(), collections.Counter()
for payment in payments:
    cash[payment["collected_by"]] += payment["rupees"]
for transfer in settlement["transfers"]:
    cash[transfer["from"]] -= transfer["rupees"]
    cash[transfer["to"]] += transfer["rupees"]
for household in settlement["households"]:
    for receipt in household["receipts"]:
        for month in receipt["months"]:
            for share in month["shares"]:
                earned[share["collector"]] += share["rupees"]
for award in settlement["compensation"]:
    for line in award["lines"] if award["is_due"] else []:
        earned[line["standing"]["collector"]] += line["from_collectors"]

assert settlement["compensation"] and 0 < len(settlement["transfers"]) < collector_count
for collector in collectors:
    assert abs(cash[collector] - earned[collector]) < 1, collector

# The slips come to the same balances, and their rounds ask for all the arrears.
command += ["--slips", "--since", "2026-06-15"]
assert subprocess.check_output(command + ["--details"]).count(b"Slip for ") == collector_count
slips = json.loads(subprocess.check_output(command + ["--json"]), parse_float=decimal.Decimal)
assert len(slips) == collector_count
for slip, account in zip(slips, settlement["accounts"]):
    column = slip["with_collectors"]
    assert column.pop("balance") == account["balance"] == sum(column.values()), slip["collector"]

assert sum(stop["arrears"] for slip in slips for stop in slip["round"]) == sum(
    month["rupees"] for household in settlement["households"] for month in household["arrears"])
