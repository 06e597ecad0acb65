#!/usr/bin/env python3
"""Runs two of a large factory's seasons through the built program, and audits the reports."""
import json
import os
import random
import subprocess

GROWERS, DELIVERIES, BATCHES, CENTERS = 50_000, 1_000_000, 3000, 80
POOLS = ["fine", "standard", "coarse"]
rng = random.Random(1)

season = {
    "policy": {"retain_percent": 5, "draw_percent": 50, "recover_percent": 25},
    "pools": [{"id": pool, "advance_rate": 25, "reserve": 2_000_000} for pool in POOLS],
    "batches": [{"id": f"B{n}", "pool": POOLS[n % 3], "made_kg": 1600} for n in range(BATCHES)],
    "deliveries": [
        {"id": f"D{n}", "grower": f"G{n % GROWERS}", "center": f"C{n % CENTERS}",
         "date": "2026-03-04", "batch": f"B{rng.randrange(BATCHES)}", "kg": rng.randrange(400) / 10}
        for n in range(DELIVERIES)
    ],
    "sales": [
        {"id": f"S{n}", "buyer": f"U{n % 10}", "price": rng.randrange(100_000),
         "tea": {f"B{rng.randrange(BATCHES)}": 80 for _ in range(2)}}
        for n in range(10 * BATCHES)
    ],
    "costs": [{"id": f"K{n}", "amount": 300_001} for n in range(1000)],
}
changes = [
    [{"type": "buyer_default", "buyer": "U3", "paid": 1_000_000}],
    [{"type": "correct_center", "center": "C7", "factor": 0.95}],
    [{"type": "correct_delivery", "delivery": f"D{n}", "kg": 0} for n in range(20_000)],
]
payments = [{"grower": f"G{n}", "advance": 900, "final_share": 8000} for n in range(GROWERS)]
events = [{"type": "revision", "id": f"R{n}", "changes": each} for n, each in enumerate(changes)]
events += [
    {"type": "payments", "id": "P", "payments": payments},
    {"type": "close", "id": "2026"},
    {"type": "revision", "id": "R3",
     "changes": [{"type": "buyer_default", "buyer": "U3", "paid": 90_000_000}]},
    {"type": "close", "id": "late"},
]


def run(season, events):
    for name, value in [("season.json", season), ("events.json", events)]:
        with open(name, "w") as file:
            file.write(json.dumps(value))

    command = [os.environ["PROGRAM"], "season.json", "events.json", "--json"]
    return json.loads(subprocess.check_output(command))


def pools_after(report, revisions):
    pools = {row["pool"]: row for row in report["declared"]}
    for revision in revisions:
        pools.update({pool["after"]["pool"]: pool["after"] for pool in revision["pools"]})

    return pools


report = run(season, events)
*revisions, payment_run, close, _, late_close = report["events"]
opening, late = close["handover"], late_close["handover"]

# Following the money from the growers' side has to reach the buyers' total.
pools = pools_after(report, revisions)
to_growers = (
    sum(row["payout"] for row in report["payouts"])
    + sum(slip["adjustment"] for slip in payment_run["payslips"])
    + sum(opening["balances"].values())
)
kept = sum(pool["reserve_movement"] - pool["deficit"] for pool in pools.values())
spent = sum(cost["amount"] for cost in season["costs"])
received = 1_000_000 + sum(sale["price"] for sale in season["sales"] if sale["buyer"] != "U3")
assert to_growers + spent + kept == received, (to_growers, spent, kept, received)
assert min(slip["paid"] for slip in payment_run["payslips"]) == 900 + 6000
assert report["carried"] == {}

# The next season has the same records, and gets both handovers. The audit then covers both seasons.
reserves = sum(pool.pop("reserve") for pool in season["pools"])
second = run({**season, "brought_forward": opening}, [{"type": "bring_forward", "handover": late}])
pools = pools_after(second, second["events"])
to_growers = (
    sum(row["payout"] for row in report["payouts"] + second["payouts"])
    + sum(slip["adjustment"] for slip in payment_run["payslips"])
    + sum(second["carried"].values())
)
kept = sum(pool["closing_reserve"] - pool["deficit"] for pool in pools.values()) - reserves
received += 89_000_000 + sum(sale["price"] for sale in season["sales"])
assert to_growers + 2 * spent + kept == received, (to_growers, spent, kept, received)

# If that season is revised and then pays its final shares, the growers get just what they're due.
report = run(
    {**season, "brought_forward": opening}, events[:3] + [{"type": "final_shares", "id": "F1"}]
)
*revisions, share_run = report["events"]
pools = pools_after(report, revisions)
to_growers = (
    sum(row["advance"] for row in report["payouts"])
    + sum(slip["paid"] for slip in share_run["payslips"])
    + sum(report["carried"].values())
)
due = sum(pool["payouts"] for pool in pools.values()) + sum(opening["balances"].values())
assert to_growers == due, (to_growers, due)
assert [slip["grower"] for slip in share_run["payslips"]] == sorted(f"G{n}" for n in range(GROWERS))
