#!/usr/bin/env python3
"""Restates daily readings for 500 stores over three years, each reissued once."""
import json
import os
import random
import subprocess
import time
from datetime import date, timedelta

STORES, BASELINE = 500, 1000

rng = random.Random(1)
starts = [date(2024 + month // 12, month % 12 + 1, 1) for month in range(37)]
periods = [[str(a + timedelta(n)) for n in range((b - a).days)] for a, b in zip(starts, starts[1:])]
term = [day for period in periods for day in period]
first = [{day: rng.randrange(900, 1100) for day in term} for _ in range(STORES)]


def restate(name, reissue):
    """Gives each first figure a later version, and returns each store's whole kilowatt-hours."""
    stores = []
    for index, figures in enumerate(first):
        readings = [{"from": day, "to": day, "kwh": kwh} for day, kwh in figures.items()]
        readings += [{**each, "kwh": reissue(each["kwh"]), "issued": "2027-01-05"} for each in readings]
        rng.shuffle(readings)
        formula = {
            "kwh_per_day": BASELINE,
            "kwh_per_open_hour": 0,
            "open_hours": 12,
            "kwh_per_degree_day": 0,
            "base_celsius": 5,
        }
        stores.append({"id": f"{index:03}", "station": "town", "formula": formula, "readings": readings})

    fee = {"price_per_kwh": 0.24, "contractor_share_percent": 40, "guaranteed_kwh": 0, "shortfall_price_per_kwh": 0.12}
    case = {
        "contract": {
            "periods": [{"from": days[0], "to": days[-1]} for days in periods],
            "threshold_percent": 5,
            "fee": fee,
        },
        "fee_paid": 0,
        "weather": {"town": {day: 15 for day in term}},
        "stores": stores,
    }
    text = json.dumps(case).encode()
    began = time.monotonic()
    output = subprocess.check_output([os.environ["PROGRAM"], "--json"], input=text)
    print(f"{name}: {STORES} stores over {len(term)} days took {time.monotonic() - began:.1f} s")
    return [store["restated_kwh"] for store in json.loads(output)["stores"]]


# Some figures rise, and others fall.
assert restate("reissued", lambda kwh: 1950 - kwh) == [
    sum(BASELINE - (1950 - kwh) for kwh in figures.values()) for figures in first
]

# Nulls take away every period's saving, and leave its loss.
assert restate("withdrawn", lambda kwh: None) == [
    sum(min(sum(BASELINE - figures[day] for day in days), 0) for days in periods) for figures in first
]
