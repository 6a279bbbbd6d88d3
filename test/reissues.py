#!/usr/bin/env python3
"""Restates daily readings for 500 stores over three years, each reissued, withdrawn or rebilled."""
import json
import os
import random
import subprocess
import time
from datetime import date, timedelta

STORES, BASELINE = 500, 1000

rng = random.Random(1)
starts = [date(2024 + month // 12, month % 12 + 1, 1) for month in range(37)]
periods = [[str(a + timedelta(n)) for n in range((b - a).days)] for a, b in zip(starts, starts[1:])]
term = [day for period in periods for day in period]
first = [{day: rng.randrange(900, 1100) for day in term} for _ in range(STORES)]


def restate(name, reissue, others=()):
    """Gives each first figure a later version, and returns each store's whole kilowatt-hours."""
    stores = []
    for index, figures in enumerate(first):
        readings = [{"from": day, "to": day, "kwh": kwh} for day, kwh in figures.items()]
        readings += [{**each, "kwh": reissue(each["kwh"]), "issued": "2027-01-05"} for each in readings]
        readings += others
        rng.shuffle(readings)
        formula = {
            "kwh_per_day": BASELINE,
            "kwh_per_open_hour": 0,
            "open_hours": 12,
            "kwh_per_degree_day": 0,
            "base_celsius": 5,
        }
        stores.append({"id": f"{index:03}", "station": "town", "formula": formula, "readings": readings})

    fee = {"price_per_kwh": 0.24, "contractor_share_percent": 40, "guaranteed_kwh": 0, "shortfall_price_per_kwh": 0.12}
    case = {
        "contract": {
            "periods": [{"from": days[0], "to": days[-1]} for days in periods],
            "threshold_percent": 5,
            "fee": fee,
        },
        "fee_paid": 0,
        "weather": {"town": {day: 15 for day in term}},
        "stores": stores,
    }
    text = json.dumps(case).encode()
    began = time.monotonic()
    output = subprocess.check_output([os.environ["PROGRAM"], "--json"], input=text)
    print(f"{name}: {STORES} stores over {len(term)} days took {time.monotonic() - began:.1f} s")
    return [store["restated_kwh"] for store in json.loads(output)["stores"]]


# Some figures rise, and others fall.
assert restate("reissued", lambda kwh: 1950 - kwh) == [
    sum(BASELINE - (1950 - kwh) for kwh in figures.values()) for figures in first
]

# Nulls take away every period's saving, and leave its loss.
assert restate("withdrawn", lambda kwh: None) == [
    sum(min(sum(BASELINE - figures[day] for day in days), 0) for days in periods) for figures in first
]

# Each month's bill takes the place of its withdrawn days.
monthly = [{"from": days[0], "to": days[-1], "kwh": 990 * len(days), "issued": "2027-01-05"} for days in periods]
assert restate("merged", lambda kwh: None, monthly) == [10 * len(term)] * STORES

# Every day also starts a bill that's misdated to end in 9999, and withdrawn on a day of its own.
misdated = [{"from": day, "to": "9999-12-31", "kwh": 5000} for day in term]
misdated += [{**each, "kwh": None, "issued": each["from"]} for each in misdated]
misdated += [{"from": str(starts[-1]), "to": "9999-12-31", "kwh": 0, "issued": "2027-01-05"}]
assert restate("split", lambda kwh: kwh, misdated) == [
    sum(BASELINE - kwh for kwh in figures.values()) for figures in first
]
