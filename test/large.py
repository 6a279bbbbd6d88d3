#!/usr/bin/env python3
"""Restates a national chain over ten years, and checks it with separate exact arithmetic."""
import json
import os
import random
import subprocess
import time
from datetime import date, timedelta
from decimal import Decimal
from fractions import Fraction
from math import ceil, floor

STORES, CHANGES_EACH, STATIONS, THRESHOLD_PERCENT = 1000, 12, 20, 5
CHECK_EVERY = 40  # Python is too slow to redo every store.

rng = random.Random(1)
starts = [date(2016 + month // 12, month % 12 + 1, 1) for month in range(121)]
periods = [[a + timedelta(n) for n in range((b - a).days)] for a, b in zip(starts, starts[1:])]
term = [day for period in periods for day in period]


def number(low, high, places):
    return Decimal(rng.randint(low * 10**places, high * 10**places)).scaleb(-places)


def make_change(index):
    start = rng.choice(term)
    change = {"id": str(index), "from": start}
    if index == 0:
        what = {"type": "closure", "kwh_per_day": number(0, 90, 4)}
    elif index <= 3:
        what = {"type": "hours", "extra_per_day": number(-3, 3, 2)}
    else:
        what = {
            "type": "equipment",
            "made_by": rng.choice(["chain", "chain", "contractor"]),
            "kwh_per_day": number(-50, 80, 4),
            "kwh_per_degree_day": number(-1, 2, 4),
        }
    if index % 3 == 0:
        change["to"] = start + timedelta(rng.randrange(400))
    return {**change, "what": what}


def make_readings(days):
    whole = {"from": days[0], "to": days[-1], "kwh": number(24000, 32000, 4)}
    late = {**whole, "from": days[1]}
    null = {"from": days[14], "to": days[14], "kwh": None}
    return rng.choices([[whole], [], [late], [whole, null]], weights=[94, 2, 2, 2])[0]


def make_store(index):
    return {
        "id": f"{index:04}",
        "station": str(index % STATIONS),
        "formula": {
            "kwh_per_day": number(600, 900, 4),
            "kwh_per_open_hour": number(5, 15, 4),
            "open_hours": number(10, 15, 2),
            "kwh_per_degree_day": number(10, 20, 4),
            "base_celsius": number(0, 10, 2),
        },
        "readings": [reading for days in periods for reading in make_readings(days)],
        "changes": [make_change(index) for index in range(CHANGES_EACH)],
    }


def lost_to_closure(store, days):
    formula, closure = store["formula"], store["changes"][0]
    fixed = formula["kwh_per_day"] + formula["kwh_per_open_hour"] * formula["open_hours"]
    lost = 0
    for day in days:
        if closure["from"] <= day <= closure["to"]:
            degrees = max(weather[store["station"]][str(day)] - formula["base_celsius"], 0)
            lost += max(fixed + formula["kwh_per_degree_day"] * degrees - closure["what"]["kwh_per_day"], 0)
    return lost


def expected_savings(store):
    formula = store["formula"]
    degrees = {day: max(weather[store["station"]][str(day)] - formula["base_celsius"], 0) for day in term}

    def effect(what, day):
        hours = what.get("extra_per_day", what.get("open_hours", 0))
        return (
            what.get("kwh_per_day", 0)
            + hours * formula["kwh_per_open_hour"]
            + what.get("kwh_per_degree_day", 0) * degrees[day]
        )

    limit = sum(effect(formula, day) for day in term) * THRESHOLD_PERCENT / 100
    chains = [c for c in store["changes"] if c["what"].get("made_by") != "contractor"]
    size = {c["id"]: sum(effect(c["what"], day) for day in term) for c in chains}

    def baseline(day):
        counted = [c for c in chains if c["from"] <= day <= c.get("to", day)]
        for change in counted:
            if change["what"]["type"] == "closure":
                return effect(change["what"], day)
        small = [c for c in counted if abs(size[c["id"]]) <= limit]
        if abs(sum(size[c["id"]] for c in small)) <= limit:
            counted = [c for c in counted if c not in small]
        return effect(formula, day) + sum(effect(c["what"], day) for c in counted)

    def saved(days):
        readings = [r for r in store["readings"] if days[0] <= r["from"] <= days[-1]]
        shown = sum(map(baseline, days)) - sum(r["kwh"] or 0 for r in readings)
        is_whole = [(r["from"], r["to"]) for r in readings] == [(days[0], days[-1])]
        return shown if is_whole else min(shown, 0)

    return sum(map(saved, periods))


weather = {str(n): {str(day): number(-5, 28, 2) for day in term} for n in range(STATIONS)}
stores = [make_store(index) for index in range(STORES)]
case = {
    "contract": {
        "periods": [{"from": days[0], "to": days[-1]} for days in periods],
        "threshold_percent": THRESHOLD_PERCENT,
        "fee": {
            "price_per_kwh": 0.24,
            "contractor_share_percent": 40,
            "guaranteed_kwh": 500_000_000,
            "shortfall_price_per_kwh": 0.12,
        },
    },
    "fee_paid": 50_000_000,
    "weather": weather,
    "stores": stores,
}


def restate(name):
    with open(name, "w") as file:
        json.dump(case, file, default=lambda value: float(value) if isinstance(value, Decimal) else str(value))

    began = time.monotonic()
    output = subprocess.check_output([os.environ["PROGRAM"], "--json", name])
    print(f"{name}: {STORES} stores over {len(term)} days took {time.monotonic() - began:.1f} s")
    return json.loads(output, parse_float=Decimal)


statement = restate("large.json")
exact = [store["exact"]["savings"]["restated"] for store in statement["stores"]]
whole = [store["restated_kwh"] for store in statement["stores"]]
assert len(whole) == STORES and min(whole) < 0 < max(whole)
assert sum(whole) == statement["restated"]["savings_kwh"] == floor(sum(exact))
for index in range(0, STORES, CHECK_EVERY):
    assert exact[index] == expected_savings(stores[index]), stores[index]["id"]

report = subprocess.check_output([os.environ["PROGRAM"], "large.json"], text=True)
assert f"{sum(whole):,}" in report

# The same chain, settled year by year.
GUARANTEE_EACH = 50_000_000
case["contract"]["yearly"] = {
    "years": [
        {"from": date(year, 1, 1), "to": date(year, 12, 31), "guaranteed_kwh": GUARANTEE_EACH, "fee_paid": 5_000_000}
        for year in range(2016, 2026)
    ],
    "carry_surplus": True,
    "ease_for_closures": True,
}
yearly = restate("yearly.json")
years = yearly["years"]
assert len(years) == 10
assert [store["exact"] for store in yearly["stores"]] == [store["exact"] for store in statement["stores"]]
for at, year in enumerate(years):
    months = slice(12 * at, 12 * at + 12)
    results = [store["exact"]["periods"][months] for store in statement["stores"]]
    exact = [sum(period["savings"]["restated"] for period in result) for result in results]
    whole = [store["restated_kwh"] for store in year["stores"]]
    assert sum(whole) == year["restated"]["savings_kwh"] == floor(sum(exact))
    assert all(abs(kwh - figure) < 1 for kwh, figure in zip(whole, exact))

    days = [day for period in periods[months] for day in period]
    baseline = Fraction(sum(period["agreed_baseline"] for result in results for period in result))
    lost = Fraction(sum(lost_to_closure(store, days) for store in stores))
    assert year["restated"]["guaranteed_kwh"] == ceil(GUARANTEE_EACH * (1 - lost / baseline)) < GUARANTEE_EACH

for field in ["savings_kwh", "shortfall_kwh", "share", "penalty", "fee"]:
    assert yearly["restated"][field] == sum(year["restated"][field] for year in years)
