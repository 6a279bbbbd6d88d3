# Refrigeration Savings Restated

A supermarket chain pays a contractor a share of the electricity that upgraded refrigeration saves
against an agreed baseline. When engineers later find added freezers, longer hours or closures, this
library decides which changes justify an adjustment, restates each store's savings, retests the
chain-wide guarantee, and returns the fee to recover or top up. Its arithmetic is exact.

[NOTES.md](NOTES.md) says how the threshold, closures and the guarantee are interpreted. Check those
against your contract.

## The command
Build it with `stet build`, which writes tmp/main, and then:

    tmp/main examples/chain.json           # a report for people
    tmp/main --json < examples/chain.json  # the whole statement, with each period's exact figures

The first prints [examples/chain.txt](examples/chain.txt), which ends:

    Already paid: 3,763.78
    Recover: the contractor pays the chain 1,713.17.

It exits with 0 for a statement, 1 for a case that's refused, 2 for a bad option or a file that
can't be read, and 3 if the output couldn't be written. A closed pipe ends it quietly with 141.

## The library
Add it to a Stet project with `stet add THIS_FOLDER local/savings`, and then `import local/savings`.
[savings.stet](savings.stet) lists all that it offers.

`restate(case)` takes a `Case` and returns a `Statement`, or fails with a `Refusal` that names the
store and the problem. It reads and writes nothing.
[examples/demo.stet](examples/demo.stet) is a whole program that calls it.

A Statement has the outcome against the agreed baseline (`original`) and the restated one, the
`settlement`, and each store's whole kilowatt-hours, periods, and the ruling on each of its changes.
For a yearly contract it has the `years` too. A period's `lost_to_closures` is only in the library,
and not in the JSON.

## A case
The JSON has the same fields as the types, as in [examples/chain.json](examples/chain.json). Every
`from` and `to` is a date, and both are included.

| Field | What it holds |
|-|-|
| `contract.periods` | The measurement periods, in order and with no gaps. Together they're the term. |
| `contract.threshold_percent` | The part of a store's agreed baseline that changes have to exceed. |
| `contract.fee` | `price_per_kwh`, `contractor_share_percent`, `guaranteed_kwh` for the whole term, and `shortfall_price_per_kwh`. |
| `contract.yearly` | Optionally, the years to settle by. See below. |
| `fee_paid` | What the contractor has had for this term, less anything that it has paid back. |
| `weather` | For each station, the mean temperature in °C on every day of the term. |
| `stores` | Each has an `id`, a weather `station`, a `formula`, `readings` and any `changes`. |

A **formula** gives a day's agreed baseline:

    kwh_per_day + kwh_per_open_hour × open_hours + kwh_per_degree_day × max(mean − base_celsius, 0)

A **reading** is the `kwh` used `from` one day `to` another, within one period. Leave a missing one
out, or give it no `kwh`, or a `kwh` of null. A null makes its period missing even where a figure
covers its days. That isn't refused, so take the null out once the figure arrives, unless that
[replaces it](#reissued-readings). Readings outside the term earn nothing.

A period with a missing reading earns no savings, but counts the loss that its figures already show.
That's the whole period's baseline less every figure that arrived, if it's negative, worked out
separately for the original and the restated baseline. With a baseline of 3,000 kWh and readings of
2,100, nothing and 2,150.5, the savings are -1,250.5. Nothing is estimated, so a figure that's
withheld still takes its own part of a loss with it.

A **change** has an `id`, a `from`, a `to` unless it's permanent, and `what` it was:

| `type` | Its other fields |
|-|-|
| `equipment` | `made_by`, which is `chain` or `contractor`, `kwh_per_day` and optionally `kwh_per_degree_day`. A removal is negative. |
| `hours` | `extra_per_day`, which is negative for shorter hours, and adds to any other change of hours. |
| `closure` | Optionally `kwh_per_day` and `kwh_per_degree_day`, for all that the closed store would have used. That *standby load* is its baseline, and is zero if they're left out. |

**A change that passes the threshold alone carries no small ones with it.** Only small changes count
jointly, so more load can mean a lower baseline. Against a threshold of 50 kWh a day, changes of 45
and 50 add 95, but 45 and 51 add only 51.

On each day of the term, a closure's standby load has to be zero, or no more than the restated
baseline that the store would have had if it were open. That counts its other changes by the usual
rules, so neither the contractor's work nor a change below the threshold is in it. Otherwise the case
is refused, with the store and the first such day. **A wrong figure below this limit can't be
noticed,** so check each one. Hours on a closed day aren't checked.

Energy takes up to four decimal places, prices six, and the rest two. The guarantee is whole.

A case is refused if it has an unknown field, a repeated id, a day with no weather, figures or
closures that overlap, a figure that crosses the edge of a period, hours outside 0 to 24, a negative
baseline, a standby load over its limit, or figures too large for exact arithmetic (about 9 trillion
kWh). So is one with a temperature outside -90 to 60 °C, which catches the placeholders that weather
files use for a gap. A bad temperature is named by its station and date, as in
`"weather.Leeds.2026-06-02": must be -90 to 60`. A null may cross the edge of a period, and makes
every period that it touches missing.

Two ids that differ only in white space at either end, including tabs and no-break spaces, are a
repeated id. That goes for stores, and for one store's changes. An id with such space and no twin is
sorted and printed as given. **Other look-alikes aren't noticed,** such as ids that differ in capitals,
accents or zero-width characters, so each of those counts.

## Reissued readings
Suppliers reissue bills, and you can leave every version in. Give a reading an `issued` date, which
may be inside or outside the term:

    {"from": "2026-07-01", "to": "2026-07-31", "kwh": 21000},
    {"from": "2026-07-01", "to": "2026-07-31", "kwh": 25000, "issued": "2026-09-14"}

July counts as 25,000 kWh. A reading is replaced when its store has another with the same `from`, the
same `to` and a later `issued`, whether that's higher or lower, and outside the term too. One with no
`issued`, or an `issued` of null, is earlier than any that has one. The report and the JSON don't list
what was replaced, and a reading belongs to the year of its `from` and `to`, whenever it was issued.

- If two tie for the latest, neither replaces the other, so two figures are refused as overlapping. A
  tie between readings that a later figure replaces does no harm.
- Readings with different dates don't replace each other, even if they overlap, unless one is withdrawn
  and rebilled. A figure that counts is still refused if it crosses the edge of a period.
- A figure replaces an earlier null, so its period can earn savings again.
- **A null that's issued later makes its period missing, but hides no loss.** The last figure before
  it is *withdrawn*: it earns nothing, but still counts towards the period's loss, since marking days
  as missing must never raise the fee. If it crosses the edge of a period the case is refused, and so
  it is if it ties with or overlaps another figure that counts, as in `two readings cover 2026-06-01`.
- **A withdrawn bill is *rebilled* once all of its days are covered by figures issued on the day of its
  latest null or later.** That includes any of its days that are outside the term. The new figures'
  dates may split it, or reach beyond it. All of its own versions, nulls included, are then replaced
  and count for nothing, even if they tie or cross the edge of a period.
  The new figures follow the usual rules, and if one is withdrawn in turn, the old bill stays rebilled.
  A bill that's only partly covered overlaps them, and is refused. A null that withdraws no figure
  still marks its days.
- A withdrawn figure that's wholly outside the term counts for nothing, and clashes with nothing.

Apart from that, a replaced reading counts for nothing.

## Settling year by year
Give the contract a `yearly`. This one is from [examples/yearly.json](examples/yearly.json), whose
years are three days long to keep it short:

    "yearly": {
      "years": [
        {"from": "2026-06-01", "to": "2026-06-03", "guaranteed_kwh": 600, "fee_paid": 70},
        {"from": "2026-06-04", "to": "2026-06-06", "guaranteed_kwh": 900, "fee_paid": 144,
         "price_per_kwh": 0.3, "penalty_cap": 15}
      ],
      "carry_surplus": true,
      "ease_for_closures": true
    }

A year is any run of whole periods. It may have its own `price_per_kwh` and
`shortfall_price_per_kwh`, and a `penalty_cap`. The case is refused unless the years fill the term in
order, and their guarantees and payments add up to the term's. Both switches default to false.

Each year is worked out in order, with original and restated kept apart:
1. Its savings are rounded and shared among the stores as if it were a term. The threshold is still
   measured over the whole term.
2. With `ease_for_closures`, its restated guarantee is cut by the fraction of the chain's agreed
   baseline that closed days lose, and rounded up. Each loses its agreed baseline less its standby
   load, or nothing if that's negative.
3. With `carry_surplus`, savings above that guarantee are kept to cover later years' shortfalls.
4. Its share is on its own savings alone. Any penalty above its cap is waived, and it settles against
   its own `fee_paid`.

In the example, the first year leaves a surplus of 100 kWh. In the second, a closure loses 900 kWh of
a baseline of 3,000, so [the report](examples/yearly.txt) has:

    2026-06-04 to 2026-06-06  Original  Restated
    Savings in kWh               1,200       300
    Guarantee in kWh               900       630
    Surplus used in kWh              0       100
    Surplus left in kWh            400         0
    Guarantee                      met    missed
    Shortfall in kWh                 0       230
    Share of savings            144.00     36.00
    Less penalty                  0.00     15.00
    Fee                         144.00     21.00
    Penalty waived                0.00      8.00
    Already paid                          144.00
    Balance                              -123.00

The term's figures, and each store's whole kilowatt-hours, are the sums of the years'. So a store is
within 1 kWh of its exact savings for each year, but can be further off for the term. The term meets
its guarantee only if every year does, and one payment settles them all.

`--json` ends with `years`, each with its `from`, `to`, `original`, `restated`, `fee_paid`,
`settlement` and `stores`. A year's outcomes add `guaranteed_kwh` (as eased), `surplus_used_kwh`,
`surplus_left_kwh` and `penalty_waived`.

## Limits
- A figure and a null with the same dates and the same `issued` leave their period missing. So a bill
  that's withdrawn, and billed again for the same dates on that same day, earns nothing.
- An `issued` that's mistyped or left out can't be noticed, and nor can Fahrenheit up to 60.
- A shut store has to be entered as a closure, not as zero hours, and its closed days still need
  readings.
- A small removal is a change of its own, even where it undoes part of a large addition.

## What's proved, and what's tested
These are proved of `restate`, for every case that gets a statement. A rule that compares two cases
holds when both get one. A *figure* is a reading with a `kwh`, and a *null* is one without.
- The readings that count are just those that [Reissued readings](#reissued-readings) describes. In a
  store with no `issued`, that's all of them. The rules on days and periods below are about these.
- Every store is listed exactly once, in order of id, with its own results. The periods fill the
  term, and no day has two figures. No two stores share an id, and nor do two of a store's changes,
  even once the white space at either end is taken off.
- A period's baselines are the sums of its days', from the store's own formula, changes and weather
  station. On a day when it's closed, the restated baseline is its standby load. Otherwise the
  chain's large changes adjust it, and the small ones either all do, if they jointly pass the
  threshold, or none does.
- A case is refused if any day of the term has overlapping closures, impossible hours at an open
  store, a negative baseline, or a standby load over its limit.
- A period is called missing exactly when one of its days has no reading, or has a null one. The
  first such day is named. A period's savings are its baseline less the sum of its figures, except
  that a missing period's are never above zero. No figure crosses the edge of a period. A store's
  savings are the sum of its periods'.
- The stores' whole kilowatt-hours, losses included, add up exactly to the chain's. With no years,
  that's their exact total rounded down, and each store's is less than 1 kWh from its exact savings.
- With no years, the guarantee is met exactly when the chain's savings reach it. The fee is the share
  less the penalty, each to the nearest cent, and saving more never earns less.
- Paying the settlement leaves the contractor with exactly the restated fee.
- Adding closures to a store never raises its baseline for any period. This one is stated of
  `restate_store`, which `restate` calls for each store.
- However often a bill is reissued for the same dates, at most one of its figures counts. Its latest
  version always counts, unless that's the null of a rebilled bill. Deleting every version that has a
  later figure for the same dates never moves the chain's savings, the fee, the settlement or a year's
  outcome.
- Of all the figures that are listed for a period, withdrawn or not, its savings are charged with just
  those that have a day which no later figure covers. So a withdrawn figure's loss counts until all of
  its days are billed again.
- Repeating readings never moves the chain's savings, the fee, the settlement or a year's outcome.
- Adding nulls, whenever they were issued, never raises the original or the restated fee, or any
  year's. But a null can get a refused case accepted, by withdrawing a figure that's been billed again
  or is outside the term.
- Adding, removing or altering the contractor's equipment changes never moves a baseline, the chain's
  savings, the fee, the settlement or a year's outcome. Hours and closures are always the chain's
  changes, even if they're for the contractor's works. If the chain made no changes, the restated fee
  is the original one, and so is each year's.
- The order of the stores, readings and changes never moves the chain's savings, the fee, the
  settlement or a year's outcome.

The baseline is proved against [src/rules.stet](src/rules.stet), which puts this page's and NOTES.md's
reading of the contract into arithmetic and calls none of the code.
[src/reissues_rules.stet](src/reissues_rules.stet)
does the same for reissues. No proof says that either is the right reading. The last seven points are
in [src/laws.stet](src/laws.stet).

Also proved, for every yearly case that gets a statement:
- Each period is in exactly one year, and the years' guarantees and payments add up to the term's.
- The stores add up exactly to each year's whole kilowatt-hours, which is their exact total for its
  periods, rounded down. Each store's is less than 1 kWh from its exact savings for the year.
- Each year's easing, surplus, shortfall, share, capped penalty and settlement are as steps 2 to 4
  above say.
- The years add up exactly to the term's savings, shortfall, share, penalty, fee and settlement, and
  to each store's kilowatt-hours. The term meets its guarantee exactly when every year does.
- Up to any year, no more shortfall is covered than the years before it saved over their guarantees.
  Carrying surplus changes no year's share.
- If only the readings change, and no year saves less, then no year's fee falls, and nor does the
  term's.

The last two are in [src/year_laws.stet](src/year_laws.stet).

The proofs start at a `Case` and stop at a `Statement`, and they'd allow any case to be refused. So
these are only tested:
- That a valid case gets a statement, that nothing panics, and what a refusal says, including which
  day or id it names. So it's only tested that rebilled bills, and withdrawn ones outside the term,
  don't get a case refused.
- The list of rulings on each change, with its order, dates and amounts.
- Which stores get the spare kilowatt-hours, and that the input's order changes nothing else in a
  statement.
- The command: reading JSON, the report, the JSON that it prints and its exit codes.

The tests compare generated chains with a plain model, and run 1,000 stores over ten years, which
takes about 2 seconds, checking 25 of them against separate arithmetic. They then settle that chain
year by year, which takes about as long. Daily readings for 500 stores over three years, each reissued,
withdrawn or rebilled, take about a second.

Checked at run time: the input's ranges, and the reasons for refusal above.
