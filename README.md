# Refrigeration Savings Restated

A supermarket chain pays a contractor a share of the electricity that upgraded refrigeration saves
against an agreed *baseline*, which is what each store would have used without the upgrade. When
engineers later find added freezers, longer hours or closures, this library decides which changes
justify adjusting the baseline. It then works out each store's savings again, retests the chain-wide
guarantee, and returns the fee to recover or top up. Its arithmetic is exact, and it comes with a
small command.

This page uses a few words in a fixed sense:
- A *case* is all that goes in: the contract, the weather and the stores. A *statement* is the answer.
- The *term* is the whole time that's being settled. It's divided into *periods*, such as months.
- The *original* savings and fee are measured against the baseline as it was agreed.
- The *restated* ones are measured against that baseline once it's adjusted for the stores' changes.
  Both use the same readings.
- A *figure* is a meter reading that says how many kWh were used.
- A *null* is a reading with no kWh, which says that the use on its days isn't known.

[NOTES.md](NOTES.md) says how the threshold, closures and the guarantee are interpreted. Check those
against your contract.

## A first example
Build the command with `stet build`, which writes tmp/main. Then give it a case as JSON. This one has
a single store and a term of three days, and the chain added a freezer on the second:

```sh
tmp/main << 'END'
{
  "contract": {
    "periods": [{"from": "2026-06-01", "to": "2026-06-03"}],
    "threshold_percent": 5,
    "fee": {"price_per_kwh": 0.25, "contractor_share_percent": 40,
            "guaranteed_kwh": 700, "shortfall_price_per_kwh": 0.1}
  },
  "fee_paid": 50,
  "weather": {"Leeds": {"2026-06-01": 15, "2026-06-02": 15, "2026-06-03": 15}},
  "stores": [{
    "id": "Otley",
    "station": "Leeds",
    "formula": {"kwh_per_day": 660, "kwh_per_open_hour": 20, "open_hours": 12,
                "kwh_per_degree_day": 10, "base_celsius": 5},
    "readings": [{"from": "2026-06-01", "to": "2026-06-03", "kwh": 2400}],
    "changes": [{"id": "freezer", "from": "2026-06-02",
                 "what": {"type": "equipment", "made_by": "chain", "kwh_per_day": 100}}]
  }]
}
END
```

It prints this report:

```text
Refrigeration savings, 2026-06-01 to 2026-06-03

Savings in kWh  Original  Restated
Otley                600       800
Whole chain          600       800

Store  Change   From        To          Baseline kWh  Ruling
Otley  freezer  2026-06-02  2026-06-03           200  adjusted: passes the threshold alone

                  Original  Restated
Guarantee           missed       met
Shortfall in kWh       100         0
Share of savings     60.00     80.00
Less penalty         10.00      0.00
Fee                  50.00     80.00

Already paid: 50.00
Top up: the chain pays the contractor 30.00.
```

The agreed baseline is 1,000 kWh a day and the store used 2,400 in all, so the original savings are
600 kWh. That's 100 short of the guarantee. The freezer uses more than 5% of the baseline, so its 200
kWh are added, and the restated savings of 800 meet the guarantee. The contractor's fee is now 80.00,
and it has had 50.00, so the chain owes it 30.00.

## The command
The command reads a case from a file, or else from standard input:

    tmp/main examples/chain.json           # a report for people
    tmp/main --json < examples/chain.json  # the whole statement, with each period's exact amounts

That case has three stores and three months, and its report is
[examples/chain.txt](examples/chain.txt).

The command exits with 0 for a statement, 1 for a case that's refused, 2 for a bad option or a file
that can't be read, and 3 if the output couldn't be written. A closed pipe ends it quietly with 141.

## The library
Add it to a Stet project with `stet add THIS_FOLDER local/savings`, and then `import local/savings`.
[savings.stet](savings.stet) lists all that it offers.

`restate(case)` takes a `Case` and returns a `Statement`, or fails with a `Refusal` that names the
store and the problem. It reads and writes nothing.
[examples/demo.stet](examples/demo.stet) is a whole program that calls it.

A Statement has the outcome against the agreed baseline (`original`) and the restated one, the
`settlement`, and each store's whole kilowatt-hours, periods, and the ruling on each of its changes.
For a yearly contract it has the `years` too. A period's `lost_to_closures` is only in the library,
and not in the JSON.

## A case
The JSON has the same fields as the types, as in [examples/chain.json](examples/chain.json). Every
`from` and `to` is a date, and both are included.

| Field | What it holds |
|-|-|
| `contract.periods` | The measurement periods, in order and with no gaps. Together they're the term. |
| `contract.threshold_percent` | The part of a store's agreed baseline that changes have to exceed. |
| `contract.fee` | `price_per_kwh`, `contractor_share_percent`, `guaranteed_kwh` for the whole term, and `shortfall_price_per_kwh`. |
| `contract.yearly` | Optionally, the years to settle by. See below. |
| `fee_paid` | What the contractor has had for this term, less anything that it has paid back. |
| `weather` | For each station, the mean temperature in °C on every day of the term. |
| `stores` | Each has an `id`, a weather `station`, a `formula`, `readings` and any `changes`. |

A **formula** gives a day's agreed baseline:

    kwh_per_day + kwh_per_open_hour × open_hours + kwh_per_degree_day × max(mean − base_celsius, 0)

A **reading** is the `kwh` used `from` one day `to` another, within one period. Leave a missing one
out, or give it no `kwh`, or a `kwh` of null. A null makes its period missing even where a figure
covers its days. That isn't refused, so take the null out once the figure arrives, unless that
[replaces it](#reissued-readings). Readings outside the term earn nothing.

A period with a missing reading earns no savings, and the report lists it. It does count the loss that
its figures already show. That's the whole period's baseline less every figure that arrived, if it's
negative, worked out separately for the original and the restated baseline. With a baseline of 3,000
kWh and readings of 2,100, nothing and 2,150.5, the savings are -1,250.5. Nothing is estimated, so a
figure that's withheld still takes its own part of a loss with it.

A **change** has an `id`, a `from`, a `to` unless it's permanent, and `what` it was:

| `type` | Its other fields |
|-|-|
| `equipment` | `made_by`, which is `chain` or `contractor`, `kwh_per_day` and optionally `kwh_per_degree_day`. A removal is negative. |
| `hours` | `extra_per_day`, which is negative for shorter hours, and adds to any other change of hours. |
| `closure` | Optionally `kwh_per_day` and `kwh_per_degree_day`, for all that the closed store would have used. That *standby load* is its baseline, and is zero if they're left out. |

**A change that passes the threshold alone carries no small ones with it.** Only small changes count
jointly, so more load can mean a lower baseline. Against a threshold of 50 kWh a day, changes of 45
and 50 add 95, but 45 and 51 add only 51.

On each day of the term, a closure's standby load has to be zero, or no more than the restated
baseline that the store would have had if it were open. That counts its other changes by the usual
rules, so neither the contractor's work nor a change below the threshold is in it. Otherwise the case
is refused, with the store and the first such day. **A wrong load below this limit can't be
noticed,** so check each one. Hours on a closed day aren't checked.

The chain's savings are its stores' exact total, rounded down to a whole kWh, so rounding never meets a
guarantee that was missed. The **fee** is the contractor's share of those savings at `price_per_kwh`,
less a penalty of `shortfall_price_per_kwh` for each kWh by which they miss the guarantee.

Energy takes up to four decimal places, prices take six, and the rest take two. The guarantee is whole.

A case is refused if it has an unknown field, a repeated id, a day with no weather, figures or
closures that overlap, a figure that crosses the edge of a period, hours outside 0 to 24, a negative
baseline, a standby load over its limit, or numbers too large for exact arithmetic (about 9 trillion
kWh). So is one with a temperature outside -90 to 60 °C, which catches the placeholders that weather
files use for a gap. A bad temperature is named by its station and date, as in
`"weather.Leeds.2026-06-02": must be -90 to 60`. A null may cross the edge of a period, and makes
every period that it touches missing.

Two ids that differ only in white space at either end, including tabs and no-break spaces, are a
repeated id. That goes for stores, and for one store's changes. An id with such space and no twin is
sorted and printed as given. **Other look-alikes aren't noticed,** such as ids that differ in capitals,
accents or zero-width characters, so each of those counts.

## Reissued readings
Suppliers reissue bills, and you can leave every version in. Give a reading an `issued` date, which
may be inside or outside the term:

    {"from": "2026-07-01", "to": "2026-07-31", "kwh": 21000},
    {"from": "2026-07-01", "to": "2026-07-31", "kwh": 25000, "issued": "2026-09-14"}

July counts as 25,000 kWh. A reading is replaced when its store has another with the same `from`, the
same `to` and a later `issued`, whether that's higher or lower, and outside the term too. One with no
`issued`, or an `issued` of null, is earlier than any that has one. The report and the JSON don't list
what was replaced, and a reading belongs to the year of its `from` and `to`, whenever it was issued.

- If two tie for the latest, neither replaces the other, so two figures are refused as overlapping. A
  tie between readings that a later figure replaces does no harm.
- Readings with different dates don't replace each other, even if they overlap, unless one is withdrawn
  and rebilled. A figure that counts is still refused if it crosses the edge of a period.
- A figure replaces an earlier null, so its period can earn savings again.
- **A null that's issued later makes its period missing, but hides no loss.** The last figure before
  it is *withdrawn*: it earns nothing, but still counts towards the period's loss, since marking days
  as missing must never raise the fee. If it crosses the edge of a period the case is refused, and so
  it is if it ties with or overlaps another figure that counts, as in `two readings cover 2026-06-01`.
- **A withdrawn bill is *rebilled* once all of its days are covered by figures issued on the day of its
  latest null or later.** That includes any of its days that are outside the term. The new figures'
  dates may split it, or reach beyond it. All of its own versions, nulls included, are then replaced
  and count for nothing, even if they tie or cross the edge of a period. The new figures follow the
  usual rules, and if one is withdrawn in turn, the old bill stays rebilled. A bill that's only partly
  covered overlaps them, and is refused. A null that withdraws no figure still marks its days.
- A withdrawn figure that's wholly outside the term counts for nothing, and clashes with nothing.

Apart from that, a replaced reading counts for nothing.

## Settling year by year
Give the contract a `yearly`. This one is from [examples/yearly.json](examples/yearly.json), whose
years are three days long to keep it short:

    "yearly": {
      "years": [
        {"from": "2026-06-01", "to": "2026-06-03", "guaranteed_kwh": 600, "fee_paid": 70},
        {"from": "2026-06-04", "to": "2026-06-06", "guaranteed_kwh": 900, "fee_paid": 144,
         "price_per_kwh": 0.3, "penalty_cap": 15}
      ],
      "carry_surplus": true,
      "ease_for_closures": true
    }

A year is any run of whole periods. It may have its own `price_per_kwh` and
`shortfall_price_per_kwh`, and a `penalty_cap`. The case is refused unless the years fill the term in
order, and their guarantees and payments add up to the term's. Both switches default to false.

Each year is worked out in order, with original and restated kept apart:
1. Its savings are rounded and shared among the stores as if it were a term. The threshold is still
   measured over the whole term.
2. With `ease_for_closures`, its restated guarantee is cut by the fraction of the chain's agreed
   baseline that closed days lose, and rounded up. Each loses its agreed baseline less its standby
   load, or nothing if that's negative.
3. With `carry_surplus`, savings above that guarantee are kept to cover later years' shortfalls.
4. Its share is on its own savings alone. Any penalty above its cap is waived, and it settles against
   its own `fee_paid`.

In the example, the first year leaves a surplus of 100 kWh. In the second, a closure loses 900 kWh of
a baseline of 3,000, so [the report](examples/yearly.txt) has:

    2026-06-04 to 2026-06-06  Original  Restated
    Savings in kWh               1,200       300
    Guarantee in kWh               900       630
    Surplus used in kWh              0       100
    Surplus left in kWh            400         0
    Guarantee                      met    missed
    Shortfall in kWh                 0       230
    Share of savings            144.00     36.00
    Less penalty                  0.00     15.00
    Fee                         144.00     21.00
    Penalty waived                0.00      8.00
    Already paid                          144.00
    Balance                              -123.00

The term's amounts, and each store's whole kilowatt-hours, are the sums of the years'. So a store is
within 1 kWh of its exact savings for each year, but can be further off for the term. The term meets
its guarantee only if every year does, and one payment settles them all.

`--json` ends with `years`, each with its `from`, `to`, `original`, `restated`, `fee_paid`,
`settlement` and `stores`. A year's outcomes add `guaranteed_kwh` (as eased), `surplus_used_kwh`,
`surplus_left_kwh` and `penalty_waived`.

## Limits
- A figure and a null with the same dates and the same `issued` leave their period missing. So a bill
  that's withdrawn, and billed again for the same dates on that same day, earns nothing.
- An `issued` that's mistyped or left out can't be noticed, and nor can Fahrenheit up to 60.
- A shut store has to be entered as a closure, not as zero hours, and its closed days still need
  readings.
- A small removal is a change of its own, even where it undoes part of a large addition.
- The time that a store takes grows with its days times its changes, so hundreds of changes at every
  store of a large chain are slow.

## What's proved, and what's tested
Stet's prover checks the statements below for every input, each time that `stet prove` is run. They're
proved of `restate`, for every case that gets a statement, and one that compares two cases holds when
both get one.

### How a statement is worked out
- The readings that count are just those that [Reissued readings](#reissued-readings) describes. In a
  store with no `issued`, that's all of them. The rules on days and periods below are about these.
- Every store is listed exactly once, in order of id, with its own results. The periods fill the
  term, and no day has two figures. No two stores share an id, and nor do two of a store's changes,
  even once the white space at either end is taken off.
- A period's baselines are the sums of its days', from the store's own formula, changes and weather
  station. On a day when it's closed, the restated baseline is its standby load. Otherwise the
  chain's large changes adjust it, and the small ones either all do, if they jointly pass the
  threshold, or none does.
- A case is refused if any day of the term has overlapping closures, impossible hours at an open
  store, a negative baseline, or a standby load over its limit.
- A period is called missing exactly when one of its days has no reading, or has a null one. The
  first such day is named. A period's savings are its baseline less the sum of its figures, except
  that a missing period's are never above zero. No figure crosses the edge of a period. A store's
  savings are the sum of its periods'.
- The stores' whole kilowatt-hours, losses included, add up exactly to the chain's. With no years,
  that's their exact total rounded down, and each store's is less than 1 kWh from its exact savings.
- With no years, the guarantee is met exactly when the chain's savings reach it. The fee is the share
  less the penalty, each to the nearest cent, and saving more never earns less.
- Paying the settlement leaves the contractor with exactly the restated fee.

The baseline is proved against [src/rules.stet](src/rules.stet), which puts this page's and NOTES.md's
reading of the contract into arithmetic and calls none of the code.
[src/reissues_rules.stet](src/reissues_rules.stet) does the same for reissues. No proof says that
either is the right reading.

These are also proved of every yearly case that gets a statement:
- Each period is in exactly one year, and the years' guarantees and payments add up to the term's.
- The stores add up exactly to each year's whole kilowatt-hours, which is their exact total for its
  periods, rounded down. Each store's is less than 1 kWh from its exact savings for the year.
- Each year's easing, surplus, shortfall, share, capped penalty and settlement are as steps 2 to 4
  above say.
- The years add up exactly to the term's savings, shortfall, share, penalty, fee and settlement, and
  to each store's kilowatt-hours. The term meets its guarantee exactly when every year does.

### The laws
The laws say what must never move the money. Here *the money* means the chain's savings, the fee, the
settlement and each year's outcome. You can read the laws without their proofs, which are in
src/proofs/. These are in [src/laws.stet](src/laws.stet):
- `contractors_work_never_moves_the_fee`: Adding, removing or altering the contractor's equipment
  changes never moves the money. Nor does it move a baseline, which is
  `contractors_work_never_moves_the_baseline` in [src/baseline.stet](src/baseline.stet). Hours and
  closures are always the chain's changes, even if they're for the contractor's works.
- `only_the_chains_changes_move_the_fee`: If the chain made no changes, the restated fee is the
  original one, and so is each year's.
- `closing_a_store_never_raises_its_baseline`: Adding closures to a store never raises its baseline for
  any period. This one is stated of `restate_store`, which `restate` calls for each store.
- `order_of_stores_never_moves_the_fee` and `order_of_readings_and_changes_never_moves_the_fee`: The
  order of the stores, readings and changes never moves the money.
- `repeated_readings_never_move_the_fee`: Repeating readings never moves the money.
- `earlier_versions_never_move_the_fee`: Deleting every version of a bill that has a later figure for
  the same dates never moves the money.
- `a_bill_is_counted_once`: However often a bill is reissued for the same dates, at most one of its
  figures counts. Its latest version always counts, unless that's the null of a rebilled bill.
- `a_loss_counts_until_it_is_billed_again`: Of all the figures that are listed for a period, withdrawn
  or not, its savings are charged with just those that have a day which no later figure covers. So a
  withdrawn figure's loss counts until all of its days are billed again.
- `missing_readings_earn_nothing`: A store's savings for a period are never above zero if the period
  has a null that's neither replaced nor rebilled.
- `marking_days_missing_never_raises_the_fee`: Adding nulls, whenever they were issued, never raises
  the original or the restated fee, or any year's. But a null can get a refused case accepted, by
  withdrawing a figure that's been billed again or is outside the term.

These are about yearly contracts, and are in [src/year_laws.stet](src/year_laws.stet):
- `stores_add_up_to_the_term`: The stores' kilowatt-hours for the term add up to the chain's, though
  each is a sum over the years.
- `one_payment_settles_every_year`: The term's top-up or recovery is the net of the years'.
- `surplus_is_used_once_and_only_later`: Up to any year, no more shortfall is covered than the years
  before it saved over their guarantees.
- `surplus_earns_no_second_share`: Carrying surplus changes no year's share.
- `saving_more_never_lowers_a_fee`: If only the readings change, and no year saves less, then no year's
  fee falls, and nor does the term's.

### What's only tested
The proofs start at a `Case` and stop at a `Statement`, and they'd allow any case to be refused. So the
rest is only tested:
- It's only tested that a valid case gets a statement, that nothing panics, and what a refusal says,
  including which day or id it names. So it's only tested that rebilled bills, and withdrawn ones
  outside the term, don't get a case refused.
- The list of rulings on each change is only tested, with its order, dates and amounts.
- It's only tested which stores get the spare kilowatt-hours, and that the input's order changes
  nothing else in a statement.
- The command is only tested. That includes reading JSON, the report, the JSON that it prints and its
  exit codes.

`stet test --scripts` runs the tests. They compare generated chains with plain models, and run 1,000
stores over ten years, which takes about 2 seconds, checking 25 of them against separate arithmetic.
They then settle that chain year by year, which takes about as long. Daily readings for 500 stores over
three years, each reissued, withdrawn or rebilled, take about a second.

The input's ranges, and the reasons for refusal above, are checked on every call.
