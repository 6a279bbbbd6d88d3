# Refrigeration Savings Restated

A supermarket chain pays a contractor a share of the electricity that upgraded refrigeration saves
against an agreed baseline. When engineers later find added freezers, longer hours or closures, this
library decides which changes justify an adjustment, restates each store's savings, retests the
chain-wide guarantee, and returns the fee to recover or top up. Its arithmetic is exact.

[NOTES.md](NOTES.md) says how the threshold, closures and the guarantee are interpreted. Check those
against your contract.

## The command
Build it with `stet build`, which writes tmp/main, and then:

    tmp/main examples/chain.json           # a report for people
    tmp/main --json < examples/chain.json  # the whole statement, with each period's exact figures

The first prints [examples/chain.txt](examples/chain.txt), which ends:

    Already paid: 3,763.78
    Recover: the contractor pays the chain 1,713.17.

It exits with 0 for a statement, 1 for a case that's refused, 2 for a bad option or a file that
can't be read, and 3 if the output couldn't be written.

## The library
`restate(case)` in src/restatement.stet takes a `Case` and returns a `Statement`, or fails with a
`Refusal` that names the store and the problem. It reads and writes nothing.
[examples/demo.stet](examples/demo.stet) is a whole program that calls it.

A Statement has the outcome against the agreed baseline (`original`) and the restated one, the
`settlement`, and each store's whole kilowatt-hours, periods, and the ruling on each of its changes.

## A case
The JSON has the same fields as the types, as in [examples/chain.json](examples/chain.json). Every
`from` and `to` is a date, and both are included.

| Field | What it holds |
|-|-|
| `contract.periods` | The measurement periods, in order and with no gaps. Together they're the term. |
| `contract.threshold_percent` | The part of a store's agreed baseline that changes have to exceed. |
| `contract.fee` | `price_per_kwh`, `contractor_share_percent`, `guaranteed_kwh` for the whole term, and `shortfall_price_per_kwh`. |
| `fee_paid` | What the contractor has had for this term, less anything that it has paid back. |
| `weather` | For each station, the mean temperature in °C on every day of the term. |
| `stores` | Each has an `id`, a weather `station`, a `formula`, `readings` and any `changes`. |

A **formula** gives a day's agreed baseline:

    kwh_per_day + kwh_per_open_hour × open_hours + kwh_per_degree_day × max(mean − base_celsius, 0)

A **reading** is the `kwh` used `from` one day `to` another, within one period. Leave a missing one
out, or give it a `kwh` of null. Readings outside the term earn nothing.

A **change** has an `id`, a `from`, a `to` unless it's permanent, and `what` it was:

| `type` | Its other fields |
|-|-|
| `equipment` | `made_by`, which is `chain` or `contractor`, `kwh_per_day` and optionally `kwh_per_degree_day`. A removal is negative. |
| `hours` | `extra_per_day`, which is negative for shorter hours, and adds to any other change of hours. |
| `closure` | Optionally `kwh_per_day` and `kwh_per_degree_day`, for all that the closed store would have used. |

Energy takes up to four decimal places, prices six, and the rest two. The guarantee is whole.

A case is refused if it has an unknown field, a repeated id, a day with no weather, readings or
closures that overlap, a reading that crosses the edge of a period, hours outside 0 to 24, a negative
baseline, or figures too large for exact arithmetic (about 9 trillion kWh).

## What's proved, and what's tested
Proved, for every case that gets a statement:
- The stores' whole kilowatt-hours, losses included, add up exactly to the chain's, which is their
  exact total rounded down. Each store's is less than 1 kWh from its exact savings.
- A period earns exactly nothing unless each of its days has a reading. A period that's reported as
  metered earns its reported baseline less its reported use, and a store's savings are the sum of
  its periods'.
- The guarantee is met exactly when the chain's savings reach it. The fee is the share less the
  penalty, each to the nearest cent, and saving more never earns less. Paying the settlement leaves
  the contractor with exactly the restated fee.

Proved, for one day's baseline:
- It's the same with all of the contractor's changes struck out.
- While the store is open, large changes adjust it, and the small ones either all do, if they jointly
  pass the threshold, or none does.

Only tested: the load that a formula or a change comes to, degree days, closures, adding up days and
readings into periods, that a fully read period isn't called missing, which stores get the spare
kilowatt-hours, the list of rulings, that order doesn't matter, which cases are refused, that nothing
panics, and the command's JSON and report. The tests compare generated chains with a plain model, and
run 1,000 stores over ten years, which takes about 2 seconds, checking 25 of them against separate
arithmetic.

Checked at run time: the input's ranges, and the reasons for refusal above.
