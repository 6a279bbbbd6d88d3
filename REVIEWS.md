# Reviews

## 2027-01-07, at 080a0db
**No bug was found.** The gaps below look deliberate, but could hurt a user, so they're for the owner.

### What was tried
- 6,000 generated cases through the built command, against a new model in exact fractions. They mixed
  reissues, nulls, ties, changes at the threshold, closures, years, surplus and caps, in shuffled
  order. Both refused the same 2,689. The other 3,311 agreed in every field of the JSON, and in the
  report's shortfalls, shares, penalties, fees and balances.
- Odd input: bad `issued` values, repeated and misspelled keys, huge and tiny numbers, the years 0000
  and 9999, no stores, control characters in ids, and input that was cut short, doubled or not UTF-8.
  Also a linked file, a full disk, and the command's own output as its input. Nothing panicked.
- The library from another project, by test/package.sh.
- Size. Daily readings, each reissued once, took 0.6 s for 500 stores over three years, and 3 s for
  1,000 over ten. 500,000 versions of one bill took 0.1 s. Two unlikely cases over ten years were
  slower: 20 s for 1,000 stores with a change every week, and 5 s for 100 stores with one-day periods
  that were all null.

### For the owner to decide
Each example is one store with a baseline of 1,000 kWh a day, and the periods 1–3 and 4–6 July 2026.
The second reads 2,000 kWh. The share is 40% of 0.25 a kWh, the guarantee is 500 kWh, and a shortfall
costs 0.10 a kWh. To *withdraw* a bill is to add a null with the same dates and a later `issued`.

1. **Should a withdrawn figure still cost the contractor?** (NOTES.md's question 1.) Bill 1–3 July at
   250,000 by mistake, and withdraw it. The fee is -24,650.00. The ticket says that a replaced reading
   counts for nothing, which would give 100.00. Two withdrawn bills that overlap are refused too, with
   "two readings cover 2026-07-15" for 10–20 and 15–25 July, though both are outside the term.
2. **Should a withdrawn figure's loss vanish when it clashes?** Bill 1–3 July at 5,000 and withdraw it,
   and the fee is -150.00, with the guarantee missed. Then list those two rows twice, or add a reading
   of 1,700 for 2 July, which is itself over that day's baseline. Either way the fee rises to 100.00
   and the guarantee is met. The report lists the period as missing, but not that a figure was dropped.
3. **Should a bill that's cancelled and billed again earn savings?** Bill 1–3 July at 2,500 and withdraw
   it. Bill 2,400 again on the day of the null, or later as two bills, for 1 and 2–3 July. The null
   isn't replaced, so the period is listed as missing, and the fee is 100.00 rather than 160.00.
4. **Should a null that crosses the edge of a period be refused?** The ticket says so of any reading,
   as README.md did, but a test has it accepted. With 2,500 for 1–3 July, a null for 3–4 July makes both
   periods missing, and the fee falls from 150.00 to -50.00. So does withdrawing a bill that was
   misdated 1–4 July, even once the right one has come.
5. **Should anything warn of a correction that's ignored?** Beside 2,500 with an `issued`, a correction
   to 5,000 that's typed without one counts for nothing. The fee stays at 150.00 rather than -150.00.
6. **Should anything warn of wrong data that raises the fee?** README.md and NOTES.md name these:
   - Leaving out a bill of 5,000 raises the fee from -150.00 to 100.00.
   - Reissuing it as 0 kWh, as a supplier might to cancel it, raises the fee to 400.00.
   - With 2,500 for 1–3 July, typing 400 for a closed day's standby load of 40 raises the fee from
     54.00 to 90.00.

The owner has already settled one more, which works as README.md warns: with a threshold of 5% and
2,500 for 1–3 July, changes of 45 and 50 kWh a day give a fee of 207.00, but 45 and 51 give 180.60.

## 2027-01-07, at a3cb46e
A second review of the same code, which looked where the first didn't. **No bug was found.**

### What was tried
- About 110 ways to spell the input: exponents, quoted numbers, timestamps, escaped and repeated keys,
  a `type` that comes last or twice, nulls for lists, a byte-order mark, UTF-16 and deep nesting. Each
  was read as its plain meaning or refused.
- 10,000 generated cases, many with several figures near the limits of their types. Nothing panicked.
  In the 6,313 that got a statement, every cell of the report matched the JSON, and each store's
  rulings added up to the change in its baseline.
- 3,000 cases with no `issued`, against a build from before reissues (2bc5cf6). The reports, JSON,
  refusals and exit codes were identical.
- 20,001 shuffled stores that tied at half a kWh, saved and then lost. The spare ones went by id.
- From another project, a Case and a Statement written as JSON and read back. The Case is unchanged.
  The Statement differs, as the JSON leaves out `lost_to_closures`, but it prints the same JSON.
- Size. 50,000 stores took 2 s. 1,000 stores over ten years took under 1 s with a station each, or
  with a settlement every week. Time grows with a store's days times its changes, so that chain took
  14 s with a closure every Sunday, and 30 s with longer hours every Saturday too. With a change on
  every day it took 96 s, but that's 3.65 million changes, so it isn't counted as a bug.

### For the owner to decide
These follow the six above, and use the same store, with 2,500 kWh for 1–3 July. Its fee is 150.00.

7. **Should ids that look the same be refused?** List the store twice, as `"A"` and `"A "`, or as "Café"
   with its accent encoded in each of the two ways. Its savings count twice, and the fee is 300.00.
8. **Should a store with no opening hours count as closed?** Make its baseline 760 a day and 20 for each
   of 12 hours. Shut it for 4–6 July, with a reading of 0. As a closure, the fee is 50.00. As -12 hours,
   it keeps a baseline of 760 a day, and the fee is 278.00.
9. **Should a small removal undo part of a large addition?** The threshold is 5%. Add 60 kWh a day from
   1 July, and remove 45 of it from 4 July. The fee is 186.00, as if nothing had been removed. Enter the
   same facts as 60 until 3 July and then 15, and it's 168.00.
10. **Should a closed day need a reading?** Close the store for good on 3 July, with a last bill of 1,500
    for 1–2 July. Both periods are listed as missing, and the fee is -50.00 with the guarantee missed.
    Adding a reading of 0 for 3 July makes it 50.00.
11. **Should a later year's weather change an earlier year's fee?** Make each period a year with half the
    guarantee, and add 10 kWh a degree day for the first alone. With a base of 5 °C, and 15 °C in the
    first year and 5 °C in the second, the first year's fee is 50.00. Make 6 July 6 °C, and the change
    passes the threshold, so it's 80.00. That follows from measuring over the whole term, as agreed.
12. **Should anything warn of these slips, which raise the fee?**
    - An `issued` of 2062 for 2026 beats every real correction. A reissue at 5,000 is ignored, and the
      fee stays at 150.00 rather than -150.00.
    - Fahrenheit is accepted up to 60. With 950 a day and 10 a degree day above 5 °C, giving 50 for
      10 °C raises the fee to 390.00.
