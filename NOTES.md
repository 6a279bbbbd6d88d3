# Notes

## Open questions about the spec
1. **Does "marking days as missing" include taking their figures away?** The program takes it to mean adding a null and leaving the figures in, which never raises the fee. Deleting a figure, or overwriting it with null, still can: the loss that only that figure showed goes with it, since nothing is estimated. That matters if the contractor supplies the readings.

## Rules that must always hold
1. The contractor's own work never moves a store's baseline, not even by tipping other changes over the threshold.
2. A store earns no savings for a period in which any day has no reading, or has one that's marked missing. It does count any loss that the period's figures show, and marking days as missing never raises the fee.
3. Small changes adjust the baseline only on days when they jointly pass the threshold, and on those days they all do, unless the store is closed.
4. The stores' savings, losses included, add up exactly to the chain's whole kilowatt-hours, and no store is a whole kilowatt-hour off its exact figure.
5. Once the top-up or recovery is paid, the contractor has had exactly the restated fee. Saving more never earns it less.
6. Nothing is counted twice, and the order in which stores, readings and changes are listed makes no difference.
7. Closing a store never raises its baseline.

## Other rules
- The threshold is a percentage of one store's agreed baseline for the whole term. A change's size is what it would add or remove if it lasted the whole term, with the term's weather. So a change doesn't drift across the threshold with the seasons, and a short one isn't small just for being short. Stores are never pooled.
- Only small changes count jointly: those in force at a store on the same day, with removals netted against additions. To pass is to exceed, so a tie doesn't.
- Passing is neither backdated nor permanent. Small changes adjust the baseline in full from the day they jointly pass, and stop if they later fall back.
- The contractor's work doesn't raise the baseline either, since that would pay it for load that it added itself.
- A closed store's baseline is the standby load that the engineers give, or nothing if they give none. A closure always adjusts the baseline, even one for the contractor's works, since a shut store is no saving. Hours and closures are always the chain's changes.
- A reading of 0 kWh is a reading, so a dead meter has to be entered as missing.
- Days that have both a figure and a null aren't refused. Their period is missing and the report lists it, even if the null is only a placeholder that was left in.
- The guarantee isn't reduced for closures or missing readings.
- If the guarantee is missed, the contractor keeps its share of any savings, and pays the contract's shortfall price for each kWh short. There's no cap, so the fee can be negative, and more can be recovered than was paid.
- The chain's whole kilowatt-hours are rounded down, once, from the exact total, so rounding never meets a guarantee that was missed.
- Spare kilowatt-hours from rounding go to the stores with the largest fractions, and ties go to the id that sorts first. They're shared out separately for the original and the restated savings, so a store with no changes can differ by 1 kWh between the two.
- The share and the shortfall penalty are each rounded once to the cent, with halves going up.
- A change that began before the term counts from the term's first day. One that's wholly outside it is listed and ignored.
- While a store is closed, its other changes are set aside, except that they decide how high its standby load may be. A standby load that comes to zero on a day is accepted on that day, even if it has a part that follows the weather.
- A store's changes are listed by their first day, and then by id.
- Missing weather is refused rather than treated as a missing reading, because the threshold needs the whole term's.
- Two readings with figures for the same day are refused even outside the term.
- Temperatures outside -90 to 60 °C are refused, which catches the placeholders that weather files use for a gap.
- A bad temperature is reported ahead of any other fault in the input, and NaN and Infinity count as bad temperatures. Any other text that isn't JSON is reported by its position alone.
