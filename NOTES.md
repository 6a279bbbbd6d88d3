# Notes

## Open questions about the spec
None.

## Rules that must always hold
1. The contractor's own work never moves a store's baseline, up or down, not even by tipping other changes over the threshold.
2. A store earns no savings for a period in which any day has no reading, or has a null that hasn't been replaced. But no loss is hidden: the period counts any that its figures show, a withdrawn figure counts until all of its days are billed again or the case is refused, and adding a null never raises the fee, or any year's.
3. Small changes adjust the baseline only on days when they jointly pass the threshold, and on those days they all do, unless the store is closed.
4. The stores' savings, losses included, add up exactly to the chain's whole kilowatt-hours, and no store is a whole kilowatt-hour off its exact figure. In a yearly contract that holds for each year, and the years add up exactly to the term, in kilowatt-hours and money.
5. Once the top-up or recovery is paid, the contractor has had exactly the restated fee. Saving more never earns it less, for the term or for any year.
6. Nothing is counted twice. A day's electricity counts once however often its bill is reissued or rebilled, and repeating a store, a change or a reading never changes the fee, even with white space around an id. The order in which they're listed makes no difference.
7. Closing a store never raises its baseline.
8. A surplus kilowatt-hour covers at most one kilowatt-hour of shortfall, only in a later year, and never earns a second share.

## Other rules
These are the ones that neither SPEC.md nor README.md gives.

### Changes
- The threshold is a percentage of one store's agreed baseline for the whole term. A change's size is what it would add or remove if it lasted the whole term, with the term's weather. So a change doesn't drift across the threshold with the seasons, and a short one isn't small just for being short. Stores are never pooled.
- The small changes that count jointly are those in force at a store on the same day, with removals netted against additions. To pass is to exceed, so a tie doesn't.
- Passing is neither backdated nor permanent. Small changes adjust the baseline in full from the day they jointly pass, and stop if they later fall back.
- A change that began before the term counts from the term's first day. One that's wholly outside it is listed and ignored.
- A store's changes are listed by their first day, and then by id.

### Closures
- A closure has no threshold to pass, since a shut store is no saving. Even one for the contractor's works adjusts the baseline and, with `ease_for_closures`, eases the guarantee.
- While a store is closed, its other changes are set aside, except that they decide how high its standby load may be. A standby load that comes to zero on a day is accepted on that day, even if it has a part that follows the weather.

### Readings
- A reading of 0 kWh is a figure, so a dead meter has to be entered as missing.
- To mark days as missing is to add a null and leave the figures in. Deleting a figure, or overwriting it with null, can raise the fee, since the loss that only that figure showed goes with it.
- A further null for a rebilled bill, issued after the new figures, undoes the rebilling. The old figure then clashes with them, and the case is refused.

### The guarantee and the fee
- If the guarantee is missed, the contractor keeps its share of any savings. The fee can be negative, and more can be recovered than was paid.
- Missing readings never reduce a guarantee. When closures ease one, a store's missing periods count in both what's lost and the chain's baseline.
- A year that falls short uses all the carried surplus that it needs, even to cover a loss, and even if its cap would have waived the penalty. Shortfalls aren't carried, and surplus that's left when the term ends earns nothing.
- Only a year can have a cap. A year whose penalty is waived has still missed its guarantee.
- Spare kilowatt-hours from rounding go to the stores with the largest fractions, and ties go to the id that sorts first. They're shared out separately for the original and the restated savings, so a store with no changes can differ by 1 kWh between the two.
- The share and the shortfall penalty are each rounded to the cent, once for the term or else once for each year, with halves going up.

### Refusals
- A bad temperature is reported ahead of any other fault in the input, and NaN and Infinity count as bad temperatures. Any other text that isn't JSON is reported by its position alone.
- A fault in the years is reported ahead of any in a store.
- Of two ids that are a repeat, the refusal names the one that sorts second, as it was given.
- Two figures that count for the same day are refused even outside the term. The first such day is named.
