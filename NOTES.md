# Notes

## Open questions about the spec
None.

## Rules that must always hold
1. The contractor's own work never moves a store's baseline, not even by tipping other changes over the threshold.
2. A store earns no savings for a period in which any day has no reading, or has one that's marked missing and hasn't been replaced. It does count any loss that the period's figures show, and marking days as missing never raises the fee, or any year's.
3. Small changes adjust the baseline only on days when they jointly pass the threshold, and on those days they all do, unless the store is closed.
4. The stores' savings, losses included, add up exactly to the chain's whole kilowatt-hours, and no store is a whole kilowatt-hour off its exact figure. In a yearly contract that holds for each year, and the years add up exactly to the term, in kilowatt-hours and money.
5. Once the top-up or recovery is paid, the contractor has had exactly the restated fee. Saving more never earns it less, for the term or for any year.
6. Nothing is counted twice, and the order in which stores, readings and changes are listed makes no difference.
7. Closing a store never raises its baseline.
8. A surplus kilowatt-hour covers at most one kilowatt-hour of shortfall, only in a later year, and never earns a second share.
9. However often a bill is reissued or rebilled, its electricity is counted once, and no day's is counted twice.
10. In a case with no `issued`, no reading is replaced.
11. A withdrawn figure's loss counts until all of its days are billed again, or else the case is refused.
12. Repeating a store, a change or a reading never changes the fee, even with white space around an id.

## Other rules
- The threshold is a percentage of one store's agreed baseline for the whole term. A change's size is what it would add or remove if it lasted the whole term, with the term's weather. So a change doesn't drift across the threshold with the seasons, and a short one isn't small just for being short. Stores are never pooled.
- Only small changes count jointly: those in force at a store on the same day, with removals netted against additions. To pass is to exceed, so a tie doesn't.
- Passing is neither backdated nor permanent. Small changes adjust the baseline in full from the day they jointly pass, and stop if they later fall back.
- The contractor's work doesn't raise the baseline either, since that would pay it for load that it added itself.
- A closed store's baseline is the standby load that the engineers give, or nothing if they give none. A closure always adjusts the baseline, even one for the contractor's works, since a shut store is no saving. With `ease_for_closures`, it always eases the guarantee too. Hours and closures are always the chain's changes.
- A reading of 0 kWh is a reading, so a dead meter has to be entered as missing.
- To mark days as missing is to add a null and leave the figures in. Deleting a figure, or overwriting it with null, can raise the fee, since the loss that only that figure showed goes with it.
- Days that have both a figure and a null aren't refused. Their period is missing and the report lists it, even if the null is only a placeholder that was left in, unless the null has been replaced.
- A reading is replaced when its store has another with the same `from`, the same `to` and a later `issued`, inside or outside the term. One with no `issued` is earlier than any that has one. Readings that tie for the latest, or overlap with other dates, don't replace each other.
- A later figure replaces a null, so its period can earn savings again.
- A later null alone doesn't cancel a figure's loss. A bill's last figure is *withdrawn* if a null replaces it, and then still counts towards its period's loss. So it's still refused if it crosses the edge of a period, or ties with or overlaps another figure that counts. Any other replaced reading counts for nothing.
- A withdrawn bill is *rebilled* once every one of its days, even outside the term, is covered by figures issued on the day of its latest null or later, whatever has become of those since. All of its versions, nulls included, are then replaced and count for nothing. A null that withdraws no figure is never rebilled.
- A further null for a rebilled bill, issued after the new figures, undoes the rebilling. The old figure then clashes with them, and the case is refused.
- A withdrawn figure that's wholly outside the term counts for nothing, and clashes with nothing.
- Missing readings never reduce a guarantee. Closures do only with `ease_for_closures`, and only a year's restated one, by the fraction of the chain's agreed baseline for that year that its closed days lose. The result is rounded up.
- A closed day loses its agreed baseline less its standby load, or nothing if that's negative, so one day never offsets another. A store's missing periods count in both what's lost and the chain's baseline.
- A year is any run of whole periods. The years have to fill the term in order, and their guarantees and payments have to add up to the term's. A fault in them is reported ahead of any in a store.
- With `carry_surplus`, savings above a year's guarantee, as eased, are kept for later years. A year that falls short uses all the surplus that it needs, even to cover a loss, and even if its cap would have waived the penalty. Shortfalls aren't carried, and surplus that's left when the term ends earns nothing.
- A yearly contract meets its guarantee only if every year does, and its settlement nets the years' into one payment.
- If the guarantee is missed, the contractor keeps its share of any savings, and pays the contract's shortfall price for each kWh short. The fee can be negative, and more can be recovered than was paid. Only a year can have a cap. Its penalty above that is waived, but its guarantee is still missed.
- The chain's whole kilowatt-hours are rounded down from the exact total, once for the term or else once for each year, so rounding never meets a guarantee that was missed.
- Spare kilowatt-hours from rounding go to the stores with the largest fractions, and ties go to the id that sorts first. They're shared out separately for the original and the restated savings, so a store with no changes can differ by 1 kWh between the two.
- The share and the shortfall penalty are each rounded to the cent, once for the term or else once for each year, with halves going up.
- A change that began before the term counts from the term's first day. One that's wholly outside it is listed and ignored.
- While a store is closed, its other changes are set aside, except that they decide how high its standby load may be. A standby load that comes to zero on a day is accepted on that day, even if it has a part that follows the weather.
- Two stores' ids, or two of one store's changes', are a repeat if they differ only in Unicode white space at either end. The refusal names the one that sorts second, as it was given.
- A store's changes are listed by their first day, and then by id.
- Missing weather is refused rather than treated as a missing reading, because the threshold needs the whole term's.
- Two figures that count for the same day are refused even outside the term. The first such day is named.
- Temperatures outside -90 to 60 °C are refused, which catches the placeholders that weather files use for a gap.
- A bad temperature is reported ahead of any other fault in the input, and NaN and Infinity count as bad temperatures. Any other text that isn't JSON is reported by its position alone.
