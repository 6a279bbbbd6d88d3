# Notes

## Open questions about the spec
SPEC.md is a short brief. Each question is followed by what the program does today.

1. **What is the threshold measured against?** It's a percentage of one store's agreed baseline for the whole term. A change's size is what it would add or remove if it lasted the whole term, with the term's weather. So a change doesn't drift across the threshold with the seasons, and a short one isn't small just for being short. Stores are never pooled.
2. **Which changes count "jointly"?** The small ones in force at a store on the same day, with removals netted against additions. A change that passes the threshold alone adjusts the baseline alone, and doesn't carry small ones with it. To pass is to exceed: a tie doesn't. So more load can mean a lower baseline: against a threshold of 50 kWh a day, changes of 45 and 50 add 95, but 45 and 51 add only 51. The alternative is to count every change once their total passes.
3. **Is passing backdated, or permanent?** Neither. Small changes adjust the baseline in full from the day they jointly pass, and stop if they later fall back.
4. **May the contractor's work raise the baseline?** No. The spec only forbids lowering it, but raising it would pay the contractor for load that it added itself.
5. **What would a closed store have used?** The standby load that the engineers give with the closure, or nothing if they give none. A closure always adjusts the baseline, even one for the contractor's works, since a shut store is no saving. Hours and closures are always the chain's changes. A standby load above the open store's restated baseline is refused.
6. **Does a period with a missing reading count a loss?** Yes, the one that its figures already show: the whole period's baseline, less every figure that arrived, if that's negative. A reading of 0 kWh is a reading, so a dead meter has to be entered as missing.
7. **Is the guarantee reduced for closures or missing readings?** No, it stays as agreed.
8. **What does missing the guarantee cost?** The contractor keeps its share of any savings, and pays the contract's shortfall price for each kWh short. There's no cap, so the fee can be negative, and more can be recovered than was paid.
9. **Which way do the chain's whole kilowatt-hours round?** Down, once, from the exact total, so rounding never meets a guarantee that was missed.
10. **What if the same days have both a figure and a null reading?** The period has a missing reading, so it earns nothing, and the report lists it. That's right for an outage within a month's total, but wrong for a placeholder left in after the figure arrived. The alternative is to refuse such a case.

## Rules that must always hold
1. The contractor's own work never moves a store's baseline, not even by tipping other changes over the threshold.
2. A store earns no savings for a period in which any day has no reading, or has one that's marked missing. It does count any loss that the period's figures show, so marking days as missing with a null never raises the fee.
3. Small changes adjust the baseline only on days when they jointly pass the threshold, and on those days they all do, unless the store is closed.
4. The stores' savings, losses included, add up exactly to the chain's whole kilowatt-hours, and no store is a whole kilowatt-hour off its exact figure.
5. Once the top-up or recovery is paid, the contractor has had exactly the restated fee. Saving more never earns it less.
6. Nothing is counted twice, and the order in which stores, readings and changes are listed makes no difference.
7. Closing a store never raises its baseline.

## Other rules
- Spare kilowatt-hours from rounding go to the stores with the largest fractions, and ties go to the id that sorts first. They're shared out separately for the original and the restated savings, so a store with no changes can differ by 1 kWh between the two.
- The share and the shortfall penalty are each rounded once to the cent, with halves going up.
- A change that began before the term counts from the term's first day. One that's wholly outside it is listed and ignored.
- While a store is closed, its other changes are set aside, except that they decide how high its standby load may be. A standby load that comes to zero on a day is accepted on that day, even if it has a part that follows the weather.
- A store's changes are listed by their first day, and then by id.
- Missing weather is refused rather than treated as a missing reading, because the threshold needs the whole term's.
- Two readings with figures for the same day are refused even outside the term.
- Temperatures outside -90 to 60 °C are refused, which catches the placeholders that weather files use for a gap.
