// What a store's result has to be, for the claims to use. It mustn't call the code that it checks.
part of store

// The store's savings are exactly those of its periods, each of which is sound.
pub spec fn is_sound(
  found: StoreResult,
  store: Store,
  term: Period,
  periods: [Period],
  temperatures: Temperatures,
  threshold: Percent,
) -> Bool {
  basis = basis_for(store.formula, term, temperatures, threshold)
  found.periods.size == periods.size
    and reads_no_day_twice(counted_readings(store.readings, term))
    and store.changes.all_distinct(change => unicode.trim(change.id))
    and every date in days_of(term) { temperatures.has(date) }
    and every at, period in periods {
      is_sound_period(found.periods[at], period, counted_readings(store.readings, term))
        and has_baselines(found.periods[at], store.changes, temperatures, basis)
    }
    and found.savings.original.units == found.periods.sum(each => each.savings.original.units)
    and found.savings.restated.units == found.periods.sum(each => each.savings.restated.units)
}

spec fn has_baselines(
  found: PeriodResult,
  changes: [Change],
  temperatures: Temperatures,
  basis: rules.Basis,
) -> Bool {
  found.agreed_baseline.units == agreed_baseline(found.period, basis.formula, temperatures)
    and found.restated_baseline.units
      == restated_baseline(found.period, changes, temperatures, basis)
    and found.lost_to_closures.units == lost_baseline(found.period, changes, temperatures, basis)
    and has_accepted_days(found.period, changes, temperatures, basis)
}

// A period earns its baseline less what was read. Unless every day was, only a loss counts.
spec fn is_sound_period(found: PeriodResult, period: Period, readings: [Reading]) -> Bool {
  found.period == period and is_metered(found.metered, period, readings) and match found.metered {
    :missing(_) => found.savings.original.units
        == min(found.agreed_baseline.units - total_read(period, readings), 0)
      and found.savings.restated.units
        == min(found.restated_baseline.units - total_read(period, readings), 0)
    :kwh(used) => found.savings.original.units == found.agreed_baseline.units - used.units
      and found.savings.restated.units == found.restated_baseline.units - used.units
  }
}

// What a period earns against a baseline, in millionths of a kWh.
pub spec fn earned(period: Period, readings: [Reading], baseline: Int) -> Int {
  shown = baseline - total_read(period, readings)
  if is_fully_read(period, readings) { shown } else { min(shown, 0) }
}

// `counted` is all of the term's periods, or a year's.
pub spec fn original_savings(
  store: Store,
  term: Period,
  counted: [Period],
  temperatures: Temperatures,
) -> Int {
  counted.sum(
    period => earned(
      period,
      counted_readings(store.readings, term),
      agreed_baseline(period, store.formula, temperatures),
    )
  )
}

pub spec fn restated_savings(
  store: Store,
  term: Period,
  counted: [Period],
  temperatures: Temperatures,
  basis: rules.Basis,
) -> Int {
  counted.sum(
    period => earned(
      period,
      counted_readings(store.readings, term),
      restated_baseline(period, store.changes, temperatures, basis),
    )
  )
}
