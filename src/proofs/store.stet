// Lemmas that turn a store's sound periods into its savings.
part of store

pub proof fn sound_savings(
  found: StoreResult,
  store: Store,
  term: Period,
  periods: [Period],
  temperatures: Temperatures,
  threshold: Percent,
) {
  require is_sound(found, store, term, periods, temperatures, threshold)

  spec basis = basis_for(store.formula, term, temperatures, threshold)
  claim found.savings.original.units == original_savings(store, term, periods, temperatures)
  claim found.savings.restated.units == restated_savings(store, term, periods, temperatures, basis)
  claim every at, period in periods {
    found.periods[at].savings.original.units == earned(
      period,
      counted_readings(store.readings, term),
      agreed_baseline(period, store.formula, temperatures),
    )
      and found.periods[at].savings.restated.units == earned(
        period,
        counted_readings(store.readings, term),
        restated_baseline(period, store.changes, temperatures, basis),
      )
  }

  prove every at, period in periods {
    found.periods[at].savings.original.units == earned(
      period,
      counted_readings(store.readings, term),
      agreed_baseline(period, store.formula, temperatures),
    )
  } by {
    period_savings(found.periods[at], period, counted_readings(store.readings, term))
  }

  prove every at, period in periods {
    found.periods[at].savings.restated.units == earned(
      period,
      counted_readings(store.readings, term),
      restated_baseline(period, store.changes, temperatures, basis),
    )
  } by {
    period_savings(found.periods[at], period, counted_readings(store.readings, term))
  }

  spec counted = counted_readings(store.readings, term)
  prove found.periods.sum(each => each.savings.original.units) == periods.sum(
    period => earned(period, counted, agreed_baseline(period, store.formula, temperatures))
  )
}

proof fn period_savings(found: PeriodResult, period: Period, readings: [Reading]) {
  require is_sound_period(found, period, readings)
  claim found.savings.original.units == earned(period, readings, found.agreed_baseline.units)
  claim found.savings.restated.units == earned(period, readings, found.restated_baseline.units)

  prove is_fully_read(period, readings) == (found.metered is :kwh(_))
}
