// Restates one store's savings, period by period.
part store_rules, proofs/store

import json { Json }
import unicode
import ./baseline { baseline_on }
import ./changes { Change, Yardstick }
import ./decisions { Decision, explain }
import ./formula { Formula, Temperatures }
import ./ids { repeated_id }
import ./periods { Period, is_term }
import ./problem { Problem }
import ./readings {
  Metered, Reading, Tally, is_fully_read, is_metered, meter, reads_no_day_twice, total_read,
}
import ./reissues { counted_readings, readings_that_count }
import ./rules {
  agreed_baseline, basis_for, days_of, degrees_on, has_accepted_days, lost_baseline,
  restated_baseline,
}
import ./units { Energy, MicroKwh, Percent, to_energy }

pub data Store {
  id: Text,
  station: Text,  // The name of its weather station.
  formula: Formula,
  readings: List<Reading>,
  changes: List<Change> = [],
}

// Savings against the agreed baseline, and against the restated one. A loss is negative.
pub data Savings { original: Energy, restated: Energy }

pub data PeriodResult {
  period: Period,
  agreed_baseline: Energy,
  restated_baseline: Energy,
  metered: Metered,
  savings: Savings,
  lost_to_closures: Energy = 0,  // The part of the agreed baseline that its closed days lose.
}

pub PeriodResult is Json { skip lost_to_closures }

pub data StoreResult { savings: Savings, periods: List<PeriodResult>, decisions: List<Decision> }

pub fn restate_store(
  store: Store,
  term: Period,
  periods: [Period],
  temperatures: Temperatures,
  threshold: Percent,
) -> StoreResult {
  proved require is_term(term, periods)
  claim if succeeds {
    is_sound(result, store, term, periods, temperatures, threshold)
  }

  check_change_ids(store.changes)
  exposure = store.formula.exposure_over(term.dates(), temperatures)
  yardstick = Yardstick(store.formula, exposure, threshold)
  tallies = meter(periods, readings_that_count(store.readings, term))
  prove yardstick.basis() == basis_for(store.formula, term, temperatures, threshold)

  var results = List<PeriodResult>()
  for at, period in periods {
    invariant results.size == at
    invariant every done in 0..at {
      is_sound_period(results[done], periods[done], counted_readings(store.readings, term))
        and has_baselines(results[done], store.changes, temperatures, yardstick.basis())
    }

    baselines = baselines_for(period, temperatures, yardstick, store.changes)
    results.push(period_result(period, baselines, tallies[at]))
  }

  savings = total_savings(results)
  decisions = explain(store.changes, term, temperatures, yardstick)
  StoreResult { savings, periods: results, decisions }
}

fn check_change_ids(changes: [Change]) {
  claim if succeeds { changes.all_distinct(change => unicode.trim(change.id)) }

  if repeated_id(changes.map(change => change.id)) is some(id) { fail Problem.duplicate_change(id) }
}

data Baselines { agreed: Energy, restated: Energy, lost_to_closures: Energy }

fn baselines_for(
  period: Period,
  temperatures: Temperatures,
  yardstick: Yardstick,
  changes: [Change],
) -> Baselines {
  claim if succeeds {
    result.agreed.units == agreed_baseline(period, yardstick.formula, temperatures)
  }

  claim if succeeds {
    result.restated.units == restated_baseline(period, changes, temperatures, yardstick.basis())
  }

  claim if succeeds {
    result.lost_to_closures.units == lost_baseline(period, changes, temperatures, yardstick.basis())
  }

  claim if succeeds {
    has_accepted_days(period, changes, temperatures, yardstick.basis())
  }

  var agreed: MicroKwh = 0, restated: MicroKwh = 0, lost: MicroKwh = 0
  for at, date in period.dates() {
    invariant agreed == days_of(period)[..at].sum(
      each => rules.agreed_use(
        yardstick.formula,
        1,
        degrees_on(each, yardstick.formula, temperatures),
      )
    )
    invariant restated == days_of(period)[..at].sum(
      each => rules.restated_use(
        each,
        degrees_on(each, yardstick.formula, temperatures),
        changes,
        yardstick.basis(),
      )
    )
    invariant lost == days_of(period)[..at].sum(
      each => rules.lost_use(
        each,
        degrees_on(each, yardstick.formula, temperatures),
        changes,
        yardstick.basis(),
      )
    )

    day = baseline_on(date, yardstick.formula.exposure_on(date, temperatures), yardstick, changes)
    agreed += to_energy(day.agreed).units
    restated += to_energy(day.restated).units
    lost += day.lost_to_closure()
  }

  Baselines {
    agreed: to_energy(agreed),
    restated: to_energy(restated),
    lost_to_closures: to_energy(lost),
  }
}

fn period_result(period: Period, baselines: Baselines, tally: Tally) -> PeriodResult {
  PeriodResult {
    period,
    agreed_baseline: baselines.agreed,
    restated_baseline: baselines.restated,
    metered: tally.metered,
    savings: Savings {
      original: saved(baselines.agreed, tally),
      restated: saved(baselines.restated, tally),
    },
    lost_to_closures: baselines.lost_to_closures,
  }
}

// The days that are missing can only have used more, so the figures can prove a loss but no saving.
fn saved(baseline: Energy, tally: Tally) -> Energy {
  shown = baseline.units - tally.total
  to_energy(if tally.metered is :missing(_) { min(shown, 0) } else { shown })
}

pub fn total_savings(periods: [PeriodResult]) -> Savings {
  Savings {
    original: to_energy(periods.sum(each => i128(each.savings.original.units))),
    restated: to_energy(periods.sum(each => i128(each.savings.restated.units))),
  }
}
