// Restates one store's baseline for one day.
part proofs/baseline

import time { Date }
import ./changes { Change, Standing, Yardstick }
import ./formula { Exposure }
import ./problem { Problem }
import ./rules {
  agreed_use, by_chain, is_accepted, is_possible, lost_use, open_use, restated_use, role_on,
  total_use, use_of,
}
import ./units { MicroKwh }

pub data DayBaseline { standing: Standing, agreed: MicroKwh, restated: MicroKwh }

// What a closure takes off the agreed baseline. A closed store's restated one is its standby load.
pub fn DayBaseline.lost_to_closure(self) -> MicroKwh {
  if @standing.is_closed { max(@agreed - @restated, 0) } else { 0 }
}

pub fn baseline_on(
  date: Date,
  exposure: Exposure,
  yardstick: Yardstick,
  changes: [Change],
) -> DayBaseline {
  require exposure.days == 1
  claim if succeeds { result == work_out(date, exposure, yardstick, changes) }
  claim if succeeds { result.agreed >= 0 and result.restated >= 0 }

  // This is the whole rule, including that small changes count only when they jointly pass.
  claim if succeeds {
    result.agreed == agreed_use(yardstick.formula, 1, exposure.degree_days.units)
      and result.restated
        == restated_use(date, exposure.degree_days.units, changes, yardstick.basis())
  }

  claim if succeeds {
    result.lost_to_closure()
      == lost_use(date, exposure.degree_days.units, changes, yardstick.basis())
  }

  // No other day is refused, so the contractor's changes can't get one refused either.
  claim succeeds == is_accepted(date, exposure.degree_days.units, changes, yardstick.basis())

  check_consistent(date, yardstick, changes)
  day = work_out(date, exposure, yardstick, changes)
  proof follows_the_rules(date, exposure, yardstick, changes)
  if day.agreed < 0 or day.restated < 0 { fail Problem.negative_baseline(date) }
  if day.standing.is_closed and day.restated > 0 {
    limit = baseline_if_open(day.standing, exposure, yardstick, changes)
    proof follows_the_open_rules(date, exposure, yardstick, changes)
    if day.restated > limit { fail Problem.standby_too_high(date) }
  }

  day
}

fn check_consistent(date: Date, yardstick: Yardstick, changes: [Change]) {
  claim succeeds == is_possible(date, changes, yardstick.basis())

  var closures = 0, open_hours = yardstick.formula.open_hours.units
  for change in changes {
    if not change.is_in_force(date) { continue }
    match change.what {
      :closure(_) => closures += 1
      :hours(hours) => open_hours += hours.extra_per_day.units
      :equipment(_) => {}
    }
  }

  if closures > 1 { fail Problem.closures_overlap(date) }
  if closures == 0 and not 0 <= open_hours <= 2400 { fail Problem.impossible_hours(date) }
}

fn work_out(
  date: Date,
  exposure: Exposure,
  yardstick: Yardstick,
  changes: [Change],
) -> DayBaseline {
  standing = yardstick.standing_on(date, changes)
  agreed = yardstick.formula.load().over(exposure)
  adjustments = changes.sum(change => adjustment(change, standing, exposure, yardstick))
  DayBaseline { standing, agreed, restated: agreed + adjustments }
}

// The restated baseline that the store would have had without its closure. It may be negative.
fn baseline_if_open(
  standing: Standing,
  exposure: Exposure,
  yardstick: Yardstick,
  changes: [Change],
) -> MicroKwh {
  adjustments = changes.sum(change => adjustment_if_open(change, standing, exposure, yardstick))
  yardstick.formula.load().over(exposure) + adjustments
}

fn adjustment_if_open(
  change: Change,
  standing: Standing,
  exposure: Exposure,
  yardstick: Yardstick,
) -> MicroKwh {
  if change.what is :closure(_) { return 0 }
  adjustment(change, Standing { ..standing, is_closed: false }, exposure, yardstick)
}

// What one change adds to the day's baseline.
pub fn adjustment(
  change: Change,
  standing: Standing,
  exposure: Exposure,
  yardstick: Yardstick,
) -> MicroKwh {
  claim if change.is_contractors() { result == 0 }

  effect = change.load(yardstick.formula).over(exposure)
  match yardstick.ruling(change, standing) {
    :passes_alone | :passes_jointly => effect
    :closure => effect - yardstick.formula.load().over(exposure)
    :below_threshold | :contractors_own | :store_closed | :not_in_force => 0
  }
}

// With all of the contractor's changes struck out, the baseline is exactly the same.
pub proof fn contractors_work_never_moves_the_baseline(
  date: Date,
  exposure: Exposure,
  yardstick: Yardstick,
  changes: [Change],
) {
  claim work_out(date, exposure, yardstick, changes)
    == work_out(date, exposure, yardstick, by_chain(changes))

  prove_contractors_work_never_moves_the_baseline(date, exposure, yardstick, changes)
}
