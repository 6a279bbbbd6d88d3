// What a store's baseline has to be, written from README.md and NOTES.md for the claims to use. It
// takes only the case's own figures, and mustn't call the code that it checks. Energy is in
// millionths of a kWh, and degree days are in hundredths.
import time { Date }
import ./changes { Change }
import ./formula { Formula, Temperatures }
import ./periods { Period }
import ./units { Percent }

// What a store's changes are measured against: its formula, the whole term's length and warmth, and
// the contract's threshold.
pub spec data Basis { formula: Formula, days: Int, degree_days: Int, threshold: Percent }

pub spec fn agreed_use(agreed: Formula, days: Int, degree_days: Int) -> Int {
  (agreed.kwh_per_day.units * 100 + agreed.kwh_per_open_hour.units * agreed.open_hours.units) * days
    + agreed.kwh_per_degree_day.units * degree_days
}

// The load that a change adds, or for a closure, the standby load.
pub spec fn use_of(change: Change, agreed: Formula, days: Int, degree_days: Int) -> Int {
  match change.what {
    :equipment(equipment) =>
      equipment.kwh_per_day.units * 100 * days + equipment.kwh_per_degree_day.units * degree_days
    :hours(hours) => agreed.kwh_per_open_hour.units * hours.extra_per_day.units * days
    :closure(standby) =>
      standby.kwh_per_day.units * 100 * days + standby.kwh_per_degree_day.units * degree_days
  }
}

pub spec fn size_of(change: Change, basis: Basis) -> Int {
  use_of(change, basis.formula, basis.days, basis.degree_days)
}

// A Percent's units are ten-thousandths of the whole. A tie doesn't pass.
pub spec fn passes(size: Int, basis: Basis) -> Bool {
  max(size, -size) * 10_000
    > agreed_use(basis.formula, basis.days, basis.degree_days) * basis.threshold.units
}

pub spec fn is_by_contractor(change: Change) -> Bool {
  change.what is :equipment(work) and work.made_by == :contractor
}

pub spec fn by_chain(changes: [Change]) -> [Change] {
  changes.filter(change => not is_by_contractor(change))
}

pub type Role = ignored | closure | large | small

pub spec fn role_on(date: Date, change: Change, basis: Basis) -> Role {
  if date < change.from or (change.to is some(last) and last < date) { return :ignored }
  if is_by_contractor(change) { return :ignored }
  if change.what is :closure(_) { return :closure }
  if passes(size_of(change, basis), basis) { :large } else { :small }
}

// Adds up the loads of the changes that have this role on the date.
pub spec fn total_use(
  role: Role,
  date: Date,
  changes: [Change],
  basis: Basis,
  days: Int,
  degree_days: Int,
) -> Int {
  changes.sum(change => {
    if role_on(date, change, basis) == role {
      use_of(change, basis.formula, days, degree_days)
    } else {
      0
    }
  })
}

// A closed store's baseline is its standby load.
pub spec fn restated_use(date: Date, degree_days: Int, changes: [Change], basis: Basis) -> Int {
  if changes.any(change => role_on(date, change, basis) == :closure) {
    return total_use(:closure, date, changes, basis, 1, degree_days)
  }

  open_use(date, degree_days, changes, basis)
}

// An open store's is the agreed baseline with the large changes, and with the small ones too if
// they jointly pass the threshold.
pub spec fn open_use(date: Date, degree_days: Int, changes: [Change], basis: Basis) -> Int {
  joint_size = total_use(:small, date, changes, basis, basis.days, basis.degree_days)
  agreed_use(basis.formula, 1, degree_days)
    + total_use(:large, date, changes, basis, 1, degree_days)
    + if passes(joint_size, basis) {
      total_use(:small, date, changes, basis, 1, degree_days)
    } else {
      0
    }
}

// A closed day loses its agreed baseline less its standby load, or nothing if that's negative.
pub spec fn lost_use(date: Date, degree_days: Int, changes: [Change], basis: Basis) -> Int {
  if not changes.any(change => role_on(date, change, basis) == :closure) { return 0 }
  standby = total_use(:closure, date, changes, basis, 1, degree_days)
  max(agreed_use(basis.formula, 1, degree_days) - standby, 0)
}

// The day's changes can all be true, neither baseline is negative, and any standby load is zero or
// no more than the store's baseline if it were open.
pub spec fn is_accepted(date: Date, degree_days: Int, changes: [Change], basis: Basis) -> Bool {
  restated = restated_use(date, degree_days, changes, basis)
  is_possible(date, changes, basis)
    and agreed_use(basis.formula, 1, degree_days) >= 0
    and restated >= 0
    and (restated == 0 or restated <= open_use(date, degree_days, changes, basis))
}

// At most one closure covers the date, and an open store's hours fit in a day.
pub spec fn is_possible(date: Date, changes: [Change], basis: Basis) -> Bool {
  closures = changes.count(change => role_on(date, change, basis) == :closure)
  hours = basis.formula.open_hours.units + changes.sum(change => extra_hours(date, change, basis))
  closures == 1 or (closures == 0 and 0 <= hours <= 2400)
}

// In hundredths of an hour.
spec fn extra_hours(date: Date, change: Change, basis: Basis) -> Int {
  if role_on(date, change, basis) == :ignored { return 0 }
  if change.what is :hours(hours) { hours.extra_per_day.units } else { 0 }
}

pub spec fn days_of(period: Period) -> [Date] { period.from.through(period.to) }

// The claims say separately that no day lacks a temperature.
pub spec fn degrees_on(date: Date, agreed: Formula, temperatures: Temperatures) -> Int {
  mean = temperatures.get(date) else return 0
  max(mean.units - agreed.base_celsius.units, 0)
}

pub spec fn basis_for(
  agreed: Formula,
  term: Period,
  temperatures: Temperatures,
  threshold: Percent,
) -> Basis {
  Basis {
    formula: agreed,
    days: days_of(term).size,
    degree_days: days_of(term).sum(date => degrees_on(date, agreed, temperatures)),
    threshold,
  }
}

pub spec fn has_accepted_days(
  period: Period,
  changes: [Change],
  temperatures: Temperatures,
  basis: Basis,
) -> Bool {
  every date in days_of(period) {
    is_accepted(date, degrees_on(date, basis.formula, temperatures), changes, basis)
  }
}

pub spec fn agreed_baseline(period: Period, agreed: Formula, temperatures: Temperatures) -> Int {
  days_of(period).sum(date => agreed_use(agreed, 1, degrees_on(date, agreed, temperatures)))
}

pub spec fn restated_baseline(
  period: Period,
  changes: [Change],
  temperatures: Temperatures,
  basis: Basis,
) -> Int {
  days_of(period)
    .sum(date => restated_use(date, degrees_on(date, basis.formula, temperatures), changes, basis))
}

pub spec fn lost_baseline(
  period: Period,
  changes: [Change],
  temperatures: Temperatures,
  basis: Basis,
) -> Int {
  days_of(period)
    .sum(date => lost_use(date, degrees_on(date, basis.formula, temperatures), changes, basis))
}
