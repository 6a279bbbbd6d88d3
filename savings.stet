// Restates a contractor's shared refrigeration savings. `restate` takes a Case and returns a
// Statement. This is all that other projects see, and each type is described where it's declared.

pub module

import ./src/by_year
import ./src/changes
import ./src/decisions
import ./src/fee
import ./src/formula
import ./src/periods
import ./src/problem
import ./src/readings
import ./src/restatement
import ./src/store
import ./src/units
import ./src/year_fee
import ./src/years

pub fn restate(case: Case) -> Statement fails Refusal uses nothing {
  // So all that's proved in src/ holds here too.
  claim if succeeds { restatement.restate(case) returns found and result == found }

  restatement.restate(case)
}

// What goes in.
pub type Case = restatement.Case
pub type Contract = restatement.Contract
pub type Period = periods.Period
pub type Terms = fee.Terms
pub type Yearly = years.Yearly
pub type Year = years.Year
pub type PenaltyCap = years.PenaltyCap
pub type Temperatures = formula.Temperatures
pub type Store = store.Store
pub type Formula = formula.Formula
pub type Reading = readings.Reading
pub type Change = changes.Change
pub type Kind = changes.Kind
pub type Equipment = changes.Equipment
pub type Party = changes.Party
pub type ExtraHours = changes.ExtraHours
pub type Standby = changes.Standby

// What comes out.
pub type Statement = restatement.Statement
pub type Outcome = fee.Outcome
pub type Settlement = fee.Settlement
pub type StoreStatement = restatement.StoreStatement
pub type YearStatement = by_year.YearStatement
pub type YearOutcome = year_fee.YearOutcome
pub type StoreYear = by_year.StoreYear
pub type StoreResult = store.StoreResult
pub type PeriodResult = store.PeriodResult
pub type Savings = store.Savings
pub type Metered = readings.Metered
pub type Decision = decisions.Decision
pub type Spell = decisions.Spell
pub type Ruling = changes.Ruling
pub type Refusal = restatement.Refusal
pub type Problem = problem.Problem

// The quantities in both.
pub type Money = units.Money
pub type Price = fee.Price
pub type Percent = units.Percent
pub type Guarantee = fee.Guarantee
pub type Kwh = units.Kwh
pub type Usage = units.Usage
pub type Energy = units.Energy
pub type Celsius = units.Celsius
pub type Hours = units.Hours
pub type HoursChange = changes.HoursChange
