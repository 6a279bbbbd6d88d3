// The terms of a contract that settles year by year, and how its years have to fit the term.
import time { Date }
import ./fee { Guarantee, Price }
import ./periods { Period }
import ./problem { Problem }
import ./units { Money }

pub type PenaltyCap = Money where it >= 0

// Any run of whole periods, however long. A price that's left out is the contract's.
pub data Year {
  from: Date,
  to: Date,
  guaranteed_kwh: Guarantee,
  fee_paid: Money,
  price_per_kwh: Price? = none,
  shortfall_price_per_kwh: Price? = none,
  penalty_cap: PenaltyCap? = none,
} where from <= to, "a year can't end before it starts"

pub data Yearly { years: List<Year>, carry_surplus: Bool = false, ease_for_closures: Bool = false }

// Refuses years that would leave a period out, count one twice or split one.
pub fn check_dates(years: [Year], term: Period, periods: [Period]) {
  last = years.last() else fail Problem.no_years
  if years[0].from != term.from { fail Problem.first_year_misplaced(term.from) }
  for at in 1..years.size {
    if time.days_between(years[at - 1].to, years[at].from) != 1 {
      fail Problem.years_not_consecutive(years[at].from)
    }
  }

  if last.to != term.to { fail Problem.last_year_misplaced(term.to) }

  period_ends = Set.of(periods.map(period => period.to))
  if years.first_where(year => not period_ends.has(year.to)) is some(year) {
    fail Problem.year_splits_period(year.to)
  }
}

// Refuses years that disagree with the term's guarantee or payment.
pub fn check_totals(years: [Year], guaranteed_kwh: Guarantee, fee_paid: Money) {
  if years.sum(year => i128(year.guaranteed_kwh)) != guaranteed_kwh {
    fail Problem.years_guarantees_differ
  }

  if years.sum(year => i128(year.fee_paid.units)) != fee_paid.units {
    fail Problem.years_payments_differ
  }
}
