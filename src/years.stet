// The terms of a contract that settles year by year, and how its years have to fit the term.
import time { Date }
import ./fee { Guarantee, Price }
import ./periods { Period, is_term, periods_are_in_order }
import ./problem { Problem }
import ./units { Money }

pub type PenaltyCap = Money where it >= 0

// Any run of whole periods, however long. A price that's left out is the contract's.
pub data Year {
  from: Date,
  to: Date,
  guaranteed_kwh: Guarantee,
  fee_paid: Money,
  price_per_kwh: Price? = none,
  shortfall_price_per_kwh: Price? = none,
  penalty_cap: PenaltyCap? = none,
} where from <= to, "a year can't end before it starts"

pub data Yearly { years: List<Year>, carry_surplus: Bool = false, ease_for_closures: Bool = false }

// Refuses years that would leave a period out, count one twice or split one.
pub fn check_dates(years: [Year], term: Period, periods: [Period]) {
  claim succeeds == fill_term(years, term, periods)

  last = years.last() else fail Problem.no_years
  if years[0].from != term.from { fail Problem.first_year_misplaced(term.from) }
  for at in 1..years.size {
    if time.days_between(years[at - 1].to, years[at].from) != 1 {
      fail Problem.years_not_consecutive(years[at].from)
    }
  }

  if last.to != term.to { fail Problem.last_year_misplaced(term.to) }

  period_ends = Set.of(periods.map(period => period.to))
  if years.first_where(year => not period_ends.has(year.to)) is some(year) {
    fail Problem.year_splits_period(year.to)
  }
}

// Each year starts on the day after the one before it ends, and ends when a period does.
pub spec fn fill_term(years: [Year], term: Period, periods: [Period]) -> Bool {
  years.size > 0
    and years[0].from == term.from
    and years[years.size - 1].to == term.to
    and every at in 1..years.size {
      years[at].from.day_number() == years[at - 1].to.day_number() + 1
    }
    and every year in years {
      any period in periods { period.to == year.to }
    }
}

pub spec fn is_in_year(period: Period, year: Year) -> Bool {
  year.from.day_number() <= period.from.day_number()
    and period.to.day_number() <= year.to.day_number()
}

pub spec fn periods_in(year: Year, periods: [Period]) -> [Period] {
  periods.filter(period => is_in_year(period, year))
}

// No period is left out of the years, or counted in two of them.
pub proof fn each_period_is_in_one_year(years: [Year], term: Period, periods: [Period]) {
  require is_term(term, periods), fill_term(years, term, periods)
  claim every period in periods { years.count(year => is_in_year(period, year)) == 1 }

  periods_are_in_order(term, periods)
  prove every period in periods { years.count(year => is_in_year(period, year)) == 1 } by {
    count_years(years, period)
  }
}

proof fn count_years(years: [Year], period: Period) {
  require years.size > 0, years[0].from.day_number() <= period.from.day_number()
  require every at in 1..years.size {
    years[at].from.day_number() == years[at - 1].to.day_number() + 1
  }

  require every year in years {
    not period.from.day_number() <= year.to.day_number() < period.to.day_number()
  }

  claim years.count(year => is_in_year(period, year))
    == if period.to.day_number() <= years[years.size - 1].to.day_number() { 1 } else { 0 }

  if years.size > 1 { count_years(years[..years.size - 1], period) }
}

// Refuses years that disagree with the term's guarantee or payment.
pub fn check_totals(years: [Year], guaranteed_kwh: Guarantee, fee_paid: Money) {
  claim succeeds == add_up_to(years, guaranteed_kwh, fee_paid)

  if years.sum(year => i128(year.guaranteed_kwh)) != guaranteed_kwh {
    fail Problem.years_guarantees_differ
  }

  if years.sum(year => i128(year.fee_paid.units)) != fee_paid.units {
    fail Problem.years_payments_differ
  }
}

pub spec fn add_up_to(years: [Year], guaranteed_kwh: Int, fee_paid: Money) -> Bool {
  years.sum(year => year.guaranteed_kwh) == guaranteed_kwh
    and years.sum(year => year.fee_paid.units) == fee_paid.units
}
