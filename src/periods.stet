// The contract's measurement periods, which may be months, four-week blocks or anything else.
import time { Date }
import ./problem { Problem }

// Both dates are included.
pub data Period { from: Date, to: Date } where from <= to, "a period can't end before it starts"

pub fn Period.dates(self) -> List<Date> { @from.through(@to) }

// Returns the whole term. A gap would hide days, and an overlap would count them twice.
pub fn term_of(periods: [Period]) -> Period {
  claim if succeeds { is_term(result, periods) }

  first = periods.first() else fail Problem.no_periods
  for at in 1..periods.size {
    if time.days_between(periods[at - 1].to, periods[at].from) != 1 {
      fail Problem.periods_not_consecutive(periods[at].from)
    }
  }

  Period { from: first.from, to: periods[periods.size - 1].to }
}

// The periods fill the term, and each starts on the day after the one before it ends.
pub spec fn is_term(term: Period, periods: [Period]) -> Bool {
  periods.size > 0
    and term.from == periods[0].from
    and term.to == periods[periods.size - 1].to
    and every at in 1..periods.size {
      periods[at].from.day_number() == periods[at - 1].to.day_number() + 1
    }
}

pub spec fn are_in_order(periods: [Period]) -> Bool {
  every at, period in periods {
    every earlier in 0..at { periods[earlier].to.day_number() < period.from.day_number() }
  }
}

pub proof fn periods_are_in_order(term: Period, periods: [Period]) {
  require is_term(term, periods)
  claim are_in_order(periods)
}

pub spec fn are_within(periods: [Period], term: Period) -> Bool {
  every period in periods { term.from <= period.from and period.to <= term.to }
}

pub proof fn periods_are_within(term: Period, periods: [Period]) {
  require is_term(term, periods)
  claim are_within(periods, term)

  periods_are_in_order(term, periods)
}
