// What must never move the money. These are about whole results, from `restate` unless they say
// otherwise.
import time { Date }
import ./by_year { YearStatement }
import ./changes { Change }
import ./fee { Outcome, Terms, is_outcome }
import ./formula { Temperatures }
import ./periods { Period, are_within, periods_are_within, term_for }
import ./readings { Reading, is_fully_read, reads_no_day_twice, total_read }
import ./reissues {
  figures_in, has_more_nulls, has_same_members, in_force, is_rebilled, is_replaced, is_same_bill,
  last_words, read_alike, tidied, with_figures,
}
import ./restatement {
  Case, Statement, agreed_for, is_result_for, is_year_for, lost_for, original_for, restate,
  restated_for,
}
import ./rules {
  Basis, Role, agreed_baseline, basis_for, days_of, degrees_on, has_accepted_days, is_accepted,
  is_by_contractor, lost_baseline, lost_use, restated_baseline, restated_use, role_on, total_use,
  use_of,
}
import ./store { PeriodResult, Store, StoreResult, earned, restate_store }
import ./units { Percent }
import ./year_laws {
  earns_no_more, has_same_closures, has_same_savings, original_years, restated_years, same_years,
  saves_no_more, saving_more_never_lowers_a_fee,
}
import ./years { Year, Yearly, periods_in }

// Adding, removing or altering any of the contractor's changes leaves the money as it was, and so
// does listing a store's readings or changes in another order.
pub proof fn contractors_work_never_moves_the_fee(case: Case, stores: List<Store>) {
  require stores.size == case.stores.size
  require every at, one in stores { is_alike(one, case.stores[at]) }

  spec other = Case { ..case, stores }
  claim if restate(case) returns a and restate(other) returns b { is_same_money(a, b) }

  spec term = term_for(case.contract.periods)
  prove every at, one in stores { counts_alike(one, case.stores[at], term) } by {
    reissues.order_is_ignored(one.readings, case.stores[at].readings, term)
  }

  alike_chains_come_to_the_same_money(case, stores)
}

// However often a bill is reissued, no more than one of its figures counts. If its latest version
// has one, it's that.
pub proof fn a_bill_is_counted_once(case: Case) {
  spec term = term_for(case.contract.periods)
  claim if restate(case) returns _ {
    every one in case.stores {
      every reading in one.readings { is_counted_once(reading, one.readings, term) }
    }
  }

  if restate(case) returns _ {
    prove counts_no_day_twice(case.stores, term)
    prove every one in case.stores {
      every reading in one.readings { is_counted_once(reading, one.readings, term) }
    } by {
      reissues.one_figure_a_bill(reading, in_force(one.readings, term))
    }
  }
}

spec fn is_counted_once(reading: Reading, readings: [Reading], term: Period) -> Bool {
  in_force(readings, term).count(other => other.kwh is not none and is_same_bill(other, reading))
      <= 1
    and (is_replaced(reading, readings)
      or (reading.kwh is none and is_rebilled(reading, readings))
      or in_force(readings, term).has(reading))
}

// Whatever else is listed, a figure counts against its period until later figures cover all of its
// days, and no longer.
pub proof fn a_loss_counts_until_it_is_billed_again(case: Case) {
  claim if restate(case) returns found {
    every given in case.stores {
      any one in found.stores {
        one.id == given.id and keeps_every_loss(one.exact, given.readings)
      }
    }
  }

  if restate(case) returns found {
    periods_are_within(found.term, case.contract.periods)
    prove every given: Store, exact: StoreResult {
      if is_result_for(exact, given, case) { keeps_every_loss(exact, given.readings) }
    } by {
      store_keeps_every_loss(exact, given, case)
    }
  }
}

proof fn store_keeps_every_loss(found: StoreResult, given: Store, case: Case) {
  spec term = term_for(case.contract.periods)

  require is_result_for(found, given, case), are_within(case.contract.periods, term)

  claim keeps_every_loss(found, given.readings)

  reissues.last_words_count(given.readings, term)
  prove every period in case.contract.periods {
    total_read(period, in_force(given.readings, term))
      == total_read(period, last_words(given.readings))
  } by {
    same_use(period, term, in_force(given.readings, term), last_words(given.readings))
  }
}

proof fn same_use(period: Period, term: Period, a: [Reading], b: [Reading]) {
  require term.from <= period.from, period.to <= term.to
  require is_permutation(figures_in(term, a), figures_in(term, b))
  claim total_read(period, a) == total_read(period, b)

  prove total_read(period, a) == total_read(period, figures_in(term, a))

  // The same goes for b, since no other reading adds anything.
  prove total_read(period, b) == total_read(period, figures_in(term, b))
}

spec fn keeps_every_loss(found: StoreResult, readings: [Reading]) -> Bool {
  every each in found.periods {
    is_charged_with(each, total_read(each.period, last_words(readings)))
  }
}

spec fn is_charged_with(found: PeriodResult, used: Int) -> Bool {
  original = found.agreed_baseline.units - used
  restated = found.restated_baseline.units - used
  if found.metered is :kwh(_) {
    found.savings.original.units == original and found.savings.restated.units == restated
  } else {
    found.savings.original.units == min(original, 0)
      and found.savings.restated.units == min(restated, 0)
  }
}

// The money is what it would be if every reading that a figure replaces were deleted by hand.
pub proof fn earlier_versions_never_move_the_fee(case: Case, stores: List<Store>) {
  require stores.size == case.stores.size
  require every at, one in stores {
    year_laws.differs_in_readings(one, case.stores[at])
      and one.readings == tidied(case.stores[at].readings)
  }

  spec other = Case { ..case, stores }
  claim if restate(case) returns a and restate(other) returns b { is_same_money(a, b) }

  spec term = term_for(case.contract.periods)
  prove every at, one in stores { counts_alike(one, case.stores[at], term) } by {
    reissues.tidying_changes_nothing(case.stores[at].readings, term)
  }

  alike_chains_come_to_the_same_money(case, stores)
}

// Listing any readings more than once leaves the money as it was, unless it gets the case refused.
pub proof fn repeated_readings_never_move_the_fee(case: Case, stores: List<Store>) {
  require stores.size == case.stores.size
  require every at, one in stores {
    year_laws.differs_in_readings(one, case.stores[at])
      and has_same_members(one.readings, case.stores[at].readings)
  }

  spec other = Case { ..case, stores }
  claim if restate(case) returns a and restate(other) returns b { is_same_money(a, b) }

  if restate(case) returns _ and restate(other) returns _ {
    spec term = term_for(case.contract.periods)
    prove every at, one in stores { counts_alike(one, case.stores[at], term) } by {
      reissues.repeats_are_ignored(one.readings, case.stores[at].readings, term)
    }

    alike_chains_come_to_the_same_money(case, stores)
  }
}

proof fn alike_chains_come_to_the_same_money(case: Case, stores: List<Store>) {
  spec term = term_for(case.contract.periods)

  require stores.size == case.stores.size
  require every at, one in stores { counts_alike(one, case.stores[at], term) }

  spec other = Case { ..case, stores }
  claim if restate(case) returns a and restate(other) returns b { is_same_money(a, b) }

  alike_chains(case, stores, case.contract.periods)

  // The same goes for each year's periods.
  prove every year in years_of(case) {
    has_same_totals(case, other, periods_in(year, case.contract.periods))
  } by {
    // The lemma holds for any periods.
    alike_chains(case, stores, periods_in(year, case.contract.periods))
  }

  same_totals_come_to_the_same_money(case, stores)
}

pub proof fn order_of_stores_never_moves_the_fee(case: Case, stores: List<Store>) {
  require is_permutation(stores, case.stores)

  spec other = Case { ..case, stores }
  claim if restate(case) returns a and restate(other) returns b { is_same_money(a, b) }

  same_totals_come_to_the_same_money(case, stores)
}

// If the chain changed nothing, restating changes nothing.
pub proof fn only_the_chains_changes_move_the_fee(case: Case) {
  require every one in case.stores {
    every change in one.changes { is_by_contractor(change) }
  }

  claim if restate(case) returns found {
    found.restated == found.original and restated_years(found) == original_years(found)
  }

  unchanged_chain(case, case.contract.periods)
  if case.contract.yearly is some(yearly) and restate(case) returns found {
    prove every year in yearly.years {
      is_unchanged(case, periods_in(year, case.contract.periods))
    } by {
      unchanged_chain(case, periods_in(year, case.contract.periods))
    }

    same_years(restated_years(found), original_years(found), case.contract.fee, yearly)
  }
}

// Whatever else was read, nobody is paid for a period that has a reading with no figure, unless
// that has been replaced or rebilled.
pub proof fn missing_readings_earn_nothing(case: Case) {
  spec term = term_for(case.contract.periods)
  claim if restate(case) returns found {
    every given in case.stores {
      any one in found.stores {
        one.id == given.id and pays_for_no_gap(one.exact, given.readings)
      }
    }
  }

  prove every given: Store, exact: StoreResult {
    if is_result_for(exact, given, case) { pays_for_no_gap(exact, given.readings) }
  } by {
    prove every reading in given.readings {
      is_replaced(reading, given.readings)
        or is_rebilled(reading, given.readings)
        or in_force(given.readings, term).has(reading)
    }
  }
}

spec fn pays_for_no_gap(found: StoreResult, readings: [Reading]) -> Bool {
  every each in found.periods {
    if lacks_a_figure(each.period, readings) {
      each.savings.original <= 0 and each.savings.restated <= 0
    }
  }
}

spec fn lacks_a_figure(period: Period, readings: [Reading]) -> Bool {
  any reading in readings {
    reading.kwh is none
      and reading.from <= period.to
      and period.from <= reading.to
      and not is_replaced(reading, readings)
      and not is_rebilled(reading, readings)
  }
}

// Adding null readings, for any days of any stores and whenever they were issued, leaves the
// contractor no better off.
pub proof fn marking_days_missing_never_raises_the_fee(case: Case, stores: List<Store>) {
  require stores.size == case.stores.size
  require every at, one in stores { only_adds_nulls(one, case.stores[at]) }

  spec marked = Case { ..case, stores }
  claim if restate(case) returns before and restate(marked) returns after {
    after.original.fee <= before.original.fee
      and after.restated.fee <= before.restated.fee
      and earns_no_more(original_years(after), original_years(before))
      and earns_no_more(restated_years(after), restated_years(before))
  }

  if restate(case) returns before and restate(marked) returns after {
    spec term = term_for(case.contract.periods)
    prove counts_no_day_twice(case.stores, term) and counts_no_day_twice(stores, term)
    periods_are_within(before.term, case.contract.periods)
    marked_chain(case, stores, case.contract.periods)
    if case.contract.yearly is some(yearly) {
      prove every year in yearly.years {
        has_no_more_savings(marked, case, periods_in(year, case.contract.periods))
      } by {
        marked_chain(case, stores, periods_in(year, case.contract.periods))
      }

      if after.years is some(less) and before.years is some(more) {
        fewer_kwh(less, more, marked, case, yearly)
      }

      saving_more_never_lowers_a_fee(case, stores)
    } else {
      fee.saving_more_never_earns_less(case.contract.fee, after.original, before.original)
      fee.saving_more_never_earns_less(case.contract.fee, after.restated, before.restated)
    }
  }
}

proof fn fewer_kwh(less: [YearStatement], more: [YearStatement], a: Case, b: Case, yearly: Yearly) {
  require a.contract.periods == b.contract.periods,
    less.size == yearly.years.size,
    more.size == yearly.years.size
  require every at, year in yearly.years {
    has_no_more_savings(a, b, periods_in(year, b.contract.periods))
      and is_year_for(less[at], year, yearly.ease_for_closures, a)
      and is_year_for(more[at], year, yearly.ease_for_closures, b)
  }

  claim saves_no_more(less.map(each => each.original), more.map(each => each.original))
  claim saves_no_more(less.map(each => each.restated), more.map(each => each.restated))

  prove every at, year in yearly.years {
    less[at].original.savings_kwh <= more[at].original.savings_kwh
      and less[at].restated.savings_kwh <= more[at].restated.savings_kwh
  } by {
    fewer_in_year(less[at], more[at], a, b, year, yearly.ease_for_closures)
  }
}

proof fn fewer_in_year(
  less: YearStatement,
  more: YearStatement,
  a: Case,
  b: Case,
  year: Year,
  eases: Bool,
) {
  require a.contract.periods == b.contract.periods,
    has_no_more_savings(a, b, periods_in(year, b.contract.periods))
  require is_year_for(less, year, eases, a), is_year_for(more, year, eases, b)
  claim less.original.savings_kwh <= more.original.savings_kwh
  claim less.restated.savings_kwh <= more.restated.savings_kwh
}

spec fn has_no_more_savings(a: Case, b: Case, counted: [Period]) -> Bool {
  a.stores.sum(one => original_for(one, a, counted))
      <= b.stores.sum(one => original_for(one, b, counted))
    and a.stores.sum(one => restated_for(one, a, counted))
      <= b.stores.sum(one => restated_for(one, b, counted))
}

spec fn counts_no_day_twice(stores: [Store], term: Period) -> Bool {
  every one in stores { reads_no_day_twice(in_force(one.readings, term)) }
}

proof fn marked_chain(case: Case, stores: List<Store>, counted: [Period]) {
  spec term = term_for(case.contract.periods)

  require stores.size == case.stores.size,
    counts_no_day_twice(case.stores, term),
    counts_no_day_twice(stores, term)
  require every at, one in stores { only_adds_nulls(one, case.stores[at]) }
  require are_within(counted, term)

  spec marked = Case { ..case, stores }
  claim has_no_more_savings(marked, case, counted)

  prove every at, one in stores {
    original_for(one, marked, counted) <= original_for(case.stores[at], case, counted)
      and restated_for(one, marked, counted) <= restated_for(case.stores[at], case, counted)
  } by {
    marked_store_saves_no_more(one, case.stores[at], case, counted)
  }
}

spec fn only_adds_nulls(marked: Store, given: Store) -> Bool {
  marked.station == given.station
    and marked.formula == given.formula
    and marked.changes == given.changes
    and has_more_nulls(marked.readings, given.readings)
}

proof fn marked_store_saves_no_more(marked: Store, given: Store, case: Case, counted: [Period]) {
  spec term = term_for(case.contract.periods)

  require only_adds_nulls(marked, given), are_within(counted, term)
  require reads_no_day_twice(in_force(marked.readings, term)),
    reads_no_day_twice(in_force(given.readings, term))

  claim original_for(marked, case, counted) <= original_for(given, case, counted)
  claim restated_for(marked, case, counted) <= restated_for(given, case, counted)

  spec after = in_force(marked.readings, term)
  spec before = in_force(given.readings, term)
  reissues.nulls_hide_no_figure(marked.readings, given.readings, term)
  reissues.nulls_stay(marked.readings, given.readings, term)
  prove every period in counted {
    total_read(period, after) == total_read(period, before)
      and if is_fully_read(period, after) { is_fully_read(period, before) }
  } by {
    marked_period(period, term, after, before)
  }

  if case.weather.get(given.station) is some(temperatures) {
    sum_le(
      counted,
      period => earned(period, after, agreed_baseline(period, given.formula, temperatures)),
      period => earned(period, before, agreed_baseline(period, given.formula, temperatures)),
    )
  }
}

proof fn marked_period(period: Period, term: Period, marked: [Reading], given: [Reading]) {
  require term.from <= period.from, period.to <= term.to
  require is_permutation(figures_in(term, marked), figures_in(term, given))
  require reissues.keeps_nulls(marked, given, term)
  claim total_read(period, marked) == total_read(period, given)
  claim if is_fully_read(period, marked) { is_fully_read(period, given) }

  prove every reading in marked {
    if readings.touches(reading, term) { given.has(reading) }
  }

  same_use(period, term, marked, given)
}

// Whatever its dates and standby load, a closure raises none of its store's periods' baselines. A
// period can be a single day. This is about `restate_store`.
pub proof fn closing_a_store_never_raises_its_baseline(
  given: Store,
  closed: Store,
  periods: [Period],
  temperatures: Temperatures,
  threshold: Percent,
) {
  require only_adds_closures(closed, given)
  claim if restate_store(given, periods, temperatures, threshold) returns before
      and restate_store(closed, periods, temperatures, threshold) returns after {
    every at in 0..periods.size {
      after.periods[at].restated_baseline <= before.periods[at].restated_baseline
    }
  }

  spec basis = basis_for(given.formula, periods, temperatures, threshold)
  prove every period in periods {
    if has_accepted_days(period, given.changes, temperatures, basis)
        and has_accepted_days(period, closed.changes, temperatures, basis) {
      restated_baseline(period, closed.changes, temperatures, basis)
        <= restated_baseline(period, given.changes, temperatures, basis)
    }
  } by {
    closed_period(period, closed, given, temperatures, basis)
  }
}

// It's the given store, with any number of closures after its own changes.
spec fn only_adds_closures(closed: Store, given: Store) -> Bool {
  kept = given.changes.size
  closed.formula == given.formula
    and kept <= closed.changes.size
    and closed.changes[..kept] == given.changes
    and every change in closed.changes[kept..] { change.what is :closure(_) }
}

proof fn closed_period(
  period: Period,
  closed: Store,
  given: Store,
  temperatures: Temperatures,
  basis: Basis,
) {
  require only_adds_closures(closed, given)
  claim if has_accepted_days(period, given.changes, temperatures, basis)
      and has_accepted_days(period, closed.changes, temperatures, basis) {
    restated_baseline(period, closed.changes, temperatures, basis)
      <= restated_baseline(period, given.changes, temperatures, basis)
  }

  if has_accepted_days(period, given.changes, temperatures, basis)
      and has_accepted_days(period, closed.changes, temperatures, basis) {
    spec added = closed.changes[given.changes.size..]
    prove every date in days_of(period) {
      restated_use(date, degrees_on(date, basis.formula, temperatures), closed.changes, basis)
        <= restated_use(date, degrees_on(date, basis.formula, temperatures), given.changes, basis)
    } by {
      closed_day(date, degrees_on(date, basis.formula, temperatures), given.changes, added, basis)
    }
  }
}

proof fn closed_day(date: Date, degree_days: Int, given: [Change], added: [Change], basis: Basis) {
  require every change in added { change.what is :closure(_) }
  require is_accepted(date, degree_days, given, basis)
  require is_accepted(date, degree_days, given + added, basis)
  claim restated_use(date, degree_days, given + added, basis)
    <= restated_use(date, degree_days, given, basis)

  prove total_use(:large, date, added, basis, 1, degree_days) == 0
  prove total_use(:small, date, added, basis, 1, degree_days) == 0
  prove total_use(:small, date, added, basis, basis.days, basis.degree_days) == 0
  prove rules.open_use(date, degree_days, given + added, basis)
    == rules.open_use(date, degree_days, given, basis)

  if given.any(change => role_on(date, change, basis) == :closure) {
    prove added.count(change => role_on(date, change, basis) == :closure) == 0
    prove total_use(:closure, date, added, basis, 1, degree_days) == 0
  }
}

spec fn is_same_money(a: Statement, b: Statement) -> Bool {
  a.original == b.original
    and a.restated == b.restated
    and a.settlement == b.settlement
    and original_years(a) == original_years(b)
    and restated_years(a) == restated_years(b)
}

spec fn has_same_totals(a: Case, b: Case, counted: [Period]) -> Bool {
  has_same_savings(a, b, counted) and has_same_closures(a, b, counted)
}

proof fn same_totals_come_to_the_same_money(case: Case, stores: List<Store>) {
  spec other = Case { ..case, stores }

  require has_same_totals(case, other, case.contract.periods)
  require every year in years_of(case) {
    has_same_totals(case, other, periods_in(year, case.contract.periods))
  }

  claim if restate(case) returns a and restate(other) returns b { is_same_money(a, b) }

  if case.contract.yearly is some(yearly) and restate(case) returns a and restate(other) returns b {
    same_years(original_years(a), original_years(b), case.contract.fee, yearly)
    same_years(restated_years(a), restated_years(b), case.contract.fee, yearly)
  }
}

spec fn years_of(case: Case) -> [Year] {
  if case.contract.yearly is some(yearly) { yearly.years } else { [] }
}

// The stores differ only in their ids, the contractor's changes and the order of their lists.
spec fn is_alike(a: Store, b: Store) -> Bool {
  a.station == b.station
    and a.formula == b.formula
    and is_permutation(a.readings, b.readings)
    and is_permutation(by_chain(a.changes), by_chain(b.changes))
}

// As `is_alike`, but they may also differ in the readings that don't count.
spec fn counts_alike(a: Store, b: Store, term: Period) -> Bool {
  a.station == b.station
    and a.formula == b.formula
    and read_alike(in_force(a.readings, term), in_force(b.readings, term))
    and is_permutation(by_chain(a.changes), by_chain(b.changes))
}

spec fn by_chain(changes: [Change]) -> [Change] {
  changes.filter(change => not is_by_contractor(change))
}

proof fn alike_chains(case: Case, stores: List<Store>, counted: [Period]) {
  spec term = term_for(case.contract.periods)

  require stores.size == case.stores.size
  require every at, one in stores { counts_alike(one, case.stores[at], term) }

  spec other = Case { ..case, stores }
  claim has_same_totals(case, other, counted)

  prove every at, one in stores {
    original_for(one, other, counted) == original_for(case.stores[at], case, counted)
      and restated_for(one, other, counted) == restated_for(case.stores[at], case, counted)
      and agreed_for(one, other, counted) == agreed_for(case.stores[at], case, counted)
      and lost_for(one, other, counted) == lost_for(case.stores[at], case, counted)
  } by {
    alike_stores_save_the_same(one, case.stores[at], case, counted)
  }
}

proof fn alike_stores_save_the_same(a: Store, b: Store, case: Case, counted: [Period]) {
  spec term = term_for(case.contract.periods)

  require counts_alike(a, b, term)

  claim original_for(a, case, counted) == original_for(b, case, counted)
  claim restated_for(a, case, counted) == restated_for(b, case, counted)
  claim lost_for(a, case, counted) == lost_for(b, case, counted)

  prove every period in counted {
    is_fully_read(period, in_force(a.readings, term))
        == is_fully_read(period, in_force(b.readings, term))
      and total_read(period, in_force(a.readings, term))
        == total_read(period, in_force(b.readings, term))
  } by {
    same_readings(period, in_force(a.readings, term), in_force(b.readings, term))
  }

  if case.weather.get(a.station) is some(temperatures) {
    spec basis =
      basis_for(a.formula, case.contract.periods, temperatures, case.contract.threshold_percent)
    prove every period in counted {
      restated_baseline(period, a.changes, temperatures, basis)
          == restated_baseline(period, b.changes, temperatures, basis)
        and lost_baseline(period, a.changes, temperatures, basis)
          == lost_baseline(period, b.changes, temperatures, basis)
    } by {
      same_baseline(period, a.changes, b.changes, temperatures, basis)
    }
  }
}

proof fn same_readings(period: Period, a: [Reading], b: [Reading]) {
  require read_alike(a, b)
  claim is_fully_read(period, a) == is_fully_read(period, b)
  claim total_read(period, a) == total_read(period, b)

  prove total_read(period, a) == total_read(period, with_figures(a))

  // The same goes for b, since a null adds nothing.
  prove total_read(period, b) == total_read(period, with_figures(b))
}

proof fn same_baseline(
  period: Period,
  a: [Change],
  b: [Change],
  temperatures: Temperatures,
  basis: Basis,
) {
  require is_permutation(by_chain(a), by_chain(b))
  claim restated_baseline(period, a, temperatures, basis)
    == restated_baseline(period, b, temperatures, basis)
  claim lost_baseline(period, a, temperatures, basis)
    == lost_baseline(period, b, temperatures, basis)

  prove every date in days_of(period) {
    restated_use(date, degrees_on(date, basis.formula, temperatures), a, basis)
        == restated_use(date, degrees_on(date, basis.formula, temperatures), b, basis)
      and lost_use(date, degrees_on(date, basis.formula, temperatures), a, basis)
        == lost_use(date, degrees_on(date, basis.formula, temperatures), b, basis)
  } by {
    same_day(date, degrees_on(date, basis.formula, temperatures), a, b, basis)
  }
}

proof fn same_day(date: Date, degree_days: Int, a: [Change], b: [Change], basis: Basis) {
  require is_permutation(by_chain(a), by_chain(b))
  claim restated_use(date, degree_days, a, basis) == restated_use(date, degree_days, b, basis)
  claim lost_use(date, degree_days, a, basis) == lost_use(date, degree_days, b, basis)

  prove a.any(change => role_on(date, change, basis) == :closure)
    == by_chain(a).any(change => role_on(date, change, basis) == :closure)

  // The same goes for b, since a closure is never the contractor's.
  prove b.any(change => role_on(date, change, basis) == :closure)
    == by_chain(b).any(change => role_on(date, change, basis) == :closure)

  same_total(:closure, date, a, b, basis, 1, degree_days)
  same_total(:large, date, a, b, basis, 1, degree_days)
  same_total(:small, date, a, b, basis, 1, degree_days)
  same_total(:small, date, a, b, basis, basis.days, basis.degree_days)
}

proof fn same_total(
  role: Role,
  date: Date,
  a: [Change],
  b: [Change],
  basis: Basis,
  days: Int,
  degree_days: Int,
) {
  require role != :ignored, is_permutation(by_chain(a), by_chain(b))
  claim total_use(role, date, a, basis, days, degree_days)
    == total_use(role, date, b, basis, days, degree_days)

  prove total_use(role, date, a, basis, days, degree_days)
    == total_use(role, date, by_chain(a), basis, days, degree_days)

  // The same goes for b, since the contractor's changes are always ignored.
  prove total_use(role, date, b, basis, days, degree_days)
    == total_use(role, date, by_chain(b), basis, days, degree_days)
}

spec fn is_unchanged(case: Case, counted: [Period]) -> Bool {
  case.stores.sum(one => restated_for(one, case, counted))
      == case.stores.sum(one => original_for(one, case, counted))
    and case.stores.sum(one => lost_for(one, case, counted)) == 0
}

proof fn unchanged_chain(case: Case, counted: [Period]) {
  require every one in case.stores {
    every change in one.changes { is_by_contractor(change) }
  }

  claim is_unchanged(case, counted)

  prove every one in case.stores {
    restated_for(one, case, counted) == original_for(one, case, counted)
      and lost_for(one, case, counted) == 0
  } by {
    unchanged_store(one, case, counted)
  }
}

proof fn unchanged_store(one: Store, case: Case, counted: [Period]) {
  require every change in one.changes { is_by_contractor(change) }
  claim restated_for(one, case, counted) == original_for(one, case, counted)
  claim lost_for(one, case, counted) == 0

  if case.weather.get(one.station) is some(temperatures) {
    spec basis =
      basis_for(one.formula, case.contract.periods, temperatures, case.contract.threshold_percent)
    prove every period in counted {
      restated_baseline(period, one.changes, temperatures, basis)
          == agreed_baseline(period, one.formula, temperatures)
        and lost_baseline(period, one.changes, temperatures, basis) == 0
    } by {
      prove every date in days_of(period) {
        restated_use(date, degrees_on(date, one.formula, temperatures), one.changes, basis)
            == rules.agreed_use(one.formula, 1, degrees_on(date, one.formula, temperatures))
          and lost_use(date, degrees_on(date, one.formula, temperatures), one.changes, basis) == 0
      }
    }
  }
}
