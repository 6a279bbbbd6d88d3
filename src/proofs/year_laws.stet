// Proves the laws in year_laws.stet.
part of laws

proof fn prove_stores_add_up_to_the_term(case: Case) {
  claim if restate(case) returns found { stores_add_up(found) }

  if case.contract.yearly is some(yearly) and restate(case) returns found {
    years_add_up(found, yearly, case.contract.fee)
  }
}

proof fn years_add_up(found: Statement, yearly: Yearly, terms: Terms) {
  require is_settled_by_year(found, yearly, terms)
  claim stores_add_up(found)

  if found.years is some(settled) {
    either_way(found.stores, settled, one => one.original_kwh, one => one.original_kwh)
    either_way(found.stores, settled, one => one.restated_kwh, one => one.restated_kwh)
    prove every each in settled {
      each.stores[..found.stores.size].sum(one => one.original_kwh) == each.original.savings_kwh
        and each.stores[..found.stores.size].sum(one => one.restated_kwh)
          == each.restated.savings_kwh
    }

    prove found.stores.sum(one => one.original_kwh)
      == settled.sum(each => each.original.savings_kwh)
    prove found.stores.sum(one => one.restated_kwh)
      == settled.sum(each => each.restated.savings_kwh)
  }
}

// Adding up by store and then by year is the same as by year and then by store.
proof fn either_way(
  stores: [StoreStatement],
  settled: [YearStatement],
  for_term: fn(StoreStatement) -> Int,
  for_year: fn(StoreYear) -> Int,
) {
  require every each in settled { each.stores.size >= stores.size }
  require every at, one in stores {
    for_term(one) == settled.sum(each => for_year(each.stores[at]))
  }

  claim stores.sum(for_term) == settled.sum(each => each.stores[..stores.size].sum(for_year))

  if stores.size > 0 {
    spec last = stores.size - 1
    either_way(stores[..last], settled, for_term, for_year)
  }
}

proof fn prove_one_payment_settles_every_year(case: Case) {
  claim if restate(case) returns found and found.years is some(settled) {
    settled.sum(each => balance(each.settlement)) == balance(found.settlement)
  }

  if case.contract.yearly is some(yearly)
      and restate(case) returns found
      and found.years is some(settled) {
    balances_add_up(settled, yearly.years)
    prove found.restated.fee.units == settled.sum(each => each.restated.fee.units)
  }
}

proof fn balances_add_up(settled: [YearStatement], years: [Year]) {
  require settled.size == years.size
  require every at, year in years {
    is_settlement(settled[at].settlement, settled[at].restated.fee, year.fee_paid)
  }

  claim settled.sum(each => balance(each.settlement))
    == settled.sum(each => each.restated.fee.units) - years.sum(year => year.fee_paid.units)

  if years.size > 0 {
    balances_add_up(settled[..years.size - 1], years[..years.size - 1])
  }
}

proof fn prove_surplus_is_used_once_and_only_later(case: Case) {
  claim if restate(case) returns found {
    spends_only_earlier_surplus(original_years(found))
      and spends_only_earlier_surplus(restated_years(found))
  }

  if case.contract.yearly is some(yearly) and restate(case) returns found {
    surplus_is_kept(original_years(found), case.contract.fee, yearly)

    // The restated outcomes have a surplus of their own.
    surplus_is_kept(restated_years(found), case.contract.fee, yearly)
  }
}

proof fn surplus_is_kept(outcomes: [YearOutcome], terms: Terms, yearly: Yearly) {
  require are_outcomes(outcomes, terms, yearly)
  claim spends_only_earlier_surplus(outcomes)

  prove every at, each in outcomes {
    covered(each) >= 0 and outcomes[..at + 1].sum(covered) <= outcomes[..at].sum(excess)
  } by {
    surplus_up_to(outcomes, terms, yearly, at)
  }
}

proof fn surplus_up_to(outcomes: [YearOutcome], terms: Terms, yearly: Yearly, end: Int) {
  require are_outcomes(outcomes, terms, yearly), 0 <= end <= outcomes.size
  claim 0
    <= surplus_before(outcomes, end)
    <= outcomes[..end].sum(excess) - outcomes[..end].sum(covered)

  if end > 0 { surplus_up_to(outcomes, terms, yearly, end - 1) }
}

proof fn prove_surplus_earns_no_second_share(case: Case, yearly: Yearly) {
  require case.contract.yearly == yearly

  spec apart = Case {
    ..case,
    contract: Contract { ..case.contract, yearly: Yearly { ..yearly, carry_surplus: false } },
  }

  claim if restate(case) returns a and restate(apart) returns b {
    have_same_shares(original_years(a), original_years(b))
      and have_same_shares(restated_years(a), restated_years(b))
  }

  if restate(case) returns a and restate(apart) returns b {
    spec term = a.term
    prove b.term == term
    prove every year in yearly.years {
      has_same_savings(case, apart, term, periods_in(year, case.contract.periods))
    }

    same_shares(original_years(a), original_years(b), case.contract.fee, yearly)
    same_shares(restated_years(a), restated_years(b), case.contract.fee, yearly)
  }
}

proof fn same_shares(a: [YearOutcome], b: [YearOutcome], terms: Terms, yearly: Yearly) {
  require are_outcomes(a, terms, yearly),
    are_outcomes(b, terms, Yearly { ..yearly, carry_surplus: false })
  require every at, each in a { each.savings_kwh == b[at].savings_kwh }
  claim have_same_shares(a, b)
}

proof fn prove_saving_more_never_lowers_a_fee(case: Case, stores: List<Store>) {
  require case.contract.yearly is not none, stores.size == case.stores.size
  require every at, one in stores { differs_in_readings(one, case.stores[at]) }

  claim if restate(Case { ..case, stores }) returns less and restate(case) returns more {
    if saves_no_more(original_years(less), original_years(more)) {
      earns_no_more(original_years(less), original_years(more))
        and less.original.fee <= more.original.fee
    }
      and if saves_no_more(restated_years(less), restated_years(more)) {
        earns_no_more(restated_years(less), restated_years(more))
          and less.restated.fee <= more.restated.fee
      }
  }

  spec other = Case { ..case, stores }
  if case.contract.yearly is some(yearly)
      and restate(other) returns less
      and restate(case) returns more {
    spec term = more.term
    prove less.term == term
    prove every year in yearly.years {
      has_same_closures(case, other, term, periods_in(year, case.contract.periods))
    } by {
      readings_ease_nothing(case, stores, term, periods_in(year, case.contract.periods))
    }

    if saves_no_more(original_years(less), original_years(more)) {
      better_years(original_years(less), original_years(more), case.contract.fee, yearly)
    }

    if saves_no_more(restated_years(less), restated_years(more)) {
      better_years(restated_years(less), restated_years(more), case.contract.fee, yearly)
    }
  }
}

proof fn readings_ease_nothing(case: Case, stores: List<Store>, term: Period, counted: [Period]) {
  require stores.size == case.stores.size
  require every at, one in stores { differs_in_readings(one, case.stores[at]) }

  spec other = Case { ..case, stores }
  claim has_same_closures(case, other, term, counted)
}

proof fn better_years(less: [YearOutcome], more: [YearOutcome], terms: Terms, yearly: Yearly) {
  require are_outcomes(less, terms, yearly),
    are_outcomes(more, terms, yearly),
    saves_no_more(less, more)
  require every at, each in less { each.guaranteed_kwh == more[at].guaranteed_kwh }
  claim earns_no_more(less, more)
  claim less.sum(each => each.fee.units) <= more.sum(each => each.fee.units)

  prove every at, each in less { each.fee <= more[at].fee } by {
    better_year(less, more, terms, yearly, at)
  }
}

proof fn better_year(
  less: [YearOutcome],
  more: [YearOutcome],
  terms: Terms,
  yearly: Yearly,
  at: Int,
) {
  require are_outcomes(less, terms, yearly),
    are_outcomes(more, terms, yearly),
    saves_no_more(less, more)
  require every other, each in less { each.guaranteed_kwh == more[other].guaranteed_kwh }
  require 0 <= at < less.size
  claim less[at].fee <= more[at].fee and less[at].surplus_left_kwh <= more[at].surplus_left_kwh

  if at > 0 { better_year(less, more, terms, yearly, at - 1) }
}

// The same savings and guarantees come to the same outcomes.
proof fn same_outcomes(a: [YearOutcome], b: [YearOutcome], terms: Terms, yearly: Yearly) {
  require are_outcomes(a, terms, yearly), are_outcomes(b, terms, yearly)
  require every at, each in a {
    each.savings_kwh == b[at].savings_kwh and each.guaranteed_kwh == b[at].guaranteed_kwh
  }

  claim a == b

  prove every at, each in a { each == b[at] } by { same_outcome_at(a, b, terms, yearly, at) }
}

proof fn same_outcome_at(
  a: [YearOutcome],
  b: [YearOutcome],
  terms: Terms,
  yearly: Yearly,
  at: Int,
) {
  require are_outcomes(a, terms, yearly), are_outcomes(b, terms, yearly), 0 <= at < a.size
  require every other, each in a {
    each.savings_kwh == b[other].savings_kwh and each.guaranteed_kwh == b[other].guaranteed_kwh
  }

  claim a[at] == b[at]

  if at > 0 { same_outcome_at(a, b, terms, yearly, at - 1) }
}
