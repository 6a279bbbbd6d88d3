// What must always hold of a yearly contract. The laws in laws.stet cover its years too.
part of laws

// Though each is a sum over the years, the stores' figures for the term add up to the chain's.
pub proof fn stores_add_up_to_the_term(case: Case) {
  claim if restate(case) returns found { stores_add_up(found) }

  prove_stores_add_up_to_the_term(case)
}

spec fn stores_add_up(found: Statement) -> Bool {
  found.stores.sum(one => one.original_kwh) == found.original.savings_kwh
    and found.stores.sum(one => one.restated_kwh) == found.restated.savings_kwh
}

// The years' settlements net to the term's.
pub proof fn one_payment_settles_every_year(case: Case) {
  claim if restate(case) returns found and found.years is some(settled) {
    settled.sum(each => balance(each.settlement)) == balance(found.settlement)
  }

  prove_one_payment_settles_every_year(case)
}

// The cents that the chain pays the contractor.
spec fn balance(settlement: Settlement) -> Int {
  match settlement {
    :top_up(amount) => amount.units
    :recover(amount) => -amount.units
    :settled => 0
  }
}

// A surplus kilowatt-hour covers at most one of shortfall, and only in a later year.
pub proof fn surplus_is_used_once_and_only_later(case: Case) {
  claim if restate(case) returns found {
    spends_only_earlier_surplus(original_years(found))
      and spends_only_earlier_surplus(restated_years(found))
  }

  prove_surplus_is_used_once_and_only_later(case)
}

// Up to any year, no more shortfall has been covered than the years before it saved over their
// guarantees.
spec fn spends_only_earlier_surplus(outcomes: [YearOutcome]) -> Bool {
  every at, each in outcomes {
    covered(each) >= 0 and outcomes[..at + 1].sum(covered) <= outcomes[..at].sum(excess)
  }
}

spec fn covered(found: YearOutcome) -> Int {
  max(found.guaranteed_kwh - found.savings_kwh, 0) - found.shortfall_kwh
}

spec fn excess(found: YearOutcome) -> Int { max(found.savings_kwh - found.guaranteed_kwh, 0) }

// Every year's share is the same whether or not surplus is carried.
pub proof fn surplus_earns_no_second_share(case: Case, yearly: Yearly) {
  require case.contract.yearly == yearly

  spec apart = Case {
    ..case,
    contract: Contract { ..case.contract, yearly: Yearly { ..yearly, carry_surplus: false } },
  }

  claim if restate(case) returns a and restate(apart) returns b {
    have_same_shares(original_years(a), original_years(b))
      and have_same_shares(restated_years(a), restated_years(b))
  }

  prove_surplus_earns_no_second_share(case, yearly)
}

spec fn have_same_shares(a: [YearOutcome], b: [YearOutcome]) -> Bool {
  a.size == b.size and every at, each in a { each.share == b[at].share }
}

// With other readings that save at least as much in every year, no year's fee is lower, and nor is
// the term's.
pub proof fn saving_more_never_lowers_a_fee(case: Case, stores: List<Store>) {
  require case.contract.yearly is not none, stores.size == case.stores.size
  require every at, one in stores { differs_in_readings(one, case.stores[at]) }

  claim if restate(Case { ..case, stores }) returns less and restate(case) returns more {
    if saves_no_more(original_years(less), original_years(more)) {
      earns_no_more(original_years(less), original_years(more))
        and less.original.fee <= more.original.fee
    }
      and if saves_no_more(restated_years(less), restated_years(more)) {
        earns_no_more(restated_years(less), restated_years(more))
          and less.restated.fee <= more.restated.fee
      }
  }

  prove_saving_more_never_lowers_a_fee(case, stores)
}

spec fn saves_no_more(less: [YearOutcome], more: [YearOutcome]) -> Bool {
  less.size == more.size and every at, each in less { each.savings_kwh <= more[at].savings_kwh }
}
