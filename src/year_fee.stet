// Applies the fee to one year, with its own terms and the surplus so far, and adds the years' up.
import ./fee { Guarantee, Outcome, Terms, assess, is_rounded }
import ./units { MicroKwh, Money, to_int }
import ./years { Year, Yearly }

// What the chain's savings for one year come to. It starts with the fields of an Outcome.
pub data YearOutcome {
  savings_kwh: Int,
  meets_guarantee: Bool,
  shortfall_kwh: Int,  // What's still short once any surplus has been used.
  share: Money,
  penalty: Money,  // What's charged, so it's within any cap.
  fee: Money,
  guaranteed_kwh: Int,
  surplus_used_kwh: Int,
  surplus_left_kwh: Int,  // All that later years can use, whichever year it came from.
  penalty_waived: Money,
}

internal fn YearOutcome.outcome(self) -> Outcome {
  Outcome {
    savings_kwh: @savings_kwh,
    meets_guarantee: @meets_guarantee,
    shortfall_kwh: @shortfall_kwh,
    share: @share,
    penalty: @penalty,
    fee: @fee,
  }
}

// Cuts a guarantee by the fraction of the baseline that's lost, and rounds the result up.
pub fn eased(guaranteed_kwh: Guarantee, baseline: MicroKwh, lost: MicroKwh) -> Guarantee {
  require 0 <= lost <= baseline
  claim result == cut_by(guaranteed_kwh, baseline, lost)
  claim result <= guaranteed_kwh

  if baseline == 0 { return guaranteed_kwh }
  Int(i128(guaranteed_kwh).mul_div(baseline - lost, baseline, :ceiling) else never)
}

pub spec fn cut_by(guaranteed_kwh: Int, baseline: Int, lost: Int) -> Int {
  if baseline > 0 {
    (guaranteed_kwh * (baseline - lost)).ceil_div(baseline)
  } else {
    guaranteed_kwh
  }
}

// `surplus_kwh` is what earlier years left.
pub fn year_outcome(
  terms: Terms,
  year: Year,
  guaranteed_kwh: Guarantee,
  savings_kwh: Int,
  surplus_kwh: Int,
  carry_surplus: Bool,
) -> YearOutcome {
  require surplus_kwh >= 0
  claim if succeeds {
    result.savings_kwh == savings_kwh and result.guaranteed_kwh == guaranteed_kwh
  }

  claim if succeeds {
    is_year_outcome(result, terms, year, surplus_kwh, carry_surplus)
  }

  own_terms = Terms {
    ..terms,
    price_per_kwh: year.price_per_kwh else terms.price_per_kwh,
    guaranteed_kwh,
    shortfall_price_per_kwh: year.shortfall_price_per_kwh else terms.shortfall_price_per_kwh,
  }

  found = assess(own_terms, savings_kwh, surplus_kwh, year.penalty_cap)
  kept = if carry_surplus { max(i128(savings_kwh) - guaranteed_kwh, 0) } else { 0 }
  YearOutcome {
    savings_kwh,
    meets_guarantee: found.outcome.meets_guarantee,
    shortfall_kwh: found.outcome.shortfall_kwh,
    share: found.outcome.share,
    penalty: found.outcome.penalty,
    fee: found.outcome.fee,
    guaranteed_kwh,
    surplus_used_kwh: found.surplus_used_kwh,
    surplus_left_kwh: to_int(kept + surplus_kwh - found.surplus_used_kwh),
    penalty_waived: found.penalty_waived,
  }
}

// The rest of the outcome follows from its savings and its guarantee.
pub spec fn is_year_outcome(
  found: YearOutcome,
  terms: Terms,
  year: Year,
  surplus_kwh: Int,
  carry_surplus: Bool,
) -> Bool {
  covered = found.savings_kwh + surplus_kwh
  above = max(found.savings_kwh - found.guaranteed_kwh, 0)
  price = (year.price_per_kwh else terms.price_per_kwh).units
  shortfall_price = (year.shortfall_price_per_kwh else terms.shortfall_price_per_kwh).units
  shared = max(found.savings_kwh, 0) * price * terms.contractor_share_percent.units
  due = found.penalty.units + found.penalty_waived.units
  found.meets_guarantee == (covered >= found.guaranteed_kwh)
    and found.shortfall_kwh == max(found.guaranteed_kwh - covered, 0)
    and found.surplus_used_kwh == min(max(found.guaranteed_kwh - found.savings_kwh, 0), surplus_kwh)
    and found.surplus_left_kwh
      == surplus_kwh - found.surplus_used_kwh + (if carry_surplus { above } else { 0 })
    and is_rounded(found.share.units, shared, 100_000_000)
    and is_rounded(due, found.shortfall_kwh * shortfall_price, 10_000)
    and found.penalty.units
      == (if year.penalty_cap is some(cap) { min(due, cap.units) } else { due })
    and found.fee.units == found.share.units - found.penalty.units
}

// There's an outcome for each year, which starts with the surplus that the one before it left.
pub spec fn are_outcomes(found: [YearOutcome], terms: Terms, yearly: Yearly) -> Bool {
  found.size == yearly.years.size and every at, year in yearly.years {
    is_year_outcome(found[at], terms, year, surplus_before(found, at), yearly.carry_surplus)
  }
}

pub spec fn surplus_before(outcomes: [YearOutcome], at: Int) -> Int {
  if 0 < at <= outcomes.size { outcomes[at - 1].surplus_left_kwh } else { 0 }
}

pub fn whole_term(outcomes: [YearOutcome]) -> Outcome {
  claim if succeeds { is_sum_of(result, outcomes) }

  Outcome {
    savings_kwh: to_int(outcomes.sum(each => i128(each.savings_kwh))),
    meets_guarantee: outcomes.all(each => each.meets_guarantee),
    shortfall_kwh: to_int(outcomes.sum(each => i128(each.shortfall_kwh))),
    share: Money.units(to_int(outcomes.sum(each => i128(each.share.units)))),
    penalty: Money.units(to_int(outcomes.sum(each => i128(each.penalty.units)))),
    fee: Money.units(to_int(outcomes.sum(each => i128(each.fee.units)))),
  }
}

pub spec fn is_sum_of(found: Outcome, outcomes: [YearOutcome]) -> Bool {
  found.savings_kwh == outcomes.sum(each => each.savings_kwh)
    and found.meets_guarantee == (every each in outcomes { each.meets_guarantee })
    and found.shortfall_kwh == outcomes.sum(each => each.shortfall_kwh)
    and found.share.units == outcomes.sum(each => each.share.units)
    and found.penalty.units == outcomes.sum(each => each.penalty.units)
    and found.fee.units == outcomes.sum(each => each.fee.units)
}
