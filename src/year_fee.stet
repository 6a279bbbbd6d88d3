// Works out one year's fee, with the surplus that it uses or leaves, and adds the years' up.
import ./fee { Guarantee, Outcome, Terms, value_of }
import ./units { MicroKwh, Money, to_int }
import ./years { Year }

// What the chain's savings for one year come to. It starts with the fields of an Outcome.
pub data YearOutcome {
  savings_kwh: Int,
  meets_guarantee: Bool,
  shortfall_kwh: Int,  // What's still short once any surplus has been used.
  share: Money,
  penalty: Money,  // What's charged, so it's within any cap.
  fee: Money,
  guaranteed_kwh: Int,
  surplus_used_kwh: Int,
  surplus_left_kwh: Int,  // All that later years can use, whichever year it came from.
  penalty_waived: Money,
}

// Cuts a guarantee by the fraction of the baseline that's lost, and rounds the result up.
pub fn eased(guaranteed_kwh: Guarantee, baseline: MicroKwh, lost: MicroKwh) -> Guarantee {
  require 0 <= lost <= baseline

  if baseline == 0 { return guaranteed_kwh }
  Int(i128(guaranteed_kwh).mul_div(baseline - lost, baseline, :ceiling) else never)
}

// `surplus_kwh` is what earlier years left.
pub fn year_outcome(
  terms: Terms,
  year: Year,
  guaranteed_kwh: Guarantee,
  savings_kwh: Int,
  surplus_kwh: Int,
  carry_surplus: Bool,
) -> YearOutcome {
  excess = i128(savings_kwh) - guaranteed_kwh
  needed = to_int(max(-excess, 0))
  used = min(needed, surplus_kwh)
  kept = if carry_surplus { max(excess, 0) } else { 0 }
  shortfall_kwh = needed - used

  price = year.price_per_kwh else terms.price_per_kwh
  shortfall_price = year.shortfall_price_per_kwh else terms.shortfall_price_per_kwh
  share = value_of(max(savings_kwh, 0), price, terms.contractor_share_percent)
  full_penalty = value_of(shortfall_kwh, shortfall_price, 100)
  penalty = if year.penalty_cap is some(cap) and cap < full_penalty { cap } else { full_penalty }
  YearOutcome {
    savings_kwh,
    meets_guarantee: shortfall_kwh == 0,
    shortfall_kwh,
    share,
    penalty,
    fee: share - penalty,
    guaranteed_kwh,
    surplus_used_kwh: used,
    surplus_left_kwh: to_int(kept + surplus_kwh - used),
    penalty_waived: full_penalty - penalty,
  }
}

pub fn whole_term(outcomes: [YearOutcome]) -> Outcome {
  Outcome {
    savings_kwh: to_int(outcomes.sum(each => i128(each.savings_kwh))),
    meets_guarantee: outcomes.all(each => each.meets_guarantee),
    shortfall_kwh: to_int(outcomes.sum(each => i128(each.shortfall_kwh))),
    share: Money.units(to_int(outcomes.sum(each => i128(each.share.units)))),
    penalty: Money.units(to_int(outcomes.sum(each => i128(each.penalty.units)))),
    fee: Money.units(to_int(outcomes.sum(each => i128(each.fee.units)))),
  }
}
