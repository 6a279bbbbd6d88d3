// Tests the chain-wide guarantee, and works out the fee and who owes whom.
import ./problem { Problem }
import ./units { Money, Percent, to_int }

pub type Price = Decimal(6) where it >= 0
pub type Guarantee = Int where it >= 0

pub data Terms {
  price_per_kwh: Price,
  contractor_share_percent: Percent,
  guaranteed_kwh: Guarantee,
  shortfall_price_per_kwh: Price,
}

// What the chain's savings for a term or a year come to under the contract.
pub data Outcome {
  savings_kwh: Int,
  meets_guarantee: Bool,
  shortfall_kwh: Int,
  share: Money,
  penalty: Money,
  fee: Money,  // The share less the penalty. If it's negative, the contractor pays the chain.
}

// The chain tops the fee up, or recovers some of it. The amount is always positive.
pub type Settlement = top_up(Money) | recover(Money) | settled

// Says whether `cents` is `exact / scale` to the nearest cent, with halves going up.
pub spec fn is_rounded(cents: Int, exact: Int, scale: Int) -> Bool {
  -scale < 2 * (cents * scale - exact) <= scale
}

pub fn value_of(kwh: Int, price: Price, percent: Percent) -> Money {
  require kwh >= 0
  claim if succeeds {
    is_rounded(result.units, kwh * price.units * percent.units, 100_000_000)
  }

  // A price counts millionths and a percentage ten-thousandths, so a cent is 10^8 of their product.
  exact = (i128(kwh) * price.units).checked_mul(percent.units) else fail Problem.too_large
  Money.units(to_int(exact.div_round(100_000_000, :half_up) else never))
}

// A term that's settled as a whole has no surplus to use, and no cap.
pub fn outcome(terms: Terms, savings_kwh: Int) -> Outcome {
  claim if succeeds { is_outcome(result, terms, savings_kwh) }
  claim if succeeds and savings_kwh <= 0 { result.fee <= 0 }

  assess(terms, savings_kwh, surplus_kwh: 0, penalty_cap: none).outcome
}

// An outcome, and what was taken off its shortfall and its penalty.
pub data Assessment { outcome: Outcome, surplus_used_kwh: Int, penalty_waived: Money }

// Works out the fee, for a term or for a year. `surplus_kwh` is what may cover a shortfall.
pub fn assess(terms: Terms, savings_kwh: Int, surplus_kwh: Int, penalty_cap: Money?) -> Assessment {
  require surplus_kwh >= 0

  needed = to_int(max(i128(terms.guaranteed_kwh) - savings_kwh, 0))
  surplus_used_kwh = min(needed, surplus_kwh)
  shortfall_kwh = needed - surplus_used_kwh

  share = value_of(max(savings_kwh, 0), terms.price_per_kwh, terms.contractor_share_percent)
  full_penalty = value_of(shortfall_kwh, terms.shortfall_price_per_kwh, 100)
  penalty = if penalty_cap is some(cap) and cap < full_penalty { cap } else { full_penalty }
  Assessment {
    outcome: Outcome {
      savings_kwh,
      meets_guarantee: shortfall_kwh == 0,
      shortfall_kwh,
      share,
      penalty,
      fee: share - penalty,
    },
    surplus_used_kwh,
    penalty_waived: full_penalty - penalty,
  }
}

pub spec fn is_outcome(found: Outcome, terms: Terms, savings_kwh: Int) -> Bool {
  shared = max(savings_kwh, 0) * terms.price_per_kwh.units * terms.contractor_share_percent.units
  found.savings_kwh == savings_kwh
    and found.meets_guarantee == (savings_kwh >= terms.guaranteed_kwh)
    and found.shortfall_kwh == max(terms.guaranteed_kwh - savings_kwh, 0)
    and is_rounded(found.share.units, shared, 100_000_000)
    and is_rounded(
      found.penalty.units,
      found.shortfall_kwh * terms.shortfall_price_per_kwh.units,
      10_000,
    )
    and found.fee.units == found.share.units - found.penalty.units
}

pub proof fn saving_more_never_earns_less(terms: Terms, less: Outcome, more: Outcome) {
  require is_outcome(less, terms, less.savings_kwh), is_outcome(more, terms, more.savings_kwh)
  require less.savings_kwh <= more.savings_kwh
  claim less.fee <= more.fee
}

pub fn settle(fee: Money, paid: Money) -> Settlement {
  claim if succeeds { is_settlement(result, fee, paid) }

  amount = Money.units(to_int((i128(fee.units) - paid.units).abs()))
  if fee > paid { :top_up(amount) } else if fee < paid { :recover(amount) } else { :settled }
}

// Says whether the contractor has had exactly its fee once the settlement is paid.
pub spec fn is_settlement(settlement: Settlement, fee: Money, paid: Money) -> Bool {
  match settlement {
    :top_up(amount) => amount > 0 and paid.units + amount.units == fee.units
    :recover(amount) => amount > 0 and paid.units - amount.units == fee.units
    :settled => paid == fee
  }
}
