import ./helpers { year }
import ./years { PenaltyCap }

// The contractor gets 8 cents for each kWh saved, and pays 15 cents for each that it's short.
const terms = Terms {
  price_per_kwh: 0.2,
  contractor_share_percent: 40,
  guaranteed_kwh: 5000,
  shortfall_price_per_kwh: 0.15,
}

// The year's guarantee is 1,000 kWh, and surplus is carried.
fn settled(savings_kwh: Int, surplus_kwh: Int = 0, given: Year = year(1, 3)) -> YearOutcome {
  year_outcome(terms, given, 1000, savings_kwh, surplus_kwh, true)
}

test "savings above the guarantee join the surplus, but only if it's carried" {
  expect settled(1300, 50).surplus_left_kwh == 350
  expect settled(1000, 50).surplus_left_kwh == 50
  expect year_outcome(terms, year(1, 3), 1000, 1300, 0, false).surplus_left_kwh == 0
}

test "a year that falls short uses just the surplus that it needs, and gets no share of it" {
  expect settled(700, 450) == YearOutcome {
    savings_kwh: 700,
    meets_guarantee: true,
    shortfall_kwh: 0,
    share: 56,
    penalty: 0,
    fee: 56,
    guaranteed_kwh: 1000,
    surplus_used_kwh: 300,
    surplus_left_kwh: 150,
    penalty_waived: 0,
  }
}

test "a year misses its guarantee by what the surplus doesn't cover" {
  expect settled(700, 300).meets_guarantee

  found = settled(700, 299)
  expect not found.meets_guarantee and found.shortfall_kwh == 1 and found.fee == 55.85
  expect found.surplus_used_kwh == 299 and found.surplus_left_kwh == 0
}

test "surplus covers a loss too, which earns no share" {
  found = settled(-200, 1250)
  expect found.meets_guarantee and found.fee == 0
  expect found.surplus_used_kwh == 1200 and found.surplus_left_kwh == 50
}

test "a year's own prices replace the contract's, one at a time" {
  dearer = settled(700, given: Year { ..year(1, 3), price_per_kwh: 0.5 })
  expect dearer.share == 140 and dearer.penalty == 45

  lenient = settled(700, given: Year { ..year(1, 3), shortfall_price_per_kwh: 0 })
  expect lenient.share == 56 and lenient.penalty == 0
}

test "the penalty above the cap is waived, though the guarantee is still missed" {
  cap: PenaltyCap = each(0, 44.99, 45)
  found = settled(700, given: Year { ..year(1, 3), penalty_cap: cap })
  expect found.penalty == cap and found.penalty_waived == 45 - cap and found.fee == 56 - cap
  expect not found.meets_guarantee and found.shortfall_kwh == 300
}

test "a cap that isn't reached changes nothing, and one that is doesn't spare the surplus" {
  expect settled(700, given: Year { ..year(1, 3), penalty_cap: 45.01 }) == settled(700)
  expect settled(700, 100, Year { ..year(1, 3), penalty_cap: 0 }).surplus_left_kwh == 0
}

test "an eased guarantee is rounded up, however little is over" {
  expect eased(1000, 9000, 1800) == 800
  expect eased(1000, 9_000_000_000, 1_799_999_999) == 801
  expect eased(1000, 9000, 0) == 1000 and eased(1000, 9000, 9000) == 0
}

test "a baseline of zero eases nothing" { expect eased(1000, 0, 0) == 1000 }

test "easing is exact for the largest figures" {
  expect eased(Int.max_value(), i128(1) << 100, i128(1) << 99) == 1 << 62
}

test "the term is the sum of its years, and meets its guarantee only if they all do" {
  expect whole_term([settled(1000), settled(1200)]).meets_guarantee
  expect whole_term([settled(-100), settled(900), settled(9000)]) == Outcome {
    savings_kwh: 9800,
    meets_guarantee: false,
    shortfall_kwh: 1200,
    share: 792,
    penalty: 180,
    fee: 612,
  }
}

test "figures that don't fit are refused" {
  expect settled(each(Int.min_value(), Int.max_value())) fails :too_large
  expect settled(1001, Int.max_value()) fails :too_large

  rich = settled(1_000_000_000_000_000_000)
  expect whole_term([rich, rich]) fails :too_large
}
