// Turns the stores' exact savings into whole kilowatt-hours that add up to the chain's.
import ./store { Savings }
import ./units { Energy, per_kwh }

// Savings in whole kilowatt-hours, against the agreed baseline and against the restated one.
pub data WholeKwh { original: Int, restated: Int }

// Rounds the stores' savings for a term or a year, with the original and the restated kept apart.
pub fn in_whole_kwh(exact: [Savings]) -> List<WholeKwh> {
  claim result.size == exact.size
  claim result.sum(one => one.original) == exact.sum(one => one.original.units).floor_div(per_kwh)
  claim result.sum(one => one.restated) == exact.sum(one => one.restated.units).floor_div(per_kwh)
  claim every at, one in exact {
    is_within_a_kwh(result[at].original, one.original.units)
      and is_within_a_kwh(result[at].restated, one.restated.units)
  }

  original = apportion(exact.map(one => one.original))
  restated = apportion(exact.map(one => one.restated))
  List.filled_by(exact.size, at => WholeKwh { original: original[at], restated: restated[at] })
}

type Fraction = Int where 0 <= it < per_kwh

// Rounds the exact total down once, and shares it out by the largest remainder method. Each figure
// is rounded toward minus infinity, so that losses leave positive fractions just as savings do, and
// the kilowatt-hours that those fractions add up to go to the largest. Ties go to the earliest.
fn apportion(exact: [Energy]) -> List<Int> {
  claim result.size == exact.size
  claim result.sum() == exact.sum(energy => energy.units).floor_div(per_kwh)
  claim every at, energy in exact { is_within_a_kwh(result[at], energy.units) }

  fractions: List<Fraction> = exact.map(energy => energy.units.floor_mod(per_kwh))
  spare = Int(fractions.sum(fraction => i128(fraction)) / per_kwh)
  prove exact.sum(energy => energy.units)
    == per_kwh * exact.sum(energy => energy.units.floor_div(per_kwh)) + fractions.sum()
  cutoff = find_cutoff(fractions, spare)

  var spare_for_ties = spare - fractions.count(fraction => fraction > cutoff)
  var shares = List<Int>()
  for at, energy in exact {
    invariant shares.size == at
    invariant 0 <= spare_for_ties <= fractions[at..].count(fraction => fraction == cutoff)
    invariant every done in 0..at { is_within_a_kwh(shares[done], exact[done].units) }
    invariant shares.sum() + spare_for_ties + fractions[at..].count(fraction => fraction > cutoff)
      == exact[..at].sum(each => each.units.floor_div(per_kwh)) + spare

    var share = energy.units.floor_div(per_kwh)
    if fractions[at] > cutoff {
      share += 1
    } else if fractions[at] == cutoff and spare_for_ties > 0 {
      share += 1
      spare_for_ties -= 1
    }

    shares.push(share)
  }

  shares
}

// This is strict, so a figure that's already whole, such as 0, is left as it is.
pub spec fn is_within_a_kwh(kwh: Int, micro_kwh: Int) -> Bool {
  -per_kwh < kwh * per_kwh - micro_kwh < per_kwh
}

// Finds, by bisection, the smallest fraction that gets one of the spare kilowatt-hours.
fn find_cutoff(fractions: [Fraction], spare: Int) -> Int {
  proved require 0 <= spare <= fractions.count(fraction => fraction >= 1)
  claim result >= 1
  claim fractions.count(fraction => fraction > result) <= spare
  claim spare <= fractions.count(fraction => fraction >= result)

  var low = 1, high = per_kwh
  while low + 1 < high {
    middle = (low + high) / 2
    if fractions.count(fraction => fraction >= middle) >= spare {
      low = middle
    } else {
      high = middle
    }
  }

  low
}
