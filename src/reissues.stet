// Picks the readings that count, when a store's list holds several versions of a bill. A bill is
// known by its `from` and `to`.
part reissues_rules

import time { Date }
import ./readings {
  Reading, in_order_of_date, is_in_order, is_read_by, overlap, reads_no_day_twice,
}

type Bill = (Date, Date)

fn bill_of(reading: Reading) -> Bill { (reading.from, reading.to) }

// Returns the readings that haven't been replaced, and then the withdrawn figures that still count.
// Fails if two figures that haven't been replaced overlap.
pub fn readings_that_count(readings: [Reading]) -> List<Reading> {
  claim if succeeds { result == in_force(readings) }
  claim if readings.all(reading => reading.issued is none) { succeeds and result == readings }

  latest = LatestIssues(readings)
  standing = readings.filter(reading => not latest.replaces(reading))
  prove standing == standing_in(readings)
  prove if readings.all(reading => reading.issued is none) { standing == readings }
  if standing.size == readings.size { return standing }

  // A figure is withdrawn if only nulls replace it. To drop it would let a null hide a loss, and to
  // keep it earns nothing, since the null makes its period missing.
  latest_figures = LatestIssues(readings.filter(reading => reading.kwh is not none))
  withdrawn = readings.filter(reading => {
    reading.kwh is not none and latest.replaces(reading) and not latest_figures.replaces(reading)
  })

  prove every each in readings {
    is_withdrawn(each, readings)
      == (each.kwh is not none and latest.replaces(each) and not latest_figures.replaces(each))
  }

  prove withdrawn == withdrawn_in(readings)

  taken = in_order_of_date(standing)
  proof same_contests(readings, taken)
  standing + uncontested(withdrawn, taken)
}

// Leaves out the withdrawn figures that tie, or overlap one that's `taken`. Without their nulls
// they'd be refused, so no fee has ever counted them.
fn uncontested(withdrawn: [Reading], taken: [Reading]) -> List<Reading> {
  proved require is_in_order(taken), every figure in withdrawn { figure.kwh is not none }
  claim result == withdrawn.filter(figure => is_uncontested(figure, withdrawn, taken))

  var copies = Map<Bill, Int>()
  for at, figure in withdrawn {
    invariant every each: Reading {
      (copies.get(bill_of(each)) else 0)
        == withdrawn[..at].count(other => is_same_bill(other, each))
    }

    copies.increment(bill_of(figure))
  }

  withdrawn.filter(figure => copies.get(bill_of(figure)) == 1 and not overlaps_any(figure, taken))
}

fn overlaps_any(figure: Reading, taken: [Reading]) -> Bool {
  proved require is_in_order(taken), figure.kwh is not none
  claim result == any other in taken { overlap(other, figure) }

  next = taken.partition_point(other => other.to < figure.from)
  next < taken.size and taken[next].from <= figure.to
}

// When each bill was last issued. A bill is left out if none of its versions says.
type LatestIssues { by_bill: Map<Bill, Date> }

fn LatestIssues.new(readings: [Reading]) -> LatestIssues {
  claim every each: Reading { result.replaces(each) == is_replaced(each, readings) }

  var by_bill = Map<Bill, Date>()
  for at, reading in readings {
    invariant every each: Reading {
      LatestIssues { by_bill }.replaces(each) == is_replaced(each, readings[..at])
    }

    issued = reading.issued else continue
    bill = bill_of(reading)
    by_bill[bill] = max(by_bill.get(bill) else issued, issued)
  }

  LatestIssues { by_bill }
}

fn LatestIssues.replaces(self, reading: Reading) -> Bool {
  latest = @by_bill.get(bill_of(reading)) else return false
  issued = reading.issued else return true
  issued < latest
}
