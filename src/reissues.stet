// Picks the readings that count, when a store's list holds several versions of a bill. A bill is
// known by its `from` and `to`.
import time { Date }
import ./readings { Reading, in_order_of_date }

type Bill = (Date, Date)

fn bill_of(reading: Reading) -> Bill { (reading.from, reading.to) }

// Returns the readings that haven't been replaced, and then the withdrawn figures that still count.
// Fails if two figures that haven't been replaced overlap.
pub fn readings_that_count(readings: [Reading]) -> List<Reading> {
  latest = LatestIssues(readings)
  standing = readings.filter(reading => not latest.replaces(reading))
  if standing.size == readings.size { return standing }

  // A figure is withdrawn if only nulls replace it. To drop it would let a null hide a loss, and to
  // keep it earns nothing, since the null makes its period missing.
  figures = readings.filter(reading => reading.kwh is not none)
  latest_figures = LatestIssues(figures)
  withdrawn = figures.filter(each => latest.replaces(each) and not latest_figures.replaces(each))
  standing + uncontested(withdrawn, in_order_of_date(standing))
}

// Leaves out the withdrawn figures that tie, or overlap one that's `taken`. Without their nulls
// they'd be refused, so no fee has ever counted them.
fn uncontested(withdrawn: [Reading], taken: [Reading]) -> List<Reading> {
  var copies = Map<Bill, Int>()
  for figure in withdrawn { copies.increment(bill_of(figure)) }
  withdrawn.filter(figure => copies.get(bill_of(figure)) == 1 and not overlaps_any(figure, taken))
}

fn overlaps_any(figure: Reading, taken: [Reading]) -> Bool {
  next = taken.partition_point(other => other.to < figure.from)
  next < taken.size and taken[next].from <= figure.to
}

// When each bill was last issued. A bill is left out if none of its versions says.
type LatestIssues { by_bill: Map<Bill, Date> }

fn LatestIssues.new(readings: [Reading]) -> LatestIssues {
  var by_bill = Map<Bill, Date>()
  for reading in readings {
    issued = reading.issued else continue
    bill = bill_of(reading)
    by_bill[bill] = max(by_bill.get(bill) else issued, issued)
  }

  LatestIssues { by_bill }
}

fn LatestIssues.replaces(self, reading: Reading) -> Bool {
  latest = @by_bill.get(bill_of(reading)) else return false
  issued = reading.issued else return true
  issued < latest
}
