// Picks the readings that count, when a store's list holds several versions of a bill. A bill is
// known by its `from` and `to`.
part reissues_rules

import time { Date }
import ./periods { Period }
import ./readings { Reading, is_read_by, reads_no_day_twice, touches }

type Bill = (Date, Date)

fn bill_of(reading: Reading) -> Bill { (reading.from, reading.to) }

// Returns the readings that haven't been replaced, and the withdrawn figures that touch the term.
pub fn readings_that_count(readings: [Reading], term: Period) -> List<Reading> {
  claim result == in_force(readings, term)
  claim if readings.all(reading => reading.issued is none) { result == readings }

  issues = Issues(readings)
  readings.filter(reading => {
    if issues.withdraws(reading) { return reading.from <= term.to and term.from <= reading.to }
    not issues.of_all.replaces(reading)
  })
}

type Issues { of_all: LatestIssues, of_figures: LatestIssues }

fn Issues.new(readings: [Reading]) -> Issues {
  figures = readings.filter(reading => reading.kwh is not none)
  Issues { of_all: LatestIssues(readings), of_figures: LatestIssues(figures) }
}

// A figure is withdrawn if only nulls replace it. To drop it would let a null hide a loss, and to
// keep it earns nothing, since the null makes its period missing.
fn Issues.withdraws(self, reading: Reading) -> Bool {
  reading.kwh is not none and @of_all.replaces(reading) and not @of_figures.replaces(reading)
}

// When each bill was last issued. A bill is left out if none of its versions says.
type LatestIssues { by_bill: Map<Bill, Date> }

fn LatestIssues.new(readings: [Reading]) -> LatestIssues {
  claim every each: Reading { result.replaces(each) == is_replaced(each, readings) }

  var by_bill = Map<Bill, Date>()
  for at, reading in readings {
    invariant every each: Reading {
      LatestIssues { by_bill }.replaces(each) == is_replaced(each, readings[..at])
    }

    issued = reading.issued else continue
    bill = bill_of(reading)
    by_bill[bill] = max(by_bill.get(bill) else issued, issued)
  }

  LatestIssues { by_bill }
}

fn LatestIssues.replaces(self, reading: Reading) -> Bool {
  latest = @by_bill.get(bill_of(reading)) else return false
  issued = reading.issued else return true
  issued < latest
}
