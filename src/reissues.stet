// Picks the readings that count, when a store's list holds several versions of a bill. A bill is
// known by its `from` and `to`.
import time { Date }
import ./readings { Reading }

// Returns the readings that count, in the order that they were given.
pub fn without_replaced(readings: [Reading]) -> List<Reading> {
  latest = LatestIssues(readings)
  readings.filter(reading => not latest.replaces(reading))
}

// When each bill was last issued. A bill is left out if none of its versions says.
type LatestIssues { by_bill: Map<(Date, Date), Date> }

fn LatestIssues.new(readings: [Reading]) -> LatestIssues {
  var by_bill = Map<(Date, Date), Date>()
  for reading in readings {
    issued = reading.issued else continue
    bill = (reading.from, reading.to)
    by_bill[bill] = max(by_bill.get(bill) else issued, issued)
  }

  LatestIssues { by_bill }
}

fn LatestIssues.replaces(self, reading: Reading) -> Bool {
  latest = @by_bill.get((reading.from, reading.to)) else return false
  issued = reading.issued else return true
  issued < latest
}
