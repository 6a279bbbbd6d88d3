// Picks the readings that count, when a store's list holds several versions of a bill. A bill is
// known by its `from` and `to`.
part reissues_rules, proofs/reissues, proofs/reissues_rules

import time { Date }
import ./day_set { DaySet }
import ./periods { Period }
import ./readings { Reading, figure_touches, is_figure, is_null, is_read_by, reads_no_day_twice }

type Bill = (Date, Date)

fn bill_of(reading: Reading) -> Bill { (reading.from, reading.to) }

// Returns the readings that haven't been replaced, and the withdrawn figures that touch the term,
// leaving out every version of a bill that's been rebilled.
pub fn readings_that_count(readings: [Reading], term: Period) -> List<Reading> {
  claim result == counted_readings(readings, term)
  claim if readings.all(reading => reading.issued is none) { result == readings }

  issues = Issues(readings)
  rebilled = rebilled_bills(readings, issues)
  prove if readings.all(reading => reading.issued is none) {
    counted_readings(readings, term) == readings
  }

  readings.filter(reading => {
    if rebilled.has(bill_of(reading)) { return false }
    if issues.withdraws(reading) { return reading.from <= term.to and term.from <= reading.to }
    not issues.of_all.replaces(reading)
  })
}

// The withdrawn bills whose days are all covered by figures that are no older than their last null.
fn rebilled_bills(readings: [Reading], issues: Issues) -> Set<Bill> {
  proved require issues.describe(readings)
  claim every each: Reading { result.has(bill_of(each)) == is_rebilled(each, readings) }

  withdrawn = Set.of(readings.filter(reading => issues.withdraws(reading)).map(bill_of))
  prove every each: Reading {
    withdrawn.has(bill_of(each)) == is_of_withdrawn_bill(each, readings)
  }

  if withdrawn.is_empty() { return Set() }

  last_nulls = readings
    .filter(reading => withdrawn.has(bill_of(reading)) and not issues.of_all.replaces(reading))
    .sorted_by(issue_day)

  figures = readings.filter(reading => reading.is_figure()).sorted_by(issue_day)
  prove every null: Reading {
    is_billed_since(null, figures) == is_billed_since(null, readings)
  }

  billed_since(last_nulls, figures)
}

// Returns the bills of the nulls whose days have all been billed since. It goes back through time,
// so that each figure is only added once.
fn billed_since(nulls: [Reading], figures: [Reading]) -> Set<Bill> {
  proved require is_in_order_of_issue(nulls), is_in_order_of_issue(figures)
  proved require every figure in figures { is_figure(figure) }
  claim every each: Reading {
    result.has(bill_of(each))
      == any null in nulls { is_same_bill(null, each) and is_billed_since(null, figures) }
  }

  var covered = Set<Bill>(), billed = DaySet(), left = figures.size
  for at, null in reverse nulls {
    invariant 0 <= left <= figures.size and has_days_of(billed, figures[left..])
    invariant every later in left..figures.size {
      every earlier in 0..at { issue_day(nulls[earlier]) <= issue_day(figures[later]) }
    }

    invariant every each: Reading {
      covered.has(bill_of(each))
        == any done in nulls[at..] { is_same_bill(done, each) and is_billed_since(done, figures) }
    }

    while left > 0 and issue_day(figures[left - 1]) >= issue_day(null) {
      left -= 1
      billed.add(figures[left].from, figures[left].to)
    }

    proof billed_so_far(null, figures, left, billed)
    if billed.has_all(null.from, null.to) { covered.add(bill_of(null)) }
  }

  covered
}

// A reading with no `issued` is earlier than any that has one.
fn issue_day(reading: Reading) -> Int {
  if reading.issued is some(date) { date.day_number() } else { Int.min_value() }
}

type Issues { of_all: LatestIssues, of_figures: LatestIssues }

fn Issues.new(readings: [Reading]) -> Issues {
  claim result.describe(readings)

  figures = readings.filter(reading => reading.is_figure())
  Issues { of_all: LatestIssues(readings), of_figures: LatestIssues(figures) }
}

// A figure is withdrawn if only nulls replace it. To drop it would let a null hide a loss, and to
// keep it earns nothing, since the null makes its period missing.
fn Issues.withdraws(self, reading: Reading) -> Bool {
  reading.is_figure() and @of_all.replaces(reading) and not @of_figures.replaces(reading)
}

// When each bill was last issued. A bill is left out if none of its versions says.
type LatestIssues { by_bill: Map<Bill, Date> }

fn LatestIssues.new(readings: [Reading]) -> LatestIssues {
  claim every each: Reading { result.replaces(each) == is_replaced(each, readings) }

  var by_bill = Map<Bill, Date>()
  for at, reading in readings {
    invariant every each: Reading {
      LatestIssues { by_bill }.replaces(each) == is_replaced(each, readings[..at])
    }

    issued = reading.issued else continue
    bill = bill_of(reading)
    by_bill[bill] = max(by_bill.get(bill) else issued, issued)
  }

  LatestIssues { by_bill }
}

fn LatestIssues.replaces(self, reading: Reading) -> Bool {
  latest = @by_bill.get(bill_of(reading)) else return false
  issued = reading.issued else return true
  issued < latest
}
