// Terms and a lemma that tie the code in reissues.stet to its rules.
part of reissues

spec fn Issues.describe(self, readings: [Reading]) -> Bool {
  every each: Reading {
    @of_all.replaces(each) == is_replaced(each, readings)
      and @withdraws(each) == is_withdrawn(each, readings)
  }
}

spec fn is_in_order_of_issue(readings: [Reading]) -> Bool {
  every at, reading in readings {
    every earlier in 0..at { issue_day(readings[earlier]) <= issue_day(reading) }
  }
}

spec fn has_days_of(billed: DaySet, figures: [Reading]) -> Bool {
  every day: Int {
    billed.has(day) == any figure in figures { is_read_by(day, figure) }
  }
}

proof fn billed_so_far(null: Reading, figures: [Reading], left: Int, billed: DaySet) {
  require is_in_order_of_issue(figures), 0 <= left <= figures.size
  require has_days_of(billed, figures[left..])
  require every later in left..figures.size { issue_day(null) <= issue_day(figures[later]) }
  require left == 0 or issue_day(figures[left - 1]) < issue_day(null)
  claim is_billed_since(null, figures)
    == every day in null.from.day_number()..=null.to.day_number() { billed.has(day) }

  // The figures that are left to add are just those from before the null.
  prove every at, figure in figures { is_issued_after(null, figure) == (at < left) }
}
