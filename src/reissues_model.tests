// Compares reissued and rebilled readings with a plain model. Most are tried on one shop, whose
// baseline is 3,000 kWh a period. It has a few bills, with several versions of each, so that ties
// and overlaps are common.
import random
import ./baseline_model { World, build, term }
import ./years_model { Plan, build_yearly }
import ./helpers { day, reading, reissue, shop, short_case, withdrawn_bill }
import ./readings { Reading }
import ./restatement { Case, restate }
import ./units { Energy, Usage }

type Issue = Int where 0 <= it <= 3
type Thousands = Int where 0 <= it <= 4

table Span      | from: Int | to: Int {
  first_period  | 1         | 3
  first_day     | 1         | 1
  next_two_days | 2         | 3
  second_period | 4         | 6
  across_edge   | 3         | 4
  after_term    | 7         | 9
}

// An `issue` of 0 means that there's no date, and `thousands` of 0 that there's no figure.
data Version { issue: Issue, thousands: Thousands }
type Versions = List<Version> where it.size <= 4
data Bill { span: Span, versions: Versions }
type Bills = List<Bill> where it.size <= 3
data Row { span: Span, issue: Int, kwh: Int? }

fn rows_of(bills: [Bill]) -> List<Row> {
  bills.flat_map(bill => bill.versions.map(version => Row {
    span: bill.span,
    issue: version.issue,
    kwh: if version.thousands == 0 { none } else { version.thousands * 1000 },
  }))
}

fn Row.reading(self) -> Reading {
  figure = @kwh.map(kwh => Usage(kwh))
  if @issue == 0 { return helpers.reading(@span.from, @span.to, figure) }
  reissue(@span.from, @span.to, figure, issued: @issue)
}

fn Row.is_figure(self) -> Bool { @kwh is not none }

fn Row.is_null(self) -> Bool { @kwh is none }

fn Row.covers(self, today: Int) -> Bool { @span.from <= today <= @span.to }

fn Row.is_replaced(self, rows: [Row]) -> Bool {
  rows.any(other => other.span == @span and other.issue > @issue)
}

fn Row.is_rebilled(self, rows: [Row]) -> Bool {
  own = rows.filter(row => row.span == @span)
  last_figure = own.filter(row => row.is_figure()).map(row => row.issue).max() else return false
  last_null = own.filter(row => row.is_null()).map(row => row.issue).max() else return false
  last_figure < last_null and billed_days.filter(today => @covers(today)).all(today => {
    rows.any(row => row.is_figure() and row.covers(today) and row.issue >= last_null)
  })
}

fn figures_that_count(rows: [Row]) -> List<Row> {
  figures = rows.filter(row => row.is_figure())
  last = figures.filter(row => not row.is_replaced(figures) and not row.is_rebilled(rows))
  last.filter(row => not row.is_replaced(rows) or term.any(today => row.covers(today)))
}

const billed_days = [1, 2, 3, 4, 5, 6, 7, 8, 9]

fn billed_case(rows: [Row]) -> Case {
  short_case([shop("a", rows.map(row => row.reading()))], period_count: 2, guaranteed_kwh: 1500)
}

fn expect_rows_to_match_the_model(rows: [Row], seed: u64) {
  figures = figures_that_count(rows)
  nulls =
    rows.filter(row => row.is_null() and not row.is_replaced(rows) and not row.is_rebilled(rows))
  var case = billed_case(rows), rng = random.new(seed)
  rng.shuffle(edit case.stores[0].readings)

  if billed_days.first_where(today => figures.count(row => row.covers(today)) > 1) is some(first) {
    expect restate(case) fails restatement.Refusal { problem: :readings_overlap(date), .. }
      and date == day(first)
  } else if figures.any(row => row.span == :across_edge) {
    expect restate(case) fails restatement.Refusal { problem: :reading_crosses_periods(_), .. }
  } else {
    expected = [[1, 2, 3], [4, 5, 6]].map(days => {
      shown = 3000 - figures.filter(row => days.has(row.span.from)).sum(row => row.kwh else 0)
      is_read = days.all(today => {
        figures.any(row => row.covers(today)) and not nulls.any(row => row.covers(today))
      })

      Energy(if is_read { shown } else { min(shown, 0) })
    })

    expect restate(case).stores[0].exact.periods.map(each => each.savings.restated) == expected[..]
  }
}

test "reissued readings match the model, in any order" (bills: Bills, seed: u64) {
  expect_rows_to_match_the_model(rows_of(bills), seed)
}

// Those bills are seldom rebilled. Here each span has at most one figure, which is usually
// withdrawn a day or two after it's issued, and the last bills may cover them all.
data Attempt { issue: Issue, thousands: Thousands, withdrawn_after: Issue }
data History { attempts: [Attempt?; 6], last_issue: Issue?, is_split: Bool }

fn History.rows(self) -> List<Row> {
  var rows = List<Row>()
  for at, span in Span.all {
    attempt = @attempts[at] else continue
    rows.push(Row { span, issue: attempt.issue, kwh: attempt.thousands * 1000 })
    rows.push(Row { span, issue: attempt.issue + attempt.withdrawn_after, kwh: none })
  }

  issue = @last_issue else return rows
  first: List<Span> = if @is_split { [:first_day, :next_two_days] } else { [:first_period] }
  rows + (first + [:second_period]).map(span => Row { span, issue: 3 + issue, kwh: 1000 })
}

test "rebilled readings match the model, in any order" (history: History, seed: u64) {
  expect_rows_to_match_the_model(history.rows(), seed)
}

test "repeating a reading changes nothing, or is refused" (bills: Bills, history: History) {
  rows = each(rows_of(bills), history.rows())
  expected = restate(billed_case(rows)) catch _ { return }
  for row in rows {
    found = restate(billed_case(rows + [row])) catch refusal {
      expect row.is_figure() and refusal.problem == :readings_overlap(day(row.span.from))
      continue
    }

    expect found == expected
  }
}

type FewDays = Int where 0 <= it <= 3
data Outside { is_before: Bool, gap: FewDays, extra_days: FewDays, kwh: Usage }

test "withdrawn figures outside the term change nothing" (world: World, outside: List<Outside>) {
  var case = build(world)
  case.stores[0].readings += [reading(-5, 0, 900), reading(7, 12, 900)]
  expected = restate(case)
  for bill in outside {
    from = if bill.is_before { -bill.gap - bill.extra_days } else { 7 + bill.gap }
    case.stores[0].readings += withdrawn_bill(from, from + bill.extra_days, bill.kwh)
  }

  expect restate(case) == expected
}

// A supplier bills days 0 to 7 in parts, each of which ends at a cut, and then withdraws them all.
// The next round is issued on the day of those nulls, or the day after.
data Round { cuts: [Bool; 7], kwh: Usage, is_repeated: Bool, is_prompt: Bool }

fn Round.readings(self, issued: Int) -> List<Reading> {
  var listed = List<Reading>(), from = 0
  for to in 0..=7 {
    if to < 7 and not @cuts[to] { continue }
    listed.push(reissue(from, to, @kwh, issued))
    listed.push(reissue(from, to, none, issued + if @is_prompt { 2 } else { 1 }))
    from = to + 1
  }

  if @is_repeated { listed + listed } else { listed }
}

test "bills that were withdrawn and billed again, however they were cut, change nothing" (
  world: World,
  rounds: List<Round>,
  seed: u64,
) {
  var case = build(world), rng = random.new(seed)
  last_bills = [(-1, 0), (1, 3), (4, 4), (5, 6), (7, 9)].map(
    ((from, to)) => reissue(from, to, 1200, issued: 2 * rounds.size)
  )
  var earlier = List<Reading>()
  for at, round in rounds { earlier += round.readings(issued: 2 * at) }

  // A null with the same dates and day of issue as one of the last bills still marks its days.
  ties = earlier.filter(null => last_bills.any(bill => null == Reading { ..bill, kwh: none }))
  case.stores[0].readings = last_bills + ties
  expected = restate(case)
  case.stores[0].readings = last_bills + earlier
  rng.shuffle(edit case.stores[0].readings)

  expect restate(case) == expected
}

// Tries a null for each span and date of issue, unless the rows are refused without one.
fn expect_no_null_raises_the_fee(rows: [Row]) {
  before = restate(billed_case(rows)) catch _ { return }
  for span in Span.all {
    for issue in 0..=7 {
      after = restate(billed_case(rows + [Row { span, issue, kwh: none }])) catch refusal {
        // It may have withdrawn a rebilled bill again, after its new figures were issued.
        expect refusal.problem is :readings_overlap(_)
        continue
      }

      expect after.restated.fee <= before.restated.fee
    }
  }
}

test "whenever a null is issued, it doesn't raise the fee" (bills: Bills, history: History) {
  expect_no_null_raises_the_fee(rows_of(bills))
  expect_no_null_raises_the_fee(history.rows())
}

test "a null doesn't raise the fee of a bill that took the place of a withdrawn one" {
  expect_no_null_raises_the_fee([
    Row { span: :first_period, issue: 0, kwh: 2000 },
    Row { span: :first_period, issue: 1, kwh: none },
    Row { span: :first_day, issue: 2, kwh: 1000 },
    Row { span: :next_two_days, issue: 2, kwh: 4000 },
  ])
}

test "earlier versions of every reading change nothing in a statement" (
  world: World,
  plan: Plan,
  earlier: Versions,
) {
  var case = if each(false, true) { build_yearly(world, plan) } else { build(world) }
  expected = restate(case)
  for edit one in case.stores {
    one.readings = one.readings.flat_map(given => {
      latest: List<Reading> = [Reading { ..given, issued: day(4) }]
      if given.kwh is none { return latest }
      latest + rows_of([Bill { span: :first_day, versions: earlier }])
        .map(row => Reading { ..row.reading(), from: given.from, to: given.to })
    })
  }

  expect restate(case) == expected
}
