// Compares the library with a plain model of README.md and NOTES.md, on generated chains. The term
// is two periods of three days, and every figure is a whole number, so that ties are common.
import random
import ./changes { Change, Equipment, Party, Ruling, Standby }
import ./fee
import ./formula { Formula, Temperatures }
import ./helpers { day, hours, period, reading, reissue, shop, short_case, withdrawn_bill, year }
import ./readings { Reading }
import ./restatement { Case, Contract, restate }
import ./store { Store }
import ./units { Celsius, Energy, Kwh, Money, Percent, Usage }
import ./decisions
import ./year_fee { YearOutcome }
import ./years { Year, Yearly }

type Day = Int where 0 <= it <= 7  // Days 0 and 7 are outside the term.
type Step = Int where -6 <= it <= 6
type Hour = Int where -2 <= it <= 2
type Degrees = Int where 0 <= it <= 20
type Threshold = Int where 0 <= it <= 10
type Used = Int where 0 <= it <= 1500

type Rate = Int where 0 <= it <= 3

type Station = coast | town
type Event = fitted(Party, tens: Step, per_degree: Hour) | opened(Hour)
data Dated { from: Day, lasts: Day?, event: Event }
data Shut { from: Day, lasts: Day, per_degree: Rate }

// With at most six changes, the hours and the baseline stay possible.
data Draft {
  station: Station,
  build: Rate,  // Each build of store has a different formula.
  changes: [Dated?; 6],
  closed: Shut?,
  used: [Used; 6],
  unread: Day,
  marked: Day,  // This day has a null reading, as well as any figure.
}

data World {
  stores: [Draft; 3],
  celsius: [[Degrees; 6]; 2],  // By station, and then by day.
  threshold: Threshold,
  paid: i16,
}

fn Dated.last_day(self) -> Int? { @lasts.map(days => @from + days) }

fn build_store(id: Str, draft: Draft) -> Store {
  var listed = List<Change>()
  for at, slot in draft.changes {
    dated = slot else continue
    what = match dated.event {
      :fitted(made_by, tens, per_degree) => changes.Kind.equipment(Equipment {
        made_by,
        kwh_per_day: Kwh(tens * 10),
        kwh_per_degree_day: Kwh(per_degree),
      })
      :opened(extra) => hours("", changes.HoursChange(extra)).what
    }

    listed.push(Change { id: "{at}", from: day(dated.from), to: dated.last_day().map(day), what })
  }

  if draft.closed is some(shut) {
    listed.push(Change {
      id: "shut",
      from: day(shut.from),
      to: day(shut.from + shut.lasts),
      what: :closure(Standby { kwh_per_day: 70, kwh_per_degree_day: Usage(shut.per_degree) }),
    })
  }

  daily = List.filled_by(6, at => reading(at + 1, at + 1, Usage(draft.used[at])))
  Store {
    id,
    station: draft.station.name,
    formula: Formula {
      kwh_per_day: Kwh(660 + 60 * draft.build),
      kwh_per_open_hour: Usage(20 - 5 * draft.build),
      open_hours: 12,
      kwh_per_degree_day: Usage(10 + draft.build),
      base_celsius: Celsius(5 + draft.build),
    },
    readings: daily.filter(one => one.from != day(draft.unread))
      + [reading(draft.marked, draft.marked, none)],
    changes: listed,
  }
}

fn build_weather(celsius: [Degrees]) -> Temperatures {
  Map.of(term, today => (day(today), Celsius(celsius[today - 1])))
}

fn build(world: World) -> Case {
  terms = fee.Terms {
    price_per_kwh: 0.2,
    contractor_share_percent: 50,
    guaranteed_kwh: 6000,
    shortfall_price_per_kwh: 0.03,
  }

  var weather = Map<Text, Temperatures>()
  for station in Station.all {
    weather[station.name] = build_weather(world.celsius[Int(station)])
  }

  Case {
    contract: Contract {
      periods: [period(1, 3), period(4, 6)],
      threshold_percent: Percent(world.threshold),
      fee: terms,
    },
    fee_paid: Money.units(world.paid),
    weather,
    stores: List.filled_by(3, at => build_store("{at}", world.stores[at])),
  }
}

fn World.degrees(self, draft: Draft, today: Int) -> Int {
  max(@celsius[Int(draft.station)][today - 1] - (5 + draft.build), 0)
}

fn World.agreed(self, draft: Draft, today: Int) -> Int {
  900 + (10 + draft.build) * @degrees(draft, today)
}

fn World.effect(self, draft: Draft, event: Event, today: Int) -> Int {
  match event {
    :fitted(:contractor, _, _) => 0
    :fitted(:chain, tens, per_degree) => tens * 10 + per_degree * @degrees(draft, today)
    :opened(extra) => (20 - 5 * draft.build) * extra
  }
}

const term = [1, 2, 3, 4, 5, 6]

fn World.passes(self, draft: Draft, events: [Event]) -> Bool {
  size = term.sum(today => events.sum(event => @effect(draft, event, today)))
  size.abs() * 100 > term.sum(today => @agreed(draft, today)) * @threshold
}

fn Dated.is_on(self, today: Int) -> Bool { @from <= today <= (@last_day() else 99) }

fn Draft.events(self, today: Int) -> List<Event> {
  @changes.filter_map(slot => slot).filter(dated => dated.is_on(today)).map(dated => dated.event)
}

// Returns none if the store is open.
fn World.standby(self, draft: Draft, today: Int) -> Int? {
  shut = try draft.closed
  if not shut.from <= today <= shut.from + shut.lasts { return none }
  70 + shut.per_degree * @degrees(draft, today)
}

fn World.baseline(self, draft: Draft, today: Int) -> Int {
  @standby(draft, today) else @open_baseline(draft, today)
}

fn World.open_baseline(self, draft: Draft, today: Int) -> Int {
  events = draft.events(today)
  large = events.filter(event => @passes(draft, [event]))
  small = events.filter(event => not @passes(draft, [event]))
  counted = if @passes(draft, small) { events } else { large }
  @agreed(draft, today) + counted.sum(event => @effect(draft, event, today))
}

// Returns the ruling on a change that's in force, and what it adds to the day's baseline.
fn World.ruling(self, draft: Draft, event: Event, today: Int) -> (Ruling, Int) {
  if event is :fitted(:contractor, _, _) { return (:contractors_own, 0) }
  if @standby(draft, today) is not none { return (:store_closed, 0) }
  if @passes(draft, [event]) { return (:passes_alone, @effect(draft, event, today)) }

  small = draft.events(today).filter(other => not @passes(draft, [other]))
  if @passes(draft, small) { return (:passes_jointly, @effect(draft, event, today)) }
  (:below_threshold, 0)
}

fn savings(draft: Draft, baseline: fn(Int) -> Int) -> Int {
  [[1, 2, 3], [4, 5, 6]].sum(days => period_savings(draft, days, baseline))
}

fn period_savings(draft: Draft, days: [Int], baseline: fn(Int) -> Int) -> Int {
  arrived = days.filter(today => today != draft.unread).sum(today => draft.used[today - 1])
  shown = days.sum(today => baseline(today)) - arrived
  is_missing = days.has(draft.unread) or days.has(draft.marked)
  if is_missing and shown > 0 { 0 } else { shown }
}

test "matches the model" (world: World) {
  found = restate(build(world))
  original = world.stores.map(draft => savings(draft, today => world.agreed(draft, today)))
  restated = world.stores.map(draft => savings(draft, today => world.baseline(draft, today)))
  expect found.stores.map(one => one.original_kwh) == original
  expect found.stores.map(one => one.restated_kwh) == restated
  expect found.restated.meets_guarantee == (restated.sum() >= 6000)

  owed = max(restated.sum(), 0) * 10 - max(6000 - restated.sum(), 0) * 3 - world.paid
  expect found.settlement == settlement(owed)
}

fn settlement(cents_owed: Int) -> fee.Settlement {
  match cents_owed.sign() {
    1 => :top_up(Money.units(cents_owed))
    -1 => :recover(Money.units(-cents_owed))
    else => :settled
  }
}

type TermDay = Int where 1 <= it <= 6

// Each closure's standby load is raised until it's within 2 kWh of the limit on one day.
test "a case is refused at its first standby load that's over the open baseline" (
  world: World,
  near: TermDay,
  margins: [Hour; 3],
) {
  var case = build(world), faults = List<Text>()
  for at, draft in world.stores {
    shut = draft.closed else continue
    fixed =
      world.open_baseline(draft, near) - shut.per_degree * world.degrees(draft, near) + margins[at]
    edit listed = case.stores[at].changes.last() else panic("the closure comes last")
    listed.what =
      :closure(Standby { kwh_per_day: Usage(fixed), kwh_per_degree_day: Usage(shut.per_degree) })
    for today in term {
      load = fixed + shut.per_degree * world.degrees(draft, today)
      if world.standby(draft, today) is not none and load > world.open_baseline(draft, today) {
        faults.push("store \"{at}\": its standby load for {day(today)}")
      }
    }
  }

  if faults.first() is some(fault) {
    expect restate(case) fails restatement.Refusal(refusal) and "{refusal}".starts_with(fault)
  } else {
    expect restate(case) succeeds
  }
}

test "each change's spells are its runs of days with one ruling in the model" (world: World) {
  found = restate(build(world))
  for store_at, draft in world.stores {
    for at, slot in draft.changes {
      dated = slot else continue
      runs = term
        .filter(today => dated.is_on(today))
        .map(today => (today, world.ruling(draft, dated.event, today)))
      var spells = List<decisions.Spell>()
      for run in runs.chunks_by(((_, (ruling, _))) => ruling) {
        (first_day, (ruling, _)) = run[0]
        spells.push(decisions.Spell {
          from: day(first_day),
          to: day(first_day + run.size - 1),
          ruling,
          adjustment: Energy(run.sum(((_, (_, kwh))) => kwh)),
        })
      }

      expect found.stores[store_at].exact.decisions.filter(decision => decision.change == "{at}")
        == [decisions.Decision { change: "{at}", spells }]
    }
  }
}

test "the decisions account for the whole difference between the baselines" (world: World) {
  for one in restate(build(world)).stores {
    expect one.exact.decisions.sum(decision => decision.spells.sum(spell => spell.adjustment))
      == one.exact.periods.sum(each => each.restated_baseline - each.agreed_baseline)
  }
}

test "the order of the input makes no difference" (world: World, seed: u64) {
  var case = build(world), rng = random.new(seed)
  expected = restate(case)
  rng.shuffle(edit case.stores)
  for edit one in case.stores {
    rng.shuffle(edit one.readings)
    rng.shuffle(edit one.changes)
  }

  expect restate(case) == expected
}

test "a store's exact figures don't depend on the other stores" (world: World) {
  case = build(world)
  for at, one in restate(case).stores {
    expect restate(Case { ..case, stores: [case.stores[at]] }).stores[0].exact == one.exact
  }
}

// The model's figures are small, so this one draws them from the whole of their types.
test "extreme figures get an answer or a refusal, and never a panic" (
  world: World,
  agreed: Formula,
  kinds: List<changes.Kind>,
  used: Usage,
  terms: fee.Terms,
  paid: Money,
) {
  var case = build(world)
  case.contract.fee = terms
  case.fee_paid = paid
  case.stores[0].formula = agreed
  case.stores[1].changes =
    List.filled_by(kinds.size, at => Change { id: "{at}", from: day(at), what: kinds[at] })
  case.stores[2].readings = [reading(1, 3, used), reading(4, 6, used)]
  _ = restate(case) catch refusal {
    expect refusal.problem is :too_large
      | :negative_baseline(_)
      | :impossible_hours(_)
      | :closures_overlap(_)
      | :standby_too_high(_)
  }
}

// A yearly contract has a period for each day, so that there can be up to six years. A year starts
// on day 1, and on each other day whose terms say so.
type Cents = Int where 0 <= it <= 20
type Hundreds = Int where 0 <= it <= 40

data YearDraft {
  starts: Bool,
  guarantee: Hundreds,
  paid: i16,
  share: Cents?,  // What the contractor gets for each kWh, which is half of the price.
  penalty: Cents?,
  cap: u16?,
}

data Plan { terms: [YearDraft; 6], carries: Bool, eases: Bool }

// Returns each year's days.
fn Plan.runs(self) -> List<List<Int>> {
  var runs = List<List<Int>>()
  for today in term {
    if today == 1 or @terms[today - 1].starts { runs.push([]) }
    runs[runs.size - 1].push(today)
  }

  runs
}

fn build_yearly(world: World, plan: Plan) -> Case {
  listed = plan.runs().map(days => {
    draft = plan.terms[days[0] - 1]
    Year {
      ..year(days[0], days[days.size - 1], draft.guarantee * 100, Money.units(draft.paid)),
      price_per_kwh: draft.share.map(cents => fee.Price.units(cents * 20_000)),
      shortfall_price_per_kwh: draft.penalty.map(cents => fee.Price.units(cents * 10_000)),
      penalty_cap: draft.cap.map(cents => years.PenaltyCap.units(cents)),
    }
  })

  var case = build(world)
  case.contract.periods = term.map(today => period(today, today))
  case.contract.fee.guaranteed_kwh = listed.sum(each => each.guaranteed_kwh)
  case.contract.yearly = Yearly {
    years: listed,
    carry_surplus: plan.carries,
    ease_for_closures: plan.eases,
  }

  case.fee_paid = listed.sum(each => each.fee_paid)
  case
}

// Returns each store's savings on those days.
fn World.year_savings(self, days: [Int], is_restated: Bool) -> List<Int> {
  @stores.map(draft => days.sum(today => {
    baseline = if is_restated { @baseline(draft, today) } else { @agreed(draft, today) }
    period_savings(draft, [today], _ => baseline)
  }))
}

fn World.eased(self, days: [Int], guarantee: Int) -> Int {
  var whole = 0, lost = 0
  for draft in @stores {
    for today in days {
      whole += @agreed(draft, today)
      if @standby(draft, today) is some(load) { lost += max(@agreed(draft, today) - load, 0) }
    }
  }

  guarantee - guarantee * lost / whole
}

fn World.outcomes(self, plan: Plan, is_restated: Bool) -> List<YearOutcome> {
  var outcomes = List<YearOutcome>(), surplus = 0
  for days in plan.runs() {
    draft = plan.terms[days[0] - 1]
    saved = @year_savings(days, is_restated).sum()
    var guarantee: Int = draft.guarantee * 100
    if is_restated and plan.eases { guarantee = @eased(days, guarantee) }

    var used = 0
    while saved + used < guarantee and used < surplus { used += 1 }
    surplus -= used
    if plan.carries and saved > guarantee { surplus += saved - guarantee }

    short = max(guarantee - saved - used, 0)
    share = max(saved, 0) * (draft.share else 10)
    due = short * (draft.penalty else 3)
    waived = if draft.cap is some(cap) { max(due - cap, 0) } else { 0 }
    outcomes.push(YearOutcome {
      savings_kwh: saved,
      meets_guarantee: saved + used >= guarantee,
      shortfall_kwh: short,
      share: Money.units(share),
      penalty: Money.units(due - waived),
      fee: Money.units(share - due + waived),
      guaranteed_kwh: guarantee,
      surplus_used_kwh: used,
      surplus_left_kwh: surplus,
      penalty_waived: Money.units(waived),
    })
  }

  outcomes
}

test "a yearly contract matches the model" (world: World, plan: Plan) {
  case = build_yearly(world, plan)
  found = restate(case)
  settled = found.years else panic("the contract is yearly")
  restated = world.outcomes(plan, true)
  expect settled.map(each => each.original) == world.outcomes(plan, false)
  expect settled.map(each => each.restated) == restated
  for at, days in plan.runs() {
    expect settled[at].stores.map(one => one.original_kwh) == world.year_savings(days, false)
    expect settled[at].stores.map(one => one.restated_kwh) == world.year_savings(days, true)
    expect settled[at].settlement
      == settlement(restated[at].fee.units - plan.terms[days[0] - 1].paid)
  }

  expect found.stores.map(one => one.original_kwh) == world.year_savings(term, false)
  expect found.stores.map(one => one.restated_kwh) == world.year_savings(term, true)
  expect found.settlement == settlement(restated.sum(each => each.fee.units) - case.fee_paid.units)
}

test "years change no baseline, ruling or period's savings" (world: World, plan: Plan) {
  var case = build_yearly(world, plan)
  yearly = restate(case)
  case.contract.yearly = none
  expect yearly.stores.map(one => one.exact) == restate(case).stores.map(one => one.exact)
}

// The readings get halves, so that the stores tie for the spare kilowatt-hours.
test "a year is shared out as a term would be, whatever the order of the stores" (
  world: World,
  halves: [Bool; 3],
) {
  var case = build(world)
  for at, has_half in halves {
    for edit one in case.stores[at].readings {
      if has_half and one.kwh is some(kwh) { one.kwh = kwh + 0.5 }
    }
  }

  expected = restate(case)
  case.stores.reverse()
  case.contract.yearly = Yearly { years: [year(1, 6, 6000, case.fee_paid)], carry_surplus: true }
  expect restatement.Statement { ..restate(case), years: none } == expected
}

test "extreme years get an answer or a refusal, and never a panic" (
  world: World,
  plan: Plan,
  first: Year,
  used: Usage,
) {
  var case = build_yearly(world, plan)
  case.stores[0].readings = term.map(today => reading(today, today, used))
  case.contract.fee.guaranteed_kwh = first.guaranteed_kwh
  case.fee_paid = first.fee_paid
  listed: List<Year> = [Year { ..first, from: day(1), to: day(3) }, year(4, 6)]
  case.contract.yearly = Yearly {
    years: listed,
    carry_surplus: plan.carries,
    ease_for_closures: plan.eases,
  }

  _ = restate(case) catch refusal { expect refusal.problem == :too_large }
}

// Reissues are tried on one shop, whose baseline is 3,000 kWh a period. It has a few bills, with
// several versions of each, so that ties and overlaps are common.
type Issue = Int where 0 <= it <= 3
type Thousands = Int where 0 <= it <= 4

table Span      | from: Int | to: Int {
  first_period  | 1         | 3
  first_day     | 1         | 1
  next_two_days | 2         | 3
  second_period | 4         | 6
  across_edge   | 3         | 4
  after_term    | 7         | 9
}

// An `issue` of 0 means that there's no date, and `thousands` of 0 that there's no figure.
data Version { issue: Issue, thousands: Thousands }
type Versions = List<Version> where it.size <= 4
data Bill { span: Span, versions: Versions }
type Bills = List<Bill> where it.size <= 3
data Row { span: Span, issue: Int, kwh: Int? }

fn rows_of(bills: [Bill]) -> List<Row> {
  bills.flat_map(bill => bill.versions.map(version => Row {
    span: bill.span,
    issue: version.issue,
    kwh: if version.thousands == 0 { none } else { version.thousands * 1000 },
  }))
}

fn Row.reading(self) -> Reading {
  figure = @kwh.map(kwh => Usage(kwh))
  if @issue == 0 { return helpers.reading(@span.from, @span.to, figure) }
  reissue(@span.from, @span.to, figure, issued: @issue)
}

fn Row.covers(self, today: Int) -> Bool { @span.from <= today <= @span.to }

fn Row.is_replaced(self, rows: [Row]) -> Bool {
  rows.any(other => other.span == @span and other.issue > @issue)
}

fn Row.is_rebilled(self, rows: [Row]) -> Bool {
  own = rows.filter(row => row.span == @span)
  last_figure = own.filter(row => row.kwh is not none).map(row => row.issue).max() else return false
  last_null = own.filter(row => row.kwh is none).map(row => row.issue).max() else return false
  last_figure < last_null and billed_days.filter(today => @covers(today)).all(today => {
    rows.any(row => row.kwh is not none and row.covers(today) and row.issue >= last_null)
  })
}

fn figures_that_count(rows: [Row]) -> List<Row> {
  figures = rows.filter(row => row.kwh is not none)
  last = figures.filter(row => not row.is_replaced(figures) and not row.is_rebilled(rows))
  last.filter(row => not row.is_replaced(rows) or term.any(today => row.covers(today)))
}

const billed_days = [1, 2, 3, 4, 5, 6, 7, 8, 9]

fn billed_case(rows: [Row]) -> Case {
  short_case([shop("a", rows.map(row => row.reading()))], period_count: 2, guaranteed_kwh: 1500)
}

fn expect_rows_to_match_the_model(rows: [Row], seed: u64) {
  figures = figures_that_count(rows)
  nulls =
    rows.filter(row => row.kwh is none and not row.is_replaced(rows) and not row.is_rebilled(rows))
  var case = billed_case(rows), rng = random.new(seed)
  rng.shuffle(edit case.stores[0].readings)

  if billed_days.first_where(today => figures.count(row => row.covers(today)) > 1) is some(first) {
    expect restate(case) fails restatement.Refusal { problem: :readings_overlap(date), .. }
      and date == day(first)
  } else if figures.any(row => row.span == :across_edge) {
    expect restate(case) fails restatement.Refusal { problem: :reading_crosses_periods(_), .. }
  } else {
    expected = [[1, 2, 3], [4, 5, 6]].map(days => {
      shown = 3000 - figures.filter(row => days.has(row.span.from)).sum(row => row.kwh else 0)
      is_read = days.all(today => {
        figures.any(row => row.covers(today)) and not nulls.any(row => row.covers(today))
      })

      Energy(if is_read { shown } else { min(shown, 0) })
    })

    expect restate(case).stores[0].exact.periods.map(each => each.savings.restated) == expected[..]
  }
}

test "reissued readings match the model, in any order" (bills: Bills, seed: u64) {
  expect_rows_to_match_the_model(rows_of(bills), seed)
}

// Those bills are seldom rebilled. Here each span has at most one figure, which is usually
// withdrawn a day or two after it's issued, and the last bills may cover them all.
data Attempt { issue: Issue, thousands: Thousands, withdrawn_after: Issue }
data History { attempts: [Attempt?; 6], last_issue: Issue?, is_split: Bool }

fn History.rows(self) -> List<Row> {
  var rows = List<Row>()
  for at, span in Span.all {
    attempt = @attempts[at] else continue
    rows.push(Row { span, issue: attempt.issue, kwh: attempt.thousands * 1000 })
    rows.push(Row { span, issue: attempt.issue + attempt.withdrawn_after, kwh: none })
  }

  issue = @last_issue else return rows
  first: List<Span> = if @is_split { [:first_day, :next_two_days] } else { [:first_period] }
  rows + (first + [:second_period]).map(span => Row { span, issue: 3 + issue, kwh: 1000 })
}

test "rebilled readings match the model, in any order" (history: History, seed: u64) {
  expect_rows_to_match_the_model(history.rows(), seed)
}

test "repeating a reading changes nothing, or is refused" (bills: Bills, history: History) {
  rows = each(rows_of(bills), history.rows())
  expected = restate(billed_case(rows)) catch _ { return }
  for row in rows {
    found = restate(billed_case(rows + [row])) catch refusal {
      expect row.kwh is not none and refusal.problem == :readings_overlap(day(row.span.from))
      continue
    }

    expect found == expected
  }
}

type FewDays = Int where 0 <= it <= 3
data Outside { is_before: Bool, gap: FewDays, extra_days: FewDays, kwh: Usage }

test "withdrawn figures outside the term change nothing" (world: World, outside: List<Outside>) {
  var case = build(world)
  case.stores[0].readings += [reading(-5, 0, 900), reading(7, 12, 900)]
  expected = restate(case)
  for bill in outside {
    from = if bill.is_before { -bill.gap - bill.extra_days } else { 7 + bill.gap }
    case.stores[0].readings += withdrawn_bill(from, from + bill.extra_days, bill.kwh)
  }

  expect restate(case) == expected
}

// A supplier bills days 0 to 7 in parts, each of which ends at a cut, and then withdraws them all.
// The next round is issued on the day of those nulls, or the day after.
data Round { cuts: [Bool; 7], kwh: Usage, is_repeated: Bool, is_prompt: Bool }

fn Round.readings(self, issued: Int) -> List<Reading> {
  var listed = List<Reading>(), from = 0
  for to in 0..=7 {
    if to < 7 and not @cuts[to] { continue }
    listed.push(reissue(from, to, @kwh, issued))
    listed.push(reissue(from, to, none, issued + if @is_prompt { 2 } else { 1 }))
    from = to + 1
  }

  if @is_repeated { listed + listed } else { listed }
}

test "bills that were withdrawn and billed again, however they were cut, change nothing" (
  world: World,
  rounds: List<Round>,
  seed: u64,
) {
  var case = build(world), rng = random.new(seed)
  last_bills = [(-1, 0), (1, 3), (4, 4), (5, 6), (7, 9)].map(
    ((from, to)) => reissue(from, to, 1200, issued: 2 * rounds.size)
  )
  var earlier = List<Reading>()
  for at, round in rounds { earlier += round.readings(issued: 2 * at) }

  // A null with the same dates and day of issue as one of the last bills still marks its days.
  ties = earlier.filter(null => last_bills.any(bill => null == Reading { ..bill, kwh: none }))
  case.stores[0].readings = last_bills + ties
  expected = restate(case)
  case.stores[0].readings = last_bills + earlier
  rng.shuffle(edit case.stores[0].readings)

  expect restate(case) == expected
}

// Tries a null for each span and date of issue, unless the rows are refused without one.
fn expect_no_null_raises_the_fee(rows: [Row]) {
  before = restate(billed_case(rows)) catch _ { return }
  for span in Span.all {
    for issue in 0..=7 {
      after = restate(billed_case(rows + [Row { span, issue, kwh: none }])) catch refusal {
        // It may have withdrawn a rebilled bill again, after its new figures were issued.
        expect refusal.problem is :readings_overlap(_)
        continue
      }

      expect after.restated.fee <= before.restated.fee
    }
  }
}

test "whenever a null is issued, it doesn't raise the fee" (bills: Bills, history: History) {
  expect_no_null_raises_the_fee(rows_of(bills))
  expect_no_null_raises_the_fee(history.rows())
}

test "a null doesn't raise the fee of a bill that took the place of a withdrawn one" {
  expect_no_null_raises_the_fee([
    Row { span: :first_period, issue: 0, kwh: 2000 },
    Row { span: :first_period, issue: 1, kwh: none },
    Row { span: :first_day, issue: 2, kwh: 1000 },
    Row { span: :next_two_days, issue: 2, kwh: 4000 },
  ])
}

test "earlier versions of every reading change nothing in a statement" (
  world: World,
  plan: Plan,
  earlier: Versions,
) {
  var case = if each(false, true) { build_yearly(world, plan) } else { build(world) }
  expected = restate(case)
  for edit one in case.stores {
    one.readings = one.readings.flat_map(given => {
      latest: List<Reading> = [Reading { ..given, issued: day(4) }]
      if given.kwh is none { return latest }
      latest + rows_of([Bill { span: :first_day, versions: earlier }])
        .map(row => Reading { ..row.reading(), from: given.from, to: given.to })
    })
  }

  expect restate(case) == expected
}
