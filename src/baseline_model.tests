// Compares baselines and savings with a plain model of README.md and NOTES.md, on generated chains.
// The term is two periods of three days, and every number is whole, so that ties are common.
import random
import ./changes { Change, Equipment, Party, Ruling, Standby }
import ./fee
import ./formula { Formula, Temperatures }
import ./helpers { day, hours, period, reading }
import ./restatement { Case, Contract, restate }
import ./store { Store }
import ./units { Celsius, Energy, Kwh, Money, Percent, Usage }
import ./decisions

type Day = Int where 0 <= it <= 7  // Days 0 and 7 are outside the term.
type Step = Int where -6 <= it <= 6
type Hour = Int where -2 <= it <= 2
type Degrees = Int where 0 <= it <= 20
type Threshold = Int where 0 <= it <= 10
type Used = Int where 0 <= it <= 1500

type Rate = Int where 0 <= it <= 3

type Station = coast | town
type Event = fitted(Party, tens: Step, per_degree: Hour) | opened(Hour)
data Dated { from: Day, lasts: Day?, event: Event }
data Shut { from: Day, lasts: Day, per_degree: Rate }

// With at most six changes, the hours and the baseline stay possible.
pub data Draft {
  station: Station,
  build: Rate,  // Each build of store has a different formula.
  changes: [Dated?; 6],
  closed: Shut?,
  used: [Used; 6],
  unread: Day,
  marked: Day,  // This day has a null reading, as well as any figure.
}

pub data World {
  stores: [Draft; 3],
  celsius: [[Degrees; 6]; 2],  // By station, and then by day.
  threshold: Threshold,
  paid: i16,
}

fn Dated.last_day(self) -> Int? { @lasts.map(days => @from + days) }

fn build_store(id: Str, draft: Draft) -> Store {
  var listed = List<Change>()
  for at, slot in draft.changes {
    dated = slot else continue
    what = match dated.event {
      :fitted(made_by, tens, per_degree) => changes.Kind.equipment(Equipment {
        made_by,
        kwh_per_day: Kwh(tens * 10),
        kwh_per_degree_day: Kwh(per_degree),
      })
      :opened(extra) => hours("", changes.HoursChange(extra)).what
    }

    listed.push(Change { id: "{at}", from: day(dated.from), to: dated.last_day().map(day), what })
  }

  if draft.closed is some(shut) {
    listed.push(Change {
      id: "shut",
      from: day(shut.from),
      to: day(shut.from + shut.lasts),
      what: :closure(Standby { kwh_per_day: 70, kwh_per_degree_day: Usage(shut.per_degree) }),
    })
  }

  daily = List.filled_by(6, at => reading(at + 1, at + 1, Usage(draft.used[at])))
  Store {
    id,
    station: draft.station.name,
    formula: Formula {
      kwh_per_day: Kwh(660 + 60 * draft.build),
      kwh_per_open_hour: Usage(20 - 5 * draft.build),
      open_hours: 12,
      kwh_per_degree_day: Usage(10 + draft.build),
      base_celsius: Celsius(5 + draft.build),
    },
    readings: daily.filter(one => one.from != day(draft.unread))
      + [reading(draft.marked, draft.marked, none)],
    changes: listed,
  }
}

fn build_weather(celsius: [Degrees]) -> Temperatures {
  Map.of(term, today => (day(today), Celsius(celsius[today - 1])))
}

pub fn build(world: World) -> Case {
  terms = fee.Terms {
    price_per_kwh: 0.2,
    contractor_share_percent: 50,
    guaranteed_kwh: 6000,
    shortfall_price_per_kwh: 0.03,
  }

  var weather = Map<Text, Temperatures>()
  for station in Station.all {
    weather[station.name] = build_weather(world.celsius[Int(station)])
  }

  Case {
    contract: Contract {
      periods: [period(1, 3), period(4, 6)],
      threshold_percent: Percent(world.threshold),
      fee: terms,
    },
    fee_paid: Money.units(world.paid),
    weather,
    stores: List.filled_by(3, at => build_store("{at}", world.stores[at])),
  }
}

fn World.degrees(self, draft: Draft, today: Int) -> Int {
  max(@celsius[Int(draft.station)][today - 1] - (5 + draft.build), 0)
}

pub fn World.agreed(self, draft: Draft, today: Int) -> Int {
  900 + (10 + draft.build) * @degrees(draft, today)
}

fn World.effect(self, draft: Draft, event: Event, today: Int) -> Int {
  match event {
    :fitted(:contractor, _, _) => 0
    :fitted(:chain, tens, per_degree) => tens * 10 + per_degree * @degrees(draft, today)
    :opened(extra) => (20 - 5 * draft.build) * extra
  }
}

pub const term = [1, 2, 3, 4, 5, 6]

fn World.passes(self, draft: Draft, events: [Event]) -> Bool {
  size = term.sum(today => events.sum(event => @effect(draft, event, today)))
  size.abs() * 100 > term.sum(today => @agreed(draft, today)) * @threshold
}

fn Dated.is_on(self, today: Int) -> Bool { @from <= today <= (@last_day() else 99) }

fn Draft.events(self, today: Int) -> List<Event> {
  @changes.filter_map(slot => slot).filter(dated => dated.is_on(today)).map(dated => dated.event)
}

// Returns none if the store is open.
pub fn World.standby(self, draft: Draft, today: Int) -> Int? {
  shut = try draft.closed
  if not shut.from <= today <= shut.from + shut.lasts { return none }
  70 + shut.per_degree * @degrees(draft, today)
}

pub fn World.baseline(self, draft: Draft, today: Int) -> Int {
  @standby(draft, today) else @open_baseline(draft, today)
}

fn World.open_baseline(self, draft: Draft, today: Int) -> Int {
  events = draft.events(today)
  large = events.filter(event => @passes(draft, [event]))
  small = events.filter(event => not @passes(draft, [event]))
  counted = if @passes(draft, small) { events } else { large }
  @agreed(draft, today) + counted.sum(event => @effect(draft, event, today))
}

// Returns the ruling on a change that's in force, and what it adds to the day's baseline.
fn World.ruling(self, draft: Draft, event: Event, today: Int) -> (Ruling, Int) {
  if event is :fitted(:contractor, _, _) { return (:contractors_own, 0) }
  if @standby(draft, today) is not none { return (:store_closed, 0) }
  if @passes(draft, [event]) { return (:passes_alone, @effect(draft, event, today)) }

  small = draft.events(today).filter(other => not @passes(draft, [other]))
  if @passes(draft, small) { return (:passes_jointly, @effect(draft, event, today)) }
  (:below_threshold, 0)
}

fn savings(draft: Draft, baseline: fn(Int) -> Int) -> Int {
  [[1, 2, 3], [4, 5, 6]].sum(days => period_savings(draft, days, baseline))
}

pub fn period_savings(draft: Draft, days: [Int], baseline: fn(Int) -> Int) -> Int {
  arrived = days.filter(today => today != draft.unread).sum(today => draft.used[today - 1])
  shown = days.sum(today => baseline(today)) - arrived
  is_missing = days.has(draft.unread) or days.has(draft.marked)
  if is_missing and shown > 0 { 0 } else { shown }
}

test "matches the model" (world: World) {
  found = restate(build(world))
  original = world.stores.map(draft => savings(draft, today => world.agreed(draft, today)))
  restated = world.stores.map(draft => savings(draft, today => world.baseline(draft, today)))
  expect found.stores.map(one => one.original_kwh) == original
  expect found.stores.map(one => one.restated_kwh) == restated
  expect found.restated.meets_guarantee == (restated.sum() >= 6000)

  owed = max(restated.sum(), 0) * 10 - max(6000 - restated.sum(), 0) * 3 - world.paid
  expect found.settlement == settlement(owed)
}

pub fn settlement(cents_owed: Int) -> fee.Settlement {
  match cents_owed.sign() {
    1 => :top_up(Money.units(cents_owed))
    -1 => :recover(Money.units(-cents_owed))
    else => :settled
  }
}

type TermDay = Int where 1 <= it <= 6

// Each closure's standby load is raised until it's within 2 kWh of the limit on one day.
test "a case is refused at its first standby load that's over the open baseline" (
  world: World,
  near: TermDay,
  margins: [Hour; 3],
) {
  var case = build(world), faults = List<Text>()
  for at, draft in world.stores {
    shut = draft.closed else continue
    fixed =
      world.open_baseline(draft, near) - shut.per_degree * world.degrees(draft, near) + margins[at]
    edit listed = case.stores[at].changes.last() else panic("the closure comes last")
    listed.what =
      :closure(Standby { kwh_per_day: Usage(fixed), kwh_per_degree_day: Usage(shut.per_degree) })
    for today in term {
      load = fixed + shut.per_degree * world.degrees(draft, today)
      if world.standby(draft, today) is not none and load > world.open_baseline(draft, today) {
        faults.push("store \"{at}\": its standby load for {day(today)}")
      }
    }
  }

  if faults.first() is some(fault) {
    expect restate(case) fails restatement.Refusal(refusal) and "{refusal}".starts_with(fault)
  } else {
    expect restate(case) succeeds
  }
}

test "each change's spells are its runs of days with one ruling in the model" (world: World) {
  found = restate(build(world))
  for store_at, draft in world.stores {
    for at, slot in draft.changes {
      dated = slot else continue
      runs = term
        .filter(today => dated.is_on(today))
        .map(today => (today, world.ruling(draft, dated.event, today)))
      var spells = List<decisions.Spell>()
      for run in runs.chunks_by(((_, (ruling, _))) => ruling) {
        (first_day, (ruling, _)) = run[0]
        spells.push(decisions.Spell {
          from: day(first_day),
          to: day(first_day + run.size - 1),
          ruling,
          adjustment: Energy(run.sum(((_, (_, kwh))) => kwh)),
        })
      }

      expect found.stores[store_at].exact.decisions.filter(decision => decision.change == "{at}")
        == [decisions.Decision { change: "{at}", spells }]
    }
  }
}

test "the decisions account for the whole difference between the baselines" (world: World) {
  for one in restate(build(world)).stores {
    expect one.exact.decisions.sum(decision => decision.spells.sum(spell => spell.adjustment))
      == one.exact.periods.sum(each => each.restated_baseline - each.agreed_baseline)
  }
}

test "the order of the input makes no difference" (world: World, seed: u64) {
  var case = build(world), rng = random.new(seed)
  expected = restate(case)
  rng.shuffle(edit case.stores)
  for edit one in case.stores {
    rng.shuffle(edit one.readings)
    rng.shuffle(edit one.changes)
  }

  expect restate(case) == expected
}

test "a store's exact figures don't depend on the other stores" (world: World) {
  case = build(world)
  for at, one in restate(case).stores {
    expect restate(Case { ..case, stores: [case.stores[at]] }).stores[0].exact == one.exact
  }
}

// The model's figures are small, so this one draws them from the whole of their types.
test "extreme figures get an answer or a refusal, and never a panic" (
  world: World,
  agreed: Formula,
  kinds: List<changes.Kind>,
  used: Usage,
  terms: fee.Terms,
  paid: Money,
) {
  var case = build(world)
  case.contract.fee = terms
  case.fee_paid = paid
  case.stores[0].formula = agreed
  case.stores[1].changes =
    List.filled_by(kinds.size, at => Change { id: "{at}", from: day(at), what: kinds[at] })
  case.stores[2].readings = [reading(1, 3, used), reading(4, 6, used)]
  _ = restate(case) catch refusal {
    expect refusal.problem is :too_large
      | :negative_baseline(_)
      | :impossible_hours(_)
      | :closures_overlap(_)
      | :standby_too_high(_)
  }
}
