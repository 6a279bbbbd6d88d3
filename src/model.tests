// Compares the library with a plain model of SPEC.md and NOTES.md, on generated chains. The term
// is two periods of three days, and every figure is a whole number, so that ties are common.
import random
import ./changes { Change, Equipment, Party }
import ./fee
import ./formula
import ./helpers { closure, day, hours, period, reading, shop }
import ./restatement { Case, Contract, restate }
import ./store { Store }
import ./units { Celsius, Kwh, Money, Percent, Usage }

type Day = Int where 0 <= it <= 7  // Days 0 and 7 are outside the term.
type Step = Int where -6 <= it <= 6
type Hour = Int where -2 <= it <= 2
type Degrees = Int where 0 <= it <= 20
type Threshold = Int where 0 <= it <= 10
type Used = Int where 0 <= it <= 1500

type Event = fitted(Party, tens: Step, per_degree: Hour) | opened(Hour)
data Dated { from: Day, lasts: Day?, event: Event }

// With at most six changes, the hours and the baseline stay possible.
data Draft { changes: [Dated?; 6], closed: (Day, Day)?, used: [Used; 6], unread: Day }
data World { stores: [Draft; 3], celsius: [Degrees; 6], threshold: Threshold, paid: i16 }

fn Dated.last_day(self) -> Int? { @lasts.map(days => @from + days) }

fn build_store(id: Str, draft: Draft) -> Store {
  var listed = List<Change>()
  for at, slot in draft.changes {
    dated = slot else continue
    what = match dated.event {
      :fitted(made_by, tens, per_degree) => changes.Kind.equipment(Equipment {
        made_by,
        kwh_per_day: Kwh(tens * 10),
        kwh_per_degree_day: Kwh(per_degree),
      })
      :opened(extra) => hours("", changes.HoursChange(extra)).what
    }

    listed.push(Change { id: "{at}", from: day(dated.from), to: dated.last_day().map(day), what })
  }

  if draft.closed is some((from, days)) { listed.push(closure("shut", 70, from, from + days)) }
  daily = List.filled_by(6, at => reading(at + 1, at + 1, Usage(draft.used[at])))
  shop(id, daily.filter(one => one.from != day(draft.unread)), listed)
}

fn build(world: World) -> Case {
  terms = fee.Terms {
    price_per_kwh: 0.2,
    contractor_share_percent: 50,
    guaranteed_kwh: 6000,
    shortfall_price_per_kwh: 0.03,
  }

  temperatures = List.filled_by(6, at => (day(at + 1), Celsius(world.celsius[at])))
  Case {
    contract: Contract {
      periods: [period(1, 3), period(4, 6)],
      threshold_percent: Percent(world.threshold),
      fee: terms,
    },
    fee_paid: Money.units(world.paid),
    weather: Map.of_pairs([("town", Map.of_pairs(temperatures))]),
    stores: List.filled_by(3, at => build_store("{at}", world.stores[at])),
  }
}

fn World.degrees(self, today: Int) -> Int { max(@celsius[today - 1] - 5, 0) }

fn World.agreed(self, today: Int) -> Int { 660 + 20 * 12 + 10 * @degrees(today) }

fn World.effect(self, event: Event, today: Int) -> Int {
  match event {
    :fitted(:contractor, _, _) => 0
    :fitted(:chain, tens, per_degree) => tens * 10 + per_degree * @degrees(today)
    :opened(extra) => 20 * extra
  }
}

const term = [1, 2, 3, 4, 5, 6]

fn World.passes(self, events: [Event]) -> Bool {
  size = term.sum(today => events.sum(event => @effect(event, today)))
  size.abs() * 100 > term.sum(today => @agreed(today)) * @threshold
}

fn World.baseline(self, draft: Draft, today: Int) -> Int {
  if draft.closed is some((from, days)) and from <= today <= from + days { return 70 }

  events = draft.changes
    .filter_map(slot => slot)
    .filter(dated => dated.from <= today <= (dated.last_day() else 99))
    .map(dated => dated.event)
  large = events.filter(event => @passes([event]))
  small = events.filter(event => not @passes([event]))
  counted = if @passes(small) { events } else { large }
  @agreed(today) + counted.sum(event => @effect(event, today))
}

fn savings(draft: Draft, baseline: fn(Int) -> Int) -> Int {
  [[1, 2, 3], [4, 5, 6]]
    .filter(days => not days.has(draft.unread))
    .sum(days => days.sum(today => baseline(today) - draft.used[today - 1]))
}

test "matches the model" (world: World) {
  found = restate(build(world))
  original = world.stores.map(draft => savings(draft, today => world.agreed(today)))
  restated = world.stores.map(draft => savings(draft, today => world.baseline(draft, today)))
  expect found.stores.map(one => one.original_kwh) == original
  expect found.stores.map(one => one.restated_kwh) == restated
  expect found.restated.meets_guarantee == (restated.sum() >= 6000)

  owed = max(restated.sum(), 0) * 10 - max(6000 - restated.sum(), 0) * 3 - world.paid
  expect found.settlement == match owed.sign() {
    1 => :top_up(Money.units(owed))
    -1 => :recover(Money.units(-owed))
    else => :settled
  }
}

test "the decisions account for the whole difference between the baselines" (world: World) {
  for one in restate(build(world)).stores {
    expect one.exact.decisions.sum(decision => decision.spells.sum(spell => spell.adjustment))
      == one.exact.periods.sum(each => each.restated_baseline - each.agreed_baseline)
  }
}

test "the order of the input makes no difference" (world: World, seed: u64) {
  var case = build(world), rng = random.new(seed)
  expected = restate(case)
  rng.shuffle(edit case.stores)
  for edit one in case.stores {
    rng.shuffle(edit one.readings)
    rng.shuffle(edit one.changes)
  }

  expect restate(case) == expected
}

// The model's figures are small, so this one draws them from the whole of their types.
test "extreme figures get an answer or a refusal, and never a panic" (
  world: World,
  agreed: formula.Formula,
  kinds: List<changes.Kind>,
  used: Usage,
  terms: fee.Terms,
  paid: Money,
) {
  var case = build(world)
  case.contract.fee = terms
  case.fee_paid = paid
  case.stores[0].formula = agreed
  case.stores[1].changes =
    List.filled_by(kinds.size, at => Change { id: "{at}", from: day(at), what: kinds[at] })
  case.stores[2].readings = [reading(1, 3, used), reading(4, 6, used)]
  _ = restate(case) catch refusal {
    expect refusal.problem is :too_large
      | :negative_baseline(_)
      | :impossible_hours(_)
      | :closures_overlap(_)
  }
}
