// Compares yearly contracts with a plain model, on the chains of baseline_model.tests. There's a
// period for each day, so that there can be up to six years. A year starts on day 1, and on each
// other day whose terms say so.
import ./baseline_model { World, build, period_savings, settlement, term }
import ./fee
import ./helpers { day, period, reading, year }
import ./restatement { Case, restate }
import ./units { Money, Usage }
import ./year_fee { YearOutcome }
import ./years { Year, Yearly }

type Cents = Int where 0 <= it <= 20
type Hundreds = Int where 0 <= it <= 40

data YearDraft {
  starts: Bool,
  guarantee: Hundreds,
  paid: i16,
  share: Cents?,  // What the contractor gets for each kWh, which is half of the price.
  penalty: Cents?,
  cap: u16?,
}

pub data Plan { terms: [YearDraft; 6], carries: Bool, eases: Bool }

// Returns each year's days.
fn Plan.runs(self) -> List<List<Int>> {
  var runs = List<List<Int>>()
  for today in term {
    if today == 1 or @terms[today - 1].starts { runs.push([]) }
    runs[runs.size - 1].push(today)
  }

  runs
}

pub fn build_yearly(world: World, plan: Plan) -> Case {
  listed = plan.runs().map(days => {
    draft = plan.terms[days[0] - 1]
    Year {
      ..year(days[0], days[days.size - 1], draft.guarantee * 100, Money.units(draft.paid)),
      price_per_kwh: draft.share.map(cents => fee.Price.units(cents * 20_000)),
      shortfall_price_per_kwh: draft.penalty.map(cents => fee.Price.units(cents * 10_000)),
      penalty_cap: draft.cap.map(cents => years.PenaltyCap.units(cents)),
    }
  })

  var case = build(world)
  case.contract.periods = term.map(today => period(today, today))
  case.contract.fee.guaranteed_kwh = listed.sum(each => each.guaranteed_kwh)
  case.contract.yearly = Yearly {
    years: listed,
    carry_surplus: plan.carries,
    ease_for_closures: plan.eases,
  }

  case.fee_paid = listed.sum(each => each.fee_paid)
  case
}

// Returns each store's savings on those days.
fn World.year_savings(self, days: [Int], is_restated: Bool) -> List<Int> {
  @stores.map(draft => days.sum(today => {
    baseline = if is_restated { @baseline(draft, today) } else { @agreed(draft, today) }
    period_savings(draft, [today], _ => baseline)
  }))
}

fn World.eased(self, days: [Int], guarantee: Int) -> Int {
  var whole = 0, lost = 0
  for draft in @stores {
    for today in days {
      whole += @agreed(draft, today)
      if @standby(draft, today) is some(load) { lost += max(@agreed(draft, today) - load, 0) }
    }
  }

  guarantee - guarantee * lost / whole
}

fn World.outcomes(self, plan: Plan, is_restated: Bool) -> List<YearOutcome> {
  var outcomes = List<YearOutcome>(), surplus = 0
  for days in plan.runs() {
    draft = plan.terms[days[0] - 1]
    saved = @year_savings(days, is_restated).sum()
    var guarantee: Int = draft.guarantee * 100
    if is_restated and plan.eases { guarantee = @eased(days, guarantee) }

    var used = 0
    while saved + used < guarantee and used < surplus { used += 1 }
    surplus -= used
    if plan.carries and saved > guarantee { surplus += saved - guarantee }

    short = max(guarantee - saved - used, 0)
    share = max(saved, 0) * (draft.share else 10)
    due = short * (draft.penalty else 3)
    waived = if draft.cap is some(cap) { max(due - cap, 0) } else { 0 }
    outcomes.push(YearOutcome {
      savings_kwh: saved,
      meets_guarantee: saved + used >= guarantee,
      shortfall_kwh: short,
      share: Money.units(share),
      penalty: Money.units(due - waived),
      fee: Money.units(share - due + waived),
      guaranteed_kwh: guarantee,
      surplus_used_kwh: used,
      surplus_left_kwh: surplus,
      penalty_waived: Money.units(waived),
    })
  }

  outcomes
}

test "a yearly contract matches the model" (world: World, plan: Plan) {
  case = build_yearly(world, plan)
  found = restate(case)
  settled = found.years else panic("the contract is yearly")
  restated = world.outcomes(plan, true)
  expect settled.map(each => each.original) == world.outcomes(plan, false)
  expect settled.map(each => each.restated) == restated
  for at, days in plan.runs() {
    expect settled[at].stores.map(one => one.original_kwh) == world.year_savings(days, false)
    expect settled[at].stores.map(one => one.restated_kwh) == world.year_savings(days, true)
    expect settled[at].settlement
      == settlement(restated[at].fee.units - plan.terms[days[0] - 1].paid)
  }

  expect found.stores.map(one => one.original_kwh) == world.year_savings(term, false)
  expect found.stores.map(one => one.restated_kwh) == world.year_savings(term, true)
  expect found.settlement == settlement(restated.sum(each => each.fee.units) - case.fee_paid.units)
}

test "years change no baseline, ruling or period's savings" (world: World, plan: Plan) {
  var case = build_yearly(world, plan)
  yearly = restate(case)
  case.contract.yearly = none
  expect yearly.stores.map(one => one.exact) == restate(case).stores.map(one => one.exact)
}

// The readings get halves, so that the stores tie for the spare kilowatt-hours.
test "a year is shared out as a term would be, whatever the order of the stores" (
  world: World,
  halves: [Bool; 3],
) {
  var case = build(world)
  for at, has_half in halves {
    for edit one in case.stores[at].readings {
      if has_half and one.kwh is some(kwh) { one.kwh = kwh + 0.5 }
    }
  }

  expected = restate(case)
  case.stores.reverse()
  case.contract.yearly = Yearly { years: [year(1, 6, 6000, case.fee_paid)], carry_surplus: true }
  expect restatement.Statement { ..restate(case), years: none } == expected
}

test "extreme years get an answer or a refusal, and never a panic" (
  world: World,
  plan: Plan,
  first: Year,
  used: Usage,
) {
  var case = build_yearly(world, plan)
  case.stores[0].readings = term.map(today => reading(today, today, used))
  case.contract.fee.guaranteed_kwh = first.guaranteed_kwh
  case.fee_paid = first.fee_paid
  listed: List<Year> = [Year { ..first, from: day(1), to: day(3) }, year(4, 6)]
  case.contract.yearly = Yearly {
    years: listed,
    carry_surplus: plan.carries,
    ease_for_closures: plan.eases,
  }

  _ = restate(case) catch refusal { expect refusal.problem == :too_large }
}
