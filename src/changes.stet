// Decides which dated changes justify adjusting a store's baseline.
import json { Json }
import time { Date }
import ./formula { Exposure, Formula, Load }
import ./rules { Basis }
import ./units { Kwh, MicroKwh, Percent, Usage, to_energy, to_micro }

// A change is in force from `from` to `to`, both included. With no `to`, it's permanent.
pub data Change { id: Text, from: Date, to: Date? = none, what: Kind }
  where from <= (to else from), "a change can't end before it starts"

// Only the chain can change a store's hours or close it.
pub type Kind = equipment(Equipment) | hours(ExtraHours) | closure(Standby)
pub Kind is Json { tag = :member("type") }

pub type Party = chain | contractor

// Load that was added, or removed if it's negative.
pub data Equipment { made_by: Party, kwh_per_day: Kwh, kwh_per_degree_day: Kwh = 0 }

pub data ExtraHours { extra_per_day: HoursChange }
pub type HoursChange = Decimal(2) where -24 <= it <= 24

// All that the store would have used while it was closed.
pub data Standby { kwh_per_day: Usage = 0, kwh_per_degree_day: Usage = 0 }

pub fn Change.is_in_force(self, date: Date) -> Bool { @from <= date <= (@to else date) }

pub fn Change.is_contractors(self) -> Bool {
  @what is :equipment(equipment) and equipment.made_by == :contractor
}

internal fn Change.load(self, agreed: Formula) -> Load {
  match @what {
    :equipment(equipment) => Load {
      per_day: to_micro(equipment.kwh_per_day),
      per_degree_day: equipment.kwh_per_degree_day,
    }
    :hours(hours) => Load {
      per_day: i128(agreed.kwh_per_open_hour.units) * hours.extra_per_day.units,
      per_degree_day: 0,
    }
    :closure(standby) => Load {
      per_day: to_micro(standby.kwh_per_day),
      per_degree_day: standby.kwh_per_degree_day,
    }
  }
}

// What one store's changes are measured against. A change's size is its load over the whole term,
// however long it lasts, so that it's equally large in every season.
pub type Yardstick {
  pub readonly formula: Formula,
  pub readonly term: Exposure,
  pub readonly percent: Percent,
  pub readonly threshold: MicroKwh,
}
  claim @threshold
    == (rules.agreed_use(@formula, @term.days, @term.degree_days.units) * @percent.units).floor_div(
      10_000
    )

pub spec fn Yardstick.basis(self) -> Basis {
  Basis {
    formula: @formula,
    days: @term.days,
    degree_days: @term.degree_days.units,
    threshold: @percent,
  }
}

pub fn Yardstick.new(agreed: Formula, term: Exposure, percent: Percent) -> Yardstick {
  claim if succeeds {
    result.formula == agreed and result.term == term and result.percent == percent
  }

  claim if succeeds {
    every size: i128 {
      result.is_passed_by(size)
        == (max(size, -size) * 10_000 > agreed.load().over(term) * percent.units)
    }
  }

  baseline = to_energy(agreed.load().over(term))
  threshold = (i128(baseline.units) * percent.units).floor_div(10_000)
  Yardstick { formula: agreed, term, percent, threshold }
}

fn Yardstick.size(self, change: Change) -> MicroKwh {
  claim result == rules.size_of(change, @basis())

  change.load(@formula).over(@term)
}

fn Yardstick.is_passed_by(self, size: MicroKwh) -> Bool {
  claim result == rules.passes(size, @basis())

  size > @threshold or -size > @threshold
}

type Class = contractors | closure | large | small

fn Yardstick.classify(self, change: Change) -> Class {
  if change.is_contractors() { return :contractors }
  if change.what is :closure(_) { return :closure }
  if @is_passed_by(@size(change)) { :large } else { :small }
}

// All that a ruling on one change needs to know about the store's others.
pub data Standing { date: Date, is_closed: Bool, small_changes_pass: Bool }

pub fn Yardstick.standing_on(self, date: Date, changes: [Change]) -> Standing {
  claim result.date == date
  claim result.is_closed == changes.any(change => rules.role_on(date, change, @basis()) == :closure)
  claim result.small_changes_pass == rules.passes(
    rules.total_use(:small, date, changes, @basis(), @term.days, @term.degree_days.units),
    @basis(),
  )

  joint_size = changes.sum(change => {
    if change.is_in_force(date) and @classify(change) == :small { @size(change) } else { 0 }
  })

  Standing {
    date,
    is_closed: changes.any(change => change.is_in_force(date) and change.what is :closure(_)),
    small_changes_pass: @is_passed_by(joint_size),
  }
}

pub table Ruling  | explanation: Str {
  passes_alone    | "adjusted: passes the threshold alone"
  passes_jointly  | "adjusted: passes the threshold jointly"
  closure         | "adjusted: closure"
  below_threshold | "not adjusted: below the threshold"
  contractors_own | "not adjusted: the contractor's own work"
  store_closed    | "not adjusted: the store was closed"
  not_in_force    | "not adjusted: outside the term"
}

table rule(class: Class, is_closed: Bool, small_changes_pass: Bool) -> Ruling {
  :contractors | _     | _     => :contractors_own
  :closure     | _     | _     => :closure
  _            | true  | _     => :store_closed
  :large       | false | _     => :passes_alone
  :small       | false | true  => :passes_jointly
  :small       | false | false => :below_threshold
}

pub fn Yardstick.ruling(self, change: Change, standing: Standing) -> Ruling {
  claim if change.is_contractors() { result is :contractors_own | :not_in_force }

  if not change.is_in_force(standing.date) { return :not_in_force }
  rule(@classify(change), standing.is_closed, standing.small_changes_pass)
}
