// Explains a restatement: how each change was ruled on, when, and what that added to the baseline.
import time { Date }
import ./baseline { adjustment }
import ./changes { Change, Ruling, Yardstick }
import ./formula { Temperatures }
import ./periods { Period }
import ./problem { Problem }
import ./units { Energy, to_energy }

// A run of days on which a change had the same ruling.
pub data Spell { from: Date, to: Date, ruling: Ruling, adjustment: Energy }

// A change that was never in force during the term has no spells.
pub data Decision { change: Text, spells: List<Spell> }

// Returns a decision for each change, in order of date and then id.
pub fn explain(
  changes: [Change],
  term: Period,
  temperatures: Temperatures,
  yardstick: Yardstick,
) -> List<Decision> {
  ordered = changes.sorted_by(change => (change.from, change.id[..]))
  var decisions = ordered.map(change => Decision { change: change.id, spells: [] })
  for date in term.dates() {
    standing = yardstick.standing_on(date, changes)
    exposure = yardstick.formula.exposure_on(date, temperatures)
    for at, change in ordered {
      ruling = yardstick.ruling(change, standing)
      if ruling == :not_in_force { continue }
      decisions[at].add_day(
        date,
        ruling,
        to_energy(adjustment(change, standing, exposure, yardstick)),
      )
    }
  }

  decisions
}

fn Decision.add_day(edit self, date: Date, ruling: Ruling, amount: Energy) {
  if edit @spells.last() is some(spell) and spell.ruling == ruling {
    spell.to = date
    spell.adjustment = spell.adjustment.checked_add(amount) else fail Problem.too_large
  } else {
    @spells.push(Spell { from: date, to: date, ruling, adjustment: amount })
  }
}
