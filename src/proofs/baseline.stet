// Lemmas that tie the code in baseline.stet to rules.stet, and that prove its law.
part of baseline

proof fn follows_the_rules(
  date: Date,
  exposure: Exposure,
  yardstick: Yardstick,
  changes: [Change],
) {
  require exposure.days == 1
  require changes.count(change => role_on(date, change, yardstick.basis()) == :closure) <= 1
  claim work_out(date, exposure, yardstick, changes).restated
    == restated_use(date, exposure.degree_days.units, changes, yardstick.basis())

  spec basis = yardstick.basis()
  spec degrees = exposure.degree_days.units
  spec agreed = agreed_use(yardstick.formula, 1, degrees)
  spec standing = yardstick.standing_on(date, changes)
  spec adjustments = changes.sum(change => adjustment(change, standing, exposure, yardstick))
  prove yardstick.formula.load().over(exposure) == agreed
  if standing.is_closed {
    prove every change in changes {
      adjustment(change, standing, exposure, yardstick)
        == if role_on(date, change, basis) == :closure {
          use_of(change, yardstick.formula, 1, degrees) - agreed
        } else {
          0
        }
    }

    prove changes.count(change => role_on(date, change, basis) == :closure) == 1
    prove adjustments == total_use(:closure, date, changes, basis, 1, degrees) - agreed
  } else {
    prove every change in changes { role_on(date, change, basis) != :closure }
    prove every change in changes {
      adjustment(change, standing, exposure, yardstick)
        == adjustment_if_open(change, standing, exposure, yardstick)
    }

    prove adjustments
      == changes.sum(change => adjustment_if_open(change, standing, exposure, yardstick))
    follows_the_open_rules(date, exposure, yardstick, changes)
  }
}

proof fn follows_the_open_rules(
  date: Date,
  exposure: Exposure,
  yardstick: Yardstick,
  changes: [Change],
) {
  require exposure.days == 1

  spec standing = yardstick.standing_on(date, changes)
  spec basis = yardstick.basis()
  spec degrees = exposure.degree_days.units
  spec adjustments =
    changes.sum(change => adjustment_if_open(change, standing, exposure, yardstick))
  claim baseline_if_open(standing, exposure, yardstick, changes)
    == open_use(date, degrees, changes, basis)

  prove yardstick.formula.load().over(exposure) == agreed_use(yardstick.formula, 1, degrees)
  if standing.small_changes_pass {
    prove every change in changes {
      adjustment_if_open(change, standing, exposure, yardstick)
        == (if role_on(date, change, basis) == :large {
          use_of(change, yardstick.formula, 1, degrees)
        } else {
          0
        })
          + (if role_on(date, change, basis) == :small {
            use_of(change, yardstick.formula, 1, degrees)
          } else {
            0
          })
    }

    prove adjustments
      == total_use(:large, date, changes, basis, 1, degrees)
        + total_use(:small, date, changes, basis, 1, degrees)
  } else {
    prove every change in changes {
      adjustment_if_open(change, standing, exposure, yardstick)
        == (if role_on(date, change, basis) == :large {
          use_of(change, yardstick.formula, 1, degrees)
        } else {
          0
        })
    }

    prove adjustments == total_use(:large, date, changes, basis, 1, degrees)
  }
}

proof fn prove_contractors_work_never_moves_the_baseline(
  date: Date,
  exposure: Exposure,
  yardstick: Yardstick,
  changes: [Change],
) {
  claim work_out(date, exposure, yardstick, changes)
    == work_out(date, exposure, yardstick, by_chain(changes))

  spec kept = by_chain(changes)
  spec standing = yardstick.standing_on(date, changes)
  prove total_use(
    :small,
    date,
    kept,
    yardstick.basis(),
    yardstick.term.days,
    yardstick.term.degree_days.units,
  )
    == total_use(
      :small,
      date,
      changes,
      yardstick.basis(),
      yardstick.term.days,
      yardstick.term.degree_days.units,
    )
  prove yardstick.standing_on(date, kept) == standing
  prove kept.sum(change => adjustment(change, standing, exposure, yardstick))
    == changes.sum(change => adjustment(change, standing, exposure, yardstick))
}
