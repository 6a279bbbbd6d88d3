// Lays a Statement out for people to read.
import unicode { format_table }
import ./by_year { YearStatement }
import ./changes { Ruling }
import ./decisions { Decision }
import ./fee { Outcome, Settlement }
import ./restatement { Statement, StoreStatement }
import ./units { Energy, Money }

pub fn report(statement: Statement) -> Text {
  var sections: List<Text> = [
    "Refrigeration savings, {statement.term.from} to {statement.term.to}\n",
    savings_table(statement),
  ]

  changes = statement.stores.flat_map(
    one => one.exact.decisions.flat_map(each => change_rows(one.id, each))
  )
  if not changes.is_empty() {
    header: List<Text> = ["Store", "Change", "From", "To", "Baseline kWh", "Ruling"]
    sections.push(format_table([header] + changes, [:left, :left, :left, :left, :right]))
  }

  gaps = statement.stores.flat_map(gap_rows)
  if not gaps.is_empty() {
    header: List<Text> = [
      "Store",
      "Period with no savings",
      "First day with no reading",
      "Original kWh",
      "Restated kWh",
    ]
    sections.push(format_table([header] + gaps, [:left, :left, :left, :right, :right]))
  }

  if statement.years is some(years) { sections.append(years.map(year_table)) }
  heading = if statement.years is none { "" } else { "Whole term" }
  sections.push(fee_table(heading, statement.original, statement.restated))
  sections.push("Already paid: {money(statement.fee_paid)}\n{verdict(statement.settlement)}\n")
  sections.join("\n")
}

fn money(amount: Money) -> Text { amount.text().with_commas() }

fn kwh(amount: Energy) -> Text { amount.text().without_trailing_zeros().with_commas() }

fn savings_table(statement: Statement) -> Text {
  var rows: List<List<Text>> = [["Savings in kWh", "Original", "Restated"]]
  for one in statement.stores {
    rows.push([one.id, one.original_kwh.with_commas(), one.restated_kwh.with_commas()])
  }

  rows.push([
    "Whole chain",
    statement.original.savings_kwh.with_commas(),
    statement.restated.savings_kwh.with_commas(),
  ])
  format_table(rows, [:left, :right, :right])
}

fn change_rows(store_id: Str, decision: Decision) -> List<List<Text>> {
  if decision.spells.is_empty() {
    return [[store_id, decision.change, "", "", "0", Ruling.not_in_force.explanation]]
  }

  decision.spells.map(spell => [
    store_id,
    decision.change,
    "{spell.from}",
    "{spell.to}",
    kwh(spell.adjustment),
    spell.ruling.explanation,
  ])
}

fn gap_rows(one: StoreStatement) -> List<List<Text>> {
  var rows = List<List<Text>>()
  for each in one.exact.periods {
    if each.metered is :missing(date) {
      rows.push([
        one.id,
        "{each.period.from} to {each.period.to}",
        "{date}",
        kwh(each.savings.original),
        kwh(each.savings.restated),
      ])
    }
  }

  rows
}

fn year_table(year: YearStatement) -> Text {
  both = (year.original, year.restated)
  rows: List<List<Text>> = [
    ["{year.from} to {year.to}", "Original", "Restated"],
    row("Savings in kWh", both, each => each.savings_kwh.with_commas()),
    row("Guarantee in kWh", both, each => each.guaranteed_kwh.with_commas()),
    row("Surplus used in kWh", both, each => each.surplus_used_kwh.with_commas()),
    row("Surplus left in kWh", both, each => each.surplus_left_kwh.with_commas()),
  ]
  last_rows: List<List<Text>> = [
    row("Penalty waived", both, each => money(each.penalty_waived)),
    ["Already paid", "", money(year.fee_paid)],
    ["Balance", "", money(year.restated.fee - year.fee_paid)],
  ]
  fees = fee_rows(year.original.outcome(), year.restated.outcome())
  format_table(rows + fees + last_rows, [:left, :right, :right])
}

fn fee_table(heading: Str, original: Outcome, restated: Outcome) -> Text {
  header: List<Text> = [heading, "Original", "Restated"]
  format_table([header] + fee_rows(original, restated), [:left, :right, :right])
}

fn fee_rows(original: Outcome, restated: Outcome) -> List<List<Text>> {
  both = (original, restated)
  [
    row("Guarantee", both, each => if each.meets_guarantee { "met" } else { "missed" }),
    row("Shortfall in kWh", both, each => each.shortfall_kwh.with_commas()),
    row("Share of savings", both, each => money(each.share)),
    row("Less penalty", both, each => money(each.penalty)),
    row("Fee", both, each => money(each.fee)),
  ]
}

// `both` is the original outcome, and then the restated one.
fn row<T>(label: Str, both: (T, T), cell: fn(T) -> Text) -> List<Text> {
  [label, cell(both.0), cell(both.1)]
}

fn verdict(settlement: Settlement) -> Text {
  match settlement {
    :top_up(amount) => "Top up: the chain pays the contractor {money(amount)}."
    :recover(amount) => "Recover: the contractor pays the chain {money(amount)}."
    :settled => "Settled: there's nothing to recover or top up."
  }
}
