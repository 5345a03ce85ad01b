// Lays out a statement for the claimant to read.

must only panic explicitly

import offsets { Amount, FutureBenefit, LaterPortion, Month, Settlement, Statement }
import unicode

pub fn text(statement: Statement) -> Text {
  var sections: List<Text> = [lump_sum_section(statement), months_section(statement.months)]
  if not statement.later_portions.is_empty() {
    sections.push(later_portions_section(statement.later_portions))
  }

  sections.append([settlement_section(statement.settlement), future_section(statement.future)])
  sections.join("\n")
}

fn lump_sum_section(statement: Statement) -> Text {
  totals([
    ("Lump sum", statement.lump_sum),
    ("  less legal fees", statement.legal_fees),
    ("  less exempt increases", statement.exempt_increases),
    ("Spread over its months", statement.spread),
  ])
}

fn months_section(months: [Month]) -> Text {
  var rows: List<List<Text>> = [
    ["", "Lump sum", "Full", "Less other", "Less award", "Less", "", ""],
    ["Month", "portion", "benefit", "income", "paid monthly", "lump sum", "Due", "Paid"],
  ]

  for row in months {
    benefit = row.benefit
    amounts = [
      row.portion,
      benefit.full,
      benefit.income_offset,
      benefit.monthly_award_offset,
      benefit.lump_sum_offset,
      benefit.due,
      row.paid,
    ]

    var cells: List<Text> = ["{row.month}"]
    cells.append(amounts.map(written))
    if is_raised_to_minimum(row) { cells.push("raised to the minimum") }
    rows.push(cells)
  }

  unicode.format_table(rows, [:left, :right, :right, :right, :right, :right, :right, :right])
}

// The row's own arithmetic would give less than is due, so it needs an explanation.
fn is_raised_to_minimum(row: Month) -> Bool {
  benefit = row.benefit
  offsets = i128(benefit.income_offset.units)
    + benefit.monthly_award_offset.units
    + benefit.lump_sum_offset.units
  benefit.full.units - offsets < benefit.due.units
}

fn later_portions_section(portions: [LaterPortion]) -> Text {
  "Portions for months not paid yet\n"
    + totals(portions.map(later => ("  {later.month}", later.portion)))
}

fn settlement_section(settlement: Settlement) -> Text {
  var lines: List<(Text, Amount)> = [
    ("The insurer paid", settlement.paid),
    ("You were due", settlement.due),
    ("You repay", settlement.repay),
  ]

  if settlement.repay_from_lump_sum < settlement.repay {
    lines.push(("  out of the lump sum", settlement.repay_from_lump_sum))
    lines.push(("  out of other money", settlement.repay - settlement.repay_from_lump_sum))
  }

  if settlement.owed_to_claimant > 0 {
    lines.push(("The insurer owes you", settlement.owed_to_claimant))
  }

  lines.push(("You keep of the lump sum", settlement.keep))
  totals(lines)
}

fn future_section(future: [FutureBenefit]) -> Text {
  if future.is_empty() {
    return "The policy covers no later month, so there's no future benefit.\n"
  }

  future.map(step_lines).join("\n")
}

fn step_lines(step: FutureBenefit) -> Text {
  var lines: List<(Text, Amount)> = [
    ("Monthly benefit from {step.from}", step.monthly),
    ("  offset for the award", step.award_offset),
  ]

  if step.lump_sum_offset > 0 {
    lines.push(("  offset for the lump sum", step.lump_sum_offset))
  }

  lines.push(("  offset for other income", step.income_offset))
  totals(lines)
}

fn totals(lines: [(Text, Amount)]) -> Text {
  var output = ""
  for (label, amount) in lines {
    output.add("{label.pad_end(30)} {written(amount).pad_start(12)}\n")
  }

  output
}

fn written(amount: Amount) -> Text { amount.text().with_commas() }
