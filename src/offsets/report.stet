// Lays out a statement for the claimant to read.

must only panic explicitly

import offsets {
  Amount, Case, FutureBenefit, IncomeKind, LaterPortion, Money, Month, Policy, Repayment, Statement,
  WithheldMonth,
}
import unicode

pub fn text(statement: Statement, case: Case) -> Text {
  var sections: List<Text> = [
    terms_section(case.policy, case.award.kind),
    lump_sum_section(statement),
    months_section(statement.months, case.policy),
  ]
  if not statement.later_portions.is_empty() {
    sections.push(later_portions_section(statement.later_portions))
  }

  sections.append([
    settlement_section(statement, case.repayments),
    future_section(statement.future, case.policy),
  ])
  if case.withholding is not none and statement.recovery is some(recovery) {
    if not recovery.months.is_empty() { sections.push(withheld_section(recovery.months)) }
    if recovery.left > 0 {
      sections.push(totals([("Withholding won't recover", recovery.left)]))
    }
  }

  sections.join("\n")
}

// The award's kind always has a line, since a policy that doesn't list it subtracts none of it.
fn terms_section(policy: Policy, award_kind: IncomeKind) -> Text {
  var output = "The policy subtracts\n"
  for kind in IncomeKind.all.filter(it => policy.subtracts.has(it) or it == award_kind) {
    name = kind.name.replace("_", " ")
    output.add(labeled("  {name}", "{policy.subtracts.get(kind) else 0}%"))
    output.add(if kind == award_kind { "  the award\n" } else { "\n" })
  }

  output
}

fn lump_sum_section(statement: Statement) -> Text {
  totals([
    ("Lump sum", statement.lump_sum),
    ("  less legal fees", statement.legal_fees),
    ("  less exempt increases", statement.exempt_increases),
    ("Spread over its months", statement.spread),
  ]) + lump_sum_warning(statement)
}

fn lump_sum_warning(statement: Statement) -> Text {
  if statement.monthly_total == statement.lump_sum { return "" }

  total = written(statement.monthly_total)
  "The award's monthly amounts come to {total} for the lump sum's days.\n"
    + "Check them, and that the lump sum is the amount before legal fees.\n"
}

fn months_section(months: [Month], policy: Policy) -> Text {
  var rows: List<List<Text>> = [
    ["", "Lump sum", "Full", "Less other", "Less award", "Less", "", ""],
    ["Month", "portion", "benefit", "income", "paid monthly", "lump sum", "Due", "Paid"],
  ]

  for row in months {
    benefit = row.benefit
    amounts = [
      row.portion,
      benefit.full,
      benefit.income_offset,
      benefit.monthly_award_offset,
      benefit.lump_sum_offset,
      benefit.due,
      row.paid,
    ]

    var cells: List<Text> = ["{row.month}"]
    cells.append(amounts.map(written))
    offsets = [benefit.income_offset, benefit.monthly_award_offset, benefit.lump_sum_offset]
    if minimum_mark(policy, benefit.full, offsets, benefit.due) is some(mark) { cells.push(mark) }
    rows.push(cells)
  }

  unicode.format_table(rows, [:left, :right, :right, :right, :right, :right, :right, :right])
    + if policy.whole_dollars { "Benefits are rounded down to a whole dollar.\n" } else { "" }
}

// Explains a benefit that's more than the month's own arithmetic, or its rounding, would give. It's
// compared with `due` and not the minimum, which doesn't apply to a month that isn't covered.
fn minimum_mark(policy: Policy, full: Amount, offsets: [Amount; 3], due: Amount) -> Text? {
  left = i128(full.units) - offsets[0].units - offsets[1].units - offsets[2].units
  if left < due.units { return "raised to the minimum" }
  if policy.whole_dollars and due.units % 100 != 0 { "held at the minimum" } else { none }
}

fn later_portions_section(portions: [LaterPortion]) -> Text {
  "Portions for months not paid yet\n"
    + totals(portions.map(later => ("  {later.month}", later.portion)))
}

fn settlement_section(statement: Statement, repayments: [Repayment]) -> Text {
  settlement = statement.settlement
  var lines: List<(Text, Amount)> = [
    ("The insurer paid", settlement.paid),
    ("You were due", settlement.due),
    ("You repay", settlement.repay),
  ]

  if settlement.repay_from_lump_sum < settlement.repay {
    lines.push(("  out of the lump sum", settlement.repay_from_lump_sum))
    lines.push(("  out of other money", settlement.repay - settlement.repay_from_lump_sum))
  }

  if statement.recovery is some(recovery) {
    for repayment in repayments.sorted_by(it => it.day) {
      lines.push(("Repaid on {repayment.day}", repayment.amount))
    }

    lines.push(("Still to repay", recovery.balance))
  }

  if settlement.owed_to_claimant > 0 {
    lines.push(("The insurer owes you", settlement.owed_to_claimant))
  }

  lines.push(("You keep of the lump sum", settlement.keep))
  not_paid_yet = total_of(statement.later_portions)
  if not_paid_yet > 0 { lines.push(("  for months not paid yet", not_paid_yet)) }
  totals(lines)
}

fn total_of(portions: [LaterPortion]) -> Amount {
  cents = portions.sum(later => i128(later.portion.units))
  Money.units(Int.of(cents) else panic("the portions are parts of one lump sum"))
}

fn future_section(future: [FutureBenefit], policy: Policy) -> Text {
  if future.is_empty() {
    return "The policy covers no later month, so there's no future benefit.\n"
  }

  // Without the last day, a final part month would read as a lasting cut.
  future.map(step => step_lines(step, policy)).join("\n")
    + "The policy's last day is {policy.covers.last_day}.\n"
}

fn step_lines(step: FutureBenefit, policy: Policy) -> Text {
  var heading = labeled("Monthly benefit from {step.from}", written(step.monthly))
  offsets = [step.award_offset, step.lump_sum_offset, step.income_offset]
  if minimum_mark(policy, policy.full_benefit(step.from), offsets, step.monthly) is some(mark) {
    heading.add("  {mark}")
  }

  var lines: List<(Text, Amount)> = [("  offset for the award", step.award_offset)]
  if step.lump_sum_offset > 0 {
    lines.push(("  offset for the lump sum", step.lump_sum_offset))
  }

  lines.push(("  offset for other income", step.income_offset))
  "{heading}\n{totals(lines)}"
}

fn withheld_section(months: [WithheldMonth]) -> Text {
  var rows: List<List<Text>> = [["Month", "Benefit", "Withheld", "You get", "Still to repay"]]
  for row in months {
    var cells: List<Text> = ["{row.month}"]
    cells.append([row.benefit, row.withheld, row.sent, row.balance].map(written))
    rows.push(cells)
  }

  "Withheld from your benefit\n"
    + unicode.format_table(rows, [:left, :right, :right, :right, :right])
}

fn totals(lines: [(Text, Amount)]) -> Text {
  var output = ""
  for (label, amount) in lines { output.add("{labeled(label, written(amount))}\n") }

  output
}

fn labeled(label: Str, figure: Str) -> Text { "{label.pad_end(30)} {figure.pad_start(12)}" }

fn written(amount: Amount) -> Text { amount.text().with_commas() }
