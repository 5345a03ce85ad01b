// Compares the reports of random cases with what they should say, which is worked out here without
// the report's own code.

import json
import offsets { Amount, Case, IncomeKind, Money, Percent, Policy, Statement }
import random
import ../../rules/samples
import ./report { lines_for }

// What a claimant would get by adding up the award's months by hand.
fn added_up(case: Case) -> Amount {
  award = case.award
  var cents = 0
  for month in award.covers.first_day.year_month().through(award.covers.last_day.year_month()) {
    days = month.first_day().through(month.last_day())
    covered = days.count(day => award.covers.has(day))
    begun = award.increases.filter(it => it.from <= month)
    exempt = begun.filter(it => case.policy.exempt_increases.has(it.reason)).sum(it => it.amount)
    for part in [exempt, award.monthly + begun.sum(it => it.amount) - exempt] {
      cents += (2 * part.units * covered + days.size) / (2 * days.size)
    }
  }

  Money.units(cents)
}

// The mark for a covered month, whose full benefit less its offsets is `left`.
fn expected_mark(left: Money, policy: Policy) -> Str {
  dollars = Money.units(left.units - left.units.floor_mod(100))
  if left < policy.minimum { return " raised to the minimum" }
  if policy.whole_dollars and dollars < policy.minimum { " held at the minimum" } else { "" }
}

// The lines that a statement's report should have, with no blank lines, padding or commas.
fn expected_lines(statement: Statement, case: Case) -> List<Text> {
  policy = case.policy
  var lines: List<Text> = ["The policy subtracts"]
  for kind in IncomeKind.all {
    term = "{kind} {policy.subtracts.get(kind) else 0}%".replace("_", " ")
    if kind == case.award.kind {
      lines.push("{term} the award")
    } else if policy.subtracts.has(kind) {
      lines.push(term)
    }
  }

  lines.append([
    "Lump sum {statement.lump_sum}",
    "less legal fees {statement.legal_fees}",
    "less exempt increases {statement.exempt_increases}",
    "Spread over its months {statement.spread}",
  ])
  if added_up(case) != case.award.lump_sum {
    lines.push("The award's monthly amounts come to {added_up(case)} for the lump sum's days.")
    lines.push("Check them and that the lump sum is the amount before legal fees.")
  }

  lines.append([
    "Lump sum Full Less other Less award Less",
    "Month portion benefit income paid monthly lump sum Due Paid",
  ])

  for row in statement.months {
    it = row.benefit
    offsets = "{it.income_offset} {it.monthly_award_offset} {it.lump_sum_offset}"
    left = it.full - it.income_offset - it.monthly_award_offset - it.lump_sum_offset
    is_covered =
      row.month.first_day().through(row.month.last_day()).any(day => policy.covers.has(day))
    mark = if is_covered { expected_mark(left, policy) } else { "" }
    lines.push("{row.month} {row.portion} {it.full} {offsets} {it.due} {row.paid}{mark}")
  }

  if policy.whole_dollars { lines.push("Benefits are rounded down to a whole dollar.") }
  if statement.later_portions.size > 0 { lines.push("Portions for months not paid yet") }
  for later in statement.later_portions { lines.push("{later.month} {later.portion}") }

  end = statement.settlement
  lines.append(["The insurer paid {end.paid}", "You were due {end.due}", "You repay {end.repay}"])
  if end.repay != end.repay_from_lump_sum {
    lines.push("out of the lump sum {end.repay_from_lump_sum}")
    lines.push("out of other money {end.repay - end.repay_from_lump_sum}")
  }

  for day in Set.of(case.repayments.map(it => it.day)).keys().sorted() {
    for it in case.repayments.filter(it => it.day == day) {
      lines.push("Repaid on {day} {it.amount}")
    }
  }

  if statement.recovery is some(recovery) { lines.push("Still to repay {recovery.balance}") }
  if end.paid - case.repayments.sum(it => it.amount) < end.due {
    lines.push("The insurer owes you {end.owed_to_claimant}")
  }

  lines.push("You keep of the lump sum {end.keep}")
  not_paid_yet = statement.spread - statement.months.sum(row => row.portion)
  if not_paid_yet != 0 { lines.push("for months not paid yet {not_paid_yet}") }

  for step in statement.future {
    days = step.from.first_day().through(step.from.last_day())
    covered = days.count(day => policy.covers.has(day))
    full = Money.units((2 * policy.monthly_benefit.units * covered + days.size) / (2 * days.size))
    left = full - step.award_offset - step.lump_sum_offset - step.income_offset
    mark = expected_mark(left, policy)
    lines.push("Monthly benefit from {step.from} {step.monthly}{mark}")
    lines.push("offset for the award {step.award_offset}")
    if step.lump_sum_offset != 0 { lines.push("offset for the lump sum {step.lump_sum_offset}") }
    lines.push("offset for other income {step.income_offset}")
  }

  if statement.future.is_empty() {
    lines.push("The policy covers no later month so there's no future benefit.")
  } else {
    lines.push("The policy's last day is {policy.covers.last_day}.")
  }

  recovery = statement.recovery else return lines
  if recovery.months.size > 0 {
    lines.append(["Withheld from your benefit", "Month Benefit Withheld You get Still to repay"])
  }

  for it in recovery.months {
    lines.push("{it.month} {it.benefit} {it.withheld} {it.sent} {it.balance}")
  }

  if case.withholding is not none and recovery.left != 0 {
    lines.push("Withholding won't recover {recovery.left}")
  }

  lines
}

fn compare(case: Case) {
  statement = offsets.recalculate(case) catch _ { return }
  printed = lines_for(case).filter(line => line != "").map(line => line.replace(",", ""))
  expect printed == expected_lines(statement, case)
}

// Reads the kinds and their percentages from the top of a report, each with what follows it.
fn terms_in(lines: [Text]) -> List<(IncomeKind, Percent, Text)> {
  expect lines[0] == "The policy subtracts"
  lines[1..lines.find("") else 1].map(line => {
    (before, some(mark)) = line.cut('%') else panic("it has a percentage")
    (name, some(number)) = before.cut_last(' ') else panic("it has a kind")
    kind = IncomeKind.from_name(name.replace(" ", "_")) else panic("it's a kind")
    (kind, json.decode<Percent>(number), Text(mark))
  })
}

test "a report has each figure of its statement, in its place, and nothing else" (seed: u32) {
  var rng = random.new(seed)
  for _ in 0..5 {
    compare(samples.some_case(edit rng))
    compare(samples.some_case_with_a_future(edit rng))
    compare(samples.some_case_with_a_recovery(edit rng))
  }
}

// A minimum that's drawn by itself is seldom within a dollar of a benefit.
test "the marks are right when the minimum is close to what a month works out to" (seed: u32) {
  var rng = random.new(seed)
  var case = samples.some_case_with_a_future(edit rng)
  case.policy.minimum = 0
  case.policy.whole_dollars = false
  exact = offsets.recalculate(case) catch _ { return }
  benefits = exact.months.map(row => row.benefit.due) + exact.future.map(step => step.monthly)
  cents = benefits[rng.below(benefits.size)].units
  for minimum in [cents + 1, cents, cents - 1, cents / 100 * 100 + 1, cents / 100 * 100] {
    case.policy.minimum = Money.units(minimum.clamp(0, case.policy.monthly_benefit.units))
    for whole_dollars in [false, true] {
      case.policy.whole_dollars = whole_dollars
      compare(case)
    }
  }
}

test "the terms that a report shows are the policy's, and give the same statement" (seed: u32) {
  var rng = random.new(seed)
  for _ in 0..5 {
    var case = samples.some_case_with_a_future(edit rng)
    samples.redraw_kinds(edit rng, edit case)
    statement = offsets.recalculate(case) catch _ { continue }
    terms = terms_in(lines_for(case))
    expect terms.map(it => it.0)
      == IncomeKind.all.filter(kind => case.policy.subtracts.has(kind) or kind == case.award.kind)
    for (kind, percent, mark) in terms {
      expect percent == (case.policy.subtracts.get(kind) else 0)
      expect mark == if kind == case.award.kind { " the award" } else { "" }
    }

    case.policy.subtracts = Map.of(terms, it => (it.0, it.1))
    expect offsets.recalculate(case) == statement
  }
}

test "a report warns just when the lump sum isn't what the award adds up to" (seed: u32) {
  var rng = random.new(seed)
  for drawn in [samples.some_case(edit rng), samples.some_case_with_a_future(edit rng)] {
    total = added_up(drawn)
    for lump_sum in [total, total + 0.01, max(total - 0.01, 0), drawn.award.lump_sum] {
      var case = copy drawn
      case.award.lump_sum = lump_sum
      lines = lines_for(case) catch _ { continue }
      warnings = lines.filter(line => line.starts_with("The award's monthly amounts"))
      expect warnings.size == if lump_sum == total { 0 } else { 1 }
      expect warnings.all(line => line.replace(",", "").contains(" come to {total} for "))
    }
  }
}
