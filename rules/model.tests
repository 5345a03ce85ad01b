// Compares whole statements with a slow model, which counts days one at a time. It's written from
// the spec and the notes, in plain cents, and calls none of the library's functions.

import random
import time { Date, YearMonth }
import ./benefits { Benefit }
import ./cases { Case, ExpectedIncome, Withholding }
import ./futures { FutureBenefit }
import ./money { Amount, Money }
import ./periods { Period }
import ./policies { IncomeKind }
import ./portions { LaterPortion }
import ./recoveries { Recovery, WithheldMonth }
import ./refusals { Refusal }
import ./rows { Month }
import ./samples
import ./settlements { Settlement }
import ./statements { Statement }

fn amount(cents: Int) -> Amount { Money.units(cents) }

fn is_in(day: Date, period: Period) -> Bool { period.first_day <= day <= period.last_day }
fn days_of(month: YearMonth) -> List<Date> { month.first_day().through(month.last_day()) }

fn prorated(cents: Int, month: YearMonth, period: Period) -> Int {
  days = days_of(month)
  (2 * cents * days.count(day => is_in(day, period)) + days.size) / (2 * days.size)
}

fn increases_in(case: Case, month: YearMonth, are_exempt: Bool) -> Int {
  case.award.increases
    .filter(it => it.from <= month and case.policy.exempt_increases.has(it.reason) == are_exempt)
    .sum(it => it.amount.units)
}

fn countable_in(case: Case, month: YearMonth) -> Int {
  case.award.monthly.units + increases_in(case, month, false)
}

// The offset for `part` days of an income that covers `whole` days.
fn subtracted(case: Case, kind: IncomeKind, cents: Int, part: Int, whole: Int) -> Int {
  percent = case.policy.subtracts.get(kind) else return 0
  if part == 0 { 0 } else { cents * percent.units * part / (10_000 * whole) }
}

// Gives out whole cents, and then a spare one to each of the shares that lost the most.
fn divide(cents: Int, weights: [Int]) -> List<Int> {
  whole = weights.sum()
  var shares = weights.map(weight => cents * weight / whole)
  var losses = weights.map(weight => cents * weight % whole)
  while shares.sum() < cents {
    at = losses.find(losses.max() else 0) else panic("there's a largest")
    shares[at] += 1
    losses[at] = -1
  }

  shares
}

// A benefit of these cents, without those that the policy drops, and at least `least`.
fn payable(case: Case, cents: Int, least: Int) -> Int {
  var left = cents
  while case.policy.whole_dollars and left % 100 != 0 { left -= 1 }

  max(left, least)
}

fn model(case: Case) -> Statement {
  award = case.award
  named = case.payments.map(it => it.month)
    + [award.covers.first_day.year_month(), award.covers.last_day.year_month()]
  months = named.sorted()[0].through(named.sorted()[named.size - 1])

  last_paid = case.payments.map(it => it.month).max() else fail Refusal.no_payments
  for month in months {
    is_covered = days_of(month).any(day => is_in(day, case.policy.covers))
    if is_covered and month <= last_paid and not case.payments.any(it => it.month == month) {
      fail Refusal.missing_payment(month)
    }
  }

  exempt = months.sum(month => prorated(increases_in(case, month, true), month, award.covers))
  rest = award.lump_sum.units - award.legal_fees.units - exempt
  weights = months.map(month => prorated(countable_in(case, month), month, award.covers))
  if rest < 0 { fail Refusal.too_much_excluded }
  if weights.sum() == 0 { fail Refusal.award_pays_nothing }
  portions = divide(rest, weights)

  rows = List.filled_by(months.count(month => month <= last_paid), at => Month {
    month: months[at],
    portion: amount(portions[at]),
    benefit: model_benefit(case, months[at], portions[at]),
    paid: amount(case.payments.filter(it => it.month == months[at]).sum(it => it.amount.units)),
  })

  later_portions = List
    .filled_by(months.size, at => LaterPortion { month: months[at], portion: amount(portions[at]) })
    .filter(it => it.month > last_paid and days_of(it.month).any(day => is_in(day, award.covers)))

  settlement = model_settlement(case, rows)
  future = model_future(case, last_paid, later_portions)
  Statement {
    lump_sum: award.lump_sum,
    monthly_total: amount(weights.sum() + exempt),
    legal_fees: award.legal_fees,
    exempt_increases: amount(exempt),
    spread: amount(rest),
    recovery: model_recovery(case, settlement.repay.units, future),
    settlement,
    months: rows,
    future,
    later_portions,
  }
}

fn model_income_offset(case: Case, month: YearMonth, expected: [ExpectedIncome]) -> Int {
  days = days_of(month)
  covered = days.filter(day => is_in(day, case.policy.covers))

  var shares = Map<IncomeKind, Int>()
  for income in case.other_income {
    shared = covered.count(day => is_in(day, income.covers))
    length = income.covers.first_day.through(income.covers.last_day).size
    shares.get_or_insert(income.kind, 0) += income.amount.units * shared / length
  }

  for income in expected {
    counted = covered.count(day => {
      not case.other_income.any(it => it.kind == income.kind and is_in(day, it.covers))
    })

    shares.get_or_insert(income.kind, 0) += income.monthly.units * counted / days.size
  }

  shares.map((kind, cents) => subtracted(case, kind, cents, 1, 1)).sum()
}

fn model_benefit(case: Case, month: YearMonth, portion: Int) -> Benefit {
  policy = case.policy
  award = case.award
  days = days_of(month)
  covered = days.filter(day => is_in(day, policy.covers))
  full = prorated(policy.monthly_benefit.units, month, policy.covers)

  for_income = model_income_offset(case, month, [])

  later = covered.count(day => award.continues and day > award.covers.last_day)
  for_award = subtracted(case, award.kind, countable_in(case, month), later, days.size)

  for_portion = subtracted(
    case,
    award.kind,
    portion,
    covered.count(day => is_in(day, award.covers)),
    days.count(day => is_in(day, award.covers)),
  )

  least = if covered.is_empty() { 0 } else { policy.minimum.units }
  left = full - for_income - for_award
  Benefit {
    full: amount(full),
    income_offset: amount(for_income),
    monthly_award_offset: amount(for_award),
    lump_sum_offset: amount(for_portion),
    due_without_lump_sum: amount(payable(case, left, least)),
    due: amount(payable(case, left - for_portion, least)),
  }
}

fn model_settlement(case: Case, rows: [Month]) -> Settlement {
  paid = rows.sum(row => row.paid.units)
  due = rows.sum(row => row.benefit.due.units)
  lost = rows.sum(row => row.benefit.due_without_lump_sum.units) - due
  from_lump_sum = (paid - due).clamp(0, min(lost, rows.sum(row => row.portion.units)))
  excess = max(case.repayments.sum(it => it.amount.units) - max(paid - due, 0), 0)
  Settlement {
    paid: amount(paid),
    due: amount(due),
    repay: amount(max(paid - due, 0)),
    repay_from_lump_sum: amount(from_lump_sum),
    owed_to_claimant: amount(max(due - paid, 0) + excess),
    keep: amount(case.award.lump_sum.units - case.award.legal_fees.units - from_lump_sum),
  }
}

// Works out every month that's left of the policy, and keeps those in which any figure changes.
fn model_future(case: Case, last_paid: YearMonth, later: [LaterPortion]) -> List<FutureBenefit> {
  policy = case.policy
  var steps = List<FutureBenefit>(), previous = [-1; 4]
  for month in policy.covers.first_day.year_month().through(policy.covers.last_day.year_month()) {
    if month <= last_paid { continue }
    row = model_benefit(
      case,
      month,
      later.filter(it => it.month == month).sum(it => it.portion.units),
    )
    for_award = row.monthly_award_offset.units + row.lump_sum_offset.units
    for_income = model_income_offset(case, month, case.expected_income)
    monthly = payable(case, row.full.units - for_award - for_income, policy.minimum.units)
    figures = [row.monthly_award_offset.units, row.lump_sum_offset.units, for_income, monthly]
    if figures == previous { continue }
    previous = figures
    steps.push(FutureBenefit {
      from: month,
      award_offset: row.monthly_award_offset,
      lump_sum_offset: row.lump_sum_offset,
      income_offset: amount(for_income),
      monthly: amount(monthly),
    })
  }

  steps
}

fn model_recovery(case: Case, repay: Int, future: [FutureBenefit]) -> Recovery? {
  if case.repayments.is_empty() and case.withholding is none { return none }
  repaid = case.repayments.sum(it => it.amount.units)
  balance = max(repay - repaid, 0)

  var months = List<WithheldMonth>()
  if case.withholding is some(terms) { months = model_withholding(case, terms, future, balance) }

  Recovery {
    repaid: amount(repaid),
    balance: amount(balance),
    left: amount(balance - months.sum(it => it.withheld.units)),
    months,
  }
}

fn model_withholding(
  case: Case,
  terms: Withholding,
  future: [FutureBenefit],
  balance: Int,
) -> List<WithheldMonth> {
  by = terms.by else return model_months(case, terms, future, balance)
  unlimited = Withholding { from: terms.from, percent: 100 }
  able = model_months(case, unlimited, future, 1 << 60).filter(it => it.month <= by)
  most = able.sum(it => it.withheld.units)
  if most < balance { fail Refusal.cannot_clear(by, amount(most)) }

  // The months share the balance evenly, but one that can't bear its share leaves more to the rest.
  var rooms = able.map(it => it.withheld.units).sorted(), rest = balance
  while rooms.size > 0 and rooms[0] * rooms.size < rest { rest -= rooms.remove(0) }
  monthly = amount(if rest == 0 { 0 } else { rest.ceil_div(rooms.size) })
  model_months(case, Withholding { from: terms.from, monthly }, future, balance)
}

fn model_months(
  case: Case,
  terms: Withholding,
  future: [FutureBenefit],
  balance: Int,
) -> List<WithheldMonth> {
  covers = case.policy.covers
  var months = List<WithheldMonth>(), remains = balance
  for month in covers.first_day.year_month().through(covers.last_day.year_month()) {
    if terms.from is some(from) and month < from { continue }
    benefit = future.last_where(step => step.from <= month)?.monthly.units else continue

    var bounds: List<Int> = [benefit - case.policy.minimum.units, remains]
    if terms.monthly is some(monthly) { bounds.push(monthly.units) }
    if terms.percent is some(percent) { bounds.push(benefit * percent.units / 10_000) }
    cents = bounds.sorted()[0]
    remains -= cents
    months.push(WithheldMonth {
      month,
      benefit: amount(benefit),
      withheld: amount(cents),
      sent: amount(benefit - cents),
      balance: amount(remains),
    })
  }

  months.filter(it => it.withheld > 0)
}

fn compare(case: Case) {
  expected = model(case) catch refusal {
    expect statements.recalculate(case) fails refusal
    return
  }

  expect statements.recalculate(case) == expected
}

test "statements agree with a model that counts each day" (seed: u32) {
  var rng = random.new(seed)
  for _ in 0..10 { compare(samples.some_case(edit rng)) }
}

test "they agree with it through years of later increases" (seed: u32) {
  var rng = random.new(seed)
  for _ in 0..10 { compare(samples.some_case_with_a_future(edit rng)) }
}

test "they agree with it on how the overpayment is recovered" (seed: u32) {
  var rng = random.new(seed)
  for _ in 0..10 { compare(samples.some_case_with_a_recovery(edit rng)) }
}

test "a case of any size is recalculated or refused, and never panics" (case: Case) {
  _ = statements.recalculate(case) catch _ { return }
}
