import random
import time { Date }
import ./awards { Increase }
import ./cases { ExpectedIncome, Payment }
import ./fixtures { largest, payments, period, repayment }
import ./policies { Income, IncomeKind }
import ./programmer
import ./samples

test "the statement runs from the first month of the lump sum or the payments to the last paid" {
  var case = fixtures.case()
  case.award.covers = period("2025-12-01", "2026-02-28")
  case.payments = payments("2026-01", "2026-03", 0) + payments("2026-04", "2026-04", 3000)
  months = recalculate(case).months
  expect months.map(row => "{row.month}") == ["2025-12", "2026-01", "2026-02", "2026-03", "2026-04"]
  expect months.map(row => row.portion) == [1000, 1000, 1000, 0, 0]
  expect months.map(row => row.benefit.due) == [0, 2000, 2000, 2000, 2000]
  expect months.map(row => row.paid) == [0, 0, 0, 0, 3000]
}

test "payments may come in any order, and several may be for one month" {
  var case = fixtures.case()
  case.payments = payments("2026-02", "2026-03", 100) + payments("2025-12", "2026-02", 2000)
  expect recalculate(case).months.map(row => row.paid) == [2000, 2000, 2100, 100]
}

test "a refusal names the earliest covered month that has no payment" {
  var case = fixtures.case()
  case.payments = payments("2026-06", "2026-06", 3000) + payments("2026-02", "2026-03", 3000)
  expect recalculate(case) fails Refusal.missing_payment(fixtures.month("2026-01"))

  case.policy.covers = period("2026-02-01", "2026-04-01")
  expect recalculate(case) fails Refusal.missing_payment(fixtures.month("2026-04"))

  case.policy.covers = period("2026-02-01", "2026-03-31")
  expect recalculate(case) succeeds

  case.payments = []
  expect recalculate(case) fails Refusal.no_payments
}

test "a month before the statement's first needs no payment" {
  var case = fixtures.case()
  case.policy.covers = period("2020-01-01", "2050-12-31")
  expect recalculate(case) == recalculate(fixtures.case())
}

test "the claimant repays the offsets, and keeps what the minimum protects" {
  var case = fixtures.case()
  case.policy.minimum = 2400
  case.award.legal_fees = 300
  expect recalculate(case).settlement == Settlement {
    paid: 9000,
    due: 7200,
    repay: 1800,
    repay_from_lump_sum: 1800,
    owed_to_claimant: 0,
    keep: 900,
  }
}

test "what the insurer already held back isn't taken again" {
  var case = fixtures.case()
  case.payments = payments("2026-01", "2026-03", 2200)
  settlement = recalculate(case).settlement
  expect (settlement.repay, settlement.keep) == (600, 2400)
}

test "an insurer that held back too much owes the difference" {
  var case = fixtures.case()
  case.payments = payments("2026-01", "2026-03", 1500)
  expect recalculate(case).settlement == Settlement {
    paid: 4500,
    due: 6000,
    repay: 0,
    repay_from_lump_sum: 0,
    owed_to_claimant: 1500,
    keep: 3000,
  }
}

// The policy doesn't cover the lump sum's first two months, so they need no payment.
test "a month that's listed as 0 is settled as arrears" {
  var case = programmer.case()
  case.payments[2].amount = 0
  end = recalculate(case).settlement
  expect (end.repay, end.keep) == (12_000, 7170)
}

test "an overpayment with another cause isn't charged to the lump sum" {
  var case = fixtures.case()
  case.payments = payments("2026-01", "2026-04", 3000)
  case.other_income = [
    Income { kind: :earnings, covers: period("2026-02-01", "2026-02-28"), amount: 800 },
  ]
  settlement = recalculate(case).settlement
  expect (settlement.repay, settlement.repay_from_lump_sum, settlement.keep) == (4400, 3000, 0)
}

test "a payment for a month that the policy doesn't cover is all overpayment" {
  statement = recalculate(programmer.paid_before_the_policy())
  december = statement.months[1]
  expect ("{december.month}", december.paid, december.benefit.due) == ("2025-12", 4200, 0)
  end = statement.settlement
  expect (end.repay, end.repay_from_lump_sum, end.keep) == (20_400, 16_200, 2970)
}

test "a dollar that earnings cost isn't repaid out of the lump sum" {
  statement = recalculate(programmer.with_a_dollar_lost_to_earnings())
  october = statement.months[11].benefit
  expect (october.income_offset, october.due_without_lump_sum, october.due) == (450.01, 3749, 2399)
  end = statement.settlement
  expect (end.repay, end.repay_from_lump_sum, end.keep) == (16_201, 16_200, 2970)
}

// Each portion is 1,000.25, and takes 1,001.00 from its month's benefit.
test "rounding isn't charged to the legal fees, the exempt increases or a later portion" {
  var case = fixtures.case()
  case.policy.whole_dollars = true
  case.award.lump_sum = 3300.75
  case.award.legal_fees = 300
  end = recalculate(case).settlement
  expect (end.repay, end.repay_from_lump_sum, end.keep) == (3003, 3000.75, 0)

  case.award.lump_sum += 30
  case.award.increases = [
    Increase { from: fixtures.month("2026-01"), amount: 10, reason: :cost_of_living },
  ]
  expect recalculate(case).settlement == Settlement { ..end, keep: 30 }

  case.payments.truncate(2)
  early = recalculate(case).settlement
  expect (early.repay, early.repay_from_lump_sum, early.keep) == (2002, 2000.50, 1030.25)
}

test "rounding that takes away more than the largest amount isn't a reason to refuse" {
  var case = Case { ..fixtures.case(), payments: payments("2026-01", "2026-03", 0) }
  case.award.lump_sum = largest
  case.policy.monthly_benefit = 40_000_000_000_000_000
  case.policy.whole_dollars = true
  statement = recalculate(case)
  expect statement.months.sum(row => i128(row.lost_to_lump_sum().units)) > Int.max_value()
  expect statement.settlement.keep == case.award.lump_sum
}

test "payments that add up to more than can be counted are refused" {
  var case = fixtures.case()
  case.payments = payments("2026-01", "2026-02", largest)
  expect recalculate(case) fails Refusal.too_large
}

type Total =
  | benefits
  | other_income
  | expected_income
  | future_income
  | award_rate
  | monthly_total
  | monthly_total_with_exempt_increases
  | repayments
  | owed_to_claimant

// A case in which this total comes to `cents` more than the largest amount.
fn case_at_limit(total: Total, cents: Int) -> Case {
  halves: List<Amount> = [Money.units(1 << 62), Money.units((1 << 62) - 1 + cents)]
  january = period("2026-01-01", "2026-01-31")
  var case = Case { ..fixtures.case(), payments: payments("2026-01", "2026-02", 0) }
  case.award.covers = period("2026-01-01", "2026-02-28")
  match total {
    :benefits => {
      case.policy.monthly_benefit = halves[0]
      case.award.lump_sum = Money.units(1 - cents)
    }
    :other_income => case.other_income =
      halves.map(amount => { Income { kind: :public_disability, covers: january, amount } })
    :expected_income => case.expected_income =
      halves.map(monthly => { ExpectedIncome { kind: :public_disability, monthly } })
    :future_income => {
      march = period("2026-03-01", "2026-03-31")
      case.policy.subtracts[:earnings] = 100
      case.other_income = [Income { kind: :earnings, covers: march, amount: halves[0] }]
      case.expected_income = [ExpectedIncome { kind: :public_disability, monthly: halves[1] }]
    }
    :award_rate => {
      case.award.covers = january
      case.award.monthly = halves[0]
      from = fixtures.month("2030-01")
      case.award.increases = [Increase { from, amount: halves[1], reason: :other }]
    }
    :monthly_total => {
      case.award.monthly = halves[0] - 0.01
      from = fixtures.month("2026-02")
      case.award.increases = [Increase { from, amount: Money.units(1 + cents), reason: :other }]
    }
    :monthly_total_with_exempt_increases => {
      case.award.lump_sum = largest
      case.award.monthly = 0.01
      case.award.increases = [("2026-01", (1 << 62) - 2), ("2026-02", 1 + cents)].map(
        ((from, units)) => {
          Increase {
            from: fixtures.month(from),
            amount: Money.units(units),
            reason: :cost_of_living,
          }
        }
      )
    }
    :repayments => {
      case.payments = payments("2026-01", "2026-02", 3000)
      case.repayments = halves.map(amount => repayment("2026-03-01", amount))
    }
    :owed_to_claimant => {
      case.payments = payments("2026-01", "2026-02", 1000)  // 1,500 a month was due
      case.repayments = [repayment("2026-03-01", largest - 1000 + Money.units(cents))]
    }
  }

  case
}

test "any other total may reach the largest amount, and is refused a cent later" {
  total = each(Total.all)
  expect recalculate(case_at_limit(total, 0)) succeeds
  expect recalculate(case_at_limit(total, 1)) fails Refusal.too_large
}

fn promised_for(statement: Statement, month: YearMonth) -> Amount {
  statement.future.last_where(step => step.from <= month)?.monthly else 0
}

test "beside the same case in cents, whole dollars cost each month less than a dollar" (seed: u32) {
  var rng = random.new(seed)
  for drawn in [samples.some_case(edit rng), samples.some_case_with_a_future(edit rng)] {
    var case = copy drawn
    case.policy.whole_dollars = false
    exact = recalculate(case) catch _ { continue }
    case.policy.whole_dollars = true
    rounded = recalculate(case)

    expect (rounded.months.size, rounded.later_portions)
      == (exact.months.size, exact.later_portions)
    for at, row in exact.months {
      Benefit { due, due_without_lump_sum, .. } = rounded.months[at].benefit
      expect 0 <= row.benefit.due - due < 1
      expect 0 <= row.benefit.due_without_lump_sum - due_without_lump_sum < 1
      expect rounded.months[at]
        == Month { ..row, benefit: Benefit { ..row.benefit, due, due_without_lump_sum } }
    }

    covers = case.policy.covers
    for month in covers.first_day.year_month().through(covers.last_day.year_month()) {
      expect 0 <= promised_for(exact, month) - promised_for(rounded, month) < 1
    }
  }
}

// Lists the month's days that the policy covers, and no other income of this kind does.
fn open_days(case: Case, kind: IncomeKind, month: YearMonth) -> List<Date> {
  month.first_day().through(month.last_day()).filter(day => {
    case.policy.covers.has(day)
      and not case.other_income.any(it => it.kind == kind and it.covers.has(day))
  })
}

// Lists these cents as up to four paychecks, each for one of the days or for a run of them.
fn some_paychecks(
  edit rng: random.Rng,
  kind: IncomeKind,
  cents: Int,
  days: [Date],
) -> List<Income> {
  cuts = (List.filled_by(rng.below(4), _ => rng.below(cents + 1)) + [0, cents]).sorted()
  var paychecks = List<Income>()
  for at in 1..cuts.size {
    first = rng.below(days.size)
    last = first + rng.below(days.size - first)
    covers = Period { first_day: days[first], last_day: days[last] }
    paychecks.push(Income { kind, covers, amount: Money.units(cuts[at] - cuts[at - 1]) })
  }

  paychecks
}

test "a month's income costs the same however it's split into paychecks" (seed: u32) {
  var rng = random.new(seed)
  for drawn in [samples.some_case(edit rng), samples.some_case_with_a_future(edit rng)] {
    covers = drawn.policy.covers
    months = covers.first_day.year_month().through(covers.last_day.year_month())
    for kind in drawn.policy.subtracts.keys() {
      covered =
        covers.overlap(Period.of_month(months[rng.below(months.size)])) else panic("it's covered")
      income = Income { kind, covers: covered, amount: Money.units(rng.below(3000_00)) }
      whole = Case { ..drawn, other_income: drawn.other_income + [income] }

      // The 0 says that nothing else is expected for the days between the paychecks.
      days = covered.first_day.through(covered.last_day)
      paychecks =
        some_paychecks(edit rng, kind, income.amount.units, days) + [Income { ..income, amount: 0 }]
      split = Case { ..drawn, other_income: drawn.other_income + paychecks }

      statement = recalculate(whole) catch _ { break }
      expect recalculate(split) == statement
    }
  }
}

// The same case once this month is paid, and the expected income has come beside the known. Nobody
// is paid a fraction of a cent.
fn when_it_comes(edit rng: random.Rng, case: Case, month: YearMonth) -> Case {
  var later = copy case
  samples.list_months_through(edit later, month)
  for income in case.expected_income {
    days = open_days(case, income.kind, month)
    if days.is_empty() { continue }
    cents = income.monthly.units * days.size / Period.of_month(month).days()
    later.other_income.append(some_paychecks(edit rng, income.kind, cents, days))
  }

  later
}

test "the future promises for each month just what's due when it comes" (seed: u32) {
  var rng = random.new(seed)
  for case in [samples.some_case(edit rng), samples.some_case_with_a_future(edit rng)] {
    statement = recalculate(case) catch _ { continue }
    covers = case.policy.covers
    for month in covers.first_day.year_month().through(covers.last_day.year_month()) {
      if case.payments.any(payment => payment.month >= month) { continue }
      step = statement.future.last_where(it => it.from <= month) else panic("it has a step")
      later = when_it_comes(edit rng, case, month)
      row = recalculate(later).months.last() else panic("it has a row")
      expect row.month == month
      expect step.monthly == row.benefit.due
      expect step.award_offset == row.benefit.monthly_award_offset
      expect step.lump_sum_offset == row.benefit.lump_sum_offset
      expect step.income_offset == row.benefit.income_offset
    }
  }
}

test "paid as planned, a later statement has the balance that the plan showed" (seed: u32) {
  var rng = random.new(seed)
  var case = samples.some_case_with_a_recovery(edit rng)
  covers = case.policy.covers
  ahead = covers.first_day.year_month()
    .through(covers.last_day.year_month())
    .filter(month => case.payments.all(payment => payment.month < month))

  first = recalculate(case) catch _ { return }
  plan = first.recovery else return
  for month in ahead {
    benefit = first.future.last_where(it => it.from <= month)?.monthly else panic("it has a step")
    sent = plan.months.first_where(it => it.month == month)?.sent else benefit
    case = when_it_comes(edit rng, case, month)
    case.payments.push(Payment { month, amount: sent })

    later = recalculate(case)
    shown = plan.months.last_where(it => it.month <= month)?.balance else plan.balance
    expect (later.recovery?.balance, later.recovery?.left) == (shown, plan.left)
    expect later.settlement.owed_to_claimant == first.settlement.owed_to_claimant

    // The limit for `by` is worked out afresh, so it may come down.
    if case.withholding?.by is none {
      expect later.recovery?.months == plan.months.filter(it => it.month > month)
    }
  }
}

test "a statement that was saved without later portions can still be read" {
  statement = recalculate(programmer.case())
  saved = json.encode(statement)
    .replace(`"later_portions":[],`, "")
    .replace(`"lump_sum_offset":0.00,"income_offset"`, `"income_offset"`)
  expect not saved.contains("later_portions")
    and saved.count("lump_sum_offset") == statement.months.size
  expect json.decode_strict<Statement>(saved) == statement
}

test "a statement that was saved without its monthly total can still be read" {
  statement = recalculate(programmer.case())
  saved = json.encode(statement).replace(`"monthly_total":25470.00,`, "")
  expect json.decode_strict<Statement>(saved) == Statement { ..statement, monthly_total: 0 }
}
