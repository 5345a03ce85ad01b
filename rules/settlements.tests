import ./awards { Increase }
import ./cases { Case }
import ./fixtures { largest, payments, period }
import ./policies { Income }
import ./programmer
import ./statements { recalculate }

test "the claimant repays the offsets, and keeps what the minimum protects" {
  var case = fixtures.case()
  case.policy.minimum = 2400
  case.award.legal_fees = 300
  expect recalculate(case).settlement == Settlement {
    paid: 9000,
    due: 7200,
    repay: 1800,
    repay_from_lump_sum: 1800,
    owed_to_claimant: 0,
    keep: 900,
  }
}

test "what the insurer already held back isn't taken again" {
  var case = fixtures.case()
  case.payments = payments("2026-01", "2026-03", 2200)
  settlement = recalculate(case).settlement
  expect (settlement.repay, settlement.keep) == (600, 2400)
}

test "an insurer that held back too much owes the difference" {
  var case = fixtures.case()
  case.payments = payments("2026-01", "2026-03", 1500)
  expect recalculate(case).settlement == Settlement {
    paid: 4500,
    due: 6000,
    repay: 0,
    repay_from_lump_sum: 0,
    owed_to_claimant: 1500,
    keep: 3000,
  }
}

// The policy doesn't cover the lump sum's first two months, so they need no payment.
test "a month that's listed as 0 is settled as arrears" {
  var case = programmer.case()
  case.payments[2].amount = 0
  end = recalculate(case).settlement
  expect (end.repay, end.keep) == (12_000, 7170)
}

test "an overpayment with another cause isn't charged to the lump sum" {
  var case = fixtures.case()
  case.payments = payments("2026-01", "2026-04", 3000)
  case.other_income = [
    Income { kind: :earnings, covers: period("2026-02-01", "2026-02-28"), amount: 800 },
  ]
  settlement = recalculate(case).settlement
  expect (settlement.repay, settlement.repay_from_lump_sum, settlement.keep) == (4400, 3000, 0)
}

test "a payment for a month that the policy doesn't cover is all overpayment" {
  statement = recalculate(programmer.paid_before_the_policy())
  december = statement.months[1]
  expect ("{december.month}", december.paid, december.benefit.due) == ("2025-12", 4200, 0)
  end = statement.settlement
  expect (end.repay, end.repay_from_lump_sum, end.keep) == (20_400, 16_200, 2970)
}

test "a dollar that earnings cost isn't repaid out of the lump sum" {
  statement = recalculate(programmer.with_a_dollar_lost_to_earnings())
  october = statement.months[11].benefit
  expect (october.income_offset, october.due_without_lump_sum, october.due) == (450.01, 3749, 2399)
  end = statement.settlement
  expect (end.repay, end.repay_from_lump_sum, end.keep) == (16_201, 16_200, 2970)
}

// Each portion is 1,000.25, and takes 1,001.00 from its month's benefit.
test "rounding isn't charged to the legal fees, the exempt increases or a later portion" {
  var case = fixtures.case()
  case.policy.whole_dollars = true
  case.award.lump_sum = 3300.75
  case.award.legal_fees = 300
  end = recalculate(case).settlement
  expect (end.repay, end.repay_from_lump_sum, end.keep) == (3003, 3000.75, 0)

  case.award.lump_sum += 30
  case.award.increases = [
    Increase { from: fixtures.month("2026-01"), amount: 10, reason: :cost_of_living },
  ]
  expect recalculate(case).settlement == Settlement { ..end, keep: 30 }

  case.payments.truncate(2)
  early = recalculate(case).settlement
  expect (early.repay, early.repay_from_lump_sum, early.keep) == (2002, 2000.50, 1030.25)
}

test "rounding that takes away more than the largest amount isn't a reason to refuse" {
  var case = Case { ..fixtures.case(), payments: payments("2026-01", "2026-03", 0) }
  case.award.lump_sum = largest
  case.policy.monthly_benefit = 40_000_000_000_000_000
  case.policy.whole_dollars = true
  statement = recalculate(case)
  expect statement.months.sum(row => i128(lost_to_lump_sum(row).units)) > Int.max_value()
  expect statement.settlement.keep == case.award.lump_sum
}
