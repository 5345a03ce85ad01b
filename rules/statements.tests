import ./awards { Increase }
import ./cases { ExpectedIncome }
import ./fixtures { largest, payments, period, repayment }
import ./money { Money }
import ./policies { Income }
import ./programmer

test "the statement runs from the first month of the lump sum or the payments to the last paid" {
  var case = fixtures.case()
  case.award.covers = period("2025-12-01", "2026-02-28")
  case.payments = payments("2026-01", "2026-03", 0) + payments("2026-04", "2026-04", 3000)
  months = recalculate(case).months
  expect months.map(row => "{row.month}") == ["2025-12", "2026-01", "2026-02", "2026-03", "2026-04"]
  expect months.map(row => row.portion) == [1000, 1000, 1000, 0, 0]
  expect months.map(row => row.benefit.due) == [0, 2000, 2000, 2000, 2000]
  expect months.map(row => row.paid) == [0, 0, 0, 0, 3000]
}

// --- Totals that are too large ---

test "payments that add up to more than can be counted are refused" {
  var case = fixtures.case()
  case.payments = payments("2026-01", "2026-02", largest)
  expect recalculate(case) fails Refusal.too_large
}

type Total =
  | benefits
  | other_income
  | expected_income
  | future_income
  | award_rate
  | monthly_total
  | monthly_total_with_exempt_increases
  | repayments
  | owed_to_claimant

// A case in which this total comes to `cents` more than the largest amount.
fn case_at_limit(total: Total, cents: Int) -> Case {
  halves: List<Amount> = [Money.units(1 << 62), Money.units((1 << 62) - 1 + cents)]
  january = period("2026-01-01", "2026-01-31")
  var case = Case { ..fixtures.case(), payments: payments("2026-01", "2026-02", 0) }
  case.award.covers = period("2026-01-01", "2026-02-28")
  match total {
    :benefits => {
      case.policy.monthly_benefit = halves[0]
      case.award.lump_sum = Money.units(1 - cents)
    }
    :other_income => case.other_income =
      halves.map(amount => { Income { kind: :public_disability, covers: january, amount } })
    :expected_income => case.expected_income =
      halves.map(monthly => { ExpectedIncome { kind: :public_disability, monthly } })
    :future_income => {
      march = period("2026-03-01", "2026-03-31")
      case.policy.subtracts[:earnings] = 100
      case.other_income = [Income { kind: :earnings, covers: march, amount: halves[0] }]
      case.expected_income = [ExpectedIncome { kind: :public_disability, monthly: halves[1] }]
    }
    :award_rate => {
      case.award.covers = january
      case.award.monthly = halves[0]
      from = fixtures.month("2030-01")
      case.award.increases = [Increase { from, amount: halves[1], reason: :other }]
    }
    :monthly_total => {
      case.award.monthly = halves[0] - 0.01
      from = fixtures.month("2026-02")
      case.award.increases = [Increase { from, amount: Money.units(1 + cents), reason: :other }]
    }
    :monthly_total_with_exempt_increases => {
      case.award.lump_sum = largest
      case.award.monthly = 0.01
      case.award.increases = [("2026-01", (1 << 62) - 2), ("2026-02", 1 + cents)].map(
        ((from, units)) => {
          Increase {
            from: fixtures.month(from),
            amount: Money.units(units),
            reason: :cost_of_living,
          }
        }
      )
    }
    :repayments => {
      case.payments = payments("2026-01", "2026-02", 3000)
      case.repayments = halves.map(amount => repayment("2026-03-01", amount))
    }
    :owed_to_claimant => {
      case.payments = payments("2026-01", "2026-02", 1000)  // 1,500 a month was due
      case.repayments = [repayment("2026-03-01", largest - 1000 + Money.units(cents))]
    }
  }

  case
}

test "any other total may reach the largest amount, and is refused a cent later" {
  total = each(Total.all)
  expect recalculate(case_at_limit(total, 0)) succeeds
  expect recalculate(case_at_limit(total, 1)) fails Refusal.too_large
}

// --- Statements that were saved earlier ---

test "a statement that was saved without later portions can still be read" {
  statement = recalculate(programmer.case())
  saved = json.encode(statement)
    .replace(`"later_portions":[],`, "")
    .replace(`"lump_sum_offset":0.00,"income_offset"`, `"income_offset"`)
  expect not saved.contains("later_portions")
    and saved.count("lump_sum_offset") == statement.months.size
  expect json.decode_strict<Statement>(saved) == statement
}

test "a statement that was saved without its monthly total can still be read" {
  statement = recalculate(programmer.case())
  saved = json.encode(statement).replace(`"monthly_total":25470.00,`, "")
  expect json.decode_strict<Statement>(saved) == Statement { ..statement, monthly_total: 0 }
}
