import ./awards { Increase }
import ./cases { ExpectedIncome }
import ./fixtures { offsets_of, period, steps_of }
import ./policies { Income }
import ./programmer
import ./statements { recalculate }

fn after_march(case: Case) -> List<Text> {
  after(case, fixtures.month("2026-03"), []).map(step => "{step.from} {step.monthly}")
}

test "a continuing award and expected earnings lower the future benefit" {
  var case = fixtures.case()
  expect after_march(case) == ["2026-04 2000.00"]

  case.expected_income = [
    ExpectedIncome { kind: :earnings, monthly: 800 },
    ExpectedIncome { kind: :veterans_benefit, monthly: 500 },
  ]
  expect after_march(case) == ["2026-04 1600.00"]

  case.award.continues = false
  expect after_march(case) == ["2026-04 2600.00"]
}

test "later increases change it in order, even at the minimum, unless they're exempt" {
  var case = fixtures.case()
  case.award.increases = [
    Increase { from: fixtures.month("2028-01"), amount: 5000, reason: :other },
    Increase { from: fixtures.month("2029-01"), amount: 100, reason: :other },
    Increase { from: fixtures.month("2026-02"), amount: 25, reason: :cost_of_living },
    Increase { from: fixtures.month("2027-01"), amount: 30, reason: :cost_of_living },
    Increase { from: fixtures.month("2026-07"), amount: 100, reason: :recalculation },
  ]

  expect after_march(case)
    == ["2026-04 2000.00", "2026-07 1900.00", "2028-01 300.00", "2029-01 300.00"]
}

test "every change is listed, with its offset, up to the month in which the policy ends" {
  var case = fixtures.case()
  case.policy.covers = period("2026-01-01", "2040-01-31")
  for year in 2027..=2041 {
    raise = Increase { from: YearMonth { year, month: 1 }, amount: 50, reason: :other }
    case.award.increases.append([raise, raise])
  }

  steps = after(case, fixtures.month("2026-03"), [])
  expect steps.map(step => step.award_offset.units) == List.filled_by(15, n => 1000_00 + n * 100_00)
  expect after_march(case).last() == "2040-01 600.00"

  case.policy.covers = period("2026-01-01", "2040-01-01")
  expect after(case, fixtures.month("2026-03"), []).last()?.award_offset == 77.41  // a day of 2,400
  expect after_march(case).last() == "2040-01 300.00"
}

test "there's a future benefit only while the policy runs" {
  var case = fixtures.case()
  case.policy.covers = period("2026-01-01", "2026-03-31")
  expect after_march(case).is_empty()

  case.policy.covers = period("2026-01-01", "2026-04-01")
  expect after_march(case) == ["2026-04 300.00"]

  case.policy.covers = period("2026-09-15", "9999-12-31")
  expect after_march(case) == ["2026-09 1066.67", "2026-10 2000.00"]
  expect after(case, fixtures.month("9999-12"), []).is_empty()
}

test "a month in which the policy ends or begins is paid, and offset, for just its covered days" {
  var case = fixtures.case()
  case.expected_income = [ExpectedIncome { kind: :earnings, monthly: 600 }]
  case.policy.covers = period("2026-01-01", "2026-04-06")
  expect after(case, fixtures.month("2026-03"), []) == [
    FutureBenefit {
      from: fixtures.month("2026-04"),
      award_offset: 200,
      income_offset: 60,
      monthly: 340,
    },
  ]

  case.policy.covers = period("2026-09-16", "2027-06-06")
  expect after_march(case) == ["2026-09 850.00", "2026-10 1700.00", "2027-06 340.00"]
}

test "a policy that ends in a leap February has its share of 29 days" {
  var case = programmer.case()
  case.policy.covers = period("2026-01-01", "2028-02-15")
  statement = recalculate(case)
  expect steps_of(statement) == ["1950.00 from 2027-01", "1008.63 from 2028-02"]
  expect offsets_of(statement.future[1]) == (931.03, 0, 232.75)
}

test "expected income skips each day that income of its kind covers, once, even if that's 0" {
  var case = fixtures.case()
  case.expected_income = [ExpectedIncome { kind: :earnings, monthly: 600 }]
  case.other_income = [
    Income { kind: :earnings, covers: period("2026-06-06", "2026-06-15"), amount: 0 },
    Income { kind: :earnings, covers: period("2026-06-01", "2026-06-10"), amount: 100 },
    Income { kind: :sick_pay, covers: period("2026-06-01", "2026-06-30"), amount: 900 },
    Income { kind: :earnings, covers: period("2030-01-01", "9999-12-31"), amount: 0 },
  ]

  expect after_march(case)
    == ["2026-04 1700.00", "2026-06 1800.00", "2026-07 1700.00", "2030-01 2000.00"]
}

test "a future benefit is rounded once, after the expected income too" {
  var case = fixtures.case()
  case.policy.whole_dollars = true
  case.award.monthly = 1000.25
  case.expected_income = [ExpectedIncome { kind: :earnings, monthly: 1.50 }]
  expect after_march(case) == ["2026-04 1999.00"]
}
