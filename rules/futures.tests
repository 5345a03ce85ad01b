import random
import ./awards { Increase }
import ./cases { ExpectedIncome }
import ./fixtures { offsets_of, period, steps_of }
import ./programmer
import ./samples
import ./statements { recalculate }

fn after_march(case: Case) -> List<Text> {
  after(case, fixtures.month("2026-03"), []).map(step => "{step.from} {step.monthly}")
}

// --- The benefit and its steps ---

test "a continuing award and expected earnings lower the future benefit" {
  var case = fixtures.case()
  expect after_march(case) == ["2026-04 2000.00"]

  case.expected_income = [
    ExpectedIncome { kind: :earnings, monthly: 800 },
    ExpectedIncome { kind: :veterans_benefit, monthly: 500 },
  ]
  expect after_march(case) == ["2026-04 1600.00"]

  case.award.continues = false
  expect after_march(case) == ["2026-04 2600.00"]
}

test "later increases change it in order, even at the minimum, unless they're exempt" {
  var case = fixtures.case()
  case.award.increases = [
    Increase { from: fixtures.month("2028-01"), amount: 5000, reason: :other },
    Increase { from: fixtures.month("2029-01"), amount: 100, reason: :other },
    Increase { from: fixtures.month("2026-02"), amount: 25, reason: :cost_of_living },
    Increase { from: fixtures.month("2027-01"), amount: 30, reason: :cost_of_living },
    Increase { from: fixtures.month("2026-07"), amount: 100, reason: :recalculation },
  ]

  expect after_march(case)
    == ["2026-04 2000.00", "2026-07 1900.00", "2028-01 300.00", "2029-01 300.00"]
}

test "every change is listed, with its offset, up to the month in which the policy ends" {
  var case = fixtures.case()
  case.policy.covers = period("2026-01-01", "2040-01-31")
  for year in 2027..=2041 {
    raise = Increase { from: YearMonth { year, month: 1 }, amount: 50, reason: :other }
    case.award.increases.append([raise, raise])
  }

  steps = after(case, fixtures.month("2026-03"), [])
  expect steps.map(step => step.award_offset.units) == List.filled_by(15, n => 1000_00 + n * 100_00)
  expect after_march(case).last() == "2040-01 600.00"

  case.policy.covers = period("2026-01-01", "2040-01-01")
  expect after(case, fixtures.month("2026-03"), []).last()?.award_offset == 77.41  // a day of 2,400
  expect after_march(case).last() == "2040-01 300.00"
}

test "sick pay that runs past the last paid month lowers the future benefit" {
  statement = recalculate(programmer.with_sick_pay())
  expect (statement.settlement.repay, statement.settlement.repay_from_lump_sum) == (16_950, 16_200)
  expect steps_of(statement)
    == ["420.00 from 2027-01", "1250.00 from 2027-02", "1950.00 from 2027-03"]
  expect statement.future.map(offsets_of) == [(1800, 0, 2000), (1800, 0, 1150), (1800, 0, 450)]
}

test "the future has a step when the award takes over from the lump sum" {
  var case = programmer.case()
  case.award.legal_fees = 0
  case.award.lump_sum = 27_315
  case.award.covers = period("2025-11-01", "2027-01-31")
  statement = recalculate(case)
  expect steps_of(statement) == ["1950.00 from 2027-01", "1950.00 from 2027-02"]
  expect statement.future.map(offsets_of) == [(0, 1800, 450), (1800, 0, 450)]
}

test "the future promises for each month just what's due when it comes" (seed: u32) {
  var rng = random.new(seed)
  for case in [samples.some_case(edit rng), samples.some_case_with_a_future(edit rng)] {
    statement = recalculate(case) catch _ { continue }
    covers = case.policy.covers
    for month in covers.first_day.year_month().through(covers.last_day.year_month()) {
      if case.payments.any(payment => payment.month >= month) { continue }
      step = statement.future.last_where(it => it.from <= month) else panic("it has a step")
      later = samples.when_it_comes(edit rng, case, month)
      row = recalculate(later).months.last() else panic("it has a row")
      expect row.month == month
      expect step.monthly == row.benefit.due
      expect step.award_offset == row.benefit.monthly_award_offset
      expect step.lump_sum_offset == row.benefit.lump_sum_offset
      expect step.income_offset == row.benefit.income_offset
    }
  }
}

// --- The policy's first and last months ---

test "there's a future benefit only while the policy runs" {
  var case = fixtures.case()
  case.policy.covers = period("2026-01-01", "2026-03-31")
  expect after_march(case).is_empty()

  case.policy.covers = period("2026-01-01", "2026-04-01")
  expect after_march(case) == ["2026-04 300.00"]

  case.policy.covers = period("2026-09-15", "9999-12-31")
  expect after_march(case) == ["2026-09 1066.67", "2026-10 2000.00"]
  expect after(case, fixtures.month("9999-12"), []).is_empty()
}

test "a month in which the policy ends or begins is paid, and offset, for just its covered days" {
  var case = fixtures.case()
  case.expected_income = [ExpectedIncome { kind: :earnings, monthly: 600 }]
  case.policy.covers = period("2026-01-01", "2026-04-06")
  expect after(case, fixtures.month("2026-03"), []) == [
    FutureBenefit {
      from: fixtures.month("2026-04"),
      award_offset: 200,
      income_offset: 60,
      monthly: 340,
    },
  ]

  case.policy.covers = period("2026-09-16", "2027-06-06")
  expect after_march(case) == ["2026-09 850.00", "2026-10 1700.00", "2027-06 340.00"]
}

test "a policy that ends in a leap February has its share of 29 days" {
  var case = programmer.case()
  case.policy.covers = period("2026-01-01", "2028-02-15")
  statement = recalculate(case)
  expect steps_of(statement) == ["1950.00 from 2027-01", "1008.63 from 2028-02"]
  expect offsets_of(statement.future[1]) == (931.03, 0, 232.75)
}

// --- Whole dollars ---

test "a future benefit is rounded once, after the expected income too" {
  var case = fixtures.case()
  case.policy.whole_dollars = true
  case.award.monthly = 1000.25
  case.expected_income = [ExpectedIncome { kind: :earnings, monthly: 1.50 }]
  expect after_march(case) == ["2026-04 1999.00"]
}

test "a month in which the policy ends is rounded too" {
  var case = programmer.in_whole_dollars()
  case.policy.covers = period("2026-01-01", "2027-03-10")
  statement = recalculate(case)
  expect steps_of(statement) == ["1950.00 from 2027-01", "629.00 from 2027-03"]
  expect offsets_of(statement.future[1]) == (580.64, 0, 145.16)
}

test "the future has a step when an offset changes, even if rounding hides it" {
  var case = programmer.in_whole_dollars()
  case.expected_income[0].monthly = 901
  for from in ["2027-03", "2027-06"].map(fixtures.month) {
    case.award.increases.push(Increase { from, amount: 0.40, reason: :recalculation })
  }

  statement = recalculate(case)
  expect steps_of(statement)
    == ["1949.00 from 2027-01", "1949.00 from 2027-03", "1948.00 from 2027-06"]
  expect statement.future.map(offsets_of)
    == [(1800, 0, 450.50), (1800.40, 0, 450.50), (1800.80, 0, 450.50)]

  case.policy.whole_dollars = false
  expect steps_of(recalculate(case))
    == ["1949.50 from 2027-01", "1949.10 from 2027-03", "1948.70 from 2027-06"]
}
