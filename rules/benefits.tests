import random
import ./awards { Increase }
import ./fixtures { in_each_month, period, steps_of }
import ./policies { Income }
import ./programmer
import ./rows { Month }
import ./samples
import ./statements { Statement, recalculate }

fn benefit_in(case: Case, month: Str, portion: Amount) -> Benefit {
  for_month(case, :paid, fixtures.month(month), portion)
}

fn promised_for(statement: Statement, month: YearMonth) -> Amount {
  statement.future.last_where(step => step.from <= month)?.monthly else 0
}

test "earnings and the month's portion are both subtracted" {
  var case = fixtures.case()
  case.other_income = [
    Income { kind: :earnings, covers: period("2026-01-01", "2026-01-31"), amount: 800 },
    Income { kind: :veterans_benefit, covers: period("2026-01-01", "2026-01-31"), amount: 500 },
  ]

  expect benefit_in(case, "2026-01", 1000) == Benefit {
    full: 3000,
    income_offset: 400,
    lump_sum_offset: 1000,
    due_without_lump_sum: 2600,
    due: 1600,
  }

  expect benefit_in(case, "2026-01", 2500).due == 300
}

test "an award of an unlisted kind changes nothing" {
  var case = fixtures.case()
  case.award.kind = :veterans_benefit
  expect benefit_in(case, "2026-01", 1000).due == 3000
  expect benefit_in(case, "2026-04", 0).due == 3000
}

test "a policy that lists no kinds subtracts nothing" {
  statement = recalculate(programmer.subtracting_nothing())
  end = statement.settlement
  expect (end.repay, end.owed_to_claimant, end.keep) == (0, 1350, 19_170)
  expect steps_of(statement) == ["4200.00 from 2027-01"]
}

test "a policy that begins in mid-month subtracts only the part of the portion for its days" {
  var case = fixtures.case()
  case.policy.covers = period("2026-02-22", "2050-12-31")
  expect benefit_in(case, "2026-01", 1000) == Benefit {}
  expect benefit_in(case, "2026-02", 1000)
    == Benefit { full: 750, lump_sum_offset: 250, due_without_lump_sum: 750, due: 500 }
}

test "a single covered day gets the whole minimum" {
  var case = fixtures.case()
  case.policy.covers = period("2026-01-31", "2050-12-31")
  expect benefit_in(case, "2026-01", 1000).due == 300
}

test "monthly payments take over from the lump sum on the next day, if the award continues" {
  var case = fixtures.case()
  case.award.covers = period("2026-01-01", "2026-02-07")
  case.award.increases = [
    Increase { from: fixtures.month("2026-03"), amount: 25, reason: :cost_of_living },
    Increase { from: fixtures.month("2026-03"), amount: 100, reason: :recalculation },
  ]

  expect benefit_in(case, "2026-02", 250).monthly_award_offset == 750
  expect benefit_in(case, "2026-02", 250).due == 2000
  expect benefit_in(case, "2026-03", 0).due == 1900

  case.award.continues = false
  expect benefit_in(case, "2026-02", 250).due == 2750
  expect benefit_in(case, "2026-03", 0).due == 3000
}

test "a portion keeps its cents, and the benefit drops them" {
  var case = programmer.in_whole_dollars()
  case.award.legal_fees = 6296.50
  statement = recalculate(case)
  expect statement.months.all(row => row.portion == 1350.25)
  expect statement.months[2..].map(it => "{it.month} {it.benefit.lump_sum_offset} {it.benefit.due}")
    == in_each_month("2026-01", "2026-09", "1350.25 2849.00")
      + in_each_month("2026-10", "2026-12", "1350.25 2399.00")
  end = statement.settlement
  expect (end.repay, end.repay_from_lump_sum, end.keep) == (16_212, 16_212, 2961.50)

  case.policy.whole_dollars = false
  in_cents = recalculate(case).settlement
  expect (in_cents.repay, in_cents.keep) == (16_203, 2970.50)
}

test "beside the same case in cents, whole dollars cost each month less than a dollar" (seed: u32) {
  var rng = random.new(seed)
  for drawn in [samples.some_case(edit rng), samples.some_case_with_a_future(edit rng)] {
    var case = copy drawn
    case.policy.whole_dollars = false
    exact = recalculate(case) catch _ { continue }
    case.policy.whole_dollars = true
    rounded = recalculate(case)

    expect (rounded.months.size, rounded.later_portions)
      == (exact.months.size, exact.later_portions)
    for at, row in exact.months {
      Benefit { due, due_without_lump_sum, .. } = rounded.months[at].benefit
      expect 0 <= row.benefit.due - due < 1
      expect 0 <= row.benefit.due_without_lump_sum - due_without_lump_sum < 1
      expect rounded.months[at]
        == Month { ..row, benefit: Benefit { ..row.benefit, due, due_without_lump_sum } }
    }

    covers = case.policy.covers
    for month in covers.first_day.year_month().through(covers.last_day.year_month()) {
      expect 0 <= promised_for(exact, month) - promised_for(rounded, month) < 1
    }
  }
}
