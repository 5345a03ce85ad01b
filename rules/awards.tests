import ./fixtures { award, largest, period }
import ./programmer
import ./statements { recalculate }

fn spread_to_april(paid: Award) -> Spread {
  paid.spread(fixtures.policy(), fixtures.month("2026-01").through(fixtures.month("2026-04")))
}

fn increase_of(amount: Amount, from: Str, reason: IncreaseReason) -> Increase {
  Increase { from: fixtures.month(from), amount, reason }
}

test "whole months get equal portions, however long they are, and other months get none" {
  expect spread_to_april(award())
    == Spread { monthly_total: 3000, exempt_increases: 0, portions: [1000, 1000, 1000, 0] }
}

test "legal fees come off every month, and a spare cent goes to the earliest" {
  expect spread_to_april(Award { ..award(), legal_fees: 500 }).portions
    == [833.34, 833.33, 833.33, 0]
}

test "a part month gets a portion for its days" {
  late = Award { ..award(), covers: period("2026-01-22", "2026-03-31"), lump_sum: 2322.58 }
  expect spread_to_april(late).portions == [322.58, 1000, 1000, 0]
}

test "an exempt increase is taken out, and any other raises its own months' portions" {
  increases: List<Increase> = [
    increase_of(100, "2026-03", :recalculation),
    increase_of(25, "2026-02", :cost_of_living),
    increase_of(30, "2027-01", :cost_of_living),
  ]

  expect spread_to_april(Award { ..award(), lump_sum: 3150, increases })
    == Spread { monthly_total: 3150, exempt_increases: 50, portions: [1000, 1000, 1100, 0] }
}

test "an increase that began before the policy and the lump sum is exempt too" {
  statement = recalculate(programmer.with_an_old_increase())
  expect statement.exempt_increases == 630
  expect statement.months.map(row => row.portion.units) == List.filled(14, 1350_00)
  expect (statement.settlement.repay, statement.settlement.keep) == (16_200, 3330)
}

test "in the monthly total, a month's exempt part and the rest are rounded apart" {
  half = Award {
    ..award(),
    covers: period("2026-04-16", "2026-04-30"),
    monthly: 1000.01,
    increases: [increase_of(0.01, "2026-01", :cost_of_living)],
  }

  expect spread_to_april(half).monthly_total == 500.02
}

test "a lump sum that begins in mid-month has a monthly total for just its days" {
  statement = recalculate(programmer.with_a_lump_sum_from_mid_month())
  expect (statement.monthly_total, statement.settlement.repay) == (24_330, 15_944.14)
}

test "a lump sum that differs from the monthly amounts is accepted" {
  statement = recalculate(programmer.with_a_lump_sum_of(19_170))
  expect statement.monthly_total == 25_470
  expect (statement.settlement.repay, statement.settlement.keep) == (10_800, 2070)
  expect recalculate(programmer.with_too_large_an_increase()).settlement.repay == 6942.84
}

test "exclusions may use up the lump sum, but no more" {
  raised = Award { ..award(), increases: [increase_of(25, "2026-03", :cost_of_living)] }
  expect spread_to_april(Award { ..raised, legal_fees: 2975 }).portions == [0, 0, 0, 0]
  expect spread_to_april(Award { ..raised, legal_fees: 2975.01 }) fails Refusal.too_much_excluded
  expect spread_to_april(Award { ..award(), legal_fees: 3000.01 }) fails Refusal.too_much_excluded
}

test "an award with no monthly amount is refused" {
  expect spread_to_april(Award { ..award(), monthly: 0 }) fails Refusal.award_pays_nothing
}

test "the largest lump sum is spread, and a rate or a total that's too large is refused" {
  huge = Award { ..award(), lump_sum: largest, monthly: Money.units(Int.max_value() / 3) }
  expect money.total(spread_to_april(huge).portions) == largest
  expect spread_to_april(Award { ..huge, monthly: largest }) fails Refusal.too_large
  expect spread_to_april(Award {
    ..huge,
    increases: [increase_of(largest, "2026-04", :other)],
  }) fails Refusal.too_large
}

test "an offset is the listed percentage for the covered days, and is rounded down just once" {
  var policy = fixtures.policy()
  policy.subtracts[:public_disability] = 70
  week = period("2026-03-30", "2026-04-05")
  march = period("2026-03-01", "2026-03-31")
  expect award().offset(policy, 100, week, march) == 20  // other income's would be 19.99
  expect award().offset(policy, 0.02, week, week) == 0.01
  expect award().offset(policy, 100, week, period("2026-02-01", "2026-02-28")) == 0
  expect Award { ..award(), kind: :veterans_benefit }.offset(policy, 100, week, week) == 0

  policy.covers = period("2026-03-31", "2050-12-31")
  expect award().offset(policy, 100, week, march) == 10
}
