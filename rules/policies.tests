import ./fixtures { period }

fn january_offset(kind: IncomeKind, covers: Period, amount: Amount) -> Amount {
  fixtures.policy().offset(Income { kind, covers, amount }, period("2026-01-01", "2026-01-31"))
}

test "each listed kind is subtracted at its own percentage, and no other kind is" {
  january = period("2026-01-01", "2026-01-31")
  expect january_offset(:public_disability, january, 900) == 900
  expect january_offset(:earnings, january, 900) == 450
  expect january_offset(:veterans_benefit, january, 900) == 0
}

test "a pay period that spans two months is divided by its days" {
  expect january_offset(:earnings, period("2026-01-26", "2026-02-08"), 1400) == 300
  expect january_offset(:earnings, period("2026-02-01", "2026-02-14"), 1400) == 0
}

test "income from earlier in the month than the policy began isn't subtracted" {
  policy = Policy { ..fixtures.policy(), covers: period("2026-01-16", "2050-12-31") }
  january = period("2026-01-01", "2026-01-31")
  wages = Income { kind: :earnings, covers: period("2026-01-01", "2026-01-15"), amount: 1500 }
  expect policy.offset(wages, january) == 0
  expect policy.offset(Income { ..wages, covers: period("2026-01-02", "2026-01-16") }, january)
    == 50
}

test "a fraction of a cent stays with the claimant" {
  expect january_offset(:earnings, period("2026-01-05", "2026-01-05"), 0.03) == 0.01
}

test "a benefit is reduced only as far as the minimum" {
  policy = fixtures.policy()
  expect policy.reduce(3000, 2699.99) == 300.01
  expect policy.reduce(3000, 2700.01) == 300
  expect policy.reduce(3000, 9000) == 300
}

test "whole dollars drop the cents once, after every offset" {
  policy = Policy { ..fixtures.policy(), whole_dollars: true }
  expect policy.due(3000.99, []) == 3000
  expect policy.due(3000, [0.01]) == 2999
  expect policy.due(3000, [0.50, 0.50]) == 2999
  expect fixtures.policy().due(3000, [0.50, 0.25]) == 2999.25
}

test "dropping the cents stops at a minimum that has cents" {
  policy = Policy { ..fixtures.policy(), minimum: 420.50, whole_dollars: true }
  expect policy.due(421, []) == 421
  expect policy.due(420.99, []) == 420.50
  expect policy.due(100, []) == 420.50
  expect policy.due(3000, [9000]) == 420.50
}
