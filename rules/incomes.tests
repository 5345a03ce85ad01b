import ./fixtures { period }

fn in_january(kind: IncomeKind, amounts: [Amount]) -> Amount {
  covers = period("2026-01-01", "2026-01-31")
  other_income = amounts.map(amount => Income { kind, covers, amount })
  offset(Case { ..fixtures.case(), other_income }, [], fixtures.month("2026-01"))
}

test "fractions of a cent in one kind's offset add up" {
  expect in_january(:earnings, [0.01, 0.01, 0.01]) == 0.01
}

test "shares may add up to more than 64-bit cents, so long as their offset doesn't" {
  largest: Amount = Money.units(Int.max_value())
  expect in_january(:veterans_benefit, [largest, largest]) == 0
  expect in_january(:earnings, [largest, largest, 0.01]) == largest
  expect in_january(:earnings, [largest, largest, 0.02]) fails Refusal.too_large
}
