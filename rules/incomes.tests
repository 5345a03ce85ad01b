import ./fixtures { earnings, largest, period, steps_of }
import ./programmer
import ./statements { recalculate }

fn january_offset(other_income: [Income], policy: Policy = fixtures.policy()) -> Amount {
  offset(Case { ..fixtures.case(), policy, other_income }, :paid, fixtures.month("2026-01"))
}

// The offset for these amounts, if each is for all of January.
fn in_january(kind: IncomeKind, amounts: [Amount]) -> Amount {
  covers = period("2026-01-01", "2026-01-31")
  january_offset(amounts.map(amount => Income { kind, covers, amount }))
}

test "each listed kind is subtracted at its own percentage, and no other kind is" {
  expect in_january(:public_disability, [900]) == 900
  expect in_january(:earnings, [900]) == 450
  expect in_january(:veterans_benefit, [900]) == 0
}

test "a pay period that spans two months is divided by its days" {
  expect january_offset([earnings("2026-01-26", "2026-02-08", 1400)]) == 300
  expect january_offset([earnings("2026-02-01", "2026-02-14", 1400)]) == 0
}

test "income from earlier in the month than the policy began isn't subtracted" {
  policy = Policy { ..fixtures.policy(), covers: period("2026-01-16", "2050-12-31") }
  expect january_offset([earnings("2026-01-01", "2026-01-15", 1500)], policy) == 0
  expect january_offset([earnings("2026-01-02", "2026-01-16", 1500)], policy) == 50
}

test "a fraction of a cent stays with the claimant" {
  expect january_offset([earnings("2026-01-05", "2026-01-05", 0.03)]) == 0.01
}

test "fractions of a cent in one kind's offset add up" {
  expect in_january(:earnings, [0.01, 0.01, 0.01]) == 0.01
}

test "shares may add up to more than 64-bit cents, so long as their offset doesn't" {
  expect in_january(:veterans_benefit, [largest, largest]) == 0
  expect in_january(:earnings, [largest, largest, 0.01]) == largest
  expect in_january(:earnings, [largest, largest, 0.02]) fails Refusal.too_large
}

test "the days between paychecks get expected income, unless whole pay periods are listed" {
  var weekdays = programmer.case()
  for (first, last) in [("04", "08"), ("11", "15"), ("18", "22"), ("25", "29")] {
    weekdays.other_income.push(earnings("2027-01-{first}", "2027-01-{last}", 225))
  }

  statement = recalculate(weekdays)
  expect statement.future[0].income_offset == 609.67
  expect steps_of(statement) == ["1790.33 from 2027-01", "1950.00 from 2027-02"]

  var weeks = programmer.case()
  for (first, last) in [("01", "10"), ("11", "17"), ("18", "24"), ("25", "31")] {
    weeks.other_income.push(earnings("2027-01-{first}", "2027-01-{last}", 225))
  }

  expect steps_of(recalculate(weeks)) == ["1950.00 from 2027-01"]
}

test "the award is rounded apart from other income of its kind" {
  var case = programmer.case()
  case.policy.subtracts[:public_disability] = 50
  case.award.monthly = 1800.01
  case.award.lump_sum = 25_470.14
  case.expected_income = [ExpectedIncome { kind: :public_disability, monthly: 100.01 }]
  statement = recalculate(case)
  expect steps_of(statement) == ["3250.00 from 2027-01"]
  expect fixtures.offsets_of(statement.future[0]) == (900, 0, 50)
}
