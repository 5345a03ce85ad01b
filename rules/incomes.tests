import random
import ./fixtures { earnings, largest, payments, period, steps_of }
import ./programmer
import ./samples
import ./statements { recalculate }

fn january_offset(other_income: [Income], policy: Policy = fixtures.policy()) -> Amount {
  offset(Case { ..fixtures.case(), policy, other_income }, :paid, fixtures.month("2026-01"))
}

// The offset for these amounts, if each is for all of January.
fn in_january(kind: IncomeKind, amounts: [Amount]) -> Amount {
  covers = period("2026-01-01", "2026-01-31")
  january_offset(amounts.map(amount => Income { kind, covers, amount }))
}

// The programmer is paid for January 2027, and has a paycheck for each half of it.
fn with_two_paychecks(first: Amount, second: Amount, paid: Amount) -> Case {
  var case = programmer.case()
  case.payments.append(payments("2027-01", "2027-01", paid))
  case.other_income.push(earnings("2027-01-01", "2027-01-15", first))
  case.other_income.push(earnings("2027-01-16", "2027-01-31", second))
  case
}

// --- Kinds and days ---

test "each listed kind is subtracted at its own percentage, and no other kind is" {
  expect in_january(:public_disability, [900]) == 900
  expect in_january(:earnings, [900]) == 450
  expect in_january(:veterans_benefit, [900]) == 0
}

test "a pay period that spans two months is divided by its days" {
  expect january_offset([earnings("2026-01-26", "2026-02-08", 1400)]) == 300
  expect january_offset([earnings("2026-02-01", "2026-02-14", 1400)]) == 0
}

test "income from earlier in the month than the policy began isn't subtracted" {
  policy = Policy { ..fixtures.policy(), covers: period("2026-01-16", "2050-12-31") }
  expect january_offset([earnings("2026-01-01", "2026-01-15", 1500)], policy) == 0
  expect january_offset([earnings("2026-01-02", "2026-01-16", 1500)], policy) == 50
}

test "shares may add up to more than 64-bit cents, so long as their offset doesn't" {
  expect in_january(:veterans_benefit, [largest, largest]) == 0
  expect in_january(:earnings, [largest, largest, 0.01]) == largest
  expect in_january(:earnings, [largest, largest, 0.02]) fails Refusal.too_large
}

// --- Rounding ---

test "a fraction of a cent stays with the claimant" {
  expect january_offset([earnings("2026-01-05", "2026-01-05", 0.03)]) == 0.01
}

test "fractions of a cent in one kind's offset add up" {
  expect in_january(:earnings, [0.01, 0.01, 0.01]) == 0.01
}

test "each kind's offset is rounded apart" {
  var case = programmer.case()
  case.policy.subtracts[:sick_pay] = 50
  wages = earnings("2026-03-01", "2026-03-31", 100.01)
  case.other_income.append([wages, Income { ..wages, kind: :sick_pay }])
  expect recalculate(case).months[4].benefit.income_offset == 100
}

// The shares are 28.57 for March and 71.42 for April.
test "a share is rounded down before its percentage is taken" {
  var case = programmer.case()
  case.policy.subtracts[:earnings] = 70
  case.other_income.push(earnings("2026-03-30", "2026-04-05", 100))
  expect recalculate(case).months[4..6].map(row => row.benefit.income_offset) == [19.99, 49.99]
}

test "the award is rounded apart from other income of its kind" {
  var case = programmer.case()
  case.policy.subtracts[:public_disability] = 50
  case.award.monthly = 1800.01
  case.award.lump_sum = 25_470.14
  case.expected_income = [ExpectedIncome { kind: :public_disability, monthly: 100.01 }]
  statement = recalculate(case)
  expect steps_of(statement) == ["3250.00 from 2027-01"]
  expect fixtures.offsets_of(statement.future[0]) == (900, 0, 50)
}

test "two paychecks that add up to the expected earnings are due what was promised" {
  statement = recalculate(with_two_paychecks(450.01, 449.99, 1950))
  january = statement.months[14].benefit
  expect (january.income_offset, january.due, statement.settlement.repay) == (450, 1950, 16_200)

  var promised = programmer.in_whole_dollars()
  promised.expected_income[0].monthly = 900.02
  expect steps_of(recalculate(promised)) == ["1949.00 from 2027-01"]

  paid = Case { ..with_two_paychecks(450.01, 450.01, 1949), policy: promised.policy }
  rounded = recalculate(paid).months[14].benefit
  expect (rounded.income_offset, rounded.due) == (450.01, 1949)
}

test "a month's income costs the same however it's split into paychecks" (seed: u32) {
  var rng = random.new(seed)
  for drawn in [samples.some_case(edit rng), samples.some_case_with_a_future(edit rng)] {
    covers = drawn.policy.covers
    months = covers.first_day.year_month().through(covers.last_day.year_month())
    for kind in drawn.policy.subtracts.keys() {
      covered =
        covers.overlap(Period.of_month(months[rng.below(months.size)])) else panic("it's covered")
      income = Income { kind, covers: covered, amount: Money.units(rng.below(3000_00)) }
      whole = Case { ..drawn, other_income: drawn.other_income + [income] }

      // The 0 says that nothing else is expected for the days between the paychecks.
      days = covered.first_day.through(covered.last_day)
      paychecks = samples.some_paychecks(edit rng, kind, income.amount.units, days)
        + [Income { ..income, amount: 0 }]
      split = Case { ..drawn, other_income: drawn.other_income + paychecks }

      statement = recalculate(whole) catch _ { break }
      expect recalculate(split) == statement
    }
  }
}

// --- Expected income ---

// January's offset is 300.00 for the earnings, and 304.83 for 21 days of expected income.
test "earnings in `other_income` take the place of expected ones, for just their days" {
  statement = recalculate(programmer.ending_in_march_with_a_paycheck())
  expect steps_of(statement)
    == ["1795.17 from 2027-01", "1950.00 from 2027-02", "629.04 from 2027-03"]
  expect statement.future[0].income_offset == 604.83
}

test "expected income skips each day that income of its kind covers, once, even if that's 0" {
  var case = fixtures.case()
  case.expected_income = [ExpectedIncome { kind: :earnings, monthly: 600 }]
  case.other_income = [
    Income { kind: :earnings, covers: period("2026-06-06", "2026-06-15"), amount: 0 },
    Income { kind: :earnings, covers: period("2026-06-01", "2026-06-10"), amount: 100 },
    Income { kind: :sick_pay, covers: period("2026-06-01", "2026-06-30"), amount: 900 },
    Income { kind: :earnings, covers: period("2030-01-01", "9999-12-31"), amount: 0 },
  ]

  expect steps_of(recalculate(case)) == [
    "1700.00 from 2026-04",
    "1800.00 from 2026-06",
    "1700.00 from 2026-07",
    "2000.00 from 2030-01",
  ]
}

test "the days between paychecks get expected income, unless whole pay periods are listed" {
  var weekdays = programmer.case()
  for (first, last) in [("04", "08"), ("11", "15"), ("18", "22"), ("25", "29")] {
    weekdays.other_income.push(earnings("2027-01-{first}", "2027-01-{last}", 225))
  }

  statement = recalculate(weekdays)
  expect statement.future[0].income_offset == 609.67
  expect steps_of(statement) == ["1790.33 from 2027-01", "1950.00 from 2027-02"]

  var weeks = programmer.case()
  for (first, last) in [("01", "10"), ("11", "17"), ("18", "24"), ("25", "31")] {
    weeks.other_income.push(earnings("2027-01-{first}", "2027-01-{last}", 225))
  }

  expect steps_of(recalculate(weeks)) == ["1950.00 from 2027-01"]
}

// The other 16 days' share of the expected 900 is 464.51.
test "a paycheck and the expected income are added before the percentage" {
  var case = programmer.case()
  case.other_income.push(earnings("2027-01-01", "2027-01-15", 450.01))
  january = recalculate(case).future[0]
  expect (january.income_offset, january.monthly) == (457.26, 1942.74)
}
