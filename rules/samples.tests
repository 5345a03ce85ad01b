// Draws random cases, for the tests that compare a statement or a report with what it should be.

import random
import time { Date, YearMonth }
import ./awards { Award, Increase }
import ./cases { Case, ExpectedIncome, Payment, Repayment, Withholding }
import ./money { Amount, Money }
import ./periods { Period }
import ./policies { Income, IncomeKind, IncreaseReason, Percent, Policy }

// Cases are drawn from a year that has a leap day and a new year, so that their periods often meet.
const kinds: List<IncomeKind> = [:earnings, :public_disability, :other]

fn some_amount(edit rng: random.Rng, most_dollars: Int) -> Amount {
  Money.units(if rng.below(10) == 0 { rng.below(3) } else { rng.below(most_dollars * 100) })
}

fn some_day(edit rng: random.Rng) -> Date {
  day = Date { year: 2027, month: 9, day: 1 }.plus_days(rng.below(366)) else panic("it's in range")
  match rng.below(4) {
    0 => day.with_day(1)
    1 => day.with_day(31)
    else => day
  }
}

fn some_period(edit rng: random.Rng) -> Period {
  a = some_day(edit rng)
  b = some_day(edit rng)
  if a <= b { Period { first_day: a, last_day: b } } else { Period { first_day: b, last_day: a } }
}

fn some_policy(edit rng: random.Rng) -> Policy {
  var subtracts = Map<IncomeKind, Percent>()
  for kind in kinds {
    if rng.below(4) > 0 {
      subtracts[kind] = Percent.units(min(rng.below(200_00), 100_00))
    }
  }

  minimum = some_amount(edit rng, 500)
  Policy {
    covers: some_period(edit rng),
    monthly_benefit: minimum + some_amount(edit rng, 4000),
    minimum,
    subtracts,
    exempt_increases: if rng.below(4) > 0 { [:cost_of_living] } else { [] },
    whole_dollars: rng.below(2) == 0,
  }
}

// Lists a payment of 0 for this month and each earlier one that needs a payment, if it has none.
pub fn list_months_through(edit case: Case, last: YearMonth) {
  named = case.payments.map(it => it.month) + [case.award.covers.first_day.year_month(), last]
  covers = case.policy.covers
  for month in named.sorted()[0].through(last) {
    is_covered = covers.first_day.year_month() <= month <= covers.last_day.year_month()
    if case.payments.any(it => it.month == month) { continue }
    if is_covered or month == last { case.payments.push(Payment { month, amount: 0 }) }
  }
}

// Most of these list every payment that they need, since the rest are only refused.
fn with_payments_listed(edit rng: random.Rng, take case: Case) -> Case {
  if rng.below(8) > 0 and case.payments.map(it => it.month).max() is some(last) {
    list_months_through(edit case, last)
  }

  case
}

pub fn some_case(edit rng: random.Rng) -> Case {
  case = some_facts(edit rng)
  with_payments_listed(edit rng, case)
}

fn some_facts(edit rng: random.Rng) -> Case {
  Case {
    policy: some_policy(edit rng),
    payments: List.filled_by(rng.below(15), _ => Payment {
      month: some_day(edit rng).year_month(),
      amount: some_amount(edit rng, 3000),
    }),
    other_income: List.filled_by(rng.below(4), _ => Income {
      kind: kinds[rng.below(3)],
      covers: some_period(edit rng),
      amount: some_amount(edit rng, 4000),
    }),
    award: Award {
      kind: kinds[rng.below(3)],
      covers: some_period(edit rng),
      lump_sum: some_amount(edit rng, 20_000),
      legal_fees: some_amount(edit rng, 2000),
      monthly: some_amount(edit rng, 2000),
      increases: List.filled_by(rng.below(4), _ => Increase {
        from: some_day(edit rng).year_month(),
        amount: some_amount(edit rng, 100),
        reason: IncreaseReason.all[rng.below(3)],
      }),
      continues: rng.below(3) > 0,
    },
    expected_income: List.filled_by(rng.below(3), _ => ExpectedIncome {
      kind: kinds[rng.below(3)],
      monthly: some_amount(edit rng, 2000),
    }),
  }
}

// The policy runs on for years after the statement, and the award rises many times meanwhile. The
// lump sum and other income may run on too.
pub fn some_case_with_a_future(edit rng: random.Rng) -> Case {
  var case = some_facts(edit rng)
  case.policy.covers = Period { ..case.policy.covers, last_day: some_later_day(edit rng) }
  if rng.below(3) == 0 {
    case.award.covers = Period { ..case.award.covers, last_day: some_later_day(edit rng) }
  }

  for _ in 0..rng.below(5) {
    first_day = some_later_day(edit rng)
    last_day = first_day.plus_days(rng.below(150)) else panic("it's in range")
    case.other_income.push(Income {
      kind: kinds[rng.below(3)],
      covers: Period { first_day, last_day },
      amount: some_amount(edit rng, 4000),
    })
  }

  for _ in 0..rng.below(25) {
    case.award.increases.push(Increase {
      from: some_later_day(edit rng).year_month(),
      amount: some_amount(edit rng, 200),
      reason: IncreaseReason.all[rng.below(3)],
    })
  }

  with_payments_listed(edit rng, case)
}

fn some_later_day(edit rng: random.Rng) -> Date {
  Date { year: 2028, month: 9, day: 1 }.plus_days(rng.below(1000)) else panic("it's in range")
}

// The claimant may have repaid some of the overpayment, or too much, and most have withholding.
pub fn some_case_with_a_recovery(edit rng: random.Rng) -> Case {
  var case = if rng.below(4) == 0 { some_case(edit rng) } else { some_case_with_a_future(edit rng) }

  // Few cases would be overpaid otherwise.
  if rng.below(4) > 0 {
    for edit payment in case.payments { payment.amount += case.policy.monthly_benefit }
  }

  case.repayments = List.filled_by(rng.below(4), _ => Repayment {
    day: some_day(edit rng),
    amount: some_amount(edit rng, 3000),
  })

  if rng.below(5) > 0 { case.withholding = some_withholding(edit rng) }
  case
}

fn some_month(edit rng: random.Rng) -> YearMonth {
  day = if rng.below(3) == 0 { some_day(edit rng) } else { some_later_day(edit rng) }
  day.year_month()
}

fn some_withholding(edit rng: random.Rng) -> Withholding {
  from: YearMonth? = if rng.below(2) == 0 { some_month(edit rng) } else { none }
  match rng.below(3) {
    0 => Withholding { from, monthly: some_amount(edit rng, 3000) }
    1 => Withholding { from, by: some_month(edit rng) }
    else => Withholding { from, percent: Percent.units(min(rng.below(120_00), 100_00)) }
  }
}

// Lists any of all the kinds, in any order and some at 0%, and gives the award any kind.
pub fn redraw_kinds(edit rng: random.Rng, edit case: Case) {
  var all = IncomeKind.all.map(kind => kind)
  rng.shuffle(edit all)
  case.policy.subtracts = Map()
  for kind in all[..rng.below(all.size + 1)] {
    case.policy.subtracts[kind] = Percent.units((rng.below(140_00) - 20_00).clamp(0, 100_00))
  }

  case.award.kind = all[rng.below(all.size)]
}

// Lists the month's days that the policy covers, and no other income of this kind does.
fn open_days(case: Case, kind: IncomeKind, month: YearMonth) -> List<Date> {
  month.first_day().through(month.last_day()).filter(day => {
    case.policy.covers.has(day)
      and not case.other_income.any(it => it.kind == kind and it.covers.has(day))
  })
}

// Lists these cents as up to four paychecks, each for one of the days or for a run of them.
pub fn some_paychecks(
  edit rng: random.Rng,
  kind: IncomeKind,
  cents: Int,
  days: [Date],
) -> List<Income> {
  cuts = (List.filled_by(rng.below(4), _ => rng.below(cents + 1)) + [0, cents]).sorted()
  var paychecks = List<Income>()
  for at in 1..cuts.size {
    first = rng.below(days.size)
    last = first + rng.below(days.size - first)
    covers = Period { first_day: days[first], last_day: days[last] }
    paychecks.push(Income { kind, covers, amount: Money.units(cuts[at] - cuts[at - 1]) })
  }

  paychecks
}

// The same case once this month is paid, and the expected income has come beside the known. Nobody
// is paid a fraction of a cent.
pub fn when_it_comes(edit rng: random.Rng, case: Case, month: YearMonth) -> Case {
  var later = copy case
  list_months_through(edit later, month)
  for income in case.expected_income {
    days = open_days(case, income.kind, month)
    if days.is_empty() { continue }
    cents = income.monthly.units * days.size / Period.of_month(month).days()
    later.other_income.append(some_paychecks(edit rng, income.kind, cents, days))
  }

  later
}
