// Compares whole statements with a slow model, which counts days one at a time. It's written from
// the spec and the notes, in plain cents, and calls none of the library's functions.

import random
import time { Date, YearMonth }
import ./awards { Award, Increase }
import ./cases { Case, ExpectedIncome, Payment }
import ./money { Amount, Money }
import ./periods { Period }
import ./policies { Income, IncomeKind, IncreaseReason, Percent, Policy }
import ./refusals { Refusal }
import ./statements { Statement }

// A month's figures, or a settlement's, in the order of `figures` below.
type Cents = List<Int>

data Figures { exempt: Int, months: List<(YearMonth, Cents)>, settlement: Cents }

fn figures(statement: Statement) -> Figures {
  end = statement.settlement
  Figures {
    exempt: statement.exempt_increases.units,
    months: statement.months.map(row => {
      (row.month, [row.portion, row.benefit.full, row.benefit.due, row.paid].map(it => it.units))
    }),
    settlement: [end.repay, end.repay_from_lump_sum, end.owed_to_claimant, end.keep].map(
      it => it.units
    ),
  }
}

fn is_in(day: Date, period: Period) -> Bool { period.first_day <= day <= period.last_day }
fn days_of(month: YearMonth) -> List<Date> { month.first_day().through(month.last_day()) }

fn prorated(cents: Int, month: YearMonth, period: Period) -> Int {
  days = days_of(month)
  (2 * cents * days.count(day => is_in(day, period)) + days.size) / (2 * days.size)
}

fn increases_in(case: Case, month: YearMonth, are_exempt: Bool) -> Int {
  case.award.increases
    .filter(it => it.from <= month and case.policy.exempt_increases.has(it.reason) == are_exempt)
    .sum(it => it.amount.units)
}

fn countable_in(case: Case, month: YearMonth) -> Int {
  case.award.monthly.units + increases_in(case, month, false)
}

// The offset for `part` days of an income that covers `whole` days.
fn subtracted(case: Case, kind: IncomeKind, cents: Int, part: Int, whole: Int) -> Int {
  percent = case.policy.subtracts.get(kind) else return 0
  if part == 0 { 0 } else { cents * percent.units * part / (10_000 * whole) }
}

// Gives out whole cents, and then a spare one to each of the shares that lost the most.
fn divide(cents: Int, weights: [Int]) -> List<Int> {
  whole = weights.sum()
  var shares = weights.map(weight => cents * weight / whole)
  var losses = weights.map(weight => cents * weight % whole)
  while shares.sum() < cents {
    at = losses.find(losses.max() else 0) else panic("there's a largest")
    shares[at] += 1
    losses[at] = -1
  }

  shares
}

fn model(case: Case) -> Figures {
  policy = case.policy
  award = case.award
  named = case.payments.map(it => it.month)
    + [award.covers.first_day.year_month(), award.covers.last_day.year_month()]
  months = named.sorted()[0].through(named.sorted()[named.size - 1])

  exempt = months.sum(month => prorated(increases_in(case, month, true), month, award.covers))
  rest = award.lump_sum.units - award.legal_fees.units - exempt
  weights = months.map(month => prorated(countable_in(case, month), month, award.covers))
  if rest < 0 { fail Refusal.too_much_excluded }
  if weights.sum() == 0 { fail Refusal.award_pays_nothing }
  portions = divide(rest, weights)

  var rows = List<(YearMonth, Cents)>(), overpaid = 0, lost = 0
  for at, month in months {
    days = days_of(month)
    covered = days.filter(day => is_in(day, policy.covers))
    full = prorated(policy.monthly_benefit.units, month, policy.covers)

    var left = full
    for income in case.other_income {
      shared = covered.count(day => is_in(day, income.covers))
      length = income.covers.first_day.through(income.covers.last_day).size
      left -= subtracted(case, income.kind, income.amount.units, shared, length)
    }

    later = covered.count(day => award.continues and day > award.covers.last_day)
    left -= subtracted(case, award.kind, countable_in(case, month), later, days.size)

    offset = subtracted(
      case,
      award.kind,
      portions[at],
      covered.count(day => is_in(day, award.covers)),
      days.count(day => is_in(day, award.covers)),
    )

    least = if covered.is_empty() { 0 } else { policy.minimum.units }
    due = max(left - offset, least)
    paid = case.payments.filter(it => it.month == month).sum(it => it.amount.units)
    rows.push((month, [portions[at], full, due, paid]))
    overpaid += paid - due
    lost += max(left, least) - due
  }

  from_lump_sum = overpaid.clamp(0, lost)
  keep = award.lump_sum.units - award.legal_fees.units - from_lump_sum
  Figures {
    exempt,
    months: rows,
    settlement: [max(overpaid, 0), from_lump_sum, max(-overpaid, 0), keep],
  }
}

fn model_future(case: Case, month: YearMonth) -> Int {
  var left = case.policy.monthly_benefit.units
  if case.award.continues {
    left -= subtracted(case, case.award.kind, countable_in(case, month), 1, 1)
  }

  for it in case.expected_income { left -= subtracted(case, it.kind, it.monthly.units, 1, 1) }
  max(left, case.policy.minimum.units)
}

// Cases are drawn from a year that has a leap day and a new year, so that their periods often meet.
const kinds: List<IncomeKind> = [:earnings, :public_disability, :other]

fn some_amount(edit rng: random.Rng, most_dollars: Int) -> Amount {
  Money.units(if rng.below(10) == 0 { rng.below(3) } else { rng.below(most_dollars * 100) })
}

fn some_day(edit rng: random.Rng) -> Date {
  day = Date { year: 2027, month: 9, day: 1 }.plus_days(rng.below(366)) else panic("it's in range")
  match rng.below(4) {
    0 => day.with_day(1)
    1 => day.with_day(31)
    else => day
  }
}

fn some_period(edit rng: random.Rng) -> Period {
  a = some_day(edit rng)
  b = some_day(edit rng)
  if a <= b { Period { first_day: a, last_day: b } } else { Period { first_day: b, last_day: a } }
}

fn some_policy(edit rng: random.Rng) -> Policy {
  var subtracts = Map<IncomeKind, Percent>()
  for kind in kinds {
    if rng.below(4) > 0 {
      subtracts[kind] = Percent.units(min(rng.below(200_00), 100_00))
    }
  }

  minimum = some_amount(edit rng, 500)
  Policy {
    covers: some_period(edit rng),
    monthly_benefit: minimum + some_amount(edit rng, 4000),
    minimum,
    subtracts,
    exempt_increases: if rng.below(4) > 0 { [:cost_of_living] } else { [] },
  }
}

fn some_case(edit rng: random.Rng) -> Case {
  Case {
    policy: some_policy(edit rng),
    payments: List.filled_by(rng.below(15), _ => Payment {
      month: some_day(edit rng).year_month(),
      amount: some_amount(edit rng, 3000),
    }),
    other_income: List.filled_by(rng.below(4), _ => Income {
      kind: kinds[rng.below(3)],
      covers: some_period(edit rng),
      amount: some_amount(edit rng, 4000),
    }),
    award: Award {
      kind: kinds[rng.below(3)],
      covers: some_period(edit rng),
      lump_sum: some_amount(edit rng, 20_000),
      legal_fees: some_amount(edit rng, 2000),
      monthly: some_amount(edit rng, 2000),
      increases: List.filled_by(rng.below(4), _ => Increase {
        from: some_day(edit rng).year_month(),
        amount: some_amount(edit rng, 100),
        reason: IncreaseReason.all[rng.below(3)],
      }),
      continues: rng.below(3) > 0,
    },
    expected_income: List.filled_by(rng.below(3), _ => ExpectedIncome {
      kind: kinds[rng.below(3)],
      monthly: some_amount(edit rng, 2000),
    }),
  }
}

fn compare(case: Case) {
  expected = model(case) catch refusal {
    expect statements.recalculate(case) fails refusal
    return
  }

  statement = statements.recalculate(case)
  expect figures(statement) == expected

  last = expected.months[expected.months.size - 1].0
  policy_months =
    case.policy.covers.first_day.year_month().through(case.policy.covers.last_day.year_month())
  ahead = policy_months.filter(month => month > last)
  expect statement.future.first()?.from == ahead.first()
  expect statement.future.all(step => ahead.has(step.from))
  for month in ahead {
    expect statement.future.last_where(step => step.from <= month)?.monthly.units
      == model_future(case, month)
  }
}

test "statements agree with a model that counts each day" (seed: u32) {
  var rng = random.new(seed)
  for _ in 0..10 { compare(some_case(edit rng)) }
}

test "a case of any size is recalculated or refused, and never panics" (case: Case) {
  _ = statements.recalculate(case) catch _ { return }
}
