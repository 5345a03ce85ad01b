// Helpers that the library's tests share.

import time { Date, YearMonth }
import ./awards { Award }
import ./cases { Case, Payment, Repayment }
import ./futures { FutureBenefit }
import ./money { Amount, Money }
import ./periods { Period }
import ./policies { Income, Policy }
import ./statements { Statement }

pub const largest: Amount = Money.units(Int.max_value())

pub fn day(text: Str) -> Date { Date.parse(text) else panic("not a date") }
pub fn month(text: Str) -> YearMonth { YearMonth.parse(text) else panic("not a month") }

pub fn period(first: Str, last: Str) -> Period {
  Period { first_day: day(first), last_day: day(last) }
}

// Pays 3,000 a month from 2026, less all of a public disability benefit and half of any earnings.
pub fn policy() -> Policy {
  Policy {
    covers: period("2026-01-01", "2050-12-31"),
    monthly_benefit: 3000,
    minimum: 300,
    subtracts: Map.of_pairs([(:public_disability, 100), (:earnings, 50)]),
    exempt_increases: [:cost_of_living],
  }
}

// Pays 1,000 a month from 2026, with the first quarter as a lump sum.
pub fn award() -> Award {
  Award {
    kind: :public_disability,
    covers: period("2026-01-01", "2026-03-31"),
    lump_sum: 3000,
    monthly: 1000,
    continues: true,
  }
}

pub fn payments(first: Str, last: Str, amount: Amount) -> List<Payment> {
  month(first).through(month(last)).map(paid_for => Payment { month: paid_for, amount })
}

pub fn earnings(first: Str, last: Str, amount: Amount) -> Income {
  Income { kind: :earnings, covers: period(first, last), amount }
}

pub fn repayment(on: Str, amount: Amount) -> Repayment { Repayment { day: day(on), amount } }

// The insurer paid in full for the quarter that the lump sum covers.
pub fn case() -> Case {
  Case { policy: policy(), payments: payments("2026-01", "2026-03", 3000), award: award() }
}

pub fn steps_of(statement: Statement) -> List<Text> {
  statement.future.map(step => "{step.monthly} from {step.from}")
}

// The offsets for the award, the lump sum and other income.
pub fn offsets_of(step: FutureBenefit) -> (Amount, Amount, Amount) {
  (step.award_offset, step.lump_sum_offset, step.income_offset)
}

// Writes a line for each month, which is the month and then the text.
pub fn in_each_month(first: Str, last: Str, text: Str) -> List<Text> {
  month(first).through(month(last)).map(it => "{it} {text}")
}
