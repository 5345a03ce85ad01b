// How much of the overpayment has come back, and how the rest is withheld from future benefits.

must only panic explicitly

import time { YearMonth }
import ./cases { Case, Withholding }
import ./futures { FutureBenefit }
import ./money { Amount, Money }
import ./periods
import ./policies { Percent, Policy }
import ./refusals { Refusal }

pub data Recovery {
  repaid: Amount,               // the repayments' total
  balance: Amount,              // what's still to repay after them
  months: List<WithheldMonth>,  // in order, and just those from which something is withheld
  left: Amount,                 // the part of `balance` that withholding never recovers
}

pub data WithheldMonth {
  month: YearMonth,
  benefit: Amount,
  withheld: Amount,
  sent: Amount,
  balance: Amount,  // after this month
}

// A future month from which something may be withheld.
data OpenMonth { month: YearMonth, benefit: Amount }

type Limit = amount(Amount) | percent(Percent)

// `repay` is the whole overpayment, and `repaid` is the total of the case's repayments.
internal fn plan(case: Case, repay: Amount, repaid: Amount, future: [FutureBenefit]) -> Recovery? {
  if case.repayments.is_empty() and case.withholding is none { return none }

  balance = max(repay - repaid, 0)
  withholding = case.withholding else return Recovery { repaid, balance, months: [], left: balance }
  open = open_months(case.policy, future, withholding.from)
  limit = limit_of(withholding, open, case.policy.minimum, balance)
  months = withhold(open, case.policy.minimum, limit, balance)
  Recovery { repaid, balance, left: months.last()?.balance else balance, months }
}

// Lists each month of the future, from `from` on, with the benefit that the steps give for it.
fn open_months(policy: Policy, future: [FutureBenefit], from: YearMonth?) -> List<OpenMonth> {
  next = future.first()?.from else return []
  first = if from is some(month) and month > next { month } else { next }
  last = policy.covers.last_day.year_month()
  if first > last { return [] }

  periods.months_between(first, last).map(month => {
    begun = future.partition_point(step => step.from <= month)
    OpenMonth { month, benefit: future[begun - 1].monthly }
  })
}

fn limit_of(withholding: Withholding, open: [OpenMonth], minimum: Amount, owed: Amount) -> Limit {
  if withholding.monthly is some(amount) { return :amount(amount) }
  if withholding.percent is some(percent) { return :percent(percent) }
  :amount(least_limit(open, minimum, owed, withholding.by else never))
}

// Returns the least limit that recovers what's owed by the end of the month `by`.
fn least_limit(open: [OpenMonth], minimum: Amount, owed: Amount, by: YearMonth) -> Amount {
  most = recovered_by(by, open, minimum, owed, owed)
  if most < owed { fail Refusal.cannot_clear(by, most) }

  // A higher limit never recovers less, so this can be a binary search.
  Money.units(
    owed.units.partition_point(
      cents => recovered_by(by, open, minimum, Money.units(cents), owed) < owed
    )
  )
}

// Returns how much of what's owed is withheld by the end of the month `by`, with this limit.
fn recovered_by(
  by: YearMonth,
  open: [OpenMonth],
  minimum: Amount,
  limit: Amount,
  owed: Amount,
) -> Amount {
  var recovered: Amount = 0
  for it in open {
    if it.month <= by {
      recovered += min(min(limit, it.benefit - minimum), owed - recovered)
    }
  }

  recovered
}

fn Limit.for_benefit(self, benefit: Amount) -> Amount {
  match self {
    :amount(amount) => amount
    :percent(percent) => money.share_rounded_down(benefit, percent.units, 100_00)
  }
}

fn withhold(open: [OpenMonth], minimum: Amount, limit: Limit, owed: Amount) -> List<WithheldMonth> {
  var months = List<WithheldMonth>(), balance = owed
  for it in open {
    withheld = min(min(limit.for_benefit(it.benefit), it.benefit - minimum), balance)
    if withheld == 0 { continue }
    balance -= withheld
    months.push(WithheldMonth {
      month: it.month,
      benefit: it.benefit,
      withheld,
      sent: it.benefit - withheld,
      balance,
    })
  }

  months
}
