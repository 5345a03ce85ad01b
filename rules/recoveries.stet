// How much of the overpayment has come back, and how the rest is withheld from future benefits.

must only panic explicitly

import time { YearMonth }
import ./cases { Case, Withholding }
import ./futures { FutureBenefit }
import ./money { Amount, Money }
import ./periods
import ./policies { Percent, Policy }
import ./refusals { Refusal }

pub data Recovery {
  repaid: Amount,               // the repayments' total
  balance: Amount,              // what's still to repay after them
  months: List<WithheldMonth>,  // in order, and just those from which something is withheld
  left: Amount,                 // the part of `balance` that withholding never recovers
}

pub data WithheldMonth {
  month: YearMonth,
  benefit: Amount,
  withheld: Amount,
  sent: Amount,
  balance: Amount,  // after this month
}

// A future month from which something may be withheld.
data OpenMonth { month: YearMonth, benefit: Amount }

type Limit = amount(Amount) | percent(Percent)

// The future has begun, the policy hasn't ended, and the month isn't before `from`.
pub spec fn is_open(
  policy: Policy,
  future: [FutureBenefit],
  from: YearMonth?,
  month: YearMonth,
) -> Bool {
  future.size > 0
    and future[0].from <= month <= policy.covers.last_day.year_month()
    and if from is some(first) { first <= month }
}

// The months are in order. Each gives up some of its benefit, sends the rest, and lowers the
// balance by just what it gave up.
pub spec fn runs_down(months: [WithheldMonth], owed: Amount) -> Bool {
  (every i in 1..months.size { months[i - 1].month < months[i].month }) and every i, row in months {
    row.withheld > 0
      and row.sent.units + row.withheld.units == row.benefit.units
      and row.balance.units + row.withheld.units
        == if i == 0 { owed.units } else { months[i - 1].balance.units }
  }
}

// The most that a month may give up.
spec fn Limit.allows(self, benefit: Amount, minimum: Amount) -> Int {
  cents = match self {
    :amount(amount) => amount.units
    :percent(percent) => benefit.units * percent.units / 100_00
  }

  min(cents, benefit.units - minimum.units)
}

// The most that the months may give up together, by the end of the month `by`.
spec fn Limit.allows_by(self, by: YearMonth, open: [OpenMonth], minimum: Amount) -> Int {
  open.sum(it => if it.month <= by { @allows(it.benefit, minimum) } else { 0 })
}

// The same, with no limit but the minimum.
spec fn most_by(by: YearMonth, open: [OpenMonth], minimum: Amount) -> Int {
  open.sum(it => if it.month <= by { it.benefit.units - minimum.units } else { 0 })
}

spec fn withheld_by(by: YearMonth, months: [WithheldMonth]) -> Int {
  months.sum(row => if row.month <= by { row.withheld.units } else { 0 })
}

// By the end of any month, all that the limit allows has been withheld, or else all that's owed.
spec fn keeps_pace(
  months: [WithheldMonth],
  open: [OpenMonth],
  minimum: Amount,
  limit: Limit,
  owed: Amount,
) -> Bool {
  every by: YearMonth {
    withheld_by(by, months) == min(limit.allows_by(by, open, minimum), owed.units)
  }
}

// This amount a month recovers what's owed in time, and no smaller one does.
spec fn is_least(
  amount: Amount,
  open: [OpenMonth],
  minimum: Amount,
  owed: Amount,
  by: YearMonth,
) -> Bool {
  Limit.amount(amount).allows_by(by, open, minimum) >= owed.units and every other: Amount {
    if other < amount {
      Limit.amount(other).allows_by(by, open, minimum) < owed.units
    }
  }
}

// `repay` is the whole overpayment, and `repaid` is the total of the case's repayments.
internal fn plan(case: Case, repay: Amount, repaid: Amount, future: [FutureBenefit]) -> Recovery? {
  spec minimum = case.policy.minimum
  spec owed = max(repay - repaid, 0)

  proved require futures.is_in_order(future), every step in future { step.monthly >= minimum }

  // It's refused only if the benefits above the minimum can't clear the balance in time.
  claim if fails refusal {
    refusal is :cannot_clear(by, most)
      and case.withholding is some(terms)
      and terms.by == by
      and most.units == most_by(by, open_months(case.policy, future, terms.from), minimum)
      and most < owed
  }

  claim if succeeds {
    (result is none) == (case.repayments.is_empty() and case.withholding is none)
  }

  claim if succeeds and result is some(recovery) {
    recovery.repaid == repaid
      and recovery.balance == owed
      and runs_down(recovery.months, owed)
      and recovery.months.sum(row => row.withheld.units) + recovery.left.units == owed.units
  }

  claim if succeeds and result is some(recovery) {
    every row in recovery.months {
      case.withholding is some(terms)
        and is_open(case.policy, future, terms.from, row.month)
        and futures.promised_for(future, row.month) == row.benefit
        and row.sent >= minimum
    }
  }

  claim if succeeds and result is some(recovery) and case.withholding is some(terms) {
    keeps_terms(recovery, terms)
  }

  // Each month gives up the least of its limit, its benefit less the minimum, and the balance.
  claim if succeeds and result is some(recovery) and case.withholding is some(terms) {
    its_months = open_months(case.policy, future, terms.from)
    its_limit = limit_of(terms, its_months, minimum, owed)
    keeps_pace(recovery.months, its_months, minimum, its_limit, owed)
  }

  if case.repayments.is_empty() and case.withholding is none { return none }

  balance = max(repay - repaid, 0)
  withholding = case.withholding else return Recovery { repaid, balance, months: [], left: balance }
  open = open_months(case.policy, future, withholding.from)
  limit = limit_of(withholding, open, case.policy.minimum, balance)
  months = withhold(open, case.policy.minimum, limit, balance)
  Recovery { repaid, balance, left: months.last()?.balance else balance, months }
}

// No month gives up more than the amount or the percentage, and a deadline is met.
pub spec fn keeps_terms(recovery: Recovery, terms: Withholding) -> Bool {
  (terms.by is none or recovery.left == 0) and every row in recovery.months {
    (if terms.monthly is some(amount) { row.withheld <= amount })
      and (if terms.percent is some(percent) {
        row.withheld.units * 100_00 <= row.benefit.units * percent.units
      })
      and if terms.by is some(by) { row.month <= by }
  }
}

// Lists each month of the future, from `from` on, with the benefit that the steps give for it.
fn open_months(policy: Policy, future: [FutureBenefit], from: YearMonth?) -> List<OpenMonth> {
  proved require futures.is_in_order(future),
    every step in future { step.monthly >= policy.minimum }
  claim every i, it in result { result[0].month.months_until(it.month) == i }
  claim every it in result {
    is_open(policy, future, from, it.month)
      and futures.promised_for(future, it.month) == it.benefit
      and it.benefit >= policy.minimum
  }

  claim every month: YearMonth {
    if is_open(policy, future, from, month) {
      result.size > 0 and 0 <= result[0].month.months_until(month) < result.size
    }
  }

  next = future.first()?.from else return []
  first = if from is some(month) and month > next { month } else { next }
  last = policy.covers.last_day.year_month()
  if first > last { return [] }

  periods.months_between(first, last)
    .map(month => OpenMonth { month, benefit: futures.look_up_benefit(future, month) })
}

fn limit_of(withholding: Withholding, open: [OpenMonth], minimum: Amount, owed: Amount) -> Limit {
  proved require every it in open { it.benefit >= minimum }
  claim if fails refusal {
    refusal is :cannot_clear(by, most)
      and withholding.by == by
      and most.units == most_by(by, open, minimum)
      and most < owed
  }

  claim if withholding.monthly is some(amount) { succeeds and result == :amount(amount) }
  claim if withholding.percent is some(percent) { succeeds and result == :percent(percent) }
  claim if succeeds and withholding.by is some(by) {
    result is :amount(amount) and is_least(amount, open, minimum, owed, by)
  }

  if withholding.monthly is some(amount) { return :amount(amount) }
  if withholding.percent is some(percent) { return :percent(percent) }
  :amount(least_limit(open, minimum, owed, withholding.by else never))
}

// Returns the least limit that recovers what's owed by the end of the month `by`.
fn least_limit(open: [OpenMonth], minimum: Amount, owed: Amount, by: YearMonth) -> Amount {
  proved require every it in open { it.benefit >= minimum }
  claim if fails refusal {
    refusal is :cannot_clear(month, most)
      and month == by
      and most.units == most_by(by, open, minimum)
      and most < owed
  }

  claim if succeeds { is_least(result, open, minimum, owed, by) }

  most = recovered_by(by, open, minimum, owed, owed)
  if most < owed { fail Refusal.cannot_clear(by, most) }

  // A higher limit never recovers less, so this can be a binary search.
  Money.units(
    owed.units.partition_point(
      cents => recovered_by(by, open, minimum, Money.units(cents), owed) < owed
    )
  )
}

// Returns how much of what's owed is withheld by the end of the month `by`, with this limit.
fn recovered_by(
  by: YearMonth,
  open: [OpenMonth],
  minimum: Amount,
  limit: Amount,
  owed: Amount,
) -> Amount {
  proved require every it in open { it.benefit >= minimum }
  claim result.units == min(Limit.amount(limit).allows_by(by, open, minimum), owed.units)

  var recovered: Amount = 0
  for it in open {
    if it.month <= by {
      recovered += min(Limit.amount(limit).most_from(it.benefit, minimum), owed - recovered)
    }
  }

  recovered
}

fn Limit.most_from(self, benefit: Amount, minimum: Amount) -> Amount {
  proved require benefit >= minimum
  claim result.units == @allows(benefit, minimum)

  limit = match self {
    :amount(amount) => amount
    :percent(percent) => money.share_rounded_down(benefit, percent.units, 100_00)
  }

  min(limit, benefit - minimum)
}

fn withhold(open: [OpenMonth], minimum: Amount, limit: Limit, owed: Amount) -> List<WithheldMonth> {
  proved require every it in open { it.benefit >= minimum }
  proved require every i, it in open { open[0].month.months_until(it.month) == i }
  claim runs_down(result, owed)
  claim result.sum(row => row.withheld.units) + (result.last()?.balance else owed).units
    == owed.units
  claim keeps_pace(result, open, minimum, limit, owed)
  claim every row in result {
    open.has(OpenMonth { month: row.month, benefit: row.benefit })
      and row.withheld.units <= limit.allows(row.benefit, minimum)
  }

  var months = List<WithheldMonth>(), balance: Amount = owed
  for at, it in open {
    // The months so far have given up all that they may.
    invariant keeps_pace(months, open[..at], minimum, limit, owed)
    invariant runs_down(months, owed) and balance == (months.last()?.balance else owed)
    invariant months.sum(row => row.withheld.units) + balance.units == owed.units

    prove every row in months { row.month < it.month }
    prove every by: YearMonth {
      if it.month <= by { withheld_by(by, months) == owed.units - balance.units }
    }

    withheld = min(limit.most_from(it.benefit, minimum), balance)
    if withheld == 0 { continue }
    balance -= withheld
    months.push(WithheldMonth {
      month: it.month,
      benefit: it.benefit,
      withheld,
      sent: it.benefit - withheld,
      balance,
    })
  }

  months
}
