// The facts of one claimant's case.

must only panic explicitly

import json { Json }
import time { Date, YearMonth }
import ./awards { Award }
import ./incomes
import ./money { Amount }
import ./periods { Period }
import ./policies { Income, IncomeKind, Percent, Policy }
import ./refusals { Refusal }

pub data Case {
  policy: Policy,
  payments: List<Payment>,
  other_income: List<Income> = [],  // part-time earnings, and anything else but the award
  award: Award,
  expected_income: List<ExpectedIncome> = [],  // for future days that no other_income covers
  repayments: List<Repayment> = [],
  withholding: Withholding? = none,
}

pub Case is Json

// What the insurer really sent for a month, whenever it was sent.
pub data Payment { month: YearMonth, amount: Amount }

pub data ExpectedIncome { kind: IncomeKind, monthly: Amount }

// What the claimant has sent back. Money that was withheld is a smaller payment instead.
pub data Repayment { day: Date, amount: Amount }

// How to recover the balance from future benefits. All but `from` are ways to set a month's limit.
pub data Withholding {
  from: YearMonth? = none,  // the first month to withhold in, if the future has begun by then
  monthly: Amount? = none,
  percent: Percent? = none,  // of the month's benefit
  by: YearMonth? = none,     // for the least amount that clears the balance by this month's end
}
  where [monthly is not none, percent is not none, by is not none].count(is_given => is_given) == 1,
    "needs exactly one of monthly, percent and by"

// Whether the month has a payment, or the lump sum's first or last day.
pub spec fn Case.mentions(self, month: YearMonth) -> Bool {
  month == @award.covers.first_day.year_month()
    or month == @award.covers.last_day.year_month()
    or any payment in @payments { payment.month == month }
}

// The months are consecutive, take in every payment and the whole lump sum, and go no further.
pub spec fn Case.runs_through(self, months: [YearMonth]) -> Bool {
  first = months.first() else return false
  last = months[months.size - 1]
  @mentions(first)
    and @mentions(last)
    and first <= @award.covers.first_day.year_month()
    and @award.covers.last_day.year_month() <= last
    and (every payment in @payments { first <= payment.month <= last })
    and every i, month in months { first.months_until(month) == i }
}

// The latest month with a listed payment, even of 0. A case with no payments is refused, so the
// lump sum's first month only stands in to spare the claims an optional.
pub spec fn Case.last_paid(self) -> YearMonth {
  @payments.map(payment => payment.month).max() else @award.covers.first_day.year_month()
}

pub spec fn Case.is_not_paid_yet(self, month: YearMonth) -> Bool {
  every payment in @payments { payment.month < month }
}

// The policy covers the month, and it's between the statement's first and the last paid one, but it
// has no listed payment.
pub spec fn Case.leaves_out(self, month: YearMonth) -> Bool {
  @policy.covers_month(month)
    and (@award.covers.first_day.year_month() <= month
      or any payment in @payments { payment.month <= month })
    and not @is_not_paid_yet(month)
    and every payment in @payments { payment.month != month }
}

pub spec fn Case.first_leaves_out(self, month: YearMonth) -> Bool {
  @leaves_out(month) and every other: YearMonth {
    if @leaves_out(other) { month <= other }
  }
}

pub spec fn Case.cents_paid_for(self, month: YearMonth) -> Int {
  @payments.sum(payment => if payment.month == month { payment.amount.units } else { 0 })
}

pub spec fn Case.cents_repaid(self) -> Int { @repayments.sum(repayment => repayment.amount.units) }

// Each total that a statement over these months may need fits in 64-bit cents. The insurer may owe
// every month's benefit and every repayment.
pub spec fn Case.totals_fit(self, months: [YearMonth]) -> Bool {
  most = Int.max_value()
  @payments.sum(payment => payment.amount.units) <= most
    and incomes.fit(self, :future)
    and @policy.monthly_benefit.units * months.size + @cents_repaid() <= most
    and @award.rates_fit()
    and @award.monthly_total(@policy, months) <= most
}

// Lists the months from the first that has a payment or a day of the lump sum, to the last.
internal fn Case.calendar(self) -> List<YearMonth> {
  claim @runs_through(result)
  claim result.size > 0
  claim every i, month in result { result[0].months_until(month) == i }
  claim 0 <= result[0].months_until(@award.covers.first_day.year_month()) < result.size
  claim 0 <= result[0].months_until(@award.covers.last_day.year_month()) < result.size
  claim every payment in @payments { 0 <= result[0].months_until(payment.month) < result.size }

  var named = @payments.map(payment => payment.month)
  named.extend([@award.covers.first_day.year_month(), @award.covers.last_day.year_month()])
  first = named.min() else never
  last = named.max() else never
  periods.months_between(first, last)
}

// Returns the last paid month, but refuses a case that leaves out a payment. That month would be
// credited as arrears, though it's more likely to be a slip, such as a mistyped year.
internal fn Case.check_payments(self) -> YearMonth {
  claim if @payments.is_empty() {
    fails Refusal.no_payments
  } else if fails refusal {
    refusal is :missing_payment(month) and @first_leaves_out(month)
  }

  claim if succeeds {
    every month: YearMonth { not @leaves_out(month) }
  }

  claim if succeeds { @last_paid() == result }

  paid_for = @payments.map(payment => payment.month)
  last_paid = paid_for.max() else fail Refusal.no_payments
  listed = Set.of(paid_for)
  calendar = @calendar()
  for at, month in calendar {
    invariant every other: YearMonth {
      if @leaves_out(other) { calendar[0].months_until(other) >= at }
    }

    is_covered = @policy.covers.days_shared_with(Period.of_month(month)) > 0
    if is_covered and month < last_paid and not listed.has(month) {
      fail Refusal.missing_payment(month)
    }
  }

  last_paid
}

// Adds up the payments for each of `count` months in a row, beginning with `first`.
internal fn Case.paid_by_month(self, first: YearMonth, count: Size) -> List<Amount> {
  proved require every payment in @payments { 0 <= first.months_until(payment.month) < count }
  claim if fails {
    fails Refusal.too_large and @payments.sum(payment => payment.amount.units) > Int.max_value()
  }

  claim if succeeds {
    result.size == count
      and result.sum(paid => paid.units) == @payments.sum(payment => payment.amount.units)
  }

  claim if succeeds {
    every at, sum in result {
      sum.units == @payments.sum(payment => if first.months_until(payment.month) == at {
        payment.amount.units
      } else {
        0
      })
    }
  }

  claim if succeeds {
    every month: YearMonth {
      if result.get(first.months_until(month)) is some(sum) { sum.units == @cents_paid_for(month) }
    }
  }

  var paid = List<Amount>.filled(count, 0)
  for payment in @payments {
    at = first.months_until(payment.month)
    paid[at] = money.total([paid[at], payment.amount])
  }

  paid
}
