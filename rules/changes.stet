// The future months in which the benefit or an offset may change. A policy can run for thousands of
// years, so only these are worked out.

must only panic explicitly

import time { YearMonth }
import ./benefits
import ./cases { Case }
import ./futures { FutureBenefit, is_ahead, is_true_of }
import ./incomes
import ./money
import ./periods { Period }
import ./policies { IncomeKind }
import ./portions { LaterPortion, portion_for }

// Whether the month is after the policy's first, the lump sum and all of `other_income`.
pub spec fn is_steady(case: Case, month: YearMonth) -> Bool {
  case.policy.covers.first_day.year_month() < month
    and case.award.covers.last_day.year_month() < month
    and every income in case.other_income { income.covers.last_day.year_month() < month }
}

// Nothing happens after `from`, through `month`, that could change the benefit or an offset.
pub spec fn is_quiet(case: Case, from: YearMonth, month: YearMonth) -> Bool {
  is_steady(case, from)
    and from < month < case.policy.covers.last_day.year_month()
    and every increase in case.award.increases {
      (increase.from <= from) == (increase.from <= month)
    }
}

// Lists the future's first month, and each later one that may differ from the month before. They're
// in order, and a month may be there twice.
internal fn possible_after(case: Case, last_paid: YearMonth) -> List<YearMonth> {
  claim every month in result { is_ahead(case, last_paid, month) }
  claim every i in 0..result.size {
    every j in i..result.size { result[i] <= result[j] }
  }

  claim every month: YearMonth {
    if is_ahead(case, last_paid, month) { result.size > 0 and result[0] <= month }
  }

  // No change falls between two of them, or after the last.
  claim every at, from in result {
    every month: YearMonth {
      is_before_next = at + 1 == result.size or month < result[at + 1]
      if is_ahead(case, last_paid, month) and from < month and is_before_next {
        is_quiet(case, from, month)
      }
    }
  }

  covers = case.policy.covers
  next = last_paid.plus_months(1) else return []
  first = if next < covers.first_day.year_month() { covers.first_day.year_month() } else { next }
  last = covers.last_day.year_month()
  if first > last { return [] }

  // Until `steady`, each month may differ from the one before. After it, only an increase changes
  // anything, or the policy's ending in mid-month.
  steady = first_steady_month(case, first)
  changes = periods.months_between(first, steady)
    + case.award.increases.map(increase => increase.from)
    + [last]
  starts = [first] + changes.filter(month => first < month <= last).sorted()

  prove every increase in case.award.increases {
    if first < increase.from <= last { starts.has(increase.from) }
  }

  prove every month: YearMonth {
    if first <= month <= steady and month <= last { starts.has(month) }
  }

  prove starts.has(last)

  // A month between two starts isn't one itself, so it's after the steady month.
  prove every at, from in starts {
    every month: YearMonth {
      if from < month <= last and (at + 1 == starts.size or month < starts[at + 1]) {
        not starts.has(month) and steady <= from and is_steady(case, from)
      }
    }
  }

  starts
}

// Returns the first steady month after `first`, or else the last month that dates allow.
fn first_steady_month(case: Case, first: YearMonth) -> YearMonth {
  proved require case.policy.covers.first_day.year_month() <= first
  claim result >= first
  claim is_steady(case, result) or every month: YearMonth { month <= result }

  ends = case.other_income.map(income => income.covers.last_day.year_month())
    + [case.award.covers.last_day.year_month(), first]
  latest = ends.max() else never
  latest.plus_months(1) else latest
}

// A step stays true for as long as the months are quiet.
pub proof fn step_lasts_while_quiet(
  step: FutureBenefit,
  case: Case,
  last_paid: YearMonth,
  later: [LaterPortion],
  month: YearMonth,
) {
  require portions.lists_later_months(later, case, last_paid), is_quiet(case, step.from, month)
  require is_true_of(step, case, portion_for(later, step.from), step.from)
  claim is_true_of(step, case, portion_for(later, month), month)

  // Both are whole months, so only the award's rate could differ.
  whole_month_is_not_prorated(case, step.from)
  whole_month_is_not_prorated(case, month)
}

// In a steady month before the policy's last, the month's length makes no difference.
proof fn whole_month_is_not_prorated(case: Case, month: YearMonth) {
  spec policy = case.policy
  spec countable = case.award.countable_cents(policy, month)
  spec for_award = if case.award.continues {
    policy.offset_on(case.award.kind, countable)
  } else {
    0
  }

  spec for_income = IncomeKind.all.sum(
    kind => policy.offset_on(kind, incomes.expected_income_of_kind(case, :future, kind))
  )

  require is_steady(case, month), month < policy.covers.last_day.year_month()

  claim benefits.monthly_award_offset_cents(case, month) == for_award
  claim benefits.lump_sum_offset_cents(case, month, 0) == 0
  claim incomes.total_offset(case, :future, month) == for_income
  claim futures.cents_before_rounding(case, 0, month)
    == max(policy.monthly_benefit.units - for_award - for_income, policy.minimum.units)

  days = Period.of_month(month)
  prove policy.covers.days_shared_with(days) == days.days()
  prove money.prorated(policy.monthly_benefit.units, days.days(), days.days())
    == policy.monthly_benefit.units
  prove every income in case.other_income { incomes.other_income_share(policy, income, month) == 0 }
  prove every kind: IncomeKind { incomes.expected_days(case, kind, month) == days.days() }
  prove every income in case.expected_income {
    incomes.expected_income_share(case, income, month) == income.monthly.units
  }

  prove every kind: IncomeKind {
    incomes.total_share(case, :future, kind, month)
      == incomes.expected_income_of_kind(case, :future, kind)
  }

  prove every kind: IncomeKind {
    incomes.kind_offset(case, :future, kind, month)
      == policy.offset_on(kind, incomes.expected_income_of_kind(case, :future, kind))
  }
}
