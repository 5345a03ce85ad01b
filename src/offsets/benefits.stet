// The benefit that's due for one month.

must only panic explicitly

import time { YearMonth }
import ./cases { Case }
import ./money { Amount }
import ./periods { Period }
import ./policies { Income }

pub data Benefit {
  full: Amount = 0,                  // for the days that the policy covers, with nothing subtracted
  income_offset: Amount = 0,         // for earnings and other income
  monthly_award_offset: Amount = 0,  // for what the award paid after the lump sum's last day
  lump_sum_offset: Amount = 0,       // for this month's portion of the lump sum
  due_without_lump_sum: Amount = 0,
  due: Amount = 0,
}

// The rules for a month's benefit, where `portion` is the month's portion of the lump sum.
pub spec fn follows_policy(
  benefit: Benefit,
  case: Case,
  month: YearMonth,
  portion: Amount,
) -> Bool {
  policy = case.policy
  days = Period.of_month(month)
  offsets = benefit.income_offset + benefit.monthly_award_offset + benefit.lump_sum_offset
  if policy.covers.days_shared_with(days) == 0 { return benefit == Benefit {} }

  benefit.due == max(benefit.full - offsets, policy.minimum)
    and benefit.income_offset.units
      == case.other_income.sum(income => policy.offset(income, days).units)
    and if not policy.subtracts.has(case.award.kind) {
      benefit.lump_sum_offset == 0 and benefit.monthly_award_offset == 0
    }
    and benefit.lump_sum_offset <= portion
}

// Of the award, no more is subtracted than its share for days that the policy covers too.
pub spec fn subtracts_only_same_days(
  benefit: Benefit,
  case: Case,
  month: YearMonth,
  portion: Amount,
) -> Bool {
  award = case.award
  days = Period.of_month(month)
  shared = policies.days_in_all(case.policy.covers, award.covers, days)
  is_paid_monthly = award.continues
    and days.last_day.is_after(award.covers.last_day)
    and case.policy.covers.last_day.is_after(award.covers.last_day)

  benefit.lump_sum_offset.units * award.covers.days_shared_with(days) <= portion.units * shared
    and (shared > 0 or benefit.lump_sum_offset == 0)
    and (is_paid_monthly or benefit.monthly_award_offset == 0)
}

internal fn for_month(case: Case, month: YearMonth, portion: Amount) -> Benefit {
  claim if succeeds { follows_policy(result, case, month, portion) }
  claim if succeeds { subtracts_only_same_days(result, case, month, portion) }

  // The lump sum never raises a benefit, or lowers it by more than the month's portion.
  claim if succeeds { 0 <= result.due_without_lump_sum - result.due <= portion }

  policy = case.policy
  days = Period.of_month(month)
  covered = policy.covers.overlap(days) else return Benefit {}

  full = money.nearest_share(policy.monthly_benefit, covered.days(), days.days())
  income_offset = offset_for_other_income(case, days)
  monthly_award_offset = offset_for_monthly_award(case, month)
  lump_sum_offset = offset_for_portion(case, month, portion)
  due_without_lump_sum = policy.reduce(policy.reduce(full, income_offset), monthly_award_offset)

  Benefit {
    full,
    income_offset,
    monthly_award_offset,
    lump_sum_offset,
    due_without_lump_sum,
    due: policy.reduce(due_without_lump_sum, lump_sum_offset),
  }
}

fn offset_for_other_income(case: Case, days: Period) -> Amount {
  claim if succeeds {
    result.units == case.other_income.sum(income => case.policy.offset(income, days).units)
  }

  var sum: Amount = 0
  for income in case.other_income { sum = money.total([sum, case.policy.offset(income, days)]) }
  sum
}

fn offset_for_portion(case: Case, month: YearMonth, portion: Amount) -> Amount {
  covers = case.award.covers.overlap(Period.of_month(month)) else return 0
  case.policy.offset(Income { kind: case.award.kind, covers, amount: portion }, covers)
}

fn offset_for_monthly_award(case: Case, month: YearMonth) -> Amount {
  covers = Period.of_month(month)
  days = case.award.days_paid_monthly(covers) else return 0
  amount = case.award.rate(case.policy, month).countable
  case.policy.offset(Income { kind: case.award.kind, covers, amount }, days)
}
