// The benefit that's due for one month.

must only panic explicitly

import time { YearMonth }
import ./cases { Case }
import ./incomes { Timing }
import ./money { Amount }
import ./periods { Period }
import ./policies { Policy }
import ./refusals { Refusal }

pub data Benefit {
  full: Amount = 0,                  // for the days that the policy covers, with nothing subtracted
  income_offset: Amount = 0,         // for earnings and other income
  monthly_award_offset: Amount = 0,  // for what the award paid after the lump sum's last day
  lump_sum_offset: Amount = 0,       // for this month's portion of the lump sum
  due_without_lump_sum: Amount = 0,
  due: Amount = 0,
}

// The benefit that the lump sum took away.
pub spec fn Benefit.cents_lost_to_lump_sum(self) -> Int { @due_without_lump_sum.units - @due.units }

// The rules for a month's benefit, where `portion` is the month's portion of the lump sum.
pub spec fn follows_policy(
  benefit: Benefit,
  case: Case,
  timing: Timing,
  month: YearMonth,
  portion: Amount,
) -> Bool {
  policy = case.policy
  days = Period.of_month(month)
  offsets = benefit.income_offset + benefit.monthly_award_offset + benefit.lump_sum_offset
  if not policy.covers_month(month) { return benefit == Benefit {} }

  benefit.due.units == policy.rounded(max(benefit.full - offsets, policy.minimum).units)
    and benefit.due_without_lump_sum.units == policy.rounded(
      max(benefit.full - benefit.income_offset - benefit.monthly_award_offset, policy.minimum).units
    )
    and benefit.full.units == money.prorated(
      policy.monthly_benefit.units,
      policy.covers.days_shared_with(days),
      days.days(),
    )
    and benefit.monthly_award_offset.units == monthly_award_offset_cents(case, month)
    and benefit.lump_sum_offset.units == lump_sum_offset_cents(case, month, portion)
    and benefit.income_offset.units == incomes.total_offset(case, timing, month)
    and if not policy.subtracts.has(case.award.kind) {
      benefit.lump_sum_offset == 0 and benefit.monthly_award_offset == 0
    }
    and benefit.lump_sum_offset <= portion
}

// Both of a covered month's benefits are fair beside what they'd be with no rounding.
pub spec fn is_fairly_rounded(benefit: Benefit, policy: Policy) -> Bool {
  left = benefit.full.units - benefit.income_offset.units - benefit.monthly_award_offset.units
  least = policy.minimum.units
  policy.is_fair_rounding(benefit.due_without_lump_sum, max(left, least))
    and policy.is_fair_rounding(benefit.due, max(left - benefit.lump_sum_offset.units, least))
}

// The offset for the award's monthly amount, without its exempt increases, for the days after the
// lump sum that the policy covers.
pub spec fn monthly_award_offset_cents(case: Case, month: YearMonth) -> Int {
  countable = case.award.countable_cents(case.policy, month)
  days = Period.of_month(month)
  case.award.offset_on(case.policy, countable, later_days(case, days), days.days())
}

// The offset for a month's portion of the lump sum, for those of its days that the policy covers.
pub spec fn lump_sum_offset_cents(case: Case, month: YearMonth, portion: Amount) -> Int {
  award = case.award
  days = Period.of_month(month)
  shared = periods.days_in_all(case.policy.covers, award.covers, days)
  award.offset_on(case.policy, portion.units, shared, award.covers.days_shared_with(days))
}

// How many of the days both the policy and the award's monthly payments cover.
pub spec fn later_days(case: Case, days: Period) -> Int {
  covers = case.policy.covers
  first = max(covers.first_day.day_number(), days.first_day.day_number())
  last = min(covers.last_day.day_number(), days.last_day.day_number())
  after_lump_sum = case.award.covers.last_day.day_number() + 1
  if case.award.continues { max(last - max(first, after_lump_sum) + 1, 0) } else { 0 }
}

// Of the award, no more is subtracted than its share for days that the policy covers too.
pub spec fn subtracts_only_same_days(
  benefit: Benefit,
  case: Case,
  month: YearMonth,
  portion: Amount,
) -> Bool {
  award = case.award
  days = Period.of_month(month)
  shared = periods.days_in_all(case.policy.covers, award.covers, days)
  is_paid_monthly = award.continues
    and days.last_day.is_after(award.covers.last_day)
    and case.policy.covers.last_day.is_after(award.covers.last_day)

  benefit.lump_sum_offset.units * award.covers.days_shared_with(days) <= portion.units * shared
    and (shared > 0 or benefit.lump_sum_offset == 0)
    and (is_paid_monthly or benefit.monthly_award_offset == 0)
    and charges_no_day_twice(benefit.monthly_award_offset, case, month)
}

// The monthly payments are subtracted for no day of the lump sum's, and with no exempt increase.
pub spec fn charges_no_day_twice(offset: Amount, case: Case, month: YearMonth) -> Bool {
  opaque
  days = Period.of_month(month)
  covered = case.policy.covers.days_shared_with(days)
  in_lump_sum = periods.days_in_all(case.policy.covers, case.award.covers, days)
  offset.units * days.days()
    <= case.award.countable_cents(case.policy, month) * (covered - in_lump_sum)
}

proof fn monthly_award_offset_is_for_later_days(offset: Amount, case: Case, month: YearMonth) {
  require offset.units == monthly_award_offset_cents(case, month)
  claim charges_no_day_twice(offset, case, month)

  days = Period.of_month(month)
  covered = case.policy.covers.days_shared_with(days)
  in_lump_sum = periods.days_in_all(case.policy.covers, case.award.covers, days)
  prove later_days(case, days) <= covered - in_lump_sum
}

// Works out the benefit for a month, whose portion of the lump sum is `portion`.
internal fn for_month(case: Case, timing: Timing, month: YearMonth, portion: Amount) -> Benefit {
  claim if fails { fails Refusal.too_large }
  claim if case.award.rates_fit() and incomes.fit(case, timing) { succeeds }

  // No month is due more than the policy's full benefit.
  claim if succeeds { result.due <= case.policy.monthly_benefit }
  claim if succeeds { follows_policy(result, case, timing, month, portion) }
  claim if succeeds { subtracts_only_same_days(result, case, month, portion) }

  // The lump sum never raises a benefit, or lowers it by more than the month's portion and what
  // rounding drops.
  claim if succeeds {
    lost = result.cents_lost_to_lump_sum()
    0 <= lost <= portion.units + if case.policy.whole_dollars { 99 } else { 0 }
  }

  policy = case.policy
  days = Period.of_month(month)
  if policy.covers.overlap(days) is none { return Benefit {} }

  full = policy.full_benefit(month)
  income_offset = incomes.offset(case, timing, month)
  monthly_award_offset = offset_for_monthly_award(case, month)
  proof monthly_award_offset_is_for_later_days(monthly_award_offset, case, month)
  lump_sum_offset = offset_for_portion(case, month, portion)

  Benefit {
    full,
    income_offset,
    monthly_award_offset,
    lump_sum_offset,
    due_without_lump_sum: policy.due(full, [income_offset, monthly_award_offset]),
    due: policy.due(full, [income_offset, monthly_award_offset, lump_sum_offset]),
  }
}

fn offset_for_portion(case: Case, month: YearMonth, portion: Amount) -> Amount {
  claim result.units == lump_sum_offset_cents(case, month, portion)

  days = case.award.covers.overlap(Period.of_month(month)) else return 0
  case.award.offset(case.policy, portion, days, days)
}

fn offset_for_monthly_award(case: Case, month: YearMonth) -> Amount {
  claim if succeeds { result.units == monthly_award_offset_cents(case, month) }

  whole = Period.of_month(month)
  days = case.award.days_paid_monthly(whole) else return 0
  amount = case.award.rate(case.policy, month).countable
  case.award.offset(case.policy, amount, whole, days)
}
