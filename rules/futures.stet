// The benefit for the months after the last paid one.

must only panic explicitly

import time { YearMonth }
import ./benefits
import ./cases { Case }
import ./changes
import ./incomes
import ./money { Amount }
import ./periods { Period }
import ./portions { LaterPortion, portion_for }
import ./refusals { Refusal }

// The benefit and offsets for each month, from `from` until one of them changes or the policy ends.
pub data FutureBenefit {
  from: YearMonth,
  award_offset: Amount,  // for what the award pays after the lump sum's last day

  // For each month's later portion. The default lets a statement open that was saved before there
  // were later portions.
  lump_sum_offset: Amount = 0,
  income_offset: Amount,  // for `other_income` and `expected_income`
  monthly: Amount,
}

// Nobody loses benefit over monthly payments that they don't get or the policy doesn't list, over
// the same day twice, or by more than the month's portion. This is about the step's first month.
pub spec fn subtracts_no_more_than_paid(
  step: FutureBenefit,
  case: Case,
  later: [LaterPortion],
) -> Bool {
  (step.award_offset == 0 or (case.award.continues and case.policy.subtracts.has(case.award.kind)))
    and benefits.charges_no_day_twice(step.award_offset, case, step.from)
    and step.lump_sum_offset <= portion_for(later, step.from)
}

// The benefit for the days that the policy covers in a month of the future, with all its cents.
pub spec fn cents_before_rounding(case: Case, portion: Amount, month: YearMonth) -> Int {
  opaque

  claim result >= case.policy.minimum.units

  policy = case.policy
  days = Period.of_month(month)
  covered = policy.covers.days_shared_with(days)
  full = money.prorated(policy.monthly_benefit.units, covered, days.days())
  for_award = benefits.monthly_award_offset_cents(case, month)
    + benefits.lump_sum_offset_cents(case, month, portion)
  max(full - for_award - incomes.total_offset(case, :future, month), policy.minimum.units)
}

// Whether the month is after the last paid one, and the policy covers a day of it.
pub spec fn is_ahead(case: Case, last_paid: YearMonth, month: YearMonth) -> Bool {
  covers = case.policy.covers
  month > last_paid and covers.first_day.year_month() <= month <= covers.last_day.year_month()
}

pub spec fn is_change(earlier: FutureBenefit, step: FutureBenefit) -> Bool {
  earlier.monthly != step.monthly
    or earlier.award_offset != step.award_offset
    or earlier.lump_sum_offset != step.lump_sum_offset
    or earlier.income_offset != step.income_offset
}

// The steps are in order, each begins in a month that's ahead, and each changes the benefit or an
// offset.
pub spec fn lists_only_changes(steps: [FutureBenefit], case: Case, last_paid: YearMonth) -> Bool {
  (every step in steps { is_ahead(case, last_paid, step.from) }) and every i in 1..steps.size {
    steps[i - 1].from < steps[i].from and is_change(steps[i - 1], steps[i])
  }
}

// The step that a reader would take for a month.
pub spec fn step_for(steps: [FutureBenefit], month: YearMonth) -> FutureBenefit? {
  step = try steps.last()
  if step.from <= month { step } else { step_for(steps[..steps.size - 1], month) }
}

// The benefit that the steps promise for a month.
pub spec fn promised_for(steps: [FutureBenefit], month: YearMonth) -> Amount? {
  step_for(steps, month)?.monthly
}

pub spec fn is_in_order(steps: [FutureBenefit]) -> Bool {
  every i in 1..steps.size { steps[i - 1].from < steps[i].from }
}

// The step's benefit and each of its offsets are those of this month.
pub spec fn is_true_of(step: FutureBenefit, case: Case, portion: Amount, month: YearMonth) -> Bool {
  step.monthly.units == case.policy.rounded(cents_before_rounding(case, portion, month))
    and step.award_offset.units == benefits.monthly_award_offset_cents(case, month)
    and step.lump_sum_offset.units == benefits.lump_sum_offset_cents(case, month, portion)
    and step.income_offset.units == incomes.total_offset(case, :future, month)
}

// The steps give the right benefit and offsets for this month.
pub spec fn is_right_for(
  steps: [FutureBenefit],
  case: Case,
  later: [LaterPortion],
  month: YearMonth,
) -> Bool {
  step_for(steps, month) is some(step) and is_true_of(step, case, portion_for(later, month), month)
}

// Lists the next benefit, and each change to it or to its offsets.
internal fn after(case: Case, last_paid: YearMonth, later: [LaterPortion]) -> List<FutureBenefit> {
  proved require portions.lists_later_months(later, case, last_paid)
  claim if fails { fails Refusal.too_large }
  claim if case.award.rates_fit() and incomes.fit(case, :future) { succeeds }

  claim if succeeds {
    every step in result {
      step.monthly >= case.policy.minimum and subtracts_no_more_than_paid(step, case, later)
    }
  }

  claim if succeeds { lists_only_changes(result, case, last_paid) }

  // No month is left out, and no change is missed.
  claim if succeeds {
    every month: YearMonth {
      if is_ahead(case, last_paid, month) { is_right_for(result, case, later, month) }
    }
  }

  starts = changes.possible_after(case, last_paid)
  var steps = List<FutureBenefit>()
  for at, from in starts {
    invariant if steps.last() is some(latest) {
      at > 0
        and latest.from <= starts[at - 1]
        and is_true_of(latest, case, portion_for(later, starts[at - 1]), starts[at - 1])
    } else {
      at == 0
    }

    // The steps so far are right for every month before the next start.
    invariant every month: YearMonth {
      if is_ahead(case, last_paid, month) and (at == starts.size or month < starts[at]) {
        is_right_for(steps, case, later, month)
      }
    }

    step = work_out_step(case, later, from)
    spec before = steps
    is_unchanged = steps.last() is some(latest) and FutureBenefit { ..latest, from } == step
    if not is_unchanged { steps.push(step) }

    // Earlier months keep their step, and later ones get this one, which lasts to the next start.
    prove every month: YearMonth {
      if month < from { step_for(steps, month) == step_for(before, month) }
    }

    prove every month: YearMonth {
      if changes.is_quiet(case, from, month) {
        is_true_of(step, case, portion_for(later, month), month)
      }
    } by {
      changes.step_lasts_while_quiet(step, case, last_paid, later, month)
    }
  }

  steps
}

// Returns the benefit and offsets of this month, as a step that begins there.
fn work_out_step(case: Case, later: [LaterPortion], from: YearMonth) -> FutureBenefit {
  proved require case.policy.covers_month(from)
  proved require every i, entry in later { later[0].month.months_until(entry.month) == i }
  claim if fails { fails Refusal.too_large }
  claim if case.award.rates_fit() and incomes.fit(case, :future) { succeeds }

  claim if succeeds {
    result.from == from
      and is_true_of(result, case, portion_for(later, from), from)
      and subtracts_no_more_than_paid(result, case, later)
  }

  row = benefits.for_month(case, :future, from, portions.look_up(later, from))
  FutureBenefit {
    from,
    award_offset: row.monthly_award_offset,
    lump_sum_offset: row.lump_sum_offset,
    income_offset: row.income_offset,
    monthly: row.due,
  }
}

// Returns the benefit that the steps promise for a month of the future.
internal fn look_up_benefit(steps: [FutureBenefit], month: YearMonth) -> Amount {
  proved require is_in_order(steps), steps.size > 0, steps[0].from <= month
  claim promised_for(steps, month) == result
  claim any step in steps { step.monthly == result }

  at = steps.partition_point(step => step.from <= month) - 1
  proof step_lasts_until_the_next(steps, at, month)
  steps[at].monthly
}

proof fn step_lasts_until_the_next(steps: [FutureBenefit], at: Int, month: YearMonth) {
  require is_in_order(steps), 0 <= at < steps.size, steps[at].from <= month
  require at + 1 == steps.size or month < steps[at + 1].from
  claim step_for(steps, month) == steps[at]
  claim at + 1 == steps.size or month < steps[steps.size - 1].from

  if at + 1 < steps.size {
    step_lasts_until_the_next(steps[..steps.size - 1], at, month)
  }
}
