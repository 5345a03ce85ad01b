// The benefit for the months after a statement.

must only panic explicitly

import time { YearMonth }
import ./cases { Case }
import ./money { Amount }
import ./periods { Period }
import ./policies { IncomeKind }
import ./refusals { Refusal }

// The benefit for each month, from `from` until it next changes or the policy ends.
pub data FutureBenefit {
  from: YearMonth,
  award_offset: Amount,
  income_offset: Amount,
  monthly: Amount,
}

pub spec fn follows_policy(step: FutureBenefit, case: Case) -> Bool {
  policy = case.policy
  step.monthly.units == cents_due(case, step.from)
    and step.award_offset.units == award_share(case, step.from)
    and (step.award_offset == 0 or (case.award.continues and policy.subtracts.has(case.award.kind)))
    and step.income_offset.units == income_share(case, step.from)
}

// The listed share of a whole month's cents, for those of its days that the policy covers.
pub spec fn covered_share(case: Case, kind: IncomeKind, cents: Int, month: YearMonth) -> Int {
  days = Period.of_month(month)
  case.policy.listed_share(kind, cents, case.policy.covers.days_shared_with(days), days.days())
}

// That share of what the award pays, without its exempt increases.
pub spec fn award_share(case: Case, month: YearMonth) -> Int {
  countable = case.award.countable_cents(case.policy, month)
  if case.award.continues { covered_share(case, case.award.kind, countable, month) } else { 0 }
}

pub spec fn income_share(case: Case, month: YearMonth) -> Int {
  case.expected_income.sum(income => covered_share(case, income.kind, income.monthly.units, month))
}

// The benefit for the days that the policy covers in any month of the future.
pub spec fn cents_due(case: Case, month: YearMonth) -> Int {
  opaque

  claim result >= case.policy.minimum.units

  policy = case.policy
  days = Period.of_month(month)
  covered = policy.covers.days_shared_with(days)
  full = money.prorated(policy.monthly_benefit.units, covered, days.days())
  max(full - award_share(case, month) - income_share(case, month), policy.minimum.units)
}

// Whether the month is after the statement's last, and the policy covers a day of it.
pub spec fn is_ahead(case: Case, last_month: YearMonth, month: YearMonth) -> Bool {
  covers = case.policy.covers
  month > last_month and covers.first_day.year_month() <= month <= covers.last_day.year_month()
}

// The steps are in order, each begins in a month that's ahead, and each changes the benefit.
pub spec fn lists_only_changes(steps: [FutureBenefit], case: Case, last_month: YearMonth) -> Bool {
  (every step in steps { is_ahead(case, last_month, step.from) }) and every i in 1..steps.size {
    steps[i - 1].from < steps[i].from and steps[i - 1].monthly != steps[i].monthly
  }
}

// The benefit that a reader of the steps would expect for a month.
pub spec fn listed_for(steps: [FutureBenefit], month: YearMonth) -> Amount? {
  step = try steps.last()
  if step.from <= month { step.monthly } else { listed_for(steps[..steps.size - 1], month) }
}

// The steps give the right benefit for this month.
pub spec fn is_right_for(steps: [FutureBenefit], case: Case, month: YearMonth) -> Bool {
  listed_for(steps, month) is some(monthly) and monthly.units == cents_due(case, month)
}

// Lists the next benefit, and each change that an increase or a part month will make to it.
internal fn after(case: Case, last_month: YearMonth) -> List<FutureBenefit> {
  claim if fails { fails Refusal.too_large }
  claim if case.award.rates_fit()
      and case.expected_income.sum(income => income.monthly.units) <= Int.max_value() {
    succeeds
  }

  claim if succeeds {
    every step in result { follows_policy(step, case) }
  }

  claim if succeeds { lists_only_changes(result, case, last_month) }

  // No month is left out, and no change is missed.
  claim if succeeds {
    every month: YearMonth {
      if is_ahead(case, last_month, month) { is_right_for(result, case, month) }
    }
  }

  covers = case.policy.covers
  next = last_month.plus_months(1) else return []
  first = if next < covers.first_day.year_month() { covers.first_day.year_month() } else { next }
  last = covers.last_day.year_month()

  // The policy may cover only part of the first month, or of the last.
  second = first.plus_months(1) else first
  changes = case.award.increases.map(increase => increase.from) + [second, last]
  starts = [first] + changes.filter(month => month > first).sorted()

  // The starts are in order and include each later change, so none falls between two of them.
  prove every i in 0..starts.size {
    every j in i..starts.size { starts[i] <= starts[j] }
  }

  prove every increase in case.award.increases {
    increase.from <= first or starts.has(increase.from)
  }

  prove starts.has(second)
  prove last <= first or starts.has(last)

  var steps = List<FutureBenefit>()
  for at, from in starts {
    invariant lists_only_changes(steps, case, last_month)
    invariant if steps.last() is some(latest) {
      at > 0
        and latest.from <= starts[at - 1]
        and latest.monthly.units == cents_due(case, starts[at - 1])
    } else {
      at == 0
    }

    // The steps so far are right for every month before the next start.
    invariant every month: YearMonth {
      if first <= month <= last and (at == starts.size or month < starts[at]) {
        is_right_for(steps, case, month)
      }
    }

    if from > last { break }
    step = benefit_from(case, from)
    spec before = steps
    if steps.last()?.monthly != step.monthly { steps.push(step) }

    // Earlier months keep their benefit, and later ones get this one, which lasts to the next
    // start.
    prove every month: YearMonth {
      if month < from { listed_for(steps, month) == listed_for(before, month) }
    }

    prove every month: YearMonth {
      if from < month <= last and (at + 1 == starts.size or month < starts[at + 1]) {
        cents_due(case, month) == cents_due(case, from)
      }
    } by {
      only_an_increase_changes_it(case, from, month)
    }
  }

  steps
}

proof fn only_an_increase_changes_it(case: Case, from: YearMonth, month: YearMonth) {
  require case.policy.covers.first_day.year_month() < from < month
  require month < case.policy.covers.last_day.year_month()
  require every increase in case.award.increases {
    (increase.from <= from) == (increase.from <= month)
  }

  claim cents_due(case, month) == cents_due(case, from)

  // Both are whole months, so only the award's rate could differ.
  whole_month_is_not_prorated(case, from)
  whole_month_is_not_prorated(case, month)
}

// Between the policy's first month and its last, a month's length makes no difference.
proof fn whole_month_is_not_prorated(case: Case, month: YearMonth) {
  spec policy = case.policy
  spec countable = case.award.countable_cents(policy, month)
  spec for_award = if case.award.continues {
    policy.listed_share(case.award.kind, countable, 1, 1)
  } else {
    0
  }

  spec for_income =
    case.expected_income.sum(income => policy.listed_share(income.kind, income.monthly.units, 1, 1))

  require policy.covers.first_day.year_month() < month < policy.covers.last_day.year_month()

  claim cents_due(case, month)
    == max(policy.monthly_benefit.units - for_award - for_income, policy.minimum.units)

  days = Period.of_month(month)
  prove policy.covers.days_shared_with(days) == days.days()
  prove money.prorated(policy.monthly_benefit.units, days.days(), days.days())
    == policy.monthly_benefit.units
  prove award_share(case, month) == for_award
  prove every income in case.expected_income {
    covered_share(case, income.kind, income.monthly.units, month)
      == policy.listed_share(income.kind, income.monthly.units, 1, 1)
  }
}

fn benefit_from(case: Case, from: YearMonth) -> FutureBenefit {
  claim if fails { fails Refusal.too_large }
  claim if case.award.rates_fit()
      and case.expected_income.sum(income => income.monthly.units) <= Int.max_value() {
    succeeds
  }

  claim if succeeds { follows_policy(result, case) }
  claim if succeeds {
    result.from == from and result.monthly.units == cents_due(case, from)
  }

  policy = case.policy
  award = case.award
  award_rate: Amount = if award.continues { award.rate(policy, from).countable } else { 0 }
  award_offset = policy.monthly_offset(award.kind, award_rate, from)
  income_offset = offset_for_expected_income(case, from)

  days = Period.of_month(from)
  full =
    money.nearest_share(policy.monthly_benefit, policy.covers.days_shared_with(days), days.days())
  monthly = policy.reduce(policy.reduce(full, award_offset), income_offset)
  FutureBenefit { from, award_offset, income_offset, monthly }
}

fn offset_for_expected_income(case: Case, month: YearMonth) -> Amount {
  claim if fails {
    fails Refusal.too_large
      and case.expected_income.sum(income => income.monthly.units) > Int.max_value()
  }

  claim if succeeds { result.units == income_share(case, month) }

  var sum: Amount = 0
  for at, income in case.expected_income {
    invariant sum.units <= case.expected_income[..at].sum(done => done.monthly.units)
    invariant sum.units == case.expected_income[..at].sum(
      done => covered_share(case, done.kind, done.monthly.units, month)
    )

    sum = money.total([sum, case.policy.monthly_offset(income.kind, income.monthly, month)])
  }

  sum
}
