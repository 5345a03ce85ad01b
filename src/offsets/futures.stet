// The benefit for the months after a statement.

must only panic explicitly

import time { YearMonth }
import ./cases { Case }
import ./money { Amount }

// The benefit for each whole month, from `from` until it next changes or the policy ends.
pub data FutureBenefit {
  from: YearMonth,
  award_offset: Amount,
  income_offset: Amount,
  monthly: Amount,
}

pub spec fn follows_policy(step: FutureBenefit, case: Case) -> Bool {
  policy = case.policy
  step.monthly
      == max(policy.monthly_benefit - step.award_offset - step.income_offset, policy.minimum)
    and (step.award_offset == 0 or (case.award.continues and policy.subtracts.has(case.award.kind)))
    and step.income_offset.units == case.expected_income.sum(
      income => policy.monthly_offset(income.kind, income.monthly).units
    )
}

// Lists the next benefit, and each change that the award's known increases will make to it.
internal fn after(case: Case, last_month: YearMonth) -> List<FutureBenefit> {
  claim if succeeds {
    every step in result { follows_policy(step, case) }
  }

  covers = case.policy.covers
  next = last_month.plus_months(1) else return []
  first = if next < covers.first_day.year_month() { covers.first_day.year_month() } else { next }
  changes = case.award.increases.map(increase => increase.from).filter(month => month > first)

  var steps = List<FutureBenefit>()
  for from in [first] + changes.sorted() {
    if from > covers.last_day.year_month() { break }
    step = benefit_from(case, from)
    if steps.last()?.monthly != step.monthly { steps.push(step) }
  }

  steps
}

fn benefit_from(case: Case, from: YearMonth) -> FutureBenefit {
  claim if succeeds { follows_policy(result, case) }

  policy = case.policy
  award = case.award
  award_rate: Amount = if award.continues { award.rate(policy, from).countable } else { 0 }
  award_offset = policy.monthly_offset(award.kind, award_rate)
  income_offset = money.total(
    case.expected_income.map(income => policy.monthly_offset(income.kind, income.monthly))
  )
  monthly = policy.reduce(policy.reduce(policy.monthly_benefit, award_offset), income_offset)
  FutureBenefit { from, award_offset, income_offset, monthly }
}
