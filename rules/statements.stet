// `recalculate` turns a case into a statement, and has the library's main claims.

must only panic explicitly

import json { Json }
import time { YearMonth }
import ./benefits { Benefit }
import ./cases { Case }
import ./futures { FutureBenefit }
import ./money { Amount, Money }
import ./periods { Period }
import ./refusals { Refusal }

pub data Statement {
  lump_sum: Amount,
  legal_fees: Amount,
  exempt_increases: Amount,
  spread: Amount,  // the rest of the lump sum, which the months' portions add up to
  months: List<Month>,
  settlement: Settlement,
  future: List<FutureBenefit>,  // in order, and empty if the policy has ended
}

pub Statement is Json

pub data Month { month: YearMonth, portion: Amount, benefit: Benefit, paid: Amount }

pub data Settlement {
  paid: Amount,
  due: Amount,
  repay: Amount,                // all that the claimant owes the insurer
  repay_from_lump_sum: Amount,  // the part of `repay` that the lump sum caused
  owed_to_claimant: Amount,     // if the insurer paid too little, even after the offsets
  keep: Amount,                 // the lump sum, less the legal fees and `repay_from_lump_sum`
}

pub fn recalculate(case: Case) -> Statement uses nothing {
  spec its_months = case.months()
  spec last_month = its_months[its_months.size - 1]

  // A case is only refused for the reason that's given, so any other gets its statement.
  claim if fails refusal { is_justified(refusal, case, its_months) }
  claim never panics
  claim terminates

  // There's a row for each month from the first payment or day of the lump sum to the last.
  claim if succeeds {
    result.months.map(row => row.month) == its_months and case.runs_through(its_months)
  }

  // Nobody is credited or charged for a month that isn't paid yet, since only rows are settled.
  claim if succeeds {
    every row in result.months { not case.is_not_paid_yet(row.month) }
  }

  // Nobody is credited with arrears just because a payment wasn't listed.
  claim if succeeds {
    case.payments.size > 0 and every month: YearMonth { not case.leaves_out(month) }
  }

  // No month that the policy covers is due less than the minimum.
  claim if succeeds {
    every row in result.months {
      if case.policy.covers.days_shared_with(Period.of_month(row.month)) > 0 {
        row.benefit.due >= case.policy.minimum
      }
    }
  }

  claim if succeeds {
    every step in result.future { step.monthly >= case.policy.minimum }
  }

  // Only income of a listed kind, covering the same days, is subtracted.
  claim if succeeds {
    every row in result.months {
      benefits.follows_policy(row.benefit, case, row.month, row.portion)
        and benefits.subtracts_only_same_days(row.benefit, case, row.month, row.portion)
    }
  }

  claim if succeeds {
    every step in result.future { futures.follows_policy(step, case) }
  }

  // The future gives the right benefit for each month that's left of the policy.
  claim if succeeds { futures.lists_only_changes(result.future, case, last_month) }
  claim if succeeds {
    every month: YearMonth {
      if futures.is_ahead(case, last_month, month) {
        futures.is_right_for(result.future, case, month)
      }
    }
  }

  // The exempt increases come out at their face value, and the rest is spread in proportion to what
  // the award pays for each month.
  claim if succeeds {
    result.exempt_increases.units == case.award.total_exemption(case.policy, its_months)
  }

  claim if succeeds {
    every row in result.months {
      case.award.is_fair_portion(case.policy, its_months, row.month, row.portion)
    }
  }

  // A month that the lump sum doesn't cover has no portion of it.
  claim if succeeds {
    every row in result.months {
      if case.award.covers.days_shared_with(Period.of_month(row.month)) == 0 { row.portion == 0 }
    }
  }

  // The monthly portions and the excluded amounts add up to the lump sum.
  claim if succeeds {
    result.lump_sum == case.award.lump_sum
      and result.legal_fees == case.award.legal_fees
      and result.months.sum(row => row.portion.units)
          + result.legal_fees.units
          + result.exempt_increases.units
        == result.lump_sum.units
  }

  claim if succeeds {
    result.spread.units == result.months.sum(row => row.portion.units)
  }

  // Each payment is in its own month's row, and none is lost or counted twice.
  claim if succeeds {
    every row in result.months { row.paid.units == case.cents_paid_for(row.month) }
  }

  claim if succeeds {
    result.months.sum(row => row.paid.units) == case.payments.sum(payment => payment.amount.units)
  }

  claim if succeeds { is_settled(result.settlement, result.months) }

  // All of the lump sum goes to the lawyer, the insurer or the claimant, who keeps the increases.
  claim if succeeds {
    result.legal_fees + result.settlement.repay_from_lump_sum + result.settlement.keep
        == result.lump_sum
      and result.settlement.keep >= result.exempt_increases
  }

  case.check_payments()
  calendar = case.months()
  spread = case.award.spread(case.policy, calendar)
  paid = case.paid_by_month(calendar[0], calendar.size)

  var months = List<Month>()
  for at, month in calendar {
    portion = spread.portions[at]
    benefit = benefits.for_month(case, month, portion)
    months.push(Month { month, portion, benefit, paid: paid[at] })
  }

  // The settlement's totals are bounded by the case's own, so it only fails if those don't fit.
  proof sum_bounds(months, row => row.benefit.due.units, 0, case.policy.monthly_benefit.units)
  prove months.sum(row => row.paid.units) == case.payments.sum(payment => payment.amount.units)
  prove months.size == its_months.size

  Statement {
    lump_sum: case.award.lump_sum,
    legal_fees: case.award.legal_fees,
    exempt_increases: spread.exempt_increases,
    spread: money.total(spread.portions),
    settlement: settle(months, case.award.lump_sum - case.award.legal_fees),
    months,
    future: futures.after(case, calendar[calendar.size - 1]),
  }
}

pub spec fn is_justified(refusal: Refusal, case: Case, months: [YearMonth]) -> Bool {
  match refusal {
    :no_payments => case.payments.is_empty()
    :missing_payment(month) => case.first_leaves_out(month)
    :too_large => not case.totals_fit(months)
    :too_much_excluded => case.award.excludes_too_much(case.policy, months)
    :award_pays_nothing => case.award.total_weight(case.policy, months) == 0
  }
}

// Afterward the claimant has had just what was due, and money has only gone one way.
pub spec fn is_settled(settlement: Settlement, months: [Month]) -> Bool {
  taken_away = months.sum(row => row.benefit.due_without_lump_sum.units - row.benefit.due.units)
  settlement.paid.units == months.sum(row => row.paid.units)
    and settlement.due.units == months.sum(row => row.benefit.due.units)
    and settlement.paid - settlement.repay + settlement.owed_to_claimant == settlement.due
    and (settlement.repay == 0 or settlement.owed_to_claimant == 0)
    and settlement.repay <= settlement.paid
    and settlement.repay_from_lump_sum.units == min(settlement.repay.units, taken_away)
}

fn Month.lost_to_lump_sum(self) -> Money { @benefit.due_without_lump_sum - @benefit.due }

// `received` is the lump sum less the legal fees.
fn settle(months: [Month], received: Amount) -> Settlement {
  proved require every row in months { 0 <= row.lost_to_lump_sum() <= row.portion }
  proved require months.sum(row => row.portion.units) <= received.units
  claim if fails {
    fails Refusal.too_large
      and max(months.sum(row => row.paid.units), months.sum(row => row.benefit.due.units))
        > Int.max_value()
  }

  claim if succeeds { is_settled(result, months) }
  claim if succeeds { result.repay_from_lump_sum + result.keep == received }
  claim if succeeds {
    result.repay_from_lump_sum.units <= months.sum(row => row.portion.units)
  }

  proof sum_le(months, row => row.lost_to_lump_sum().units, row => row.portion.units)
  paid = money.total(months.map(row => row.paid))
  due = money.total(months.map(row => row.benefit.due))
  lost = money.total(months.map(row => Amount(row.lost_to_lump_sum())))
  repay = max(paid - due, 0)
  repay_from_lump_sum = min(repay, lost)

  Settlement {
    paid,
    due,
    repay,
    repay_from_lump_sum,
    owed_to_claimant: max(due - paid, 0),
    keep: received - repay_from_lump_sum,
  }
}
