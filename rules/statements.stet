// `recalculate` turns a case into a statement, and has the library's main claims.

must only panic explicitly

import json { Json }
import time { YearMonth }
import ./benefits
import ./cases { Case }
import ./futures { FutureBenefit }
import ./money { Amount }
import ./portions { LaterPortion }
import ./recoveries { Recovery }
import ./refusals { Refusal }
import ./rows { Month }
import ./settlements { Settlement }

pub data Statement {
  lump_sum: Amount,

  // What the award's monthly amounts come to for the lump sum's days. It's 0 only in a statement
  // that was saved without it.
  monthly_total: Amount = 0,
  legal_fees: Amount,
  exempt_increases: Amount,
  spread: Amount,       // the rest of the lump sum, which all the portions add up to
  months: List<Month>,  // through the last paid one

  // For the lump sum's months after that, in order. The default lets a statement open that was
  // saved before there were any.
  later_portions: List<LaterPortion> = [],
  settlement: Settlement,
  future: List<FutureBenefit>,  // in order, and empty if the policy has ended
  recovery: Recovery? = none,   // only if the case has a repayment or withholding
}

pub Statement is Json

pub fn recalculate(case: Case) -> Statement uses nothing {
  // A case is only refused for the reason that's given, so any other gets its statement.
  claim if fails refusal { is_justified(refusal, case) }
  claim never panics
  claim terminates

  // There's a row for each month from the first payment or day of the lump sum to the last paid
  // month. Each later month of the lump sum has a later portion instead, so none has both.
  claim case.runs_through(case.calendar())
  claim if succeeds {
    result.months.size == case.calendar()[0].months_until(case.last_paid()) + 1
      and every at, row in result.months { case.calendar()[0].months_until(row.month) == at }
  }

  claim if succeeds {
    portions.lists_later_months(result.later_portions, case, case.last_paid())
  }

  // Nobody is credited or charged for a month that isn't paid yet, since only rows are settled.
  claim if succeeds {
    every row in result.months { not case.is_not_paid_yet(row.month) }
  }

  // Nobody is credited with arrears just because a payment wasn't listed.
  claim if succeeds {
    case.payments.size > 0 and every month: YearMonth { not case.leaves_out(month) }
  }

  // No month that the policy covers is due less than the minimum.
  claim if succeeds {
    every row in result.months {
      if case.policy.covers_month(row.month) { row.benefit.due >= case.policy.minimum }
    }
  }

  claim if succeeds {
    every step in result.future { step.monthly >= case.policy.minimum }
  }

  // Only income of a listed kind, covering the same days, is subtracted.
  claim if succeeds {
    every row in result.months {
      benefits.follows_policy(row.benefit, case, :paid, row.month, row.portion)
        and benefits.subtracts_only_same_days(row.benefit, case, row.month, row.portion)
    }
  }

  claim if succeeds {
    every step in result.future {
      futures.subtracts_no_more_than_paid(step, case, result.later_portions)
    }
  }

  // The future gives the right benefit and offsets for each month that's left of the policy.
  claim if succeeds {
    futures.lists_only_changes(result.future, case, case.last_paid())
  }

  claim if succeeds {
    every month: YearMonth {
      if futures.is_ahead(case, case.last_paid(), month) {
        futures.is_right_for(result.future, case, result.later_portions, month)
      }
    }
  }

  // Rounding never raises a month's benefit, and costs less than a dollar.
  claim if succeeds {
    every row in result.months {
      if case.policy.covers_month(row.month) {
        benefits.is_fairly_rounded(row.benefit, case.policy)
      }
    }
  }

  claim if succeeds {
    every month: YearMonth {
      if futures.is_ahead(case, case.last_paid(), month) {
        portion = portions.portion_for(result.later_portions, month)
        futures.promised_for(result.future, month) is some(monthly)
          and case.policy.is_fair_rounding(
            monthly,
            futures.cents_before_rounding(case, portion, month),
          )
      }
    }
  }

  // The monthly total has every increase, and owes nothing to the lump sum's amount or the fees.
  claim if succeeds {
    result.monthly_total.units == case.award.monthly_total(case.policy, case.calendar())
      and result.monthly_total > 0
  }

  // The exempt increases come out at their face value, and the rest is spread in proportion to what
  // the award pays for each month.
  claim if succeeds {
    result.exempt_increases.units == case.award.total_exemption(case.policy, case.calendar())
  }

  claim if succeeds {
    every row in result.months {
      case.award.is_fair_portion(case.policy, case.calendar(), row.month, row.portion)
    }
  }

  claim if succeeds {
    every later in result.later_portions {
      case.award.is_fair_portion(case.policy, case.calendar(), later.month, later.portion)
    }
  }

  // A month that the lump sum doesn't cover has no portion of it.
  claim if succeeds {
    every row in result.months {
      if not case.award.covers_month(row.month) { row.portion == 0 }
    }
  }

  // The rows' portions, the later ones and the excluded amounts add up to the lump sum.
  claim if succeeds {
    result.lump_sum == case.award.lump_sum
      and result.legal_fees == case.award.legal_fees
      and result.months.sum(row => row.portion.units)
          + result.later_portions.sum(later => later.portion.units)
          + result.legal_fees.units
          + result.exempt_increases.units
        == result.lump_sum.units
  }

  claim if succeeds {
    result.spread.units
      == result.months.sum(row => row.portion.units)
        + result.later_portions.sum(later => later.portion.units)
  }

  // Each payment is in its own month's row, and none is lost or counted twice.
  claim if succeeds {
    every row in result.months { row.paid.units == case.cents_paid_for(row.month) }
  }

  claim if succeeds {
    result.months.sum(row => row.paid.units) == case.payments.sum(payment => payment.amount.units)
  }

  claim if succeeds {
    settlements.is_settled(result.settlement, result.months, case.cents_repaid())
  }

  // Without rounding, the lump sum is charged with all the benefit that it took away.
  claim if succeeds and not case.policy.whole_dollars {
    result.settlement.repay_from_lump_sum.units
      == min(result.settlement.repay.units, rows.cents_lost_to_lump_sum(result.months))
  }

  // All of the lump sum goes to the lawyer, the insurer or the claimant, who keeps the increases
  // and the later portions.
  claim if succeeds {
    result.legal_fees + result.settlement.repay_from_lump_sum + result.settlement.keep
        == result.lump_sum
      and result.settlement.keep.units
        >= result.exempt_increases.units + result.later_portions.sum(later => later.portion.units)
  }

  // There's a recovery just if the case calls for one, and it's planned from the statement's
  // figures.
  claim if succeeds {
    (result.recovery is none) == (case.repayments.is_empty() and case.withholding is none)
  }

  claim if succeeds and result.recovery is some(recovery) {
    recovery.repaid.units == case.cents_repaid()
      and recovery.balance == max(result.settlement.repay - recovery.repaid, 0)
      and recoveries.runs_down(recovery.months, recovery.balance)
      and recoveries.plan(case, result.settlement.repay, recovery.repaid, result.future) == recovery
  }

  // Nothing is recovered twice. The excess is what the insurer owes beyond any arrears.
  claim if succeeds and result.recovery is some(recovery) {
    end = result.settlement
    excess = end.owed_to_claimant.units - max(end.due.units - end.paid.units, 0)
    case.cents_repaid()
        + recovery.months.sum(row => row.withheld.units)
        + recovery.left.units
        - excess
      == end.repay.units
  }

  // Withholding only takes from a future benefit, and keeps to the minimum and its own terms.
  claim if succeeds and result.recovery is some(recovery) {
    every row in recovery.months {
      case.withholding is some(terms)
        and recoveries.is_open(case.policy, result.future, terms.from, row.month)
        and futures.is_ahead(case, case.last_paid(), row.month)
        and futures.promised_for(result.future, row.month) == row.benefit
        and row.sent >= case.policy.minimum
    }
  }

  claim if succeeds and result.recovery is some(recovery) and case.withholding is some(terms) {
    recoveries.keeps_terms(recovery, terms)
  }

  last_paid = case.check_payments()
  calendar = case.calendar()
  spread = case.award.spread(case.policy, calendar)
  months = rows.through(case, last_paid, calendar, spread.portions)
  later_portions = portions.after(case, last_paid, calendar, spread.portions)
  repaid = money.total(case.repayments.map(repayment => repayment.amount))
  settlement = settlements.settle(months, case.award.lump_sum - case.award.legal_fees, repaid)
  future = futures.after(case, last_paid, later_portions)

  Statement {
    lump_sum: case.award.lump_sum,
    monthly_total: spread.monthly_total,
    legal_fees: case.award.legal_fees,
    exempt_increases: spread.exempt_increases,
    spread: money.total(spread.portions),
    recovery: recoveries.plan(case, settlement.repay, repaid, future),
    settlement,
    months,
    future,
    later_portions,
  }
}

pub spec fn is_justified(refusal: Refusal, case: Case) -> Bool {
  match refusal {
    :no_payments => case.payments.is_empty()
    :missing_payment(month) => case.first_leaves_out(month)
    :too_large => not case.totals_fit(case.calendar())
    :too_much_excluded => case.award.excludes_too_much(case.policy, case.calendar())
    :award_pays_nothing => case.award.total_weight(case.policy, case.calendar()) == 0
    :cannot_clear(by, _) => case.withholding?.by == by
  }
}
