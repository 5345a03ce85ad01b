// The library's entry point: `recalculate` turns a case into a statement.

must only panic explicitly

import time { YearMonth }
import ./benefits { Benefit }
import ./cases { Case }
import ./money { Amount }
import ./periods { Period }

pub data Statement {
  lump_sum: Amount,
  legal_fees: Amount,
  exempt_increases: Amount,
  months: List<Month>,
}

pub data Month { month: YearMonth, portion: Amount, benefit: Benefit, paid: Amount }

pub fn recalculate(case: Case) -> Statement uses nothing {
  // No month that the policy covers is due less than the minimum.
  claim if succeeds {
    every row in result.months {
      if case.policy.covers.days_shared_with(Period.of_month(row.month)) > 0 {
        row.benefit.due >= case.policy.minimum
      }
    }
  }

  claim if succeeds {
    every row in result.months {
      benefits.follows_policy(row.benefit, case, row.month, row.portion)
    }
  }

  // The monthly portions and the excluded amounts add up to the lump sum.
  claim if succeeds {
    result.lump_sum == case.award.lump_sum
      and result.legal_fees == case.award.legal_fees
      and result.months.sum(row => row.portion.units)
          + result.legal_fees.units
          + result.exempt_increases.units
        == result.lump_sum.units
  }

  // No payment is lost or counted twice.
  claim if succeeds {
    result.months.sum(row => row.paid.units) == case.payments.sum(payment => payment.amount.units)
  }

  calendar = case.months()
  spread = case.award.spread(case.policy, calendar)
  paid = case.paid_by_month(calendar[0], calendar.size)

  var months = List<Month>()
  for at, month in calendar {
    portion = spread.portions[at]
    benefit = benefits.for_month(case, month, portion)
    months.push(Month { month, portion, benefit, paid: paid[at] })
  }

  Statement {
    lump_sum: case.award.lump_sum,
    legal_fees: case.award.legal_fees,
    exempt_increases: spread.exempt_increases,
    months,
  }
}
