// A statement's rows, one for each month through the last paid one.

must only panic explicitly

import time { YearMonth }
import ./benefits { Benefit }
import ./cases { Case }
import ./money { Amount }
import ./refusals { Refusal }

pub data Month { month: YearMonth, portion: Amount, benefit: Benefit, paid: Amount }

// The benefit that the lump sum took away from all these months.
pub spec fn cents_lost_to_lump_sum(months: [Month]) -> Int {
  months.sum(row => row.benefit.cents_lost_to_lump_sum())
}

// Works out a row for each month of the calendar through the last paid one. `portions` has the lump
// sum's portion for each month of the calendar.
internal fn through(
  case: Case,
  last_paid: YearMonth,
  calendar: [YearMonth],
  portions: [Amount],
) -> List<Month> {
  proved require case.runs_through(calendar), case.payments.size > 0, case.last_paid() == last_paid
  proved require portions.size == calendar.size
  claim if fails { fails Refusal.too_large and not case.totals_fit(calendar) }

  claim if succeeds {
    result.size == calendar[0].months_until(last_paid) + 1
      and result.size <= calendar.size
      and every at, row in result { row.month == calendar[at] and row.portion == portions[at] }
  }

  claim if succeeds {
    every row in result {
      row.paid.units == case.cents_paid_for(row.month)
        and benefits.follows_policy(row.benefit, case, :paid, row.month, row.portion)
        and benefits.subtracts_only_same_days(row.benefit, case, row.month, row.portion)
        and row.benefit.cents_lost_to_lump_sum() >= 0
    }
  }

  // These totals are bounded by the case's own, so the settlement only fails if those don't fit.
  claim if succeeds {
    result.sum(row => row.paid.units) == case.payments.sum(payment => payment.amount.units)
  }

  claim if succeeds {
    result.sum(row => row.portion.units) == portions[..result.size].sum(portion => portion.units)
  }

  claim if succeeds {
    result.sum(row => row.benefit.due.units) <= case.policy.monthly_benefit.units * calendar.size
  } by {
    sum_bounds(result, row => row.benefit.due.units, 0, case.policy.monthly_benefit.units)
  }

  // Without rounding, no month loses more than its portion.
  claim if succeeds and not case.policy.whole_dollars {
    cents_lost_to_lump_sum(result) <= result.sum(row => row.portion.units)
  } by {
    sum_le(result, row => row.benefit.cents_lost_to_lump_sum(), row => row.portion.units)
  }

  paid = case.paid_by_month(calendar[0], calendar[0].months_until(last_paid) + 1)

  var months = List<Month>()
  for at, month in calendar[..paid.size] {
    portion = portions[at]
    benefit = benefits.for_month(case, :paid, month, portion)
    months.push(Month { month, portion, benefit, paid: paid[at] })
  }

  months
}
