// The facts of one claimant's case.

must only panic explicitly

import time { YearMonth }
import ./awards { Award }
import ./money { Amount }
import ./policies { Income, Policy }

pub data Case {
  policy: Policy,
  payments: List<Payment>,
  other_income: List<Income> = [],  // part-time earnings, and anything else but the award
  award: Award,
}

// What the insurer paid for a month, whenever it was sent.
pub data Payment { month: YearMonth, amount: Amount }
