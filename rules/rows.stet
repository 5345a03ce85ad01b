// A statement's rows, one for each month through the last paid one.

must only panic explicitly

import time { YearMonth }
import ./benefits { Benefit }
import ./money { Amount }

pub data Month { month: YearMonth, portion: Amount, benefit: Benefit, paid: Amount }

// The benefit that the lump sum took away from all these months.
pub spec fn cents_lost_to_lump_sum(months: [Month]) -> Int {
  months.sum(row => row.benefit.cents_lost_to_lump_sum())
}
