// What to repay and what to keep, for the months that are paid.

must only panic explicitly

import ./money { Amount, Money }
import ./refusals { Refusal }
import ./rows { Month }

pub data Settlement {
  paid: Amount,
  due: Amount,
  repay: Amount,                // all that the insurer overpaid, before any repayments
  repay_from_lump_sum: Amount,  // the part of `repay` that the lump sum caused
  owed_to_claimant: Amount,     // what the insurer paid too little, or was repaid too much
  keep: Amount,                 // the lump sum, less the legal fees and `repay_from_lump_sum`
}

// Afterward the claimant has had just what was due, and money has only gone one way, apart from
// the return of what was repaid beyond `repay`.
pub spec fn is_settled(settlement: Settlement, months: [Month], repaid: Int) -> Bool {
  arrears = settlement.owed_to_claimant.units - max(repaid - settlement.repay.units, 0)
  portions = months.sum(row => row.portion.units)
  settlement.paid.units == months.sum(row => row.paid.units)
    and settlement.due.units == months.sum(row => row.benefit.due.units)
    and settlement.paid.units - settlement.repay.units + arrears == settlement.due.units
    and arrears >= 0
    and (settlement.repay == 0 or arrears == 0)
    and settlement.repay <= settlement.paid
    and settlement.repay_from_lump_sum.units
      == min(settlement.repay.units, min(rows.cents_lost_to_lump_sum(months), portions))
}

// `received` is the lump sum less the legal fees.
internal fn settle(months: [Month], received: Amount, repaid: Amount) -> Settlement {
  proved require every row in months { row.benefit.cents_lost_to_lump_sum() >= 0 }
  proved require months.sum(row => row.portion.units) <= received.units
  claim if fails {
    fails Refusal.too_large
      and max(
        months.sum(row => row.paid.units),
        months.sum(row => row.benefit.due.units) + repaid.units,
      ) > Int.max_value()
  }

  claim if succeeds { is_settled(result, months, repaid.units) }
  claim if succeeds { result.repay_from_lump_sum + result.keep == received }
  claim if succeeds {
    result.repay_from_lump_sum.units <= months.sum(row => row.portion.units)
  }

  paid = money.total(months.map(row => row.paid))
  due = money.total(months.map(row => row.benefit.due))
  repay = max(paid - due, 0)
  repay_from_lump_sum = min(repay, charge_to_lump_sum(months))

  Settlement {
    paid,
    due,
    repay,
    repay_from_lump_sum,
    owed_to_claimant: money.total([max(due - paid, 0), max(repaid - repay, 0)]),
    keep: received - repay_from_lump_sum,
  }
}

// Returns the benefit that the lump sum took away, up to the total of these months' portions.
// Rounding can make it more, which would come out of the exclusions or a later portion.
fn charge_to_lump_sum(months: [Month]) -> Amount {
  spec all_portions = months.sum(row => row.portion.units)

  proved require every row in months { row.benefit.cents_lost_to_lump_sum() >= 0 }
  proved require all_portions <= Int.max_value()
  claim succeeds and result.units == min(rows.cents_lost_to_lump_sum(months), all_portions)

  portions = money.total(months.map(row => row.portion))
  var charge: Amount = 0
  for row in months { charge += min(lost_to_lump_sum(row), portions - charge) }

  charge
}

fn lost_to_lump_sum(row: Month) -> Money { row.benefit.due_without_lump_sum - row.benefit.due }
