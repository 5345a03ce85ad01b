// How much of the overpayment has come back, and how much is still to come.

must only panic explicitly

import ./cases { Case }
import ./money { Amount }

pub data Recovery {
  repaid: Amount,   // the repayments' total
  balance: Amount,  // what's still to repay after them
  left: Amount,     // the part of `balance` that withholding never recovers
}

// `repay` is the whole overpayment, and `repaid` is the total of the case's repayments.
internal fn plan(case: Case, repay: Amount, repaid: Amount) -> Recovery? {
  if case.repayments.is_empty() { return none }

  balance = max(repay - repaid, 0)
  Recovery { repaid, balance, left: balance }
}
