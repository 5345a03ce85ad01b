// Recalculates an insurer's disability payments after a backdated award. This is all that a caller
// imports. The rules and their claims are in rules/.

pub module

import ./rules/awards
import ./rules/benefits
import ./rules/cases
import ./rules/futures
import ./rules/money
import ./rules/periods
import ./rules/policies
import ./rules/portions
import ./rules/recoveries
import ./rules/refusals
import ./rules/rows
import ./rules/settlements
import ./rules/statements

pub type Money = money.Money
pub type Amount = money.Amount
pub type Period = periods.Period

pub type Case = cases.Case
pub type Policy = policies.Policy
pub type Percent = policies.Percent
pub type Payment = cases.Payment
pub type Repayment = cases.Repayment
pub type Withholding = cases.Withholding
pub type Income = policies.Income
pub type IncomeKind = policies.IncomeKind
pub type ExpectedIncome = cases.ExpectedIncome
pub type Award = awards.Award
pub type Increase = awards.Increase
pub type IncreaseReason = policies.IncreaseReason

pub type Statement = statements.Statement
pub type Month = rows.Month
pub type LaterPortion = portions.LaterPortion
pub type Benefit = benefits.Benefit
pub type Settlement = settlements.Settlement
pub type FutureBenefit = futures.FutureBenefit
pub type Recovery = recoveries.Recovery
pub type WithheldMonth = recoveries.WithheldMonth
pub type Refusal = refusals.Refusal

// Works out what to repay, what to keep and the future benefit, or fails with a Refusal.
pub fn recalculate(case: Case) -> Statement fails Refusal {
  claim same as statements.recalculate
  claim never panics
  claim terminates

  statements.recalculate(case)
}
