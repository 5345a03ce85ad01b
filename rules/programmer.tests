// The case in examples/programmer.json, and the variations on it that several tests share.
// Unchanged, it has repay 16,200.00, keep 2,970.00 and a future benefit of 1,950.00 from 2027-01.

import json
import ./cases { Case, Withholding }
import ./fixtures { earnings, payments, period, repayment }
import ./money { Amount }
import ./policies { Income }

const example: [u8] = embed "../examples/programmer.json"

pub fn text() -> Text { example.utf8_lossy() }

pub fn case() -> Case { json.decode_strict<Case>(example) }

// --- The policy ---

pub fn subtracting_nothing() -> Case {
  var changed = case()
  changed.policy.subtracts = Map()
  changed
}

pub fn ending_in_march() -> Case {
  var changed = case()
  changed.policy.covers = period("2026-01-01", "2027-03-10")
  changed
}

pub fn in_whole_dollars() -> Case {
  var changed = case()
  changed.policy.whole_dollars = true
  changed
}

// --- Payments ---

pub fn paid_before_the_policy() -> Case {
  var changed = case()
  changed.payments.append(payments("2025-12", "2025-12", 4200))
  changed
}

pub fn with_december_unpaid() -> Case {
  var changed = case()
  changed.payments.truncate(11)
  changed
}

// --- Other income ---

pub fn with_sick_pay() -> Case {
  var changed = case()
  changed.policy.subtracts[:sick_pay] = 100
  changed.other_income.push(Income {
    kind: :sick_pay,
    covers: period("2026-12-17", "2027-02-14"),
    amount: 3000,
  })

  changed
}

pub fn ending_in_march_with_a_paycheck() -> Case {
  var changed = ending_in_march()
  changed.other_income.push(earnings("2027-01-01", "2027-01-10", 600))
  changed
}

pub fn with_a_dollar_lost_to_earnings() -> Case {
  var changed = in_whole_dollars()
  changed.other_income[0].amount = 900.02
  changed
}

// --- The award ---

pub fn with_a_lump_sum_of(lump_sum: Amount) -> Case {
  var changed = case()
  changed.award.lump_sum = lump_sum
  changed
}

pub fn with_a_lump_sum_from_mid_month() -> Case {
  var changed = with_a_lump_sum_of(24_330)
  changed.award.covers = period("2025-11-20", "2026-12-31")
  changed
}

pub fn with_an_old_increase() -> Case {
  var changed = case()
  changed.award.increases[0].from = fixtures.month("2020-01")
  changed.award.lump_sum = 25_830
  changed
}

// The increase is given as the award's new total, by mistake.
pub fn with_too_large_an_increase() -> Case {
  var changed = case()
  changed.award.increases[0].amount = 1845
  changed
}

// --- Recovery ---

pub fn repaid_in_full() -> Case {
  repayments = [repayment("2027-02-01", 6200), repayment("2027-01-15", 10_000)]
  Case { ..case(), repayments }
}

pub fn repaid_in_part() -> Case {
  Case { ..case(), repayments: [repayment("2027-01-15", 10_000)] }
}

pub fn withheld_from_march() -> Case {
  withholding = Withholding { from: fixtures.month("2027-03"), monthly: 2000 }
  Case { ..repaid_in_part(), withholding }
}

pub fn withheld_until_the_policy_ends() -> Case {
  Case { ..ending_in_march(), withholding: Withholding { percent: 100 } }
}
