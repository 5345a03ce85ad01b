// The case in examples/programmer.json, for the tests that start from it. Unchanged, it has repay
// 16,200.00, keep 2,970.00 and a future benefit of 1,950.00 from 2027-01.

import json
import ./cases { Case }
import ./fixtures { payments }

const example: [u8] = embed "../examples/programmer.json"

pub fn text() -> Text { example.utf8_lossy() }

pub fn case() -> Case { json.decode_strict<Case>(example) }

pub fn paid_before_the_policy() -> Case {
  var changed = case()
  changed.payments.append(payments("2025-12", "2025-12", 4200))
  changed
}

pub fn with_an_old_increase() -> Case {
  var changed = case()
  changed.award.increases[0].from = fixtures.month("2020-01")
  changed.award.lump_sum = 25_830
  changed
}

pub fn subtracting_nothing() -> Case {
  var changed = case()
  changed.policy.subtracts = Map()
  changed
}
