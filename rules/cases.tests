import json
import ./fixtures { payments, period }
import ./programmer
import ./statements { recalculate }

test "only a strict reading refuses a misspelled field" {
  text = programmer.text().replace("legal_fees", "legal_fee")
  expect json.decode_strict<Case>(text) fails _

  case = json.decode<Case>(text)
  expect (case.award.legal_fees, recalculate(case).settlement.repay) == (0, 21_600)
}

test "payments may come in any order, and several may be for one month" {
  var case = fixtures.case()
  case.payments = payments("2026-02", "2026-03", 100) + payments("2025-12", "2026-02", 2000)
  expect recalculate(case).months.map(row => row.paid) == [2000, 2000, 2100, 100]
}

test "a refusal names the earliest covered month that has no payment" {
  var case = fixtures.case()
  case.payments = payments("2026-06", "2026-06", 3000) + payments("2026-02", "2026-03", 3000)
  expect recalculate(case) fails Refusal.missing_payment(fixtures.month("2026-01"))

  case.policy.covers = period("2026-02-01", "2026-04-01")
  expect recalculate(case) fails Refusal.missing_payment(fixtures.month("2026-04"))

  case.policy.covers = period("2026-02-01", "2026-03-31")
  expect recalculate(case) succeeds

  case.payments = []
  expect recalculate(case) fails Refusal.no_payments
}

test "a month before the statement's first needs no payment" {
  var case = fixtures.case()
  case.policy.covers = period("2020-01-01", "2050-12-31")
  expect recalculate(case) == recalculate(fixtures.case())
}
