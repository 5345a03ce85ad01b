import ./fixtures { payments, period }

test "the statement runs from the first month of the lump sum or the payments to the last" {
  var case = fixtures.case()
  case.award.covers = period("2025-12-01", "2026-02-28")
  case.payments = payments("2026-04", "2026-04", 3000)
  months = recalculate(case).months
  expect months.map(row => "{row.month}") == ["2025-12", "2026-01", "2026-02", "2026-03", "2026-04"]
  expect months.map(row => row.portion) == [1000, 1000, 1000, 0, 0]
  expect months.map(row => row.benefit.due) == [0, 2000, 2000, 2000, 2000]
  expect months.map(row => row.paid) == [0, 0, 0, 0, 3000]
}

test "payments may come in any order, and several may be for one month" {
  var case = fixtures.case()
  case.payments = payments("2026-02", "2026-03", 100) + payments("2025-12", "2026-02", 2000)
  expect recalculate(case).months.map(row => row.paid) == [2000, 2000, 2100, 100]
}
