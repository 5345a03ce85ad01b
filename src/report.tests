import ./offsets/cases { Case }
import ./offsets/fixtures

// The report's lines, with single spaces between their words.
fn lines_for(case: Case) -> List<Text> {
  text(statements.recalculate(case)).lines().map(line => line.words().list().join(" "))
}

test "a month is marked only if the minimum raised it" {
  var case = fixtures.case()
  case.policy.minimum = 2000
  expect lines_for(case).has("2026-01 1,000.00 3,000.00 0.00 0.00 1,000.00 2,000.00 3,000.00")

  case.policy.minimum = 2000.01
  expect lines_for(case)
    .has("2026-01 1,000.00 3,000.00 0.00 0.00 1,000.00 2,000.01 3,000.00 raised to the minimum")
}

test "a repayment that the lump sum didn't cause is shown apart" {
  var case = fixtures.case()
  case.payments = fixtures.payments("2026-01", "2026-04", 3000)
  lines = lines_for(case)
  expect lines.has("You repay 4,000.00")
  expect lines.has("out of the lump sum 3,000.00")
  expect lines.has("out of other money 1,000.00")
}

test "an underpayment and the end of the policy are both reported" {
  var case = fixtures.case()
  case.payments = []
  case.policy.covers = fixtures.period("2026-01-01", "2026-03-31")
  lines = lines_for(case)
  expect lines.has("The insurer owes you 6,000.00")
  expect lines.last() == "The policy covers no later month, so there's no future benefit."
}
