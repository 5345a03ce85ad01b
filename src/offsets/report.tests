// Examples for each part of the report, in the report's order. report_model.tests has random cases.

import offsets { Income, Withholding }
import ../../rules/fixtures { largest, repayment }
import ../../rules/programmer

fn report_for(case: Case) -> Text { text(offsets.recalculate(case), case) }

// The report's lines, with single spaces between their words.
pub fn lines_for(case: Case) -> List<Text> {
  report_for(case).lines().map(line => line.words().list().join(" "))
}

// The warning follows what's spread, and gives this total.
fn expect_warning(case: Case, total: Str) {
  (_, some(rest)) = report_for(case).cut_text("Spread over its months") else panic("it has one")
  expect rest.lines()[1..4] == [
    "The award's monthly amounts come to {total} for the lump sum's days.",
    "Check them, and that the lump sum is the amount before legal fees.",
    "",
  ]
}

// --- The terms ---

test "the report begins with what the policy subtracts, and the award's kind" {
  var case = programmer.case()
  expect report_for(case).starts_with("""
    The policy subtracts
      earnings                           50.00%
      public disability                 100.00%  the award

    Lump sum
    """)

  case.policy.subtracts = Map.of_pairs([(:public_pension, 100), (:earnings, 0.5)])
  expect report_for(case).starts_with("""
    The policy subtracts
      earnings                            0.50%
      public disability                   0.00%  the award
      public pension                    100.00%

    Lump sum
    """)
}

test "if the policy lists no kinds, the award's is the only line of its terms" {
  expect lines_for(programmer.subtracting_nothing())[..3]
    == ["The policy subtracts", "public disability 0.00% the award", ""]
}

// --- The lump sum and its warning ---

test "a lump sum that differs from the monthly amounts brings a warning" {
  expect_warning(programmer.with_a_lump_sum_of(19_170), "25,470.00")
  expect_warning(programmer.with_a_lump_sum_of(25_470.01), "25,470.00")
  expect_warning(programmer.with_too_large_an_increase(), "36,270.00")
}

test "a lump sum that begins in mid-month, and matches, has no warning" {
  expect report_for(programmer.with_a_lump_sum_from_mid_month())
    .contains("\nSpread over its months            17,760.00\n\n")
}

test "an increase that began before the lump sum brings no warning" {
  expect lines_for(programmer.with_an_old_increase())
    .join("\n")
    .contains("\nSpread over its months 18,900.00\n\n")
}

// --- The table of months ---

test "each offset has its own column, and counts toward the mark" {
  var case = fixtures.case()
  case.award.covers = fixtures.period("2026-01-01", "2026-02-07")
  case.award.lump_sum = 1250
  case.other_income = [
    Income { kind: :earnings, covers: fixtures.period("2026-02-01", "2026-02-28"), amount: 800 },
  ]

  case.policy.minimum = 1600
  expect lines_for(case).has("2026-02 250.00 3,000.00 400.00 750.00 250.00 1,600.00 3,000.00")

  case.policy.minimum = 1600.01
  expect lines_for(case)
    .has("2026-02 250.00 3,000.00 400.00 750.00 250.00 1,600.01 3,000.00 raised to the minimum")
}

test "offsets that add up to more than 64-bit cents can hold are still reported" {
  february = fixtures.period("2026-02-01", "2026-02-28")
  var case = fixtures.case()
  case.award.covers = february
  case.award.lump_sum = largest
  case.other_income = [Income { kind: :public_disability, covers: february, amount: largest }]
  huge = "92,233,720,368,547,758.07"
  expect lines_for(case)
    .has("2026-02 {huge} 3,000.00 {huge} 0.00 {huge} 300.00 3,000.00 raised to the minimum")
}

test "the line on rounding comes before the later portions" {
  var case = fixtures.case()
  case.policy.whole_dollars = true
  case.payments.truncate(1)
  expect lines_for(case).join("\n").contains("""
    2,000.00 3,000.00
    Benefits are rounded down to a whole dollar.

    Portions for months not paid yet
    """)
}

test "the later portions follow the table" {
  expect report_for(programmer.with_december_unpaid())
    .contains("3,750.00\n\nPortions for months not paid yet\n  2026-12 ")
}

// --- The marks for the minimum ---

test "a month is marked only if the minimum raised it" {
  var case = fixtures.case()
  case.policy.minimum = 2000
  expect lines_for(case).has("2026-01 1,000.00 3,000.00 0.00 0.00 1,000.00 2,000.00 3,000.00")

  case.policy.minimum = 2000.01
  expect lines_for(case)
    .has("2026-01 1,000.00 3,000.00 0.00 0.00 1,000.00 2,000.01 3,000.00 raised to the minimum")
}

test "a month that the policy doesn't cover has no mark" {
  expect lines_for(programmer.paid_before_the_policy())
    .has("2025-12 1,350.00 0.00 0.00 0.00 0.00 0.00 4,200.00")
}

test "a future benefit is marked only if the minimum raised it, even in a part month" {
  var case = fixtures.case()
  case.policy.minimum = 2000
  expect lines_for(case).has("Monthly benefit from 2026-04 2,000.00")

  case.policy.minimum = 2000.01
  expect lines_for(case).has("Monthly benefit from 2026-04 2,000.01 raised to the minimum")

  case.policy.covers = fixtures.period("2026-01-01", "2026-04-06")
  case.policy.minimum = 400
  expect lines_for(case).has("Monthly benefit from 2026-04 400.00")

  case.policy.minimum = 400.01
  expect lines_for(case).has("Monthly benefit from 2026-04 400.01 raised to the minimum")
}

// Before rounding, each month's benefit is 2,000.75.
test "with whole dollars, a benefit is marked only if the minimum kept some of its cents" {
  var case = fixtures.case()
  case.policy.whole_dollars = true
  case.policy.monthly_benefit = 3000.75
  case.policy.minimum = 2000
  row = "2026-01 1,000.00 3,000.75 0.00 0.00 1,000.00"
  expect lines_for(case).has("{row} 2,000.00 3,000.00")
  expect lines_for(case).has("Monthly benefit from 2026-04 2,000.00")

  case.policy.minimum = 2000.50
  expect lines_for(case).has("{row} 2,000.50 3,000.00 held at the minimum")
  expect lines_for(case).has("Monthly benefit from 2026-04 2,000.50 held at the minimum")
}

test "only the step that the minimum raised is marked" {
  expect report_for(programmer.with_sick_pay()).lines().filter(line => line.contains("minimum"))
    == ["Monthly benefit from 2027-01         420.00  raised to the minimum"]
}

// These work out to 420.75, 420.50 and 420.49, and the future to 420.75.
test "a benefit is held at the minimum, unless it worked out to less" {
  var case = programmer.in_whole_dollars()
  case.policy.minimum = 420.50
  case.other_income[0].amount = 4858.50
  case.other_income[1].amount = 4859
  case.other_income[2].amount = 4859.02
  case.expected_income[0].monthly = 3958.50
  marked = report_for(case).lines().filter(line => line.contains("minimum"))
  expect marked.map(line => line.words().list().join(" ")) == [
    "2026-10 1,350.00 4,200.00 2,429.25 0.00 1,350.00 420.50 3,750.00 held at the minimum",
    "2026-11 1,350.00 4,200.00 2,429.50 0.00 1,350.00 420.50 3,750.00 held at the minimum",
    "2026-12 1,350.00 4,200.00 2,429.51 0.00 1,350.00 420.50 3,750.00 raised to the minimum",
    "Monthly benefit from 2027-01 420.50 held at the minimum",
  ]
}

// --- The settlement ---

test "a repayment that the lump sum didn't cause is shown apart" {
  var case = fixtures.case()
  case.payments = fixtures.payments("2026-01", "2026-04", 3000)
  lines = lines_for(case)
  expect lines.has("You repay 4,000.00")
  expect lines.has("out of the lump sum 3,000.00")
  expect lines.has("out of other money 1,000.00")
}

test "repayments follow the parts of what's to repay, earliest first and ties as listed" {
  var case = fixtures.case()
  case.payments = fixtures.payments("2026-01", "2026-04", 3000)
  case.repayments = [
    repayment("2026-06-01", 3000),
    repayment("2026-06-01", 0),
    repayment("2026-05-31", 1500),
  ]
  expect lines_for(case).join("\n").contains("""
    out of other money 1,000.00
    Repaid on 2026-05-31 1,500.00
    Repaid on 2026-06-01 3,000.00
    Repaid on 2026-06-01 0.00
    Still to repay 0.00
    The insurer owes you 500.00
    You keep of the lump sum 0.00
    """)
}

test "what's kept for months not paid yet is shown only if it's more than 0" {
  var case = fixtures.case()
  case.payments.truncate(1)
  expect lines_for(case).has("for months not paid yet 2,000.00")

  case.award.legal_fees = case.award.lump_sum
  expect lines_for(case).has("2026-02 0.00")
  expect not lines_for(case).any(line => line.starts_with("for months not paid yet"))
}

test "repayments that clear the balance leave nothing still to repay" {
  expect report_for(programmer.repaid_in_full()).contains("""
    You repay                         16,200.00
    Repaid on 2027-01-15              10,000.00
    Repaid on 2027-02-01               6,200.00
    Still to repay                         0.00
    You keep of the lump sum           2,970.00
    """)
}

test "what's kept for months not paid yet is under what's kept, with or without withholding" {
  var case = programmer.with_december_unpaid()
  if each(false, true) { case.withholding = Withholding { percent: 50 } }
  expect report_for(case).contains(
    "\nYou keep of the lump sum           4,320.00\n  for months not paid yet          1,350.00\n"
  )
}

test "a dollar that earnings cost is out of other money" {
  expect report_for(programmer.with_a_dollar_lost_to_earnings()).contains("""
    You repay                         16,201.00
      out of the lump sum             16,200.00
      out of other money                   1.00
    You keep of the lump sum           2,970.00
    """)
}

test "a payment keeps its cents, in whole dollars too" {
  var case = programmer.in_whole_dollars()
  case.payments[11].amount = 3750.75
  expect report_for(case).contains("""
    The insurer paid                  49,050.75
    You were due                      32,850.00
    You repay                         16,200.75
      out of the lump sum             16,200.00
      out of other money                   0.75
    """)
}

// --- The future ---

test "an underpayment and the end of the policy are both reported" {
  var case = fixtures.case()
  case.payments = fixtures.payments("2026-01", "2026-03", 0)
  case.policy.covers = fixtures.period("2026-01-01", "2026-03-31")
  lines = lines_for(case)
  expect lines.has("The insurer owes you 6,000.00")
  expect lines.last() == "The policy covers no later month, so there's no future benefit."
}

test "a step with a later portion shows its offset" {
  expect report_for(programmer.with_december_unpaid())
    .contains("\n  offset for the lump sum          1,350.00\n")
}

test "the policy's last day follows the step for its part month" {
  expect report_for(programmer.ending_in_march_with_a_paycheck())
    .ends_with("\nThe policy's last day is 2027-03-10.\n")
}

// --- Withholding ---

test "without withholding, the report doesn't say what's left" {
  expect report_for(programmer.repaid_in_part())
    .ends_with("\nThe policy's last day is 2051-05-31.\n")
}

test "withholding that clears the balance ends with its last month" {
  expect report_for(programmer.withheld_from_march())
    .ends_with("\n2027-07  1,950.00     80.00  1,870.00            0.00\n")
}

test "what withholding won't recover follows the table of what it will" {
  expect report_for(programmer.withheld_until_the_policy_ends()).ends_with("""
    The policy's last day is 2027-03-10.

    Withheld from your benefit
    Month     Benefit  Withheld  You get  Still to repay
    2027-01  1,950.00  1,530.00   420.00       14,670.00
    2027-02  1,950.00  1,530.00   420.00       13,140.00
    2027-03    629.04    209.04   420.00       12,930.96

    Withholding won't recover         12,930.96

    """)
}

test "a limit of 0 has no table" {
  expect report_for(Case { ..programmer.case(), withholding: Withholding { monthly: 0 } })
    .ends_with("is 2051-05-31.\n\nWithholding won't recover         16,200.00\n")
}

test "withholding from a balance of 0 adds nothing" {
  case = programmer.repaid_in_full()
  expect report_for(Case { ..case, withholding: Withholding { by: fixtures.month("2026-06") } })
    == report_for(case)
}
