import random
import ./cases { Payment }
import ./fixtures { in_each_month, largest, month, payments, repayment, steps_of }
import ./periods { Period }
import ./policies { Income }
import ./programmer
import ./samples
import ./statements { Statement, recalculate }

fn recovery_for(case: Case) -> Recovery { recalculate(case).recovery else panic("it has one") }

// Each month that something is withheld from, with its benefit, what's withheld and what's sent.
fn lines_of(recovery: Recovery) -> List<Text> {
  recovery.months.map(it => "{it.month} {it.benefit} - {it.withheld} = {it.sent}")
}

fn plan_for(case: Case) -> List<Text> { lines_of(recovery_for(case)) }

// The plan for a future with these steps. The minimum is 300, and the policy ends with 2050-12.
fn withheld(withholding: Withholding, owed: Amount, steps: [(Str, Amount)]) -> List<Text> {
  future = steps.map(((from, monthly)) => {
    FutureBenefit { from: month(from), award_offset: 0, income_offset: 0, monthly }
  })

  recovery = plan(Case { ..fixtures.case(), withholding }, owed, 0, future) else panic("it has one")
  lines_of(recovery)
}

// --- Repayments ---

test "repayments clear the balance, and any excess is owed back" {
  var case = programmer.repaid_in_full()
  expect recalculate(case) == Statement {
    ..recalculate(programmer.case()),
    recovery: Recovery { repaid: 16_200, balance: 0, months: [], left: 0 },
  }

  case.repayments[0].amount = 7000
  end = recalculate(case).settlement
  expect (end.repay, end.keep, end.owed_to_claimant) == (16_200, 2970, 800)
  expect recovery_for(case).balance == 0
}

test "without withholding, the whole balance is left" {
  expect recovery_for(programmer.repaid_in_part())
    == Recovery { repaid: 10_000, balance: 6200, months: [], left: 6200 }
}

test "what's repaid to an insurer that paid too little is owed back too" {
  var case = fixtures.case()
  case.payments = payments("2026-01", "2026-03", 1500)
  case.repayments = [repayment("1999-01-01", 100), repayment("9999-12-31", 20)]
  statement = recalculate(case)
  expect (statement.settlement.repay, statement.settlement.owed_to_claimant) == (0, 1620)
  expect (statement.recovery?.repaid, statement.recovery?.balance) == (120, 0)
}

// --- Withholding an amount or a percentage ---

test "a monthly limit is withheld as far as the minimum allows" {
  case = programmer.withheld_from_march()
  expect plan_for(case)
    == in_each_month("2027-03", "2027-06", "1950.00 - 1530.00 = 420.00")
      + ["2027-07 1950.00 - 80.00 = 1870.00"]
  expect recovery_for(case).months.map(it => it.balance) == [4670, 3140, 1610, 80, 0]
  expect recovery_for(case).left == 0
  expect steps_of(recalculate(case)) == ["1950.00 from 2027-01"]
}

test "a percentage is rounded down, and a limit of 0 recovers nothing" {
  var case = Case { ..programmer.case(), withholding: Withholding { percent: 33.33 } }
  expect plan_for(case)
    == in_each_month("2027-01", "2028-12", "1950.00 - 649.93 = 1300.07")
      + ["2029-01 1950.00 - 601.68 = 1348.32"]

  case.withholding = Withholding { monthly: 0 }
  expect recovery_for(case) == Recovery { repaid: 0, balance: 16_200, months: [], left: 16_200 }
}

test "a percentage follows the benefit, in a month with a later portion too" {
  case = Case { ..programmer.with_december_unpaid(), withholding: Withholding { percent: 50 } }
  expect (recovery_for(case).balance, recovery_for(case).left) == (14_850, 0)
  expect plan_for(case)
    == ["2026-12 2400.00 - 1200.00 = 1200.00"]
      + in_each_month("2027-01", "2028-02", "1950.00 - 975.00 = 975.00")
}

test "what isn't withheld before the policy ends is left" {
  case = programmer.withheld_until_the_policy_ends()
  expect plan_for(case)
    == in_each_month("2027-01", "2027-02", "1950.00 - 1530.00 = 420.00")
      + ["2027-03 629.04 - 209.04 = 420.00"]
  expect recovery_for(case).months.map(it => it.balance) == [14_670, 13_140, 12_930.96]
  expect recovery_for(case).left == 12_930.96
}

test "what's withheld from a rounded benefit keeps its cents" {
  var case = Case { ..programmer.in_whole_dollars(), withholding: Withholding { percent: 25 } }
  case.expected_income[0].monthly = 901
  expect plan_for(case)
    == in_each_month("2027-01", "2029-09", "1949.00 - 487.25 = 1461.75")
      + ["2029-10 1949.00 - 120.75 = 1828.25"]
  expect recovery_for(case).left == 0
}

test "withholding stops at a minimum that has cents, in whole dollars too" {
  var case = Case { ..programmer.case(), withholding: Withholding { percent: 100 } }
  case.policy.whole_dollars = true
  case.policy.minimum = 420.50
  expect plan_for(case)
    == in_each_month("2027-01", "2027-10", "1950.00 - 1529.50 = 420.50")
      + ["2027-11 1950.00 - 905.00 = 1045.00"]
  expect recovery_for(case).left == 0
}

// --- Withholding to clear the balance by a month ---

test "the limit for a month to clear it by is the least that does" {
  var case = programmer.with_sick_pay()
  case.withholding = Withholding { by: month("2028-07") }
  expect (recovery_for(case).balance, recovery_for(case).left) == (16_950, 0)
  expect plan_for(case)
    == ["2027-02 1250.00 - 830.00 = 420.00"]
      + in_each_month("2027-03", "2028-06", "1950.00 - 948.24 = 1001.76")
      + ["2028-07 1950.00 - 948.16 = 1001.84"]

  case.withholding = Withholding { by: month("2027-12") }
  expect recalculate(case) fails Refusal.cannot_clear(month("2027-12"), 16_130)
}

test "a balance of 0 is cleared by any month" {
  case = programmer.repaid_in_full()
  expect recalculate(Case { ..case, withholding: Withholding { by: month("2026-06") } })
    == recalculate(case)
}

test "a balance may take every cent above the minimum, and is refused a cent later" {
  by = month("2050-02")
  steps: List<(Str, Amount)> = [("2050-01", 400), ("2050-02", 1000)]
  expect withheld(Withholding { by }, 800, steps)
    == ["2050-01 400.00 - 100.00 = 300.00", "2050-02 1000.00 - 700.00 = 300.00"]
  expect withheld(Withholding { by }, 800.01, steps) fails Refusal.cannot_clear(by, 800)
}

test "a limit in whole cents may clear a small balance early" {
  expect withheld(Withholding { by: month("2050-12") }, 0.02, [("2050-01", 1000)])
    == in_each_month("2050-01", "2050-02", "1000.00 - 0.01 = 999.99")
}

test "only months from the start of withholding to the policy's end count toward `by`" {
  steps: List<(Str, Amount)> = [("2050-11", 1000)]
  by = month("9999-12")
  expect withheld(Withholding { from: month("0000-01"), by }, 100, steps)
    == in_each_month("2050-11", "2050-12", "1000.00 - 50.00 = 950.00")
  expect withheld(Withholding { from: month("2050-12"), by }, 100, steps)
    == ["2050-12 1000.00 - 100.00 = 900.00"]
  expect withheld(Withholding { from: by, by }, 100, steps) fails Refusal.cannot_clear(by, 0)
  expect withheld(Withholding { by }, 100, []) fails Refusal.cannot_clear(by, 0)

  past = month("2050-10")
  expect withheld(Withholding { by: past }, 100, steps) fails Refusal.cannot_clear(past, 0)
}

test "benefits that add up to more than 64-bit cents can clear the largest balance" {
  expect withheld(Withholding { by: month("2050-02") }, largest, [("2050-01", largest)]) == [
    "2050-01 {largest} - 46116860184273879.04 = 46116860184273879.03",
    "2050-02 {largest} - 46116860184273879.03 = 46116860184273879.04",
  ]
}

// --- Later statements ---

test "four months later, the plan goes on from where it was" {
  var case = programmer.withheld_from_march()
  case.payments.append(payments("2027-01", "2027-02", 1950) + payments("2027-03", "2027-04", 420))
  for payment in payments("2027-01", "2027-04", 0) {
    covers = Period.of_month(payment.month)
    case.other_income.push(Income { kind: :earnings, covers, amount: 900 })
  }

  end = recalculate(case).settlement
  recovery = recovery_for(case)
  expect (end.repay, end.keep, recovery.repaid, recovery.balance) == (13_140, 6030, 10_000, 3140)
  expect recovery.months == recovery_for(programmer.withheld_from_march()).months.last_items(3)
}

test "paid as planned, a later statement has the balance that the plan showed" (seed: u32) {
  var rng = random.new(seed)
  var case = samples.some_case_with_a_recovery(edit rng)
  covers = case.policy.covers
  ahead = covers.first_day.year_month()
    .through(covers.last_day.year_month())
    .filter(month => case.payments.all(payment => payment.month < month))

  first = recalculate(case) catch _ { return }
  plan = first.recovery else return
  for month in ahead {
    benefit = first.future.last_where(it => it.from <= month)?.monthly else panic("it has a step")
    sent = plan.months.first_where(it => it.month == month)?.sent else benefit
    case = samples.when_it_comes(edit rng, case, month)
    case.payments.push(Payment { month, amount: sent })

    later = recalculate(case)
    shown = plan.months.last_where(it => it.month <= month)?.balance else plan.balance
    expect (later.recovery?.balance, later.recovery?.left) == (shown, plan.left)
    expect later.settlement.owed_to_claimant == first.settlement.owed_to_claimant

    // The limit for `by` is worked out afresh, so it may come down.
    if case.withholding?.by is none {
      expect later.recovery?.months == plan.months.filter(it => it.month > month)
    }
  }
}
