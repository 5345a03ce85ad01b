import ./fixtures { in_each_month, largest, month }
import ./programmer
import ./statements { recalculate }

fn recovery_for(case: Case) -> Recovery { recalculate(case).recovery else panic("it has one") }

// Each month that something is withheld from, with its benefit, what's withheld and what's sent.
fn plan_for(case: Case) -> List<Text> {
  recovery_for(case).months.map(it => "{it.month} {it.benefit} - {it.withheld} = {it.sent}")
}

// The minimum is 300, and the policy's last month is 2050-12.
fn withheld(withholding: Withholding, owed: Amount, steps: [(Str, Amount)]) -> List<Text> {
  future = steps.map(((from, monthly)) => {
    FutureBenefit { from: month(from), award_offset: 0, income_offset: 0, monthly }
  })

  recovery = plan(Case { ..fixtures.case(), withholding }, owed, 0, future) else panic("it has one")
  recovery.months.map(it => "{it.month} {it.withheld}")
}

test "a balance may take every cent above the minimum, and is refused a cent later" {
  by = month("2050-02")
  steps: List<(Str, Amount)> = [("2050-01", 400), ("2050-02", 1000)]
  expect withheld(Withholding { by }, 800, steps) == ["2050-01 100.00", "2050-02 700.00"]
  expect withheld(Withholding { by }, 800.01, steps) fails Refusal.cannot_clear(by, 800)
}

test "a limit in whole cents may clear a small balance early" {
  expect withheld(Withholding { by: month("2050-12") }, 0.02, [("2050-01", 1000)])
    == ["2050-01 0.01", "2050-02 0.01"]
}

test "only months from the start of withholding to the policy's end count toward `by`" {
  steps: List<(Str, Amount)> = [("2050-11", 1000)]
  by = month("9999-12")
  expect withheld(Withholding { from: month("0000-01"), by }, 100, steps)
    == ["2050-11 50.00", "2050-12 50.00"]
  expect withheld(Withholding { from: month("2050-12"), by }, 100, steps) == ["2050-12 100.00"]
  expect withheld(Withholding { from: by, by }, 100, steps) fails Refusal.cannot_clear(by, 0)
  expect withheld(Withholding { by }, 100, []) fails Refusal.cannot_clear(by, 0)

  past = month("2050-10")
  expect withheld(Withholding { by: past }, 100, steps) fails Refusal.cannot_clear(past, 0)
}

test "benefits that add up to more than 64-bit cents can clear the largest balance" {
  expect withheld(Withholding { by: month("2050-02") }, largest, [("2050-01", largest)])
    == ["2050-01 46116860184273879.04", "2050-02 46116860184273879.03"]
}

test "withholding stops at a minimum that has cents, in whole dollars too" {
  var case = Case { ..programmer.case(), withholding: Withholding { percent: 100 } }
  case.policy.whole_dollars = true
  case.policy.minimum = 420.50
  expect plan_for(case)
    == in_each_month("2027-01", "2027-10", "1950.00 - 1529.50 = 420.50")
      + ["2027-11 1950.00 - 905.00 = 1045.00"]
  expect recovery_for(case).left == 0
}
