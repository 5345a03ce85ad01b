import json
import ./awards { Award }
import ./fixtures { offsets_of, payments, period, steps_of }
import ./programmer
import ./statements { recalculate }

test "later portions are for just the lump sum's months, even those after the policy ends" {
  var case = fixtures.case()
  case.policy.covers = period("2026-01-01", "2026-07-31")
  case.award.covers = period("2026-06-01", "2026-08-31")
  statement = recalculate(case)
  expect statement.later_portions.map(it => "{it.month} {it.portion}")
    == ["2026-06 1000.00", "2026-07 1000.00", "2026-08 1000.00"]
  expect statement.future.map(it => "{it.from} {it.monthly}")
    == ["2026-04 3000.00", "2026-06 2000.00"]
  expect (statement.settlement.repay, statement.settlement.keep) == (0, 3000)
}

test "the lump sum's last month isn't paid yet" {
  statement = recalculate(programmer.with_december_unpaid())
  expect (statement.settlement.repay, statement.settlement.keep) == (14_850, 4320)
  expect statement.months.last()?.month == fixtures.month("2026-11")
  expect steps_of(statement) == ["2400.00 from 2026-12", "1950.00 from 2027-01"]
  expect offsets_of(statement.future[0]) == (0, 1350, 450)
  expect json.encode(statement).contains(`"later_portions":[{"month":"2026-12","portion":1350.00}]`)
}

test "a lump sum that runs a week past the last paid month" {
  var case = programmer.case()
  case.award.lump_sum = 25_886.61
  case.award.covers = period("2025-11-01", "2027-01-07")
  statement = recalculate(case)
  expect (statement.settlement.repay, statement.settlement.keep) == (16_285.70, 3300.91)
  expect statement.months.last()?.month == fixtures.month("2026-12")
  expect steps_of(statement) == ["2050.01 from 2027-01", "1950.00 from 2027-02"]
  expect offsets_of(statement.future[0]) == (1393.54, 306.45, 450)
  expect json.encode(statement).contains(`"later_portions":[{"month":"2027-01","portion":306.45}]`)
}

test "a settlement for five years, with one year paid, lowers the other four" {
  var case = Case { ..programmer.case(), other_income: [], expected_income: [] }
  case.policy.subtracts[:workers_compensation] = 100
  case.payments = payments("2026-01", "2026-12", 4200)
  case.award = Award {
    kind: :workers_compensation,
    covers: period("2026-01-01", "2030-12-31"),
    lump_sum: 60_000,
    legal_fees: 12_000,
    monthly: 1000,
    continues: false,
  }

  statement = recalculate(case)
  end = statement.settlement
  expect (end.owed_to_claimant, end.due, end.repay, end.keep) == (0, 40_800, 9600, 38_400)
  expect statement.months.size == 12
  expect statement.later_portions.map(later => later.portion.units) == List.filled(48, 800_00)
  expect steps_of(statement) == ["3400.00 from 2027-01", "4200.00 from 2031-01"]
  expect statement.future.map(step => step.lump_sum_offset) == [800, 0]
}
