// The offset for a month's `other_income` and `expected_income`.
//
// An income's share is the part of it that's for some days, before any percentage. An offset is
// what the policy subtracts, after its percentage. The spec functions give both in cents.

must only panic explicitly

import time { Date, YearMonth }
import ./cases { Case, ExpectedIncome }
import ./money { Amount, Money }
import ./periods { Period }
import ./policies { Income, IncomeKind, Policy }
import ./refusals { Refusal }

// Whether a month is paid already. Only a future month has any expected income.
pub type Timing = paid | future

pub spec fn expected_in(case: Case, timing: Timing) -> [ExpectedIncome] {
  if timing is :future { case.expected_income } else { [] }
}

// Whether some `other_income` of this kind covers the day, which is given by its number.
pub spec fn has_other_income(case: Case, kind: IncomeKind, day: Int) -> Bool {
  any income in case.other_income {
    income.kind == kind
      and income.covers.first_day.day_number() <= day <= income.covers.last_day.day_number()
  }
}

// How many of the month's days the policy covers, and no `other_income` of this kind does.
pub spec fn expected_days(case: Case, kind: IncomeKind, month: YearMonth) -> Int {
  covers = case.policy.covers
  days = Period.of_month(month)
  first = max(covers.first_day.day_number(), days.first_day.day_number())
  last = min(covers.last_day.day_number(), days.last_day.day_number())
  range_list(first, last + 1).count(day => not has_other_income(case, kind, day))
}

// An income's share for those of the month's days that the policy covers, rounded down.
pub spec fn other_income_share(policy: Policy, income: Income, month: YearMonth) -> Int {
  opaque

  claim 0 <= result <= income.amount.units

  days = periods.days_in_all(policy.covers, income.covers, Period.of_month(month))
  income.amount.units * days / income.covers.days()
}

// An expected income's share for the covered days that are left, rounded down.
pub spec fn expected_income_share(case: Case, income: ExpectedIncome, month: YearMonth) -> Int {
  opaque

  claim 0 <= result <= income.monthly.units

  income.monthly.units * expected_days(case, income.kind, month) / Period.of_month(month).days()
}

// The month's shares of all the income of this kind.
pub spec fn total_share(case: Case, timing: Timing, kind: IncomeKind, month: YearMonth) -> Int {
  of_other_income = case.other_income.sum(it => if it.kind == kind {
    other_income_share(case.policy, it, month)
  } else {
    0
  })

  of_expected_income = expected_in(case, timing)
    .sum(it => if it.kind == kind { expected_income_share(case, it, month) } else { 0 })
  of_other_income + of_expected_income
}

// The whole amounts of the `other_income` of this kind, whichever days they cover.
spec fn other_income_of_kind(case: Case, kind: IncomeKind) -> Int {
  case.other_income.sum(it => if it.kind == kind { it.amount.units } else { 0 })
}

// What's expected of this kind in a whole month.
pub spec fn expected_income_of_kind(case: Case, timing: Timing, kind: IncomeKind) -> Int {
  expected_in(case, timing).sum(it => if it.kind == kind { it.monthly.units } else { 0 })
}

// A kind's percentage of all its shares together, rounded down once.
pub spec fn kind_offset(case: Case, timing: Timing, kind: IncomeKind, month: YearMonth) -> Int {
  opaque

  claim result >= 0
  claim result <= other_income_of_kind(case, kind) + expected_income_of_kind(case, timing, kind)

  case.policy.offset_on(kind, total_share(case, timing, kind, month))
}

// The month's offset for every kind together.
pub spec fn total_offset(case: Case, timing: Timing, month: YearMonth) -> Int {
  IncomeKind.all.sum(kind => kind_offset(case, timing, kind, month))
}

// The whole amounts of all the income, of every kind. No month's offset is more than this.
pub spec fn total_income(case: Case, timing: Timing) -> Int {
  case.other_income.sum(it => it.amount.units)
    + expected_in(case, timing).sum(it => it.monthly.units)
}

// All the income that a month may subtract fits in 64-bit cents together.
pub spec fn fit(case: Case, timing: Timing) -> Bool {
  total_income(case, timing) <= Int.max_value()
}

internal fn offset(case: Case, timing: Timing, month: YearMonth) -> Amount {
  claim if fails { fails Refusal.too_large and not fit(case, timing) }
  claim if succeeds { result.units == total_offset(case, timing, month) }

  proof offset_is_at_most_the_income(case, timing, month)

  var sum: Amount = 0
  for at, kind in IncomeKind.all {
    invariant sum.units == IncomeKind.all[..at].sum(done => kind_offset(case, timing, done, month))

    prove sum.units + kind_offset(case, timing, kind, month) <= total_offset(case, timing, month)

    percent = case.policy.subtracts.get(kind) else continue
    cents = add_shares(case, timing, kind, month) * percent.units / 100_00
    sum = money.total([sum, Money.units(Int.of(cents) else fail Refusal.too_large)])
  }

  sum
}

// The total is in cents, and may not fit in 64 bits even if the kind's percentage of it does.
fn add_shares(case: Case, timing: Timing, kind: IncomeKind, month: YearMonth) -> i128 {
  claim result == total_share(case, timing, kind, month)
  claim 0 <= result <= (case.other_income.size + expected_in(case, timing).size) * Int.max_value()

  whole = Period.of_month(month)
  covered = case.policy.covers.overlap(whole) else return 0

  var cents: i128 = 0
  for at, income in case.other_income {
    invariant cents == case.other_income[..at].sum(it => if it.kind == kind {
      other_income_share(case.policy, it, month)
    } else {
      0
    })

    if income.kind != kind { continue }
    days = income.covers.days_shared_with(covered)
    cents += money.share_rounded_down(income.amount, days, income.covers.days()).units
  }

  if timing is :paid { return cents }

  spec of_other_income = cents
  for at, income in case.expected_income {
    invariant cents
      == of_other_income + case.expected_income[..at].sum(it => if it.kind == kind {
        expected_income_share(case, it, month)
      } else {
        0
      })

    if income.kind != kind { continue }
    days = count_expected_days(case, kind, month)
    cents += money.share_rounded_down(income.monthly, days, whole.days()).units
  }

  cents
}

fn count_expected_days(case: Case, kind: IncomeKind, month: YearMonth) -> Int {
  claim result == expected_days(case, kind, month)
  claim 0 <= result <= Period.of_month(month).days()

  covered = case.policy.covers.overlap(Period.of_month(month)) else return 0
  overlapping = case.other_income.filter(
    income => income.kind == kind and income.covers.days_shared_with(covered) > 0
  )

  var count = 0
  first = covered.first_day.day_number()
  for day in first..covered.last_day.day_number() + 1 {
    invariant count == range_list(first, day).count(done => not has_other_income(case, kind, done))

    date = Date.from_day_number(day)
    if not overlapping.any(income => income.covers.has(date)) { count += 1 }
  }

  count
}

proof fn offset_is_at_most_the_income(case: Case, timing: Timing, month: YearMonth) {
  claim total_offset(case, timing, month) <= total_income(case, timing)

  sum_le(
    IncomeKind.all,
    kind => kind_offset(case, timing, kind, month),
    kind => other_income_of_kind(case, kind) + expected_income_of_kind(case, timing, kind),
  )

  // Each income is of just one kind.
  sum_by_rows_or_columns(
    IncomeKind.all,
    case.other_income,
    (kind, it) => if it.kind == kind { it.amount.units } else { 0 },
    kind => other_income_of_kind(case, kind),
    it => it.amount.units,
  )

  sum_by_rows_or_columns(
    IncomeKind.all,
    expected_in(case, timing),
    (kind, it) => if it.kind == kind { it.monthly.units } else { 0 },
    kind => expected_income_of_kind(case, timing, kind),
    it => it.monthly.units,
  )
}

// A month's income of one kind, if it's all for that month's covered days, costs the same however
// it's split into paychecks.
pub proof fn split_costs_the_same(
  case: Case,
  kind: IncomeKind,
  month: YearMonth,
  these: [Income],
  those: [Income],
  with_these: Case,
  with_those: Case,
) {
  require identical(with_these.policy, case.policy), identical(with_those.policy, case.policy)
  require with_these.other_income == case.other_income + these
  require with_those.other_income == case.other_income + those
  require are_paychecks(these, case.policy, kind, month),
    are_paychecks(those, case.policy, kind, month)
  require these.sum(it => it.amount.units) == those.sum(it => it.amount.units)
  claim total_offset(with_these, :paid, month) == total_offset(with_those, :paid, month)

  prove every it in these {
    other_income_share(case.policy, it, month) == it.amount.units
  }

  prove every it in those {
    other_income_share(case.policy, it, month) == it.amount.units
  }

  prove every other: IncomeKind {
    total_share(with_these, :paid, other, month) == total_share(with_those, :paid, other, month)
  }
}

// They're all of this kind, and each is just for days of the month that the policy covers.
pub spec fn are_paychecks(
  incomes: [Income],
  policy: Policy,
  kind: IncomeKind,
  month: YearMonth,
) -> Bool {
  every it in incomes {
    it.kind == kind
      and periods.days_in_all(policy.covers, it.covers, Period.of_month(month)) == it.covers.days()
  }
}
