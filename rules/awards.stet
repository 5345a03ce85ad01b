// A backdated award, and how its lump sum is spread over the months that it covers.

must only panic explicitly

import time { Date, YearMonth }
import ./money { Amount, Money }
import ./periods { Period }
import ./policies { IncomeKind, IncreaseReason, Policy }
import ./refusals { Refusal }

pub data Award {
  kind: IncomeKind,
  covers: Period,    // the days that the lump sum is for
  lump_sum: Amount,  // before legal fees, even if those were paid straight to a lawyer
  legal_fees: Amount = 0,
  monthly: Amount,  // what it pays for a whole month, before any of the increases
  increases: List<Increase> = [],
  continues: Bool,  // whether it goes on being paid monthly after the lump sum's last day
}

// Adds to the award's monthly amount, in the month `from` and every later one.
pub data Increase { from: YearMonth, amount: Amount, reason: IncreaseReason }

// What an award pays for a whole month, in two parts.
internal data Rate { countable: Amount, exempt: Amount }

// An increase counts only once it has begun, and never if the policy exempts it.
pub spec fn Award.countable_cents(self, policy: Policy, month: YearMonth) -> Int {
  claim result >= @monthly.units

  @monthly.units + @increases.sum(increase => {
    if increase.from <= month and not policy.exempt_increases.has(increase.reason) {
      increase.amount.units
    } else {
      0
    }
  })
}

// The rest of the increases that have begun.
pub spec fn Award.exempt_cents(self, policy: Policy, month: YearMonth) -> Int {
  @increases.sum(increase => {
    if increase.from <= month and policy.exempt_increases.has(increase.reason) {
      increase.amount.units
    } else {
      0
    }
  })
}

pub spec fn Award.all_increases(self) -> Int { @increases.sum(increase => increase.amount.units) }

// The monthly amount with all of its increases fits in 64-bit cents.
pub spec fn Award.rates_fit(self) -> Bool { @monthly.units + @all_increases() <= Int.max_value() }

internal fn Award.rate(self, policy: Policy, month: YearMonth) -> Rate {
  claim if fails { fails Refusal.too_large and not @rates_fit() }
  claim if succeeds { result.exempt.units == @exempt_cents(policy, month) }
  claim if succeeds { result.countable.units == @countable_cents(policy, month) }

  var rate = Rate { countable: @monthly, exempt: 0 }
  for increase in @increases {
    if month < increase.from { continue }
    if policy.exempt_increases.has(increase.reason) {
      rate.exempt = money.total([rate.exempt, increase.amount])
    } else {
      rate.countable = money.total([rate.countable, increase.amount])
    }
  }

  rate
}

// Returns those of the days for which the award is paid monthly, and not as part of the lump sum.
pub fn Award.days_paid_monthly(self, days: Period) -> Period? {
  claim every day: Date {
    (result is some(later) and later.has(day))
      == (@continues and days.has(day) and day.is_after(@covers.last_day))
  }

  if not @continues or not days.last_day.is_after(@covers.last_day) { return none }
  first_day = Date.from_day_number(@covers.last_day.day_number() + 1)
  days.overlap(Period { first_day, last_day: days.last_day })
}

// The offset for cents that the award paid over `whole` days, of which `part` count. It's rounded
// down just once, where other income's share for the days is rounded first.
pub spec fn Award.offset_on(self, policy: Policy, cents: Int, part: Int, whole: Int) -> Int {
  opaque

  claim if part <= 0 or not policy.subtracts.has(@kind) { result == 0 }
  claim if cents >= 0 and part >= 0 and whole > 0 { 0 <= result and result * whole <= cents * part }

  percent = policy.subtracts.get(@kind) else return 0
  if part > 0 and whole > 0 { cents * percent.units * part / (100_00 * whole) } else { 0 }
}

// Returns what's subtracted from the benefit for `days`, of an amount that the award paid evenly
// over `paid_for`.
internal fn Award.offset(
  self,
  policy: Policy,
  amount: Amount,
  paid_for: Period,
  days: Period,
) -> Amount {
  // It's the listed percentage of what was paid for days that the policy covers too, rounded down.
  spec shared = periods.days_in_all(policy.covers, paid_for, days)
  spec exact = amount.units * (policy.subtracts.get(@kind) else 0).units * shared
  spec scale = 100_00 * paid_for.days()

  claim result.units * scale <= exact < (result.units + 1) * scale
  claim result.units == @offset_on(policy, amount.units, shared, paid_for.days())

  // Nobody loses benefit over an unlisted kind of award or other days, or loses more than they got.
  claim if not policy.subtracts.has(@kind) or shared == 0 { result == 0 }
  claim result <= amount

  percent = policy.subtracts.get(@kind) else return 0
  covered = policy.covers.overlap(days) else return 0
  money.share_rounded_down(
    amount,
    percent.units * paid_for.days_shared_with(covered),
    100_00 * paid_for.days(),
  )
}

// What's left of a lump sum after the legal fees. There's a portion for each month that was asked
// for. `monthly_total` is what the monthly amounts come to, which the lump sum may not match.
internal data Spread { monthly_total: Amount, exempt_increases: Amount, portions: List<Amount> }

// Whether the lump sum is for at least one of the month's days.
pub spec fn Award.covers_month(self, month: YearMonth) -> Bool {
  @covers.days_shared_with(Period.of_month(month)) > 0
}

// The part of a whole month's cents that's for the lump sum's days in that month.
pub spec fn Award.backdated(self, cents: Int, month: YearMonth) -> Int {
  whole = Period.of_month(month)
  money.prorated(cents, @covers.days_shared_with(whole), whole.days())
}

// What the award pays for the lump sum's days in a month, apart from exempt increases.
pub spec fn Award.weight(self, policy: Policy, month: YearMonth) -> Int {
  opaque

  claim result >= 0

  @backdated(@countable_cents(policy, month), month)
}

// The exempt increases for the lump sum's days in a month.
pub spec fn Award.exemption(self, policy: Policy, month: YearMonth) -> Int {
  opaque

  claim result >= 0

  @backdated(@exempt_cents(policy, month), month)
}

pub spec fn Award.total_weight(self, policy: Policy, months: [YearMonth]) -> Int {
  months.sum(month => @weight(policy, month))
}

pub spec fn Award.total_exemption(self, policy: Policy, months: [YearMonth]) -> Int {
  months.sum(month => @exemption(policy, month))
}

// What the monthly amount and all its increases come to for the lump sum's days.
pub spec fn Award.monthly_total(self, policy: Policy, months: [YearMonth]) -> Int {
  @total_weight(policy, months) + @total_exemption(policy, months)
}

// A month's portion is less than a cent from its exact share of what's left to spread.
pub spec fn Award.is_fair_portion(
  self,
  policy: Policy,
  months: [YearMonth],
  month: YearMonth,
  portion: Amount,
) -> Bool {
  opaque
  rest = @lump_sum.units - @legal_fees.units - @total_exemption(policy, months)
  whole = @total_weight(policy, months)
  -whole < portion.units * whole - rest * @weight(policy, month) < whole
}

pub spec fn Award.excludes_too_much(self, policy: Policy, months: [YearMonth]) -> Bool {
  @legal_fees.units + @total_exemption(policy, months) > @lump_sum.units
}

// Takes out the legal fees and exempt increases, and divides the rest in proportion to what the
// award pays for each month. `months` has to include each month that the award covers, once.
internal fn Award.spread(self, policy: Policy, months: [YearMonth]) -> Spread {
  claim if succeeds {
    result.portions.size == months.size
      and result.portions.sum(portion => portion.units)
          + result.exempt_increases.units
          + @legal_fees.units
        == @lump_sum.units
  }

  claim if succeeds {
    result.exempt_increases.units == @total_exemption(policy, months)
  }

  claim if succeeds { result.monthly_total.units == @monthly_total(policy, months) }

  claim if succeeds {
    every at, month in months { @is_fair_portion(policy, months, month, result.portions[at]) }
  }

  claim if fails refusal {
    refusal is :too_much_excluded | :award_pays_nothing | :too_large
  }

  claim if fails Refusal.too_much_excluded { @excludes_too_much(policy, months) }
  claim if fails Refusal.award_pays_nothing { @total_weight(policy, months) == 0 }
  claim if fails Refusal.too_large {
    not @rates_fit() or @monthly_total(policy, months) > Int.max_value()
  }

  // A month that the award doesn't cover gets nothing.
  claim if succeeds {
    every at, month in months {
      if not @covers_month(month) { result.portions[at] == 0 }
    }
  }

  var weights = List<Int>(), exempt_increases: Amount = 0, monthly_total: Amount = 0
  for at, month in months {
    invariant weights == months[..at].map(done => @weight(policy, done))
    invariant exempt_increases.units == @total_exemption(policy, months[..at])
    invariant monthly_total.units == @monthly_total(policy, months[..at])
    invariant exempt_increases <= monthly_total

    prove @total_weight(policy, months[..at]) + @weight(policy, month)
      <= @total_weight(policy, months)
    prove @total_exemption(policy, months[..at]) + @exemption(policy, month)
      <= @total_exemption(policy, months)

    rate = @rate(policy, month)
    whole = Period.of_month(month)
    days = @covers.days_shared_with(whole)
    countable = money.nearest_share(rate.countable, days, whole.days())
    exempt = money.nearest_share(rate.exempt, days, whole.days())
    monthly_total = money.total([monthly_total, countable, exempt])
    weights.push(countable.units)
    exempt_increases += exempt
  }

  if exempt_increases > @lump_sum - @legal_fees { fail Refusal.too_much_excluded }
  rest: Money = @lump_sum - @legal_fees - exempt_increases
  shares = rest.split_by_weights(weights) else fail Refusal.award_pays_nothing
  Spread { monthly_total, exempt_increases, portions: shares.map(share => Amount(share)) }
}
