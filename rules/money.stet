// Exact amounts of money, in one currency with two decimal places.

must only panic explicitly

import ./refusals { Refusal }

pub type Money = Decimal(2)
pub type Amount = Money where it >= 0, "can't be negative"

pub fn total(amounts: [Amount]) -> Amount {
  claim fails == (amounts.sum(amount => amount.units) > Int.max_value())
  claim if fails { fails Refusal.too_large }
  claim if succeeds { result.units == amounts.sum(amount => amount.units) }

  var sum: Amount = 0
  for amount in amounts {
    if amount.units > Int.max_value() - sum.units { fail Refusal.too_large }
    sum += amount
  }

  sum
}

// `part / whole` of some cents, to the nearest cent. Claims use it, since it can't overflow.
pub spec fn prorated(cents: Int, part: Int, whole: Int) -> Int {
  opaque
  if whole > 0 { (2 * cents * part + whole) / (2 * whole) } else { 0 }
}

// Returns `part / whole` of the amount, to the nearest cent. Half a cent goes up.
pub fn nearest_share(amount: Amount, part: Int, whole: Int) -> Amount {
  require 0 <= part <= whole, whole > 0
  claim -whole < 2 * (result.units * whole - amount.units * part) <= whole
  claim result.units == prorated(amount.units, part, whole)

  Money.units(amount.units.mul_div(part, whole, :half_up) else never)
}

// Returns `part / whole` of the amount, without any fraction of a cent.
pub fn share_rounded_down(amount: Amount, part: Int, whole: Int) -> Amount {
  require 0 <= part <= whole, whole > 0
  claim result.units * whole <= amount.units * part < (result.units + 1) * whole

  Money.units(amount.units.mul_div(part, whole, :floor) else never)
}
