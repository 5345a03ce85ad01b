// What a policy pays, and what it lets the insurer subtract.

must only panic explicitly

import time { YearMonth }
import ./money { Amount, Money }
import ./periods { Period }

// The list is closed, so that a misspelled kind is refused and not taken for an unlisted one.
pub type IncomeKind =
  | earnings
  | public_disability
  | public_pension
  | dependents_benefit
  | workers_compensation
  | veterans_benefit
  | unemployment
  | sick_pay
  | employer_pension
  | private_insurance
  | other

// As text, a kind can be a key in a JSON object.
pub IncomeKind is Shown, FromText {
  misfit = "must be a kind of income, such as earnings or public_disability"
  fn text(self) -> Text { @name }
  fn read(text: Str) -> IncomeKind? { IncomeKind.from_name(text) }
}

pub type IncreaseReason = cost_of_living | recalculation | other

pub type Percent = Decimal(2) where 0 <= it <= 100, "must be from 0 to 100"

pub data Policy {
  covers: Period,           // the days for which a benefit is payable
  monthly_benefit: Amount,  // before anything is subtracted
  minimum: Amount,
  subtracts: Map<IncomeKind, Percent>,     // the listed kinds, and how much of each
  exempt_increases: List<IncreaseReason>,  // increases in an award that are never subtracted
  whole_dollars: Bool = false,             // whether each month's benefit drops its cents
} where minimum <= monthly_benefit, "minimum is above monthly_benefit"

// Money from elsewhere, which was earned evenly over the days that it covers.
pub data Income { kind: IncomeKind, covers: Period, amount: Amount }

// Whether the policy covers at least one of the month's days.
pub spec fn Policy.covers_month(self, month: YearMonth) -> Bool {
  @covers.days_shared_with(Period.of_month(month)) > 0
}

// The offset for some cents of this kind of income, which is its percentage of them, rounded down.
pub spec fn Policy.offset_on(self, kind: IncomeKind, cents: Int) -> Int {
  opaque

  claim if not @subtracts.has(kind) { result == 0 }
  claim if cents >= 0 { 0 <= result <= cents }

  percent = @subtracts.get(kind) else return 0
  cents * percent.units / 100_00
}

// Returns the benefit for those of a month's days that the policy covers, with nothing subtracted.
pub fn Policy.full_benefit(self, month: YearMonth) -> Amount {
  spec whole = Period.of_month(month)

  claim result.units
    == money.prorated(@monthly_benefit.units, @covers.days_shared_with(whole), whole.days())
  claim result <= @monthly_benefit

  days = Period.of_month(month)
  money.nearest_share(@monthly_benefit, @covers.days_shared_with(days), days.days())
}

// Subtracts an offset from a month's benefit, as far as the minimum allows.
pub fn Policy.reduce(self, benefit: Amount, offset: Amount) -> Amount {
  claim result >= @minimum

  max(benefit - offset, @minimum)
}

// What's paid of a benefit of this many cents. Dropping its cents mustn't take it below the
// minimum.
pub spec fn Policy.rounded(self, cents: Int) -> Int {
  if @whole_dollars { max(cents / 100 * 100, @minimum.units) } else { cents }
}

// Rounding never raises a benefit, costs less than a dollar, and costs nothing unless the policy
// pays in whole dollars.
pub spec fn Policy.is_fair_rounding(self, paid: Amount, cents: Int) -> Bool {
  paid.units <= cents < paid.units + 100 and (@whole_dollars or paid.units == cents)
}

// Returns what's due for a covered month. It takes all the month's offsets, since rounding between
// two of them could cost more than a dollar.
internal fn Policy.due(self, full: Amount, offsets: [Amount]) -> Amount {
  claim result.units
    == @rounded(max(full.units - offsets.sum(offset => offset.units), @minimum.units))

  var benefit = max(full, @minimum)
  for at, offset in offsets {
    invariant benefit.units
      == max(full.units - offsets[..at].sum(done => done.units), @minimum.units)

    benefit = @reduce(benefit, offset)
  }

  if not @whole_dollars { return benefit }
  @reduce(benefit, Money.units(benefit.units % 100))
}
