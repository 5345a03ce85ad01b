// Calls the library directly, for a quarter's backdated benefit.

import offsets { Award, Case, Payment, Period, Policy }
import time { Date, YearMonth }

fn main() {
  new_year = Date { year: 2026, month: 1, day: 1 }
  policy = Policy {
    covers: Period { first_day: new_year, last_day: Date { year: 2050, month: 12, day: 31 } },
    monthly_benefit: 3000,
    minimum: 300,
    subtracts: Map.of_pairs([(:public_disability, 100)]),
    exempt_increases: [:cost_of_living],
  }

  award = Award {
    kind: :public_disability,
    covers: Period { first_day: new_year, last_day: Date { year: 2026, month: 3, day: 31 } },
    lump_sum: 3000,
    legal_fees: 750,
    monthly: 1000,
    continues: true,
  }

  quarter = new_year.year_month().through(YearMonth { year: 2026, month: 3 })
  payments = quarter.map(month => Payment { month, amount: 3000 })

  statement = offsets.recalculate(Case { policy, payments, award })
  Console.print("repay {statement.settlement.repay}, keep {statement.settlement.keep}")
  for step in statement.future { Console.print("{step.monthly} a month from {step.from}") }
}
