// The reasons why a well-formed case can't be recalculated.

import time { YearMonth }
import ./money { Amount }

pub type Refusal =
  | no_payments
  | missing_payment(YearMonth)  // the earliest month that needs a payment and has none
  | too_large
  | too_much_excluded
  | award_pays_nothing
  | cannot_clear(by: YearMonth, most: Amount)  // `most` is all that could be withheld by then

pub Refusal is Shown {
  fn text(self) -> LogLine {
    match self {
      :no_payments => "no payments are listed. List each month, as 0 if nothing was paid"
      :missing_payment(month) =>
        "no payment is listed for {month}. List it, as 0 if nothing was paid"
      :too_large => "the amounts add up to more than can be counted in 64-bit cents"
      :too_much_excluded => "the legal fees and exempt increases come to more than the lump sum"
      :award_pays_nothing =>
        "the award's monthly amount comes to nothing, so it can't guide the spread"
      :cannot_clear(by, most) =>
        "withholding can't clear the balance by {by}. The most it could recover by then is {most}"
    }
  }
}
