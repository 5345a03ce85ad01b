// The reasons why a well-formed case can't be recalculated.

pub table Refusal    | message: LogLine {
  too_large          | "the amounts add up to more than can be counted in 64-bit cents"
  too_much_excluded  | "the legal fees and exempt increases come to more than the lump sum"
  award_pays_nothing | "the award's monthly amount comes to nothing, so it can't guide the spread"
}

pub Refusal is Shown {
  fn text(self) -> LogLine { @message }
}
