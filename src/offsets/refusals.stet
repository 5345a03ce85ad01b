// The reasons why a well-formed case can't be recalculated.

pub table Refusal | message: LogLine {
  too_large       | "the amounts add up to more than can be counted in 64-bit cents"
}

pub Refusal is Shown {
  fn text(self) -> LogLine { @message }
}
