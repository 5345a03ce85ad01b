// Helpers that the library's tests share.

import time { Date, YearMonth }
import ./periods { Period }

pub fn day(text: Str) -> Date { Date.parse(text) else panic("not a date") }
pub fn month(text: Str) -> YearMonth { YearMonth.parse(text) else panic("not a month") }

pub fn period(first: Str, last: Str) -> Period {
  Period { first_day: day(first), last_day: day(last) }
}
