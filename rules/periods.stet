// Runs of days, and the calendar months that they fall in.

must only panic explicitly

import time { Date, YearMonth }

// Both days are included.
pub data Period { first_day: Date, last_day: Date }
  where first_day.day_number() <= last_day.day_number(), "last_day is before first_day"

pub fn Period.of_month(month: YearMonth) -> Period {
  claim result.first_day.year_month() == month and result.first_day.day == 1
  claim result.days() == time.days_in_month(month.year, month.month)

  last = time.days_in_month(month.year, month.month)
  Period {
    first_day: Date { year: month.year, month: month.month, day: 1 },
    last_day: Date { year: month.year, month: month.month, day: last },
  }
}

pub fn Period.days(self) -> Int { @last_day.day_number() - @first_day.day_number() + 1 }

pub fn Period.has(self, day: Date) -> Bool {
  @first_day.day_number() <= day.day_number() <= @last_day.day_number()
}

// Returns the days that are in both periods, or none if there aren't any.
pub fn Period.overlap(self, other: Period) -> Period? {
  claim every day: Date {
    (result is some(both) and both.has(day)) == (@has(day) and other.has(day))
  }

  first_day = if @first_day.is_after(other.first_day) { @first_day } else { other.first_day }
  last_day = if @last_day.is_before(other.last_day) { @last_day } else { other.last_day }
  if first_day.is_after(last_day) { none } else { Period { first_day, last_day } }
}

pub fn Period.days_shared_with(self, other: Period) -> Int {
  spec first = max(@first_day.day_number(), other.first_day.day_number())
  spec last = min(@last_day.day_number(), other.last_day.day_number())

  claim result == max(last - first + 1, 0)

  if @overlap(other) is some(both) { both.days() } else { 0 }
}

// How many days are in all three periods.
pub spec fn days_in_all(a: Period, b: Period, c: Period) -> Int {
  first = max(a.first_day.day_number(), max(b.first_day.day_number(), c.first_day.day_number()))
  last = min(a.last_day.day_number(), min(b.last_day.day_number(), c.last_day.day_number()))
  max(last - first + 1, 0)
}

// Lists the months from `first` to `last`, including both. Unlike `YearMonth.through`, it has a
// claim that proofs can use.
pub fn months_between(first: YearMonth, last: YearMonth) -> List<YearMonth> {
  require first.months_until(last) >= 0
  claim result.size == first.months_until(last) + 1
  claim every i, month in result { first.months_until(month) == i }
  claim every month: YearMonth {
    if first <= month <= last { result.has(month) }
  } by {
    prove if first <= month <= last { result[first.months_until(month)] == month }
  }

  List.filled_by(first.months_until(last) + 1, i => {
    since_january = first.month - 1 + i
    YearMonth { year: first.year + since_january / 12, month: since_january % 12 + 1 }
  })
}
