// The lump sum's portions for the months after the last paid one.

must only panic explicitly

import time { YearMonth }
import ./cases { Case }
import ./money { Amount }

// The lump sum's portion for a month that isn't paid yet.
pub data LaterPortion { month: YearMonth, portion: Amount }

// There's a portion for each of the lump sum's months after the last paid one, in order.
pub spec fn lists_later_months(later: [LaterPortion], case: Case, last_paid: YearMonth) -> Bool {
  covers = case.award.covers
  first = max(last_paid.months_until(covers.first_day.year_month()), 1)
  last = last_paid.months_until(covers.last_day.year_month())
  later.size == max(last - first + 1, 0)
    and every i, entry in later { last_paid.months_until(entry.month) == first + i }
}

// A month's portion, or 0 if it has none.
pub spec fn portion_for(later: [LaterPortion], month: YearMonth) -> Amount {
  later.first_where(entry => entry.month == month)?.portion else 0
}

// Lists the portions for the lump sum's months after the last paid one. It may begin later still.
internal fn after(
  case: Case,
  last_paid: YearMonth,
  calendar: [YearMonth],
  portions: [Amount],
) -> List<LaterPortion> {
  proved require case.runs_through(calendar), case.payments.size > 0, case.last_paid() == last_paid
  proved require portions.size == calendar.size
  proved require every at, month in calendar {
    if not case.award.covers_month(month) { portions[at] == 0 }
  }

  claim lists_later_months(result, case, last_paid)
  claim every later in result {
    at = calendar[0].months_until(later.month)
    0 <= at < calendar.size and calendar[at] == later.month and portions[at] == later.portion
  }

  claim result.sum(later => later.portion.units)
    == portions[calendar[0].months_until(last_paid) + 1..].sum(portion => portion.units)

  start = max(
    calendar[0].months_until(last_paid) + 1,
    calendar[0].months_until(case.award.covers.first_day.year_month()),
  )
  List.filled_by(calendar.size - start, i => LaterPortion {
    month: calendar[start + i],
    portion: portions[start + i],
  })
}

// Returns a month's portion, or 0 if it has none.
internal fn look_up(later: [LaterPortion], month: YearMonth) -> Amount {
  proved require every i, entry in later { later[0].month.months_until(entry.month) == i }
  claim result == portion_for(later, month)

  first = later.first() else return 0
  later.get(first.month.months_until(month))?.portion else 0
}
