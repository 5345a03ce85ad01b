import ./fixtures

test "a month runs from its first day to its last" {
  expect Period.of_month(fixtures.month("2026-02")) == fixtures.period("2026-02-01", "2026-02-28")
  expect Period.of_month(fixtures.month("2028-02")).days() == 29
  expect Period.of_month(fixtures.month("9999-12")).days() == 31
}

test "periods that meet share a day, and neighbors share none" {
  march = fixtures.period("2026-03-01", "2026-03-31")
  expect march.days_shared_with(fixtures.period("2026-03-31", "2026-04-30")) == 1
  expect march.days_shared_with(fixtures.period("2026-04-01", "2026-04-30")) == 0
  expect march.days_shared_with(fixtures.period("2026-02-01", "2026-02-28")) == 0
  expect march.days_shared_with(fixtures.period("0000-01-01", "9999-12-31")) == 31
}

test "months are listed as the calendar lists them" (first: YearMonth, count: u8) {
  last = first.plus_months(count) else first
  expect months_between(first, last) == first.through(last)
}
