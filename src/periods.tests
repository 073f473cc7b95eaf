import ./helpers { date }

test "a period begins on the day after the last settlement, and includes its own last day" {
  april = Period(date("2026-04-30"), since: date("2026-03-31"))
  expect april.has(date(each("2026-04-01", "2026-04-30")))
  expect not april.has(date(each("2026-03-31", "2026-05-01")))
  expect Period(date("2026-04-30")).has(date("1900-01-01"))
}

test "the last settlement may be on the same day, but no later" {
  (on, next) = (date("2026-04-30"), date("2026-05-01"))
  expect not Period(on, since: on).has(on)
  expect Period(on, since: next) fails LateSince { .. }
}
