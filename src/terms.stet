// A handover's term: the months for which a loss on its day is protected, and the floor of each.
part rules/terms

import time { Date, YearMonth }

// `floor_count` is how many `floor_percents` the rules have.
pub data Term { began: Date, floor_count: Size }

// Returns which of the floors a month has, or none if it's outside the term. Each full month has
// the next one. The rest of a month that has already begun has the first, and doesn't use it up.
pub fn Term.floor_position(self, month: YearMonth) -> Size? {
  claim (result is not none) == is_in_term(month, @began, @floor_count)

  months_since = @began.year_month().months_until(month)
  position = if @began.day == 1 or months_since == 0 { months_since } else { months_since - 1 }
  if 0 <= position < @floor_count { position } else { none }
}

pub fn Term.has(self, month: YearMonth) -> Bool { @floor_position(month) is not none }

// Whether the term had run out before this month began.
pub fn Term.is_over_by(self, month: YearMonth) -> Bool {
  @began.year_month() <= month and not @has(month)
}

// Goes through the term's months in order. The calendar may end before the floors do.
pub fn Term.for_each_month(self, visit: fn(YearMonth)) {
  var month = @began.year_month()
  while @has(month) {
    visit(month)
    month = month.plus_months(1) else break
  }
}
